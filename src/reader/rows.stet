// Lays out the rows of a page's tables. A row is one line, with bars between its cells, and an
// empty cell for each place that's covered or left out, so that each value stays in its own column.
import html
import html/appearance
import ./grid { Grid }

const max_gained_cells = 20

// These are HTML's limits.
const max_rows_below = 65534
const max_column_span = 1000

// The page's tables, as far as they've been read.
pub type Layout {
  pub seen: Counts = Counts {},
  grid: Grid = Grid.new(),
  outer_grids: List<Grid> = [],
  rows: List<Row> = [],  // those that are open, outermost first
  rows_started: Size = 0,
  hindsight: Map<Size, Hindsight> = Map(),  // by how many of the page's rows come before each
}

// How many of each the page has had so far, which shows what a row or a cell has had in it. A blank
// block or text doesn't count.
pub data Counts { blocks: Size = 0, headings: Size = 0, texts: Size = 0 }

type Row {
  opened_at: Size,  // its position in the page's parts
  on_page: Size,    // how many of the page's rows come before it
  in_grid: Size,    // the same for its section's
  before: Counts,
  hindsight: Hindsight,

  shown: Size = 0,          // how many columns come up to and including its latest cell's first
  end: Size = 0,            // the same for that cell's last
  gained: Size = 0,         // how many covered places it shows as empty cells
  owed_bars: Size = 0,      // those that go before its next visible cell
  has_cells: Bool = false,  // whether it has had a visible one
  is_header: Bool = false,  // whether the latest of those is a header

  texts_before_cell: Size = 0,
  cells_with_text: Size = 0,
  starts_with_bars: Bool = false,  // whether those of its empty first cells made a line
} where gained <= max_gained_cells

// How to read a row that has text in several cells. Only its end shows that it has, which is too
// late, so a page with a row that needs either of these is read a second time.
data Hindsight {
  has_plain_headings: Bool = false,  // for a header row, since each is only over its own column
  keeps_first_bars: Bool = false,    // so that its cells don't move left
}

// `seen` is as of the row's end.
fn Row.learn(self, seen: Counts) -> Hindsight {
  if @cells_with_text < 2 { return Hindsight {} }
  Hindsight {
    has_plain_headings: @is_header and seen.headings > @before.headings,
    keeps_first_bars: @starts_with_bars,
  }
}

pub fn Layout.new() -> Layout { Layout {} }

// After a first reading, returns what to start a second with, if the page needs one.
pub fn Layout.for_second_reading(self) -> Layout? {
  if @hindsight.is_empty() { none } else { Layout { hindsight: @hindsight } }
}

// Whether a heading here is read as plain text.
pub fn Layout.has_plain_headings(self) -> Bool {
  @rows.last() is some(row) and row.hindsight.has_plain_headings
}

// Notes a line of nothing but bars in a row, and returns whether it's kept.
pub fn Layout.offer_bars(edit self) -> Bool {
  edit row = @rows.last() else return false
  if @seen.blocks > row.before.blocks { return false }
  row.starts_with_bars = true
  row.hindsight.keeps_first_bars
}

pub fn Layout.start_table(edit self) { @outer_grids.push(replace(edit @grid, Grid.new())) }

pub fn Layout.end_table(edit self) {
  @grid = @outer_grids.pop() else panic("only an open table is closed")
}

// No cell reaches past the start or the end of a section.
pub fn Layout.pass_section_edge(edit self) { @grid = Grid.new() }

pub fn Layout.start_row(edit self, opened_at: Size) {
  var hindsight = @hindsight.get(@rows_started) else Hindsight {}
  if @has_plain_headings() { hindsight.has_plain_headings = true }
  @rows.push(Row {
    opened_at,
    on_page: @rows_started,
    in_grid: @grid.add_row(),
    before: @seen,
    hindsight,
  })

  @rows_started += 1
}

// Returns where the row opened, if it's a header row, which is one whose last cell is a header.
pub fn Layout.end_row(edit self) -> Size? {
  row = @rows.pop() else panic("only an open row is closed")
  learned = row.learn(@seen)
  if learned != Hindsight {} { @hindsight[row.on_page] = learned }
  if row.is_header { row.opened_at } else { none }
}

pub fn Layout.row_has_cells(self) -> Bool { @rows[@rows.size - 1].has_cells }

// Starts a visible cell, and returns how many bars go before it.
pub fn Layout.start_cell(edit self, cell: html.Tag, is_header: Bool) -> Size {
  @place(cell)
  edit row = @rows[@rows.size - 1]
  row.has_cells = true
  row.is_header = is_header
  replace(edit row.owed_bars, 1)
}

// A struck or invisible cell keeps its place, and is shown as empty if a visible one follows it.
pub fn Layout.start_unshown_cell(edit self, cell: html.Tag) {
  @place(cell)
  @rows[@rows.size - 1].owed_bars += 1
}

pub fn Layout.end_cell(edit self) {
  edit row = @rows[@rows.size - 1]
  if @seen.texts > row.texts_before_cell { row.cells_with_text += 1 }
}

// Puts a cell in its row's next free place.
fn Layout.place(edit self, cell: html.Tag) {
  edit row = @rows[@rows.size - 1]
  row.texts_before_cell = @seen.texts

  column = @grid.first_free(row.end, row.in_grid)
  gained = min(column - row.shown, max_gained_cells - row.gained)
  row.gained += gained
  row.owed_bars += gained
  row.shown = column + 1
  row.end = column + columns_spanned(cell)
  if rows_below(cell) is some(rows) { @grid.cover(column, row.end, row.in_grid + 1 + rows) }
}

// Returns how many rows a cell reaches into below its own. As in HTML, 0 stands for the most.
pub fn rows_below(cell: html.Tag) -> Size? {
  span = try appearance.parse_integer(try cell.get("rowspan"))
  if span == 0 { max_rows_below } else if span > 1 { min(span - 1, max_rows_below) } else { none }
}

fn columns_spanned(cell: html.Tag) -> Size {
  (appearance.parse_integer(cell.get("colspan") else "") else 1).clamp(1, max_column_span)
}
