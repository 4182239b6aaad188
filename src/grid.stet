// Finds the column of each cell in a table, where a `rowspan` or a `colspan` can cover places.
import html
import html/appearance

const max_gained_cells = 20

// These are HTML's limits.
const max_rows_below = 65534
const max_column_span = 1000

// One section of a table, as of its latest cell.
pub type Grid { rows: Size = 0, width: Size = 1, columns: Columns = Columns {} }

// One row of that.
pub type Row {
  number: Size,
  shown: Size = 0,  // how many columns come up to and including its latest cell's first
  end: Size = 0,    // the same for that cell's last
  gained: Size = 0,
} where gained <= max_gained_cells

pub fn Grid.new() -> Grid { Grid {} }

pub fn Grid.next_row(edit self) -> Row {
  @rows += 1
  Row { number: @rows - 1 }
}

// Puts a cell in the row's next free place. Returns how many empty cells to show before it.
pub fn Grid.place(edit self, edit row: Row, cell: html.Tag) -> Size {
  column = @columns.first_free(@width, row.end, row.number) else max(row.end, @width)
  gained = min(column - row.shown, max_gained_cells - row.gained)
  row.gained += gained
  row.shown = column + 1
  row.end = column + columns_spanned(cell)

  if rows_below(cell) is some(rows) {
    while @width < row.end {
      @columns = Columns { halves: [replace(edit @columns, Columns {}), Columns {}] }
      @width *= 2
    }

    @columns.cover(@width, column, row.end, row.number + 1 + rows)
  }

  gained
}

// Returns how many rows a cell reaches into below its own. As in HTML, 0 stands for the most.
pub fn rows_below(cell: html.Tag) -> Size? {
  span = try appearance.parse_integer(try cell.get("rowspan"))
  if span == 0 { max_rows_below } else if span > 1 { min(span - 1, max_rows_below) } else { none }
}

fn columns_spanned(cell: html.Tag) -> Size {
  (appearance.parse_integer(cell.get("colspan") else "") else 1).clamp(1, max_column_span)
}

// A run of columns, whose width is a power of two. It's a tree so that a row can pass thousands of
// covered places at once.
type Columns {
  free_from: Size = 0,         // no row before this one has a free place in any of them
  halves: List<Columns> = [],  // two, or none if all of its columns are alike
}

// Returns the first column from `start` on that's free in `row`.
fn Columns.first_free(self, width: Size, start: Int, row: Size) -> Size? {
  if start >= width or @free_from > row { return none }
  [left, right] = @halves else return max(start, 0)
  half = width / 2
  left.first_free(half, start, row) else (half + (try right.first_free(half, start - half, row)))
}

// Covers the columns `start..end` in each row before `until`.
fn Columns.cover(edit self, width: Size, start: Int, end: Int, until: Size) {
  if end <= 0 or start >= width { return }
  if start <= 0 and end >= width {
    @free_from = max(@free_from, until)
    return
  }

  half = width / 2
  @halves.grow_to(2, Columns {})
  @halves[0].cover(half, start, end, until)
  @halves[1].cover(half, start - half, end - half, until)
  @free_from = max(@free_from, min(@halves[0].free_from, @halves[1].free_from))
}
