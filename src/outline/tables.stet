// Rows, and the header rows and merged cells above them.
part of outline

// For a table, the rows that have ended in it.
type Rows {
  header: Size? = none,  // the last block of its latest header row
  count: Int = 0,
  spanning: List<SpanningRow> = [],  // those that may still reach this far, in order
  span: Size = 0,                    // for a row, how many below it share one of its cells
  is_in_header: Bool = false,        // whether it's in a header row, or is one
}

// A row with a cell that goes on down until its table has had `until` rows.
type SpanningRow { block: Size, until: Int }

fn Rows.inside(self, group: Group) -> Rows {
  Rows { is_in_header: @is_in_header or group == :header_row }
}

fn Rows.start_section(edit self) { @spanning.clear() }

fn Rows.reach_down(edit self, span: Size) { @span = max(@span, span) }

// What introduces a row that starts here.
fn Scope.row_introductions(self) -> List<Size> {
  var introductions = @introduction()
  if @rows.header is some(block) { introductions.push_unique(block) }
  if @rows.spanning.last() is some(row) { introductions.push_unique(row.block) }
  introductions
}

// Returns the block that stands for the row, if a later one needs it.
fn Outline.close_row(edit self, row: Scope) -> Size? {
  @find_row_heading(row)
  block = if row.group == :header_row { @close_header(row.start) } else { row.lead.block }
  @scope.rows.add(block, row.rows.span)
  block
}

// A row needs all of a header row, so each block of one needs the one before it. Returns the last.
fn Outline.close_header(edit self, start: Size) -> Size? {
  if @blocks.size == start { return none }

  // An outer header row will chain all of these blocks along with its own.
  if not @scope.rows.is_in_header {
    for at in start + 1..@blocks.size { @blocks[at].introductions.push_unique(at - 1) }
  }

  if @scope.group == :entries { @scope.rows.header = @blocks.size - 1 }
  @blocks.size - 1
}

// The next row only needs the latest of those that span it, which needs the others.
fn Rows.add(edit self, row: Size?, span: Size) {
  @count += 1
  if row is some(block) { @spanning.push(SpanningRow { block, until: @count + span }) }
  while @spanning.last() is some(latest) and latest.until <= @count { _ = @spanning.pop() }
}
