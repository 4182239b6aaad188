// Keeps track of which places in a table are covered by a cell from a row above.

// One section of a table, as of its latest cell. Rows and columns are counted from 0.
pub type Grid { rows: Size = 0, width: Size = 1, columns: Columns = Columns {} }

pub fn Grid.new() -> Grid { Grid {} }

// Starts a row, and returns its number.
pub fn Grid.add_row(edit self) -> Size {
  @rows += 1
  @rows - 1
}

// Returns the first column from `start` on that's free in `row`.
pub fn Grid.first_free(self, start: Size, row: Size) -> Size {
  @columns.first_free(@width, start, row) else max(start, @width)
}

// Covers the columns `start..end` in each row before `until`.
pub fn Grid.cover(edit self, start: Size, end: Size, until: Size) {
  while @width < end {
    @columns = Columns { halves: [replace(edit @columns, Columns {}), Columns {}] }
    @width *= 2
  }

  @columns.cover(@width, start, end, until)
}

// A run of columns, whose width is a power of two. It's a tree so that a row can pass thousands of
// covered places at once.
type Columns {
  free_from: Size = 0,         // no row before this one has a free place in any of them
  halves: List<Columns> = [],  // two, or none if all of its columns are alike
}

fn Columns.first_free(self, width: Size, start: Int, row: Size) -> Size? {
  if start >= width or @free_from > row { return none }
  [left, right] = @halves else return max(start, 0)
  half = width / 2
  left.first_free(half, start, row) else (half + (try right.first_free(half, start - half, row)))
}

fn Columns.cover(edit self, width: Size, start: Int, end: Int, until: Size) {
  if end <= 0 or start >= width { return }
  if start <= 0 and end >= width {
    @free_from = max(@free_from, until)
    return
  }

  half = width / 2
  @halves.grow_to(2, Columns {})
  @halves[0].cover(half, start, end, until)
  @halves[1].cover(half, start - half, end - half, until)
  @free_from = max(@free_from, min(@halves[0].free_from, @halves[1].free_from))
}
