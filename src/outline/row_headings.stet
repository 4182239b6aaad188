// Headings that are all of a row's text. Unlike others, they go on past the row and table that
// they're in.
part of outline

type RowHeadings {
  in_force: List<RowHeading> = [],  // those that a heading here could end, outermost first
  outer: Size? = none,              // the innermost of the others, which all of the scope is under
}

type RowHeading { level: Level, block: Size, is_header: Bool }

// A table's rows can end the headings of an earlier table's.
fn RowHeadings.inside(self, group: Group) -> RowHeadings {
  if group == :entries { self } else { RowHeadings { outer: @innermost() } }
}

fn RowHeadings.innermost(self) -> Size? { @in_force.last()?.block else @outer }

// Ends those that an ordinary heading of this level replaces. One in a caption is over only its own
// table, so it ends nothing from before that.
fn Scope.end_row_headings(edit self, level: Level) {
  if @group != :entries {
    @row_headings.in_force.retain(heading => heading.level < level)
  }
}

// If a row that has just ended holds nothing but a heading, this keeps that in force.
fn Outline.find_row_heading(edit self, row: Scope) {
  block = row.start
  if @blocks.size != block + 1 { return }
  level = row.level_of(block) else return

  while @scope.row_headings.in_force.last() is some(ended) and ended.level >= level {
    // Its colon ends with it, but a header row is still needed.
    if not ended.is_header { @give_back_lead(ended.block) }
    _ = @scope.row_headings.in_force.pop()
  }

  @lift(block, @scope.row_introductions())
  @lend_lead(block)
  @scope.row_headings.in_force.push(RowHeading {
    level,
    block,
    is_header: row.group == :header_row,
  })
}

// Returns the level of the heading `block`, if that's in force here.
fn Scope.level_of(self, block: Size) -> Level? {
  if @headings.last() is some((level, heading)) and heading == block { return level }
  @row_headings.in_force.last_where(heading => heading.block == block)?.level
}

// Keeps the headings of a table's rows in force after it has ended.
fn Outline.keep_row_headings(edit self, inner: Scope) {
  heading = inner.row_headings.in_force.last() else return
  if heading.block < inner.start { return }

  // A table that only frames the next section's heading is read as that heading. If it kept the
  // block before it as its introduction, each section would need all of the earlier ones.
  is_frame = @blocks.size == inner.start + 1
    and @scope.row_headings.in_force.any(earlier => earlier.level >= heading.level)
    and not @scope.is_empty_item()
  if is_frame {
    @lift(heading.block, @end_headings(heading.level))
    @start_heading(heading.level, heading.block)
  }

  @scope.row_headings.in_force = inner.row_headings.in_force
}

// Makes a heading stand in this scope, and not in the row or table that has just ended around it.
fn Outline.lift(edit self, heading: Size, take introductions: List<Size>) {
  @blocks[heading].introductions = introductions
  @scope.markers.put_under_line(edit @blocks[heading])
  @row_heading_above[heading] = @scope.row_headings.innermost()
}

// This comes at the end of the page, so that a block that takes over another's introductions
// doesn't get a heading that has ended.
fn Outline.put_under_row_headings(edit self) {
  for at, above in @row_heading_above {
    if above is some(heading) { @blocks[at].put_under(heading) }
  }
}
