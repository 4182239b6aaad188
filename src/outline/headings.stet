// Marked-up headings, which stand over what follows them in their scope.
part of outline

// What a paragraph here stands under.
fn Scope.context(self) -> List<Size> {
  if @headings.last() is some((_, heading)) { [heading] } else { @base }
}

fn Outline.add_heading(edit self, level: Level, text: Str) {
  introductions = @end_headings(level)
  @scope.bold.end_heading()
  @start_heading(level, @add_block(@scope.marked_block(text, :heading, introductions)))
}

// Ends the headings that a new one of this level replaces, and returns what introduces it.
fn Outline.end_headings(edit self, level: Level) -> List<Size> {
  // A colon can introduce a run of subheadings, so a heading takes over from its last sibling.
  var introductions = @scope.colon_or_context()
  while @scope.headings.last() is some((ended_level, ended)) and ended_level >= level {
    // A heading that starts an item stays above the rest of it.
    introductions = if @scope.base.has(ended) { [ended] } else { @blocks[ended].introductions }
    _ = @scope.headings.pop()
  }

  @scope.end_row_headings(level)
  introductions
}

fn Outline.start_heading(edit self, level: Level, block: Size) {
  @scope.offer_first_block(block)
  @go_on_from(block)
  @scope.headings.push((level, block))
  @scope.typed.end()
}
