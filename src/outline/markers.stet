// Bullets, steps' numbers and rows' first bars, which go before a block's text or on a line of
// their own.
part of outline

type Markers {
  depth: Int = 0,        // how many lists and tables it's in
  number: Text? = none,  // for an item of a numbered list
  line: Size? = none,    // the marker line of the innermost step or row around it to have one
}

fn Markers.inside(self, group: Group) -> Markers {
  Markers { depth: @depth + Int(group is :list | :entries), line: @line }
}

// The line only adds to what its step's or row's blocks need, so it doesn't count as their first.
fn Outline.add_marker_line(edit self, marker: Str) {
  introductions = @scope.context()
  line = @add_block(Block { text: marker, kind: :item, introductions, marker_size: marker.size })
  @scope.markers.line = line
}

// Makes a block need its step's number or its row's bars, if those have a line.
fn Markers.put_under_line(self, edit block: Block) {
  if @line is some(line) { block.put_under(line) }
}

// Returns a block, with a marker before its text if it starts an item whose marker has no line.
fn Scope.marked_block(self, text: Str, kind: Kind, take introductions: List<Size>) -> Block {
  needs_marker = @group == :item and @is_empty_item() and @markers.line != @start
  marker = if needs_marker { @markers.before(text) } else { "" }
  Block { text: "{marker}{text}", kind, introductions, marker_size: marker.size }
}

// Returns the number or the bullet that goes before an item's first text.
fn Markers.before(self, text: Str) -> Text {
  number = @number else return bullet(@depth)

  // The space lets a label count when the rest of its item is in a later block.
  has_label = labels.read("{text} ") is not none
    and labels.leading_emoji(text) is none
    and cues.decoration(text) is none
  if has_label { bullet(@depth) } else { number }
}

// The bullets are a browser's, so that a sublist's item isn't mistaken for one of the outer list's.
table bullet(depth: Int) -> Str {
  0 or 1 => "• "
  2      => "◦ "
  else   => "▪ "
}
