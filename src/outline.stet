// Works out what introduces each block of a page.
part outline/bold
part outline/introductions
part outline/row_headings
part outline/subclauses
part outline/tables
part outline/typed
part outline/wrapping

import ./cues
import ./labels { Label }
import ./page { Block, Kind }
import ./reader { Group, Level, Part }

pub fn blocks(parts: [Part]) -> List<Block> {
  var outline = Outline { parents: find_parents(parts) }
  for at, part in parts {
    match part {
      :text(text) if parts.get(at - 1) is some(:bold) => outline.add_bold_text(text)
      :text(text) => outline.add_text(text)
      :subclause(text, parent) => outline.add_subclause(text, parent)
      :heading(level, text) => outline.add_heading(level, text)
      :open(group) => outline.open(group)
      :close => outline.close()
      :number(number) => outline.scope.number = number
      :marker_line(marker) => outline.add_marker_line(marker)
      :section => outline.scope.rows.start_section()
      :span(rows) => outline.scope.rows.reach_down(rows)
      :bold => {}
    }
  }

  outline.put_under_row_headings()
  outline.bold_headings.apply(edit outline.blocks)
  outline.blocks
}

type Outline {
  blocks: List<Block> = [],
  outer: List<Scope> = [],
  scope: Scope = Scope {},

  // For each block that has borrowed the lead, the one that had it before.
  lenders: Map<Size, Size?> = Map(),

  row_heading_above: List<Size?> = [],  // for each block, the innermost that it's under
  bold_headings: BoldHeadings = BoldHeadings {},
  parents: Parents,
}

// The page itself, or a group in it. Each `Size` is the position of a block.
type Scope {
  group: Group? = none,
  start: Size = 0,            // how many blocks came before it
  depth: Int = 0,             // how many lists it's in
  number: Text? = none,       // for an item of a numbered list
  marker_line: Size? = none,  // that of the innermost step or row around it to have one

  base: List<Size> = [],               // what everything in it stands under
  headings: List<(Level, Size)> = [],  // those still in force, outermost first

  bold: BoldScope = BoldScope {},
  rows: Rows = Rows {},
  row_headings: RowHeadings = RowHeadings {},
  typed: TypedRun = TypedRun {},
  wrapping: Wrapping = Wrapping {},
  lead: Lead = Lead {},
  first: Size? = none,  // for an item, its first block

  term: Size? = none,        // the term that the next definition belongs to
  is_defined: Bool = false,  // whether that term has had a definition

  last_item: Size? = none,    // the start of an item that has just ended
  colon_item: Size? = none,   // that item, if it ended in a colon
  has_sublist: Bool = false,  // whether a list of items has ended in it
}

// What a paragraph here stands under.
fn Scope.context(self) -> List<Size> {
  if @headings.last() is some((_, heading)) { [heading] } else { @base }
}

// What introduces a definition of `term`, which a heading or a paragraph may have parted from it.
fn Scope.after_term(self, term: Size) -> List<Size> {
  if @lead.block is some(block) and block > term { [term, block] } else { [term] }
}

fn Scope.is_empty_item(self) -> Bool { @group is some(:item | :entry | :row) and @first is none }

// Whether it's a list with items, or an item that holds nothing but one.
fn Scope.is_sublist(self) -> Bool {
  if @group == :list { @last_item is not none } else { @is_empty_item() and @has_sublist }
}

fn Outline.open(edit self, group: Group) {
  if group == :item and @scope.typed.lists.is_empty() { @pass_wrap() }
  base = if group is :list | :item { @list_introductions() } else { @scope.introduction() }
  var inner = Scope {
    group,
    start: @blocks.size,
    depth: @scope.depth,
    bold: @scope.bold.inside(group),
    rows: @scope.rows.inside(group),
    row_headings: @scope.row_headings.inside(group),
    marker_line: @scope.marker_line,
    base,
  }

  match group {
    :list | :entries => {
      // A sublist is often put after its item, or in an empty item, and not inside it.
      if @scope.last_item is some(item) { inner.base = [item] }
      inner.depth += 1
    }
    :item => inner.last_item = @scope.last_item
    :entry => {
      if @scope.term is some(term) { inner.base = @scope.after_term(term) }
      @scope.is_defined = true
    }
    :term => {
      // Several terms in a row share their definitions.
      if not @scope.is_defined and @scope.term is some(term) {
        inner.base = @scope.after_term(term)
      }
    }
    :row | :header_row => inner.base = @scope.row_introductions()
    :box => {
      if not @scope.lead.has_colon { inner.base = @scope.context() }
      inner.lead.before_box = @scope.last_item else @scope.lead.block else @scope.lead.before_box
    }
  }

  if group != :box { @scope.lead.has_colon = false }
  @outer.push(replace(edit @scope, inner))
}

fn Outline.close(edit self) {
  inner = replace(edit @scope, @outer.pop() else panic("only an open group is closed"))
  last = if inner.group is some(:row | :header_row) { @close_row(inner) } else { inner.lead.block }
  if inner.group == :entries { @keep_row_headings(inner) }
  if @blocks.size > inner.start { @scope.wrapping.pass_group(inner) }

  colon_item = @scope.colon_item.take()
  if inner.is_sublist() {
    // The item before it has spent its colon, if it has one.
    @scope.has_sublist = true
    @scope.typed.pass_sublist()
    if colon_item is some(item) {
      @give_back_lead(item)
      @scope.last_item = item
    }
  }

  latest = last else return

  @scope.typed.pass_group(inner)
  if inner.group == :term {
    @scope.term = latest
    @scope.is_defined = false
    @scope.last_item = latest
  } else if inner.group == :header_row or inner.lead.has_colon {
    if inner.group == :item {
      @lend_lead(latest)
      @scope.colon_item = latest
    }

    @scope.introduce_with(latest, inner.lead.has_colon)
  } else if inner.group is some(:item | :entry | :row) {
    @scope.last_item = inner.first
  }
}

fn Outline.add_text(edit self, text: Str) {
  typed = @label_of(text)
  if @scope.is_empty_item() {
    at = @add_block(@scope.marked_block(text, :item, @scope.context()))
    @go_on_from(at)
    if typed is some(label) { @scope.start_with_label(at, label) }
  } else if typed is some(label) and not @scope.starts_header() {
    @add_typed_item(text, :item, label)
  } else {
    @add_unlabeled(text)
  }
}

fn Outline.add_unlabeled(edit self, text: Str) {
  if @scope.wrapping.carried_on_by(text) is some(end) {
    @add_wrap(text, end)
  } else {
    @add_paragraph(text)
  }
}

fn Outline.add_paragraph(edit self, text: Str) {
  carries_on = @scope.lead.has_colon or cues.carries_on(text)
  if carries_on and cues.is_connective(text) { @pass_connective() }
  introductions = if carries_on { @scope.introduction() } else { @scope.context() }
  @go_on_from(@add_block(Block { text, introductions }))
  @scope.typed.pass_paragraph(@scope.lead.has_colon)
}

fn Outline.add_heading(edit self, level: Level, text: Str) {
  introductions = @end_headings(level)
  @scope.bold.end_heading()
  @start_heading(level, @add_block(@scope.marked_block(text, :heading, introductions)))
}

// Ends the headings that a new one of this level replaces, and returns what introduces it.
fn Outline.end_headings(edit self, level: Level) -> List<Size> {
  // A colon can introduce a run of subheadings, so a heading takes over from its last sibling.
  var introductions = if @scope.lead.has_colon { @scope.introduction() } else { @scope.context() }
  while @scope.headings.last() is some((ended_level, ended)) and ended_level >= level {
    // A heading that starts an item stays above the rest of it.
    introductions = if @scope.base.has(ended) { [ended] } else { @blocks[ended].introductions }
    _ = @scope.headings.pop()
  }

  @scope.end_row_headings(level)
  introductions
}

fn Outline.start_heading(edit self, level: Level, block: Size) {
  @go_on_from(block)
  @scope.headings.push((level, block))
  @scope.typed.end()
}

// The line only adds to what its step's or row's blocks need, so it doesn't count as their first.
fn Outline.add_marker_line(edit self, marker: Str) {
  introductions = @scope.context()
  line = @add_block(Block { text: marker, kind: :item, introductions, marker_size: marker.size })
  @scope.marker_line = line
}

// Returns the block's position.
fn Outline.add_block(edit self, take block: Block) -> Size {
  @scope.put_under_marker(edit block)
  @blocks.push(block)
  @row_heading_above.push(@scope.row_headings.innermost())
  @bold_headings.above.push(@scope.bold.heading())
  @blocks.size - 1
}

// Makes a block need its step's number or its row's bars, if those have a line.
fn Scope.put_under_marker(self, edit block: Block) {
  if @marker_line is some(line) { block.put_under(line) }
}

fn Scope.pass_whole_item(edit self, item: Size, has_colon: Bool) {
  @is_defined = true
  @colon_item = none
  @last_item = item
  @lead.has_colon = false
  if has_colon { @introduce_with(item, has_colon) }
}

fn Scope.with_term(self, take introductions: List<Size>) -> List<Size> {
  if @term is some(term) { introductions.push_unique(term) }
  introductions
}

// What follows in the scope goes on from this block of its own text, and not from any earlier item.
fn Outline.go_on_from(edit self, block: Size) {
  @scope.lead.pass_to(block, @blocks[block])

  // The rest of an item stands under its first block.
  if @scope.is_empty_item() {
    @scope.first = block
    @scope.base = [block]
  }

  @scope.last_item = none
  @scope.colon_item = none
  @scope.wrapping.pass_text()
}

// Returns a block, with the item's number or bullet before its text if it's the item's first.
fn Scope.marked_block(self, text: Str, kind: Kind, take introductions: List<Size>) -> Block {
  starts_item = @group == :item and @first is none and @marker_line != @start
  marker = if starts_item { @marker_for(text) } else { "" }
  Block { text: "{marker}{text}", kind, introductions, marker_size: marker.size }
}

fn Scope.marker_for(self, text: Str) -> Text {
  number = @number else return bullet(@depth)

  // The space lets a label count when the rest of its item is in a later block.
  has_label = labels.read("{text} ") is not none
    and labels.leading_emoji(text) is none
    and cues.decoration(text) is none
  if has_label { bullet(@depth) } else { number }
}

// The bullets are a browser's, so that a sublist's item isn't mistaken for one of the outer list's.
table bullet(depth: Int) -> Str {
  0 or 1 => "• "
  2      => "◦ "
  else   => "▪ "
}
