// Works out what introduces each block of a page. This file hands each piece of the page to the
// part for its kind of structure. A part keeps its own state, with an `inside` method for what a
// new group inherits, and `pass_` methods for when something of another kind goes by. They all
// build on outline/introductions, so read that first.
part outline/bold
part outline/definitions
part outline/headings
part outline/introductions
part outline/lists
part outline/markers
part outline/row_headings
part outline/subclauses
part outline/tables
part outline/typed
part outline/wrapping

import ./cues
import ./labels { Label }
import ./page { Block, Kind }
import ./reader { Group, Level, Part }

pub fn blocks(parts: [Part]) -> List<Block> {
  var outline = Outline { parents: find_parents(parts) }
  for at, part in parts {
    match part {
      :text(text) if parts.get(at - 1) is some(:bold) => outline.add_bold_text(text)
      :text(text) => outline.add_text(text)
      :subclause(text, parent) => outline.add_subclause(text, parent)
      :heading(level, text) => outline.add_heading(level, text)
      :open(group) => outline.open(group)
      :close => outline.close()
      :number(number) => outline.scope.markers.number = number
      :marker_line(marker) => outline.add_marker_line(marker)
      :section => outline.scope.rows.start_section()
      :span(rows) => outline.scope.rows.reach_down(rows)
      :bold => {}
    }
  }

  outline.put_under_row_headings()
  outline.bold_headings.apply(edit outline.blocks)
  outline.blocks
}

// Here and in the parts, a block is known by its position in `blocks`.
type Outline {
  blocks: List<Block> = [],
  scope: Scope = Scope {},
  outer: List<Scope> = [],  // the scopes around that one, outermost first

  lenders: List<Size?> = [],            // for a block that borrowed the lead, the one that had it
  row_heading_above: List<Size?> = [],  // for each block, the innermost that it's under
  bold_headings: BoldHeadings = BoldHeadings {},
  parents: Parents,
}

// The page itself, or a group in it.
type Scope {
  group: Group? = none,
  start: Size = 0,        // how many blocks came before it
  base: List<Size> = [],  // what everything in it stands under

  lead: Lead = Lead {},
  headings: List<(Level, Size)> = [],  // those still in force, outermost first
  bold: BoldScope = BoldScope {},
  items: Items = Items {},
  markers: Markers = Markers {},
  terms: Terms = Terms {},
  rows: Rows = Rows {},
  row_headings: RowHeadings = RowHeadings {},
  typed: TypedRun = TypedRun {},
  wrapping: Wrapping = Wrapping {},
}

fn Outline.open(edit self, group: Group) {
  // In a run of typed items, a marked-up one is a subitem, and not the next of the list.
  if group == :item and @scope.typed.lists.is_empty() { @pass_wrap() }

  inner = Scope {
    group,
    start: @blocks.size,
    base: @base_of(group),
    lead: if group == :box { @scope.lead_in_box() } else { Lead {} },
    bold: @scope.bold.inside(group),
    items: @scope.items.inside(group),
    markers: @scope.markers.inside(group),
    rows: @scope.rows.inside(group),
    row_headings: @scope.row_headings.inside(group),
  }

  if group == :entry { @scope.terms.define() }
  if group != :box { @scope.lead.has_colon = false }
  @outer.push(replace(edit @scope, inner))
}

// What everything in a group that starts here stands under.
fn Outline.base_of(self, group: Group) -> List<Size> {
  match group {
    // A sublist is often put after its item, or in an empty item, and not inside it.
    :list | :entries if @scope.items.latest is some(item) => [item]
    :list | :item => @list_introductions()
    :entries => @scope.introduction()
    :term => @scope.term_introductions()
    :entry => @scope.definition_introductions()
    :row | :header_row => @scope.row_introductions()
    :box => @scope.colon_or_context()
  }
}

fn Outline.close(edit self) {
  inner = replace(edit @scope, @outer.pop() else panic("only an open group is closed"))
  group = inner.group else panic("only the page has no group")
  last = if group is :row | :header_row { @close_row(inner) } else { inner.lead.block }
  if group == :entries { @keep_row_headings(inner) }
  if @blocks.size > inner.start { @scope.wrapping.pass_group(inner) }
  @settle_colon_item(inner)

  // The rest is for a group that has text which could introduce what follows it.
  block = last else return
  @scope.typed.pass_group(inner)
  match group {
    :item | :entry | :row => @close_item(inner, block)
    :term => @scope.close_term(block)
    :header_row => @scope.introduce_with(block, inner.lead.has_colon)
    :list | :entries | :box => if inner.lead.has_colon {
      @scope.introduce_with(block, has_colon: true)
    }
  }
}

fn Outline.add_text(edit self, text: Str) {
  typed = @label_of(text)
  if @scope.is_empty_item() {
    item = @start_item(text)
    if typed is some(label) { @scope.start_with_label(item, label) }
  } else if typed is some(label) and not @scope.starts_header() {
    @add_typed_item(text, :item, label)
  } else {
    @add_unlabeled(text)
  }
}

fn Outline.add_unlabeled(edit self, text: Str) {
  if @scope.wrapping.carried_on_by(text) is some(end) {
    @add_wrap(text, end)
  } else {
    @add_paragraph(text)
  }
}

fn Outline.add_paragraph(edit self, text: Str) {
  carries_on = @scope.lead.has_colon or cues.carries_on(text)
  if carries_on and cues.is_connective(text) { @pass_connective() }
  introductions = if carries_on { @scope.introduction() } else { @scope.context() }
  @go_on_from(@add_block(Block { text, introductions }))
  @scope.typed.pass_paragraph(@scope.lead.has_colon)
}

// Every block is added here, under what's in force around it. Returns its position.
fn Outline.add_block(edit self, take block: Block) -> Size {
  @scope.markers.put_under_line(edit block)
  @blocks.push(block)
  @row_heading_above.push(@scope.row_headings.innermost())
  @bold_headings.above.push(@scope.bold.heading())
  @blocks.size - 1
}

// Makes what follows in the scope go on from a block of its own text, and not from an earlier item.
fn Outline.go_on_from(edit self, block: Size) {
  @scope.lead.pass_to(block, @blocks[block])
  @scope.items.pass_text()
  @scope.wrapping.pass_text()
}
