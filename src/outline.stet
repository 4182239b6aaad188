// Works out what introduces each block of a page.
part outline/bold, outline/introductions, outline/row_headings, outline/tables

import ./cues
import ./labels { Label }
import ./page { Block, Kind }
import ./reader { Group, Level, Part }

pub fn blocks(parts: [Part]) -> List<Block> {
  var outline = Outline {}
  for part in parts {
    if part is :subclause(_, parent) { outline.parents[parent] = [] }
  }

  for at, part in parts {
    match part {
      :text(text) if parts.get(at - 1) is some(:bold) => outline.add_bold_text(text)
      :text(text) => outline.add_text(text)
      :subclause(text, parent) => outline.add_subclause(text, parent)
      :heading(level, text) => outline.add_heading(level, text)
      :open(group) => outline.open(group)
      :close => outline.close()
      :number(number) => outline.scope.number = number
      :marker_line(marker) => outline.add_marker_line(marker)
      :section => outline.scope.rows.start_section()
      :span(rows) => outline.scope.rows.reach_down(rows)
      :bold => {}
    }
  }

  outline.put_under_row_headings()
  outline.bold_headings.apply(edit outline.blocks)
  outline.blocks
}

type Outline {
  blocks: List<Block> = [],
  outer: List<Scope> = [],
  scope: Scope = Scope {},

  // For each block that has borrowed the lead, the one that had it before.
  lenders: Map<Size, Size?> = Map(),

  row_heading_above: List<Size?> = [],  // for each block, the innermost that it's under
  bold_headings: BoldHeadings = BoldHeadings {},

  // For each block that has decimal subclauses, the typed lists that it was in, if it was an item.
  // A subclause has only its own, since the rest are its parent's.
  parents: Map<Size, List<TypedList>> = Map(),
}

// The page itself, or a group in it. Each `Size` is the position of a block.
type Scope {
  group: Group? = none,
  start: Size = 0,            // how many blocks came before it
  depth: Int = 0,             // how many lists it's in
  number: Text? = none,       // for an item of a numbered list
  marker_line: Size? = none,  // that of the innermost step or row around it to have one

  base: List<Size> = [],               // what everything in it stands under
  headings: List<(Level, Size)> = [],  // those still in force, outermost first

  bold: BoldScope = BoldScope {},
  rows: Rows = Rows {},
  row_headings: RowHeadings = RowHeadings {},
  lead: Lead = Lead {},
  first: Size? = none,  // for an item, its first block

  term: Size? = none,        // the term that the next definition belongs to
  is_defined: Bool = false,  // whether that term has had a definition

  last_item: Size? = none,            // the start of an item that has just ended
  colon_item: Size? = none,           // that item, if it ended in a colon
  item_end: Size? = none,             // its last block, if it's a list's and nothing has come since
  wrap: Size? = none,                 // the latest text to carry on from one, until the next item
  has_sublist: Bool = false,          // whether a list of items has ended in it
  typed_lists: List<TypedList> = [],  // those still open, outermost first
  is_after_note: Bool = false,        // whether a paragraph has come since their latest item
}

// A list of typed items, as of its latest one.
type TypedList {
  item: Size,
  wrap: Size? = none,  // the last paragraph that carries on from the item
  label: Label,
  introductions: List<Size>,
  introducer: Size?,  // the block that has the lead for as long as the list keeps those
  has_sublist: Bool = false,
  parent: Size? = none,  // for decimal subclauses
}

// What a paragraph here stands under.
fn Scope.context(self) -> List<Size> {
  if @headings.last() is some((_, heading)) { [heading] } else { @base }
}

// What introduces a definition of `term`, which a heading or a paragraph may have parted from it.
fn Scope.after_term(self, term: Size) -> List<Size> {
  if @lead.block is some(block) and block > term { [term, block] } else { [term] }
}

fn Scope.follows_wrap(self) -> Bool { @wrap is not none and @lead.block == @wrap }

// Text that carries on from an item introduces the next of its list only by a colon.
fn Outline.pass_wrap(edit self) {
  if @scope.wrap.take() is some(wrap) and not @scope.lead.has_colon { @give_back_lead(wrap) }
}

fn Scope.is_empty_item(self) -> Bool { @group is some(:item | :entry | :row) and @first is none }

// Whether it's a list with items, or an item that holds nothing but one.
fn Scope.is_sublist(self) -> Bool {
  if @group == :list { @last_item is not none } else { @is_empty_item() and @has_sublist }
}

// Whether text here starts a term, a header row or a caption, which is no item even with a label.
fn Scope.starts_header(self) -> Bool {
  @group is some(:term | :header_row | :entries) and @lead.block is none and @last_item is none
}

fn Outline.open(edit self, group: Group) {
  if group == :item and @scope.typed_lists.is_empty() { @pass_wrap() }
  base = if group is :list | :item { @list_introductions() } else { @scope.introduction() }
  var inner = Scope {
    group,
    start: @blocks.size,
    depth: @scope.depth,
    bold: @scope.bold.inside(group),
    rows: @scope.rows.inside(group),
    row_headings: @scope.row_headings.inside(group),
    marker_line: @scope.marker_line,
    base,
  }

  match group {
    :list | :entries => {
      // A sublist is often put after its item, or in an empty item, and not inside it.
      if @scope.last_item is some(item) { inner.base = [item] }
      inner.depth += 1
    }
    :item => inner.last_item = @scope.last_item
    :entry => {
      if @scope.term is some(term) { inner.base = @scope.after_term(term) }
      @scope.is_defined = true
    }
    :term => {
      // Several terms in a row share their definitions.
      if not @scope.is_defined and @scope.term is some(term) {
        inner.base = @scope.after_term(term)
      }
    }
    :row | :header_row => inner.base = @scope.row_introductions()
    :box => {
      if not @scope.lead.has_colon { inner.base = @scope.context() }
      inner.lead.before_box = @scope.last_item else @scope.lead.block else @scope.lead.before_box
    }
  }

  if group != :box { @scope.lead.has_colon = false }
  @outer.push(replace(edit @scope, inner))
}

fn Outline.close(edit self) {
  inner = replace(edit @scope, @outer.pop() else panic("only an open group is closed"))
  last = if inner.group is some(:row | :header_row) { @close_row(inner) } else { inner.lead.block }
  if inner.group == :entries { @keep_row_headings(inner) }
  if @blocks.size > inner.start {
    @scope.item_end = match inner.group {
      some(:item) => inner.item_end else inner.lead.block
      some(:list) => inner.item_end
      else => none
    }
  }

  colon_item = @scope.colon_item.take()
  if inner.is_sublist() {
    // The item before it has spent its colon, if it has one.
    @scope.has_sublist = true
    if edit @scope.typed_lists.last() is some(list) { list.has_sublist = true }
    if colon_item is some(item) {
      @give_back_lead(item)
      @scope.last_item = item
    }
  }

  latest = last else return

  // Typed lists stay open past what stands under their latest item, and past a box that's a note.
  is_note = inner.group == :box and not inner.lead.has_colon
  if inner.group is not some(:list | :entries) and not is_note { @scope.typed_lists.clear() }

  if inner.group == :term {
    @scope.term = latest
    @scope.is_defined = false
    @scope.last_item = latest
  } else if inner.group == :header_row or inner.lead.has_colon {
    if inner.group == :item {
      @lend_lead(latest)
      @scope.colon_item = latest
    }

    @scope.introduce_with(latest, inner.lead.has_colon)
  } else if inner.group is some(:item | :entry | :row) {
    @scope.last_item = inner.first
  }
}

// Returns the label that text starts with. A decoration is only a bullet if an open list has it.
fn Outline.label_of(self, text: Str) -> Label? {
  is_decorated = cues.decoration(text) is some(symbol)
    and not @scope.typed_lists.any(list => @blocks[list.item].text.chars.first() == symbol)
  if is_decorated { none } else { labels.read(text) }
}

fn Outline.add_text(edit self, text: Str) {
  typed = @label_of(text)
  if @scope.is_empty_item() {
    at = @add_block(@scope.marked_block(text, :item, @scope.context()))
    @go_on_from(at)

    // A row or a definition can start with the first of several typed clauses.
    if @scope.group != :item and typed is some(label) {
      @scope.typed_lists.push(TypedList { item: at, label, introductions: [at], introducer: at })
      @scope.item_end = at
    }
  } else if typed is some(label) and not @scope.starts_header() {
    @add_typed_item(text, label)
  } else {
    @add_unlabeled(text)
  }
}

fn Outline.add_unlabeled(edit self, text: Str) {
  if @scope.item_end is some(end) and @scope.is_wrap(text, end) {
    @add_wrap(text, end)
  } else {
    @add_paragraph(text)
  }
}

fn Outline.add_paragraph(edit self, text: Str) {
  carries_on = @scope.lead.has_colon or cues.carries_on(text)
  if carries_on and cues.is_connective(text) and @scope.typed_lists.last() is some(list) {
    @pass_subclause(list)
  }

  introductions = if carries_on { @scope.introduction() } else { @scope.context() }
  @go_on_from(@add_block(Block { text, introductions }))
  @scope.is_after_note = not @scope.lead.has_colon
  if @scope.lead.has_colon { @scope.typed_lists.clear() }
}

// Whether text carries on from the block `end` of an item. Straight after the item itself, "or" and
// the like may be about the whole list.
fn Scope.is_wrap(self, text: Str, end: Size) -> Bool {
  cues.lower_case_word(text) is some(word) and (@wrap == end or not cues.is_conjunction(word))
}

// The paragraph is the rest of its item, so it's no note, and the item's lists stay open.
fn Outline.add_wrap(edit self, text: Str, end: Size) {
  if @scope.wrap is some(earlier) { @give_back_lead(earlier) }
  block = @add_block(Block { text, introductions: [end] })
  @lend_lead(block)
  @go_on_from(block)
  if not @scope.is_after_note and edit @scope.typed_lists.last() is some(list) { list.wrap = block }
  @scope.wrap = block
  @scope.last_item = block
  @scope.item_end = block
}

// A kind of label that's open continues its list, and any other starts a sublist.
fn Outline.add_typed_item(edit self, text: Str, typed: Label) {
  var lists = replace(edit @scope.typed_lists, []), label = typed
  if lists.any(list => list.label.kind == :letter and typed.is_letter_after(list.label)) {
    label.kind = :letter
    label.is_later = true
  }

  open_at = @continued_list(lists, label, text)
  if open_at is some(depth) and lists[depth..].any(list => list.parent is not none) {
    @scope.lead.colon_subclause = none
  }

  // A 1, a or i can't be the next of its list, so the text before it may introduce a new one.
  starts_again = open_at is not none and label.kind != :bullet and not label.is_later
  if starts_again and @scope.follows_wrap() { @scope.is_after_note = true }

  var introductions = @list_introductions()
  if @scope.is_after_note and not lists.is_empty() {
    // Only its label can show that an item goes on from the lists before a note.
    lists.truncate(if label.is_later { open_at else 0 } else { 0 })
    if lists.last() is some(outer) { introductions.push_unique(outer.wrap else outer.item) }
    for edit list in lists { list.introducer = @scope.lead.block }
  } else if open_at is some(depth) {
    introductions = @continue_list(lists[depth])
    lists.truncate(depth)
  } else if edit lists.last() is some(outer) {
    if not @scope.lead.has_colon { introductions = [outer.wrap else outer.item] }
    outer.has_sublist = true
  } else if @scope.term is some(term) {
    introductions.push_unique(term)
  }

  lists.push(TypedList { item: @blocks.size, label, introductions, introducer: @scope.lead.block })
  if edit @parents.get(@blocks.size) is some(saved) { saved = copy lists }
  @push_typed_item(text, introductions, lists)
}

// Returns which of the open lists an item belongs to. Under a decimal subclause, it's only one of
// the outer ones if its label shows that.
fn Outline.continued_list(self, lists: [TypedList], label: Label, text: Str) -> Size? {
  innermost = try lists.find_last_where(list => list.label.kind == label.kind)
  subclause = lists.find_last_where(list => list.parent is not none) else return innermost
  if labels.leading_number(text) is some((number, _)) {
    // "3." is the next clause, unless it's the next of some items "1." and "2." in the subclause.
    is_next_item = labels.leading_number(@blocks[lists[innermost].item].text) is some((before, _))
      and number.to_int() is some(count)
      and before.to_int() == count - 1
    if @parents.has(@blocks.size) or (label.is_later and not is_next_item) {
      return lists.find_where(list => list.label.kind == :number)
    }
  }

  if innermost > subclause or label.is_later { innermost } else { none }
}

// Returns what introduces the next item of a list. A colon introduces the items after it, unless it
// was spent on a sublist.
fn Outline.continue_list(edit self, list: TypedList) -> List<Size> {
  @pass_wrap()
  if list.has_sublist and not @scope.lead.has_colon { @scope.lead.block = list.introducer }
  @pass_subclause(list)
  if @scope.lead.block == list.introducer { list.introductions } else { @list_introductions() }
}

// A subclause introduces what's under it as a paragraph would, but only by a colon its siblings.
fn Outline.pass_subclause(edit self, list: TypedList) {
  if @scope.lead.block == list.item and not cues.leads_on(@blocks[list.item].text) {
    @scope.lead.block = list.introducer
  }
}

fn Outline.add_subclause(edit self, text: Str, parent: Size) {
  @scope.lead.colon_subclause = none
  var lists = replace(edit @scope.typed_lists, []), introductions = List<Size>()
  if not @scope.is_after_note and lists.find_last_where(list => list.parent == parent) is some(at) {
    introductions = @continue_list(lists[at])
    lists.truncate(at)
  } else {
    // What came before its parent can only introduce it through that.
    lists = @lists_down_to(parent)
    if @scope.lead.block is some(block)
        and block >= parent
        and (@scope.lead.has_colon or @blocks[block].kind == :paragraph) {
      introductions = @list_introductions()
    }
  }

  introductions.push_unique(parent)
  item = @blocks.size
  label = Label { kind: :decimal, is_later: true }
  lists.push(TypedList { item, label, introductions, introducer: @scope.lead.block, parent })
  if edit @parents.get(item) is some(saved) { saved = copy lists.last_items(1) }
  @push_typed_item(text, introductions, lists)
  @scope.lead.block = item
  @scope.lead.colon_subclause = @scope.typed_lists.last_where(list => {
    list.parent is not none and cues.leads_on(@blocks[list.item].text)
  })?.item
}

// Reopens the lists that a parent was in, whatever has ended them since.
fn Outline.lists_down_to(edit self, parent: Size) -> List<TypedList> {
  if @parents[parent].is_empty() {
    // "2 Eligibility" has no label, but a later "3." is still beside it.
    var introductions = @scope.context()
    for block in @blocks[parent].introductions { introductions.push_unique(block) }
    label = Label { kind: :number }
    @parents[parent] = [TypedList { item: parent, label, introductions, introducer: parent }]
  }

  var lists = List<TypedList>(), next: Size? = parent
  while next is some(block) {
    for list in reverse @parents[block] {
      lists.push(TypedList { ..list, has_sublist: true })
      next = list.parent
    }
  }

  lists.reverse()
  lists
}

// A typed item is one block, so it ends as soon as it starts.
fn Outline.push_typed_item(
  edit self,
  text: Str,
  take introductions: List<Size>,
  take lists: List<TypedList>,
) {
  block = @add_block(Block { text, kind: :item, introductions })
  @scope.is_defined = true
  @scope.colon_item = none
  @scope.last_item = block
  @scope.lead.has_colon = false
  if cues.leads_on(text) { @scope.introduce_with(block, has_colon: true) }
  @scope.item_end = block
  @scope.wrap = none
  @scope.typed_lists = lists
  @scope.is_after_note = false
}

fn Outline.add_heading(edit self, level: Level, text: Str) {
  introductions = @end_headings(level)
  @scope.bold.end_heading()
  @start_heading(level, @add_block(@scope.marked_block(text, :heading, introductions)))
}

// Ends the headings that a new one of this level replaces, and returns what introduces it.
fn Outline.end_headings(edit self, level: Level) -> List<Size> {
  // A colon can introduce a run of subheadings, so a heading takes over from its last sibling.
  var introductions = if @scope.lead.has_colon { @scope.introduction() } else { @scope.context() }
  while @scope.headings.last() is some((ended_level, ended)) and ended_level >= level {
    // A heading that starts an item stays above the rest of it.
    introductions = if @scope.base.has(ended) { [ended] } else { @blocks[ended].introductions }
    _ = @scope.headings.pop()
  }

  @scope.end_row_headings(level)
  introductions
}

fn Outline.start_heading(edit self, level: Level, block: Size) {
  @go_on_from(block)
  @scope.headings.push((level, block))
  @scope.typed_lists.clear()
  @scope.is_after_note = false
}

// The line only adds to what its step's or row's blocks need, so it doesn't count as their first.
fn Outline.add_marker_line(edit self, marker: Str) {
  introductions = @scope.context()
  line = @add_block(Block { text: marker, kind: :item, introductions, marker_size: marker.size })
  @scope.marker_line = line
}

// Returns the block's position.
fn Outline.add_block(edit self, take block: Block) -> Size {
  @scope.put_under_marker(edit block)
  @blocks.push(block)
  @row_heading_above.push(@scope.row_headings.innermost())
  @bold_headings.above.push(@scope.bold.heading())
  @blocks.size - 1
}

// Makes a block need its step's number or its row's bars, if those have a line.
fn Scope.put_under_marker(self, edit block: Block) {
  if @marker_line is some(line) { block.put_under(line) }
}

// What follows in the scope goes on from this block of its own text, and not from any earlier item.
fn Outline.go_on_from(edit self, block: Size) {
  @scope.lead.pass_to(block, @blocks[block])

  // The rest of an item stands under its first block.
  if @scope.is_empty_item() {
    @scope.first = block
    @scope.base = [block]
  }

  @scope.last_item = none
  @scope.item_end = none
  @scope.colon_item = none
}

// Returns a block, with the item's number or bullet before its text if it's the item's first.
fn Scope.marked_block(self, text: Str, kind: Kind, take introductions: List<Size>) -> Block {
  starts_item = @group == :item and @first is none and @marker_line != @start
  marker = if starts_item { @marker_for(text) } else { "" }
  Block { text: "{marker}{text}", kind, introductions, marker_size: marker.size }
}

fn Scope.marker_for(self, text: Str) -> Text {
  number = @number else return bullet(@depth)

  // The space lets a label count when the rest of its item is in a later block.
  has_label = labels.read("{text} ") is not none
    and labels.leading_emoji(text) is none
    and cues.decoration(text) is none
  if has_label { bullet(@depth) } else { number }
}

// The bullets are a browser's, so that a sublist's item isn't mistaken for one of the outer list's.
table bullet(depth: Int) -> Str {
  0 or 1 => "• "
  2      => "◦ "
  else   => "▪ "
}
