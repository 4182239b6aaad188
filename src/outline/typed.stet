// Lists that are typed with labels such as "(a)" or "-", whose nesting only the labels show.
part of outline

// A run of typed items.
type TypedRun {
  lists: List<TypedList> = [],  // those still open, outermost first
  is_after_note: Bool = false,  // whether a paragraph has come since their latest item
}

// A list of typed items, as of its latest one.
type TypedList {
  item: Size,
  wrap: Size? = none,  // the last paragraph that carries on from the item
  label: Label,
  introductions: List<Size>,
  introducer: Size?,  // the block that has the lead for as long as the list keeps those
  has_sublist: Bool = false,
  parent: Size? = none,  // for decimal subclauses
}

// The block that a sublist of the latest item needs.
fn TypedList.item_end(self) -> Size { @wrap else @item }

fn TypedRun.end(edit self) {
  @lists.clear()
  @is_after_note = false
}

// A paragraph with a colon is a new introduction, and any other may be only a note.
fn TypedRun.pass_paragraph(edit self, has_colon: Bool) {
  if has_colon { @end() } else { @is_after_note = true }
}

// The lists stay open past what stands under their latest item, and past a box that's a note.
fn TypedRun.pass_group(edit self, inner: Scope) {
  is_note = inner.group == :box and not inner.lead.has_colon
  if inner.group is not some(:list | :entries) and not is_note { @lists.clear() }
}

fn TypedRun.pass_sublist(edit self) {
  if edit @lists.last() is some(list) { list.has_sublist = true }
}

fn TypedRun.extend_item(edit self, wrap: Size) {
  if not @is_after_note and edit @lists.last() is some(list) { list.wrap = wrap }
}

// Returns the label that text starts with. A decoration is only a bullet if an open list has it.
fn Outline.label_of(self, text: Str) -> Label? {
  is_decorated = cues.decoration(text) is some(symbol)
    and not @scope.typed.lists.any(list => @blocks[list.item].text.chars.first() == symbol)
  if is_decorated { none } else { labels.read(text) }
}

// Whether text here starts a term, a header row or a caption, which is no item even with a label.
fn Scope.starts_header(self) -> Bool {
  @group is some(:term | :header_row | :entries) and @lead.block is none and @items.latest is none
}

// A row or a definition can start with the first of several typed clauses.
fn Scope.start_with_label(edit self, item: Size, label: Label) {
  if @group == :item { return }
  @typed.lists.push(TypedList { item, label, introductions: [item], introducer: item })
  @wrapping.pass_typed_item(item)
}

fn Outline.add_typed_item(edit self, text: Str, kind: Kind, typed: Label) {
  label = @scope.typed.read_in_context(typed)
  introductions = @make_room_for(label, text)
  item = @blocks.size
  @scope.typed.lists.push(TypedList { item, label, introductions, introducer: @scope.lead.block })
  if edit @parents.get(item) is some(saved) { saved = copy @scope.typed.lists }
  @add_typed_block(Block { text, kind, introductions })
}

// A lone i, v or x is a letter if an open list of letters has just reached the one before it.
fn TypedRun.read_in_context(self, label: Label) -> Label {
  is_letter = @lists.any(list => list.label.kind == :letter and label.is_letter_after(list.label))
  if is_letter { Label { ..label, kind: :letter, is_later: true } } else { label }
}

// Leaves open just the lists that a new item is inside, and returns what introduces it. A kind of
// label that's open continues its list, and any other starts a sublist.
fn Outline.make_room_for(edit self, label: Label, text: Str) -> List<Size> {
  if @scope.typed.lists.is_empty() { return @scope.with_term(@list_introductions()) }

  depth = @continued_list(label, text)
  if depth is some(continued) { @scope.leave_subclauses(continued) }

  // A 1, a or i can't be the next of its list, so the text before it may introduce a new one.
  starts_again = depth is not none and label.kind != :bullet and not label.is_later
  if @scope.typed.is_after_note or (starts_again and @scope.follows_wrap()) {
    // Only its label can show that an item goes on from the lists before a note.
    return @resume_after_note(if label.is_later { depth else 0 } else { 0 })
  }

  if depth is some(continued) { @continue_list(continued) } else { @start_typed_sublist() }
}

// Returns the depth of the open list that an item belongs to.
fn Outline.continued_list(self, label: Label, text: Str) -> Size? {
  innermost = try @scope.typed.lists.find_last_where(list => list.label.kind == label.kind)
  if @scope.typed.innermost_subclause() is some(subclause) {
    @list_under_subclause(label, text, innermost, subclause)
  } else {
    innermost
  }
}

// The note introduces the item, and the later items of the lists outside it.
fn Outline.resume_after_note(edit self, depth: Size) -> List<Size> {
  var introductions = @list_introductions()
  edit lists = @scope.typed.lists
  lists.truncate(depth)
  if lists.last() is some(outer) { introductions.push_unique(outer.item_end()) }
  for edit list in lists { list.introducer = @scope.lead.block }
  introductions
}

// A colon introduces the items after it, unless it was spent on a sublist.
fn Outline.continue_list(edit self, depth: Size) -> List<Size> {
  @scope.typed.lists.truncate(depth + 1)
  list = @scope.typed.lists.remove(depth)
  @pass_wrap()
  if list.has_sublist and not @scope.lead.has_colon { @scope.lead.block = list.introducer }
  @pass_subclause(list.item, list.introducer)
  if @scope.lead.block == list.introducer { list.introductions } else { @list_introductions() }
}

fn Outline.start_typed_sublist(edit self) -> List<Size> {
  @scope.typed.pass_sublist()
  lists = @scope.typed.lists
  if @scope.lead.has_colon { @list_introductions() } else { [lists[lists.size - 1].item_end()] }
}

// A typed item is one block, so it ends as soon as it starts.
fn Outline.add_typed_block(edit self, take block: Block) {
  has_colon = cues.leads_on(block.text)
  item = @add_block(block)
  @scope.pass_whole_item(item, has_colon)
  @scope.wrapping.pass_typed_item(item)
  @scope.typed.is_after_note = false
}
