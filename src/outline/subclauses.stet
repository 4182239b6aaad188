// Decimal subclauses such as "2.1", whose parents src/decimals.stet has found. They're typed items
// whose number names the item above them, so each can reopen lists that have ended.
part of outline

// For each block that has subclauses, the typed lists that it was in, if it was an item. A
// subclause has only its own, since the rest are its parent's.
type Parents = Map<Size, List<TypedList>>

fn find_parents(parts: [Part]) -> Parents {
  var parents: Parents = Map()
  for part in parts {
    if part is :subclause(_, parent) { parents[parent] = [] }
  }

  parents
}

fn Outline.add_subclause(edit self, text: Str, parent: Size) {
  @scope.lead.colon_subclause = none
  siblings = @scope.typed.lists.find_last_where(list => list.parent == parent)
  var introductions = if not @scope.typed.is_after_note and siblings is some(depth) {
    @continue_list(depth)
  } else {
    @start_subclauses(parent)
  }

  introductions.push_unique(parent)
  item = @blocks.size
  label = Label { kind: :decimal, is_later: true }
  own_list = TypedList { item, label, introductions, introducer: @scope.lead.block, parent }
  if edit @parents.get(item) is some(saved) { saved = [own_list] }
  @scope.typed.lists.push(own_list)
  @add_typed_block(Block { text, kind: :item, introductions })

  // It introduces what's under it as a paragraph would.
  @scope.lead.block = item
  @scope.lead.colon_subclause = @scope.typed.lists.last_where(list => {
    list.parent is not none and cues.leads_on(@blocks[list.item].text)
  })?.item
}

// Returns what introduces a new run of a parent's subclauses, besides the parent.
fn Outline.start_subclauses(edit self, parent: Size) -> List<Size> {
  @scope.typed.lists = @lists_down_to(parent)

  // What came before the parent can only introduce them through that.
  is_introduced = @scope.lead.block is some(block)
    and block >= parent
    and (@scope.lead.has_colon or @blocks[block].kind == :paragraph)
  if is_introduced { @list_introductions() } else { [] }
}

// Reopens the lists that a parent was in, whatever has ended them since.
fn Outline.lists_down_to(edit self, parent: Size) -> List<TypedList> {
  if @parents[parent].is_empty() {
    // "2 Eligibility" has no label, but a later "3." is still beside it.
    var introductions = @scope.context()
    for block in @blocks[parent].introductions { introductions.push_unique(block) }
    label = Label { kind: :number }
    @parents[parent] = [TypedList { item: parent, label, introductions, introducer: parent }]
  }

  var lists = List<TypedList>(), next: Size? = parent
  while next is some(block) {
    for list in reverse @parents[block] {
      lists.push(TypedList { ..list, has_sublist: true })
      next = list.parent
    }
  }

  lists.reverse()
  lists
}

// A subclause introduces its siblings only by a colon. Otherwise the lead goes back to its list's.
fn Outline.pass_subclause(edit self, item: Size, introducer: Size?) {
  if @scope.lead.block == item and not cues.leads_on(@blocks[item].text) {
    @scope.lead.block = introducer
  }
}

// A lone "and" or "or" is beside the subclause before it, and not under it.
fn Outline.pass_connective(edit self) {
  if @scope.typed.lists.last() is some(list) { @pass_subclause(list.item, list.introducer) }
}

// Returns the depth of the innermost list of subclauses that's open.
fn TypedRun.innermost_subclause(self) -> Size? {
  @lists.find_last_where(list => list.parent is not none)
}

// A subclause's colon ends when a list outside it goes on.
fn Scope.leave_subclauses(edit self, depth: Size) {
  if @typed.innermost_subclause() is some(subclause) and subclause >= depth {
    @lead.colon_subclause = none
  }
}

// Returns the depth of the list that an item under a subclause belongs to, given that of the
// innermost list of its kind. It's only one of the outer lists if its label shows that.
fn Outline.list_under_subclause(
  self,
  label: Label,
  text: Str,
  innermost: Size,
  subclause: Size,
) -> Size? {
  lists = @scope.typed.lists
  if labels.leading_number(text) is some((number, _)) {
    // "3." is the next clause, unless it's the next of some items "1." and "2." in the subclause.
    is_next_item = labels.leading_number(@blocks[lists[innermost].item].text) is some((before, _))
      and number.to_int() is some(count)
      and before.to_int() == count - 1
    if @parents.has(@blocks.size) or (label.is_later and not is_next_item) {
      return lists.find_where(list => list.label.kind == :number)
    }
  }

  if innermost > subclause or label.is_later { innermost } else { none }
}
