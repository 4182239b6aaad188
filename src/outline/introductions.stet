// Which block introduces what comes next, whatever kind of structure either is in.
part of outline

// The block that has the lead in a scope is the one that would introduce a list or a table there.
// It's the latest of the scope's own text, until an item with a colon or a header row takes over.
type Lead {
  block: Size? = none,
  has_colon: Bool = false,        // whether that ends in a colon, with nothing after it yet
  before_box: Size? = none,       // for a box, the block just before it
  colon_paragraph: Size? = none,  // the latest paragraph to end in a colon, since any heading
  colon_subclause: Size? = none,  // a decimal one since then, until its list goes on
}

// Gives the lead to a block of the scope's own text, whose position is `at`.
fn Lead.pass_to(edit self, at: Size, block: Block) {
  @block = at
  @has_colon = cues.leads_on(block.text)
  if block.kind == :heading {
    @colon_paragraph = none
    @colon_subclause = none
  } else if block.kind == :paragraph and @has_colon {
    @colon_paragraph = at
    @colon_subclause = none
  }
}

// A header row, or an item such as "You cannot apply if:", introduces those after it.
fn Scope.introduce_with(edit self, block: Size, has_colon: Bool) {
  @lead.block = block
  @lead.has_colon = has_colon
  @terms.end()
  @items.latest = none
}

// Call this before a block takes the lead only for a while, as an item does whose colon may turn
// out to be for its sublist.
fn Outline.lend_lead(edit self, borrower: Size) {
  @lenders.grow_to(borrower + 1, none)
  @lenders[borrower] = @scope.lead.block
}

// Returns the lead to the block that had it before, unless a later one has taken it since.
fn Outline.give_back_lead(edit self, borrower: Size) {
  if @scope.lead.block == borrower { @scope.lead.block = @lenders[borrower] }
}

// What introduces a table, or text that carries on, here.
fn Scope.introduction(self) -> List<Size> {
  if (@lead.block else @lead.before_box) is some(block) { [block] } else { @context() }
}

// What introduces a heading or a box here.
fn Scope.colon_or_context(self) -> List<Size> {
  if @lead.has_colon { @introduction() } else { @context() }
}

// A list or a table that starts a box is introduced from outside it.
fn Scope.lead_in_box(self) -> Lead {
  Lead { before_box: @items.latest else @lead.block else @lead.before_box }
}

// What introduces a list that starts here. A paragraph with no colon may be only a note, so the
// list also needs the latest one that has a colon.
fn Outline.list_introductions(self) -> List<Size> {
  lead = @scope.lead
  previous = lead.block else return @scope.introduction()
  may_be_note = @blocks[previous].kind == :paragraph
    and not cues.leads_on(@blocks[previous].text)
    and not @scope.follows_wrap()
  if not may_be_note { return [previous] }
  [lead.colon_paragraph, lead.colon_subclause, previous].filter_map(block => block)
}
