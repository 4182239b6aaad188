// Marked-up items and their sublists. A definition and a row are items too.
part of outline

type Items {
  first: Size? = none,        // for an item, its first block
  latest: Size? = none,       // what a sublist would need of an item that has just ended here
  with_colon: Size? = none,   // the last block of that item instead, if it ended in a colon
  has_sublist: Bool = false,  // whether a list of items has ended here
}

// An empty item can hold the sublist of the one before it.
fn Items.inside(self, group: Group) -> Items {
  if group == :item { Items { latest: @latest } } else { Items {} }
}

fn Items.pass_text(edit self) {
  @latest = none
  @with_colon = none
}

fn Scope.is_empty_item(self) -> Bool {
  @group is some(:item | :entry | :row) and @items.first is none
}

// Adds an item's first text, and returns its block.
fn Outline.start_item(edit self, text: Str) -> Size {
  block = @add_block(@scope.marked_block(text, :item, @scope.context()))
  @scope.offer_first_block(block)
  @go_on_from(block)
  block
}

// If this is an item's first block, the rest of the item stands under it.
fn Scope.offer_first_block(edit self, block: Size) {
  if not @is_empty_item() { return }
  @items.first = block
  @base = [block]
}

// `last` is the block that had the lead at the item's end.
fn Outline.close_item(edit self, item: Scope, last: Size) {
  if not item.lead.has_colon {
    @scope.items.latest = item.items.first
    return
  }

  if item.group == :item {
    @lend_lead(last)
    @scope.items.with_colon = last
  }

  @scope.introduce_with(last, has_colon: true)
}

// Passes an item that's one block, and so has no scope of its own. It can be a term's definition.
fn Scope.pass_whole_item(edit self, item: Size, has_colon: Bool) {
  @terms.define()
  @items.with_colon = none
  if has_colon {
    @introduce_with(item, has_colon)
  } else {
    @lead.has_colon = false
    @items.latest = item
  }
}

// If the group after an item with a colon is its sublist, the colon is spent on that. Otherwise the
// item keeps the lead.
fn Outline.settle_colon_item(edit self, inner: Scope) {
  with_colon = @scope.items.with_colon.take()
  if not inner.is_sublist() { return }

  @scope.items.has_sublist = true
  @scope.typed.pass_sublist()
  if with_colon is some(item) {
    @give_back_lead(item)
    @scope.items.latest = item
  }
}

// Whether it's a list with items, or an item that holds nothing but one.
fn Scope.is_sublist(self) -> Bool {
  if @group == :list { @items.latest is not none } else { @is_empty_item() and @items.has_sublist }
}
