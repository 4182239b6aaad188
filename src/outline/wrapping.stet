// Items that go on in another paragraph, as they do on a page that's made from a PDF. Each such
// paragraph is a wrap.
part of outline

type Wrapping {
  item_end: Size? = none,  // the last block of a list's item, if nothing has come since
  latest: Size? = none,    // the latest wrap, until the next item
}

fn Wrapping.pass_text(edit self) { @item_end = none }

fn Wrapping.pass_typed_item(edit self, item: Size) {
  @item_end = item
  @latest = none
}

// Of the groups that have text, only an item or a list can be carried on from.
fn Wrapping.pass_group(edit self, inner: Scope) {
  @item_end = match inner.group {
    some(:item) => inner.wrapping.item_end else inner.lead.block
    some(:list) => inner.wrapping.item_end
    else => none
  }
}

// Returns the block that text carries on from, if it's a wrap. Straight after the item itself, "or"
// and the like may be about the whole list.
fn Wrapping.carried_on_by(self, text: Str) -> Size? {
  end = try @item_end
  word = try cues.lower_case_word(text)
  if @latest == end or not cues.is_conjunction(word) { end } else { none }
}

// A wrap is the rest of its item, so it's no note, and the item's lists stay open. It has the lead
// until the next wrap or item.
fn Outline.add_wrap(edit self, text: Str, end: Size) {
  if @scope.wrapping.latest is some(earlier) { @give_back_lead(earlier) }
  wrap = @add_block(Block { text, introductions: [end] })
  @lend_lead(wrap)
  @go_on_from(wrap)
  @scope.items.latest = wrap
  @scope.typed.extend_item(wrap)
  @scope.wrapping = Wrapping { item_end: wrap, latest: wrap }
}

fn Scope.follows_wrap(self) -> Bool { @wrapping.latest is some(wrap) and @lead.block == wrap }

// A wrap introduces the next item of its list only by a colon.
fn Outline.pass_wrap(edit self) {
  if @scope.wrapping.latest.take() is some(wrap) and not @scope.lead.has_colon {
    @give_back_lead(wrap)
  }
}
