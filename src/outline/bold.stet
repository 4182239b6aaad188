// Bold headings. Each is outlined as the paragraph or item that it also is, and only at the end is
// it put above what follows it, so that a bold note can't part a list from its introduction.
part of outline

type BoldScope {
  is_listed: Bool = false,  // whether it's in a list or a table, where bold text is no heading
  outer: Size? = none,      // the bold heading that all of it is under
  own: Size? = none,        // its latest, unless a marked-up heading has come since
}

fn BoldScope.inside(self, group: Group) -> BoldScope {
  BoldScope { is_listed: @is_listed or group != :box, outer: @heading() }
}

// Returns the innermost bold heading that's in force.
fn BoldScope.heading(self) -> Size? { @own else @outer }

fn BoldScope.end_heading(edit self) { @own = none }

// Adds a paragraph that's all bold. It's a heading unless it's listed or has a label, though an
// emoji may only decorate one.
fn Outline.add_bold_text(edit self, text: Str) {
  if @scope.bold.is_listed { return @add_text(text) }
  typed = @label_of(text)
  emoji = labels.leading_emoji(text)
  if typed is some(label) and emoji is none { return @add_typed_item(text, :item, label) }

  heading = @blocks.size
  @scope.bold.end_heading()
  if typed is some(label) and emoji is some(symbol) and @is_heading_listed(symbol) {
    @add_typed_item(text, :heading, label)
  } else {
    @add_unlabeled(text)
    @bold_headings.paragraphs.push(heading)
  }

  @scope.bold.own = heading
}

// Whether a bold heading that starts with `emoji` is also an item, of a list that has just been
// introduced or of a run of others like it. Otherwise the text before it is another section's.
fn Outline.is_heading_listed(self, emoji: Char) -> Bool {
  if @scope.lead.has_colon { return true }
  if @scope.typed.is_after_note { return cues.ends_in_dash(@blocks[@blocks.size - 1].text) }
  @scope.typed.lists.any(list => {
    item = @blocks[list.item]
    item.kind == :heading or labels.leading_emoji(item.text) == emoji
  })
}

// What's been found on the whole page.
type BoldHeadings {
  paragraphs: List<Size> = [],  // those that have been outlined as paragraphs
  above: List<Size?> = [],      // for each block, the innermost that it's under
}

fn BoldHeadings.apply(self, edit blocks: List<Block>) {
  claim keeps_introductions(old blocks, blocks)

  for at in @paragraphs {
    if blocks[at].kind == :paragraph { blocks[at].kind = :heading }
  }

  for at, above in @above {
    if above is some(heading) { blocks[at].put_under(heading) }
  }
}

// Whether each block still has its text and all of its introductions, and is still an item or a
// heading if it was one.
spec fn keeps_introductions(before: [Block], after: [Block]) -> Bool {
  after.size == before.size and every at, block in before {
    after[at].text == block.text
      and (block.kind == :paragraph or after[at].kind == block.kind)
      and every earlier in block.introductions { after[at].introductions.has(earlier) }
  }
}
