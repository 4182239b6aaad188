# Notes

## Open questions
On these pages an item or a passage can still be shown without what it stands under:
- **Should two levels of one kind nest?** They don't, since the owner set four kinds of label. So
  "2. You cannot apply if—" is lost above "2.1.", "2.1" or "(1)", as "(a)" is above "(A)", "•" above
  "◦" and "(h)" above a Roman "(i)". Nesting by the label's form, and looking ahead for "(ii)",
  would keep them. Labels that are in a cell of their own or in an `<li>` don't nest either.
- **Should the search past a note go further?** It stops where the owner said. So a note can part an
  introduction that ends in "—" from its list, any introduction from a table or from a list in a
  box, and a typed clause from its bullets or its first subclause. Going further would show more
  unrelated text.
- **How far does a colon reach?** To one plain paragraph, so the second of "You are 18." and "You
  have a visa." can be shown alone. It could reach to the next heading, at a higher charge.
- **Can a box introduce a list after it?** Only if it ends in a colon. Otherwise it's taken for a
  note, and the list is shown under the text before the box.
- **Is bold text a heading or a header row?** No, so text under a bold "Who cannot apply" is shown
  under the last real heading, even "Who can apply". Nor is a row that ends in a `<td>` a header.
- **Should an item show which column it's in?** It doesn't, so a list in a "Can | Cannot" table is
  shown under both. Each cell could be a passage under its own header.
- **Does text before `<main>`, or a picture's `alt`, count?** No, so an introduction there is lost,
  as is a cross that's a picture, with no ellipsis.

The rest:
- **Which markup?** The spec speaks of tags and link addresses, so a page is read as HTML.
- **How much of a paragraph introduces a list?** All of it, since the "cannot" may be in any of its
  sentences. A long introduction can therefore crowd its items out of a small allowance.
- **Is the main heading repeated?** Yes. Every heading above a passage is kept, even an `<h1>` that
  a results page may also show, since it can be "Who cannot apply".
- **May a long sentence be shortened?** No, since the cut could drop a "not" or an "unless".
- **Does the title need an ellipsis for the page that it replaces?** It gets one only when the
  title itself is cut.
- **Does "or" after a typed sublist belong to it?** Yes. An item with a colon introduces only its
  sublist, but text that carries on from that sublist keeps the item too. Otherwise (b) would lose
  "1. You cannot apply if:" whenever a paragraph "or" came between (a) and (b).
- **What ends a run of typed items?** A heading, or a paragraph or a box that ends in a colon. So
  does any other paragraph, unless a label such as "(b)" after it shows that the run goes on. A
  marked-up list, a table or any other box doesn't, so the subclauses after it keep their clause.
- **Does "asile" find "d'asile", or "visa" find a "visa" with a raised letter after it?** No, since
  each is read as one word.
- **What counts as a written address?** Anything with `:/` or `mailto:`, a path from `/` or `../`,
  an e-mail address, a name of three dotted parts, or a host with `/`, `?` or `#` after it. So
  "gov.uk" or the "visa" of "visa-help.org" can match, and so can what follows a line break in an
  address that isn't a link to itself.

## Rules that must always hold
1. A list item never appears without its introductions, nor any passage without its headings.
2. The visible text, ellipses included, is never longer than the allowance.
3. Wherever text is left out of an excerpt there's an ellipsis, and what's shown is in page order.
4. Words inside tags or link addresses never count as matches.
5. If a matching passage fits, one is shown. If none does, the page's title is.
6. Nothing on a page can put its own markup or scripts into the excerpt.

## Other rules
Matching:
- Only whole words match, whatever their case, accents or possessive 's. "visa" doesn't find
  "visas".
- A link's text can match. A web or e-mail address that's written out can't, but a name like GOV.UK
  can.
- An address runs from one space or line break to the next, so a word that's joined to it can't
  match. It can also start after an em dash, "（", "：" or text such as Chinese, and end at "，", "；",
  "。" or "）".
- A link that shows its own address is shown without any spaces or line breaks in that.

What counts as the page's text (the rest is left out with no ellipsis):
- Scripts, `<nav>`, struck text, pictures, and elements hidden by `hidden` or `style` don't count.
  Style sheets aren't read, but a `style` can strike or raise text, or keep its line breaks.
- A `role` can make a plain element such as a `<div>` a heading, or a list, a table or a part of
  one.
- If there's a `<main>`, only it counts. If it has no `<h1>`, the last one before it counts too.
- A page that isn't UTF-8 has to declare its encoding, or it's refused.
- The title is `<title>`, or else the first `<h1>`, or else an ellipsis. It's cut between words. A
  page with no title and no text gives an empty paragraph.

Sentences:
- A sentence doesn't end at "...", at an abbreviation that's in the list in src/sentences.stet or is
  made of initials, or inside a bracket or a quotation that opened part way through it.

Introductions:
- A list or a table is introduced by the block just before it, even from outside a box that it
  starts, and a sublist by its item. A box with no colon at its end doesn't introduce what follows.
- If that block is a paragraph with no colon, a list also needs the nearest earlier paragraph that
  ends in one. README.md says how far back it looks.
- A list straight after another shares its introduction.
- A later sentence of an item never appears without the item's start, even if that's a heading
  which a later one replaces.
- A row needs its caption and header rows, and a definition needs its term. If a heading or a
  paragraph parts them, the definition also needs the latest of those.
- A row also needs each row above it that has a cell whose `rowspan` reaches it.
- Text that ends in a colon introduces the next block, or the run of items or subheadings after it.
  It doesn't reach a second plain paragraph. A dash or a footnote's mark may follow the colon.
- A block that starts in lower case, or with "and", "or", "but" or "unless", needs the one before
  it.
- A line that starts with a typed bullet or label, such as "-" or "1.", is a list item, unless it
  starts a term, a caption or a header row. (1A) is a number, and (aa) is a letter.
- A symbol such as ► or ✗ is a bullet, unless its line ends in a colon and no open list has it.
- If a label follows a colon, a dash or a stop inside a paragraph, each sentence of that paragraph
  needs those before it. The lines of a `<pre>` are read as if a `<br>` parted them.
- An item that ends in a colon and has a sublist doesn't introduce the items after that. A marked-up
  list straight after a typed item is its sublist.
- The headings in an item, an `<aside>`, a `<details>` or a `<fieldset>` end with it. A `<summary>`
  or a `<legend>` is one heading, whatever is in it.

Output:
- A marked-up item gets •, ◦ or ▪ by its depth, even in a numbered list.
- A row's cells are joined by " | ".
- The page's links and formatting are dropped, but a raised digit stays raised, as in £50¹.
