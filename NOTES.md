# Notes

## Open questions
- **Should a row's heading end an earlier one that's in a header row?** It doesn't for that table's
  rows, since they need all of their header rows. So with "Accepted" and "Not accepted" each in a
  `<th>`, a visa is shown under both, in that order.
- **Should a row's heading pass its table's introduction on?** It does, since it's a row. So text
  after the table is also shown with the block before the table, and with the headings above that.
  The exception is a table of nothing but a heading that ends another row's. That's read as if it
  had no table, or else each section of such a page would need all of those before it.
- **Is a bold line that starts with an emoji a heading or an item?** It's always a heading, and only
  an item too where the text before it shows that it's in a list. So bold "🚫 Under 18" doesn't need
  "You cannot apply in these cases.", though it would without the bold. Reading every one as an item
  would make each such section need the end of the one before it.
- **How should a list or a heading in a cell show its column?** It starts a line of its own, as it
  always has, and the bars between two such cells are left out. Showing every column would make a
  match need all of the row's earlier lists, which often wouldn't fit.

## Rules that must always hold
1. A list item never appears without its introductions, nor any passage without its headings.
   README.md lists the pages on which those aren't found.
2. The visible text, ellipses included, is never longer than the allowance.
3. Wherever text is left out of an excerpt there's an ellipsis, and what's shown is in page order.
4. Words inside tags or link addresses never count as matches.
5. If a matching passage fits, one is shown. If none does, the page's title is.
6. Nothing on a page can put its own markup or scripts into the excerpt.
7. A decimal subclause never appears without the clause that its number names.
8. Bold text never costs a passage a heading or an introduction.
9. With `--natural`, filler outside quotes never makes a sentence a match, unless the search has
   nothing else.
10. A phrase is matched and highlighted whole, or not at all.
11. An item's number is the same in every excerpt that shows it.
12. Numbering changes nothing on a page with no `<ol>`.
13. A row is never shown without the headings and header rows that it stands under.
14. Each cell that's shown is in its own column, unless its row would gain more than 20 empty cells.
    README.md names the gap for a row with a list or a heading in it.
15. Nothing in a step that has a number is shown without that number, and a number is never shown
    with nothing else of its step.

## Other rules
Matching:
- Only whole words match, whatever their case, accents or possessive 's. Without `--natural`, "visa"
  doesn't find "visas". "d'asile" is one word, as is a word with a raised letter after it.
- A link's text can match. A web or e-mail address that's written out can't, but a name like GOV.UK
  can.
- An address is anything with `:/` or `mailto:`, a path from `/` or `../`, an e-mail address, a name
  of three dotted parts, or a host with `/`, `?` or `#` after it. So "gov.uk" or the "visa" of
  "visa-help.org" can match.
- An address runs from one space or line break to the next, so a word that's joined to it can't
  match. It can also start after an em dash, "（", "：" or text such as Chinese, and end at "，", "；",
  "。" or "）".
- A link that shows its own address is shown without any spaces or line breaks in that.

With `--natural` (README.md has the main rules):
- Filler and forms are judged without case, accents or 's, so "What's" is filler. Every letter but
  a, e, i, o and u is a consonant.
- A search word is only dropped for an earlier one that was kept, so "car cared care" searches for
  "car" and "care". A phrase is only dropped for the same phrase, and never drops a word.
- The quotation marks are ", “ and ”, and any two of them make a pair. One that's left over still
  parts the words beside it.
- The words of a written address part a phrase. Punctuation, symbols and raised digits don't, and
  aren't words of it. A heading or a title counts as one sentence.
- A phrase that a shortened title cuts isn't highlighted, but other matches in the part that's shown
  are. Highlights that only touch stay apart.
- The tie-break counts the words inside phrases, and those that were dropped.

What counts as the page's text (the rest is left out with no ellipsis):
- Scripts, `<nav>`, struck text, ruby text (`<rt>` and `<rp>`), pictures and their `alt`, and
  elements hidden by `hidden` or `style` don't count. Style sheets aren't read, but a `style` can
  strike or raise text, or keep its line breaks.
- An unclosed `<svg>` ends at each tag that ends it in a browser, such as `<p>`, `</p>`, `<div>`,
  `<li>`, `<b>`, `<span>`, `<br>` or `<img>`, unless that's in its `<foreignObject>`, `<title>` or
  `<desc>`. An `<a>` doesn't end it.
- A `role` can make a plain element such as a `<div>` a heading, or a list, a table or a part of
  one.
- If there's a `<main>`, only it counts. If it has no `<h1>`, the last one before it counts too.
- A page that isn't UTF-8 has to declare its encoding, or it's refused.
- The title is `<title>`, or else the first `<h1>`, or else an ellipsis. It's cut between words, and
  only then gets an ellipsis. A page with no title and no text gives an empty paragraph.

Sentences:
- A long sentence is never shortened, since the cut could drop a "not" or an "unless".
- A sentence doesn't end at "...", at an abbreviation that's in the list in src/sentences.stet or is
  made of initials, or inside a bracket or a quotation that opened part way through it and is
  closed in its block. The mark in '90s opens no quotation, but the one in "parents'" can close one.
- A typed label such as "1." belongs to the sentence after it, even after a bullet or an empty cell.

Introductions:
- Every heading above a passage is kept, even the `<h1>`. So is all of a paragraph that introduces
  it, however long.
- A list or a table is introduced by the block just before it, even from outside a box that it
  starts, and a sublist by its item. A box with no colon at its end doesn't introduce what follows.
- If that block is a paragraph with no colon, a list also needs the nearest earlier paragraph that
  ends in one. README.md says how far back it looks.
- A list straight after another shares its introduction.
- A later sentence of an item never appears without the item's start, even if that's a heading
  which a later one replaces.
- A row needs its caption and header rows, and a definition needs its term. If a heading or a
  paragraph parts them, the definition also needs the latest of those.
- A header row is one that's in `<thead>` or ends in a `<th>`. A row also needs each row above it
  that has a cell whose `rowspan` reaches it.
- A row needs all the text of its header rows, even their lists and boxes, and each line of a header
  row needs those before it. If one has text in several cells, its headings are plain text, though
  an `<h1>` can still be the title.
- A marked-up heading that's all of a row's text stands over later rows and what follows the table,
  until a heading of the same or a higher level, or the end of the item, row or box that the table
  is in. A heading in a caption, or one that's only part of a row, doesn't end it. It parts no later
  item from its introduction, nor a decimal subclause from its parent.
- Text that ends in a colon introduces the next block, or the run of items or subheadings after it.
  It doesn't reach a second plain paragraph. A dash or a footnote's mark may follow the colon.
- A block that starts in lower case, or with "and", "or", "but" or "unless", needs the one before
  it. Straight after an item, one that starts with one of those words may be about the whole list,
  so it needs the list's introduction instead. After a row or a definition, they all do.
- Any other paragraph in lower case that's straight after an item, and each in lower case straight
  after that, is the rest of the item. A sublist needs it, and the list's next item doesn't, unless
  it comes straight after a colon. A new marked-up list needs it, as does a label that starts again
  at 1, a or i.
- A line that starts with a typed bullet or label, such as "-" or "1.", is a list item, unless it
  starts a term, a caption or a header row. (1A) is a number, and (aa) is a letter.
- A symbol such as ► or ✗ is a bullet, unless its line ends in a colon and no open list has it. So
  is an emoji from U+1F300 to U+1FAFF, but with one of those a bold heading is still a heading, and
  an `<ol>`'s item still has its number.
- Such a heading is an item too, and needs its list's introduction, if it comes straight after a
  colon, a dash, an item with the same emoji, or another such item.
- If a label follows a colon, a dash or a stop inside a paragraph, each sentence of that paragraph
  needs those before it. The lines of a `<pre>` are read as if a `<br>` parted them.
- An item that ends in a colon and has a sublist doesn't introduce the items after that. A marked-up
  list straight after a typed item is its sublist. Text such as "or" that carries on from the
  sublist needs the item too.
- A box that ends in a colon ends a run of typed items. A marked-up list, a table or any other box
  doesn't.
- Under a decimal subclause, a label goes on with a list of its kind that's inside the subclause.
  With none, a bullet, 1, a or i starts one, and a later label goes on with an outer list. "3." is
  the next clause, unless it follows "2." inside the subclause and has no subclauses of its own.
- A subclause introduces a table or text that carries on from it, but not a lone "and" or "or". If
  it ends in a colon, a list after a note needs it too, until the next clause or subclause.
- The headings in an item, an `<aside>`, a `<details>` or a `<fieldset>` end with it. A `<summary>`
  or a `<legend>` is one heading, whatever is in it. None of those ends a bold heading above it.
- A full stop still keeps a bold paragraph from being a heading if a closing bracket or quotation
  mark, or a footnote's mark, follows it. If a line break starts a list in a bold heading, only
  what's before that is the heading.

Numbered items (README.md has the main rules):
- An `<li>` belongs to the nearest list around it, even through a `<div>` or a table. An element
  that's only an item by its `role` keeps its bullet and uses up no number, as in a browser.
- A struck item is left out, but uses up its number, since a visitor still sees that. An item that's
  hidden by `hidden` or `style` doesn't, and its `value` is ignored.
- A number is never matched or highlighted, and breaks no tie.
- A number that has a line of its own needs what the step does, and isn't repeated before the step's
  later text. A bare introduction only gets that line if the sentence after it fits too.
- A typed label is whatever would make an item of a paragraph, so "-" and "J. Smith" keep the
  bullet, even in a heading. So does an "(a)" in a block of its own. "2 Fees" and "❌ Not if:" have
  no label, and get the number.

Output:
- A marked-up item with no number gets •, ◦ or ▪ by its depth, which counts numbered lists too.
- A row's cells are joined by " | ", even if they're in a `<form>` or have no `<tr>`.
- If a row has text in several cells, and the first is in a list, a box or a heading, the bars of
  any empty cells before that are a line by themselves, which the rest of the row needs.
- A struck or invisible cell before a visible one is shown as an empty cell, which doesn't count
  toward the 20 that a row can gain. A row or a cell that's hidden by `hidden` or `display` has no
  place, and covers none.
- The page's links and formatting are dropped, but a raised digit stays raised, as in £50¹.
