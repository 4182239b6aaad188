# Notes

## Rules that must always hold
README.md's [limits](README.md#limits) name the pages on which text, structure or an address isn't
found as a reader would find it.

1. Nothing is shown without what it stands under. A passage has its headings, a list item its
   introductions, a decimal subclause the clause that its number names, and a row its header rows.
2. The visible text, ellipses included, is never longer than the allowance.
3. Wherever the page's text is left out of an excerpt there's an ellipsis, and what's shown is in
   page order.
4. Words inside tags or link addresses never count as matches.
5. If a matching passage fits, one is shown. If none does, the page's title is.
6. Nothing on a page can put its own markup or scripts into the excerpt.
7. A step's number is the same in every excerpt. Nothing in the step is shown without it, and it's
   never shown with nothing else of its step.
8. Bold text never costs a passage a heading or an introduction. The one exception is a bold heading
   that starts with an emoji, which would be a list item without the bold. It's only an item too if
   it comes straight after a colon, a dash, an item with the same emoji, or another such item. So
   bold "🚫 Under 18" doesn't need "You cannot apply in these cases."
9. With `--natural`, filler outside quotes never makes a sentence a match, unless the search has
   nothing else.
10. A phrase is matched and highlighted whole, or not at all.
11. Each cell that's shown is in its own column, within README.md's limits on tables.

## Other rules
These are the ones that neither SPEC.md nor README.md gives.

Matching:
- "d'asile" is one word, as is a word with a raised letter after it.
- A link's text can match. A web or e-mail address that's written out can't, but a name like GOV.UK
  can.
- An address is anything with `:/` or `mailto:`, a path from `/` or `../`, an e-mail address, a name
  of three dotted parts, or a host with `/`, `?` or `#` after it. So "gov.uk" or the "visa" of
  "visa-help.org" can match.
- An address runs from one space or line break to the next, so a word that's joined to it can't
  match. It can also start after an em dash, "（", "：" or text such as Chinese, and end at "，", "；",
  "。" or "）".
- A link that shows its own address is shown without any spaces or line breaks in that.

With `--natural`:
- Filler and forms are judged without case, accents or 's, so "What's" is filler. Every letter but
  a, e, i, o and u is a consonant.
- A search word is only dropped for an earlier one that was kept, so "car cared care" searches for
  "car" and "care". A phrase is only dropped for the same phrase, and never drops a word.
- The quotation marks are ", “ and ”, and any two of them make a pair. One that's left over still
  parts the words beside it.
- The words of a written address part a phrase. Punctuation, symbols and raised digits don't, and
  aren't words of it. A heading or a title counts as one sentence.
- A phrase that a shortened title cuts isn't highlighted, but other matches in the part that's shown
  are. Highlights that only touch stay apart.
- The tie-break counts the words inside phrases, and those that were dropped.

What counts as the page's text:
- Scripts, `<nav>`, struck text, ruby text (`<rt>` and `<rp>`), pictures, and elements hidden by
  `hidden` or `style` don't count. Style sheets aren't read, but a `style` can strike or raise text,
  or keep its line breaks.
- An unclosed `<svg>` ends at each tag that ends it in a browser, such as `<p>`, `</p>`, `<div>`,
  `<li>`, `<b>`, `<span>`, `<br>` or `<img>`, unless that's in its `<foreignObject>`, `<title>` or
  `<desc>`. An `<a>` doesn't end it.
- A `role` can make a plain element such as a `<div>` a heading, or a list, a table or a part of
  one.
- If the page's `<main>` has no `<h1>`, the last one before it counts too.
- A page that isn't UTF-8 has to declare its encoding, or it's refused.
- The title is `<title>`, or else the first `<h1>`, or else an ellipsis. It's cut between words. A
  page with no title and no text gives an empty paragraph.

Sentences:
- A long sentence is never shortened, since the cut could drop a "not" or an "unless".
- A sentence doesn't end at "...", at an abbreviation that's in the list in src/sentences.stet or is
  made of initials, or inside a bracket or a quotation that opened part way through it and is
  closed in its block. The mark in '90s opens no quotation, but the one in "parents'" can close one.
- A typed label such as "1." belongs to the sentence after it, even after a bullet or an empty cell.
- If a label follows a colon, a dash or a stop inside a paragraph, each sentence of that paragraph
  needs those before it. The lines of a `<pre>` are read as if a `<br>` parted them.

Headings:
- The headings above a passage include the `<h1>`.
- The headings in an item, a definition or a box end with it. A `<summary>` or a `<legend>` is one
  heading, whatever is in it. None of those ends a bold heading above it.
- A heading that starts an item stays above the rest of it, even if a later one replaces it.
- A full stop still keeps a bold paragraph from being a heading if a closing bracket or quotation
  mark follows it, or a mark that may follow a colon. If a line break starts a list in a bold
  heading, only what's before that is the heading.

Introductions:
- A list or a table is introduced by the block just before it, even from outside a box that it
  starts, and a sublist by its item. A list straight after another shares its introduction.
- Text that ends in a colon introduces the next block, or the run of items or of lower marked-up
  headings after it. Dashes, `*`, `†`, raised digits and square brackets may follow the colon.
- An item that ends in a colon and has a sublist doesn't introduce the items after that.
- A block that starts in lower case, or with "and", "or", "but" or "unless", needs the one before
  it. After a row or a definition, it needs the introduction of the table or list instead. If it
  carries on from a sublist, as an "or" between two subitems does, it needs their item too.
- A definition needs the last block of each of its terms. If a heading or a paragraph parts them, it
  also needs the latest of those.

Typed items:
- A line that starts a term, a caption or a header row is no item, even with a label.
- (1A) is a number. Two letters in brackets are a letter if the second is a, b or c, as in (aa) and
  (za).
- A symbol such as ► or ✗, or an emoji from U+1F300 to U+1FAFF, is a bullet, unless its line ends in
  a colon and no open list has it.
- A marked-up list straight after a typed item is its sublist.
- A box that ends in a colon ends a run of typed items. A marked-up list, a table or any other box
  doesn't.
- Text that carries on from an item does introduce a sublist, a new marked-up list, or a label that
  starts again at 1, a or i. If it ends in a colon, it introduces the list's next item too.
- Under a decimal subclause, a label goes on with a list of its kind that's inside the subclause.
  With none, a bullet, 1, a or i starts one, and a later label goes on with an outer list. "3." is
  the next clause, unless it follows "2." inside the subclause and has no subclauses of its own.
- A subclause introduces a table or text that carries on from it, but not a lone "and" or "or". If
  it ends in a colon, a list after a note needs it too, until the next clause or subclause.

Tables:
- A header row is one that's in `<thead>` or ends in a `<th>`. A row also needs each row above it
  that has a cell whose `rowspan` reaches it.
- A header row's text includes its lists and boxes, and each of its lines needs those before it. An
  `<h1>` that's read there as plain text can still be the title.
- A row's heading also ends with the item, row or box that its table is in. A heading in a caption,
  or one that's only part of a row, doesn't end it. It parts no later item from its introduction,
  nor a decimal subclause from its parent.
- A row's cells are joined by " | ", even if they're in a `<form>` or have no `<tr>`.
- If a row has text in several cells, and the first is in a list, a box or a heading, the bars of
  any empty cells before that are a line by themselves, which the rest of the row needs.
- A struck or invisible cell before a visible one is shown as an empty cell, which doesn't count
  toward the 20 that a row can gain. A row or a cell that's hidden by `hidden` or `display` has no
  place, and covers none.

Numbered steps:
- An `<li>` belongs to the nearest list around it, even through a `<div>` or a table. An element
  that's only an item by its `role` keeps its bullet and uses up no number, as in a browser.
- A hidden item's `value` is ignored.
- A number breaks no tie.
- A number that has a line of its own needs what the step does, and isn't repeated before the step's
  later text. A bare introduction only gets that line if the sentence after it fits too.
- A step keeps its bullet for any label that would make an item of a paragraph, such as the "J." of
  "J. Smith", even in a heading or in a block of its own. "2 Fees" and "❌ Not if:" have no label,
  and get the number.

Output:
- The bullets are •, ◦ and ▪, from the outermost list in.
- The page's links and formatting are dropped, but a raised digit stays raised, as in £50¹.
