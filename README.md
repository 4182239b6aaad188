# excerpt

Chooses a short, highlighted excerpt from an HTML guidance page, and keeps the headings and list
introductions that give a match its meaning.

Build it with `stet build`, which writes tmp/main.

    $ tmp/main examples/permit.html visa
    <p class="excerpt"><b>Visitor permits</b> …<br>
    <b>Eligibility</b><br>
    You cannot apply if: …<br>
    • you have a <mark>visa</mark> …</p>

If no passage fits, or nothing matches, it prints the page's title:

    $ tmp/main examples/permit.html visa --length 40
    <p class="excerpt title">Apply for a visitor permit</p>

The arguments are `[--natural] [--length N] PAGE WORD...`, where PAGE may be `-` for standard input.
The allowance N is 240 unless you give it. It counts the Unicode code points of the visible text,
including ellipses, bullets, items' numbers, spaces and one for each line break. The exit code is 0
for an excerpt or a title, 1 if the page can't be read, and 2 for a mistake in the arguments. Put
`--` before a search that's passed on from a search box, in case it starts with a dash.

## How it chooses
A passage is a whole sentence that has a search word, with every heading and introduction that it
stands under. Of the passages that fit, it takes the one that:

1. covers the most search words that aren't covered yet, counting those in its introductions
2. has the most of those in the sentence itself
3. isn't just a heading
4. with `--natural`, has the most of the different words that were typed, filler included and
   without their forms, counting those in all of its introductions, even ones that are shown already
5. has the smallest charge, which is the length of its introductions that aren't shown already
6. comes first.

It repeats that until no passage that fits adds a word. Then a heading or an introduction with
nothing under it gets what follows, if there's room and all else that it needs is shown already.
[NOTES.md](NOTES.md) has the finer rules.

## Searches as people type them
`--natural` leaves out filler, matches the forms of a word, and reads quoted phrases. Case, accents
and a possessive 's are still ignored, and all the other rules still apply.

    $ tmp/main --natural examples/permit.html 'What if I have visas?'
    <p class="excerpt"><b>Visitor permits</b> …<br>
    <b>Eligibility</b><br>
    You cannot apply if: …<br>
    • you have a <mark>visa</mark> …</p>

**Filler** is a, about, am, an, and, are, at, be, can, do, does, for, from, get, have, how, I, if,
in, is, it, me, my, of, on, or, the, to, what, when, where, which, who, with, you and your. Outside
quotes it isn't searched for or highlighted, and only breaks ties, so that "who can apply" prefers
text under "Who can apply" to text under "Who cannot apply". A search that has nothing else is
answered as without the option.

**Word forms.** Two words also match if they're forms of one base, which is any three or more
letters a to z, except filler. A base's forms are itself and:
- itself plus s, ed or ing, or plus es if it ends in s, x, z, ch, sh or o
- with a final e replaced by ed or ing, or a final y by ies or ied
- with a final consonant doubled, plus ed or ing
- paid for pay, children for child, and lost for lose.

So "applied" finds "applying", but "care" doesn't find "cars". A search word that matches an earlier
one is dropped, and a word on the page counts for every search word that it matches.

**A phrase** is the words between a pair of double quotation marks, straight or curly, even across
arguments. Marks pair up from the left, and one that's left over is ignored, as is a pair with no
words in it. A phrase matches where its words stand in order in one sentence, with no other word and
no "|" between them. Its filler counts, and its words have no other forms. Each different phrase is
one search word, and has one highlight. Highlights that overlap become one.

The rules go by English spelling, with no dictionary, so they have these limits:
- Unrelated words can match. "fee" finds "feed", "new" finds "news", "not" finds "noted", and
  "doing" finds "does", as if both came from "doe". Quote a word to find just that form.
- Other irregular forms are missed ("person" and "people", "send" and "sent", "repay" and "repaid"),
  as are other endings ("apply" and "application") and other spellings ("licence" and "license").
- Filler and words of two letters aren't bases, so "go" doesn't find "going", nor "ID" "IDs". Nor is
  a word with a digit, a dot or another alphabet in it.
- A dropped word's own forms go with it, so "cars cared" doesn't find "care".
- "IT" and "WHO" are filler unless they're quoted. "not", "cannot" and "I'm" are search words.

## Numbered steps
Each `<li>` of an `<ol>` has its number in place of a bullet. It's the item's number on the page,
whichever items the excerpt leaves out:

    The rules are: …
    2. You cannot apply if: …
    b. you hold:
    ▪ a visa

- A list counts up from 1, or from its `start`. An item's `value` sets its number, and later items
  count on from that. A `start` or `value` that isn't just one to six digits is ignored.
- Each list counts by itself, nested or not. An empty or struck item uses up a number, and a hidden
  one doesn't.
- A list's `type` of `a` or `A` gives letters (after z come aa and ab), and `i` or `I` gives Roman
  numerals, in that case. Any other gives digits. Zero is always in digits, as is a number above
  3999 in a Roman list.
- An item that starts with a typed label, such as "(a)", "1." or "-", keeps its bullet, and still
  uses up a number. One that starts with an emoji, such as 💳, has its number.
- An item that starts with a sublist, a table or a box has its number as a line by itself, "2.",
  which everything in the item needs. One with no text anywhere in it shows nothing.
- A `reversed` list keeps its bullets, as does every other sort of list. Bullets go by depth, and
  numbered lists count toward that.
- Like a bullet, a number isn't searched or highlighted, so "2" doesn't find the second step.

Numbering that comes from a style isn't read. So an `<ol>` that a `list-style` or a CSS counter
letters, renumbers or leaves unmarked is still numbered as above, and a `<ul>` that a style numbers
keeps its bullets.

## Tables
A row is shown as if an empty cell filled each place before its last cell that a `rowspan` or a
`colspan` covers. Here "Adult" spans two rows, and "Child" two columns:

    Who | Accepted | Refused
    Adult | Card | Bill
    | Pass | Visa
    Child | | Photo

A row gains 20 such cells at most, from the left, so any cell after those is shown too far left. As
in a browser, a `rowspan` stops at the end of its `<thead>`, `<tbody>` or `<tfoot>`.

A row needs its table's introduction, its caption and all the text of its header rows. In a header
row with text in several cells, headings are read as plain text. A marked-up heading that's all of a
row's text stands over later rows and what follows the table, until a heading of the same or a
higher level:

    Type | Age …
    Not accepted
    Visa | Any

Such a heading is still a row, so whatever is under it is also shown with what that row needs.

## Lists that a note interrupts
A list needs the block just before it. If that's a paragraph that doesn't end in a colon, it may be
only a note, so the items also need the nearest earlier paragraph that does end in one:

    You cannot apply if: …
    Ask a parent instead.
    • you have a visa

The note can still be shown without that paragraph. The rule has these limits:
- An introduction with no colon, such as "You cannot apply if—", is lost when a note parts it from
  its list.
- It looks no further back than the latest heading, or the start of the item or box that the list is
  in, and never inside earlier lists, tables or boxes.
- It can't tell a note from a new introduction, so a list under "Bring these." is also shown with,
  and charged for, an unrelated paragraph above that ends in a colon.
- It's for bulleted and numbered lists, marked up or typed, and not for tables or definitions.

## Typed clauses
A line that starts with a label is a list item, and is shown as it was typed. The four kinds of
label are bullets, numbers, letters and Roman numerals from i to xxxix, whatever their case or
punctuation. In a run of such items, a kind that isn't open starts a sublist of the item before it.
A kind that's open continues its list, and ends the sublists inside it:

    (2) A person cannot apply if— …
    (b) they hold …
    (ii) a visa …

The rule has these limits:
- Two levels of one kind, such as "1." and "(1)", or "(a)" and "(A)", are read as one list, so an
  inner item can lose the items above it. Indentation isn't read.
- A lone i, v or x is a letter if the open list of letters has just reached h, u or w, and otherwise
  it's Roman. So a Roman (i) under (h), or (v) under (u), is misread as the next letter.
- A heading ends the run, as does a paragraph ending in a colon. After any other paragraph, it goes
  on only if the next label is of a kind that's open, and isn't a bullet, 1, a or i. So a note parts
  a clause from its first subclause, or from its later bullets. The next run takes its first label
  as its outermost, so one that starts at "(a)" reads "(2)" as a subclause.
- A number, letter or numeral needs a ")" or a "." after it, and is in ASCII. So "2 Fees" and
  "（一）" have no label, and "J. Smith" has one.

## Items that go on in another paragraph
A page made from a PDF often has a paragraph for each line. One that starts in lower case, straight
after an item or another such paragraph, needs that, and the list's next item doesn't need it:

    You can apply if: …
    (b) you have never been refused
    a visa

It's part of the item, so it isn't a note and doesn't end a run of typed items. Straight after the
item itself, one that starts with "and", "or", "but" or "unless" may be about the whole list, so it
needs only the list's introduction. A line that goes on with a capital or a digit is taken for a new
paragraph.

## Decimal clauses
A line that starts with a dotted number (2.1, 2.1. or 2.1.3) and a space is a subclause of the
latest earlier line that starts with that number less its last part ("2", "2." or "2.1"). It's a
list item, and needs that parent even across notes, as well as any paragraph that introduces it:

    2 Eligibility
    You cannot apply if: …
    2.2. You hold— …
    2.2.2 A visa

Other typed items after it are its sublist, and a later "3." continues the list of "2.". The rule
has these limits:
- The parent has to be since the latest marked-up heading, and in the same item, row or box. With no
  parent, "2.1 Fees" and "1.5 million people apply" are plain text, and "2.1. Fees" is a number.
- A marked-up heading isn't a parent, and nor is "(2)", "2)" or "2.0". After a line break, nor is a
  number that goes on in lower case, such as "2 years", unless it's a subclause itself.
- Any other line with the number is taken for the parent, even "2 people must sign."

## Bold headings
A paragraph is a bold heading if all its text is in `<b>` or `<strong>`, it's outside lists and
tables, it has no typed label but perhaps an emoji, and it doesn't end in a full stop. It's shown
and ranked as a heading, and what follows needs it, up to the next heading of either sort or the end
of its box. It only adds to what a passage needs, so the marked-up heading above it is shown too:

    Who can apply …
    Who cannot apply …
    People with a visa.

The rule has these limits:
- It misses bold that comes from a style, "Who cannot apply." with its full stop, a colon that's
  outside the bold, and bold words that start a longer paragraph, even before a line break.
- "2. Who cannot apply" has a label, so it's an item, and plain paragraphs after it don't need it.
- A list of bold lines with emoji bullets is read as headings, so it loses an introduction that
  doesn't end in a colon or a dash.
- Bold headings have no levels, so each ends the one before it. So does a bold "Important!" or
  "Note:", which is taken for one.

## Where a passage can still lose what it stands under
- **Two levels of one kind.** "2." is lost above "(1)", as "(a)" is above "(A)", "•" above "◦" and
  "(h)" above a Roman "(i)". Labels that each have a cell or an `<li>` of their own don't nest.
- **A decimal clause with no parent,** as under a marked-up heading "2 Eligibility". "2.1 You are
  18" is then a plain paragraph, and not an item.
- **A bold heading that the rule above misses,** or that a bold subheading or note has ended.
- **A note before a list.** It can part an introduction with no colon from its list, any
  introduction from a table or from a list in a box, and a typed clause from its bullets or its
  first lettered subclause.
- **Several plain paragraphs after a colon.** It only reaches the first, so the second of "You are
  18." and "You have a visa." can be shown alone.
- **A box that introduces a list after it,** but doesn't end in a colon. It's taken for a note, and
  the list is shown under the text before the box.
- **A header row that ends in a `<td>`,** outside `<thead>`. It's an ordinary row, even in bold.
- **Lists and headings in a table's columns.** Each starts a line of its own, which doesn't show its
  column, so a list in a "Can | Cannot" table is shown under both headers. The bars before a later
  cell can then be left out too.
- **A sublist that's put after its step,** if the step holds only a sublist, a table or a box. It's
  shown under the step before that.
- **A heading that shares its row with other text,** outside a header row. It ends with the row.
- **An introduction before `<main>` or in a picture's `alt`,** or a cross that's a picture. It's
  lost with no ellipsis.
- **An introduction that follows an unclosed `<svg>` with no tag to end it,** as in `<svg>You cannot
  apply if:`. It's taken for part of the picture, as it is in a browser.

## What's proved and what's tested
Proved of the HTML that's printed, for every page, search and allowance (src/main.stet and
src/excerpt.stet):
- Its visible text is never longer than the allowance that was asked for.
- It has no tags but the excerpt's own `<p>`, `<b>`, `<mark>` and `<br>`, and no attribute but the
  `<p>`'s class.
- If a matching sentence can fit with its introductions, a matching sentence is shown. Otherwise the
  title is: whole if it fits, or else as its start and an ellipsis.
- Sentences are shown whole and in page order. Each run of them that's left out has one ellipsis,
  even at the start or the end.
- A sentence comes with all of each heading and introduction that was found for it, and with theirs
  too.
- In the paragraph that starts an item, a sentence comes with those before it. Later in the item, it
  may come with just the item's start, and that's only tested.

Proved of single steps on the way:
- Splitting a block (a paragraph, heading, item or row) into sentences loses only white space.
- Adding bold headings changes no block's text, and takes away none of its introductions
  (src/bold.stet).
- Each match, such as a phrase, is wholly inside one highlight. A highlight starts where a match
  starts and ends where one ends, and none overlaps the next (src/highlights.stet).

The proofs start from what was found on the page: its text, title, items' numbers, sentence ends,
headings, introductions and matches. Finding those is only tested. So it isn't proved that an item
has the right introduction or number, or that no address is matched, and text that wasn't read gets
no ellipsis. [REVIEWS.md](REVIEWS.md) has pages where the wrong introduction is found. Nor is it
proved that a run always gets as far as printing. "Visible" is defined in src/visible.stet.

Checked on every run, which would panic if it were false: no block is empty, an introduction comes
before what it introduces, and each highlight is inside its sentence.

Only tested:
- Reading the HTML: which text counts, and what the title is.
- Finding each block's headings and introductions. They're compared with models on generated pages,
  which have blocks of several sentences, notes, lists, boxes, captions, header rows, terms and
  typed clauses. Randomly nested pages are checked for lost headings, item starts and introductions.
- That a row has just the headings in force and all of its header rows, on generated tables. Its
  columns are compared with a slow model, which lays out every place.
- That text which carries on from an item needs just that item, on generated lists, and that an
  emoji does what a cross does, on generated jumbles.
- That a decimal subclause has its parent, on generated jumbles, and nothing that it doesn't need,
  on generated clauses.
- Which paragraphs are bold headings and what's under them, and that bold changes nothing else. Each
  generated page is compared with the same page without its bold.
- That an item has its number on the page in every excerpt that shows it, on generated lists.
  Letters up to zzz and all the Roman numerals are compared with slow models. Generated jumbles are
  compared with the same page in bullets, to check that numbers add only their own lines. That
  nothing in a step is shown without its number, nor a number by itself, is tested on generated
  nestings. That a number is never matched is tested on examples.
- Where a sentence ends. An abbreviation that isn't known can end one early, which can part a
  "cannot" from the rest.
- Matching the words that were typed, and never inside tags or addresses. Generated pages hide words
  in many forms of both. A written address is only known by its shape, so one that a space or a line
  break interrupts can match after that, unless it's the text of a link to itself.
- Reading a `--natural` search. Forms and phrases are compared with slow models. Generated searches
  check that filler outside quotes changes no match, and generated pages that a phrase is
  highlighted whole or not at all, even in a title that's cut.
- Which passages are best, of those that fit. That's compared with a slow model, with and without
  `--natural`.
- Where the highlights, bold text and line breaks go, and how much of a long title is kept.
- Exit codes, encodings, and finishing in good time on long and deep pages.
