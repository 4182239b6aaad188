# excerpt

`excerpt` is a command that writes the few lines of text that go under a search result. You give it
an HTML guidance page and some search words, and it prints a short piece of HTML with the matches
highlighted and an ellipsis wherever it left something out.

A line such as "you have a visa" misleads if it came from a list under "You cannot apply if:". So a
match is shown with the headings and list introductions that give it its meaning.

## Running it
Build it with `stet build`, which writes tmp/main. Then give it a page and a search:

    $ tmp/main examples/permit.html visa
    <p class="excerpt"><b>Visitor permits</b> …<br>
    <b>Eligibility</b><br>
    You cannot apply if: …<br>
    • you have a <mark>visa</mark> …</p>

If no passage fits, or nothing matches, it prints the page's title:

    $ tmp/main examples/permit.html visa --length 40
    <p class="excerpt title">Apply for a visitor permit</p>

The arguments are `[--natural] [--length N] PAGE WORD...`, where PAGE may be `-` for standard input.
Put `--` before a search that's passed on from a search box, in case it starts with a dash. Only
whole words match, whatever their case, accents or possessive 's. So "visa" doesn't find "visas",
unless you add [`--natural`](#searches-as-people-type-them).

The allowance N is 240 unless you give it. It counts the Unicode code points of the visible text,
including ellipses, bullets, items' numbers, spaces and one for each line break.

The exit code is 0 for an excerpt or a title, 1 if the page can't be read, and 2 for a mistake in
the arguments.

## What's proved and what's tested
The program first finds a page's text, title, items' numbers, sentences, headings, introductions and
matches. Then it chooses an excerpt from those and writes it. The proofs start from what was found,
and finding it is only tested. So it isn't proved that an item has the right introduction or number,
or that no address is matched. The [limits](#limits) list the known pages on which it goes wrong.

These are proved of the HTML that's printed, for every page, search and allowance (src/main.stet and
src/excerpt.stet):
- Its visible text is never longer than the allowance that was asked for. "Visible" is defined in
  src/visible.stet.
- It has no tags but the excerpt's own `<p>`, `<b>`, `<mark>` and `<br>`, and no attribute but the
  `<p>`'s class.
- If a matching sentence can fit with its introductions, a matching sentence is shown. Otherwise the
  title is shown, whole if it fits, or else as its start and an ellipsis.
- Sentences are shown whole and in page order. Each run of them that's left out has one ellipsis,
  even at the start or the end.
- A sentence comes with all of each heading and introduction that was found for it, and with theirs
  too.
- In the paragraph that starts an item, a sentence comes with those before it. Later in the item, it
  may come with just the item's start, and that's only tested.

These are proved of single steps on the way:
- Splitting a block (a paragraph, heading, item or row) into sentences loses only white space.
- The step that puts blocks under their bold headings changes no block's text, and takes away none
  of the introductions that were found (src/outline/bold.stet). That doesn't cover a bold line that
  starts with an emoji, which is read differently before this step, and can lose an introduction
  (rule 8 in [NOTES.md](NOTES.md)).
- Each match, such as a phrase, is wholly inside one highlight. A highlight starts where a match
  starts and ends where one ends, and none overlaps the next (src/highlights.stet).

It isn't proved that a run always gets as far as printing. Every run checks that no block is empty,
that an introduction comes before what it introduces, and that each highlight is inside its
sentence, and it would panic if one of those were false.

The rest is only tested, on examples and in these ways:
- Each block's headings and introductions are compared with models on generated pages, which have
  blocks of several sentences, notes, lists, boxes, captions, header rows, terms, typed and decimal
  clauses, and items that go on in another paragraph. Randomly nested pages are checked for lost
  headings, item starts, introductions and decimal parents.
- Generated tables check that a row has just the headings in force and all of its header rows. Its
  columns are compared with a slow model, which lays out every place.
- Generated pages are compared with the same pages without their bold, with bullets in place of
  numbers, and with a cross in place of an emoji.
- Generated lists check that an item has its number on the page in every excerpt, that nothing in a
  step is shown without its number, and that no number is shown by itself. Letters up to zzz and all
  the Roman numerals are compared with slow models.
- Generated paragraphs check where a sentence ends.
- Generated pages hide words in many forms of tags and addresses, to check that none is matched.
- For `--natural`, forms and phrases are compared with slow models. Generated searches check that
  filler outside quotes changes no match, and generated pages that a phrase is highlighted whole or
  not at all, even in a title that's cut.
- The choice of the best passages is compared with a slow model, with and without `--natural`.
- Examples cover which text counts, what the title is and how much of a long one is kept, where the
  highlights, bold text and line breaks go, that a number is never matched, exit codes and
  encodings. A script checks that long and deep pages finish in good time.

To check all of it, run `stet prove --thorough` and then `stet test --thorough --scripts`.

## How it chooses
A passage is a whole sentence that has a search word, with every heading and introduction that it
stands under. Of the passages that fit, it takes the one that:

1. covers the most search words that aren't covered yet, counting those in its introductions
2. has the most of those in the sentence itself
3. isn't just a heading
4. with `--natural`, has the most of the different words that were typed, filler included and
   without their forms, counting those in all of its introductions, even ones that are shown already
5. has the smallest charge, which is the length of its introductions that aren't shown already
6. comes first.

It repeats that until no passage that fits adds a word. Then a heading or an introduction with
nothing under it gets what follows, if there's room and all else that it needs is shown already.

## Searches as people type them
`--natural` leaves out filler, matches the forms of a word, and reads quoted phrases. All the other
rules still apply.

    $ tmp/main --natural examples/permit.html 'What if I have visas?'
    <p class="excerpt"><b>Visitor permits</b> …<br>
    <b>Eligibility</b><br>
    You cannot apply if: …<br>
    • you have a <mark>visa</mark> …</p>

**Filler** is a, about, am, an, and, are, at, be, can, do, does, for, from, get, have, how, I, if,
in, is, it, me, my, of, on, or, the, to, what, when, where, which, who, with, you and your. Outside
quotes it isn't searched for or highlighted, and only breaks ties, so that "who can apply" prefers
text under "Who can apply" to text under "Who cannot apply". A search that has nothing else is
answered as without the option.

**Word forms.** Two words also match if they're forms of one base, which is any three or more
letters a to z, except filler. A base's forms are itself and:
- itself plus s, ed or ing, or plus es if it ends in s, x, z, ch, sh or o
- with a final e replaced by ed or ing, or a final y by ies or ied
- with a final consonant doubled, plus ed or ing
- paid for pay, children for child, and lost for lose.

So "applied" finds "applying", but "care" doesn't find "cars". A search word that matches an earlier
one is dropped, and a word on the page counts for every search word that it matches.

**A phrase** is the words between a pair of double quotation marks, straight or curly, even across
arguments. Marks pair up from the left, and one that's left over is ignored, as is a pair with no
words in it. A phrase matches where its words stand in order in one sentence, with no other word and
no "|" between them. Its filler counts, and its words have no other forms. Each different phrase is
one search word, and has one highlight. Highlights that overlap become one.

## How it reads a page
One block *needs* another if it's never shown without it. A *box* is an `<aside>`, a `<details>` or
a `<fieldset>`. These are the main rules, and [NOTES.md](NOTES.md) has the finer ones.

### Lists that a note interrupts
A bulleted or numbered list, marked up or typed, needs the block just before it. If that's a
paragraph that doesn't end in a colon, it may be only a note, so the items also need the nearest
earlier paragraph that does end in one:

    You cannot apply if: …
    Ask a parent instead.
    • you have a visa

It looks no further back than the latest heading, or the start of the item or box that the list is
in, and never inside earlier lists, tables or boxes. The note can still be shown without that
paragraph.

### Numbered steps
An `<li>` of an `<ol>` has its number in place of a bullet. It's the item's number on the page,
whichever items the excerpt leaves out:

    The rules are: …
    2. You cannot apply if: …
    b. you hold:
    ▪ a visa

- A list counts up from 1, or from its `start`. An item's `value` sets its number, and later items
  count on from that. A `start` or `value` that isn't just one to six digits is ignored.
- Each list counts by itself, nested or not. An empty or struck item uses up a number, and a hidden
  one doesn't.
- A list's `type` of `a` or `A` gives letters (after z come aa and ab), and `i` or `I` gives Roman
  numerals, in that case. Any other gives digits. Zero is always in digits, as is a number above
  3999 in a Roman list.
- An item that starts with a typed label, such as "(a)", "1.", "-" or the symbol ✉, keeps its
  bullet, and still uses up a number. One that starts with an emoji, such as 💳, has its number.
- An item that starts with a sublist, a table or a box has its number as a line by itself, "2.",
  which everything in the item needs. One with no text anywhere in it shows nothing.
- A `reversed` list keeps its bullets, as do a `<ul>` and a `<menu>`. Bullets go by depth, and
  numbered lists count toward that.
- Like a bullet, a number isn't searched or highlighted, so "2" doesn't find the second step.

### Typed clauses
A line that starts with a label is a list item, and is shown as it was typed. The four kinds of
label are bullets, numbers, letters and Roman numerals from i to xxxix, whatever their case or
punctuation. In a run of such items, a kind that isn't open starts a sublist of the item before it.
A kind that's open continues its list, and ends the sublists inside it:

    (2) A person cannot apply if— …
    (b) they hold …
    (ii) a visa …

A lone i, v or x is a letter if the open list of letters has just reached h, u or w, and otherwise
it's Roman. A heading ends the run, as does a paragraph that ends in a colon. After any other
paragraph, it goes on only if the next label is of a kind that's open, and isn't a bullet, 1, a or
i.

### Decimal clauses
A line that starts with a dotted number (2.1, 2.1. or 2.1.3) and a space is a subclause of the
latest earlier line that starts with that number less its last part ("2", "2." or "2.1"). That
parent has to be since the latest marked-up heading, and in the same item, row or box. The subclause
is a list item, and needs its parent even across notes, as well as any paragraph that introduces it:

    2 Eligibility
    You cannot apply if: …
    2.2. You hold— …
    2.2.2 A visa

Other typed items after it are its sublist, and a later "3." continues the list of "2.". With no
parent, "2.1 Fees" and "1.5 million people apply" are plain text, and "2.1. Fees" has a number for
its label.

### Items that go on in another paragraph
A page made from a PDF often has a paragraph for each line. One that starts in lower case, straight
after an item or another such paragraph, needs that, and the list's next item doesn't need it:

    You can apply if: …
    (b) you have never been refused
    a visa

It's part of the item, so it isn't a note and doesn't end a run of typed items. Straight after the
item itself, one that starts with "and", "or", "but" or "unless" may be about the whole list, so it
needs only the list's introduction.

### Tables
A row is shown as if an empty cell filled each place before its last cell that a `rowspan` or a
`colspan` covers. As in a browser, a `rowspan` stops at the end of its `<thead>`, `<tbody>` or
`<tfoot>`. Here "Adult" spans two rows, and "Child" two columns:

    Who | Accepted | Refused
    Adult | Card | Bill
    | Pass | Visa
    Child | | Photo

A row needs its table's introduction, the last block of its caption, and all the text of the header
rows above it. In a header row with text in several cells, headings are read as plain text. A
marked-up heading that's all of a row's text stands over later rows and what follows the table,
until a heading of the same or a higher level:

    Type | Age …
    Not accepted
    Visa | Any

Such a heading is still a row, so whatever is under it, even after the table, also needs what that
row needs. The exception is a table of nothing but a heading that ends another row's heading. That's
read as if it had no table, or else each section of such a page would need all of those before it.

### Bold headings
A paragraph is a bold heading if all its text is in `<b>` or `<strong>`, it's outside lists and
tables, it has no typed label but perhaps an emoji, and it doesn't end in a full stop. It's shown
and ranked as a heading, and what follows needs it, up to the next heading of either sort or the end
of its box. It doesn't end the marked-up heading above it, so that's shown too:

    Who can apply …
    Who cannot apply …
    People with a visa.

## Limits
Where one of these loses a heading or an introduction, the passage is shown without it, or under an
earlier one that may say the opposite.

### Text that's missed or misread
- Text that isn't read is left out with no ellipsis, even if it's an introduction. That goes for
  text outside the first `<main>`, the rest of a `<main>` after the `</form>` of a form around it, a
  picture's `alt`, a cross that's a picture, and `visibility: visible` inside `visibility: hidden`.
- Text after an unclosed `<svg>` with no tag to end it, as in `<svg>You cannot apply if:`, is taken
  for part of the picture, as it is in a browser.
- A block that's struck by its `style` can join the text on its two sides, so "50" and "60" become
  "5060". Lowered digits and MathML run together too, so `2<sub>1</sub>` is shown as "21".
- An abbreviation that isn't known, such as "Bldg.", can end a sentence early, and part a "cannot"
  from the rest.

### Matching
- A written address is only known by its shape. So words that are joined by dots, as in
  "visa...apply", can't be found. An address that a space or a line break interrupts can match after
  that, unless it's the text of a link to itself.
- Chinese is matched a character at a time, so 签证 (visa) finds 身份证 (identity card).
- `--natural` goes by English spelling, with no dictionary, so unrelated words can match. "fee"
  finds "feed", "new" finds "news", "not" finds "noted", and "doing" finds "does", as if both came
  from "doe". Quote a word to find just that form.
- It misses other irregular forms ("person" and "people", "send" and "sent", "repay" and "repaid"),
  other endings ("apply" and "application") and other spellings ("licence" and "license").
- Filler and words of two letters aren't bases, so "go" doesn't find "going", nor "ID" "IDs". Nor is
  a word with a digit, a dot or another alphabet in it.
- A dropped word's own forms go with it, so "cars cared" doesn't find "care".
- "IT" and "WHO" are filler unless they're quoted. "not", "cannot" and "I'm" are search words.

### Introductions
- A colon reaches only the first plain paragraph after it, so the second of "You are 18." and "You
  have a visa." can be shown alone. Inside a paragraph with no labels, it reaches only its own
  sentence. A sentence there that starts with "Or" doesn't need the one before it.
- A colon doesn't reach the later ones of a run of bold subheadings, and a heading's colon doesn't
  reach a heading of the same level.
- A colon is missed if an empty cell follows it, or a footnote's mark other than `*`, `†` or a
  raised number, such as `<sup>a</sup>`, `<sup>(1)</sup>`, `<sup>1,2</sup>`, `‡` or a plain `[1]`.
- A note parts a list from an introduction with no colon, such as "You cannot apply if—". It parts
  any introduction from a table, from definitions, or from a list in a box.
- A note can't be told from a new introduction, so a list under "Bring these." is also shown with,
  and charged for, an unrelated paragraph above that ends in a colon.
- A box that doesn't end in a colon doesn't introduce what follows it. Nor does a `<dt>` with no
  definition, even with a colon. A tab's label doesn't introduce its panel.
- A caption or a term of several blocks keeps only the last, unless a colon ties that to the one
  before it.

### Marked-up lists
- A list that's resumed by its `start` takes the latest introduction, and not its own.
- An item with no colon is lost above a sublist that's written after the end of its list, whether
  that's marked up or typed.
- A sublist that's put after its step is shown under the step before that, if its own holds only a
  sublist, a table or a box.
- A heading that's alone in an `<li>` doesn't reach the text after the list.
- Numbering that comes from a style isn't read. So an `<ol>` that a `list-style` or a CSS counter
  letters, renumbers or leaves unmarked is still numbered by its attributes, and a `<ul>` that a
  style numbers keeps its bullets.
- The items of an obsolete `<dir>` are counted as steps of the `<ol>` around it.

### Typed items
- Some labels aren't read, so a later item loses its introduction. A number, letter or numeral has
  to be in ASCII, with a ")" or a "." after it, so "2 Fees", "[2]" and "（一）" have none. "(dd)",
  "(1)(a)", "»", "§", "+" and the minus sign are missed too, as is an "(a)" in a `<div>` of its own.
- Some text is taken for an item. "J. Smith" has a label, and a tip such as "💡 You can renew
  online." after a list is read as one of its items.
- Two levels of one kind are read as one list, so "2." is lost above "(1)", as "(a)" is above "(A)"
  and "•" above "◦". A Roman (i) under (h), or (v) under (u), is misread as the next letter.
- Indentation isn't read, and labels that each have a cell or an `<li>` of their own don't nest.
- A note parts a clause from its first subclause, unless that's decimal, and from its later bullets.
  The next run takes its first label as its outermost, so one that starts at "(a)" reads "(2)" as a
  subclause.
- An item that goes on in a paragraph with a capital or a digit at its start is taken to have ended.
- A marked-up heading such as "2 Eligibility" isn't a decimal clause's parent, and nor is "(2)",
  "2)" or "2.0". After a line break, nor is a number that goes on in lower case, such as "2 years",
  unless it's a subclause itself. Any other line with the number is, even "2 people must sign."

### Tables
- A row gains 20 empty cells at most, from the left, so any cell after those is shown too far left.
- A list or a heading in a cell starts a line of its own, which doesn't show its column, and the
  bars between two such cells are left out. So a list in a "Can | Cannot" table is shown under both
  headers.
- A heading in a header row stays above all of the table's later rows. So with "Accepted" and "Not
  accepted" each in a `<th>`, a visa under the second is shown under both, in that order.
- A header row that ends in a `<td>`, outside `<thead>`, is an ordinary row, even in bold.
- A heading that shares an ordinary row with other text ends with that row.
- A row doesn't get a `<figcaption>`, a `<caption>` or a `<thead>` that's written below it, nor a
  header row that's in a table of its own.
- A page that's laid out in a table is one long item, even with `role=presentation`, so a match far
  down it may give only the title.

### Bold headings
- These aren't found: bold that comes from a style, "Who cannot apply." with its full stop, a line
  whose colon is outside the bold, and bold words that start a longer paragraph, even before a line
  break.
- "2. Who cannot apply" has a label, so it's an item, and plain paragraphs after it don't need it.
- Bold headings have no levels, so each ends the one before it. So does a bold "Important!" or
  "Note:", which is taken for one.

### Speed
- Thousands of lists after one very long line of dashes take several seconds.
