# Reviews
These are kept as they were written. Since then, bugs 2 and 3 of the first review have been mended,
as have its cases of merged cells and of a step with no number. So have bugs 1, 6 and 9 of the
second, and the shifted cells of its bug 5.

## 2027-01-09, at ce583ad
Tried on the built program:
- About 180 handwritten pages: numbered steps, nested and resumed lists, tables, typed labels,
  addresses, encodings, `--natural`, the gaps that README.md names, and an excerpt piped back in.
- 60,000 random jumbles of tags and odd text. None panicked or went over its allowance.
- 1,500 generated nested lists, against a separate model of the numbering. Every number agreed.
- 16 long or awkward pages of up to 9 MB. Each took under a second.

Each example is a whole page, searched for `visa`. Answers are given without their tags, and with
" / " for a line break.

### Bugs, worst first
**1. An empty cell beside an introduction loses it, and the list is shown under the opposite one.**

    <p>You can apply if:</p><ul><li>you are 18</li></ul>
    <table><tr><td>You cannot apply if:</td><td></td></tr></table>
    <ul><li>you have a visa</li></ul>

- Right: "You cannot apply if:" is shown above the item, as it is without the empty cell. SPEC.md
  says that an item never appears without its introduction, and NOTES.md that text ending in a colon
  introduces the next block. README.md doesn't list this as a gap.
- Got: `You can apply if: … / • you have a visa`.
- It's also lost when the list is in the table's next row, whether the spare cell is empty or holds
  `&nbsp;` or a spacer picture.

**2. A heading in a table's row is lost for the rows below, which are shown under an earlier one.**

    <h2>Who can apply</h2>
    <table><tr><td><h2>Who cannot apply</h2></td></tr>
    <tr><td><ul><li>people with a visa</li></ul></td></tr></table>

- Right: "Who cannot apply" is shown above the item. NOTES.md says that every heading above a
  passage is kept, and a row isn't among the places that it says end a heading. README.md's gap on
  header rows that end in a `<td>` speaks of bold text, and not of marked-up headings.
- Got: `Who can apply … / ◦ people with a visa`.
- The same happens to a row under `<td colspan=2><h3>Not accepted</h3></td>`, and to a list after a
  one-cell table that holds its heading, even in a `<th>`.

**3. Items typed with a bullet such as 🚫, 🔹 or 👉 lose their introduction.**

    <h2>Who can apply</h2><p>You cannot apply if:</p>
    <p>🚫 You are 17.</p><p>🚫 You have a visa.</p>

- Right: "You cannot apply if:" is shown above the item, as it is with ❌ or ⛔. NOTES.md says that a
  symbol such as ► or ✗ is a bullet, and no limit on the symbols is given.
- Got: `Who can apply … / 🚫 You have a visa.`

**4. A `<dir>` sublist is counted as steps of the `<ol>` around it.** The tag is obsolete, so this
will be rare.

    <ol><li>Pay.<dir><li>card</li><li>cash</li></dir></li><li>Send your visa.</li></ol>

- Right: `… 2. Send your visa.` Each list counts by itself, and every other sort keeps its bullets.
- Got: `… 4. Send your visa.` A search for "cash" shows `3. cash`.

### For the owner to decide
These follow the written rules, or the rules are silent, but each could mislead a reader. README.md
doesn't name the ones in this first list.
- **A resumed list takes the wrong introduction.** `<p>You cannot apply if:</p><ol><li>you are a
  child</ol><p>You can apply later with:</p><ul><li>a parent</ul><ol start=2><li>you have a
  visa</ol>` gives `… You can apply later with: … / 2. you have a visa`.
- **A sublist that's written as the next list loses an item that has no colon.** `<p>You can apply
  if:</p><ul><li>you are 18<li>But you cannot apply if</ul><ul><ul><li>you have a visa</ul></ul>`
  gives `You can apply if: … / ◦ you have a visa`.
- **A heading that's alone in an `<li>` doesn't reach the text after the list.** `<h2>Who can
  apply</h2><p>Adults.<ol start=2><li><h2>Who cannot apply</h2></ol><p>People with a visa` gives
  `Who can apply … / People with a visa`.
- **A `rowspan` or `colspan` moves cells under the wrong header.** With "Adult" spanning two rows,
  a visa in the last column gives `Who | Accepted | Refused / Adult | Card | Bill / Pass | Visa`.
- **A colon inside a paragraph only reaches its own sentence.** `<p>You cannot apply if: You are 17.
  You have a visa.` gives `… You have a visa.`
- **A step that holds only a table, a box or a sublist shows no number,** as it had no bullet.
  `<ol><li>Pay.<li><table><tr><td>Send your visa.</table></ol>` gives `1. Pay. / Send your visa.`,
  which reads as step 1. README.md says that each `<li>` has its number.
- **A step that starts with a symbol loses its number.** "✉ Send your photo." gets a bullet.

README.md names these gaps, and they happen as it says:
- **The passage is shown under the opposite words,** "You can apply if:" or "Who can apply", after a
  note under "You cannot apply if—", a box with no colon, a bold "Who cannot apply." with its full
  stop, or a bold "Important!".
- **The "cannot" is left out,** with two levels of one kind of label, a decimal clause with no
  parent, a second plain paragraph after a colon, a header row of `<td>`, or an abbreviation that
  isn't known, such as "Bldg.". A list in a "Can | Cannot" table doesn't show which column it's in.
- **It's left out with no ellipsis** before `<main>`, in an `alt`, or after an unclosed `<svg>`.
- **A step that a style letters is shown in digits,** so "2." stands for the page's "b.".

### What's called proved
README.md said that a sentence in an item comes with the sentences before it. That's only proved,
and only true, of an item's first paragraph. `<ol><li><p>Post it.<p>Only if you are under 18.<p>Do
not wait. Send your visa.</ol>` shows `1. Post it. / … Send your visa.` The other rules agree with
their claims.

## 2027-01-09, second review, at 5b51515
This looked where the review above didn't, and doesn't repeat its findings. Tried on the built
program:
- About 190 handwritten pages: captions, terms and header cells of several blocks, footnotes' marks,
  wrapped items, struck and hidden cells, misnested tags, ARIA roles, other scripts and encodings.
- Odd arguments, a folder for a page, and a full disk for the output. Nothing was wrong.
- 30,000 random pages with no `<ol>`, against a build from before the numbering (2614c05), with and
  without `--natural`. Every answer was the same, and none panicked or went over its allowance.
- 20 large or awkward pages of up to 30 MB, with searches of up to 1,000 words. One took 5 seconds
  (20,000 lists after a line of 200,000 dashes), and the rest under a second.

Examples are written as above. README.md's account of what's proved wasn't checked again.

### Bugs, worst first
**1. A header row with headings in its cells keeps only the last, so a cell is shown under the wrong
column's header.**

    <table><tr><th><h3>Refused</h3></th><th><h3>Accepted</h3></th></tr>
    <tr><td>Visa</td><td>Passport</td></tr></table>

- Right: both headers are shown, as they are without the `<h3>`s. NOTES.md says that a row needs its
  header rows.
- Got: `… Accepted / Visa | Passport`, though the page refuses a visa.
- A list in a header cell also loses part of the row. With `<th>Accepted<br>- originals</th>
  <th>Refused</th>` above `<td>Passport</td><td>Visa</td>`, it gives `Accepted … / Passport | Visa`.

**2. A caption or a term of two blocks keeps only the last.**

    <h2>Proof we accept</h2>
    <table><caption><p>We do not accept these</p><p>Updated in April</p></caption>
    <tr><td>Visa</td></tr></table>

- Right: the whole caption is shown, as it is when a `<br>` parts its lines. NOTES.md says that a
  row needs its caption, and a definition its term.
- Got: `Proof we accept … / Updated in April / Visa`.
- `<dl><dt><div>Not eligible</div><div>From April</div></dt><dd>People with a visa</dd></dl>` loses
  "Not eligible" in the same way.

**3. An introduction that's a `<dt>` with no definition is lost, and the list is shown under the
opposite one.** Wikis write a subheading this way.

    <p>You can apply if:</p><ul><li>you are 18</li></ul>
    <dl><dt>You cannot apply if:</dt></dl><ul><li>you have a visa</li></ul>

- Right: "You cannot apply if:" is shown above the item, as it is from a `<dd>`. It's the block just
  before the list, and it ends in a colon.
- Got: `You can apply if: … / • you have a visa`.

**4. Many footnotes' marks hide the colon before them.**

    <p>You can apply if:</p><ul><li>you are 18</li></ul>
    <p>You cannot apply if:<sup>[footnote 1]</sup></p><p>This changed in April.</p>
    <ul><li>you have a visa</li></ul>

- Right: "You cannot apply if:" is shown, as it is with `<sup>1</sup>` or `<sup>[1]</sup>`. NOTES.md
  says that a footnote's mark may follow the colon, and gives no limit on the marks.
- Got: `You can apply if: … / This changed in April. / • you have a visa`.
- The same happens with `<sup>a</sup>`, `<sup>(1)</sup>`, `<sup>1,2</sup>`, `‡` and a plain `[1]`.
  It needs no note if what follows the colon is a paragraph, such as "You have a visa."

**5. A cell that's struck by its `style` moves the later cells under the wrong headers.**

    <table><tr><th>Type</th><th>Fee</th><th>Refund</th></tr>
    <tr><td>Visa</td><td style="text-decoration:line-through">£50</td><td>£10</td></tr></table>

- Right: `Visa | | £10`, as with `<td><s>£50</s></td>`. A visitor still sees the cell, and NOTES.md
  says that a row's cells are joined by " | ".
- Got: `Type | Fee | Refund / Visa | £10`, so the refund reads as the fee. There's no ellipsis.
- The same happens with `visibility:hidden`, which also leaves the cell in its place on the page.
- A struck block also joins the text on its two sides. `<div>Visa fee 50<p
  style="text-decoration:line-through">old</p>60 days</div>` gives `Visa fee 5060 days`.

**6. Text that carries on from an item is shown without the item.** A page made from a PDF often has
a paragraph for each line.

    <p>You can apply if:</p><p>(a) you are 18</p><p>(b) you have never been refused</p><p>a visa</p>

- Right: item (b) is shown above "a visa". NOTES.md says that a block that starts in lower case
  needs the one before it.
- Got: `You can apply if: … / a visa`.
- The same happens after an `<li>`, and to a subitem with Word's "o" for a bullet. Tests in
  src/outline.tests expect "Or if:" and "and D" to pass over the items before them, but NOTES.md
  gives no such exception.

**7. A colon doesn't introduce a run of bold subheadings.**

    <h2>Who can apply</h2><p>You cannot apply as:<p><b>An adult</b><p>Who works.
    <p><b>A child</b><p>With a visa.

- Right: "You cannot apply as:" is shown, as it is when the subheadings are `<h3>`s. NOTES.md says
  that a colon introduces the run of subheadings after it, and README.md that these are headings.
- Got: `Who can apply … / A child / With a visa.`

**8. An item labelled "(dd)" loses its introduction.**

    <h2>Who can apply</h2><p>You cannot apply if:</p>
    <p>(aa) You are 17.</p><p>(dd) You have a visa.</p>

- Right: "You cannot apply if:" is shown, as it is for "(cc)". NOTES.md says that (aa) is a letter,
  and nothing says that such labels stop at c.
- Got: `Who can apply … / (dd) You have a visa.`

**9. Cells with an element between them and their row lose their bars, and a header row is lost.**
Old pages often put a `<form>` there.

    <table><tr><th>Type<th>Fee<th>Refund</tr>
    <tr><form><td>Visa</td><td></td><td>£10</td></form></tr></table>

- Right: `Visa | | £10`, since a browser shows the same three cells as without the `<form>`.
- Got: `Type | Fee | Refund / Visa £10`.
- A header row "Not accepted" is left out above a later row if its `<th>` is in a `<form>`, or if a
  `<div>` is between a `role=row` and its `role=columnheader`.

**10. A word that's joined to another by "..." can't be found.**

    <title>Fees</title><p>If you need a visa...apply now.</p>

- Right: the sentence is shown, as it is with "…". It has no address, and NOTES.md says that a
  matching passage that fits is shown.
- Got: the title, `Fees`. The same happens with a row of dots, as in "Visa........Free".

### For the owner to decide
These follow the written rules, or the rules are silent. README.md doesn't name them.
- **A heading's colon doesn't reach a heading of the same level.** `<h1>Who can apply</h1><h2>You
  cannot apply if:</h2><h2>You have a visa</h2>` gives `Who can apply … / You have a visa`.
- **Typed subclauses after a marked-up clause lose it, if it has no colon.** After a list under "You
  can apply if:", `<ol start=2><li>You cannot apply if—</li></ol><p>(a) you have a visa` gives `You
  can apply if: … / (a) you have a visa`.
- **Some labels aren't read,** so a later item loses its introduction: "(1)(a)", "[2]", "»", "§", "+"
  and the minus sign, and an "(a)" that's in a `<div>` of its own beside its text.
- **A tab's label doesn't introduce its panel.** A list in the "Cannot apply" tab is shown under the
  text of the "Can apply" tab before it.
- **A table loses a label that's after it or apart from it:** a `<figcaption>`, a `<caption>` or a
  `<thead>` that's written below its rows, or a header row in a table of its own.
- **A sentence that starts with "Or" doesn't need the one before it,** as a block would. `<p>You
  cannot apply if you are 17. Or if you have a visa.` gives `… Or if you have a visa.`
- **A page that's laid out in a table is one long item,** even with `role=presentation`. A match in
  its ninth short paragraph gives only the title.
- **Lowered digits and MathML run together.** `2<sub>1</sub>` is shown as "21", and a half in
  `<mfrac>` as "12".
- **A Chinese search matches a character at a time,** so 签证 (visa) finds 身份证 (identity card).
- **Some text that a visitor sees is left out with no ellipsis:** a second `<main>`, the rest of a
  `<main>` after the `</form>` of a form around it, and `visibility:visible` inside
  `visibility:hidden`.
