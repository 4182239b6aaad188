# Reviews

## 2027-01-09, at ce583ad
Tried on the built program:
- About 180 handwritten pages: numbered steps, nested and resumed lists, tables, typed labels,
  addresses, encodings, `--natural`, the gaps that README.md names, and an excerpt piped back in.
- 60,000 random jumbles of tags and odd text. None panicked or went over its allowance.
- 1,500 generated nested lists, against a separate model of the numbering. Every number agreed.
- 16 long or awkward pages of up to 9 MB. Each took under a second.

Each example is a whole page, searched for `visa`. Answers are given without their tags, and with
" / " for a line break.

### Bugs, worst first
**1. An empty cell beside an introduction loses it, and the list is shown under the opposite one.**

    <p>You can apply if:</p><ul><li>you are 18</li></ul>
    <table><tr><td>You cannot apply if:</td><td></td></tr></table>
    <ul><li>you have a visa</li></ul>

- Right: "You cannot apply if:" is shown above the item, as it is without the empty cell. SPEC.md
  says that an item never appears without its introduction, and NOTES.md that text ending in a colon
  introduces the next block. README.md doesn't list this as a gap.
- Got: `You can apply if: … / • you have a visa`.
- It's also lost when the list is in the table's next row, whether the spare cell is empty or holds
  `&nbsp;` or a spacer picture.

**2. A heading in a table's row is lost for the rows below, which are shown under an earlier one.**

    <h2>Who can apply</h2>
    <table><tr><td><h2>Who cannot apply</h2></td></tr>
    <tr><td><ul><li>people with a visa</li></ul></td></tr></table>

- Right: "Who cannot apply" is shown above the item. NOTES.md says that every heading above a
  passage is kept, and a row isn't among the places that it says end a heading. README.md's gap on
  header rows that end in a `<td>` speaks of bold text, and not of marked-up headings.
- Got: `Who can apply … / ◦ people with a visa`.
- The same happens to a row under `<td colspan=2><h3>Not accepted</h3></td>`, and to a list after a
  one-cell table that holds its heading, even in a `<th>`.

**3. Items typed with a bullet such as 🚫, 🔹 or 👉 lose their introduction.**

    <h2>Who can apply</h2><p>You cannot apply if:</p>
    <p>🚫 You are 17.</p><p>🚫 You have a visa.</p>

- Right: "You cannot apply if:" is shown above the item, as it is with ❌ or ⛔. NOTES.md says that a
  symbol such as ► or ✗ is a bullet, and no limit on the symbols is given.
- Got: `Who can apply … / 🚫 You have a visa.`

**4. A `<dir>` sublist is counted as steps of the `<ol>` around it.** The tag is obsolete, so this
will be rare.

    <ol><li>Pay.<dir><li>card</li><li>cash</li></dir></li><li>Send your visa.</li></ol>

- Right: `… 2. Send your visa.` Each list counts by itself, and every other sort keeps its bullets.
- Got: `… 4. Send your visa.` A search for "cash" shows `3. cash`.

### For the owner to decide
These follow the written rules, or the rules are silent, but each could mislead a reader. README.md
doesn't name the ones in this first list.
- **A resumed list takes the wrong introduction.** `<p>You cannot apply if:</p><ol><li>you are a
  child</ol><p>You can apply later with:</p><ul><li>a parent</ul><ol start=2><li>you have a
  visa</ol>` gives `… You can apply later with: … / 2. you have a visa`.
- **A sublist that's written as the next list loses an item that has no colon.** `<p>You can apply
  if:</p><ul><li>you are 18<li>But you cannot apply if</ul><ul><ul><li>you have a visa</ul></ul>`
  gives `You can apply if: … / ◦ you have a visa`.
- **A heading that's alone in an `<li>` doesn't reach the text after the list.** `<h2>Who can
  apply</h2><p>Adults.<ol start=2><li><h2>Who cannot apply</h2></ol><p>People with a visa` gives
  `Who can apply … / People with a visa`.
- **A `rowspan` or `colspan` moves cells under the wrong header.** With "Adult" spanning two rows,
  a visa in the last column gives `Who | Accepted | Refused / Adult | Card | Bill / Pass | Visa`.
- **A colon inside a paragraph only reaches its own sentence.** `<p>You cannot apply if: You are 17.
  You have a visa.` gives `… You have a visa.`
- **A step that holds only a table, a box or a sublist shows no number,** as it had no bullet.
  `<ol><li>Pay.<li><table><tr><td>Send your visa.</table></ol>` gives `1. Pay. / Send your visa.`,
  which reads as step 1. README.md says that each `<li>` has its number.
- **A step that starts with a symbol loses its number.** "✉ Send your photo." gets a bullet.

README.md names these gaps, and they happen as it says:
- **The passage is shown under the opposite words,** "You can apply if:" or "Who can apply", after a
  note under "You cannot apply if—", a box with no colon, a bold "Who cannot apply." with its full
  stop, or a bold "Important!".
- **The "cannot" is left out,** with two levels of one kind of label, a decimal clause with no
  parent, a second plain paragraph after a colon, a header row of `<td>`, or an abbreviation that
  isn't known, such as "Bldg.". A list in a "Can | Cannot" table doesn't show which column it's in.
- **It's left out with no ellipsis** before `<main>`, in an `alt`, or after an unclosed `<svg>`.
- **A step that a style letters is shown in digits,** so "2." stands for the page's "b.".

### What's called proved
README.md said that a sentence in an item comes with the sentences before it. That's only proved,
and only true, of an item's first paragraph. `<ol><li><p>Post it.<p>Only if you are under 18.<p>Do
not wait. Send your visa.</ol>` shows `1. Post it. / … Send your visa.` The other rules agree with
their claims.
