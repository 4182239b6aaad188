// Whole pages, checked from the outside for which introductions come with a match.
import ./drafts { Draft, Sentences }
import ./helpers { search, title }

const interrupted = """
  <p>You cannot apply if:</p><ul><li>you are under 18</li></ul>
  <p>Ask a parent instead.</p><ul><li>you have a visa</li></ul>
  """

test "an item after a note is shown with its introduction, or not at all" {
  expect search(interrupted, "visa", 62)
    == "You cannot apply if: … / Ask a parent instead. / • you have a <mark>visa</mark>"
  expect search(interrupted, "visa", 61) == title
}

test "a note gets the item after it only if all that the item needs is shown" {
  expect search(interrupted, "parent") == "… Ask a <mark>parent</mark> instead. …"
  expect search(interrupted, "parent 18").ends_with("instead. / • you have a visa")
}

test "an introduction reaches past two notes" {
  body = """
    <p>You cannot apply if:</p><p>These rules changed in April.</p><p>Read them all.</p>
    <ol><li>you have a visa</li></ol>
    """
  expect search(body, "visa")
    == "You cannot apply if: … / Read them all. / 1. you have a <mark>visa</mark>"
}

test "an introduction doesn't reach past a heading" {
  body = """
    <p>You cannot apply if:</p><ul><li>you are under 18</li></ul>
    <h2>Documents</h2><p>Bring these.</p><ul><li>your visa</li></ul>
    """
  expect search(body, "visa") == "… <b>Documents</b> / Bring these. / • your <mark>visa</mark>"
}

test "an item with a Roman numeral is shown with its introduction" {
  body = "<p>You cannot apply if:</p><p>(i) You are under 18</p><p>(ii) You have a visa</p>"
  expect search(body, "visa") == "You cannot apply if: … / (ii) You have a <mark>visa</mark>"
}

test "a typed subclause is shown with its clauses" {
  body = """
    <h2>Rules</h2><p>(1) A person can apply if—</p><p>(a) they live here</p>
    <p>(2) A person cannot apply if—</p><p>(a) they are under 18</p><p>(b) they hold</p>
    <p>(i) a permit</p><p>(ii) a visa</p><p>(3) The fee is £50.</p>
    """
  expect search(body, "visa")
    == "<b>Rules</b> … / (2) A person cannot apply if— … / "
      + "(b) they hold … / (ii) a <mark>visa</mark> …"
}

test "a subclause after a note is shown with its clause, and the next clause without it" {
  body = """
    <p>1. You cannot apply if:<p>(a) you are under 18<p>Ask a parent instead.
    <p>(b) you have a visa<p>2. The fee is £50.
    """
  expect search(body, "visa")
    == "1. You cannot apply if: … / Ask a parent instead. / (b) you have a <mark>visa</mark> …"
  expect search(body, "fee") == "… 2. The <mark>fee</mark> is £50."
}

test "a typed clause with a colon introduces only its subclauses" {
  body = """
    <h2>Rules</h2><p>1. You cannot apply if:</p><p>(a) you are under 18</p>
    <p>(b) you have a visa</p><p>2. The fee is £50.</p>
    """
  expect search(body, "fee") == "<b>Rules</b> … / 2. The <mark>fee</mark> is £50."
}

test "a list or a heading can be marked up by its role" {
  list = "<div role=list><div role=listitem>You are 18</div><div role=listitem>A visa</div></div>"
  expect search("<p>Not if:</p>{list}", "visa") == "Not if: … / • A <mark>visa</mark>"
  expect search("<h2>Can</h2><div role=heading aria-level=2>Cannot</div>A visa", "visa")
    == "… <b>Cannot</b> / A <mark>visa</mark>"
}

test "text can be struck or raised by its style" {
  expect search("A visa is <span style='text-decoration: line-through'>not</span> needed", "visa")
    == "A <mark>visa</mark> is needed"
  expect search("A visa is £50<span style='vertical-align: super'>1</span>", "visa")
    == "A <mark>visa</mark> is £50¹"
}

type Length = Int where 1 <= it <= 120

// An `introduction` ends in a colon, and a `continuation` starts with "and".
type Step =
  | introduction
  | note
  | continuation
  | heading
  | list(Markup)
  | headed_table(caption: Wording?, rows: Rows)
  | glossary(Entries)
  | enter_item
  | enter_box
  | leave

table Markup  | start: Str | item: Str    | end: Str   | looks_past_notes: Bool {
  bulleted    | "<ul>"     | "<li>#"      | "</ul>"    | true
  numbered    | "<ol>"     | "<li>#"      | "</ol>"    | true
  typed       | ""         | "<p>- #</p>" | ""         | true
  rows        | "<table>"  | "<tr><td>#"  | "</table>" | false
  definitions | "<dl>"     | "<dd>#"      | "</dl>"    | false
}

// The ways to word a caption, a header row or a term.
table Wording | pattern: Str {
  plain       | "#"
  colon       | "#:"
  labeled     | "2. #"
}

type Row = cells | cells_with_header | header(Wording) | head(Wording)
type Rows = List<Row> where it.size <= 4
type Entry = term(Wording) | definition
type Entries = List<Entry> where it.size <= 5

// A row needs the caption and every header row above it.
fn Draft.write_table(edit self, caption: Wording?, rows: [Row], base: Set<Int>) {
  @source.add("<table>")
  var above = copy base
  if caption is some(wording) {
    above = @write("<caption>{wording.pattern}</caption>", above)
  }

  for row in rows + [Row.cells] {
    match row {
      :cells => _ = @write_whole("<tr><td>#<td>x", above)
      :cells_with_header => _ = @write_whole("<tr><th>X<td>#", above)
      :header(wording) => above = @write("<tr><th>{wording.pattern}<th>X", above)
      :head(wording) => above = @write("<thead><tr><td>{wording.pattern}</thead>", above)
    }
  }

  @source.add("</table>")
}

// A definition needs all of the latest run of terms.
fn Draft.write_glossary(edit self, entries: [Entry], base: Set<Int>) {
  @source.add("<dl>")
  var terms = copy base
  for at, entry in entries + [Entry.definition] {
    if entry is :term(wording) {
      is_first = entries.get(at - 1) is not some(:term(_))
      terms = @write("<dt>{wording.pattern}", if is_first { base } else { terms })
    } else {
      _ = @write_whole("<dd>#", terms)
    }
  }

  @source.add("</dl>")
}

type Steps = List<Step> where it.size <= 24

// The steps so far in the page, an item or a box, each with what its last line needs.
type Written = List<(Step, Set<Int>)>

fn is_text(step: Step) -> Bool { step is :introduction | :note | :continuation | :heading }

// What the items of a list need, worked out by reading backward from it. It needs `opening` if it
// has no text before it.
fn list_needs(written: Written, opening: Set<Int>, markup: Markup) -> Set<Int> {
  before = written.last_where(((step, _)) => {
    is_text(step) or (step == :list(:typed) and markup != :typed)
  }) else return opening

  farther = written.last_where(((step, _)) => step is :introduction | :heading)
  is_after_note = before.0 is :note | :continuation
  if markup.looks_past_notes and is_after_note and farther is some((:introduction, needs)) {
    return before.1.union(needs)
  }

  before.1
}

// Writes the steps up to a `leave`, all of which stand under `base`. In a box, `opening` is the
// block before it.
fn Draft.write_steps(edit self, edit steps: List<Step>, base: Set<Int>, opening: Set<Int>) {
  var written: Written = []
  while steps.pop() is some(step) {
    heading = written.find_last_where(((earlier, _)) => earlier == :heading)
    context = if heading is some(at) { written[at].1 } else { base }
    text_before = written.last_where(((earlier, _)) => is_text(earlier))?.1 else opening
    before = written.last_where(((earlier, _)) => earlier != :enter_box)
    above = if before is some((:introduction, needs)) { needs } else { context }

    match step {
      :introduction => _ = @write("<p>#:</p>", above)
      :note => _ = @write("<p>#</p>", above)
      :continuation => _ = @write("<p>and #</p>", text_before)
      :heading => {
        above_sibling = context.filter(line => line != context.keys().max())
        _ = @write_whole("<h2>#</h2>", if heading is none { above } else { above_sibling })
      }
      :list(markup) => {
        @source.add(markup.start)
        for _ in 0..2 {
          _ = @write_whole(markup.item, list_needs(written, opening, markup))
        }

        @source.add(markup.end)
      }
      :headed_table(caption, rows) =>
        @write_table(caption, rows, list_needs(written, opening, :rows))
      :glossary(entries) => @write_glossary(entries, list_needs(written, opening, :definitions))
      :enter_item => {
        item = @write_whole("<ul><li><p>#</p>", list_needs(written, opening, :bulleted))
        @write_steps(edit steps, item, item)
        @source.add("</li></ul>")
      }
      :enter_box => {
        @source.add("<aside>")
        @write_steps(edit steps, above, list_needs(written, opening, :rows))
        @source.add("</aside>")
      }
      // A colon at the very end would introduce what's outside, which outline.tests covers.
      :leave => if before is some((:introduction, _)) { continue } else { return }
    }

    written.push((step, @needs.last() else base))
  }
}

test "wherever notes fall, each line is shown with exactly what it needs" (
  steps: Steps,
  sizes: List<Sentences>,
  allowance: Length,
) {
  var draft = Draft { sizes }, left = steps.reversed()
  while not left.is_empty() {
    heading = draft.write_whole("<h1>#</h1>", Set())
    draft.write_steps(edit left, heading, heading)
  }

  draft.check(allowance)
}

type Numbering = bullets | numbers | letters | numerals
type Place = Int where 0 <= it < 4
type Count = Int where 0 <= it < 39
type Punctuation = brackets | bracket | full_stop

data Clause {
  depth: Place,
  numbering: Place,  // if it starts a list, which of those that aren't in use it takes
  count: Count,
  punctuation: Punctuation,
  is_upper_case: Bool,
  has_colon: Bool,
  follows_line_break: Bool,
}

type Clauses = List<Clause> where it.size <= 24

// Letters stop at g, so that no label could be of two kinds. outline.tests has the rest.
fn Clause.label(self, numbering: Numbering) -> Text {
  number = @count + 1
  units = ["", "i", "ii", "iii", "iv", "v", "vi", "vii", "viii", "ix"]
  bare: Text = match numbering {
    :bullets => return ["-", "•", "*", "–"][@count % 4]
    :numbers => "{number}"
    :letters => "{"abcdefg".char_list()[@count % 7]}"
    :numerals => "x".repeat(number / 10) + units[number % 10]
  }

  cased = if @is_upper_case { bare.upper_ascii() } else { bare }
  match @punctuation {
    :brackets => "({cased})"
    :bracket => "{cased})"
    :full_stop => "{cased}."
  }
}

// A bullet doesn't show whether it starts a list, and a 1, an a or an i does start one.
fn Clause.carries_on_count(self, numbering: Numbering) -> Bool {
  numbering != :bullets and (if numbering == :letters { @count % 7 } else { @count }) > 0
}

// What an author puts after a clause.
type Interlude = sublist | rows | box | note | introduction | heading

// The nesting is drawn first and the labels follow from it, so the code has to find it again.
fn Draft.write_clauses(edit self, clauses: [(Clause, Interlude?)]) {
  var numberings = List<Numbering>(), colon_reaches_depth: Int? = none
  var context = Set<Int>(), above_headings: Set<Int>? = none, lead_in = Set<Int>()

  var open_clauses = List<Set<Int>>(), note: Set<Int>? = none

  // What the next clause would need at each depth.
  var above: List<Set<Int>> = [@write("<p>#", context)]
  for (clause, interlude) in clauses {
    var depth = min(clause.depth, numberings.size)
    if colon_reaches_depth is some(outermost) and depth >= outermost {
      above[depth] = above[above.size - 1]
    }

    above.truncate(depth + 1)
    numberings.truncate(depth + 1)
    is_new_list = depth == numberings.size
    if is_new_list {
      unused = Numbering.all.filter(numbering => not numberings.has(numbering))
      numberings.push(unused[clause.numbering % unused.size])
    }

    // After a note, a label shows whether the clauses go on or a new run of them starts.
    if note.take() is some(needs) {
      if is_new_list or not clause.carries_on_count(numberings[depth]) {
        numberings = [numberings[depth]]
        depth = 0
        above.truncate(1)
      }

      above[depth] = if depth == 0 { needs } else { needs.union(open_clauses[depth - 1]) }
    }

    start = if clause.follows_line_break { "<br>" } else { "<p>" }
    end = if clause.has_colon { ":" } else { "" }
    item = @write_whole("{start}{clause.label(numberings[depth])} #{end}", above[depth])
    above.push(item)
    open_clauses.truncate(depth)
    open_clauses.push(item)
    colon_reaches_depth = if clause.has_colon { 0 } else { none }

    above_text = if clause.has_colon { item } else { context }
    match interlude else continue {
      :sublist => {
        for pattern in ["<ul><li>#", "<li>#</ul>"] { _ = @write_whole(pattern, item) }
        colon_reaches_depth = none
      }
      :rows => {
        @write_table(:plain, [:header(:plain)], item)
        if clause.has_colon { colon_reaches_depth = depth }
      }
      :box => _ = @write("<aside>#</aside>", above_text)
      :note => {
        note = @write("<p>#</p>", above_text).union(lead_in)
        colon_reaches_depth = none
      }
      :introduction => {
        lead_in = @write("<p>#:</p>", above_text)
        above = [lead_in]
      }
      :heading => {
        above_heading = above_headings else above_text
        context = @write_whole("<h2>#</h2>", above_heading)
        above_headings = above_heading
        lead_in = Set()
        above = [context]
      }
    }

    // A new introduction or a heading ends the run.
    if interlude is some(:introduction | :heading) { numberings.clear() }
  }
}

test "however typed clauses nest, each is shown with exactly what it needs" (
  clauses: Clauses,
  sizes: List<Sentences>,
  allowance: Length,
) {
  var draft = Draft { sizes }
  draft.write_clauses(clauses.map(clause => (clause, none)))
  draft.check(allowance)
}

type MixedClauses = List<(Clause, Interlude?)> where it.size <= 16

test "typed clauses among notes, lists, tables and boxes are shown with exactly what they need" (
  clauses: MixedClauses,
  sizes: List<Sentences>,
  allowance: Length,
) {
  var draft = Draft { sizes }
  draft.write_clauses(clauses)
  draft.check(allowance)
}

test "an item of a list that's typed inside a paragraph is shown with its introduction" {
  body = each(
    "<p>You cannot apply if: 1. You are under 18. 2. You have a visa.",
    "<p>You cannot apply if: • You are under 18. • You have a visa.",
    "<pre>You cannot apply if\n- You are under 18.\n- You have a visa.</pre>",
  )
  expect search(body, "visa").starts_with("You cannot apply if")
}

// The ways to lay out a typed list. The # is its text, and `gap` comes before each item.
table Layout  | pattern: Str   | gap: Str {
  paragraphs  | "<p>#"         | "<p>"
  line_breaks | "<p>#"         | "<br>"
  run_in      | "<p>#"         | " "
  source_only | "<p>#"         | "\n  "
  pre         | "<pre>#</pre>" | "\n"
  code        | "<pre><code>#" | "\r\n  "
}

test "however a typed list is laid out, no sentence of it is shown without its introduction" (
  layout: Layout,
  numbering: Numbering,
  items: List<(Clause, Sentences)>,
  ending: u8,
) {
  var text = "You cannot apply{[":", " if—", " in these cases."][ending % 3]}", count = 0
  for (clause, size) in items.first_items(5) {
    text.add("{layout.gap}{clause.label(numbering)}")
    for _ in 0..size {
      text.add(" Line{count}.")
      count += 1
    }
  }

  for line in 0..count {
    expect search(layout.pattern.replace("#", text), "Line{line}", 1000).starts_with("You cannot")
  }
}

test "an item with a less usual label is shown with its introduction" {
  (first, second) = each(("✗ ", "✗ "), ("\u{f0b7} ", "\u{f0b7} "), ("1.", "2."), ("(1) ", "(1A) "))
  body = "<p>You cannot apply if:<p>{first}You are under 18<p>{second}You have a visa"
  expect search(body, "visa") == "You cannot apply if: … / {second}You have a <mark>visa</mark>"
}

test "an unclosed icon doesn't swallow an introduction" {
  body =
    `<div><svg><use href="#cross"><p>You cannot apply if:</p></div><ul><li>you have a visa</ul>`
  expect search(body, "visa") == "You cannot apply if: / • you have a <mark>visa</mark>"
}

test "an unclosed icon doesn't swallow an introduction in the same block" {
  body = `<p><svg><use href="#cross"/><span>You cannot apply if:</span></p>`
    + "<ul><li>you have visas</li><li>you have a visa</li></ul>"
  expect search(body, "visa") == "You cannot apply if: … / • you have a <mark>visa</mark>"
}

test "a quotation mark that never closes doesn't hide a match" {
  body = "<p>Rules from the '90s no longer apply. The visa is free.</p>"
  expect search(body, "visa", 30) == "… The <mark>visa</mark> is free."
}

const decimal_rules = """
  <h2>Rules</h2><p>1. You can apply if—</p><p>1.1 You live here</p><p>2. You cannot apply if—</p>
  <p>2.1 You are under 18</p><p>2.2 You have a visa</p><p>3. The fee is £50.</p>
  """

test "a decimal subclause is shown with its clause, and the next clause without it" {
  expect search(decimal_rules, "visa")
    == "<b>Rules</b> … / 2. You cannot apply if— … / 2.2 You have a <mark>visa</mark> …"
  expect search(decimal_rules.replace("—", each("—", ":")), "fee")
    == "<b>Rules</b> … / 3. The <mark>fee</mark> is £50."
}

test "a decimal subclause is shown with the paragraph that introduces it too" {
  body = """
    <p>2 Eligibility</p><p>You cannot apply if:</p><p>2.1. You are under 18</p>
    <p>2.2. You hold—</p><p>2.2.1 A permit</p><p>2.2.2 A visa</p>
    """
  expect search(body, "visa")
    == "2 Eligibility / You cannot apply if: … / 2.2. You hold— … / 2.2.2 A <mark>visa</mark>"
}

test "text under a bold heading is shown under it" {
  body = """
    <h2>Who can apply</h2><p>Adults who live here.</p><p><b>Students</b></p><p>Ask your college.</p>
    <p><strong>Who cannot apply</strong></p><p><b>Read this with care.</b></p><p>Children.</p>
    <p>People with a visa.</p>
    """
  expect search(body, "visa")
    == "<b>Who can apply</b> … / <b>Who cannot apply</b> … / People with a <mark>visa</mark>."
}

test "a bold heading doesn't part a list from its introduction" {
  body = "<p>You cannot apply if:<ul><li>you are under 18</ul><p><b>Also</b><ul><li>you have a visa"
  expect search(body, "visa")
    == "You cannot apply if: … / <b>Also</b> / • you have a <mark>visa</mark>"
}

test "a bold heading is ranked as a heading, and gets what follows it" {
  expect search("<p><b>Visa</b><p>It is free.", "visa") == "<b><mark>Visa</mark></b> / It is free."
  expect search("<p><b>Visa</b><h2>Fees</h2><p>Your visa is free.", "visa")
    == "… <b>Fees</b> / Your <mark>visa</mark> is free."
}
