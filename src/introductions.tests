// Whole pages, checked from the outside for which introductions come with a match.
import ./drafts { Draft, Row, Sentences, Wording }
import ./helpers { search, title }

const interrupted = """
  <p>You cannot apply if:</p><ul><li>you are under 18</li></ul>
  <p>Ask a parent instead.</p><ul><li>you have a visa</li></ul>
  """

test "an item after a note is shown with its introduction, or not at all" {
  expect search(interrupted, "visa", 62)
    == "You cannot apply if: … / Ask a parent instead. / • you have a <mark>visa</mark>"
  expect search(interrupted, "visa", 61) == title
}

test "a note gets the item after it only if all that the item needs is shown" {
  expect search(interrupted, "parent") == "… Ask a <mark>parent</mark> instead. …"
  expect search(interrupted, "parent 18").ends_with("instead. / • you have a visa")
}

test "an introduction reaches past two notes" {
  body = """
    <p>You cannot apply if:</p><p>These rules changed in April.</p><p>Read them all.</p>
    <ol><li>you have a visa</li></ol>
    """
  expect search(body, "visa")
    == "You cannot apply if: … / Read them all. / 1. you have a <mark>visa</mark>"
}

test "an introduction doesn't reach past a heading" {
  body = """
    <p>You cannot apply if:</p><ul><li>you are under 18</li></ul>
    <h2>Documents</h2><p>Bring these.</p><ul><li>your visa</li></ul>
    """
  expect search(body, "visa") == "… <b>Documents</b> / Bring these. / • your <mark>visa</mark>"
}

test "a list or a heading can be marked up by its role" {
  list = "<div role=list><div role=listitem>You are 18</div><div role=listitem>A visa</div></div>"
  expect search("<p>Not if:</p>{list}", "visa") == "Not if: … / • A <mark>visa</mark>"
  expect search("<h2>Can</h2><div role=heading aria-level=2>Cannot</div>A visa", "visa")
    == "… <b>Cannot</b> / A <mark>visa</mark>"
}

test "text can be struck or raised by its style" {
  expect search("A visa is <span style='text-decoration: line-through'>not</span> needed", "visa")
    == "A <mark>visa</mark> is needed"
  expect search("A visa is £50<span style='vertical-align: super'>1</span>", "visa")
    == "A <mark>visa</mark> is £50¹"
}

type Length = Int where 1 <= it <= 120

// An `introduction` ends in a colon, and a `continuation` starts with "and".
type Step =
  | introduction
  | note
  | continuation
  | heading
  | list(Markup)
  | headed_table(caption: Wording?, rows: Rows)
  | glossary(Entries)
  | enter_item
  | enter_box
  | leave

table Markup  | start: Str | item: Str    | end: Str   | looks_past_notes: Bool {
  bulleted    | "<ul>"     | "<li>#"      | "</ul>"    | true
  numbered    | "<ol>"     | "<li>#"      | "</ol>"    | true
  typed       | ""         | "<p>- #</p>" | ""         | true
  rows        | "<table>"  | "<tr><td>#"  | "</table>" | false
  definitions | "<dl>"     | "<dd>#"      | "</dl>"    | false
}

type Rows = List<Row> where it.size <= 4
type Entry = term(Wording) | definition
type Entries = List<Entry> where it.size <= 5

// A definition needs all of the latest run of terms.
fn Draft.write_glossary(edit self, entries: [Entry], base: Set<Int>) {
  @source.add("<dl>")
  var terms = copy base
  for at, entry in entries + [Entry.definition] {
    if entry is :term(wording) {
      is_first = entries.get(at - 1) is not some(:term(_))
      terms = @write("<dt>{wording.pattern}", if is_first { base } else { terms })
    } else {
      _ = @write_whole("<dd>#", terms)
    }
  }

  @source.add("</dl>")
}

type Steps = List<Step> where it.size <= 24

// The steps so far in the page, an item or a box, each with what its last line needs.
type Written = List<(Step, Set<Int>)>

fn is_text(step: Step) -> Bool { step is :introduction | :note | :continuation | :heading }

// What the items of a list need, worked out by reading backward from it. It needs `opening` if it
// has no text before it.
fn list_needs(written: Written, opening: Set<Int>, markup: Markup) -> Set<Int> {
  before = written.last_where(((step, _)) => {
    is_text(step) or (step == :list(:typed) and markup != :typed)
  }) else return opening

  farther = written.last_where(((step, _)) => step is :introduction | :heading)
  is_after_note = before.0 is :note | :continuation
  if markup.looks_past_notes and is_after_note and farther is some((:introduction, needs)) {
    return before.1.union(needs)
  }

  before.1
}

// Writes the steps up to a `leave`, all of which stand under `base`. In a box, `opening` is the
// block before it.
fn Draft.write_steps(edit self, edit steps: List<Step>, base: Set<Int>, opening: Set<Int>) {
  var written: Written = []
  while steps.pop() is some(step) {
    heading = written.find_last_where(((earlier, _)) => earlier == :heading)
    context = if heading is some(at) { written[at].1 } else { base }
    text_before = written.last_where(((earlier, _)) => is_text(earlier))?.1 else opening
    before = written.last_where(((earlier, _)) => earlier != :enter_box)
    above = if before is some((:introduction, needs)) { needs } else { context }

    match step {
      :introduction => _ = @write("<p>#:</p>", above)
      :note => _ = @write("<p>#</p>", above)
      :continuation => _ = @write("<p>and #</p>", text_before)
      :heading => {
        above_sibling = context.filter(line => line != context.keys().max())
        _ = @write_whole("<h2>#</h2>", if heading is none { above } else { above_sibling })
      }
      :list(markup) => {
        @source.add(markup.start)
        for _ in 0..2 {
          _ = @write_whole(markup.item, list_needs(written, opening, markup))
        }

        @source.add(markup.end)
      }
      :headed_table(caption, rows) =>
        @write_table(caption, rows, list_needs(written, opening, :rows))
      :glossary(entries) => @write_glossary(entries, list_needs(written, opening, :definitions))
      :enter_item => {
        item = @write_whole("<ul><li><p>#</p>", list_needs(written, opening, :bulleted))
        @write_steps(edit steps, item, item)
        @source.add("</li></ul>")
      }
      :enter_box => {
        @source.add("<aside>")
        @write_steps(edit steps, above, list_needs(written, opening, :rows))
        @source.add("</aside>")
      }
      // A colon at the very end would introduce what's outside, which outline.tests covers.
      :leave => if before is some((:introduction, _)) { continue } else { return }
    }

    written.push((step, @needs.last() else base))
  }
}

test "wherever notes fall, each line is shown with exactly what it needs" (
  steps: Steps,
  sizes: List<Sentences>,
  allowance: Length,
) {
  var draft = Draft { sizes }, left = steps.reversed()
  while not left.is_empty() {
    heading = draft.write_whole("<h1>#</h1>", Set())
    draft.write_steps(edit left, heading, heading)
  }

  draft.check(allowance)
}

test "an unclosed icon doesn't swallow an introduction" {
  body =
    `<div><svg><use href="#cross"><p>You cannot apply if:</p></div><ul><li>you have a visa</ul>`
  expect search(body, "visa") == "You cannot apply if: / • you have a <mark>visa</mark>"
}

test "an unclosed icon doesn't swallow an introduction in the same block" {
  body = `<p><svg><use href="#cross"/><span>You cannot apply if:</span></p>`
    + "<ul><li>you have visas</li><li>you have a visa</li></ul>"
  expect search(body, "visa") == "You cannot apply if: … / • you have a <mark>visa</mark>"
}

test "a quotation mark that never closes doesn't hide a match" {
  body = "<p>Rules from the '90s no longer apply. The visa is free.</p>"
  expect search(body, "visa", 30) == "… The <mark>visa</mark> is free."
}

test "a bold heading is ranked as a heading, and gets what follows it" {
  expect search("<p><b>Visa</b><p>It is free.", "visa") == "<b><mark>Visa</mark></b> / It is free."
  expect search("<p><b>Visa</b><h2>Fees</h2><p>Your visa is free.", "visa")
    == "… <b>Fees</b> / Your <mark>visa</mark> is free."
}
