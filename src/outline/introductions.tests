// Whole pages, checked from the outside for which introductions come with a match.
import ../drafts { Draft, Row, Sentences, Wording }
import ../helpers { search, title, trail }

test "a list is introduced by whatever is just before it" {
  expect trail("<h2>A</h2><p>B<p>C<ul><li>d<li>e") == "A > C > • e"
  expect trail("<p>A<h2>B</h2><ol><li>c") == "B > 1. c"
  expect trail("<div>A</div><p>&nbsp;</p><div><ul><li>b") == "A > • b"
  expect trail("<p>A<ul><li>b</ul><ul><li>c") == "A > • c"
  expect trail("<p>A<ul><p>B</p><li>c") == "A > B > • c"
  expect trail("<p>A</p><li>b<li>c") == "A > • c"
  expect trail("<ul><li>a<li>b") == "• b"
}

test "a list after a note also needs the nearest paragraph with a colon" {
  expect trail("<p>A:<ol><li>b</ol><p>C<ol start=2><li>d") == "A: > C > 2. d"
  expect trail("<p>A:<ul><li>b</ul><p>C:<ul><li>d</ul><p>E<ul><li>f") == "C: > E > • f"
  expect trail("<p>A:<ul><li>b</ul><p>Or:<ul><li>d</ul><p>E<ul><li>f") == "A: > Or: > E > • f"
  expect trail("<p>A:<p>1. B<p>C<p>2. D") == "A: > C > 2. D"
  expect trail("<ul><p>A:</p><li>b</li><p>C</p><li>d") == "A: > C > • d"
}

test "the search for a colon stays out of other lists, tables and boxes" {
  earlier = each(
    "<ul><li>A:<li>b</ul>",
    "<p>- A:<p>- b",
    "<table><tr><td>A:<tr><td>b</table>",
    "<aside><p>A:<p>B</aside>",
  )
  expect trail("{earlier}<p>C<ul><li>d") == "C > • d"
  expect trail("<p>A:<ul><li>b</ul><aside><p>C<ul><li>d") == "C > • d"
  expect trail("<p>A:<ul><li>b</ul><p>C{each("<table><tr><td>", "<dl><dt>")}D") == "C > D"
}

test "a colon counts even with a footnote, a dash or an unseen character after it" {
  (after, seen) = each(("<sup>1</sup>", "¹"), ("-", "-"), ("&#x200b;", "\u{200b}"))
  expect trail("<p>Not if:{after}<ul><li>a</ul><p>B<ul><li>c") == "Not if:{seen} > B > • c"
}

test "a colon introduces what comes next" {
  expect trail("<p>Not if:<p>You have a visa.") == "Not if: > You have a visa."
  expect trail("<p>Not if:<p>Choose one<ul><li>a") == "Not if: > Choose one > • a"
  expect trail("<p>Not if:<br>You have<br>a visa.") == "Not if: > You have a visa."
  expect trail("<ul><li>Not if:<li>a<li>b") == "• Not if: > • b"
  expect trail("<h1>A</h1>Not if:<h2>B</h2><h2>C</h2>D") == "A > Not if: > C > D"
  expect trail("<h2>A</h2>See:<h2>B</h2>C") == "B > C"
  expect trail("<p>Not if:<ul><li>a</ul><p>Apply online.") == "Apply online."
}

test "text that carries on keeps what it carries on from" {
  expect trail("<p>Not if:<ul><li>a</ul><p>Or if:<ul><li>b") == "Not if: > Or if: > • b"
  expect trail("<p>Not if<p>you have a visa") == "Not if > you have a visa"
}

test "a list that starts a box is introduced by the block before the box" {
  box = each("<aside>", "<fieldset>", "<aside><fieldset>")
  expect trail("<p>Not in these cases.{box}<ul><li>a") == "Not in these cases. > • a"
  expect trail("<p>Not if:<ul><li>a</ul>{box}<ul><li>b") == "Not if: > • b"
}

test "an item after a note is shown with its introduction, or not at all" {
  body = """
    <p>You cannot apply if:</p><ul><li>you are under 18</li></ul>
    <p>Ask a parent instead.</p><ul><li>you have a visa</li></ul>
    """
  expect search(body, "visa", 62)
    == "You cannot apply if: … / Ask a parent instead. / • you have a <mark>visa</mark>"
  expect search(body, "visa", 61) == title
}

test "an introduction reaches past two notes" {
  body = """
    <p>You cannot apply if:</p><p>These rules changed in April.</p><p>Read them all.</p>
    <ol><li>you have a visa</li></ol>
    """
  expect search(body, "visa")
    == "You cannot apply if: … / Read them all. / 1. you have a <mark>visa</mark>"
}

test "an introduction doesn't reach past a heading" {
  body = """
    <p>You cannot apply if:</p><ul><li>you are under 18</li></ul>
    <h2>Documents</h2><p>Bring these.</p><ul><li>your visa</li></ul>
    """
  expect search(body, "visa") == "… <b>Documents</b> / Bring these. / • your <mark>visa</mark>"
}

type Length = Int where 1 <= it <= 120

// An `introduction` ends in a colon, and a `continuation` starts with "and".
type Step =
  | introduction
  | note
  | continuation
  | heading
  | list(Markup)
  | headed_table(caption: Wording?, rows: TableRows)
  | glossary(Entries)
  | enter_item
  | enter_box
  | leave

table Markup  | start: Str | item: Str    | end: Str   | looks_past_notes: Bool {
  bulleted    | "<ul>"     | "<li>#"      | "</ul>"    | true
  numbered    | "<ol>"     | "<li>#"      | "</ol>"    | true
  typed       | ""         | "<p>- #</p>" | ""         | true
  rows        | "<table>"  | "<tr><td>#"  | "</table>" | false
  definitions | "<dl>"     | "<dd>#"      | "</dl>"    | false
}

type TableRows = List<Row> where it.size <= 4
type Entry = term(Wording) | definition
type Entries = List<Entry> where it.size <= 5

// A definition needs all of the latest run of terms.
fn Draft.write_glossary(edit self, entries: [Entry], base: Set<Int>) {
  @source.add("<dl>")
  var terms = copy base
  for at, entry in entries + [Entry.definition] {
    if entry is :term(wording) {
      is_first = entries.get(at - 1) is not some(:term(_))
      terms = @write("<dt>{wording.pattern}", if is_first { base } else { terms })
    } else {
      _ = @write_whole("<dd>#", terms)
    }
  }

  @source.add("</dl>")
}

type Steps = List<Step> where it.size <= 24

// The steps so far in the page, an item or a box, each with what its last line needs.
type Written = List<(Step, Set<Int>)>

fn is_text(step: Step) -> Bool { step is :introduction | :note | :continuation | :heading }

// What the items of a list need, worked out by reading backward from it. It needs `opening` if it
// has no text before it.
fn list_needs(written: Written, opening: Set<Int>, markup: Markup) -> Set<Int> {
  before = written.last_where(((step, _)) => {
    is_text(step) or (step == :list(:typed) and markup != :typed)
  }) else return opening

  farther = written.last_where(((step, _)) => step is :introduction | :heading)
  is_after_note = before.0 is :note | :continuation
  if markup.looks_past_notes and is_after_note and farther is some((:introduction, needs)) {
    return before.1.union(needs)
  }

  before.1
}

// Writes the steps up to a `leave`, all of which stand under `base`. In a box, `opening` is the
// block before it.
fn Draft.write_steps(edit self, edit steps: List<Step>, base: Set<Int>, opening: Set<Int>) {
  var written: Written = []
  while steps.pop() is some(step) {
    heading = written.find_last_where(((earlier, _)) => earlier == :heading)
    context = if heading is some(at) { written[at].1 } else { base }
    text_before = written.last_where(((earlier, _)) => is_text(earlier))?.1 else opening
    before = written.last_where(((earlier, _)) => earlier != :enter_box)
    above = if before is some((:introduction, needs)) { needs } else { context }

    match step {
      :introduction => _ = @write("<p>#:</p>", above)
      :note => _ = @write("<p>#</p>", above)
      :continuation => _ = @write("<p>and #</p>", text_before)
      :heading => {
        above_sibling = context.filter(line => line != context.keys().max())
        _ = @write_whole("<h2>#</h2>", if heading is none { above } else { above_sibling })
      }
      :list(markup) => {
        @source.add(markup.start)
        for _ in 0..2 {
          _ = @write_whole(markup.item, list_needs(written, opening, markup))
        }

        @source.add(markup.end)
      }
      :headed_table(caption, rows) =>
        @write_table(caption, rows, list_needs(written, opening, :rows))
      :glossary(entries) => @write_glossary(entries, list_needs(written, opening, :definitions))
      :enter_item => {
        item = @write_whole("<ul><li><p>#</p>", list_needs(written, opening, :bulleted))
        @write_steps(edit steps, item, item)
        @source.add("</li></ul>")
      }
      :enter_box => {
        @source.add("<aside>")
        @write_steps(edit steps, above, list_needs(written, opening, :rows))
        @source.add("</aside>")
      }
      // A colon at the very end would introduce what's outside, which an example covers.
      :leave => if before is some((:introduction, _)) { continue } else { return }
    }

    written.push((step, @needs.last() else base))
  }
}

test "wherever notes fall, each line is shown with exactly what it needs" (
  steps: Steps,
  sizes: List<Sentences>,
  allowance: Length,
) {
  var draft = Draft { sizes }, left = steps.reversed()
  while not left.is_empty() {
    heading = draft.write_whole("<h1>#</h1>", Set())
    draft.write_steps(edit left, heading, heading)
  }

  draft.check(allowance)
}
