// Pages with headings in their tables' rows, checked from the outside.
import ../drafts { Draft }
import ../helpers { needed_lines, search }

// Puts a heading in a table of its own, as old pages do to give it a background.
fn framed(heading: Str) -> Text { "<table><tr><td>{heading}</table>" }

test "a heading that's all of a row stands over the later rows" {
  body = """
    <h2>Proof</h2><table><tr><th>Type</th><th>Age</th></tr>
    <tr><td colspan="2"><h3>Accepted</h3></td></tr><tr><td>Passport</td><td>Any</td></tr>
    <tr><td colspan="2"><h3>Not accepted</h3></td></tr><tr><td>Visa</td><td>Any</td></tr></table>
    """
  expect search(body, "visa")
    == "<b>Proof</b> / Type | Age … / <b>Not accepted</b> / <mark>Visa</mark> | Any"
}

test "a row's heading stands over what follows its table" {
  heading = framed(each("<h2>Cannot</h2>", framed("<h2>Cannot</h2>")))
  expect search("{heading}<p>Children.<p>A visa", "visa") == "<b>Cannot</b> … / A <mark>visa</mark>"
  expect search("<p>2. Rules</p>{heading}<p>2.1 A<p>2.2 A visa", "visa")
    == "2. Rules / <b>Cannot</b> … / 2.2 A <mark>visa</mark>"
}

test "a row's heading ends at the next of its level, even if it has a colon" {
  body = "<table><tr><td><h3>Can:</h3><tr><td>Card<tr><td><h3>Cannot:</h3><tr><td>Visa"
  expect search(body, "visa") == "… <b>Cannot:</b> / <mark>Visa</mark>"
}

test "a page whose headings each have a table isn't one long section" {
  body = "{framed("<h2>Can</h2>")}<p>Adults.</p>{framed("<h2>Cannot</h2>")}<ul><li>a visa"
  expect search(body, "visa") == "… <b>Cannot</b> / • a <mark>visa</mark>"

  closed = """
    <table><tr><td><h2>Who can apply</h2></td></tr></table><p>Adults.</p>
    <table><tr><td><h2>Who cannot apply</h2></td></tr></table><ul><li>people with a visa</li></ul>
    """
  expect search(closed, "visa") == "… <b>Who cannot apply</b> / • people with a <mark>visa</mark>"
}

test "a table's headings don't part a list from its introduction" {
  body = "<p>Not if:<p>(a) A<p>See this.<p>Fees</p><table><tr><td><h3>Adults</h3><tr><td>£5</table>"
  expect search("{body}<p>(b) A visa", "visa")
    == "Not if: … / Fees / <b>Adults</b> … / (b) A <mark>visa</mark>"
}

test "a heading that's only part of a row, or is in an item, a definition or a box, ends there" {
  before = each(
    framed("<h2>A</h2>B"),
    framed("<h2>A</h2><td>B"),
    framed("<ul><li><h2>A</h2></ul>"),
    framed("<aside><h2>A</h2></aside>"),
    "<dl><dd><h2>A</h2></dl>",
    "<aside>{framed("<h2>A</h2>")}</aside>",
    "<ul><li>{framed("<h2>A</h2>")}</ul>",
  )
  expect search("{before}<p>Visa", "visa") == "… <mark>Visa</mark>"
}

test "a heading in a header row stays above the rows under a later one" {
  body = """
    <table><tr><th colspan="2"><h3>Accepted</h3></th></tr><tr><td>Passport</td><td>Any</td></tr>
    <tr><th colspan="2"><h3>Not accepted</h3></th></tr><tr><td>Visa</td><td>Any</td></tr></table>
    """
  expect search(body, "visa") == "<b>Accepted</b> … / <b>Not accepted</b> / <mark>Visa</mark> | Any"
}

type MiddleLevel = Int where 2 <= it <= 4
data Heading { level: Level, needs: Set<Int>, is_in_row: Bool }

// A generated page, with the headings that are in force at its end.
type Sections { draft: Draft = Draft {}, headings: List<Heading> = [] }

// Writes a line that needs those headings, as well as `above`.
fn Sections.write(edit self, pattern: Str, take above: Set<Int>) -> Set<Int> {
  for heading in @headings { above.add_all(heading.needs) }
  @draft.write(pattern, above)
}

fn Sections.write_heading(edit self, level: Level, place: Place?, above: Set<Int>) -> Set<Int> {
  @headings.retain(heading => heading.level < level)
  needs = @write((place?.pattern else "#").replace("#", "<h{level}>#</h{level}>"), above)
  @headings.push(Heading { level, needs, is_in_row: place is not none })
  needs
}

// The ways for a heading to be all of a row's text.
table Place   | pattern: Str {
  spanning    | "<tr><td colspan=2>#"
  first_cell  | "<tr><td><div>#</div><td>&nbsp;"
  second_cell | "<tr><td><td>#"
  header      | "<tr><th colspan=2>#"
}

type Row = cells | list | header | heading(MiddleLevel, Place)
type TableRows = List<Row> where it.size <= 6

// Each row needs what introduces its table, the caption and the header rows above it.
fn Sections.write_table(edit self, take above: Set<Int>, has_caption: Bool, rows: [Row]) {
  @draft.source.add("<table>")
  if has_caption { above = @write("<caption>#</caption>", above) }
  for row in rows {
    match row {
      :cells => _ = @write("<tr><td>#<td>x", above)
      :list => _ = @write("<tr><td><ul><li>#</ul>", above)
      :header => above = @write("<tr><th>#<th>X", above)
      :heading(level, place) => {
        needs = @write_heading(level, place, above)
        if place == :header { above = needs }
      }
    }
  }

  @draft.source.add("</table>")
}

type Step =
  | paragraph
  | list
  | box
  | heading(MiddleLevel)
  | frame(MiddleLevel)
  | rows(has_caption: Bool, TableRows)

test "every line is under just the headings in force, whether or not they're in rows" (
  steps: List<Step>,
) {
  var page = Sections {}, before = Set<Int>()
  for step in steps {
    match step {
      :paragraph => before = page.write("<p>#</p>", Set())
      :list => _ = page.write("<ul><li>#</ul>", before)
      :box => _ = page.write("<aside><h1>#</h1></aside>", Set())
      :heading(level) => before = page.write_heading(level, none, Set())
      :frame(level) => {
        // One that ends a row's heading starts afresh, as it would with no table around it.
        is_next = page.headings.any(heading => heading.is_in_row and heading.level >= level)
        page.draft.source.add("<table>")
        needs = page.write_heading(level, :spanning, if is_next { Set() } else { before })
        page.draft.source.add("</table>")
        if is_next { before = needs }
      }
      :rows(has_caption, rows) => page.write_table(before, has_caption, rows + [Row.cells])
    }
  }

  expect needed_lines(page.draft.source) == page.draft.needs.map(needs => needs.keys().sorted())
}
