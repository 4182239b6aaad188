// Pages with tables, checked from the outside for what a row is shown under.
import ../drafts { Draft }
import ../helpers { lines_in, needed_lines, search, trail }

test "a row stands under its table's introduction, caption and header" {
  expect trail("A<table><caption>B<tr><td><th>C<th>D<tr><th>E<td>f<td>g<tr><th>H<td><td><p>i</p>")
    == "A > B > | C | D > H | | i"
  expect trail("<table><thead><tr><td>A<td>B<tbody><tr><td>c<td>d") == "A | B > c | d"
  expect trail("<table><tr><th>Cannot<td><ul><li>a<li>b") == "Cannot | > ◦ b"
}

test "a row keeps a cell that spans it from above" {
  expect trail("<table><tr><th rowspan=2>Cannot<td>a<tr><td>b") == "Cannot | a > | b"
  expect trail("<table><tr><th rowspan=2>Cannot<td>a<tr><th>b") == "Cannot | a > | b"
  expect trail("<table><tbody><tr><th rowspan=0>Cannot<td>a<tbody><tr><td>b") == "b"
}

test "an empty term or header row doesn't replace the one before it" {
  expect trail("<dl><dt>Cannot<dt><dd>A") == "Cannot > A"
  expect trail("<table><tr><th>Cannot<tr><th><tr><td>A") == "Cannot > A"
}

test "a term, a caption or a header row that starts with a label still introduces" {
  label = each("-", "•", "2.", "3.2.", "(b)", "B.", "(ii)", "II.")
  pattern = each(
    "<dl><dt>#<dd>B",
    "<dl><dt>Can<dd>A<dt>#<dd>B",
    "<table><caption>#<tr><td>A<tr><td>B",
    "<table><tr><th>#<tr><td>A<tr><td>B",
  )
  expect trail(pattern.replace("#", "{label} Cannot")) == "{label} Cannot > B"
}

test "a header row's headings are plain text if it has text in several cells" {
  body = """
    <table><tr><th><h3>Refused</h3></th><th><h3>Accepted</h3></th></tr>
    <tr><td>Bill</td><td>Card</td></tr><tr><td>Visa</td><td>Passport</td></tr></table>
    """
  expect search(body, "visa") == "Refused | Accepted … / <mark>Visa</mark> | Passport"
}

test "a row is shown with all of a header row that has a list in it" {
  expect search("<table><tr><th>Accepted<br>- originals<th>Refused<tr><td>Card<td>Visa", "visa")
    == "Accepted / - originals | Refused / Card | <mark>Visa</mark>"
  expect search("<table><tr><th><ul><li>Not<li>these</ul><tr><td>Visa", "visa")
    == "◦ Not / ◦ these / <mark>Visa</mark>"
}

test "a late caption doesn't part a row from its header row" {
  expect search("<table><thead><tr><th>Refused</thead><caption>Proof<tr><td>Visa", "visa")
    == "Refused / Proof / <mark>Visa</mark>"
}

test "an <h1> that's read as plain text is still the page's title and main heading" {
  banner = "<table><tr><th>Logo<th><h1>Permits</h1></table>"
  expect reader.read("{banner}<main>A") == reader.read("<h1>Permits</h1><main>A")
}

type Span = Int where 0 <= it <= 4
type Spans = List<(Span, Span)> where it.size <= 8

test "a row is shown with every row whose cell spans it, and only then needs one" (rows: Spans) {
  var source = "<table>"
  for at, (first, second) in rows {
    source.add("<tr><th rowspan={first}>Line{at}<td rowspan='{second}'>x")
  }

  for sought in 0..rows.size {
    // A span of 0 has no end.
    spanning = List.filled_by(sought, at => Int(at)).filter(at => {
      [rows[at].0, rows[at].1].any(span => span == 0 or at + span > sought)
    })

    above = lines_in(search(source, "Line{sought}")).filter(line => line < sought)
    expect spanning.all(at => above.has(at)) and above.last() == spanning.last()
  }
}

// What can be in a header cell. Each # is a line.
table Content | pattern: Str {
  blank       | "&nbsp;"
  hidden      | "<p hidden>X</p>"
  plain       | " # "
  colon       | "<p>#:</p>"
  heading     | "<h3>#</h3>"
  broken      | "<h2>#:<br>#</h2>"
  typed       | "<p>- #</p>"
  list        | "<ul><li><h3>#</h3><li>#</ul>"
  steps       | "<ol><li><aside>#</aside></ol>"
  box         | "<aside><h3>#</h3>#</aside>"
  inner_table | "<table><tr><td><h3>#</h3><tr><td><h3>#</h3></table>"
}

type Contents = List<Content> where it.size <= 3
type Cells = List<Contents> where 1 <= it.size <= 3

// What an author leaves between the rows of a table.
table Stray | pattern: Str {
  row       | "<tr><td>#</tr>"
  caption   | "<caption>#</caption>"
  text      | "#"
  heading   | "<h2>#</h2>"
  box       | "<aside>#:</aside>"
}

// Gives each # in `pattern` a word of its own, and returns the lines.
fn Draft.write_all(edit self, pattern: Str) -> List<Int> {
  (start, rest) = pattern.cut('#')
  @source.add(start)
  (rest else return []).split('#').list().flat_map(after => @write("#{after}", Set()).keys())
}

test "a row needs all of the text of its header rows, whatever they hold" (
  rows: List<(Cells, Stray?)>,
) {
  var draft = Draft { source: "<table>" }, headers = List<Int>()
  for (cells, stray) in rows {
    draft.source.add("<tr>")
    for cell in cells {
      draft.source.add("<th>")
      for content in cell { headers.extend(draft.write_all(content.pattern)) }
    }

    _ = draft.write_all("</tr>{stray?.pattern else ""}")
  }

  _ = draft.write("<tr><td>#", Set())
  needs = needed_lines(draft.source)[draft.needs.size - 1]
  expect headers.filter(line => not needs.has(line)) == []
}

test "headings change nothing in a header row with text in several cells" (cells: Cells) {
  row = cells.map(cell => "<th>{cell.map(content => content.pattern).join("")}").join("")
  var plain = copy row
  for tag in ["<h2>", "</h2>", "<h3>", "</h3>"] { plain = plain.replace(tag, " ") }

  has_several = cells.count(cell => cell.any(content => content.pattern.has('#'))) > 1
  expect (reader.read("<tr>{row}") == reader.read("<tr>{plain}")) == (has_several or row == plain)
}
