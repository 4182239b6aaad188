// Pages with tables, checked from the outside for what a row is shown under.
import ./helpers { search }

// Puts a heading in a table of its own, as old pages do to give it a background.
fn framed(heading: Str) -> Text { "<table><tr><td>{heading}</table>" }

test "a heading that's all of a row stands over the later rows" {
  body = """
    <h2>Proof</h2><table><tr><th>Type</th><th>Age</th></tr>
    <tr><td colspan="2"><h3>Accepted</h3></td></tr><tr><td>Passport</td><td>Any</td></tr>
    <tr><td colspan="2"><h3>Not accepted</h3></td></tr><tr><td>Visa</td><td>Any</td></tr></table>
    """
  expect search(body, "visa")
    == "<b>Proof</b> / Type | Age … / <b>Not accepted</b> / <mark>Visa</mark> | Any"
}

test "a row's heading stands over what follows its table" {
  heading = framed(each("<h2>Cannot</h2>", framed("<h2>Cannot</h2>")))
  expect search("{heading}<p>Children.<p>A visa", "visa") == "<b>Cannot</b> … / A <mark>visa</mark>"
  expect search("<p>2. Rules</p>{heading}<p>2.1 A<p>2.2 A visa", "visa")
    == "2. Rules / <b>Cannot</b> … / 2.2 A <mark>visa</mark>"
}

test "a row's heading ends at the next of its level, even if it has a colon" {
  body = "<table><tr><td><h3>Can:</h3><tr><td>Card<tr><td><h3>Cannot:</h3><tr><td>Visa"
  expect search(body, "visa") == "… <b>Cannot:</b> / <mark>Visa</mark>"
}

test "a page whose headings each have a table isn't one long section" {
  body = "{framed("<h2>Can</h2>")}<p>Adults.</p>{framed("<h2>Cannot</h2>")}<ul><li>a visa"
  expect search(body, "visa") == "… <b>Cannot</b> / • a <mark>visa</mark>"
}

test "a list after a row's heading doesn't look past it for a colon" {
  body =
    "<h2>A</h2><p>Can if:<p>Ask.<p>Wait.</p>" + "{framed("<h3>Cannot</h3>")}<p>These.<ul><li>a visa"
  expect search(body, "visa")
    == "<b>A</b> … / Wait. / <b>Cannot</b> / These. / • a <mark>visa</mark>"
}

test "a heading that's only part of a row, or is in an item, a definition or a box, ends there" {
  before = each(
    framed("<h2>A</h2>B"),
    framed("<h2>A</h2><td>B"),
    framed("<ul><li><h2>A</h2></ul>"),
    framed("<aside><h2>A</h2></aside>"),
    "<dl><dd><h2>A</h2></dl>",
    "<aside>{framed("<h2>A</h2>")}</aside>",
    "<ul><li>{framed("<h2>A</h2>")}</ul>",
  )
  expect search("{before}<p>Visa", "visa") == "… <mark>Visa</mark>"
}
