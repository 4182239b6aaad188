// Whole pages, checked from the outside for which introductions come with a match.
import ./excerpt
import ./selection { Allowance }
import ./words { Query }

// Returns an excerpt's HTML without its paragraph, and with " / " between its lines.
fn search(body: Str, typed: Str, allowance: Allowance = 240) -> Text {
  query = Query.parse(typed) else panic("the test has search words")
  output = excerpt.make("<title>Permits</title>{body}", query, allowance).into_text()
  output.trim_prefix(`<p class="excerpt">`).trim_suffix("</p>").replace("<br>\n", " / ")
}

const title = `<p class="excerpt title">Permits`

const interrupted = """
  <p>You cannot apply if:</p><ul><li>you are under 18</li></ul>
  <p>Ask a parent instead.</p><ul><li>you have a visa</li></ul>
  """

test "an item after a note is shown with its introduction, or not at all" {
  expect search(interrupted, "visa", 62)
    == "You cannot apply if: … / Ask a parent instead. / • you have a <mark>visa</mark>"
  expect search(interrupted, "visa", 61) == title
}

test "a note gets the item after it only if all that the item needs is shown" {
  expect search(interrupted, "parent") == "… Ask a <mark>parent</mark> instead. …"
  expect search(interrupted, "parent 18").ends_with("instead. / • you have a visa")
}

test "an introduction reaches past two notes" {
  body = """
    <p>You cannot apply if:</p><p>These rules changed in April.</p><p>Read them all.</p>
    <ol><li>you have a visa</li></ol>
    """
  expect search(body, "visa")
    == "You cannot apply if: … / Read them all. / • you have a <mark>visa</mark>"
}

test "an introduction doesn't reach past a heading" {
  body = """
    <p>You cannot apply if:</p><ul><li>you are under 18</li></ul>
    <h2>Documents</h2><p>Bring these.</p><ul><li>your visa</li></ul>
    """
  expect search(body, "visa") == "… <b>Documents</b> / Bring these. / • your <mark>visa</mark>"
}
