// Pages with a paragraph for each line, as those made from PDFs have.
import ./helpers { search }

test "text that carries on from an item is shown with it, and the next item without that text" {
  body = """
    <p>You can apply if:</p><p>(a) you have lived here for</p><p>ten years</p>
    <p>(b) you have never been refused</p><p>a visa</p>
    """
  expect search(body, "visa")
    == "You can apply if: … / (b) you have never been refused / a <mark>visa</mark>"
}

test "text carries on from the last line of a marked-up list" {
  expect search("<p>If:<ul><li>a<li>b<ul><li>c<li>never</ul></ul><p>a visa", "visa")
    == "If: … / • b … / ◦ never / a <mark>visa</mark>"
  expect search("<ul><li><p>A<p>B<p>Never</ul><p>a visa", "visa")
    == "• A … / Never / a <mark>visa</mark>"
  expect search("<dl><dd>(1) A<p>more<p>(2) A visa", "visa") == "(1) A … / (2) A <mark>visa</mark>"
}

test "and, or, but and unless pass over an item, but not over text that carries on from it" {
  word = each("and", "or,", "but", "unless", "and/or")
  expect search("<p>If:<p>- A<p>{word} a visa", "visa") == "If: … / {word} a <mark>visa</mark>"
  expect search("<p>If:<p>- A<p>order<p>{word} a visa", "visa")
    == "If: / - A / order / {word} a <mark>visa</mark>"
}

test "text doesn't carry on from a row, a definition or an item in a box" {
  before = each("<table><tr><td>A</table>", "<dl><dd>A</dl>", "<aside><p>- A</aside>")
  expect search("<p>If</p>{before}<p>a visa", "visa") == "If … / a <mark>visa</mark>"
}

test "text that carries on still introduces a new list, or the items after its colon" {
  (text, item) = each(("not if", "<p>(a)"), ("not if", "<ul><li>"), ("not if:", "<p>(b)"))
  expect search("<p>(a) A<p>{text}</p>{item} a visa", "visa").contains(text)
}

test "an item's colon still reaches the next item" {
  expect search("<p>- Not if:<p>more<p>- A visa", "visa") == "- Not if: … / - A <mark>visa</mark>"
}
