import ../helpers { search }

test "a list or a heading can be marked up by its role" {
  list = "<div role=list><div role=listitem>You are 18</div><div role=listitem>A visa</div></div>"
  expect search("<p>Not if:</p>{list}", "visa") == "Not if: … / • A <mark>visa</mark>"
  expect search("<h2>Can</h2><div role=heading aria-level=2>Cannot</div>A visa", "visa")
    == "… <b>Cannot</b> / A <mark>visa</mark>"
}

test "text can be struck or raised by its style" {
  expect search("A visa is <span style='text-decoration: line-through'>not</span> needed", "visa")
    == "A <mark>visa</mark> is needed"
  expect search("A visa is £50<span style='vertical-align: super'>1</span>", "visa")
    == "A <mark>visa</mark> is £50¹"
}

// Each element beside a plain one whose attributes give it the same meaning.
table Twin | name: Str | plain: Str | attributes: Str {
  list     | "ul"      | "div"      | "role=list"
  item     | "li"      | "div"      | "role=' ListItem none'"
  h1       | "h1"      | "div"      | "role=heading aria-level=1"
  h2       | "h2"      | "span"     | "role=heading"
  h6       | "h6"      | "div"      | "role=heading aria-level=9"
  grid     | "table"   | "div"      | "role=table"
  row      | "tr"      | "div"      | "role=row"
  cell     | "td"      | "span"     | "role=cell"
  column   | "th"      | "span"     | "role=columnheader"
  side     | "th"      | "div"      | "role=rowheader"
  struck   | "del"     | "span"     | "style='text-decoration: line-through'"
  raised   | "sup"     | "span"     | "style='vertical-align: super'"
  lines    | "pre"     | "div"      | "style='white-space: pre-line'"
}

// Puts each element inside the one before it.
fn nest(twins: [Twin], by_tag: Bool) -> Text {
  twin = twins.first() else return ""
  (name, attributes) = if by_tag { (twin.name, "") } else { (twin.plain, twin.attributes) }
  "<{name} {attributes}>A 1\n- b{nest(twins[1..], by_tag)}c</{name}>d"
}

// Some tags can't be nested, since one ends the other.
table ends(inner: Twin, outer: Twin) -> Bool {
  :item                             | :item                     => true
  :h1 or :h2 or :h6                 | :h1 or :h2 or :h6         => true
  :row                              | :row                      => true
  :row or :cell or :column or :side | :cell or :column or :side => true
  _                                 | _                         => false
}

test "a role or a style means what its tag does" {
  (outer, inner) = (each(Twin.all), each(Twin.all))
  if ends(inner, outer) { return }

  // HTML supplies the row that's missing between these tags, but a role has to have its own.
  if outer == :grid and inner is :cell | :column | :side { return }
  expect reader.read(nest([outer, inner], by_tag: false))
    == reader.read(nest([outer, inner], by_tag: true))
}
