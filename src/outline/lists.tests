import ../helpers { blocks_of, trail }

test "a sublist is introduced by its item" {
  expect trail("A<ul><li>b<ul><li>c<ul><li>d") == "A > • b > ◦ c > ▪ d"
  expect trail("A<ul><li>b</li><ul><li>c") == "A > • b > ◦ c"
  expect trail("A<ul><li>b<li><ul><li>c") == "A > • b > ◦ c"
  expect trail("A<ul><li>b<ul><li>c</ul><li>d") == "A > • d"
}

test "an item's colon is spent on its sublist, even if that's put after it" {
  sublist = each("</li><ul><li>b</ul>", "<li><ul><li>b</ul>")
  expect trail("A<ul><li>Not if:{sublist}<li>c") == "A > • c"
}

table Placing | pattern: Str {
  inside      | "<ul><li>b<li>c</ul></li>"
  after       | "</li><ul><li>b<li>c</ul>"
  empty_item  | "</li><li><ul><li>b<li>c</ul></li>"
  two_lists   | "</li><ul><li>b</ul><ol reversed><li>c</ol>"
}

test "a sublist reads the same inside its item, after it or in an empty item" (
  items: List<(Bool, Placing?)>,
) {
  var placed = "A<ul>", nested = "A<ul>"
  for (has_colon, placing) in items {
    item = if has_colon { "<li>a:" } else { "<li>a" }
    placed.add("{item}{placing?.pattern else ""}")
    nested.add("{item}{if placing is none { "" } else { Placing.inside.pattern }}")
  }

  expect blocks_of(placed) == blocks_of(nested)
}

test "all of an item stands under its start, and its headings end with it" {
  expect trail("A<ul><li><p>B<p>C<p>D") == "A > • B > D"
  expect trail("<h2>A</h2>B<ul><li><h1>C</h1>D") == "A > B > • C > D"
  expect trail("A<ul><li><h3>Not if</h3><h3>B</h3>C") == "A > • Not if > B > C"
  expect trail("<h2>A</h2>B<ul><li><h1>C</h1></ul>D") == "A > D"
}
