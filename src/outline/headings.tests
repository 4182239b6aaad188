import ../helpers { trail }

test "a paragraph stands under the headings above it" {
  expect trail("<h1>A</h1><h2>B</h2><h3>C</h3><p>D<p>E") == "A > B > C > E"
  expect trail("<h1>A</h1><h2>B</h2><h4>C</h4><h2>D</h2><p>E") == "A > D > E"
  expect trail("<h4>A</h4><h5>B</h5><h6>C</h6><h6>D</h6><p>E") == "A > B > D > E"
  expect trail("<div><h2>A</h2></div><h2> </h2><div>B</div>") == "A > B"
}

test "a box has its own headings, and doesn't part a list from its introduction" {
  expect trail("<h2>A</h2><details><summary>B</summary><h2>C</h2>D") == "A > B > C > D"
  expect trail("<h2>A</h2><aside><h2>B</h2>C</aside>D") == "A > D"
  expect trail("<p>Not if<aside>A note</aside><ul><li>a") == "Not if > • a"
  expect trail("<p>Not if:<details><summary>A</summary></details><details><summary>B")
    == "Not if: > B"
  expect trail("<aside>Not if:</aside><ul><li>a") == "Not if: > • a"
}

test "a heading in a summary stands over all of its box" {
  expect trail("<details><summary><h3>Not if</h3></summary><h3>A</h3>B") == "Not if > A > B"
  expect trail("<details><summary><h3>Not if</h3> (show)</summary>A") == "Not if (show) > A"
}

test "a summary or a legend with no box doesn't end the headings above it" {
  label = each("summary", "legend")
  expect trail("<h1>Not if</h1><{label}>A</{label}>B") == "Not if > A > B"
}

test "however a box's label is marked up, all of it is above all that's in the box" {
  (box, label) = each(("details", "summary"), ("fieldset", "legend"))
  names = ["span", "p", "h1", "h2", "h4"]
  (first, second, inside) = (each(names), each(names), each("p", "h2", "h3", "h4"))
  words = "<{first}>A</{first}> <{second}>B</{second}>"
  found = trail("<{box}><{label}>{words}</{label}><{inside}>C</{inside}><ul><li>d")
  expect found.replace(" > ", " ") == "A B C • d"
}
