import ../helpers { trail }

test "a definition stands under its terms" {
  expect trail("A<dl><dt>Can:<dd>b<dt>Cannot:<dd>c<dd>d") == "A > Cannot: > d"
  expect trail("<dl><div><dt>A<dt>B<dd><ul><li>c") == "A > B > ◦ c"
  expect trail("<dl><dt>A<dd><ul><li>b</ul><dt>C<dd>D") == "C > D"
  expect trail("<dl><dt>A<dd>b<dt>Cannot<dt>C<dd>d") == "Cannot > C > d"
  expect trail("<dl><dt>Cannot</dt><ul><li>a") == "Cannot > ◦ a"
  expect trail("<dl><dt>A<dd>Not if:<dd>B<dd>C") == "A > Not if: > C"
}

test "a definition keeps a heading or a paragraph that parts it from its term" {
  expect trail("<dl><dt>A</dt><h2>Not if</h2><dd>B") == "A > Not if > B"
  expect trail("<dl><dt>A</dt><h2>Not if</h2><dt>B<dd>C") == "A > Not if > B > C"
  expect trail("<dl><dt>A</dt><p>Not if:</p><dd>B") == "A > Not if: > B"
}
