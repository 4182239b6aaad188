// Writes each element as name(contents).
fn tree(source: Str) -> Text {
  var written = ""
  walk(source, event => match event {
    :open(tag) => written.add("{tag.name}(")
    :close => written.add(")")
    :text(text, _) => written.add(text)
  })

  written
}

test "end tags that were left out are supplied" {
  expect tree("<p>a<p>b<ul><li>c<li>d<ol><li>e</ol><li>f</ul>g")
    == "p(a)p(b)ul(li(c)li(dol(li(e)))li(f))g"
  expect tree("<dl><dt>a<dd>b<dt>c") == "dl(dt(a)dd(b)dt(c))"
  expect tree("<table><caption>a<thead><tr><th>b<tbody><tr><td>c<td>d<tr><td>e")
    == "table(caption(a)thead(tr(th(b)))tbody(tr(td(c)td(d))tr(td(e))))"
  expect tree("<h2>a</h3>b<h2>c<h3>d") == "h2(a)bh2(c)h3(d)"
}

test "a stray end tag doesn't end a list" {
  expect tree("<b><ul><li>a</b></div><li>b</ul>") == "b(ul(li(a)li(b)))"
  expect tree("<li><ul><li>a</li></li><li>b") == "li(ul(li(a)li(b)))"
  expect tree("<body><ul><li>a</body><li>b") == "ul(li(a)li(b))"
  expect tree("<ul><li>a</body><li>b") == "ul(li(a)li(b))"
}

test "an inline element ends after the blocks in it have" {
  expect tree("<del><p>a</p></del>b") == "del(p(a))b"
}

test "empty elements close at once, and comments are dropped" {
  expect tree("a<br>b<svg/>c<!-- d --></p>") == "abr()bsvg()cp()"
}
