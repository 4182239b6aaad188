import ./helpers { search }

test "tags, attributes and comments aren't text" {
  source =
    `<p title="visa">An <a href="/visa?a>b">app<b>lic</b>ation</a><img alt=visa><!-- visa -->`
  expect read(source).parts == [:text("An application")]
}

test "what a visitor can't see isn't text" {
  unseen = each(
    "<script>if (a < b) visa()</script>",
    "<style>.visa \{}</style>",
    "<template><p>visa</p></template>",
    "<noscript><div>visa</div></noscript>",
    "<span hidden><b>visa</b></span>",
    "<span style='display: none'>visa</span>",
    "<svg><title>visa</title></svg>",
    "<del>visa</del>",
  )
  expect read("<p>One {unseen} two") == Document { title: "", parts: [:text("One two")] }
}

test "struck text ends at its end tag, even inside a later block" {
  expect read("<s><p>Old</s> Not if:</p><p>A visa").parts == [:text("Not if:"), :text("A visa")]
}

test "a strike goes on past the end of a paragraph, but not of a cell" {
  expect read("<p>A <s>b</p><p>c</s> d").parts == [:text("A"), :text("d")]
  expect read("<tr><td>A <s>b<td>c").parts == [:open(:row), :text("A | c"), :close]
}

test "wherever a strike ends, what's after it reads as if the struck text weren't there" {
  name = each("s", "strike")
  starts = ["", "<p>", "<div>", "<ul><li>", "<h2>", "<b>", "<aside>", "<div hidden>"]
  (before, inside) = (each(starts), "{each(starts)}{each(starts)}")
  after = "A</b></h2></p></div><li>B</ul></div></div></aside>C"
  expect read("{before}<{name}>{inside}Old</{name}>{after}") == read("{before}{inside}{after}")
}

test "references are decoded, and white space is collapsed" {
  expect read("<p> A&nbsp;&amp;\n\tB\u{1b}c<br>&lt;d&gt; </p><p>&nbsp;&#x200b;</p>").parts
    == [:text("A & B c <d>")]
}

test "a footnote's number stays raised" {
  expect read("£50<sup><a href=#n>1</a></sup> by the 2<sup>nd</sup>").parts
    == [:text("£50¹ by the 2nd")]
}

test "headings and lists keep their structure" {
  expect read("<h2>Who <div>can</div></h2>If:<ul><li><p>a<p>b</ul>").parts == [
    :heading(2, "Who can"),
    :text("If:"),
    :open(:list),
    :open(:item),
    :text("a"),
    :text("b"),
    :close,
    :close,
  ]
}

test "the title is the first title element, or else the main heading" {
  expect read("<title> A &amp; B </title><title>C</title><h1>D</h1>").title == "A & B"
  expect read("<title></title><h2>C</h2><h1>D</h1>").title == "D"
  expect read("<fieldset><legend><h1>A</h1></legend>B").title == "A"
}

test "a site's menus, banners and footers are left out" {
  expect read("<nav><p>A</nav><dialog>B</dialog>C").parts == [:text("C")]
  expect read("<h1>A</h1>B<main><h1>C</h1></main><footer>D").parts == [:heading(1, "C")]
  expect read("<h1>A</h1>B<main hidden>C</main><main>D").parts == [:heading(1, "A"), :text("D")]
}

test "an element that stands apart keeps words apart" {
  expect read("Not<span style='display: block'>able</span>to").parts == [:text("Not able to")]
  expect read("<button>Yes</button><button>No</button>").parts == [:text("Yes No")]
}

test "a list in a heading or a cell has ordinary blocks" {
  list: List<Part> = [:open(:list), :open(:item), :text("a"), :text("b"), :close, :close]
  expect read("{each("<h2>", "<td>")}<ul><li><p>a<p>b").parts == list
}

test "ruby text isn't the page's text" {
  source = """
    <p>Your <ruby>visa<rp>(</rp><rt>vee-zuh</rt><rp>)</rp></ruby> has no
    <ruby>fee<rt>fee-yuh</ruby> today.</p>
    """
  expect read(source).parts == [:text("Your visa has no fee today.")]
}

table Annotation | name: Str | content: Str {
  reading        | "rt"      | "zuh"
  bracket        | "rp"      | "("
  emphasized     | "rt"      | "<i>zuh</i> zuh"
  annotated      | "rt"      | "<ruby>zuh<rp>(<rt>z</ruby>zuh"
}

// Each piece of a word has annotations, with or without their end tags.
type Pieces = List<List<(Annotation, Bool)>>

test "however a word is annotated, the page reads as if it weren't" (pieces: Pieces) {
  var ruby = "", plain = "", is_closed = true
  for at, annotations in pieces {
    ruby.add(if is_closed { "v{at}" } else { "<rb>v{at}" })
    plain.add("v{at}")
    is_closed = true
    for (annotation, has_end) in annotations {
      ruby.add("<{annotation.name}>{annotation.content}")
      if has_end { ruby.add("</{annotation.name}>") }
      is_closed = has_end
    }
  }

  for place in ["<p>A#b", "<h1>A # b</h1>C", "<ul><li>#<li>b", "<table><tr><td>#<td>b"] {
    expect read(place.replace("#", "<ruby>{ruby}</ruby>")) == read(place.replace("#", plain))
  }
}

test "an unclosed icon doesn't swallow an introduction" {
  body =
    `<div><svg><use href="#cross"><p>You cannot apply if:</p></div><ul><li>you have a visa</ul>`
  expect search(body, "visa") == "You cannot apply if: / • you have a <mark>visa</mark>"
}

test "an unclosed icon doesn't swallow an introduction in the same block" {
  body = `<p><svg><use href="#cross"/><span>You cannot apply if:</span></p>`
    + "<ul><li>you have visas</li><li>you have a visa</li></ul>"
  expect search(body, "visa") == "You cannot apply if: … / • you have a <mark>visa</mark>"
}

// What's in a picture. A visitor doesn't read any of it as the page's text.
table Drawing | source: Str {
  shape       | "<path d='M0 0'/>"
  open_shape  | "<use href='#cross'>"
  label       | "<text>x</text>"
  title       | "<title><p>x</p></title>"
  description | "<desc><div>x</div><h2>x</h2></desc>"
  embedded    | "<foreignObject><ul><li>x</ul><table><tr><td>x</table></foreignObject>"
  empty       | "<foreignObject/>"
  icon_inside | "<foreignObject><svg><g><p>x</p></foreignObject>"
}

// The # is where a picture is, just before a block starts or its paragraph ends.
const picture_places: List<Text> = [
  "<div>#<p>A</p></div>B",
  "<p>A #<p>B",
  "<p>A #</p>B<ul><li>c",
  "<a href=x>#<div>A</div></a>B",
  "<h2>A #<div>B</div></h2>C",
  "#<h1>A</h1>#<h6>B</h6>",
  "A#<ul><li>b</ul>#<ol><li>c</ol>#<menu><li>d</menu>#<dl><dt>E<dd>f</dl>",
  "<ul>#<li><p>A#<li>B</ul>",
  "<table><tr><td>A#<table><tr><td>b</table>C</table>",
  "#<blockquote>A</blockquote>#<pre>B</pre>",
]

test "a picture hides just what's in it, even with no end tag" (
  drawings: List<Drawing>,
  is_nested: Bool,
) {
  content = drawings.map(drawing => drawing.source).join("")
  depth = if is_nested { 2 } else { 1 }
  for place in picture_places {
    for end in ["</svg>".repeat(depth), ""] {
      picture = "<svg>{content}".repeat(depth) + end
      expect read(place.replace("#", picture)) == read(place.replace("#", ""))
    }
  }
}

// From the HTML standard's rules for tags in foreign content.
const inline_picture_enders: List<Text> = [
  "b", "big", "br", "code", "em", "embed", "font color=red", "font face=a", "font size=1", "i",
  "img", "nobr", "ruby", "s", "small", "span", "strike", "strong", "sub", "sup", "tt", "u", "var",
  "/br",
]

test "an inline tag ends an unclosed picture, as in a browser" (
  drawings: List<Drawing>,
  is_nested: Bool,
) {
  content = drawings.map(drawing => drawing.source).join("")
  picture = "<svg>{content}".repeat(if is_nested { 2 } else { 1 })
  for tag in inline_picture_enders {
    rest = "<{tag}>B1</{tag.cut(' ').0}> C<ul><li>d"
    expect read("<p>A {picture}{rest}") == read("<p>A {rest}")
  }
}

test "a picture isn't ended by a tag such as <a>, nor by any in a part that holds HTML" {
  for tag in ["a href=x", "abbr", "font", "label", "mark", "tspan"] {
    expect read("<p>A <svg><{tag}>x</svg> B") == read("<p>A B")
  }

  (holder, tag) = (each("foreignObject", "title", "desc"), each(inline_picture_enders))
  inside = "<{holder}><{tag}>x</{tag.cut(' ').0}></{holder}>"
  expect read("<p>A <svg>{inside}<text>x</text></svg> B") == read("<p>A B")
}
