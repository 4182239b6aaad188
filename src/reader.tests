test "tags, attributes and comments aren't text" {
  source =
    `<p title="visa">An <a href="/visa?a>b">app<b>lic</b>ation</a><img alt=visa><!-- visa -->`
  expect read(source).parts == [:text("An application")]
}

test "what a visitor can't see isn't text" {
  unseen = each(
    "<script>if (a < b) visa()</script>",
    "<style>.visa \{}</style>",
    "<template><p>visa</p></template>",
    "<noscript><div>visa</div></noscript>",
    "<span hidden><b>visa</b></span>",
    "<span style='display: none'>visa</span>",
    "<svg><title>visa</title></svg>",
    "<del>visa</del>",
  )
  expect read("<p>One {unseen} two") == Document { title: "", parts: [:text("One two")] }
}

test "references are decoded, and white space is collapsed" {
  expect read("<p> A&nbsp;&amp;\n\tB\u{1b}c<br>&lt;d&gt; </p><p>&nbsp;&#x200b;</p>").parts
    == [:text("A & B c <d>")]
}

test "a footnote's number stays raised" {
  expect read("£50<sup><a href=#n>1</a></sup> by the 2<sup>nd</sup>").parts
    == [:text("£50¹ by the 2nd")]
}

test "headings and lists keep their structure" {
  expect read("<h2>Who <div>can</div></h2>If:<ul><li><p>a<p>b</ul>").parts == [
    :heading(2, "Who can"),
    :text("If:"),
    :open(:list),
    :open(:item),
    :text("a"),
    :text("b"),
    :close,
    :close,
  ]
}

test "the title is the first title element, or else the main heading" {
  expect read("<title> A &amp; B </title><title>C</title><h1>D</h1>").title == "A & B"
  expect read("<title></title><h2>C</h2><h1>D</h1>").title == "D"
  expect read("<fieldset><legend><h1>A</h1></legend>B").title == "A"
}

test "a site's menus, banners and footers are left out" {
  expect read("<nav><p>A</nav><dialog>B</dialog>C").parts == [:text("C")]
  expect read("<h1>A</h1>B<main><h1>C</h1></main><footer>D").parts == [:heading(1, "C")]
  expect read("<h1>A</h1>B<main hidden>C</main><main>D").parts == [:heading(1, "A"), :text("D")]
}

test "an element that stands apart keeps words apart" {
  expect read("Not<span style='display: block'>able</span>to").parts == [:text("Not able to")]
  expect read("<button>Yes</button><button>No</button>").parts == [:text("Yes No")]
}

test "a list in a heading or a cell has ordinary blocks" {
  list: List<Part> = [:open(:list), :open(:item), :text("a"), :text("b"), :close, :close]
  expect read("{each("<h2>", "<td>")}<ul><li><p>a<p>b").parts == list
}
