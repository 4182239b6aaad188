import ./page { Block }

fn visa() -> Query { Query.parse("visa") else panic("there's a word") }

fn rendered(shown: [Size]) -> Text {
  source = Page.new("", [
    Block { text: "Visa <rules>", kind: :heading },
    Block { text: "One. Two. Three." },
    Block { text: "Four. Five." },
  ])
  var chosen = Selection.new(source, 100)
  for at in shown { expect chosen.show(at) }
  passages(chosen, visa()).text().trim_prefix("<p class=\"excerpt\">").trim_suffix("</p>")
}

fn rendered_title(text: Str, allowance: Allowance) -> Text {
  title(text, visa(), allowance)
    .text()
    .trim_prefix("<p class=\"excerpt title\">")
    .trim_suffix("</p>")
}

test "a heading is bold, a match is marked and text is escaped" {
  expect rendered([0]) == "<b><mark>Visa</mark> &lt;rules&gt;</b> …"
}

test "each block has a line, and each ellipsis is where its text was" {
  expect rendered([1, 3]) == "… One. … Three. …"
  expect rendered([3, 4, 5]) == "… Three.<br>\nFour. Five."
  expect rendered([1, 4]) == "… One. …<br>\nFour. …"
  expect rendered([3, 5]) == "… Three.<br>\n… Five."
}

test "a title is cut between words" {
  expect rendered_title("Café visa rules", 15) == "Café <mark>visa</mark> rules"
  expect rendered_title("Café visa rules", 14) == "Café <mark>visa</mark> …"
  expect rendered_title("Café visa rules", 10) == "Café <mark>visa</mark>…"
  expect rendered_title("Café visa rules", 9) == "Café …"
  expect rendered_title("Café visa rules", 1) == "…"
  expect rendered_title("visa@example.org", 5) == "visa…"
}
