// Generated pages, checked from the outside: each test reads only the excerpt's HTML.
import ./helpers { Reading, excerpt_of, read_back }

type Length = Int where 1 <= it <= 200
type Step = heading | subheading | paragraph | list | item | end_list

table Wording | html: Str                | visible: Str {
  plain       | "café"                   | "café"
  visa        | "a <i>Vi</i>sa"          | "a Visa"
  fee         | "fee &amp; &lt;tax&gt;"  | "fee & <tax>"
  link        | "<a href='/visa'>go</a>" | "go"
  address     | "www.example.org/visa"   | "www.example.org/visa"
}

// A line of a generated page, and the lines that it mustn't be shown without.
data Line { text: Text, needs: List<Int>, has_match: Bool }

fn generated_page(steps: [(Step, Wording)]) -> (Text, List<Line>) {
  var source = "<title>Title</title>", lines = List<Line>()
  var headings = List<Int>(), introductions = List<Int>(), heading: Int? = none
  for (step, wording) in steps {
    at = lines.size
    if step is :heading | :subheading | :paragraph {
      source.add("</ul>".repeat(introductions.size))
      introductions.clear()
    }

    if step == :end_list {
      if introductions.size > 1 and introductions.pop() is not none { source.add("</ul>") }
      continue
    }

    if step is :list | :item and at == 0 { continue }
    if step == :list or (step == :item and introductions.is_empty()) {
      // After a sublist has ended, the latest line isn't the item that a new one would be in.
      if source.ends_with("</ul>") { continue }
      source.add("<ul>")
      introductions.push(at - 1)
    }

    if step == :heading { headings.clear() }
    if step == :subheading {
      headings = if heading is some(above) { [above] } else { [] }
    }

    needs = headings + introductions
    if step == :heading { heading = at }
    if step is :heading | :subheading { headings.push(at) }

    words = "Line{at} {wording.html}"
    source.add(match step {
      :heading => "<h2>{words}</h2>"
      :subheading => "<h3>{words}</h3>"
      :paragraph => "<p>{words}</p>"
      else => "<li>{words}"
    })

    lines.push(Line {
      text: "Line{at} {wording.visible}",
      needs,
      has_match: wording is :visa | :fee,
    })
  }

  (source, lines)
}

test "an excerpt keeps introductions, shows each gap and marks only real matches" (
  steps: List<(Step, Wording)>,
  allowance: Length,
) {
  (source, lines) = generated_page(steps)
  output = excerpt_of(source, "visa fee", allowance)
  Reading { visible, marks } = read_back(output)
  expect visible.char_count() <= allowance

  if output.contains("excerpt title") {
    expect visible == if allowance >= 5 { "Title" } else { "…" }
    expect lines.any(line => line.has_match)
      == excerpt_of(source, "visa fee", 1_000_000).contains("<mark>")
    return
  }

  var expected = List<Text>(), expected_marks = List<Text>()
  for line in lines {
    if visible.contains(line.text) {
      expect line.needs.all(needed => visible.contains(lines[needed].text))
      expected.push(line.text)
      if line.has_match {
        expected_marks.push(if line.text.contains("fee") { "fee" } else { "Visa" })
      }
    } else if expected.last() != "…" {
      expected.push("…")
    }
  }

  shown_words = visible.words().filter(word => word is not "•" | "◦" | "▪")
  expect shown_words.join(" ") == expected.join(" ")
  expect marks == expected_marks and not marks.is_empty()
}

const fragments: List<Text> = [
  "<ul>",
  "</ul>",
  "<li>",
  "</li>",
  "<p>",
  "</p>",
  "<h1>",
  "</h1>",
  "<h2>",
  "<br>",
  "<table>",
  "</table>",
  "<tr>",
  "<td>",
  "<th>",
  "<dl>",
  "<dt>",
  "<dd>",
  "<main>",
  "</main>",
  "<details>",
  "<summary>",
  "<title>",
  "</title>",
  "<sup>",
  "<svg>",
  "</svg>",
  "<a href='",
  "'>",
  "<",
  "&lt;script&gt;",
  "visa",
  " visa ",
  "Visa. ",
  "if:",
  "• ",
  "1. ",
  "<p>(h) x",
  "<p>i. ",
  " ",
  "\n",
  "é",
  "\u{301}",
  "\u{200b}",
  "…",
  "。",
  "|",
  "\u{0}",
]

test "any jumble of markup gives a safe excerpt that fits" (
  choices: List<u8>,
  noise: Text,
  allowance: Length,
) {
  source = choices.map(choice => fragments[Int(choice) % fragments.size]).join("") + noise
  Reading { visible, marks } = read_back(excerpt_of(source, "visa", allowance))
  expect visible.char_count() <= allowance
  expect marks.all(mark => mark.lower_ascii().starts_with("visa"))
}
