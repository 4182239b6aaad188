// Pages with numbered lists, checked from the outside.
import ./drafts { Container }
import ./helpers { blocks_of, lines_in, search, title }
import ./page { Block, Page }
import ./reader

// Returns all of a page's blocks, with " / " between them.
fn lines(source: Str) -> Text { blocks_of(source).map(block => block.text).join(" / ") }

test "a step keeps its number when those before it are left out" {
  body = """
    <h1>How to apply</h1><p>Do this in order:</p><ol><li>Fill in the form.</li><li>Pay online.</li>
    <li>Send your visa, then repeat step 2.</li><li>Wait for a letter.</li></ol>
    """
  expect search(body, "visa")
    == "<b>How to apply</b> / Do this in order: … / "
      + "3. Send your <mark>visa</mark>, then repeat step 2. …"
}

test "a list counts on from its start, and from an item's value" {
  body = """
    <p>Then:</p><ol start="9"><li>Sign it.</li><li>Add a photo.</li><li value="20">Pay online.</li>
    <li>Send your visa.</li></ol>
    """
  expect search(body, "photo visa")
    == "Then: … / 10. Add a <mark>photo</mark>. … / 21. Send your <mark>visa</mark>."
  expect lines("<ol start=999999><li>A<li>B<li value=000007>C<li value=0>D<li>E")
    == "999999. A / 1000000. B / 7. C / 0. D / 1. E"
}

test "a start or a value that isn't just one to six digits is ignored" {
  odd = each("", "two", "-3", "+3", " 3", "3 ", "3rd", "3.0", "1_0", "1000000", "0000003", "３")
  expect lines("<ol start='{odd}'><li>A<li value='{odd}'>B<li>C") == "1. A / 2. B / 3. C"
}

test "a number counts toward the allowance" {
  body = "<ol start=100><li>A visa"
  expect search(body, "visa", 11) == "100. A <mark>visa</mark>"
  expect search(body, "visa", 10) == title
}

test "an empty item uses up a number, and a hidden one doesn't" {
  body = """
    <p>Do this:</p><ol start="two"><li>Sign it.</li><li></li><li hidden>Post it.</li>
    <li>Send your visa.</li></ol>
    """
  expect search(body, "visa") == "Do this: … / 3. Send your <mark>visa</mark>."

  hidden = each(
    "<li hidden value=9>X</li>",
    "<li style='display: none'>X</li>",
    "<li style='visibility: hidden'>X</li>",
    "<div hidden><li>X</li></div>",
    "<template><li>X</li></template>",
    "<del><li hidden>X</li></del>",
  )
  expect lines("<ol><li>A</li>{hidden}<li>B") == "1. A / 2. B"
}

test "a struck item uses up its number" {
  struck = each(
    "<li><del>X</del></li>",
    "<s><li>X</li></s>",
    "<del><li>X<ol><li>Y</ol></li></del>",
    "<li style='text-decoration: line-through'>X<ul><li>Y</ul></li>",
  )
  expect lines("<ol><li>A</li>{struck}<li>B") == "1. A / 3. B"
}

test "each list counts by itself, and toward the depth of bullets" {
  expect lines("<ol><li>A<ol><li>B<li>C<ul><li>D</ul></ol><li>E</ol><ol><li>F")
    == "1. A / 1. B / 2. C / ▪ D / 2. E / 1. F"
  expect lines("<ol><li>A</li><ol start=5><li>B</ol><li>C</ol><li>D") == "1. A / 5. B / 2. C / • D"
  expect lines("<ol><div><li>A</div><div><li>B") == "1. A / 2. B"
}

test "a reversed list and an item with a typed label keep their bullets" {
  body = """
    <p>Count down:</p><ol reversed><li>Add a photo.</li></ol>
    <p>Then:</p><ol><li>(a) Send your visa.</li><li>Pay the fee.</li></ol>
    """
  expect search(body, "photo visa fee")
    == "Count down: / • Add a <mark>photo</mark>. / Then: / "
      + "• (a) Send your <mark>visa</mark>. / 2. Pay the <mark>fee</mark>."
}

test "a typed label is whatever would make an item of a paragraph" {
  (start, label) = (each("", "<h2>"), each("(a)", "1.", "iv)", "-", "✗"))
  expect lines("<ol><li>{start}{label} A<li>B") == "• {label} A / 2. B"
  expect lines("<ol><li>{start}{label}</h2><p>A<li>B") == "• {label} / A / 2. B"
  expect lines("<ol><li>{start}2 Fees<li>{start}✗ Not if:") == "1. 2 Fees / 2. ✗ Not if:"
}

test "a typed number isn't shown without the sentence after it" {
  body = "<p>To get a visa:</p><ol><li>1. Fill in the form.</li><li>2. Pay the fee.</li></ol>"
  expect search(body, "visa", 30) == "To get a <mark>visa</mark>: …"
}

test "a list that isn't numbered keeps its bullets, even inside one that is" {
  (name, attributes) = each(("ul", ""), ("menu", ""), ("div", "role=list"), ("ol", "reversed=no"))
  expect lines("<ol><li>A</li><{name} start=5 {attributes}><li value=7>B</li></{name}><li>C")
    == "1. A / ◦ B / 2. C"
  expect lines("<ol><div role=listitem>A</div><li>B") == "• A / 1. B"
}

test "a number goes where a bullet would, or else on a line before the step" {
  body = """
    <p>Follow these steps:</p><ol><li><h2>Pay</h2><p>Pay online.</p></li>
    <li><h2>Post</h2><p>Use a large envelope.</p><p>Send your visa to Leeds.</p></li></ol>
    """
  expect search(body, "where do I send visas", is_natural: true)
    == "Follow these steps: … / <b>2. Post</b> … / "
      + "<mark>Send</mark> your <mark>visa</mark> to Leeds."
  expect lines("<ol><li><ul><li>A</ul>B<li><aside>C</aside><li>D<br>- E")
    == "1. / ◦ A / B / 2. / C / 3. D / - E"
}

test "a number is never a match" {
  body = "<ol><li>Sign it.<li value=20>Pay 20 pounds.<li>Wait."
  is_natural = each(false, true)
  expect search(body, "1 21", is_natural: is_natural) == title
  expect search(body, "20", is_natural: is_natural) == "… 20. Pay <mark>20</mark> pounds. …"
  expect search(body, `"20 pay"`, is_natural: true) == title
}

test "a list's type gives letters or Roman numerals" {
  body = """
    <p>Bring:</p><ol type="I" start="13"><li>Your form</li><li>Your photo</li></ol>
    <p>Send:</p><ol type="A" start="26"><li>Your card</li><li>Your visa</li></ol>
    <p>First:</p><ol type="i" start="0"><li>Pay the fee</li></ol>
    """
  expect search(body, "photo visa fee")
    == "Bring: … / XIV. Your <mark>photo</mark> / Send: … / AA. Your <mark>visa</mark> / "
      + "First: / 0. Pay the <mark>fee</mark>"
  expect lines("<ol type=i start=3999><li>A<li>B<li value=4>C") == "mmmcmxcix. A / 4000. B / iv. C"
  expect lines("<ol type=a start=0><li>A<li>B<li value=999999>C") == "0. A / a. B / bdwgm. C"
}

test "a list is in digits unless its own type is a, A, i or I" {
  expect lines("<ol type='{each("", "1", "b", " a", "ii", "disc")}'><li>A") == "1. A"
  expect lines("<ol type=a><li type=i>A<ol style='list-style: lower-roman'><li>B") == "a. A / 1. B"
}

test "an item is shown under the numbers of the items above it" {
  body = """
    <p>The rules are:</p><ol><li>Apply online.</li><li>You cannot apply if:<ol type="a">
    <li>you are under 18</li><li>you hold:<ul><li>a visa</li></ul></li></ol></li>
    <li>Pay the fee.</li></ol>
    """
  expect search(body, "visa fee")
    == "The rules are: … / 2. You cannot apply if: … / b. you hold: / ▪ a <mark>visa</mark> / "
      + "3. Pay the <mark>fee</mark>."
}

test "a step that starts with a sublist has its number on a line of its own" {
  body = """
    <h1>Rules</h1><ol><li>You can apply if you are 18.</li><li><ol type="a">
    <li>You cannot apply from abroad.</li><li>You cannot apply with a visa.</li></ol></li></ol>
    """
  expect search(body, "visa")
    == "<b>Rules</b> / 1. You can apply if you are 18. / 2. … / "
      + "b. You cannot apply with a <mark>visa</mark>."
  expect search(body, "2") == title
}

test "a step that starts with a table or a box has its number once, on a line of its own" {
  start = each("<table><tr><td>(a) A</table>", "<dl><dt>(a) A</dl>", "<aside>(a) A</aside>")
  expect lines("<ol><li>{start}B<li>C") == "1. / (a) A / B / 2. C"
  expect lines("<ul><li>{start}B<li>C") == "(a) A / • B / • C"
}

test "a sublist with no text gives its step no line" {
  empty = each("<ul><li></ul>", "<table><tr><td><td></table>", "<aside hidden>X</aside>")
  expect lines("<ol><li>{empty}<li>{empty}A") == "2. A"
}

test "an introduction gets a number's line only with the text after it" {
  body = "<p>Visa steps:<ol><li><ol type=a><li><aside>Sign it.</aside><li>Pay."
  expect search(body, "visa", 28) == "<mark>Visa</mark> steps: / 1. / a. / Sign it. …"
  expect search(body, "visa", 27) == "<mark>Visa</mark> steps: …"
}

test "letters go on as in a dictionary, shortest first" {
  alphabet = "abcdefghijklmnopqrstuvwxyz".char_list()
  var number = 1, names: List<Text> = [""]
  for _ in 0..3 {
    names = names.flat_map(name => alphabet.map(letter => "{name}{letter}"))
    for name in names {
      expect written(number, :lower_letters) == name
      expect written(number, :upper_letters) == name.upper_ascii()
      number += 1
    }
  }
}

// The slow way: one stroke for each, and then a shorter sign for each run of signs.
fn tally(number: Size) -> Text {
  var signs = "I".repeat(number)
  for (long, short) in [
    ("IIIII", "V"),
    ("VV", "X"),
    ("XXXXX", "L"),
    ("LL", "C"),
    ("CCCCC", "D"),
    ("DD", "M"),
    ("DCCCC", "CM"),
    ("CCCC", "CD"),
    ("LXXXX", "XC"),
    ("XXXX", "XL"),
    ("VIIII", "IX"),
    ("IIII", "IV"),
  ] {
    signs = signs.replace(long, short)
  }

  signs
}

test "every Roman numeral is its tally" {
  for number in 1..=3999 {
    expect written(number, :upper_roman) == tally(number)
    expect written(number, :lower_roman) == tally(number).lower_ascii()
  }
}

test "a step's letter or numeral is no word, nor a sentence that could be shown alone" {
  expect search("<ol type=a><li>Pay.</ol><ol type=I><li>Wait.", "can I get a refund") == title

  (attributes, number) = each(("type=A start=27", "AA"), ("type=i start=40", "xl"))
  body = "<p>Visa steps:<ol {attributes}><li>Sign it."
  expect search(body, "visa") == "<mark>Visa</mark> steps: / {number}. Sign it."
  expect search(body, "visa", 23) == "<mark>Visa</mark> steps: …"
}

type Number = Int where 0 <= it <= 4100
type Length = Int where 1 <= it <= 120
type Content = text | heading | labeled | empty | hidden | struck

table Sort | name: Str | attributes: Str | style: Style? {
  digits   | "ol"      | ""              | :digits
  letters  | "ol"      | "type=A"        | :upper_letters
  numerals | "ol"      | "type=i"        | :lower_roman
  reversed | "ol"      | "reversed"      | none
  bulleted | "ul"      | "type=a"        | none
}

type Step = item(Content, value: Number?) | enter(Sort, start: Number?) | leave
type Steps = List<Step> where it.size <= 24

// A list that's being written, with the `value` of each item so far that isn't hidden.
data OpenList { sort: Sort, start: Number?, values: List<Number?> = [] }

// Counts back from the latest item to one with a value, or else to the start of the list.
fn OpenList.latest_number(self) -> Size {
  at = @values.find_last_where(value => value is not none) else 0
  (@values[at] else @start else 1) + @values.size - 1 - at
}

fn attribute(name: Str, number: Number?) -> Text {
  if number is some(given) { "{name}={given}" } else { "" }
}

// Returns a page, and how each of its lines should start. Each has a word, such as Line7.
fn page_of(steps: [Step]) -> (Text, List<Text>) {
  var source = "<ol>", starts = List<Text>()
  var lists: List<OpenList> = [OpenList { sort: :digits, start: none }]
  for step in steps {
    match step {
      :enter(sort, start) => {
        source.add("<{sort.name} {sort.attributes} {attribute("start", start)}>")
        lists.push(OpenList { sort, start })
      }
      :leave => if lists.size > 1 and lists.pop() is some(list) {
        source.add("</{list.sort.name}>")
      }
      :item(content, value) => {
        bullet = ["•", "◦", "▪"][min(lists.size, 3) - 1]
        edit list = lists[lists.size - 1]
        if content != :hidden { list.values.push(value) }

        word = "Line{starts.size}"
        li = "<li {attribute("value", value)}"
        source.add(match content {
          :text => "{li}>{word} first. Then more."
          :heading => "{li}><h2>{word}</h2><p>More."
          :labeled => "{li}>(b) {word}"
          :empty => "{li}>"
          :hidden => "{li} hidden>X</li>"
          :struck => "{li} style='text-decoration: line-through'>X</li>"
        })

        if content is :empty | :hidden | :struck { continue }
        starts.push(match list.sort.style {
          _ if content == :labeled => "{bullet} (b) {word}"
          some(style) => "{written(list.latest_number(), style)}. {word}"
          none => "{bullet} {word}"
        })
      }
    }
  }

  (source, starts)
}

test "an item has its number on the page in every excerpt that shows it" (
  steps: Steps,
  allowance: Length,
) {
  (source, starts) = page_of(steps)
  for sought in 0..starts.size {
    for room in [Int(allowance), 1_000_000] {
      var shown: Text = search(source, "Line{sought} Line{sought / 2}", room).trim_prefix("… ")
      for tag in ["<b>", "</b>", "<mark>", "</mark>"] { shown = shown.replace(tag, "") }
      if room == 1_000_000 { expect shown.contains(starts[sought]) }
      for line in shown.split_text(" / ") {
        word = line.words().first_where(word => word.starts_with("Line")) else continue
        at = word.trim_prefix("Line").to_int() else panic("each such word has a number")
        expect line.starts_with(starts[at])
      }
    }
  }
}

const fragments: List<Text> = [
  "<#>", "<#><li>", "</#>", "<li>", "<li>", "</li>", "<p>", "<h2>", "<br>", "<b>", "<aside>",
  "<table><tr><td>", "</table>", "Not if:", "A visa. ", "(See this. ", "Now) ", "or ", "2 Fees",
  "2.1 A", "3. B", "(a) C", "- D",
]

// Returns a page's sentences without their bullets or numbers, each with its own introductions and
// with all that it needs. The numbers' own lines are left out.
fn unmarked(blocks: [Block]) -> List<(Text, Bool, List<Size>, Set<Size>)> {
  var kept = List<(Text, Bool, List<Size>, Set<Size>)>()
  var places = List<Size?>(), needs = List<Set<Size>>()
  for sentence in Page.new("", blocks).sentences {
    own = sentence.introductions.filter_map(earlier => places[earlier])
    var all = Set.of(own)
    for earlier in sentence.introductions { all.add_all(needs[earlier]) }
    needs.push(all)

    text = sentence.after_marker()
    places.push(if text.is_empty() { none } else { kept.size })
    if not text.is_empty() { kept.push((text, sentence.is_heading, own, all)) }
  }

  kept
}

test "in any jumble, numbers add only their own lines to the sentences and introductions" (
  choices: List<u8>,
) {
  source = "<#><li>" + choices.map(choice => fragments[Int(choice) % fragments.size]).join("")
  bulleted = source.replace("#", "ul")
  expect not reader.read(bulleted).parts.any(part => part is :number(_) | :marker_line(_))
  for start in ["ol", "ol type=A start=26", "ol type=I start=39"] {
    numbered = blocks_of(source.replace("<#", "<{start}").replace("#", "ol"))

    // After a number's own line, a step's text has no marker, so a bracket can open its sentence.
    var expected = blocks_of(bulleted)
    for at, block in numbered.filter(block => block.marker_size < block.text.size) {
      if expected[at].text[expected[at].marker_size..] == block.text {
        expected[at] = Block { ..expected[at], text: block.text, marker_size: 0 }
      }
    }

    expect unmarked(numbered) == unmarked(expected)
  }
}

table Writing | pattern: Str {
  paragraph   | "<p># </p>"
  colon       | "<p>#:</p>"
  carried_on  | "<p>a # </p>"
  heading     | "<h2># </h2>"
  frame       | "<table><tr><td><h2># </h2></table>"
  clauses     | "<p>5 # <br>5.1 # </p>"
}

type Move = write(Writing) | enter(Container) | next_step | leave
type Moves = List<Move> where it.size <= 16

// Each step has a number of its own, from 100 on.
test "nothing in a step is shown without its number, nor a number without some of its step" (
  moves: Moves,
  allowance: Length,
) {
  var source = "<p>Line0:<ol><li value=100>", count = 100
  var open: List<(Container, Int?)> = [(:step, 100)]

  // For each line, the numbers of the steps that it's in.
  var steps_of: List<List<Int>> = [[]]
  for move in moves {
    if move is :write(writing) {
      source.add(writing.pattern.replace("#", "Line{steps_of.size}"))
      steps_of.push(open.filter_map(((_, number)) => number))
    } else if move is :enter(container) {
      count += 1
      source.add(container.start.replace("<li>", "<li value={count}>"))
      open.push((container, if container == :step { count } else { none }))
    } else if move == :next_step and edit open.last() is some((:step, number)) {
      count += 1
      source.add("</li><li value={count}>")
      number = count
    } else if open.size > 1 and open.pop() is some((container, _)) {
      source.add(container.end)
    }
  }

  for sought in 0..steps_of.size {
    for room in [Int(allowance), 1_000_000] {
      shown = search(source, "Line{sought} Line{sought / 2}", room)
      numbers =
        shown.split_in(ascii_set(" <>:")).filter_map(word => (try word.strip_suffix(".")).to_int())
      expected = lines_in(shown).flat_map(line => steps_of[line])

      expect expected.all(number => numbers.has(number))
      expect numbers.all(number => expected.has(number))
    }
  }
}
