import ./helpers { search }
import ./page { Block }

fn chosen_texts(blocks: [Block], typed: Str, allowance: Allowance) -> List<Text> {
  source = Page.new("", blocks)
  query = Query.parse(typed) else panic("the test has search words")
  chosen = choose(source, query, allowance) else return []
  var texts = List<Text>()
  for at, sentence in source.sentences {
    if chosen.shown[at] { texts.push(sentence.text) }
  }

  texts
}

test "covering more words beats repeating one" {
  blocks = [Block { text: "Visa visa visa. A fee. The visa fee is high. A visa fee." }]
  expect chosen_texts(blocks, "visa fee", 100) == ["The visa fee is high."]
  expect chosen_texts(blocks, "visa fee", 20) == ["A visa fee."]
}

test "further passages cover the remaining words" {
  blocks = [Block { text: "A fee. Other things. A visa. Another visa." }]
  expect chosen_texts(blocks, "visa fee", 100) == ["A fee.", "A visa."]
}

test "a passage is charged for its introduction, but only once" {
  blocks = [
    Block { text: "You cannot apply if:" },
    Block { text: "you have a visa", kind: :item, introductions: [0] },
    Block { text: "you owe a fee", kind: :item, introductions: [0] },
    Block { text: "More", kind: :heading },
    Block { text: "Ask about a visa.", introductions: [3] },
  ]
  expect chosen_texts(blocks, "visa", 100) == ["More", "Ask about a visa."]
  expect chosen_texts(blocks, "visa fee", 100)
    == ["You cannot apply if:", "you owe a fee", "More", "Ask about a visa."]

  // Here the second item is chosen first, which pays for the introduction.
  expect chosen_texts(blocks, "visa owe fee", 100)
    == ["You cannot apply if:", "you have a visa", "you owe a fee"]
  expect chosen_texts(blocks, "fee", 30).is_empty()
}

test "a heading that two introductions share is paid for once" {
  blocks = [
    Block { text: "Rules", kind: :heading },
    Block { text: "Not if:", introductions: [0] },
    Block { text: "Note", introductions: [0] },
    Block { text: "a visa", kind: :item, introductions: [1, 2] },
  ]
  expect chosen_texts(blocks, "visa", 25) == ["Rules", "Not if:", "Note", "a visa"]
  expect chosen_texts(blocks, "visa", 24).is_empty()
}

test "a heading that matches is shown with what follows it, if that fits" {
  blocks = [
    Block { text: "Fees", kind: :heading },
    Block { text: "It costs £5. Pay online.", introductions: [0] },
  ]
  expect chosen_texts(blocks, "fees", 100) == ["Fees", "It costs £5."]
  expect chosen_texts(blocks, "fees", 10) == ["Fees"]
}

test "a bold heading is ranked as a heading, and gets what follows it" {
  expect search("<p><b>Visa</b><p>It is free.", "visa") == "<b><mark>Visa</mark></b> / It is free."
  expect search("<p><b>Visa</b><h2>Fees</h2><p>Your visa is free.", "visa")
    == "… <b>Fees</b> / Your <mark>visa</mark> is free."
}

test "a note gets the item after it only if all that the item needs is shown" {
  body = """
    <p>You cannot apply if:</p><ul><li>you are under 18</li></ul>
    <p>Ask a parent instead.</p><ul><li>you have a visa</li></ul>
    """
  expect search(body, "parent") == "… Ask a <mark>parent</mark> instead. …"
  expect search(body, "parent 18").ends_with("instead. / • you have a visa")
}

// The model works out each passage's excerpt in full, where the code keeps running totals.
type Word = visa | fee | photograph | x | who | can
type Small = Int where 0 <= it < 8
type Length = Int where 1 <= it <= 120
type Sentences = List<(Word, Word)> where 1 <= it.size <= 3
data Drawn { sentences: Sentences, kind: page.Kind, introduced_by: [Small; 3] }
data Line { words: (Word, Word), is_heading: Bool, introductions: List<Size> }

fn Line.text(self) -> Text { "{@words.0.name.upper_ascii()} {@words.1.name}!" }

// Returns the blocks for the code, and their sentences for the model.
fn model_page(drawn: [Drawn]) -> (List<Block>, List<Line>) {
  var blocks = List<Block>(), lines = List<Line>(), ends = List<Size>()
  for at, block in drawn {
    introductions =
      block.introduced_by.filter(earlier => earlier < at).map(earlier => Size(earlier))
    is_heading = block.kind == :heading
    is_whole = block.kind == :item
      or drawn[at + 1..].any(later => later.introduced_by.any(earlier => earlier == at))
    start = lines.size
    for words in block.sentences.first_items(if is_heading { 1 } else { 3 }) {
      needs: List<Size> = if is_whole and lines.size > start {
        [lines.size - 1]
      } else {
        introductions.map(earlier => ends[earlier])
      }

      lines.push(Line { words, is_heading, introductions: needs })
    }

    ends.push(lines.size - 1)
    text = lines[start..].map(line => line.text()).join(" ")
    blocks.push(Block { text, kind: block.kind, introductions })
  }

  (blocks, lines)
}

fn model_passage(lines: [Line], at: Int) -> Set<Int> {
  var passage = Set.of([at])
  for earlier in lines[at].introductions { passage.add_all(model_passage(lines, earlier)) }
  passage
}

fn model_length(lines: [Line], shown: Set<Int>) -> Int {
  var parts = List<Text>()
  for at, line in lines {
    parts.push(if shown.has(at) { line.text() } else { "…" })
    if parts.size > 1 and parts[parts.size - 2..].all(part => part == "…") { _ = parts.pop() }
  }

  parts.join(" ").char_count()
}

fn model_has(lines: [Line], shown: Set<Int>, word: Word) -> Bool {
  shown.any(at => lines[at].words.0 == word or lines[at].words.1 == word)
}

fn model_covered(lines: [Line], shown: Set<Int>) -> Int {
  [Word.visa, Word.fee, Word.photograph].count(word => model_has(lines, shown, word))
}

// `typed` has the words that break a tie.
fn model_best(lines: [Line], shown: Set<Int>, allowance: Int, typed: [Word]) -> Set<Int>? {
  var candidates = List<((Int, Int, Bool, Int, Int, Int), Set<Int>)>()
  for at, line in lines {
    var tried = copy shown
    tried.add(at)
    own_words = model_covered(lines, tried) - model_covered(lines, shown)
    var charge = 0
    for earlier in model_passage(lines, at) {
      if not tried.has(earlier) { charge += lines[earlier].text().size }
      tried.add(earlier)
    }

    if own_words > 0 and model_length(lines, tried) <= allowance {
      as_typed = typed.count(word => model_has(lines, model_passage(lines, at), word))
      rank = (model_covered(lines, tried), own_words, not line.is_heading, as_typed, -charge, -at)
      candidates.push((rank, tried))
    }
  }

  (try candidates.max_by(candidate => candidate.0)).1
}

fn check_choice(drawn: [Drawn], allowance: Length, parsed: Query?, typed: [Word]) {
  (blocks, lines) = model_page(drawn)
  var shown = Set<Int>()
  while model_best(lines, shown, allowance, typed) is some(more) { shown = more }
  for at, line in lines {
    var tried = copy shown
    tried.add(at)
    introductions = line.introductions
    is_next =
      at > 0 and introductions.has(at - 1) and introductions.all(earlier => shown.has(earlier))
    if is_next and model_length(lines, tried) <= allowance {
      if not shown.any(other => lines[other].introductions.has(at - 1)) { shown = tried }
    }
  }

  source = Page.new("", blocks)
  expect source.sentences.size == lines.size
  query = parsed else panic("there are words")
  if choose(source, query, allowance) is some(chosen) {
    expect not shown.is_empty()
    for at, is_shown in chosen.shown { expect is_shown == shown.has(at) }
  } else {
    expect shown.is_empty()
  }
}

test "the choice is the same as a slow model's" (drawn: List<Drawn>, allowance: Length) {
  check_choice(drawn, allowance, Query.parse("visa fee photograph"), typed: [])
}

test "the choice for a natural search is the same as a slow model's" (
  drawn: List<Drawn>,
  allowance: Length,
) {
  query = Query.parse_natural(`who can visas "fee" photographed photograph who`)
  check_choice(drawn, allowance, query, typed: [:who, :can, :fee, :photograph])
}
