import ./highlights
import ./words { Query }

// With so few words, phrases often overlap, repeat and end each other.
type Word = a | b
type Words = List<Word> where 1 <= it.size <= 5

table Gap    | text: Str         | parts: Bool {
  space      | " "               | false
  comma      | ", "              | false
  hyphen     | "-"               | false
  slash      | " / "             | false
  bar        | " | "             | true
  other_word | " x "             | true
  address    | " example.org/a " | true
}

// Checks the search words and the highlights against a model that tries each phrase at each word.
fn check(quoted: [Words], line: [(Word, Gap)]) {
  var text = "", starts = List<Size>()
  for (word, gap) in line {
    starts.push(text.size)
    text.add(word.name + gap.text)
  }

  var expected = List<Match>()
  for number, phrase in Set.of(quoted).keys() {
    for last in phrase.size - 1..line.size {
      first = last + 1 - phrase.size
      is_whole = line[first..last + 1].map(each => each.0) == phrase
      if is_whole and not line[first..last].any(each => each.1.parts) {
        expected.push(Match { start: starts[first], end: starts[last] + 1, word: number })
      }
    }
  }

  typed = quoted.map(phrase => "“{phrase.map(word => word.name).join(" ")}”").join(" ")
  found = (Query.parse_natural("{typed} absent") else panic("there's a word")).matches(text)

  // The search word 0 is "absent".
  renumbered = found.map(each => Match { ..each, word: each.word - 1 })
  expect renumbered.all(each => expected.has(each))
  expect Set.of(renumbered.map(each => each.word)) == Set.of(expected.map(each => each.word))
  expect highlights.of(found) == highlights.of(expected)
}

test "phrases are found just where a model finds them" (
  quoted: List<Words>,
  line: List<(Word, Gap)>,
) {
  check(quoted, line)
}

test "phrases are found in a long run of their words" (quoted: List<Words>, line: List<Word>) {
  check(quoted, (line + quoted.flat_map(phrase => phrase) + line).map(word => (word, Gap.space)))
}
