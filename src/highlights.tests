type Start = Int where 0 <= it < 24
type Length = Int where 1 <= it <= 6

test "a highlight goes on from one byte to the next just where a match does" (
  places: List<(Start, Length)>,
) {
  matches = places.map(((start, length)) => Match { start, end: start + length, word: 0 })
  var expected = List<Span>()
  for at in 0..30 {
    if matches.any(found => found.start < at < found.end) {
      expected[expected.size - 1].end = at + 1
    } else if matches.any(found => found.start == at) {
      expected.push(Span { start: at, end: at + 1 })
    }
  }

  expect of(matches) == expected
}
