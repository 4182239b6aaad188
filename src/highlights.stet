// Says which parts of a text are highlighted, given its matches.
import ./words { Match }

// The bytes `start..end` of a text.
pub data Span { start: Size, end: Size }

// Returns the highlights in order. Matches that overlap share one, and those that only touch don't.
pub fn of(matches: [Match]) -> List<Span> {
  var spans = List<Span>()
  for found in matches.sorted_by(each => each.start) {
    if edit spans.last() is some(span) and found.start < span.end {
      span.end = max(span.end, found.end)
    } else {
      spans.push(Span { start: found.start, end: found.end })
    }
  }

  spans
}
