// Says which parts of a text are highlighted, given its matches.
import ./words { Match }

// The bytes `start..end` of a text.
pub data Span { start: Size, end: Size }

spec fn Span.holds(self, found: Match) -> Bool { @start <= found.start and found.end <= @end }

// Returns the highlights in order. Matches that overlap share one, and those that only touch don't.
pub fn of(matches: [Match]) -> List<Span> {
  // No match is highlighted in part, or split between two highlights.
  claim every found in matches {
    any span in result { span.holds(found) }
  }

  // A highlight starts where a match does and ends where one does, and the next starts no earlier.
  claim every span in result {
    (any found in matches { found.start == span.start })
      and any found in matches { found.end == span.end }
  }

  claim every at in 1..result.size { result[at - 1].end <= result[at].start }

  var spans = List<Span>()
  sorted = matches.sorted_by(each => each.start)
  for at, found in sorted {
    invariant every span in spans {
      every later in at..sorted.size { span.start <= sorted[later].start }
    }

    if edit spans.last() is some(span) and found.start < span.end {
      span.end = max(span.end, found.end)
    } else {
      spans.push(Span { start: found.start, end: found.end })
    }
  }

  spans
}
