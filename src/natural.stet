// Reads a search as people type it. This builds on plain matching: that finds each word that the
// search has a use for, and this says which search words they stand for.
import ./english
import ./words { Match }

pub type Search {
  matched: List<List<Size>>,  // by a word's number, the search words that it matches
}

// `numbers` has the number of each word that was typed. Returns none if they're all filler.
pub fn Search.read(typed: Str, numbers: Map<Text, Size>) -> Search? {
  var matched = List.filled(numbers.size, List<Size>()), count = 0
  for word in words.keys(typed) {
    if english.is_filler(word) or not matched[numbers[word]].is_empty() { continue }
    matched[numbers[word]].push(count)
    count += 1
  }

  if count == 0 { none } else { Search { matched } }
}

// Returns the matches of search words, given the words that plain matching found.
pub fn Search.matches(self, found: [Match]) -> List<Match> {
  var matches = List<Match>()
  for each_found in found {
    for word in @matched[each_found.word] { matches.push(Match { ..each_found, word }) }
  }

  matches
}
