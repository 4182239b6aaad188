// Reads a search as people type it. This builds on plain matching: that finds each word that the
// search has a use for, and this says which search words they stand for.
import ./english
import ./words { Match }

pub type Search {
  matched: Map<Size, List<Size>>,  // by a word's number, the search words that it matches
}

// `numbers` has the number of each word that was typed, and gains their other forms. Returns none,
// and adds nothing, if they're all filler.
pub fn Search.read(typed: Str, edit numbers: Map<Text, Size>) -> Search? {
  var matched = Map<Size, List<Size>>(), count = 0
  for word in words.keys(typed) {
    if english.is_filler(word) or matched.has(words.number(edit numbers, word)) { continue }
    for form in english.matching_words(word) {
      matched.get_or_insert(words.number(edit numbers, form), []).push_unique(count)
    }

    count += 1
  }

  if count == 0 { none } else { Search { matched } }
}

// Returns the matches of search words, given the words that plain matching found.
pub fn Search.matches(self, found: [Match]) -> List<Match> {
  var matches = List<Match>()
  for each_found in found {
    matched = @matched.get(each_found.word) else continue
    for word in matched { matches.push(Match { ..each_found, word }) }
  }

  matches
}
