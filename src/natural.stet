// Reads a search as people type it. This builds on plain matching: that finds each word that the
// search has a use for, and this says which search words they stand for.
import unicode
import ./english
import ./phrases
import ./words { Match }

pub type Search {
  matched: Map<Size, List<Size>>,  // by a word's number, the unquoted search words that it matches
  phrases: phrases.Finder,
  typed_count: Size,  // the words with lower numbers were typed, and the rest are only forms
}

// `numbers` has the number of each word that was typed, and gains their other forms. Returns none
// if there's nothing but filler outside quotes.
pub fn Search.read(typed: Str, edit numbers: Map<Text, Size>) -> Search? {
  typed_count = numbers.size
  var matched = Map<Size, List<Size>>(), count = 0, quoted = Set<List<Size>>()
  stretches = unicode.split_where(typed, c => c is '"' | '“' | '”')
  for marks_before, stretch in stretches {
    keys = words.keys(stretch)
    if marks_before % 2 == 1 and marks_before < stretches.size - 1 {
      if not keys.is_empty() {
        quoted.add(keys.map(word => words.number(edit numbers, word)))
      }

      continue
    }

    for word in keys {
      if english.is_filler(word) or matched.has(words.number(edit numbers, word)) { continue }
      for form in english.matching_words(word) {
        matched.get_or_insert(words.number(edit numbers, form), []).push_unique(count)
      }

      count += 1
    }
  }

  if count == 0 and quoted.is_empty() { return none }
  Search { matched, phrases: phrases.Finder.new(quoted.keys(), first_word: count), typed_count }
}

// Returns the matches of search words in a sentence, given what plain matching found in it.
pub fn Search.matches(self, text: Str, found: [Match]) -> List<Match> {
  var matches = @phrases.matches(text, found)
  for each_found in found {
    matched = @matched.get(each_found.word) else continue
    for word in matched { matches.push(Match { ..each_found, word }) }
  }

  matches
}

// Returns the numbers of the typed words, filler included, among what plain matching found.
pub fn Search.typed_words(self, found: [Match]) -> List<Size> {
  found.filter_map(each => if each.word < @typed_count { each.word } else { none })
}
