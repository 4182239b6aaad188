// Finds phrases among a text's words. It's the Aho-Corasick algorithm, with a word's number for a
// letter, so it reads each word once, however long or many the phrases are.
import unicode
import ./segments
import ./words { Match }

// A prefix is the first words of some phrase. The one at position 0 has none.
pub type Finder {
  prefixes: List<Prefix> = [Prefix { length: 0 }],
  longer: Map<(Size, Size), Size> = Map(),  // from a prefix and a word to the prefix that they make
}

data Prefix {
  length: Size,
  fallback: Size = 0,      // the longest other prefix that this one ends with
  phrase: Phrase? = none,  // the longest phrase that it ends with, which may be all of it
}

// `word` is the search word that a phrase counts as, and `prefix` is the position of all of it.
data Phrase { word: Size, prefix: Size }

// The phrases count as the search words from `first_word` on. None of them is empty.
pub fn Finder.new(phrases: [List<Size>], first_word: Size) -> Finder {
  var finder = Finder {}
  for at, phrase in phrases {
    var prefix = 0
    for before, word in phrase {
      next = finder.prefixes.size
      prefix = finder.longer.get_or_insert((prefix, word), next)
      if prefix == next { finder.prefixes.push(Prefix { length: before + 1 }) }
    }

    finder.prefixes[prefix].phrase = Phrase { word: first_word + at, prefix }
  }

  // Each fallback is worked out from those of shorter prefixes.
  for step in finder.longer.entry_list().sorted_by(each => finder.prefixes[each.value].length) {
    (shorter, word) = step.key
    if shorter == 0 { continue }
    fallback = finder.after(finder.prefixes[shorter].fallback, word)
    inherited = finder.prefixes[fallback].phrase
    edit prefix = finder.prefixes[step.value]
    prefix.fallback = fallback
    if prefix.phrase is none { prefix.phrase = inherited }
  }

  finder
}

// Returns the longest prefix that the words of `prefix` and then `word` end with.
fn Finder.after(self, prefix: Size, word: Size) -> Size {
  var at = prefix
  loop {
    if @longer.get((at, word)) is some(next) { return next }
    if at == 0 { return 0 }
    at = @prefixes[at].fallback
  }
}

// Returns where the phrases are in a sentence, given what plain matching found in it. A phrase
// that has been returned may be left out where it ends a longer one, since that adds nothing.
pub fn Finder.matches(self, text: Str, found: [Match]) -> List<Match> {
  var matches = List<Match>(), seen = Set<Size>(), prefix = 0
  if @longer.is_empty() { return matches }

  // Plain matching can also find a symbol, such as a footnote's ¹ for "1".
  whole_words = found.filter(each => segments.is_word(text[each.start..each.end]))
  for at, last in whole_words {
    if prefix != 0 and parts_words(text[whole_words[at - 1].end..last.start]) { prefix = 0 }
    prefix = @after(prefix, last.word)

    var ending = @prefixes[prefix].phrase
    while ending is some(phrase) {
      whole = @prefixes[phrase.prefix]
      start = whole_words[at + 1 - whole.length].start
      matches.push(Match { start, end: last.end, word: phrase.word })
      ending = if seen.add(phrase.word) { @prefixes[whole.fallback].phrase } else { none }
    }
  }

  matches
}

// Whether a phrase can't go on across this text. A word counts even if it's in an address.
fn parts_words(between: Str) -> Bool {
  between != " " and unicode.graphemes(between).any(each => segments.is_word(each) or each.has('|'))
}
