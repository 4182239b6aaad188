// Splits text into sentences. A wrong split could part "You cannot" from what follows it, and a
// missed one only makes a passage longer, so a doubtful boundary is passed over.
import unicode
import ./labels

const abbreviations: List<Text> = [
  "approx", "co", "dept", "dr", "eg", "etc", "excl", "ie", "inc", "incl", "ltd", "max", "min", "mr",
  "mrs", "ms", "mx", "no", "para", "prof", "ref", "rev", "st", "tel", "vs",
]

// All of a text but its white space.
pub spec fn ink(text: [u8]) -> [u8] { text.filter(byte => not byte.is_space()) }

// `text` is trimmed, and has single spaces as its only whitespace.
pub fn split(text: Str) -> List<Text> {
  claim result.flat_map(sentence => ink(sentence)) == ink(text)
  claim every sentence in result { not sentence.is_empty() }
  claim result.is_empty() == text.is_empty()

  var sentences = List<Text>(), start = 0
  for (at, next) in unicode.char_indices(text) {
    invariant sentences.flat_map(sentence => ink(sentence)) == ink(text.bytes[..start])

    if ends_sentence(text[start..at], next) {
      proof ink_of_trimmed(text[start..at])
      proof ink_of_parts(text, start, at)
      sentences.push(text[start..at].trim())
      start = at
    }
  }

  if start < text.size { sentences.push(text[start..]) }
  sentences
}

// Whether `text` is a whole sentence, given the character that comes next.
fn ends_sentence(text: Str, next: Char) -> Bool {
  claim if result { not ink(text).is_empty() }

  if ["。", "！", "？"].any(stop => text.ends_with(stop)) { return unicode.is_letter(next) }

  // With no space after it, a mark may be the ? in an address.
  unspaced = text.strip_suffix(" ") else return false
  if unicode.is_lower(next) or next is '0'..='9' | '(' | '|' | '-' | '–' | '—' { return false }

  (unquoted, _) = unicode.split_suffix_where(unspaced, c => c is ')' | '"' | '\'' | '’' | '”')
  if ["!", "?", "؟", "।"].any(stop => unquoted.ends_with(stop)) { return true }
  stem = unquoted.strip_suffix(".") else return false
  match stem.cut_last(' ') {
    (before, some(last_word)) => {
      not is_abbreviation(last_word)
        and not (labels.bullets.has(before) and is_roman_label(last_word))
    }
    (_, none) =>
      not (is_abbreviation(stem) or labels.is_section_number(stem) or is_roman_label(stem))
  }
}

fn is_roman_label(word: Str) -> Bool { labels.is_roman_numeral(word.trim_prefix("(")) }

// `word` is without its last full stop, as in "Dr", "J" or "e.g".
fn is_abbreviation(word: Str) -> Bool {
  bare = word.trim_chars("(").lower_ascii()
  abbreviations.has(bare) or bare.split('.').all(part => part.size == 1 and part[0].is_letter())
}

proof fn ink_of_trimmed(text: [u8]) { claim ink(text.trim()) == ink(text) }

proof fn ink_of_parts(text: [u8], start: Int, end: Int) {
  require 0 <= start <= end <= text.size
  claim ink(text[..end]) == ink(text[..start]) + ink(text[start..end])
}
