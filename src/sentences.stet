// Splits text into sentences. A wrong split could part "You cannot" from what follows it, and a
// missed one only makes a passage longer, so a doubtful boundary is passed over.
import unicode
import ./enclosures
import ./labels

const abbreviations: List<Text> = [
  "approx", "apr", "art", "aug", "ave", "cf", "ch", "co", "corp", "dec", "dept", "dr", "eg", "etc",
  "excl", "feb", "fig", "govt", "hon", "ie", "inc", "incl", "jan", "jr", "jul", "jun", "ltd", "mar",
  "max", "min", "mr", "mrs", "ms", "mt", "mx", "no", "nos", "nov", "oct", "para", "paras", "prof",
  "pt", "rd", "ref", "reg", "regs", "rev", "rs", "rt", "sch", "sec", "sep", "sept", "sr", "st",
  "tel", "vol", "vs",
]

// All of a text but its white space.
pub spec fn ink(text: [u8]) -> [u8] { text.filter(byte => not byte.is_space()) }

// `text` is trimmed, and has single spaces as its only whitespace. Its first `marker_size` bytes
// are its block's marker, which is no sentence, though "AA. " would look like one.
pub fn split(text: Str, marker_size: Size = 0) -> List<Text> {
  claim result.flat_map(sentence => ink(sentence)) == ink(text)
  claim every sentence in result { not sentence.is_empty() }
  claim result.is_empty() == text.is_empty()

  var sentences = List<Text>(), start = 0
  var ahead = enclosures.find(text).reversed(), enclosed_until = marker_size + 1
  for (at, next) in unicode.char_indices(text) {
    invariant sentences.flat_map(sentence => ink(sentence)) == ink(text.bytes[..start])

    if at >= enclosed_until and ends_sentence(text[start..at], next) {
      proof ink_of_trimmed(text[start..at])
      proof ink_of_parts(text, start, at)
      sentences.push(text[start..at].trim())
      start = at
    }

    // A sentence can't end inside a bracket or a quotation that opened part way through it.
    if ahead.last()?.start == at and ahead.pop() is some(enclosure) and at > start {
      enclosed_until = max(enclosed_until, enclosure.end)
    }
  }

  if start < text.size { sentences.push(text[start..]) }
  sentences
}

// Whether `text` is a whole sentence, given the character that comes next.
fn ends_sentence(text: Str, next: Char) -> Bool {
  claim if result { not ink(text).is_empty() }

  if ["。", "！", "？"].any(stop => text.ends_with(stop)) { return unicode.is_letter(next) }

  // With no space after it, a mark may be the ? in an address.
  unspaced = text.strip_suffix(" ") else return false
  if unicode.is_lower(next) or next is '0'..='9' | '(' | '|' | '-' | '–' | '—' { return false }

  // A question in quotation marks is often a name, such as that of a part of a form.
  if ["!", "?", "؟"].any(stop => unspaced.ends_with(stop)) { return true }
  (unquoted, _) = unicode.split_suffix_where(unspaced, c => c is ')' | '"' | '\'' | '’' | '”')
  if unquoted.ends_with("।") { return true }
  stem = unquoted.strip_suffix(".") else return false
  if stem.ends_with("..") { return false }
  (before, last_word) = stem.cut_last(' ')
  not is_abbreviation(last_word else before) and not labels.is_only_label(stem)
}

// `word` is without its last full stop, as in "Dr", "J", "e.g" or "non-U.S".
fn is_abbreviation(word: Str) -> Bool {
  (_, ending) = unicode.split_suffix_where(word, c => {
    unicode.is_letter(c) or unicode.is_digit(c) or c is '.' | '\'' | '’'
  })

  bare = ending.trim_chars("'").lower_ascii()
  longest_part = if bare.has('.') { 2 } else { 1 }
  abbreviations.has(bare) or bare.split('.').all(part => {
    1 <= part.size <= longest_part and part.bytes.all(byte => byte.is_letter())
  })
}

proof fn ink_of_trimmed(text: [u8]) { claim ink(text.trim()) == ink(text) }

proof fn ink_of_parts(text: [u8], start: Int, end: Int) {
  require 0 <= start <= end <= text.size
  claim ink(text[..end]) == ink(text[..start]) + ink(text[start..end])
}
