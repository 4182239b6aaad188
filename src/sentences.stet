// Splits text into sentences. A wrong split could part "You cannot" from what follows it, and a
// missed one only makes a passage longer, so a doubtful boundary is passed over.
import unicode
import extra/ucd/breaks

const abbreviations: List<Text> = [
  "approx", "co", "dept", "dr", "eg", "etc", "excl", "ie", "inc", "incl", "ltd", "max", "min", "mr",
  "mrs", "ms", "mx", "no", "para", "prof", "ref", "rev", "st", "tel", "vs",
]

// `text` is trimmed, and has single spaces as its only whitespace.
pub fn split(text: Str) -> List<Text> {
  var sentences = List<Text>(), current = ""
  for piece in breaks.sentences(text) {
    if ends_sentence(current) and not starts_in_lower_case(piece) {
      sentences.push(current.trim())
      current.clear()
    }

    current.add(piece)
  }

  if not current.is_empty() { sentences.push(current) }
  sentences
}

pub fn starts_in_lower_case(text: Str) -> Bool {
  text.chars.first() is some(c) and unicode.is_lower(c)
}

// Whether the boundary that Unicode finds after `text` can be trusted.
fn ends_sentence(text: Str) -> Bool {
  if ["。", "！", "？"].any(stop => text.ends_with(stop)) { return true }

  // With no space after it, the mark may be the ? in an address.
  unspaced = text.strip_suffix(" ") else return false
  stem = unspaced.strip_suffix(".") else return true
  match stem.cut_last(' ') {
    (_, some(last_word)) => not is_abbreviation(last_word)
    (_, none) => not is_abbreviation(stem) and not is_section_number(stem)
  }
}

// `word` is without its last full stop, as in "1" or "3.2".
pub fn is_section_number(word: Str) -> Bool {
  word.split('.').all(part => part.parse_digits(10) is not none)
}

// `word` is without its last full stop, as in "Dr", "J" or "e.g".
fn is_abbreviation(word: Str) -> Bool {
  bare = word.trim_chars("(").lower_ascii()
  abbreviations.has(bare) or bare.split('.').all(part => part.size == 1 and part[0].is_letter())
}
