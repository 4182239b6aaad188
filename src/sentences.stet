// Splits text into sentences. A wrong split could part "You cannot" from what follows it, and a
// missed one only makes a passage longer, so a doubtful boundary is passed over.
import unicode
import ./labels

const abbreviations: List<Text> = [
  "approx", "co", "dept", "dr", "eg", "etc", "excl", "ie", "inc", "incl", "ltd", "max", "min", "mr",
  "mrs", "ms", "mx", "no", "para", "prof", "ref", "rev", "st", "tel", "vs",
]

// `text` is trimmed, and has single spaces as its only whitespace.
pub fn split(text: Str) -> List<Text> {
  var sentences = List<Text>(), start = 0
  for (at, next) in unicode.char_indices(text) {
    if ends_sentence(text[start..at], next) {
      sentences.push(text[start..at].trim())
      start = at
    }
  }

  if start < text.size { sentences.push(text[start..]) }
  sentences
}

// Whether `text` is a whole sentence, given the character that comes next.
fn ends_sentence(text: Str, next: Char) -> Bool {
  if ["。", "！", "？"].any(stop => text.ends_with(stop)) { return unicode.is_letter(next) }

  // With no space after it, a mark may be the ? in an address.
  unspaced = text.strip_suffix(" ") else return false
  if unicode.is_lower(next) or next is '0'..='9' | '(' | '|' | '-' | '–' | '—' { return false }

  (unquoted, _) = unicode.split_suffix_where(unspaced, c => c is ')' | '"' | '\'' | '’' | '”')
  if ["!", "?", "؟", "।"].any(stop => unquoted.ends_with(stop)) { return true }
  stem = unquoted.strip_suffix(".") else return false
  match stem.cut_last(' ') {
    (before, some(last_word)) => {
      not is_abbreviation(last_word)
        and not (labels.bullets.has(before) and is_roman_label(last_word))
    }
    (_, none) =>
      not (is_abbreviation(stem) or labels.is_section_number(stem) or is_roman_label(stem))
  }
}

fn is_roman_label(word: Str) -> Bool { labels.is_roman_numeral(word.trim_prefix("(")) }

// `word` is without its last full stop, as in "Dr", "J" or "e.g".
fn is_abbreviation(word: Str) -> Bool {
  bare = word.trim_chars("(").lower_ascii()
  abbreviations.has(bare) or bare.split('.').all(part => part.size == 1 and part[0].is_letter())
}
