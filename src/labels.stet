// The bullets, numbers, letters and Roman numerals that authors type at the start of an item.
import unicode

// A `decimal` such as 2.1 is only a label under its parent, so `read` never finds one.
pub type Kind = bullet | number | letter | roman | decimal

pub data Label {
  kind: Kind,
  letter: u8? = none,      // in lower case, if it's a lone one. An i, v or x is read as `roman`
  is_later: Bool = false,  // whether it can't be its list's first, as a bullet, 1, a or i can
}

const bullets = ['•', '◦', '▪', '‣', '·', '●', '○', '■']

// Whether a character is a bullet even with no space after it.
fn is_bullet(c: Char) -> Bool { bullets.has(c) or is_symbol(c) }

// These have other uses, as in "-5 points" or "*A note".
fn is_dash_or_star(c: Char) -> Bool { c is '-' | '*' | '–' | '—' }

// Editors leave such characters, like a zero-width space, at the ends of a line.
pub fn is_unseen(c: Char) -> Bool { c == ' ' or unicode.is_default_ignorable(c) }

pub fn skip_unseen(line: Str) -> Str { unicode.split_prefix_where(line, is_unseen).1 }

// Returns the label that a line starts with.
pub fn read(line: Str) -> Label? {
  text = skip_unseen(line)
  first = try text.chars.first()
  if is_bullet(first) { return Label { kind: :bullet } }

  typed = try possible_label(text)
  if is_dash_or_star(first) and typed.size == first.utf8_size() { return Label { kind: :bullet } }

  bare = (try (typed.strip_suffix(")") else typed.strip_suffix("."))).trim_prefix("(")
  is_later = bare.lower_ascii() is not "1" | "a" | "i"
  if is_section_number(bare) or is_inserted_number(bare) {
    return Label { kind: :number, is_later }
  }

  if typed.starts_with("(") and is_inserted_letter(bare) {
    return Label { kind: :letter, is_later }
  }

  letter: u8? = if bare.size == 1 and bare[0].is_letter() { bare[0].lower_ascii() } else { none }
  if is_roman_numeral(bare) { return Label { kind: :roman, letter, is_later } }
  Label { kind: :letter, letter: try letter, is_later }
}

// Returns the number that a line starts with, as in "2 Fees", "2.Fees" or "2.1. Fees", and what's
// after that and any full stop.
pub fn leading_number(line: Str) -> (Str, Str)? {
  text = skip_unseen(line)
  (figures, rest) = unicode.split_prefix_where(text, c => c is '0'..='9' | '.')
  number = figures.trim_suffix(".")
  is_whole = figures.ends_with(".") or rest.is_empty() or rest.starts_with(" ")
  if is_whole and is_section_number(number) { (number, rest) } else { none }
}

// The less usual bullets: arrows, shapes, ticks, crosses, emoji, and Word's symbol fonts.
pub fn is_symbol(c: Char) -> Bool {
  if is_emoji(c) { return true }
  not bullets.has(c)
    and c is '⁃' | '∙' | '・' | '\u{2190}'..='\u{21ff}' | '\u{25a0}'..='\u{27bf}'
      | '\u{2b00}'..='\u{2bff}' | '\u{f020}'..='\u{f0ff}'
}

fn is_emoji(c: Char) -> Bool { c is '\u{1f300}'..='\u{1faff}' }

// Unlike other bullets, an emoji often just decorates a heading or a step.
pub fn leading_emoji(line: Str) -> Char? {
  c = try skip_unseen(line).chars.first()
  if is_emoji(c) { c } else { none }
}

// Returns the start of `text` that could be a label, if an item follows it. The space between them
// is often only in a style sheet, as in "(a)You" or "1.You".
fn possible_label(text: Str) -> Str? {
  (word, rest) = text.cut(' ')
  size = if word.find(')') is some(bracket) {
    bracket + 1
  } else {
    unicode.split_prefix_where(word, c => c is '0'..='9' | '.' | '-' | '–').0.size
  }

  is_joined = word[size..].chars.first() is some(next) and unicode.is_letter(next)
  if is_joined and word[..size].bytes.last() is some(end) and not end.is_digit() {
    return word[..size]
  }

  if rest is none { none } else { word }
}

// Whether text that a full stop follows is only a label, after any bullets or empty cells.
pub fn is_only_label(stem: Str) -> Bool {
  (_, typed) = unicode.split_prefix_where(stem, c => {
    is_unseen(c) or is_bullet(c) or is_dash_or_star(c) or c == '|'
  })

  bare = typed.trim_prefix("(").trim_suffix(")")
  is_letter = bare.bytes is [only] and only.is_letter()
  is_letter or is_section_number(bare) or is_inserted_number(bare) or is_roman_numeral(bare)
}

// An amendment puts 1A after 1, aa after a, and za before a.
fn is_inserted_number(bare: Str) -> Bool {
  bare.bytes.last() is some(last) and last.is_letter() and is_section_number(bare[..bare.size - 1])
}

fn is_inserted_letter(bare: Str) -> Bool {
  bare.lower_ascii().bytes is [first, 'a'..='c'] and first.is_letter()
}

// Whether both are lone letters, and this is the next in the alphabet.
pub fn Label.is_letter_after(self, earlier: Label) -> Bool {
  earlier.letter is some(letter) and @letter == letter + 1
}

// `word` is without its last full stop, as in "1" or "3.2".
fn is_section_number(word: Str) -> Bool {
  word.split('.').all(part => part.parse_digits(10) is not none)
}

// Only i to xxxix count, in either case.
fn is_roman_numeral(word: Str) -> Bool {
  tens = word.skip(0, roman_ten)
  not word.is_empty()
    and tens <= 3
    and word[tens..].lower_ascii() is "" | "i" | "ii" | "iii" | "iv" | "v" | "vi" | "vii" | "viii"
      | "ix"
}

const roman_ten = ascii_set("xX")
