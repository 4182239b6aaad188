// Splits text into words and what's between them.
import unicode

// Returns pieces that join up to `text`. Each is a whole word, or one character with its accents.
// "can't", "1,500" and "GOV.UK" are one word each, and "full-time" is two.
pub fn split(text: Str) -> List<Str> {
  claim text.starts_with(result.flat_map(piece => piece.bytes))

  characters = unicode.graphemes(text).list()
  classes = characters.map(class_of)
  var pieces = List<Str>(), start = 0, end = 0
  for at, character in characters {
    invariant 0 <= start <= text.size
      and pieces.flat_map(piece => piece.bytes) == text.bytes[..start]

    end += character.size
    is_joined = at + 1 < classes.size and is_in_word(classes, at) and is_in_word(classes, at + 1)
    if not is_joined {
      pieces.push(text[start..end])
      start = end
    }
  }

  pieces
}

pub fn is_word(piece: Str) -> Bool { class_of(piece) is :letter | :digit | :unspaced }

// Some scripts have no spaces between words, so each `unspaced` character is a word by itself.
type Class = letter | digit | unspaced | joins_letters | joins_digits | joins_both | other

fn class_of(character: Str) -> Class {
  c = character.chars.first() else panic("a piece isn't empty")
  match c {
    'a'..='z' | 'A'..='Z' => :letter
    '\'' | '’' | '\u{ad}' | '\u{2060}' => :joins_letters
    ',' => :joins_digits
    '.' => :joins_both
    else => {
      if unicode.is_digit(c) { return :digit }
      if not unicode.is_letter(c) { return :other }
      if is_unspaced(c) { :unspaced } else { :letter }
    }
  }
}

pub fn is_unspaced(c: Char) -> Bool {
  unicode.script(c) is :han | :hiragana | :katakana | :thai | :lao | :khmer | :myanmar
}

fn is_in_word(classes: [Class], at: Size) -> Bool {
  match classes[at] {
    :letter | :digit => true
    :joins_letters => is_between(classes, at, :letter)
    :joins_digits => is_between(classes, at, :digit)
    :joins_both => is_between(classes, at, :letter) or is_between(classes, at, :digit)
    :unspaced | :other => false
  }
}

fn is_between(classes: [Class], at: Size, class: Class) -> Bool {
  classes.get(at - 1) == class and classes.get(at + 1) == class
}

expect split("Can't pay £1,500.50, e.g. 签证")
  == ["Can't", " ", "pay", " ", "£", "1,500.50", ",", " ", "e.g", ".", " ", "签", "证"]

test "the pieces join up to the text" (text: Text) { expect split(text).join("") == text }
