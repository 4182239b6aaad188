// Finds the search words in a page's visible text.
import text_search
import unicode
import ./segments

// Each distinct search word has a number, counted from 0.
pub type Query { numbers: Map<Text, Size> }

// The bytes `start..end` of a text are the search word with the number `word`.
pub data Match { start: Size, end: Size, word: Size }

// Returns none if `typed` has no words in it.
pub fn Query.parse(typed: Str) -> Query? {
  var numbers = Map<Text, Size>()
  for word in segments.split(typed).filter(segments.is_word) {
    next = numbers.size
    _ = numbers.get_or_insert(key(word), next)
  }

  if numbers.is_empty() { none } else { Query { numbers } }
}

// Returns the matches in order. `text` has single spaces as its only whitespace.
pub fn Query.matches(self, text: Str) -> List<Match> {
  var found = List<Match>(), offset = 0
  for chunk in text.split(' ') {
    if not is_address(chunk) {
      var start = offset
      for piece in segments.split(chunk) {
        end = start + piece.size
        if @numbers.get(key(piece)) is some(word) { found.push(Match { start, end, word }) }
        start = end
      }
    }

    offset += chunk.size + 1
  }

  found
}

// Returns the number of each search word that's in `text`, once.
pub fn Query.words_in(self, text: Str) -> List<Size> {
  claim result.is_empty() == @matches(text).is_empty()

  Set.of(@matches(text).map(found => found.word)).keys()
}

// Two words match if they have the same key.
fn key(word: Str) -> Text {
  if word.is_ascii() { return word.lower_ascii().trim_suffix("'s") }

  var plain = ""
  for c in unicode.nfkc(word).chars {
    if c == '’' {
      plain.push('\'')
    } else if not unicode.is_default_ignorable(c) {
      plain.push_char(c)
    }
  }

  text_search.fold(plain).trim_suffix("'s")
}

// Whether text with no spaces in it is a web or e-mail address that's written out for the reader.
fn is_address(chunk: Str) -> Bool {
  bare = unicode.trim_where(chunk, c => c != '/' and unicode.is_punctuation_or_symbol(c))
  if bare.contains("://") or bare.starts_with("/") { return true }

  (before_path, path) = bare.cut('/')
  if before_path.cut('@').1 is some(domain) { return host_labels(domain) >= 2 }

  // A name such as GOV.UK is an ordinary word, unless a path follows it.
  host_labels(before_path) >= if path is none { 3 } else { 2 }
}

// Returns how many dotted parts a host name has, or 0 if `text` doesn't end as one does.
fn host_labels(text: Str) -> Int {
  (_, some(last)) = text.cut_last('.') else return 0
  (ending, _) = unicode.split_prefix_where(last, c => unicode.is_letter(c))
  if ending.char_count() >= 2 { text.count(".") + 1 } else { 0 }
}
