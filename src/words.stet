// Finds the search words in a page's visible text.
import text_search
import unicode
import ./natural
import ./segments

// Each distinct word to look for has a number, counted from 0. They're the search words, unless
// there's a `natural` search to say what they stand for.
pub type Query { numbers: Map<Text, Size>, natural: natural.Search? = none }

// The bytes `start..end` of a text are the search word with the number `word`.
pub data Match { start: Size, end: Size, word: Size }

// Returns none if `typed` has no words in it.
pub fn Query.parse(typed: Str) -> Query? {
  var numbers = Map<Text, Size>()
  for word in keys(typed) { _ = number(edit numbers, word) }
  if numbers.is_empty() { none } else { Query { numbers } }
}

// The same for --natural. A search that's all filler is left as a plain one.
pub fn Query.parse_natural(typed: Str) -> Query? {
  var query = try Query.parse(typed)
  query.natural = natural.Search.read(typed, edit query.numbers)
  query
}

// Returns a word's number, and gives it the next if it has none.
pub fn number(edit numbers: Map<Text, Size>, word: Str) -> Size {
  next = numbers.size
  numbers.get_or_insert(word, next)
}

// Returns the key of each word in a search.
pub fn keys(typed: Str) -> List<Text> { segments.split(typed).filter(segments.is_word).map(key) }

// `text` is one sentence, with single spaces as its only whitespace. The matches of a natural
// search may overlap, and are in no order.
pub fn Query.matches(self, text: Str) -> List<Match> {
  found = @find(text)
  if @natural is some(search) { search.matches(text, found) } else { found }
}

// Returns each word of `text` that has a number, in order.
fn Query.find(self, text: Str) -> List<Match> {
  var found = List<Match>(), offset = 0
  for unspaced in text.split(' ') {
    for_each_chunk(unspaced, chunk => {
      if not is_address(chunk) {
        var start = offset
        for piece in segments.split(chunk) {
          end = start + piece.size
          if @numbers.get(key(piece)) is some(word) { found.push(Match { start, end, word }) }
          start = end
        }
      }

      offset += chunk.size
    })

    offset += 1
  }

  found
}

// Splits text with no spaces in it where an address could start or end, as it does in Chinese.
fn for_each_chunk(text: Str, visit: fn(Str)) {
  if text.is_ascii() { return visit(text) }

  var start = 0, previous = ' ', is_in_address = false
  for (at, c) in unicode.char_indices(text) {
    may_start = previous is '—' | '（' | '：'
      or (c is 'a'..='z' | 'A'..='Z' | '0'..='9' and segments.is_unspaced(previous))
    if may_start and not is_in_address { is_in_address = is_address(text[start..at]) }
    if previous is '，' | '；' | '。' | '）' or (may_start and not is_in_address) {
      visit(text[start..at])
      start = at
      is_in_address = false
    }

    previous = c
  }

  visit(text[start..])
}

// Returns the number of each search word that's in `text`, once. For a natural search's tie-break,
// it also returns the numbers of the words that are there just as they were typed.
pub fn Query.words_in(self, text: Str) -> (List<Size>, List<Size>) {
  claim result.0.is_empty() == @matches(text).is_empty()

  found = @find(text)
  search = @natural else return (distinct_words(found), [])
  (distinct_words(search.matches(text, found)), search.typed_words(found))
}

fn distinct_words(matches: [Match]) -> List<Size> {
  Set.of(matches.map(found => found.word)).keys()
}

// Two words match if they have the same key.
fn key(word: Str) -> Text {
  if word.is_ascii() { return word.lower_ascii().trim_suffix("'s") }

  var plain = ""
  for c in unicode.nfkc(word).chars {
    if c == '’' {
      plain.push('\'')
    } else if not unicode.is_default_ignorable(c) {
      plain.push_char(c)
    }
  }

  text_search.fold(plain).trim_suffix("'s")
}

// Whether text with no spaces in it has a web or e-mail address that's written out for the reader.
pub fn is_address(chunk: Str) -> Bool {
  if chunk.find_in(address_marks) is none { return false }

  // A long address often has soft hyphens or the like in it, so that it can wrap.
  var plain = ""
  for c in chunk.lower_ascii().chars {
    if not unicode.is_default_ignorable(c) { plain.push_char(c) }
  }

  bare = unicode.trim_where(plain, c => c != '/' and unicode.is_punctuation_or_symbol(c))
  if bare.starts_with("/") or [":/", "../", "mailto:"].any(sign => bare.contains(sign)) {
    return true
  }

  // The host may not come first, as in "web/post:example.org/visa".
  parts = bare.split_in(host_ends).list()
  for at, part in parts {
    if has_host(part, is_followed: at < parts.size - 1) { return true }
  }

  false
}

const address_marks = ascii_set("./:")
const host_ends = ascii_set("/?#")

// A name such as GOV.UK is an ordinary word, unless it's followed by a path, a query or a fragment.
fn has_host(part: Str, is_followed: Bool) -> Bool {
  if part.cut('@').1 is some(domain) { return host_labels(domain) >= 2 }
  if not is_followed { return host_labels(part) >= 3 }
  host_labels(part) >= 2 or part.split(':').any(name => name == "localhost" or is_ip_address(name))
}

fn is_ip_address(name: Str) -> Bool {
  name.count(".") == 3 and name.split('.').all(number => number.parse_digits(10) is not none)
}

// Returns how many dotted parts `text` has, up to the last that could end a host name.
fn host_labels(text: Str) -> Int {
  last = text.split('.').list().find_last_where(label => {
    unicode.split_prefix_where(label, c => unicode.is_letter(c)).0.char_count() >= 2
  })

  (last else return 0) + 1
}
