// Pairs the brackets and quotation marks of a block.
import unicode

// The bytes `start..end` of a text, from an opening mark to its `closer`. It's empty if that never
// comes.
pub data Enclosure { start: Size, end: Size, closer: Char }

// Returns an enclosure for each opening mark, in order. Marks are paired in two ways, and the later
// end wins. Pairing each kind by itself gets past a mark that's never closed, and pairing by how
// they nest gets past the "a)" in (see “a) Fees” below).
pub fn find(text: Str) -> List<Enclosure> {
  var found = List<Enclosure>(), by_kind = Map<Char, List<Size>>(), nested = List<Size>()
  for (at, mark) in unicode.char_indices(text) {
    if mark is ' ' | 'a'..='z' { continue }

    end = at + mark.utf8_size()
    follows_space = text[..at].ends_with(" ")
    is_innermost = nested.last() is some(inner) and found[inner].closer == mark
    is_awaited = is_innermost or by_kind.get(mark)?.last() is not none
    if is_awaited and can_close(mark, follows_space, text[end..]) {
      if by_kind[mark].pop() is some(opened) { found[opened].end = end }
      if is_innermost and nested.pop() is some(opened) { found[opened].end = end }
    } else if closer_of(mark, follows_space) is some(closer) and not is_decade(mark, text[end..]) {
      by_kind.get_or_insert(closer, []).push(found.size)
      nested.push(found.size)
      found.push(Enclosure { start: at, end: at, closer })
    }
  }

  found
}

table closer_of(opener: Char, follows_space: Bool) -> Char? {
  '('  | _    => ')'
  '['  | _    => ']'
  '（' | _    => '）'
  '「' | _    => '」'
  '“'  | true => '”'
  '‘'  | true => '’'
  '"'  | true => '"'
  '\'' | true => '\''
  _    | _    => none
}

// Some closing marks can also start a quotation, or be an apostrophe.
fn can_close(mark: Char, follows_space: Bool, after: Str) -> Bool {
  next = after.chars.first() else return true
  starts_word = follows_space and next is not ' ' | '.' | ',' | ';' | ':' | '!' | '?' | ')'
  match mark {
    '"' => not starts_word
    '\'' | '’' => not starts_word and not unicode.is_letter(next)
    else => true
  }
}

// The mark in '90s opens nothing, so a later apostrophe mustn't be taken for its partner.
fn is_decade(mark: Char, after: Str) -> Bool {
  mark is '\'' | '‘' and after.bytes is ['0'..='9', '0', 's', ..]
}
