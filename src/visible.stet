// What a reader sees of an excerpt's HTML. This is only for claims, and shares nothing with the
// code that writes the HTML.

// The text without its tags, with its references decoded and a space for each line break. It's none
// if the HTML has any tag or reference that `first_code` doesn't list.
pub spec fn text(html: [u8]) -> [u8]? {
  decreases html.size

  if html.is_empty() { return [] }
  (size, seen) = try first_code(html)
  seen + try text(html[size..])
}

// The size of the tag, reference or plain byte that `html` starts with, and what's seen of it.
spec fn first_code(html: [u8]) -> (Int, [u8])? {
  claim if result is some((size, _)) { 1 <= size <= html.size }

  first = try html.first()
  if first is not '<' | '&' { return (1, [first]) }
  if html.starts_with(`<p class="excerpt">`) { return (19, []) }
  if html.starts_with(`<p class="excerpt title">`) { return (25, []) }
  if html.starts_with("</p>") or html.starts_with("</b>") { return (4, []) }
  if html.starts_with("<b>") { return (3, []) }
  if html.starts_with("<mark>") { return (6, []) }
  if html.starts_with("</mark>") { return (7, []) }
  if html.starts_with("<br>\n") { return (5, [' ']) }
  if html.starts_with("&lt;") { return (4, ['<']) }
  if html.starts_with("&gt;") { return (4, ['>']) }
  if html.starts_with("&amp;") { return (5, ['&']) }
  if html.starts_with("&quot;") { return (6, ['"']) }
  if html.starts_with("&#39;") { return (5, ['\'']) }
  if html.starts_with("&#13;") { return (5, ['\r']) }
  none
}

pub spec fn fits(html: [u8], allowance: Int) -> Bool {
  text(html) is some(seen) and seen.char_count() <= allowance
}

// These keep `text` itself honest, since every claim on the HTML rests on it.
pub proof fn examples() {
  claim text("<b>a</b>") == "a" and text("&lt;") == "<" and text("a<br>\nb") == "a b"
  claim text("<script>") is none and text("<b id=a>") is none and text("&nbsp;") is none
}

pub proof fn joined(left: [u8], right: [u8]) {
  decreases left.size
  claim if text(left) is some(a) and text(right) is some(b) { text(left + right) == a + b }

  if first_code(left) is some((size, _)) {
    first_code_stays(left, right)
    joined(left[size..], right)
  }
}

pub proof fn wrapped(start: [u8], inner: [u8], end: [u8]) {
  require text(start) == "" and text(end) == ""
  claim if text(inner) is not none { text(start + inner + end) == text(inner) }

  joined(start, inner)
}

pub proof fn escaped(plain: [u8]) {
  decreases plain.size
  claim text(plain.html_escaped()) == plain

  if plain.first() is some(first) {
    escaped_byte(first)
    escaped(plain[1..])
    joined([first].html_escaped(), plain[1..].html_escaped())
  }
}

proof fn escaped_byte(byte: u8) { claim text([byte].html_escaped()) == [byte] }

proof fn first_code_stays(left: [u8], right: [u8]) {
  claim if first_code(left) is not none { first_code(left + right) == first_code(left) }
}
