// Gathers the text of one block, with its white space as a visitor sees it.
import ../labels
import ../words

// It's bold until it has any text that isn't.
pub type Line {
  pub readonly text: Text = "",
  pub is_bold: Bool = true,
  owed: Gap = :nothing,
  link: Link? = none,
}

pub fn Line.new() -> Line { Line {} }

pub table Gap | text: Str {
  nothing     | ""
  space       | " "
  line_break  | "\n"
}

// Of the gaps between two words, only the widest is kept.
pub fn Line.owe(edit self, gap: Gap) {
  if not @text.is_empty() and Int(gap) > Int(@owed) { @owed = gap }
}

pub fn Line.add(edit self, text: Str) {
  for c in text.chars {
    if is_space(c) {
      @owe(:space)
    } else {
      @text.add(replace(edit @owed, :nothing).text)
      @text.push_char(c)
    }
  }
}

// Control characters count as white space.
fn is_space(c: Char) -> Bool {
  c.is_space() or c is '\u{0}'..='\u{1f}' | '\u{7f}'..='\u{9f}'
}

pub fn has_visible_text(text: Str) -> Bool {
  not text.chars.all(c => is_space(c) or labels.is_unseen(c))
}

// A link that's open, and where its text starts in the line.
data Link { start: Size, address: Text }

pub fn Line.start_link(edit self, address: Str) { @link = Link { start: @text.size, address } }

// If a link shows its own address, this closes any gaps that were put in that so that it could
// wrap.
pub fn Line.end_link(edit self) {
  link = @link.take() else return
  shown = @text[link.start..].trim_start()
  joined = shown.words().list().join("")
  if link.address.contains(joined) and words.is_address(joined) {
    @text.truncate(@text.size - shown.size)
    @text.add(joined)
  }
}

// Keeps a footnote's number apart from what's before it, so that £50¹ doesn't become £501.
pub fn raised(text: Str) -> Text {
  var written = ""
  for c in text.chars {
    written.push_char(if c.to_digit(10) is some(digit) { raised_digits[digit] } else { c })
  }

  written
}

const raised_digits = ['⁰', '¹', '²', '³', '⁴', '⁵', '⁶', '⁷', '⁸', '⁹']
