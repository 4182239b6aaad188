// Signs of structure in the text itself, for lists and introductions that aren't marked up as such.
import unicode
import ./labels

// Whether text ends in a colon, which may have a dash or a footnote's mark after it.
pub fn leads_on(text: Str) -> Bool {
  (bare, _) = unicode.split_suffix_where(text, is_trailing_mark)
  bare.ends_with(":") or bare.ends_with("：")
}

// Returns a symbol that may only decorate an introduction, as in "❌ You cannot apply if:".
pub fn decoration(text: Str) -> Char? {
  symbol = try text.chars.first()
  if labels.is_symbol(symbol) and leads_on(text) { symbol } else { none }
}

// Whether text ends in a full stop, which may have the same marks after it as a colon, and may be
// inside a bracket or a quotation.
pub fn ends_in_full_stop(text: Str) -> Bool {
  (bare, _) = unicode.split_suffix_where(text, c => {
    is_trailing_mark(c) or c is ')' | '"' | '\'' | '’' | '”' | '）' | '」'
  })

  [".", "。", "।"].any(stop => bare.ends_with(stop))
}

// A dash may introduce a list, but reaches no further than that.
pub fn ends_in_dash(text: Str) -> Bool { ["—", "–", "-"].any(dash => text.ends_with(dash)) }

fn is_trailing_mark(c: Char) -> Bool {
  labels.is_unseen(c)
    or c is '-' | '–' | '—' | '*' | '†' | '[' | ']' | '⁰' | '¹' | '²' | '³' | '⁴'..='⁹'
}

// Whether a block carries on from the one before it, as "or if you" does after a list.
pub fn carries_on(block: Str) -> Bool {
  text = labels.skip_unseen(block)
  opening = text.cut(' ').0.trim_chars(punctuation)
  lower_case_word(text) is not none or is_conjunction(opening.lower_ascii())
}

// Returns a block's first word, if it starts in lower case.
pub fn lower_case_word(block: Str) -> Str? {
  text = labels.skip_unseen(block)
  if not unicode.is_lower(try text.chars.first()) { return none }
  unicode.split_prefix_where(text, c => unicode.is_letter(c)).0
}

pub fn is_conjunction(word: Str) -> Bool { word is "and" | "or" | "but" | "unless" }

// Whether a block only joins two items.
pub fn is_connective(block: Str) -> Bool {
  block.trim_chars(punctuation).lower_ascii() is "and" | "or"
}

// Whether text has nothing to read, but perhaps the bars between empty cells.
pub fn is_blank(text: Str) -> Bool { text.chars.all(c => c == '|' or labels.is_unseen(c)) }

const punctuation = ascii_set(",:")

// Whether a list is typed in the run of some text, as in "Not if: 1. You are 18. 2. You work."
pub fn has_run_in_list(text: Str) -> Bool {
  var at = 0
  for word in text.split(' ') {
    at += word.size + 1
    is_break = leads_on(word) or [".", ";", "–", "—"].any(mark => word.ends_with(mark))
    if is_break and at < text.size and labels.read(text[at..]) is not none { return true }
  }

  false
}

// Splits text at the line breaks that start a list or an item. Others may be in the middle of a
// sentence, so they become spaces. Those before a number are left for decimals.link to settle.
pub fn split_lines(text: Str) -> List<Text> {
  var blocks = List<Text>(), is_after_colon = false
  for line in text.split('\n') {
    if edit blocks.last() is some(block) and not is_after_colon and labels.read(line) is none {
      block.add(if labels.leading_number(line) is none { " " } else { "\n" })
      block.add(line)
    } else {
      blocks.push(line)
    }

    is_after_colon = leads_on(line)
  }

  blocks
}
