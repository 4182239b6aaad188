// Writes an excerpt as one HTML paragraph. Page text only ever goes in as data, which Html escapes.
import markup
import ./highlights
import ./page { Page }
import ./segments
import ./selection { Allowance, Piece, Selection }
import ./visible
import ./words { Match, Query }

pub fn passages(chosen: Selection, query: Query) -> Html {
  claim visible.fits(result.text(), chosen.allowance)
  claim visible.text(result.text()) == selection.wording(chosen.page, chosen.shown)
  claim result.text().starts_with(`<p class="excerpt">`)

  pieces = chosen.pieces()
  var body: Html = ""
  for at, piece in pieces {
    invariant visible.text(body.text()) is some(seen)
      and (if at == 0 { seen } else { seen + " " }) == selection.spelled(chosen.page, pieces[..at])

    if at > 0 { append(edit body, separator(chosen.page, pieces, at)) }
    append(edit body, written(chosen.page, piece, query))
  }

  proof visible.wrapped(`<p class="excerpt">`, body.text(), "</p>")
  "<p class=\"excerpt\">{body}</p>"
}

pub fn title(text: Str, query: Query, allowance: Allowance) -> Html {
  claim visible.fits(result.text(), allowance)
  claim visible.text(result.text()) == shortened(text, allowance)
  claim result.text().starts_with(`<p class="excerpt title">`)

  // Matches come from the whole title, since an address that's cut may no longer look like one.
  shown = shortened(text, allowance)
  body = highlighted(
    shown,
    query.matches(text).filter(found => found.end <= shown.trim_suffix("…").size),
  )
  proof visible.wrapped(`<p class="excerpt title">`, body.text(), "</p>")
  "<p class=\"excerpt title\">{body}</p>"
}

fn written(source: Page, piece: Piece, query: Query) -> Html {
  claim visible.text(result.text()) == selection.spelling(source, piece)

  :sentence(position) = piece else return "…"
  sentence = source.sentences[position]
  offset = sentence.marker_size
  matches = query.matches(sentence.after_marker())
    .map(found => Match { ..found, start: offset + found.start, end: offset + found.end })
  marked = highlighted(sentence.text, matches)
  proof visible.wrapped("<b>", marked.text(), "</b>")
  if sentence.is_heading { "<b>{marked}</b>" } else { marked }
}

// What goes before the piece `at`.
fn separator(source: Page, pieces: [Piece], at: Size) -> Html {
  claim visible.text(result.text()) == " "

  // An ellipsis at the very start shares the first line.
  is_first_line = at == 1 and pieces[0] == :ellipsis
  if not is_first_line and starts_line(source, pieces, at) { "<br>\n" } else { " " }
}

// Each block has a line. An ellipsis starts one only if the start of that block is left out.
fn starts_line(source: Page, pieces: [Piece], at: Size) -> Bool {
  match pieces[at] {
    :sentence(position) => source.sentences[position].starts_block
    :ellipsis => {
      some(:sentence(next)) = pieces.get(at + 1) else return false
      :sentence(previous) = pieces[at - 1] else panic("a gap has only one ellipsis")
      skipped = source.sentences[previous + 1..next]
      not source.sentences[next].starts_block and skipped.any(sentence => sentence.starts_block)
    }
  }
}

fn highlighted(text: Str, matches: [Match]) -> Html {
  claim visible.text(result.text()) == text

  var html: Html = "", done = 0
  for span in highlights.of(matches) {
    invariant 0 <= done <= text.size and visible.text(html.text()) == text.bytes[..done]

    append(edit html, escaped(text[done..span.start]))
    marked = escaped(text[span.start..span.end])
    proof visible.wrapped("<mark>", marked.text(), "</mark>")
    append(edit html, "<mark>{marked}</mark>")
    done = span.end
  }

  append(edit html, escaped(text[done..]))
  html
}

fn escaped(text: Str) -> Html {
  claim visible.text(result.text()) == text

  proof visible.escaped(text)
  "{text}"
}

fn append(edit html: Html, more: Html) {
  claim if visible.text((old html).text()) is some(a) and visible.text(more.text()) is some(b) {
    visible.text(html.text()) == a + b
  }

  proof visible.joined(html.text(), more.text())
  html.add(more)
}

// Returns all of `text` if it fits, or else as many whole words as fit beside an ellipsis.
pub fn shortened(text: Str, allowance: Allowance) -> Text {
  claim result.char_count() <= allowance
  claim if text.char_count() <= allowance { result == text } else { result.ends_with("…") }
  claim text.starts_with(result.trim_suffix("…"))

  if text.char_count() <= allowance { return text }

  var kept = "", length = 0
  pieces = segments.split(text)
  for at, segment in pieces {
    invariant kept == pieces[..at].flat_map(piece => piece.bytes)
    invariant length == kept.char_count() and length < allowance

    length += segment.char_count()
    if length >= allowance { break }
    kept.add(segment)
  }

  kept + "…"
}
