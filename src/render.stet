// Writes an excerpt as one HTML paragraph. Page text only ever goes in as data, which Html escapes.
import markup
import ./page { Page }
import ./segments
import ./selection { Allowance, Piece, Selection }
import ./words { Match, Query }

pub fn passages(chosen: Selection, query: Query) -> Html {
  pieces = chosen.pieces()
  var body: Html = ""
  for at, piece in pieces {
    if at > 0 {
      // An ellipsis at the very start shares the first line.
      is_first_line = at == 1 and pieces[0] == :ellipsis
      if not is_first_line and starts_line(chosen.page, pieces, at) {
        body.add("<br>\n")
      } else {
        body.add(" ")
      }
    }

    match piece {
      :ellipsis => body.add("…")
      :sentence(position) => {
        sentence = chosen.page.sentences[position]
        marked = highlighted(sentence.text, query.matches(sentence.text))
        if sentence.is_heading { body.add("<b>{marked}</b>") } else { body.add(marked) }
      }
    }
  }

  "<p class=\"excerpt\">{body}</p>"
}

pub fn title(text: Str, query: Query, allowance: Allowance) -> Html {
  // Matches come from the whole title, since an address that's cut may no longer look like one.
  shown = shortened(text, allowance)
  body = highlighted(
    shown,
    query.matches(text).filter(found => found.end <= shown.trim_suffix("…").size),
  )
  "<p class=\"excerpt title\">{body}</p>"
}

// Each block has a line. An ellipsis starts one only if the start of that block is left out.
fn starts_line(source: Page, pieces: [Piece], at: Size) -> Bool {
  match pieces[at] {
    :sentence(position) => source.sentences[position].starts_block
    :ellipsis => {
      some(:sentence(next)) = pieces.get(at + 1) else return false
      :sentence(previous) = pieces[at - 1] else panic("a gap has only one ellipsis")
      skipped = source.sentences[previous + 1..next]
      not source.sentences[next].starts_block and skipped.any(sentence => sentence.starts_block)
    }
  }
}

fn highlighted(text: Str, matches: [Match]) -> Html {
  var html: Html = "", done = 0
  for found in matches {
    html.add("{text[done..found.start]}<mark>{text[found.start..found.end]}</mark>")
    done = found.end
  }

  html.add("{text[done..]}")
  html
}

// Returns all of `text` if it fits, or else as many whole words as fit beside an ellipsis.
fn shortened(text: Str, allowance: Allowance) -> Text {
  claim result.char_count() <= allowance
  claim if text.char_count() <= allowance { result == text } else { result.ends_with("…") }

  if text.char_count() <= allowance { return text }

  var kept = "", length = 0
  for segment in segments.split(text) {
    invariant length == kept.char_count() and length < allowance

    length += segment.char_count()
    if length >= allowance { break }
    kept.add(segment)
  }

  kept + "…"
}
