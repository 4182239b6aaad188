// The whole job, with no ports: from a page's HTML to an excerpt's.
import markup
import ./choose
import ./outline
import ./page { Page }
import ./reader
import ./render
import ./selection { Allowance }
import ./visible
import ./words { Query }

pub fn make(source: Str, query: Query, allowance: Allowance) -> Html {
  claim visible.fits(result.text(), allowance)

  guidance = read_page(source)
  match choose.choose(guidance, query, allowance) {
    some(chosen) => render.passages(chosen, query)
    none => render.title(guidance.title, query, allowance)
  }
}

fn read_page(source: Str) -> Page {
  document = reader.read(source)
  blocks = outline.blocks(document.parts)

  // With no title to stand in for the page's text, all that can be shown is that it's left out.
  is_untitled = document.title.is_empty() and not blocks.is_empty()
  Page.new(if is_untitled { "…" } else { document.title }, blocks)
}
