// The whole job, with no ports: from a page's HTML to an excerpt's.
import markup
import ./choose
import ./outline
import ./page { Page }
import ./reader
import ./render
import ./selection { Allowance }
import ./sentences
import ./visible
import ./words { Query }

pub fn make(source: Str, query: Query, allowance: Allowance) -> Html {
  spec guidance = read_page(source)
  claim visible.fits(result.text(), allowance)

  // If a matching passage fits, one is shown with all that introduces it. Otherwise the title is.
  claim if any at, sentence in guidance.sentences {
    not query.matches(sentence.after_marker()).is_empty()
      and choose.can_fit(guidance, at, allowance)
  } {
    result.text().starts_with(`<p class="excerpt">`) and any shown: List<Bool> {
      guidance.keeps_blocks(outline.blocks(reader.read(source).parts), shown)
        and visible.text(result.text()) == selection.wording(guidance, shown)
        and any at, sentence in guidance.sentences {
          shown[at] and not query.matches(sentence.after_marker()).is_empty()
        }
    }
  } else {
    result.text().starts_with(`<p class="excerpt title">`)
      and visible.text(result.text()) == render.shortened(guidance.title, allowance)
  }

  found = read_page(source)
  match choose.choose(found, query, allowance) {
    some(chosen) => {
      proof selection.wording_length(found, chosen.shown, chosen.shown.size)
      prove found.is_introduced(chosen.shown)
      render.passages(chosen, query)
    }
    none => render.title(found.title, query, allowance)
  }
}

fn read_page(source: Str) -> Page {
  spec visible_page = reader.read(source)
  spec outlined = outline.blocks(visible_page.parts)
  claim if not visible_page.title.is_empty() { result.title == visible_page.title }
  claim every at, block in outlined {
    page.ink_from(result.sentences, at) == sentences.ink(block.text)
  }

  claim every shown: List<Bool> {
    if result.is_introduced(shown) { result.keeps_blocks(outlined, shown) }
  }

  document = reader.read(source)
  blocks = outline.blocks(document.parts)

  // With no title to stand in for the page's text, all that can be shown is that it's left out.
  is_untitled = document.title.is_empty() and not blocks.is_empty()
  Page.new(if is_untitled { "…" } else { document.title }, blocks)
}
