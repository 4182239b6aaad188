// A page as a list of sentences, each of which knows the sentences that it can't be shown without.
import ./sentences

// A `paragraph`'s sentences can be shown apart. Each of an `item`'s needs those before it. A
// `heading` is never split.
pub type Kind = heading | paragraph | item

// One run of a page's text. Its `introductions` are the positions of earlier blocks: the heading,
// paragraphs or outer item that it stands directly under.
pub data Block { text: Text, kind: Kind = :paragraph, introductions: List<Size> = [] }

pub type Sentence {
  pub readonly text: Text,
  pub readonly width: Size,
  pub readonly is_heading: Bool,
  pub readonly starts_block: Bool,
  pub readonly introductions: List<Size>,  // positions of sentences, which may have their own
}
  claim @width == @text.char_count()

pub type Page { pub readonly title: Text, pub readonly sentences: List<Sentence> }
  claim every at, sentence in @sentences {
    every earlier in sentence.introductions { earlier < at }
  }

// No block's text may be empty.
pub fn Page.new(take title: Text, blocks: [Block]) -> Page {
  var introduces = List.filled(blocks.size, false)
  for block in blocks {
    for earlier in block.introductions { introduces[earlier] = true }
  }

  var page = Page { title, sentences: [] }, last_sentences = List<Size>()
  for at, block in blocks {
    // What a block introduces needs its last sentence, and through that all of the others.
    is_chained = introduces[at] or block.kind != :paragraph
    is_heading = block.kind == :heading
    texts: List<Text> = if is_heading { [block.text] } else { sentences.split(block.text) }
    var introductions = block.introductions.map(earlier => last_sentences[earlier])
    for position, text in texts {
      width = text.char_count()
      page.push(Sentence { text, width, is_heading, starts_block: position == 0, introductions })
      if is_chained { introductions = [page.sentences.size - 1] }
    }

    last_sentences.push(page.sentences.size - 1)
  }

  page
}

fn Page.push(edit self, take sentence: Sentence) {
  require every earlier in sentence.introductions { earlier < @sentences.size }

  @sentences.push(sentence)
}
