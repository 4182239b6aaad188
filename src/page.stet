// A page as a list of sentences, each of which knows the sentence that it can't be shown without.
import ./sentences

// A `paragraph`'s sentences can be shown apart. Each of an `item`'s needs those before it. A
// `heading` is never split.
pub type Kind = heading | paragraph | item

// One run of a page's text. Its `introduction` is the position of an earlier block: the heading,
// list introduction or outer item that it stands directly under.
pub data Block { text: Text, kind: Kind = :paragraph, introduction: Size? = none }

pub type Sentence {
  pub readonly text: Text,
  pub readonly width: Size,
  pub readonly is_heading: Bool,
  pub readonly starts_block: Bool,
  pub readonly introduction: Size?,  // the position of a sentence, which may have its own in turn
}
  claim @width == @text.char_count()

pub type Page { pub readonly title: Text, pub readonly sentences: List<Sentence> }
  claim every at, sentence in @sentences {
    if sentence.introduction is some(earlier) { earlier < at }
  }

// No block's text may be empty.
pub fn Page.new(take title: Text, blocks: [Block]) -> Page {
  var introduces = List.filled(blocks.size, false)
  for block in blocks {
    if block.introduction is some(earlier) { introduces[earlier] = true }
  }

  var page = Page { title, sentences: [] }, last_sentences = List<Size>()
  for at, block in blocks {
    // What a block introduces needs its last sentence, and through that all of the others.
    is_chained = introduces[at] or block.kind != :paragraph
    is_heading = block.kind == :heading
    texts: List<Text> = if is_heading { [block.text] } else { sentences.split(block.text) }
    var introduction = block.introduction.map(earlier => last_sentences[earlier])
    for position, text in texts {
      width = text.char_count()
      page.push(Sentence { text, width, is_heading, starts_block: position == 0, introduction })
      if is_chained { introduction = page.sentences.size - 1 }
    }

    last_sentences.push(page.sentences.size - 1)
  }

  page
}

fn Page.push(edit self, take sentence: Sentence) {
  require if sentence.introduction is some(earlier) { earlier < @sentences.size }

  @sentences.push(sentence)
}
