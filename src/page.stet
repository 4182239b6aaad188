// A page as a list of sentences, each of which knows the sentences that it can't be shown without.
part proofs/page

import ./cues
import ./sentences

// A `paragraph`'s sentences can be shown apart, unless a list is typed in it. Each of an `item`'s
// needs those before it. A `heading` is never split.
pub type Kind = heading | paragraph | item

// One run of a page's text. Its `introductions` are the positions of earlier blocks: the heading,
// paragraphs or outer item that it stands directly under. A marker is what stands for the page's
// layout at the start of the text: a bullet, a step's number, or a line of a row's first bars. A
// label that the author typed isn't one.
pub data Block {
  text: Text,
  kind: Kind = :paragraph,
  introductions: List<Size> = [],
  marker_size: Size = 0,  // how many bytes at the start of `text` are its marker, as in "3. "
} where not text.is_empty()

// Makes it need a block that stands over all that has come since. So any introduction since that
// block is under it already.
pub fn Block.put_under(edit self, above: Size) {
  if @introductions.all(earlier => earlier < above) { @introductions.push(above) }
}

pub type Sentence {
  pub readonly text: Text,
  pub readonly width: Size,
  pub readonly marker_size: Size,
  pub readonly is_heading: Bool,
  pub readonly starts_block: Bool,
  pub readonly introductions: List<Size>,  // positions of sentences, which may have their own
  pub readonly block: ProofOnly<Size>,     // the position of the block that it came from
}
  claim @width == @text.char_count() and @width >= 1

// The text that's searched. A marker isn't the page's text, so it's never a match.
pub fn Sentence.after_marker(self) -> Str { @text[@marker_size..] }

// Whether it's only a marker: a step's number, or the bars of a row's empty first cells.
pub fn Sentence.is_marker_line(self) -> Bool { @marker_size == @text.size }

pub type Page { pub readonly title: Text, pub readonly sentences: List<Sentence> }
  claim every at, sentence in @sentences {
    every earlier in sentence.introductions { earlier < at }
  }

// Whether no sentence that's shown is without its introductions.
pub spec fn Page.is_introduced(self, shown: [Bool]) -> Bool {
  shown.size == @sentences.size and every at, sentence in @sentences {
    if shown[at] {
      every earlier in sentence.introductions { shown[earlier] }
    }
  }
}

// Whether the sentence `other` is the sentence `at`, or one that it can't be shown without.
pub spec fn Page.needs(self, at: Int, other: Int) -> Bool {
  decreases at
  claim if result { 0 <= other <= at }

  sentence = @sentences.get(at) else return false
  at == other or any earlier in sentence.introductions { earlier < at and @needs(earlier, other) }
}

// Whether a sentence that's shown has every sentence of the blocks that introduce its own, and in
// an item, every sentence before it.
pub spec fn Page.keeps_blocks(self, blocks: [Block], shown: [Bool]) -> Bool {
  shown.size == @sentences.size and every at, sentence in @sentences {
    if shown[at] and blocks.get(sentence.block) is some(block) {
      every other_at, other in @sentences {
        if block.introductions.has(other.block)
            or (block.kind == :item and other.block == sentence.block and other_at < at) {
          shown[other_at]
        }
      }
    }
  }
}

// All of the text that came from one block, but its white space.
pub spec fn ink_from(all: [Sentence], block: Int) -> [u8] {
  all.flat_map(sentence => if sentence.block == block { sentences.ink(sentence.text) } else { [] })
}

pub fn Page.new(take title: Text, blocks: [Block]) -> Page {
  claim result.title == title
  claim every sentence in result.sentences { sentence.block < blocks.size }
  claim every at, block in blocks { ink_from(result.sentences, at) == sentences.ink(block.text) }
  claim is_linked(result.sentences, blocks)
  claim every shown: List<Bool> {
    if result.is_introduced(shown) { result.keeps_blocks(blocks, shown) }
  } by {
    blocks_are_kept(result, blocks, shown)
  }

  var introduces = List.filled(blocks.size, false)
  for at, block in blocks {
    for done, earlier in block.introductions {
      invariant every b in 0..blocks.size {
        introduces[b]
          == (blocks[..at].any(later => later.introductions.has(b))
            or block.introductions[..done].has(b))
      }

      introduces[earlier] = true
    }
  }

  var all = List<Sentence>(), last_sentences = List<Size>()
  for at, block in blocks {
    invariant last_sentences.size == at and ends_blocks(all, last_sentences)

    // A new block only adds sentences at the end, so it leaves the earlier links as they were.
    invariant is_linked(all, blocks)
    invariant every b in 0..at { ink_from(all, b) == sentences.ink(blocks[b].text) }

    // What a block introduces needs its last sentence, and through that all of the others.
    is_chained = introduces[at] or block.kind != :paragraph or cues.has_run_in_list(block.text)
    introductions = block.introductions.map(earlier => last_sentences[earlier])
    add_block(edit all, proof_only(at), block, introductions, is_chained)
    last_sentences.push(all.size - 1)
  }

  Page { title, sentences: all }
}

fn add_block(
  edit all: List<Sentence>,
  at: ProofOnly<Size>,
  block: Block,
  introductions: List<Size>,
  is_chained: Bool,
) {
  claim is_extended(old all, all, at, introductions, is_chained)
  claim every b: Size {
    ink_from(all, b) == ink_from(old all, b) + if b == at { sentences.ink(block.text) } else { [] }
  }

  is_heading = block.kind == :heading
  texts: List<Text> = if is_heading {
    [block.text]
  } else {
    sentences.split(block.text, block.marker_size)
  }

  for position, text in texts {
    invariant all.size == (old all).size + position
    invariant every b: Size {
      ink_from(all, b)
        == ink_from(old all, b)
          + if b == at {
            texts[..position].flat_map(sentence => sentences.ink(sentence))
          } else {
            []
          }
    }

    starts_block = position == 0
    all.push(Sentence {
      text,
      width: text.char_count(),
      marker_size: if starts_block { block.marker_size } else { 0 },
      is_heading,
      starts_block,
      introductions: if is_chained and not starts_block { [all.size - 1] } else { introductions },
      block: at,
    })
  }
}
