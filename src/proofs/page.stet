// Why a block's introductions become its sentences'.
part of page

// Whether each of a block's later sentences needs the one before it.
spec fn is_chain(blocks: [Block], at: Int) -> Bool {
  blocks.get(at) is some(block)
    and (block.kind != :paragraph
      or cues.has_run_in_list(block.text)
      or blocks.any(later => later.introductions.has(at)))
}

// Whether the sentence `at` is the last that came from `block`, with another block's after it.
spec fn ends_block(all: [Sentence], at: Int, block: Int) -> Bool {
  0 <= at < all.size - 1 and all[at].block == block and all[at + 1].block > block
}

// Whether the sentence `at` needs just the one before it in a chain, or else just the last sentence
// of each block that introduces its own.
spec fn is_link(all: [Sentence], blocks: [Block], at: Int) -> Bool {
  sentence = all.get(at) else return false
  block = blocks.get(sentence.block) else return false
  if at > 0 and all[at - 1].block == sentence.block and is_chain(blocks, sentence.block) {
    return sentence.introductions.size == 1 and sentence.introductions[0] == at - 1
  }

  sentence.introductions.size == block.introductions.size
    and every i, last in sentence.introductions {
      last < at and ends_block(all, last, block.introductions[i])
    }
}

spec fn is_linked(all: [Sentence], blocks: [Block]) -> Bool {
  (every at in 0..all.size { is_link(all, blocks, at) }) and every a in 0..all.size {
    every b in a..all.size { all[a].block <= all[b].block }
  }
}

// Whether `lasts` has the position of the last sentence of each block so far.
spec fn ends_blocks(all: [Sentence], lasts: [Size]) -> Bool {
  (every sentence in all { sentence.block < lasts.size }) and every block, last in lasts {
    last < all.size
      and all[last].block == block
      and (last == all.size - 1 or all[last + 1].block > block)
  }
}

// Whether `after` is `before` with the sentences of one more block.
spec fn is_extended(
  before: [Sentence],
  after: [Sentence],
  block: Int,
  introductions: [Size],
  is_chained: Bool,
) -> Bool {
  after.size > before.size
    and (every at in 0..before.size { identical(after[at], before[at]) })
    and every at in before.size..after.size {
      after[at].block == block
        and if is_chained and at > before.size {
          after[at].introductions.size == 1 and after[at].introductions[0] == at - 1
        } else {
          after[at].introductions == introductions
        }
    }
}

// A sentence of a chain brings all those before it in its block.
proof fn chain_is_shown(page: Page, blocks: [Block], shown: [Bool], first: Int, at: Int) {
  decreases at
  require is_linked(page.sentences, blocks) and page.is_introduced(shown)
  require 0 <= first <= at < shown.size and shown[at]
  require page.sentences[first].block == page.sentences[at].block
  require is_chain(blocks, page.sentences[at].block)
  claim shown[first]

  if first < at { chain_is_shown(page, blocks, shown, first, at - 1) }
}

// A sentence brings all of a block that introduces its own.
proof fn introduction_is_shown(page: Page, blocks: [Block], shown: [Bool], other: Int, at: Int) {
  decreases at
  require is_linked(page.sentences, blocks) and page.is_introduced(shown)
  require 0 <= other < shown.size and 0 <= at < shown.size and shown[at]
  require blocks.get(page.sentences[at].block) is some(block)
    and block.introductions.has(page.sentences[other].block)
  claim shown[other]

  sentence = page.sentences[at]
  if at > 0
      and page.sentences[at - 1].block == sentence.block
      and is_chain(blocks, sentence.block) {
    introduction_is_shown(page, blocks, shown, other, at - 1)
  } else if blocks[sentence.block].introductions.find(page.sentences[other].block) is some(i) {
    chain_is_shown(page, blocks, shown, other, sentence.introductions[i])
  }
}

proof fn blocks_are_kept(page: Page, blocks: [Block], shown: [Bool]) {
  require is_linked(page.sentences, blocks) and page.is_introduced(shown)
  claim page.keeps_blocks(blocks, shown)

  prove every at, sentence in page.sentences {
    every other_at, other in page.sentences {
      if shown[at]
          and blocks.get(sentence.block) is some(block)
          and block.introductions.has(other.block) {
        shown[other_at]
      }
    }
  } by {
    introduction_is_shown(page, blocks, shown, other_at, at)
  }

  prove every at, sentence in page.sentences {
    every other_at, other in page.sentences {
      if shown[at]
          and is_chain(blocks, sentence.block)
          and other.block == sentence.block
          and other_at < at {
        shown[other_at]
      }
    }
  } by {
    chain_is_shown(page, blocks, shown, other_at, at)
  }
}

pub proof fn needs_are_shown(page: Page, shown: [Bool], at: Int, other: Int) {
  decreases at
  require page.is_introduced(shown) and 0 <= at < shown.size
  claim if shown[at] and page.needs(at, other) { shown[other] }

  prove every earlier in page.sentences[at].introductions {
    if shown[earlier] and page.needs(earlier, other) { shown[other] }
  } by {
    needs_are_shown(page, shown, earlier, other)
  }
}

pub proof fn needs_go_on(page: Page, at: Int, other: Int, next: Size) {
  decreases at
  require 0 <= at < page.sentences.size and 0 <= other < page.sentences.size
  claim if page.needs(at, other) and page.sentences[other].introductions.has(next) {
    page.needs(at, next)
  }

  prove every earlier in page.sentences[at].introductions {
    if page.needs(earlier, other) and page.sentences[other].introductions.has(next) {
      page.needs(earlier, next)
    }
  } by {
    needs_go_on(page, earlier, other, next)
  }
}
