// The sentences that an excerpt shows. Whatever chooses them, a Selection can't hold a sentence
// without its introductions, outgrow its allowance, or hide a gap.
import ./page { Page }

pub type Allowance = Int where it >= 1

// An excerpt is its pieces, with one character of white space between each two.
pub type Piece = sentence(Size) | ellipsis

pub type Selection {
  pub readonly page: read Page,
  pub readonly allowance: Allowance,
  pub readonly shown: List<Bool>,
  pub readonly room: Int,  // how many characters of the allowance are left
}
  claim @shown.size == @page.sentences.size
  claim every at, sentence in @page.sentences {
    if @shown[at] {
      every earlier in sentence.introductions { @shown[earlier] }
    }
  }
  claim @room >= 0 and @room == @allowance + 1 - spaced_length(@page, @shown, @shown.size)

// The length of the pieces for the first `count` sentences, with a space after each piece.
pub spec fn spaced_length(page: Page, shown: [Bool], count: Int) -> Int {
  if count <= 0 or count > shown.size or count > page.sentences.size { return 0 }
  at = count - 1
  spaced_length(page, shown, at)
    + if shown[at] {
      page.sentences[at].width + 1
    } else if at == 0 or shown[at - 1] {
      2
    } else {
      0
    }
}

// Starts with nothing shown, which takes one ellipsis.
pub fn Selection.new(page: Page, allowance: Allowance) -> Selection {
  require not page.sentences.is_empty()
  claim result.allowance == allowance and result.shown.all(is_shown => not is_shown)
  claim identical(result.page, page)

  shown = List.filled(page.sentences.size, false)
  Selection { page, allowance, shown, room: allowance - 1 }
}

// How much longer the excerpt gets if it gains the hidden sentence `at`. That can split a gap in
// two, shorten it or close it.
pub fn Selection.growth(self, at: Size, follows_shown: Bool) -> Int {
  gap_before = at > 0 and not follows_shown
  gap_after = at + 1 < @shown.size and not @shown[at + 1]
  @page.sentences[at].width + 1 + 2 * (Int(gap_before) + Int(gap_after) - 1)
}

// Shows a hidden sentence whose introductions are shown. Returns false if there's no room for it.
pub fn Selection.show(edit self, at: Size) -> Bool {
  proved require at < @shown.size and not @shown[at]
  proved require every earlier in @page.sentences[at].introductions { @shown[earlier] }
  spec wanted = (old @shown).with_item_at(at, true)
  claim result == (spaced_length(@page, wanted, wanted.size) - 1 <= @allowance)
  claim @shown == if result { wanted } else { old @shown }
  claim @allowance == old @allowance and identical(@page, old @page)

  proof showing_one(@page, @shown, at, @shown.size)
  growth = @growth(at, follows_shown: at > 0 and @shown[at - 1])
  if growth > @room { return false }
  @shown[at] = true
  @room -= growth
  true
}

pub spec fn width(page: Page, piece: Piece) -> Int {
  match piece {
    :sentence(at) => if page.sentences.get(at) is some(sentence) {
      sentence.text.char_count()
    } else {
      0
    }
    :ellipsis => 1
  }
}

pub spec fn spelling(page: Page, piece: Piece) -> [u8] {
  match piece {
    :sentence(at) => if page.sentences.get(at) is some(sentence) { sentence.text.bytes } else { [] }
    :ellipsis => "…".bytes
  }
}

// Some pieces as text, with a space after each.
pub spec fn spelled(page: Page, pieces: [Piece]) -> [u8] {
  claim result.char_count() == pieces.sum(piece => width(page, piece) + 1)

  last = pieces.last() else return []
  spelled(page, pieces[..pieces.size - 1]) + spelling(page, last) + " "
}

// What an excerpt reads as: the sentences that are shown, and an ellipsis for each run of others.
pub spec fn wording(page: Page, shown: [Bool]) -> [u8] {
  spaced = spaced_wording(page, shown, shown.size)
  spaced[..max(spaced.size - 1, 0)]
}

pub spec fn spaced_wording(page: Page, shown: [Bool], count: Int) -> [u8] {
  if count <= 0 or count > shown.size or count > page.sentences.size { return [] }
  at = count - 1
  before = spaced_wording(page, shown, at)
  if shown[at] { return before + page.sentences[at].text.bytes + " " }
  if at == 0 or shown[at - 1] { before + "… " } else { before }
}

pub fn Selection.pieces(self) -> List<Piece> {
  claim spelled(@page, result) == spaced_wording(@page, @shown, @shown.size)

  // The pieces and the spaces between them fit.
  claim result.sum(piece => width(@page, piece) + 1) - 1 <= @allowance

  // They're the chosen sentences, in page order, and none is without its introductions.
  claim every at, is_shown in @shown { result.has(:sentence(at)) == is_shown }
  claim every i, first in result {
    every j, second in result {
      if i < j and first is :sentence(a) and second is :sentence(b) { a < b }
    }
  }

  claim every piece in result {
    if piece is :sentence(at) {
      every earlier in @page.sentences[at].introductions { result.has(:sentence(earlier)) }
    }
  }

  // Only an ellipsis can stand between a sentence and anything but its neighbor on the page.
  claim every i, piece in result {
    if piece is :sentence(at) {
      (if i == 0 { at == 0 } else if result[i - 1] is :sentence(before) { before == at - 1 })
        and (if i == result.size - 1 { at == @shown.size - 1 })
    }
  }

  var pieces = List<Piece>()
  for at, is_shown in @shown {
    invariant pieces.sum(piece => width(@page, piece) + 1) == spaced_length(@page, @shown, at)
    invariant spelled(@page, pieces) == spaced_wording(@page, @shown, at)
    invariant every piece in pieces {
      if piece is :sentence(a) { a < at and @shown[a] }
    }

    invariant if at == 0 {
      pieces.is_empty()
    } else if @shown[at - 1] {
      pieces.last() == :sentence(at - 1)
    } else {
      pieces.last() == :ellipsis
    }

    if is_shown {
      pieces.push(:sentence(at))
    } else if at == 0 or @shown[at - 1] {
      pieces.push(:ellipsis)
    }
  }

  pieces
}

// Showing a sentence changes only its own part of the length, and the next sentence's.
pub proof fn showing_one(page: Page, shown: [Bool], at: Int, count: Int) {
  require 0 <= at < shown.size == page.sentences.size and not shown[at] and 0 <= count <= shown.size
  claim spaced_length(page, shown.with_item_at(at, true), count)
    == spaced_length(page, shown, count)
      + (if count > at {
        page.sentences[at].width + 1 - 2 * Int(at == 0 or shown[at - 1])
      } else {
        0
      })
      + (if count > at + 1 and not shown[at + 1] { 2 } else { 0 })

  if count > 0 { showing_one(page, shown, at, count - 1) }
}

// An excerpt never gets shorter by showing more, since no sentence is shorter than an ellipsis.
pub proof fn more_is_longer(page: Page, fewer: [Bool], more: [Bool], count: Int) {
  require fewer.size == more.size and every at, is_shown in fewer {
    if is_shown { more[at] }
  }

  claim spaced_length(page, fewer, count) <= spaced_length(page, more, count)

  if count > 0 { more_is_longer(page, fewer, more, count - 1) }
}

pub proof fn wording_length(page: Page, shown: [Bool], count: Int) {
  claim spaced_wording(page, shown, count).char_count() == spaced_length(page, shown, count)

  if count > 0 { wording_length(page, shown, count - 1) }
}
