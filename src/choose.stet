// Chooses the passages to show. A passage is a sentence with all of the introductions that it
// needs.
import ./page { Page }
import ./selection { Allowance, Selection }
import ./words { Query }

// What showing a passage would add to the excerpt.
data Offer {
  length: Int,            // characters, counting separators and ellipses
  charge: Int,            // the characters of its introductions that aren't shown yet
  new_words: List<Size>,  // the search words that it or they would be the first to cover
}

// Returns none if no passage with a search word fits.
pub fn choose(page: Page, query: Query, allowance: Allowance) -> Selection? {
  claim if result is some(chosen) { chosen.allowance == allowance }

  if page.sentences.is_empty() { return none }

  // For each sentence, its search words that the excerpt doesn't cover yet.
  var wanted = page.sentences.map(sentence => query.words_in(sentence.text))
  var chosen = Selection.new(page, allowance)
  while best_passage(chosen, wanted) is some((at, offer)) {
    show_passage(edit chosen, at)
    for edit words in wanted { words.retain(word => not offer.new_words.has(word)) }
  }

  if not chosen.shown.has(true) { return none }
  follow_introductions(edit chosen)
  chosen
}

// Of the sentences that have a wanted word and fit, returns the earliest that ranks highest.
fn best_passage(chosen: Selection, wanted: [List<Size>]) -> (Size, Offer)? {
  offers = price_passages(chosen, wanted)
  var best: Size? = none, best_rank = (0, 0, false, 0)
  for at, priced in offers {
    offer = priced else continue
    is_body = not chosen.page.sentences[at].is_heading
    rank = (Int(offer.new_words.size), Int(wanted[at].size), is_body, -offer.charge)
    if not wanted[at].is_empty() and rank > best_rank {
      best = at
      best_rank = rank
    }
  }

  at = try best
  (at, try offers[at])
}

// Returns an offer for each sentence that's hidden and would fit. An introduction comes before what
// it introduces, so each offer builds on an earlier one, however deep the page's lists go.
fn price_passages(chosen: Selection, wanted: [List<Size>]) -> List<Offer?> {
  var offers = List<Offer?>()
  for at in 0..chosen.shown.size { offers.push(price(chosen, at, wanted[at], offers)) }
  offers
}

fn price(chosen: Selection, at: Size, words: [Size], earlier_offers: [Offer?]) -> Offer? {
  if chosen.shown[at] { return none }

  introduction = chosen.page.sentences[at].introduction
  var offer = Offer { length: 0, charge: 0, new_words: [] }
  if introduction is some(earlier) and not chosen.shown[earlier] {
    offer = try earlier_offers[earlier]
    offer.charge += chosen.page.sentences[earlier].width
  }

  follows_shown = at > 0 and (chosen.shown[at - 1] or introduction == at - 1)
  offer.length += chosen.growth(at, follows_shown)
  if offer.length > chosen.room { return none }
  for word in words { offer.new_words.push_unique(word) }
  offer
}

fn show_passage(edit chosen: Selection, at: Size) {
  var hidden = List<Size>(), next: Size? = at
  while next is some(needed) and not chosen.shown[needed] {
    hidden.push(needed)
    next = chosen.page.sentences[needed].introduction
  }

  for _, needed in reverse hidden {
    if not chosen.show(needed) { panic("a passage that was priced to fit has room") }
  }
}

// A heading or an introduction says little by itself, so it gets what comes next if there's room.
fn follow_introductions(edit chosen: Selection) {
  sentences = chosen.page.sentences
  var is_followed = List.filled(sentences.size, false)
  for at, sentence in sentences {
    if chosen.shown[at] and sentence.introduction is some(earlier) { is_followed[earlier] = true }
  }

  for at in 1..sentences.size {
    is_bare = chosen.shown[at - 1] and not is_followed[at - 1]
    if is_bare and sentences[at].introduction == at - 1 { _ = chosen.show(at) }
  }
}
