// Chooses the passages to show. A passage is a sentence with all of the introductions that it
// needs.
part proofs/choose

import ./page { Page }
import ./selection { Allowance, Selection, spaced_length }
import ./words { Query }

// What showing a passage would add to the excerpt.
data Offer {
  length: Int,            // characters, counting separators and ellipses
  charge: Int,            // the characters of its introductions that aren't shown yet
  new_words: List<Size>,  // the search words that it or they would be the first to cover
}

// Whether any excerpt at all could show the sentence `at` with its introductions, and fit.
pub spec fn can_fit(page: Page, at: Int, allowance: Int) -> Bool {
  any shown: List<Bool> {
    page.is_introduced(shown)
      and shown.get(at) == true
      and selection.wording(page, shown).char_count() <= allowance
  }
}

// Returns none if no passage with a search word fits.
pub fn choose(page: Page, query: Query, allowance: Allowance) -> Selection? {
  claim if result is some(chosen) {
    identical(chosen.page, page)
      and chosen.allowance == allowance
      and any at, sentence in page.sentences {
        chosen.shown[at] and not query.matches(sentence.after_marker()).is_empty()
      }
  }

  claim if result is none {
    every at, sentence in page.sentences {
      if not query.matches(sentence.after_marker()).is_empty() { not can_fit(page, at, allowance) }
    }
  }

  if page.sentences.is_empty() { return none }

  // For each sentence, its search words that the excerpt doesn't cover yet.
  var (wanted, typed_counts) = find_words(page, query)
  var chosen = Selection.new(page, allowance)
  spec first_wanted = wanted
  spec empty = chosen

  while best_passage(chosen, wanted, typed_counts) is some((at, offer)) {
    invariant is_grown(empty, chosen) and wanted.size == page.sentences.size
    invariant (wanted == first_wanted and identical(chosen, empty))
      or any other, words in first_wanted { chosen.shown[other] and not words.is_empty() }

    show_passage(edit chosen, at)
    for edit words in wanted { words.retain(word => not offer.new_words.has(word)) }
  }

  prove every at in 0..page.sentences.size {
    if can_fit(page, at, allowance) { cost(empty, [at]) <= empty.room }
  } by {
    passage_is_shortest(empty, at)
  }

  if not chosen.shown.has(true) { return none }
  follow_introductions(edit chosen)
  chosen
}

// Returns each sentence's search words, and how many of the typed words its passage has.
fn find_words(page: Page, query: Query) -> (List<List<Size>>, List<Size>) {
  claim result.0.size == page.sentences.size
  claim every at, sentence in page.sentences {
    result.0[at].is_empty() == query.matches(sentence.after_marker()).is_empty()
  }

  var searched = List<List<Size>>(), typed = List<(Size, Size)>()
  searched.reserve(page.sentences.size)
  for at, sentence in page.sentences {
    (search_words, typed_words) = query.words_in(sentence.after_marker())
    searched.push(search_words)
    for word in typed_words { typed.push((at, word)) }
  }

  (searched, count_in_passages(page, typed))
}

// Given pairs of a sentence and a word in it, returns how many different words each passage has. It
// takes 64 words at a time, so that a sentence only needs one number, however long the search is.
fn count_in_passages(page: Page, places: [(Size, Size)]) -> List<Size> {
  var counts = List.filled(page.sentences.size, Size(0))
  for _, batch in places.group_by(((_, word)) => word / 64) {
    var bits = List.filled(page.sentences.size, u64(0))
    for (at, word) in batch { bits[at] |= u64(1) << (word % 64) }
    for at, sentence in page.sentences {
      for earlier in sentence.introductions { bits[at] |= bits[earlier] }
      counts[at] += bits[at].count_ones()
    }
  }

  counts
}

// Of the sentences that have a wanted word and fit, returns the earliest that ranks highest.
fn best_passage(chosen: Selection, wanted: [List<Size>], typed_counts: [Size]) -> (Size, Offer)? {
  claim if result is some((at, _)) { is_candidate(chosen, wanted, at) }
  claim if result is none {
    every at in 0..chosen.shown.size { not is_candidate(chosen, wanted, at) }
  }

  offers = price_passages(chosen, wanted)
  var best: Size? = none, best_rank = (0, 0, false, 0, 0)
  for at, priced in offers {
    invariant match best {
      some(earlier) => is_candidate(chosen, wanted, earlier) and offers[earlier] is not none
      none => best_rank == (0, 0, false, 0, 0)
        and every earlier in 0..at { not is_candidate(chosen, wanted, earlier) }
    }

    offer = priced else continue
    is_body = not chosen.page.sentences[at].is_heading
    typed = Int(typed_counts[at])
    rank = (Int(offer.new_words.size), Int(wanted[at].size), is_body, typed, -offer.charge)
    if not wanted[at].is_empty() and rank > best_rank {
      best = at
      best_rank = rank
    }
  }

  at = try best
  (at, try offers[at])
}

// The positions of some hidden sentences, in page order. It stands for them and all that they need.
type Needs = List<Size>

spec fn are_needs(chosen: Selection, needs: [Size]) -> Bool {
  every i, at in needs {
    at < chosen.shown.size and not chosen.shown[at] and every j in 0..i { needs[j] < at }
  }
}

// Adds the hidden introductions of the sentence `at`.
fn add_introductions(edit needs: Needs, chosen: Selection, at: Size) {
  proved require at < chosen.shown.size and are_needs(chosen, needs)
  spec introductions = chosen.page.sentences[at].introductions
  claim are_needs(chosen, needs)
  claim every other in 0..chosen.shown.size {
    needs.has(other)
      == ((old needs).has(other) or (introductions.has(other) and not chosen.shown[other]))
  }

  for earlier in chosen.page.sentences[at].introductions {
    place = needs.partition_point(needed => needed < earlier)
    if not chosen.shown[earlier] and needs.get(place) != earlier { needs.insert(place, earlier) }
  }
}

// The offers worked out so far, for single sentences and for several that are needed together.
type Prices { single: List<Offer?> = [], joint: Map<Needs, Offer?> = Map() }

// Longer lists of needs are priced afresh, since a deep page has too many of them to keep.
const max_joint_size = 4

// Returns an offer for each sentence that's hidden and would fit. An introduction comes before what
// it introduces, so each offer builds on an earlier one, however deep the page's lists go.
fn price_passages(chosen: Selection, wanted: [List<Size>]) -> List<Offer?> {
  claim result.size == chosen.shown.size and are_offers(chosen, result)

  var prices = Prices {}, needs: Needs = []
  for at in 0..chosen.shown.size {
    invariant prices.single.size == at and prices.are_right(chosen)

    needs.clear()
    add_introductions(edit needs, chosen, at)
    may_fit = not chosen.shown[at] and needs.all(earlier => prices.single[earlier] is not none)
    prove every earlier in needs { cost(chosen, [earlier]) <= cost(chosen, [at]) } by {
      introduction_costs_less(chosen, at, earlier)
    }

    offer = if may_fit { prices.of(needs, chosen, wanted) } else { none }
    proof if may_fit { step_cost(chosen, needs, [at], at) }
    prices.single.push(extended(offer, needs.last(), chosen, at, wanted[at]))
  }

  prices.single
}

// Two introductions can share others, such as a heading, so their offers can't just be added. This
// sets aside the last sentence until what's left has an offer, and then puts each one back.
fn Prices.of(edit self, needs: Needs, chosen: Selection, wanted: [List<Size>]) -> Offer? {
  proved require are_needs(chosen, needs) and @are_right(chosen)
  claim is_price(chosen, needs, result)
  claim identical(@single, old @single) and @are_right(chosen)

  if needs.is_empty() { return Offer { length: 0, charge: 0, new_words: [] } }
  if needs is [only] { return @single[only] }
  if @joint.get(needs) is some(known) { return known }

  var set_aside = List<(Size, Needs?)>(), rest = copy needs
  spec var stages: List<Needs> = [needs]
  while rest.size > 1 and (rest.size > max_joint_size or not @joint.has(rest)) {
    invariant are_needs(chosen, rest) and are_stages(chosen, stages, set_aside)
    invariant stages.size == set_aside.size + 1
      and stages[0] == needs
      and stages[set_aside.size] == rest

    key: Needs? = if rest.size <= max_joint_size { rest } else { none }
    spec before = rest
    at = rest.remove(rest.size - 1)
    set_aside.push((at, key))
    add_introductions(edit rest, chosen, at)

    // Each stage is the one before it, with its last sentence swapped for what that needs.
    prove is_step(chosen, rest, before)
    spec stages = stages + [rest]
  }

  var offer = @of(rest, chosen, wanted), last: Size? = rest.last()
  while set_aside.pop() is some((at, key)) {
    invariant is_price(chosen, stages[set_aside.size], offer)
      and last == stages[set_aside.size].last()

    proof step_cost(chosen, stages[set_aside.size + 1], stages[set_aside.size], at)
    offer = extended(offer, last, chosen, at, wanted[at])

    // So the offer that's kept is the price of just these needs.
    prove is_price(chosen, stages[set_aside.size], offer)
    if key is some(together) { @joint[together] = offer }
    last = at
  }

  offer
}

// Adds the later sentence `at`, which has `words`, to an offer that ends at `last`, if there's
// room.
fn extended(
  take priced: Offer?,
  last: Size?,
  chosen: Selection,
  at: Size,
  words: [Size],
) -> Offer? {
  var offer = try priced
  if last is some(earlier) { offer.charge += chosen.page.sentences[earlier].width }

  follows_shown = at > 0 and (chosen.shown[at - 1] or last == at - 1)
  offer.length += chosen.growth(at, follows_shown)
  if offer.length > chosen.room { return none }
  for word in words { offer.new_words.push_unique(word) }
  offer
}

// Whether `after` is for the same page and allowance, and still shows all that `before` did.
spec fn is_grown(before: Selection, after: Selection) -> Bool {
  identical(after.page, before.page)
    and after.allowance == before.allowance
    and every at, is_shown in before.shown {
      if is_shown { after.shown[at] }
    }
}

fn show_passage(edit chosen: Selection, at: Size) {
  proved require at < chosen.shown.size
    and not chosen.shown[at]
    and cost(chosen, [at]) <= chosen.room
  claim never panics
  claim chosen.shown[at] and is_grown(old chosen, chosen)

  spec passage = with_needs(chosen, [at])
  proof passage_is_introduced(chosen, at)
  var hidden = List<Size>(), needs: Needs = [at]
  while needs.pop() is some(needed) {
    invariant are_needs(chosen, needs) and (hidden.has(at) or needs.has(at))
    invariant (every other in needs { passage[other] }) and every other in hidden { passage[other] }
    invariant every i, later in hidden {
      later < chosen.shown.size
        and not chosen.shown[later]
        and (every j in 0..i { later < hidden[j] })
        and (every earlier in needs { earlier < later })
        and every earlier in chosen.page.sentences[later].introductions {
          chosen.shown[earlier] or hidden.has(earlier) or needs.has(earlier)
        }
    }

    hidden.push(needed)
    add_introductions(edit needs, chosen, needed)
  }

  for left, needed in reverse hidden {
    invariant is_grown(old chosen, chosen)
    invariant every i, other in hidden { chosen.shown[other] == (i >= left) }
    invariant every other, is_shown in chosen.shown {
      if is_shown { passage[other] }
    }

    proof selection.more_is_longer(
      chosen.page,
      chosen.shown.with_item_at(needed, true),
      passage,
      passage.size,
    )
    if not chosen.show(needed) { panic("a passage that was priced to fit has room") }
  }
}

// A heading or an introduction says little by itself, so it gets what comes next if there's room.
fn follow_introductions(edit chosen: Selection) {
  claim is_grown(old chosen, chosen)

  sentences = chosen.page.sentences
  var is_followed = List.filled(sentences.size, false)
  for at, sentence in sentences {
    if not chosen.shown[at] { continue }
    for earlier in sentence.introductions { is_followed[earlier] = true }
  }

  for at in 1..sentences.size {
    is_bare = chosen.shown[at - 1] and not is_followed[at - 1]
    if is_bare and sentences[at].introductions.has(at - 1) { show_next(edit chosen, at) }
  }
}

// Shows the sentence after one that's shown, if it fits and needs nothing else that's hidden. A
// line such as a step's number says nothing alone, so it only comes with the sentence after it.
fn show_next(edit chosen: Selection, first: Size) {
  claim is_grown(old chosen, chosen)

  sentences = chosen.page.sentences
  markers = sentences[first..].find_where(sentence => not sentence.is_marker_line()) else return
  end = first + markers + 1

  var growth = 0
  for at in first..end {
    invariant every done in first..at { is_next(chosen, first, done) }

    if not is_next(chosen, first, at) { return }
    growth += chosen.growth(at, follows_shown: true)
  }

  if growth > chosen.room { return }
  for at in first..end {
    invariant is_grown(old chosen, chosen)
    invariant every other in first..end { chosen.shown[other] == (other < at) }

    if not chosen.show(at) { panic("sentences that fit together have room") }
  }
}

// Whether the sentence `at` is hidden, and needs nothing hidden from before `first`.
fn is_next(chosen: Selection, first: Size, at: Size) -> Bool {
  needs = chosen.page.sentences[at].introductions
  not chosen.shown[at] and needs.all(earlier => earlier >= first or chosen.shown[earlier])
}
