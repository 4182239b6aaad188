// Why an offer's running total is the length that its passage would really add.
part of choose

// What would be shown with these sentences and all that they need.
spec fn with_needs(chosen: Selection, needs: [Size]) -> [Bool] {
  claim result.size == chosen.shown.size
  claim every other, is_shown in result {
    is_shown == (chosen.shown[other] or any at in needs { chosen.page.needs(at, other) })
  }

  range_list(0, chosen.shown.size).map(other => {
    chosen.shown[other] or any at in needs { chosen.page.needs(at, other) }
  })
}

// How much longer that would make the excerpt.
spec fn cost(chosen: Selection, needs: [Size]) -> Int {
  count = chosen.shown.size
  spaced_length(chosen.page, with_needs(chosen, needs), count)
    - spaced_length(chosen.page, chosen.shown, count)
}

// Whether there's an offer exactly if `needs` would fit, and it has their length.
spec fn is_price(chosen: Selection, needs: [Size], priced: Offer?) -> Bool {
  match priced {
    some(offer) => offer.length == cost(chosen, needs) and offer.length <= chosen.room
    none => cost(chosen, needs) > chosen.room
  }
}

spec fn are_offers(chosen: Selection, offers: [Offer?]) -> Bool {
  offers.size <= chosen.shown.size and every at in 0..offers.size {
    if chosen.shown[at] { offers[at] is none } else { is_price(chosen, [at], offers[at]) }
  }
}

spec fn Prices.are_right(self, chosen: Selection) -> Bool {
  are_offers(chosen, @single) and every needs, offer in @joint { is_price(chosen, needs, offer) }
}

// Whether `rest` is `needs` with the hidden introductions of its last sentence in place of that.
spec fn is_step(chosen: Selection, rest: [Size], needs: [Size]) -> Bool {
  opaque

  at = needs.last() else return false
  are_needs(chosen, rest) and are_needs(chosen, needs) and every other in 0..chosen.shown.size {
    rest.has(other)
      == ((needs.has(other) and other != at)
        or (chosen.page.sentences[at].introductions.has(other) and not chosen.shown[other]))
  }
}

// Whether each of `stages` is one step from the next, by the sentence that was set aside.
spec fn are_stages(chosen: Selection, stages: [Needs], set_aside: [(Size, Needs?)]) -> Bool {
  stages.size > set_aside.size and every i, aside in set_aside {
    is_step(chosen, stages[i + 1], stages[i])
      and stages[i].last() == aside.0
      and (aside.1 is none or aside.1 == stages[i])
  }
}

// Whether the sentence `at` is hidden, has a wanted word and would fit.
spec fn is_candidate(chosen: Selection, wanted: [List<Size>], at: Size) -> Bool {
  chosen.shown.get(at) == false
    and wanted.get(at) is some(words)
    and not words.is_empty()
    and cost(chosen, [at]) <= chosen.room
}

// A step only goes back to earlier sentences.
proof fn step_is_earlier(chosen: Selection, rest: [Size], needs: [Size]) {
  require is_step(chosen, rest, needs)
  claim needs.last() is some(at)
    and at < chosen.shown.size
    and every earlier in rest { earlier < at }
  claim are_needs(chosen, rest) and are_needs(chosen, needs)
}

// One step adds exactly the last sentence.
proof fn step_adds_one(chosen: Selection, rest: [Size], needs: [Size], at: Int, other: Int) {
  require is_step(chosen, rest, needs) and needs.last() == at and 0 <= other < chosen.shown.size
  claim with_needs(chosen, needs)[other] == (other == at or with_needs(chosen, rest)[other])

  step_is_earlier(chosen, rest, needs)
  prove every earlier in chosen.page.sentences[at].introductions {
    if chosen.shown[earlier] and chosen.page.needs(earlier, other) { chosen.shown[other] }
  } by {
    page.needs_are_shown(chosen.page, chosen.shown, earlier, other)
  }

  prove if with_needs(chosen, needs)[other] { other == at or with_needs(chosen, rest)[other] }
}

proof fn step_cost(chosen: Selection, rest: [Size], needs: [Size], at: Size) {
  require is_step(chosen, rest, needs) and needs.last() == at
  claim at < chosen.shown.size
  claim cost(chosen, needs) - cost(chosen, rest)
    == chosen.page.sentences[at].width
      + 1
      - 2 * Int(at == 0 or chosen.shown[at - 1] or rest.last() == at - 1)
      + 2 * Int(at + 1 < chosen.shown.size and not chosen.shown[at + 1])

  before = with_needs(chosen, rest)
  prove if at > 0 {
    before[at - 1] == (chosen.shown[at - 1] or rest.last() == at - 1)
  }

  prove every other in 0..before.size {
    with_needs(chosen, needs)[other] == (other == at or before[other])
  } by {
    step_adds_one(chosen, rest, needs, at, other)
  }

  // So the step is the same as showing one sentence, whose effect on the length is known.
  prove with_needs(chosen, needs) == before.with_item_at(at, true)
  selection.showing_one(chosen.page, before, at, before.size)
}

// A passage is no shorter than the passage of one of its introductions.
proof fn introduction_costs_less(chosen: Selection, at: Size, earlier: Size) {
  require at < chosen.shown.size and chosen.page.sentences[at].introductions.has(earlier)
  claim cost(chosen, [earlier]) <= cost(chosen, [at])

  selection.more_is_longer(
    chosen.page,
    with_needs(chosen, [earlier]),
    with_needs(chosen, [at]),
    chosen.shown.size,
  )
}

proof fn passage_is_introduced(chosen: Selection, at: Size) {
  require at < chosen.shown.size
  claim chosen.page.is_introduced(with_needs(chosen, [at])) and with_needs(chosen, [at])[at]

  prove every other, sentence in chosen.page.sentences {
    every earlier in sentence.introductions {
      if chosen.page.needs(at, other) { chosen.page.needs(at, earlier) }
    }
  } by {
    page.needs_go_on(chosen.page, at, other, earlier)
  }
}

// If any excerpt with the sentence `at` fits, then the one with just its passage does.
proof fn passage_is_shortest(empty: Selection, at: Size) {
  require at < empty.shown.size and not empty.shown.has(true)
  claim if can_fit(empty.page, at, empty.allowance) { cost(empty, [at]) <= empty.room }

  prove every shown: List<Bool> {
    if empty.page.is_introduced(shown) and shown[at] {
      spaced_length(empty.page, with_needs(empty, [at]), shown.size) - 1
        <= selection.wording(empty.page, shown).char_count()
    }
  } by {
    prove every other in 0..shown.size {
      if empty.page.needs(at, other) { shown[other] }
    } by {
      page.needs_are_shown(empty.page, shown, at, other)
    }

    selection.more_is_longer(empty.page, with_needs(empty, [at]), shown, shown.size)
    selection.wording_length(empty.page, shown, shown.size)
  }
}
