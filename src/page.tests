fn introductions(blocks: [Block]) -> List<List<Size>> {
  Page.new("", blocks).sentences.map(sentence => sentence.introductions)
}

test "each sentence of a plain paragraph needs only the heading" {
  blocks = [
    Block { text: "Fees. Refunds", kind: :heading },
    Block { text: "One. Two. Three.", introductions: [0] },
  ]
  expect introductions(blocks) == [[], [0], [0], [0]]
}

test "an item needs all of its introduction, and its own start" {
  blocks = [
    Block { text: "You cannot apply in these cases. For example:" },
    Block { text: "You have a visa. Cancel it.", kind: :item, introductions: [0] },
    Block { text: "You are under 18.", kind: :item, introductions: [0] },
  ]
  expect introductions(blocks) == [[], [0], [1], [2], [1]]
}

test "an item with two introductions needs all of both" {
  blocks = [
    Block { text: "You cannot apply. For example:" },
    Block { text: "This is new. Read it all." },
    Block { text: "You have a visa. Cancel it.", kind: :item, introductions: [0, 1] },
  ]
  expect introductions(blocks) == [[], [0], [], [2], [1, 3], [4]]
}
