fn introductions(blocks: [Block]) -> List<Int> {
  Page.new("", blocks).sentences.map(sentence => Int(sentence.introduction else -1))
}

test "each sentence of a plain paragraph needs only the heading" {
  blocks = [
    Block { text: "Fees. Refunds", kind: :heading },
    Block { text: "One. Two. Three.", introduction: 0 },
  ]
  expect introductions(blocks) == [-1, 0, 0, 0]
}

test "an item needs all of its introduction, and its own start" {
  blocks = [
    Block { text: "You cannot apply in these cases. For example:" },
    Block { text: "You have a visa. Cancel it.", kind: :item, introduction: 0 },
    Block { text: "You are under 18.", kind: :item, introduction: 0 },
  ]
  expect introductions(blocks) == [-1, 0, 1, 2, 1]
}
