import ./page { Block }

fn three_sentences() -> Page { Page.new("", [Block { text: "One. Two. Three." }]) }

test "each gap has one ellipsis" {
  source = three_sentences()
  var selection = Selection.new(source, 100)
  expect selection.show(1)
  expect selection.pieces() == [:ellipsis, :sentence(1), :ellipsis]
  expect selection.show(0) and selection.show(2)
  expect selection.pieces() == [:sentence(0), :sentence(1), :sentence(2)]
}

test "the ellipses and the spaces count against the allowance" {
  source = three_sentences()
  var exact = Selection.new(source, "… Two. …".char_count()), short = Selection.new(source, 7)
  expect exact.show(1) and exact.room == 0
  expect not short.show(1) and short.pieces() == [:ellipsis]
}
