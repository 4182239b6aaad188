test "a label's kind doesn't depend on its case or punctuation" {
  pattern = each("(#) A", "#) A", "#. A")
  for (bare, kind) in [("12", Kind.number), ("3.2", :number), ("c", :letter), ("xiv", :roman)] {
    expect read(pattern.replace("#", bare))?.kind == kind
    expect read(pattern.replace("#", bare.upper_ascii()))?.kind == kind
  }
}

test "every Roman numeral from i to xxxix is a label" {
  var numeral = "i".repeat(each(1..40))
  for (long, short) in [("iiiii", "v"), ("vv", "x"), ("viiii", "ix"), ("iiii", "iv")] {
    numeral = numeral.replace(long, short)
  }

  expect read("({numeral}) A")?.kind == :roman
}

test "a word that's only like a Roman numeral, or has no punctuation or item, isn't a label" {
  text =
    each("xl. A", "xxxx. A", "iiii. A", "vx. A", "Mix. A", "xé. A", "() A", ". A", "ii A", "(ii)")
  expect read(text) is none
}

test "a shape, an arrow, a tick or a symbol font's bullet is a label" {
  (first, last) = each((0x2190, 0x21ff), (0x25a0, 0x27bf), (0x2b00, 0x2bff), (0xf020, 0xf0ff))
  space = each(" ", "")
  for code in first..=last {
    bullet = Char.of(u32(code)) else panic("it's a character")
    expect read("{bullet}{space}You")?.kind == :bullet
  }
}

test "a label is the same with no space before its item's first word" {
  label = each("-", "–", "1.", "12)", "(3)", "3.2.", "(a)", "b)", "(iv)", "(2B)")
  expect read("{label} You") is not none
  expect read("{label}{each("You", "you have", "Été")}") == read("{label} You")
}

test "a label that's put in between two others is of their kind" {
  (between, next) = each(("(1A)", "(2)"), ("12a.", "13."), ("(aa)", "(b)"), ("(za)", "(b)"))
  expect read("{between} You")
    == Label { ..(read("{next} You") else panic("it's one")), letter: none }
}

test "a figure, a name or an abbreviation isn't a label" {
  text = each("-5 points", "1.5 kg", "e.g. A", "U.S. A", "a.m", "(UK) A", "£5. A", "© A", "*A note")
  expect read(text) is none
}
