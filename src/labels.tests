test "a label's kind doesn't depend on its case or punctuation" {
  pattern = each("(#) A", "#) A", "#. A")
  for (bare, kind) in [("12", Kind.number), ("3.2", :number), ("c", :letter), ("xiv", :roman)] {
    expect read(pattern.replace("#", bare))?.kind == kind
    expect read(pattern.replace("#", bare.upper_ascii()))?.kind == kind
  }
}

test "every Roman numeral from i to xxxix is a label" {
  var numeral = "i".repeat(each(1..40))
  for (long, short) in [("iiiii", "v"), ("vv", "x"), ("viiii", "ix"), ("iiii", "iv")] {
    numeral = numeral.replace(long, short)
  }

  expect read("({numeral}) A")?.kind == :roman
}

test "other words aren't labels" {
  text =
    each("xl. A", "xxxx. A", "iiii. A", "vx. A", "Mix. A", "xé. A", "() A", ". A", "ii A", "(ii)")
  expect read(text) is none
}
