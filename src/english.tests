fn is_match(a: Str, b: Str) -> Bool { matching_words(a).has(b) }

test "the forms of one base all match each other" {
  forms = each(
    "visa visas",
    "work works worked working",
    "pass passes",
    "tax taxes taxed",
    "buzz buzzes",
    "match matches",
    "finish finishes",
    "veto vetoes vetoed",
    "use uses used using",
    "apply applies applied applying",
    "cancel cancels canceled cancelled cancelling",
    "pay pays paying paid",
    "child children",
    "lose loses losing lost",
    "fee fees feed",
  )
    .split(' ')
    .list()
  expect forms.all(a => forms.all(b => is_match(a, b)))
}

test "words with no base in common don't match" {
  (a, b) = each(
    ("care", "cars"),
    ("car", "cares"),
    ("note", "not"),
    ("go", "going"),
    ("us", "used"),
    ("the", "thing"),
    ("can", "cans"),
    ("gets", "getting"),
    ("month", "monthes"),
    ("visa", "visaaed"),
    ("repay", "repaid"),
    ("1990", "1990s"),
    ("gov.uk", "gov.uks"),
    ("виза", "визаs"),
  )
  expect not is_match(a, b) and not is_match(b, a)
  expect is_match(a, a) and is_match(b, b)
}

// The model takes endings off a word, where the code puts them on a base.
fn model_bases(word: Str) -> List<Text> {
  var bases: List<Text> = [word]
  if word.strip_suffix("s") is some(stem) { bases.push(stem) }
  for end in ["s", "x", "z", "ch", "sh", "o"] {
    if word.ends_with("{end}es") { bases.push(word[..word.size - 2]) }
  }

  for end in ["ed", "ing"] {
    stem = word.strip_suffix(end) else continue
    bases.append([stem, stem + "e"])
    if stem.bytes is [.., a, b] and a == b and b is not 'a' | 'e' | 'i' | 'o' | 'u' {
      bases.push(stem[..stem.size - 1])
    }
  }

  if word.ends_with("ies") or word.ends_with("ied") { bases.push(word[..word.size - 3] + "y") }
  if word == "paid" { bases.push("pay") }
  if word == "children" { bases.push("child") }
  if word == "lost" { bases.push("lose") }
  bases.filter(base => {
    base.size >= 3 and base.bytes.all(c => c.is_letter()) and not is_filler(base)
  })
}

test "two words match just if a model finds a base that they share" {
  start = each("", "d", "th", "pa", "lo", "ca", "chil", "a1", "stu")
  var all = Set<Text>()
  for middle in "- a e o y i s ss x z zz ch sh h n nn d dd st".split(' ') {
    for end in "- e y s es d ed ing ies ied eed eing ings ren".split(' ') {
      all.add("{start}{middle}{end}".replace("-", ""))
    }
  }

  known = all.keys().map(word => (copy word, model_bases(word)))
  for (word, bases) in known {
    found = Set.of(matching_words(word))
    for (other, other_bases) in known {
      expect found.has(other) == (word == other or bases.any(base => other_bases.has(base)))
    }
  }
}
