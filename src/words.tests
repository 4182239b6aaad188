fn found(typed: Str, text: Str) -> List<Text> {
  query = Query.parse(typed) else panic("the test has search words")
  query.matches(text).map(each => copy text[each.start..each.end])
}

test "only whole words match" {
  expect found("visa", "A visa, visas, a revisal (visa).") == ["visa", "visa"]
  expect found("can", "You can't, cannot or can’t.").is_empty()
  expect found("time", "full-time and/or part/time") == ["time", "time"]
  expect found("gov.uk", "Is it on GOV.UK? By post/GOV.UK.¹") == ["GOV.UK", "GOV.UK"]
  expect found("1,500 gov.uk", "Pay £1,500 on GOV.UK, not £500.") == ["1,500", "GOV.UK"]
}

test "case, accents, soft hyphens and a possessive don't matter" {
  expect found("CAFE", "Café cafe\u{301}") == ["Café", "cafe\u{301}"]
  expect found("child", "your child’s or CHILD'S") == ["child’s", "CHILD'S"]
  expect found("passport", "pass\u{ad}port") == ["pass\u{ad}port"]
  expect found("can't", "You can’t") == ["can’t"]
}

test "an address that's written out has no matches" {
  address = each(
    "https://example.org/visa",
    "(http://localhost/a?visa=1).",
    "www.example.org/visa",
    "example.org/visa",
    "gov.uk/visa",
    "example.org:8080/visa",
    "visa-help.example.org",
    "visa@example.org",
    "mailto:visa@example.org",
    "/apply/visa",
    "example.org?visa=1",
    "example.org#visa",
    "www.example.org?visa=1.5",
    "192.0.2.1/visa",
    "localhost:8080/visa",
    "mailto:?subject=visa",
    "visa@example.org.¹",
    "Web/post:visa@example.org",
    "www.example.\u{200b}org/visa",
  )
  expect found("visa", "See {address} for a Visa") == ["Visa"]
}

test "a repeated search word is one word" {
  query = Query.parse("visa VISA fee") else panic("there are words")
  expect query.matches("fee visa").map(each => each.word) == [1, 0]
}

test "a search needs a word" { expect Query.parse(each("", " ", "?! …")) is none }
