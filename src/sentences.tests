import ./helpers { search }

test "text is split after each sentence" {
  expect split("Apply on GOV.UK. Is it free? No! It costs £1.50.")
    == ["Apply on GOV.UK.", "Is it free?", "No!", "It costs £1.50."]
  expect split("申请签证。不收费。") == ["申请签证。", "不收费。"]
  expect split("• Read Part II. It is free.") == ["• Read Part II.", "It is free."]
  expect split("").is_empty()
}

test "a doubtful boundary doesn't split a sentence" {
  text = each(
    "You cannot see Dr. Jones or Mrs. J. Smith.",
    "You cannot use a permit (e.g. Tier 4) or a U.S. Visa.",
    "Do not use https://example.org/?Visa=1 to apply.",
    "Do not tick ‘Employed?’ if you have a visa.",
    "You cannot bring tools, knives etc. (or any weapon).",
    "You cannot use Acme Corp. (or its agents).",
    "You cannot apply after Jan. 5 with a visa.",
    "1. Apply online.",
    "3.2. Apply online.",
    "ii. Apply online.",
    "XIV. Apply online.",
    "• ii. Apply online.",
  )
  expect split(text) == [text]
}

test "a stop in the middle of a sentence doesn't part it from its start" {
  text = each(
    "You cannot see “Dr. Jones” about a visa.",
    "You cannot be a non-U.S. Citizen with a visa.",
    "You cannot hold a Ph.D. Scholarship and a visa.",
    "You cannot apply under Art. IV with a visa.",
    "You cannot apply (see Part 2. It has more) with a visa.",
    "Do not use the ‘Are you employed?’ Section if you have a visa.",
    "You cannot apply if... You have a visa.",
  )
  expect split(text) == [text]
}

// The pieces of a generated sentence. None of them ends it.
table Abbreviation | text: Str {
  title            | "Dr."
  initial          | "J."
  initials         | "U.S."
  degree           | "B.Sc."
  section          | "Sec."
  month            | "Sept."
  pause            | "if..."
}

table Prefix | text: Str {
  space      | ""
  hyphen     | "non-"
  slash      | "Ms/"
  dash       | "this—"
}

table Enclosure | pattern: Str {
  brackets      | "(#)"
  square        | "[#]"
  curly_double  | "“#”"
  curly_single  | "‘#’"
  double        | `"#"`
  single        | "'#'"
  nested        | "(see (a) “#”. More)"
}

table Stop    | text: Str {
  full_stop   | "."
  question    | "?"
  exclamation | "!"
}

type Phrase =
  | word
  | possessive
  | abbreviated(Prefix, Abbreviation, Enclosure?)
  | aside(Enclosure, Stop)

fn Phrase.text(self) -> Text {
  match self {
    :word => "Visa"
    :possessive => "Parents’ or child's"
    :abbreviated(prefix, short, enclosure) => {
      (enclosure?.pattern else "#").replace("#", "{prefix.text}{short.text} Name")
    }
    :aside(enclosure, stop) => enclosure.pattern.replace("#", "It’s one{stop.text} It's two")
  }
}

test "a paragraph is split into just the sentences that it was written as" (
  drawn: List<(List<Phrase>, Stop)>,
) {
  written = drawn.map(((phrases, stop)) => {
    "You cannot {phrases.map(phrase => phrase.text() + " ").join("")}apply{stop.text}"
  })

  expect split(written.join(" ")) == written
}

// A mark that has no partner, and the enclosure that it could be taken to open.
table Stray    | text: Str | like: Enclosure? {
  bracket      | "(see"    | :brackets
  square       | "[see"    | :square
  wide         | "（see"   | none
  corner       | "「see"   | none
  curly_double | "“see"    | :curly_double
  curly_single | "‘em"     | :curly_single
  double       | `"see`    | :double
  single       | "'til"    | :single
  decade       | "'90s"    | none
  curly_decade | "‘60s"    | none
}

type Clause = plain | stray(Stray) | aside(Enclosure, Stop, Stray?) | possessive

test "a mark that's never closed changes nothing about where sentences end" (
  drawn: List<List<Clause>>,
) {
  // After a single quotation mark, a plural's apostrophe can't be told from its partner.
  var written = List<Text>(), may_be_partner = false
  for clauses in drawn {
    var sentence = "You cannot "
    for clause in clauses {
      match clause {
        :plain => sentence.add("Visa ")
        :stray(stray) => {
          sentence.add("{stray.text} ")
          if stray is :single | :curly_single { may_be_partner = true }
        }
        :aside(enclosure, stop, inside) => {
          stray = if inside?.like == enclosure or enclosure == :nested { none } else { inside }
          if stray is some(:single | :curly_single) { may_be_partner = true }
          words = "It’s {stray?.text else "just"} one{stop.text} It's two"
          sentence.add("{enclosure.pattern.replace("#", words)} ")
        }
        :possessive => if not may_be_partner { sentence.add("parents' or parents’ ") }
      }
    }

    written.push("{sentence}apply.")
  }

  expect split(written.join(" ")) == written
}

test "enclosures that cross, or hold a lone closing mark, keep just their own sentence whole" {
  first = each(
    "You cannot (see “Part 2) of. It” apply.",
    "You cannot (see “a) Fees” in Part 2. It has more) apply.",
    "You cannot say 'Stop (parents' rule). Go' here.",
  )
  expect split("{first} It is free.") == [first, "It is free."]
}

test "a label is in the sentence after it, whatever its punctuation and whatever marks precede it" {
  before = each("", "• ", "◦ ", "▪ ", "• - ", "🚫 ", "| ", "• \u{200b}")
  label = each("1", "12", "3.2", "1A", "12b", "b", "B", "iv", "XIV")
  first = "{before}{each("#.", "#)", "(#)", "(#).").replace("#", label)} Fill in Part 2."
  expect split("{first} Pay.") == [first, "Pay."]
}

test "a quotation mark that never closes doesn't hide a match" {
  body = "<p>Rules from the '90s no longer apply. The visa is free.</p>"
  expect search(body, "visa", 30) == "… The <mark>visa</mark> is free."
}
