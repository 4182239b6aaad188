// Whole pages, checked from the outside for how a natural search is read.
import ./helpers { excerpt_of, on_one_line, search, title }
import ./selection { Allowance }
import ./words { Query }

// Puts an excerpt's highlights in square brackets, since these tests have so many.
fn bracketed(line: Str) -> Text { line.replace("<mark>", "[").replace("</mark>", "]") }

fn ask(body: Str, typed: Str, allowance: Allowance = 240) -> Text {
  bracketed(search(body, typed, allowance, is_natural: true))
}

const filler = "a about am an and are at be can do does for from get have how I if in is it me my "
  + "of on or the to what when where which who with you your"

test "filler is neither searched for nor highlighted" {
  expect ask("<p>Say {filler}.", "{filler} visa") == title
  expect ask("<p>Say {filler} visa.", "{filler} visa") == "Say {filler} [visa]."
  expect ask("<p>What is it? It's a fee.", "WHAT’S thé fee, it's") == "… It&#39;s a [fee]."
}

test "a word that's only like filler is searched for" {
  word = each("not", "no", "cannot", "as", "by", "we", "why", "has", "I'm", "can't")
  expect ask("<p>Say {word}.", "{word} visa").contains("[")
}

test "a search that's all filler is answered as without the option" {
  body = "<p>Ask at the desk. Read how to apply.</p>"
  expect ask(body, `"how to`) == "… Read [how] [to] apply."

  typed = each(filler, "the", "to the", `"" how “?” at`)
  expect search(body, typed, is_natural: true) == search(body, typed)
}

test "a search needs a word" {
  expect Query.parse_natural(each("", "?!", `""`, "“ … ”")) is none
}

test "a word finds its other forms" {
  body = "<h1>Permits</h1><p>Visas cost £50. Ask at the desk. Fees are paid online.</p>"
  expect ask(body, "visa fee paying")
    == "<b>Permits</b> / [Visas] cost £50. … [Fees] are [paid] online."
  expect ask("<p>The CHILDREN’S cafés", "Child's cafe") == "The [CHILDREN’S] [cafés]"
  expect ask("", "permitted") == "Title: [Permits]"
}

test "a question finds its subject" {
  body = """
    <h1>Visitor permit</h1><p>How do I contact a person? Call us.</p>
    <h2>Price</h2><p>The fee is £50.</p>
    <h2>Refunds</h2><p>You can ask for a refund within 14 days.</p>
    """
  expect ask(body, "How do I get a refund?")
    == "<b>Visitor permit</b> … / <b>[Refunds]</b> / You can ask for a [refund] within 14 days."
}

test "a form isn't found in an address, or by another base" {
  body = "<p>Cars are not covered. We cancelled the tax for those applying late. "
    + "See https://example.org/notes today.</p>"
  expect ask(body, "taxes cancel applied care note")
    == "… We [cancelled] the [tax] for those [applying] late. …"
}

test "a search word that matches an earlier one is dropped" {
  expect ask("<p>A fee. A visa.", "fee visa visas", 9) == "A [fee]. …"

  // Only "cared" matches both of the others.
  expect ask("<p>Cars need care.", "cars cared") == "[Cars] need care."
  expect ask("<p>Cars need care.", "car cared care") == "[Cars] need [care]."
}

test "a word counts for every search word that it matches, and is highlighted once" {
  expect ask("<p>A car. Take care. We cared.", "car care") == "… We [cared]."
}

test "filler has no forms, and drops no search word" {
  expect ask("<p>Cans, things and having.", "can the have visa") == title
  expect ask("<p>Ask John Doe.", "does doe") == "Ask John [Doe]."
  expect ask("<p>Ask John Doe.", "does visa") == title
}

test "a phrase is matched whole, whatever punctuation or markup is in it" {
  text = each("visa fee", "Visa-Fée", "visa’s (fee", "visa / fee", "visa¹ fee", "visa, — fee")
  expect ask("<p>A {text} now.", each(`"visa fee"`, "“VISA, fee”")) == "A [{text}] now."
  expect ask("<p>A <i>visa</i><br><a href=x>fee</a>.", `"visa fee"`) == "A [visa fee]."
  expect ask("<p>A visa¹ fee.", `"visa fee" 1`) == "A [visa¹ fee]."
  expect ask("<p>申请签证，证件", `"签证"`) == "申请[签证]，证件"
}

test "a phrase isn't matched in part, by forms, or across a word, a bar or a sentence" {
  text = each(
    "visa",
    "fee visa",
    "visas fee",
    "visa fees",
    "visa a fee",
    "visa 2 fee",
    "visa | fee",
    "visa|fee",
    "visa. Fee",
    "visa<p>fee",
    "visa https://example.org fee",
    "visa fee@example.org",
    "example.org/visa fee",
    "<a title='visa'></a>fee",
  )
  expect ask("<p>A {text} now.", `"visa fee"`) == title
}

test "a phrase's filler counts" {
  body = "<p>Read how you apply. Read how to apply."
  expect ask(body, `"how to apply"`) == "… Read [how to apply]."
  expect ask(body, `how "to"`) == "… Read how [to] apply."
}

test "quotation marks pair up from the left" {
  body = "<p>A visa fee, fees or tax."
  expect ask(body, each(`"visa fee"`, "“visa fee”", "”visa fee“", `“visa fee"`, `"visa fee" "`))
    == "A [visa fee], fees or tax."
  expect ask(body, each(`"visa fee`, `visa"fee`, `""visa fee"`, `visa "?" fee`))
    == "A [visa] [fee], [fees] or tax."
  expect ask(body, `"visa" fee "or taxes`) == "A [visa] [fee], [fees] or [tax]."
}

test "each different phrase counts as one search word" {
  // The first sentence wins a tie, since it has every word that's typed.
  body = "<p>A tax fee visa. A visa fee."
  expect ask(body, `"visa fee" "Visa, fee" tax`, 17) == "A [tax] fee visa. …"
  expect ask(body, `"visa fee" "a visa" tax`, 17) == "… [A visa fee]."
  expect ask(body, `"a visa fee" "visa fee" tax`, 17) == "… [A visa fee]."
}

test "highlights that overlap become one" {
  expect ask("<p>One two three four.", `"one two" "two three" four two`)
    == "[One two three] [four]."
  expect ask("<p>No no no yes.", `"no no"`) == "[No no no] yes."
}

test "a title is highlighted by whole phrases, in the part that's shown" {
  source = """
    <title>Your visa fee</title><p>Visa fees vary. See https://example.org/visa-fee today.</p>
    <table><tr><td>Visa</td><td>Fee</td></tr></table>
    """
  (typed, allowance, shown) = each(
    (`"visa fee"`, 240, "Your [visa fee]"),
    (`"visa fee"`, 12, "Your visa …"),
    (`"visa fee" "your visa"`, 12, "[Your visa] …"),
    (`"visa fee" visas`, 12, "Your [visa] …"),
  )
  output = excerpt_of(source, typed, allowance, is_natural: true)
  expect bracketed(on_one_line(output)) == "Title: {shown}"
}

test "a tie goes to the passage with more of the words as they were typed" {
  body = """
    <h2>Who cannot apply</h2><p>Children cannot apply.</p>
    <h2>Who can apply for a permit</h2><p>Adults may apply.</p>
    """
  expect ask(body, "who can apply") == "… <b>Who can [apply] for a permit</b> / Adults may [apply]."
  expect ask("<p>Fees vary. One fee.", "fee") == "… One [fee]."
  expect ask("<p>A fee, a fee, a fee. Is a fee due?", "is a fee") == "… Is a [fee] due?"
  expect ask("<p>A fee. A fee to go.", `fee "how to"`) == "… A [fee] to go."
  expect ask("<p>A fee. A fee at example.org/how/to now.", "how to fee") == "A [fee]. …"
}

test "typed words rank below search words and above the charge" {
  expect ask("<p>Who can apply? Applied online.", "who can apply online") == "… [Applied] [online]."
  expect ask("<h2>Who can apply</h2><h2>More</h2><p>Applied.", "who can apply")
    == "… <b>More</b> / [Applied]."
}

test "an introduction's typed words count even if it's shown already" {
  body = "<p>A fee.<h2>Who can</h2><p>A visa or tax.<p>One fee."
  expect ask(body, "who can visa tax fee") == "… <b>Who can</b> / A [visa] or [tax]. / One [fee]."
}

test "typed words are counted however many there are" {
  before = each(0, 61, 62, 63, 64, 200)
  var typed = "fee who"
  for at in 0..before { typed.add(" word{at}") }
  expect ask("<p>Who has fees?<h2>Who</h2><p>It can have fees.", "{typed} can")
    == "… <b>Who</b> / It can have [fees]."
}

type Token = visa | visas | fee | paid | doe | does | the | thing | can | you | bar | stop | quote

fn spelled(tokens: [Token]) -> Text {
  tokens
    .map(token => match token {
      :bar => "|"
      :stop => "."
      :quote => `"`
      else => token.name
    })
    .join(" ")
}

test "filler outside quotes never changes what matches" (
  line: List<Token>,
  typed: List<Token>,
  has_phrase: Bool,
) {
  var rest = List<Token>(), marks = 0
  paired_marks = typed.count(token => token == :quote) / 2 * 2
  for token in typed {
    if token == :quote { marks += 1 }
    is_quoted = marks % 2 == 1 and marks < paired_marks
    if is_quoted or token is not :does | :the | :can | :you { rest.push(token) }
  }

  start = if has_phrase { `"absent"` } else { "absent" }
  query = Query.parse_natural("{filler} {start} {spelled(typed)}") else panic("there's a word")
  bare = Query.parse_natural("{start} {spelled(rest)}") else panic("there's a word")
  expect query.matches(spelled(line)) == bare.matches(spelled(line))
}

type Length = Int where 1 <= it <= 60

test "a highlight is all of a phrase, in a passage or in a title of any length" (
  line: List<Token>,
  allowance: Length,
) {
  text = spelled(line + [:visa, :the, :fee] + line)
  for source in ["<title>{text}</title>", "<p>{text}"] {
    output = bracketed(excerpt_of(source, `"visa the fee"`, allowance, is_natural: true))
    rest = output.replace("[visa the fee]", "")
    expect not rest.contains("[") and not rest.contains("visa the fee")
  }
}

test "any search at all gets an answer, unless it has no words" (typed: Text, text: Text) {
  for quoted in [typed, "“{typed}” {typed}"] {
    query = Query.parse_natural(quoted)
    expect (query is none) == (Query.parse(quoted) is none)
    if query is not none {
      _ = excerpt_of("<p>{typed} {text} {typed}", quoted, 240, is_natural: true)
    }
  }
}
