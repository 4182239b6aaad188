// Whole pages, checked from the outside for how a natural search is read.
import ./excerpt
import ./selection { Allowance }
import ./words { Query }

// Returns an excerpt with " / " between its lines, and its highlights in square brackets.
fn answer(source: Str, query: Query?, allowance: Allowance) -> Text {
  excerpt.make(source, query else panic("the test has search words"), allowance)
    .text()
    .trim_prefix(`<p class="excerpt">`)
    .trim_suffix("</p>")
    .replace(`<p class="excerpt title">`, "Title: ")
    .replace("<br>\n", " / ")
    .replace("<mark>", "[")
    .replace("</mark>", "]")
}

fn search(body: Str, typed: Str, allowance: Allowance = 240) -> Text {
  answer("<title>Permits</title>{body}", Query.parse_natural(typed), allowance)
}

const title = "Title: Permits"

const filler = "a about am an and are at be can do does for from get have how I if in is it me my "
  + "of on or the to what when where which who with you your"

test "filler is neither searched for nor highlighted" {
  expect search("<p>Say {filler}.", "{filler} visa") == title
  expect search("<p>Say {filler} visa.", "{filler} visa") == "Say {filler} [visa]."
  expect search("<p>What is it? It's a fee.", "WHAT’S thé fee, it's") == "… It&#39;s a [fee]."
}

test "a word that's only like filler is searched for" {
  word = each("not", "no", "cannot", "as", "by", "we", "why", "has", "I'm", "can't")
  expect search("<p>Say {word}.", "{word} visa").contains("[")
}

test "a search that's all filler is answered as without the option" {
  body = "<p>Ask at the desk. Read how to apply.</p>"
  expect search(body, `"how to`) == "… Read [how] [to] apply."

  typed = each(filler, "the", "to the", `"" how “?” at`)
  expect search(body, typed) == answer(body, Query.parse(typed), 240)
}

test "a search needs a word" {
  expect Query.parse_natural(each("", "?!", `""`, "“ … ”")) is none
}

test "a word finds its other forms" {
  body = "<h1>Permits</h1><p>Visas cost £50. Ask at the desk. Fees are paid online.</p>"
  expect search(body, "visa fee paying")
    == "<b>Permits</b> / [Visas] cost £50. … [Fees] are [paid] online."
  expect search("<p>The CHILDREN’S cafés", "Child's cafe") == "The [CHILDREN’S] [cafés]"
  expect search("", "permitted") == "Title: [Permits]"
}

test "a question finds its subject" {
  body = """
    <h1>Visitor permit</h1><p>How do I contact a person? Call us.</p>
    <h2>Price</h2><p>The fee is £50.</p>
    <h2>Refunds</h2><p>You can ask for a refund within 14 days.</p>
    """
  expect search(body, "How do I get a refund?")
    == "<b>Visitor permit</b> … / <b>[Refunds]</b> / You can ask for a [refund] within 14 days."
}

test "a form isn't found in an address, or by another base" {
  body = "<p>Cars are not covered. We cancelled the tax for those applying late. "
    + "See https://example.org/notes today.</p>"
  expect search(body, "taxes cancel applied care note")
    == "… We [cancelled] the [tax] for those [applying] late. …"
}

test "a search word that matches an earlier one is dropped" {
  expect search("<p>A fee. A visa.", "fee visa visas", 9) == "A [fee]. …"

  // Only "cared" matches both of the others.
  expect search("<p>Cars need care.", "cars cared") == "[Cars] need care."
  expect search("<p>Cars need care.", "car cared care") == "[Cars] need [care]."
}

test "a word counts for every search word that it matches, and is highlighted once" {
  expect search("<p>A car. Take care. We cared.", "car care") == "… We [cared]."
}

test "filler has no forms, and drops no search word" {
  expect search("<p>Cans, things and having.", "can the have visa") == title
  expect search("<p>Ask John Doe.", "does doe") == "Ask John [Doe]."
  expect search("<p>Ask John Doe.", "does visa") == title
}

test "a phrase is matched whole, whatever punctuation or markup is in it" {
  text = each("visa fee", "Visa-Fée", "visa’s (fee", "visa / fee", "visa¹ fee", "visa, — fee")
  expect search("<p>A {text} now.", each(`"visa fee"`, "“VISA, fee”")) == "A [{text}] now."
  expect search("<p>A <i>visa</i><br><a href=x>fee</a>.", `"visa fee"`) == "A [visa fee]."
  expect search("<p>A visa¹ fee.", `"visa fee" 1`) == "A [visa¹ fee]."
  expect search("<p>申请签证，证件", `"签证"`) == "申请[签证]，证件"
}

test "a phrase isn't matched in part, by forms, or across a word, a bar or a sentence" {
  text = each(
    "visa",
    "fee visa",
    "visas fee",
    "visa fees",
    "visa a fee",
    "visa 2 fee",
    "visa | fee",
    "visa|fee",
    "visa. Fee",
    "visa<p>fee",
    "visa https://example.org fee",
    "visa fee@example.org",
    "example.org/visa fee",
    "<a title='visa'></a>fee",
  )
  expect search("<p>A {text} now.", `"visa fee"`) == title
}

test "a phrase's filler counts" {
  body = "<p>Read how you apply. Read how to apply."
  expect search(body, `"how to apply"`) == "… Read [how to apply]."
  expect search(body, `how "to"`) == "… Read how [to] apply."
}

test "quotation marks pair up from the left" {
  body = "<p>A visa fee, fees or tax."
  expect search(body, each(`"visa fee"`, "“visa fee”", "”visa fee“", `“visa fee"`, `"visa fee" "`))
    == "A [visa fee], fees or tax."
  expect search(body, each(`"visa fee`, `visa"fee`, `""visa fee"`, `visa "?" fee`))
    == "A [visa] [fee], [fees] or tax."
  expect search(body, `"visa" fee "or taxes`) == "A [visa] [fee], [fees] or [tax]."
}

test "each different phrase counts as one search word" {
  // The first sentence wins a tie, since it has every word that's typed.
  body = "<p>A tax fee visa. A visa fee."
  expect search(body, `"visa fee" "Visa, fee" tax`, 17) == "A [tax] fee visa. …"
  expect search(body, `"visa fee" "a visa" tax`, 17) == "… [A visa fee]."
  expect search(body, `"a visa fee" "visa fee" tax`, 17) == "… [A visa fee]."
}

test "highlights that overlap become one" {
  expect search("<p>One two three four.", `"one two" "two three" four two`)
    == "[One two three] [four]."
  expect search("<p>No no no yes.", `"no no"`) == "[No no no] yes."
}

test "a title is highlighted by whole phrases, in the part that's shown" {
  source = """
    <title>Your visa fee</title><p>Visa fees vary. See https://example.org/visa-fee today.</p>
    <table><tr><td>Visa</td><td>Fee</td></tr></table>
    """
  expect answer(source, Query.parse_natural(`"visa fee"`), 240) == "Title: Your [visa fee]"
  expect answer(source, Query.parse_natural(`"visa fee"`), 12) == "Title: Your visa …"
  expect answer(source, Query.parse_natural(`"visa fee" "your visa"`), 12) == "Title: [Your visa] …"
  expect answer(source, Query.parse_natural(`"visa fee" visas`), 12) == "Title: Your [visa] …"
}

test "a tie goes to the passage with more of the words as they were typed" {
  body = """
    <h2>Who cannot apply</h2><p>Children cannot apply.</p>
    <h2>Who can apply for a permit</h2><p>Adults may apply.</p>
    """
  expect search(body, "who can apply")
    == "… <b>Who can [apply] for a permit</b> / Adults may [apply]."
  expect search("<p>Fees vary. One fee.", "fee") == "… One [fee]."
  expect search("<p>A fee, a fee, a fee. Is a fee due?", "is a fee") == "… Is a [fee] due?"
  expect search("<p>A fee. A fee to go.", `fee "how to"`) == "… A [fee] to go."
  expect search("<p>A fee. A fee at example.org/how/to now.", "how to fee") == "A [fee]. …"
}

test "typed words rank below search words and above the charge" {
  expect search("<p>Who can apply? Applied online.", "who can apply online")
    == "… [Applied] [online]."
  expect search("<h2>Who can apply</h2><h2>More</h2><p>Applied.", "who can apply")
    == "… <b>More</b> / [Applied]."
}

test "an introduction's typed words count even if it's shown already" {
  body = "<p>A fee.<h2>Who can</h2><p>A visa or tax.<p>One fee."
  expect search(body, "who can visa tax fee")
    == "… <b>Who can</b> / A [visa] or [tax]. / One [fee]."
}

test "typed words are counted however many there are" {
  before = each(0, 61, 62, 63, 64, 200)
  var typed = "fee who"
  for at in 0..before { typed.add(" word{at}") }
  expect search("<p>Who has fees?<h2>Who</h2><p>It can have fees.", "{typed} can")
    == "… <b>Who</b> / It can have [fees]."
}

type Token = visa | visas | fee | paid | doe | does | the | thing | can | you | bar | stop | quote

fn spelled(tokens: [Token]) -> Text {
  tokens
    .map(token => match token {
      :bar => "|"
      :stop => "."
      :quote => `"`
      else => token.name
    })
    .join(" ")
}

test "filler outside quotes never changes what matches" (
  line: List<Token>,
  typed: List<Token>,
  has_phrase: Bool,
) {
  var rest = List<Token>(), marks = 0
  paired_marks = typed.count(token => token == :quote) / 2 * 2
  for token in typed {
    if token == :quote { marks += 1 }
    is_quoted = marks % 2 == 1 and marks < paired_marks
    if is_quoted or token is not :does | :the | :can | :you { rest.push(token) }
  }

  start = if has_phrase { `"absent"` } else { "absent" }
  query = Query.parse_natural("{filler} {start} {spelled(typed)}") else panic("there's a word")
  bare = Query.parse_natural("{start} {spelled(rest)}") else panic("there's a word")
  expect query.matches(spelled(line)) == bare.matches(spelled(line))
}

type Length = Int where 1 <= it <= 60

test "a highlight is all of a phrase, in a passage or in a title of any length" (
  line: List<Token>,
  allowance: Length,
) {
  text = spelled(line + [:visa, :the, :fee] + line)
  for source in ["<title>{text}</title>", "<p>{text}"] {
    output = answer(source, Query.parse_natural(`"visa the fee"`), allowance)
    rest = output.replace("[visa the fee]", "")
    expect not rest.contains("[") and not rest.contains("visa the fee")
  }
}

test "any search at all gets an answer, unless it has no words" (typed: Text, text: Text) {
  for quoted in [typed, "“{typed}” {typed}"] {
    query = Query.parse_natural(quoted)
    expect (query is none) == (Query.parse(quoted) is none)
    if query is not none { _ = answer("<p>{typed} {text} {typed}", query, 240) }
  }
}
