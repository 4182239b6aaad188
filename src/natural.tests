// Whole pages, checked from the outside for how a natural search is read.
import ./excerpt
import ./selection { Allowance }
import ./words { Query }

// Returns an excerpt with " / " between its lines, and its highlights in square brackets.
fn answer(source: Str, query: Query?, allowance: Allowance) -> Text {
  excerpt.make(source, query else panic("the test has search words"), allowance)
    .text()
    .trim_prefix(`<p class="excerpt">`)
    .trim_suffix("</p>")
    .replace(`<p class="excerpt title">`, "Title: ")
    .replace("<br>\n", " / ")
    .replace("<mark>", "[")
    .replace("</mark>", "]")
}

fn search(body: Str, typed: Str, allowance: Allowance = 240) -> Text {
  answer("<title>Permits</title>{body}", Query.parse_natural(typed), allowance)
}

const title = "Title: Permits"

const filler = "a about am an and are at be can do does for from get have how I if in is it me my "
  + "of on or the to what when where which who with you your"

test "filler is neither searched for nor highlighted" {
  expect search("<p>Say {filler}.", "{filler} visa") == title
  expect search("<p>Say {filler} visa.", "{filler} visa") == "Say {filler} [visa]."
  expect search("<p>What is it? It's a fee.", "WHAT’S thé fee, it's") == "… It&#39;s a [fee]."
}

test "a word that's only like filler is searched for" {
  word = each("not", "no", "cannot", "as", "by", "we", "why", "has", "I'm", "can't")
  expect search("<p>Say {word}.", "{word} visa").contains("[")
}

test "a search that's all filler is answered as without the option" {
  body = "<p>Ask at the desk. Read how to apply.</p>"
  expect search(body, `"how to`) == "… Read [how] [to] apply."

  typed = each(filler, "the", "to the", `"" how “?” at`)
  expect search(body, typed) == answer(body, Query.parse(typed), 240)
}

test "a search needs a word" {
  expect Query.parse_natural(each("", "?!", `""`, "“ … ”")) is none
}
