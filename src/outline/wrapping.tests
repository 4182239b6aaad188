// Pages with a paragraph for each line, as those made from PDFs have.
import ../helpers { needed_lines, search }

test "text that carries on from an item is shown with it, and the next item without that text" {
  body = """
    <p>You can apply if:</p><p>(a) you have lived here for</p><p>ten years</p>
    <p>(b) you have never been refused</p><p>a visa</p>
    """
  expect search(body, "visa")
    == "You can apply if: … / (b) you have never been refused / a <mark>visa</mark>"
}

test "text carries on from the last line of a marked-up list" {
  expect search("<p>If:<ul><li>a<li>b<ul><li>c<li>never</ul></ul><p>a visa", "visa")
    == "If: … / • b … / ◦ never / a <mark>visa</mark>"
  expect search("<ul><li><p>A<p>B<p>Never</ul><p>a visa", "visa")
    == "• A … / Never / a <mark>visa</mark>"
  expect search("<dl><dd>(1) A<p>more<p>(2) A visa", "visa") == "(1) A … / (2) A <mark>visa</mark>"
}

test "and, or, but and unless pass over an item, but not over text that carries on from it" {
  word = each("and", "or,", "but", "unless", "and/or")
  expect search("<p>If:<p>- A<p>{word} a visa", "visa") == "If: … / {word} a <mark>visa</mark>"
  expect search("<p>If:<p>- A<p>order<p>{word} a visa", "visa")
    == "If: / - A / order / {word} a <mark>visa</mark>"
}

test "\"unless\" straight after a lettered item needs only the list's introduction" {
  body = "<p>You cannot apply if:</p><p>(a) you are 17</p><p>unless you have a visa</p>"
  expect search(body, "visa") == "You cannot apply if: … / unless you have a <mark>visa</mark>"
}

test "text doesn't carry on from a row, a definition or an item in a box" {
  before = each("<table><tr><td>A</table>", "<dl><dd>A</dl>", "<aside><p>- A</aside>")
  expect search("<p>If</p>{before}<p>a visa", "visa") == "If … / a <mark>visa</mark>"
}

test "text that carries on still introduces a new list, or the items after its colon" {
  (text, item) = each(("not if", "<p>(a)"), ("not if", "<ul><li>"), ("not if:", "<p>(b)"))
  expect search("<p>(a) A<p>{text}</p>{item} a visa", "visa").contains(text)
}

test "an item's colon reaches the next item, past text that carries on from it" {
  expect search("<p>- Not if:<p>more<p>- A visa", "visa") == "- Not if: … / - A <mark>visa</mark>"
}

type Layout = typed | bulleted | decimal | marked_up
type Depth = Int where 0 <= it <= 2
type Count = Int where 0 <= it <= 3

// `wraps` is how many paragraphs carry on from it.
data Item { depth: Depth, wraps: Count, has_colon: Bool }
type ShortList = List<Item> where it.size <= 7

// `counts` has the item's number in each list that it's in.
fn label(layout: Layout, counts: [Int]) -> Text {
  count = counts[counts.size - 1]
  match (layout, counts.size) {
    (:decimal, _) => "{counts.map(each => "{each}").join(".")}."
    (:bulleted, 1) => "-"
    (_, 1) => "{count}."
    (_, 2) => "({["a", "b", "c", "d", "e", "f", "g"][count - 1]})"
    else => "({["i", "ii", "iii", "iv", "v", "vi", "vii"][count - 1]})"
  }
}

test "however items wrap, each line needs just its item's earlier lines and all of the items above" (
  layout: Layout,
  items: ShortList,
) {
  var source = "<p>Line0:</p>", needs: List<List<Int>> = [[0]], counts = List<Int>()

  // What an item needs at each depth.
  var above: List<List<Int>> = [[0]]
  for at, item in items {
    depth = min(item.depth, counts.size)
    if layout == :marked_up {
      source.add(
        if depth == counts.size { "<ul>" } else { "</ul>".repeat(counts.size - 1 - depth) }
      )
    }

    counts.grow_to(depth + 1, 0)
    counts.truncate(depth + 1)
    counts[depth] += 1
    above.truncate(depth + 1)

    var so_far = copy above[depth]
    for line in 0..=item.wraps {
      // A colon is only put before a sublist.
      is_parent = line == item.wraps and items.get(at + 1) is some(next) and next.depth > depth
      words = "Line{needs.size}{if is_parent and item.has_colon { ":" } else { "" }}"
      source.add(match line {
        0 if layout == :marked_up => "<li>{words}</li>"
        0 => "<p>{label(layout, counts)} {words}"
        2 => "<p>or {words}</p>"
        else => "<p>a {words}</p>"
      })

      so_far.push(needs.size)
      needs.push(so_far)
    }

    above.push(so_far)
  }

  expect needed_lines(source) == needs
}
