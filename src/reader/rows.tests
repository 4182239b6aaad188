// Tables with merged or missing cells, checked from the outside for which column a value is in.
import ../helpers { blocks_of, search }
import ../reader

test "a place that a merged cell covers is shown as an empty cell" {
  body = """
    <table><tr><th>Who</th><th>Accepted</th><th>Refused</th></tr>
    <tr><td rowspan="2">Adult</td><td>Card</td><td>Bill</td></tr><tr><td>Pass</td><td>Visa</td></tr>
    <tr><td colspan="2">Child</td><td>Photo</td></tr></table>
    """
  expect search(body, "visa photo")
    == "Who | Accepted | Refused / Adult | Card | Bill / | Pass | <mark>Visa</mark> / "
      + "Child | | <mark>Photo</mark>"
}

test "a row gains 20 cells at most" {
  span = each(20, 21, 22, 1000)
  expect search("<tr><td colspan={span}>A<td>Visa", "visa")
    == "A {"| ".repeat(min(span, 21))}<mark>Visa</mark>"
}

test "a cell that's struck or invisible keeps its column" {
  style = each("text-decoration: line-through", "visibility: hidden")
  expect search("<tr><td>Visa<td style='{style}'>£50<td>£10", "visa") == "<mark>Visa</mark> | | £10"
}

test "cells keep their columns in a form, or with no <tr>" {
  (start, end) = each(("<tr><form>", "</form>"), ("", "</tr>"), ("<thead>", "</thead>"))
  expect search("<table>{start}<th>Type<th><th>Fee</th>{end}<tr><td>A<tr><td>Visa", "visa")
    == "Type | | Fee … / <mark>Visa</mark>"
}

test "a row that starts with a list or a heading keeps the empty cells before that" {
  (content, shown) = each(
    ("<p>- Pass</p>", "| / - Pass"),
    ("<h3>Pass</h3>", "| / <b>Pass</b> /"),
    ("<ul><li>Pass</ul>", "| … /"),
  )
  expect search("<table><tr><td rowspan=2>Adult<tr><td>{content}<td>Visa", "visa")
    == "Adult / {shown} | <mark>Visa</mark>"
}

// A row or a cell takes up room on the page unless it's `removed`.
table Showing | attribute: Str {
  shown       | ""
  also_shown  | "class=a"
  struck      | "style='text-decoration: line-through'"
  invisible   | "style='visibility: hidden'"
  removed     | "hidden"
}

fn Showing.is_seen(self) -> Bool { self is :shown | :also_shown }

table Span | attribute: Str | rows: Int | columns: Int {
  unset    | "x"            | 1         | 1
  one      | "1"            | 1         | 1
  two      | "2"            | 2         | 2
  three    | "3"            | 3         | 3
  twelve   | "12"           | 12        | 12
  zero     | "0"            | 20        | 1
}

data Cell { down: Span, across: Span, showing: Showing, has_table: Bool }
type Cells = List<Cell> where it.size <= 6

// The ways to start a new section of a table.
table Edge | tags: Str {
  body     | "<tbody>"
  foot     | "<tfoot>"
  end      | "<tbody></tbody>"
}

type Rows = List<(Edge?, Showing, Cells)> where it.size <= 8

// The model lays out every place of the table, and then writes a cell for each.
test "a table reads as if it had an empty cell in each place that's covered or left out" (
  rows: Rows,
) {
  var merged = "<table>", plain = "<table>", covered = Set<(Int, Int)>(), row = 0
  for (edge, showing, cells) in rows {
    if edge is not none { covered.clear() }
    merged.add("{edge?.tags else ""}<tr {showing.attribute}>")
    plain.add("{edge?.tags else ""}<tr {showing.attribute}>")

    var column = 0, written = 0, gained = 0, owed = ""
    for at, cell in cells {
      content = if cell.has_table { "<table><tr><td rowspan=2>x<td>y</table>" } else { "A{at}" }
      spans = "rowspan={cell.down.attribute} colspan={cell.across.attribute}"
      merged.add("<td {spans} {cell.showing.attribute}>{content}</td>")
      if showing == :removed or cell.showing == :removed { continue }

      while covered.has((row, column)) { column += 1 }
      for below in row..row + cell.down.rows {
        for beside in column..column + cell.across.columns { covered.add((below, beside)) }
      }

      for _ in written..column {
        if gained < 20 { owed.add("<td></td>") }
        gained += 1
      }

      written = column + 1
      if cell.showing.is_seen() {
        plain.add("{replace(edit owed, "")}<td>{content}</td>")
      } else {
        owed.add("<td></td>")
      }
    }

    merged.add("</tr>")
    plain.add("</tr>")
    if showing != :removed { row += 1 }
  }

  expect texts(merged) == texts(plain)
}

fn texts(source: Str) -> List<Text> {
  reader.read(source).parts.filter_map(part => if part is :text(text) { text } else { none })
}

table Content | html: Str {
  text        | "A"
  paragraph   | "<p>A</p>"
  typed       | "<p>1. A</p>"
  heading     | "<h3>A</h3>"
  list        | "<ul><li>A</ul>"
  box         | "<aside>A</aside>"
}

test "whatever a row's first text is in, it has a bar for each empty cell before it" {
  (empty, first, second) = (each(0..3), each(Content.all), each(Content.all))
  row = "<table><tr>{"<td>".repeat(empty)}<td>{first.html}<td>{second.html}"
  shown = blocks_of(row).map(block => block.text).join(" ")
  expect shown.cut('A').0.count("|") == empty
}

test "a row keeps both its empty first cell and a struck one, around a typed item" {
  body = """
    <table><tr><th>Who</th><th>Proof</th><th>Fee</th><th>Refund</th></tr><tr><td></td>
    <td><p>- Visa</p></td><td style="text-decoration: line-through">£50</td><td>£10</td></tr>
    </table>
    """
  expect search(body, "visa") == "Who | Proof | Fee | Refund / | / - <mark>Visa</mark> | | £10"
}
