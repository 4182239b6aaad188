// Tables with merged or missing cells, checked from the outside for which column a value is in.
import ./helpers { search }

test "a place that a merged cell covers is shown as an empty cell" {
  body = """
    <table><tr><th>Who</th><th>Accepted</th><th>Refused</th></tr>
    <tr><td rowspan="2">Adult</td><td>Card</td><td>Bill</td></tr><tr><td>Pass</td><td>Visa</td></tr>
    <tr><td colspan="2">Child</td><td>Photo</td></tr></table>
    """
  expect search(body, "visa photo")
    == "Who | Accepted | Refused / Adult | Card | Bill / | Pass | <mark>Visa</mark> / "
      + "Child | | <mark>Photo</mark>"
}

test "a row gains 20 cells at most" {
  span = each(20, 21, 22, 1000)
  expect search("<tr><td colspan={span}>A<td>Visa", "visa")
    == "A {"| ".repeat(min(span, 21))}<mark>Visa</mark>"
}

test "a cell that's struck or invisible keeps its column" {
  style = each("text-decoration: line-through", "visibility: hidden")
  expect search("<tr><td>Visa<td style='{style}'>£50<td>£10", "visa") == "<mark>Visa</mark> | | £10"
}

test "cells keep their columns in a form, or with no <tr>" {
  (start, end) = each(("<tr><form>", "</form>"), ("", "</tr>"), ("<thead>", "</thead>"))
  expect search("<table>{start}<th>Type<th><th>Fee</th>{end}<tr><td>A<tr><td>Visa", "visa")
    == "Type | | Fee … / <mark>Visa</mark>"
}
