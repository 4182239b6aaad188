// Counts the items of a numbered list, and writes their numbers.
import html

// One <ol>, as of its latest item.
pub type Counter { next: Int }

// Returns none if the list's items keep their bullets.
pub fn Counter.of(list: html.Tag) -> Counter? {
  if list.name != "ol" or list.get("reversed") is not none { return none }
  Counter { next: read_number(list.get("start")) else 1 }
}

// Returns the number of the list's next item, as it goes before the text: "3. ".
pub fn Counter.count(edit self, item: html.Tag) -> Text {
  number = read_number(item.get("value")) else @next
  @next = number + 1
  "{number}. "
}

const max_digits = 6

fn read_number(attribute: Str?) -> Int? {
  digits = try attribute
  if digits.size <= max_digits { digits.parse_digits(10) } else { none }
}
