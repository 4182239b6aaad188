// Counts the items of a numbered list, and writes their numbers.
import html
import ./reader { Part }

// One <ol>, as of its latest item.
pub type Counter { next: Size, style: Style }

type Style = digits | lower_letters | upper_letters | lower_roman | upper_roman

table style_of(list_type: Str) -> Style {
  "a"  => :lower_letters
  "A"  => :upper_letters
  "i"  => :lower_roman
  "I"  => :upper_roman
  else => :digits
}

// Returns none if the list's items keep their bullets.
pub fn Counter.of(list: html.Tag) -> Counter? {
  if list.name != "ol" or list.get("reversed") is not none { return none }
  Counter { next: read_number(list.get("start")) else 1, style: style_of(list.get("type") else "") }
}

// Returns the number of the list's next item, as it goes before the text: "3. ".
pub fn Counter.count(edit self, item: html.Tag) -> Text {
  number = read_number(item.get("value")) else @next
  @next = number + 1
  "{written(number, @style)}. "
}

// Gives a step's number a line of its own if the step's first text is in a sublist, table or box.
pub fn add_number_lines(take parts: List<Part>) -> List<Part> {
  // For each open step with no text yet, its depth, and the position and text of its number.
  var waiting = List<(Int, Size, Text)>(), depth = 0, marked = take parts
  for at in 0..marked.size {
    match marked[at] {
      :open(_) => depth += 1
      :close => {
        if waiting.last()?.0 == depth { _ = waiting.pop() }
        depth -= 1
      }
      :number(number) => waiting.push((depth, at, number))
      :text(_) | :subclause(_, _) | :heading(_, _) => while waiting.pop() is some(step) {
        (step_depth, position, number) = step
        if step_depth < depth { marked[position] = :marker_line(number.trim()) }
      }
      :bold | :marker_line(_) | :span(_) | :section => {}
    }
  }

  marked
}

const max_digits = 6

fn read_number(attribute: Str?) -> Size? {
  digits = try attribute
  if digits.size <= max_digits { Size.of(try digits.parse_digits(10)) } else { none }
}

const max_roman = 3999

fn written(number: Size, style: Style) -> Text {
  match style {
    :lower_letters if number > 0 => letters(number)
    :upper_letters if number > 0 => letters(number).upper_ascii()
    :lower_roman if 0 < number <= max_roman => roman(number)
    :upper_roman if 0 < number <= max_roman => roman(number).upper_ascii()
    else => "{number}"
  }
}

// After z come aa and ab, so no letter stands for zero.
fn letters(number: Size) -> Text {
  if number == 0 { return "" }
  "{letters((number - 1) / 26)}{Char(u8('a' + (number - 1) % 26))}"
}

const numerals: List<(Size, Text)> = [
  (1000, "m"),
  (900, "cm"),
  (500, "d"),
  (400, "cd"),
  (100, "c"),
  (90, "xc"),
  (50, "l"),
  (40, "xl"),
  (10, "x"),
  (9, "ix"),
  (5, "v"),
  (4, "iv"),
  (1, "i"),
]

fn roman(number: Size) -> Text {
  var text = "", rest = number
  for (value, numeral) in numerals {
    text.add(numeral.repeat(rest / value))
    rest %= value
  }

  text
}
