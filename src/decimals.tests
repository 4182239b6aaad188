// Pages of decimal clauses, checked for what each line needs.
import ./drafts { Container }
import ./helpers { needed_lines }

type Digit = Int where 1 <= it <= 2
type Digits = List<Digit> where 1 <= it.size <= 3

table Other    | pattern: Str {
  note         | "<p>#"
  introduction | "<p>#:"
  carried_on   | "<p>or #"
  letter       | "<p>(a) #"
  later_letter | "<p>(b) #:"
  bracketed    | "<p>(1) #"
  bullet       | "<br>- #"
  list         | "<ul><li>#</ul>"
  lone_item    | "<li>#:</li>"
  rows         | "<table><tr><td>#</table>"
  bold         | "<p><b>#</b>"
}

data Style { has_stop: Bool, has_colon: Bool, follows_line_break: Bool }

fn Style.line(self, number: Str, at: Int) -> Text {
  start = if @follows_line_break { "<br>" } else { "<p>" }
  "{start}{number}{if @has_stop { "." } else { "" }} Line{at}{if @has_colon { ":" } else { "" }}"
}

type Step = numbered(Digits, Style) | other(Other) | heading | enter(Container) | leave

test "in any jumble, a subclause keeps the latest line that its number names" (steps: List<Step>) {
  var source = "", parents = List<Int?>(), ends = List<Text>()

  // The numbered lines of the page and of each open container, since its latest heading.
  var numbered: List<List<(List<Digit>, Int)>> = [[]]
  for step in steps {
    // An <li> with no list around it would end the item that it's in.
    if step == :other(:lone_item) and not ends.is_empty() { continue }

    at = parents.size
    var parent: Int? = none
    match step {
      :numbered(digits, style) => {
        source.add(style.line(digits.map(digit => "{digit}").join("."), at))
        edit earlier = numbered[numbered.size - 1]
        parent = earlier.last_where(line => line.0 == digits[..digits.size - 1])?.1
        earlier.push((digits, at))
      }
      :other(other) => source.add(other.pattern.replace("#", "Line{at}"))
      :heading => {
        source.add("<h2>Line{at}</h2>")
        numbered[numbered.size - 1].clear()
      }
      :enter(container) => {
        source.add(container.start)
        ends.push(container.end)
        numbered.push([])
      }
      :leave => if ends.pop() is some(end) and numbered.pop() is not none { source.add(end) }
    }

    if step is not :enter(_) | :leave { parents.push(parent) }
  }

  needs = needed_lines(source)
  expect needs.size == parents.size
  for at, parent in parents {
    if parent is some(line) { expect needs[at].has(line) }
  }
}

type Depth = Int where 0 <= it <= 3

// What an author puts after a clause.
type Sequel = letters | numbers | bullets | sublist | note | introduction

// The nesting is drawn first and the numbers follow from it, so the code has to find it again.
test "however decimal clauses nest, each needs exactly its parent and what introduces it" (
  clauses: List<(Depth, Style, Sequel?)>,
) {
  var source = "<h2>Line0</h2>", needs: List<List<Int>> = [[0]], lead_in = List<Int>()

  // For each open level, the count of its clauses and what its next one would need.
  var levels: List<(Int, List<Int>)> = [(0, [0])], paragraph = List<Int>()
  for index, (drawn, style, sequel) in clauses {
    depth = min(drawn, levels.size - 1)
    levels.truncate(depth + 1)
    levels[depth].0 += 1
    levels[depth].1 = Set.of(levels[depth].1 + replace(edit paragraph, [])).keys().sorted()

    // A colon is only put before a sublist, and a note or an introduction before a subclause.
    is_parent = clauses.get(index + 1) is some((next, _, _)) and next > depth
    has_sublist = sequel is some(:letters | :numbers | :bullets | :sublist)
    number = levels.map(level => "{level.0}").join(".")
    source.add(
      Style {
        ..style,
        has_stop: style.has_stop or depth == 0,
        has_colon: style.has_colon
          and sequel is not some(:note | :introduction)
          and (is_parent or has_sublist),
      }.line(number, needs.size)
    )
    clause = levels[depth].1 + [Int(needs.size)]
    needs.push(clause)
    levels.push((0, clause))

    patterns: List<Text> = match sequel else continue {
      :letters => ["<p>(a) #", "<p>(b) #"]
      :numbers if depth > 0 => ["<p>(1) #", "<p>(2) #"]
      :numbers | :bullets => ["<br>- #", "<br>- #"]
      :sublist => ["<ul><li>#", "<li>#</ul>"]
      :note | :introduction => {
        if not is_parent { continue }
        own = [0, Int(needs.size)]
        source.add("<p>Line{needs.size}{if sequel == :note { "" } else { ":" }}")
        needs.push(own)
        if sequel == :introduction { lead_in = own }
        paragraph = lead_in + own
        continue
      }
    }

    for pattern in patterns {
      source.add(pattern.replace("#", "Line{needs.size}"))
      needs.push(clause + [Int(needs.size)])
    }
  }

  expect needed_lines(source) == needs
}
