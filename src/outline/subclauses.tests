// Pages of decimal clauses, checked for what each line needs.
import ../drafts { Container }
import ../helpers { needed_lines, search, trail }

const decimal_rules = """
  <h2>Rules</h2><p>1. You can apply if—</p><p>1.1 You live here</p><p>2. You cannot apply if—</p>
  <p>2.1 You are under 18</p><p>2.2 You have a visa</p><p>3. The fee is £50.</p>
  """

test "a decimal subclause is shown with its clause, and the next clause without it" {
  expect search(decimal_rules, "visa")
    == "<b>Rules</b> … / 2. You cannot apply if— … / 2.2 You have a <mark>visa</mark> …"
  expect search(decimal_rules.replace("—", each("—", ":")), "fee")
    == "<b>Rules</b> … / 3. The <mark>fee</mark> is £50."
}

test "a decimal subclause is shown with the paragraph that introduces it too" {
  body = """
    <p>2 Eligibility</p><p>You cannot apply if:</p><p>2.1. You are under 18</p>
    <p>2.2. You hold—</p><p>2.2.1 A permit</p><p>2.2.2 A visa</p>
    """
  expect search(body, "visa")
    == "2 Eligibility / You cannot apply if: … / 2.2. You hold— … / 2.2.2 A <mark>visa</mark>"
}

test "a subclause's parent is the latest line with its number, since any heading and in its box" {
  expect trail("<p>2. A<p>2 B<p>20 C<p>2.5 D<p>2.1 E") == "2 B > 20 C > 2.1 E"
  expect trail("<p>1. A<p>2. B<p>1.1 C<p>2.1 D") == "2. B > 2.1 D"
  expect trail("<p>2. A<aside><h2>B</h2>2. C</aside><p>2.1 D") == "2. A > 2.1 D"
  expect trail("<p>2. A<h2>B</h2><p>2.1 C") == "B > 2.1 C"
  expect trail("<p>2. A<aside>2.1 B") == "2.1 B"
  expect trail("<ul><li>2. A<li>2.1 B") == "• 2.1 B"
  expect trail("<h1>A</h1>2 B<main><p>1. C<p>2.1 D") == "A > 2.1 D"
}

test "a number with no parent is only text" {
  before = each("A", "12 A", "1st A", "1,000 A", "1.2 A", "(1) A")
  expect trail("<p>{before}<p>1.5 million people apply") == "1.5 million people apply"
}

test "a line break starts a block only at a subclause or its parent" {
  expect trail("<p>1 Can<br>1.1 A<br>2 Cannot<br>2.1 B") == "2 Cannot > 2.1 B"
  expect trail("<p>Not over<br>1.5 million, or<br>2 May") == "Not over 1.5 million, or 2 May"
  expect trail("<pre>2 A\n2.1 Not for\n2 years\n2.2 B") == "2 A > 2.2 B"
  expect trail("<tr><td><td><p>2 A<p>2.1 B") == "2 A > 2.1 B"
}

test "a subclause after a note keeps its parent, and the next clause drops the note" {
  expect trail("<p>2. A<p>2.1 B<p>C<p>2.2 D<p>2.3 E") == "2. A > C > 2.3 E"
  expect trail("<p>2 A<p>Not if:<p>2.1 B<p>C<p>2.2 D") == "2 A > Not if: > C > 2.2 D"
  expect trail("<p>A:<p>{each("2.", "2")} B<p>C:<p>2.1 D<p>E<p>2.2 F<p>3. G") == "A: > 3. G"
}

test "a subclause introduces whatever is under it" {
  (under, shown) = each(
    ("<p>(a) C", "(a) C"),
    ("<p>(1) C<p>(2) C<p>(3) C", "(3) C"),
    ("<p>1. C<p>2. C", "2. C"),
    ("<p>(a) C<p>D<p>(b) E", "D > (b) E"),
    ("<li>c<li>d", "• d"),
    ("<table><tr><td>C", "C"),
    ("<p>you have a visa", "you have a visa"),
  )
  expect trail("<p>2. A<p>2.1 Not if—{under}") == "2. A > 2.1 Not if— > {shown}"
}

test "an item after a subclause goes on with an outer list only if its label shows that" {
  expect trail("<p>A. A<p>1. B<p>1.1 C<p>(a) D<p>(b) E") == "A. A > 1. B > 1.1 C > (b) E"
  expect trail("<p>A. A<p>1. B<p>1.1 C<p>B. D") == "B. D"
  expect trail("<p>2. A<p>2.1 B<p>(1) C<p>(2) D<p>3. E") == "3. E"
  expect trail("<p>2. A<p>2.1 B<p>1. C<p>2. D<p>3. E<p>3.1 F") == "3. E > 3.1 F"
}

test "a subclause's colon reaches its siblings or past a note, as other colons do" {
  expect trail("<p>2. A<p>2.1 Not if:<p>2.2 B<p>2.3 C") == "2. A > 2.1 Not if: > 2.3 C"
  noted = "<p>2. A<p>2.1 Not if:<ul><li>b</ul><p>C"
  expect trail("{noted}<ul><li>d") == "2. A > 2.1 Not if: > C > • d"
  expect trail("{noted}<p>2.2 D<p>E<ul><li>f") == "E > • f"
  expect trail("{noted}<p>3. D") == "C > 3. D"
}

test "a lone \"or\" between subclauses doesn't tie one to the other" {
  expect trail("<p>2. Not if—<p>2.1 A<p>or<p>2.2 B") == "2. Not if— > or > 2.2 B"
}

type Digit = Int where 1 <= it <= 2
type Digits = List<Digit> where 1 <= it.size <= 3

table Other    | pattern: Str {
  note         | "<p>#"
  introduction | "<p>#:"
  carried_on   | "<p>or #"
  letter       | "<p>(a) #"
  later_letter | "<p>(b) #:"
  bracketed    | "<p>(1) #"
  bullet       | "<br>- #"
  list         | "<ul><li>#</ul>"
  lone_item    | "<li>#:</li>"
  rows         | "<table><tr><td>#</table>"
  bold         | "<p><b>#</b>"
}

data Style { has_stop: Bool, has_colon: Bool, follows_line_break: Bool }

fn Style.line(self, number: Str, at: Int) -> Text {
  start = if @follows_line_break { "<br>" } else { "<p>" }
  "{start}{number}{if @has_stop { "." } else { "" }} Line{at}{if @has_colon { ":" } else { "" }}"
}

type Step = numbered(Digits, Style) | other(Other) | heading | enter(Container) | leave

test "in any jumble, a subclause keeps the latest line that its number names" (steps: List<Step>) {
  var source = "", parents = List<Int?>(), ends = List<Text>()

  // The numbered lines of the page and of each open container, since its latest heading.
  var numbered: List<List<(List<Digit>, Int)>> = [[]]
  for step in steps {
    // An <li> with no list around it would end the item that it's in.
    if step == :other(:lone_item) and not ends.is_empty() { continue }

    at = parents.size
    var parent: Int? = none
    match step {
      :numbered(digits, style) => {
        source.add(style.line(digits.map(digit => "{digit}").join("."), at))
        edit earlier = numbered[numbered.size - 1]
        parent = earlier.last_where(line => line.0 == digits[..digits.size - 1])?.1
        earlier.push((digits, at))
      }
      :other(other) => source.add(other.pattern.replace("#", "Line{at}"))
      :heading => {
        source.add("<h2>Line{at}</h2>")
        numbered[numbered.size - 1].clear()
      }
      :enter(container) => {
        source.add(container.start)
        ends.push(container.end)
        numbered.push([])
      }
      :leave => if ends.pop() is some(end) and numbered.pop() is not none { source.add(end) }
    }

    if step is not :enter(_) | :leave { parents.push(parent) }
  }

  needs = needed_lines(source)
  expect needs.size == parents.size
  for at, parent in parents {
    if parent is some(line) { expect needs[at].has(line) }
  }
}

type Depth = Int where 0 <= it <= 3

// What an author puts after a clause.
type Sequel = letters | numbers | bullets | sublist | note | introduction

// The nesting is drawn first and the numbers follow from it, so the code has to find it again.
test "however decimal clauses nest, each needs exactly its parent and what introduces it" (
  clauses: List<(Depth, Style, Sequel?)>,
) {
  var source = "<h2>Line0</h2>", needs: List<List<Int>> = [[0]], lead_in = List<Int>()

  // For each open level, the count of its clauses and what its next one would need.
  var levels: List<(Int, List<Int>)> = [(0, [0])], paragraph = List<Int>()
  for index, (drawn, style, sequel) in clauses {
    depth = min(drawn, levels.size - 1)
    levels.truncate(depth + 1)
    levels[depth].0 += 1
    levels[depth].1 = Set.of(levels[depth].1 + replace(edit paragraph, [])).keys().sorted()

    // A colon is only put before a sublist, and a note or an introduction before a subclause.
    is_parent = clauses.get(index + 1) is some((next, _, _)) and next > depth
    has_sublist = sequel is some(:letters | :numbers | :bullets | :sublist)
    number = levels.map(level => "{level.0}").join(".")
    source.add(
      Style {
        ..style,
        has_stop: style.has_stop or depth == 0,
        has_colon: style.has_colon
          and sequel is not some(:note | :introduction)
          and (is_parent or has_sublist),
      }.line(number, needs.size)
    )
    clause = levels[depth].1 + [Int(needs.size)]
    needs.push(clause)
    levels.push((0, clause))

    patterns: List<Text> = match sequel else continue {
      :letters => ["<p>(a) #", "<p>(b) #"]
      :numbers if depth > 0 => ["<p>(1) #", "<p>(2) #"]
      :numbers | :bullets => ["<br>- #", "<br>- #"]
      :sublist => ["<ul><li>#", "<li>#</ul>"]
      :note | :introduction => {
        if not is_parent { continue }
        own = [0, Int(needs.size)]
        source.add("<p>Line{needs.size}{if sequel == :note { "" } else { ":" }}")
        needs.push(own)
        if sequel == :introduction { lead_in = own }
        paragraph = lead_in + own
        continue
      }
    }

    for pattern in patterns {
      source.add(pattern.replace("#", "Line{needs.size}"))
      needs.push(clause + [Int(needs.size)])
    }
  }

  expect needed_lines(source) == needs
}
