import ./helpers { all_needs, blocks_of, trail }

test "a paragraph stands under the headings above it" {
  expect trail("<h1>A</h1><h2>B</h2><h3>C</h3><p>D<p>E") == "A > B > C > E"
  expect trail("<h1>A</h1><h2>B</h2><h4>C</h4><h2>D</h2><p>E") == "A > D > E"
  expect trail("<h4>A</h4><h5>B</h5><h6>C</h6><h6>D</h6><p>E") == "A > B > D > E"
  expect trail("<div><h2>A</h2></div><h2> </h2><div>B</div>") == "A > B"
}

test "a list is introduced by whatever is just before it" {
  expect trail("<h2>A</h2><p>B<p>C<ul><li>d<li>e") == "A > C > • e"
  expect trail("<p>A<h2>B</h2><ol><li>c") == "B > 1. c"
  expect trail("<div>A</div><p>&nbsp;</p><div><ul><li>b") == "A > • b"
  expect trail("<p>A<ul><li>b</ul><ul><li>c") == "A > • c"
  expect trail("<p>A<ul><p>B</p><li>c") == "A > B > • c"
  expect trail("<p>A</p><li>b<li>c") == "A > • c"
  expect trail("<ul><li>a<li>b") == "• b"
}

test "a list after a note also needs the nearest paragraph with a colon" {
  expect trail("<p>A:<ol><li>b</ol><p>C<ol start=2><li>d") == "A: > C > 2. d"
  expect trail("<p>A:<ul><li>b</ul><p>C:<ul><li>d</ul><p>E<ul><li>f") == "C: > E > • f"
  expect trail("<p>A:<ul><li>b</ul><p>Or:<ul><li>d</ul><p>E<ul><li>f") == "A: > Or: > E > • f"
  expect trail("<p>A:<p>1. B<p>C<p>2. D") == "A: > C > 2. D"
  expect trail("<ul><p>A:</p><li>b</li><p>C</p><li>d") == "A: > C > • d"
}

test "the search for a colon stays out of other lists, tables and boxes" {
  earlier = each(
    "<ul><li>A:<li>b</ul>",
    "<p>- A:<p>- b",
    "<table><tr><td>A:<tr><td>b</table>",
    "<aside><p>A:<p>B</aside>",
  )
  expect trail("{earlier}<p>C<ul><li>d") == "C > • d"
  expect trail("<p>A:<ul><li>b</ul><aside><p>C<ul><li>d") == "C > • d"
  expect trail("<p>A:<ul><li>b</ul><p>C{each("<table><tr><td>", "<dl><dt>")}D") == "C > D"
}

test "a colon counts even with a footnote, a dash or an unseen character after it" {
  (after, seen) = each(("<sup>1</sup>", "¹"), ("-", "-"), ("&#x200b;", "\u{200b}"))
  expect trail("<p>Not if:{after}<ul><li>a</ul><p>B<ul><li>c") == "Not if:{seen} > B > • c"
}

test "a sublist is introduced by its item" {
  expect trail("A<ul><li>b<ul><li>c<ul><li>d") == "A > • b > ◦ c > ▪ d"
  expect trail("A<ul><li>b</li><ul><li>c") == "A > • b > ◦ c"
  expect trail("A<ul><li>b<li><ul><li>c") == "A > • b > ◦ c"
  expect trail("A<ul><li>b<ul><li>c</ul><li>d") == "A > • d"
}

test "an item's colon is spent on its sublist, even if that's put after it" {
  sublist = each("</li><ul><li>b</ul>", "<li><ul><li>b</ul>")
  expect trail("A<ul><li>Not if:{sublist}<li>c") == "A > • c"
}

table Placing | pattern: Str {
  inside      | "<ul><li>b<li>c</ul></li>"
  after       | "</li><ul><li>b<li>c</ul>"
  empty_item  | "</li><li><ul><li>b<li>c</ul></li>"
  two_lists   | "</li><ul><li>b</ul><ol reversed><li>c</ol>"
}

test "it makes no difference where a sublist is put" (items: List<(Bool, Placing?)>) {
  var placed = "A<ul>", nested = "A<ul>"
  for (has_colon, placing) in items {
    item = if has_colon { "<li>a:" } else { "<li>a" }
    placed.add("{item}{placing?.pattern else ""}")
    nested.add("{item}{if placing is none { "" } else { Placing.inside.pattern }}")
  }

  expect blocks_of(placed) == blocks_of(nested)
}

test "all of an item stands under its start, and its headings end with it" {
  expect trail("A<ul><li><p>B<p>C<p>D") == "A > • B > D"
  expect trail("<h2>A</h2>B<ul><li><h1>C</h1>D") == "A > B > • C > D"
  expect trail("A<ul><li><h3>Not if</h3><h3>B</h3>C") == "A > • Not if > B > C"
  expect trail("<h2>A</h2>B<ul><li><h1>C</h1></ul>D") == "A > D"
}

test "a colon introduces what comes next" {
  expect trail("<p>Not if:<p>You have a visa.") == "Not if: > You have a visa."
  expect trail("<p>Not if:<p>Choose one<ul><li>a") == "Not if: > Choose one > • a"
  expect trail("<p>Not if:<br>You have<br>a visa.") == "Not if: > You have a visa."
  expect trail("<ul><li>Not if:<li>a<li>b") == "• Not if: > • b"
  expect trail("<h1>A</h1>Not if:<h2>B</h2><h2>C</h2>D") == "A > Not if: > C > D"
  expect trail("<h2>A</h2>See:<h2>B</h2>C") == "B > C"
  expect trail("<p>Not if:<ul><li>a</ul><p>Apply online.") == "Apply online."
}

test "text that carries on keeps what it carries on from" {
  expect trail("<p>Not if:<ul><li>a</ul><p>Or if:<ul><li>b") == "Not if: > Or if: > • b"
  expect trail("<p>Not if<p>you have a visa") == "Not if > you have a visa"
}

test "a box has its own headings, and doesn't part a list from its introduction" {
  expect trail("<h2>A</h2><details><summary>B</summary><h2>C</h2>D") == "A > B > C > D"
  expect trail("<h2>A</h2><aside><h2>B</h2>C</aside>D") == "A > D"
  expect trail("<p>Not if<aside>A note</aside><ul><li>a") == "Not if > • a"
  expect trail("<p>Not if:<details><summary>A</summary></details><details><summary>B")
    == "Not if: > B"
  expect trail("<aside>Not if:</aside><ul><li>a") == "Not if: > • a"
}

test "a list that starts a box is introduced by the block before the box" {
  box = each("<aside>", "<fieldset>", "<aside><fieldset>")
  expect trail("<p>Not in these cases.{box}<ul><li>a") == "Not in these cases. > • a"
  expect trail("<p>Not if:<ul><li>a</ul>{box}<ul><li>b") == "Not if: > • b"
}

test "a heading in a summary stands over all of its box" {
  expect trail("<details><summary><h3>Not if</h3></summary><h3>A</h3>B") == "Not if > A > B"
  expect trail("<details><summary><h3>Not if</h3> (show)</summary>A") == "Not if (show) > A"
}

test "a summary or a legend with no box doesn't end the headings above it" {
  label = each("summary", "legend")
  expect trail("<h1>Not if</h1><{label}>A</{label}>B") == "Not if > A > B"
}

test "however a box's label is marked up, all of it is above all that's in the box" {
  (box, label) = each(("details", "summary"), ("fieldset", "legend"))
  names = ["span", "p", "h1", "h2", "h4"]
  (first, second, inside) = (each(names), each(names), each("p", "h2", "h3", "h4"))
  words = "<{first}>A</{first}> <{second}>B</{second}>"
  found = trail("<{box}><{label}>{words}</{label}><{inside}>C</{inside}><ul><li>d")
  expect found.replace(" > ", " ") == "A B C • d"
}

// However badly a page is nested, a block never loses what a visitor would read it under. This says
// nothing of the finer rules, so it can't share their mistakes.
table Wording | text: Str {
  plain       | "A"
  colon       | "A:"
  carried_on  | "or a"
  number      | "1. A"
  clause      | "2. A:"
  letter      | "(a) A"
}

type Step = text(Wording) | heading(Level, has_colon: Bool) | open(Group) | close

// The page or an open group, with the blocks that all that's still to come in it stands under.
type Frame {
  group: Group? = none,
  before: Int? = none,  // for a list, the block just before it
  start: Int? = none,   // for an item, its first block
  headings: List<(Level, Int)> = [],
}

fn check_jumble(steps: [Step]) {
  var parts = List<Part>(), frames: List<Frame> = [Frame {}], harms = List<List<Int>>()
  var is_after_colon = false
  for step in steps {
    match step {
      :open(group) => {
        before = parts.last_where(part => part != :open(:box))
        is_introduced = group is :list | :entries and before is some(:text(_) | :heading(_, _))
        frames.push(Frame { group, before: if is_introduced { harms.size - 1 } else { none } })
        parts.push(:open(group))
      }
      :close => if frames.size > 1 and frames.pop() is not none { parts.push(:close) }
      :text(wording) => parts.push(:text(wording.text))
      :heading(level, has_colon) => {
        frames[frames.size - 1].headings.retain(((earlier, _)) => earlier < level)
        parts.push(:heading(level, if has_colon { "H:" } else { "H" }))
      }
    }

    // A colon is spent on a list that has ended, even an empty one.
    if step is :close { is_after_colon = false }
    if step is :open(_) | :close { continue }
    at = harms.size
    var above = List<Int>()
    for frame in frames {
      above.extend(frame.headings.map(heading => heading.1))
      above.extend([frame.before, frame.start].filter_map(block => block))
    }

    if is_after_colon and step is :text(_) { above.push(at - 1) }
    is_after_colon = step is :text(:colon | :clause) | :heading(_, true)
    harms.push(above)
    edit frame = frames[frames.size - 1]
    if frame.group is some(:item | :entry | :row) { frame.start = frame.start else at }
    if step is :heading(level, _) { frame.headings.push((level, at)) }
  }

  needs = all_needs(blocks(parts))
  expect needs.size == harms.size
  for at, above in harms { expect above.filter(lost => not needs[at].has(lost)) == [] }
}

test "in any jumble, a block keeps its headings, its items' starts and its introductions" (
  steps: List<Step>,
) {
  check_jumble(steps)
}

// What authors and their editors leave at the start of a line, and after a colon.
const unseen_marks: List<Text> = ["", "\u{200b}", "\u{feff} ", "\u{200e}\u{2060}"]
const after_colon: List<Text> = ["¹", "[²]", " ¹⁰", "*", "†", "-", " –", "—"] + unseen_marks

test "stray marks don't change what introduces a block" (lines: List<(Wording, u8, u8)>) {
  plain = lines.map(((wording, _, _)) => Part.text(wording.text))
  marked = lines.map(((wording, start, end)) => {
    text = wording.text.replace(":", ":{after_colon[Int(end) % after_colon.size]}")
    Part.text("{unseen_marks[Int(start) % unseen_marks.size]}{text}")
  })

  expect blocks(marked).map(block => (block.kind, block.introductions))
    == blocks(plain).map(block => (block.kind, block.introductions))
}
