import ./helpers { all_needs, blocks_of, trail }

test "a paragraph stands under the headings above it" {
  expect trail("<h1>A</h1><h2>B</h2><h3>C</h3><p>D<p>E") == "A > B > C > E"
  expect trail("<h1>A</h1><h2>B</h2><h4>C</h4><h2>D</h2><p>E") == "A > D > E"
  expect trail("<h4>A</h4><h5>B</h5><h6>C</h6><h6>D</h6><p>E") == "A > B > D > E"
  expect trail("<div><h2>A</h2></div><h2> </h2><div>B</div>") == "A > B"
}

test "a list is introduced by whatever is just before it" {
  expect trail("<h2>A</h2><p>B<p>C<ul><li>d<li>e") == "A > C > • e"
  expect trail("<p>A<h2>B</h2><ol><li>c") == "B > 1. c"
  expect trail("<div>A</div><p>&nbsp;</p><div><ul><li>b") == "A > • b"
  expect trail("<p>A<ul><li>b</ul><ul><li>c") == "A > • c"
  expect trail("<p>A<ul><p>B</p><li>c") == "A > B > • c"
  expect trail("<p>A</p><li>b<li>c") == "A > • c"
  expect trail("<ul><li>a<li>b") == "• b"
}

test "a list after a note also needs the nearest paragraph with a colon" {
  expect trail("<p>A:<ol><li>b</ol><p>C<ol start=2><li>d") == "A: > C > 2. d"
  expect trail("<p>A:<ul><li>b</ul><p>C:<ul><li>d</ul><p>E<ul><li>f") == "C: > E > • f"
  expect trail("<p>A:<ul><li>b</ul><p>Or:<ul><li>d</ul><p>E<ul><li>f") == "A: > Or: > E > • f"
  expect trail("<p>A:<p>1. B<p>C<p>2. D") == "A: > C > 2. D"
  expect trail("<ul><p>A:</p><li>b</li><p>C</p><li>d") == "A: > C > • d"
}

test "the search for a colon stays out of other lists, tables and boxes" {
  earlier = each(
    "<ul><li>A:<li>b</ul>",
    "<p>- A:<p>- b",
    "<table><tr><td>A:<tr><td>b</table>",
    "<aside><p>A:<p>B</aside>",
  )
  expect trail("{earlier}<p>C<ul><li>d") == "C > • d"
  expect trail("<p>A:<ul><li>b</ul><aside><p>C<ul><li>d") == "C > • d"
  expect trail("<p>A:<ul><li>b</ul><p>C{each("<table><tr><td>", "<dl><dt>")}D") == "C > D"
}

test "a colon counts even with a footnote, a dash or an unseen character after it" {
  (after, seen) = each(("<sup>1</sup>", "¹"), ("-", "-"), ("&#x200b;", "\u{200b}"))
  expect trail("<p>Not if:{after}<ul><li>a</ul><p>B<ul><li>c") == "Not if:{seen} > B > • c"
}

test "a label counts even with an unseen character before it" {
  expect trail("<p>Not if:<p>&#x200b;- A<p>&#x200b;- B") == "Not if: > \u{200b}- B"
}

test "a sublist is introduced by its item" {
  expect trail("A<ul><li>b<ul><li>c<ul><li>d") == "A > • b > ◦ c > ▪ d"
  expect trail("A<ul><li>b</li><ul><li>c") == "A > • b > ◦ c"
  expect trail("A<ul><li>b<li><ul><li>c") == "A > • b > ◦ c"
  expect trail("A<ul><li>b<ul><li>c</ul><li>d") == "A > • d"
}

test "an item's colon is spent on its sublist, even if that's put after it" {
  sublist = each("</li><ul><li>b</ul>", "<li><ul><li>b</ul>")
  expect trail("A<ul><li>Not if:{sublist}<li>c") == "A > • c"
}

table Placing | pattern: Str {
  inside      | "<ul><li>b<li>c</ul></li>"
  after       | "</li><ul><li>b<li>c</ul>"
  empty_item  | "</li><li><ul><li>b<li>c</ul></li>"
  two_lists   | "</li><ul><li>b</ul><ol reversed><li>c</ol>"
}

test "it makes no difference where a sublist is put" (items: List<(Bool, Placing?)>) {
  var placed = "A<ul>", nested = "A<ul>"
  for (has_colon, placing) in items {
    item = if has_colon { "<li>a:" } else { "<li>a" }
    placed.add("{item}{placing?.pattern else ""}")
    nested.add("{item}{if placing is none { "" } else { Placing.inside.pattern }}")
  }

  expect blocks_of(placed) == blocks_of(nested)
}

test "all of an item stands under its start, and its headings end with it" {
  expect trail("A<ul><li><p>B<p>C<p>D") == "A > • B > D"
  expect trail("<h2>A</h2>B<ul><li><h1>C</h1>D") == "A > B > • C > D"
  expect trail("A<ul><li><h3>Not if</h3><h3>B</h3>C") == "A > • Not if > B > C"
  expect trail("<h2>A</h2>B<ul><li><h1>C</h1></ul>D") == "A > D"
}

test "a colon introduces what comes next" {
  expect trail("<p>Not if:<p>You have a visa.") == "Not if: > You have a visa."
  expect trail("<p>Not if:<p>Choose one<ul><li>a") == "Not if: > Choose one > • a"
  expect trail("<p>Not if:<br>You have<br>a visa.") == "Not if: > You have a visa."
  expect trail("<ul><li>Not if:<li>a<li>b") == "• Not if: > • b"
  expect trail("<h1>A</h1>Not if:<h2>B</h2><h2>C</h2>D") == "A > Not if: > C > D"
  expect trail("<h2>A</h2>See:<h2>B</h2>C") == "B > C"
  expect trail("<p>Not if:<ul><li>a</ul><p>Apply online.") == "Apply online."
}

test "text that carries on keeps what it carries on from" {
  expect trail("<p>Not if:<ul><li>a</ul><p>Or if:<ul><li>b") == "Not if: > Or if: > • b"
  expect trail("<p>Not if<p>you have a visa") == "Not if > you have a visa"
}

test "a typed list is a list" {
  marker = each("•", "- ", "* ", "1. ", "3.2. ", "12) ", "(a) ", "(ii) ", "iv. ", "XXXIX) ")
  expect trail("<p>Not if<p>{marker}A<p>{marker}B") == "Not if > {marker}B"
  expect trail("<p>Not if<br>{marker}A<br> <br>{marker}B") == "Not if > {marker}B"
}

test "a symbol before a colon's line is a bullet only if an open list has it too" {
  (can, cannot) = each(("✅", "❌"), ("►", "►"), ("→", "→"))
  expect trail("<p>{can} Can if:<p>• A<p>{cannot} Not if:<p>• B<p>C<p>• D")
    == "{cannot} Not if: > C > • D"
  expect trail("<p>Not if:<p>{cannot} A<p>{cannot} You hold:<p>(a) B<p>{cannot} C")
    == "Not if: > {cannot} C"
}

test "a lone i, v or x is a letter only if the open letters have just reached h, u or w" {
  (before, lone) = each(("h", "i"), ("u", "v"), ("W", "x"), ("h", "I"))
  expect trail("<p>({before}) A<p>({lone}) B") == "({lone}) B"
  expect trail("<p>({before}) A<p>1. B<p>{lone}. C") == "{lone}. C"
  expect trail("<p>(g) A<p>({lone}) B") == "(g) A > ({lone}) B"
  expect trail("<p>1. A<p>({before}) B<p>2. C<p>({lone}) D<p>(a) E") == "2. C > ({lone}) D > (a) E"
}

test "a run of typed items goes on after notes if its next label shows that" {
  expect trail("<p>1. A<p>(a) B<p>C<p>(b) D") == "1. A > C > (b) D"
  expect trail("<p>1. A<p>(h) B<p>C<p>D<p>(i) E<p>(j) F") == "1. A > D > (j) F"
  expect trail("<p>1. A<p>{each("(a)", "-", "(ii)")} B<p>C<p>(a) D") == "C > (a) D"
}

test "a new introduction or a heading ends a run of typed items" {
  expect trail("<p>1. A<p>(a) B<p>C:<p>(b) D") == "C: > (b) D"
  expect trail("<p>1. A<h2>B</h2><p>(a) C") == "B > (a) C"
  expect trail("<p>A:<p>1. B<p>C<p>2. D:<p>(a) E<p>3. F<p>(a) G") == "A: > C > 3. F > (a) G"
  expect trail("<ul><li>A<p>1. B<li>C<p>(a) D") == "• C > (a) D"
}

test "a run of typed items goes on past a marked-up list, a table or a box" {
  between = each("<ul><li>x</ul>", "<table><tr><td>x</table>", "<aside><h2>X</h2>Y</aside>")
  expect trail("<p>1. Not if—<p>(a) A</p>{between}<p>(b) B") == "1. Not if— > (b) B"
}

test "a box that ends in a colon starts afresh" {
  expect trail("<p>1. A<p>(a) B</p><aside>Not if:</aside><p>2. C<p>3. D") == "Not if: > 3. D"
  expect trail("<p>1. A</p><aside>Not if:</aside><p>(a) B<p>2. C") == "Not if: > (a) B > 2. C"
  expect trail("<p>A:<p>B</p><aside>Not if:</aside><ul><li>c") == "Not if: > • c"
}

test "a typed item's colon reaches the items after it only if it has no sublist" {
  expect trail("<p>- Not if:<p>- A<p>1. B<p>- C") == "- Not if: > - C"
  expect trail("<p>- Not if:<ul></ul><p>- A") == "- Not if: > - A"
  expect trail("<p>A<p>1. Not if:<ul><li>b</ul><p>2. C") == "A > 2. C"
  expect trail("<p>A<p>1. Not if:<p>(a) B<p>2. C<p>and D") == "A > and D"
}

test "text that carries on from a typed sublist keeps the colon above it" {
  expect trail("<p>1. Not if:<p>(a) A<p>or<p>(b) B") == "1. Not if: > or > (b) B"
}

test "typed clauses nest in a row or a definition that starts with one" {
  start = each("<table><tr><td>", "<dl><dd>")
  expect trail("{start}(1) A<p>(a) B<p>(2) Not if—<p>(a) C") == "(1) A > (2) Not if— > (a) C"
}

test "a box has its own headings, and doesn't part a list from its introduction" {
  expect trail("<h2>A</h2><details><summary>B</summary><h2>C</h2>D") == "A > B > C > D"
  expect trail("<h2>A</h2><aside><h2>B</h2>C</aside>D") == "A > D"
  expect trail("<p>Not if<aside>A note</aside><ul><li>a") == "Not if > • a"
  expect trail("<p>Not if:<details><summary>A</summary></details><details><summary>B")
    == "Not if: > B"
  expect trail("<aside>Not if:</aside><ul><li>a") == "Not if: > • a"
}

test "a list that starts a box is introduced by the block before the box" {
  box = each("<aside>", "<fieldset>", "<aside><fieldset>")
  expect trail("<p>Not in these cases.{box}<ul><li>a") == "Not in these cases. > • a"
  expect trail("<p>Not if:<ul><li>a</ul>{box}<ul><li>b") == "Not if: > • b"
}

test "a heading in a summary stands over all of its box" {
  expect trail("<details><summary><h3>Not if</h3></summary><h3>A</h3>B") == "Not if > A > B"
  expect trail("<details><summary><h3>Not if</h3> (show)</summary>A") == "Not if (show) > A"
}

test "a summary or a legend with no box doesn't end the headings above it" {
  label = each("summary", "legend")
  expect trail("<h1>Not if</h1><{label}>A</{label}>B") == "Not if > A > B"
}

test "however a box's label is marked up, all of it is above all that's in the box" {
  (box, label) = each(("details", "summary"), ("fieldset", "legend"))
  names = ["span", "p", "h1", "h2", "h4"]
  (first, second, inside) = (each(names), each(names), each("p", "h2", "h3", "h4"))
  words = "<{first}>A</{first}> <{second}>B</{second}>"
  found = trail("<{box}><{label}>{words}</{label}><{inside}>C</{inside}><ul><li>d")
  expect found.replace(" > ", " ") == "A B C • d"
}

// However badly a page is nested, a block never loses what a visitor would read it under. This says
// nothing of the finer rules, so it can't share their mistakes.
table Wording | text: Str {
  plain       | "A"
  colon       | "A:"
  carried_on  | "or a"
  number      | "1. A"
  clause      | "2. A:"
  letter      | "(a) A"
}

type Step = text(Wording) | heading(Level, has_colon: Bool) | open(Group) | close

// The page or an open group, with the blocks that all that's still to come in it stands under.
type Frame {
  group: Group? = none,
  before: Int? = none,  // for a list, the block just before it
  start: Int? = none,   // for an item, its first block
  headings: List<(Level, Int)> = [],
}

fn check_jumble(steps: [Step]) {
  var parts = List<Part>(), frames: List<Frame> = [Frame {}], harms = List<List<Int>>()
  var is_after_colon = false
  for step in steps {
    match step {
      :open(group) => {
        before = parts.last_where(part => part != :open(:box))
        is_introduced = group is :list | :entries and before is some(:text(_) | :heading(_, _))
        frames.push(Frame { group, before: if is_introduced { harms.size - 1 } else { none } })
        parts.push(:open(group))
      }
      :close => if frames.size > 1 and frames.pop() is not none { parts.push(:close) }
      :text(wording) => parts.push(:text(wording.text))
      :heading(level, has_colon) => {
        frames[frames.size - 1].headings.retain(((earlier, _)) => earlier < level)
        parts.push(:heading(level, if has_colon { "H:" } else { "H" }))
      }
    }

    // A colon is spent on a list that has ended, even an empty one.
    if step is :close { is_after_colon = false }
    if step is :open(_) | :close { continue }
    at = harms.size
    var above = List<Int>()
    for frame in frames {
      above.extend(frame.headings.map(heading => heading.1))
      above.extend([frame.before, frame.start].filter_map(block => block))
    }

    if is_after_colon and step is :text(_) { above.push(at - 1) }
    is_after_colon = step is :text(:colon | :clause) | :heading(_, true)
    harms.push(above)
    edit frame = frames[frames.size - 1]
    if frame.group is some(:item | :entry | :row) { frame.start = frame.start else at }
    if step is :heading(level, _) { frame.headings.push((level, at)) }
  }

  needs = all_needs(blocks(parts))
  expect needs.size == harms.size
  for at, above in harms { expect above.filter(lost => not needs[at].has(lost)) == [] }
}

test "in any jumble, a block keeps its headings, its items' starts and its introductions" (
  steps: List<Step>,
) {
  check_jumble(steps)
}

// What authors and their editors leave at the start of a line, and after a colon.
const unseen_marks: List<Text> = ["", "\u{200b}", "\u{feff} ", "\u{200e}\u{2060}"]
const after_colon: List<Text> = ["¹", "[²]", " ¹⁰", "*", "†", "-", " –", "—"] + unseen_marks

test "stray marks don't change what introduces a block" (lines: List<(Wording, u8, u8)>) {
  plain = lines.map(((wording, _, _)) => Part.text(wording.text))
  marked = lines.map(((wording, start, end)) => {
    text = wording.text.replace(":", ":{after_colon[Int(end) % after_colon.size]}")
    Part.text("{unseen_marks[Int(start) % unseen_marks.size]}{text}")
  })

  expect blocks(marked).map(block => (block.kind, block.introductions))
    == blocks(plain).map(block => (block.kind, block.introductions))
}

test "a subclause's parent is the latest line with its number, since any heading and in its box" {
  expect trail("<p>2. A<p>2 B<p>20 C<p>2.5 D<p>2.1 E") == "2 B > 20 C > 2.1 E"
  expect trail("<p>1. A<p>2. B<p>1.1 C<p>2.1 D") == "2. B > 2.1 D"
  expect trail("<p>2. A<aside><h2>B</h2>2. C</aside><p>2.1 D") == "2. A > 2.1 D"
  expect trail("<p>2. A<h2>B</h2><p>2.1 C") == "B > 2.1 C"
  expect trail("<p>2. A<aside>2.1 B") == "2.1 B"
  expect trail("<ul><li>2. A<li>2.1 B") == "• 2.1 B"
  expect trail("<h1>A</h1>2 B<main><p>1. C<p>2.1 D") == "A > 2.1 D"
}

test "a number with no parent is only text" {
  before = each("A", "12 A", "1st A", "1,000 A", "1.2 A", "(1) A")
  expect trail("<p>{before}<p>1.5 million people apply") == "1.5 million people apply"
}

test "a line break starts a block only at a subclause or its parent" {
  expect trail("<p>1 Can<br>1.1 A<br>2 Cannot<br>2.1 B") == "2 Cannot > 2.1 B"
  expect trail("<p>Not over<br>1.5 million, or<br>2 May") == "Not over 1.5 million, or 2 May"
  expect trail("<pre>2 A\n2.1 Not for\n2 years\n2.2 B") == "2 A > 2.2 B"
  expect trail("<tr><td><td><p>2 A<p>2.1 B") == "2 A > 2.1 B"
}

test "a subclause after a note keeps its parent, and the next clause drops the note" {
  expect trail("<p>2. A<p>2.1 B<p>C<p>2.2 D<p>2.3 E") == "2. A > C > 2.3 E"
  expect trail("<p>2 A<p>Not if:<p>2.1 B<p>C<p>2.2 D") == "2 A > Not if: > C > 2.2 D"
  expect trail("<p>A:<p>{each("2.", "2")} B<p>C:<p>2.1 D<p>E<p>2.2 F<p>3. G") == "A: > 3. G"
}

test "a subclause introduces whatever is under it" {
  (under, shown) = each(
    ("<p>(a) C", "(a) C"),
    ("<p>(1) C<p>(2) C<p>(3) C", "(3) C"),
    ("<p>1. C<p>2. C", "2. C"),
    ("<p>(a) C<p>D<p>(b) E", "D > (b) E"),
    ("<li>c<li>d", "• d"),
    ("<table><tr><td>C", "C"),
    ("<p>you have a visa", "you have a visa"),
  )
  expect trail("<p>2. A<p>2.1 Not if—{under}") == "2. A > 2.1 Not if— > {shown}"
}

test "an item after a subclause goes on with an outer list only if its label shows that" {
  expect trail("<p>A. A<p>1. B<p>1.1 C<p>(a) D<p>(b) E") == "A. A > 1. B > 1.1 C > (b) E"
  expect trail("<p>A. A<p>1. B<p>1.1 C<p>B. D") == "B. D"
  expect trail("<p>2. A<p>2.1 B<p>(1) C<p>(2) D<p>3. E") == "3. E"
  expect trail("<p>2. A<p>2.1 B<p>1. C<p>2. D<p>3. E<p>3.1 F") == "3. E > 3.1 F"
}

test "a subclause's colon reaches its siblings or past a note, as other colons do" {
  expect trail("<p>2. A<p>2.1 Not if:<p>2.2 B<p>2.3 C") == "2. A > 2.1 Not if: > 2.3 C"
  noted = "<p>2. A<p>2.1 Not if:<ul><li>b</ul><p>C"
  expect trail("{noted}<ul><li>d") == "2. A > 2.1 Not if: > C > • d"
  expect trail("{noted}<p>2.2 D<p>E<ul><li>f") == "E > • f"
  expect trail("{noted}<p>3. D") == "C > 3. D"
}

test "a lone \"or\" between subclauses doesn't tie one to the other" {
  expect trail("<p>2. Not if—<p>2.1 A<p>or<p>2.2 B") == "2. Not if— > or > 2.2 B"
}

// Whether the first block of a page is a heading.
fn starts_with_heading(source: Str) -> Bool { blocks_of(source)[0].kind == :heading }

test starts_with_heading {
  "<p><b>Who</b> <strong>cannot</strong>&#x200b;" => true
  "<p><b>Who<br>cannot?</b><span hidden>x</span>" => true
  "<p><b>❌ Not if:<br>- a</b>"                   => true
  "<p><b>Who cannot</b>:"                         => false
  "<p><b>Not if:</b><br>- a"                      => false
  "<p><b>Note:<br>Read this.</b>"                 => false
  "<p><b>“Read this.”<sup>1</sup>&#x200b;</b>"    => false
  "<p><b>请注意。</b>"                            => false
  "<p style='font-weight: bold'>Who cannot"       => false
  "<table><caption><b>Who cannot</b>"             => false
}

test "a bold heading can be a subclause's parent, and doesn't part one from it" {
  expect trail("<p><b>2 A</b><p><b>2.1 B</b><p>2.2 C") == "2 A > 2.2 C"
  expect trail("<p>2. A<p>2.1 B<p><b>Not if</b><p>2.2 C") == "2. A > Not if > 2.2 C"
  expect trail("<p>2. A<p>2.1 B<p><b>Not if</b><p>2.2 C<p>3. D") == "Not if > 3. D"
}

test "a box's headings don't end a bold heading that it's under" {
  body = "<p><b>Not if</b><details><summary>A</summary><p><b>B</b><p>C"
  expect trail(body) == "Not if > A > B > C"
  expect trail("{body}</details>D") == "Not if > D"
}
