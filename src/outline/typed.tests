// Pages with typed lists, checked from the outside.
import ../drafts { Draft, Sentences }
import ../helpers { blocks_of, search, trail }

test "each item of a typed list needs its introduction, whatever its label" {
  marker = each("•", "- ", "* ", "1. ", "3.2. ", "12) ", "(a) ", "(ii) ", "iv. ", "XXXIX) ")
  expect trail("<p>Not if<p>{marker}A<p>{marker}B") == "Not if > {marker}B"
  expect trail("<p>Not if<br>{marker}A<br> <br>{marker}B") == "Not if > {marker}B"
}

test "a label counts even with an unseen character before it" {
  expect trail("<p>Not if:<p>&#x200b;- A<p>&#x200b;- B") == "Not if: > \u{200b}- B"
}

test "an item with a Roman numeral is shown with its introduction" {
  body = "<p>You cannot apply if:</p><p>(i) You are under 18</p><p>(ii) You have a visa</p>"
  expect search(body, "visa") == "You cannot apply if: … / (ii) You have a <mark>visa</mark>"
}

test "an item with a less usual label is shown with its introduction" {
  (first, second) = each(("✗ ", "✗ "), ("\u{f0b7} ", "\u{f0b7} "), ("1.", "2."), ("(1) ", "(1A) "))
  body = "<p>You cannot apply if:<p>{first}You are under 18<p>{second}You have a visa"
  expect search(body, "visa") == "You cannot apply if: … / {second}You have a <mark>visa</mark>"
}

test "a typed subclause is shown with its clauses" {
  body = """
    <h2>Rules</h2><p>(1) A person can apply if—</p><p>(a) they live here</p>
    <p>(2) A person cannot apply if—</p><p>(a) they are under 18</p><p>(b) they hold</p>
    <p>(i) a permit</p><p>(ii) a visa</p><p>(3) The fee is £50.</p>
    """
  expect search(body, "visa")
    == "<b>Rules</b> … / (2) A person cannot apply if— … / "
      + "(b) they hold … / (ii) a <mark>visa</mark> …"
}

test "a subclause after a note is shown with its clause, and the next clause without it" {
  body = """
    <p>1. You cannot apply if:<p>(a) you are under 18<p>Ask a parent instead.
    <p>(b) you have a visa<p>2. The fee is £50.
    """
  expect search(body, "visa")
    == "1. You cannot apply if: … / Ask a parent instead. / (b) you have a <mark>visa</mark> …"
  expect search(body, "fee") == "… 2. The <mark>fee</mark> is £50."
}

test "a typed clause with a colon introduces only its subclauses" {
  body = """
    <h2>Rules</h2><p>1. You cannot apply if:</p><p>(a) you are under 18</p>
    <p>(b) you have a visa</p><p>2. The fee is £50.</p>
    """
  expect search(body, "fee") == "<b>Rules</b> … / 2. The <mark>fee</mark> is £50."
}

test "a symbol before a colon's line is a bullet only if an open list has it too" {
  (can, cannot) = each(("✅", "❌"), ("►", "►"), ("→", "→"))
  expect trail("<p>{can} Can if:<p>• A<p>{cannot} Not if:<p>• B<p>C<p>• D")
    == "{cannot} Not if: > C > • D"
  expect trail("<p>Not if:<p>{cannot} A<p>{cannot} You hold:<p>(a) B<p>{cannot} C")
    == "Not if: > {cannot} C"
}

test "a lone i, v or x is a letter only if the open letters have just reached h, u or w" {
  (before, lone) = each(("h", "i"), ("u", "v"), ("W", "x"), ("h", "I"))
  expect trail("<p>({before}) A<p>({lone}) B") == "({lone}) B"
  expect trail("<p>({before}) A<p>1. B<p>{lone}. C") == "{lone}. C"
  expect trail("<p>(g) A<p>({lone}) B") == "(g) A > ({lone}) B"
  expect trail("<p>1. A<p>({before}) B<p>2. C<p>({lone}) D<p>(a) E") == "2. C > ({lone}) D > (a) E"
}

test "a run of typed items goes on after notes if its next label shows that" {
  expect trail("<p>1. A<p>(a) B<p>C<p>(b) D") == "1. A > C > (b) D"
  expect trail("<p>1. A<p>(h) B<p>C<p>D<p>(i) E<p>(j) F") == "1. A > D > (j) F"
  expect trail("<p>1. A<p>{each("(a)", "-", "(ii)")} B<p>C<p>(a) D") == "C > (a) D"
}

test "a new introduction or a heading ends a run of typed items" {
  expect trail("<p>1. A<p>(a) B<p>C:<p>(b) D") == "C: > (b) D"
  expect trail("<p>1. A<h2>B</h2><p>(a) C") == "B > (a) C"
  expect trail("<p>A:<p>1. B<p>C<p>2. D:<p>(a) E<p>3. F<p>(a) G") == "A: > C > 3. F > (a) G"
  expect trail("<ul><li>A<p>1. B<li>C<p>(a) D") == "• C > (a) D"
}

test "a run of typed items goes on past a marked-up list, a table or a box" {
  between = each("<ul><li>x</ul>", "<table><tr><td>x</table>", "<aside><h2>X</h2>Y</aside>")
  expect trail("<p>1. Not if—<p>(a) A</p>{between}<p>(b) B") == "1. Not if— > (b) B"
}

test "a box that ends in a colon starts afresh" {
  expect trail("<p>1. A<p>(a) B</p><aside>Not if:</aside><p>2. C<p>3. D") == "Not if: > 3. D"
  expect trail("<p>1. A</p><aside>Not if:</aside><p>(a) B<p>2. C") == "Not if: > (a) B > 2. C"
  expect trail("<p>A:<p>B</p><aside>Not if:</aside><ul><li>c") == "Not if: > • c"
}

test "a typed item's colon reaches the items after it only if it has no sublist" {
  expect trail("<p>- Not if:<p>- A<p>1. B<p>- C") == "- Not if: > - C"
  expect trail("<p>- Not if:<ul></ul><p>- A") == "- Not if: > - A"
  expect trail("<p>A<p>1. Not if:<ul><li>b</ul><p>2. C") == "A > 2. C"
  expect trail("<p>A<p>1. Not if:<p>(a) B<p>2. C<p>and D") == "A > and D"
}

test "text that carries on from a typed sublist keeps the colon above it" {
  expect trail("<p>1. Not if:<p>(a) A<p>or<p>(b) B") == "1. Not if: > or > (b) B"
}

test "typed clauses nest in a row or a definition that starts with one" {
  start = each("<table><tr><td>", "<dl><dd>")
  expect trail("{start}(1) A<p>(a) B<p>(2) Not if—<p>(a) C") == "(1) A > (2) Not if— > (a) C"
}

test "an item with an emoji for a bullet is shown with its introduction" {
  body = """
    <h2>Who can apply</h2><p>You cannot apply if:</p><p>🚫 You are 17.</p><p>🚫 You have a visa.</p>
    """
  expect search(body, "visa")
    == "<b>Who can apply</b> / You cannot apply if: … / 🚫 You have a <mark>visa</mark>."
}

test "a tip with an emoji is read as an item of the list before it" {
  expect search("<p>Not if:<ul><li>you are 17</ul><p>💡 You can renew online.", "renew")
    == "Not if: … / 💡 You can <mark>renew</mark> online."
}

// Each # is a bullet.
const fragments: List<Text> = [
  "<p># A", "<p>#A", "<p># A:", "<br># A", " A. # B", "<p><b># A.</b>", "<p>Not if:", "<p>A note",
  "<p>(b) A", "<p>- A", "<p>or a", "<h2># A</h2>", "<ul><li># A", "<ul><li><b># A</b>", "</ul>",
  "<aside>", "</aside>", "<table><tr><td># A", "</table>",
]

type Emoji = u32 where 0x1f300 <= it <= 0x1faff

test "outside steps and bold headings, an emoji does just what a cross does" (
  code: Emoji,
  choices: List<u8>,
) {
  emoji = "{Char.of(code) else panic("it's a character")}"
  source = choices.map(choice => fragments[Int(choice) % fragments.size]).join("")
  (pictured, crossed) = (source.replace("#", emoji), source.replace("#", "❌"))
  expect blocks_of(pictured).map(block => {
    (block.text.replace(emoji, "❌"), block.kind, copy block.introductions)
  }) == blocks_of(crossed).map(block => { (copy block.text, block.kind, copy block.introductions) })
}

test "each character from U+1F300 to U+1FAFF is a bullet, and those on either side aren't" {
  for code in 0x1f2ff..=0x1fb00 {
    bullet = Char.of(u32(code)) else panic("it's a character")
    expect search("<p>Not if:<p>{bullet} A<p>{bullet} Visa", "visa").starts_with("Not if:")
      == (0x1f300 <= code <= 0x1faff)
  }
}

type Length = Int where 1 <= it <= 120
type Numbering = bullets | numbers | letters | numerals
type Place = Int where 0 <= it < 4
type Count = Int where 0 <= it < 39
type Punctuation = brackets | bracket | full_stop

data Clause {
  depth: Place,
  numbering: Place,  // if it starts a list, which of those that aren't in use it takes
  count: Count,
  punctuation: Punctuation,
  is_upper_case: Bool,
  has_colon: Bool,
  follows_line_break: Bool,
}

type Clauses = List<Clause> where it.size <= 24

// Letters stop at g, so that no label could be of two kinds. The examples above have the rest.
fn Clause.label(self, numbering: Numbering) -> Text {
  number = @count + 1
  units = ["", "i", "ii", "iii", "iv", "v", "vi", "vii", "viii", "ix"]
  bare: Text = match numbering {
    :bullets => return ["-", "•", "*", "–"][@count % 4]
    :numbers => "{number}"
    :letters => "{"abcdefg".char_list()[@count % 7]}"
    :numerals => "x".repeat(number / 10) + units[number % 10]
  }

  cased = if @is_upper_case { bare.upper_ascii() } else { bare }
  match @punctuation {
    :brackets => "({cased})"
    :bracket => "{cased})"
    :full_stop => "{cased}."
  }
}

// A bullet doesn't show whether it starts a list, and a 1, an a or an i does start one.
fn Clause.carries_on_count(self, numbering: Numbering) -> Bool {
  numbering != :bullets and (if numbering == :letters { @count % 7 } else { @count }) > 0
}

// What an author puts after a clause.
type Interlude = sublist | rows | box | note | introduction | heading

// The nesting is drawn first and the labels follow from it, so the code has to find it again.
fn Draft.write_clauses(edit self, clauses: [(Clause, Interlude?)]) {
  var numberings = List<Numbering>(), colon_reaches_depth: Int? = none
  var context = Set<Int>(), above_headings: Set<Int>? = none, lead_in = Set<Int>()

  var open_clauses = List<Set<Int>>(), note: Set<Int>? = none

  // What the next clause would need at each depth.
  var above: List<Set<Int>> = [@write("<p>#", context)]
  for (clause, interlude) in clauses {
    var depth = min(clause.depth, numberings.size)
    if colon_reaches_depth is some(outermost) and depth >= outermost {
      above[depth] = above[above.size - 1]
    }

    above.truncate(depth + 1)
    numberings.truncate(depth + 1)
    is_new_list = depth == numberings.size
    if is_new_list {
      unused = Numbering.all.filter(numbering => not numberings.has(numbering))
      numberings.push(unused[clause.numbering % unused.size])
    }

    // After a note, a label shows whether the clauses go on or a new run of them starts.
    if note.take() is some(needs) {
      if is_new_list or not clause.carries_on_count(numberings[depth]) {
        numberings = [numberings[depth]]
        depth = 0
        above.truncate(1)
      }

      above[depth] = if depth == 0 { needs } else { needs.union(open_clauses[depth - 1]) }
    }

    start = if clause.follows_line_break { "<br>" } else { "<p>" }
    end = if clause.has_colon { ":" } else { "" }
    item = @write_whole("{start}{clause.label(numberings[depth])} #{end}", above[depth])
    above.push(item)
    open_clauses.truncate(depth)
    open_clauses.push(item)
    colon_reaches_depth = if clause.has_colon { 0 } else { none }

    above_text = if clause.has_colon { item } else { context }
    match interlude else continue {
      :sublist => {
        for pattern in ["<ul><li>#", "<li>#</ul>"] { _ = @write_whole(pattern, item) }
        colon_reaches_depth = none
      }
      :rows => {
        @write_table(:plain, [:header(:plain)], item)
        if clause.has_colon { colon_reaches_depth = depth }
      }
      :box => _ = @write("<aside>#</aside>", above_text)
      :note => {
        note = @write("<p>#</p>", above_text).union(lead_in)
        colon_reaches_depth = none
      }
      :introduction => {
        lead_in = @write("<p>#:</p>", above_text)
        above = [lead_in]
      }
      :heading => {
        above_heading = above_headings else above_text
        context = @write_whole("<h2>#</h2>", above_heading)
        above_headings = above_heading
        lead_in = Set()
        above = [context]
      }
    }

    // A new introduction or a heading ends the run.
    if interlude is some(:introduction | :heading) { numberings.clear() }
  }
}

test "however typed clauses nest, each is shown with exactly what it needs" (
  clauses: Clauses,
  sizes: List<Sentences>,
  allowance: Length,
) {
  var draft = Draft { sizes }
  draft.write_clauses(clauses.map(clause => (clause, none)))
  draft.check(allowance)
}

type MixedClauses = List<(Clause, Interlude?)> where it.size <= 16

test "typed clauses among notes, lists, tables and boxes are shown with exactly what they need" (
  clauses: MixedClauses,
  sizes: List<Sentences>,
  allowance: Length,
) {
  var draft = Draft { sizes }
  draft.write_clauses(clauses)
  draft.check(allowance)
}

test "an item of a list that's typed inside a paragraph is shown with its introduction" {
  body = each(
    "<p>You cannot apply if: 1. You are under 18. 2. You have a visa.",
    "<p>You cannot apply if: • You are under 18. • You have a visa.",
    "<pre>You cannot apply if\n- You are under 18.\n- You have a visa.</pre>",
  )
  expect search(body, "visa").starts_with("You cannot apply if")
}

// The ways to lay out a typed list. The # is its text, and `gap` comes before each item.
table Layout  | pattern: Str   | gap: Str {
  paragraphs  | "<p>#"         | "<p>"
  line_breaks | "<p>#"         | "<br>"
  run_in      | "<p>#"         | " "
  source_only | "<p>#"         | "\n  "
  pre         | "<pre>#</pre>" | "\n"
  code        | "<pre><code>#" | "\r\n  "
}

test "however a typed list is laid out, no sentence of it is shown without its introduction" (
  layout: Layout,
  numbering: Numbering,
  items: List<(Clause, Sentences)>,
  ending: u8,
) {
  var text = "You cannot apply{[":", " if—", " in these cases."][ending % 3]}", count = 0
  for (clause, size) in items.first_items(5) {
    text.add("{layout.gap}{clause.label(numbering)}")
    for _ in 0..size {
      text.add(" Line{count}.")
      count += 1
    }
  }

  for line in 0..count {
    expect search(layout.pattern.replace("#", text), "Line{line}", 1000).starts_with("You cannot")
  }
}
