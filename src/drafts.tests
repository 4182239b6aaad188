// What the other tests write generated pages with.
import ./helpers { lines_in, search }
import ./selection { Allowance }

// Each can hold any of the others.
pub table Container | start: Str        | end: Str {
  box               | "<aside>"         | "</aside>"
  item              | "<ul><li>"        | "</ul>"
  step              | "<ol><li>"        | "</ol>"
  term              | "<dl><dt>"        | "</dl>"
  definition        | "<dl><dd>"        | "</dl>"
  row               | "<table><tr><td>" | "</table>"
  header            | "<table><tr><th>" | "</table>"
}

// A generated page. Each sentence has a word of its own, such as Line7.
pub data Draft {
  source: Text = "",
  needs: List<Set<Int>> = [],   // for each block, all the blocks that it needs, including itself
  owners: List<Int> = [],       // for each sentence, its block
  wholes: Set<Int> = Set(),     // the items and headings, whose sentences don't stand alone
  sizes: List<Sentences> = [],  // how many sentences the next blocks have, and after those one
}

pub type Sentences = Int where 1 <= it <= 3

// Writes a paragraph in place of the # in `pattern`, and returns what a block under it would need.
pub fn Draft.write(edit self, pattern: Str, above: Set<Int>) -> Set<Int> {
  at = @needs.size
  var words = List<Text>()
  for _ in 0..(@sizes.pop() else 1) {
    words.push("Line{@owners.size}")
    @owners.push(at)
  }

  @source.add(pattern.replace("#", words.join(". ")))
  @needs.push(above.union(Set.of([Int(at)])))
  @needs[at]
}

// The same for an item or a heading.
pub fn Draft.write_whole(edit self, pattern: Str, above: Set<Int>) -> Set<Int> {
  @wholes.add(@needs.size)
  @write(pattern, above)
}

// The sentences that have to be shown with `line`, up to and including itself.
fn Draft.lines_needed(self, line: Int) -> List<Int> {
  block = @owners[line]
  is_whole = @wholes.has(block) or @needs[block + 1..].any(needs => needs.has(block))
  List.filled_by(line + 1, other => Int(other)).filter(other => {
    if @owners[other] == block {
      is_whole or other == line
    } else {
      @needs[block].has(@owners[other])
    }
  })
}

// Each line comes after exactly what it needs, and is never shown with less, whatever is sought.
pub fn Draft.check(self, allowance: Allowance) {
  needed = List.filled_by(@owners.size, line => @lines_needed(line))
  for sought, needs in needed {
    roomy = lines_in(search(@source, "Line{sought}", 1_000_000))
    expect roomy.filter(line => line <= sought) == needs
    for shown in [roomy, lines_in(search(@source, "Line{sought}", allowance))] {
      expect shown.all(line => needed[line].all(other => shown.has(other)))
    }
  }
}

// The ways to word a caption, a header row or a term.
pub table Wording | pattern: Str {
  plain           | "#"
  colon           | "#:"
  labeled         | "2. #"
}

pub type Row = cells | cells_with_header | header(Wording) | head(Wording)

// A row needs the caption and every header row above it.
pub fn Draft.write_table(edit self, caption: Wording?, rows: [Row], base: Set<Int>) {
  @source.add("<table>")
  var above = copy base
  if caption is some(wording) {
    above = @write("<caption>{wording.pattern}</caption>", above)
  }

  for row in rows + [Row.cells] {
    match row {
      :cells => _ = @write_whole("<tr><td>#<td>x", above)
      :cells_with_header => _ = @write_whole("<tr><th>X<td>#", above)
      :header(wording) => above = @write("<tr><th>{wording.pattern}<th>X", above)
      :head(wording) => above = @write("<thead><tr><td>{wording.pattern}</thead>", above)
    }
  }

  @source.add("</table>")
}
