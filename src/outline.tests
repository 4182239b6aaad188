import ./helpers { all_needs }

// However badly a page is nested, a block never loses what a visitor would read it under. This says
// nothing of the finer rules, so it can't share their mistakes.
table Wording | text: Str {
  plain       | "A"
  colon       | "A:"
  carried_on  | "or a"
  number      | "1. A"
  clause      | "2. A:"
  letter      | "(a) A"
}

type Step = text(Wording) | heading(Level, has_colon: Bool) | open(Group) | close

// The page or an open group, with the blocks that all that's still to come in it stands under.
type Frame {
  group: Group? = none,
  before: Int? = none,  // for a list, the block just before it
  start: Int? = none,   // for an item, its first block
  headings: List<(Level, Int)> = [],
}

fn check_jumble(steps: [Step]) {
  var parts = List<Part>(), frames: List<Frame> = [Frame {}], harms = List<List<Int>>()
  var is_after_colon = false
  for step in steps {
    match step {
      :open(group) => {
        before = parts.last_where(part => part != :open(:box))
        is_introduced = group is :list | :entries and before is some(:text(_) | :heading(_, _))
        frames.push(Frame { group, before: if is_introduced { harms.size - 1 } else { none } })
        parts.push(:open(group))
      }
      :close => if frames.size > 1 and frames.pop() is not none { parts.push(:close) }
      :text(wording) => parts.push(:text(wording.text))
      :heading(level, has_colon) => {
        frames[frames.size - 1].headings.retain(((earlier, _)) => earlier < level)
        parts.push(:heading(level, if has_colon { "H:" } else { "H" }))
      }
    }

    // A colon is spent on a list that has ended, even an empty one.
    if step is :close { is_after_colon = false }
    if step is :open(_) | :close { continue }
    at = harms.size
    var above = List<Int>()
    for frame in frames {
      above.extend(frame.headings.map(heading => heading.1))
      above.extend([frame.before, frame.start].filter_map(block => block))
    }

    if is_after_colon and step is :text(_) { above.push(at - 1) }
    is_after_colon = step is :text(:colon | :clause) | :heading(_, true)
    harms.push(above)
    edit frame = frames[frames.size - 1]
    if frame.group is some(:item | :entry | :row) { frame.start = frame.start else at }
    if step is :heading(level, _) { frame.headings.push((level, at)) }
  }

  needs = all_needs(blocks(parts))
  expect needs.size == harms.size
  for at, above in harms { expect above.filter(lost => not needs[at].has(lost)) == [] }
}

test "in any jumble, a block keeps its headings, its items' starts and its introductions" (
  steps: List<Step>,
) {
  check_jumble(steps)
}

// What authors and their editors leave at the start of a line, and after a colon.
const unseen_marks: List<Text> = ["", "\u{200b}", "\u{feff} ", "\u{200e}\u{2060}"]
const after_colon: List<Text> = ["¹", "[²]", " ¹⁰", "*", "†", "-", " –", "—"] + unseen_marks

test "stray marks don't change what introduces a block" (lines: List<(Wording, u8, u8)>) {
  plain = lines.map(((wording, _, _)) => Part.text(wording.text))
  marked = lines.map(((wording, start, end)) => {
    text = wording.text.replace(":", ":{after_colon[Int(end) % after_colon.size]}")
    Part.text("{unseen_marks[Int(start) % unseen_marks.size]}{text}")
  })

  expect blocks(marked).map(block => (block.kind, block.introductions))
    == blocks(plain).map(block => (block.kind, block.introductions))
}
