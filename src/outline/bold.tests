// Pages with bold text, compared with the same pages without it.
import ../drafts { Container }
import ../helpers { all_needs, blocks_of }

table Wording | text: Str | can_head: Bool {
  plain       | "A"       | true
  question    | "A? B"    | true
  colon       | "A:"      | true
  carried_on  | "or a"    | true
  figure      | "7 A"     | true
  no_parent   | "9.5 A"   | true
  sentence    | "A."      | false
  bullet      | "- A"     | false
  clause      | "2. A:"   | false
  next_clause | "3. A"    | false
  letter      | "(b) A"   | false
}

table Weight | pattern: Str                                  | is_bold: Bool {
  normal     | "<p>#</p>"                                    | false
  partly     | "<p>#</p>"                                    | false
  bold       | "<p><b>#</b></p>"                             | true
  strong     | "<div> <strong><i>#</i></strong>&nbsp;</div>" | true
  outside    | "<b><p>#</p></b>"                             | true
  misnested  | "<b><p>#</b></p>"                             | true
}

// A step's number can be a block of its own, and this test expects one for each paragraph.
type Unnumbered = Container where it != :step
type Step = paragraph(Wording, Weight) | heading(is_main: Bool) | enter(Unnumbered) | leave

// The page or an open container, with its bold heading that's in force.
data Frame { container: Container?, bold_heading: Int? = none }

test "a block needs what it would without bold text, and the bold headings above it" (
  steps: List<Step>,
) {
  var source = "", frames: List<Frame> = [Frame { container: none }]

  // For each block, whether it's a bold heading, and those that it's under.
  var expected = List<(Bool, List<Int>)>()
  for step in steps {
    var is_bold_heading = false
    match step {
      :paragraph(wording, weight) => {
        text: Text = if weight == :partly {
          wording.text.replace("A", "<b>A</b> C")
        } else {
          wording.text
        }

        source.add(weight.pattern.replace("#", text))
        is_bold_heading = weight.is_bold
          and wording.can_head
          and frames.all(frame => { frame.container is none | some(:box) })
      }
      :heading(is_main) => source.add(if is_main { "<h1>H</h1>" } else { "<h6>H:</h6>" })
      :enter(container) => {
        source.add(container.start)
        frames.push(Frame { container })
        continue
      }
      :leave => {
        if frames.size > 1 and frames.pop()?.container is some(open) { source.add(open.end) }
        continue
      }
    }

    if is_bold_heading or step is :heading(_) { frames[frames.size - 1].bold_heading = none }
    above = frames.filter_map(frame => frame.bold_heading)
    if is_bold_heading { frames[frames.size - 1].bold_heading = expected.size }
    expected.push((is_bold_heading, above))
  }

  unbolded = source.replace("<b>", "").replace("</b>", "").replace("strong>", "span>")
  (bold, plain) = (blocks_of(source), blocks_of(unbolded))
  expect bold.map(block => block.text) == plain.map(block => block.text)

  (needs, plain_needs) = (all_needs(bold), all_needs(plain))
  for at, kept in plain_needs { expect needs[at].has_all(kept) }

  // A row's paragraphs can run together, and then the blocks aren't those of the steps.
  if bold.size != expected.size { return }
  for at, (is_bold_heading, above) in expected {
    expect bold[at].kind == if is_bold_heading { :heading } else { plain[at].kind }
    var all = Set.of([Int(at)])
    for earlier in plain[at].introductions { all.add_all(needs[earlier]) }
    for heading in above { all.add_all(needs[heading]) }
    expect needs[at] == all
  }
}
