// Pages with bold text, checked from the outside and compared with the same pages without it.
import ../drafts { Container }
import ../helpers { all_needs, blocks_of, search, trail }

test "text under a bold heading is shown under it" {
  body = """
    <h2>Who can apply</h2><p>Adults who live here.</p><p><b>Students</b></p><p>Ask your college.</p>
    <p><strong>Who cannot apply</strong></p><p><b>Read this with care.</b></p><p>Children.</p>
    <p>People with a visa.</p>
    """
  expect search(body, "visa")
    == "<b>Who can apply</b> … / <b>Who cannot apply</b> … / People with a <mark>visa</mark>."
}

test "a bold heading doesn't part a list from its introduction" {
  body = "<p>You cannot apply if:<ul><li>you are under 18</ul><p><b>Also</b><ul><li>you have a visa"
  expect search(body, "visa")
    == "You cannot apply if: … / <b>Also</b> / • you have a <mark>visa</mark>"
}

// Whether the first block of a page is a heading.
fn starts_with_heading(source: Str) -> Bool { blocks_of(source)[0].kind == :heading }

test starts_with_heading {
  "<p><b>Who</b> <strong>cannot</strong>&#x200b;" => true
  "<p><b>Who<br>cannot?</b><span hidden>x</span>" => true
  "<p><b>❌ Not if:<br>- a</b>"                   => true
  "<p><b>Who cannot</b>:"                         => false
  "<p><b>Not if:</b><br>- a"                      => false
  "<p><b>Note:<br>Read this.</b>"                 => false
  "<p><b>“Read this.”<sup>1</sup>&#x200b;</b>"    => false
  "<p><b>请注意。</b>"                            => false
  "<p style='font-weight: bold'>Who cannot"       => false
  "<table><caption><b>Who cannot</b>"             => false
}

test "a bold heading can be a subclause's parent, and doesn't part one from it" {
  expect trail("<p><b>2 A</b><p><b>2.1 B</b><p>2.2 C") == "2 A > 2.2 C"
  expect trail("<p>2. A<p>2.1 B<p><b>Not if</b><p>2.2 C") == "2. A > Not if > 2.2 C"
  expect trail("<p>2. A<p>2.1 B<p><b>Not if</b><p>2.2 C<p>3. D") == "Not if > 3. D"
}

test "a box's headings don't end a bold heading that it's under" {
  body = "<p><b>Not if</b><details><summary>A</summary><p><b>B</b><p>C"
  expect trail(body) == "Not if > A > B > C"
  expect trail("{body}</details>D") == "Not if > D"
}

test "a bold heading or a step that starts with an emoji is still one" {
  body = """
    <p><b>🚫 Who cannot apply</b></p><p>Children.</p><p>People with a visa.</p>
    <h2>Steps</h2><ol><li>Sign it.</li><li>💳 Pay the fee.</li></ol>
    """
  expect search(body, "visa fee")
    == "<b>🚫 Who cannot apply</b> … / People with a <mark>visa</mark>. / <b>Steps</b> … / "
      + "2. 💳 Pay the <mark>fee</mark>."
}

test "a bold heading with an emoji isn't an item of the section before it" {
  before = each("<p>Adults.", "<p>If:<p>- A", "<p>If:<p>👉 A", "<p>If:<ul><li>a</ul>")
  expect search("<p><b>🟢 Can</b>{before}<p><b>🚫 Cannot</b><p>A visa", "visa")
    == "… <b>🚫 Cannot</b> / A <mark>visa</mark>"
}

test "bold text doesn't cost a list with emoji its introduction" {
  (introduction, first) = (each("Not if:", "Not if—"), each("🚫 A", "<b>🚫 A</b>", "<b>👶 A</b>"))
  expect search("<p>{introduction}<p>{first}<p><b>🚫 A visa</b>", "visa")
    == "{introduction} … / <b>🚫 A <mark>visa</mark></b>"
}

test "a run of bold lines with emoji has the introduction that a colon gives it" {
  body = "<p>You cannot apply if:</p><p><b>🚫 You are 17</b></p><p><b>🚫 You have a visa</b></p>"
  expect search(body, "visa") == "You cannot apply if: … / <b>🚫 You have a <mark>visa</mark></b>"
}

test "a bold line with an emoji is no item after a full stop, though a plain one is" {
  introduction = "You cannot apply in these cases."
  expect search("<p>{introduction}<p><b>🚫 A visa</b>", "visa") == "… <b>🚫 A <mark>visa</mark></b>"
  expect search("<p>{introduction}<p>🚫 A visa", "visa")
    == "{introduction} / 🚫 A <mark>visa</mark>"
}

table Wording | text: Str | can_head: Bool {
  plain       | "A"       | true
  question    | "A? B"    | true
  colon       | "A:"      | true
  carried_on  | "or a"    | true
  figure      | "7 A"     | true
  no_parent   | "9.5 A"   | true
  sentence    | "A."      | false
  bullet      | "- A"     | false
  clause      | "2. A:"   | false
  next_clause | "3. A"    | false
  letter      | "(b) A"   | false
}

table Weight | pattern: Str                                  | is_bold: Bool {
  normal     | "<p>#</p>"                                    | false
  partly     | "<p>#</p>"                                    | false
  bold       | "<p><b>#</b></p>"                             | true
  strong     | "<div> <strong><i>#</i></strong>&nbsp;</div>" | true
  outside    | "<b><p>#</p></b>"                             | true
  misnested  | "<b><p>#</b></p>"                             | true
}

// A step's number can be a block of its own, and this test expects one for each paragraph.
type Unnumbered = Container where it != :step
type Step = paragraph(Wording, Weight) | heading(is_main: Bool) | enter(Unnumbered) | leave

// The page or an open container, with its bold heading that's in force.
data Frame { container: Container?, bold_heading: Int? = none }

test "a block needs what it would without bold text, and the bold headings above it" (
  steps: List<Step>,
) {
  var source = "", frames: List<Frame> = [Frame { container: none }]

  // For each block, whether it's a bold heading, and those that it's under.
  var expected = List<(Bool, List<Int>)>()
  for step in steps {
    var is_bold_heading = false
    match step {
      :paragraph(wording, weight) => {
        text: Text = if weight == :partly {
          wording.text.replace("A", "<b>A</b> C")
        } else {
          wording.text
        }

        source.add(weight.pattern.replace("#", text))
        is_bold_heading = weight.is_bold
          and wording.can_head
          and frames.all(frame => { frame.container is none | some(:box) })
      }
      :heading(is_main) => source.add(if is_main { "<h1>H</h1>" } else { "<h6>H:</h6>" })
      :enter(container) => {
        source.add(container.start)
        frames.push(Frame { container })
        continue
      }
      :leave => {
        if frames.size > 1 and frames.pop()?.container is some(open) { source.add(open.end) }
        continue
      }
    }

    if is_bold_heading or step is :heading(_) { frames[frames.size - 1].bold_heading = none }
    above = frames.filter_map(frame => frame.bold_heading)
    if is_bold_heading { frames[frames.size - 1].bold_heading = expected.size }
    expected.push((is_bold_heading, above))
  }

  unbolded = source.replace("<b>", "").replace("</b>", "").replace("strong>", "span>")
  (bold, plain) = (blocks_of(source), blocks_of(unbolded))
  expect bold.map(block => block.text) == plain.map(block => block.text)

  (needs, plain_needs) = (all_needs(bold), all_needs(plain))
  for at, kept in plain_needs { expect needs[at].has_all(kept) }

  // A row's paragraphs can run together, and then the blocks aren't those of the steps.
  if bold.size != expected.size { return }
  for at, (is_bold_heading, above) in expected {
    expect bold[at].kind == if is_bold_heading { :heading } else { plain[at].kind }
    var all = Set.of([Int(at)])
    for earlier in plain[at].introductions { all.add_all(needs[earlier]) }
    for heading in above { all.add_all(needs[heading]) }
    expect needs[at] == all
  }
}
