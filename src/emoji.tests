// Pages whose bullets are emoji, checked from the outside.
import ./helpers { blocks_of, search }

test "an item with an emoji for a bullet is shown with its introduction" {
  body = """
    <h2>Who can apply</h2><p>You cannot apply if:</p><p>🚫 You are 17.</p><p>🚫 You have a visa.</p>
    """
  expect search(body, "visa")
    == "<b>Who can apply</b> / You cannot apply if: … / 🚫 You have a <mark>visa</mark>."
}

test "a bold heading or a step that starts with an emoji is still one" {
  body = """
    <p><b>🚫 Who cannot apply</b></p><p>Children.</p><p>People with a visa.</p>
    <h2>Steps</h2><ol><li>Sign it.</li><li>💳 Pay the fee.</li></ol>
    """
  expect search(body, "visa fee")
    == "<b>🚫 Who cannot apply</b> … / People with a <mark>visa</mark>. / <b>Steps</b> … / "
      + "2. 💳 Pay the <mark>fee</mark>."
}

test "such a heading isn't an item of the section before it" {
  before = each("<p>Adults.", "<p>If:<p>- A", "<p>If:<p>👉 A", "<p>If:<ul><li>a</ul>")
  expect search("<p><b>🟢 Can</b>{before}<p><b>🚫 Cannot</b><p>A visa", "visa")
    == "… <b>🚫 Cannot</b> / A <mark>visa</mark>"
}

test "bold text doesn't cost a list with emoji its introduction" {
  (introduction, first) = (each("Not if:", "Not if—"), each("🚫 A", "<b>🚫 A</b>", "<b>👶 A</b>"))
  expect search("<p>{introduction}<p>{first}<p><b>🚫 A visa</b>", "visa")
    == "{introduction} … / <b>🚫 A <mark>visa</mark></b>"
}

test "a run of bold lines with emoji has the introduction that a colon gives it" {
  body = "<p>You cannot apply if:</p><p><b>🚫 You are 17</b></p><p><b>🚫 You have a visa</b></p>"
  expect search(body, "visa") == "You cannot apply if: … / <b>🚫 You have a <mark>visa</mark></b>"
}

test "a bold line with an emoji is no item after a full stop, though a plain one is" {
  introduction = "You cannot apply in these cases."
  expect search("<p>{introduction}<p><b>🚫 A visa</b>", "visa") == "… <b>🚫 A <mark>visa</mark></b>"
  expect search("<p>{introduction}<p>🚫 A visa", "visa")
    == "{introduction} / 🚫 A <mark>visa</mark>"
}

test "a tip with an emoji is read as an item of the list before it" {
  expect search("<p>Not if:<ul><li>you are 17</ul><p>💡 You can renew online.", "renew")
    == "Not if: … / 💡 You can <mark>renew</mark> online."
}

// Each # is a bullet.
const fragments: List<Text> = [
  "<p># A", "<p>#A", "<p># A:", "<br># A", " A. # B", "<p><b># A.</b>", "<p>Not if:", "<p>A note",
  "<p>(b) A", "<p>- A", "<p>or a", "<h2># A</h2>", "<ul><li># A", "<ul><li><b># A</b>", "</ul>",
  "<aside>", "</aside>", "<table><tr><td># A", "</table>",
]

type Emoji = u32 where 0x1f300 <= it <= 0x1faff

test "outside steps and bold headings, an emoji does just what a cross does" (
  code: Emoji,
  choices: List<u8>,
) {
  emoji = "{Char.of(code) else panic("it's a character")}"
  source = choices.map(choice => fragments[Int(choice) % fragments.size]).join("")
  (pictured, crossed) = (source.replace("#", emoji), source.replace("#", "❌"))
  expect blocks_of(pictured).map(block => {
    (block.text.replace(emoji, "❌"), block.kind, copy block.introductions)
  }) == blocks_of(crossed).map(block => { (copy block.text, block.kind, copy block.introductions) })
}

test "each character from U+1F300 to U+1FAFF is a bullet, and those on either side aren't" {
  for code in 0x1f2ff..=0x1fb00 {
    bullet = Char.of(u32(code)) else panic("it's a character")
    expect search("<p>Not if:<p>{bullet} A<p>{bullet} Visa", "visa").starts_with("Not if:")
      == (0x1f300 <= code <= 0x1faff)
  }
}
