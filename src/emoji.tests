// Pages whose bullets are emoji, checked from the outside.
import ./helpers { search }

test "an item with an emoji for a bullet is shown with its introduction" {
  body = """
    <h2>Who can apply</h2><p>You cannot apply if:</p><p>🚫 You are 17.</p><p>🚫 You have a visa.</p>
    """
  expect search(body, "visa")
    == "<b>Who can apply</b> / You cannot apply if: … / 🚫 You have a <mark>visa</mark>."
}

test "a bold heading or a step that starts with an emoji is still one" {
  body = """
    <p><b>🚫 Who cannot apply</b></p><p>Children.</p><p>People with a visa.</p>
    <h2>Steps</h2><ol><li>Sign it.</li><li>💳 Pay the fee.</li></ol>
    """
  expect search(body, "visa fee")
    == "<b>🚫 Who cannot apply</b> … / People with a <mark>visa</mark>. / <b>Steps</b> … / "
      + "2. 💳 Pay the <mark>fee</mark>."
}

test "such a heading isn't an item of the section before it" {
  before = each("<p>Adults.", "<p>If:<p>- A", "<p>If:<p>👉 A", "<p>If:<ul><li>a</ul>")
  expect search("<p><b>🟢 Can</b>{before}<p><b>🚫 Cannot</b><p>👉 A visa", "visa")
    == "… <b>🚫 Cannot</b> / 👉 A <mark>visa</mark>"
}

test "bold text doesn't cost a list with emoji its introduction" {
  (introduction, first) = (each("Not if:", "Not if—"), each("🚫 A", "<b>🚫 A</b>", "<b>👶 A</b>"))
  expect search("<p>{introduction}<p>{first}<p><b>🚫 A visa</b>", "visa")
    == "{introduction} … / <b>🚫 A <mark>visa</mark></b>"
}
