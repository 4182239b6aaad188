// Finds the parent of each decimal subclause, as "2. You cannot apply if—" is of "2.1 You are 18".
import unicode
import ./cues
import ./labels
import ./reader { Part }

// One line of a page's text. Its `parent` is the position of another.
data Line { parent: Size?, is_parent: Bool = false, block: Size = 0 }

// Turns each line that has a parent into a `subclause`. The texts come with a line break before
// each line that starts with a number, which starts a block if it's a subclause or the parent of
// one. Any other may be in the middle of a sentence, so its line break becomes a space.
pub fn link(take parts: List<Part>) -> List<Part> {
  if not parts.any(may_change) { return parts }

  var lines = find_parents(parts), next = 0, linked = List<Part>(), blocks = 0
  for part in take parts {
    :text(text) = part else {
      if part is :heading(_, _) | :marker_line(_) { blocks += 1 }
      linked.push(part)
      continue
    }

    for at, words in text.split('\n') {
      line = lines[next]
      starts_block = at == 0 or line.parent is not none or line.is_parent
      if not starts_block and edit linked.last() is some(:text(block) | :subclause(block, _)) {
        block.add(" {words}")
      } else {
        // A row's empty first cell is no block.
        if linked.last() is some(:text(before)) and cues.is_blank(before) {
          _ = linked.pop()
          blocks -= 1
        }

        lines[next].block = blocks
        blocks += 1
        linked.push(match line.parent {
          some(parent) => :subclause(words, lines[parent].block)
          none => :text(words)
        })
      }

      next += 1
    }
  }

  linked
}

// Most pages have no such part, and needn't be copied.
fn may_change(part: Part) -> Bool {
  part is :text(text)
    and (text.has('\n') or (labels.leading_number(text) is some((number, _)) and number.has('.')))
}

fn find_parents(parts: [Part]) -> List<Line> {
  // The latest line with each number, since any heading, in this group and in those around it.
  var lines = List<Line>(), latest = Map<Text, Size>(), outer = List<Map<Text, Size>>()
  for part in parts {
    match part {
      :text(text) => for at, words in text.split('\n') {
        var parent: Size? = none
        if labels.leading_number(words) is some((number, rest)) {
          if rest.starts_with(" ") and number.cut_last('.') is (above, some(_)) {
            parent = latest.get(above)
          }

          // As in "You cannot stay for<br>2 years", it only carries on its sentence.
          is_wrapped = at > 0 and rest.trim_start().chars.first() is some(c) and unicode.is_lower(c)
          if parent is not none or not is_wrapped { latest[number] = lines.size }
        }

        if parent is some(earlier) { lines[earlier].is_parent = true }
        lines.push(Line { parent })
      }
      :heading(_, _) => latest = Map()
      :open(_) => outer.push(replace(edit latest, Map()))
      :close => latest = outer.pop() else panic("only an open group is closed")
      :subclause(_, _) | :bold | :number(_) | :marker_line(_) | :span(_) | :section => {}
    }
  }

  lines
}
