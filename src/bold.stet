// Makes headings of bold paragraphs. They've been outlined as the paragraphs that they are, and
// this only adds to that, so a bold note can't part a list from its introduction.
import ./page { Block }
import ./reader { Part }

// The page or an open group.
data Scope {
  is_listed: Bool = false,  // whether it's in a list or a table
  outer: Size? = none,      // the bold heading that all of it is under
  own: Size? = none,        // its latest, unless a marked-up heading has come since
}

// `blocks` has one block for each text, subclause, heading or marker line of `parts`.
pub fn add_headings(edit blocks: List<Block>, parts: [Part]) {
  claim keeps_introductions(old blocks, blocks)

  var scope = Scope {}, outer = List<Scope>(), at = 0
  for position, part in parts {
    match part {
      :open(group) => {
        is_listed = scope.is_listed or group != :box
        inner = Scope { is_listed, outer: scope.own else scope.outer }
        outer.push(replace(edit scope, inner))
      }
      :close => scope = outer.pop() else panic("only an open group is closed")
      :text(_) | :subclause(_, _) | :heading(_, _) | :marker_line(_) => {
        // A paragraph with a typed label is an item, unless the outline took that for decoration.
        is_bold = parts.get(position - 1) is some(:bold)
        if is_bold and blocks[at].kind == :paragraph and not scope.is_listed {
          blocks[at].kind = :heading
        }

        is_heading = blocks[at].kind == :heading
        if is_heading { scope.own = none }
        if (scope.own else scope.outer) is some(heading) { blocks[at].put_under(heading) }
        if is_heading and is_bold { scope.own = at }
        at += 1
      }
      :bold | :number(_) | :span(_) | :section => {}
    }
  }
}

// Whether each block still has its text and all of its introductions, and is still an item or a
// heading if it was one.
spec fn keeps_introductions(before: [Block], after: [Block]) -> Bool {
  after.size == before.size and every at, block in before {
    after[at].text == block.text
      and (block.kind == :paragraph or after[at].kind == block.kind)
      and every earlier in block.introductions { after[at].introductions.has(earlier) }
  }
}
