// Ways to look at a whole page, for the other tests.
import html
import ./excerpt
import ./outline
import ./reader
import ./selection { Allowance }
import ./words { Query }

// Returns the HTML of a page's excerpt.
pub fn excerpt_of(source: Str, typed: Str, allowance: Allowance, is_natural: Bool = false) -> Text {
  parsed = if is_natural { Query.parse_natural(typed) } else { Query.parse(typed) }
  excerpt.make(source, parsed else panic("the test has search words"), allowance).into_text()
}

// Returns an excerpt's HTML without its paragraph, and with " / " between its lines.
pub fn on_one_line(output: Str) -> Text {
  output.trim_prefix(`<p class="excerpt">`)
    .trim_suffix("</p>")
    .replace(`<p class="excerpt title">`, "Title: ")
    .replace("<br>\n", " / ")
}

// Returns the excerpt of a page with this body, on one line.
pub fn search(body: Str, typed: Str, allowance: Allowance = 240, is_natural: Bool = false) -> Text {
  on_one_line(excerpt_of("<title>Permits</title>{body}", typed, allowance, is_natural))
}

// What `search` returns if no passage is shown.
pub const title = "Title: Permits"

pub data Reading { visible: Text, marks: List<Text> }

// Returns an excerpt's visible text and its highlights, and expects only the tags that we write.
pub fn read_back(output: Str) -> Reading {
  var visible = "", marks = List<Text>(), is_marked = false
  for token in html.tokens(output) {
    match token {
      :start(tag) => {
        expect tag.name is "p" | "b" | "br" | "mark"
        expect tag.attributes.all(((name, _)) => name == "class")
        is_marked = tag.name == "mark"
      }
      :end(_) => is_marked = false
      :text(text) => {
        visible.add(text)
        if is_marked { marks.push(text) }
      }
      :comment(_) => panic("an excerpt has no comments")
    }
  }

  Reading { visible, marks }
}

// Returns, for each line of a page, the lines that it needs, in order and ending with itself. Each
// has a word of its own, such as Line7, and lines that share a block need each other.
pub fn needed_lines(source: Str) -> List<List<Int>> {
  var of_blocks = List<Set<Int>>(), of_lines = List<List<Int>>()
  for block in outline.blocks(reader.read(source).parts) {
    own = block.text.split_in(ascii_set(" :"))
      .filter_map(word => { (try word.strip_prefix("Line")).to_int() })

    var all = Set.of(own)
    for earlier in block.introductions { all.add_all(of_blocks[earlier]) }
    for _ in own { of_lines.push(all.keys().sorted()) }
    of_blocks.push(all)
  }

  of_lines
}
