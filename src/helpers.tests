// Ways to look at a whole page, for the other tests.
import html
import ./excerpt
import ./outline
import ./page { Block }
import ./reader
import ./selection { Allowance }
import ./words { Query }

// Returns the HTML of a page's excerpt.
pub fn excerpt_of(source: Str, typed: Str, allowance: Allowance, is_natural: Bool = false) -> Text {
  parsed = if is_natural { Query.parse_natural(typed) } else { Query.parse(typed) }
  excerpt.make(source, parsed else panic("the test has search words"), allowance).into_text()
}

// Returns an excerpt's HTML without its paragraph, and with " / " between its lines.
pub fn on_one_line(output: Str) -> Text {
  output.trim_prefix(`<p class="excerpt">`)
    .trim_suffix("</p>")
    .replace(`<p class="excerpt title">`, "Title: ")
    .replace("<br>\n", " / ")
}

// Returns the excerpt of a page with this body, on one line.
pub fn search(body: Str, typed: Str, allowance: Allowance = 240, is_natural: Bool = false) -> Text {
  on_one_line(excerpt_of("<title>Permits</title>{body}", typed, allowance, is_natural))
}

// What `search` returns if no passage is shown.
pub const title = "Title: Permits"

pub data Reading { visible: Text, marks: List<Text> }

// Returns an excerpt's visible text and its highlights, and expects only the tags that we write.
pub fn read_back(output: Str) -> Reading {
  var visible = "", marks = List<Text>(), is_marked = false
  for token in html.tokens(output) {
    match token {
      :start(tag) => {
        expect tag.name is "p" | "b" | "br" | "mark"
        expect tag.attributes.all(((name, _)) => name == "class")
        is_marked = tag.name == "mark"
      }
      :end(_) => is_marked = false
      :text(text) => {
        visible.add(text)
        if is_marked { marks.push(text) }
      }
      :comment(_) => panic("an excerpt has no comments")
    }
  }

  Reading { visible, marks }
}

pub fn blocks_of(source: Str) -> List<Block> { outline.blocks(reader.read(source).parts) }

// Returns, for each block, all the blocks that it needs, including itself.
pub fn all_needs(blocks: [Block]) -> List<Set<Int>> {
  var needs = List<Set<Int>>()
  for at, block in blocks {
    var all = Set.of([Int(at)])
    for earlier in block.introductions { all.add_all(needs[earlier]) }
    needs.push(all)
  }

  needs
}

// Returns the last block of a page, after all of the blocks that it needs.
pub fn trail(source: Str) -> Text {
  blocks = blocks_of(source)
  all_needs(blocks)[blocks.size - 1].keys().sorted().map(at => copy blocks[at].text).join(" > ")
}

// Generated pages give each line a word of its own, such as Line7. Returns the numbers of those.
pub fn lines_in(text: Str) -> List<Int> {
  text.split_in(ascii_set(" <>:.")).filter_map(word => (try word.strip_prefix("Line")).to_int())
}

// Returns, for each such line of a page, the lines that it needs, in order and including itself.
// Lines that share a block need each other.
pub fn needed_lines(source: Str) -> List<List<Int>> {
  blocks = blocks_of(source)
  var of_lines = List<List<Int>>()
  for at, needs in all_needs(blocks) {
    lines = needs.keys().flat_map(block => lines_in(blocks[block].text)).sorted()
    for _ in lines_in(blocks[at].text) { of_lines.push(lines) }
  }

  of_lines
}
