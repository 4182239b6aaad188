// Ways to look at a whole page, for the other tests.
import ./excerpt
import ./outline
import ./reader
import ./selection { Allowance }
import ./words { Query }

// Returns an excerpt's HTML without its paragraph, and with " / " between its lines.
pub fn search(body: Str, typed: Str, allowance: Allowance = 240, is_natural: Bool = false) -> Text {
  parsed = if is_natural { Query.parse_natural(typed) } else { Query.parse(typed) }
  query = parsed else panic("the test has search words")
  output = excerpt.make("<title>Permits</title>{body}", query, allowance).into_text()
  output.trim_prefix(`<p class="excerpt">`).trim_suffix("</p>").replace("<br>\n", " / ")
}

pub const title = `<p class="excerpt title">Permits`

// Returns, for each line of a page, the lines that it needs, in order and ending with itself. Each
// has a word of its own, such as Line7, and lines that share a block need each other.
pub fn needed_lines(source: Str) -> List<List<Int>> {
  var of_blocks = List<Set<Int>>(), of_lines = List<List<Int>>()
  for block in outline.blocks(reader.read(source).parts) {
    own = block.text.split_in(ascii_set(" :"))
      .filter_map(word => { (try word.strip_prefix("Line")).to_int() })

    var all = Set.of(own)
    for earlier in block.introductions { all.add_all(of_blocks[earlier]) }
    for _ in own { of_lines.push(all.keys().sorted()) }
    of_blocks.push(all)
  }

  of_lines
}
