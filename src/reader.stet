// Reads the text that a visitor would see on an HTML page, and the structure around it. Tags,
// attributes and comments end here, so no later step can match a word in them.
import html
import ./cues
import ./decimals
import ./elements
import ./numbering { Counter }
import ./reader/lines { Line }
import ./reader/roles { Element, Role }
import ./reader/rows { Layout }

// Level 0 is the label of a box, which stands over any headings inside it.
pub type Level = Int where 0 <= it <= 6

// A `list` is bulleted or numbered, and `entries` is a table or a list of definitions. An `entry`
// is an item that needs no bullet, such as the definition of a `term`, and so is a `row`. A `box`
// is set apart from the text around it.
pub type Group = list | entries | item | entry | term | row | header_row | box

// Each `open` has a `close`. Text is trimmed and never empty, and has only single spaces in it. A
// `span` in a row says how many of the rows below it share one of its cells, up to the next
// `section` of its table. Each text, subclause, heading or marker line is a block, and a `parent`
// is the position of an earlier one among those.
pub type Part =
  | bold  // the next text starts a paragraph that's all bold, and has no full stop at its end
  | text(Text)
  | subclause(Text, parent: Size)
  | heading(Level, Text)
  | open(Group)
  | close
  | number(Text)       // that of the item that has just opened, as in "3. "
  | marker_line(Text)  // such a number, or a row's first bars, with no text on its line
  | span(Size)
  | section

pub data Document { title: Text, parts: List<Part> }

pub fn read(source: Str) -> Document {
  var reader = scan(source, Layout.new())

  // These come from the first reading, since a second can take an <h1> for plain text.
  title = if reader.title.text.is_empty() {
    first_main_heading(reader.parts)
  } else {
    reader.title.text
  }

  main_heading = reader.heading_before_main()

  if reader.layout.for_second_reading() is some(layout) { reader = scan(source, layout) }

  content = if reader.main_start is some(start) {
    main_heading + reader.parts[start..reader.main_end]
  } else {
    take reader.parts
  }

  Document { title, parts: decimals.link(numbering.add_number_lines(content)) }
}

fn scan(source: Str, take layout: Layout) -> Reader {
  var reader = Reader { layout }
  elements.walk(source, event => match event {
    :open(tag) => reader.open(tag)
    :close => reader.close()
    :text(text, is_bold) => reader.add(text, is_bold)
  })

  reader.end_block()
  reader
}

// A site's banners and footers are left out, but not a main heading that was put among them.
fn Reader.heading_before_main(self) -> List<Part> {
  start = @main_start else return []
  if @parts[start..@main_end].any(is_main_heading) { return [] }
  if @parts[..start].last_where(is_main_heading) is some(heading) { [heading] } else { [] }
}

fn is_main_heading(part: Part) -> Bool { part is :heading(1, _) }

fn first_main_heading(parts: [Part]) -> Text {
  if parts.first_where(is_main_heading) is some(:heading(_, text)) { text } else { "" }
}

type Reader {
  parts: List<Part> = [],
  title: Line = Line.new(),
  line: Line = Line.new(),
  main_start: Size? = none,  // where the first `main` element starts in `parts`
  main_end: Size = 0,
  is_label_main: Bool = false,  // whether the box's label that's being read has an <h1> in it
  lists: List<Counter?> = [],   // those that are open, with a counter for each that's numbered
  layout: Layout,
  ancestors: List<Element> = [],
  current: Element = Element {},
}

fn Reader.open(edit self, tag: html.Tag) {
  var element = @current.child(tag, @layout.has_plain_headings())
  @pass_edge(element.role)

  // Only the page's first title and first `main` count.
  match element.role {
    :title if not @title.text.is_empty() => element.role = :unseen
    :main if @main_start is not none => element.role = :block
    :main => @main_start = @parts.size
    :heading(_) => @layout.seen.headings += 1
    else => {}
  }

  @start_table_part(element, tag)
  if element.role is :group(group) { @parts.push(:open(group)) }
  if element.is_list { @lists.push(Counter.of(tag)) }
  if tag.name == "li" { @number_item(element, tag) }
  if element.is_link and tag.get("href") is some(address) { @line.start_link(address) }
  if element.is_main_label { @is_label_main = true }
  @ancestors.push(replace(edit @current, element))
}

fn Reader.close(edit self) {
  role = @current.role
  if @current.is_link { @line.end_link() }
  @pass_edge(role)
  if role is :group(_) { @parts.push(:close) }
  if role is :main { @main_end = @parts.size }
  if @current.is_list { _ = @lists.pop() }
  @end_table_part()
  @current = @ancestors.pop() else panic("only an open element is closed")
}

// A visitor still sees a struck item's number, so that's used up.
fn Reader.number_item(edit self, item: Element, tag: html.Tag) {
  if item.role is not :unseen and edit @lists.last() is some(some(counter)) {
    number = counter.count(tag)
    if item.role is not :struck { @parts.push(:number(number)) }
  }
}

fn Reader.start_table_part(edit self, element: Element, tag: html.Tag) {
  match element.table_part else return {
    :whole => @layout.start_table()
    :section => {
      @layout.pass_section_edge()
      if tag.name != "thead" and element.role is :block { @parts.push(:section) }
    }
    :row => @layout.start_row(opened_at: @parts.size)
    :cell(is_header) if element.role is :cell => {
      for _ in 0..@layout.start_cell(tag, is_header) { @line.add(" | ") }
      if rows.rows_below(tag) is some(count) { @parts.push(:span(count)) }
    }
    :cell(_) => @layout.start_unshown_cell(tag)
  }
}

fn Reader.end_table_part(edit self) {
  match @current.table_part else return {
    :whole => @layout.end_table()
    :section => @layout.pass_section_edge()
    :row => if @layout.end_row() is some(opened_at) { @parts[opened_at] = :open(:header_row) }
    :cell(_) => @layout.end_cell()
  }
}

// Separates the text on the two sides of an element's start or end.
fn Reader.pass_edge(edit self, role: Role) {
  match role {
    :inline | :title | :struck | :unseen => {}
    :spaced | :cell => @line.owe(:space)
    :line_break => @line.owe(if @current.place.heading is none { :line_break } else { :space })
    :block if @current.place.heading is not none => @line.owe(:space)
    :block if @current.place.is_in_cell => @line.owe(:line_break)
    :block if @current.place.is_in_row and @layout.row_has_cells() => @line.owe(:space)
    :block => @end_block()
    :heading(_) | :group(_) | :main => @end_block()
  }
}

fn Reader.add(edit self, text: Str, is_bold: Bool) {
  match @current.role {
    :struck | :unseen => {}
    :title => @title.add(text)
    else => for at, line in text.split('\n') {
      if at > 0 {
        @pass_edge(if @current.look.keeps_line_breaks { :line_break } else { :spaced })
      }

      if @current.look.is_raised { @line.add(lines.raised(line)) } else { @line.add(line) }
      if lines.has_visible_text(line) {
        @layout.seen.texts += 1
        if not is_bold { @line.is_bold = false }
      }
    }
  }
}

fn Reader.end_block(edit self) {
  line = replace(edit @line, Line.new())
  heading: Level? = if replace(edit @is_label_main, false) { 1 } else { @current.place.heading }
  var may_head = line.is_bold and heading is none and not cues.ends_in_full_stop(line.text)
  for block in cues.split_lines(line.text) {
    if cues.is_blank(block) {
      is_bars = block.has('|') and (@current.place.is_in_cell or @current.place.is_in_row)
      if is_bars and @layout.offer_bars() { @parts.push(:marker_line(block)) }
      continue
    }

    @layout.seen.blocks += 1
    if replace(edit may_head, false) { @parts.push(:bold) }
    @parts.push(if heading is some(level) { :heading(level, block) } else { :text(block) })
  }
}
