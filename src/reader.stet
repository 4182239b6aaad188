// Reads the text that a visitor would see on an HTML page, and the structure around it. Tags,
// attributes and comments end here, so no later step can match a word in them.
import html
import html/appearance
import ./cues
import ./decimals
import ./elements
import ./numbering { Counter }
import ./reader/lines { Line }
import ./reader/rows { Layout }

// Level 0 is the label of a box, which stands over any headings inside it.
pub type Level = Int where 0 <= it <= 6

// A `list` is bulleted or numbered, and `entries` is a table or a list of definitions. An `entry`
// is an item that needs no bullet, such as the definition of a `term`, and so is a `row`. A `box`
// is set apart from the text around it.
pub type Group = list | entries | item | entry | term | row | header_row | box

// Each `open` has a `close`. Text is trimmed and never empty, and has only single spaces in it. A
// `span` in a row says how many of the rows below it share one of its cells, up to the next
// `section` of its table. Each text, subclause, heading or marker line is a block, and a `parent`
// is the position of an earlier one among those.
pub type Part =
  | bold  // the next text starts a paragraph that's all bold, and has no full stop at its end
  | text(Text)
  | subclause(Text, parent: Size)
  | heading(Level, Text)
  | open(Group)
  | close
  | number(Text)       // that of the item that has just opened, as in "3. "
  | marker_line(Text)  // such a number, or a row's first bars, with no text on its line
  | span(Size)
  | section

pub data Document { title: Text, parts: List<Part> }

pub fn read(source: Str) -> Document {
  var reader = scan(source, Layout.new())

  // These come from the first reading, since a second can take an <h1> for plain text.
  title = if reader.title.text.is_empty() {
    first_main_heading(reader.parts)
  } else {
    reader.title.text
  }

  main_heading = reader.heading_before_main()

  if reader.layout.for_second_reading() is some(layout) { reader = scan(source, layout) }

  content = if reader.main_start is some(start) {
    main_heading + reader.parts[start..reader.main_end]
  } else {
    take reader.parts
  }

  Document { title, parts: decimals.link(numbering.add_number_lines(content)) }
}

fn scan(source: Str, take layout: Layout) -> Reader {
  var reader = Reader { layout }
  elements.walk(source, event => match event {
    :open(tag) => reader.open(tag)
    :close => reader.close()
    :text(text, is_bold) => reader.add(text, is_bold)
  })

  reader.end_block()
  reader
}

// A site's banners and footers are left out, but not a main heading that was put among them.
fn Reader.heading_before_main(self) -> List<Part> {
  start = @main_start else return []
  if @parts[start..@main_end].any(is_main_heading) { return [] }
  if @parts[..start].last_where(is_main_heading) is some(heading) { [heading] } else { [] }
}

fn is_main_heading(part: Part) -> Bool { part is :heading(1, _) }

fn first_main_heading(parts: [Part]) -> Text {
  if parts.first_where(is_main_heading) is some(:heading(_, text)) { text } else { "" }
}

// What an element does to the text around it. A `spaced` one only keeps words apart. A `struck` one
// is left out like an `unseen` one, since without its line it would look current.
type Role =
  | inline
  | spaced
  | line_break
  | block
  | cell
  | main
  | heading(Level)
  | group(Group)
  | title
  | struck
  | unseen

// Returns the name of the element that a tag stands for, as <div role=listitem> does for <li>.
fn name_of(tag: html.Tag, is_in_heading: Bool) -> Str {
  if tag.name is not "div" | "span" | "p" | "section" | "article" | "a" | "b" | "strong" {
    return tag.name
  }

  match (tag.get("role")?.words().first() else "").lower_ascii() {
    "heading" if not is_in_heading => {
      level = appearance.parse_integer(tag.get("aria-level") else "") else 2
      heading_names[level.clamp(1, 6) - 1]
    }
    "list" => "ul"
    "listitem" => "li"
    "table" => "table"
    "row" => "tr"
    "cell" => "td"
    "columnheader" | "rowheader" => "th"
    else => tag.name
  }
}

const heading_names: List<Text> = ["h1", "h2", "h3", "h4", "h5", "h6"]

fn role_of(name: Str, tag: html.Tag, style: appearance.Style) -> Role {
  if style.is_displayed == false { return :unseen }

  match name {
    "title" => :title
    "script" | "style" | "template" | "noscript" | "noembed" | "noframes" | "iframe" | "svg"
      | "canvas" | "audio" | "video" | "select" | "datalist" | "textarea" => :unseen
    "del" | "s" | "strike" => :struck
    "nav" => :unseen        // Menus aren't guidance.
    "rt" | "rp" => :unseen  // Ruby text would run into the word that it's above.
    "dialog" if tag.get("open") is none => :unseen
    "main" => :main
    "aside" | "details" | "fieldset" => :group(:box)
    "summary" | "legend" => :heading(0)
    "br" => :line_break
    "h1" => :heading(1)
    "h2" => :heading(2)
    "h3" => :heading(3)
    "h4" => :heading(4)
    "h5" => :heading(5)
    "h6" => :heading(6)
    "ul" | "ol" | "menu" => :group(:list)
    "dl" | "table" => :group(:entries)
    "li" => :group(:item)
    "dt" => :group(:term)
    "dd" => :group(:entry)
    "tr" => :group(:row)
    "td" | "th" => :cell
    else => {
      if elements.is_block(name) { return :block }
      if appearance.separates_words(name) or style.is_block { :spaced } else { :inline }
    }
  }
}

// An open element, and what its text inherits.
data Element {
  role: Role = :block,
  heading: Level? = none,
  is_link: Bool = false,  // only for the link itself
  is_raised: Bool = false,
  keeps_line_breaks: Bool = false,
  is_in_box: Bool = false,
  is_in_cell: Bool = false,
  is_in_table_head: Bool = false,
  is_in_row: Bool = false,  // and not yet in one of its cells
  is_removed: Bool = false,  // whether it takes up no room, as a struck or invisible one still does
  table_part: TablePart? = none,  // only for the element itself, unless it's removed
  counter: Size? = none,  // if the nearest list is numbered, its position in `counters`
}

type TablePart = whole | section | row | cell

table table_part_of(name: Str, is_in_row: Bool) -> TablePart? {
  "table"                       | _    => :whole
  "thead" or "tbody" or "tfoot" | _    => :section
  "tr"                          | _    => :row
  "td" or "th"                  | true => :cell
  _                             | _    => none
}

type Reader {
  parts: List<Part> = [],
  title: Line = Line.new(),
  line: Line = Line.new(),
  main_start: Size? = none,  // where the first `main` element starts in `parts`
  main_end: Size = 0,
  is_label_main: Bool = false,  // whether the box's label that's being read has an <h1> in it
  counters: List<Counter> = [],
  layout: Layout,
  ancestors: List<Element> = [],
  current: Element = Element {},
}

fn Reader.open(edit self, tag: html.Tag) {
  name = name_of(tag, is_in_heading: @current.heading is not none)
  style = appearance.read_style(tag.get("style") else "", tag.get("hidden"))
  var element = Element { ..@current, role: role_of(name, tag, style), is_link: name == "a" }
  if element.role is :unseen { element.is_removed = true }
  element.table_part = if element.is_removed {
    none
  } else {
    table_part_of(name, @current.is_in_row)
  }

  if element.role is :group(_) | :cell { element.is_in_row = element.table_part == :row }

  if style.is_invisible or @current.role is :unseen { element.role = :unseen }
  is_struck = style.is_struck or @current.role is :struck
  if is_struck and element.role is not :unseen { element.role = :struck }
  if element.role is :title and not @title.text.is_empty() { element.role = :unseen }
  if element.role is :heading(_) and @layout.has_plain_headings() { element.role = :spaced }
  if element.role is :heading(level) and @current.heading == 0 {
    // A box's label is one heading, so that no part of it can end another.
    element.role = :block
    if level == 1 { @is_label_main = true }
  }

  // With no box of its own, a label would end every heading of the page.
  if element.role is :heading(0) and not @current.is_in_box { element.role = :heading(6) }
  if name == "sup" or style.position == :raised { element.is_raised = true }
  if name == "pre" { element.keeps_line_breaks = true }
  if style.keeps_line_breaks is some(keeps) { element.keeps_line_breaks = keeps }
  if name is "table" | "thead" { element.is_in_table_head = name == "thead" }

  @pass_edge(element.role)
  if name is "tbody" | "tfoot" and element.role is :block { @parts.push(:section) }
  match element.table_part {
    some(:whole) => @layout.start_table()
    some(:section) => @layout.pass_section_edge()
    some(:row) => @layout.start_row(opened_at: @parts.size)
    some(:cell) =>
      @start_cell(tag, element.role, is_header: name == "th" or element.is_in_table_head)
    none => {}
  }

  match element.role {
    :heading(level) => {
      element.heading = level
      @layout.seen.headings += 1
    }
    :group(group) => {
      @parts.push(:open(group))
      element.heading = none
      element.is_in_box = group == :box
      element.is_in_cell = false
    }
    :main => if @main_start is none { @main_start = @parts.size } else { element.role = :block }
    :cell => element.is_in_cell = true
    else => {}
  }

  if name is "ul" | "ol" | "menu" { element.counter = @start_list(tag) }
  if tag.name == "li" and element.role is not :unseen and element.counter is some(list) {
    // A visitor still sees a struck item's number, so that's used up.
    number = @counters[list].count(tag)
    if element.role is not :struck { @parts.push(:number(number)) }
  }

  if element.is_link and tag.get("href") is some(address) { @line.start_link(address) }

  @ancestors.push(replace(edit @current, element))
}

// Returns the position of a list's counter, or none if it has bullets.
fn Reader.start_list(edit self, list: html.Tag) -> Size? {
  @counters.push(try Counter.of(list))
  @counters.size - 1
}

fn Reader.start_cell(edit self, cell: html.Tag, role: Role, is_header: Bool) {
  if role is not :cell { return @layout.start_unshown_cell(cell) }

  for _ in 0..@layout.start_cell(cell, is_header) { @line.add(" | ") }
  if rows.rows_below(cell) is some(count) { @parts.push(:span(count)) }
}

fn Reader.close(edit self) {
  role = @current.role
  if @current.is_link { @line.end_link() }
  @pass_edge(role)
  if role is :group(_) { @parts.push(:close) }
  if role is :main { @main_end = @parts.size }
  match @current.table_part {
    some(:whole) => @layout.end_table()
    some(:section) => @layout.pass_section_edge()
    some(:row) => if @layout.end_row() is some(opened_at) { @parts[opened_at] = :open(:header_row) }
    some(:cell) => @layout.end_cell()
    none => {}
  }

  @current = @ancestors.pop() else panic("only an open element is closed")
}

// Separates the text on the two sides of an element's start or end.
fn Reader.pass_edge(edit self, role: Role) {
  match role {
    :inline | :title | :struck | :unseen => {}
    :spaced | :cell => @line.owe(:space)
    :line_break => @line.owe(if @current.heading is none { :line_break } else { :space })
    :block if @current.heading is not none => @line.owe(:space)
    :block if @current.is_in_cell => @line.owe(:line_break)
    :block if @current.is_in_row and @layout.row_has_cells() => @line.owe(:space)
    :block => @end_block()
    :heading(_) | :group(_) | :main => @end_block()
  }
}

fn Reader.add(edit self, text: Str, is_bold: Bool) {
  match @current.role {
    :struck | :unseen => {}
    :title => @title.add(text)
    else => for at, line in text.split('\n') {
      if at > 0 {
        @pass_edge(if @current.keeps_line_breaks { :line_break } else { :spaced })
      }

      if @current.is_raised { @line.add(lines.raised(line)) } else { @line.add(line) }
      if lines.has_visible_text(line) {
        @layout.seen.texts += 1
        if not is_bold { @line.is_bold = false }
      }
    }
  }
}

fn Reader.end_block(edit self) {
  line = replace(edit @line, Line.new())
  heading: Level? = if replace(edit @is_label_main, false) { 1 } else { @current.heading }
  var may_head = line.is_bold and heading is none and not cues.ends_in_full_stop(line.text)
  for block in cues.split_lines(line.text) {
    if cues.is_blank(block) {
      is_bars = block.has('|') and (@current.is_in_cell or @current.is_in_row)
      if is_bars and @layout.offer_bars() { @parts.push(:marker_line(block)) }
      continue
    }

    @layout.seen.blocks += 1
    if replace(edit may_head, false) { @parts.push(:bold) }
    @parts.push(if heading is some(level) { :heading(level, block) } else { :text(block) })
  }
}
