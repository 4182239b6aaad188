// Works out what an element means, from its tag, its `role`, its `style` and the elements around
// it.
import html
import html/appearance { Style }
import ../elements
import ../reader { Group, Level }

// What an element does to the text around it. A `spaced` one only keeps words apart. A `struck` one
// is left out like an `unseen` one, since without its line it would look current.
pub type Role =
  | inline
  | spaced
  | line_break
  | block
  | cell
  | main
  | heading(Level)
  | group(Group)
  | title
  | struck
  | unseen

pub type TablePart = whole | section | row | cell(is_header: Bool)

// An open element. Those inside it inherit its `look` and its `place`.
pub data Element {
  role: Role = :block,
  table_part: TablePart? = none,
  is_link: Bool = false,
  is_list: Bool = false,        // even if it's struck or unseen
  is_main_label: Bool = false,  // whether it's an <h1> in a box's label
  look: Look = Look {},
  place: Place = Place {},
}

pub data Look {
  is_removed: Bool = false,  // whether it takes up no room, as a struck or invisible one still does
  is_raised: Bool = false,
  keeps_line_breaks: Bool = false,
}

pub data Place {
  heading: Level? = none,
  is_in_box: Bool = false,
  is_in_cell: Bool = false,
  is_in_row: Bool = false,  // and not yet in one of its cells
  is_in_table_head: Bool = false,
}

// Returns the element that a tag opens directly inside this one.
pub fn Element.child(self, tag: html.Tag, has_plain_headings: Bool) -> Element {
  name = name_of(tag, is_in_heading: @place.heading is not none)
  style = appearance.read_style(tag.get("style") else "", tag.get("hidden"))
  own_role = role_of(name, tag, style)
  look = @look.inside(name, own_role, style)
  table_part = if look.is_removed { none } else { table_part_of(name, @place) }

  shown = @shown_role(own_role, style, has_plain_headings)
  role = @place.role_with_labels(shown)
  var place = @place.inside(name, role)

  // A row or a cell has its place in the table even if it's struck or invisible.
  if own_role is :group(_) | :cell { place.is_in_row = table_part == :row }

  Element {
    role,
    table_part,
    is_link: name == "a",
    is_list: name is "ul" | "ol" | "menu",
    is_main_label: shown == :heading(1) and @place.heading == 0,
    look,
    place,
  }
}

// Returns the name of the element that a tag stands for, as <div role=listitem> does for <li>.
fn name_of(tag: html.Tag, is_in_heading: Bool) -> Str {
  if tag.name is not "div" | "span" | "p" | "section" | "article" | "a" | "b" | "strong" {
    return tag.name
  }

  match (tag.get("role")?.words().first() else "").lower_ascii() {
    "heading" if not is_in_heading => {
      level = appearance.parse_integer(tag.get("aria-level") else "") else 2
      heading_names[level.clamp(1, 6) - 1]
    }
    "list" => "ul"
    "listitem" => "li"
    "table" => "table"
    "row" => "tr"
    "cell" => "td"
    "columnheader" | "rowheader" => "th"
    else => tag.name
  }
}

const heading_names: List<Text> = ["h1", "h2", "h3", "h4", "h5", "h6"]

fn role_of(name: Str, tag: html.Tag, style: Style) -> Role {
  if style.is_displayed == false { return :unseen }

  match name {
    "title" => :title
    "script" | "style" | "template" | "noscript" | "noembed" | "noframes" | "iframe" | "svg"
      | "canvas" | "audio" | "video" | "select" | "datalist" | "textarea" => :unseen
    "del" | "s" | "strike" => :struck
    "nav" => :unseen        // Menus aren't guidance.
    "rt" | "rp" => :unseen  // Ruby text would run into the word that it's above.
    "dialog" if tag.get("open") is none => :unseen
    "main" => :main
    "aside" | "details" | "fieldset" => :group(:box)
    "summary" | "legend" => :heading(0)
    "br" => :line_break
    "h1" => :heading(1)
    "h2" => :heading(2)
    "h3" => :heading(3)
    "h4" => :heading(4)
    "h5" => :heading(5)
    "h6" => :heading(6)
    "ul" | "ol" | "menu" => :group(:list)
    "dl" | "table" => :group(:entries)
    "li" => :group(:item)
    "dt" => :group(:term)
    "dd" => :group(:entry)
    "tr" => :group(:row)
    "td" | "th" => :cell
    else => {
      if elements.is_block(name) { return :block }
      if appearance.separates_words(name) or style.is_block { :spaced } else { :inline }
    }
  }
}

fn table_part_of(name: Str, place: Place) -> TablePart? {
  match name {
    "table" => :whole
    "thead" | "tbody" | "tfoot" => :section
    "tr" => :row
    "td" | "th" if place.is_in_row => :cell(name == "th" or place.is_in_table_head)
    else => none
  }
}

// Returns what's left of a child's role, given how it and this element are shown.
fn Element.shown_role(self, role: Role, style: Style, has_plain_headings: Bool) -> Role {
  if role is :unseen or style.is_invisible or @role is :unseen { return :unseen }
  if style.is_struck or @role is :struck { return :struck }
  if role is :heading(_) and has_plain_headings { :spaced } else { role }
}

// A box's label is one heading, so that no part of it can end another. With no box of its own, a
// label would end every heading of the page, so it's the lowest instead.
fn Place.role_with_labels(self, role: Role) -> Role {
  match role {
    :heading(_) if @heading == 0 => :block
    :heading(0) if not @is_in_box => :heading(6)
    else => role
  }
}

fn Look.inside(self, name: Str, role: Role, style: Style) -> Look {
  Look {
    is_removed: @is_removed or role is :unseen,
    is_raised: @is_raised or name == "sup" or style.position == :raised,
    keeps_line_breaks: style.keeps_line_breaks else (@keeps_line_breaks or name == "pre"),
  }
}

fn Place.inside(self, name: Str, role: Role) -> Place {
  var place = match role {
    :heading(level) => Place { ..self, heading: level }
    :group(group) => Place { ..self, heading: none, is_in_box: group == :box, is_in_cell: false }
    :cell => Place { ..self, is_in_cell: true }
    else => self
  }

  if name is "table" | "thead" { place.is_in_table_head = name == "thead" }
  place
}
