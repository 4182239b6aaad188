// Turns HTML's tokens into properly nested elements. It supplies the end tags and rows that an
// author may leave out, and ignores stray ones, much as a browser does.
import html

// A `close` ends the latest element that's still open. Text is bold if it's in <b> or <strong>.
pub type Event = open(html.Tag) | close | text(Text, is_bold: Bool)

// Whether an element's text is on lines of its own, and not part of the sentence around it.
pub fn is_block(name: Str) -> Bool {
  name is "address" | "article" | "aside" | "blockquote" | "caption" | "center" | "dd" | "details"
    | "dialog" | "div" | "dl" | "dt" | "fieldset" | "figcaption" | "figure" | "footer" | "form"
    | "h1" | "h2" | "h3" | "h4" | "h5" | "h6" | "header" | "hgroup" | "hr" | "legend" | "li"
    | "main" | "menu" | "nav" | "ol" | "p" | "pre" | "search" | "section" | "summary" | "table"
    | "tbody" | "td" | "tfoot" | "th" | "thead" | "tr" | "ul"
}

pub fn walk(source: Str, visit: fn(Event)) {
  var stack = Stack {}
  for token in html.tokenizer(source) {
    match take token {
      :start(tag) => {
        if html.is_breakout_tag(tag) { stack.leave_pictures(visit) }
        if tag.name is "html" | "head" | "body" { continue }
        if is_strike(tag.name) {
          stack.strikes.push(stack.innermost("td"))
          continue
        }

        while stack.ended_by_start(tag.name) is some(depth) { stack.close_to(depth, visit) }
        if tag.name is "td" | "th" and stack.lacks_row() {
          stack.push("tr")
          visit(:open(html.Tag { name: "tr" }))
        }

        is_foreign = tag.foreign or tag.name is "svg" | "math"
        is_empty = html.is_void(tag.name) or (is_foreign and tag.is_self_closing)
        if not is_empty { stack.push(tag.name) }
        visit(:open(tag))
        if is_empty { visit(:close) }
      }
      :end(name) => {
        if name is "p" | "br" { stack.leave_pictures(visit) }
        if is_strike(name) {
          _ = stack.strikes.pop()
        } else if stack.ended_by_end(name) is some(depth) {
          stack.close_to(depth, visit)
        } else if name is "p" | "br" {
          visit(:open(html.Tag { name }))
          visit(:close)
        } else if is_bold(name) and stack.reachable(name) is not none {
          // It's misplaced, so the element stays open, but what follows isn't bold.
          _ = stack.bold_depths.pop()
        }
      }
      :text(text) => {
        is_struck = not stack.strikes.is_empty()
        if is_struck { visit(:open(html.Tag { name: "s" })) }
        visit(:text(text, not stack.bold_depths.is_empty()))
        if is_struck { visit(:close) }
      }
      :comment(_) => {}
    }
  }

  stack.close_to(0, visit)
}

// As in a browser, these last until their end tag or the end of their cell, whatever blocks start
// or end first. So they aren't nested like the rest, and each text that they cover gets its own.
fn is_strike(name: Str) -> Bool { name is "s" | "strike" }

fn is_bold(name: Str) -> Bool { name is "b" | "strong" }

// The open elements. They're indexed by family, so that a deep page takes no longer to read.
type Stack {
  names: List<Text> = [],
  depths: Map<Text, List<Size>> = Map(),
  block_depths: List<Size> = [],
  bold_depths: List<Size> = [],
  strikes: List<Size?> = [],  // for each that's open, the depth of its cell
}

// Elements of one family end each other.
table family(name: Str) -> Str {
  "h2" or "h3" or "h4" or "h5" or "h6" => "h1"
  "dd"                                 => "dt"
  "th" or "caption"                    => "td"
  "thead" or "tfoot"                   => "tbody"
  "rp"                                 => "rt"
  else                                 => name
}

fn Stack.push(edit self, name: Str) {
  @depths.get_or_insert(family(name), []).push(@names.size)
  if is_block(name) { @block_depths.push(@names.size) }
  if is_bold(name) { @bold_depths.push(@names.size) }
  @names.push(name)
}

fn Stack.close_to(edit self, depth: Size, visit: fn(Event)) {
  while @names.size > depth and @names.pop() is some(name) {
    _ = @depths[family(name)].pop()
    if is_block(name) { _ = @block_depths.pop() }
    if @bold_depths.last() == @names.size { _ = @bold_depths.pop() }
    visit(:close)
  }

  while @strikes.last() is some(some(cell)) and cell >= depth { _ = @strikes.pop() }
}

// Ends each <svg> that was left open, unless this is in a part of it that can hold HTML.
fn Stack.leave_pictures(edit self, visit: fn(Event)) {
  while @innermost("svg") is some(depth)
      and not @has_inside(depth, ["foreignobject", "title", "desc"]) {
    @close_to(depth, visit)
  }
}

fn Stack.innermost(self, name: Str) -> Size? { try (try @depths.get(family(name))).last() }

// Returns the depth of the innermost element of this family, unless a tag here can't reach it. An
// item can't be ended from a list inside it, for example.
fn Stack.reachable(self, name: Str) -> Size? {
  depth = try @innermost(name)
  is_shielded = match family(name) {
    "template" | "noscript" => false
    "p" => @has_inside(depth, ["button", "noscript", "svg", "template"])
    "li" => @has_inside(depth, ["ul", "ol", "menu", "table", "template"])
    "dt" => @has_inside(depth, ["dl", "table", "template"])
    else => @has_inside(depth, ["table", "template"])
  }

  if is_shielded { none } else { depth }
}

fn Stack.lacks_row(self) -> Bool { @reachable("tr") is none and @reachable("table") is not none }

fn Stack.has_inside(self, depth: Size, names: [Str]) -> Bool {
  names.any(name => @innermost(name) is some(inner) and inner > depth)
}

// Returns the depth of an open element that a start tag with this name ends.
fn Stack.ended_by_start(self, name: Str) -> Size? {
  if name is "rb" | "rp" | "rt" | "rtc" {
    annotation = try @reachable("rt")
    return if @has_inside(annotation, ["ruby"]) { none } else { annotation }
  }

  if not is_block(name) { return none }
  if @reachable("p") is some(depth) { return depth }

  match family(name) {
    "li" | "dt" | "td" => @reachable(name)
    "tr" => @reachable("td") else @reachable("tr")
    "tbody" => @reachable("td") else @reachable("tr") else @reachable("tbody")
    "h1" => if @innermost(name) == @names.size - 1 { @names.size - 1 } else { none }
    else => none
  }
}

// A misplaced end tag such as </b> doesn't end the blocks that were opened inside it.
fn Stack.ended_by_end(self, name: Str) -> Size? {
  depth = try @reachable(name)
  has_open_block = @block_depths.last() is some(inner) and inner > depth
  is_inline = not is_block(name) and name is not "template" | "noscript" | "svg" | "button"
  if is_inline and has_open_block { none } else { depth }
}
