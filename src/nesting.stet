// Works out which elements each piece of text is inside. Scam mail is often badly nested on
// purpose, so this closes and reopens elements as the HTML standard has a browser do.
import html { Tag }
import ./tags

// The positions of the two elements that every document has.
const root = 0
pub const body = 1

pub data Element { tag: Tag, line: Int, is_in_template: Bool }

// Each `open` or `resume` has a matching `close` or `pause`. A block is paused and resumed when an
// element around it ends early, as the b does in <b><p>one</b>two</p>.
pub type Event =
  | open(element: Size)
  | close
  | pause
  | resume(element: Size)
  | text(Text, line: Int)
  | comment(Text, line: Int)

pub data Document { elements: List<Element> = [], events: List<Event> = [] }

data Open { element: Size, outer_unfinished: List<Size> = [] }

data Parser {
  document: Document = Document {},
  stack: List<Open> = [],
  open_counts: Map<Text, Int> = Map(),  // This saves searching a deep stack for what isn't there.
  unfinished: List<Size> = [],          // formatting that was cut off, and will be reopened
  has_doctype: Bool = false,
  line: Int,
}

pub fn parse(markup: Str, first_line: Int = 1) -> Document {
  var parser = Parser { line: first_line }, tokens = html.tokenizer(markup), start = 0
  parser.open_new(Tag { name: "html" })
  parser.open_new(Tag { name: "body" })
  while tokens.next() is some(token) {
    source = markup.bytes[start..tokens.position]
    match take token {
      :start(tag) => parser.start_tag(tag)
      :end(name) => parser.end_tag(name)
      :text(text) => parser.add_text(text)
      :comment(_) if is_doctype(source) => parser.has_doctype = true
      :comment(text) => parser.document.events.push(:comment(text, parser.line))
    }

    parser.line += source.count(b => b == '\n')
    start = tokens.position
  }

  parser.close_from(0)
  take parser.document
}

fn is_doctype(source: [u8]) -> Bool { source.first_items(9).equals_no_case_ascii("<!doctype") }

fn Parser.add_text(edit self, take text: Text) {
  current = @name_at(@stack.size - 1)
  if tags.is_table_frame(current) and text.is_blank() { return }
  if not tags.holds_raw_text(current) { @reopen_formatting() }
  @document.events.push(:text(text, @line))
}

fn Parser.start_tag(edit self, take tag: Tag) {
  if tag.name == "image" and not tag.foreign { tag.name = "img" }
  match tag.name {
    "html" => return @add_attributes(root, tag)
    "body" => return @add_attributes(body, tag)
    "head" | "frameset" => return
    else => {}
  }

  if tags.table_depth(tag.name) is some(depth) and depth > 0 {
    table_at = @find("table", name => name == "template") else return
    @make_room_in_table(table_at, depth)
  } else {
    if not tag.foreign { @close_implied_by(tag.name) }
    if not tags.is_block(tag.name) and tag.name != "table" { @reopen_formatting() }
  }

  is_foreign = tag.foreign or tag.name is "svg" | "math"
  is_empty = html.is_void(tag.name) or (is_foreign and tag.is_self_closing)
  @open_new(tag)
  if is_empty { @close_from(@stack.size - 1) }
}

// A later html or body tag adds to the first, wherever it is.
fn Parser.add_attributes(edit self, element: Size, tag: Tag) {
  edit first = @document.elements[element].tag
  added = tag.attributes.filter(((name, _)) => first.get(name) is none)
  first.attributes.append(added)
}

// Closes what can't hold a table's part at this depth, and opens the parts that were left out.
fn Parser.make_room_in_table(edit self, table_at: Size, depth: Int) {
  var kept = 1
  while kept < depth and table_at + kept < @stack.size {
    if @name_at(table_at + kept) is not ("tbody" | "tfoot" | "thead" | "tr") { break }
    kept += 1
  }

  @close_from(table_at + kept)
  for missing in kept..depth {
    @open_new(Tag { name: if missing == 1 { "tbody" } else { "tr" } })
  }
}

fn Parser.close_implied_by(edit self, name: Str) {
  match name {
    "a" | "nobr" => @end_formatting(name)
    "button" | "option" => @close(name, tags.limits_scope)
    "table" => @close(name, tags.contains_formatting)
    "li" => @close(name, holds_own_items)
    "dd" | "dt" => for item in ["dd", "dt"] { @close(item, holds_own_items) }
    else => {}
  }

  if tags.is_block(name) or (name == "table" and @has_doctype) { @close("p", holds_own_paragraphs) }
  if tags.is_heading(name) and tags.is_heading(@name_at(@stack.size - 1)) {
    @close_from(@stack.size - 1)
  }
}

fn holds_own_items(name: Str) -> Bool {
  tags.is_special(name) and name is not ("address" | "div" | "p")
}

fn holds_own_paragraphs(name: Str) -> Bool { tags.limits_scope(name) or name == "button" }

fn Parser.end_tag(edit self, name: Str) {
  match name {
    "html" | "body" => {}
    "br" => @start_tag(Tag { name })
    "template" => @close(name, _ => false)
    "li" => @close(name, outer => tags.limits_scope(outer) or outer is "ol" | "ul")
    "p" => {
      if @find(name, holds_own_paragraphs) is none { @open_new(Tag { name }) }
      @close(name, holds_own_paragraphs)
    }
    _ if tags.is_formatting(name) => @end_formatting(name)
    _ if tags.table_depth(name) is not none => @close(name, outer => outer is "table" | "template")
    _ if tags.is_heading(name) => @end_heading()
    _ if tags.is_special(name) => @close(name, tags.limits_scope)
    else => @close(name, tags.is_special)
  }
}

// Any heading's end tag closes any other heading.
fn Parser.end_heading(edit self) {
  open_headings =
    ["h1", "h2", "h3", "h4", "h5", "h6"].filter_map(name => @find(name, tags.limits_scope))
  if open_headings.max() is some(at) { @close_from(at) }
}

// Ends a formatting element, but leaves open the blocks that began inside it.
fn Parser.end_formatting(edit self, name: Str) {
  if @unfinished.find_last_where(element => @name_of(element) == name) is some(at) {
    _ = @unfinished.remove(at)
    return
  }

  at = @find(name, tags.limits_scope) else return
  last_block = @stack[at..].find_last_where(open => tags.is_special(@name_of(open.element)))
  @close_from(at + (last_block else 0) + 1)

  inside = @stack[at + 1..].map(open => open.element)
  for _ in inside { _ = @pop(:pause) }
  _ = @pop(:close)
  for element in inside {
    if tags.is_special(@name_of(element)) or tags.is_formatting(@name_of(element)) {
      @push(element, :resume(element))
    }
  }
}

fn Parser.reopen_formatting(edit self) {
  for element in replace(edit @unfinished, []) { @push(element, :open(element)) }
}

// Returns the position of the innermost open `name`, unless a boundary comes first.
fn Parser.find(self, name: Str, is_boundary: fn(Str) -> Bool) -> Size? {
  if (try @open_counts.get(name)) == 0 { return none }
  for at in reverse 0..@stack.size {
    if @name_at(at) == name { return at }
    if is_boundary(@name_at(at)) { return none }
  }

  none
}

fn Parser.close(edit self, name: Str, is_boundary: fn(Str) -> Bool) {
  if @find(name, is_boundary) is some(at) { @close_from(at) }
}

fn Parser.close_from(edit self, at: Int) {
  while @stack.size > at {
    Open { element, outer_unfinished } = @pop(:close)
    if tags.contains_formatting(@name_of(element)) {
      @unfinished = outer_unfinished
    } else if tags.is_formatting(@name_of(element)) and @unfinished_copies(element) < 3 {
      @unfinished.insert(0, element)  // The standard reopens no more than three that are alike.
    }
  }
}

fn Parser.unfinished_copies(self, element: Size) -> Int {
  tag = @document.elements[element].tag
  @unfinished.count(other => @document.elements[other].tag == tag)
}

fn Parser.open_new(edit self, take tag: Tag) {
  element = @document.elements.size
  is_in_template = @open_counts.get("template") is some(count) and count > 0
  @document.elements.push(Element { tag, line: @line, is_in_template })
  @push(element, :open(element))
}

fn Parser.push(edit self, element: Size, take event: Event) {
  name = @document.elements[element].tag.name
  var open = Open { element }
  if tags.contains_formatting(name) { swap(edit open.outer_unfinished, edit @unfinished) }
  @open_counts.increment(name)
  @stack.push(open)
  @document.events.push(event)
}

fn Parser.pop(edit self, take event: Event) -> Open {
  open = @stack.pop() else panic("an element is open")
  @open_counts[@document.elements[open.element].tag.name] -= 1
  @document.events.push(event)
  open
}

fn Parser.name_at(self, at: Int) -> Str { @name_of(@stack[at].element) }

fn Parser.name_of(self, element: Size) -> Str { @document.elements[element].tag.name }
