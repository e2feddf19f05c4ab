// Reads an email's markup into what it appears to say, and where it leads.
import html { Tag }
import html/appearance
import ./address { Destination, Web }
import ./nesting { Document, Element }
import ./page { Page }
import ./tags

pub table Role | title: Str {
  link         | "Link"
  base         | "Base address"
}

pub data Link {
  role: Role,
  line: Int,
  written: Text,
  destination: Destination,
  depends_on_base: Bool = false,
  label: Text = "",
  label_pieces: Int = 0,  // how many runs of text, with tags between them, make up the label
}

pub data Message { page: Page = Page.new(), links: List<Link> = [] }

type Gap = nothing | space | line | paragraph

// What an open element passes on to its contents.
data Frame { link: Size? = none, gap: Gap = :nothing, is_code: Bool = false }

data Reader { base: Web?, message: Message = Message {} }

pub fn read(markup: Str) -> Message {
  document = nesting.parse(markup)
  var reader = Reader { base: find_base(document) }
  reader.walk(document)
  reader.fill_labels()
  take reader.message
}

// The first base counts, even for the links before it.
fn find_base(document: Document) -> Web? {
  first = try document.elements.first_where(element => {
    is_live = not element.is_in_template and not element.tag.foreign
    element.tag.name == "base" and is_live and element.tag.get("href") is not none
  })

  if address.resolve(try first.tag.get("href")) is :web(base) { base } else { none }
}

fn Reader.walk(edit self, document: Document) {
  var frames: List<Frame> = [Frame {}]
  var link_of = Map<Size, Size>()  // An element that's reopened is still the same link.
  for event in document.events {
    parent = frames[frames.size - 1]
    match event {
      :open(id) | :resume(id) => {
        element = document.elements[id]
        if not link_of.has(id) and @add_link(element) is some(link) { link_of[id] = link }
        frame = Frame {
          link: link_of.get(id) else parent.link,
          gap: gap_around(element.tag.name),
          is_code: element.tag.name is "script" | "style" | "title",
        }

        if event is :open(_) { @begin(element.tag, frame) }
        frames.push(frame)
      }
      :close | :pause => {
        if event is :close { @add_gap(parent.gap) }
        _ = frames.pop()
      }
      :text(text, _) => if not parent.is_code { @add_text(text, parent) }
      :comment(_, _) => {}
    }
  }
}

// Returns the link that the element's contents belong to, if it starts one.
fn Reader.add_link(edit self, element: Element) -> Size? {
  tag = element.tag
  if tag.name is not ("a" | "area" | "base") { return none }
  written = try (tag.get("href") else tag.get("xlink:href"))
  if tag.name == "base" {
    destination = address.resolve(written)
    @message.links.push(Link { role: :base, line: element.line, written, destination })
    return none
  }

  // Links that touch and share an address are one link to the reader.
  if @message.page.touching_link() is some(last) and @message.links[last].written == written {
    return last
  }

  id = @message.links.size
  destination = address.resolve(written, @base)
  depends_on_base = destination != address.resolve(written)
  @message.links.push(Link {
    role: :link,
    line: element.line,
    written,
    destination,
    depends_on_base,
  })

  id
}

fn gap_around(name: Str) -> Gap {
  if tags.is_heading(name) or name is "p" | "blockquote" | "hr" { return :paragraph }
  if tags.is_block(name) or name is "table" | "tr" | "caption" { return :line }
  if name is "td" | "th" | "option" | "button" { :space } else { :nothing }
}

fn Reader.begin(edit self, tag: Tag, frame: Frame) {
  @add_gap(frame.gap)
  if tag.name == "br" { @message.page.add_break() }
  if stand_in(tag, is_in_link: frame.link is not none) is some(text) { @add_text(text, frame) }
}

// Returns words for an element that shows something other than text.
fn stand_in(tag: Tag, is_in_link: Bool) -> Text? {
  if tag.name is not ("img" | "area") { return none }
  if tag.get("alt") is some(alt) and not alt.is_blank() { return "(image: {alt.trim()})" }

  is_speck = ["width", "height"].any(side => appearance.is_single_pixel(tag.get(side) else ""))
  if is_in_link or not is_speck { "(image)" } else { none }
}

fn Reader.add_gap(edit self, gap: Gap) {
  match gap {
    :nothing => {}
    :space => @message.page.add_space()
    :line => @message.page.end_line()
    :paragraph => @message.page.end_paragraph()
  }
}

fn Reader.add_text(edit self, text: Str, frame: Frame) {
  @message.page.add(text, frame.link)
  if frame.link is some(id) and not text.is_blank() { @message.links[id].label_pieces += 1 }
}

fn Reader.fill_labels(edit self) {
  for span in @message.page.spans {
    edit label = @message.links[span.link].label
    if not label.is_empty() { label.push(' ') }
    label.add(@message.page.text[span.start..span.end].replace("\n", " "))
  }
}
