// Walks an email's HTML, and adds its text and its tags' links to a message.
import html { Tag }
import ./address { Web }
import ./boxes { Display }
import ./cascade
import ./css { Declaration }
import ./disputes
import ./invisible
import ./message { Message, Nested, Object, Oddity }
import ./nesting { Document, Element }
import ./page { Gap }
import ./style { Style }
import ./stylesheet { StyleSheet }
import ./tags
import ./targets

const condition_gaps = ascii_set("[()!&| \t\r\n")

// An open element, and what it passes on to its contents.
data Frame {
  name: Text = "",
  style: Style = Style {},
  link: Size? = none,
  form: Size? = none,
  container: Display = :inline,  // the box that its children are laid out in
  gap: Gap = :nothing,
}

fn Frame.is_displayed(self) -> Bool { @style.removal is none }

data Reader { sheet: StyleSheet, message: Message, has_address_as_tag: Bool = false }

// `oddities` are those that were noticed before the markup was read.
pub fn read(markup: Str, oddities: [Oddity]) -> Message {
  document = nesting.parse(markup)
  var reader = Reader { sheet: StyleSheet.of(document), message: Message.new(find_base(document)) }

  for oddity in oddities { reader.message.note(oddity) }
  if reader.sheet.is_unclear { reader.message.note(:unclear_style) }
  reader.walk(document, Frame {})
  if disputes.buried_tags(markup) is some(elements) {
    reader.message.note(:disputed_markup)
    for element in elements { _ = reader.add_link(element) }
  }

  // This warning comes last. The one for encoded parts already gives its advice.
  if reader.has_address_as_tag and not oddities.has(:packed_mail) {
    reader.message.note(:address_as_tag)
  }

  take reader.message
}

// The first base counts, even for the links before it.
fn find_base(document: Document) -> Web? {
  first = try document.elements.first_where(element => {
    is_live = not element.is_in_template and not element.tag.foreign
    element.tag.name == "base" and is_live and element.tag.get("href") is not none
  })

  if address.resolve(try first.tag.get("href")) is :web(base) { base } else { none }
}

fn Reader.walk(edit self, document: Document, outside: Frame) {
  var frames: List<Frame> = [outside]
  var path = List<Size>()          // the open elements
  var link_of = Map<Size, Size>()  // An element that's reopened is still the same link.
  for event in document.events {
    current = frames[frames.size - 1]
    match event {
      :open(id) | :resume(id) => {
        element = document.elements[id]
        if not link_of.has(id) and @add_link(element) is some(link) { link_of[id] = link }

        path.push(id)
        declarations = cascade.declarations_for(document.elements, path, @sheet)
        if style.is_unclear(declarations) { @message.note(:unclear_style) }
        parent = parent_of(element.tag.name, frames)
        if link_of.get(id) is some(inner) and parent.link is some(outer) {
          @message.add_nested(Nested { outer, inner })
        }

        frame = parent.child(element.tag, declarations, link_of.get(id))
        if event is :open(_) { @begin(element, frame) }
        frames.push(frame)
      }
      :close | :pause => {
        if event is :close { @add_gap(current) }
        _ = frames.pop()
        _ = path.pop()
      }
      :text(text, line) => if current.name is not ("script" | "style") or current.is_displayed() {
        @add_text(text, line, parent_of("", frames))
      }
      :comment(text, line) => @add_comment(text, line, current)
    }
  }
}

// What's in a table but in none of its cells is moved out of it, and so escapes the table's style.
fn parent_of(name: Str, frames: [Frame]) -> read Frame {
  var at = frames.size - 1
  if tags.table_depth(name) is none {
    while tags.is_table_frame(frames[at].name) { at -= 1 }
  }

  frames[at]
}

fn Frame.child(self, tag: Tag, declarations: [Declaration], own_link: Size?) -> Frame {
  // Words belong to the innermost link around them. A form only takes those of its buttons.
  claim if own_link is not none and tag.name != "form" { result.link == own_link }
  claim if own_link is none and (@form is none or not targets.is_button(tag)) {
    result.link == @link
  }

  display = Display.of(declarations)
  var look = @style.child(declarations, display)
  if tag.name == "title" and @style.removal is none and look.removal is not none {
    look.removal = :title
  }

  // With display:contents there's no box, and the children are laid out as the parent's own.
  container = if display is :contents { @container } else { display }
  gap = boxes.gap_around(tag, display, @container)

  // A form's label is its buttons, and not all that's in it.
  (link, form) = if tag.name == "form" {
    (@link, own_link)
  } else if targets.is_button(tag) {
    (own_link else @form else @link, @form)
  } else {
    (own_link else @link, @form)
  }

  Frame { name: tag.name, style: look, link, form, container, gap }
}

// Returns the position of the element's link, if it has one.
fn Reader.add_link(edit self, element: Element) -> Size? {
  // Even if it's joined to the last link, that has the element's own role and its whole address.
  claim if targets.target_of(element.tag) returns some(target) {
    result is some(at)
      and at < @message.links.size
      and @message.links[at].role == target.0
      and @message.links[at].written == target.1
  }

  (role, written) = try targets.target_of(element.tag)
  @message.add_link(role, written, element.line)
}

fn Reader.begin(edit self, element: Element, frame: Frame) {
  if targets.runs_code(element.tag) { @message.note(:script) }
  if tags.is_address(element.tag.name) { @has_address_as_tag = true }

  // A style can put these on show, but not in the head, which isn't told apart here.
  if frame.name is "script" | "style" | "title" and frame.is_displayed() {
    @message.note(:unclear_style)
  }

  @add_gap(frame)
  if element.tag.name == "br" {
    if frame.style.removal is none { @message.add_break() } else { @message.add_hidden_space() }
  }

  text = targets.stand_in(element.tag, is_in_link: frame.link is not none) else return
  match frame.style.box_concealment() {
    none => {
      size_before = @message.page.text.size
      @show(text, element.line, frame)
      @message.mark_stand_in(size_before, object_of(element.tag, frame.link))
    }
    some(concealment) => if text != targets.unnamed_image {
      @message.hide(text, concealment, element.line, frame.link)
    }
  }
}

fn object_of(tag: Tag, link: Size?) -> Object {
  if link is some(id) and targets.is_speck(tag) { return :speck(id) }
  words = targets.stand_in_words(tag)
  if targets.is_picture(tag) { :picture(words) } else { :field(words) }
}

fn Reader.add_gap(edit self, frame: Frame) {
  if frame.gap is not :nothing { @message.add_hidden_space() }
  if frame.is_displayed() { @message.add_gap(frame.gap) }
}

fn Reader.add_text(edit self, text: Str, line: Int, frame: Frame) {
  concealment = frame.style.concealment() else return @show(text, line, frame)
  @message.hide(text, concealment, line, frame.link)

  takes_room = concealment is :invisible | :transparent | :blended
  if takes_room and text.char_list().any(c => c.is_space()) { @message.add_gap(:space) }
}

fn Reader.show(edit self, written: Str, line: Int, frame: Frame) {
  text = if frame.style.is_backwards() { "{invisible.backwards}{written}" } else { copy written }
  @message.show(text, line, frame.link, frame.style.keeps_line_breaks)
}

// Outlook shows the markup inside <!--[if mso]> … <![endif]-->, so its links are real.
fn Reader.add_comment(edit self, text: Str, line: Int, parent: Frame) {
  if text.trim() is "[endif]" | "<![endif]" { return }

  is_nested = parent.style.removal == :outlook_only
  if not is_nested
      and text.trim().first_bytes(3).equals_no_case_ascii("[if")
      and text.cut_text("]>") is (condition, some(markup)) {
    if not is_usual_condition(condition) { @hide_comment("{condition}]", line) }
    @walk(nesting.parse(markup, line), Frame { style: Style { removal: :outlook_only } })
  } else {
    @hide_comment(text, line)
  }
}

fn Reader.hide_comment(edit self, text: Str, line: Int) {
  @message.add_hidden_space()
  @message.hide(text, :comment, line, none)
}

// Whether it only names apps and their versions, as [if (gte mso 9)|(IE) does.
fn is_usual_condition(condition: Str) -> Bool {
  condition.lower_ascii().split_in(condition_gaps).all(word => {
    word is "" | "if" | "mso" | "ie" | "vml" | "gt" | "gte" | "lt" | "lte"
      or (word.size <= 2 and word.parse_digits(10) is not none)
  })
}
