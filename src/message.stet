// Reads an email's markup into what it appears to say, and where it leads.
import html { Tag }
import ./address { Destination, Web }
import ./cascade
import ./css { Declaration }
import ./disputes
import ./domains { Domains }
import ./encoding
import ./host { Host }
import ./invisible
import ./matching
import ./mentions { Mention }
import ./nesting { Document, Element }
import ./page { Gap, Page, Span }
import ./reasons { Oddity }
import ./style { Concealment, Style }
import ./stylesheet { StyleSheet }
import ./tags
import ./targets { Role }

const condition_gaps = ascii_set("[()!&| \t\r\n")

pub data Link {
  role: Role,
  line: Int?,  // in the markup
  written: Text,
  destination: Destination,
  without_base: Destination? = none,  // where it would go with no base, if that's different
  label: Text = "",
  label_pieces: Int = 0,  // how many runs of text, with tags between them, make up the label
  label_hosts: List<LabelHost> = [],
  has_hidden_text: Bool = false,
}

// An address that's only written in the text is its own label.
fn Link.spelled_out(text: Str, mention: Mention) -> Link {
  written = text[mention.start..mention.end]
  Link { role: :spelled_out, line: none, written, destination: mention.destination, label: written }
}

// A host that a link's label shows.
pub data LabelHost { host: Host, clue: Clue }

// How a label shows a host. The first two promise that the link goes there. The last only counts if
// the link has no other warning, so that a link never makes an outside address clear.
pub type Clue =
  | named         // in an address that the label has any part of, read as a whole word
  | after_scheme  // outside, and after a scheme in the label, as in https://evil.top|Go
  | covered       // outside, and in words that would be warned of if the link weren't over them

// One link that's directly inside another. Both are positions in the message's links.
pub data Nested { outer: Size, inner: Size }

pub data Passage { concealment: Concealment, line: Int, content: Page = Page.new() }

// A stretch of the page's text that's our own description of something that isn't text.
data StandIn { start: Size, end: Size, object: Object }

pub type Object =
  | picture(description: Text)
  | speck(link: Size)  // a picture of no size, which is named only because it's in this link
  | field(words: Text)

// Where a speck's name was cut out of the text.
pub data Speck { place: Size, link: Size }

pub type Message {
  pub readonly base: Web?,
  pub readonly page: Page = Page.new(),
  pub readonly links: List<Link> = [],
  pub readonly nested: List<Nested> = [],  // in the order of the markup
  pub readonly hidden: List<Passage> = [],
  pub readonly oddities: List<Oddity> = [],
  stand_ins: List<StandIn> = [],  // in order
  is_in_passage: Bool = false,    // Nothing has been shown since the last hidden text.
}
  claim every link in @links { follows_its_address(link, @base) }

pub fn Message.new(take base: Web? = none) -> Message { Message { base } }

// Returns the visible text without our descriptions of pictures and of a form's fields.
pub fn Message.own_text(self) -> Text {
  @replace_stand_ins((stand_in, _) => {
    if stand_in.object is :field(words) { " {words}" } else { " " }
  })
}

pub fn Message.has_specks(self) -> Bool { @stand_ins.any(stand_in => stand_in.object is :speck(_)) }

// Returns the visible text without the specks' names, and the specks in order.
pub fn Message.without_specks(self) -> (Text, List<Speck>) {
  var specks = List<Speck>()
  text = @replace_stand_ins((stand_in, place) => {
    :speck(link) = stand_in.object else return copy @page.text[stand_in.start..stand_in.end]
    specks.push(Speck { place, link })
    ""
  })

  (text, specks)
}

// `replacement` is given each stand-in, and its place in the new text.
fn Message.replace_stand_ins(self, replacement: fn(StandIn, Size) -> Text) -> Text {
  var text = "", done = 0
  for stand_in in @stand_ins {
    text.add(@page.text[done..stand_in.start])
    text.add(replacement(stand_in, text.size))
    done = stand_in.end
  }

  text + @page.text[done..]
}

// Returns the description of each picture that can be seen, as it's drawn.
pub fn Message.picture_descriptions(self) -> List<Text> {
  @stand_ins.filter_map(stand_in => {
    if stand_in.object is :picture(words) { some(invisible.drawn(words).text) } else { none }
  })
}

// Returns the text of each passage that only Outlook shows.
pub fn Message.outlook_texts(self) -> List<Text> {
  @hidden.filter_map(passage => {
    if passage.concealment is :outlook_only { some(copy passage.content.text) } else { none }
  })
}

// The methods from here on build a message, in the order of its text.

pub fn Message.note(edit self, oddity: Oddity) { @oddities.push_unique(oddity) }

// Adds a tag's link, and returns its position.
pub fn Message.add_link(edit self, role: Role, written: Str, line: Int) -> Size {
  claim result < @links.size and @links[result].role == role and @links[result].written == written

  // Links that touch and share an address are one link to the reader.
  if role is :link and @page.touching_link() is some(last) {
    if @links[last].role is :link and @links[last].written == written { return last }
  }

  alone = address.resolve(written)
  destination = if role is :base { alone } else { address.resolve(written, @base) }
  id = @links.size
  @links.push(Link {
    role,
    line,
    written,
    destination,
    without_base: if alone == destination { none } else { some(alone) },
  })

  id
}

pub fn Message.add_nested(edit self, pair: Nested) { @nested.push(pair) }

// Adds a line of plain text. Each is drawn by itself, since a change of direction ends with its
// line.
pub fn Message.add_line(edit self, written: Str, line: Int) {
  @show(written, line, link: none, keeps_line_breaks: false)
  @add_break()
}

pub fn Message.add_break(edit self) { @page.add_break() }

pub fn Message.add_gap(edit self, gap: Gap) { @page.add_gap(gap) }

// Adds text that can be seen, apart from any that's written in invisible characters.
pub fn Message.show(edit self, written: Str, line: Int, link: Size?, keeps_line_breaks: Bool) {
  drawn = invisible.drawn(written)
  if drawn.has_broken_word { @note(:broken_words) }
  if drawn.has_reversal { @note(:backwards_text) }

  @add_to_page(drawn.text, link, keeps_line_breaks)
  if not drawn.smuggled.is_empty() { @hide(drawn.smuggled, :invisible_letters, line, link) }
}

fn Message.add_to_page(edit self, text: Str, link: Size?, keeps_line_breaks: Bool) {
  size_before = @page.text.size
  for at, line in text.split('\n').list() {
    if at > 0 and keeps_line_breaks { @page.add_break() } else if at > 0 { @page.add_space() }
    @page.add(line, link)
  }

  if @page.text.size == size_before { return @add_hidden_space() }
  @is_in_passage = false
  if link is some(id) { @links[id].label_pieces += 1 }
}

// Records that the page's text from this position on describes the object.
pub fn Message.mark_stand_in(edit self, from: Size, take object: Object) {
  // The space or the line break in front of it is the email's own.
  end = @page.text.size
  @stand_ins.push(StandIn { start: end - @page.text[from..].trim_start().size, end, object })
}

pub fn Message.hide(edit self, written: Str, concealment: Concealment, line: Int, link: Size?) {
  drawn = invisible.drawn(written)
  text = drawn.text + drawn.smuggled
  if page.is_blank(text) { return @add_hidden_space() }
  if not (@is_in_passage and @hidden.last()?.concealment == concealment) {
    @hidden.push(Passage { concealment, line })
  }

  @is_in_passage = true
  @hidden[@hidden.size - 1].content.add(text)
  if link is some(id) and not concealment.is_routine { @links[id].has_hidden_text = true }
}

pub fn Message.add_hidden_space(edit self) {
  if edit @hidden.last() is some(passage) { passage.content.add_space() }
}

// Call this once, when all the tags' links have their text.
pub fn Message.fill_labels(edit self) {
  for span in @page.spans {
    edit label = @links[span.link].label
    if not label.is_empty() { label.push(' ') }
    label.add(@page.text[span.start..span.end].replace("\n", " "))
  }
}

// There's a list for each link.
pub fn Message.set_label_hosts(edit self, take lists: List<List<LabelHost>>) {
  for id, hosts in take lists { @links[id].label_hosts = hosts }
}

// Makes a link of each of these addresses in the page's text, which no link is over yet.
pub fn Message.add_spelled_out(edit self, loose: [Mention]) {
  var added = List<Span>()
  for mention in loose {
    added.push(Span { start: mention.start, end: mention.end, link: @links.size })
    @links.push(Link.spelled_out(@page.text, mention))
  }

  @page.add_spans(added)
}

// Makes a link of each of these addresses in some other text, which is printed with no marks.
pub fn Message.add_unmarked(edit self, text: Str, addresses: [Mention]) {
  for mention in addresses { @links.push(Link.spelled_out(text, mention)) }
}

// Whether a tag's destination is the one that its whole address gives. A base has no base itself.
spec fn follows_its_address(link: Link, base: Web?) -> Bool {
  link.role is :spelled_out
    or address.leads_to(
      link.written,
      if link.role is :base { none } else { base },
      link.destination,
    )
}

// An open element, and what it passes on to its contents.
data Frame {
  name: Text = "",
  style: Style = Style {},
  link: Size? = none,
  form: Size? = none,
  gap: Gap = :nothing,
}

fn Frame.is_displayed(self) -> Bool { @style.removal is none }

data Reader { sheet: StyleSheet, message: Message, has_address_as_tag: Bool = false }

pub table Kind | title: Str {
  html         | "HTML"
  plain        | "plain text"
}

// The domains only help to tell which words are addresses.
pub fn read_as(kind: Kind, text: Str, domains: Domains) -> Message {
  match kind {
    :html => read(text, domains)
    :plain => {
      var email = Message.new()
      email.note_other_formats(text)
      for at, line in text.replace("\r\n", "\n").replace("\r", "\n").lines() {
        email.add_line(line, at + 1)
      }

      email.add_mentions(domains)
      email
    }
  }
}

pub fn read(markup: Str, domains: Domains) -> Message {
  document = nesting.parse(markup)
  var reader = Reader { sheet: StyleSheet.of(document), message: Message.new(find_base(document)) }

  reader.message.note_other_formats(markup)
  if reader.sheet.is_unclear { reader.message.note(:unclear_style) }
  reader.walk(document, Frame {})
  if disputes.buried_tags(markup) is some(elements) {
    reader.message.note(:disputed_markup)
    for element in elements { _ = reader.add_link(element) }
  }

  // This warning comes last. The one for encoded parts already gives its advice.
  if reader.has_address_as_tag and not reader.message.oddities.has(:packed_mail) {
    reader.message.note(:address_as_tag)
  }

  reader.message.add_mentions(domains)
  take reader.message
}

fn Message.note_other_formats(edit self, text: Str) {
  if encoding.is_packed_mail(text) { @note(:packed_mail) }
  if encoding.is_other_file(text) { @note(:other_file) }
}

// The first base counts, even for the links before it.
fn find_base(document: Document) -> Web? {
  first = try document.elements.first_where(element => {
    is_live = not element.is_in_template and not element.tag.foreign
    element.tag.name == "base" and is_live and element.tag.get("href") is not none
  })

  if address.resolve(try first.tag.get("href")) is :web(base) { base } else { none }
}

fn Reader.walk(edit self, document: Document, outside: Frame) {
  var frames: List<Frame> = [outside]
  var path = List<Size>()          // the open elements
  var link_of = Map<Size, Size>()  // An element that's reopened is still the same link.
  for event in document.events {
    current = frames[frames.size - 1]
    match event {
      :open(id) | :resume(id) => {
        element = document.elements[id]
        if not link_of.has(id) and @add_link(element) is some(link) { link_of[id] = link }

        path.push(id)
        declarations = cascade.declarations_for(document.elements, path, @sheet)
        if style.is_unclear(declarations) { @message.note(:unclear_style) }
        parent = parent_of(element.tag.name, frames)
        if link_of.get(id) is some(inner) and parent.link is some(outer) {
          @message.add_nested(Nested { outer, inner })
        }

        frame = parent.child(element.tag, declarations, link_of.get(id))
        if event is :open(_) { @begin(element, frame) }
        frames.push(frame)
      }
      :close | :pause => {
        if event is :close { @add_gap(current) }
        _ = frames.pop()
        _ = path.pop()
      }
      :text(text, line) => if current.name is not ("script" | "style") or current.is_displayed() {
        @add_text(text, line, parent_of("", frames))
      }
      :comment(text, line) => @add_comment(text, line, current)
    }
  }
}

// What's in a table but in none of its cells is moved out of it, and so escapes the table's style.
fn parent_of(name: Str, frames: [Frame]) -> read Frame {
  var at = frames.size - 1
  if tags.table_depth(name) is none {
    while tags.is_table_frame(frames[at].name) { at -= 1 }
  }

  frames[at]
}

fn Frame.child(self, tag: Tag, declarations: [Declaration], own_link: Size?) -> Frame {
  // Words belong to the innermost link around them. A form only takes those of its buttons.
  claim if own_link is not none and tag.name != "form" { result.link == own_link }
  claim if own_link is none and (@form is none or not targets.is_button(tag)) {
    result.link == @link
  }

  var look = @style.child(declarations)
  if tag.name == "title" and @style.removal is none and look.removal is not none {
    look.removal = :title
  }

  gap: Gap = match look.display {
    some(:block) => if tags.is_heading(tag.name) or tag.name is "p" | "blockquote" | "hr" {
      :paragraph
    } else {
      :line
    }
    _ if look.is_stacked and targets.has_box(tag) => :line
    some(:inline_block) if tag.name is "td" | "th" | "button" | "option" => :space
    else => :nothing
  }

  // A form's label is its buttons, and not all that's in it.
  (link, form) = if tag.name == "form" {
    (@link, own_link)
  } else if targets.is_button(tag) {
    (own_link else @form else @link, @form)
  } else {
    (own_link else @link, @form)
  }

  Frame { name: tag.name, style: look, link, form, gap }
}

// Returns the position of the element's link, if it has one.
fn Reader.add_link(edit self, element: Element) -> Size? {
  // Even if it's joined to the last link, that has the element's own role and its whole address.
  claim if targets.target_of(element.tag) returns some(target) {
    result is some(at)
      and at < @message.links.size
      and @message.links[at].role == target.0
      and @message.links[at].written == target.1
  }

  (role, written) = try targets.target_of(element.tag)
  @message.add_link(role, written, element.line)
}

fn Reader.begin(edit self, element: Element, frame: Frame) {
  if targets.runs_code(element.tag) { @message.note(:script) }
  if tags.is_address(element.tag.name) { @has_address_as_tag = true }

  // A style can put these on show, but not in the head, which isn't told apart here.
  if frame.name is "script" | "style" | "title" and frame.is_displayed() {
    @message.note(:unclear_style)
  }

  @add_gap(frame)
  if element.tag.name == "br" {
    if frame.style.removal is none { @message.add_break() } else { @message.add_hidden_space() }
  }

  text = targets.stand_in(element.tag, is_in_link: frame.link is not none) else return
  match frame.style.box_concealment() {
    none => {
      size_before = @message.page.text.size
      @show(text, element.line, frame)
      @message.mark_stand_in(size_before, object_of(element.tag, frame.link))
    }
    some(concealment) => if text != targets.unnamed_image {
      @message.hide(text, concealment, element.line, frame.link)
    }
  }
}

fn object_of(tag: Tag, link: Size?) -> Object {
  if link is some(id) and targets.is_speck(tag) { return :speck(id) }
  words = targets.stand_in_words(tag)
  if targets.is_picture(tag) { :picture(words) } else { :field(words) }
}

fn Reader.add_gap(edit self, frame: Frame) {
  if frame.gap is not :nothing { @message.add_hidden_space() }
  if frame.is_displayed() { @message.add_gap(frame.gap) }
}

fn Reader.add_text(edit self, text: Str, line: Int, frame: Frame) {
  concealment = frame.style.concealment() else return @show(text, line, frame)
  @message.hide(text, concealment, line, frame.link)

  takes_room = concealment is :invisible | :transparent | :blended
  if takes_room and text.char_list().any(c => c.is_space()) { @message.add_gap(:space) }
}

fn Reader.show(edit self, written: Str, line: Int, frame: Frame) {
  text = if frame.style.is_backwards() { "{invisible.backwards}{written}" } else { copy written }
  @message.show(text, line, frame.link, frame.style.keeps_line_breaks)
}

// Outlook shows the markup inside <!--[if mso]> … <![endif]-->, so its links are real.
fn Reader.add_comment(edit self, text: Str, line: Int, parent: Frame) {
  if text.trim() is "[endif]" | "<![endif]" { return }

  is_nested = parent.style.removal == :outlook_only
  if not is_nested
      and text.trim().first_bytes(3).equals_no_case_ascii("[if")
      and text.cut_text("]>") is (condition, some(markup)) {
    if not is_usual_condition(condition) { @hide_comment("{condition}]", line) }
    @walk(nesting.parse(markup, line), Frame { style: Style { removal: :outlook_only } })
  } else {
    @hide_comment(text, line)
  }
}

fn Reader.hide_comment(edit self, text: Str, line: Int) {
  @message.add_hidden_space()
  @message.hide(text, :comment, line, none)
}

// Whether it only names apps and their versions, as [if (gte mso 9)|(IE) does.
fn is_usual_condition(condition: Str) -> Bool {
  condition.lower_ascii().split_in(condition_gaps).all(word => {
    word is "" | "if" | "mso" | "ie" | "vml" | "gt" | "gte" | "lt" | "lte"
      or (word.size <= 2 and word.parse_digits(10) is not none)
  })
}

fn Message.add_mentions(edit self, domains: Domains) {
  @fill_labels()
  matches = matching.find(self, domains)
  @set_label_hosts(matches.label_hosts)
  @add_spelled_out(matches.loose)
  for text in @outlook_texts() { @add_unmarked(text, mentions.find(text, domains)) }
}
