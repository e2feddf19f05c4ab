// What an email appears to say, and where it leads.
import ./address { Destination, Web }
import ./host { Host }
import ./invisible
import ./mentions { Mention }
import ./page { Gap, Page, Span }
import ./style { Concealment }
import ./targets { Role }

pub table Kind | title: Str {
  html         | "HTML"
  plain        | "plain text"
}

pub data Link {
  role: Role,
  line: Int?,  // in the markup
  written: Text,
  destination: Destination,
  without_base: Destination? = none,  // where it would go with no base, if that's different
  label: Text = "",
  label_pieces: Int = 0,  // how many runs of text, with tags between them, make up the label
  label_hosts: List<LabelHost> = [],
  has_hidden_text: Bool = false,
}

// An address that's only written in the text is its own label.
fn Link.spelled_out(text: Str, mention: Mention) -> Link {
  written = text[mention.start..mention.end]
  Link { role: :spelled_out, line: none, written, destination: mention.destination, label: written }
}

// A host that a link's label shows.
pub data LabelHost { host: Host, clue: Clue }

// How a label shows a host. The first two promise that the link goes there. The last only counts if
// the link has no other warning, so that a link never makes an outside address clear.
pub type Clue =
  | named         // in an address that the label has any part of, read as a whole word
  | after_scheme  // outside, and after a scheme in the label, as in https://evil.top|Go
  | covered       // outside, and in words that would be warned of if the link weren't over them

// One link that's directly inside another. Both are positions in the message's links.
pub data Nested { outer: Size, inner: Size }

pub data Passage { concealment: Concealment, line: Int, content: Page = Page.new() }

// Something about the whole message that's noticed while its markup is read.
pub type Oddity =
  | packed_mail
  | other_file
  | disputed_markup
  | unclear_style
  | script
  | broken_words
  | backwards_text
  | address_as_tag

// A stretch of the page's text that's our own description of something that isn't text.
data StandIn { start: Size, end: Size, object: Object }

pub type Object =
  | picture(description: Text)
  | speck(link: Size)  // a picture of no size, which is named only because it's in this link
  | field(words: Text)

// Where a speck's name was cut out of the text.
pub data Speck { place: Size, link: Size }

pub type Message {
  pub readonly base: Web?,
  pub readonly page: Page = Page.new(),
  pub readonly links: List<Link> = [],
  pub readonly nested: List<Nested> = [],  // in the order of the markup
  pub readonly hidden: List<Passage> = [],
  pub readonly oddities: List<Oddity> = [],
  stand_ins: List<StandIn> = [],  // in order
  is_in_passage: Bool = false,    // Nothing has been shown since the last hidden text.
}
  claim every link in @links { follows_its_address(link, @base) }

pub fn Message.new(take base: Web? = none) -> Message { Message { base } }

// Returns the visible text without our descriptions of pictures and of a form's fields.
pub fn Message.own_text(self) -> Text {
  @replace_stand_ins((stand_in, _) => {
    if stand_in.object is :field(words) { " {words}" } else { " " }
  })
}

pub fn Message.has_specks(self) -> Bool { @stand_ins.any(stand_in => stand_in.object is :speck(_)) }

// Returns the visible text without the specks' names, and the specks in order.
pub fn Message.without_specks(self) -> (Text, List<Speck>) {
  var specks = List<Speck>()
  text = @replace_stand_ins((stand_in, place) => {
    :speck(link) = stand_in.object else return copy @page.text[stand_in.start..stand_in.end]
    specks.push(Speck { place, link })
    ""
  })

  (text, specks)
}

// `replacement` is given each stand-in, and its place in the new text.
fn Message.replace_stand_ins(self, replacement: fn(StandIn, Size) -> Text) -> Text {
  var text = "", done = 0
  for stand_in in @stand_ins {
    text.add(@page.text[done..stand_in.start])
    text.add(replacement(stand_in, text.size))
    done = stand_in.end
  }

  text + @page.text[done..]
}

// Returns the description of each picture that can be seen, as it's drawn.
pub fn Message.picture_descriptions(self) -> List<Text> {
  @stand_ins.filter_map(stand_in => {
    if stand_in.object is :picture(words) { some(invisible.drawn(words).text) } else { none }
  })
}

// Returns the text of each passage that only Outlook shows.
pub fn Message.outlook_texts(self) -> List<Text> {
  @hidden.filter_map(passage => {
    if passage.concealment is :outlook_only { some(copy passage.content.text) } else { none }
  })
}

// The methods from here on build a message, in the order of its text.

pub fn Message.note(edit self, oddity: Oddity) { @oddities.push_unique(oddity) }

// Adds a tag's link, and returns its position.
pub fn Message.add_link(edit self, role: Role, written: Str, line: Int) -> Size {
  claim result < @links.size and @links[result].role == role and @links[result].written == written

  // Links that touch and share an address are one link to the reader.
  if role is :link and @page.touching_link() is some(last) {
    if @links[last].role is :link and @links[last].written == written { return last }
  }

  alone = address.resolve(written)
  destination = if role is :base { alone } else { address.resolve(written, @base) }
  id = @links.size
  @links.push(Link {
    role,
    line,
    written,
    destination,
    without_base: if alone == destination { none } else { some(alone) },
  })

  id
}

pub fn Message.add_nested(edit self, pair: Nested) { @nested.push(pair) }

// Adds a line of plain text. Each is drawn by itself, since a change of direction ends with its
// line.
pub fn Message.add_line(edit self, written: Str, line: Int) {
  @show(written, line, link: none, keeps_line_breaks: false)
  @add_break()
}

pub fn Message.add_break(edit self) { @page.add_break() }

pub fn Message.add_gap(edit self, gap: Gap) { @page.add_gap(gap) }

// Adds text that can be seen, apart from any that's written in invisible characters.
pub fn Message.show(edit self, written: Str, line: Int, link: Size?, keeps_line_breaks: Bool) {
  drawn = invisible.drawn(written)
  if drawn.has_broken_word { @note(:broken_words) }
  if drawn.has_reversal { @note(:backwards_text) }

  @add_to_page(drawn.text, link, keeps_line_breaks)
  if not drawn.smuggled.is_empty() { @hide(drawn.smuggled, :invisible_letters, line, link) }
}

fn Message.add_to_page(edit self, text: Str, link: Size?, keeps_line_breaks: Bool) {
  size_before = @page.text.size
  for at, line in text.split('\n').list() {
    if at > 0 and keeps_line_breaks { @page.add_break() } else if at > 0 { @page.add_space() }
    @page.add(line, link)
  }

  if @page.text.size == size_before { return @add_hidden_space() }
  @is_in_passage = false
  if link is some(id) { @links[id].label_pieces += 1 }
}

// Records that the page's text from this position on describes the object.
pub fn Message.mark_stand_in(edit self, from: Size, take object: Object) {
  // The space or the line break in front of it is the email's own.
  end = @page.text.size
  @stand_ins.push(StandIn { start: end - @page.text[from..].trim_start().size, end, object })
}

pub fn Message.hide(edit self, written: Str, concealment: Concealment, line: Int, link: Size?) {
  drawn = invisible.drawn(written)
  text = drawn.text + drawn.smuggled
  if page.is_blank(text) { return @add_hidden_space() }
  if not (@is_in_passage and @hidden.last()?.concealment == concealment) {
    @hidden.push(Passage { concealment, line })
  }

  @is_in_passage = true
  @hidden[@hidden.size - 1].content.add(text)
  if link is some(id) and not concealment.is_routine { @links[id].has_hidden_text = true }
}

pub fn Message.add_hidden_space(edit self) {
  if edit @hidden.last() is some(passage) { passage.content.add_space() }
}

// Call this once, when all the tags' links have their text.
pub fn Message.fill_labels(edit self) {
  for span in @page.spans {
    edit label = @links[span.link].label
    if not label.is_empty() { label.push(' ') }
    label.add(@page.text[span.start..span.end].replace("\n", " "))
  }
}

// There's a list for each link.
pub fn Message.set_label_hosts(edit self, take lists: List<List<LabelHost>>) {
  for id, hosts in take lists { @links[id].label_hosts = hosts }
}

// Makes a link of each of these addresses in the page's text, which no link is over yet.
pub fn Message.add_spelled_out(edit self, loose: [Mention]) {
  var added = List<Span>()
  for mention in loose {
    added.push(Span { start: mention.start, end: mention.end, link: @links.size })
    @links.push(Link.spelled_out(@page.text, mention))
  }

  @page.add_spans(added)
}

// Makes a link of each of these addresses in some other text, which is printed with no marks.
pub fn Message.add_unmarked(edit self, text: Str, addresses: [Mention]) {
  for mention in addresses { @links.push(Link.spelled_out(text, mention)) }
}

// Whether a tag's destination is the one that its whole address gives. A base has no base itself.
spec fn follows_its_address(link: Link, base: Web?) -> Bool {
  link.role is :spelled_out
    or address.leads_to(
      link.written,
      if link.role is :base { none } else { base },
      link.destination,
    )
}
