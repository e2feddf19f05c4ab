// The text that a reader sees, with its spaces collapsed, and the stretches of it that are links.

pub data Span { start: Size, end: Size, link: Size }

// What sets a box apart from the text around it. Gaps that meet don't add up.
pub type Gap = nothing | space | line | paragraph

// The spans are in order, and don't overlap.
pub type Page {
  pub readonly text: Text = "",
  pub readonly spans: List<Span> = [],
  wants_space: Bool = false,
  wanted_breaks: Int = 0,
}

pub fn Page.new() -> Page { Page {} }

pub fn Page.add(edit self, text: Str, link: Size? = none) {
  for c in text.chars {
    if is_space(c) { @add_space() } else { @add_char(c, link) }
  }
}

pub fn on_one_line(text: Str) -> Text {
  var line = Page.new()
  line.add(text)
  take line.text
}

pub fn is_blank(text: Str) -> Bool { text.char_list().all(c => is_space(c)) }

// A blank Braille pattern isn't a space to Unicode, but is used as one.
fn is_space(c: Char) -> Bool { c.is_space() or c == '\u{2800}' }

pub fn Page.add_space(edit self) { @wants_space = true }

pub fn Page.add_gap(edit self, gap: Gap) {
  match gap {
    :nothing => {}
    :space => @add_space()
    :line => @wanted_breaks = max(@wanted_breaks, 1)
    :paragraph => @wanted_breaks = 2
  }
}

// Starts a new line, but never leaves more than one blank.
pub fn Page.add_break(edit self) { @wanted_breaks = min(@wanted_breaks + 1, 2) }

// Returns the link that the next character would touch, if there is one.
pub fn Page.touching_link(self) -> Size? {
  last = try @spans.last()
  if last.end == @text.size and not @wants_space and @wanted_breaks == 0 { last.link } else { none }
}

// Returns each position where a link begins or ends, in order.
pub fn Page.edges(self) -> List<Size> {
  var edges = List<Size>()
  for span in @spans { edges.extend([span.start, span.end]) }
  edges.dedup()
  edges
}

// Returns the spans that have some of the text from `start` to `end`.
pub fn Page.spans_over(self, start: Size, end: Size) -> [Span] {
  first = @spans.partition_point(span => span.end <= start)
  after_last = @spans.partition_point(span => span.start < end)
  @spans[first..after_last]
}

// Marks more of the text as links. The new spans mustn't overlap the old.
pub fn Page.add_spans(edit self, spans: [Span]) {
  @spans.extend(spans)
  @spans.sort_by_int(span => span.start)
}

fn Page.add_char(edit self, c: Char, link: Size?) {
  previous_end = @text.size
  if previous_end > 0 and @wanted_breaks > 0 {
    @text.add("\n".repeat(@wanted_breaks))
  } else if previous_end > 0 and @wants_space {
    @text.push(' ')
  }

  @wants_space = false
  @wanted_breaks = 0
  start = @text.size
  @text.push_char(c)

  id = link else return
  if edit @spans.last() is some(last) and last.link == id and last.end == previous_end {
    last.end = @text.size
  } else {
    @spans.push(Span { start, end: @text.size, link: id })
  }
}
