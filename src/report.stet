// Writes the report for support staff.
import ./defang { Inert }
import ./invisible
import ./layout { Block, Field, Piece, marked_pieces, marks_in, shows }
import ./mail { Header, Sender }
import ./message { Link, Passage }
import ./page { Page, Span }
import ./reasons { Reason }
import ./sections { Section, Topic }
import ./warnings { Warning }

// A tracking address can run to thousands of characters. Its host is always printed in full.
const max_value_chars = 240

// The position of each link's warning.
type Positions = Map<Size, Int>

// The warnings' numbers run on from one section to the next.
pub fn write(sections: [Section]) -> Inert {
  // An email can't add a mark.
  claim marks_in(result.chars) == 2 * sections.sum(section => pairs_of_marks(section))

  claim every at, section in sections {
    has_section(block => shows(result, block), section, warnings_in(sections[..at]))
  }

  claim every at, section in sections {
    every place, warning in section.warnings {
      prints_warning(result, warning, section.message.links)
    }
  } by {
    spec number = Number { value: warnings_in(sections[..at]) + place + 1 }
    prove every block: Block {
      if shows(result, block) and explains(block, number.value, warning, section.message.links) {
        prints_warning(result, warning, section.message.links)
      }
    } by {
      an_entry_prints_its_warning(result, block, number, warning, section.message.links)
    }
  }

  var blocks: List<Block> = [heading(verdict(sections.sum(section => section.warnings.size)))]
  var earlier = 0
  for at, section in sections {
    invariant earlier == warnings_in(sections[..at])
    invariant every past in 0..at {
      has_section(block => blocks.has(block), sections[past], warnings_in(sections[..past]))
    }

    blocks.append(section_blocks(section, earlier))
    earlier += section.warnings.size
  }

  layout.render(blocks)
}

// `earlier` is the number of warnings that come before this section's.
fn section_blocks(section: Section, earlier: Int) -> List<Block> {
  claim result.sum(block => marked_pieces(block)) == pairs_of_marks(section)
  claim has_section(block => result.has(block), section, earlier)

  message = section.message
  warnings = section.warnings
  var blocks = topic_blocks(section.topic)
  if section.topic is :bare_message | :part(..) {
    blocks.push(:heading([
      Piece { text: "MESSAGE (links are in " },
      Piece { text: "marks", is_marked: true },
      Piece { text: ", followed by their warning's number)" },
    ]))
    blocks.push(:quote(marked(message.page, warnings, earlier)))
  }

  add_list(edit blocks, "WARNINGS", warning_entries(warnings, earlier, message.links))
  add_list(edit blocks, "HIDDEN TEXT", passages(message.hidden, is_routine: false))
  add_list(edit blocks, "LINKS WITH NO WARNING", accepted_entries(message.links, warnings))
  add_list(
    edit blocks,
    "OTHER TEXT IN THE MARKUP (usual in honest mail too)",
    passages(message.hidden, is_routine: true),
  )

  blocks
}

fn topic_blocks(topic: Topic) -> List<Block> {
  claim every block in result { marked_pieces(block) == 0 }
  claim has_topic(block => result.has(block), topic)

  match topic {
    :bare_message => []
    :mail(number, attached_to, headers) => {
      origin = if attached_to is some(parent) { " (attached to mail {parent})" } else { "" }
      [heading("MAIL {number}{origin}")] + headers.map(header => header_block(header))
    }
    :part(mail, number, kind, file_name) => {
      title = heading("MAIL {mail}, PART {number} ({kind.title})")
      if file_name is some(name) { [title, header_line("File", name)] } else { [title] }
    }
    :repeat(mail, number) => [
      heading("MAIL {mail}, PART {number} (plain text, same words as part {number + 1})"),
    ]
  }
}

// A subject's invisible characters have been checked, as a message's are. Any others are left in,
// to be spelled out.
fn header_block(header: Header) -> Block {
  claim result is :header(line)
    and if header.name is :subject {
      line.bytes == "Subject: ".bytes + invisible.drawn(header.text).text.bytes
    } else {
      line.bytes == header.name.title.bytes + ": ".bytes + header.text.bytes
    }

  text = if header.name is :subject { invisible.drawn(header.text).text } else { copy header.text }
  header_line(header.name.title, text)
}

fn header_line(name: Str, value: Str) -> Block { :header("{name}: {value}") }

fn locate_links(warnings: [Warning]) -> Positions {
  claim are_positions_of(result, warnings)

  var positions = Positions()
  for at, warning in warnings {
    if warning.link is some(link) { positions[link] = at }
  }

  positions
}

fn verdict(count: Int) -> Text {
  if count == 0 {
    return "No warnings. That doesn't prove who sent the message."
  }

  "SUSPICIOUS: {count.with_noun("warning", "warnings")}."
}

fn heading(take text: Text) -> Block { :heading([Piece { text }]) }

fn add_list(edit blocks: List<Block>, title: Str, take contents: List<Block>) {
  proved require every block in contents { marked_pieces(block) == 0 }
  claim blocks.sum(block => marked_pieces(block)) == (old blocks).sum(block => marked_pieces(block))

  claim every block in old blocks + contents { blocks.has(block) }

  if not contents.is_empty() { blocks.push(heading(title)) }
  blocks.append(contents)
}

fn marked(page: Page, warnings: [Warning], earlier: Int) -> List<Piece> {
  claim result.count(piece => piece.is_marked) == page.spans.size
  claim is_marked_page(result, page, warnings, earlier)

  positions = locate_links(warnings)
  var pieces = List<Piece>(), done = 0
  for at, span in page.spans {
    invariant 0 <= done <= page.text.size and pieces.size == 2 * at
    invariant pieces.flat_map(piece => piece.text.bytes) == page.text.bytes[..done]

    // Each link so far has its marks and its own verdict.
    invariant every past in 0..at {
      marks_span(pieces[2 * past + 1], page.spans[past], page, warnings, earlier)
    }

    note = if positions.get(span.link) is some(place) { "[{earlier + place + 1}]" } else { "[ok]" }
    pieces.push(Piece { text: page.text[done..span.start] })
    pieces.push(Piece { text: page.text[span.start..span.end], is_marked: true, note })
    done = span.end
  }

  pieces.push(Piece {
    text: if page.text.is_empty() { "(nothing visible)" } else { page.text[done..] },
  })

  pieces
}

fn warning_entries(warnings: [Warning], earlier: Int, links: [Link]) -> List<Block> {
  claim result.size == warnings.size
  claim every at, warning in warnings { explains(result[at], earlier + at + 1, warning, links) }
  claim every block in result { marked_pieces(block) == 0 }

  var entries = List<Block>()
  for at, warning in warnings {
    entries.push(warning_entry(earlier + at + 1, warning, links))
  }

  entries
}

fn warning_entry(number: Int, warning: Warning, links: [Link]) -> Block {
  claim explains(result, number, warning, links)

  lead = "  [{number}] "
  fields = match (warning.link, warning.sender) {
    (some(id), _) => link_fields(lead, links[id])
    (none, some(sender)) => sender_fields(lead, sender)
    (none, none) => return :entry(reason_fields(lead, warning.reasons))
  }

  :entry(fields + reason_fields(" ".repeat(lead.size) + "- ", warning.reasons))
}

fn sender_fields(lead: Str, sender: Sender) -> List<Field> {
  margin = " ".repeat(lead.size)
  mailbox = sender.mailbox
  var fields: List<Field> = [
    Field { lead, text: if sender.header is :from { "Sender" } else { "Reply address" } },
  ]
  if not mailbox.name.is_empty() {
    fields.push(Field { lead: "{margin}Name:      ", text: as_label(mailbox.name) })
  }

  // Only an IP address keeps its square brackets, so that no header can draw an [ok].
  address = "{Text.from_chars(layout.quoted(mailbox.user))}@{mailbox.server}"
  fields.push(Field { lead: "{margin}Address:   ", text: shortened(address) })
  fields
}

fn reason_fields(lead: Str, reasons: [Reason]) -> List<Field> {
  reasons.map(reason => Field { lead, text: reason.explanation() })
}

fn passages(hidden: [Passage], is_routine: Bool) -> List<Block> {
  claim every passage in hidden {
    if passage.concealment.is_routine == is_routine {
      any block in result { quotes(block, passage) }
    }
  }

  claim every block in result { marked_pieces(block) == 0 }

  var found = List<Block>()
  for passage in hidden {
    if passage.concealment.is_routine != is_routine { continue }
    caption = "{passage.concealment.description}, on line {passage.line}:"
    found.push(:captioned_quote(Field { lead: "  ", text: caption }, passage.content.text))
  }

  found
}

fn accepted_entries(links: [Link], warnings: [Warning]) -> List<Block> {
  claim every id, link in links {
    (any warning in warnings { warning.link == id }) or any block in result { accepts(block, link) }
  }

  claim every block in result { marked_pieces(block) == 0 }

  positions = locate_links(warnings)
  var entries = List<Block>()
  for id, link in links {
    if not positions.has(id) { entries.push(:entry(link_fields("  [ok] ", link))) }
  }

  entries
}

fn link_fields(lead: Str, link: Link) -> List<Field> {
  claim result.first()?.lead == lead and names_host(result, link)

  margin = " ".repeat(lead.size)
  place = if link.line is some(line) { ", on line {line} of the markup" } else { "" }
  var fields: List<Field> = [Field { lead, text: "{link.role.title}{place}" }]
  if link.role.has_label {
    label = if link.label.is_empty() { "(nothing visible)" } else { as_label(link.label) }
    fields.push(Field { lead: "{margin}Label:     ", text: label })
  }

  if link.destination is :web(web) {
    fields.push(Field { lead: "{margin}True host: ", text: web.host.name })
    fields.push(Field { lead: "{margin}Address:   ", text: shortened(web.text()) })
  } else {
    written = if link.written.is_blank() { "(empty)" } else { shortened(link.written) }
    fields.push(Field { lead: "{margin}Address:   ", text: written })
  }

  fields
}

fn as_label(words: Str) -> Text { Text.from_chars(layout.quoted(shortened(words))) }

fn shortened(value: Str) -> Text {
  extra = value.char_count() - max_value_chars
  if extra <= 0 { return copy value }
  "{value.first_chars(max_value_chars)}… ({extra.with_commas()} more)"
}

// The rest of this file has the terms that the claims use.

spec fn warnings_in(sections: [Section]) -> Int { sections.sum(section => section.warnings.size) }

// There's a pair for each stretch of a link, and one in the heading. A mail's headers have none,
// and nor has a repeat.
spec fn pairs_of_marks(section: Section) -> Int {
  if section.topic is :mail(..) | :repeat(..) { 0 } else { section.message.page.spans.size + 1 }
}

// Whether all of a section is printed, given which blocks are.
spec fn has_section(is_printed: fn(Block) -> Bool, section: Section, earlier: Int) -> Bool {
  has_topic(is_printed, section.topic)
    and (section.topic is :mail(..) | :repeat(..) or has_page(is_printed, section, earlier))
    and has_passages(is_printed, section.message.hidden)
    and has_warnings(is_printed, section, earlier)
    and has_other_links(is_printed, section)
}

// All the visible text is printed, and each link in it is followed by its own warning's number.
spec fn has_page(is_printed: fn(Block) -> Bool, section: Section, earlier: Int) -> Bool {
  any pieces: List<Piece> {
    is_printed(:quote(pieces))
      and is_marked_page(pieces, section.message.page, section.warnings, earlier)
  }
}

// So is every passage that can't be seen, of whatever kind.
spec fn has_passages(is_printed: fn(Block) -> Bool, hidden: [Passage]) -> Bool {
  every passage in hidden {
    any block: Block { is_printed(block) and quotes(block, passage) }
  }
}

spec fn has_warnings(is_printed: fn(Block) -> Bool, section: Section, earlier: Int) -> Bool {
  every at, warning in section.warnings {
    any block: Block {
      is_printed(block) and explains(block, earlier + at + 1, warning, section.message.links)
    }
  }
}

// Every link that has no warning is listed.
spec fn has_other_links(is_printed: fn(Block) -> Bool, section: Section) -> Bool {
  every id, link in section.message.links {
    (any warning in section.warnings { warning.link == id })
      or any block: Block { is_printed(block) and accepts(block, link) }
  }
}

// A mail's headers are printed, and so is a part's file name.
spec fn has_topic(is_printed: fn(Block) -> Bool, topic: Topic) -> Bool {
  match topic {
    :bare_message | :part(_, _, _, none) | :repeat(..) => true
    :mail(_, _, headers) => every header in headers { is_printed(header_block(header)) }
    :part(_, _, _, some(name)) => is_printed(header_line("File", name))
  }
}

// Whether the pieces are all of the page's text, with each link marked and given its own verdict.
spec fn is_marked_page(pieces: [Piece], page: Page, warnings: [Warning], earlier: Int) -> Bool {
  pieces.size == 2 * page.spans.size + 1
    and (page.text.is_empty() or pieces.flat_map(piece => piece.text.bytes) == page.text.bytes)
    and every at, span in page.spans {
      marks_span(pieces[2 * at + 1], span, page, warnings, earlier)
    }
}

spec fn marks_span(
  piece: Piece,
  span: Span,
  page: Page,
  warnings: [Warning],
  earlier: Int,
) -> Bool {
  piece.is_marked
    and span.start <= span.end <= page.text.size
    and piece.text.bytes == page.text.bytes[span.start..span.end]
    and is_verdict_on(piece.note, span.link, warnings, earlier)
}

// Whether the note is the number of the link's warning, or is [ok] and the link has none.
spec fn is_verdict_on(note: Str, link: Size, warnings: [Warning], earlier: Int) -> Bool {
  (note == "[ok]" and every warning in warnings { warning.link != link })
    or any at, warning in warnings { warning.link == link and note == "[{earlier + at + 1}]" }
}

spec fn are_positions_of(positions: Positions, warnings: [Warning]) -> Bool {
  has_all = every warning in warnings {
    if warning.link is some(link) { positions.has(link) }
  }

  has_all and every link, at in positions { 0 <= at < warnings.size and warnings[at].link == link }
}

spec fn quotes(block: Block, passage: Passage) -> Bool {
  block is :captioned_quote(_, text) and text == passage.content.text
}

// Whether the block is this warning, with its number, its link's true host and all of its reasons.
spec fn explains(block: Block, number: Int, warning: Warning, links: [Link]) -> Bool {
  :entry(fields) = block else return false
  if warning.link is some(id) and not (id < links.size and names_host(fields, links[id])) {
    return false
  }

  fields.first()?.lead == "  [{number}] " and every reason in warning.reasons {
    any field in fields { field.text == reason.explanation() }
  }
}

// Whether the report prints this warning, under some number.
pub spec fn prints_warning(report: Inert, warning: Warning, links: [Link]) -> Bool {
  any block: Block {
    shows(report, block) and any number: Number { explains(block, number.value, warning, links) }
  }
}

spec data Number { value: Int }

// Whether the report prints a warning about the link at this position.
pub spec fn warns_of(report: Inert, id: Int, links: [Link]) -> Bool {
  any warning: Warning {
    warning.link == id and prints_warning(report, warning, links)
  }
}

proof fn an_entry_prints_its_warning(
  report: Inert,
  block: Block,
  number: Number,
  warning: Warning,
  links: [Link],
) {
  claim if shows(report, block) and explains(block, number.value, warning, links) {
    prints_warning(report, warning, links)
  }
}

spec fn accepts(block: Block, link: Link) -> Bool {
  block is :entry(fields) and fields.first()?.lead == "  [ok] " and names_host(fields, link)
}

spec fn names_host(fields: [Field], link: Link) -> Bool {
  :web(web) = link.destination else return true
  any field in fields {
    field.lead.ends_with("True host: ") and field.text == web.host.name
  }
}
