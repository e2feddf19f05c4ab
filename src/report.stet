// Writes the report for support staff.
import ./defang { Inert }
import ./layout { Block, Field, Piece, marked_pieces, marks_in }
import ./message { Link, Message, Passage }
import ./page { Page }
import ./warnings { Warning }

// A tracking address can run to thousands of characters. Its host is always printed in full.
const max_value_chars = 240

// The number of each link's warning.
type Numbers = Map<Size, Int>

pub fn write(message: Message, warnings: [Warning]) -> Inert {
  // An email can't add a mark. There's a pair for each stretch of a link, and one in the heading.
  claim marks_in(result.chars) == 2 * (message.page.spans.size + 1)

  numbers = number_links(warnings)
  var blocks: List<Block> = [
    heading(verdict(warnings.size)),
    :heading([
      Piece { text: "MESSAGE (links are in " },
      Piece { text: "marks", is_marked: true },
      Piece { text: ", followed by their warning's number)" },
    ]),
    :quote(marked(message.page, numbers)),
  ]

  add_section(edit blocks, "WARNINGS", warning_entries(warnings, message.links))
  add_section(edit blocks, "HIDDEN TEXT", passages(message.hidden, is_routine: false))
  add_section(edit blocks, "LINKS WITH NO WARNING", accepted_entries(message.links, numbers))
  add_section(
    edit blocks,
    "OTHER TEXT IN THE MARKUP (usual in honest mail too)",
    passages(message.hidden, is_routine: true),
  )
  layout.render(blocks)
}

fn number_links(warnings: [Warning]) -> Numbers {
  var numbers = Numbers()
  for at, warning in warnings {
    if warning.link is some(link) { numbers[link] = at + 1 }
  }

  numbers
}

fn verdict(count: Int) -> Text {
  if count == 0 {
    return "No warnings. That doesn't prove who sent the message."
  }

  "SUSPICIOUS: {count.with_noun("warning", "warnings")}."
}

fn heading(take text: Text) -> Block { :heading([Piece { text }]) }

fn add_section(edit blocks: List<Block>, title: Str, take contents: List<Block>) {
  proved require every block in contents { marked_pieces(block) == 0 }
  claim blocks.sum(block => marked_pieces(block)) == (old blocks).sum(block => marked_pieces(block))

  if not contents.is_empty() { blocks.push(heading(title)) }
  blocks.append(contents)
}

fn marked(page: Page, numbers: Numbers) -> List<Piece> {
  claim result.count(piece => piece.is_marked) == page.spans.size

  var pieces = List<Piece>(), done = 0
  for span in page.spans {
    mark = if numbers.get(span.link) is some(number) { "[{number}]" } else { "[ok]" }
    pieces.push(Piece { text: page.text[done..span.start] })
    pieces.push(Piece { text: page.text[span.start..span.end], is_marked: true })
    pieces.push(Piece { text: mark })
    done = span.end
  }

  pieces.push(Piece {
    text: if page.text.is_empty() { "(nothing visible)" } else { page.text[done..] },
  })

  pieces
}

fn warning_entries(warnings: [Warning], links: [Link]) -> List<Block> {
  claim every block in result { marked_pieces(block) == 0 }

  var entries = List<Block>()
  for at, warning in warnings { entries.push(:entry(warning_fields(at + 1, warning, links))) }
  entries
}

fn warning_fields(number: Int, warning: Warning, links: [Link]) -> List<Field> {
  lead = "  [{number}] "
  id = warning.link
    else return warning.reasons.map(reason => Field { lead, text: reason.explanation() })

  bullet = " ".repeat(lead.size) + "- "
  link_fields(lead, links[id])
    + warning.reasons.map(reason => Field { lead: bullet, text: reason.explanation() })
}

fn passages(hidden: [Passage], is_routine: Bool) -> List<Block> {
  claim every block in result { marked_pieces(block) == 0 }

  var quotes = List<Block>()
  for passage in hidden {
    if passage.concealment.is_routine != is_routine { continue }
    caption = "{passage.concealment.description}, on line {passage.line}:"
    quotes.push(:captioned_quote(Field { lead: "  ", text: caption }, passage.content.text))
  }

  quotes
}

fn accepted_entries(links: [Link], numbers: Numbers) -> List<Block> {
  claim every block in result { marked_pieces(block) == 0 }

  var entries = List<Block>()
  for id, link in links {
    if not numbers.has(id) { entries.push(:entry(link_fields("  [ok] ", link))) }
  }

  entries
}

fn link_fields(lead: Str, link: Link) -> List<Field> {
  margin = " ".repeat(lead.size)
  place = if link.line is some(line) { ", on line {line} of the markup" } else { "" }
  var fields: List<Field> = [Field { lead, text: "{link.role.title}{place}" }]
  if link.role.has_label {
    label = if link.label.is_empty() { "(nothing visible)" } else { shortened(link.label) }
    fields.push(Field { lead: "{margin}Label:     ", text: label })
  }

  if link.destination is :web(web) {
    fields.push(Field { lead: "{margin}True host: ", text: web.host.name })
    fields.push(Field { lead: "{margin}Address:   ", text: shortened(web.text()) })
  } else {
    written = if link.written.is_blank() { "(empty)" } else { shortened(link.written) }
    fields.push(Field { lead: "{margin}Address:   ", text: written })
  }

  fields
}

fn shortened(value: Str) -> Text {
  extra = value.char_count() - max_value_chars
  if extra <= 0 { return copy value }
  "{value.first_chars(max_value_chars)}… ({extra.with_commas()} more)"
}
