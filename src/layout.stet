// Lays out the report's lines. Words from the email always follow a margin that the report wrote,
// so they can't pass for a heading or a warning. Only this module draws «marks», and it takes them
// out of all the text that it's given.
import unicode
import ./defang { Inert }

const width = 80
const bar: List<Char> = [' ', ' ', '|', ' ']

pub data Piece { text: Text, is_marked: Bool = false }

// `text` follows `lead`, with any further lines indented to match.
pub data Field { lead: Text, text: Text }

pub type Block =
  | heading(List<Piece>)
  | entry(List<Field>)
  | quote(List<Piece>)  // the email's own lines, each behind a bar
  | captioned_quote(caption: Field, Text)

pub fn render(blocks: [Block]) -> Inert {
  var sheet = Sheet {}
  for at, block in blocks {
    if at > 0 and has_gap_between(blocks[at - 1], block) { sheet.chars.push('\n') }
    sheet.add_block(block)
  }

  defang.inert(take sheet.chars)
}

fn has_gap_between(above: Block, below: Block) -> Bool {
  below is :heading(_) or (above is :entry(_) and below is :entry(_))
}

data Sheet { chars: List<Char> = [] }

fn Sheet.add_block(edit self, block: Block) {
  match block {
    :heading(pieces) => @write([], [], with_marks(pieces))
    :entry(fields) => for field in fields { @add_field(field) }
    :quote(pieces) => @quote(with_marks(pieces))
    :captioned_quote(caption, text) => {
      @add_field(caption)
      @quote(without_marks(text))
    }
  }
}

fn with_marks(pieces: [Piece]) -> List<Char> {
  var chars = List<Char>()
  for piece in pieces {
    if piece.is_marked { chars.push('«') }
    chars.append(without_marks(piece.text))
    if piece.is_marked { chars.push('»') }
  }

  chars
}

// Keeps an email from drawing its own «link»[ok].
fn without_marks(text: Str) -> List<Char> {
  text.char_list()
    .map(c => if c is '«' | '»' | '≪' | '≫' | '⟪' | '⟫' | '《' | '》' { '"' } else { c })
}

fn Sheet.add_field(edit self, field: Field) {
  lead = without_marks(field.lead)
  @write(lead, List.filled(lead.size, ' '), without_marks(field.text))
}

fn Sheet.quote(edit self, text: [Char]) {
  for line in text.split_where(c => c == '\n') { @write(bar, bar, line) }
}

fn Sheet.write(edit self, lead: [Char], margin: [Char], text: [Char]) {
  // Brackets go in before the text is measured, and `render` then finds nothing more to do.
  for at, line in wrap(defang.inert(text).chars, width - margin.size) {
    @chars.extend(if at == 0 { lead } else { margin })
    @chars.extend(line)
    while @chars.last() == ' ' { _ = @chars.pop() }
    @chars.push('\n')
  }
}

// A word that's too long for a line is broken, or the terminal would wrap it into the margin.
fn wrap(text: [Char], room: Int) -> List<List<Char>> {
  var lines = List<List<Char>>(), line = List<Char>(), used = 0
  for word in text.split_where(c => c.is_space()) {
    if word.is_empty() { continue }
    if used > 0 and used + 1 + word.sum(c => unicode.char_width(c)) > room {
      lines.push(replace(edit line, []))
      used = 0
    } else if used > 0 {
      line.push(' ')
      used += 1
    }

    for c in word {
      if used + unicode.char_width(c) > room {
        lines.push(replace(edit line, []))
        used = if c is '.' | ':' { 2 } else { 0 }  // for brackets, once it's cut from its number
      }

      line.push(c)
      used += unicode.char_width(c)
    }
  }

  lines.push(line)
  lines
}
