// Lays out the report's lines. Words from the email always follow a margin that the report wrote,
// so they can't pass for a heading or a warning. Only this module draws «marks», and it takes them
// out of all the text that it's given.
part proofs/layout

import unicode
import ./defang { Inert }
import ./ink { each_piece_is_a_run, has_run, ink, splitting_keeps_ink }

const width = 80
const bar: List<Char> = [' ', ' ', '|', ' ']
const indented_bar: List<Char> = [' ', ' ', '|', ' ', ' ', ' ']

// The note follows the text, outside any marks.
pub data Piece { text: Text, is_marked: Bool = false, note: Text = "" }

// `text` follows `lead`, with any further lines indented to match.
pub data Field { lead: Text, text: Text }

pub type Block =
  | heading(List<Piece>)
  | entry(List<Field>)
  | quote(List<Piece>)  // the email's own lines, each behind a bar
  | captioned_quote(caption: Field, Text)
  | header(Text)  // one line of the email's, quoted, that begins with a name such as From:

// Whether all that the block says is in the report, in order and with nothing in between.
pub spec fn shows(report: Inert, block: Block) -> Bool {
  has_run(ink(report.chars), block_ink(block))
}

pub spec fn block_ink(block: Block) -> [Char] {
  match block {
    :heading(pieces) | :quote(pieces) => pieces.flat_map(piece => piece_ink(piece))
    :entry(fields) => fields.flat_map(field => field_ink(field))
    :captioned_quote(caption, text) => field_ink(caption) + quoted_ink(text)
    :header(text) => quoted_ink(text)
  }
}

pub spec fn piece_ink(piece: Piece) -> [Char] {
  words = quoted_ink(piece.text)
  (if piece.is_marked { ['«'] + words + ['»'] } else { words }) + text_ink(piece.note)
}

pub spec fn field_ink(field: Field) -> [Char] { text_ink(field.lead) + text_ink(field.text) }

pub spec fn text_ink(text: Str) -> [Char] {
  ink(text.chars.remaining().map(c => if is_mark(c) { '"' } else { c }))
}

// The email's square brackets come out round, so that none can pass for the report's [ok] or [1].
pub spec fn quoted_ink(text: Str) -> [Char] { ink(text.chars.remaining().map(c => as_quoted(c))) }

pub spec fn as_quoted(c: Char) -> Char {
  match c {
    '[' | '［' | '⟦' | '〚' | '⁅' => '('
    ']' | '］' | '⟧' | '〛' | '⁆' => ')'
    else => if is_mark(c) { '"' } else { c }
  }
}

pub spec fn is_mark(c: Char) -> Bool { c is '«' | '»' | '≪' | '≫' | '⟪' | '⟫' | '《' | '》' }

pub spec fn marks_in(text: [Char]) -> Int { text.count(c => is_mark(c)) }

pub spec fn marked_pieces(block: Block) -> Int {
  match block {
    :heading(pieces) | :quote(pieces) => pieces.count(piece => piece.is_marked)
    :entry(_) | :captioned_quote(_, _) | :header(_) => 0
  }
}

pub fn render(blocks: [Block]) -> Inert {
  // Nothing is lost, added or moved.
  claim ink(result.chars) == blocks.flat_map(block => block_ink(block))
  claim every at in 0..blocks.size { shows(result, blocks[at]) } by {
    each_piece_is_a_run(blocks, block => block_ink(block), at)
  }

  // Each marked piece has its pair of marks, and there are no others.
  claim marks_in(result.chars) == 2 * blocks.sum(block => marked_pieces(block)) by {
    ink_keeps_marks(result.chars)
    blocks_have_their_marks(blocks)
  }

  var sheet = Sheet {}
  for at, block in blocks {
    invariant ink(sheet.chars) == blocks[..at].flat_map(each_block => block_ink(each_block))

    if at > 0 and has_gap_between(blocks[at - 1], block) { sheet.chars.push('\n') }
    sheet.add_block(block)
  }

  defang.inert(take sheet.chars)
}

fn has_gap_between(above: Block, below: Block) -> Bool {
  below is :heading(_) or (above is :entry(_) and below is :entry(_))
}

data Sheet { chars: List<Char> = [] }

fn Sheet.add_block(edit self, block: Block) {
  claim ink(@chars) == ink(old @chars) + block_ink(block)

  match block {
    :heading(pieces) => @write([], [], with_marks(pieces))
    :entry(fields) => for field in fields { @add_field(field) }
    :quote(pieces) => @quote(with_marks(pieces))
    :captioned_quote(caption, text) => {
      @add_field(caption)
      @quote(quoted(text))
    }
    :header(text) => {
      chars = quoted(text)
      @write(bar, if wraps_at_a_name(chars) { indented_bar } else { bar }, chars)
    }
  }
}

// Whether a later line would begin with a word such as From:, and so pass for another header.
fn wraps_at_a_name(header: [Char]) -> Bool {
  wrap(defang.inert(header), width - bar.size)[1..].any(line => {
    line[..line.find(' ') else line.size].last() is some(':' | '：' | '꞉' | '∶' | '։' | '׃')
  })
}

fn with_marks(pieces: [Piece]) -> List<Char> {
  claim ink(result) == pieces.flat_map(piece => piece_ink(piece))

  var chars = List<Char>()
  for at, piece in pieces {
    invariant ink(chars) == pieces[..at].flat_map(done => piece_ink(done))

    if piece.is_marked { chars.push('«') }
    chars.append(quoted(piece.text))
    if piece.is_marked { chars.push('»') }
    chars.append(without_marks(piece.note))
  }

  chars
}

// Returns the email's words with nothing that could pass for the report's own «link»[ok].
pub fn quoted(text: Str) -> List<Char> {
  claim ink(result) == quoted_ink(text)
  claim every c in result { c is not ('[' | ']') }

  without_marks(text).map(c => match c {
    '[' | '［' | '⟦' | '〚' | '⁅' => '('
    ']' | '］' | '⟧' | '〛' | '⁆' => ')'
    else => c
  })
}

fn without_marks(text: Str) -> List<Char> {
  claim ink(result) == text_ink(text)

  text.char_list()
    .map(c => if c is '«' | '»' | '≪' | '≫' | '⟪' | '⟫' | '《' | '》' { '"' } else { c })
}

fn Sheet.add_field(edit self, field: Field) {
  claim ink(@chars) == ink(old @chars) + field_ink(field)

  lead = without_marks(field.lead)
  @write(lead, List.filled(lead.size, ' '), without_marks(field.text))
}

fn Sheet.quote(edit self, text: [Char]) {
  claim ink(@chars) == ink(old @chars) + ink(text)

  lines = text.split_where(c => c == '\n')
  proof splitting_keeps_ink(text, c => c == '\n')
  for at, line in lines {
    invariant ink(@chars) == ink(old @chars) + lines[..at].flat_map(done => ink(done))

    @write(bar, bar, line)
  }
}

fn Sheet.write(edit self, lead: [Char], margin: [Char], text: [Char]) {
  proved require ink(margin).size == 0
  claim ink(@chars) == ink(old @chars) + ink(lead) + ink(text)

  // Brackets go in before the text is measured, and `render` then finds nothing more to do.
  lines = wrap(defang.inert(text), width - margin.size)
  for at, line in lines {
    invariant ink(@chars)
      == ink(old @chars)
        + (if at == 0 { [] } else { ink(lead) })
        + lines[..at].flat_map(done => ink(done))

    @chars.extend(if at == 0 { lead } else { margin })
    @chars.extend(line)
    @end_line()
  }
}

fn Sheet.end_line(edit self) {
  claim ink(@chars) == ink(old @chars)

  while @chars.last() == ' ' { _ = @chars.pop() }
  @chars.push('\n')
}

// A word that's too long for a line is broken, or the terminal would wrap it into the margin.
fn wrap(text: Inert, room: Int) -> List<List<Char>> {
  claim result.size > 0 and result.flat_map(line => ink(line)) == ink(text.chars)

  words = text.chars.split_where(c => c.is_space())
  proof splitting_keeps_ink(text.chars, c => c.is_space())
  var lines = List<List<Char>>(), line = List<Char>(), used = 0
  for at, word in words {
    invariant lines.flat_map(done => ink(done)) + ink(line)
      == words[..at].flat_map(done => ink(done))

    if word.is_empty() { continue }
    if used > 0 and used + 1 + word.sum(c => unicode.char_width(c)) > room {
      lines.push(replace(edit line, []))
      used = 0
    } else if used > 0 {
      line.push(' ')
      used += 1
    }

    for place, c in word {
      invariant lines.flat_map(done => ink(done)) + ink(line)
        == words[..at].flat_map(done => ink(done)) + ink(word[..place])

      if used + unbroken_width(word[place..]) > room {
        lines.push(replace(edit line, []))
        used = if c is '.' | ':' { 2 } else { 0 }  // for brackets, once it's cut from its number
      }

      line.push(c)
      used += unicode.char_width(c)
    }
  }

  lines.push(line)
  lines
}

// Returns the width of the first character, or of all of a »[1], which is never cut.
fn unbroken_width(rest: [Char]) -> Int {
  has_note = rest[0] == '»' and rest.get(1) == '['
  if has_note and rest.find(']') is some(end) { end + 1 } else { unicode.char_width(rest[0]) }
}
