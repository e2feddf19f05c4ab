// Lemmas that count the marks in the report.
part of layout

proof fn ink_keeps_marks(text: [Char]) { claim marks_in(ink(text)) == marks_in(text) }

proof fn text_has_no_marks(text: Str) {
  about text_ink(text)
  claim marks_in(text_ink(text)) == 0

  ink_keeps_marks(text.chars.remaining().map(c => if is_mark(c) { '"' } else { c }))
}

proof fn quoted_text_has_no_marks(text: Str) {
  about quoted_ink(text)
  claim marks_in(quoted_ink(text)) == 0

  ink_keeps_marks(text.chars.remaining().map(c => as_quoted(c)))
}

proof fn fields_have_no_marks(fields: [Field]) {
  claim marks_in(fields.flat_map(field => field_ink(field))) == 0
}

proof fn pieces_have_their_marks(pieces: [Piece]) {
  claim marks_in(pieces.flat_map(piece => piece_ink(piece)))
    == 2 * pieces.count(piece => piece.is_marked)
}

proof fn blocks_have_their_marks(blocks: [Block]) {
  decreases blocks.size
  claim marks_in(blocks.flat_map(block => block_ink(block)))
    == 2 * blocks.sum(block => marked_pieces(block))

  last = blocks.last() else return
  blocks_have_their_marks(blocks[..blocks.size - 1])
  match last {
    :heading(pieces) | :quote(pieces) => pieces_have_their_marks(pieces)
    :entry(fields) => fields_have_no_marks(fields)
    :captioned_quote(_, _) | :header(_) => {}
  }
}
