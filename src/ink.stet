// Terms for claims about what the report says. Laying text out and making it unclickable add and
// drop spaces, bars and square brackets, so these claims compare all the other characters.
import unicode

// The characters that `text` puts on the page, in order.
pub spec fn ink(text: [Char]) -> [Char] { text.flat_map(c => ink_of(c)) }

pub spec fn ink_of(c: Char) -> [Char] {
  if c != '\n' and (c.is_unsafe_to_print() or unicode.is_default_ignorable(c)) {
    ['<', 'U', '+'] + hex(Int(c), 4) + ['>']
  } else if c.is_space() or c is '|' | '[' | ']' {
    []
  } else {
    [c]
  }
}

pub spec fn hex(number: Int, min_digits: Int) -> [Char] {
  decreases max(number, 0) + max(min_digits, 0)
  claim every digit in result { digit is '0'..='9' | 'A'..='F' }

  if number <= 0 and min_digits <= 0 { return [] }
  digits = ['0', '1', '2', '3', '4', '5', '6', '7', '8', '9', 'A', 'B', 'C', 'D', 'E', 'F']
  hex(max(number, 0) / 16, min_digits - 1) + [digits[max(number, 0) % 16]]
}

pub proof fn ink_joins(a: [Char], b: [Char]) {
  about ink(a + b)
  claim ink(a + b) == ink(a) + ink(b)
}

// Text that has been spelled out isn't spelled out again.
pub proof fn ink_is_stable(c: Char) { claim ink(ink_of(c)) == ink_of(c) }

// Splitting text loses no ink if the separators have none.
pub proof fn splitting_keeps_ink(text: [Char], is_separator: fn(Char) -> Bool) {
  require every c in text {
    if is_separator(c) { ink_of(c).size == 0 }
  }

  decreases text.size
  claim text.split_where(is_separator).flat_map(part => ink(part)) == ink(text)

  if text.find_where(is_separator) is some(end) {
    splitting_keeps_ink(text[end + 1..], is_separator)
  }
}

// Whether `part` is somewhere in `whole`, in one piece.
pub spec fn has_run(whole: [Char], part: [Char]) -> Bool {
  any at in 0..whole.size - part.size + 1 { whole[at..at + part.size] == part }
}

pub proof fn each_piece_is_a_run<T: Exact>(items: [T], piece: fn(T) -> [Char], at: Int) {
  require 0 <= at < items.size
  claim has_run(items.flat_map(piece), piece(items[at]))

  spec before = items[..at].flat_map(piece)
  prove items.flat_map(piece) == before + piece(items[at]) + items[at + 1..].flat_map(piece)
  prove items.flat_map(piece)[before.size..before.size + piece(items[at]).size] == piece(items[at])
}
