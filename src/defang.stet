// Makes text safe to show. Terminals, chat apps and ticket systems turn an address into a link, so
// the dots, colons and at signs that hold one together are put in brackets, as in evil[.]com.
import unicode

// Text with no address that could be clicked, and nothing that could control a terminal.
pub type Inert { pub readonly chars: List<Char> }
  claim is_inert(@chars)

spec fn is_inert(chars: [Char]) -> Bool {
  every at in 0..chars.size { is_quiet(chars[at]) and not joins_address(chars, at) }
}

spec fn is_quiet(c: Char) -> Bool { c == '\n' or not c.is_unsafe_to_print() }

// Whether this is a dot, a colon or an at sign that an address could go on after.
spec fn joins_address(chars: [Char], at: Int) -> Bool {
  if at < 0 or at + 1 >= chars.size { return false }
  next = chars[at + 1]
  goes_on = next is not (' ' | '\n' | '[' | ']' | ')' | '"' | '\'' | '”' | '’' | '»' | '.' | ',')
  is_in_number = chars[at] != '@' and at > 0 and chars[at - 1] is '0'..='9' and next is '0'..='9'
  chars[at] is '.' | ':' | '@' | '。' | '．' | '｡' and goes_on and not is_in_number
}

pub fn Inert.text(self) -> Text { Text.from_chars(@chars) }

pub fn inert(text: Str) -> Inert {
  Inert { chars: bracket_separators(spell_out_controls(text)) }
}

fn spell_out_controls(text: Str) -> List<Char> {
  claim every c in result { is_quiet(c) }

  var chars = List<Char>()
  for c in text.chars {
    if c != '\n' and (c.is_unsafe_to_print() or unicode.is_default_ignorable(c)) {
      chars.extend(['<', 'U', '+'])
      chars.append(hex_digits(c))
      chars.push('>')
    } else {
      chars.push(c)
    }
  }

  chars
}

fn hex_digits(c: Char) -> List<Char> {
  claim every digit in result { is_quiet(digit) }

  var digits = List<Char>(), rest = u32(Int(c))
  while rest > 0 or digits.size < 4 {
    value = u8(rest % 16)
    digits.insert(0, Char(if value < 10 { '0' + value } else { 'A' + value - 10 }))
    rest /= 16
  }

  digits
}

fn bracket_separators(chars: [Char]) -> List<Char> {
  proved require every c in chars { is_quiet(c) }
  claim is_inert(result)

  var out = List<Char>()
  for at, c in chars {
    // All that has been written is inert, and a digit is never bracketed.
    invariant is_inert(out)
    invariant if at > 0 and chars[at - 1] is '0'..='9' { out.last() is some('0'..='9') }

    // What has been written stays inert if the next character is added as it is.
    invariant if at < chars.size { not joins_address(out + [chars[at]], out.size - 1) }

    if needs_brackets(chars, at) { out.extend(['[', c, ']']) } else { out.push(c) }
  }

  out
}

fn needs_brackets(chars: [Char], at: Size) -> Bool {
  require at < chars.size

  // Browsers read the three East Asian full stops as dots.
  if chars[at] is not ('.' | ':' | '@' | '。' | '．' | '｡') { return false }
  next = chars.get(at + 1) else return false
  if next is ' ' | '\n' | '[' | ']' | ')' | '"' | '\'' | '”' | '’' | '»' | '.' | ',' {
    return false
  }

  chars[at] == '@' or not is_in_plain_number(chars, at)
}

// Whether the separator is the only one in a number, as in 250.00 or 10:30 but not in 10.0.0.1.
fn is_in_plain_number(chars: [Char], at: Size) -> Bool {
  require at < chars.size
  claim if result {
    0 < at < chars.size - 1 and chars[at - 1].is_digit() and chars[at + 1].is_digit()
  }

  var start = at, end = at + 1
  while start > 0 and chars[start - 1].is_digit() { start -= 1 }
  while end < chars.size and chars[end].is_digit() { end += 1 }

  follows_dot = start > 0 and chars[start - 1] == '.'
  has_another_part = end + 1 < chars.size and chars[end] == '.' and not chars[end + 1].is_space()
  start < at and end > at + 1 and not follows_dot and not has_another_part
}
