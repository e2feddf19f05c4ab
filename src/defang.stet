// Makes text safe to show. Terminals, chat apps and ticket systems turn an address into a link, so
// the dots, colons and at signs that hold one together are put in brackets, as in evil[.]com.
import unicode
import ./ink { hex, ink, ink_is_stable }

// Text with no address that could be clicked, and nothing that could control a terminal.
pub type Inert { pub readonly chars: List<Char> }
  claim is_inert(@chars)

spec fn is_inert(chars: [Char]) -> Bool {
  every at in 0..chars.size { is_quiet(chars[at]) and not joins_address(chars, at) }
}

spec fn is_quiet(c: Char) -> Bool { c == '\n' or not c.is_unsafe_to_print() }

// Whether this is a dot, a colon or an at sign that an address could go on after.
spec fn joins_address(chars: [Char], at: Int) -> Bool {
  if at < 0 or at + 1 >= chars.size { return false }
  next = chars[at + 1]
  if next is ' ' | '\n' | '»' { return false }
  if chars[at] == ':' and at > 0 and chars[at - 1] is 'a'..='z' | 'A'..='Z' { return true }

  goes_on = next is not ('[' | ']' | ')' | '"' | '\'' | '”' | '’' | '.' | ',')
  is_between_digits = at > 0 and chars[at - 1] is '0'..='9' and next is '0'..='9'
  is_in_number = chars[at] is '.' | ':' and is_between_digits and not is_full_number(chars[..at])
  chars[at] is '.' | ':' | '@' | '。' | '．' | '｡' and goes_on and not is_in_number
}

// Whether the number at the end already has a dot or two colons, as 250.00 and 10:30:15 do. With
// one more it could be an IP address.
spec fn is_full_number(chars: [Char]) -> Bool {
  last = chars.last() else return false
  front = chars[..chars.size - 1]
  if last is '0'..='9' {
    is_full_number(front)
  } else {
    last == '.' or (last == ':' and has_separator(front))
  }
}

// Whether the digits at the end follow a dot or a colon.
spec fn has_separator(chars: [Char]) -> Bool {
  last = chars.last() else return false
  if last is '0'..='9' { has_separator(chars[..chars.size - 1]) } else { last is '.' | ':' }
}

// No IP address such as 203.0.113.7 is left whole, since no number has a second dot of any kind.
pub proof fn no_number_has_two_dots(text: Inert, first: Size, second: Size) {
  require first < second < text.chars.size - 1
  require text.chars[first] == '.'
  require every at in first + 1..second { text.chars[at] is '0'..='9' }
  require text.chars[second + 1] is '0'..='9'

  claim text.chars[second] is not ('.' | '。' | '．' | '｡')
}

pub fn Inert.text(self) -> Text { Text.from_chars(@chars) }

pub fn inert(take text: List<Char>) -> Inert {
  claim ink(result.chars) == ink(text)

  Inert { chars: bracket_separators(spell_out_controls(text)) }
}

fn spell_out_controls(take text: List<Char>) -> List<Char> {
  claim every c in result { is_quiet(c) }
  claim ink(result) == ink(text)

  if not text.any(c => is_control(c)) { return text }  // This saves copying a whole report.

  var chars = List<Char>()
  for at, c in text {
    invariant ink(chars) == ink(text[..at])

    proof ink_is_stable(c)
    if is_control(c) {
      chars.extend(['<', 'U', '+'])
      chars.append(hex_digits(c))
      chars.push('>')
    } else {
      chars.push(c)
    }
  }

  chars
}

fn is_control(c: Char) -> Bool {
  c != '\n' and (c.is_unsafe_to_print() or unicode.is_default_ignorable(c))
}

fn hex_digits(c: Char) -> List<Char> {
  claim result == hex(Int(c), 4)

  var digits = List<Char>(), rest = u32(Int(c))
  while rest > 0 or digits.size < 4 {
    invariant hex(rest, 4 - digits.size) + digits == hex(Int(c), 4)

    value = u8(rest % 16)
    digits.insert(0, Char(if value < 10 { '0' + value } else { 'A' + value - 10 }))
    rest /= 16
  }

  digits
}

fn bracket_separators(chars: [Char]) -> List<Char> {
  proved require every c in chars { is_quiet(c) }
  claim is_inert(result)
  claim ink(result) == ink(chars)

  var out = List<Char>()
  for at, c in chars {
    // All that has been written is inert, and a digit is never bracketed.
    invariant is_inert(out)
    invariant ink(out) == ink(chars[..at])
    invariant if at > 0 and chars[at - 1] is '0'..='9' { out.last() is some('0'..='9') }
    invariant if out.last() is some('a'..='z' | 'A'..='Z') {
      at > 0 and out.last() == chars[at - 1]
    }

    // Brackets only make a number shorter.
    invariant if has_separator(out) { has_separator(chars[..at]) }
    invariant if is_full_number(out) { is_full_number(chars[..at]) }

    // What has been written stays inert if the next character is added as it is.
    invariant if at < chars.size { not joins_address(out + [chars[at]], out.size - 1) }

    if needs_brackets(chars, at) { out.extend(['[', c, ']']) } else { out.push(c) }
  }

  out
}

fn needs_brackets(chars: [Char], at: Size) -> Bool {
  require at < chars.size

  // Browsers read the three East Asian full stops as dots.
  if chars[at] is not ('.' | ':' | '@' | '。' | '．' | '｡') { return false }
  next = chars.get(at + 1) else return false
  if next is ' ' | '\n' | '»' { return false }

  // After a scheme, even punctuation can begin an address, as in tel:,0244000000.
  if chars[at] == ':' and at > 0 and chars[at - 1] is 'a'..='z' | 'A'..='Z' { return true }
  if next is '[' | ']' | ')' | '"' | '\'' | '”' | '’' | '.' | ',' { return false }

  chars[at] is not ('.' | ':') or not is_in_plain_number(chars, at)
}

// Whether the separator is in an amount or a time, as in 250.00 or 10:30:15 but not in 10.0.0.1.
fn is_in_plain_number(chars: [Char], at: Size) -> Bool {
  require at < chars.size
  claim if result {
    0 < at < chars.size - 1 and chars[at - 1].is_digit() and chars[at + 1].is_digit()
  }

  claim if result { not is_full_number(chars[..at]) }

  var end = at + 1
  while end < chars.size and chars[end].is_digit() { end += 1 }

  front = without_last_digits(chars[..at])
  follows_two_separators =
    front.last() == ':' and without_last_digits(front[..front.size - 1]).last() is some('.' | ':')
  has_another_part = end + 1 < chars.size and chars[end] == '.' and not chars[end + 1].is_space()
  front.size < at
    and end > at + 1
    and front.last() != '.'
    and not follows_two_separators
    and not has_another_part
}

fn without_last_digits(chars: [Char]) -> [Char] {
  claim result.is_prefix_of(chars) and result.last() is not some('0'..='9')
  claim result.size == chars.size or chars.last() is some('0'..='9')
  claim is_full_number(result) == is_full_number(chars)
  claim has_separator(result) == has_separator(chars)

  var end = chars.size
  while end > 0 and chars[end - 1].is_digit() { end -= 1 }

  chars[..end]
}
