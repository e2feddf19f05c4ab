// Punycode (RFC 3492), which is how a name with foreign letters is spelled in ASCII, after "xn--".

const base = 36
const first_code = 128
const first_bias = 72
const digits = "abcdefghijklmnopqrstuvwxyz0123456789"

pub fn encode(label: Str) -> Text {
  codes = label.char_list().map(c => Int(c))
  var out = Text.from_chars(label.char_list().filter(c => Int(c) < first_code))
  ascii_count = out.size
  if ascii_count > 0 { out.push('-') }

  var code = first_code, bias = first_bias, delta = 0, done = ascii_count
  while codes.filter(other => other >= code).min() is some(next) {
    delta += (next - code) * (done + 1)
    for other in codes {
      if other < next { delta += 1 }
      if other == next {
        add_number(edit out, delta, bias)
        bias = adapt(delta, done + 1, is_first: done == ascii_count)
        delta = 0
        done += 1
      }
    }

    delta += 1
    code = next + 1
  }

  out
}

// Returns none if `encoded` isn't valid Punycode.
pub fn decode(encoded: Str) -> Text? {
  (ascii, numbers) = match encoded.cut_last('-') {
    (before, some(after)) => (before, after)
    (all, none) => ("", all)
  }

  var chars = ascii.char_list(), rest = numbers
  var code = first_code, bias = first_bias, position = 0
  while not rest.is_empty() {
    delta = try read_number(edit rest, bias)
    bias = adapt(delta, chars.size + 1, is_first: position == 0)
    position += delta
    code += position / (chars.size + 1)
    position %= chars.size + 1
    chars.insert(position, try Char.of(try u32.of(code)))
    position += 1
  }

  Text.from_chars(chars)
}

fn add_number(edit out: Text, number: Int, bias: Int) {
  var rest = number, place = base
  while rest >= threshold(place, bias) {
    least = threshold(place, bias)
    out.push_char(Char(digits[least + (rest - least) % (base - least)]))
    rest = (rest - least) / (base - least)
    place += base
  }

  out.push_char(Char(digits[rest]))
}

fn read_number(edit rest: Str, bias: Int) -> Int? {
  var number = 0, weight = 1, place = base
  loop {
    digit = try digits.bytes.find(try u8.of(Int(try rest.next_char())))
    number += digit * weight
    if u32.of(number) is none { return none }  // The RFC has a decoder refuse an overflow.
    if digit < threshold(place, bias) { return number }
    weight *= base - threshold(place, bias)
    place += base
  }
}

// A digit that's below this is the last one of its number.
fn threshold(place: Int, bias: Int) -> Int { (place - bias).clamp(1, 26) }

// Returns the bias for the next number, as in section 6.1 of the RFC.
fn adapt(delta: Int, count: Int, is_first: Bool) -> Int {
  var scaled = delta / (if is_first { 700 } else { 2 }), place = 0
  scaled += scaled / count
  while scaled > 455 {
    scaled /= base - 1
    place += base
  }

  place + base * scaled / (scaled + 38)
}

test "known names" {
  for (label, encoded) in [
    ("bücher", "bcher-kva"),
    ("аррӏе", "80ak6aa92e"),
    ("3年B組金八先生", "3B-ww4c5e180e575a65lsy2b"),
  ] {
    expect encode(label) == encoded
    expect decode(encoded) == label
  }
}

test "decoding undoes encoding" (label: Text) { expect decode(encode(label)) == label }

test "damaged Punycode is refused" {
  expect decode(each("a-9", "a-!", "é", "9".repeat(60), "99999a")) is none
}
