// Hosts, in the one spelling that a browser would look up. Rules compare these and never the text
// of an address, where EVIL.com., evil%2Ecom and ｅｖｉｌ。com are all the same host.
import addr
import unicode
import ./punycode

// These limits are those of DNS, so a longer name can't lead anywhere.
const max_name_size = 253
const max_label_size = 63

const forbidden = ascii_set_where(c => c <= ' ' or c == 127 or "#%/:<>?@[\\]^|".has(c))

// `name` is in lowercase ASCII, with no final dot.
pub type Host { pub readonly name: Text, pub readonly is_ip_address: Bool = false }

pub Host is Equal

// Returns none if a browser would refuse `written` as a host.
pub fn Host.parse(written: Str) -> Host? {
  if written.strip_prefix("[") is some(rest) { return parse_ipv6(try rest.strip_suffix("]")) }

  mapped = map_letters(try written.percent_decode())
  name = mapped.trim_suffix(".")
  if name.char_count() > max_name_size or name.find_in(forbidden) is not none { return none }

  labels = name.split('.').map(label => ascii_label(label))
  if labels.any(label => label.is_empty() or label.size > max_label_size) { return none }
  if ends_in_number(labels) { return parse_ipv4(labels) }

  ascii = labels.join(".")
  if ascii.size > max_name_size { none } else { Host { name: ascii } }
}

// Returns the name in the letters that a person would be shown.
pub fn Host.unicode_name(self) -> Text {
  @name.split('.').map(label => unicode_label(label) else copy label).join(".")
}

fn unicode_label(label: Str) -> Text? {
  decoded = try punycode.decode(try label.strip_prefix("xn--"))
  if decoded.is_ascii() { none } else { decoded }
}

fn ascii_label(label: Str) -> Text {
  if label.is_ascii() { copy label } else { "xn--{punycode.encode(label)}" }
}

// Follows UTS 46. Letters are lowered one by one and not folded, because browsers keep ß and ς, so
// straße.com isn't strasse.com.
fn map_letters(name: Str) -> Text {
  kept = Text.from_chars(name.char_list().filter(c => not is_ignored(c)))
  lowered = unicode.lower_simple(unicode.nfkc(kept).replace("İ", "i\u{307}"))
  unicode.nfc(lowered).replace("。", ".")
}

// The invisible characters that every browser drops from a host. The joiners aren't among them.
fn is_ignored(c: Char) -> Bool {
  c is '\u{ad}' | '\u{34f}' | '\u{200b}' | '\u{2060}' | '\u{2064}' | '\u{fe00}'..='\u{fe0f}'
    | '\u{feff}'
}

fn parse_ipv6(written: Str) -> Host? {
  address = try addr.parse(written)
  if address is :v6(_, _) { Host { name: "[{address}]", is_ip_address: true } } else { none }
}

fn ends_in_number(labels: [Text]) -> Bool {
  last = labels.last() else return false
  if last.strip_prefix("0x") is some(hex) { return hex.bytes.all(b => b.to_digit(16) is not none) }
  last.bytes.all(b => b.is_digit())
}

// Reads all the forms that browsers do, in which the last number fills the bytes that are left, so
// that 3405803783 and 0xcb.0.28935 are both 203.0.113.7.
fn parse_ipv4(labels: [Text]) -> Host? {
  if labels.size > 4 { return none }

  var value = 0
  for at, label in labels {
    room = if at == labels.size - 1 { 256.pow(4 - at) } else { 256 }
    number = try parse_ipv4_number(label)
    if number >= room { return none }
    value = value * room + number
  }

  Host { name: "{addr.Addr.v4(u32(value))}", is_ip_address: true }
}

fn parse_ipv4_number(label: Str) -> Int? {
  if label == "0x" { return 0 }
  if label.strip_prefix("0x") is some(hex) { return Int.of(try hex.parse_digits(16)) }
  Int.of(try label.parse_digits(if label.starts_with("0") { 8 } else { 10 }))
}
