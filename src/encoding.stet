// Turns a file's bytes into text. A charset that the markup declares isn't followed, since it's
// often wrong by the time that a message has been forwarded and saved.
import html

// The controls by which the MIME Sniffing Standard tells that a file isn't text.
const binary_bytes = ascii_set_where(c => c is 0..=8 | 0x0e..=0x1a | 0x1c..=0x1f)

const base64_lines = ascii_set_where(c => c.is_letter() or c.is_digit() or "+/=\r\n".has(c))
const min_base64_line = 60  // Mail apps write lines of 60 to 76 characters.

pub const utf8_mark = "\u{feff}"

// Where Windows-1252 differs from Unicode. HTML reads such numbers as Windows-1252.
const windows_extras: List<Char> =
  List.filled_by(32, at => html.unescape("&#{0x80 + at};").char_list()[0])

// Reads UTF-16 if it has a byte order mark, or else UTF-8 with any stray bytes as Windows-1252.
pub fn decode(bytes: [u8]) -> Text {
  match bytes.be16(0) {
    some(0xfeff) => Text.from_utf16(bytes[2..].chunks(2).filter_map(pair => pair.be16(0)))
    some(0xfffe) => Text.from_utf16(bytes[2..].chunks(2).filter_map(pair => pair.le16(0)))
    else => decode_utf8(bytes)
  }
}

// Returns the bytes with no mark, and in UTF-8 if they were in UTF-16.
pub fn without_byte_order_mark(bytes: [u8]) -> List<u8> {
  if bytes.be16(0) is some(0xfeff | 0xfffe) { return decode(bytes).into_bytes() }
  copy (bytes.strip_prefix(utf8_mark) else bytes)
}

pub fn decode_utf8(bytes: [u8]) -> Text {
  var text = "", at = if bytes.starts_with(utf8_mark) { utf8_mark.size } else { 0 }
  while at < bytes.size {
    (c, size) = bytes.decode_char(at) else (windows_1252(bytes[at]), 1)
    text.push_char(c)
    at += size
  }

  text
}

pub fn decode_windows_1252(bytes: [u8]) -> Text {
  var text = ""
  for byte in bytes { text.push_char(windows_1252(byte)) }
  text
}

fn windows_1252(byte: u8) -> Char {
  if byte is 0x80..=0x9f { windows_extras[byte - 0x80] } else { Char(byte) }
}

// Whether this is a whole mail file whose HTML is still encoded, so that its links can't be seen.
pub fn is_packed_mail(text: Str) -> Bool {
  text.lines().any(line => {
    (name, some(value)) = line.cut(':') else return false
    name.equals_no_case_ascii("content-transfer-encoding")
      and value.trim().lower_ascii() is "base64" | "quoted-printable"
  })
}

// Whether this is some other kind of file, such as a picture, a PDF or a mail's part in base64.
pub fn is_other_file(text: Str) -> Bool {
  is_base64 = text.trim().skip(0, base64_lines) == text.trim().size
    and text.trim().cut('\n').0.size >= min_base64_line
  is_base64 or text.starts_with("%PDF-") or text.find_in(binary_bytes) is not none
}

test "each encoding" {
  expect decode("\u{feff}GH₵5".bytes) == "GH₵5"
  expect decode(concat([[0x93], "ɛ", [0xe9, 0x94]])) == "“ɛé”"
  expect decode([0xff, 0xfe, 'a', 0, 0xb5, 0x20]) == "a₵"
  expect decode([0xfe, 0xff, 0, 'a', 0x20, 0xb5]) == "a₵"
}
