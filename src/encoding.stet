// Turns a file's bytes into text. A charset that the markup declares isn't followed, since it's
// often wrong by the time that a message has been forwarded and saved.
import html

// Reads UTF-16 if it has a byte order mark, or else UTF-8 with any stray bytes as Windows-1252.
pub fn decode(bytes: [u8]) -> Text {
  match bytes.be16(0) {
    some(0xfeff) => Text.from_utf16(bytes[2..].chunks(2).filter_map(pair => pair.be16(0)))
    some(0xfffe) => Text.from_utf16(bytes[2..].chunks(2).filter_map(pair => pair.le16(0)))
    else => copy decode_mixed(bytes).trim_prefix("\u{feff}")
  }
}

fn decode_mixed(bytes: [u8]) -> Text {
  var text = "", at = 0
  while at < bytes.size {
    if bytes.decode_char(at) is some((c, size)) {
      text.push_char(c)
      at += size
    } else {
      text.add(html.unescape("&#{bytes[at]};"))  // HTML reads such a number as Windows-1252.
      at += 1
    }
  }

  text
}

// Whether this is a whole mail file whose HTML is still encoded, so that its links can't be seen.
pub fn is_packed_mail(text: Str) -> Bool {
  text.lines().any(line => {
    (name, some(value)) = line.cut(':') else return false
    name.equals_no_case_ascii("content-transfer-encoding")
      and value.trim().lower_ascii() is "base64" | "quoted-printable"
  })
}

test "each encoding" {
  expect decode("\u{feff}GH₵5".bytes) == "GH₵5"
  expect decode(concat([[0x93], "ɛ", [0xe9, 0x94]])) == "“ɛé”"
  expect decode([0xff, 0xfe, 'a', 0, 0xb5, 0x20]) == "a₵"
  expect decode([0xfe, 0xff, 0, 'a', 0x20, 0xb5]) == "a₵"
}
