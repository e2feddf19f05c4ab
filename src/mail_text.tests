import codec
import smtp

fn sound(text: Str) -> Decoded { Decoded { text } }

fn damaged(text: Str) -> Decoded { Decoded { text, is_damaged: true } }

fn body(written: Str, transfer: mime.Encoding) -> Decoded {
  unpacked = unpack(written, transfer)
  Decoded { text: encoding.decode(unpacked.bytes), is_damaged: unpacked.is_damaged }
}

test "base64 and quoted-printable are undone" (bytes: List<u8>) {
  expect unpack(codec.base64_wrapped(bytes), :base64) == Unpacked { bytes, is_damaged: false }

  line = bytes.filter(byte => byte is not ('\r' | '\n'))
  expect unpack(smtp.quoted_printable(line), :quoted_printable)
    == Unpacked { bytes: line, is_damaged: false }
}

test "a broken body is read as far as it can be" {
  expect body("SG!k=", :base64) == damaged("Hi")
  expect body("SGVsb", :base64) == damaged("Hel")
  expect body("SGk=\nSGk=\n", :base64) == damaged("HiHi")
  expect body("a=Zb=3d", :quoted_printable) == damaged("a=Zb=")
  expect body("begin 644 a", each(:uuencode, :unknown)) == damaged("begin 644 a")
}

test "a declared character set is followed" {
  expect decode("₵é", each("utf-8", "UTF8", "")) == sound("₵é")
  expect decode(concat(["é", [0x80]]), each("Windows-1252", "US-ASCII", "ISO-8859-1"))
    == sound("Ã©€")
}

test "with any other, or bytes that don't fit it, they're read as a file's are" {
  expect decode(concat(["₵", [0xe9]]), "") == sound("₵é")
  expect decode(concat(["₵", [0xe9]]), each("utf-8", "koi8-r", "utf-7")) == damaged("₵é")
  expect decode([0xff, 0xfe, 'a', 0], "utf-16") == damaged("a")
}

test "encoded words" {
  expect decode_words("=?utf-8?Q?GH=E2=82=B5500?= is_on hold") == sound("GH₵500 is_on hold")
  expect decode_words("a=?ISO-8859-1*fr?q?_caf=E9_?=b =?utf-8?b?SGk?=") == sound("a café b Hi")
  expect decode_words("=?latin1?Q?=E9?= \t=?utf-8?Q?=C3=A9?=") == sound("éé")
  expect decode_words("=?utf-8?Q?=3D=3Futf-8=3FQ=3Fa=3F=3D?=") == sound("=?utf-8?Q?a?=")
  expect decode_words("Is 1+1=? Or 2=?é?") == sound("Is 1+1=? Or 2=?é?")
}

test "a word that's broken or unknown is damage" {
  expect decode_words("=?koi8-r?Q?evil=2Ecom?=") == damaged("evil.com")
  expect decode_words("=?utf-8?B?SG!k=?=") == damaged("Hi")

  word = each("=?utf-8?X?a?=", "=?utf-8?Q?a", "=?utf-8?Q?a?b?=")
  expect decode_words("{word} =?utf-8?Q?c?=") == damaged("{word} c")
}

test "text can be split into words at any byte" (text: Text, size: u8) {
  words =
    "a{text}".bytes.chunks(Int(size) % 9 + 1).map(piece => "=?utf-8?B?{codec.base64(piece)}?=")
  expect decode_words(words.join(" ")) == sound("a{text}")
}
