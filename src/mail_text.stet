// Undoes the encodings that a mail declares for its parts and for the words in its headers.
import extra/mime
import ./encoding

// The text is all that could be read. If it's damaged, an app may have shown something else.
pub data Decoded { text: Text, is_damaged: Bool = false }

pub data Unpacked { bytes: List<u8>, is_damaged: Bool }

const padding = ascii_set("= \t\r\n")

// An unknown encoding leaves the bytes as they are, and counts as damage.
pub fn unpack(body: [u8], transfer: mime.Encoding) -> Unpacked {
  if transfer is :identity | :uuencode | :unknown {
    return Unpacked { bytes: copy body, is_damaged: transfer is not :identity }
  }

  var decoder = mime.Decoder.new(transfer), bytes = List<u8>()
  decoder.push(body, edit bytes)
  decoder.end_lossy(edit bytes)

  // Some apps stop at base64's padding, some start afresh, and some read through it.
  goes_on = transfer is :base64 and body.skip(body.find_or_end('='), padding) < body.size
  Unpacked { bytes, is_damaged: decoder.had_errors or goes_on }
}

// `charset` is empty if none was declared.
pub fn decode(bytes: [u8], charset: Str) -> Decoded {
  match charset.trim().lower_ascii() {
    "utf-8" | "utf8" => Decoded {
      text: encoding.decode_utf8(bytes),
      is_damaged: bytes.utf8() is none,
    }
    "windows-1252" | "cp1252" | "us-ascii" | "ascii" | "iso-8859-1" | "iso8859-1" | "iso_8859-1"
      | "latin1" => Decoded { text: encoding.decode_windows_1252(bytes) }
    else => Decoded { text: encoding.decode(bytes), is_damaged: not charset.is_blank() }
  }
}

// An encoded word, such as =?utf-8?Q?caf=C3=A9?=. It has no payload if it isn't closed.
data Word { charset: Str, method: u8, payload: Str?, size: Int }

fn word_at(text: Str) -> Word? {
  (charset, some(rest)) = (try text.strip_prefix("=?")).cut('?') else return none
  method = try rest.get(0)
  if charset.has(' ') or not method.is_letter() or rest.get(1) != '?' { return none }

  (payload, end) = rest[2..].cut('?')
  Word {
    charset: charset.cut('*').0,  // A language can follow the star.
    method: method.lower_ascii(),
    payload: if end?.get(0) == '=' { some(payload) } else { none },
    size: "=??Q??=".size + charset.size + payload.size,
  }
}

// Returns the size of the encoded word that the text begins with, if it begins with a whole one.
pub fn word_size(text: Str) -> Int? {
  word = try word_at(text)
  if word.payload is none { none } else { word.size }
}

fn Word.unpacked(self) -> Unpacked? {
  payload = try @payload
  match @method {
    'b' => unpack(payload, :base64)
    'q' => unpack(payload.replace("_", "=20"), :quoted_printable)
    else => none
  }
}

// Decodes the words wherever they are, as apps do. One that can't be decoded is left as it is.
pub fn decode_words(value: Str) -> Decoded {
  var decoded = Decoded { text: "" }, done = 0, at = 0

  // Words with only spaces between them are joined, and a character can be split between two.
  var run = List<u8>(), charset: Str = ""
  while value[at..].find_bytes("=?") is some(offset) {
    start = at + offset
    at = start + 1
    word = word_at(value[start..]) else continue
    unpacked = word.unpacked() else {
      decoded.is_damaged = true
      continue
    }

    gap = value[done..start]
    is_joined = done > 0 and gap.is_blank()
    if not (is_joined and word.charset.equals_no_case_ascii(charset)) {
      decoded.add(decode(replace(edit run, []), charset))
    }

    if not is_joined { decoded.text.add(gap) }
    if unpacked.is_damaged { decoded.is_damaged = true }
    run.extend(unpacked.bytes)
    charset = word.charset
    done = start + word.size
    at = done
  }

  decoded.add(decode(run, charset))
  decoded.text.add(value[done..])
  decoded
}

fn Decoded.add(edit self, more: Decoded) {
  @text.add(more.text)
  if more.is_damaged { @is_damaged = true }
}

// Whether a header with parameters has a word that's damaged, or a value in another character set,
// as name*=koi8-r''a is.
pub fn has_unknown_text(header: Str) -> Bool {
  decode_words(header).is_damaged or header.split(';').any(parameter => {
    (key, some(value)) = parameter.cut('=') else return false
    is_first_section = key.trim().cut('*').1 is some("" | "0*")
    is_first_section and decode([], value.cut('\'').0.trim_prefix("\"")).is_damaged
  })
}
