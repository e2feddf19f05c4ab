// Characters that draw nothing, and what they do to the text around them.
import unicode

pub const backwards = '\u{202e}'     // What follows is drawn from right to left,
const end_of_direction = '\u{202c}'  // up to this.

// Unicode's tag characters are an invisible copy of ASCII, at this offset.
const tag_offset = 0xe0000

pub data Drawn {
  text: Text = "",
  smuggled: Text = "",  // what was written in tag characters
  has_broken_word: Bool = false,
  has_reversal: Bool = false,
}

// Returns the text as a reader sees it.
pub fn drawn(text: Str) -> Drawn {
  if text.is_ascii() { return Drawn { text } }

  var result = Drawn {}, reversed: List<Char>? = none
  var previous = ' ', follows_invisible = false
  for c in text.chars {
    if c == backwards {
      reversed = reversed else []
      result.has_reversal = true
    } else if c == end_of_direction {
      result.text.add(Text.from_chars((reversed.take() else []).reversed()))
    } else if c is '\u{e0020}'..='\u{e007e}' {
      result.smuggled.push_char(Char(u8(Int(c) - tag_offset)))
    } else if unicode.is_default_ignorable(c) {
      follows_invisible = true
    } else {
      if follows_invisible and is_in_word(previous) and is_in_word(c) {
        result.has_broken_word = true
      }

      if edit reversed is some(chars) { chars.push(c) } else { result.text.push_char(c) }
      previous = c
      follows_invisible = false
    }
  }

  result.text.add(Text.from_chars((reversed else []).reversed()))
  result
}

// Emoji and scripts such as Arabic need invisible joiners, but ASCII never does.
fn is_in_word(c: Char) -> Bool { c is '!'..='~' }

test "invisible characters are dropped, and noticed inside a word" {
  expect drawn("P\u{200b}\u{ad}IN") == Drawn { text: "PIN", has_broken_word: true }
  expect drawn("Hi\u{200c} \u{34f} ❤\u{fe0f}!") == Drawn { text: "Hi  ❤!" }
}

test "text that's drawn backwards is turned around" {
  expect drawn("a \u{202e}moc.b\u{202c} c \u{202e}ed")
    == Drawn { text: "a b.com c de", has_reversal: true }
}

test "tag characters are read" {
  expect drawn("a\u{e0068}\u{e0069}") == Drawn { text: "a", smuggled: "hi" }
}
