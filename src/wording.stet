// Compares the words of two versions of a message, apart from what apps add to the plain one.
import unicode
import ./message { Message }

const address_openings: List<Str> = ["<http:", "<https:", "<mailto:", "<tel:"]
const picture_opening = "[image:"

// A message's text has no other kind of space or line break.
const address_ends = ascii_set("> \n")

pub fn is_same(a: Message, b: Message) -> Bool {
  letters_and_digits(without_additions(a.own_text()))
    == letters_and_digits(without_additions(b.own_text()))
}

// Takes out the addresses in angle brackets, and the stand-ins for pictures.
fn without_additions(text: Str) -> Text {
  // These two keep a great many openings that are never closed from being slow.
  last_bracket = text.find_last(']') else 0
  var unclosed_until = 0

  var kept = "", done = 0
  for at, byte in text.bytes {
    if at < done or byte is not ('<' | '[') { continue }

    rest = text[at..]
    if rest.starts_with(picture_opening) and at < last_bracket {
      kept.add(text[done..at])
      done = at + rest.find_or_end(']') + 1
    } else if at >= unclosed_until and address_openings.any(opening => rest.starts_with(opening)) {
      end = at + rest.cut_in(address_ends).0.size
      if text.get(end) == '>' {
        kept.add(text[done..at])
        done = end + 1
      } else {
        unclosed_until = end
      }
    }
  }

  kept + text[done..]
}

// An accent or a vowel sign is part of the letter before it.
fn letters_and_digits(text: Str) -> Text {
  var kept = "", is_letter = false
  for c in text.chars {
    is_letter = unicode.is_letter(c)
      or (is_letter and unicode.category(c) is :nonspacing_mark | :spacing_mark)
    if is_letter or unicode.is_digit(c) { kept.push_char(c) }
  }

  kept
}
