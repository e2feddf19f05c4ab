// Compares the words of a message's plain version with those of its HTML. Both sides skip the
// pieces that apps add to a plain version, which are addresses in angle brackets and stand-ins for
// pictures.
import unicode
import ./address
import ./message { Link, Message }

const address_openings: List<Str> = ["<http:", "<https:", "<mailto:", "<tel:"]
const picture_opening = "[image:"

// A message's text has no other kind of space or line break.
const address_ends = ascii_set("> \n")

// Whether the HTML has all the words of the plain version. The plain version's skipped pieces have
// to be in the HTML too, or their words would be lost, but the HTML may have pieces of its own.
pub fn is_repeated_in(plain: Message, html: Message) -> Bool {
  (plain_text, plain_skipped) = split_skipped(plain.own_text())
  (html_text, html_skipped) = split_skipped(html.own_text())
  if letters_and_digits(plain_text) != letters_and_digits(html_text) { return false }

  visible_links = Set.of(html.page.spans.map(span => span.link)).keys()
  printed = html_skipped
    + html.picture_descriptions()
    + visible_links.flat_map(id => spellings_of(html.links[id]))
  known = Set.of(printed.map(text => letters_and_digits(text)) + [""])
  plain_skipped.all(piece => known.has(letters_and_digits(piece)))
}

// Returns a link's address as it's printed, and as it's written unless that has more to say.
fn spellings_of(link: Link) -> List<Text> {
  :web(web) = link.destination else return [link.written]
  if address.steps_back(link.written) { [web.text()] } else { [web.text(), link.written] }
}

// Returns the text without its skipped pieces, and then what's inside each of those.
fn split_skipped(text: Str) -> (Text, List<Text>) {
  // These two keep a great many openings that are never closed from being slow.
  last_bracket = text.find_last(']') else 0
  var unclosed_until = 0

  var kept = "", skipped = List<Text>(), done = 0
  for at, byte in text.bytes {
    if at < done or byte is not ('<' | '[') { continue }

    rest = text[at..]
    if rest.starts_with(picture_opening) and at < last_bracket {
      kept.add(text[done..at])
      done = at + rest.find_or_end(']') + 1
      skipped.push(text[at + picture_opening.size..done - 1])
    } else if at >= unclosed_until and address_openings.any(opening => rest.starts_with(opening)) {
      end = at + rest.cut_in(address_ends).0.size
      if text.get(end) == '>' {
        kept.add(text[done..at])
        skipped.push(text[at + 1..end])
        done = end + 1
      } else {
        unclosed_until = end
      }
    }
  }

  (kept + text[done..], skipped)
}

// An accent or a vowel sign is part of the letter before it.
fn letters_and_digits(text: Str) -> Text {
  var kept = "", is_letter = false
  for c in text.chars {
    is_letter = unicode.is_letter(c)
      or is_enclosed(c)
      or (is_letter and unicode.category(c) is :nonspacing_mark | :spacing_mark)
    if is_letter or unicode.is_digit(c) { kept.push_char(c) }
  }

  kept
}

// Whether it's a letter or a number in a circle, a box or brackets. To Unicode, most are symbols.
fn is_enclosed(c: Char) -> Bool {
  c is '\u{2460}'..='\u{24ff}' | '\u{2776}'..='\u{2793}' | '\u{3200}'..='\u{32ff}'
    or c is '\u{1f100}'..='\u{1f2ff}' | '🔟'
}
