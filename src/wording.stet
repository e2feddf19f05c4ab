// Compares the words of two versions of a message, apart from what apps add to the plain one.
import unicode
import ./address
import ./message { Link, Message }

const address_openings: List<Str> = ["<http:", "<https:", "<mailto:", "<tel:"]
const picture_opening = "[image:"

// A message's text has no other kind of space or line break.
const address_ends = ascii_set("> \n")

// What's skipped in the plain version has to be in the HTML too, or its words would be lost.
pub fn is_same(plain: Message, html: Message) -> Bool {
  (plain_text, plain_additions) = split_additions(plain.own_text())
  (html_text, html_additions) = split_additions(html.own_text())
  if letters_and_digits(plain_text) != letters_and_digits(html_text) { return false }

  visible_links = Set.of(html.page.spans.map(span => span.link)).keys()
  printed = html_additions
    + html.picture_descriptions()
    + visible_links.flat_map(id => spellings_of(html.links[id]))
  known = Set.of(printed.map(text => letters_and_digits(text)) + [""])
  plain_additions.all(addition => known.has(letters_and_digits(addition)))
}

// Returns a link's address as it's printed, and as it's written unless that has more to say.
fn spellings_of(link: Link) -> List<Text> {
  :web(web) = link.destination else return [link.written]
  if address.steps_back(link.written) { [web.text()] } else { [web.text(), link.written] }
}

// Returns the text without its addresses in angle brackets and its stand-ins for pictures, and then
// what's inside each of those.
fn split_additions(text: Str) -> (Text, List<Text>) {
  // These two keep a great many openings that are never closed from being slow.
  last_bracket = text.find_last(']') else 0
  var unclosed_until = 0

  var kept = "", additions = List<Text>(), done = 0
  for at, byte in text.bytes {
    if at < done or byte is not ('<' | '[') { continue }

    rest = text[at..]
    if rest.starts_with(picture_opening) and at < last_bracket {
      kept.add(text[done..at])
      done = at + rest.find_or_end(']') + 1
      additions.push(text[at + picture_opening.size..done - 1])
    } else if at >= unclosed_until and address_openings.any(opening => rest.starts_with(opening)) {
      end = at + rest.cut_in(address_ends).0.size
      if text.get(end) == '>' {
        kept.add(text[done..at])
        additions.push(text[at + 1..end])
        done = end + 1
      } else {
        unclosed_until = end
      }
    }
  }

  (kept + text[done..], additions)
}

// An accent or a vowel sign is part of the letter before it.
fn letters_and_digits(text: Str) -> Text {
  var kept = "", is_letter = false
  for c in text.chars {
    is_letter = unicode.is_letter(c)
      or is_enclosed(c)
      or (is_letter and unicode.category(c) is :nonspacing_mark | :spacing_mark)
    if is_letter or unicode.is_digit(c) { kept.push_char(c) }
  }

  kept
}

// Whether it's a letter or a number in a circle, a box or brackets. To Unicode, most are symbols.
fn is_enclosed(c: Char) -> Bool {
  c is '\u{2460}'..='\u{24ff}' | '\u{2776}'..='\u{2793}' | '\u{3200}'..='\u{32ff}'
    or c is '\u{1f100}'..='\u{1f2ff}' | '🔟'
}
