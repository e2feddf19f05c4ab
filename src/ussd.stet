// Finds the USSD codes that carry their own answers, as *170*1*1*0551234567*500# does. One of those
// can send money, while a plain *170# only opens a menu.

const star = ascii_set("*")
const keys = ascii_set("*0123456789")

// The codes are in order, with any repeats.
pub fn codes_in(text: Str) -> List<Text> {
  var codes = List<Text>(), rest = text
  while rest.find('*') is some(start) {
    end = rest.skip(start, keys)
    has_star_after_digit = rest[start..end].trim_start_chars(star).has('*')
    if has_star_after_digit and rest.get(end) == '#' { codes.push(rest[start..end + 1]) }
    rest = rest[end..]
  }

  codes
}
