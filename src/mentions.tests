import ./helpers { picked }

fn mentions_in(text: Str) -> List<Mention> { find(text, Domains.parse("sikapay.com")) }

// Lists each mention as its text, and then its hosts.
fn found_in(text: Str) -> List<Text> {
  mentions_in(text).map(mention => {
    "{text[mention.start..mention.end]} {mention.destination.hosts().map(host => copy host.name).join("+")}"
  })
}

test "addresses are found without the punctuation around them" {
  expect found_in("Go (https://a.com/x?y=1), or “B.COM”.")
    == ["https://a.com/x?y=1 a.com", "B.COM b.com"]
  expect found_in("Visit:www.a.zone/x, 10.0.0.1 or...b.ru!")
    == ["www.a.zone/x www.a.zone", "10.0.0.1 10.0.0.1", "b.ru b.ru"]
  expect found_in("Write to <ama@a.com>.") == ["ama@a.com a.com"]
  expect found_in("and/a.c\u{43e}m a。com") == ["a.c\u{43e}m a.xn--cm-fmc", "a。com a.com"]
}

test "a real domain in another's address isn't taken for the host" {
  expect found_in("https://a.com,x@evil.com/") == ["https://a.com,x@evil.com/ evil.com"]
  expect found_in("a.com:x@evil.com") == ["a.com:x@evil.com evil.com"]
  expect found_in("evil.com/?https://a.com") == ["evil.com/?https://a.com evil.com"]
  expect found_in("evil.com|https://a.com") == ["evil.com evil.com", "https://a.com a.com"]
}

test "a mail link that's written out includes its other recipients" {
  expect found_in("(Mailto:a@a.com?cc=b%40b%2Ecom).")
    == ["Mailto:a@a.com?cc=b%40b%2Ecom a.com+b.com"]
}

test "ordinary writing has none" {
  expect found_in(
    "Mr.Mensah, e.g. P.O.Box 5: GHS1.50 at 9 a.m. Call 024.400.00.00, see bill.pdf @ama. Ok.We"
  ) == []
}

test "with no path or lookalike, an ending that isn't common needs www or com in the name" {
  expect found_in("a.zone www.a.zone a.com.zone")
    == ["www.a.zone www.a.zone", "a.com.zone a.com.zone"]
}

table Piece | text: Str {
  name      | "a"
  ending    | ".com"
  dot       | "."
  scheme    | "http://"
  mail      | "mailto:"
  query     | "?"
  colon     | ":"
  slash     | "/"
  at        | "@"
  comma     | ","
  space     | " "
  wide      | "。"
  accent    | "é"
}

test "mentions are in order, and none is empty" (pieces: List<Piece>) {
  var done = 0
  for mention in mentions_in(pieces.map(piece => piece.text).join("")) {
    expect done <= mention.start < mention.end
    done = mention.end
  }
}

test "an address is found in capitals, or with other words against it" {
  expect found_in("VISIT BIT.LY/WIN") == ["BIT.LY/WIN bit.ly"]
  expect found_in("Write to pin@evil.com,thanks") == ["pin@evil.com evil.com"]
  expect found_in("www.evil.com|help@a.com") == ["www.evil.com www.evil.com", "help@a.com a.com"]
}

table Address | text: Str          | host: Str? {
  bare        | "a.com"            | "a.com"
  country     | "b.ru"             | "b.ru"
  web         | "www.c.zone"       | "www.c.zone"
  mailbox     | "ama.k+1@d.com.gh" | "d.com.gh"
  odd_mailbox | "a.com@e.zone"     | "e.zone"
  handle      | "@ama"             | none
  word        | "thanks"           | none
}

const separators: List<Str> = [" ", ",", ";", "|", "(", ")", "[", "...", "!", "—", "*", "👉", "'s "]

test "each address is found, whatever its case and its neighbors" (
  parts: List<(Address, Bool, u8)>,
) {
  var text = "", expected = List<Text>()
  for (part, is_shouted, pick) in parts {
    written = if is_shouted { part.text.upper_ascii() } else { copy part.text }
    text.add(written + picked(separators, pick))
    if part.host is some(host) { expected.push("{written} {host}") }
  }

  expect found_in(text) == expected
}

test "two letters that could begin a sentence need a path" {
  expect found_in("Bit.Ly 你好。再见 Bit.Ly/win") == ["Bit.Ly/win bit.ly"]
}

test "a mailbox is at the host after its last at sign" {
  expect mentions_in("a@a.com@evil.com").map(mention => mention.destination) == [:malformed]
}

test "a name with a path takes in the rest of its word, whatever its ending" {
  expect found_in("a.zone/b.com sikapay.zone,c.Zone/")
    == ["a.zone/b.com a.zone", "sikapay.zone sikapay.zone", "c.Zone/ c.zone"]
}
