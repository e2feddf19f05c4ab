import ./helpers { picked }

fn shown(text: Str) -> Text { inert(text.char_list()).text() }

test "addresses are broken up" {
  expect shown("https://evil.com/a.php") == "https[:]//evil[.]com/a[.]php"
  expect shown("www.evil.com.") == "www[.]evil[.]com."
  expect shown("mailto:ama@evil.com") == "mailto[:]ama[@]evil[.]com"
  expect shown("tel:0244000000") == "tel[:]0244000000"
  expect shown("evil。com evil.рф") == "evil[。]com evil[.]рф"
  expect shown("1@2") == "1[@]2"
}

test "a scheme is broken off, whatever its address begins with" {
  rest = each(",0244", ")0244", "'';go()", `"ama"`, "[1]", "]1")
  expect shown("tel:{rest}") == "tel[:]{rest}"
}

test "an IP address is broken up, whatever its numbers" (a: u8, b: u8, c: u8, d: u8) {
  expect shown("{a}.{b}.{c}.{d}:80/") == "{a}[.]{b}[.]{c}[.]{d}[:]80/"
}

test "an IP address with East Asian dots, or an IPv6 one with only digits, is broken up" {
  dot = each("。", "．", "｡")
  expect shown("203{dot}0{dot}113{dot}7") == "203[{dot}]0[{dot}]113[{dot}]7"
  expect shown("[2001:4860:4860:1:2:3:4:8888]") == "[2001:4860:4860[:]1[:]2[:]3[:]4[:]8888]"
}

test "sentences, amounts and times stay readable" {
  text =
    "Note: pay GH₵1,250.00 by 10:30, or 10:30:15. “Medaase.” Wait... Ɛyɛ (2.5%) :).\nTotal: 3.50."
  expect shown(text) == text
}

test "control characters are spelled out" {
  expect shown("\u{1b}[2J\r\u{9b}\u{202e}a\u{200b}")
    == "<U+001B>[2J<U+000D><U+009B><U+202E>a<U+200B>"
}

test "only brackets are added to printable text" (bytes: List<u8>) {
  text = Text.from_latin1(bytes.filter(b => ' ' <= b <= '~' and b != '[' and b != ']'))
  expect shown(text).replace("[", "").replace("]", "") == text
}

// The layout measures lines after one pass, and a second mustn't make them longer.
test "text that's already inert is left alone" (picks: List<u8>) {
  alphabet = "a1.:@。 [,\u{1b}".char_list()
  once = shown(Text.from_chars(picks.map(pick => picked(alphabet, pick))))
  expect shown(once) == once
}
