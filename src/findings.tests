fn is_covered(plain: Str, markup: Str) -> Bool {
  ours = Domains.parse("sikapay.com")
  are_all_in(
    sections.of_text(:bare_message, :plain, plain, ours),
    sections.of_text(:bare_message, :html, markup, ours),
    ours,
  )
}

test "a part with no warnings is covered by any other" {
  plain = each("", "Hi <https://sikapay.com/a> <mailto:help@sikapay.com>", "Call <tel:0551234567>")
  expect is_covered(plain, each("", "<a href=//evil.top>a</a><p hidden>b"))
}

test "a link is covered by one with the same address" {
  target = each(
    "https://evil.top",
    "https://EVIL.top/a_(b)?c=d==",
    "https://sikapay.com@sikapay-help.top/",
    "https://sikapay.com/go?to=https://evil.top",
    "http://[",
    "mailto:win@evil.top",
    "mailto:help@sikapay.com?cc=win@evil.top",
    "tel:*170*1*1#",
  )
  expect is_covered("Go <{target}>.", "<a href=' {target}'>Go</a>")
  expect not is_covered("Go <{target}>.", each("Go", "<a href=//sikapay.com>Go</a>"))
}

test "a link isn't covered by one whose address is only like its own" {
  for (plain, target) in [
    ("https://evil.top/", "https://other.top/"),
    ("https://a.evil.top/", "https://evil.top/"),
    ("https://bit.ly/a", "https://bit.ly/b"),
    ("https://evil.top/?a", "https://evil.top/?b"),
    ("https://sikapay.com@evil.top/", "https://evil.top/"),
    ("https://sikapay.com/go?to=https://evil.top", "https://sikapay.com/go"),
    ("mailto:win@gmail.com", "mailto:kofi@gmail.com"),
    ("tel:*170*1*1#", "tel:*170*1*2#"),
  ] {
    expect not is_covered("Go <{plain}>", "<a href='{target}'>Go</a>")
  }
}

test "an address in a label is covered only if its own host is warned of" {
  expect is_covered(
    "www.evil.top <https://www.evil.top/a>",
    "<a href=https://www.evil.top/a>www.evil.top</a>",
  )
  expect is_covered("a@evil.top <mailto:a@evil.top>", "<a href=mailto:a@evil.top>a@evil.top</a>")
  expect not is_covered("evil.top <https://a.net/>", "<a href=https://a.net/>evil.top</a>")
}

test "punctuation can make an address or a code in one version alone" {
  text = each("evil.top", "*170*1*1#", "[image: www.evil.top]")
  expect is_covered(text, text)
  expect not is_covered(text, text.replace(".", " ").replace("*", " "))
}

test "hidden text is covered only by the same hidden text" {
  plain = "Hello\u{e0068}\u{e0069}"
  expect is_covered(plain, each(copy plain, "Hello<p hidden>hi</p>!<p hidden>there"))
  expect not is_covered(plain, each("Hello", "Hello<p hidden>ho", "Hello<!--hi--><p hidden>ho"))
}

test "any other warning has to be in both" {
  text = each("P\u{200b}IN", "\u{202e}NIP", "SíkaPay", "\u{1}PIN")
  expect is_covered(text, text) and not is_covered(text, "PIN")
}
