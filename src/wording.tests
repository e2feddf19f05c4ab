import ./domains { Domains }

fn matches(plain: Str, markup: Str) -> Bool {
  ours = Domains.parse("sikapay.com")
  is_same(message.read_as(:plain, plain, ours), message.read_as(:html, markup, ours))
}

test "only letters and digits are compared" {
  expect matches("*Dear* Ama,\n\n - GH₵ 5.00 ❤\u{fe0f}", "<b>Dear</b> A<i>ma</i><li>GH&cent;500")
  expect matches(each("", "-- \n", "\u{301}"), each("", "<div><br></div>", "<img alt=Logo>!"))
}

test "any letter or digit that differs counts, and so does their order" {
  for (plain, markup) in [
    ("GHS 50", "GHS 60"),
    ("Hello", "hello"),
    ("a b", "b a"),
    ("Hello", "Hello you"),
    ("Hello you", "Hello"),
    ("Yɛda", "Yɔda"),
    ("你好", "您好"),
    ("٥", "٦"),
    ("कि", "का"),
    ("ɛ\u{303}", "ɛ"),
  ] {
    expect matches(plain, plain) and not matches(plain, markup)
  }
}

test "only the HTML's visible text is compared" {
  unseen = each("<p hidden>PIN", "<title>PIN</title>", "<!--PIN-->", "<!--[if mso]>PIN<![endif]-->")
  expect matches("Hi", "Hi{unseen}") and not matches("Hi PIN", "Hi{unseen}")
}

fn escaped(text: Str) -> Text { "<pre>{text.replace("<", "&lt;")}" }

test "addresses in angle brackets and stand-ins are skipped on both sides" {
  added = each(
    "<http://a.com>",
    "<https://a.com/[image:é>",
    "<mailto:a@b.com>",
    "<tel:>",
    "[image: a\n[b <tel:1]",
    "[image:]",
  )
  expect matches("a{added}b] c>", "abc") and matches("abc", escaped("a{added}b] c>"))
}

test "nothing else in brackets is" {
  text = each(
    "<https://a.com b>",
    "<https://a.com\nb>",
    "<https://a.com\tb>",
    "<https://a.com\u{a0}b>",
    "<https://a.com",
    "< https://a.com>",
    "<HTTPS://a.com>",
    "<ftp://a.com>",
    "<a@b.com>",
    "https://a.com",
    "] [image: a",
    "[image]",
    "[cid:a]",
    "(image: a)",
  )
  expect not matches(text, "") and not matches("", escaped(text))
  expect matches(text, text.replace("<", "").replace("[", ""))
}

test "a picture is skipped, whatever its description" {
  expect matches(each("a b", "a [image: Logo] b"), "a <img alt='{each("", "x) y", "x] y")}'> b")
  expect not matches("a Logo b", "a <img alt=Logo> b")
}

// The rule as it's worded, with no care for speed.
fn slowly_without_additions(text: Str) -> Text {
  if text.is_empty() { return "" }
  if text.starts_with("[image:") and text.cut(']') is (_, some(after)) {
    return slowly_without_additions(after)
  }

  if text.cut('>') is (inside, some(after))
      and inside.cut(':') is ("<http" | "<https" | "<mailto" | "<tel", some(_))
      and not (inside.has(' ') or inside.has('\n')) {
    return slowly_without_additions(after)
  }

  first = text.first_chars(1)
  first + slowly_without_additions(text[first.size..])
}

const scraps: List<Str> = [
  "<http:", "<https:", "<mailto:", "<tel:", "<", ">", "[image:", "[", "]", " ", "\n", "é", "1",
]

test "what's skipped agrees with a slow model" (picks: List<u8>) {
  text = picks.map(pick => scraps[Int(pick) % scraps.size]).join("")
  expect without_additions(text) == slowly_without_additions(text)
}
