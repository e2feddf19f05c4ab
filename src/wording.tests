import ./domains { Domains }
import ./helpers { join_picked }
import ./reading

fn matches(plain: Str, markup: Str) -> Bool {
  ours = Domains.parse("sikapay.com")
  is_repeated_in(reading.read_as(:plain, plain, ours), reading.read_as(:html, markup, ours))
}

test "only letters and digits are compared" {
  expect matches("*Dear* Ama,\n\n - GH₵ 5.00 ❤\u{fe0f}", "<b>Dear</b> A<i>ma</i><li>GH&cent;500")
  expect matches(each("", "-- \n", "\u{301}"), each("", "<div><br></div>", "<img alt=Logo>!"))
}

test "any letter or digit that differs counts, and so does their order" {
  for (plain, markup) in [
    ("GHS 50", "GHS 60"),
    ("Hello", "hello"),
    ("a b", "b a"),
    ("Hello", "Hello you"),
    ("Hello you", "Hello"),
    ("Yɛda", "Yɔda"),
    ("你好", "您好"),
    ("٥", "٦"),
    ("कि", "का"),
    ("ɛ\u{303}", "ɛ"),
  ] {
    expect matches(plain, plain) and not matches(plain, markup)
  }
}

test "only the HTML's visible text is compared" {
  unseen = each("<p hidden>PIN", "<title>PIN</title>", "<!--PIN-->", "<!--[if mso]>PIN<![endif]-->")
  expect matches("Hi", "Hi{unseen}") and not matches("Hi PIN", "Hi{unseen}")
}

fn escaped(text: Str) -> Text { "<pre>{text.replace("<", "&lt;")}" }

test "addresses in angle brackets and stand-ins are skipped on both sides" {
  added = each(
    "<http://a.com>",
    "<https://a.com/[image:é>",
    "<mailto:a@b.com>",
    "<tel:>",
    "[image: a\n[b <tel:1]",
    "[image:]",
  )
  expect matches("a{added}b] c>", escaped("abc{added}"))
    and matches("abc", escaped("a{added}b] c>"))
}

test "nothing else in brackets is skipped" {
  text = each(
    "<https://a.com b>",
    "<https://a.com\nb>",
    "<https://a.com\tb>",
    "<https://a.com\u{a0}b>",
    "<https://a.com",
    "< https://a.com>",
    "<HTTPS://a.com>",
    "<ftp://a.com>",
    "<a@b.com>",
    "https://a.com",
    "] [image: a",
    "[image]",
    "[cid:a]",
    "(image: a)",
  )
  expect not matches(text, "") and not matches("", escaped(text))
  expect matches(text, text.replace("<", "").replace("[", ""))
}

test "a picture is skipped, whatever its description" {
  description = each("", "x) y", "x] y")
  plain = each("a b", "a [image: {description.replace("]", "")}] b")
  expect matches(plain, "a <img alt='{description}'> b")
  expect not matches("a Logo b", "a <img alt=Logo> b")
}

test "a skipped piece has to have just the letters and digits of something that the HTML shows" {
  for (piece, markup) in [
    ("[image: Our logo!]", "<img alt='Ou&shy;r, logo'>"),
    ("[image: Pay]", "<input type=image alt=Pay>"),
    ("[image: tel 1]", "<a href=tel:1>-</a>"),
    ("<tel:1>", "<img alt=tel1>"),
    ("<tel:1>", "[image: tel 1]"),
    ("<https://A.com:080>", "<a href=https://A.com:080>-</a>"),
    ("<https://a.com/b>", "<base href=//a.com><a href=b>-</a>"),
  ] {
    expect matches(piece, markup) and not matches(piece, "<div hidden>{markup}")
    expect not matches(piece, "<!--[if mso]>{markup}<![endif]-->")
  }

  expect not matches(
    each(
      "[image: Our]",
      "[image: Our logo 2]",
      "[image: our logo]",
      "[image: Our logo ⑤]",
      "<tel:>",
    ),
    "<img alt='Our logo'><img alt=2>",
  )
  expect not matches("<tel:1>", "<a href=tel:1></a>")
  expect matches(each("[image:]", "[image: * ]"), "")
}

test "a circled or boxed letter or digit counts, and isn't the plain one" {
  letter = each("①", "ⓟ", "⓿", "❶", "➓", "㉑", "㊿", "🄰", "🅐", "🆉", "🇿", "🔟")
  expect matches(letter, letter) and not matches(letter, each("", "p", "1"))
  expect not matches("", letter)
}

// The rule as it's worded, with no care for speed.
fn slowly_split_skipped(text: Str) -> (Text, List<Text>) {
  if text.is_empty() { return ("", []) }
  if text.strip_prefix("[image:") is some(rest) and rest.cut(']') is (inside, some(after)) {
    (kept, skipped) = slowly_split_skipped(after)
    return (kept, [copy inside] + skipped)
  }

  if text.cut('>') is (inside, some(after))
      and inside.cut(':') is ("<http" | "<https" | "<mailto" | "<tel", some(_))
      and not (inside.has(' ') or inside.has('\n')) {
    (kept, skipped) = slowly_split_skipped(after)
    return (kept, [copy inside[1..]] + skipped)
  }

  first = text.first_chars(1)
  (kept, skipped) = slowly_split_skipped(text[first.size..])
  (first + kept, skipped)
}

const scraps: List<Str> = [
  "<http:", "<https:", "<mailto:", "<tel:", "<", ">", "[image:", "[", "]", " ", "\n", "é", "1",
]

test "what's skipped agrees with a slow model" (picks: List<u8>) {
  text = join_picked(scraps, picks)
  expect split_skipped(text) == slowly_split_skipped(text)
}
