// Addresses in the text that touch a link, or that a link is over.
import server/scenarios
import ../domains { Domains }
import ../helpers { host_of, link_to, outside, picked, reasons_for }
import ../main { expect_suspicious }
import ../reading
import ../reasons { Reason }
import ../warnings

const loose_words: List<Str> = [
  "",
  "or",
  "evil.top",
  "(www.evil.zone)",
  "evil.zone/a",
  "https://evil.top/a?b",
  "https://evil.top|",
  "https://evil.top|a",
  "win@evil.top",
  "sikapay-help.zone",
  "see sikapay.com/?to=www.evil.top/",
  "a.net, b.net",
  "whatsapp://send",
]

// None of these makes a company address of the word that it's in.
const plain_labels: List<Str> = ["Help", "é", "Log in", "<img alt=Logo>", "<b>1</b>", ".", "/"]

// Lists each address in the text that has a warning, as it's marked, with its reasons.
fn warned_addresses(markup: Str) -> List<(Text, List<Reason>)> {
  ours = Domains.parse("sikapay.com")
  email = reading.read_as(:html, markup, ours)
  warnings.find(email, ours).filter_map(warning => {
    link = email.links[try warning.link]
    if link.role is :spelled_out { some((copy link.label, copy warning.reasons)) } else { none }
  })
}

test "an address beside a link is warned of as it would be with a space between them" (
  picks: List<(u8, u8)>,
) {
  var pieces = List<Text>()
  for at, (word, label) in picks {
    pieces.push(picked(loose_words, word))
    pieces.push("<a href=//sikapay.com/{at}>{picked(plain_labels, label)}</a>")
  }

  pieces.push(each(loose_words))
  expect warned_addresses(pieces.join("")) == warned_addresses(pieces.join(" "))
}

test "a company address needs no warning, wherever a link begins or ends in it" {
  address = each("https://www.sikapay.com/a.co?b", "help@sikapay.com.gh", "app.sikapay.com")
  at = each(1..address.size)
  expect reasons_for("({address[..at]}<a href=//sikapay.com>{address[at..]}</a>).") == []
}

test "a whole company address lets off a piece of it that a link sets apart" {
  expect reasons_for("sikapay.com/?to=www.evil.top<a href=//sikapay.com>Help.1</a>") == []
  expect reasons_for("<a href=//sikapay.com>https://sikapay.com/</a>www.evil.top") == []
}

test "a company address that needs a warning doesn't let off a piece of it" {
  expect reasons_for("<a href=//sikapay.com>https://sikapay.com/go?to=</a>https://evil.top")
    == [outside("evil.top")]
  expect reasons_for("https://evil.top<a href=//sikapay.com>@sikapay.com</a>")
    == [outside("evil.top")]
}

test "a label shows the host of the whole word that it's part of" {
  expect reasons_for("https://evil.co<a href=//sikapay.com>m</a>")
    == [outside("evil.co"), :label_shows(host_of("evil.com"))]
}

// Each has an outside web address, and is warned of when it's in no link.
const suspect_words: List<Str> = [
  "evil.top",
  "www.evil.zone",
  "https://evil.top/a",
  "https://evil.top|Go",
  "Goftp://evil.top",
  "https://sikapay.com.zone|Go",
  "https://sikapay.com|www.evil.top",
  "sikapay.com/?to=www.evil.top",
  "Gohttps://sikapay.com/?to=www.evil.top",
  "sikapay.com/?to=https%3A%2F%2Fevil.top",
]

test "an outside web address is never made clear by links around it or in it" (cuts: List<u8>) {
  word = each(suspect_words)
  edges = ([0, word.size] + cuts.first_items(4).map(cut => Int(cut) % word.size)).sorted()
  linked = each("every", "odd", "even")
  var markup = ""
  for at in 1..edges.size {
    piece = word[edges[at - 1]..edges[at]]
    is_link = linked == "every" or (linked == "odd") == (at % 2 == 1)
    markup.add(if is_link { "<a href=//sikapay.com/{at}>{piece}</a>" } else { copy piece })
  }

  expect reasons_for(word) != [] and reasons_for(markup) != []
}

test "an outside web address in a label isn't made clear by a link beside it" {
  (link, beside) = ("<a href=//sikapay.com>{each(suspect_words)}</a>", "<a href=#>Terms</a>")
  expect reasons_for(each(link + beside, beside + link)) != []
}

test "an outside web address isn't made clear by a link that names a speck in it" {
  word = each(suspect_words)
  at = each(0..word.size)
  (before, speck, after) = (word[..at], "<img width=0>", word[at..])
  expect reasons_for("{before}<a href=//sikapay.com>{speck}</a>{after}") != []
  expect reasons_for("<a href=//sikapay.com>{before}{speck}{after}</a>") != []
  expect link_to("//sikapay.com", "evil.top{each("。", "-")}{speck}") != []
  expect link_to("//sikapay.com", "sikapay.com{speck} Help{speck}") == []
}

test "a link isn't blamed for the address in the next, and one with a warning gets no more" {
  expect reasons_for("<a href=//sikapay.com>Help</a><a href=//evil.top>https://evil.top/a</a>")
    == [outside("evil.top")]

  address = "https://sikapay.com/?to=www.evil.top"
  expect link_to(address, address) == [:forwards_to(host_of("www.evil.top"))]
  expect link_to("//sikapay.com", address) == [:label_shows(host_of("www.evil.top"))]
}

test "an outside address is warned of beside a link, or anywhere in its label" with scenarios {
  markup = """
    <p><a href="https://sikapay.com/">Help</a>https://evil.top/login</p>
    <p>Go to evil.top<a href="https://sikapay.com/">Terms</a></p>
    <p><a href="https://sikapay.com/">https://evil.top|Log in</a></p>
    <p>https://sikapay<a href="https://sikapay.com/">.com</a></p>
    """
  expect_suspicious(markup, """
    SUSPICIOUS: 3 warnings.

    MESSAGE (links are in «marks», followed by their warning's number)
      | «Help»[ok]«https[:]//evil[.]top/login»[1]
      |
      | Go to «evil[.]top»[2]«Terms»[ok]
      |
      | «https[:]//evil[.]top|Log in»[3]
      |
      | https[:]//sikapay«[.]com»[ok]

    WARNINGS
      [1] Address in the text
          Label:     https[:]//evil[.]top/login
          True host: evil[.]top
          Address:   https[:]//evil[.]top/login
          - Outside: evil[.]top is not one of the company's domains.

      [2] Address in the text
          Label:     evil[.]top
          True host: evil[.]top
          Address:   http[:]//evil[.]top/
          - Outside: evil[.]top is not one of the company's domains.

      [3] Link, on line 3 of the markup
          Label:     https[:]//evil[.]top|Log in
          True host: sikapay[.]com
          Address:   https[:]//sikapay[.]com/
          - Disguised: the label shows evil[.]top, but the link goes somewhere else.

    LINKS WITH NO WARNING
      [ok] Link, on line 1 of the markup
           Label:     Help
           True host: sikapay[.]com
           Address:   https[:]//sikapay[.]com/

      [ok] Link, on line 2 of the markup
           Label:     Terms
           True host: sikapay[.]com
           Address:   https[:]//sikapay[.]com/

      [ok] Link, on line 4 of the markup
           Label:     [.]com
           True host: sikapay[.]com
           Address:   https[:]//sikapay[.]com/

    """)
}
