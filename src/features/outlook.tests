// Addresses and codes that only Outlook shows.
import server/scenarios
import ../helpers { outside, picked, reasons_for }
import ../main { expect_suspicious }

const phrases: List<Str> = [
  "www.evil.com",
  "sikapay-<b>help</b>.zone",
  "evil&period;zone/login",
  "pin@evil.com",
  "https://sikapay.com/go/https://evil.com",
  "sikapay.com/help",
  "*170*1*<i>500</i>#",
  "**21*055#",
  "*170#",
  "<img alt='Go to evil.top'>",
  "bill.pdf",
]

const phrase_gaps: List<Str> = [" ", "<br>", "<p>", "<table><td>", ", "]

// Each * is some of the email's words.
const outlook_places: List<Str> = [
  "<!--[if mso]>*<![endif]-->",
  "<!--[if gte mso 9]><div style=color:white>*</div><![endif]-->",
  "<!--[if mso]><a href=//sikapay.com>*</a><![endif]-->",
  "<!--[if mso]><v:roundrect href=//sikapay.com>*</v:roundrect><![endif]-->",
  "<a href=//sikapay.com>Go<!--[if mso]>*<![endif]--></a>",
  "<div hidden><!--[if mso]>*<![endif]--></div>",
]

test "words that only Outlook shows get the warnings that visible words would" (
  parts: List<(u8, u8)>,
) {
  words = parts.map(((phrase, gap)) => picked(phrases, phrase) + picked(phrase_gaps, gap)).join("")
  expect reasons_for(each(outlook_places).replace("*", words)) == reasons_for(words)
}

test "Outlook's addresses and codes come after the visible ones, and a code isn't repeated" {
  markup = "<!--[if mso]>*1*2# *3*4# a.com<![endif]-->*3*4# b.com <a href=//c.com>c</a>"
  expect reasons_for(markup) == [
    outside("b.com"),
    outside("c.com"),
    outside("a.com"),
    :code_in_text("*3*4#"),
    :code_in_text("*1*2#"),
  ]
}

test "a comment or a title isn't checked, since no message shows it" {
  expect reasons_for(each("<!--_-->", "<title>_</title>").replace("_", "evil.com *170*1#")) == []
}

test "an address or a code that only Outlook shows is a warning" with scenarios {
  markup = `<!--[if mso]><p>Go to www.evil.com or dial *170*6*3# now</p>`
    + `<![endif]--><p>See <a href="https://other.org/">this</a></p>`
  expect_suspicious(markup, """
    SUSPICIOUS: 3 warnings.

    MESSAGE (links are in «marks», followed by their warning's number)
      | See «this»[1]

    WARNINGS
      [1] Link, on line 1 of the markup
          Label:     this
          True host: other[.]org
          Address:   https[:]//other[.]org/
          - Outside: other[.]org is not one of the company's domains.

      [2] Address in the text
          Label:     www[.]evil[.]com
          True host: www[.]evil[.]com
          Address:   http[:]//www[.]evil[.]com/
          - Outside: www[.]evil[.]com is not one of the company's domains.

      [3] Phone: the text has the USSD code *170*6*3#, which can move money out of a
          wallet.

    OTHER TEXT IN THE MARKUP (usual in honest mail too)
      Shown only by Outlook, on line 1:
      | Go to www[.]evil[.]com or dial *170*6*3# now

    """)
}
