// Which tags are links, and which destinations get a warning.
import server/scenarios
import ../helpers { host_of, link_to, outside, reasons_for }
import ../main { expect_suspicious }

test "a link that stays with the company has no warning" {
  expect link_to(each("https://help.sikapay.com.gh/a", "mailto:help@sikapay.com", "#top")) == []
  expect reasons_for("<base href=https://sikapay.com><a href=help>Help</a>") == []
}

test "each kind of destination outside the company has a warning" {
  expect link_to("https://evil.com") == [outside("evil.com")]
  expect link_to("mailto:help@sikapay.com?bcc=a@evil.com") == [:mails_outside(host_of("evil.com"))]
  expect link_to("tel:*170*1%23") == [:dials_code]
  expect link_to("sms:0244000000") == [:dials_number]
  expect link_to("javascript:go()") == [:runs_code]
  expect link_to("file://evil.com/a") == [:opens_app("file")]
  expect link_to("www.evil.com") == [:incomplete]
  expect link_to("https://sikapay.com%2f.evil.com") == [:malformed]
}

test "every scheme that dials is known" {
  expect link_to("{each("tel", "sms", "smsto", "callto")}:100") == [:dials_number]
}

test "an outside recipient is a warning, whichever field names it" {
  expect link_to("mailto:help@sikapay.com?{each("to", "cc", "bcc")}=a@evil.com")
    == [:mails_outside(host_of("evil.com"))]
}

test "a decoy before the at sign is exposed" {
  expect link_to("https://sikapay.com@evil.com")
    == [outside("evil.com"), :decoy_before_at("sikapay.com")]
}

test "a link to a trusted host can still mislead" {
  expect link_to("https://evil.com@sikapay.com") == [:decoy_before_at("evil.com")]
  expect link_to("//sikapay.com", "Go<i hidden>x</i>") == [:hidden_in_label, :hidden_text(1)]
  expect link_to("//sikapay.com/?a=1#//evil.com") == [:forwards_to(host_of("evil.com"))]
}

test "every tag that leads somewhere is checked" {
  markup = each(
    "<map><area href=//evil.com></map>",
    "<svg><a xlink:href=//evil.com>",
    "<math href=//evil.com>",
    "<math><mi href=//evil.com>",
    "<iframe src=//evil.com></iframe>",
    "<embed src=//evil.com>",
    "<object data=//evil.com>",
    "<frameset><frame src=//evil.com>",
    `<meta http-equiv=Refresh content="0; URL = '//evil.com'x">`,
    "<meta http-equiv=refresh content=1,//evil.com>",
    "<!--[if mso]><v:roundrect href=//evil.com>Go</v:roundrect><![endif]-->",
  )
  expect reasons_for(markup) == [outside("evil.com")]
}

test "links in less usual places are checked" {
  markup = each(
    "<a download href=//evil.com>",
    "<template><a href=//evil.com></a></template>",
    "<a href='ht&#13;tps://ev&#13;il.com'>",
    `<meta http-equiv=refresh content='0;url="//evil.com"x'>`,
  )
  expect reasons_for(markup) == [outside("evil.com")]
}

test "a button's own address is checked" {
  expect reasons_for("<{each("input type=submit", "button")} formaction=//evil.com>")
    == [outside("evil.com"), :collects_answers]
}

test "a form is a warning, wherever it goes" {
  expect reasons_for(each("<form action=//sikapay.com>", "<form>")) == [:collects_answers]
}

test "a real address that carries an outside one is a warning" {
  expect link_to(
    "https://sikapay.com/go?{each("a=1&to=https%3A%2F%2F", "to=//", "https://")}evil.com"
  ) == [:forwards_to(host_of("evil.com"))]
  expect link_to("https://sikapay.com/go?to=https://sikapay.com.gh/&next=/home") == []
}

test "an outside address is found behind a second redirect, or with a query of its own" {
  query = each("to=https://sikapay.com/go?to=https://evil.com", "https://evil.com/?a=b")
  expect link_to("https://sikapay.com/go?{query}") == [:forwards_to(host_of("evil.com"))]
}

test "a real link that forwards by its path or by www is a warning" with scenarios {
  markup = `<p><a href="https://sikapay.com.gh/go/https://evil.com">Log in</a>`
    + `, <a href="https://sikapay.com.gh/go?to=www.evil.com">verify</a>`
    + ` or <a href="https://sikapay.com/go?to=www.sikapay.com&amp;f=a.pdf">get help</a></p>`
  expect_suspicious(markup, """
    SUSPICIOUS: 2 warnings.

    MESSAGE (links are in «marks», followed by their warning's number)
      | «Log in»[1], «verify»[2] or «get help»[ok]

    WARNINGS
      [1] Link, on line 1 of the markup
          Label:     Log in
          True host: sikapay[.]com[.]gh
          Address:   https[:]//sikapay[.]com[.]gh/go/https[:]//evil[.]com
          - Forwarding: the address carries another, at evil[.]com, where the
            customer may be sent next.

      [2] Link, on line 1 of the markup
          Label:     verify
          True host: sikapay[.]com[.]gh
          Address:   https[:]//sikapay[.]com[.]gh/go?to=www[.]evil[.]com
          - Forwarding: the address carries another, at www[.]evil[.]com, where the
            customer may be sent next.

    LINKS WITH NO WARNING
      [ok] Link, on line 1 of the markup
           Label:     get help
           True host: sikapay[.]com
           Address:   https[:]//sikapay[.]com/go?to=www[.]sikapay[.]com&f=a[.]pdf

    """)
}

test "each of a link's disguises is named, in order" with scenarios {
  markup = """
    <a href="https://sikapay.com&#64;s&#x456;kapay.net/"><b>sika</b>pay.com</a>
    """
  expect_suspicious(markup, """
    SUSPICIOUS: 1 warning.

    MESSAGE (links are in «marks», followed by their warning's number)
      | «sikapay[.]com»[1]

    WARNINGS
      [1] Link, on line 1 of the markup
          Label:     sikapay[.]com
          True host: xn--skapay-pvf[.]net
          Address:   https[:]//xn--skapay-pvf[.]net/
          - Outside: xn--skapay-pvf[.]net is not one of the company's domains.
          - Disguised: the label shows sikapay[.]com, but the link goes somewhere
            else.
          - Disguised: the label is split into 2 pieces, which can keep filters from
            reading it.
          - Disguised: the address begins with "sikapay[.]com", but what comes
            before an at sign is not the host.
          - Lookalike: the host imitates sikapay[.]com[.]gh with characters that
            look alike.
          - Lookalike: the host can be displayed as sіkapay[.]net, with і (Cyrillic
            U+0456).

    """)
}

test "a link after the end of the html is checked" with scenarios {
  markup = `<html><p>Hi</p></html><a href="https://evil.top/">Claim</a>`
  expect_suspicious(markup, """
    SUSPICIOUS: 1 warning.

    MESSAGE (links are in «marks», followed by their warning's number)
      | Hi
      |
      | «Claim»[1]

    WARNINGS
      [1] Link, on line 1 of the markup
          Label:     Claim
          True host: evil[.]top
          Address:   https[:]//evil[.]top/
          - Outside: evil[.]top is not one of the company's domains.

    """)
}

test "an outside link inside a real one keeps its words" with scenarios {
  markup = `<a href="https://sikapay.com/">Help <object><a href="https://evil.top/">Claim</a>`
    + `</object></a>`
  expect_suspicious(markup, """
    SUSPICIOUS: 1 warning.

    MESSAGE (links are in «marks», followed by their warning's number)
      | «Help»[ok] «Claim»[1]

    WARNINGS
      [1] Link, on line 1 of the markup
          Label:     Claim
          True host: evil[.]top
          Address:   https[:]//evil[.]top/
          - Outside: evil[.]top is not one of the company's domains.

    LINKS WITH NO WARNING
      [ok] Link, on line 1 of the markup
           Label:     Help
           True host: sikapay[.]com
           Address:   https[:]//sikapay[.]com/

    """)
}

test "touching links that differ only in their queries are both checked" with scenarios {
  markup = `<a href="https://sikapay.com/go?id=1">Log</a>`
    + `<a href="https://sikapay.com/go?to=https://evil.top">in</a>`
  expect_suspicious(markup, """
    SUSPICIOUS: 1 warning.

    MESSAGE (links are in «marks», followed by their warning's number)
      | «Log»[ok]«in»[1]

    WARNINGS
      [1] Link, on line 1 of the markup
          Label:     in
          True host: sikapay[.]com
          Address:   https[:]//sikapay[.]com/go?to=https[:]//evil[.]top
          - Forwarding: the address carries another, at evil[.]top, where the
            customer may be sent next.

    LINKS WITH NO WARNING
      [ok] Link, on line 1 of the markup
           Label:     Log
           True host: sikapay[.]com
           Address:   https[:]//sikapay[.]com/go?id=1

    """)
}
