// Labels that show a host, or use the company's name.
import server/scenarios
import ../helpers { host_of, join_picked, link_to, outside, reasons_for }
import ../main { expect_suspicious }
import ../reasons { Reason }

test "a label that shows another host is exposed" {
  shown: Reason = :label_shows(host_of("sikapay.com"))
  expect link_to("//evil.com", each("sikapay.com", "Go to https://SikaPay.com/a."))
    == [outside("evil.com"), shown]
  expect link_to("mailto:a@evil.com", "help@sikapay.com").has(shown)
  expect link_to("tel:100", "sikapay.com") == [:dials_number, shown]
  expect link_to("//sikapay.com", "evil.com") == [:label_shows(host_of("evil.com"))]
  expect link_to("//evil.com", "Open SikaPay") == [outside("evil.com"), :label_names_company]
}

test "an honest label isn't called a disguise" {
  expect link_to("https://app.sikapay.com.gh/", each("www.sikapay.com", "SikaPay")) == []
  expect link_to("https://m.news.com/", "www.news.com") == [outside("m.news.com")]
  expect link_to("www.news.com", "www.news.com") == [:incomplete]
}

test "a label is read across tags, hidden text and the ends of the link" {
  shown: Reason = :label_shows(host_of("sikapay.com"))
  expect link_to("//evil.com", "sika<b>pay</b>.com")
    == [outside("evil.com"), shown, :split_label(3)]
  expect link_to("//evil.com", "sika<i hidden>.net/</i>pay.com").has(shown)
  expect reasons_for("<a href=//sikapay.com>sika</a><a href=//evil.com>pay</a>.com")
    == [outside("evil.com"), shown]
}

const word_scraps: List<Str> = ["Go", "é", "1", " ", "|", "(", "/", "?a=", "https://sikapay.com/"]
const address_endings: List<Str> = ["", "/a", "|Log in", "^", ":99999", ":a", "...now", "%|", ",a"]

test "a label with an outside web address anywhere in it shows that host" (picks: List<u8>) {
  before = join_picked(word_scraps, picks)
  address = each("https://evil.top", "HTTP://EVIL.top", "http://sikapay.com@evil.top")
  found = link_to("//sikapay.com", before + address + each(address_endings))
  expect found.any(reason => reason is :label_shows(host) and host.name.starts_with("evil.top"))
}

test "a scheme in a label shows its host once, and only if that's outside" {
  expect link_to("//sikapay.com", each("https://[::1]|a", "https://[::1]"))
    == [:label_shows(host_of("[::1]"))]
  expect link_to("//sikapay.com", "https://%65vil.top|a https:\\\\evil.top")
    == [:label_shows(host_of("evil.top"))]
  expect link_to("//sikapay.com", "https://evil.top,a") == [:label_shows(host_of("evil.top,a"))]

  label = each("https://sikapay.com|a", "ahttps://sikapay.com-", "https://evil.top@sikapay.com")
  expect link_to("//sikapay.com", label) == []
  expect reasons_for("<a href=//sikapay.com>https://sikapay</a>.com") == []
}

test "a host after a scheme doesn't stop a label from using the company's name" {
  expect link_to("//evil.top", "SikaPay https://evil.top|a")
    == [outside("evil.top"), :label_names_company]
}

test "a label shows a host that is carried, split by a speck or run into" with scenarios {
  markup = """
    <p><a href="https://sikapay.com/a">https://sikapay.com/?to=www.evil.top</a></p>
    <p><a href="https://sikapay.com/b">bad<img width=0>.top</a></p>
    <p><a href="https://sikapay.com/c">Help</a>win.top</p>
    """
  expect_suspicious(markup, """
    SUSPICIOUS: 4 warnings.

    MESSAGE (links are in «marks», followed by their warning's number)
      | «https[:]//sikapay[.]com/?to=www[.]evil[.]top»[1]
      |
      | «bad(image)[.]top»[2]
      |
      | «Help»[3]«win[.]top»[4]

    WARNINGS
      [1] Link, on line 1 of the markup
          Label:     https[:]//sikapay[.]com/?to=www[.]evil[.]top
          True host: sikapay[.]com
          Address:   https[:]//sikapay[.]com/a
          - Disguised: the label shows www[.]evil[.]top, but the link goes somewhere
            else.

      [2] Link, on line 2 of the markup
          Label:     bad(image)[.]top
          True host: sikapay[.]com
          Address:   https[:]//sikapay[.]com/b
          - Disguised: the label shows bad[.]top, but the link goes somewhere else.

      [3] Link, on line 3 of the markup
          Label:     Help
          True host: sikapay[.]com
          Address:   https[:]//sikapay[.]com/c
          - Disguised: the label shows helpwin[.]top, but the link goes somewhere
            else.

      [4] Address in the text
          Label:     win[.]top
          True host: win[.]top
          Address:   http[:]//win[.]top/
          - Outside: win[.]top is not one of the company's domains.

    """)
}

fn disguises(reasons: [Reason]) -> List<Reason> {
  reasons.filter(reason => reason.explanation().starts_with("Disguised"))
}

test "an outside link whose label begins like the company's address has just one disguise" {
  opening = each("", "https://", "Go to HTTP://www.", "(")
  domain = each("sikapay.com", "SikaPay.com.gh")
  rest = each("", ":443@evil.top", "@evil.top", "-login@evil.top/a", ".a@evil.top", "@a@evil.top")
  address = each("//evil.top", "//other.top", "mailto:a@evil.top")
  expect disguises(link_to(address, opening + domain + rest)).size == 1
}

test "a listed domain before an at sign is the disguise, unless the address has its own" {
  label = "https://sikapay.com@evil.top"
  expect disguises(link_to("//evil.top", label)) == [:label_names_company]
  expect disguises(link_to(label, label)) == [:decoy_before_at("sikapay.com")]
  expect disguises(reasons_for("<base href=//evil.top><a href=a>{label}")) == [:redirected_by_base]
  expect disguises(reasons_for(label)) == [:decoy_before_at("sikapay.com")]
}

test "a label's at sign is a disguise only with a listed domain before it" {
  label = each(
    "sikapay@evil.top",
    "notsikapay.com@evil.top",
    "sikapay.community@evil.top",
    "https://evil.top/?u=a@sikapay.com",
  )
  expect link_to("//evil.top", label) == [outside("evil.top")]
}

test "a listed domain before a label's at sign is a disguise" with scenarios {
  markup = """
    <a href="https://evil.top/">https://sikapay.com.gh@evil.top</a>
    """
  expect_suspicious(markup, """
    SUSPICIOUS: 1 warning.

    MESSAGE (links are in «marks», followed by their warning's number)
      | «https[:]//sikapay[.]com[.]gh[@]evil[.]top»[1]

    WARNINGS
      [1] Link, on line 1 of the markup
          Label:     https[:]//sikapay[.]com[.]gh[@]evil[.]top
          True host: evil[.]top
          Address:   https[:]//evil[.]top/
          - Outside: evil[.]top is not one of the company's domains.
          - Disguised: the label uses the company's name for a link that leaves it.

    """)
}
