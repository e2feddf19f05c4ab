// Addresses that are only written out, and the endings that make a name one.
import server/scenarios
import ../helpers { host_of, link_to, outside, reasons_for, warnings_for }
import ../main { expect_suspicious }

test "an address that's only written out is checked too" {
  expect reasons_for("Type evil.com/win into your browser") == [outside("evil.com")]
  expect reasons_for("See sikapay.com.gh, or write to help@sikapay.com.") == []
}

table Name | text: Str       | is_lookalike: Bool {
  other    | "evil"          | false
  deep     | "pay.Evil-1"    | false
  borrowed | "SikaPay-help"  | true
  similar  | "s\u{456}kapay" | true
  misspelt | "login.sikapey" | true
}

type Letter = u8 where 'a' <= it <= 'z'
type Letters = List<Letter> where 1 <= it.size <= 8

// The q keeps the ending from being a common one, or a file's.
test "any ending makes an address before a slash, or in one case after a lookalike" (
  name: Name,
  letters: Letters,
) {
  rest = Text.from_chars(letters.map(letter => Char(letter)))
  (ending, is_one_case) = each(
    ("qq{rest}", true),
    ("QQ{rest.upper_ascii()}", true),
    ("қаз{rest}", true),
    ("Qq{rest}", false),
    ("qQ{rest}", false),
  )
  path = each("", "/", "/login?a=1")
  found =
    reasons_for("Pay at ({name.text}.{ending}{path}).").filter(reason => reason is :outside(_))
  is_lookalike = name.is_lookalike or rest.replace("l", "i").contains("sikapay")
  is_address = path != "" or (is_lookalike and is_one_case)
  expect found == if is_address { [outside("{name.text}.{ending}")] } else { [] }
}

test "the ending itself can make a name a lookalike" {
  name = each("evil.qqsikapay", "evil.qqslkapay")
  expect reasons_for("Pay at {name}").has(outside(name))
}

test "a file's ending, one letter or a number doesn't make a name an address" {
  ending = each("pdf doc docx xls xlsx csv txt png jpg jpeg gif htm html q mp3 50".words().list())
  written = each(copy ending, ending.upper_ascii(), ending[..1].upper_ascii() + ending[1..])
  expect reasons_for("See {each("SikaPay-bill", "a")}.{written}{each("", "/b")}") == []
}

test "a file's ending doesn't let off a name with www or com in it" {
  expect reasons_for("www.evil.pdf") == [outside("www.evil.pdf")]
}

test "an uncommon ending is read in a label, and at the start of a link under a base" {
  host = host_of("evil.zone")
  expect link_to("//sikapay.com", "evil.zone/login") == [:label_shows(host)]
  expect reasons_for("<base href=//sikapay.com><a href=evil.zone/login>Go</a>")
    == [:outside_without_base(host)]
}

test "a name with an uncommon ending never lets off the address after it" {
  name = each("sikapay.zone", "Help.SikaPay.Zone", "wallet.zone", "a.zone", "{"a".repeat(64)}.zone")
  address = each("evil.com", "pin@evil.com", "https://evil.com", "a?to=www.evil.com")
  markup =
    each("_", "<a href=//app.wallet.zone>_</a>").replace("_", name + each("/", "?") + address)
  expect not warnings_for(markup, list: "sikapay.zone\napp.wallet.zone").is_empty()
}

test "the company's own address is safe, whatever its ending" {
  expect warnings_for("See sikapay.zone{each("", "/help", "/a.pdf")}", list: "sikapay.zone") == []
}

test "an address with an uncommon ending is a warning" with scenarios {
  markup = `<p>Pay at sikapay-help.zone or evil.zone/login.</p>`
    + `<p>See SikaPay-statement.pdf in our Accra.zone office.</p>`
    + `<p>Thanks from SikaPay.Please call.</p>`
  expect_suspicious(markup, """
    SUSPICIOUS: 2 warnings.

    MESSAGE (links are in «marks», followed by their warning's number)
      | Pay at «sikapay-help[.]zone»[1] or «evil[.]zone/login»[2].
      |
      | See SikaPay-statement[.]pdf in our Accra[.]zone office.
      |
      | Thanks from SikaPay[.]Please call.

    WARNINGS
      [1] Address in the text
          Label:     sikapay-help[.]zone
          True host: sikapay-help[.]zone
          Address:   http[:]//sikapay-help[.]zone/
          - Outside: sikapay-help[.]zone is not one of the company's domains.
          - Lookalike: the host borrows its name from sikapay[.]com[.]gh.

      [2] Address in the text
          Label:     evil[.]zone/login
          True host: evil[.]zone
          Address:   http[:]//evil[.]zone/login
          - Outside: evil[.]zone is not one of the company's domains.

    """)
}
