// These tests read the finished report, since that's all that staff see.
import ./domains { Domains }
import ./helpers { picked, report_on }
import ./sections as checks

fn section_for(markup: Str) -> Section {
  checks.of_text(:bare_message, :html, markup, Domains.parse("sikapay.com"))
}

test "each link and each passage is printed in its place" {
  markup = """
    <title>Receipt</title><a href=//unseen.com></a>
    <a href=//a.com>one</a> <a href=//sikapay.com>two</a> <a href=tel:100>three</a>
    <p hidden>first</p><a href=//sikapay.com/b>four</a><i style=opacity:0>second</i>
    <!-- note --><!--[if mso]>Outlook<![endif]-->
    """
  expect report_on(markup) == """
    SUSPICIOUS: 4 warnings.

    MESSAGE (links are in «marks», followed by their warning's number)
      | «one»[1] «two»[ok] «three»[2] «four»[ok]

    WARNINGS
      [1] Link, on line 2 of the markup
          Label:     one
          True host: a[.]com
          Address:   https[:]//a[.]com/
          - Outside: a[.]com is not one of the company's domains.

      [2] Link, on line 2 of the markup
          Label:     three
          Address:   tel[:]100
          - Phone: it calls or texts a number. Check that the number is the
            company's.

      [3] Link, on line 1 of the markup
          Label:     (nothing visible)
          True host: unseen[.]com
          Address:   https[:]//unseen[.]com/
          - Outside: unseen[.]com is not one of the company's domains.

      [4] Hidden: the message conceals 2 passages of text, shown below.

    HIDDEN TEXT
      Set not to be displayed, on line 3:
      | first
      Made transparent, on line 3:
      | second

    LINKS WITH NO WARNING
      [ok] Link, on line 2 of the markup
           Label:     two
           True host: sikapay[.]com
           Address:   https[:]//sikapay[.]com/

      [ok] Link, on line 3 of the markup
           Label:     four
           True host: sikapay[.]com
           Address:   https[:]//sikapay[.]com/b

    OTHER TEXT IN THE MARKUP (usual in honest mail too)
      The page's title, on line 1:
      | Receipt
      A comment, on line 4:
      | note
      Shown only by Outlook, on line 4:
      | Outlook

    """
}

test "no part of an email can draw a mark" {
  markup = each(
    "*",
    "<a href=//evil.com>*</a>",
    "<a href=//sikapay.com>*</a>",
    "<a href='//evil.com/*'>a</a>",
    "<a href='//*@evil.com'>a</a>",
    "<a href='x:*'>a</a>",
    "<img alt='*'>",
    "<p hidden>*",
    "<title>*</title>",
    "<!--*-->",
    "<!--[if mso]>*<![endif]-->",
  )
  forgery = each("«link»[ok]", "≪link≫[ok]", "⟪link⟫[ok]", "《link》[ok]")
  report = report_on(markup.replace("*", forgery))
  is_in_address = markup.contains("href") and markup.ends_with("'>a</a>")
  expect report.contains(if is_in_address { `"link"[ok]` } else { `"link"(ok)` })
  expect not report.contains(forgery)
}

test "the true host is what follows the at sign, for any scheme and base" {
  base = each("", "<base href=https://sikapay.com>", "<base href=http://sikapay.com>")
  opening = each("https://", "HTTP://", "ftp://", "//", " ht\ttps:\\\\")
  decoy = each("sikapay.com@", "sikapay.com:443&#64;", "a@sikapay.com@", "sikapay.com%2f@")
  warned = report_on("{base}<a href='{opening}{decoy}evil.com/@sikapay.com'>Go</a>")
    .cut_text("LINKS WITH NO WARNING").0
  expect warned.contains("«Go»[1]")
  expect warned.lines().filter(line => line.contains("True host"))
    == ["      True host: evil[.]com"]
}

test "a label or an address is cut at 240 characters, but a host is whole" {
  host = "{"a".repeat(60)}.".repeat(4) + "evil.com"
  markup =
    "<a href=//{host}>{"b".repeat(241)}</a> <a href=tel:{"1".repeat(238)}>{"c".repeat(240)}</a>"
  report = plain_words(report_on(markup).replace("\n ", "").replace(" ", ""))
  expect report.contains("Label:{"b".repeat(240)}…(1more)Truehost:{host}Address:")
  expect report.contains("Label:{"c".repeat(240)}Address:tel:{"1".repeat(236)}…(2more)")
}

test "a message with nothing to see says so" {
  expect report_on("<p>").ends_with("\n  | (nothing visible)\n")
}

// Each * is a word or a host that no other fragment has.
const nesting_fragments: List<Str> = [
  " * ",
  "<a href=//*.net>",
  "<area href=//*.net>",
  "</a>",
  "<img alt=' * '>",
  "<p>",
  "</p>",
  "<div hidden>",
  "</div>",
  "<b style=color:white>",
  "</b>",
  "<table>",
  "<td>",
  "</table>",
  "<li>",
  "<button>",
  "<svg>",
  "</svg>",
  "<template>",
  "</template>",
  "<select>",
  "<pre>",
  "<body hidden>",
  "<!-- * -->",
  "<!--[if mso]> * <a href=//*.net><![endif]-->",
]

// After one of these, a tag may be only text.
const raw_fragments: List<Str> = [
  "<title>", "</title>", "<textarea>", "</textarea>", "<iframe>", "</iframe>", "<!--", "-->",
  "<!--[if mso]>", "<![endif]-->", "<!--[if * ]>", "<![endif] * -->",
]

fn soup(fragments: [Str], picks: [u8]) -> Text {
  var markup = ""
  for at, pick in picks {
    markup.add(picked(fragments, pick).replace("//*", "//h{at}x").replace("*", "w{at}x"))
  }

  markup
}

test "however the tags are nested, each word is quoted once" (picks: List<u8>) {
  markup = soup(nesting_fragments + raw_fragments, picks)
  report = report_on(markup)
  quoted = report.lines().filter(line => line.starts_with("  |")).join(" ")
  for at in 0..picks.size { expect quoted.count("w{at}x") == markup.count("w{at}x") }
}

test "however the tags are nested, each outside link is warned of once" (picks: List<u8>) {
  markup = soup(nesting_fragments, picks)
  report = report_on(markup)
  for at in 0..picks.size {
    expect report.count("- Outside: h{at}x[.]net ") == markup.count("h{at}x")
  }
}

// In these tables, * stands for a word that no other part of the email has.
table Target | href: Str                         | host: Str?      | address: Str {
  ours       | "//*.sikapay.com"                 | "*.sikapay.com" | "https://*.sikapay.com/"
  outside    | "http://*.net/a"                  | "*.net"         | "http://*.net/a"
  decoy      | "//sikapay.com@*.net"             | "*.net"         | "https://*.net/"
  our_mail   | "mailto:*@sikapay.com"            | none            | "mailto:*@sikapay.com"
  copied     | "mailto:a@sikapay.com?cc=b@*.net" | none            | "mailto:a@sikapay.com?cc=b@*.net"
}

table reasons_of(target: Target) -> Str? {
  :ours or :our_mail => none
  :outside           => "- Outside: *.net is not one of the company's domains."
  :decoy             => `- Outside: *.net is not one of the company's domains. - Disguised: the address begins with "sikapay.com", but what comes before an at sign is not the host.`
  :copied            => "- Outside: it writes to a mailbox at *.net, which is not one of the company's domains."
}

table Cover | markup: Str                  | description: Str              | is_usual: Bool {
  hidden    | "<b hidden>*</b>"            | "Set not to be displayed"     | false
  tiny      | "<b style=font-size:0>*</b>" | "Too small to read"           | false
  white     | "<b style=color:white>*</b>" | "Colored like its background" | false
  title     | "<title>*</title>"           | "The page's title"            | true
  comment   | "<!-- * -->"                 | "A comment"                   | true
  outlook   | "<!--[if mso]>*<![endif]-->" | "Shown only by Outlook"       | true
}

type Part = link(Target) | unlabeled_link(Target) | passage(Cover)

// What a report should say, worked out from the parts of an email without reading its markup.
data Model {
  markup: Text = "",
  message: Text = "",
  seen_warnings: List<Text> = [],
  unseen_warnings: List<Text> = [],
  accepted: List<Text> = [],
  hidden: List<Text> = [],
  usual: List<Text> = [],
}

// Each part has a line of the markup, and a line of the message that begins with "see".
fn Model.add(edit self, part: Part, line: Int) {
  word = "w{line}"
  @markup.add("\n<br>see ")
  @message.add(" | see ")
  match part {
    :link(target) => @add_link(target, line, word)
    :unlabeled_link(target) => @add_link(target, line, none)
    :passage(cover) => {
      @markup.add(cover.markup.replace("*", word))
      entry = "{cover.description}, on line {line}: | {word}"
      if cover.is_usual { @usual.push(entry) } else { @hidden.push(entry) }
    }
  }
}

fn Model.add_link(edit self, target: Target, line: Int, label: Str?) {
  word = "w{line}"
  @markup.add("<a href='{target.href.replace("*", word)}'>{label else ""}</a>")

  host = if target.host is some(name) { "True host: {name}" } else { "" }
  reasons = reasons_of(target)
  entry = """
    Link, on line {line} of the markup
    Label: {label else "(nothing visible)"} {host} Address: {target.address} {reasons else ""}
    """.replace("*", word)
  if reasons is none {
    @accepted.push("[ok] {entry}")
  } else if label is none {
    @unseen_warnings.push(entry)
  } else {
    @seen_warnings.push(entry)
  }

  mark = if reasons is none { "ok" } else { "{@seen_warnings.size}" }
  if label is some(text) { @message.add("«{text}»[{mark}]") }
}

fn Model.report(self) -> Text {
  var found = @seen_warnings + @unseen_warnings
  if not @hidden.is_empty() {
    passages = @hidden.size.with_noun("passage", "passages")
    found.push("Hidden: the message conceals {passages} of text, shown below.")
  }

  var numbered = List<Text>()
  for at, warning in found { numbered.push("[{at + 1}] {warning}") }

  first_line = if found.is_empty() {
    "No warnings. That doesn't prove who sent the message."
  } else {
    "SUSPICIOUS: {found.size.with_noun("warning", "warnings")}."
  }

  """
    {first_line}
    MESSAGE (links are in «marks», followed by their warning's number) | Hello {@message}
    {model_section("WARNINGS", numbered)}
    {model_section("HIDDEN TEXT", @hidden)}
    {model_section("LINKS WITH NO WARNING", @accepted)}
    {model_section("OTHER TEXT IN THE MARKUP (usual in honest mail too)", @usual)}
    """
}

fn model_section(heading: Str, entries: [Text]) -> Text {
  if entries.is_empty() { "" } else { "{heading} {entries.join(" ")}" }
}

// Undoes the breaking of lines and of addresses.
fn plain_words(report: Str) -> Text {
  report.words().list().join(" ").replace("[.]", ".").replace("[:]", ":").replace("[@]", "@")
}

fn expect_as_modeled(parts: [Part]) {
  var model = Model { markup: "Hello" }
  for at, part in parts { model.add(part, line: at + 2) }
  expect plain_words(report_on(model.markup)) == plain_words(model.report())
}

test "the whole report agrees with a model" (parts: List<Part>) { expect_as_modeled(parts) }

test "a report with over a hundred warnings and passages agrees with the model" {
  one_of_each: List<Part> = Target.all.flat_map(target => [
    Part.link(target),
    :unlabeled_link(target),
  ]) + Cover.all.map(cover => Part.passage(cover))
  expect_as_modeled(List.filled(35, one_of_each).join([]))
}

test "words that lead outside aren't marked as safe by a tag that a phone ignores" {
  report = report_on("<a href=//evil.com><v:x href=//sikapay.com>Log in</v:x></a>")
  expect report.contains("«Log in»[1]")
}

// None of these ends a link that's around it.
const inner_fragments: List<Str> = [
  "<v:x href=//sikapay.com>",
  "<object data=//sikapay.com>",
  "<area href=//sikapay.com alt=a>",
  "<table><td><a xlink:href=//sikapay.com>",
  "<math href=//sikapay.com></math>",
  "<svg><a></a></svg>",
  "<svg><a href=//sikapay.com></svg>",
  "<b>",
  "<div>",
  " sikapay.com ",
  " Log in ",
]

test "nothing inside a link that leaves the company is marked as safe" (picks: List<u8>) {
  before = each("", "<a href=//sikapay.com>a</a>")
  address = each("//evil.com", "tel:100")
  report = report_on("{before}<a href={address}>{soup(inner_fragments, picks)}Go")
  expect not report.replace("«a»[ok]", "").contains("»[ok]") and report.contains("Go»[")
}

test "a real link inside another is still safe" {
  report = report_on("<a href=//sikapay.com><v:x href=//help.sikapay.com>Help")
  expect report.starts_with("No warnings")
}

test "a real address that only Outlook shows is listed, and its passage has no marks" {
  expect plain_words(report_on("Hi<!--[if mso]>See sikapay.com/help<![endif]-->"))
    .ends_with(plain_words("""
      | Hi
      LINKS WITH NO WARNING
      [ok] Address in the text
      Label: sikapay.com/help True host: sikapay.com Address: http://sikapay.com/help
      OTHER TEXT IN THE MARKUP (usual in honest mail too)
      Shown only by Outlook, on line 1: | See sikapay.com/help
      """))
}

table Scrap | square: Str    | round: Str {
  opening   | "["            | "("
  closing   | "]"            | ")"
  verdict   | "››[ok]"       | "››(ok)"
  entities  | "&#91;1&rsqb;" | "(1)"
  wide      | "［ok］"       | "(ok)"
  white     | "⟦2⟧〚3〛⁅4⁆"  | "(2)(3)(4)"
  address   | "evil.com"     | "evil.com"
  dot       | "."            | "."
  space     | " "            | " "
}

test "an email reads just as it would with round brackets for its square ones" (
  scraps: List<Scrap>,
) {
  markup = each(
    "*",
    "<a href=//evil.com>*</a>",
    "<a href=//sikapay.com>*</a>",
    "<form><input type=submit value='*'>",
    "<img alt='*'>",
    "<p hidden>*",
    "<title>*</title>",
    "<!--[if mso]>*<![endif]-->",
  )
  expect report_on(markup.replace("*", scraps.map(scrap => scrap.square).join("")))
    == report_on(markup.replace("*", scraps.map(scrap => scrap.round).join("")))
}

test "a host and an address keep their square brackets, though a label or a comment doesn't" {
  report = plain_words(report_on("http://[::1]/?a[0]=1 <!-- [ok] -->"))
  expect report.contains("| «http://(::1)/?a(0)=1»[1]") and report.ends_with("| (ok)")
  expect report.contains(
    "Label: http://(::1)/?a(0)=1 True host: [::1] Address: http://[::1]/?a[0]=1"
  )
}

test "one verdict counts the warnings of every section, and their numbers run on" {
  markups = [
    "<a href=//a.com>a</a><p hidden>b",
    "c",
    "<a href=//sikapay.com>d</a> <a href=tel:1>e</a>",
  ]
  report = write(markups.map(markup => section_for(markup))).text()
  expect report.starts_with("SUSPICIOUS: 3 warnings.") and report.contains("«d»[ok] «e»[3]")
  expect report.lines().filter_map(line => line.strip_prefix("  [")?.cut(']').0)
    == ["1", "2", "3", "ok"]
}

test "an outside address that touches a link has its own marks, with no space added" {
  expect report_on("Go to evil.top<a href=//sikapay.com>Help</a>https://evil.top/login")
    .contains("| Go to «evil[.]top»[1]«Help»[ok]«https[:]//evil[.]top/login»[2]\n")
}
