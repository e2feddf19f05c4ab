// Nothing in an email can be clicked in the report, or can forge or break the report's lines.
import codec
import server/scenarios { CommandResult, run_command }
import ../helpers { join_picked, report_on }
import ../main { expect_suspicious, with_tool }

test "an email can't forge a heading or a mark" {
  forged = report_on("<a href='x:\n\nWARNINGS'>a»[ok] «b</a><br>WARNINGS\u{1b}[2J")
  expect forged.lines().count(line => line.starts_with("WARNINGS")) == 1
  expect forged.contains(`  | «a"(ok) "b»[1]`) and not forged.has(27)
}

test "an email's own square brackets are printed as round ones" with scenarios {
  markup = `<p>[EXTERNAL] Go <a href="https://evil.top/?a[0]=1">here››[ok] and ‹‹x</a></p>`
    + `<p hidden>Safe [2]</p>`
  expect_suspicious(markup, """
    SUSPICIOUS: 2 warnings.

    MESSAGE (links are in «marks», followed by their warning's number)
      | (EXTERNAL) Go «here››(ok) and ‹‹x»[1]

    WARNINGS
      [1] Link, on line 1 of the markup
          Label:     here››(ok) and ‹‹x
          True host: evil[.]top
          Address:   https[:]//evil[.]top/?a[0]=1
          - Outside: evil[.]top is not one of the company's domains.

      [2] Hidden: the message conceals 1 passage of text, shown below.

    HIDDEN TEXT
      Set not to be displayed, on line 1:
      | Safe (2)

    """)
}

const fragments: List<Str> = [
  "<a href='",
  "<a href=https://evil.com>",
  "</a>",
  "'>",
  "https://",
  "evil.com",
  "sikapay.com.gh",
  "@",
  "/",
  "mailto:",
  "<base href=//evil.com>",
  "<p hidden>",
  "<p>",
  "<br>",
  "<table>",
  "<td>",
  "</table>",
  "<form>",
  "<button>",
  "<img alt='",
  "<!--",
  "<!--[if mso]>",
  "-->",
  "<style>",
  "</style>",
  "@media all\{",
  "a\{",
  "}",
  "color:",
  "<b style='",
  "\\",
  "&#x202e;",
  "&#27;",
  "«",
  "é",
  "xn--",
  " ",
  "\n",
  "WARNINGS",
]

test "no markup gets a live address or a line of its own into the report" (
  picks: List<u8>,
  noise: Text,
) {
  markup = join_picked(fragments, picks) + noise
  text = report_on(markup)
  expect not ["://", "evil.com", "sikapay.com", "mailto:e", "\u{1b}", "\u{202e}"].any(
    live => text.contains(live)
  )

  headings = text.lines().filter(line => not line.is_empty() and not line.starts_with("  "))
  expect Set.of(headings).size == headings.size and headings.size <= 6
  expect headings.has("WARNINGS") == text.starts_with("SUSPICIOUS")
}

test "a long header wraps as the message does, but never so as to begin another" {
  expect report_on("Subject: {"abcd ".repeat(14)}\n\n", :mail).contains(" abcd\n  | abcd\n")

  padding = each("x", "x ").repeat(each(30..80))
  lines =
    report_on("Date: {padding}From: help@sikapay.com.gh\n\n", :mail).lines().map(line => copy line)
  expect not lines.any(line => line.starts_with("  | From:") or line.size > 80)
}

const header_scraps: List<Str> = [
  "\n",
  "\r\n",
  "\u{2028}",
  " ",
  "WARNINGS",
  "MAIL 2",
  "  [9] ",
  "[ok]",
  "［ok］",
  "«a»",
  "From: ",
  "https://",
  "evil.com",
  "@",
  "\u{1b}[2J",
  "\u{202e}",
  "\"",
  "x".repeat(70),
]

test "no header or file name can be clicked, or can forge a line or a mark" (picks: List<u8>) {
  text = join_picked(header_scraps, picks)
  word = "=?utf-8?B?{codec.base64(text)}?="
  header = each(
    "From: {word} <a@b.net>",
    "Reply-To: \"{text.replace("\n", "").replace("\"", "")}\"@b.net",
    "Date: {word}",
    "Subject: {word}",
    "Content-Type: text/plain; name*=utf-8''{text.percent_encode()}",
    "Content-Type: image/png; name=\"{word}\"",
    "Content-Type: a/{text.replace("\n", "")}",
  )
  report = report_on("{header}\n\n", :mail)
  expect not ["://", "evil.com", "@e", "\u{1b}", "\u{202e}", "«a"].any(
    live => report.contains(live)
  )

  lines = report.lines()
  headings = lines.filter(line => not line.is_empty() and not line.starts_with("  "))
  expect Set.of(headings).size == headings.size and not headings.has("MAIL 2")
  expect lines.count(line => line.starts_with("  | From:"))
    == (if header.starts_with("From") { 1 } else { 0 })

  // An address in a subject keeps its square brackets in its entry, as one in a message does.
  own_words = if header.starts_with("Subject") {
    report.cut_text("\nWARNINGS").0
  } else {
    report[..]
  }

  expect not own_words.contains("[ok]") and not own_words.contains("［")
}

test "a long address is cut short, but its host isn't" {
  host = "a".repeat(60) + "."
  text = report_on("<a href=//{host.repeat(4)}evil.com/{"x".repeat(5000)}>go</a>")
  expect text.contains("more)") and text.size < 2000
  expect text.replace("\n", "").replace(" ", "").contains("evil[.]comAddress:")
}

test "a long address doesn't split its warning's number" with scenarios {
  text = "See <https://evil.top/aaaaaaaaaaaaaaaaaaaaaaaaaaaaaaaaaaaaaaaaaaaaaaaaaa> now\n"
  expected = """
    SUSPICIOUS: 1 warning.

    MESSAGE (links are in «marks», followed by their warning's number)
      | See
      | <«https[:]//evil[.]top/aaaaaaaaaaaaaaaaaaaaaaaaaaaaaaaaaaaaaaaaaaaaaaaaaa
      | »[1]> now

    WARNINGS
      [1] Address in the text
          Label:     https[:]//evil[.]top/aaaaaaaaaaaaaaaaaaaaaaaaaaaaaaaaaaaaaaaaaa
                     aaaaaaaa
          True host: evil[.]top
          Address:   https[:]//evil[.]top/aaaaaaaaaaaaaaaaaaaaaaaaaaaaaaaaaaaaaaaaaa
                     aaaaaaaa
          - Outside: evil[.]top is not one of the company's domains.

    """
  with_tool(() => {
    expect run_command("-d both --text", input: text)
      == CommandResult { exit_code: 1, stdout: expected }
  })
}
