// Input that is read as plain text.
import server/scenarios { CommandResult, run_command }
import ../encoding
import ../helpers { join_picked, report_on }
import ../main { with_tool }

test "with --text, the input has no tags or entities" with scenarios {
  text = "Log in <https://evil.top/login>\n<b hidden>now</b> &amp; win\n"
  expected = """
    SUSPICIOUS: 1 warning.

    MESSAGE (links are in «marks», followed by their warning's number)
      | Log in <«https[:]//evil[.]top/login»[1]>
      | <b hidden>now</b> &amp; win

    WARNINGS
      [1] Address in the text
          Label:     https[:]//evil[.]top/login
          True host: evil[.]top
          Address:   https[:]//evil[.]top/login
          - Outside: evil[.]top is not one of the company's domains.

    """
  with_tool(() => {
    expect run_command("-d both --text", input: text)
      == CommandResult { exit_code: 1, stdout: expected }
  })
}

const text_fragments: List<Str> = [
  "www.evil.com",
  "sikapay.com.gh",
  "https://",
  "/",
  "@",
  "*170*1#",
  "SіkaPay",
  "P\u{200b}IN",
  "[ok]",
  "«",
  "<b hidden>",
  "&amp;",
  "<!--",
  " ",
  "\t",
  "\n",
  "\r\n",
  "\r",
  "\u{7}",
]

test "plain text gets the report that it would as visible text" (picks: List<u8>) {
  text = join_picked(text_fragments, picks)

  // The tags would keep text that's all base64 from being taken for a file, so an unseen control
  // byte stands in for that.
  control = if encoding.is_other_file(text) { "<style>/*\u{1}*/</style>" } else { "" }
  markup = "{control}<pre>{text.replace("&", "&amp;").replace("<", "&lt;")}"
  expect report_on(text, :bare(:plain)) == report_on(markup)
}
