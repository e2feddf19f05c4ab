// The command's options, input and exit codes. These tests run the real main on a simulated
// machine, and those in features/ use the same helpers.
import sim
import server/scenarios { CommandResult, run_command, start_command, write_file }
import ./helpers { company_list, picked, report_on }

pub fn with_tool(scene: fn()) {
  files = [
    ("ours", "sikapay.com.gh\n"),
    ("both", company_list),
    ("wrong", "https://sikapay.com.gh\n"),
    ("mail", "<p>Hello"),
  ]
  scenarios.run(main, autostart: false, files: files.map(x => (x.0, x.1.bytes)), scene)
}

pub fn expect_suspicious(markup: Str, expected: Str) {
  with_tool(() => {
    expect run_command("-d both", input: "{markup}\n")
      == CommandResult { exit_code: 1, stdout: expected }
  })
}

pub fn expect_mail(file: Str, exit_code: Int, expected: Str) {
  with_tool(() => {
    write_file("REFUND.EML", file)
    expect run_command(each("-d both --mail", "-d both REFUND.EML"), input: file)
      == CommandResult { exit_code, stdout: expected }
  })
}

pub fn utf16(text: Str) -> List<u8> {
  "\u{feff}{text}".to_utf16().flat_map(unit => unit.le_bytes().list())
}

test "a message with a warning gets its report and exit code 1" with scenarios {
  markup = """
    <p>Hello <a href="https://sikapay.com.gh@evil.com/a.php">Ama</a>.
    <p>Get <a href="https://sikapay.com.gh/help">help</a>
    """
  expected = """
    SUSPICIOUS: 1 warning.

    MESSAGE (links are in «marks», followed by their warning's number)
      | Hello «Ama»[1].
      |
      | Get «help»[ok]

    WARNINGS
      [1] Link, on line 1 of the markup
          Label:     Ama
          True host: evil[.]com
          Address:   https[:]//evil[.]com/a[.]php
          - Outside: evil[.]com is not one of the company's domains.
          - Disguised: the address begins with "sikapay[.]com[.]gh", but what comes
            before an at sign is not the host.

    LINKS WITH NO WARNING
      [ok] Link, on line 2 of the markup
           Label:     help
           True host: sikapay[.]com[.]gh
           Address:   https[:]//sikapay[.]com[.]gh/help

    """
  with_tool(() => {
    expect run_command(each("-d ours", "--domains ours -"), input: markup)
      == CommandResult { exit_code: 1, stdout: expected }
  })
}

test "a message with no warning gets exit code 0" with scenarios {
  with_tool(() => {
    result = run_command("-d ours mail")
    expect result.exit_code == 0 and result.stdout.starts_with("No warnings.")
  })
}

test "a warning that's about no link sets the exit code too" with scenarios {
  with_tool(() => {
    expect run_command("-d ours", input: "Hi<p hidden>x").exit_code == 1
  })
}

test "a report that's lost is an error" with scenarios {
  with_tool(() => {
    process = start_command("-d ours mail")
    process.close_output()
    expect process.wait_for_exit(1m) == 3
  })
}

test "input that can't be used never gives a verdict" with scenarios {
  with_tool(() => {
    for (arguments, problem) in [
      ("-d ours x", `can't read the email: "x": no such file or folder`),
      ("-d ours", "the email is empty"),
      ("-d x mail", `can't use the list of domains: "x": no such file or folder`),
      (
        "-d wrong mail",
        "can't use the list of domains: line 1: expected a domain alone, with no scheme, path or star",
      ),
    ] {
      expect run_command(arguments)
        == CommandResult { exit_code: 2, stderr: "explain-links: {problem}\n" }
    }

    expect run_command("mail").exit_code == 2
  })
}

test "a list with a shared ending is refused, and its line is named" with scenarios {
  with_tool(() => {
    write_file("list", "sikapay.com\ncom.gh\n")
    problem = "can't use the list of domains: line 2: anyone can register a name under that ending"
    expect run_command("-d list", input: "<p>Hello</p>\n")
      == CommandResult { exit_code: 2, stderr: "explain-links: {problem}\n" }
  })
}

test "a mail with no headers gets no verdict, and nor do both options together" with scenarios {
  with_tool(() => {
    problem = "this isn't a whole mail file, since it doesn't begin with headers"
    expect run_command("-d both --mail", input: "<p>Hello</p>\n")
      == CommandResult { exit_code: 2, stderr: "explain-links: {problem}\n" }

    both = run_command("-d both --mail --text", input: "From: help@sikapay.com\n\nHello")
    expect both.exit_code == 2 and both.stdout == "" and both.stderr.contains("--mail and --text")
  })
}

test "markup that's tangled on purpose is stopped" {
  sim.allow_panics(1)  // A test fails at any stop without this, and here the stop is the point.
  markup = "<p><button>" + "<span>".repeat(100_000) + "<div>".repeat(100_000)
  limits = tasks.Limits { ..work_limits, cpu: :total(100ms) }
  expect explain_within(limits, markup, Domains.parse("a.com")) fails tasks.StopReport {
    reason: :cpu,
    ..,
  }
}

test "a mail is told by its file's name or by --mail" with scenarios {
  file = "From: help@sikapay.com\nContent-Type: text/html; name=a.html\n"
    + "Content-Transfer-Encoding: base64\n\nPGI+SGk=\n"
  expected = """
    No warnings. That doesn't prove who sent the message.

    MAIL 1
      | From: help[@]sikapay[.]com

    MAIL 1, PART 1 (HTML)
      | File: a[.]html

    MESSAGE (links are in «marks», followed by their warning's number)
      | Hi

    """
  with_tool(() => {
    for name in ["a.eml", "B.eMl", "a.eml.html", "eml"] { write_file(name, file) }
    for arguments in ["a.eml", "B.eMl", "--mail", "--mail -", "--mail a.eml.html"] {
      expect run_command("-d both {arguments}", input: file)
        == CommandResult { exit_code: 0, stdout: expected }
    }

    for arguments in ["-", "a.eml.html", "eml", "--text a.eml"] {
      result = run_command("-d both {arguments}", input: file)
      expect result.exit_code == 1 and not result.stdout.contains("MAIL 1")
      expect result.stdout.contains("encoded. Check it again with --mail.\n")
    }
  })
}

test "links are found in files that Windows saved as UTF-16" with scenarios {
  with_tool(() => {
    write_file("list", utf16("sikapay.com.gh\r\n"))
    write_file("saved", utf16("<a href=//evil.com>a</a> <a href=//sikapay.com.gh>b</a>"))
    result = run_command("-d list saved")
    expect result.exit_code == 1 and result.stdout.contains("«a»[1] «b»[ok]")
  })
}

// Each of these might be taken for the start or the end of an email.
const boundaries: List<Str> = [
  "<html>",
  "</html>",
  "</HTML>",
  "<body>",
  "</body>",
  "</head>",
  "<!doctype html>",
  "<hr>",
  "\n\n",
  "\r\n\r\n",
  "\n.\n",
  "\n-- \n",
  "\n--part--\n",
  "\n> ",
  "\u{0}",
  "\u{1a}",
  "\u{feff}",
  "-----Original Message-----",
]

fn expect_every_link_checked(gaps: [Text]) {
  var markup = "<a href=//h0.net>a</a>"
  for at, gap in gaps { markup.add("{gap}<a href=//h{at + 1}.net>a</a>") }
  with_tool(() => {
    write_file("saved", markup)
    result = run_command(each("-d ours saved", "-d ours"), input: markup)
    expect result == CommandResult { exit_code: 1, stdout: report_on(markup) }
    for at in 0..=gaps.size { expect result.stdout.contains("True host: h{at}[.]net") }
  })
}

test "all of the email is checked, whatever seems to end it" (picks: List<u8>) with scenarios {
  expect_every_link_checked(picks.map(pick => copy picked(boundaries, pick)))
}

test "all of an email is checked if it has every seeming end in it, and a long gap" with scenarios {
  expect_every_link_checked(boundaries.map(gap => copy gap) + [" ".repeat(100_000)])
}
