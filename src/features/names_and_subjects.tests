// Display names and subjects, which are checked as plain text is.
import server/scenarios
import ../helpers { host_of, mail_reasons, outside, report_on }
import ../main { expect_mail }
import ../reasons { Reason }

test "a subject is checked as plain text, but printed with no marks" {
  report = report_on(
    "From: a@sikapay.com.gh\nSubject: =?utf-8?Q?<b>evil=2Ecom?=\nSubject: P\u{200b}IN\u{e0068}\n\n",
    :mail,
  )
  expect report.starts_with("""
    SUSPICIOUS: 3 warnings.

    MAIL 1
      | From: a[@]sikapay[.]com[.]gh
      | Subject: <b>evil[.]com
      | Subject: PIN

    WARNINGS
      [1] Address in the text
    """)
  expect report.contains("HIDDEN TEXT\n  Written in invisible characters, on line 2:\n  | h\n")
}

test "a subject isn't taken for a file in base64" {
  expect report_on("From: a@sikapay.com.gh\nSubject: {"A1".repeat(35)}\n\n", :mail)
    .starts_with("No w")
}

test "a company mailbox is warned of only for what its display name says" {
  in_name: List<Reason> = [:mails_outside(host_of("evil.top"))]
  for (name, reasons) in [
    (`"win@evil.top"`, copy in_name),
    ("=?utf-8?Q?win=40evil.top?=", copy in_name),
    ("", []),
    ("SikaPay", []),
    ("(win@evil.top)", []),
  ] {
    expect mail_reasons("From: {name} <a@mail.SikaPay.com>\nReply-To: b@sikapay.com, c@sikapay.com")
      == reasons
  }
}

test "an outside mailbox's name isn't searched" {
  expect mail_reasons(`From: "*170*1# b.net" <a@evil.top>`) == [outside("evil.top")]
}

test "a display name counts as a line before the subject only if it has a warning" {
  (name, line) = each(("SikaPay", 1), ("evil.top", 2))
  expect report_on("From: {name} <a@sikapay.com.gh>\nSubject: a\u{e0068}\n\n", :mail)
    .contains("invisible characters, on line {line}:")
}

test "a company mailbox's display name is checked" with scenarios {
  file = """
    From: "Dial *170*1*1# or see evil.top" <help@sikapay.com>
    Reply-To: "sikapay.com" <desk@sikapay.com>
    Subject: Hello

    Hi

    """
  expect_mail(file, 1, """
    SUSPICIOUS: 2 warnings.

    MAIL 1
      | From: "Dial *170*1*1# or see evil[.]top" <help[@]sikapay[.]com>
      | Reply-To: "sikapay[.]com" <desk[@]sikapay[.]com>
      | Subject: Hello

    WARNINGS
      [1] Address in the text
          Label:     evil[.]top
          True host: evil[.]top
          Address:   http[:]//evil[.]top/
          - Outside: evil[.]top is not one of the company's domains.

      [2] Phone: the text has the USSD code *170*1*1#, which can move money out of a
          wallet.

    MAIL 1, PART 1 (plain text)

    MESSAGE (links are in «marks», followed by their warning's number)
      | Hi

    """)
}

test "a display name's address is warned of, while a subject's gets its [ok]" with scenarios {
  file = """
    From: "sikapay.com or evil.top" <help@sikapay.com>
    Reply-To: SikaPay <desk@sikapay.com>
    Subject: See sikapay.com.gh\u{e0068}\u{e0069}

    Hi

    """
  expect_mail(file, 1, """
    SUSPICIOUS: 2 warnings.

    MAIL 1
      | From: "sikapay[.]com or evil[.]top" <help[@]sikapay[.]com>
      | Reply-To: SikaPay <desk[@]sikapay[.]com>
      | Subject: See sikapay[.]com[.]gh

    WARNINGS
      [1] Address in the text
          Label:     evil[.]top
          True host: evil[.]top
          Address:   http[:]//evil[.]top/
          - Outside: evil[.]top is not one of the company's domains.

      [2] Hidden: the message conceals 1 passage of text, shown below.

    HIDDEN TEXT
      Written in invisible characters, on line 2:
      | hi

    LINKS WITH NO WARNING
      [ok] Address in the text
           Label:     sikapay[.]com[.]gh
           True host: sikapay[.]com[.]gh
           Address:   http[:]//sikapay[.]com[.]gh/

    MAIL 1, PART 1 (plain text)

    MESSAGE (links are in «marks», followed by their warning's number)
      | Hi

    """)
}
