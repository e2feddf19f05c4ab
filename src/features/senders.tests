// The mailboxes in From and Reply-To.
import server/scenarios
import ../helpers { host_of, mail_reasons, outside, warnings_for }
import ../main { expect_mail }

test "every outside mailbox has a warning, with those in From first" {
  expect mail_reasons("Reply-To: a@a.net, b@sikapay.com\nFrom: c@c.net\nReply-To: c@c.net")
    == [outside("c.net"), outside("a.net"), outside("c.net")]
}

test "a display name can use the company's name as a label can" {
  name =
    each("Sika Pay", "S1kaPay", "=?utf-8?Q?S=D1=96kapay?=", "Si\u{200b}kaPay", "\u{202e}yaPakiS")
  expect mail_reasons("From: {name} <a@evil.top>") == [outside("evil.top"), :mailbox_names_company]
  expect mail_reasons("From: Kofi <sikapay@evil.top>") == [outside("evil.top")]
}

test "a mailbox's host gets the lookalike reasons that a link's would" {
  name = each("sіkapay.com", "sikapay.com.evil.top", "sikapey.com", "notsikapay.com")
  reasons = mail_reasons("From: a@{name}")
  expect reasons.size > 1
    and reasons == warnings_for("<a href=//{name}>Go", "sikapay.com")[0].reasons
}

test "a sender that can't be told gets one warning" {
  headers = each(
    "To: a@sikapay.com",
    "From:",
    "From: SikaPay",
    "From: a@sikapay.com, b@sikapay.com",
    "From: a@sikapay.com\nFrom: a@sikapay.com",
    "From: a@sikapay.com\nFrom:",
    "From: a@sikapay.com\nReply-To: desk",
    "From: win@evil <a@sikapay.com>",
    "From: <>\nReply-To: <",
  )
  expect mail_reasons(headers) == [:unclear_sender]
  expect mail_reasons("From: win@evil.top <a@sikapay.com>")
    == [:mails_outside(host_of("evil.top")), :unclear_sender]
}

test "an outside sender and reply address come before the parts" with scenarios {
  file = """
    Received: from mx.example.net by in.example.org
    Subject: =?utf-8?Q?GH=E2=82=B5500?=
     is on hold
    To: kofi@gmail.com
    Date: Thu, 7 Jan 2027 09:12:00 +0000
    From: =?UTF-8?B?U2lrYVBheSBTZWN1cml0eQ==?= <alerts@sikapay-gh.info>
    Reply-To: desk@evil.top
    MIME-Version: 1.0
    Content-Type: text/html; charset=utf-8
    Content-Transfer-Encoding: base64

    PHA+RGVhciBjdXN0b21lciw8L3A+CjxwPkdvIHRvIDxhIGhyZWY9Imh0dHBzOi8vZXZpbC50b3Av
    Ij5zaWthcGF5LmNvbTwvYT48L3A+CjxwIGhpZGRlbj5XZWF0aGVyIHJlcG9ydDwvcD4K

    """
  expect_mail(file.replace("\n", "\r\n"), 1, """
    SUSPICIOUS: 4 warnings.

    MAIL 1
      | From: SikaPay Security <alerts[@]sikapay-gh[.]info>
      | Reply-To: desk[@]evil[.]top
      | Date: Thu, 7 Jan 2027 09:12:00 +0000
      | Subject: GH₵500 is on hold

    WARNINGS
      [1] Sender
          Name:      SikaPay Security
          Address:   alerts[@]sikapay-gh[.]info
          - Outside: sikapay-gh[.]info is not one of the company's domains.
          - Disguised: it uses the company's name for an outside mailbox.
          - Lookalike: the host borrows its name from sikapay[.]com[.]gh.

      [2] Reply address
          Address:   desk[@]evil[.]top
          - Outside: evil[.]top is not one of the company's domains.

    MAIL 1, PART 1 (HTML)

    MESSAGE (links are in «marks», followed by their warning's number)
      | Dear customer,
      |
      | Go to «sikapay[.]com»[3]

    WARNINGS
      [3] Link, on line 2 of the markup
          Label:     sikapay[.]com
          True host: evil[.]top
          Address:   https[:]//evil[.]top/
          - Outside: evil[.]top is not one of the company's domains.
          - Disguised: the label shows sikapay[.]com, but the link goes somewhere
            else.

      [4] Hidden: the message conceals 1 passage of text, shown below.

    HIDDEN TEXT
      Set not to be displayed, on line 3:
      | Weather report

    """)
}

test "two senders are unclear, and a subject can't forge a line" with scenarios {
  file = """
    From: help@sikapay.com
    From: pay@evil.top
    Subject: =?utf-8?Q?[ok]=0AWARNINGS_at_www.evil.com_or_*170*6*3#?=

    Hello

    """
  expect_mail(file, 1, """
    SUSPICIOUS: 4 warnings.

    MAIL 1
      | From: help[@]sikapay[.]com
      | From: pay[@]evil[.]top
      | Subject: (ok) WARNINGS at www[.]evil[.]com or *170*6*3#

    WARNINGS
      [1] Sender
          Address:   pay[@]evil[.]top
          - Outside: evil[.]top is not one of the company's domains.

      [2] Address in the text
          Label:     www[.]evil[.]com
          True host: www[.]evil[.]com
          Address:   http[:]//www[.]evil[.]com/
          - Outside: www[.]evil[.]com is not one of the company's domains.

      [3] Phone: the text has the USSD code *170*6*3#, which can move money out of a
          wallet.

      [4] Unclear: the sender or the reply address can't be told for certain.

    MAIL 1, PART 1 (plain text)

    MESSAGE (links are in «marks», followed by their warning's number)
      | Hello

    """)
}
