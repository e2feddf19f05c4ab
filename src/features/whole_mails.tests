// A mail's own warnings, its parts, its files and the mails that come with it.
import server/scenarios
import ../helpers { mail_reasons, outside }
import ../mail as mails
import ../main { expect_mail }
import ../reasons { Reason }

test "an honest mail has no warnings" with scenarios {
  file = """
    Authentication-Results: mx.example.net; dmarc=pass
    From: SikaPay <news@mail.sikapay.com.gh>
    To: kofi@gmail.com
    Subject: New on sikapay.com
    Content-Type: text/plain; charset=ISO-8859-1
    Content-Transfer-Encoding: quoted-printable

    Pay at any caf=E9.
    See <https://sika=
    pay.com/shops?id=3D4>

    """
  expect_mail(file, 0, """
    No warnings. That doesn't prove who sent the message.

    MAIL 1
      | From: SikaPay <news[@]mail[.]sikapay[.]com[.]gh>
      | Subject: New on sikapay[.]com

    LINKS WITH NO WARNING
      [ok] Address in the text
           Label:     sikapay[.]com
           True host: sikapay[.]com
           Address:   http[:]//sikapay[.]com/

    MAIL 1, PART 1 (plain text)

    MESSAGE (links are in «marks», followed by their warning's number)
      | Pay at any café.
      | See <«https[:]//sikapay[.]com/shops?id=4»[ok]>

    LINKS WITH NO WARNING
      [ok] Address in the text
           Label:     https[:]//sikapay[.]com/shops?id=4
           True host: sikapay[.]com
           Address:   https[:]//sikapay[.]com/shops?id=4

    """)
}

test "a mail's own warnings are in order" {
  headers = """
    Date: =?x?Q?a?=
    Content-Type: image/png
    Authentication-Results: mx; dmarc=fail
    Subject: *1*1# or c.net
    Reply-To: b@b.net, ?
    From: a@a.net
    """
  expect mail_reasons(headers) == [
    outside("a.net"),
    outside("b.net"),
    outside("c.net"),
    :code_in_text("*1*1#"),
    :unclear_sender,
    :failed_dmarc,
    :unopened_file(mails.File { name: none, media_type: "image/png" }),
    :damaged_mail,
  ]
}

test "every text part is checked, and every other file is warned of" with scenarios {
  file = """
    Authentication-Results: mx.example.net; spf=none;
     DMARC=FAIL header.from=sikapay.com
    From: SikaPay <help@sikapay.com>
    Subject: Your refund
    Content-Type: multipart/mixed; boundary="out"

    This is a message in MIME format.
    --out
    Content-Type: multipart/alternative; boundary="in"

    --in
    Content-Type: text/plain

    Claim at www.evil.com
    --in
    Content-Type: text/html

    <a href="https://sikapay.com/">Claim</a>
    --in--
    --out
    Content-Type: application/pdf
    Content-Disposition: attachment; filename="refund.pdf"
    Content-Transfer-Encoding: base64

    JVBERi0xLjQK
    --out
    Content-Type: text/html
    Content-Disposition: attachment; filename="claim.html"

    <a href="https://evil.top/pin">Go on</a>
    --out
    Content-Type: image/png
    Content-Transfer-Encoding: base64

    iVBORw0KGgo=
    --out--

    """
  expect_mail(file, 1, """
    SUSPICIOUS: 5 warnings.

    MAIL 1
      | From: SikaPay <help[@]sikapay[.]com>
      | Subject: Your refund

    WARNINGS
      [1] Forged: a mail server says that the sender failed its DMARC check.

      [2] Not checked: the file "refund[.]pdf" (application/pdf) was not opened.

      [3] Not checked: a file with no name (image/png) was not opened.

    MAIL 1, PART 1 (plain text)

    MESSAGE (links are in «marks», followed by their warning's number)
      | Claim at «www[.]evil[.]com»[4]

    WARNINGS
      [4] Address in the text
          Label:     www[.]evil[.]com
          True host: www[.]evil[.]com
          Address:   http[:]//www[.]evil[.]com/
          - Outside: www[.]evil[.]com is not one of the company's domains.

    MAIL 1, PART 2 (HTML)

    MESSAGE (links are in «marks», followed by their warning's number)
      | «Claim»[ok]

    LINKS WITH NO WARNING
      [ok] Link, on line 1 of the markup
           Label:     Claim
           True host: sikapay[.]com
           Address:   https[:]//sikapay[.]com/

    MAIL 1, PART 3 (HTML)
      | File: claim[.]html

    MESSAGE (links are in «marks», followed by their warning's number)
      | «Go on»[5]

    WARNINGS
      [5] Link, on line 1 of the markup
          Label:     Go on
          True host: evil[.]top
          Address:   https[:]//evil[.]top/pin
          - Outside: evil[.]top is not one of the company's domains.

    """)
}

test "each part is read alone, even in a mail that's cut short" with scenarios {
  file = """
    From: help@sikapay.com
    Content-Type: multipart/mixed; boundary=b

    --b
    Content-Type: text/html

    <style>a \{ display: none }</style><p>Hello</p><!--
    --b
    Content-Type: text/html

    <a href="https://evil.top/">Claim</a>

    """
  expect_mail(file, 1, """
    SUSPICIOUS: 2 warnings.

    MAIL 1
      | From: help[@]sikapay[.]com

    WARNINGS
      [1] Unclear: some of this mail is damaged or in an unknown encoding, so the
          customer may have seen something else.

    MAIL 1, PART 1 (HTML)

    MESSAGE (links are in «marks», followed by their warning's number)
      | Hello

    MAIL 1, PART 2 (HTML)

    MESSAGE (links are in «marks», followed by their warning's number)
      | «Claim»[2]

    WARNINGS
      [2] Link, on line 1 of the markup
          Label:     Claim
          True host: evil[.]top
          Address:   https[:]//evil[.]top/
          - Outside: evil[.]top is not one of the company's domains.

    """)
}

test "an attached mail comes after the parts of the mail that it's in" with scenarios {
  file = """
    From: Kofi <kofi@gmail.com>
    Subject: Fwd: Prize
    Content-Type: multipart/mixed; boundary=b

    --b
    Content-Type: message/rfc822

    From: "help@sikapay.com" <win@evil.top>
    Subject: Prize
    Content-Type: text/html

    <p>Dial *170*1*1# to win</p>
    --b
    Content-Type: text/plain

    Is this true?
    --b--

    """
  expect_mail(file, 1, """
    SUSPICIOUS: 3 warnings.

    MAIL 1
      | From: Kofi <kofi[@]gmail[.]com>
      | Subject: Fwd: Prize

    WARNINGS
      [1] Sender
          Name:      Kofi
          Address:   kofi[@]gmail[.]com
          - Outside: gmail[.]com is not one of the company's domains.

    MAIL 1, PART 1 (plain text)

    MESSAGE (links are in «marks», followed by their warning's number)
      | Is this true?

    MAIL 2 (attached to mail 1)
      | From: "help[@]sikapay[.]com" <win[@]evil[.]top>
      | Subject: Prize

    WARNINGS
      [2] Sender
          Name:      help[@]sikapay[.]com
          Address:   win[@]evil[.]top
          - Outside: evil[.]top is not one of the company's domains.
          - Disguised: it uses the company's name for an outside mailbox.

    MAIL 2, PART 1 (HTML)

    MESSAGE (links are in «marks», followed by their warning's number)
      | Dial *170*1*1# to win

    WARNINGS
      [3] Phone: the text has the USSD code *170*1*1#, which can move money out of a
          wallet.

    """)
}

test "a second mail is one warning, after those for the files" {
  first = "From: a@sikapay.com\nContent-Type: multipart/mixed; boundary=b\n\n"
    + "--b\nContent-Type: a/b\n\n--b--\n"
  expect mail_reasons(first.repeat(3))
    == List.filled(3, Reason.unopened_file(mails.File { name: none, media_type: "a/b" }))
      + [:second_mail, :damaged_mail]
}

test "a second mail in the file isn't dropped in silence" with scenarios {
  file = """
    From a@b Sat Jan  9 10:00:00 2027
    From: help@sikapay.com
    Content-Type: multipart/mixed; boundary=b

    --b

    Hello
    --b--

    From a@b Sat Jan  9 10:05:00 2027
    From: win@evil.top

    Log in at https://evil.top/

    """
  expect_mail(file, 1, """
    SUSPICIOUS: 1 warning.

    MAIL 1
      | From: help[@]sikapay[.]com

    WARNINGS
      [1] Not checked: another mail seems to follow this one, and was not read. Save
          each mail in its own file, and check that.

    MAIL 1, PART 1 (plain text)

    MESSAGE (links are in «marks», followed by their warning's number)
      | Hello

    """)
}
