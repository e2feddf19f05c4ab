// Plain versions that repeat their HTML, and so get only a heading.
import server/scenarios
import ../main { expect_mail }

test "a plain text part with the same words as the HTML gets only a heading" with scenarios {
  file = """
    From: alerts@evil.top
    Subject: On hold
    Content-Type: multipart/alternative; boundary=b

    --b
    Content-Type: text/plain; charset=utf-8

    *Dear customer,*

    Go to sikapay.com
    <https://evil.top/pin>.
    --b
    Content-Type: text/html; charset=utf-8

    <p><b>Dear customer,</b></p>
    <p>Go to <a href="https://evil.top/pin">sikapay.com</a>.</p>
    --b--

    """
  expect_mail(file, 1, """
    SUSPICIOUS: 2 warnings.

    MAIL 1
      | From: alerts[@]evil[.]top
      | Subject: On hold

    WARNINGS
      [1] Sender
          Address:   alerts[@]evil[.]top
          - Outside: evil[.]top is not one of the company's domains.

    MAIL 1, PART 1 (plain text, same words as part 2)

    MAIL 1, PART 2 (HTML)

    MESSAGE (links are in «marks», followed by their warning's number)
      | Dear customer,
      |
      | Go to «sikapay[.]com»[2].

    WARNINGS
      [2] Link, on line 2 of the markup
          Label:     sikapay[.]com
          True host: evil[.]top
          Address:   https[:]//evil[.]top/pin
          - Outside: evil[.]top is not one of the company's domains.
          - Disguised: the label shows sikapay[.]com, but the link goes somewhere
            else.

    """)
}

test "a repeat may have stand-ins and addresses, and the HTML may be nested" with scenarios {
  file = """
    From: help@sikapay.com
    Subject: Your statement
    Content-Type: multipart/alternative; boundary=a

    --a
    Content-Type: text/plain; charset=utf-8
    Content-Transfer-Encoding: quoted-printable

    [image: SikaPay]

     - Pay at any caf=C3=A9
     - Write to us <mailto:help@sikapay.com>
    --a
    Content-Type: multipart/related; boundary=r

    --r
    Content-Type: text/html; charset=utf-8
    Content-Transfer-Encoding: base64

    PGltZyBzcmM9Imh0dHBzOi8vc2lrYXBheS5jb20vbG9nby5wbmciIGFsdD0iU2lrYVBheSI+Cjx1
    bD48bGk+UGF5IGF0IGFueSBjYWYmZWFjdXRlOzwvbGk+PGxpPjxhIGhyZWY9Im1haWx0bzpoZWxw
    QHNpa2FwYXkuY29tIj5Xcml0ZSB0byB1czwvYT48L2xpPjwvdWw+CjxpbWcgc3JjPSJodHRwczov
    L3Npa2FwYXkuY29tL2xpbmUucG5nIj4=
    --r--

    --a--

    """
  expect_mail(file, 0, """
    No warnings. That doesn't prove who sent the message.

    MAIL 1
      | From: help[@]sikapay[.]com
      | Subject: Your statement

    MAIL 1, PART 1 (plain text, same words as part 2)

    MAIL 1, PART 2 (HTML)

    MESSAGE (links are in «marks», followed by their warning's number)
      | (image: SikaPay)
      | Pay at any café
      | «Write to us»[ok]
      | (image)

    LINKS WITH NO WARNING
      [ok] Link, on line 2 of the markup
           Label:     Write to us
           Address:   mailto[:]help[@]sikapay[.]com

    """)
}

test "an empty plain version is a repeat, and an attached mail can have one too" with scenarios {
  file = """
    From: kofi@gmail.com
    Content-Type: multipart/mixed; boundary=m

    --m
    Content-Type: multipart/alternative; boundary=a

    --a
    Content-Type: text/plain; charset=utf-8


    --a
    Content-Type: text/html; charset=utf-8

    <div><br></div>
    --a--

    --m
    Content-Type: message/rfc822

    From: help@sikapay.com
    Subject: Prize
    Content-Type: multipart/alternative; boundary=c

    --c
    Content-Type: text/plain; charset=utf-8

    Dial *170*1*1# or call us <tel:0551234567>
    --c
    Content-Type: text/html; charset=utf-8

    <p>Dial *170*1*1# or <a href="tel:0551234567">call us</a></p><p hidden>Weather report</p>
    --c--

    --m--

    """
  expect_mail(file, 1, """
    SUSPICIOUS: 4 warnings.

    MAIL 1
      | From: kofi[@]gmail[.]com

    WARNINGS
      [1] Sender
          Address:   kofi[@]gmail[.]com
          - Outside: gmail[.]com is not one of the company's domains.

    MAIL 1, PART 1 (plain text, same words as part 2)

    MAIL 1, PART 2 (HTML)

    MESSAGE (links are in «marks», followed by their warning's number)
      | (nothing visible)

    MAIL 2 (attached to mail 1)
      | From: help[@]sikapay[.]com
      | Subject: Prize

    MAIL 2, PART 1 (plain text, same words as part 2)

    MAIL 2, PART 2 (HTML)

    MESSAGE (links are in «marks», followed by their warning's number)
      | Dial *170*1*1# or «call us»[2]

    WARNINGS
      [2] Link, on line 1 of the markup
          Label:     call us
          Address:   tel[:]0551234567
          - Phone: it calls or texts a number. Check that the number is the
            company's.

      [3] Phone: the text has the USSD code *170*1*1#, which can move money out of a
          wallet.

      [4] Hidden: the message conceals 1 passage of text, shown below.

    HIDDEN TEXT
      Set not to be displayed, on line 1:
      | Weather report

    """)
}

test "a repeat doesn't change a mail's own warnings" with scenarios {
  file = """
    From: help@sikapay.com
    Subject: Invitation
    Content-Type: multipart/alternative; boundary=b

    --b
    Content-Type: text/plain; charset=utf-8

    Join us on Friday
    --b
    Content-Type: text/html; charset=utf-8

    <p>Join us on Friday</p>
    --b
    Content-Type: text/calendar

    BEGIN:VCALENDAR
    END:VCALENDAR
    --b--

    """
  expect_mail(file, 1, """
    SUSPICIOUS: 1 warning.

    MAIL 1
      | From: help[@]sikapay[.]com
      | Subject: Invitation

    WARNINGS
      [1] Not checked: a file with no name (text/calendar) was not opened.

    MAIL 1, PART 1 (plain text, same words as part 2)

    MAIL 1, PART 2 (HTML)

    MESSAGE (links are in «marks», followed by their warning's number)
      | Join us on Friday

    """)
}

test "a repeat may have a field's words, but not a path that the report would drop" with scenarios {
  file = """
    From: help@sikapay.com
    Content-Type: multipart/mixed; boundary=b

    --b

    [image: Logo] Name Ama
    --b
    Content-Type: text/html

    <img alt=Logo> Name <input value=Ama>
    --b

    Help <https://sikapay.com/PIN/../>
    --b
    Content-Type: text/html

    <a href="https://sikapay.com/PIN/../">Help</a>
    --b--

    """
  expect_mail(file, 0, """
    No warnings. That doesn't prove who sent the message.

    MAIL 1
      | From: help[@]sikapay[.]com

    MAIL 1, PART 1 (plain text, same words as part 2)

    MAIL 1, PART 2 (HTML)

    MESSAGE (links are in «marks», followed by their warning's number)
      | (image: Logo) Name (box: Ama)

    MAIL 1, PART 3 (plain text)

    MESSAGE (links are in «marks», followed by their warning's number)
      | Help <«https[:]//sikapay[.]com/PIN/.[.]/»[ok]>

    LINKS WITH NO WARNING
      [ok] Address in the text
           Label:     https[:]//sikapay[.]com/PIN/.[.]/
           True host: sikapay[.]com
           Address:   https[:]//sikapay[.]com/

    MAIL 1, PART 4 (HTML)

    MESSAGE (links are in «marks», followed by their warning's number)
      | «Help»[ok]

    LINKS WITH NO WARNING
      [ok] Link, on line 1 of the markup
           Label:     Help
           True host: sikapay[.]com
           Address:   https[:]//sikapay[.]com/

    """)
}
