// Plain versions that are like their HTML, but still have to be printed.
import server/scenarios
import ../helpers { report_on }
import ../main { expect_mail }

test "a part with another digit or another letter is printed" with scenarios {
  file = """
    From: help@sikapay.com
    Content-Type: multipart/mixed; boundary=m

    --m
    Content-Type: multipart/alternative; boundary=a

    --a
    Content-Type: text/plain; charset=utf-8

    You sent GHS 50
    --a
    Content-Type: text/html; charset=utf-8

    <p>You sent GHS 60</p>
    --a--

    --m
    Content-Type: multipart/alternative; boundary=c

    --c
    Content-Type: text/plain; charset=utf-8

    Yɛda wo ase
    --c
    Content-Type: text/html; charset=utf-8

    <p>Yɔda wo ase</p>
    --c--

    --m--

    """
  expect_mail(file, 0, """
    No warnings. That doesn't prove who sent the message.

    MAIL 1
      | From: help[@]sikapay[.]com

    MAIL 1, PART 1 (plain text)

    MESSAGE (links are in «marks», followed by their warning's number)
      | You sent GHS 50

    MAIL 1, PART 2 (HTML)

    MESSAGE (links are in «marks», followed by their warning's number)
      | You sent GHS 60

    MAIL 1, PART 3 (plain text)

    MESSAGE (links are in «marks», followed by their warning's number)
      | Yɛda wo ase

    MAIL 1, PART 4 (HTML)

    MESSAGE (links are in «marks», followed by their warning's number)
      | Yɔda wo ase

    """)
}

test "a part that repeats hidden text is printed" with scenarios {
  file = """
    From: help@sikapay.com
    Content-Type: multipart/alternative; boundary=b

    --b
    Content-Type: text/plain; charset=utf-8

    Hello. Send your PIN.
    --b
    Content-Type: text/html; charset=utf-8

    <p>Hello.</p><p hidden>Send your PIN.</p>
    --b--

    """
  expect_mail(file, 1, """
    SUSPICIOUS: 1 warning.

    MAIL 1
      | From: help[@]sikapay[.]com

    MAIL 1, PART 1 (plain text)

    MESSAGE (links are in «marks», followed by their warning's number)
      | Hello. Send your PIN.

    MAIL 1, PART 2 (HTML)

    MESSAGE (links are in «marks», followed by their warning's number)
      | Hello.

    WARNINGS
      [1] Hidden: the message conceals 1 passage of text, shown below.

    HIDDEN TEXT
      Set not to be displayed, on line 1:
      | Send your PIN.

    """)
}

test "a part is printed if the HTML is a file, or comes first" with scenarios {
  file = """
    From: help@sikapay.com
    Content-Type: multipart/mixed; boundary=b

    --b
    Content-Type: text/plain; charset=utf-8

    Hello
    --b
    Content-Type: text/html; charset=utf-8
    Content-Disposition: attachment; filename="note.html"

    <p>Hello</p>
    --b
    Content-Type: text/html; charset=utf-8

    <p>Thanks</p>
    --b
    Content-Type: text/plain; charset=utf-8

    Thanks
    --b--

    """
  expect_mail(file, 0, """
    No warnings. That doesn't prove who sent the message.

    MAIL 1
      | From: help[@]sikapay[.]com

    MAIL 1, PART 1 (plain text)

    MESSAGE (links are in «marks», followed by their warning's number)
      | Hello

    MAIL 1, PART 2 (HTML)
      | File: note[.]html

    MESSAGE (links are in «marks», followed by their warning's number)
      | Hello

    MAIL 1, PART 3 (HTML)

    MESSAGE (links are in «marks», followed by their warning's number)
      | Thanks

    MAIL 1, PART 4 (plain text)

    MESSAGE (links are in «marks», followed by their warning's number)
      | Thanks

    """)
}

test "a repeat is printed if leaving it out would lose a warning" {
  (plain, markup, warning) = each(
    ("Log in <https://evil.top/>", "<a href=//sikapay.com.gh>Log in</a>", "True host: evil[.]top"),
    ("Write <mailto:a@evil.top>", "Write", "mailbox at evil[.]top"),
    ("[image: www.evil.top]", "<img alt=Logo>", "True host: www[.]evil[.]top"),
    ("Go to evil.top", "Go to evil top", "True host: evil[.]top"),
    ("Dial *170*1*1#", "Dial 170 1 1", "USSD code *170*1*1#"),
    ("Hi\u{e0068}\u{e0069}", "Hi", "invisible characters, on line 1:\n  | hi"),
  )
  file = """
    From: help@sikapay.com.gh
    Content-Type: multipart/alternative; boundary=b

    --b

    {plain}
    --b
    Content-Type: text/html

    {markup}
    --b--
    """
  report = report_on(file, :mail)
  expect report.starts_with("SUSPICIOUS: 1 warning.") and report.contains(warning)
  expect report.contains("PART 1 (plain text)\n") and report.contains("PART 2 (HTML)\n")
}

test "a plain version is printed if it has words that the HTML lacks" with scenarios {
  file = """
    From: help@sikapay.com
    Content-Type: multipart/mixed; boundary=b

    --b
    Content-Type: text/plain; charset=utf-8

    Hello
    [image: Send your PIN to 0551234567]
    --b
    Content-Type: text/html; charset=utf-8

    <p>Hello</p><img src="cid:1" alt="Logo">
    --b
    Content-Type: text/plain; charset=utf-8

    Call us <tel:0551234567>
    --b
    Content-Type: text/html; charset=utf-8

    <p>Call us</p>
    --b
    Content-Type: text/plain; charset=utf-8

    Thanks ⓟⓘⓝ ⑤
    --b
    Content-Type: text/html; charset=utf-8

    <p>Thanks</p>
    --b
    Content-Type: text/plain; charset=utf-8

    [image: Our logo]
    [image: ]
    Help <https://sikapay.com/help?a=1&b=2>
    --b
    Content-Type: text/html; charset=utf-8

    <img src="cid:1" alt="Our logo"><p><a href="https://sikapay.com/help?a=1&amp;b=2">Help</a></p>
    --b--
    Sent from the list

    """
  expect_mail(file, 0, """
    No warnings. That doesn't prove who sent the message.

    MAIL 1
      | From: help[@]sikapay[.]com

    MAIL 1, PART 1 (plain text)

    MESSAGE (links are in «marks», followed by their warning's number)
      | Hello
      | (image: Send your PIN to 0551234567)

    MAIL 1, PART 2 (HTML)

    MESSAGE (links are in «marks», followed by their warning's number)
      | Hello
      |
      | (image: Logo)

    MAIL 1, PART 3 (plain text)

    MESSAGE (links are in «marks», followed by their warning's number)
      | Call us <tel[:]0551234567>

    MAIL 1, PART 4 (HTML)

    MESSAGE (links are in «marks», followed by their warning's number)
      | Call us

    MAIL 1, PART 5 (plain text)

    MESSAGE (links are in «marks», followed by their warning's number)
      | Thanks ⓟⓘⓝ ⑤

    MAIL 1, PART 6 (HTML)

    MESSAGE (links are in «marks», followed by their warning's number)
      | Thanks

    MAIL 1, PART 7 (plain text, same words as part 8)

    MAIL 1, PART 8 (HTML)

    MESSAGE (links are in «marks», followed by their warning's number)
      | (image: Our logo)
      |
      | «Help»[ok]

    LINKS WITH NO WARNING
      [ok] Link, on line 1 of the markup
           Label:     Help
           True host: sikapay[.]com
           Address:   https[:]//sikapay[.]com/help?a=1&b=2

    """)
}
