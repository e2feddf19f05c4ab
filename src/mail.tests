import codec

fn only_mail(file: [u8]) -> Mail {
  [mail] = unpack(file) else panic("expected one mail")
  mail
}

fn texts(mail: Mail) -> List<Text> { mail.parts.map(part => copy part.text.trim()) }

fn printed(mail: Mail) -> List<Text> {
  mail.headers.map(header => "{header.name.title}: {header.text}")
}

test "a mail has to begin with a header" {
  expect has_headers(each("To: a", "A : b\r\n\r\n", "From a@b Thu 09:12\nTo: a\n", "\u{feff}To:\n"))
  expect not has_headers(
    each("", "<p>Hello</p>\n", "\nTo: a\n", "Dear Ama: hi\nTo: a\n", "From me\n\n")
  )
}

test "each of the four headers is kept, in their own order and on one line" {
  file = "From a@b Thu 09:12\nSUBJECT: a\n\tb\nTo: c\ndate : d\nSubject: =?utf-8?Q?e=0D=0Af?=\n"
    + "Reply-To: g\nFrom: h\nX-From: i\nFrom: j\n\nFrom: k"
  mail = only_mail(file.replace("\n", each("\n", "\r\n")))
  expect printed(mail)
    == ["From: h", "From: j", "Reply-To: g", "Date: d", "Subject: a b", "Subject: e f"]
  expect texts(mail) == ["From: k"] and not mail.is_damaged
}

test "a mail that was saved with a byte order mark is read as any other" {
  file = "Subject: GH₵5\r\n\r\nɛ"
  utf16 = "\u{feff}{file}".to_utf16().flat_map(unit => unit.le_bytes().list())
  expect unpack(each(utf16, concat(["\u{feff}", file]))) == unpack(file)
}

test "a part goes by its declared type, whatever its name or its contents" {
  expect only_mail("To: a\n\n<p>").parts == [Part { kind: :plain, file_name: none, text: "<p>" }]
  expect only_mail("Content-Type: (a) TEXT/Html; name=a.pdf\n\nb").parts
    == [Part { kind: :html, file_name: "a.pdf", text: "b" }]
  expect only_mail("Content-Type: Image/PNG; name=a.html\nContent-Transfer-Encoding: base64\n\n<p>")
    == Mail { has_unclear_sender: true, files: [File { name: "a.html", media_type: "image/png" }] }
}

test "a file's name is decoded, and nothing is taken off it" {
  parameter = each(
    `filename="../é b.pdf"`,
    `filename="=?utf-8?Q?../=C3=A9=0Ab.pdf?="`,
    `filename*=UTF-8''..%2F%C3%A9%0D%0Ab.pdf`,
    `filename*0*=iso-8859-1'fr'..%2F%E9; filename*1=" b.pdf"`,
  )
  expect only_mail("Content-Type: a/b; name=c\nContent-Disposition: inline; {parameter}\n\n")
    == Mail { has_unclear_sender: true, files: [File { name: "../é b.pdf", media_type: "a/b" }] }
}

test "damage is noted, and the text is still read" {
  flaw = each(
    "Stray line\nTo: b",
    "X: b\rReply-To: c",
    "Content-Type: html",
    "Content-Type: text/plain\nContent-Type: text/html",
    "Content-Transfer-Encoding: 7bit\nContent-Transfer-Encoding: base64",
    "Content-Transfer-Encoding: x-uuencode",
    "Content-Type: text/plain; charset=koi8-r",
    "Content-Type: text/plain; name*=koi8-r''a",
    "Content-Type: text/plain; name*=x-unknown''a",
    "Content-Type: text/plain; name*0=a; name*2=c",
    "Content-Type: text/plain; name==?koi8-r?Q?a?=",
    "Subject: =?koi8-r?Q?a?=",
  )
  mail = only_mail("To: a\n{flaw}\n\nHello")
  expect mail.is_damaged and texts(mail) == ["Hello"]
}

test "a body with no blank line before it is damage, but a mail with no body isn't" {
  mail = only_mail("To: a\nGo to evil.com\n\nnow")
  expect mail.is_damaged and texts(mail) == ["Go to evil.com\n\nnow"]
  expect not only_mail(each("To: a", "To: a\n", "To: a\r\n\r\n")).is_damaged
}

test "a failed DMARC check counts in any result, and a pass doesn't undo it" {
  failure = each("dmarc=fail", "spf=none;\n DMARC=FAIL header.from=a.com", "dmarc = fail")
  passed = "Authentication-Results: mx; dmarc=pass; spf=fail\n"
  expect only_mail("{passed}authentication-results: mx; {failure}\n{passed}\n").has_failed_dmarc
  expect not only_mail("{passed}Subject: {failure}\n\n{failure}").has_failed_dmarc
}

const mixed = "Content-Type: multipart/mixed; boundary=b\n\n"

test "only a whole line is a boundary, and text outside the parts is left out" {
  file = "{mixed}before\n--b \t\n\n--bc\n --b\na--b\n--b--c\n--b\n\nd\n--b--\nafter\n-- \nAma"
  mail = only_mail(file.replace("\n", each("\n", "\r\n")))
  expect mail.parts.map(part => part.text.replace("\r", "")) == ["--bc\n --b\na--b\n--b--c", "d"]
  expect not mail.is_damaged
}

test "a part with no type is plain text, even in a digest" {
  mail = only_mail("Content-Type: multipart/digest; boundary=b\n\n--b\n\nTo: a\n--b--")
  expect mail.parts == [Part { kind: :plain, file_name: none, text: "To: a" }]
}

test "a part's own From or DMARC result isn't the mail's" {
  mail = only_mail("{mixed}--b\nFrom: a@b.com\nAuthentication-Results: dmarc=fail\n\n--b--")
  expect mail.headers == [] and mail.senders == [] and not mail.has_failed_dmarc
}

test "a broken multipart is damage, and all its parts are still read" {
  parts = "--b\n\none\n--b\n\ntwo\n"
  mail = only_mail(
    each(
      "{mixed}{parts}",
      "{mixed}--b\n\none\n--b--\n--b\n\ntwo\n--b--\n",
      "{mixed}--b\none\n--b\n\ntwo\n--b--\n",
      "{mixed}--b\n{mixed}{parts}--b--\n--b--\n",
      "{mixed}--b\n{mixed.replace("=b", "=c")}--c\n\none\n--b\n\ntwo\n--b--\n",
      "{mixed}--b junk\n\nunseen\n{parts}--b--\n",
      "{mixed}a\r--b\r\runseen\n{parts}--b--\n",
      "{mixed.replace("=b", "=b; boundary=c")}--c\n\nunseen\n--c--\n{parts}--b--\n",
      "Content-Transfer-Encoding: base64\n{mixed}{parts}--b--\n",
      "Content-Transfer-Encoding: base64\n{mixed}{codec.base64("{parts}--b--")}",
    )
  )
  expect mail.is_damaged and texts(mail) == ["one", "two"]
}

test "a multipart with no parts is damage, and is read as plain text" {
  mail = only_mail(
    "Content-Type: multipart/mixed{each("", "; boundary=b", `; boundary=""`)}\n\n--\n--c\none"
  )
  expect mail.is_damaged and texts(mail) == ["--\n--c\none"]
}

const attached = "Content-Type: message/rfc822\n\n"

test "a From line is a second mail only if it's skipped after a closing boundary" {
  closed = "--b\n\na\n--b--\n"
  line = each("From a", "fROM:", "a\rFrom: b")
  expect only_mail("{mixed}{closed}{line}").has_second_mail
  expect only_mail("{mixed.replace("=b", "=c")}--c\n{mixed}{closed}{line}\n--c--").has_second_mail
  expect unpack("{attached}{mixed}{closed}{line}").map(mail => mail.has_second_mail)
    == [false, true]

  expect not only_mail(
    each("{mixed}{line}\n{closed}", "{mixed}--b\n\n{line}\n--b--", "{mixed}--b--\n{line}")
  ).has_second_mail
}

test "a line that's only like a From line isn't a second mail" {
  line = each("From", "Fromage", " From a", ">From a", "Sent From: a")
  expect not only_mail("{mixed}--b\n\na\n--b--\n{line}\n").has_second_mail
}

test "an attached mail has its own damage, but its encoding is that of the mail it's in" {
  expect unpack("{attached}To: a\nstray").map(mail => mail.is_damaged) == [false, true]

  mails = unpack("Content-Transfer-Encoding: base64\n{attached}!{codec.base64("To: a\n\nHi")}")
  expect mails.map(mail => mail.is_damaged) == [true, false] and texts(mails[1]) == ["Hi"]
}

test "an attached mail with no headers is still read" {
  mails = unpack("{attached}{each("", "\n")}Go to evil.com")
  expect mails[1].has_unclear_sender and texts(mails[1]) == ["Go to evil.com"]
}

test "mails and multiparts can nest to any depth" {
  depth = 3000
  var file = ""
  for level in 0..depth {
    file.add("{mixed.replace("=b", "=b{level}")}--b{level}\n{attached}")
  }

  file.add("To: a\n\nHi")
  for level in reverse 0..depth { file.add("\n--b{level}--") }

  mails = unpack(file)
  expect mails.size == depth + 1 and not mails.any(mail => mail.is_damaged)
  expect mails[depth].parent == depth - 1 and texts(mails[depth]) == ["Hi"]
}

test "text that's taken for a part's headers isn't passed over in silence" {
  text = each("Note: dial *170*1#", "https://evil.top/\n\nHi", "From SikaPay: hi\n\nHi")
  expect only_mail("{mixed}--b\n{text}\n--b--").is_damaged
}

test "a mail whose lines end in carriage returns alone is damaged, but is still read" {
  mail = only_mail("{mixed}--b\n\none\n--b--\n".replace("\n", "\r"))
  expect mail.is_damaged and texts(mail) == ["one"]
}

test "an attached mail's byte order mark isn't damage" {
  expect unpack("{attached}\u{feff}From: a@b.com\n\nHi") == unpack("{attached}From: a@b.com\n\nHi")
}
