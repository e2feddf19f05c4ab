import ./helpers { host_of, link_to, mail_reasons, outside, reasons_for, warnings_for }
import ./lookalike { Imitation }
import ./mail as mails

test "links that can be seen come first" {
  found = warnings_for("<a href=//a.com></a><a href=//b.com>b</a> <a href=//c.com>c</a>")
  expect found.map(warning => warning.link) == [1, 2, 0]
}

test "a lookalike host is explained, however it's written" {
  imitation = Imitation { domain: "sikapay.com.gh", trick: :similar_letters }
  found = link_to(each("//s&#x456;kapay.net", "//s%D1%96kapay.net", "//xn--skapay-pvf.net"))
  expect found
    == [outside("xn--skapay-pvf.net"), :imitates(imitation), :foreign_letters("s\u{456}kapay.net")]
  expect found[2].explanation().ends_with("with \u{456} (Cyrillic U+0456).")
}

test "a lookalike name in the text is a warning, even if it's split among tags" {
  expect reasons_for("Dear S<b>&#x456;</b>kaPay user") == [:counterfeit_name("S\u{456}kaPay")]
}

test "each problem with the whole message has its own warning" {
  expect reasons_for("<script></script>P&shy;IN S1kaPay 5ikaPay") == [
    :counterfeit_name("S1kaPay"),
    :counterfeit_name("5ikaPay"),
    :odd(:script),
    :odd(:broken_words),
  ]
}

test "a reason that's about a host names it" {
  host = host_of("evil.com")
  reason = each(
    Reason.outside(host),
    :mails_outside(host),
    :forwards_to(host),
    :outside_without_base(host),
    :label_shows(host),
  )
  expect reason.explanation().contains(" evil.com")
}

test "a lookalike name is a warning when it's written as two words" {
  expect reasons_for("Dear S&#x456;ka Pay user") == [:counterfeit_name("S\u{456}ka Pay")]
}

test "a mail's own warnings are in order" {
  headers = """
    Date: =?x?Q?a?=
    Content-Type: image/png
    Authentication-Results: mx; dmarc=fail
    Subject: *1*1# or c.net
    Reply-To: b@b.net, ?
    From: a@a.net
    """
  expect mail_reasons(headers) == [
    outside("a.net"),
    outside("b.net"),
    outside("c.net"),
    :code_in_text("*1*1#"),
    :unclear_sender,
    :failed_dmarc,
    :unopened_file(mails.File { name: none, media_type: "image/png" }),
    :damaged_mail,
  ]
}

test "a second mail is one warning, after those for the files" {
  first = "From: a@sikapay.com\nContent-Type: multipart/mixed; boundary=b\n\n"
    + "--b\nContent-Type: a/b\n\n--b--\n"
  expect mail_reasons(first.repeat(3))
    == List.filled(3, Reason.unopened_file(mails.File { name: none, media_type: "a/b" }))
      + [:second_mail, :damaged_mail]
}
