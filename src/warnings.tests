// The order of the warnings, and how hosts and lookalikes are explained. The tests of what gets a
// warning are in features/, by subject.
import ./helpers { host_of, link_to, outside, reasons_for, warnings_for }
import ./lookalike { Imitation }

test "links that can be seen come first" {
  found = warnings_for("<a href=//a.com></a><a href=//b.com>b</a> <a href=//c.com>c</a>")
  expect found.map(warning => warning.link) == [1, 2, 0]
}

test "each problem with the whole message has its own warning" {
  expect reasons_for("<script></script>P&shy;IN S1kaPay 5ikaPay") == [
    :counterfeit_name("S1kaPay"),
    :counterfeit_name("5ikaPay"),
    :odd(:script),
    :odd(:broken_words),
  ]
}

test "a reason that's about a host names it" {
  host = host_of("evil.com")
  reason = each(
    Reason.outside(host),
    :mails_outside(host),
    :forwards_to(host),
    :outside_without_base(host),
    :label_shows(host),
  )
  expect reason.explanation().contains(" evil.com")
}

test "a lookalike host is explained, however it's written" {
  imitation = Imitation { domain: "sikapay.com.gh", trick: :similar_letters }
  found = link_to(each("//s&#x456;kapay.net", "//s%D1%96kapay.net", "//xn--skapay-pvf.net"))
  expect found
    == [outside("xn--skapay-pvf.net"), :imitates(imitation), :foreign_letters("s\u{456}kapay.net")]
  expect found[2].explanation().ends_with("with \u{456} (Cyrillic U+0456).")
}

test "a lookalike name in the text is a warning, even if it's split among tags" {
  expect reasons_for("Dear S<b>&#x456;</b>kaPay user") == [:counterfeit_name("S\u{456}kaPay")]
}

test "a lookalike name is a warning when it's written as two words" {
  expect reasons_for("Dear S&#x456;ka Pay user") == [:counterfeit_name("S\u{456}ka Pay")]
}
