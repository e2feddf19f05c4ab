import ./lookalike { Imitation }
import ./message as messages

fn warnings_for(markup: Str) -> List<Warning> {
  find(messages.read(markup), Domains.parse("sikapay.com.gh\nsikapay.com"))
}

fn reasons_for(markup: Str) -> List<Reason> {
  warnings_for(markup).flat_map(warning => copy warning.reasons)
}

fn link_to(address: Str, label: Str = "Click") -> List<Reason> {
  reasons_for("<a href='{address}'>{label}</a>")
}

fn host_of(name: Str) -> Host { Host.parse(name) else panic("not a host") }

fn outside(name: Str) -> Reason { :outside(host_of(name)) }

test "a link that stays with the company has no warning" {
  expect link_to(each("https://help.sikapay.com.gh/a", "mailto:help@sikapay.com", "#top")) == []
  expect reasons_for("<base href=https://sikapay.com><a href=help>Help</a>") == []
}

test "every other kind of destination has one" {
  expect link_to("https://evil.com") == [outside("evil.com")]
  expect link_to("mailto:help@sikapay.com?bcc=a@evil.com") == [:mails_outside(host_of("evil.com"))]
  expect link_to("tel:*170*1%23") == [:dials_code]
  expect link_to("sms:0244000000") == [:dials_number]
  expect link_to("javascript:go()") == [:runs_code]
  expect link_to("file://evil.com/a") == [:opens_app("file")]
  expect link_to("www.evil.com") == [:incomplete]
  expect link_to("https://sikapay.com%2f.evil.com") == [:malformed]
}

test "a decoy before the at sign is exposed" {
  expect link_to("https://sikapay.com@evil.com")
    == [outside("evil.com"), :decoy_before_at("sikapay.com")]
}

test "an outside base is reported, and so are the links that use it" {
  expect reasons_for("<base href=//evil.com><a href=/help>Help</a>")
    == [outside("evil.com"), :redirected_by_base, outside("evil.com")]
}

test "links that can be seen come first" {
  found = warnings_for("<a href=//a.com></a><a href=//b.com>b</a> <a href=//c.com>c</a>")
  expect found.map(warning => warning.link) == [1, 2, 0]
}

test "hidden text is a warning, but a comment or a title isn't" {
  expect reasons_for("<p hidden>a</p>b<p hidden>c</p>") == [:hidden_text(2)]
  expect reasons_for("<title>Receipt</title><!-- header -->Hello") == []
  expect reasons_for("<a hidden href=//evil.com>a</a>")
    == [outside("evil.com"), :hidden_in_label, :hidden_text(1)]
}

test "a lookalike host is explained, however it's written" {
  imitation = Imitation { domain: "sikapay.com.gh", trick: :similar_letters }
  found = link_to(each("//s&#x456;kapay.net", "//s%D1%96kapay.net", "//xn--skapay-pvf.net"))
  expect found
    == [outside("xn--skapay-pvf.net"), :imitates(imitation), :foreign_letters("s\u{456}kapay.net")]
  expect found[2].explanation().ends_with("with \u{456} (Cyrillic U+0456).")
}

test "a lookalike name in the text is a warning, even if it's split among tags" {
  expect reasons_for("Dear S<b>&#x456;</b>kaPay user") == [:counterfeit_name("S\u{456}kaPay")]
}
