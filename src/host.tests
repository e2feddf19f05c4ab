fn name_of(written: Str) -> Text? { Host.parse(written).map(host => copy host.name) }

test "every spelling of a name gives the same host" {
  written = each(
    "evil.com",
    "EVIL.Com.",
    "evil%2ecom",
    "ｅｖｉｌ。com",
    "ev\u{ad}il\u{200b}．com",
    "ⓔvil｡com",
  )
  expect name_of(written) == "evil.com"
}

test "a name with other letters is a different host" {
  expect name_of("аррӏе.com") == "xn--80ak6aa92e.com"
  expect name_of("Straße.com") == "xn--strae-oqa.com"
  expect name_of("sİka.com") == "xn--sika-rwc.com"
  expect name_of("sika\u{200d}pay.com") != "sikapay.com"
}

test "Punycode is shown as letters, unless it only pretends to have any" {
  expect Host.parse("XN--80ak6aa92e.com")?.unicode_name() == "аррӏе.com"
  expect Host.parse("xn--sikapay-.com")?.unicode_name() == "xn--sikapay-.com"
}

test "an IP address is recognized in any of its forms" {
  written = each("203.0.113.7", "3405803783", "0xCB007107", "0313.0.0x71.07", "0xcb.0.28935")
  expect Host.parse(written) == Host { name: "203.0.113.7", is_ip_address: true }
  expect name_of("[2001:DB8:0::1]") == "[2001:db8::1]"
}

test "what a browser would refuse isn't a host" {
  written = each(
    "",
    ".",
    ".a.com",
    "a..com",
    "a.com..",
    "a b.com",
    "a%40b.com",
    "a＠b.com",
    "a\u{ff0f}b.com",
    "a%2",
    "a%00.com",
    "a.1",
    "256.0.0.1",
    "1.2.3.4.5",
    "4294967296",
    "09",
    "9".repeat(30),
    "[1.2.3.4]",
    "[::1",
    "a".repeat(64),
    "a.".repeat(127) + "a",
  )
  expect name_of(written) is none
}

test "a host's name reads back as the same host" (written: Text) {
  if Host.parse(written) is some(host) { expect Host.parse(host.name) == host }
}
