fn web(written: Str, base: Web? = none) -> Web {
  :web(found) = resolve(written, base) else panic("not a web address")
  found
}

test "text before the at sign isn't the host" {
  address = web("https://bank.com:443@x@Evil.com:8080/a@b?c@d")
  expect address.user == "bank.com:443@x"
  expect address.text() == "https://evil.com:8080/a@b?c@d"
}

test "no decoy changes the host" (decoy: Text) {
  user = Text.from_chars(decoy.char_list().filter(c => c is not ('/' | '\\' | '?' | '#')))
  expect web("https://{user}@evil.com/").host.name == "evil.com"
}

test "an at sign after the host has ended is part of the path" {
  expect web("https://evil.com{each("/", "\\", "?", "#")}@bank.com").host.name == "evil.com"
}

test "the odd forms that browsers accept" {
  written = each(
    " \u{1}HTTPS://evil.com ",
    "ht\ntps://ev\til.com",
    "https:evil.com",
    "https:/evil.com",
    "https:\\\\evil.com",
    "https:////evil.com:",
    "//evil.com",
    "/\\evil.com",
    "https://%65vil.com/a/..",
  )
  expect web(written).text() == "https://evil.com/"
  expect web("http://[::1]:81").text() == "http://[::1]:81/"
}

test "a relative address is completed by the base" {
  base = web("https://evil.com/a/b?q#f")
  for (written, expected) in [
    ("bank.com/login", "https://evil.com/a/bank.com/login"),
    ("https:bank.com", "https://evil.com/a/bank.com"),
    ("http:bank.com", "http://bank.com/"),
    ("//bank.com", "https://bank.com/"),
    ("\\c", "https://evil.com/c"),
    ("../../c?d", "https://evil.com/c?d"),
    ("?r", "https://evil.com/a/b?r"),
    ("#top", "https://evil.com/a/b?q#top"),
    ("", "https://evil.com/a/b?q"),
  ] {
    expect web(written, base).text() == expected
  }
}

test "with no base, a relative address has no host" {
  expect resolve(each("bank.com", "/login", "1a:b")) == :incomplete
  expect resolve(each("", "#top")) == :same_message
}

test "every recipient of a mail link is found" {
  :mail(hosts) =
    resolve("mailto:a@A.com,b%40b.com?subject=x@y.com&BCC=c@c.com") else panic("not mail")
  expect hosts.map(host => copy host.name) == ["a.com", "b.com", "c.com"]
}

test "a recipient is found in any field, however that's spelled" {
  field = each("to", "cc", "bcc", "To", "CC", "%63c", "+cc+", "cc=b@a.com&body=x&cc")
  list = each("c@c.com", "c%40c.com", "b@a.com,c@c.com", "b@a.com;+c@c.com", "c@c.com,,b@a.com")
  hosts = resolve("mailto:{each("a@a.com", "")}?{field}={list}").hosts()
  expect hosts.map(host => copy host.name).filter(name => name != "a.com") == ["c.com"]
}

test "other schemes" {
  expect resolve("tel:*170%23") == :phone("*170#")
  expect resolve(each("Java\tScript:go()", "data:text/html,hi")) == :code
  expect resolve("whatsapp://send?phone=1") == :app("whatsapp")
}

test "addresses that can't be read" {
  written = each(
    "https://",
    "https://a@",
    "https://a.com:x",
    "https://a.com:65536",
    "https://a:1:2",
    "https://bank.com%40evil.com",
    "mailto:",
    "mailto:bank.com",
    "mailto:a@evil.com b@bank.com",
    "mailto:a@bank.com?cc=evil.com",
    "mailto:a@bank.com?to=a@evil.com+b@bank.com",
  )
  expect resolve(written) == :malformed
}

table Carrier | front: Str {
  field       | "/go?to="
  later_field | "/go?a=1&to="
  semicolon   | "/go?a=1;to="
  whole_query | "/go?"
  fragment    | "/#"
  route       | "/#/go?to="
}

type Layers = List<(Carrier, Bool)> where 1 <= it.size <= 4

test "an address is found however many others carry it" (layers: Layers, has_query: Bool) {
  var written = if has_query { "https://evil.com/?a=b" } else { "https://evil.com" }
  for (carrier, is_escaped) in layers {
    written =
      "https://a.com{carrier.front}{if is_escaped { written.percent_encode() } else { written }}"
  }

  hosts = web(written).carried_hosts().map(host => copy host.name)
  expect Set.of(hosts.filter(name => name != "a.com")) == Set.of(["evil.com"])
}
