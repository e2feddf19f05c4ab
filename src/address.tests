fn web(written: Str, base: Web? = none) -> Web {
  :web(found) = resolve(written, base) else panic("not a web address")
  found
}

test "text before the at sign isn't the host" {
  address = web("https://bank.com:443@x@Evil.com:8080/a@b?c@d")
  expect address.user == "bank.com:443@x"
  expect address.text() == "https://evil.com:8080/a@b?c@d"
}

test "no decoy changes the host" (decoy: Text) {
  user = Text.from_chars(decoy.char_list().filter(c => c is not ('/' | '\\' | '?' | '#')))
  expect web("https://{user}@evil.com/").host.name == "evil.com"
}

test "an at sign after the host has ended is part of the path" {
  expect web("https://evil.com{each("/", "\\", "?", "#")}@bank.com").host.name == "evil.com"
}

test "the odd forms that browsers accept" {
  written = each(
    " \u{1}HTTPS://evil.com ",
    "ht\ntps://ev\til.com",
    "https:evil.com",
    "https:/evil.com",
    "https:\\\\evil.com",
    "https:////evil.com:",
    "//evil.com",
    "/\\evil.com",
    "https://%65vil.com/a/..",
  )
  expect web(written).text() == "https://evil.com/"
  expect web("http://[::1]:81").text() == "http://[::1]:81/"
}

test "a relative address is completed by the base" {
  base = web("https://evil.com/a/b?q#f")
  for (written, expected) in [
    ("bank.com/login", "https://evil.com/a/bank.com/login"),
    ("https:bank.com", "https://evil.com/a/bank.com"),
    ("http:bank.com", "http://bank.com/"),
    ("//bank.com", "https://bank.com/"),
    ("\\c", "https://evil.com/c"),
    ("../../c?d", "https://evil.com/c?d"),
    ("?r", "https://evil.com/a/b?r"),
    ("#top", "https://evil.com/a/b?q#top"),
    ("", "https://evil.com/a/b?q"),
  ] {
    expect web(written, base).text() == expected
  }
}

test "with no base, a relative address has no host" {
  expect resolve(each("bank.com", "/login", "1a:b")) == :incomplete
  expect resolve(each("", "#top")) == :same_message
}

test "every recipient of a mail link is found" {
  :mail(hosts) =
    resolve("mailto:a@A.com,b%40b.com?subject=x@y.com&BCC=c@c.com") else panic("not mail")
  expect hosts.map(host => copy host.name) == ["a.com", "b.com", "c.com"]
}

test "a recipient is found in any field, however that's spelled" {
  field = each("to", "cc", "bcc", "To", "CC", "%63c", "+cc+", "cc=b@a.com&body=x&cc")
  list = each("c@c.com", "c%40c.com", "b@a.com,c@c.com", "b@a.com;+c@c.com", "c@c.com,,b@a.com")
  hosts = resolve("mailto:{each("a@a.com", "")}?{field}={list}").hosts()
  expect hosts.map(host => copy host.name).filter(name => name != "a.com") == ["c.com"]
}

test "other schemes" {
  expect resolve("tel:*170%23") == :phone("*170#")
  expect resolve(each("Java\tScript:go()", "data:text/html,hi")) == :code
  expect resolve("whatsapp://send?phone=1") == :app("whatsapp")
}

test "addresses that can't be read" {
  written = each(
    "https://",
    "https://a@",
    "https://a.com:x",
    "https://a.com:65536",
    "https://a:1:2",
    "https://bank.com%40evil.com",
    "mailto:",
    "mailto:bank.com",
    "mailto:a@evil.com b@bank.com",
    "mailto:a@bank.com?cc=evil.com",
    "mailto:a@bank.com?to=a@evil.com+b@bank.com",
  )
  expect resolve(written) == :malformed
}

table Carrier | front: Str      | is_value: Bool {
  field       | "/go?to="       | true
  later_field | "/go?a=1&to="   | true
  semicolon   | "/go?a=1;to="   | true
  whole_query | "/go?"          | false
  fragment    | "/#"            | false
  route       | "/#/go?to="     | true
  path        | "/go/"          | false
  whole_path  | "/"             | false
  in_a_word   | "/a/go"         | false
  parameter   | "/go;to="       | false
  route_path  | "/#/go/"        | false
  own_page    | "/in?next=/go/" | false
}

type Escapes = Int where 0 <= it <= 2
data Layer { carrier: Carrier, escapes: Escapes, has_scheme: Bool, is_shouted: Bool }
type Layers = List<Layer> where 1 <= it.size <= 4

// Returns the hosts that are carried, apart from a.com, when each layer wraps what came before.
fn carried_by(layers: [Layer], innermost: Str) -> Set<Text> {
  var written = copy innermost
  for layer in layers {
    opening = if layer.has_scheme or not layer.carrier.is_value { "https://www." } else { "www." }
    written = (if layer.is_shouted { opening.upper_ascii() } else { copy opening }) + written
    for _ in 0..layer.escapes { written = written.percent_encode().replace("w", "%77") }
    written = "a.com{layer.carrier.front}{written}"
  }

  hosts = web("https://{written}").carried_hosts().map(host => copy host.name.trim_prefix("www."))
  Set.of(hosts.filter(name => name != "a.com"))
}

const tails: List<Str> = ["", "/a=b", "/?a=b&c=d"]

test "an address is found however many others carry it" (layers: Layers) {
  expect carried_by(layers, "evil.com{each(tails)}") == Set.of(["evil.com"])
}

test "no carried address is made up where all the layers stay with one host" (layers: Layers) {
  expect carried_by(layers, "a.com{each(tails)}").is_empty()
}

test "an address in a path is read as a browser would read it" {
  written = each(
    "http://evil.com",
    "ftp://evil.com:21/a",
    "https:/evil.com",
    "https:evil.com",
    "https:%5C%5Cevil.com",
    "ht%09tps://evil.com",
    "https://a.com@evil.com",
    "https://a.com%40evil.com",
    "https://evil.com%2F.a.com",
  )
  expect web("https://a.com/go/{written}").carried_hosts().map(host => copy host.name)
    == ["evil.com"]
}

test "what only looks like an address isn't carried" {
  tail = each(
    "//evil.com",
    "/go/www.evil.com",
    "/news:today/10:30",
    "/?to=evil.com&f=a.pdf",
    "/?q=wwwevil.com",
    "/?www.a=1",
    "/?q=see+https://evil.com",
  )
  expect web("https://a.com{tail}").carried_hosts() == []
}
