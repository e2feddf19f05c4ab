fn is_trusted(name: Str) -> Bool {
  domains = Domains.parse("sikapay.com.gh\npay.partner.com")
  domains.trusts(Host.parse(name) else panic("not a host"))
}

test "a listed domain and its subdomains are trusted" {
  expect is_trusted(
    each("sikapay.com.gh", "a.b.sikapay.com.gh", "SikaPay.COM.gh.", "x.pay.partner.com")
  )
}

test "a host that's outside every listed domain isn't trusted" {
  name = each(
    "notsikapay.com.gh",
    "my-sikapay.com.gh",
    "sikapay.com.gh.evil.net",
    "sikapay.com",
    "com.gh",
    "partner.com",
    "s\u{456}kapay.com.gh",
    "xn--sikapay-.com.gh",
    "evil.com;.sikapay.com.gh",
  )
  expect not is_trusted(name)
}

type Label = a | b | ab

test "trust agrees with comparing labels from the right" (
  first: Label,
  listed: List<Label>,
  seen: List<Label>,
) {
  domain = (listed.first_items(2) + [first]).map(label => label.name) + ["com"]
  name = seen.first_items(5).map(label => label.name) + ["com"]
  host = Host.parse(name.join(".")) else panic("not a host")
  expect Domains.parse(domain.join(".")).trusts(host) == (name.last_items(domain.size) == domain)
}

test "a list may have comments, blank lines and repeats" {
  list = "# Ours\r\n  SikaPay.com.gh.  # main\r\n\r\nbücher.de\nsikapay.com.gh"
  expect Domains.parse(list).names == ["sikapay.com.gh", "xn--bcher-kva.de"]
}

test "a mistake in the list is refused" {
  expect Domains.parse("# none\n") fails :empty
  entry = each("https://a.com", "*.a.com", ".a.com", "a.com b.com", "a.com,b.com", "10.0.0.1")
  expect Domains.parse("ok.com\n{entry}") fails :not_a_domain(2)
  expect Domains.parse(each("com", "com.gh", "co.uk")) fails :shared_ending(1)
}

test "each registry under a country's code is a shared ending, and is a name anywhere else" {
  registry = each("com", "co", "org", "net", "gov", "edu", "ac", "mil")
  expect Domains.parse("{registry}.gh") fails :shared_ending(1)
  expect Domains.parse("{registry}.africa") succeeds
}
