// Links that get their destination from a message's base address.
import server/scenarios
import ../helpers { host_of, outside, reasons_for }
import ../main { expect_suspicious }

test "an outside base is reported, and so are the links that use it" {
  expect reasons_for("<base href=//evil.com><a href=/help>Help</a>")
    == [outside("evil.com"), :redirected_by_base, outside("evil.com")]
}

test "a real base doesn't vouch for a link that can also be read without it" {
  expect reasons_for("<base href=https://sikapay.com><a href=https:evil.com>Go</a>")
    == [:outside_without_base(host_of("evil.com"))]
}

test "a real base doesn't vouch for an address that lacks only its scheme" {
  expect reasons_for("<base href=https://sikapay.com><a href=www.evil.com/login>Log in</a>")
    == [:outside_without_base(host_of("www.evil.com"))]
}

test "no base hides an outside host that a link's address begins with" {
  base = each("https://sikapay.com", "http://help.sikapay.com.gh/a/b?c", "//sikapay.com")
  opening = each("", " ", "//", "https:", "http:", "https:/", "\\\\", "https://")
  tail = each("", "/", "/a?b", ":8080/a", "?a", "#a")
  (tag, attribute) = each(("a", "href"), ("iframe", "src"))
  written = "{opening}{each("evil.com", "EVIL.COM", "ev&#9;il.com")}{tail}"
  found = reasons_for("<base href={base}><{tag} {attribute}='{written}'>")
  expect found.has(outside("evil.com"))
    or found.has(:outside_without_base(host_of("evil.com")))
    or found == [:opens_app("evil.com")]  // evil.com:8080 reads as a scheme.
}

test "a page of the base's own site has no warning" {
  written = each("help.html", "/evil.com", "./evil.com", "a/evil.com", "sikapay.com/help", "?a.com")
  expect reasons_for("<base href=https://sikapay.com><a href={written}>Help</a>") == []
}

test "a base isn't completed by itself" {
  expect reasons_for("<base href=https://sikapay.com><base href=https:evil.com>")
    == [outside("evil.com")]
}

test "a form that takes its address from the base is warned of, and so is the base" with scenarios {
  markup = """
    <base href="https://evil.top/a/">
    <form action="pin">PIN <input type=password> <input type=submit value=Send></form>
    """
  expect_suspicious(markup, """
    SUSPICIOUS: 2 warnings.

    MESSAGE (links are in «marks», followed by their warning's number)
      | PIN (password box) «(button: Send)»[1]

    WARNINGS
      [1] Form, on line 2 of the markup
          Label:     (button: Send)
          True host: evil[.]top
          Address:   https[:]//evil[.]top/a/pin
          - Outside: evil[.]top is not one of the company's domains.
          - Form: it sends on whatever the customer types in, such as a PIN.
          - Disguised: the link gets its destination from the message's base
            address.

      [2] Base address, on line 1 of the markup
          True host: evil[.]top
          Address:   https[:]//evil[.]top/a/
          - Outside: evil[.]top is not one of the company's domains.

    """)
}
