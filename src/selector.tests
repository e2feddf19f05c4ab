import ./nesting

// Whether the selector matches the link in this markup.
fn selects(written: Str) -> Bool? {
  elements = nesting.parse("<div id=top><div class='a b:c'><span><a href=//x.com lang=ak>").elements
  (try Selector.parse(written)).matches(elements, List.filled_by(elements.size, at => Size(at)))
}

test "selectors that match" {
  written = each(
    "A",
    "*",
    "#top a",
    "div>span > a:link",
    "#top > div a",
    "body > div a",
    `.a.b\:c a`,
    "[lang]",
    "[lang='ak']",
    `a[href^="//"][href$=com][href*='x.']`,
    ":root a",
  )
  expect selects(written) == true
}

test "selectors that don't" {
  written = each(
    "span",
    ".a",
    "div > a",
    "#top > span a",
    "a a",
    "a:hover",
    "[lang=a]",
    "[lang*='']",
    "div div div a",
  )
  expect selects(written) == false
}

test "selectors that aren't known" {
  written = each(
    "",
    "b + a",
    "b~a",
    "a:not(.b)",
    "a::after",
    "a:first-child",
    "> a",
    "a >",
    ".1a",
    "[lang",
    "[lang=AK i]",
    "[lang|=ak]",
  )
  expect selects(written) is none
}
