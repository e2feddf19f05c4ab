// Scripts, and markup that apps read in different ways.
import ../helpers { outside, reasons_for }

test "a script is a warning" {
  expect reasons_for(each("<script>go()</script>", "<a href=//sikapay.com onclick=go()>a</a>"))
    == [:odd(:script)]
}

test "markup that can change a link counts as a script" {
  expect reasons_for(each("<svg><set to=x>", "<svg><animate to=x>", "<iframe srcdoc=x></iframe>"))
    == [:odd(:script)]
}

test "a link is found after a picture that its parent's end tag closed" {
  markup = "<div><svg></div><style><!--</style><a href=//evil.com>Log in</a>-->"
  expect reasons_for(markup).has(outside("evil.com"))
}

// After each of these, the HTML standard has a style or a title hold raw text.
const before_raw_text: List<Str> = [
  "", "<svg></svg>", "<div><svg></div>", "<b><math></b>", "<table><td><svg></td></table>",
  "<svg><foreignObject><div></foreignObject>", "<svg><desc><svg></desc>",
]

const raw_names: List<Str> = ["style", "title", "textarea", "xmp", "iframe", "noembed", "noframes"]
const swallowers: List<Str> = ["<!--", "<b title='", `<b title="`, "<![CDATA["]

test "nothing that begins in raw text swallows a link that follows it" {
  name = each(raw_names)
  markup = "{each(before_raw_text)}<{name}>{each(swallowers)}</{name}><a href=//evil.com></a>"
  expect reasons_for(markup).has(outside("evil.com"))
}

test "a tag that holds no raw text where it stands doesn't swallow a link" {
  (opening, ending) = each(
    ("<svg>", "<p>"),
    ("<svg><g><desc></g>", "<p>"),
    ("<select>", "</select>"),
    ("<template><col>", "</template>"),
  )
  markup = "{opening}<{each(raw_names)}>{ending}<a href=//evil.com></a>"
  expect reasons_for(markup).has(outside("evil.com"))
}

test "a noscript, CDATA or a frameset doesn't swallow a link" {
  markup = each(
    "<noscript>{each(swallowers)}</NoScript><a href=//evil.com></a>",
    "<div><svg></div><![CDATA[><a href=//evil&period;com></a>]]>",
    "<frameset><style><frame src=//evil.com>",
  )
  expect reasons_for(markup).has(outside("evil.com"))
}

test "markup that every app reads alike has no warning" {
  markup = each(
    "<svg><title>Logo</title><style>g\{fill:red}</style><g/></svg><style>p\{margin:0}</style>",
    "<style><!-- p\{margin:0} --></style><svg></svg><!-- <a href=//old.com> -->",
    "<noscript><b>Hello</b></noscript>",
    "<!--[if mso]><noscript><xml></xml></noscript><![endif]-->",
  )
  expect reasons_for(markup) == []
}

test "markup that apps can read differently is a warning, and each link is listed once" {
  markup = "<a href=//a.com></a><select><style></select><a href=//b.com></style><a href=//c.com>"
  expect reasons_for(markup)
    == [outside("a.com"), outside("c.com"), outside("b.com"), :odd(:disputed_markup)]
}
