import ./domains { Domains }
import ./message { Message }
import ./reading

fn email_of(markup: Str) -> Message { reading.read_as(:html, markup, Domains.parse("sikapay.com")) }

const body = "<div id=d><b class='x y'>secret</b></div>"

fn hides(css_text: Str) -> Bool { email_of("{body}<style>{css_text}</style>").page.text == "" }

fn is_unclear(css_text: Str) -> Bool {
  email_of("{body}<style>{css_text}</style>").oddities == [:unclear_style]
}

test "a rule hides what it selects" {
  css_text = each(
    `.x{display:none}`,
    `<!-- p, #d b { /* } */ font-size: 0 } -->`,
    `div{color:#fff`,
    `@charset "a{"; @font-face{src:url(a)} .y{opacity:0}`,
    `.x{color:red} .y{background:red}`,
  )
  expect hides(css_text) and not is_unclear(css_text)
}

test "a rule that follows an import hides what it selects" {
  css_text = `@import "a{"; @font-face{src:url(a)} .y{opacity:0}`
  expect hides(css_text) and is_unclear(css_text)
}

test "the strongest rule wins" {
  expect hides(`#d b{display:none} .x{display:inline}`)
  expect hides(`b{display:none!important} #d .x{display:inline}`)
  expect not hides(`.y{display:none} .x{display:inline}`)
  expect email_of(`<style>#a{display:none}</style><b id=a style=display:inline>a`).page.text == "a"
}

test "media queries are judged for a phone's screen" {
  expect hides(`@media screen and (max-width:600px){p{color:red} .x{display:none}}`)
  expect hides(`@media print{.x{color:red}} @media all{} .x{display:none}`)
  query = each("print", "(min-width:600px)", "(prefers-color-scheme:dark)")
  expect not hides("@media {query}\{.x\{display:none}}")
  expect email_of("<style media='{query}'>b\{display:none}</style><b>a").page.text == "a"
}

test "the screen is 390 pixels wide" {
  expect hides(`@media (min-width:390px) and (max-width:390px){.x{display:none}}`)
  expect css.length(each("100vw", "100vmin"), 0.0, 0.0) == 390.0
}

test "a rule that can't be followed is reported if it could matter" {
  css_text = each(
    `b:first-child{display:none}`,
    `@supports (color:red){.x{font-size:0}}`,
    `b::after{content:"Call us"}`,
    `.x{display:var(--a)}`,
    `div{b{display:none}}`,
    `}.x{display:none}`,
  )
  expect is_unclear(css_text) and not hides(css_text)
  expect not is_unclear(`u + div{margin:0} p::after{content:""} a:hover{opacity:0}`)
}

test "a sum, or a sheet that's loaded, may hide text" {
  expect is_unclear(`div{height:calc(0px);overflow:hidden}`)
  expect is_unclear(`@import url(//evil.com/hide.css);`)
}

// `*` is the value that does the hiding.
const hiding_rules: List<(Str, Str)> = [
  ("display:*", "none"),
  ("visibility:*", "hidden"),
  ("content-visibility:*", "hidden"),
  ("opacity:*", "0"),
  ("filter:*", "opacity(0)"),
  ("color:*", "white"),
  ("-webkit-text-fill-color:*", "white"),
  ("background:*", "black"),
  ("background-color:*", "black"),
  ("font-size:*", "0"),
  ("font:*", "0 a"),
  ("zoom:*", ".01"),
  ("scale:*", "0"),
  ("transform:*", "scale(0)"),
  ("translate:*", "-9999px"),
  ("text-indent:*", "-9999px"),
  ("margin:*", "-9999px"),
  ("margin-top:*", "-9999px"),
  ("position:fixed;left:*", "-9999px"),
  ("position:fixed;inset:*", "-9999px"),
  ("left:-9999px;position:*", "fixed"),
  ("height:0;overflow:*", "hidden"),
  ("overflow:hidden;max-height:*", "0"),
  ("overflow:hidden;line-height:*", "0"),
  ("position:fixed;clip:*", "rect(0,0,0,0)"),
  ("clip-path:*", "circle(0)"),
]

test "whatever hides text is a warning when it's put where it can't be followed" {
  (rule, value) = each(hiding_rules)
  plain = rule.replace("*", value)
  expect hides("div\{{plain}}")
  expect is_unclear("div\{--a:{value};{rule.replace("*", "var(--a)")}}")
  expect is_unclear("@keyframes a\{to\{{plain}}} div\{animation:a 0s forwards}")
}

test "an effect that isn't worked out is a warning" {
  rule = each(
    "color:light-dark(white,white)",
    "clip-path:polygon(0 0,0 0,0 0)",
    "transform:matrix(0,0,0,0,0,0)",
    "transform:rotateX(90deg)",
    "filter:blur(50px)",
    "mask:linear-gradient(#0000,#0000)",
    "display:list-item;list-style:'Call 0244'",
  )
  expect is_unclear("div\{{rule}}")
}

test "a sheet that's loaded is a warning, and so is markup that a style puts on show" {
  markup = each(
    "<link rel='Alternate StyleSheet' href=//a.com/a.css>",
    "<style>@\\69mport 'data:text/css,b\{opacity:0}';</style>",
    "<style>@import 'a'</style>",
    "<style style=display:block>Call 0244</style>",
    "<style>title\{display:block}</style><title>Call 0244</title>",
  )
  email = email_of(markup)
  expect email.oddities == [:unclear_style]
  expect email.page.text == if markup.contains("Call") { "Call 0244" } else { "" }
}

test "the sums and effects of honest mail get no warning" {
  css_text = each(
    `div{width:calc(100% - 20px);border-color:var(--a)}`,
    `div{transform:rotate(5deg) translate(-50%,-50%);filter:drop-shadow(0 0 2px red)}`,
    `div{clip-path:none;mask:none;list-style:url("dot.png")}`,
    `@keyframes a{to{color:red}} @media print{@import "a";}`,
  )
  expect not is_unclear(css_text)
  expect email_of("<link rel=icon href=//a.com/a.png>").oddities == []
}
