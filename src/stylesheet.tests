import ./message

const body = "<div id=d><b class='x y'>secret</b></div>"

fn hides(css_text: Str) -> Bool {
  message.read("{body}<style>{css_text}</style>").page.text == ""
}

fn is_unclear(css_text: Str) -> Bool {
  message.read("{body}<style>{css_text}</style>").oddities == [:unclear_style]
}

test "a rule hides what it selects" {
  css_text = each(
    `.x{display:none}`,
    `<!-- p, #d b { /* } */ font-size: 0 } -->`,
    `div{color:#fff`,
    `@import "a{"; @font-face{src:url(a)} .y{opacity:0}`,
    `.x{color:red} .y{background:red}`,
  )
  expect hides(css_text) and not is_unclear(css_text)
}

test "the strongest rule wins" {
  expect hides(`#d b{display:none} .x{display:inline}`)
  expect hides(`b{display:none!important} #d .x{display:inline}`)
  expect not hides(`.y{display:none} .x{display:inline}`)
  expect message.read(`<style>#a{display:none}</style><b id=a style=display:inline>a`).page.text
    == "a"
}

test "media queries are judged for a phone's screen" {
  expect hides(`@media screen and (max-width:600px){p{color:red} .x{display:none}}`)
  expect hides(`@media print{.x{color:red}} @media all{} .x{display:none}`)
  query = each("print", "(min-width:600px)", "(prefers-color-scheme:dark)")
  expect not hides("@media {query}\{.x\{display:none}}")
  expect message.read("<style media='{query}'>b\{display:none}</style><b>a").page.text == "a"
}

test "the screen is 390 pixels wide" {
  expect hides(`@media (min-width:390px) and (max-width:390px){.x{display:none}}`)
  expect css.length(each("100vw", "100vmin"), 0.0, 0.0) == 390.0
}

test "a rule that can't be followed is reported if it could matter" {
  css_text = each(
    `b:first-child{display:none}`,
    `@supports (color:red){.x{font-size:0}}`,
    `b::after{content:"Call us"}`,
    `.x{display:var(--a)}`,
    `div{b{display:none}}`,
    `}.x{display:none}`,
  )
  expect is_unclear(css_text) and not hides(css_text)
  expect not is_unclear(`u + div{margin:0} p::after{content:""} a:hover{opacity:0}`)
}

test "a sum, or a sheet that's loaded, may hide text" {
  expect is_unclear(`div{height:calc(0px);overflow:hidden}`)
  expect is_unclear(`@import url(//evil.com/hide.css);`)
}
