// Returns what hides the text in the innermost of some nested blocks.
fn hidden_by(nested: [Str]) -> Concealment? {
  var style = Style {}
  for attribute in nested {
    declarations = css.declarations("display:block;{attribute}")
    style = style.child(declarations, Display.of(declarations))
  }

  style.concealment()
}

test "each way of hiding text" {
  expect hidden_by([each("display:none", "display:none;display:junk")]) == :not_displayed
  expect hidden_by(["visibility:hidden"]) == :invisible
  expect hidden_by([each("opacity:0", "opacity:5%", "color:transparent", "color:rgba(0,0,0,.01)")])
    == :transparent
  expect hidden_by([
    each("font-size:0", "font-size:1pt", "font:700 0/0 a", "font-size:.1em", "transform:scale(0)"),
  ]) == :tiny
  expect hidden_by([
    each("color:#fefefe", "background:#010101", "color:red;background:currentColor"),
  ]) == :blended
  expect hidden_by([
    each(
      "max-height:0;overflow:hidden",
      "position:absolute;clip:rect(1px,1px,1px,1px)",
      "clip-path:inset(100%)",
    ),
  ]) == :clipped
  expect hidden_by([
    each("position:absolute;left:-9999px", "text-indent:-100em", "margin-left:-200%"),
  ]) == :off_screen
}

test "styles that only look like hiding" {
  attribute = each(
    "",
    "display:none;display:block",
    "height:0",
    "overflow:hidden",
    "left:-9999px",
    "color:#999",
    "font:700 12px a",
    "font-size:-1px",
    "color:white;background:#036",
    "color:white;background:url(a.png)",
    "height:0;overflow:hidden;display:inline",
    "margin-top:-20px",
  )
  expect hidden_by([attribute]) is none
}

test "a child can undo some kinds of hiding, but not others" {
  expect hidden_by(["font-size:0", "font-size:14px"]) is none
  expect hidden_by(["visibility:hidden", "visibility:visible"]) is none
  expect hidden_by(["color:white", "background:black"]) is none
  expect hidden_by(["display:none", "display:block"]) == :not_displayed
  expect hidden_by(["opacity:0", "opacity:1"]) == :transparent
  expect hidden_by(["font-size:0", "font-size:2em"]) == :tiny
}

test "small steps add up" {
  expect hidden_by(["opacity:.3", "opacity:.3"]) == :transparent
  expect hidden_by(["font-size:40%", "font-size:40%"]) == :tiny
  expect hidden_by(["background:navy", "background:transparent", "color:navy"]) == :blended
}

test "newer ways of hiding text" {
  expect hidden_by([
    each("filter:blur(0) opacity(0)", "-webkit-text-fill-color:transparent;color:red"),
  ]) == :transparent
  expect hidden_by(["content-visibility:hidden"]) == :invisible
  expect hidden_by(["transform:translate(0,-9999px)"]) == :off_screen
  expect hidden_by(["transform:translate(-50%,-50%);filter:opacity(.9)"]) is none
}

test "text is hidden at each limit, and visible just inside it" {
  (hidden, visible) = each(
    ("font-size:3px", "font-size:3.1px"),
    ("opacity:.1", "opacity:.11"),
    ("color:#ebebeb", "color:#eaeaea"),  // Their contrasts are 1.19 and 1.203.
    ("margin-left:-500px", "margin-left:-499px"),
    ("margin-left:2000px", "margin-left:1999px"),
  )
  expect hidden_by([hidden]) is not none and hidden_by([visible]) is none
}

test "text is hidden by a shorthand, past a junk value, or by two faint steps" {
  expect hidden_by(["margin:0 0 0 -9999px"]) == :off_screen
  expect hidden_by(["height:0;overflow:hidden;overflow:junk"]) == :clipped
  expect hidden_by(["color:#ccc;opacity:.2"]) == :blended
}

const hiding_styles: List<Str> = [
  "display:none",
  "visibility:hidden",
  "content-visibility:hidden",
  "opacity:0",
  "filter:opacity(1) opacity(0)",
  "color:white",
  "color:canvas",
  "background:black",
  "font-size:0",
  "font-size:1q",
  "font:0/0 a",
  "zoom:.01",
  "scale:0",
  "scale:1 0%",
  "transform:scale(0%)",
  "transform:scale(1) scale(0)",
  "transform:scale3d(0,0,1)",
  "height:0;overflow:hidden",
  "height:0;overflow:hidden hidden",
  "height:0;overflow-y:hidden;overflow-x:visible",
  "line-height:0;overflow:hidden",
  "display:inline;float:left;width:0;overflow:hidden",
  "clip-path:inset(100%)",
  "position:absolute;clip:rect(0,0,0,0)",
  "margin-left:-9999px",
  "margin:-9999px",
  "margin:0 -9999px",
  "margin:-9999px auto 0",
  "margin:0 0 0 -9999px",
  "position:absolute;left:-9999px",
  "position:fixed;inset:auto auto auto -9999px",
  "text-indent:-9999px",
  "translate:-9999px",
  "transform:translate3d(-9999px,0,0)",
]

test "each spelling hides text, and a value that a browser would drop doesn't undo it" {
  hiding = each(hiding_styles)
  junk = each("junk", "", "1kg", "junk 9px")
  repeats = hiding.split(';').map(declaration => "{declaration.cut(':').0}:{junk}")
  expect hidden_by([hiding]) is not none
  expect hidden_by(["{hiding};{repeats.join(";")}"]) == hidden_by([hiding])
  expect hidden_by(["opacity:0;opacity:1px"]) == :transparent
}

test "a later value that a browser would accept undoes the hiding" {
  attribute = each(
    "margin-left:-9999px;margin:0 auto",
    "margin:0 0 0 -9999px;margin-left:auto",
    "height:0;overflow:hidden;height:auto",
    "max-height:0;overflow:hidden;max-height:none",
    "height:0;overflow-y:hidden;overflow:visible",
    "position:absolute;left:-9999px;position:static",
    "transform:scale(0);transform:none",
    "font-size:0;font:bold 12px/1.5 Arial",
    "line-height:1;overflow:hidden",
    "line-height:0;height:20px;overflow:hidden",
    "zoom:0",
  )
  expect hidden_by([attribute]) is none
}

test "a faint gray is judged as the gray that it looks like" (gray: u8, fifths: u8) {
  share = Int(fifths) % 5 + 1
  seen = 255 - (255 - Int(gray)) * share / 5
  faint = each(
    "color:rgba({gray},{gray},{gray},{share * 20}%)",
    "color:rgb({gray},{gray},{gray});opacity:{share * 20}%",
  )

  // The limit is between 234 and 235, where the rounding decides.
  if seen is not (234 | 235) { expect (hidden_by([faint]) == :blended) == (seen > 235) }
}
