// Works out whether an element's text can be seen, from the declarations that apply to it.
import colors { Color }
import html/css_syntax
import ./boxes { Display }
import ./css { Declaration, has_call, is_computed, winner }

// At or beyond these, a reader wouldn't notice the text, let alone read it.
const tiny_pixels = 3.0
const tiny_scale = 0.1
const faint_opacity = 0.1
const faint_contrast = 1.2
const far_before_pixels = -500.0
const far_after_pixels = 2000.0

// Honest mail is full of the routine kinds, so they're listed without a warning.
pub table Concealment | is_routine: Bool | description: Str {
  not_displayed       | false            | "Set not to be displayed"
  invisible           | false            | "Set to be invisible"
  transparent         | false            | "Made transparent"
  tiny                | false            | "Too small to read"
  blended             | false            | "Colored like its background"
  clipped             | false            | "Squeezed into a box with no room"
  off_screen          | false            | "Moved off the screen"
  invisible_letters   | false            | "Written in invisible characters"
  title               | true             | "The page's title"
  comment             | true             | "A comment"
  outlook_only        | true             | "Shown only by Outlook"
}

// What an element's contents inherit.
pub data Style {
  removal: Concealment? = none,  // Nothing inside the element can undo this.
  is_invisible: Bool = false,
  opacity: F64 = 1.0,
  font_size: F64 = css.default_font_size,
  color: Color = colors.rgb(0, 0, 0),
  background: Color? = colors.rgb(255, 255, 255),  // none over a picture
  has_flat_lines: Bool = false,
  keeps_line_breaks: Bool = false,
  is_right_to_left: Bool = false,
  forces_direction: Bool = false,  // Even Latin letters follow the direction.
}

pub fn Style.is_backwards(self) -> Bool { @is_right_to_left and @forces_direction }

// Returns what hides even a picture or a button, whose color and font don't matter.
pub fn Style.box_concealment(self) -> Concealment? {
  if @removal is some(removal) { return removal }
  if @is_invisible { return :invisible }
  if @opacity <= faint_opacity { :transparent } else { none }
}

// Returns what hides text.
pub fn Style.concealment(self) -> Concealment? {
  if @box_concealment() is some(concealment) { return concealment }

  alpha = @opacity * F64(@color.alpha())
  if alpha / 255.0 <= faint_opacity { return :transparent }
  if @font_size <= tiny_pixels { return :tiny }
  if @has_flat_lines { return :clipped }

  seen = try painted_over(@background, @color.with_alpha(u8(alpha.round().to_int_clamped(0, 255))))
  if contrast(seen, try @background) <= faint_contrast { :blended } else { none }
}

// The ratio that WCAG defines, from 1 for equal brightness to 21 for black and white.
fn contrast(a: Color, b: Color) -> F64 {
  (max(luminance(a), luminance(b)) + 0.05) / (min(luminance(a), luminance(b)) + 0.05)
}

fn luminance(color: Color) -> F64 {
  0.2126 * light(color.red()) + 0.7152 * light(color.green()) + 0.0722 * light(color.blue())
}

fn light(channel: u8) -> F64 { colors.srgb_to_linear(F64(channel) / 255.0) }

// Returns the style of a child. Its `declarations` go from the weakest to the strongest.
pub fn Style.child(self, declarations: [Declaration], display: Display) -> Style {
  var style = copy self
  style.apply_font(declarations)
  style.apply_direction(declarations)
  style.apply_colors(declarations)
  style.apply_visibility(declarations)
  style.removal = @removal else box_removal(declarations, display, style)
  style
}

fn Style.apply_font(edit self, declarations: [Declaration]) {
  inherited = @font_size
  for declaration in declarations { @font_size = font_size(declaration, inherited) else continue }

  @has_flat_lines = has_flat_lines(declarations, self)
  @keeps_line_breaks = winner(
    declarations,
    ["white-space"],
    value => some(value.starts_with("pre")),
  ) else @keeps_line_breaks
}

fn Style.apply_direction(edit self, declarations: [Declaration]) {
  @is_right_to_left =
    winner(declarations, ["direction"], value => some(value == "rtl")) else @is_right_to_left
  if keyword(declarations, ["unicode-bidi"]).ends_with("override") { @forces_direction = true }
}

fn Style.apply_colors(edit self, declarations: [Declaration]) {
  @color = winner(declarations, ["-webkit-text-fill-color"], value => colors.parse(value))
    else winner(declarations, ["color"], value => text_color(value, @color))
    else @color

  fill =
    winner(declarations, ["background", "background-color"], value => fill_color(value, @color))
  if fill is some(color) { @background = painted_over(@background, color) }
  if winner(declarations, ["background", "background-image"], value => some(is_picture(value)))
      == true {
    @background = none
  }
}

fn Style.apply_visibility(edit self, declarations: [Declaration]) {
  @opacity *= winner(declarations, ["opacity"], value => opacity(value)) else 1.0
  @opacity *= winner(declarations, ["filter"], value => filter_opacity(value)) else 1.0
  @is_invisible = winner(declarations, ["visibility"], value => is_hidden(value)) else @is_invisible
}

// Whether a rule with these declarations could hide text, or add some that isn't in the markup.
pub fn may_change_text(declarations: [Declaration]) -> Bool {
  in_a_block = [Declaration { property: "display", value: "block" }] + declarations
  adds_text =
    keyword(declarations, ["content"]).trim_chars(empty_content) is not ("" | "none" | "normal")
  adds_text
    or is_unclear(declarations)
    or Style {}.child(in_a_block, Display.of(in_a_block)).concealment() is not none
}

const empty_content = ascii_set("\"' ")

// Whether something that isn't worked out here could hide text, or add some.
pub fn is_unclear(declarations: [Declaration]) -> Bool {
  declarations.any(declaration => {
    value = declaration.value
    if is_computed(value) and can_hide(declaration.property, declarations) { return true }

    match declaration.property.trim_prefix("-webkit-") {
      "clip-path" => value.has('(') and not is_empty_shape(value)
      "mask" | "mask-image" => value.has('(')
      "transform" => has_call(value, ["matrix", "matrix3d", "rotatex", "rotatey", "rotate3d"])
      "filter" => has_call(value, ["blur", "brightness", "contrast", "invert", "url"])
      "list-style" | "list-style-type" =>
        css_syntax.split_at_spaces(value).any(word => word.get(0) is some('"' | '\''))
      else => false
    }
  })
}

fn can_hide(property: Str, declarations: [Declaration]) -> Bool {
  match property {
    "width" | "height" | "max-width" | "max-height" | "line-height" => clips(declarations)
    "display" | "visibility" | "content-visibility" | "opacity" | "filter" => true
    "color" | "-webkit-text-fill-color" | "background" | "background-color" => true
    "font" | "font-size" | "zoom" | "scale" | "transform" | "translate" | "text-indent" => true
    "margin" | "margin-left" | "margin-top" | "position" | "inset" => true
    "left" | "right" | "top" | "bottom" => true
    "overflow" | "overflow-x" | "overflow-y" | "clip" | "clip-path" => true
    else => false
  }
}

table is_hidden(visibility: Str) -> Bool? {
  "hidden" or "collapse" => true
  "visible" or "initial" => false
  else                   => none
}

fn opacity(value: Str) -> F64? { (try css.fraction(value)).clamp(0.0, 1.0) }

fn filter_opacity(value: Str) -> F64? {
  css.arguments(value, ["opacity"]).filter_map(amount => opacity(amount)).min()
}

// Reads font-size, or finds the size in the font shorthand, as in bold 12px/1.5 Arial.
fn font_size(declaration: Declaration, inherited: F64) -> F64? {
  if declaration.property is not ("font-size" | "font") { return none }

  var words = css_syntax.split_at_spaces(declaration.value)
  is_shorthand = declaration.property == "font" and not css.is_reset(declaration.value)

  // It ends in a family.
  if is_shorthand { _ = words.pop() } else if words.size > 1 { return none }

  for word in words {
    size = word.cut('/').0
    is_weight = is_shorthand and size.to_int() is some(number) and number > 0
    match size {
      "inherit" | "unset" | "smaller" | "larger" => return inherited
      "initial" | "medium" | "small" | "large" => return css.default_font_size
      _ if size.ends_with("-small") or size.ends_with("-large") => return css.default_font_size
      _
        if not is_weight
          and css.length(size, inherited, inherited) is some(pixels)
          and pixels >= 0.0 => return pixels
      else => {}
    }
  }

  none
}

fn text_color(value: Str, inherited: Color) -> Color? {
  match value {
    "inherit" | "unset" | "currentcolor" => inherited
    "canvas" | "field" | "window" => colors.rgb(255, 255, 255)
    else => colors.parse(value)
  }
}

fn fill_color(value: Str, text: Color) -> Color? {
  if value == "none" { return text.with_alpha(0) }
  for word in css_syntax.split_at_spaces(value) {
    if word == "currentcolor" { return text }
    if colors.parse(word) is some(color) { return color }
  }

  none
}

fn is_picture(value: Str) -> Bool { value.contains("url(") or value.contains("gradient(") }

fn painted_over(below: Color?, paint: Color) -> Color? {
  if paint.alpha() == 255 { return paint }
  under = try below
  colors.rgb(
    mix(under.red(), paint.red(), paint.alpha()),
    mix(under.green(), paint.green(), paint.alpha()),
    mix(under.blue(), paint.blue(), paint.alpha()),
  )
}

fn mix(under: u8, over: u8, alpha: u8) -> u8 {
  u8((Int(under) * (255 - alpha) + Int(over) * alpha) / 255)
}

// Finds the tricks that remove an element's box, shrink it or move it away.
fn box_removal(declarations: [Declaration], display: Display, style: Style) -> Concealment? {
  if display is :removed { return :not_displayed }
  if is_empty_shape(calls(declarations, "clip-path")) { return :clipped }
  if winner(declarations, ["zoom"], value => css.fraction(value)) is some(zoom)
      and 0.0 < zoom < tiny_scale {
    return :tiny
  }

  position = choice(declarations, "position", ["static", "relative", "absolute", "fixed", "sticky"])
  is_placed = position is "absolute" | "fixed"
  if is_placed and is_empty_rectangle(calls(declarations, "clip")) { return :clipped }
  if lengths(declarations, ["margin-left", "margin-top"], style).any(is_far) { return :off_screen }

  offsets = lengths(declarations, ["left", "right", "top", "bottom"], style)
  if (is_placed or position == "relative") and offsets.any(is_far) { return :off_screen }

  floats = choice(declarations, "float", ["none", "left", "right"]) is "left" | "right"
  has_own_box = is_placed or floats or display.has_own_box
  if has_own_box { block_removal(declarations, style) } else { none }
}

// These tricks have no effect on an inline element.
fn block_removal(declarations: [Declaration], style: Style) -> Concealment? {
  sizes = lengths(declarations, ["width", "height", "max-width", "max-height"], style)
  if clips(declarations) and sizes.any(pixels => pixels <= tiny_pixels) { return :clipped }
  if choice(declarations, "content-visibility", ["visible", "auto", "hidden"]) == "hidden" {
    return :invisible
  }

  transform = calls(declarations, "transform")
  scales = css.arguments(transform, ["scale", "scalex", "scaley", "scale3d"])
      .filter_map(scale => css.fraction(scale))
    + amounts(declarations, "scale", css.fraction)
  if scales.any(factor => factor.abs() < tiny_scale) { return :tiny }

  moves = css.arguments(transform, ["translate", "translatex", "translatey", "translate3d"])
      .filter_map(shift => style.pixels(shift))
    + amounts(declarations, "translate", shift => style.pixels(shift))
    + lengths(declarations, ["text-indent"], style)
  if moves.any(is_far) { :off_screen } else { none }
}

fn clips(declarations: [Declaration]) -> Bool {
  winner(declarations, ["overflow-x"], css.clips) == true
    or winner(declarations, ["overflow-y"], css.clips) == true
}

// A box with no height of its own is as tall as its lines, though a picture still props it open.
fn has_flat_lines(declarations: [Declaration], style: Style) -> Bool {
  [line_height] = lengths(declarations, ["line-height"], style)
    else return style.has_flat_lines and keyword(declarations, ["line-height"]) != "normal"

  line_height == 0.0
    and (style.has_flat_lines or clips(declarations))
    and lengths(declarations, ["height"], style).is_empty()
}

fn is_far(pixels: F64) -> Bool { pixels <= far_before_pixels or pixels >= far_after_pixels }

fn is_empty_shape(clip_path: Str) -> Bool {
  clip_path is "inset(50%)" | "inset(100%)" | "circle(0)"
}

fn is_empty_rectangle(clip: Str) -> Bool {
  [top, right, bottom, left] =
    css.arguments(clip, ["rect"]).filter_map(side => css.length(side, 0.0, 0.0)) else return false
  bottom - top <= tiny_pixels or right - left <= tiny_pixels
}

// Returns the strongest value as it's written, or "" if there's none.
fn keyword(declarations: [Declaration], properties: [Str]) -> Text {
  winner(declarations, properties, value => some(copy value)) else ""
}

// The rest are like `keyword`, but pass over a value that a browser would drop.

fn choice(declarations: [Declaration], property: Str, words: [Str]) -> Text {
  winner(declarations, [property], value => {
    if words.has(value) or css.is_reset(value) { some(copy value) } else { none }
  }) else ""
}

fn calls(declarations: [Declaration], property: Str) -> Text {
  winner(declarations, [property], value => {
    if value.has('(') or css.is_automatic(value) { some(copy value) } else { none }
  }) else ""
}

fn amounts(declarations: [Declaration], property: Str, read: fn(Str) -> F64?) -> List<F64> {
  winner(declarations, [property], value => {
    words = css_syntax.split_at_spaces(value)
    numbers = words.filter_map(word => read(word))
    if css.is_automatic(value) or 0 < numbers.size == words.size { some(numbers) } else { none }
  }) else []
}

fn lengths(declarations: [Declaration], properties: [Str], style: Style) -> List<F64> {
  properties.filter_map(property => {
    style.pixels(try winner(declarations, [property], value => {
      if css.is_automatic(value) or style.pixels(value) is not none {
        some(copy value)
      } else {
        none
      }
    }))
  })
}

fn Style.pixels(self, length: Str) -> F64? { css.length(length, @font_size, css.screen_width) }
