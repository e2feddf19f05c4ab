// Works out whether an element's text can be seen, from the declarations that apply to it.
import colors { Color }
import html/css_syntax
import ./css { Declaration }

// At or beyond these, a reader wouldn't notice the text, let alone read it.
const tiny_pixels = 3.0
const tiny_scale = 0.1
const faint_opacity = 0.1
const faint_contrast = 1.2
const far_before_pixels = -500.0
const far_after_pixels = 2000.0

// Honest mail is full of the routine kinds, so they're listed without a warning.
pub table Concealment | is_routine: Bool | description: Str {
  not_displayed       | false            | "Set not to be displayed"
  invisible           | false            | "Set to be invisible"
  transparent         | false            | "Made transparent"
  tiny                | false            | "Too small to read"
  blended             | false            | "Colored like its background"
  clipped             | false            | "Squeezed into a box with no room"
  off_screen          | false            | "Moved off the screen"
  invisible_letters   | false            | "Written in invisible characters"
  title               | true             | "The page's title"
  comment             | true             | "A comment"
  outlook_only        | true             | "Shown only by Outlook"
}

pub type Display = inline | inline_block | block

// What an element's contents inherit.
pub data Style {
  removal: Concealment? = none,  // Nothing inside the element can undo this.
  is_invisible: Bool = false,
  opacity: F64 = 1.0,
  font_size: F64 = css.default_font_size,
  color: Color = colors.rgb(0, 0, 0),
  background: Color? = colors.rgb(255, 255, 255),  // none over a picture
  keeps_line_breaks: Bool = false,
  is_right_to_left: Bool = false,
  forces_direction: Bool = false,  // Even Latin letters follow the direction.
  display: Display? = none,        // This one isn't inherited. It's none if the tag decides.
}

pub fn Style.is_backwards(self) -> Bool { @is_right_to_left and @forces_direction }

// Returns what hides even a picture or a button, whose color and font don't matter.
pub fn Style.box_concealment(self) -> Concealment? {
  if @removal is some(removal) { return removal }
  if @is_invisible { return :invisible }
  if @opacity <= faint_opacity { :transparent } else { none }
}

// Returns what hides text.
pub fn Style.concealment(self) -> Concealment? {
  if @box_concealment() is some(concealment) { return concealment }
  if @opacity * F64(@color.alpha()) / 255.0 <= faint_opacity { return :transparent }
  if @font_size <= tiny_pixels { return :tiny }
  if contrast(@color, try @background) <= faint_contrast { :blended } else { none }
}

// The ratio that WCAG defines, from 1 for equal brightness to 21 for black and white.
fn contrast(a: Color, b: Color) -> F64 {
  (max(luminance(a), luminance(b)) + 0.05) / (min(luminance(a), luminance(b)) + 0.05)
}

fn luminance(color: Color) -> F64 {
  0.2126 * light(color.red()) + 0.7152 * light(color.green()) + 0.0722 * light(color.blue())
}

fn light(channel: u8) -> F64 { colors.srgb_to_linear(F64(channel) / 255.0) }

// Returns the style of a child. Its `declarations` go from the weakest to the strongest.
pub fn Style.child(self, declarations: [Declaration]) -> Style {
  var style = Style { ..self, display: none }
  style.font_size = winner(
    declarations,
    ["font-size", "font"],
    value => font_size(value, @font_size),
  ) else @font_size
  style.color = winner(declarations, ["-webkit-text-fill-color"], value => colors.parse(value))
    else winner(declarations, ["color"], value => text_color(value, @color))
    else @color
  style.opacity *= winner(declarations, ["opacity"], value => opacity(value)) else 1.0
  style.opacity *= winner(declarations, ["filter"], value => filter_opacity(value)) else 1.0
  style.is_invisible =
    winner(declarations, ["visibility"], value => is_hidden(value)) else @is_invisible
  style.keeps_line_breaks = winner(
    declarations,
    ["white-space"],
    value => some(value.starts_with("pre")),
  ) else @keeps_line_breaks

  style.is_right_to_left =
    winner(declarations, ["direction"], value => some(value == "rtl")) else @is_right_to_left
  if keyword(declarations, ["unicode-bidi"]).ends_with("override") { style.forces_direction = true }

  fill = winner(
    declarations,
    ["background", "background-color"],
    value => fill_color(value, style.color),
  )
  if fill is some(color) { style.background = painted_over(@background, color) }
  if winner(declarations, ["background", "background-image"], value => some(is_picture(value)))
      == true {
    style.background = none
  }

  display = winner(declarations, ["display"], value => parse_display(value))
  if display is some(:shown(kind)) { style.display = kind }
  style.removal = @removal
    else if display is some(:removed) { :not_displayed } else { box_removal(declarations, style) }
  style
}

// Whether a rule with these declarations could hide text, or add some that isn't in the markup.
pub fn may_change_text(declarations: [Declaration]) -> Bool {
  in_a_block = [Declaration { property: "display", value: "block" }] + declarations
  adds_text =
    keyword(declarations, ["content"]).trim_chars(empty_content) is not ("" | "none" | "normal")
  adds_text or is_computed(declarations) or Style {}.child(in_a_block).concealment() is not none
}

const empty_content = ascii_set("\"' ")

// Whether a value that can hide text comes from a variable or a sum, which aren't worked out here.
pub fn is_computed(declarations: [Declaration]) -> Bool {
  declarations.any(declaration => {
    declaration.property is "display" | "visibility" | "opacity" | "font-size" | "color"
      and ["var(", "calc(", "min(", "max(", "clamp(", "mix("].any(
        call => declaration.value.contains(call)
      )
  })
}

// Returns the strongest value for any of `properties`. As in a browser, one that can't be read
// doesn't count, so display:none;display:junk is still hidden.
fn winner<T>(declarations: [Declaration], properties: [Str], read: fn(Str) -> T?) -> T? {
  for declaration in reverse declarations {
    if properties.has(declaration.property) and read(declaration.value) is some(value) {
      return value
    }
  }

  none
}

type Showing = removed | shown(Display?)

fn parse_display(value: Str) -> Showing? {
  match value {
    "none" => :removed
    "inline" | "contents" | "initial" | "unset" => :shown(:inline)
    "inline-block" | "inline-flex" | "inline-grid" | "inline-table" | "table-cell" =>
      :shown(:inline_block)
    "block" | "flex" | "grid" | "flow-root" | "list-item" | "table" | "table-row" => :shown(:block)
    "inherit" | "revert" | "table-row-group" | "table-header-group" | "table-footer-group" =>
      :shown(none)
    else => none
  }
}

table is_hidden(visibility: Str) -> Bool? {
  "hidden" or "collapse" => true
  "visible" or "initial" => false
  else                   => none
}

fn opacity(value: Str) -> F64? { (try css.length(value, 0.0, 1.0)).clamp(0.0, 1.0) }

fn filter_opacity(value: Str) -> F64? {
  opacity(try (try css.arguments(value, ["opacity"])).first())
}

// Reads font-size, or finds the size in the font shorthand, as in bold 12px/1.5 Arial.
fn font_size(value: Str, inherited: F64) -> F64? {
  words = css_syntax.split_at_spaces(value)
  for word in words {
    size = word.cut('/').0
    is_weight = words.size > 1 and size.to_int() is some(number) and number > 0
    match size {
      "inherit" | "unset" | "smaller" | "larger" => return inherited
      "initial" | "medium" | "small" | "large" => return css.default_font_size
      _ if size.ends_with("-small") or size.ends_with("-large") => return css.default_font_size
      _
        if not is_weight
          and css.length(size, inherited, inherited) is some(pixels)
          and pixels >= 0.0 => return pixels
      else => {}
    }
  }

  none
}

fn text_color(value: Str, inherited: Color) -> Color? {
  if value is "inherit" | "unset" | "currentcolor" { inherited } else { colors.parse(value) }
}

fn fill_color(value: Str, text: Color) -> Color? {
  if value == "none" { return text.with_alpha(0) }
  for word in css_syntax.split_at_spaces(value) {
    if word == "currentcolor" { return text }
    if colors.parse(word) is some(color) { return color }
  }

  none
}

fn is_picture(value: Str) -> Bool { value.contains("url(") or value.contains("gradient(") }

fn painted_over(below: Color?, paint: Color) -> Color? {
  if paint.alpha() == 255 { return paint }
  under = try below
  colors.rgb(
    mix(under.red(), paint.red(), paint.alpha()),
    mix(under.green(), paint.green(), paint.alpha()),
    mix(under.blue(), paint.blue(), paint.alpha()),
  )
}

fn mix(under: u8, over: u8, alpha: u8) -> u8 {
  u8((Int(under) * (255 - alpha) + Int(over) * alpha) / 255)
}

// Finds the tricks that shrink an element's box or move it away.
fn box_removal(declarations: [Declaration], style: Style) -> Concealment? {
  if keyword(declarations, ["clip-path"]) is "inset(50%)" | "inset(100%)" | "circle(0)" {
    return :clipped
  }

  position = keyword(declarations, ["position"])
  is_placed = position is "absolute" | "fixed"
  if is_placed and is_empty_rectangle(keyword(declarations, ["clip"])) { return :clipped }
  if lengths(declarations, ["margin-left", "margin-top"], style).any(is_far) { return :off_screen }

  offsets = lengths(declarations, ["left", "right", "top", "bottom"], style)
  if (is_placed or position == "relative") and offsets.any(is_far) { return :off_screen }

  has_own_box = is_placed or style.display is some(:block | :inline_block)
  if has_own_box { block_removal(declarations, style) } else { none }
}

// These tricks have no effect on an inline element.
fn block_removal(declarations: [Declaration], style: Style) -> Concealment? {
  overflow = keyword(declarations, ["overflow", "overflow-x", "overflow-y"])
  sizes = lengths(declarations, ["width", "height", "max-width", "max-height"], style)
  clips = overflow is "hidden" | "clip" | "auto" | "scroll"
  if clips and sizes.any(pixels => pixels <= tiny_pixels) { return :clipped }
  if keyword(declarations, ["content-visibility"]) == "hidden" { return :invisible }

  transform = keyword(declarations, ["transform"])
  scales = css.arguments(transform, ["scale", "scalex", "scaley"]) else []
  if scales.filter_map(scale => scale.to_float()).any(factor => factor.abs() < tiny_scale) {
    return :tiny
  }

  shifts = css.arguments(transform, ["translate", "translatex", "translatey"]) else []
  moves = shifts.filter_map(shift => style.pixels(shift))
  if (moves + lengths(declarations, ["text-indent"], style)).any(is_far) {
    :off_screen
  } else {
    none
  }
}

fn is_far(pixels: F64) -> Bool { pixels <= far_before_pixels or pixels >= far_after_pixels }

fn is_empty_rectangle(clip: Str) -> Bool {
  sides = css.arguments(clip, ["rect"]) else return false
  [top, right, bottom, left] =
    sides.filter_map(side => css.length(side, 0.0, 0.0)) else return false
  bottom - top <= tiny_pixels or right - left <= tiny_pixels
}

// Returns the strongest value as it's written, or "" if there's none.
fn keyword(declarations: [Declaration], properties: [Str]) -> Text {
  winner(declarations, properties, value => some(copy value)) else ""
}

fn lengths(declarations: [Declaration], properties: [Str], style: Style) -> List<F64> {
  properties.filter_map(property => style.pixels(keyword(declarations, [property])))
}

fn Style.pixels(self, length: Str) -> F64? { css.length(length, @font_size, css.screen_width) }
