// Reads CSS declarations and the values in them.
import html/css_syntax

pub data Declaration { property: Text, value: Text, is_important: Bool = false }

// Reads a style attribute, or the inside of a rule's braces. The result is in lowercase.
pub fn declarations(css: Str) -> List<Declaration> {
  css_syntax.split_outside(css_syntax.strip_comments(css), ";").flat_map(written => {
    (property, some(rest)) = css_syntax.cut_outside(written, ":") else return []
    (value, flag) = css_syntax.cut_outside(rest, "!")
    if flag is some(word) and plain(word) != "important" { return [] }
    longhands(Declaration {
      property: plain(property),
      value: plain(value),
      is_important: flag is not none,
    })
  })
}

// Spells out a shorthand for the sides of a box. One that can't be read is left as it is.
fn longhands(take shorthand: Declaration) -> List<Declaration> {
  sides: List<Str> = match shorthand.property {
    "margin" => ["margin-top", "margin-right", "margin-bottom", "margin-left"]
    "inset" => ["top", "right", "bottom", "left"]
    "overflow" => ["overflow-x", "overflow-y"]
    else => return [shorthand]
  }

  words = css_syntax.split_at_spaces(shorthand.value)
  is_valid = words.all(word => {
    if shorthand.property == "overflow" {
      clips(word) is not none
    } else {
      is_automatic(word) or length(word, 0.0, 0.0) is not none
    }
  })

  if not (is_valid and 1 <= words.size <= sides.size) { return [shorthand] }

  // A side that's left out is like the opposite one, or else like the first.
  List.filled_by(sides.size, at => Declaration {
    property: sides[at],
    value: words.get(at) else words.get(at - 2) else words[0],
    is_important: shorthand.is_important,
  })
}

// Returns the strongest value for any of `properties`. As in a browser, one that can't be read
// doesn't count, so display:none;display:junk is still hidden.
pub fn winner<T>(declarations: [Declaration], properties: [Str], read: fn(Str) -> T?) -> T? {
  for declaration in reverse declarations {
    if properties.has(declaration.property) and read(declaration.value) is some(value) {
      return value
    }
  }

  none
}

// Whether it's one of the values that any property can have.
pub fn is_reset(value: Str) -> Bool { value is "inherit" | "initial" | "revert" | "unset" }

// Whether it leaves a size or an offset to the browser.
pub fn is_automatic(value: Str) -> Bool {
  is_reset(value)
    or value is "auto" | "none" | "normal" | "fit-content" | "max-content" | "min-content"
}

// Whether the value comes from a variable or a sum.
pub fn is_computed(value: Str) -> Bool {
  has_call(value, ["var", "env", "attr", "calc", "min", "max", "clamp", "mix", "light-dark"])
}

pub fn has_call(value: Str, names: [Str]) -> Bool {
  value.has('(') and names.any(name => value.contains("{name}("))
}

// Whether a box with this overflow cuts off what doesn't fit.
pub fn clips(overflow: Str) -> Bool? {
  if overflow is "hidden" | "clip" | "auto" | "scroll" { return true }
  if overflow == "visible" or is_reset(overflow) { false } else { none }
}

fn plain(written: Str) -> Text { unescape(written.trim()).lower_ascii() }

// Decodes the escapes that can hide a word from a filter, as in d\69splay.
pub fn unescape(written: Str) -> Text {
  var text = "", rest = written
  while rest.cut('\\') is (before, some(escape)) {
    text.add(before)
    rest = escape
    size = min(escape.skip(0, hex_digits), 6)
    if escape[..size].parse_digits(16) is some(code) {
      text.push_char(Char.of(u32(code)) else '\u{fffd}')
      rest = escape[size..].trim_prefix(" ")
    } else if rest.next_char() is some(c) {
      text.push_char(c)
    }
  }

  text + rest
}

const hex_digits = ascii_set("0123456789abcdefABCDEF")
const unit_bytes = ascii_set("abcdefghijklmnopqrstuvwxyz%")

// Messages are judged as they'd look on a phone of this size, in CSS pixels.
pub const screen_width = 390.0
const screen_height = 800.0
pub const default_font_size = 16.0

// Returns a length in pixels. `whole` is what 100% stands for. A bare number counts as pixels, as
// it does in mail with no doctype.
pub fn length(value: Str, font_size: F64, whole: F64) -> F64? {
  digits = value.trim_end_chars(unit_bytes)
  number = try digits.to_float()
  unit = match value[digits.size..] {
    "" | "px" => 1.0
    "%" => whole / 100.0
    "em" => font_size
    "ex" | "ch" => font_size / 2.0
    "rem" => default_font_size
    "vw" | "vmin" => screen_width / 100.0
    "vh" | "vmax" => screen_height / 100.0
    "pt" => 96.0 / 72.0
    "pc" => 16.0
    "in" => 96.0
    "cm" => 96.0 / 2.54
    "mm" => 96.0 / 25.4
    "q" => 96.0 / 101.6
    else => return none
  }

  number * unit
}

// Reads a number or a percentage, with 1 for 100%.
pub fn fraction(value: Str) -> F64? {
  if value.trim_end_chars(unit_bytes) == value.trim_suffix("%") {
    length(value, 0.0, 1.0)
  } else {
    none
  }
}

// Returns the arguments of all the calls of any of `names`, as in scale(1, 0).
pub fn arguments(value: Str, names: [Str]) -> List<Str> {
  var found = List<Str>()
  for call in value.split(')') {
    if call.trim().cut('(') is (name, some(inside)) and names.has(name) {
      found.append(inside.split_in(argument_gaps).filter(part => not part.is_empty()))
    }
  }

  found
}

const argument_gaps = ascii_set(", \t\n\r")

test "declarations are read through comments, escapes and capitals" {
  expect declarations(`D\69 splay /**/: N\one ! IMPORTANT; junk; a: url(b;c); d: e !f`) == [
    Declaration { property: "display", value: "none", is_important: true },
    Declaration { property: "a", value: "url(b;c)" },
  ]
}

test "lengths" {
  expect length(each("12", "12px", "9pt", "1.2em", "6%", "1.2e1px"), 10.0, 200.0) == 12.0
  expect length(each("", "auto", "12 px", "12kg", "calc(1px)"), 10.0, 200.0) is none
}

test "an inch in each unit" {
  inch = each("1in", "2.54cm", "25.4mm", "6pc", "6rem", "19.2ex", "19.2ch", "12vh", "12vmax")
  expect length(inch, 10.0, 0.0)?.round() == 96.0
}

test "a function's arguments" {
  expect arguments("rotate(9deg) scale(1, 0)", ["scale"]) == ["1", "0"]
  expect arguments("rotate(9deg)", ["scale"]) == []
}
