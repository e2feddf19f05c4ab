// Gathers the declarations that apply to an element, from the weakest to the strongest.
import colors
import html { Tag }
import ./css { Declaration }
import ./nesting { Element }
import ./stylesheet { StyleSheet }
import ./tags

const svg_style_attributes: List<Str> = ["display", "visibility", "opacity", "font-size"]

// `path` has the positions in `elements` of the element's ancestors, and then of the element.
pub fn declarations_for(elements: [Element], path: [Size], sheet: StyleSheet) -> List<Declaration> {
  tag = elements[path[path.size - 1]].tag
  inline = css.declarations(tag.get("style") else "")
  all = built_in(tag, body: elements[nesting.body].tag)
    + sheet.declarations_for(elements, path)
    + inline
  all.sorted_by(declaration => declaration.is_important)
}

// Returns a browser's own style for a tag, and what its old-fashioned attributes stand for.
fn built_in(tag: Tag, body: Tag) -> List<Declaration> {
  var found = List<Declaration>()
  if default_display(tag) is some(display) { found.push(declare("display", display)) }
  if tag.name is "pre" | "textarea" | "xmp" | "plaintext" {
    found.push(declare("white-space", "pre"))
  }

  if tag.name == "a" and tag.get("href") is not none {
    found.push(declare("color", "blue"))
    if body.get("link") is some(color) { found.push(declare("color", legacy_color(color))) }
  }

  if tag.foreign or tag.name == "svg" {
    for name in svg_style_attributes {
      if tag.get(name) is some(value) { found.push(declare(name, value.trim().lower_ascii())) }
    }
  }

  if tag.name == "bdo" { found.push(declare("unicode-bidi", "bidi-override")) }
  if tag.get("dir") is some(direction) { found.push(declare("direction", direction.lower_ascii())) }

  if tag.name == "font" {
    if tag.get("color") is some(color) { found.push(declare("color", legacy_color(color))) }

    // All seven can be read.
    if tag.get("size") is not none { found.push(declare("font-size", "medium")) }
  }

  if tag.name == "body" or tags.table_depth(tag.name) is not none {
    if tag.get("bgcolor") is some(color) {
      found.push(declare("background-color", legacy_color(color)))
    }

    if tag.get("background") is some(picture) and not picture.is_blank() {
      found.push(declare("background-image", "url()"))
    }
  }

  // No other width matters here.
  if tag.name is "img" | "table" | "td" | "th" and tag.get("width")?.trim() == "100%" {
    found.push(declare("width", "100%"))
  }

  if tag.name == "body" and tag.get("text") is some(color) {
    found.push(declare("color", legacy_color(color)))
  }

  found
}

fn default_display(tag: Tag) -> Str? {
  is_closed = tag.get("popover") is not none or (tag.name == "dialog" and tag.get("open") is none)
  if tag.get("hidden") is not none or is_closed or tags.is_never_shown(tag.name) { return "none" }

  if tags.is_block(tag.name)
      or tag.name is "html" | "body" | "table" | "tr" | "caption" | "legend" {
    return "block"
  }

  if tag.name is "td" | "th" { return "table-cell" }
  if tag.name is "button" | "option" | "textarea" { "inline-block" } else { none }
}

// In an attribute, any text at all is a color. These are the HTML standard's steps for reading it.
fn legacy_color(written: Str) -> Text {
  color = written.trim().lower_ascii()
  if color is "" | "transparent" { return "" }

  is_name = color.bytes.all(b => b.is_letter())
  is_short = color.size == 4 and color.starts_with("#")
  if (is_name or is_short) and colors.parse(color) is not none { return color }

  var digits = Text.from_chars(color.first_chars(128).trim_prefix("#").char_list().map(c => {
    if c.to_digit(16) is none { '0' } else { c }
  }))

  while digits.is_empty() or digits.size % 3 != 0 { digits.push('0') }

  size = digits.size / 3
  var channels = List.filled_by(3, at => copy digits[at * size..(at + 1) * size].last_bytes(8))
  while channels.all(channel => channel.size > 2 and channel.starts_with("0")) {
    channels = channels.map(channel => copy channel[1..])
  }

  "#" + channels.map(channel => channel.first_bytes(2).pad_start(2, '0')).join("")
}

fn declare(property: Str, value: Str) -> Declaration { Declaration { property, value } }
