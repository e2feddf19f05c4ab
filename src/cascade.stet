// Gathers the declarations that apply to an element, from the weakest to the strongest.
import html { Tag }
import ./css { Declaration }
import ./nesting { Element }
import ./stylesheet { StyleSheet }
import ./tags

// `path` has the positions in `elements` of the element's ancestors, and then of the element.
pub fn declarations_for(elements: [Element], path: [Size], sheet: StyleSheet) -> List<Declaration> {
  tag = elements[path[path.size - 1]].tag
  inline = css.declarations(tag.get("style") else "")
  all = built_in(tag) + sheet.declarations_for(elements, path) + inline
  all.sorted_by(declaration => declaration.is_important)
}

// Returns a browser's own style for a tag, and what its old-fashioned attributes stand for.
fn built_in(tag: Tag) -> List<Declaration> {
  var found = List<Declaration>()
  if default_display(tag) is some(display) { found.push(declare("display", display)) }
  if tag.name is "pre" | "textarea" | "xmp" | "plaintext" {
    found.push(declare("white-space", "pre"))
  }

  if tag.name == "a" and tag.get("href") is not none { found.push(declare("color", "blue")) }

  if tag.name == "bdo" { found.push(declare("unicode-bidi", "bidi-override")) }
  if tag.get("dir") is some(direction) { found.push(declare("direction", direction.lower_ascii())) }

  if tag.name == "font" {
    if tag.get("color") is some(color) { found.push(declare("color", legacy_color(color))) }

    // All seven can be read.
    if tag.get("size") is not none { found.push(declare("font-size", "medium")) }
  }

  if tag.name == "body" or tags.table_depth(tag.name) is not none {
    if tag.get("bgcolor") is some(color) {
      found.push(declare("background-color", legacy_color(color)))
    }

    if tag.get("background") is some(picture) and not picture.is_blank() {
      found.push(declare("background-image", "url()"))
    }
  }

  if tag.name == "body" and tag.get("text") is some(color) {
    found.push(declare("color", legacy_color(color)))
  }

  found
}

fn default_display(tag: Tag) -> Str? {
  is_closed_dialog = tag.name == "dialog" and tag.get("open") is none
  if tag.get("hidden") is not none or is_closed_dialog or tags.is_never_shown(tag.name) {
    return "none"
  }

  if tags.is_block(tag.name) or tag.name is "html" | "body" | "table" | "tr" | "caption" {
    return "block"
  }

  if tag.name is "td" | "th" | "button" | "option" | "textarea" { "inline-block" } else { none }
}

// In an attribute, a color needn't have its #.
fn legacy_color(written: Str) -> Text {
  color = written.trim().lower_ascii()
  if color.size == 6 and color.parse_digits(16) is not none { "#{color}" } else { color }
}

fn declare(property: Str, value: Str) -> Declaration { Declaration { property, value } }
