// Works out what kind of box an element has, and whether that sets its text apart. Nothing is
// measured.
import html { Tag }
import html/css_syntax
import ./css { Declaration, winner }
import ./page { Gap }
import ./tags
import ./targets

const flow_words: List<Str> = [
  "row", "row-reverse", "column", "column-reverse", "nowrap", "wrap", "wrap-reverse",
]

// An element's `display`, along with the width or the direction that decides how it stacks.
pub table Display | has_own_box: Bool | stacks_children: Bool {
  removed         | false             | false
  contents        | false             | false
  inline          | false             | false
  inline_block    | true              | false
  full_width      | true              | false
  inline_column   | true              | true
  block           | true              | false
  column          | true              | true
}

pub fn Display.of(declarations: [Declaration]) -> Display {
  winner(declarations, ["display"], value => parse(value, declarations)) else :inline
}

fn parse(value: Str, declarations: [Declaration]) -> Display? {
  match value {
    "none" => :removed
    "contents" => :contents
    "inline" | "table-row-group" | "table-header-group" | "table-footer-group" => :inline
    "inline-block" if is_full_width(declarations) => :full_width
    "inline-flex" if is_column(declarations) => :inline_column
    "inline-block" | "inline-flex" | "inline-grid" | "inline-table" | "table-cell" => :inline_block
    "flex" if is_column(declarations) => :column
    "block" | "flex" | "grid" | "flow-root" | "list-item" | "table" | "table-row" => :block
    _ if css.is_reset(value) => :inline
    else => none
  }
}

fn is_full_width(declarations: [Declaration]) -> Bool {
  winner(declarations, ["width"], value => {
    if css.is_automatic(value) or css.is_computed(value) { return some(false) }
    size = try css.length(value, css.default_font_size, 100.0)
    if size < 0.0 { none } else { some(value.ends_with("%") and size == 100.0) }
  }) == true
}

fn is_column(declarations: [Declaration]) -> Bool {
  winner(declarations, ["flex-direction", "flex-flow"], value => {
    words = css_syntax.split_at_spaces(value)
    is_valid = not words.is_empty() and words.all(word => flow_words.has(word))
    if is_valid or css.is_reset(value) { some(value.contains("column")) } else { none }
  }) == true
}

// Returns the gap before and after an element. `container` is the box that it's laid out in.
pub fn gap_around(tag: Tag, display: Display, container: Display) -> Gap {
  match display {
    :removed | :contents => :nothing
    :block | :column => if has_margins(tag.name) { :paragraph } else { :line }
    :inline | :inline_block | :full_width | :inline_column => {
      is_stacked = display is :full_width or container.stacks_children
      if is_stacked and targets.has_box(tag) { return :line }
      if display.has_own_box and has_padding(tag.name) { :space } else { :nothing }
    }
  }
}

fn has_margins(name: Str) -> Bool { tags.is_heading(name) or name is "p" | "blockquote" | "hr" }

fn has_padding(name: Str) -> Bool { name is "td" | "th" | "button" | "option" }
