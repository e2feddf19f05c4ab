// The tags that lead somewhere, run something or stand for something other than text.
import html { Tag }
import html/appearance

pub const unnamed_image = "(image)"

const refresh_delay = ascii_set("0123456789.;, \t\n\r\u{c}")

pub table Role | title: Str            | has_label: Bool {
  link         | "Link"                | true
  spelled_out  | "Address in the text" | true
  form         | "Form"                | true
  base         | "Base address"        | false
  redirect     | "Automatic redirect"  | false
  embedded     | "Embedded page"       | false
}

// Returns the address that a tag leads to, as it's written.
pub fn target_of(tag: Tag) -> (Role, Str)? {
  match tag.name {
    "a" | "area" => (:link, try (tag.get("href") else tag.get("xlink:href")))
    "form" => (:form, tag.get("action") else "")
    "button" | "input" => (:form, try tag.get("formaction"))
    "base" => (:base, try tag.get("href"))
    "meta" => (:redirect, try refresh_target(tag))
    "iframe" | "frame" | "embed" => (:embedded, try tag.get("src"))
    "object" => (:embedded, try tag.get("data"))
    _ if tag.name.starts_with("v:") => (:link, try tag.get("href"))  // Outlook's drawn buttons
    _ if is_mathml(tag) => (:link, try tag.get("href"))
    else => none
  }
}

// The few SVG names that pass too only refer to a place in their own picture.
fn is_mathml(tag: Tag) -> Bool {
  tag.name == "math"
    or (tag.foreign and (tag.name.starts_with("m") or tag.name is "semantics" | "annotation"))
}

// Reads a content such as 0; url='https://example.com'.
fn refresh_target(tag: Tag) -> Str? {
  if not (try tag.get("http-equiv")).trim().equals_no_case_ascii("refresh") { return none }

  var target = (try tag.get("content")).trim_start_chars(refresh_delay)
  if target.cut('=') is (key, some(value)) and key.trim().equals_no_case_ascii("url") {
    target = value.trim()
  }

  if target.strip_prefix("'") is some(quoted) { return quoted.cut('\'').0 }
  if target.strip_prefix("\"") is some(quoted) { return quoted.cut('"').0 }
  if target.is_empty() { none } else { target }
}

// SVG's set and animate count, since they can change where a link goes.
pub fn runs_code(tag: Tag) -> Bool {
  tag.name is "script" | "set" | "animate"
    or tag.attributes.any(((name, _)) => name.starts_with("on") or name == "srcdoc")
}

pub fn is_button(tag: Tag) -> Bool {
  tag.name == "button" or (tag.name == "input" and input_kind(tag) is "submit" | "button" | "image")
}

// A browser lays out the text on either side of the others as if they weren't elements.
pub fn has_box(tag: Tag) -> Bool {
  tag.name is not ("area" | "base" | "br" | "link" | "meta" | "param" | "wbr")
    and not (tag.name == "input" and input_kind(tag) == "hidden")
}

fn input_kind(tag: Tag) -> Text { (tag.get("type") else "").lower_ascii() }

// Returns words for an element that shows something other than text.
pub fn stand_in(tag: Tag, is_in_link: Bool) -> Text? {
  match tag.name {
    "img" | "area" => describe_image(tag, is_in_link)
    "input" if input_kind(tag) != "hidden" => describe_input(tag)
    else => none
  }
}

fn describe_image(tag: Tag, is_in_link: Bool) -> Text? {
  if tag.get("alt") is some(alt) and not alt.is_blank() { return "(image: {alt.trim()})" }
  if is_in_link or not is_speck(tag) { unnamed_image } else { none }
}

// Whether it's a picture with no description and no size to speak of.
pub fn is_speck(tag: Tag) -> Bool {
  tag.name is "img" | "area"
    and (tag.get("alt") else "").is_blank()
    and ["width", "height"].any(side => appearance.is_single_pixel(tag.get(side) else ""))
}

fn describe_input(tag: Tag) -> Text {
  kind = if is_button(tag) {
    "button"
  } else if input_kind(tag) == "password" {
    "password box"
  } else {
    "box"
  }

  words = input_words(tag)
  if words.is_empty() { "({kind})" } else { "({kind}: {words})" }
}

fn input_words(tag: Tag) -> Str {
  (tag.get("value") else tag.get("placeholder") else tag.get("alt") else "").trim()
}

// Returns the email's own words in an element's stand-in.
pub fn stand_in_words(tag: Tag) -> Str {
  if tag.name == "input" { input_words(tag) } else { tag.get("alt") else "" }
}

// Whether an element with a stand-in is a picture, whose words a reader doesn't see as text.
pub fn is_picture(tag: Tag) -> Bool { tag.name != "input" or input_kind(tag) == "image" }
