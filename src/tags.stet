// What the HTML standard says about each kind of element.

pub fn is_heading(name: Str) -> Bool { name is "h1" | "h2" | "h3" | "h4" | "h5" | "h6" }

// Whether it's really an address in angle brackets, as <win@evil.top> and <https://evil.top/> are.
pub fn is_address(name: Str) -> Bool {
  name.has('.') or name.has('@') or name.cut(':') is ("http" | "https" | "mailto" | "tel", some(_))
}

// These take lines of their own, and end an open paragraph.
pub fn is_block(name: Str) -> Bool {
  is_heading(name)
    or name is "address" | "article" | "aside" | "blockquote" | "center" | "dd" | "details"
      | "dialog"
    or name is "dir" | "div" | "dl" | "dt" | "fieldset" | "figcaption" | "figure" | "footer"
      | "form"
    or name is "header" | "hgroup" | "hr" | "li" | "listing" | "main" | "menu" | "nav" | "ol" | "p"
    or name is "plaintext" | "pre" | "search" | "section" | "summary" | "ul" | "xmp"
}

// These carry on into the next block if they're left open.
pub fn is_formatting(name: Str) -> Bool {
  name is "a" | "b" | "big" | "code" | "em" | "font" | "i" | "nobr" | "s" | "small" | "strike"
    or name is "strong" | "tt" | "u"
}

// The contents of these are text, and not markup.
pub fn holds_raw_text(name: Str) -> Bool {
  name is "iframe" | "noembed" | "noframes" | "script" | "style" | "textarea" | "title" | "xmp"
}

// A mail app doesn't show the text inside these.
pub fn is_never_shown(name: Str) -> Bool {
  name is "audio" | "datalist" | "desc" | "iframe" | "metadata" | "noembed" | "noframes" | "rp"
    or name is "script" | "style" | "template" | "title" | "video" | "meter" | "progress"
}

// Formatting that was left open doesn't carry into or out of these.
pub fn contains_formatting(name: Str) -> Bool {
  name is "applet" | "caption" | "marquee" | "object" | "td" | "template" | "th"
}

// An end tag inside one of these can't close anything outside it.
pub fn limits_scope(name: Str) -> Bool { name == "table" or contains_formatting(name) }

// An inline element's end tag can't close one of these.
pub fn is_special(name: Str) -> Bool {
  is_block(name)
    or limits_scope(name)
    or table_depth(name) is not none
    or name is "button" | "noscript" | "select"
}

// How far below its table a part of one belongs.
pub table table_depth(name: Str) -> Int? {
  "table"      => 0
  "caption" or "colgroup" or "tbody" or "tfoot" or "thead" => 1
  "tr"         => 2
  "td" or "th" => 3
  else         => none
}

// These hold only other parts of a table. A browser moves anything else out, in front of the table.
pub fn is_table_frame(name: Str) -> Bool {
  table_depth(name) is not none and not contains_formatting(name)
}
