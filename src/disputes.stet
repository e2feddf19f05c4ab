// Finds markup that mail apps can split into tags in more than one way. A style or a title holds
// raw text in most places, but tags in an svg or a select, and apps don't agree on where those end.
// So what's a comment to one can be a live link to another.
import html
import html/scan
import ./nesting { Element }
import ./tags

// Returns none if there's only one reading. Otherwise returns each tag that another reading might
// find, and that `nesting.parse` doesn't.
pub fn buried_tags(markup: Str) -> List<Element>? {
  dispute = try first_dispute(markup)
  seen = tag_starts(markup)
  var found = List<Element>(), line = 1
  for at, byte in markup.bytes {
    if byte == '\n' { line += 1 }
    if byte != '<' or at < dispute or seen.has(at) { continue }

    var tokens = html.tokenizer(markup[at..])
    if scan.markup_at(markup, at) is :start_tag and tokens.next() is some(:start(tag)) {
      found.push(Element { tag, line, is_in_template: false })
    }
  }

  found
}

// Returns a position before which all readings agree, unless they agree to the end.
fn first_dispute(markup: Str) -> Int? {
  var tokens = html.tokenizer(markup), start = 0
  var rules_may_differ = false, follows_noscript = false
  while start < markup.size {
    token = tokens.next()
    end = if token is none { markup.size } else { tokens.position }
    source = markup.bytes[start..end]
    if rules_may_differ and source.contains("<![CDATA[") { return start }

    // A noscript holds raw text where scripts are on, so its end tag counts even in a comment.
    if follows_noscript
        and token != :end("noscript")
        and source.lower_ascii().contains("</noscript") {
      return start
    }

    if token is some(:start(tag)) {
      if rules_may_differ and has_markup_as_text(markup.bytes[end..], tag.name) { return end }
      if tag.name is "svg" | "math" | "select" | "template" | "frameset" { rules_may_differ = true }
      if tag.name == "noscript" { follows_noscript = true }
    }

    start = end
  }

  none
}

// Whether the element can hold raw text, and has something before its end tag that could be markup.
fn has_markup_as_text(after_tag: [u8], name: Str) -> Bool {
  (tags.holds_raw_text(name) or name == "plaintext")
    and after_tag.find('<') is some(at)
    and not scan.is_end_tag(after_tag, at, name)
}

fn tag_starts(markup: Str) -> Set<Int> {
  var starts = Set<Int>(), tokens = html.tokenizer(markup), start = 0
  while tokens.next() is some(token) {
    if token is :start(_) { starts.add(start) }
    start = tokens.position
  }

  starts
}
