// The rules in a message's style elements.
import html { Tag }
import html/css_syntax
import html/specificity
import ./css { Declaration }
import ./nesting { Document, Element }
import ./selector { Selector }
import ./style

const block_start = ascii_set("\{")
const at_rule_ends = ascii_set("\{;")

data Rule { selector: Selector, specificity: Int, declarations: Frozen<List<Declaration>> }

pub type StyleSheet {
  rules: List<Rule> = [],
  by_class: Map<Text?, List<Size>> = Map(),  // the rules that need each class, or none
  pub readonly is_unclear: Bool = false,     // A rule that couldn't be followed may matter.
}

pub fn StyleSheet.of(document: Document) -> StyleSheet {
  var sheet = StyleSheet {}
  for at, event in document.events {
    :open(id) = event else continue
    element = document.elements[id]
    if element.is_in_template { continue }
    if loads_sheet(element.tag) { sheet.is_unclear = true }
    if element.tag.name != "style" { continue }

    var text = ""
    for next in document.events[at + 1..] {
      :text(part, _) = next else break
      text.add(part)
    }

    kind = (element.tag.get("type") else "").lower_ascii()
    if kind is "" | "text/css" {
      sheet.add(text, media_holds(element.tag.get("media") else ""))
    }
  }

  sheet
}

fn loads_sheet(tag: Tag) -> Bool {
  tag.name == "link" and (tag.get("rel") else "").lower_ascii().words().has("stylesheet")
}

// `applies` is none if the rules depend on a condition that can't be judged.
fn StyleSheet.add(edit self, text: Str, applies: Bool?) {
  if applies == false { return }

  source = css_syntax.strip_comments(text) + ";"  // The last at-rule needn't have its own.
  var rest: Str = source

  // one for the sheet, and one for each open at-rule
  var is_certain: List<Bool> = [applies == true]
  loop {
    rest = rest.trim_start().trim_prefix("<!--").trim_prefix("-->").trim_start()
    if is_certain.size > 1 and rest.starts_with("}") {
      _ = is_certain.pop()
      rest = rest[1..]
      continue
    }

    is_at_rule = rest.starts_with("@")
    (prelude, some(after)) =
      css_syntax.cut_outside(rest, if is_at_rule { at_rule_ends } else { block_start }) else return
    has_block = rest[prelude.size] == '{'
    rest = after
    if css.unescape(prelude).lower_ascii().starts_with("@import") { @is_unclear = true }
    if not has_block { continue }

    holds = if is_at_rule { at_rule_holds(prelude) } else { some(false) }
    if holds != false {
      is_certain.push(is_certain[is_certain.size - 1] and holds == true)
      continue
    }

    (body, after_block) = css_syntax.cut_outside(rest, "}")
    if not is_at_rule { @add_rule(prelude, body, is_certain[is_certain.size - 1]) }
    rest = after_block else return
  }
}

fn at_rule_holds(prelude: Str) -> Bool? {
  lowered = css.unescape(prelude).lower_ascii()
  if lowered.strip_prefix("@media") is some(queries) { return media_holds(queries) }
  is_conditional = [
    "@supports", "@layer", "@container", "@scope", "@keyframes", "@-webkit-keyframes",
  ].any(name => lowered.starts_with(name))
  if is_conditional { none } else { false }  // The others, such as @font-face, hold no rules.
}

fn media_holds(queries: Str) -> Bool? {
  if queries.is_blank() { return true }
  css_syntax.evaluate_media(queries, (feature, value) => {
    match feature {
      "min-width" | "min-device-width" =>
        css.screen_width >= try css.length(value, css.default_font_size, 0.0)
      "max-width" | "max-device-width" =>
        css.screen_width <= try css.length(value, css.default_font_size, 0.0)
      "prefers-color-scheme" => value == "light"
      else => none
    }
  })
}

fn StyleSheet.add_rule(edit self, selectors: Str, body: Str, is_certain: Bool) {
  declarations = Frozen.of(css.declarations(body))
  has_nested_rules = css_syntax.cut_outside(body, block_start).1 is not none
  var is_followed = true
  for written in css_syntax.split_outside(selectors, ",") {
    if is_certain and Selector.parse(written) is some(selector) {
      @by_class.get_or_insert(selector.required_class(), []).push(@rules.size)
      @rules.push(Rule { selector, specificity: specificity.of(written), declarations })
    } else {
      is_followed = false
    }
  }

  if has_nested_rules or (not is_followed and style.may_change_text(declarations)) {
    @is_unclear = true
  }
}

// Returns the declarations for the last element of `path`, from the weakest rule to the strongest.
pub fn StyleSheet.declarations_for(self, elements: [Element], path: [Size]) -> List<Declaration> {
  var matching = List<Size>()
  classes = elements[path[path.size - 1]].tag.get("class") else ""
  for class in Set.of(classes.words().map(word => some(copy word)) + [none]) {
    candidates = @by_class.get(class) else continue
    matching.append(candidates.filter(rule => @rules[rule].selector.matches(elements, path)))
  }

  matching.sort_by(rule => (@rules[rule].specificity, rule))
  var found = List<Declaration>()
  for rule in matching { found.extend(@rules[rule].declarations) }
  found
}
