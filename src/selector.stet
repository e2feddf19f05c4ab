// The CSS selectors that mail apps agree on: tags, classes, ids, attributes, and nesting.
import html { Tag }
import html/css_syntax
import ./css
import ./nesting { Element }

const quotes = ascii_set("\"'")

pub type Test = name(Text) | attribute(name: Text, Comparison, value: Text) | never_at_rest

pub table Comparison | sign: Str {
  word               | "~="
  prefix             | "^="
  suffix             | "$="
  part               | "*="
  whole              | "="
  present            | ""
}

// Tests of one element, such as td.note.
type Compound = List<Test>

// Compounds that are joined by >, so that each is the parent of the next.
type Chain = List<Compound>

// Each chain is somewhere inside the one before it.
pub type Selector { chains: List<Chain> }

// Returns none for a selector that this module doesn't know, or that isn't valid.
pub fn Selector.parse(written: Str) -> Selector? {
  var chains = List<Chain>()
  for at, part in css_syntax.split_outside(written, ">") {
    words = css_syntax.split_at_spaces(part)
    if words.is_empty() { return none }

    for position, word in words {
      is_child = at > 0 and position == 0
      if not is_child { chains.push([]) }
      chains[chains.size - 1].push(try parse_compound(word))
    }
  }

  if chains.is_empty() { none } else { Selector { chains } }
}

fn parse_compound(written: Str) -> Compound? {
  var tests = List<Test>(), rest = written.trim_prefix("*")
  if read_name(edit rest) is some(name) { tests.push(:name(name.lower_ascii())) }
  while rest.next_char() is some(mark) {
    tests.push(match mark {
      '.' => :attribute("class", :word, try read_name(edit rest))
      '#' => :attribute("id", :whole, try read_name(edit rest))
      ':' => try pseudo_class((try read_name(edit rest)).lower_ascii())
      '[' => {
        (inside, some(after)) = css_syntax.cut_outside(rest, "]") else return none
        rest = after
        try attribute_test(inside)
      }
      else => return none
    })
  }

  tests
}

fn read_name(edit rest: Str) -> Text? {
  size = css_syntax.name_size(rest)
  if size == 0 or rest[0].is_digit() { return none }
  name = css.unescape(rest[..size])
  rest = rest[size..]
  name
}

fn pseudo_class(name: Str) -> Test? {
  match name {
    "link" | "any-link" => :attribute("href", :present, "")
    "root" => :name("html")
    "hover" | "active" | "focus" | "visited" => :never_at_rest
    else => none
  }
}

fn attribute_test(inside: Str) -> Test? {
  var rest = inside.trim()
  name = try read_name(edit rest)
  rest = rest.trim()
  comparison = try Comparison.all.first_where(each => rest.starts_with(each.sign))
  value = rest.trim_prefix(comparison.sign).trim()
  if comparison is :present and not value.is_empty() { return none }
  if css_syntax.split_at_spaces(value).size > 1 { return none }  // It has a flag, such as i.
  :attribute(name.lower_ascii(), comparison, css.unescape(value.trim_chars(quotes)))
}

// Returns a class that a matching element must have, so that rules can be looked up by it.
pub fn Selector.required_class(self) -> Text? {
  for test in try (try @chains.last()).last() {
    if test is :attribute("class", :word, class) { return copy class }
  }

  none
}

// `path` has the positions in `elements` of the element's ancestors, and then of the element.
pub fn Selector.matches(self, elements: [Element], path: [Size]) -> Bool {
  var end = path.size
  for at, chain in reverse @chains {
    while not ends_with_chain(elements, path[..end], chain) {
      if end == 0 or at == @chains.size - 1 { return false }
      end -= 1
    }

    end -= chain.size
  }

  true
}

fn ends_with_chain(elements: [Element], path: [Size], chain: Chain) -> Bool {
  if path.size < chain.size { return false }
  for at, element in path.last_items(chain.size) {
    if not chain[at].all(test => test.passes(elements[element].tag)) { return false }
  }

  true
}

fn Test.passes(self, tag: Tag) -> Bool {
  match self {
    :name(name) => tag.name == name
    :attribute(name, comparison, wanted) =>
      tag.get(name) is some(value) and comparison.holds(value, wanted)
    :never_at_rest => false
  }
}

fn Comparison.holds(self, value: Str, wanted: Str) -> Bool {
  match self {
    :word => value.words().any(word => word == wanted)
    :prefix => not wanted.is_empty() and value.starts_with(wanted)
    :suffix => not wanted.is_empty() and value.ends_with(wanted)
    :part => not wanted.is_empty() and value.contains(wanted)
    :whole => value == wanted
    :present => true
  }
}
