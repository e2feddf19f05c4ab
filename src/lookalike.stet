// Recognizes names that are made to be mistaken for the company's. This only explains a warning, or
// adds one. It has no say in which hosts are trusted.
import unicode
import ./domains { Domains, owner_label }
import ./host { Host }

// A shorter name turns up inside other words, or one slip away from them, by chance.
const min_distinctive_chars = 5

const name_gaps = ascii_set(".-_ ")

// Each letter, and then what passes for it once accents and styling are gone: digits, and Cyrillic,
// Greek, Armenian, Cherokee, phonetic and West African letters. I, l and 1 all count as l.
const doubles: List<Text> = [
  "a4аАαΑɑᴀᎪ", "b8ЬьвВβΒʙɓƅᏴ", "cсСϲᴄƈᏟ", "dԁɗɖđᴅᎠ", "e3еЕєεΕɛᴇǝəᎬ", "fƒꜰϜ", "gɡɢԌցᏀ", "hһнНΗհʜħᎻ",
  "jјЈϳȷᴊᎫ", "kкКκΚᴋƙᏦ", "li1ıɩɪіІιΙӏӀǀʟłᏞ", "mмМΜᴍᎷ", "nпηΝոɴŋɲ", "o0оОοΟσօᴏɔø", "pрРρΡᴘƥᏢ", "qԛզ",
  "rгʀᎡ", "s5ѕЅꜱՏᏚ", "tтТτΤᴛƭᎢ", "uυսᴜʊ", "vνѵᴠʋᏙ", "wԝѡωᴡᎳ", "xхХχΧ", "yуУүҮγΥʏƴɣ", "zΖᴢʐᏃ",
]

const stands_for: Map<Char, Char> =
  Map.of_pairs(doubles.flat_map(row => row.char_list().map(c => (c, Char(row[0])))))

// Returns a spelling that's the same for names that look alike.
pub fn skeleton(name: Str) -> Text {
  var letters = ""
  for c in unicode.nfkd(name).chars {
    if unicode.category(c) is :nonspacing_mark or unicode.is_default_ignorable(c) { continue }
    lower = unicode.lower_char(c)
    letters.push_char(stands_for.get(c) else stands_for.get(lower) else lower)
  }

  letters.replace("rn", "m").replace("vv", "w")
}

// From the most exact copy to the least.
pub type Trick = real_domain_in_front | borrowed_name | similar_letters | misspelling

pub data Imitation { domain: Text, trick: Trick }

// Returns how an untrusted host imitates one of the company's domains, if it does.
pub fn imitation(host: Host, domains: Domains) -> Imitation? {
  if host.is_ip_address or domains.trusts(host) { return none }

  name = host.unicode_name()
  for trick in Trick.all {
    for domain in domains.names {
      if trick.is_used(name, domain) { return Imitation { domain, trick } }
    }
  }

  none
}

fn Trick.is_used(self, name: Str, domain: Str) -> Bool {
  brand = brand_of(domain)
  match self {
    :real_domain_in_front => name.contains("{domain}.") or name.contains("{domain}-")
    :borrowed_name => has_name(name, brand)
    :similar_letters => has_name(skeleton(name), skeleton(brand))
    :misspelling => brand.char_count() >= min_distinctive_chars
      and name.split_in(name_gaps)
        .any(part => is_one_slip_apart(skeleton(part).char_list(), skeleton(brand).char_list()))
  }
}

// Returns the company's name as a listed domain spells it.
fn brand_of(domain: Str) -> Text {
  host = Host.parse(domain) else panic("a listed domain is a host")
  copy (owner_label(host.unicode_name()) else panic("a listed domain has an owner"))
}

fn has_name(text: Str, brand: Str) -> Bool {
  parts = text.split_in(name_gaps)
  joined = brand.split_in(name_gaps).join("")
  if joined.char_count() >= min_distinctive_chars {
    parts.join("").contains(joined)
  } else {
    parts.has(joined)
  }
}

// Whether one letter was added, dropped, changed, or swapped with the next.
fn is_one_slip_apart(a: [Char], b: [Char]) -> Bool {
  var same = 0
  while same < a.size and same < b.size and a[same] == b[same] { same += 1 }

  (left, right) = (a[same..], b[same..])
  if left.is_empty() or right.is_empty() { return left.size + right.size == 1 }
  is_swap = left.size >= 2
    and right.size >= 2
    and left[0] == right[1]
    and left[1] == right[0]
    and left[2..] == right[2..]
  is_swap or left[1..] == right[1..] or left[1..] == right or left == right[1..]
}

// Whether the text has the company's name in it, or something that looks like it.
pub fn names_company(text: Str, domains: Domains) -> Bool {
  words = skeleton(words_of(text).join(" "))
  domains.names.any(domain => has_name(words, skeleton(brand_of(domain))))
}

// Whether a word has a listed domain before an at sign, as https://sikapay.com@evil.top has.
pub fn has_domain_before_at(text: Str, domains: Domains) -> Bool {
  text.words().any(word => {
    (front, some(_)) = word.cut_last('@') else return false
    names =
      unicode.split_where(front, c => c is not ('.' | '-') and unicode.is_punctuation_or_symbol(c))
    names.any(name => {
      spelled = Host.parse(name)?.name else name.lower_ascii()
      domains.names.any(domain => between_dots(spelled).contains(between_dots(domain)))
    })
  })
}

// A domain is as plain to see in my-sikapay.com-login as it is between dots.
fn between_dots(name: Str) -> Text { ".{name.replace("-", ".")}." }

// Returns each word or run of words that looks like the company's name, but is spelled with other
// characters.
pub fn counterfeit_words(text: Str, domains: Domains) -> List<Text> {
  brands = Set.of(domains.names.map(domain => brand_of(domain))).keys()
  outlines = brands.map(brand => skeleton(brand))
  words = words_of(text)
  var skeletons = Map<Text, Text>()
  for word in words { _ = skeletons.get_or_insert_by(word, () => skeleton(word)) }

  var names = Set<Text>()
  for word, outline in skeletons {
    if outlines.any(brand => has_name(outline, brand)) { names.add(word) }
  }

  for brand in outlines { names.extend(split_names(words, skeletons, brand)) }
  names.keys().filter(name => not brands.any(brand => has_name(unicode.lower(name), brand)))
}

// Returns the runs of words that look like the whole name when they're joined, as Sika Pay does.
fn split_names(words: [Text], skeletons: Map<Text, Text>, brand: Str) -> List<Text> {
  joined = brand.split_in(name_gaps).join("")
  if joined.char_count() < min_distinctive_chars { return [] }

  var found = List<Text>()
  for first in 0..words.size {
    var rest: Str = joined
    for last in first..words.size {
      outline = skeletons[words[last]]
      if outline.is_empty() { break }
      rest = rest.strip_prefix(outline) else break
      if rest.is_empty() { found.push(words[first..last + 1].join(" ")) }
    }
  }

  found
}

fn words_of(text: Str) -> List<Text> {
  unicode
    .split_where(text, c => c.is_space() or unicode.is_punctuation_or_symbol(c))
    .filter(word => not word.is_empty())
    .map(word => copy word)
}
