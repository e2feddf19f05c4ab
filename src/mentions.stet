// Finds the addresses that are spelled out in visible text. In a link, one is a promise about where
// it goes. Elsewhere, a mail app makes it a link or the customer types it in.
import unicode
import ./address { Destination, authority_ends, slashes }
import ./domains { Domains, is_within }
import ./host { Host }
import ./lookalike

// With no scheme, only its ending tells evil.com from invoice.pdf or Mr.Mensah.
const common_endings: Set<Text> = Set.of(
  """
    africa app bank biz buzz cam cash cfd click cloud club com company cyou dev digital edu email
    finance gh gov help icu info life link live loan mobi money net network online org page pro rest
    sbs services shop site space store support tech today top vip website win work world xyz
    """.words()
    .map(ending => lookalike.skeleton(ending))
)

const file_endings: List<Text> = [
  "pdf", "doc", "docx", "xls", "xlsx", "csv", "txt", "png", "jpg", "jpeg", "gif", "htm", "html",
]

pub data Mention { start: Size, end: Size, destination: Destination }

// The mentions are in order, and don't overlap.
pub fn find(text: Str, domains: Domains) -> List<Mention> {
  find_with(text, (name, after) => is_unusual_host(name, after, domains))
}

// Reads one stretch of the text by itself. The mentions' positions are in the whole text.
pub fn find_between(text: Str, start: Size, end: Size, domains: Domains) -> List<Mention> {
  find(text[start..end], domains)
    .map(found => Mention { ..found, start: start + found.start, end: start + found.end })
}

// Reads just the words that have an edge inside them, as if there were a space at each edge. The
// edges are in order, with no repeats.
pub fn find_apart(text: Str, edges: [Size], domains: Domains) -> List<Mention> {
  var pieces = List<(Size, Size)>()
  for at, edge in edges {
    (from, to) = (edges.get(at - 1) else 0, edges.get(at + 1) else text.size)
    before = unicode.split_suffix_where(text[from..edge], c => not ends_word(c)).1
    after = unicode.split_prefix_where(text[edge..to], c => not ends_word(c)).0
    if not before.is_empty() and not after.is_empty() {
      pieces.extend([(edge - before.size, edge), (edge, edge + after.size)])
    }
  }

  pieces.dedup()
  pieces.flat_map(((start, end)) => find_between(text, start, end, domains))
}

// Returns those of the mentions that share some text with `other`.
pub fn overlapping(mentions: [Mention], other: Mention) -> [Mention] {
  first = mentions.partition_point(mention => mention.end <= other.start)
  after_last = mentions.partition_point(mention => mention.start < other.end)
  mentions[first..after_last]
}

// Returns the outside hosts that a mention in the text names or carries. If it's malformed, or
// isn't a web address, what follows its scheme is read again by itself.
pub fn outside_hosts(text: Str, mention: Mention, domains: Domains) -> List<Host> {
  written = text[mention.start..mention.end]
  hosts = match mention.destination {
    :web(web) => [web.host] + web.carried_hosts()
    :malformed | :app(_) => hosts_after_schemes(written)
      + written.split_text("://")[1..].flat_map(rest => {
        find(rest, domains).flat_map(inner => outside_hosts(rest, inner, domains))
      })
    else => mention.destination.hosts()
  }

  hosts.filter(host => not domains.trusts(host))
}

// Returns the host after each web scheme and its slashes, whatever comes before or after those, as
// in Gohttps://evil.top|now. A name with no dot is nowhere on the web.
pub fn hosts_after_schemes(text: Str) -> List<Host> {
  address.scheme_starts(text).filter_map(start => {
    after_scheme = try text[start..].cut(':').1
    rest = after_scheme.trim_start_chars(slashes)
    if rest.size == after_scheme.size { return none }

    authority = unicode.split_prefix_where(rest.cut_in(authority_ends).0, c => not ends_word(c)).0
    host = try Host.parse(leading_name(authority.cut_last('@').1 else authority))
    if host.is_ip_address or host.name.has('.') { host } else { none }
  })
}

// Returns the name or the IPv6 address that the text begins with, up to any other punctuation.
pub fn leading_name(text: Str) -> Str {
  if text.starts_with("[") and text.find(']') is some(end) { return text[..end + 1] }
  name = unicode.split_prefix_where(text, c => is_name_char(c) or c == '%').0
  without_trailing(name.cut_text("..").0)
}

// `is_also_host` is asked about each name that isn't a likely host, with the rest of its word.
fn find_with(text: Str, is_also_host: fn(Str, Str) -> Bool) -> List<Mention> {
  var found = List<Mention>(), start = 0
  while start < text.size {
    word = unicode.split_prefix_where(text[start..], c => not ends_word(c)).0
    end = start + without_trailing(word).size
    find_in_word(text[..end], start, is_also_host, edit found)
    start += word.size
    start += unicode.split_prefix_where(text[start..], c => ends_word(c)).0.size
  }

  found
}

fn ends_word(c: Char) -> Bool { c.is_space() or c is '<' | '>' | '"' | '“' | '”' | '«' | '»' }

// Punctuation at the end of a word is taken to be the sentence's, and not the address's.
pub fn without_trailing(word: Str) -> Str {
  unicode.split_suffix_where(word, c => c != '/' and unicode.is_punctuation_or_symbol(c)).0
}

// The word runs from `word_start` to the end of `text`.
fn find_in_word(
  text: Str,
  word_start: Int,
  is_also_host: fn(Str, Str) -> Bool,
  edit found: List<Mention>,
) {
  var start = word_start
  while start < text.size {
    start += unicode.split_prefix_where(
      text[start..],
      c => unicode.is_punctuation_or_symbol(c),
    ).0.size
    front = text[start..].cut_in(authority_ends).0
    front_end = start + front.size

    if front.ends_with(":") and text[front_end..].starts_with("//") {
      scheme = unicode.split_suffix_where(front.trim_suffix(":"), c => c is 'a'..='z' | 'A'..='Z').1
      scheme_start = front_end - scheme.size - 1
      find_bare(text[..scheme_start], start, scheme_start, is_also_host, edit found)
      found.push(Mention {
        start: scheme_start,
        end: text.size,
        destination: address.resolve(text[scheme_start..]),
      })

      return
    }

    // The query can name more recipients.
    if front.first_bytes(7).equals_no_case_ascii("mailto:") and text[front_end..].starts_with("?") {
      found.push(Mention { start, end: text.size, destination: address.resolve(text[start..]) })
      return
    }

    find_bare(text, start, front_end, is_also_host, edit found)
    if found.last()?.end == text.size { return }
    start = front_end
  }
}

// Finds the mailboxes and the hosts from `from` to `to`, where there's no scheme.
fn find_bare(
  text: Str,
  from: Int,
  to: Int,
  is_also_host: fn(Str, Str) -> Bool,
  edit found: List<Mention>,
) {
  var start = from
  while start < to {
    start += unicode.split_prefix_where(
      text[start..to],
      c => not is_name_char(c) or c == '.',
    ).0.size
    run = unicode.split_prefix_where(text[start..to], c => is_mailbox_char(c)).0.cut_text("..").0
    var end = start + run.size
    if run.cut_last('@') is (user, some(after)) {
      server = unicode.split_prefix_where(after, c => is_name_char(c)).0.trim_suffix(".")
      end = start + user.size + 1 + server.size
      if is_likely_host(server, follows_at_sign: true) {
        found.push(Mention {
          start,
          end,
          destination: address.resolve("mailto:{text[start..end]}"),
        })
      }
    } else {
      find_names(if end == to { text } else { text[..end] }, start, end, is_also_host, edit found)
    }

    start = end
  }
}

// Finds the hosts from `from` to `to`. One that reaches `to` has the rest of the text as its path.
fn find_names(
  text: Str,
  from: Int,
  to: Int,
  is_also_host: fn(Str, Str) -> Bool,
  edit found: List<Mention>,
) {
  var start = from
  while start < to {
    start += unicode.split_prefix_where(
      text[start..to],
      c => not is_name_char(c) or c == '.',
    ).0.size
    name = unicode.split_prefix_where(text[start..to], c => is_name_char(c)).0
    end = if start + name.size == to { text.size } else { start + name.size }
    (bare, after) = (name.trim_suffix("."), text[start + name.size..])
    if is_likely_host(bare, has_path: after.starts_with("/")) or is_also_host(bare, after) {
      found.push(Mention { start, end, destination: address.resolve("http://{text[start..end]}") })
    }

    start += name.size
  }
}

// A colon is among these so that a.com:x@evil.com isn't taken to name a.com.
fn is_mailbox_char(c: Char) -> Bool {
  is_name_char(c) or c is '@' | ':' | '+' | '%' | '\'' | '=' | '&'
}

fn is_name_char(c: Char) -> Bool {
  c is '.' | '-' | '_' | '。' | '．' | '｡' or not unicode.is_punctuation_or_symbol(c)
}

// Returns none unless it's a dotted name.
fn labels_of(name: Str) -> List<Str>? {
  labels = unicode.split_where(name, c => c is '.' | '。' | '．' | '｡')
  if labels.size < 2 or labels.any(label => label.is_empty()) { none } else { labels }
}

fn is_letters(ending: [Char]) -> Bool { ending.size >= 2 and ending.all(c => unicode.is_letter(c)) }

fn is_likely_host(name: Str, follows_at_sign: Bool = false, has_path: Bool = false) -> Bool {
  labels = labels_of(name) else return false
  if labels.all(label => label.parse_digits(10) is not none) {
    return labels.size == 4
      and labels.all(
        label => label.parse_digits(10) is some(0..=255) and (label == "0" or label[0] != '0')
      )
  }

  ending = labels[labels.size - 1]
  letters = ending.char_list()
  if follows_at_sign and is_letters(letters) { return true }

  // Ok.We is only a sentence with no space before it, but Bit.Ly/win is an address.
  is_pair = letters.size == 2 and letters.all(c => unicode.is_lower(c) or unicode.is_upper(c))
  is_country =
    is_pair and (has_path or unicode.is_lower(letters[0]) or unicode.is_upper(letters[1]))
  has_telltale = labels.any(label => label.lower_ascii() is "www" | "com")
  is_country or has_telltale or common_endings.has(lookalike.skeleton(ending))
}

// Whether a name with any other ending is a host, as in evil.zone/login or sikapay-help.zone.
fn is_unusual_host(name: Str, after: Str, domains: Domains) -> Bool {
  labels = labels_of(name) else return false
  ending = labels[labels.size - 1]
  letters = ending.char_list()
  if not is_letters(letters) or file_endings.has(ending.lower_ascii()) { return false }

  // SikaPay.Please is only a sentence with no space before it.
  is_mixed_case = letters.any(c => unicode.is_lower(c)) and letters.any(c => unicode.is_upper(c))
  if not after.starts_with("/") and (is_mixed_case or not is_lookalike(name, domains)) {
    return false
  }

  // Taking evil.com for the path of a name that may get no warning would let it off.
  is_unrelated(name, domains) or find_with(after, (_, _) => false).is_empty()
}

fn is_lookalike(name: Str, domains: Domains) -> Bool {
  Host.parse(name) is some(host) and lookalike.imitation(host, domains) is not none
}

// Whether it's a host that's neither under a listed domain nor above one.
fn is_unrelated(name: Str, domains: Domains) -> Bool {
  host = Host.parse(name) else return false
  not domains.names.any(domain => is_within(host.name, domain) or is_within(domain, host.name))
}
