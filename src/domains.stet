// The company's real domains, and the rule that says which hosts they vouch for.
import ./host { Host }

const name_bytes = ascii_set("abcdefghijklmnopqrstuvwxyz0123456789-_.")

// Under a country's code, as in com.gh, these are registries where anyone can buy a name.
const registries: List<Text> = ["ac", "co", "com", "edu", "gov", "mil", "net", "org"]

pub type Domains { pub readonly names: List<Text> }

pub type ListError = empty | not_a_domain(line: Int) | shared_ending(line: Int)

pub ListError is Shown {
  fn text(self) -> LogLine {
    match self {
      :empty => "it lists no domains"
      :not_a_domain(line) => "line {line}: expected a domain alone, with no scheme, path or star"
      :shared_ending(line) => "line {line}: anyone can register a name under that ending"
    }
  }
}

// Reads one domain from each line. A # begins a comment. A mistake is refused and not skipped,
// since a wrong list gives wrong answers about every message.
pub fn Domains.parse(list: Str) -> Domains {
  var names = List<Text>()
  for at, line in list.lines() {
    entry = line.cut('#').0.trim()
    if entry.is_empty() { continue }

    host = Host.parse(entry) else fail ListError.not_a_domain(at + 1)
    if host.is_ip_address or not is_plain(host.name) { fail ListError.not_a_domain(at + 1) }
    if owner_label(host.name) is none { fail ListError.shared_ending(at + 1) }
    names.push_unique(host.name)
  }

  if names.is_empty() { fail ListError.empty }
  Domains { names }
}

// Returns the part of a name that its owner chose, such as sikapay in app.sikapay.com.gh.
pub fn owner_label(name: Str) -> Str? {
  var labels = name.split('.').list()
  top = try labels.pop()
  second = try labels.pop()
  if top.size == 2 and registries.any(registry => registry == second) {
    labels.pop()
  } else {
    second
  }
}

pub fn Domains.trusts(self, host: Host) -> Bool {
  claim result
    == (is_plain(host.name) and any domain in @names { ends_in_labels(host.name, domain) })

  is_plain(host.name) and @names.any(domain => is_within(host.name, domain))
}

// Whether `name` is `domain`, or is something, a dot and then `domain`.
spec fn ends_in_labels(name: [u8], domain: [u8]) -> Bool {
  extra = name.size - domain.size
  name == domain or (extra >= 2 and name[extra - 1] == '.' and name[extra..] == domain)
}

pub fn is_within(name: Str, domain: Str) -> Bool {
  front = name.strip_suffix(domain) else return false
  front.is_empty() or (front.size >= 2 and front.ends_with("."))
}

// Apps disagree about where a host with punctuation ends, as in evil.com;.sikapay.com.
fn is_plain(name: Str) -> Bool { name.bytes.all(b => name_bytes.has(b)) }

// Nobody becomes trusted by registering a longer name, such as notsikapay.com for sikapay.com.
pub proof fn a_longer_name_is_not_trusted(domains: Domains, host: Host, front: Str) {
  require domains.names.size == 1
  require host.name.bytes == front.bytes + domains.names[0].bytes
  require front.size > 0 and front[front.size - 1] != '.'

  claim not domains.trusts(host)
}

// Nor does a real domain help anywhere but at the end, as in sikapay.com.evil.net.
pub proof fn only_the_ending_counts(domains: Domains, host: Host) {
  claim if domains.trusts(host) {
    any domain in domains.names { host.name.ends_with(domain) }
  }
}
