// Works out where an address leads. The url library refuses the odd forms that scams rely on, such
// as backslashes and missing slashes, so this follows the WHATWG URL Standard, as browsers do.
import url
import ./host { Host }

const edge_bytes = ascii_set_where(c => c <= ' ')
const scheme_bytes = ascii_set_where(c => c is 'a'..='z' | 'A'..='Z' | '0'..='9' | '+' | '-' | '.')
const slashes = ascii_set("/\\")
const authority_ends = ascii_set("/\\?#")
const path_ends = ascii_set("?#")

pub type Destination =
  | web(Web)
  | mail(List<Host>)  // the host of each recipient
  | phone(Text)       // what's dialed or texted
  | code              // a script, or a page that's packed into the address
  | app(Text)         // any other scheme
  | same_message      // a jump within the email
  | incomplete        // relative, with no base to complete it
  | malformed

pub fn Destination.hosts(self) -> List<Host> {
  match self {
    :web(web) => [web.host]
    :mail(hosts) => copy hosts
    :phone(_) | :code | :app(_) | :same_message | :incomplete | :malformed => []
  }
}

pub data Web {
  scheme: Text,
  user: Text?,  // whatever came before the at sign
  host: Host,
  port: u16?,
  path: Text,
  query: Text,  // the query and the fragment, with their ? and #
}

// Returns the address without its user, who would only mislead.
pub fn Web.text(self) -> Text {
  port = if @port is some(number) { ":{number}" } else { "" }
  "{@scheme}://{@host.name}{port}{@path}{@query}"
}

// Returns the hosts of the addresses in the query, as in /go?to=https://evil.com.
pub fn Web.carried_hosts(self) -> List<Host> {
  url.parse_query(@query.trim_prefix("?").replace("#", "&")).filter_map(field => {
    carried = if field.value.is_empty() { field.name } else { field.value }
    if resolve(carried) is :web(web) { web.host } else { none }
  })
}

pub fn resolve(written: Str, base: Web? = none) -> Destination {
  address = written.trim_chars(edge_bytes).replace("\t", "").replace("\n", "").replace("\r", "")
  (scheme, rest) = split_scheme(address) else return resolve_relative(address, base)
  match scheme {
    "http" | "https" | "ftp" | "ws" | "wss" => if base?.scheme == scheme {
      resolve_relative(rest, base)
    } else {
      parse_web(scheme, rest)
    }
    "mailto" => if recipient_hosts(rest) is some(hosts) { :mail(hosts) } else { :malformed }
    "tel" | "sms" | "smsto" | "callto" => :phone(rest.percent_decode_lenient().utf8_lossy())
    "javascript" | "vbscript" | "data" => :code
    else => :app(scheme)
  }
}

fn split_scheme(address: Str) -> (Text, Str)? {
  (scheme, some(rest)) = address.cut(':') else return none
  is_scheme = (try scheme.get(0)).is_letter() and scheme.bytes.all(b => scheme_bytes.has(b))
  if is_scheme { (scheme.lower_ascii(), rest) } else { none }
}

fn resolve_relative(reference: Str, base: Web?) -> Destination {
  // With no base, web mail completes //evil.com with its own scheme.
  if reference.skip(0, slashes) >= 2 { return parse_web(base?.scheme else "https", reference) }

  is_same_page = reference.is_empty() or reference.starts_with("#")
  page = base else return if is_same_page { :same_message } else { :incomplete }
  if is_same_page {
    return :web(Web { ..page, query: page.query.cut('#').0 + reference })
  }

  (path, query) = split_before(reference, path_ends)
  full_path = if path.is_empty() {
    copy page.path
  } else if slashes.has(path[0]) {
    copy path
  } else {
    "{page.path.cut_last('/').0}/{path}"
  }

  :web(Web { ..page, path: tidy_path(full_path), query })
}

fn parse_web(scheme: Str, after_scheme: Str) -> Destination {
  // The host is read from what follows the authority's last at sign, and from nothing else.
  claim if result is :web(web) {
    authority = split_before(after_scheme.trim_start_chars(slashes), authority_ends).0
    parse_server(split_user(authority).1) is some((host, _)) and web.host == host
  }

  (authority, tail) = split_before(after_scheme.trim_start_chars(slashes), authority_ends)
  (user, server) = split_user(authority)
  (host, port) = parse_server(server) else return :malformed
  (path, query) = split_before(tail, path_ends)
  :web(Web { scheme, user, host, port, path: tidy_path(path), query })
}

// Splits at the last at sign, into the user and the server.
fn split_user(authority: Str) -> (Str?, Str) {
  claim not result.1.has('@')
  claim match result.0 {
    some(user) => authority.bytes == user.bytes + ['@'] + result.1.bytes
    none => authority == result.1
  }

  match authority.cut_last('@') {
    (user, some(server)) => (user, server)
    (server, none) => (none, server)
  }
}

// Whatever a sender puts before the at sign, even more at signs, the server is what follows it.
pub proof fn text_before_the_at_sign_is_not_the_server(authority: Str, decoy: Str, server: Str) {
  require authority.bytes == decoy.bytes + ['@'] + server.bytes
  require not server.has('@')

  claim split_user(authority).1 == server
}

fn parse_server(server: Str) -> (Host, u16?)? {
  // The colons in an IPv6 address are inside its brackets.
  (name, digits) = if server.ends_with("]") { (server, none) } else { server.cut_last(':') }
  host = try Host.parse(name)
  if digits is some(port) and not port.is_empty() {
    return (host, some(try u16.of(try port.parse_digits(10))))
  }

  (host, none)
}

fn tidy_path(path: Str) -> Text {
  if path.is_empty() { "/" } else { url.remove_dot_segments(path.replace("\\", "/")) }
}

fn split_before(text: Str, ends: AsciiSet) -> (Str, Str) {
  claim result.0.bytes + result.1.bytes == text.bytes
  claim every byte in result.0.bytes { not ends.has(byte) }
  claim result.1.is_empty() or ends.has(result.1[0])

  end = text.find_in(ends) else text.size
  (text[..end], text[end..])
}

// Includes those in the query's to, cc and bcc. Returns none unless each is a single mailbox.
fn recipient_hosts(mailto: Str) -> List<Host>? {
  (first, query) = mailto.cut('?')
  var lists: List<Text> = [try first.percent_decode()]
  for field in url.parse_query(query else "") {
    if field.name.trim().lower_ascii() is "to" | "cc" | "bcc" { lists.push(field.value) }
  }

  var hosts = List<Host>()
  for mailbox in lists.join(",").replace(";", ",").split(',') {
    if mailbox.is_blank() { continue }
    (some(user), server) = split_user(mailbox.trim()) else return none
    if user.has('@') { return none }
    hosts.push(try Host.parse(server))
  }

  if hosts.is_empty() { none } else { hosts }
}
