// Works out where an address leads. The url library refuses the odd forms that scams rely on, such
// as backslashes and missing slashes, so this follows the WHATWG URL Standard, as browsers do.
part proofs/address

import url
import ./host { Host }

const edge_bytes = ascii_set_where(c => c <= ' ')
const scheme_bytes = ascii_set_where(c => c is 'a'..='z' | 'A'..='Z' | '0'..='9' | '+' | '-' | '.')
const letters = ascii_set_where(c => c.is_letter())
pub const slashes = ascii_set("/\\")
pub const authority_ends = ascii_set("/\\?#")
const path_ends = ascii_set("?#")

pub type Destination =
  | web(Web)
  | mail(List<Host>)  // the host of each recipient
  | phone(Text)       // what's dialed or texted
  | code              // a script, or a page that's packed into the address
  | app(Text)         // any other scheme
  | same_message      // a jump within the email
  | incomplete        // relative, with no base to complete it
  | malformed

pub fn Destination.hosts(self) -> List<Host> {
  match self {
    :web(web) => [web.host]
    :mail(hosts) => copy hosts
    :phone(_) | :code | :app(_) | :same_message | :incomplete | :malformed => []
  }
}

pub data Web {
  scheme: Text,
  user: Text?,  // whatever came before the at sign
  host: Host,
  port: u16?,
  path: Text,
  query: Text,  // the query and the fragment, with their ? and #
}

// Returns the address without its user, who would only mislead.
pub fn Web.text(self) -> Text {
  port = if @port is some(number) { ":{number}" } else { "" }
  "{@scheme}://{@host.name}{port}{@path}{@query}"
}

// Returns the hosts of the addresses that this one carries, as /go?to=https://evil.com and
// /go/https://evil.com do. Each redirect takes off a layer of escapes, so what's in the path or in
// a field is searched in its turn.
pub fn Web.carried_hosts(self) -> List<Host> {
  var hosts = List<Host>(), layers = Deque<Text>(), path = copy @path
  loop {
    // A ? or a # that was escaped begins a query only if it's in a carried address.
    start = scheme_starts(path).first() else path.size
    (carried, query) = split_before(path[start..], path_ends)
    add_hosts_in_path(edit hosts, carried)
    layers.push_back(query)

    decoded = without_padding(path[..start + carried.size].percent_decode_lenient().utf8_lossy())
    if decoded == path { break }
    path = decoded
  }

  layers.push_back(@query)
  while layers.pop_front() is some(layer) {
    for field in url.parse_query(layer.replace("?", "&").replace("#", "&")) {
      // A value that was escaped twice comes round again as a name, and may have a = in its path.
      is_value = field.name != layer and (field.value.is_empty() or field.name.has('/'))
      if is_value { add_www_host(edit hosts, field.name) }
      add_www_host(edit hosts, field.value)

      for part in [field.name, field.value] {
        add_host(edit hosts, part)
        add_hosts_in_path(edit hosts, path_in(without_padding(part)))
        if part.size < layer.size { layers.push_back(part) }
      }
    }
  }

  hosts
}

fn add_host(edit hosts: List<Host>, written: Str) {
  if resolve(written) is :web(web) { hosts.push_unique(web.host) }
}

fn add_www_host(edit hosts: List<Host>, value: Str) {
  written = without_padding(value)
  if written.first_bytes(4).equals_no_case_ascii("www.") { add_host(edit hosts, "//{written}") }
}

fn add_hosts_in_path(edit hosts: List<Host>, path: Str) {
  for start in scheme_starts(path) {
    // Leaving off each one's own path keeps a long chain of them quick.
    rest = path[start..]
    server = rest.skip(rest.find_or_end(':') + 1, slashes)
    add_host(edit hosts, rest[..server + split_before(rest[server..], slashes).0.size])
  }
}

// Returns what runs from a field's first slash to its own query.
fn path_in(field: Str) -> Str { split_before(split_before(field, path_ends).0, slashes).1 }

// Returns where each web scheme begins. One can end a word, as in /gohttp:, but /news: isn't ws.
pub fn scheme_starts(path: Str) -> List<Int> {
  var starts = List<Int>()
  for at, byte in path.bytes {
    if byte != ':' { continue }
    word = path[path[..at].trim_end_chars(letters).size..at].lower_ascii()
    if word.ends_with("https") {
      starts.push(at - "https".size)
    } else if word.ends_with("http") {
      starts.push(at - "http".size)
    } else if word is "ftp" | "ws" | "wss" {
      starts.push(at - word.size)
    }
  }

  starts
}

pub fn resolve(written: Str, base: Web? = none) -> Destination {
  claim leads_to(written, base, result)

  address = without_padding(written)
  (scheme, rest) = split_scheme(address) else return resolve_relative(address, base)
  match scheme {
    "http" | "https" | "ftp" | "ws" | "wss" => if base?.scheme == scheme {
      resolve_relative(rest, base)
    } else {
      parse_web(scheme, rest)
    }
    "mailto" => if recipient_hosts(rest) is some(hosts) { :mail(hosts) } else { :malformed }
    "tel" | "sms" | "smsto" | "callto" => :phone(rest.percent_decode_lenient().utf8_lossy())
    "javascript" | "vbscript" | "data" => :code
    else => :app(scheme)
  }
}

pub fn without_padding(written: Str) -> Text {
  claim result.bytes == as_read(written)

  trimmed = written.trim_chars(edge_bytes)
  proof removing_breaks(trimmed)
  trimmed.replace("\t", "").replace("\n", "").replace("\r", "")
}

fn split_scheme(address: Str) -> (Text, Str)? {
  claim match scheme_end(address) {
    some(end) => result is some((scheme, rest))
      and scheme.bytes == address.bytes[..end].lower_ascii()
      and rest.bytes == address.bytes[end + 1..]
    none => result is none
  }

  (scheme, some(rest)) = address.cut(':') else return none
  is_scheme = (try scheme.get(0)).is_letter() and scheme.bytes.all(b => scheme_bytes.has(b))
  if is_scheme { (scheme.lower_ascii(), rest) } else { none }
}

fn resolve_relative(reference: Str, base: Web?) -> Destination {
  // With no base, web mail completes //evil.com with its own scheme.
  if reference.skip(0, slashes) >= 2 { return parse_web(base?.scheme else "https", reference) }

  is_same_page = reference.is_empty() or reference.starts_with("#")
  page = base else return if is_same_page { :same_message } else { :incomplete }
  if is_same_page {
    return :web(Web { ..page, query: page.query.cut('#').0 + reference })
  }

  (path, query) = split_before(reference, path_ends)
  full_path = if path.is_empty() {
    copy page.path
  } else if slashes.has(path[0]) {
    copy path
  } else {
    "{page.path.cut_last('/').0}/{path}"
  }

  :web(Web { ..page, path: tidy_path(full_path), query })
}

fn parse_web(scheme: Str, after_scheme: Str) -> Destination {
  claim result is :web(_) | :malformed
  claim if result is :web(web) { is_host_of(web.host, server_in(after_scheme)) }

  (authority, tail) = split_before(after_scheme.trim_start_chars(slashes), authority_ends)
  (user, server) = split_user(authority)
  (host, port) = parse_server(server) else return :malformed
  (path, query) = split_before(tail, path_ends)
  :web(Web { scheme, user, host, port, path: tidy_path(path), query })
}

// Splits at the last at sign, into the user and the server.
fn split_user(authority: Str) -> (Str?, Str) {
  claim not result.1.has('@')
  claim match result.0 {
    some(user) => authority.bytes == user.bytes + ['@'] + result.1.bytes
    none => authority == result.1
  }

  match authority.cut_last('@') {
    (user, some(server)) => (user, server)
    (server, none) => (none, server)
  }
}

// Whatever a sender puts before the at sign, even more at signs, the server is what follows it.
pub proof fn text_before_the_at_sign_is_not_the_server(authority: Str, decoy: Str, server: Str) {
  require authority.bytes == decoy.bytes + ['@'] + server.bytes
  require not server.has('@')

  claim split_user(authority).1 == server
}

fn parse_server(server: Str) -> (Host, u16?)? {
  claim if result is some((host, _)) { is_host_of(host, server) }

  // The colons in an IPv6 address are inside its brackets.
  (name, digits) = if server.ends_with("]") { (server, none) } else { server.cut_last(':') }
  host = try Host.parse(name)
  if digits is some(port) and not port.is_empty() {
    return (host, some(try u16.of(try port.parse_digits(10))))
  }

  (host, none)
}

fn tidy_path(path: Str) -> Text {
  if path.is_empty() { "/" } else { url.remove_dot_segments(path.replace("\\", "/")) }
}

// Whether the path may have a .. in it, which takes the name before it out of the address.
pub fn steps_back(written: Str) -> Bool {
  without_padding(written).cut_in(path_ends).0.lower_ascii().replace("%2e", ".").contains("..")
}

fn split_before(text: Str, ends: AsciiSet) -> (Str, Str) {
  claim result.0.bytes + result.1.bytes == text.bytes
  claim every byte in result.0.bytes { not ends.has(byte) }
  claim result.1.is_empty() or ends.has(result.1[0])

  end = text.find_in(ends) else text.size
  (text[..end], text[end..])
}

// Includes those in the query's to, cc and bcc. Returns none unless each is a single mailbox.
fn recipient_hosts(mailto: Str) -> List<Host>? {
  claim if result is some(hosts) { has_every_recipient(hosts, mailto) }

  (first, query) = mailto.cut('?')
  list = try first.percent_decode()
  var hosts = try mailbox_hosts(list)
  fields = url.parse_query(query else "")
  for at, field in fields {
    invariant has_every_mailbox(hosts, list)
    invariant every done in fields[..at] {
      if names_recipients(done.name) { has_every_mailbox(hosts, done.value) }
    }

    if field.name.trim().lower_ascii() is "to" | "cc" | "bcc" {
      more = try mailbox_hosts(field.value)
      proof joining_loses_no_mailbox(hosts, more)  // This makes the proof quick.
      hosts.append(more)
    }
  }

  if hosts.is_empty() { none } else { hosts }
}

fn mailbox_hosts(list: Str) -> List<Host>? {
  claim if result is some(hosts) { has_every_mailbox(hosts, list) }

  var hosts = List<Host>()
  separated = list.replace(";", ",")
  mailboxes = separated.split(',').list()
  for at, mailbox in mailboxes {
    invariant every done in mailboxes[..at] { has_mailbox(hosts, done) }

    if not mailbox.is_blank() { hosts.push(try mailbox_host(mailbox.trim())) }
  }

  hosts
}

fn mailbox_host(mailbox: Str) -> Host? {
  claim if result is some(host) { is_read_from(host, after_last_at(mailbox)) }

  (some(user), server) = split_user(mailbox) else return none
  if user.has('@') { none } else { Host.parse(server) }
}

// The rest of this file has the terms that the claims use.

// Whether the address can be taken to lead there. A web host has to be read from the address's own
// server if it has one, or else be the base's. A mail link's hosts have to include every
// recipient's.
pub spec fn leads_to(written: Str, base: Web?, destination: Destination) -> Bool {
  address = as_read(written)
  match destination {
    :web(web) => is_web_scheme(scheme_of(address) else "https")
      and match own_server(address, base) {
        some(server) => is_host_of(web.host, server)
        none => base is some(page) and web.host == page.host
      }
    :same_message => base is none and (address.size == 0 or address[0] == '#')
    :mail(hosts) =>
      scheme_of(address) == "mailto".bytes and has_every_recipient(hosts, address[7..])
    :phone(_) | :code | :app(_) | :incomplete | :malformed => true  // Each is a warning.
  }
}

// A browser ignores spaces and controls at each end, and tabs and line breaks anywhere.
spec fn as_read(written: [u8]) -> [u8] {
  written.trim_chars(edge_bytes).filter(b => b is not ('\t' | '\n' | '\r'))
}

// The position of the colon that ends the address's scheme, if it has one.
spec fn scheme_end(address: [u8]) -> Int? {
  end = address.skip(0, scheme_bytes)
  is_scheme = end < address.size and address[end] == ':' and address[0] is 'a'..='z' | 'A'..='Z'
  if is_scheme { end } else { none }
}

spec fn scheme_of(address: [u8]) -> [u8]? { address[..try scheme_end(address)].lower_ascii() }

spec fn is_web_scheme(scheme: [u8]) -> Bool {
  scheme == "http" or scheme == "https" or scheme == "ftp" or scheme == "ws" or scheme == "wss"
}

// An address has a server of its own after two slashes, or after a scheme that isn't the base's.
spec fn own_server(address: [u8], base: Web?) -> [u8]? {
  rest = address[(scheme_end(address) else -1) + 1..]
  has_new_scheme =
    scheme_of(address) is some(scheme) and not (base is some(page) and page.scheme.bytes == scheme)
  if has_new_scheme or rest.skip(0, slashes) >= 2 { server_in(rest) } else { none }
}

// What follows the last at sign, between the slashes and the path.
spec fn server_in(after_scheme: [u8]) -> [u8] {
  rest = after_scheme[after_scheme.skip(0, slashes)..]
  after_last_at(rest[..rest.find_in(authority_ends) else rest.size])
}

spec fn after_last_at(text: [u8]) -> [u8] { text[(text.find_last('@') else -1) + 1..] }

// Whether the host was read from all of the server but its port.
spec fn is_host_of(host: Host, server: [u8]) -> Bool {
  end = if server.ends_with("]") { server.size } else { server.find_last(':') else server.size }
  is_read_from(host, server[..end])
}

spec fn is_read_from(host: Host, written: [u8]) -> Bool {
  any name: Str { name.bytes == written and Host.parse(name) == host }
}

// Whether the hosts include that of each mailbox before the query, and in its to, cc and bcc.
spec fn has_every_recipient(hosts: [Host], mailto: [u8]) -> Bool {
  (first, query) = mailto.cut('?')
  list = first.percent_decoded(false) else return false
  has_every_mailbox(hosts, list) and every field in url.params_of(query else []) {
    if names_recipients(field.name) { has_every_mailbox(hosts, field.value) }
  }
}

spec fn names_recipients(field: [u8]) -> Bool {
  name = field.trim().lower_ascii()
  name == "to" or name == "cc" or name == "bcc"
}

spec fn has_every_mailbox(hosts: [Host], list: [u8]) -> Bool {
  every mailbox in list.replace(";", ",").parts(',') { has_mailbox(hosts, mailbox) }
}

spec fn has_mailbox(hosts: [Host], mailbox: [u8]) -> Bool {
  opaque
  is_blank = every c in utf8_chars(mailbox) { is_blank_char(c) }
  is_blank or any host in hosts { is_read_from(host, after_last_at(mailbox.trim())) }
}

// Whatever a sender puts between the slashes and an at sign, the host is read from what follows it.
// That holds for any scheme or none, and for any base.
pub proof fn a_decoy_is_never_the_host(
  written: Str,
  base: Web?,
  scheme: [u8],
  decoy: [u8],
  server: [u8],
  path: [u8],
) {
  require as_read(written) == scheme + ['/', '/'] + decoy + ['@'] + server + path
  require scheme.size == 0 or scheme_end(scheme) == scheme.size - 1
  require every b in decoy + server { b is not ('/' | '\\' | '?' | '#') }
  require not server.has('@')
  require path.size == 0 or path[0] is '/' | '\\' | '?' | '#'

  claim if resolve(written, base) returns :web(web) { is_host_of(web.host, server) }

  spec rest = ['/', '/'] + decoy + ['@'] + server + path
  prove as_read(written)[(scheme_end(as_read(written)) else -1) + 1..] == rest
  prove rest.skip(0, slashes) == 2
  prove (rest[2..].find_in(authority_ends) else rest.size - 2) == decoy.size + 1 + server.size
  prove server_in(rest) == server
}
