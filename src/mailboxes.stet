// Reads the mailboxes in a From or a Reply-To. The mime library mends a malformed list without
// saying so, which would let <win@evil.top> <help@sikapay.com> pass for the company's alone.
import ./host { Host }
import ./mail_text
import ./page

const delimiters = ascii_set("<>@,;:")
const word_ends = ascii_set("<>@,;:\"( \t\r\n")

// In a name outside quotes, each of these can make an app find another mailbox there.
const disputed_bytes = ascii_set("@\"(\\")

// The user and the server are as they're written, on either side of the at sign.
pub data Mailbox {
  name: Text = "",
  user: Text,
  server: Text,
  host: Host,
  is_disputed: Bool = false,  // Some apps would read a different mailbox.
}

// If it's malformed, it has just the mailboxes that could be read.
pub data MailboxList { mailboxes: List<Mailbox> = [], is_malformed: Bool = false }

// `value` still has its encoded words, since what they decode to is never part of a mailbox.
pub fn parse(value: Str) -> MailboxList {
  (tokens, is_whole) = tokens_of(value)
  var list = MailboxList { is_malformed: not is_whole }
  var rest: [Token] = tokens, is_in_group = false
  while not rest.is_empty() {
    words = rest[..rest.find_where(token => token.text is "<" | "," | ";" | ":") else rest.size]
    mark = rest.get(words.size)?.text else ""
    rest = rest[min(words.size + 1, rest.size)..]
    match mark {
      "<" => rest = rest[list.add_named(words, rest)..]
      ":" => {
        if is_in_group or is_disputed(words) { list.is_malformed = true }
        is_in_group = true
      }
      else => {
        if not words.is_empty() { list.add(read_address(words)) }
        if mark == ";" { is_in_group = false }
      }
    }
  }

  if is_in_group { list.is_malformed = true }
  list
}

fn MailboxList.add(edit self, take mailbox: Mailbox?) {
  if take mailbox is some(found) { @mailboxes.push(found) } else { @is_malformed = true }
}

// `rest` follows the opening angle bracket. Returns how many of its tokens were used.
fn MailboxList.add_named(edit self, name: [Token], rest: [Token]) -> Int {
  end = rest.find_where(token => token.text == ">") else rest.size
  is_last = end < rest.size and rest.get(end + 1)?.text is none | some("," | ";")
  if not is_last { @is_malformed = true }

  var mailbox = read_address(rest[..end])
  if edit mailbox is some(found) {
    found.name = display_name(name)
    if is_disputed(name) and joined(name) != joined(rest[..end]) { found.is_disputed = true }
  }

  @add(mailbox)
  min(end + 1, rest.size)
}

fn is_disputed(name: [Token]) -> Bool {
  name.any(token => not token.is_quoted() and token.text.find_in(disputed_bytes) is not none)
}

fn display_name(tokens: [Token]) -> Text {
  var name = ""
  for token in tokens {
    if token.follows_gap { name.push(' ') }
    name.add(if token.is_quoted() { unquoted(token.text) } else { copy token.text })
  }

  page.on_one_line(mail_text.decode_words(name).text)
}

fn unquoted(quoted: Str) -> Text {
  var text = "", is_escaped = false
  for c in quoted[1..quoted.size - 1].chars {
    is_escaped = c == '\\' and not is_escaped
    if not is_escaped { text.push_char(c) }
  }

  text
}

fn read_address(tokens: [Token]) -> Mailbox? {
  at = try tokens.find_where(token => token.text == "@")
  user = try dotted_name(tokens[..at])
  server = try dotted_name(tokens[at + 1..])

  // Some apps decode a word in the user, and then show or write to what it says.
  Mailbox { user, server, host: try host_of(server), is_disputed: user.contains("=?") }
}

// Spaces and comments may only come beside a dot.
fn dotted_name(tokens: [Token]) -> Text? {
  for at, token in tokens {
    if delimiters.has(token.text[0]) { return none }
    if at > 0 and not (tokens[at - 1].text.ends_with(".") or token.text[0] == '.') { return none }
  }

  if tokens.is_empty() { none } else { joined(tokens) }
}

fn joined(tokens: [Token]) -> Text { tokens.map(token => token.text).join("") }

fn host_of(server: Str) -> Host? {
  // A browser undoes escapes in a host, but a mail server doesn't.
  if server.has('%') { return none }

  literal = server.strip_prefix("[") else return Host.parse(server)
  number = (try literal.strip_suffix("]")).lower_ascii()
  host = try Host.parse(if number.strip_prefix("ipv6:") is some(v6) { "[{v6}]" } else { number })
  if host.is_ip_address { host } else { none }
}

// A word, a quoted string with its quotes, or a delimiter. A gap is a space or a comment.
data Token { text: Str, follows_gap: Bool }

fn Token.is_quoted(self) -> Bool { @text[0] == '"' }

// Also returns whether every quoted string and comment was closed.
fn tokens_of(value: Str) -> (List<Token>, Bool) {
  var tokens = List<Token>(), rest = value, follows_gap = false
  while rest.get(0) is some(first) {
    size = match first {
      '"' | '(' => enclosed_size(rest) else return (tokens, false)
      '[' if tokens.last()?.text == "@" => (rest.find(']') else return (tokens, false)) + 1
      _ if word_ends.has(first) => 1
      else => word_size(rest)
    }

    is_gap = first is '(' | ' ' | '\t' | '\r' | '\n'
    if not is_gap { tokens.push(Token { text: rest[..size], follows_gap }) }
    follows_gap = is_gap
    rest = rest[size..]
  }

  (tokens, true)
}

// Returns the size of the quoted string or the comment that the text begins with. Comments nest.
fn enclosed_size(text: Str) -> Int? {
  closer: u8 = if text[0] == '(' { ')' } else { '"' }
  var depth = 1, at = 1
  while depth > 0 {
    byte = try text.get(at)
    if byte == closer { depth -= 1 } else if byte == text[0] { depth += 1 }
    at += if byte == '\\' { 2 } else { 1 }
  }

  at
}

// An encoded word is never split, whatever it holds.
fn word_size(text: Str) -> Int {
  var size = 0
  while size < text.size and not word_ends.has(text[size]) {
    size += if text[size] == '=' { mail_text.word_size(text[size..]) else 1 } else { 1 }
  }

  size
}
