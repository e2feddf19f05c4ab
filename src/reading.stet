// Reads HTML or plain text into a message, with all of its links.
import ./domains { Domains }
import ./encoding
import ./markup
import ./matching
import ./message { Kind, Message, Oddity }

// The domains don't change the text or where a tag leads. They decide which words are addresses,
// which of those are read apart from a link that they touch, and which hosts a label shows.
pub fn read_as(kind: Kind, text: Str, domains: Domains) -> Message {
  oddities = other_formats(text)
  var email = match kind {
    :html => markup.read(text, oddities)
    :plain => read_plain(text, oddities)
  }

  matching.add_addresses(edit email, domains)
  email
}

fn other_formats(text: Str) -> List<Oddity> {
  var found = List<Oddity>()
  if encoding.is_packed_mail(text) { found.push(:packed_mail) }
  if encoding.is_other_file(text) { found.push(:other_file) }
  found
}

fn read_plain(text: Str, oddities: [Oddity]) -> Message {
  var email = Message.new()
  for oddity in oddities { email.note(oddity) }
  for at, line in text.replace("\r\n", "\n").replace("\r", "\n").lines() {
    email.add_line(line, at + 1)
  }

  email
}
