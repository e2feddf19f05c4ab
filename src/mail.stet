// Takes a mail file apart into its headers, its text, its other files and its attached mails.
import extra/mime { Headers }
import ./boundaries { Boundaries, Split, Stretch }
import ./encoding
import ./mail_text
import ./mailboxes { Mailbox }
import ./message { Kind }
import ./page

// The headers that are printed, in their order.
pub table HeaderName | title: Str {
  from               | "From"
  reply_to           | "Reply-To"
  date               | "Date"
  subject            | "Subject"
}

// The text is decoded, and on one line.
pub data Header { name: HeaderName, text: Text }

// A mailbox in From or in Reply-To.
pub data Sender { header: HeaderName, mailbox: Mailbox }

pub data Part { kind: Kind, file_name: Text?, text: Text }

pub data File { name: Text?, media_type: Text }

pub data Mail {
  parent: Size? = none,  // the position of the mail that it's attached to
  headers: List<Header> = [],
  senders: List<Sender> = [],
  has_unclear_sender: Bool = false,
  has_failed_dmarc: Bool = false,
  parts: List<Part> = [],
  files: List<File> = [],
  has_second_mail: Bool = false,  // in the text that's skipped after a closing boundary
  is_damaged: Bool = false,
}

pub fn Mail.subjects(self) -> List<Str> {
  @headers.filter_map(header => if header.name is :subject { some(header.text[..]) } else { none })
}

const mbox_line = "From "

pub fn has_headers(file: [u8]) -> Bool {
  // Two lines are enough to tell, even if the first is an mbox's.
  bytes = encoding.without_byte_order_mark(file)
  second_line = bytes.cut('\n').1 else []
  end = bytes.size - second_line.size + second_line.find_or_end('\n')
  not Headers.parse(bytes[..end]).fields().is_empty()
}

// Returns the mail and all that are attached to it, in file order. So each comes before its own
// attachments, and those come before the next mail that's attached beside it.
pub fn unpack(file: [u8]) -> List<Mail> {
  bytes = encoding.without_byte_order_mark(file)
  var mails = List<Mail>()
  if bytes.has('\n') or not bytes.has('\r') {
    add_contents(edit mails, bytes, :mail(none))
  } else {
    // Only some apps take a carriage return alone for the end of a line.
    add_contents(edit mails, bytes.replace("\r", "\n"), :mail(none))
    mails[0].is_damaged = true
  }

  mails
}

// What a stretch of a file holds. Either kind has headers and then a body.
type Entity = mail(parent: Size?) | part(mail: Size)

// The stretches that are still to be read are on a stack, so that they can nest to any depth.
fn add_contents(edit mails: List<Mail>, file: [u8], whole: Entity) {
  lines = Boundaries.of(file)
  var pending: List<(Entity, Stretch)> = [(whole, Stretch { start: 0, end: file.size })]
  while pending.pop() is some((entity, stretch)) {
    headers = Headers.parse(file[stretch.start..stretch.end])
    body = Stretch { start: stretch.start + headers.raw.size, end: stretch.end }
    written = file[body.start..body.end]
    id = match entity {
      :part(owner) => owner
      :mail(parent) => {
        mails.push(Mail.of(headers, parent))
        mails.size - 1
      }
    }

    if has_flaws(headers, written, is_mail: entity is :mail(_)) { mails[id].is_damaged = true }
    match headers.content_type() {
      "text/html" => mails[id].add_text(:html, headers, written)
      "text/plain" => mails[id].add_text(:plain, headers, written)
      "message/rfc822" | "message/global" => if headers.transfer_encoding() is :identity {
        pending.push((:mail(id), body))
      } else {
        add_encoded_mail(edit mails, id, headers, written)
      }
      media_type if media_type.starts_with("multipart/") => {
        parameter = mails[id].parameter(headers, "content-type", "boundary")
        boundary = parameter.trim_end()
        split = lines.split(body, boundary)
        if is_broken(split, boundary, headers, file) { mails[id].is_damaged = true }
        if skips_a_mail(split, file) { mails[id].has_second_mail = true }

        for part in reverse split.parts { pending.push((:part(id), part)) }
        if split.parts.is_empty() { add_unsplit(edit mails, id, headers, written) }
      }
      else => mails[id].add_file(headers)
    }
  }
}

fn add_encoded_mail(edit mails: List<Mail>, parent: Size, headers: Headers, body: [u8]) {
  unpacked = mail_text.unpack(body, headers.transfer_encoding())
  if unpacked.is_damaged { mails[parent].is_damaged = true }
  add_contents(edit mails, encoding.without_byte_order_mark(unpacked.bytes), :mail(parent))
}

// Whether apps could split a multipart in different ways.
fn is_broken(split: Split, boundary: Str, headers: Headers, file: [u8]) -> Bool {
  declared = headers.get("content-type") else []
  split.parts.is_empty()
    or not split.is_closed
    or headers.transfer_encoding() is not :identity
    or has_line(split.outside, file, line => boundaries.is_stray(line, boundary, declared))
}

// Whether another mail seems to begin after a closing boundary. With no parts, the whole body is
// read, and so nothing is skipped.
fn skips_a_mail(split: Split, file: [u8]) -> Bool {
  not split.parts.is_empty() and has_line(split.outside[1..], file, is_from_line)
}

// Some apps end a line at a carriage return alone, so this does too.
fn has_line(stretches: [Stretch], file: [u8], is_wanted: fn([u8]) -> Bool) -> Bool {
  stretches.any(text => {
    file[text.start..text.end].replace("\r", "\n").split('\n').any(line => is_wanted(line))
  })
}

// A file that was joined to another can still have its byte order mark.
fn is_from_line(line: [u8]) -> Bool {
  opening = (line.strip_prefix(encoding.utf8_mark) else line).first_items(mbox_line.size)
  opening.equals_no_case_ascii(mbox_line) or opening.equals_no_case_ascii("From:")
}

// Reads what it can of a multipart that has no parts as it's written.
fn add_unsplit(edit mails: List<Mail>, id: Size, headers: Headers, body: [u8]) {
  if headers.transfer_encoding() is :base64 | :quoted_printable {
    decoded = mail_text.unpack(body, headers.transfer_encoding()).bytes
    part = concat(["Content-Type: ", headers.get("content-type") else [], "\n\n", decoded])
    add_contents(edit mails, part, :part(id))
  } else if not body.trim().is_empty() {
    mails[id].add_text(:plain, headers, body)
  }
}

fn Mail.of(headers: Headers, parent: Size?) -> Mail {
  results = values_of(headers, "authentication-results")
  var mail = Mail {
    parent,
    has_failed_dmarc: results.any(
      result => result.lower_ascii().words().list().join("").contains("dmarc=fail")
    ),
  }

  for name in HeaderName.all {
    for written in values_of(headers, name.title) {
      decoded = mail_text.decode_words(written)
      if decoded.is_damaged { mail.is_damaged = true }
      mail.headers.push(Header { name, text: page.on_one_line(decoded.text) })
      if name is :from | :reply_to { mail.add_senders(name, written) }
    }
  }

  has_one_sender = mail.headers.count(header => header.name is :from) == 1
    and mail.senders.count(sender => sender.header is :from) == 1
  if not has_one_sender { mail.has_unclear_sender = true }
  mail
}

fn Mail.add_senders(edit self, header: HeaderName, written: Str) {
  list = mailboxes.parse(written)
  if list.is_malformed { @has_unclear_sender = true }
  for mailbox in list.mailboxes { @senders.push(Sender { header, mailbox }) }
}

// The library's own `get_all` would follow the body's character set.
fn values_of(headers: Headers, name: Str) -> List<Text> {
  headers.fields()
    .filter(field => field.name.equals_no_case_ascii(name))
    .map(field => encoding.decode_utf8(field.unfolded_value()))
}

// Whether apps could read a mail's or a part's headers in different ways.
fn has_flaws(headers: Headers, body: [u8], is_mail: Bool) -> Bool {
  lines = headers.raw.strip_prefix(encoding.utf8_mark) else headers.raw
  for at, line in lines.split('\n').list() {
    is_mbox_line = is_mail and at == 0 and line.starts_with(mbox_line)
    has_inner_break = line.find_or_end('\r') < line.size - 1
    if has_inner_break or not (is_header_line(line) or is_mbox_line) { return true }
  }

  // With no blank line, it's unclear where the text begins. A mail may end with its headers.
  is_over = if is_mail { body.is_empty() } else { body.is_empty() and headers.raw.is_empty() }
  if not is_over and not ends_in_blank_line(headers.raw) { return true }

  for name in ["content-type", "content-transfer-encoding"] {
    values = values_of(headers, name).map(value => value.lower_ascii())
    if values.any(value => value != values[0]) { return true }
  }

  // The library takes a type that it can't read for plain text.
  declared = (headers.get("content-type") else []).lower_ascii()
  headers.content_type() == "text/plain" and not (declared.is_empty() or declared.contains("plain"))
}

// An address such as https://evil.com only looks like one.
fn is_header_line(line: [u8]) -> Bool {
  if line.is_empty() or line[0].is_space() { return true }
  (name, value) = line.cut(':')
  rest = value else return false
  name.trim().all(byte => byte is '!'..='~') and not rest.starts_with("//")
}

fn ends_in_blank_line(lines: [u8]) -> Bool {
  lines == "\n" or lines == "\r\n" or lines.ends_with("\n\n") or lines.ends_with("\n\r\n")
}

fn Mail.add_file(edit self, headers: Headers) {
  name = @file_name(headers)
  @files.push(File { name, media_type: headers.content_type() })
}

fn Mail.add_text(edit self, kind: Kind, headers: Headers, body: [u8]) {
  // The last line break belongs to the boundary after it.
  own = body.strip_suffix("\r\n") else body.strip_suffix("\n") else body
  unpacked = mail_text.unpack(own, headers.transfer_encoding())
  decoded = mail_text.decode(unpacked.bytes, @parameter(headers, "content-type", "charset"))
  if unpacked.is_damaged or decoded.is_damaged { @is_damaged = true }
  file_name = @file_name(headers)
  @parts.push(Part { kind, file_name, text: decoded.text })
}

fn Mail.file_name(edit self, headers: Headers) -> Text? {
  for (field, key) in [("content-disposition", "filename"), ("content-type", "name")] {
    name = page.on_one_line(@parameter(headers, field, key))
    if name.is_empty() { continue }
    if values_of(headers, field).any(value => mail_text.has_unknown_text(value)) {
      @is_damaged = true
    }

    return name
  }

  none
}

// Returns "" if it's missing. One that can't be decoded is damage, and is returned as it's written.
fn Mail.parameter(edit self, headers: Headers, field: Str, key: Str) -> Text {
  sections = headers.params(field).filter(((name, _)) => name.cut('*').0 == key)
  if sections.any(((name, _)) => name != key) { @is_damaged = true }
  sections.map(((_, value)) => copy value).join("")
}
