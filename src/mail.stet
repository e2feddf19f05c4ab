// Takes a mail file apart into its headers, its text and its other files.
import extra/mime { Headers }
import ./encoding
import ./mail_text
import ./mailboxes { Mailbox }
import ./message { Kind }
import ./page

// The headers that are printed, in their order.
pub table HeaderName | title: Str {
  from               | "From"
  reply_to           | "Reply-To"
  date               | "Date"
  subject            | "Subject"
}

// The text is decoded, and on one line.
pub data Header { name: HeaderName, text: Text }

// A mailbox in From or in Reply-To.
pub data Sender { header: HeaderName, mailbox: Mailbox }

pub data Part { kind: Kind, file_name: Text?, text: Text }

pub data File { name: Text?, media_type: Text }

pub data Mail {
  headers: List<Header> = [],
  senders: List<Sender> = [],
  has_unclear_sender: Bool = false,
  has_failed_dmarc: Bool = false,
  parts: List<Part> = [],
  files: List<File> = [],
  is_damaged: Bool = false,
}

pub fn Mail.subjects(self) -> List<Str> {
  @headers.filter_map(header => if header.name is :subject { some(header.text[..]) } else { none })
}

const mbox_line = "From "

pub fn has_headers(file: [u8]) -> Bool {
  // Two lines are enough to tell, even if the first is an mbox's.
  bytes = encoding.without_byte_order_mark(file)
  second_line = bytes.cut('\n').1 else []
  end = bytes.size - second_line.size + second_line.find_or_end('\n')
  not Headers.parse(bytes[..end]).fields().is_empty()
}

pub fn unpack(file: [u8]) -> List<Mail> {
  bytes = encoding.without_byte_order_mark(file)
  headers = Headers.parse(bytes)
  var mail = Mail.of(headers)
  mail.note_flaws(headers, is_top: true)
  mail.add_part(headers, bytes[headers.raw.size..])
  [mail]
}

fn Mail.of(headers: Headers) -> Mail {
  results = values_of(headers, "authentication-results")
  var mail = Mail {
    has_failed_dmarc: results.any(
      result => result.lower_ascii().words().list().join("").contains("dmarc=fail")
    ),
  }

  for name in HeaderName.all {
    for written in values_of(headers, name.title) {
      decoded = mail_text.decode_words(written)
      if decoded.is_damaged { mail.is_damaged = true }
      mail.headers.push(Header { name, text: page.on_one_line(decoded.text) })
      if name is :from | :reply_to { mail.add_senders(name, written) }
    }
  }

  has_one_sender = mail.headers.count(header => header.name is :from) == 1
    and mail.senders.count(sender => sender.header is :from) == 1
  if not has_one_sender { mail.has_unclear_sender = true }
  mail
}

fn Mail.add_senders(edit self, header: HeaderName, written: Str) {
  list = mailboxes.parse(written)
  if list.is_malformed { @has_unclear_sender = true }
  for mailbox in list.mailboxes { @senders.push(Sender { header, mailbox }) }
}

// The library's own `get_all` would follow the body's character set.
fn values_of(headers: Headers, name: Str) -> List<Text> {
  headers.fields()
    .filter(field => field.name.equals_no_case_ascii(name))
    .map(field => encoding.decode_utf8(field.unfolded_value()))
}

// Notes the flaws that make apps read a mail's or a part's headers in different ways.
fn Mail.note_flaws(edit self, headers: Headers, is_top: Bool) {
  for at, line in headers.raw.split('\n').list() {
    is_mbox_line = is_top and at == 0 and line.starts_with(mbox_line)
    has_inner_break = line.find_or_end('\r') < line.size - 1
    if has_inner_break or not (is_header_line(line) or is_mbox_line) { @is_damaged = true }
  }

  for name in ["content-type", "content-transfer-encoding"] {
    values = values_of(headers, name).map(value => value.lower_ascii())
    if values.any(value => value != values[0]) { @is_damaged = true }
  }

  // The library takes a type that it can't read for plain text.
  declared = (headers.get("content-type") else []).lower_ascii()
  if headers.content_type() == "text/plain"
      and not (declared.is_empty() or declared.contains("plain")) {
    @is_damaged = true
  }
}

fn is_header_line(line: [u8]) -> Bool {
  if line.is_empty() or line[0].is_space() { return true }
  (name, value) = line.cut(':')
  value is not none and name.trim().all(byte => byte is '!'..='~')
}

fn Mail.add_part(edit self, headers: Headers, body: [u8]) {
  // With no blank line after the headers, the body may have been meant as more of them.
  if not body.is_empty() and not ends_in_blank_line(headers.raw) { @is_damaged = true }

  match headers.content_type() {
    "text/html" => @add_text(:html, headers, body)
    "text/plain" => @add_text(:plain, headers, body)
    else => {
      name = @file_name(headers)
      @files.push(File { name, media_type: headers.content_type() })
    }
  }
}

fn ends_in_blank_line(lines: [u8]) -> Bool {
  lines == "\n" or lines == "\r\n" or lines.ends_with("\n\n") or lines.ends_with("\n\r\n")
}

fn Mail.add_text(edit self, kind: Kind, headers: Headers, body: [u8]) {
  unpacked = mail_text.unpack(body, headers.transfer_encoding())
  decoded = mail_text.decode(unpacked.bytes, @parameter(headers, "content-type", "charset"))
  if unpacked.is_damaged or decoded.is_damaged { @is_damaged = true }
  file_name = @file_name(headers)
  @parts.push(Part { kind, file_name, text: decoded.text })
}

fn Mail.file_name(edit self, headers: Headers) -> Text? {
  for (field, key) in [("content-disposition", "filename"), ("content-type", "name")] {
    name = page.on_one_line(@parameter(headers, field, key))
    if name.is_empty() { continue }
    if values_of(headers, field).any(value => mail_text.has_unknown_text(value)) {
      @is_damaged = true
    }

    return name
  }

  none
}

// Returns "" if it's missing. One that can't be decoded is damage, and is returned as it's written.
fn Mail.parameter(edit self, headers: Headers, field: Str, key: Str) -> Text {
  sections = headers.params(field).filter(((name, _)) => name.cut('*').0 == key)
  if sections.any(((name, _)) => name != key) { @is_damaged = true }
  sections.map(((_, value)) => copy value).join("")
}
