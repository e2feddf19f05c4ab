// Checks each thing that the report has a section for.
import ./domains { Domains }
import ./encoding
import ./findings
import ./header_text
import ./mail { Header, Mail, Part }
import ./message { Kind, Message }
import ./reading
import ./warnings { Warning }
import ./wording

pub type Format = bare(Kind) | mail

// What a section is about. Mails and their parts are numbered from 1.
pub type Topic =
  | bare_message
  | mail(number: Int, attached_to: Int?, headers: List<Header>)
  | part(mail: Int, number: Int, kind: Kind, file_name: Text?)
  | repeat(mail: Int, number: Int)  // plain text with the same words as the next part

pub data Section { topic: Topic, message: Message, warnings: List<Warning> }

// The sections are in the order that they're printed.
pub fn of_file(file: [u8], format: Format, domains: Domains) -> List<Section> {
  claim every section in result {
    warnings.warns_of_links(section.warnings, section.message, domains)
  }

  claim if format is :bare(kind) {
    result.size == 1 and is_reading_of(result[0], kind, encoding.decode(file), domains)
  }

  // Nothing that was found in a mail is passed over.
  claim if format is :mail and mail.unpack(file) returns mails {
    every whole in mails { covers(result, whole, domains) }
  }

  match format {
    :bare(kind) => [of_text(:bare_message, kind, encoding.decode(file), domains)]
    :mail => of_mails(mail.unpack(file), domains)
  }
}

pub fn of_text(take topic: Topic, kind: Kind, text: Str, domains: Domains) -> Section {
  claim if topic is :bare_message | :part(..) { is_reading_of(result, kind, text, domains) }
  claim result.topic == topic
  claim warnings.warns_of_links(result.warnings, result.message, domains)

  email = reading.read_as(kind, text, domains)
  found = warnings.find(email, domains)
  Section { topic, message: email, warnings: found }
}

fn of_mails(mails: [Mail], domains: Domains) -> List<Section> {
  claim every section in result {
    warnings.warns_of_links(section.warnings, section.message, domains)
  }

  claim every whole in mails { covers(result, whole, domains) }

  var sections = List<Section>()
  for at, whole in mails { sections.append(of_mail(at + 1, whole, domains)) }

  sections
}

fn of_mail(number: Int, whole: Mail, domains: Domains) -> List<Section> {
  claim every section in result {
    warnings.warns_of_links(section.warnings, section.message, domains)
  }

  claim covers(result, whole, domains)

  var sections: List<Section> = [of_headers(number, whole, domains)]
  for at, part in whole.parts {
    invariant sections.size == at + 1 and is_heading_of(sections[0], whole, domains)
    invariant sections[at].topic is :mail(..)
      or (at > 0
        and sections[at].topic is :part(_, _, kind, name)
        and kind == whole.parts[at - 1].kind
        and name == whole.parts[at - 1].file_name
        and is_reading_of(sections[at], kind, whole.parts[at - 1].text, domains))
    invariant every past in 0..at {
      is_reading_of(sections[past + 1], whole.parts[past].kind, whole.parts[past].text, domains)
        or (past + 1 < at
          and replaces(sections[past + 2], whole.parts[past], whole.parts[past + 1], domains))
    }

    topic = Topic.part(number, at + 1, part.kind, part.file_name)
    section = of_text(topic, part.kind, part.text, domains)
    if is_repeat(sections[at], section, domains) {
      sections[at] = Section { topic: :repeat(number, at), message: Message.new(), warnings: [] }
    }

    sections.push(section)
  }

  sections
}

// The same words aren't enough, since leaving a part out must never lose a warning.
fn is_repeat(section: Section, next: Section, domains: Domains) -> Bool {
  section.topic is :part(_, _, :plain, none)
    and next.topic is :part(_, _, :html, none)
    and wording.is_repeated_in(section.message, next.message)
    and findings.are_all_in(section, next, domains)
}

fn of_headers(number: Int, whole: Mail, domains: Domains) -> Section {
  claim is_heading_of(result, whole, domains)
  claim warnings.warns_of_links(result.warnings, result.message, domains)

  header_words = header_text.read(whole, domains)
  found = warnings.find_in_mail(whole, header_words, domains)
  Section {
    topic: :mail(number, whole.parent.map(at => at + 1), whole.headers),
    message: header_words,
    warnings: found,
  }
}

// Whether the mail has a section with its headers and its warnings, and each part has its own,
// unless it's a repeat.
pub spec fn covers(sections: [Section], whole: Mail, domains: Domains) -> Bool {
  (any section in sections { is_heading_of(section, whole, domains) })
    and every at in 0..whole.parts.size {
      any section in sections { accounts_for(section, whole.parts, at, domains) }
    }
}

pub spec fn accounts_for(section: Section, parts: [Part], at: Int, domains: Domains) -> Bool {
  0 <= at < parts.size
    and (is_reading_of(section, parts[at].kind, parts[at].text, domains)
      or (at + 1 < parts.size and replaces(section, parts[at], parts[at + 1], domains)))
}

// Whether the section is the next part's, and says all that the part's own would.
spec fn replaces(section: Section, part: Part, next: Part, domains: Domains) -> Bool {
  opaque
  if not (reading.read_as(:plain, part.text, domains) returns _) { return false }
  plain = reading.read_as(:plain, part.text, domains)
  are_versions(part, next)
    and is_reading_of(section, :html, next.text, domains)
    and wording.is_repeated_in(plain, section.message) returns _
    and wording.is_repeated_in(plain, section.message)
    and warnings.find(plain, domains) returns _
    and findings.loses_nothing(plain, warnings.find(plain, domains), section, domains)
}

pub spec fn are_versions(part: Part, next: Part) -> Bool {
  part.kind is :plain and next.kind is :html and part.file_name is none and next.file_name is none
}

spec fn is_heading_of(section: Section, whole: Mail, domains: Domains) -> Bool {
  section.topic is :mail(_, _, headers)
    and headers == whole.headers
    and warnings.warns_of_mail(section.warnings, whole, domains)
}

// Whether the section is what that text gives by itself, be it bare or a part.
pub spec fn is_reading_of(section: Section, kind: Kind, text: Str, domains: Domains) -> Bool {
  section.topic is :bare_message | :part(..)
    and reading.read_as(kind, text, domains) returns _
    and identical(section.message, reading.read_as(kind, text, domains))
    and warnings.find(section.message, domains) returns _
    and section.warnings == warnings.find(section.message, domains)
}
