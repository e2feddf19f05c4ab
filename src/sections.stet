// Checks each thing that the report has a section for.
import ./domains { Domains }
import ./encoding
import ./mail { Header, Mail }
import ./message { Kind, Message }
import ./warnings { Warning }

pub type Format = bare(Kind) | mail

// What a section is about. Mails and their parts are numbered from 1.
pub type Topic =
  | bare_message
  | mail(number: Int, attached_to: Int?, headers: List<Header>)
  | part(mail: Int, number: Int, kind: Kind, file_name: Text?)

pub data Section { topic: Topic, message: Message, warnings: List<Warning> }

// The sections are in the order that they're printed.
pub fn of_file(file: [u8], format: Format, domains: Domains) -> List<Section> {
  match format {
    :bare(kind) => [of_text(:bare_message, kind, encoding.decode(file), domains)]
    :mail => of_mails(mail.unpack(file), domains)
  }
}

pub fn of_text(take topic: Topic, kind: Kind, text: Str, domains: Domains) -> Section {
  email = message.read_as(kind, text, domains)
  found = warnings.find(email, domains)
  Section { topic, message: email, warnings: found }
}

fn of_mails(mails: [Mail], domains: Domains) -> List<Section> {
  var sections = List<Section>()
  for at, each_mail in mails {
    sections.push(of_headers(at + 1, each_mail, domains))
    for place, part in each_mail.parts {
      topic = Topic.part(at + 1, place + 1, part.kind, part.file_name)
      sections.push(of_text(topic, part.kind, part.text, domains))
    }
  }

  sections
}

fn of_headers(number: Int, whole: Mail, domains: Domains) -> Section {
  subjects = message.read_subjects(whole.subjects(), domains)
  found = warnings.find_in_mail(whole, subjects, domains)
  Section {
    topic: :mail(number, whole.parent.map(at => at + 1), whole.headers),
    message: subjects,
    warnings: found,
  }
}
