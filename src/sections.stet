// Checks each thing that the report has a section for.
import ./domains { Domains }
import ./message { Kind, Message }
import ./warnings { Warning }

pub data Section { message: Message, warnings: List<Warning> }

pub fn of_text(kind: Kind, text: Str, domains: Domains) -> Section {
  email = message.read_as(kind, text, domains)
  found = warnings.find(email, domains)
  Section { message: email, warnings: found }
}
