// Reads the words in a mail's headers that are checked as plain text is: the display names of the
// company's mailboxes, and then the subjects. An outside mailbox has a warning anyway.
import ./domains { Domains }
import ./mail { Mail }
import ./mentions { Mention }
import ./message { Message }
import ./warnings

// A mailbox can be forged, so nothing in its name gets an [ok].
table Source   | gives_ok: Bool {
  display_name | false
  subject      | true
}

data Line { source: Source, text: Str }

pub fn read(whole: Mail, domains: Domains) -> Message {
  names = whole.senders
    .filter_map(sender => {
      is_checked = not sender.mailbox.name.is_empty() and domains.trusts(sender.mailbox.host)
      if is_checked {
        some(Line { source: :display_name, text: sender.mailbox.name })
      } else {
        none
      }
    })
    .filter(name => has_warning(name, domains))

  read_lines(names + whole.subjects().map(text => Line { source: :subject, text }), domains)
}

// A name with nothing to warn of is left out, so that the subjects' lines still count from 1. It
// has to be tried by itself, since lines that are read together can share a warning.
fn has_warning(line: Line, domains: Domains) -> Bool {
  not warnings.find(read_lines([line], domains), domains).is_empty()
}

// Unlike a part's text, these are never taken for a file in some other format.
fn read_lines(lines: [Line], domains: Domains) -> Message {
  var words = Message.new(), listed = List<Mention>()
  for at, line in lines {
    start = words.page.text.size
    words.add_line(line.text, at + 1)
    for mention in mentions.find_between(words.page.text, start, words.page.text.size, domains) {
      if line.source.gives_ok or not warnings.is_harmless(mention.destination, domains) {
        listed.push(mention)
      }
    }
  }

  words.add_spelled_out(listed)
  words
}
