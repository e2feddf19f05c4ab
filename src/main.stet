// explain-links --domains LIST [--mail | --text] [EMAIL]
//
// Reads an email and the company's real domains, and prints the report.
part proofs/main

import cli
import io
import system
import tasks
import ./defang { Inert }
import ./domains { Domains }
import ./encoding
import ./findings
import ./mail { Mail, Part }
import ./message { Message }
import ./reading
import ./report
import ./sections { Format, Section }
import ./warnings

const exit_clear = 0
const exit_warnings = 1
const exit_bad_input = 2
const exit_output_lost = 3

// A sender can tangle markup so that following it would take hours. An honest email of 25 MB, the
// most that mail services commonly carry, needs about a tenth of this time and a third of this
// memory.
const work_limits = tasks.Limits { cpu: :total(60s), memory: 2 << 30 }

// Shows what an email appears to say, where its links really go, and what it hides. It reads
// standard input if no EMAIL is named. Exits with 0 if there are no warnings, and 1 if there are.
data Options {
  domains: cli.File,  // a file of the company's real domains, one on each line
  mail: Bool,         // read it as a whole mail file, as one that's named *.eml is
  text: Bool,         // read it as plain text
  email: cli.FileOrDash?,
} where not (mail and text), "--mail and --text can't be used together"

Options is cli.Cli { domains as "-d --domains LIST", email as "EMAIL" }

fn Options.format(self) -> Format {
  is_eml = @email is some(file) and file.text().lower_ascii().ends_with(".eml")
  if @text { :bare(:plain) } else if @mail or is_eml { :mail } else { :bare(:html) }
}

data Explanation { report: Inert, has_warnings: Bool }

fn Explanation.of(checked: [Section]) -> Explanation {
  // The report has every section, and a warning in any of them counts.
  claim result.report == report.write(checked)
  claim result.has_warnings == any section in checked { section.warnings.size > 0 }
  claim every section in checked {
    every warning in section.warnings {
      report.prints_warning(result.report, warning, section.message.links)
    }
  }

  has_warnings = checked.any(section => not section.warnings.is_empty())
  Explanation { report: report.write(checked), has_warnings }
}

fn explain(file: [u8], domains: Domains, format: Format = :bare(:html)) -> Explanation {
  claim if sections.of_file(file, format, domains) returns checked {
    result == Explanation.of(checked)
  }

  // No link leaves the company without a warning in the report itself, bare or in any mail's part.
  // For one in a repeat, that's the warning on the same address in the HTML.
  claim if format is :bare(kind)
      and reading.read_as(kind, encoding.decode(file), domains) returns email {
    explains_links(result, email, domains)
  }

  claim if format is :mail and mail.unpack(file) returns mails {
    every whole in mails {
      every at in 0..whole.parts.size { explains_part(result, whole.parts, at, domains) }
    }
  } by {
    spec checked = sections.of_file(file, format, domains)
    prove every whole: Mail {
      if sections.covers(checked, whole, domains) {
        every at in 0..whole.parts.size { explains_part(result, whole.parts, at, domains) }
      }
    } by {
      a_covered_mail_is_explained(result, checked, whole, domains)
    }
  }

  // Nor is a mail called clear if it has an outside mailbox, or anything that wasn't checked.
  claim if format is :mail and not result.has_warnings and mail.unpack(file) returns mails {
    every whole in mails {
      whole.files.is_empty()
        and not whole.has_second_mail
        and not (whole.is_damaged or whole.has_unclear_sender or whole.has_failed_dmarc)
        and every sender in whole.senders { domains.trusts(sender.mailbox.host) }
    }
  }

  Explanation.of(sections.of_file(file, format, domains))
}

spec fn explains_links(explanation: Explanation, email: Message, domains: Domains) -> Bool {
  every id, link in email.links {
    warnings.stays_with_company(link.destination, domains)
      or (explanation.has_warnings and report.warns_of(explanation.report, id, email.links))
  }
}

spec fn explains_part(explanation: Explanation, parts: [Part], at: Int, domains: Domains) -> Bool {
  opaque
  part = parts.get(at) else return false
  if not (reading.read_as(part.kind, part.text, domains) returns _) { return false }
  email = reading.read_as(part.kind, part.text, domains)
  explains_links(explanation, email, domains)
    or (parts.get(at + 1) is some(next)
      and sections.are_versions(part, next)
      and reading.read_as(:html, next.text, domains) returns _
      and explains_repeated_links(
        explanation,
        email,
        reading.read_as(:html, next.text, domains),
        domains,
      ))
}

spec fn explains_repeated_links(
  explanation: Explanation,
  plain: Message,
  html: Message,
  domains: Domains,
) -> Bool {
  every link in plain.links {
    warnings.stays_with_company(link.destination, domains)
      or (explanation.has_warnings and any id, twin in html.links {
        findings.repeats_address(twin, link, domains)
          and report.warns_of(explanation.report, id, html.links)
      })
  }
}

fn explain_within(
  limits: tasks.Limits,
  file: [u8],
  domains: Domains,
  format: Format = :bare(:html),
) -> Explanation {
  claim if succeeds { result == explain(file, domains, format) }

  tasks.isolated(limits: limits, () => explain(file, domains, format))
}

// This takes an Inert and not a Text, so that nothing clickable can be printed by mistake.
fn print(text: Inert) { io.write_stdout(text.text()) }

fn stop(exit_code: u8, problem: Str) -> u8 {
  io.report(exit_code, "explain-links: {system.unquoted_line(problem)}")
}

fn main() -> u8 {
  claim never uses Stdout except [print, cli.read, cli.report]

  // All of the email that was read is checked, against all of the list.
  claim before explain_within(_, file, _, _) {
    last io.Reader.read_all returned input and file == input
  }

  claim before Domains.parse(list) { last io.read returned file and list == encoding.decode(file) }
  claim before explain_within(_, _, domains, _) {
    last Domains.parse returned listed and domains == listed
  }

  claim before print(text) {
    last explain_within returned checked and text == checked.report
  }

  // Apart from --help, only a whole report with no warnings ends in success.
  claim if result == exit_clear and cli.report never called {
    (last explain_within returned checked and not checked.has_warnings) and print returned _
  }

  options = cli.read<Options>("explain-links") catch e { return cli.report(e) }
  trusted = Domains.parse(encoding.decode(io.read(options.domains.path()))) catch e {
    return stop(exit_bad_input, "can't use the list of domains: {e}")
  }

  input = io.reader_or_stdin(options.email?.path()).read_all() catch e {
    return stop(exit_bad_input, "can't read the email: {e}")
  }

  if encoding.decode(input).is_blank() { return stop(exit_bad_input, "the email is empty") }

  format = options.format()
  if format is :mail and not mail.has_headers(input) {
    return stop(exit_bad_input, "this isn't a whole mail file, since it doesn't begin with headers")
  }

  explanation = explain_within(
    work_limits, input, trusted, format,
  ) catch tasks.StopReport(stopped) {
    return stop(
      exit_bad_input,
      "the email couldn't be checked, so treat it as suspicious: {stopped}",
    )
  }

  print(explanation.report) catch e {
    return stop(exit_output_lost, "the report is incomplete: {e}")
  }

  if explanation.has_warnings { exit_warnings } else { exit_clear }
}
