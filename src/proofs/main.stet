// Why each part of a mail has its links explained, even if it's a repeat.
part of main

proof fn a_covered_mail_is_explained(
  explanation: Explanation,
  checked: [Section],
  whole: Mail,
  domains: Domains,
) {
  require every section in checked { is_printed(explanation, section) }
  claim if sections.covers(checked, whole, domains) {
    every at in 0..whole.parts.size { explains_part(explanation, whole.parts, at, domains) }
  }

  prove every at in 0..whole.parts.size {
    if sections.covers(checked, whole, domains) {
      explains_part(explanation, whole.parts, at, domains)
    }
  } by {
    prove every section in checked {
      if sections.accounts_for(section, whole.parts, at, domains) {
        explains_part(explanation, whole.parts, at, domains)
      }
    } by {
      a_printed_section_explains_its_part(explanation, section, whole.parts, at, domains)
    }
  }
}

spec fn is_printed(explanation: Explanation, section: Section) -> Bool {
  every warning in section.warnings {
    explanation.has_warnings
      and report.prints_warning(explanation.report, warning, section.message.links)
  }
}

proof fn a_printed_section_explains_its_part(
  explanation: Explanation,
  section: Section,
  parts: [Part],
  at: Int,
  domains: Domains,
) {
  require is_printed(explanation, section)
  claim if sections.accounts_for(section, parts, at, domains) {
    explains_part(explanation, parts, at, domains)
  }

  if not sections.accounts_for(section, parts, at, domains) { return }
  part = parts[at]
  email = reading.read_as(part.kind, part.text, domains)
  if sections.is_reading_of(section, part.kind, part.text, domains) {
    prove warnings.warns_of_links(section.warnings, email, domains)
    prove explains_links(explanation, email, domains)
  } else {
    found = warnings.find(email, domains)
    prove sections.are_versions(part, parts[at + 1])
    prove sections.is_reading_of(section, :html, parts[at + 1].text, domains)
    prove warnings.warns_of_links(found, email, domains)
    prove findings.loses_nothing(email, found, section, domains)
    html = reading.read_as(:html, parts[at + 1].text, domains)
    prove identical(section.message.links, html.links)
    prove is_printed(explanation, Section { ..section, message: html })
    prove explains_repeated_links(explanation, email, html, domains)
  }
}
