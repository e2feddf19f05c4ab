// Tells whether one part's warnings say all that another's do. Two parts can have the same words
// and still differ in their addresses, their USSD codes and their hidden text.
import ./address { Destination }
import ./domains { Domains }
import ./mentions
import ./message { Link, Message }
import ./reasons { Reason }
import ./sections { Section }
import ./ussd
import ./warnings { Warning }

// One thing that staff learn from a part's warnings.
type Finding = reason(Reason) | hidden_text | passage(Text) | address(Text)

pub fn are_all_in(part: Section, other: Section, domains: Domains) -> Bool {
  claim if result { loses_nothing(part.message, part.warnings, other, domains) }

  known = Set.of(findings_of(other) + implied_by(other, domains))
  findings_of(part).all(finding => known.has(finding))
}

fn findings_of(part: Section) -> List<Finding> {
  claim every warning in part.warnings {
    every reason in warning.reasons { result.has(finding_for(reason)) }
  }

  claim every warning in part.warnings {
    if warning.link is some(id) {
      id < part.message.links.size and lists_address(result, part.message.links[id])
    }
  }

  claim every passage in part.message.hidden {
    passage.concealment.is_routine or result.has(:passage(passage.content.text))
  }

  claim every domains: Domains {
    every finding in result { is_in(finding, part, domains) }
  }

  var found = List<Finding>()
  for warning in part.warnings {
    found.append(warning.reasons.map(reason => finding_for(reason)))
    if warning.link is some(id) {
      link = part.message.links[id]
      found.push(:address(address_of(link.destination, link.written)))
    }
  }

  for passage in part.message.hidden {
    if not passage.concealment.is_routine { found.push(:passage(passage.content.text)) }
  }

  found
}

// The passages are compared themselves, so it doesn't matter how many there are.
fn finding_for(reason: Reason) -> Finding {
  if reason is :hidden_text(_) { :hidden_text } else { :reason(reason) }
}

// Plain text loses an address's last punctuation, so it's left off every address.
fn address_of(destination: Destination, written: Str) -> Text {
  whole = if destination is :web(web) { web.text() } else { address.without_padding(written) }
  copy mentions.without_trailing(whole)
}

// A link's warning also shows the addresses in its label, and any USSD code that it dials. In plain
// text, each of those gets a warning of its own.
fn implied_by(part: Section, domains: Domains) -> List<Finding> {
  claim every finding in result { is_in(finding, part, domains) }

  var found = List<Finding>()
  for warning in part.warnings {
    id = warning.link else continue
    link = part.message.links[id]
    for text in label_addresses(link, domains) { found.push(:address(text)) }
    for code in dialed_codes(link) { found.push(:reason(:code_in_text(code))) }
  }

  found
}

fn label_addresses(link: Link, domains: Domains) -> List<Text> {
  mentions.find(link.label, domains)
    .map(mention => address_of(mention.destination, link.label[mention.start..mention.end]))
}

fn dialed_codes(link: Link) -> List<Text> {
  if link.destination is :phone(number) { ussd.codes_in(number) } else { [] }
}

// The rest of this file has the terms that the claims use.

// Whether staff still learn of all that's wrong with a message, if only the other part is printed.
pub spec fn loses_nothing(
  message: Message,
  found: [Warning],
  other: Section,
  domains: Domains,
) -> Bool {
  has_reasons = every warning in found {
    every reason in warning.reasons { reason is :hidden_text(_) or tells(other, reason) }
  }

  has_links = every warning in found {
    if warning.link is some(id) {
      id < message.links.size
        and warns_of_link(other, link => repeats_address(link, message.links[id], domains))
    }
  }

  has_passages = every passage in message.hidden {
    passage.concealment.is_routine or hides(other, passage.content.text)
  }

  has_reasons and has_links and has_passages and (found.is_empty() or not other.warnings.is_empty())
}

spec fn is_in(finding: Finding, part: Section, domains: Domains) -> Bool {
  match finding {
    :reason(reason) => tells(part, reason)
    :hidden_text => not part.warnings.is_empty()
    :passage(text) => hides(part, text)
    :address(text) => warns_of_link(part, link => has_address(link, text, domains))
  }
}

spec fn lists_address(found: [Finding], link: Link) -> Bool {
  address_of(link.destination, link.written) returns _
    and found.has(:address(address_of(link.destination, link.written)))
}

spec fn tells(part: Section, reason: Reason) -> Bool {
  warnings.gives(part.warnings, reason)
    or (reason is :code_in_text(code)
      and warns_of_link(
        part,
        link => dialed_codes(link) returns _ and dialed_codes(link).has(code),
      ))
}

spec fn hides(part: Section, text: Text) -> Bool {
  any passage in part.message.hidden {
    not passage.concealment.is_routine and passage.content.text == text
  }
}

spec fn warns_of_link(part: Section, is_wanted: fn(Link) -> Bool) -> Bool {
  any warning in part.warnings {
    warning.link is some(id) and id < part.message.links.size and is_wanted(part.message.links[id])
  }
}

// Whether the link goes to the original's address, or has it in its label.
pub spec fn repeats_address(link: Link, original: Link, domains: Domains) -> Bool {
  address_of(original.destination, original.written) returns _
    and has_address(link, address_of(original.destination, original.written), domains)
}

spec fn has_address(link: Link, text: Text, domains: Domains) -> Bool {
  (address_of(link.destination, link.written) returns _
      and address_of(link.destination, link.written) == text)
    or (label_addresses(link, domains) returns _ and label_addresses(link, domains).has(text))
}
