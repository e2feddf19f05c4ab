// Tells whether one part's warnings say all that another's do. Two parts can have the same words
// and still differ in their addresses, their USSD codes and their hidden text.
import ./address { Destination }
import ./domains { Domains }
import ./mentions
import ./message { Link }
import ./reasons { Reason }
import ./sections { Section }
import ./ussd

// One thing that staff learn from a part's warnings.
type Finding = reason(Reason) | hidden_text | passage(Text) | address(Text)

pub fn are_all_in(part: Section, other: Section, domains: Domains) -> Bool {
  known = Set.of(findings_of(other) + implied_by(other, domains))
  findings_of(part).all(finding => known.has(finding))
}

fn findings_of(part: Section) -> List<Finding> {
  var found = List<Finding>()
  for warning in part.warnings {
    found.append(warning.reasons.map(reason => finding_for(reason)))
    if warning.link is some(id) {
      link = part.message.links[id]
      found.push(address_of(link.destination, link.written))
    }
  }

  for passage in part.message.hidden {
    if not passage.concealment.is_routine { found.push(:passage(passage.content.text)) }
  }

  found
}

// The passages are compared themselves, so it doesn't matter how many there are.
fn finding_for(reason: Reason) -> Finding {
  if reason is :hidden_text(_) { :hidden_text } else { :reason(reason) }
}

// Plain text loses an address's last punctuation, so it's left off every address.
fn address_of(destination: Destination, written: Str) -> Finding {
  whole = if destination is :web(web) { web.text() } else { address.without_padding(written) }
  :address(mentions.without_trailing(whole))
}

// A link's warning also shows the addresses in its label, and any USSD code that it dials. In plain
// text, each of those gets a warning of its own.
fn implied_by(part: Section, domains: Domains) -> List<Finding> {
  var found = List<Finding>()
  for warning in part.warnings {
    id = warning.link else continue
    link = part.message.links[id]
    for mention in mentions.find(link.label, domains) {
      found.push(address_of(mention.destination, link.label[mention.start..mention.end]))
    }

    if link.destination is :phone(number) {
      for code in ussd.codes_in(number) { found.push(:reason(:code_in_text(code))) }
    }
  }

  found
}
