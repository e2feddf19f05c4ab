// Decides what's wrong with a message.
import ./address { Destination }
import ./domains { Domains, is_within }
import ./host { Host }
import ./invisible
import ./lookalike
import ./mail { Mail, Sender }
import ./mentions
import ./message { Link, Message }
import ./page { Page }
import ./reasons { Reason }
import ./ussd

// All that's wrong with one link or one sender. With neither, it's one thing that's wrong with the
// whole message.
pub data Warning { link: Size?, sender: Sender? = none, reasons: List<Reason> }
  where reasons.size > 0

pub fn find(message: Message, domains: Domains) -> List<Warning> {
  // No link leaves the company without a warning.
  claim every id, link in message.links {
    stays_with_company(link.destination, domains) or any warning in result { warning.link == id }
  }

  in_reading_order(link_warnings(message, domains), message.page)
    + general_warnings(message_reasons(message, domains))
}

// Returns a mail's own warnings, and not those of its parts.
pub fn find_in_mail(mail: Mail, header_words: Message, domains: Domains) -> List<Warning> {
  // No outside mailbox, unopened file, second mail or damage goes without a warning.
  claim warns_of_mail(result, mail, domains)
  claim warns_of_links(result, header_words, domains)

  // An outside mailbox has a warning anyway, so a dispute only matters for one of the company's.
  is_disputed =
    mail.senders.any(sender => sender.mailbox.is_disputed and domains.trusts(sender.mailbox.host))

  var reasons = List<Reason>()
  if mail.has_unclear_sender or is_disputed { reasons.push(:unclear_sender) }
  if mail.has_failed_dmarc { reasons.push(:failed_dmarc) }
  reasons.append(mail.files.map(file => :unopened_file(file)))
  if mail.has_second_mail { reasons.push(:second_mail) }
  if mail.is_damaged { reasons.push(:damaged_mail) }

  sender_warnings(mail.senders, domains) + find(header_words, domains) + general_warnings(reasons)
}

fn general_warnings(reasons: [Reason]) -> List<Warning> {
  claim every reason in reasons { gives(result, reason) }

  reasons.map(reason => Warning { link: none, reasons: [reason] })
}

fn sender_warnings(senders: [Sender], domains: Domains) -> List<Warning> {
  claim every sender in senders {
    domains.trusts(sender.mailbox.host) or gives(result, :outside(sender.mailbox.host))
  }

  var found = List<Warning>()
  for sender in senders {
    host = sender.mailbox.host
    if domains.trusts(host) { continue }

    var reasons: List<Reason> = [:outside(host)]
    if lookalike.names_company(invisible.drawn(sender.mailbox.name).text, domains) {
      reasons.push(:mailbox_names_company)
    }

    add_lookalikes(edit reasons, host, domains)
    found.push(Warning { link: none, sender, reasons })
  }

  found
}

fn link_warnings(message: Message, domains: Domains) -> List<Warning> {
  claim every id, link in message.links {
    stays_with_company(link.destination, domains) or any warning in result { warning.link == id }
  }

  captured = captured_links(message, domains)
  var found = List<Warning>()
  for id, link in message.links {
    var reasons = link_reasons(link, domains)
    if captured.has(id) { reasons.push(:inside_outside_link) }
    if not reasons.is_empty() { found.push(Warning { link: id, reasons }) }
  }

  found
}

// Returns the links that stay with the company, but are somewhere inside one that doesn't. Apps
// differ over which of the two a tap follows.
fn captured_links(message: Message, domains: Domains) -> Set<Size> {
  var captured = Set<Size>()
  for pair in message.nested {
    is_in_outside_link = captured.has(pair.outer) or leaves(message.links[pair.outer], domains)
    if is_in_outside_link and not leaves(message.links[pair.inner], domains) {
      captured.add(pair.inner)
    }
  }

  captured
}

fn leaves(link: Link, domains: Domains) -> Bool {
  not destination_reasons(link.destination, domains).is_empty()
}

// Links that can't be seen come last.
fn in_reading_order(warnings: [Warning], page: Page) -> List<Warning> {
  claim every warning in warnings {
    any kept in result { kept.link == warning.link }
  }

  var positions = Map<Size?, Int>()
  for span in reverse page.spans { positions[span.link] = span.start }
  warnings.sorted_by(warning => positions.get(warning.link) else page.text.size)
}

fn message_reasons(message: Message, domains: Domains) -> List<Reason> {
  var found = List<Reason>()
  codes =
    ussd.codes_in(message.page.text) + message.outlook_texts().flat_map(text => ussd.codes_in(text))
  for code in Set.of(codes) { found.push(:code_in_text(code)) }
  for word in lookalike.counterfeit_words(message.page.text, domains) {
    found.push(:counterfeit_name(word))
  }

  passages = message.hidden.count(passage => not passage.concealment.is_routine)
  if passages > 0 { found.push(:hidden_text(passages)) }
  for oddity in message.oddities { found.push(:odd(oddity)) }
  found
}

pub spec fn warns_of_links(warnings: [Warning], message: Message, domains: Domains) -> Bool {
  every id, link in message.links {
    stays_with_company(link.destination, domains) or any warning in warnings { warning.link == id }
  }
}

pub spec fn warns_of_mail(warnings: [Warning], mail: Mail, domains: Domains) -> Bool {
  has_senders = every sender in mail.senders {
    domains.trusts(sender.mailbox.host) or gives(warnings, :outside(sender.mailbox.host))
  }

  has_senders
    and (every file in mail.files { gives(warnings, :unopened_file(file)) })
    and (not mail.has_unclear_sender or gives(warnings, :unclear_sender))
    and (not mail.has_failed_dmarc or gives(warnings, :failed_dmarc))
    and (not mail.has_second_mail or gives(warnings, :second_mail))
    and (not mail.is_damaged or gives(warnings, :damaged_mail))
}

pub spec fn gives(warnings: [Warning], reason: Reason) -> Bool {
  any warning in warnings { warning.reasons.has(reason) }
}

pub spec fn stays_with_company(destination: Destination, domains: Domains) -> Bool {
  match destination {
    :web(web) => domains.trusts(web.host)
    :mail(hosts) => every host in hosts { domains.trusts(host) }
    :same_message => true
    :phone(_) | :code | :app(_) | :incomplete | :malformed => false
  }
}

// Whether an address that's written in the text would get no warning.
pub fn is_harmless(destination: Destination, domains: Domains) -> Bool {
  link = Link { role: :spelled_out, line: none, written: "", destination }
  not leaves(link, domains) and address_tricks(link, domains).is_empty()
}

fn link_reasons(link: Link, domains: Domains) -> List<Reason> {
  claim if result.is_empty() { stays_with_company(link.destination, domains) }

  tricks = address_tricks(link, domains)
  has_disguised_address = tricks.any(
    trick => trick is :decoy_before_at(_) | :redirected_by_base | :outside_without_base(_)
  )
  found = destination_reasons(link.destination, domains)
    + label_tricks(link, has_disguised_address, domains)
    + tricks
  if found.is_empty() { covered_hosts(link) } else { found }
}

fn destination_reasons(destination: Destination, domains: Domains) -> List<Reason> {
  claim result.is_empty() == stays_with_company(destination, domains)

  match destination {
    :web(web) => if domains.trusts(web.host) { [] } else { [:outside(web.host)] }
    :mail(hosts) => hosts.filter(host => not domains.trusts(host)).map(host => :mails_outside(host))
    :same_message => []
    :phone(number) => [if number.has('*') or number.has('#') { :dials_code } else { :dials_number }]
    :code => [:runs_code]
    :app(scheme) => [:opens_app(scheme)]
    :incomplete => [:incomplete]
    :malformed => [:malformed]
  }
}

// Returns the ways in which a link's label misleads.
fn label_tricks(link: Link, has_disguised_address: Bool, domains: Domains) -> List<Reason> {
  var found = broken_promises(link, domains)

  is_outside = link.destination.hosts().any(host => not domains.trusts(host))
  if link.role is :link and is_outside {
    is_disguised = has_disguised_address or not found.is_empty()
    names_host = link.label_hosts.any(shown => shown.clue is :named)
    if (not names_host and lookalike.names_company(link.label, domains))
        or (not is_disguised and lookalike.has_domain_before_at(link.label, domains)) {
      found.push(:label_names_company)
    }
  }

  if not found.is_empty() and link.label_pieces > 1 { found.push(:split_label(link.label_pieces)) }
  if link.has_hidden_text { found.push(:hidden_in_label) }
  found
}

fn broken_promises(link: Link, domains: Domains) -> List<Reason> {
  link.label_hosts
    .filter(
      shown => shown.clue is :named | :after_scheme and not goes_to(link, shown.host, domains)
    )
    .map(shown => :label_shows(shown.host))
}

// A link never makes an outside address clear, so these are the reasons of one that has no others.
fn covered_hosts(link: Link) -> List<Reason> {
  covered = link.label_hosts.filter(shown => shown.clue is :covered)
  Set.of(covered).keys().map(shown => :label_shows(shown.host))
}

// Whether the link keeps the promise of a label that shows this host.
fn goes_to(link: Link, shown: Host, domains: Domains) -> Bool {
  if link.destination is :incomplete { return link.written.lower_ascii().contains(shown.name) }

  hosts = link.destination.hosts()
  if domains.trusts(shown) {
    return not hosts.is_empty() and hosts.all(host => domains.trusts(host))
  }

  hosts.any(host => is_within(host.name, shown.name.trim_prefix("www.")))
}

// Returns what else is wrong with a link's address.
fn address_tricks(link: Link, domains: Domains) -> List<Reason> {
  var found = List<Reason>()
  if link.role is :form { found.push(:collects_answers) }
  if link.destination is :web(web) {
    if web.user is some(user) and not user.is_empty() { found.push(:decoy_before_at(user)) }
    if link.without_base is not none and not domains.trusts(web.host) {
      found.push(:redirected_by_base)
    }

    for host in hosts_without_base(link, domains) {
      if host != web.host and not domains.trusts(host) { found.push(:outside_without_base(host)) }
    }

    for host in web.carried_hosts() {
      if not domains.trusts(host) { found.push(:forwards_to(host)) }
    }
  }

  for host in link.destination.hosts() { add_lookalikes(edit found, host, domains) }
  found
}

fn add_lookalikes(edit found: List<Reason>, host: Host, domains: Domains) {
  if lookalike.imitation(host, domains) is some(imitation) {
    found.push_unique(:imitates(imitation))
  }

  if host.unicode_name() != host.name and not domains.trusts(host) {
    found.push(:foreign_letters(host.unicode_name()))
  }
}

// With no base, web mail puts http:// in front of an address such as www.evil.com/login.
fn hosts_without_base(link: Link, domains: Domains) -> List<Host> {
  destination = link.without_base else return []
  if destination is not :incomplete { return destination.hosts() }

  guesses = mentions.find(address.without_padding(link.written), domains)
  if guesses.first() is some(guess) and guess.start == 0 { guess.destination.hosts() } else { [] }
}
