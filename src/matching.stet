// Matches the addresses in a message's text to its links. An address is part of the label of a link
// that's over it, or else is a link by itself.
import ./domains { Domains }
import ./host { Host }
import ./mentions { Mention }
import ./message { Clue, LabelHost, Link, Message }
import ./page { Page }
import ./warnings

data Matches {
  label_hosts: List<List<LabelHost>>,  // for each link
  loose: List<Mention> = [],           // the addresses that no link is over, in order
}

// Gives each link its label and the hosts that it shows, and adds the addresses that are in none.
pub fn add_addresses(edit message: Message, domains: Domains) {
  message.fill_labels()
  Matches { label_hosts, loose } = Matches.of(message, domains)
  message.set_label_hosts(label_hosts)
  message.add_spelled_out(loose)

  // Outlook's text has no marks and is in no label, so each address in it is a link by itself.
  for text in message.outlook_texts() { message.add_unmarked(text, mentions.find(text, domains)) }
}

fn Matches.of(message: Message, domains: Domains) -> Matches {
  addresses = mentions.find(message.page.text, domains)
  var matches = Matches { label_hosts: List.filled(message.links.size, []) }
  matches.add_named(addresses, message.page)
  matches.add_after_schemes(message.links, domains)
  matches.add_covered_or_loose(addresses, message.page, domains)
  matches.add_split_by_specks(message, domains)
  matches
}

fn Matches.add(edit self, link: Size, hosts: [Host], clue: Clue) {
  for host in hosts { @label_hosts[link].push(LabelHost { host, clue }) }
}

fn Matches.add_named(edit self, addresses: [Mention], page: Page) {
  for mention in addresses {
    for span in page.spans_over(mention.start, mention.end) {
      for host in mention.destination.hosts() {
        @label_hosts[span.link].push_unique(LabelHost { host, clue: :named })
      }
    }
  }
}

// This leaves out the hosts that a label already has.
fn Matches.add_after_schemes(edit self, links: [Link], domains: Domains) {
  for id, link in links {
    // The host that a browser reads can run on, as evil.top,now does.
    known = Set.of(@label_hosts[id].map(shown => copy mentions.leading_name(shown.host.name)))
    hosts = Set.of(mentions.hosts_after_schemes(link.label))
      .keys()
      .filter(host => not domains.trusts(host) and not known.has(host.name))
    @add(id, hosts, :after_scheme)
  }
}

// Where a link's edge sets apart a piece that needs a warning, that's read in place of its word.
fn Matches.add_covered_or_loose(edit self, addresses: [Mention], page: Page, domains: Domains) {
  var pieces = List<Mention>()
  for piece in suspect_pieces(addresses, page, domains) {
    if @place(piece, page, domains) { pieces.push(piece) }
  }

  for whole in addresses {
    if mentions.overlapping(pieces, whole).is_empty() { _ = @place(whole, page, domains) }
  }

  @loose.sort_by_int(mention => mention.start)
}

// Gives an address's outside hosts to the first link over it, or else keeps it as a loose one.
// Giving them to each link could take the square of a word's length. Returns whether it added any.
fn Matches.place(edit self, mention: Mention, page: Page, domains: Domains) -> Bool {
  first = page.spans_over(mention.start, mention.end).first() else {
    @loose.push(mention)
    return true
  }

  hosts = mentions.outside_hosts(page.text, mention, domains)
  @add(first.link, hosts, :covered)
  not hosts.is_empty()
}

// A link's edge can end a word for a reader, as in <a>Help</a>https://evil.top. Returns the
// addresses that then need a warning, apart from pieces of one that doesn't.
fn suspect_pieces(addresses: [Mention], page: Page, domains: Domains) -> List<Mention> {
  pieces = mentions.find_apart(page.text, page.edges(), domains)
    .filter(piece => not warnings.is_harmless(piece.destination, domains))
  harmless = addresses.filter(whole => {
    not mentions.overlapping(pieces, whole).is_empty()
      and warnings.is_harmless(whole.destination, domains)
  })

  pieces.filter(piece => {
    not mentions.overlapping(harmless, piece)
      .any(whole => whole.start <= piece.start and piece.end <= whole.end)
  })
}

// A speck's name splits an address that a reader sees whole, so the text is read again without
// those names.
fn Matches.add_split_by_specks(edit self, message: Message, domains: Domains) {
  if not message.has_specks() { return }

  (text, specks) = message.without_specks()
  for mention in mentions.find(text, domains) {
    speck = specks.get(specks.partition_point(speck => speck.place <= mention.start)) else break

    // A speck also keeps the punctuation before it from ending the word.
    if speck.place < mention.end
        or (speck.place > mention.end
          and mentions.without_trailing(text[mention.end..speck.place]).is_empty()) {
      @add(speck.link, mentions.outside_hosts(text, mention, domains), :covered)
    }
  }
}
