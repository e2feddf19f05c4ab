// The reasons for a warning, and the words that explain them to support staff.
import unicode
import ./host { Host }
import ./layout
import ./lookalike { Imitation }
import ./mail { File }
import ./message { Oddity }

pub type Reason =
  | outside(Host)
  | mails_outside(Host)
  | dials_code
  | dials_number
  | runs_code
  | opens_app(scheme: Text)
  | incomplete
  | malformed
  | collects_answers
  | forwards_to(Host)
  | decoy_before_at(Text)
  | redirected_by_base
  | outside_without_base(Host)
  | label_shows(Host)
  | label_names_company
  | split_label(pieces: Int)
  | inside_outside_link
  | imitates(Imitation)
  | foreign_letters(displayed: Text)
  | code_in_text(Text)
  | counterfeit_name(Text)
  | hidden_in_label
  | hidden_text(passages: Int)
  | odd(Oddity)
  | mailbox_names_company
  | unclear_sender
  | failed_dmarc
  | unopened_file(File)
  | second_mail
  | damaged_mail

pub fn Reason.explanation(self) -> Text {
  match self {
    :outside(host) if host.is_ip_address =>
      "Outside: {host.name} is a bare IP address, and not one of the company's domains."
    :outside(host) => "Outside: {host.name} is not one of the company's domains."
    :mails_outside(host) =>
      "Outside: it writes to a mailbox at {host.name}, which is not one of the company's domains."
    :dials_code => "Phone: it dials a USSD code, which can move money out of a wallet."
    :dials_number => "Phone: it calls or texts a number. Check that the number is the company's."
    :code_in_text(code) =>
      "Phone: the text has the USSD code {code}, which can move money out of a wallet."
    :runs_code => "Code: it runs a script, or opens a page that is packed into the address."
    :opens_app(scheme) => "Other app: it opens a file or an app ({scheme}), and not a web page."
    :incomplete =>
      "Unknown host: the address is incomplete, so each mail app guesses where it goes."
    :malformed => "Unknown host: the address is malformed, so where it goes can't be checked."
    :decoy_before_at(user) => "Disguised: the address begins with \"{user}\", but what comes before an at sign is not the host."
    :redirected_by_base =>
      "Disguised: the link gets its destination from the message's base address."
    :outside_without_base(host) =>
      "Disguised: in a mail app that ignores the base address, the link goes to {host.name}."
    :hidden_in_label => "Hidden: all or part of its label can't be seen."
    :hidden_text(passages) => "Hidden: the message conceals {passages.with_noun("passage", "passages")} of text, shown below."
    :imitates(imitation) => "Lookalike: {describe(imitation)}."
    :foreign_letters(displayed) =>
      "Lookalike: the host can be displayed as {displayed}{odd_letters(displayed)}."
    :counterfeit_name(word) => "Lookalike: \"{word}\" passes for the company's name, but is spelled differently{odd_letters(word)}."
    :label_shows(host) =>
      "Disguised: the label shows {host.unicode_name()}, but the link goes somewhere else."
    :label_names_company =>
      "Disguised: the label uses the company's name for a link that leaves it."
    :split_label(pieces) =>
      "Disguised: the label is split into {pieces} pieces, which can keep filters from reading it."
    :inside_outside_link =>
      "Disguised: it is inside a link that leaves the company, and a tap may follow that one."
    :collects_answers => "Form: it sends on whatever the customer types in, such as a PIN."
    :forwards_to(host) => "Forwarding: the address carries another, at {host.name}, where the customer may be sent next."
    :odd(:script) =>
      "Code: the message has a script, which could change its text or its links. It was not run."
    :odd(:broken_words) => "Hidden: words are broken up by invisible characters, which can keep filters from reading them."
    :odd(:backwards_text) =>
      "Disguised: some text is stored backwards, and turned around when it is shown."
    :odd(:packed_mail) => "Not checked: this looks like a whole mail file, whose parts are still encoded. Check it again with --mail."
    :odd(:other_file) => "Not checked: this doesn't look like HTML or plain text. It may be a picture, a PDF or an encoded file. Save the message as HTML, and check that."
    :odd(:address_as_tag) => "Not checked: an address in angle brackets was read as a tag, so it isn't shown. If this isn't HTML, check it again with --mail or --text."
    :odd(:disputed_markup) => "Unclear: mail apps can read this markup in different ways, so the customer may have seen something else. Every link that an app could find is listed."
    :odd(:unclear_style) => "Unclear: a style that this tool can't follow may hide or add text, so the customer may have seen something else."
    :mailbox_names_company => "Disguised: it uses the company's name for an outside mailbox."
    :unclear_sender => "Unclear: the sender or the reply address can't be told for certain."
    :failed_dmarc => "Forged: a mail server says that the sender failed its DMARC check."
    :unopened_file(file) => "Not checked: {describe_file(file)} was not opened."
    :second_mail => "Not checked: another mail seems to follow this one, and was not read. Save each mail in its own file, and check that."
    :damaged_mail => "Unclear: some of this mail is damaged or in an unknown encoding, so the customer may have seen something else."
  }
}

fn describe_file(file: File) -> Text {
  which = if file.name is some(name) { "the file \"{name}\"" } else { "a file with no name" }
  Text.from_chars(layout.quoted("{which} ({file.media_type})"))
}

fn describe(imitation: Imitation) -> Text {
  real = imitation.domain
  match imitation.trick {
    :real_domain_in_front => "the host contains {real}, but only the end of a host says who owns it"
    :borrowed_name => "the host borrows its name from {real}"
    :similar_letters => "the host imitates {real} with characters that look alike"
    :misspelling => "the host's name is one letter away from that of {real}"
  }
}

// Returns a clause that points out the characters that aren't ASCII, or "" if there are none.
fn odd_letters(name: Str) -> Text {
  odd = Set.of(name.char_list().filter(c => Int(c) >= 128)).keys()
  if odd.is_empty() { return "" }
  notes = odd.map(c => "{c} ({script_name(c)} U+{Int(c).hex(4).upper_ascii()})")
  ", with {notes.join(", ")}"
}

fn script_name(c: Char) -> Text {
  name = unicode.script(c).name
  name[..1].upper_ascii() + name[1..]
}
