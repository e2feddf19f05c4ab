// The reasons for a warning, and the words that explain them to support staff.
import ./host { Host }

// Something about the whole message that's noticed while its markup is read.
pub type Oddity = unclear_style

pub type Reason =
  | outside(Host)
  | mails_outside(Host)
  | dials_code
  | dials_number
  | runs_code
  | opens_app(scheme: Text)
  | incomplete
  | malformed
  | decoy_before_at(Text)
  | redirected_by_base
  | hidden_in_label
  | hidden_text(passages: Int)
  | odd(Oddity)

pub fn Reason.explanation(self) -> Text {
  match self {
    :outside(host) if host.is_ip_address =>
      "Outside: {host.name} is a bare IP address, and not one of the company's domains."
    :outside(host) => "Outside: {host.name} is not one of the company's domains."
    :mails_outside(host) =>
      "Outside: it writes to a mailbox at {host.name}, which is not one of the company's domains."
    :dials_code => "Phone: it dials a USSD code, which can move money out of a wallet."
    :dials_number => "Phone: it calls or texts a number. Check that the number is the company's."
    :runs_code => "Code: it runs a script, or opens a page that is packed into the address."
    :opens_app(scheme) => "Other app: it opens a file or an app ({scheme}), and not a web page."
    :incomplete =>
      "Unknown host: the address is incomplete, so each mail app guesses where it goes."
    :malformed => "Unknown host: the address is malformed, so where it goes can't be checked."
    :decoy_before_at(user) => "Disguised: the address begins with \"{user}\", but what comes before an at sign is not the host."
    :redirected_by_base =>
      "Disguised: the link gets its destination from the message's base address."
    :hidden_in_label => "Hidden: all or part of its label can't be seen."
    :hidden_text(passages) => "Hidden: the message conceals {passages.with_noun("passage", "passages")} of text, shown below."
    :odd(:unclear_style) => "Unclear: a style that this tool can't follow may hide or add text, so the customer may have seen something else."
  }
}
