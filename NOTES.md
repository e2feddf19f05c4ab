# Notes

## Open questions about the spec
- **Should a repeat be printed if one of its addresses is over 240 characters?** It's left out if the
  HTML links to that address, as asked. But an entry cuts the address short, so any words at its far
  end aren't printed. Printing it would bring back most mail with tracking links twice.
- **Should a company address let off an outside one that a link sets apart in it?** It does, as
  asked. So `www.evil.top` is clear right after a link whose label is `https://sikapay.com/`, just as
  those words are with no link.

## Rules that must always hold
1. A host is trusted only when it equals a listed domain or is a true subdomain of one.
2. Text before an address's at sign is never taken for its host.
3. Nothing in the report can be clicked, or can control my terminal.
4. Every link that leaves the company's domains gets a warning, whether or not it can be seen.
5. Hidden text is shown apart from the message, and none of the message's text is lost. Leaving
   out a repeat loses none of its words: they're printed once, in its HTML version.
6. An email can't forge the report's own lines or marks.
7. A square bracket in the printed message is always the report's own.
8. No part of a mail is passed over in silence: it's checked and printed, it's checked and named as a
   repeat, or it's warned of.
9. Every rule that holds for bare HTML holds for each part, however it's encoded or nested.
10. No header or file name can be clicked, or can forge the report's lines or marks.
11. The HTML version of a message is always printed in full.
12. Warnings are numbered from 1 with no gaps, and the verdict counts exactly those that are printed.
13. An outside web address in the visible text is never made clear by a link around it or beside it.

## Other rules
Domains and hosts:
- A list is refused if it's empty, or has a line that isn't a domain or is a shared ending such as
  com.gh. Only com, co, org, net, gov, edu, ac and mil under a country's code are known as those.
- A host is printed as a browser would look it up, so foreign letters appear in their xn-- form.
- A host with punctuation in it is never trusted, since apps disagree about where it ends.
- A lookalike is a host that has a real domain in front, borrows the company's name, uses similar
  characters or is one letter off. A name of under five letters has to be a whole word of the host,
  and isn't checked for misspellings. The table of similar characters isn't all of Unicode's.
- In the text, the company's name with similar characters is a warning, even if it's split into
  words. A misspelling there isn't.

Links:
- Forms, redirects, embedded pages, base addresses and links that only Outlook shows count as links.
  Pictures and style sheets that would be loaded don't.
- A mail link is checked for each recipient, with those in its `to`, `cc` and `bcc`.
- An honest link to another site gets a warning too, since missing a scam costs more than reading a
  line about a real Facebook page.
- Every phone, script and app link gets a warning, and so does one whose host can't be worked out.
- A link to a trusted host still gets one if it's a form, has text before an at sign, carries an
  outside address, is inside a link that leaves the company, or has a label that shows an outside
  host or has hidden text.
- A label shows each outside host that follows a web scheme and a slash, anywhere in it. That host
  begins after any at sign, ends at punctuation such as a bar, and needs a dot unless it's an IP
  address.
- If a link has no other warning, its label also shows an outside host that an address in it
  carries, that's in a malformed address or an app's, that's run together with the text beside the
  link, or that's split by a picture of no size in the link.
- A listed domain before an at sign, in the same word of a label, uses the company's name. An
  outside link gets that reason if it has no other "Disguised".
- An address is carried if its scheme is anywhere in the path, or if a field of the query or the
  fragment begins with its scheme or //. So is a field's value that begins with `www.`, in capitals
  or not, and a field with no = counts as a value. Each can be inside others, or be escaped. A
  field's own path begins at its first slash.
- The first base counts. Some apps ignore it, so a link is also checked as it reads with no base.
  If that leaves it incomplete, its start is read as an address in the text would be.
- An address in the visible text is checked like a link. With no scheme, it needs a common or a
  two-letter ending, or to have www or com in it. Two letters that could begin a sentence, as in
  Ok.We, need a path too. After a name and an at sign, any ending of letters will do. Phone numbers
  in the text aren't checked. Punctuation such as a comma or a bar separates two such addresses.
- Any other ending of two or more letters will do if a slash follows it, or if the name is a
  lookalike and its ending is all in one case. That skips the files' endings that README.md lists.
  If such a name is malformed, or is under or above a listed domain, an address later in its word is
  read in its place, so sikapay.zone/evil.com gets a warning even if sikapay.zone is listed.
- An address that touches either end of a link gets the warning and the marks that it would with a
  space between them, unless the whole word is a company address that needs none. No space is
  printed. The link's label still shows any host that the whole word names.
- Each address in text that only Outlook shows is checked by itself, even inside a link. It's its
  own label, and comes after all the other links. The passage is printed with no marks.
- Each of Outlook's passages is read by itself, as it's printed. So an address or a code that's split
  between a passage and other text is missed, and `www.evil.com<b hidden>.sikapay.com</b>` in a
  passage is read as the company's.
- Links that touch and share an address are reported as one.
- Markup that apps can split into tags differently is a warning, and from there on, tags inside
  comments and styles count too. That's a style, a title or the like with a < in it, or CDATA, after
  an svg, math, select, template or frameset. It's also a noscript that ends inside something else.

USSD codes:
- A run of digits and stars that begins with a star, ends at a # and has a star after a digit is a
  code. A digit in front of its first star doesn't hide it, and isn't part of it.
- Each different code in the visible text, labels included, gets one warning, and then so does each
  other one that only Outlook shows. These come after the links' warnings and before all others.

Hidden text:
- The view is a phone's, with a browser's rules. Its screen is 390 pixels wide and in light mode.
- Text is hidden at 3 pixels or smaller, 10% opacity or less, a contrast of 1.2 or less, or when
  it's moved back 500 pixels or on 2,000. Contrast is measured after any transparency.
- All the hidden text makes one warning, even a newsletter's preview line. Titles, comments and text
  that only Outlook shows are listed, but don't count as hidden. Scripts and style sheets aren't
  printed, unless a style puts them on show.
- The condition in `<!--[if …]>` is listed as a comment, unless it only names apps and versions.
- A script, or a style that might hide or add text but can't be followed, is a warning. That
  includes any style sheet that would be loaded, even one for fonts.
- These can be hidden from a customer, but are printed as visible with no warning:
  - Text over a picture or a gradient, even white on white, or under another element.
  - Text in a closed `details`, loose in an `svg`, pushed away by padding, or shrunk by nested
    `small` tags.
  - Text hidden by rules that apply only with no doctype, such as `color:ffffff` or `.A` for class
    a, or by two rules together when one can't be followed.
- Words inside a style sheet, in a hidden form field or packed into variation selectors aren't
  printed or warned of, since no app shows them. Words inside a picture aren't read.

The report:
- A `legend`, each child of a flex column, and an inline-block whose width is 100% get their own
  lines, as a `div` does. A button is an inline-block, but a table's cell isn't unless a style says
  so. A child with no box, such as a `wbr` or one with `display:contents`, doesn't count.
- Lines are 80 columns at most. A label or an address is cut at 240 characters, but a host never is.
- Where a line would break between a » and the end of its [1] or [ok], it breaks just before the ».
- Quotation marks like « and » are printed as " wherever the email has them, even in a label or an
  address, since those mark links.
- The email's square brackets, with ［］, ⟦⟧, 〚〛 and ⁅⁆, are printed as round ones in the message,
  labels, hidden text and other text. A host or an address keeps its own, even in a reason.
- An amount or a time, such as 250.00 or 10:30:15, keeps its dot or colons. A longer number gets
  brackets, as an IP address does.

Input:
- A file whose name ends in `.eml`, in any case, is a mail, and so is any input with `--mail`. With
  `--text`, any input is plain text. Other input is HTML. The two options can't be given together.
- Plain text keeps its line breaks, has no tags or entities, and is checked as visible text is. A run
  of blank lines is printed as one, and those at the start and the end are dropped.
- It's UTF-16 if it has a byte order mark, or else UTF-8 with stray bytes read as Windows-1252.
- An empty email is an error, and so is a mail that doesn't begin with a header. An mbox's `From `
  line may come first.
- HTML or plain text that holds a whole mail file with encoded parts gets a warning that says so,
  even if it's a mail's part. So does a PDF, a text that's all base64, and one with binary control
  bytes, such as a picture.
- HTML gets one "Not checked", after its other warnings, if an opening tag's name has a dot or an at
  sign, or begins with `http:`, `https:`, `mailto:` or `tel:`, in any case. That goes for a mail's
  part and for Outlook's markup too. It's left out if there's the warning about encoded parts.
- A file that needs more than 60 seconds or 2 GB, with all its parts and attached mails, gets no
  report, and exit code 2. Only one that's tangled on purpose should come near that.

Mails:
- One verdict counts all the warnings, and their numbers run on through the report. Each mail prints
  its headers, its own warnings, its parts and then the mails attached to it, however deep. Mails
  are numbered as they're printed, and so are each mail's HTML and plain text parts.
- Every From, Reply-To, Date and Subject is printed, in that order, unfolded, decoded and quoted like
  the message, with line breaks as spaces. No other header is, nor any text outside a part.
- A subject is printed as it's drawn. The other headers, names and file names have any invisible
  characters spelled out. In all of them, and before a mailbox's at sign, square brackets are round.
- A long header's later lines are indented if one would begin with a word such as `From:`.
- A part goes by its declared type, or is plain text if it has none, even in a digest. Only
  message/rfc822 and message/global are attached mails. Every HTML or plain text part is read alone,
  in file order, with alternatives and attachments. Line numbers count within the decoded part.
- Base64 and quoted-printable are undone. A declared UTF-8 or Windows-1252 is followed, and US-ASCII
  and ISO-8859-1 are read as the latter. Otherwise the bytes are read as a bare file's are.

Repeats:
- A plain text part is a repeat if the next numbered part of its mail is HTML, neither has a file
  name, and their visible text has the same letters and digits in the same order, even if that's
  none. It gets only a heading, which names the HTML part. It adds no warnings, and keeps its number.
- Letters and digits of any script count. A capital differs from its small letter, and an accent or
  a vowel sign that's written after a letter counts with it. Circled, boxed and bracketed ones such
  as ⓟ, ⑤, ⒜ and a flag's two letters count, and differ from the plain ones.
- Both sides skip pictures, anything from `[image:` to the next `]`, and an address in angle brackets
  that begins with `http:`, `https:`, `mailto:` or `tel:` and has no space or line break. Those
  openings have to be in small letters. The words in a form's field count, but not the report's own
  name for it, such as "box".
- The plain text is printed in full unless each of its skipped pieces has no letters or digits, or
  exactly those of a picture's description, a link's address or a skipped piece in the HTML's
  visible message. The opening `[image:` doesn't count. An address counts as it's printed, and as
  it's written unless its path has `..` in it, since the report drops the name before that.
- A repeat is printed in full if it has a reason for a warning, a warned address or a hidden passage
  that the HTML's warnings lack. An address may be that of a warned link or be in its label, and has
  to match whole, apart from punctuation at its end. A USSD code may be one that a link dials.

A mail's own warnings, in order:
1. Each outside mailbox in From and then in Reply-To, even the customer's own. It's Outside, then
   Disguised if its display name uses the company's name as a label can, and then any Lookalike. A
   company mailbox gets no entry and no [ok], since it can be forged. A display name or a comment is
   never the mailbox, and a comment isn't a display name.
2. Those of the subjects, which are checked as plain text but printed without marks. Each company
   mailbox's display name is checked as a subject that comes before them, but gets no [ok]. It only
   counts as a line if it has a warning.
3. One "Unclear" unless there's one From with one mailbox, and all of From and Reply-To can be read.
   A company mailbox also gets it if an app could read another there, as in the unquoted
   `win@evil.top <help@sikapay.com>`, or if it has an encoded word before its at sign.
4. One "Forged" if any Authentication-Results has `dmarc=fail`, in any case. A pass changes nothing.
5. "Not checked" for each other file, pictures too. It's never opened or saved, so broken base64 in
   it isn't damage.
6. One "Not checked" if the text that's skipped after any of its closing boundaries has a line that
   begins with `From ` or `From:`, in any case, even after a byte order mark. That text isn't
   printed.
7. One "Unclear" for any damage, or for text in any other declared encoding or character set. All
   that can be read is still checked. These count as damage:
   - Broken base64 or quoted-printable, or bytes that aren't the UTF-8 that they're declared to be.
   - A stray line among the headers, no blank line after them unless the mail ends there, or a
     carriage return alone in them.
   - A type or a file name that can't be read, or two different types or encodings for one part. The
     first is followed.
   - A multipart that's encoded, or isn't closed. One with no parts is read as plain text.
   - A part after the closing boundary, which is still read, or a line outside the parts that an app
     could take for a boundary.
