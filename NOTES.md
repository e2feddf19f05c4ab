# Notes

## Rules that must always hold
A name in quotation marks is that of a known limit, under "Limits" in README.md.

1. A host is trusted only when it equals a listed domain or is a true subdomain of one.
2. Text before an address's at sign is never taken for its host.
3. Nothing in the report can be clicked or can control the terminal. No message, header or file name
   can forge the report's own lines or marks, so a square bracket in the printed message is always
   the report's own.
4. Every link that leaves the company's domains gets a warning, whether or not it can be seen. The
   limits are "Markup that isn't followed" and, for an address in the text, all of "Addresses and
   codes".
5. Hidden text is shown apart from the message, and none of the message's text is lost. The HTML
   version is always printed in full, and a repeat's words are printed there. The limits are all of
   "Hidden and missing text" and "Repeats".
6. No part of a mail is passed over in silence: it's checked and printed, it's checked and named as
   a repeat, or it's warned of. Every rule for bare HTML holds for each part, however it's encoded
   or nested. The limits are "Two mails in one file" and "Parts that are taken for text".
7. Warnings are numbered from 1 with no gaps, and the verdict counts exactly those that are printed.
8. An outside web address in the visible text is never made clear by a link around it or beside it.
   The limits are "Addresses that touch a link" and "Addresses that are split or run together".

## Other rules
These are the ones that neither SPEC.md nor README.md gives.

Hosts:
- A host is printed as a browser would look it up, so foreign letters appear in their xn-- form. The
  limit is "Misspelled hosts".
- A host with punctuation in it is never trusted, since apps disagree about where it ends.
- A lookalike is a host that has a real domain in front, borrows the company's name, uses similar
  characters or is one letter off. A name of under five letters has to be a whole word of the host,
  and isn't checked for misspellings. The table of similar characters isn't all of Unicode's.
- In the text, the company's name with similar characters is a warning, even if it's split into
  words. A misspelling there isn't.

Links:
- Forms, redirects, embedded pages, base addresses and links that only Outlook shows count as links.
  Pictures and style sheets that would be loaded don't.
- Links that touch and share an address are reported as one.
- Every phone, script and app link gets a warning, and so does one whose host can't be worked out.
- A link to a trusted host gets one if it's a form, has text before an at sign, carries an outside
  address, is inside a link that leaves the company, or has a label that shows an outside host or
  has hidden text.
- An address is carried if its scheme is anywhere in the path, or if a field of the query or the
  fragment begins with its scheme or //. So is a field's value that begins with `www.`, in capitals
  or not, and a field with no = counts as a value. Each can be inside others, or be escaped. A
  field's own path begins at its first slash.
- The first base counts. Some apps ignore it, so a link is also checked as it reads with no base.
  If that leaves it incomplete, its start is read as an address in the text would be.
- Markup that apps can split into tags differently is a warning, and from there on, tags inside
  comments and styles count too. That's a style, a title or the like with a < in it, or CDATA, after
  an svg, math, select, template or frameset. It's also a noscript that ends inside something else.

Labels:
- A label shows the host of each address that it has any part of, read as a whole word.
- It also shows each outside host that follows a web scheme and a slash, anywhere in it. That host
  begins after any at sign, ends at punctuation such as a bar, and needs a dot unless it's an IP
  address.
- If a link has no other warning, its label also shows an outside host that an address in it
  carries, that's in a malformed address or an app's, that's run together with the text beside the
  link, or that's split by a picture of no size in the link.
- A listed domain before an at sign, in the same word of a label, uses the company's name. An
  outside link gets that reason if it has no other "Disguised".

Addresses and codes in the text:
- An address in the visible text is checked like a link. With no scheme, it needs a common or a
  two-letter ending, or to have www or com in it. Two letters that could begin a sentence, as in
  Ok.We, need a path too. After a name and an at sign, any ending of letters will do. Punctuation
  such as a comma or a bar separates two such addresses.
- An uncommon ending needs two or more letters. If a name with one is malformed, or is under or
  above a listed domain, an address later in its word is read in its place, so sikapay.zone/evil.com
  gets a warning even if sikapay.zone is listed.
- An address that touches a link has its own marks, with no space printed between them.
- Each address in text that only Outlook shows is checked by itself, even inside a link. It's its
  own label, and comes after all the other links. The passage is printed with no marks.
- Each different USSD code gets one warning: first those in the visible text, labels included, and
  then Outlook's. They come after the links' warnings and before all others. A digit in front of a
  code's first star doesn't hide it, and isn't part of it.

Hidden text:
- The view is a phone's, with a browser's rules. Its screen is 390 pixels wide and in light mode.
- Text is hidden at 3 pixels or smaller, 10% opacity or less, a contrast of 1.2 or less, or when
  it's moved back 500 pixels or on 2,000. Contrast is measured after any transparency. The limit is
  "Hidden text that's printed as visible".
- All the hidden text makes one warning. Scripts and style sheets aren't printed, unless a style
  puts them on show.
- The condition in `<!--[if …]>` is listed as a comment, unless it only names apps and versions.
- A script, or a style that might hide or add text but can't be followed, is a warning. That
  includes any style sheet that would be loaded, even one for fonts.

The report:
- For stacked boxes, a button is an inline-block, but a table's cell isn't unless a style says so. A
  child with no box, such as a `wbr` or one with `display:contents`, doesn't count.
- A label or an address is cut at 240 characters.
- Where a line would break between a » and the end of its [1] or [ok], it breaks just before the ».
- Quotation marks like « and » are printed as " wherever the email has them, even in a label or an
  address, since those mark links.
- ［］, ⟦⟧, 〚〛 and ⁅⁆ count as square brackets. A host or an address keeps its square brackets,
  even in a reason, but what comes before a mailbox's at sign doesn't.

Input:
- Plain text has no tags or entities, and is checked as visible text is. A run of blank lines is
  printed as one, and those at the start and the end are dropped.
- A file is UTF-16 if it has a byte order mark, or else UTF-8 with stray bytes read as Windows-1252.
- An empty email is an error, and so is a mail that doesn't begin with a header. An mbox's `From `
  line may come first.
- HTML or plain text that holds a whole mail file with encoded parts gets a warning that says so,
  even if it's a mail's part. So does a PDF, a text that's all base64, and one with binary control
  bytes, such as a picture.
- Addresses that are read as tags, in capitals or not, make one warning, after the others. That goes
  for a mail's part and for Outlook's markup too. It's left out if there's the warning about encoded
  parts.

Mails:
- Mails are numbered as they're printed, and so are each mail's HTML and plain text parts. The
  warnings' numbers run on through the report.
- The printed headers are unfolded, decoded and quoted like the message, with line breaks as spaces.
  No other header is printed, nor any text outside a part.
- A subject is printed as it's drawn. The other headers, names and file names have any invisible
  characters spelled out.
- A long header's later lines are indented if one would begin with a word such as `From:`.
- A part goes by its declared type, or is plain text if it has none. Only message/rfc822 and
  message/global are attached mails. Parts are read in file order, with alternatives and
  attachments. Line numbers count within the decoded part.
- Base64 and quoted-printable are undone. A declared UTF-8 or Windows-1252 is followed, and US-ASCII
  and ISO-8859-1 are read as the latter. Otherwise the bytes are read as a bare file's are.

Repeats:
- Two parts with no letters or digits have the same words. A repeat keeps its part's number.
- Letters and digits of any script count, and an accent or a vowel sign that's written after a
  letter counts with it. Circled, boxed and bracketed ones such as ⓟ, ⑤, ⒜ and a flag's two letters
  differ from the plain ones. The words in a form's field count, but not the report's own name for
  it, such as "box".
- A skipped piece runs from `[image:` to the next `]`, or is an address in angle brackets that
  begins with `http:`, `https:`, `mailto:` or `tel:` and has no space or line break. Those openings
  have to be in small letters, and `[image:` isn't among the piece's letters. One with no letters or
  digits needs no match.
- A link's address matches a skipped piece as it's printed, and as it's written unless its path has
  `..` in it, since the report drops the name before that.
- A repeat's warned address has to match one of the HTML's whole, apart from punctuation at its end.

A mail's own warnings, in order:
1. Each outside mailbox in From and then in Reply-To. It's Outside, then Disguised if its display
   name uses the company's name as a label can, and then any Lookalike. A display name or a comment
   is never the mailbox.
2. Those of the company mailboxes' display names and then the subjects, which are checked together
   as lines of plain text but printed without marks. A name only counts as a line if it has a
   warning by itself, and nothing in it gets an [ok].
3. One "Unclear" unless there's one From with one mailbox, and all of From and Reply-To can be read.
   A company mailbox also gets it if an app could read another there, as in the unquoted
   `win@evil.top <help@sikapay.com>`, or if it has an encoded word before its at sign.
4. One "Forged" if any Authentication-Results has `dmarc=fail`, in any case.
5. "Not checked" for each other file. Broken base64 in one isn't damage.
6. One "Not checked" for any second mail. Its `From` can be in any case, and follow a byte order
   mark.
7. One "Unclear" for any damage, or for text in any other declared encoding or character set. All
   that can be read is still checked. These count as damage:
   - Broken base64 or quoted-printable, or bytes that aren't the UTF-8 that they're declared to be.
   - A stray line among the headers, no blank line after them unless the mail ends there, or a
     carriage return alone in them.
   - A type or a file name that can't be read, or two different types or encodings for one part. The
     first is followed.
   - A multipart that's encoded, or isn't closed. One with no parts is read as plain text.
   - A part after the closing boundary, which is still read, or a line outside the parts that an app
     could take for a boundary.
