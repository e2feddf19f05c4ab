# Reviews
Since these reviews, bugs 1 and 4 have been fixed, and so has bug 5 apart from `display:table-cell`
boxes. So have the gaps about a mail that's piped in, the words in a repeat's stand-ins and circled
letters, and a display name. Bugs 2, 3, 6 and 7 and the other gaps are still open.

## 2027-01-09, at 2aa2377
I read the code, and ran the built program with examples/domains.txt on about 250 handwritten
inputs: styles, entities, odd tags, addresses in text, MIME types and encodings, repeats, a mail
inside another, the same mail twice, files cut short, and a report fed back in. 40,000 random inputs
gave no panic, no unbracketed address, and no gap or miscount in the warnings' numbers. Large inputs
of ordinary shape (up to 20 MB, or a repeat with 100,000 links) took under 4 seconds. 900 KB of
`a..a..` reached the 60-second limit, which NOTES.md allows. I found no link tag whose true host was
wrong, and no bug in the rule for repeats. There was no browser here, so what a customer would see
is taken from the HTML and CSS standards.

### Bugs, worst first
**1. A second mail in the file is dropped in silence, and the file is called clear.** This is what
`cat a.eml b.eml` or an mbox export gives, when the first mail is a multipart. With `--mail`:

    From a@b Sat Jan  9 10:00:00 2027
    From: help@sikapay.com
    Content-Type: multipart/mixed; boundary=b

    --b

    Hello
    --b--

    From a@b Sat Jan  9 10:05:00 2027
    From: win@evil.top

    Log in at https://evil.top/

- Right: the second mail is checked, or warned of, or the file is refused. NOTES.md accepts an mbox's
  `From ` line, and an app that opens this file shows two mails. It says that text outside a part
  isn't printed, but rule 8 says that nothing is passed over in silence, and this is a whole mail.
- Got: "No warnings" and exit code 0, with only `Hello` and no trace of the second mail. By itself,
  that mail gets 2 warnings.

**2. A picture of no size hides an address or a USSD code in the visible text.** As HTML:

    Go to evil<img src=x style="width:0;height:0">.top
    Dial *170*1*1*0551234567*500<img src=x style="width:0;height:0">#

- Right: a warning for each. The customer sees `evil.top` and the code unbroken, NOTES.md has both
  checked in the visible text, and README.md's misses don't include this. The same address split by
  `<img src=x width=0 height=0>` does get its warning.
- Got, for each line: "No warnings" and exit code 0, with `evil(image)[.]top` and
  `*170*1*1*0551234567*500(image)#`.

**3. Text that's hidden by NOTES.md's own measures is printed as visible.** Use
`<p>Hello</p><div style="STYLE">Send your PIN</div>`, with each of these:

| STYLE | Why it's hidden |
|-|-|
| `position:relative;right:600px`, or `bottom:600px` | It's moved back over 500 pixels, just as by `left:-600px` or `top:-600px`, which are caught. |
| `zoom:0.1`, `transform:scale(0.1)` or `font-size:4px;zoom:0.2` | It's drawn at 1.6 pixels or less. `font-size:1.6px` is caught. |
| `-webkit-transform:scale(0)` | A phone reads it as `transform:scale(0)`, which is caught. |
| `display:table-column`, or `font-size:0lh` | Nothing is drawn. |
| `text-indent:100%;white-space:nowrap;overflow:hidden` | It's pushed out of a box that clips it. This is a well-known way to hide text. |

- Right: the words under HIDDEN TEXT with a warning (rule 5), or at least the warning for a style
  that can't be followed. None of these is among the exceptions in NOTES.md.
- Got: "No warnings" and exit code 0, with `Send your PIN` in the message. The reverse happens too:
  `position:relative;right:-600px` moves text on by only 600 pixels, and is called hidden.

### For the owner to decide
I tried each of these. Each gives "No warnings" and exit code 0 for something that could be a scam.
README.md or NOTES.md names or implies these gaps:
- **A mail that's piped in, or saved under another name, without `--mail`** is read as HTML. If it
  has no encoded part, nothing says so, and `From: SikaPay <win@evil.top>` and
  `Log in <https://evil.top/>` lose their addresses as tags. This seems the likeliest slip at a desk.
- **A repeat can carry words that staff never see,** as in `[image: Send your PIN to 0551234567]`,
  `<tel:0551234567>` or `<tel:*170*1*1*0551234567*500%23>`. Circled letters and digits (`ⓅⒾⓃ ⓪⑤⑤`)
  are dropped too, and `Pay 1.00` counts as a repeat of `Pay 100`.
- **A USSD code with a decimal amount or a plus sign** is missed: `*170*1*1*0551234567*50.00#`, or
  the call forwarding code `**21*+233551234567#`. So is any phone number in the text.
- **Addresses in the text** that are missed: `evil.zone`, `evil.zone:8080/a`, `sikapay-help.Zone`,
  `evil.com-it is safe`, `evil.top.Thanks`, `evil.xn--p1ai/login`, `203.0.113.007/login`, and one
  that's split over two `format=flowed` lines.
- **These get an [ok]:** `https://sikapay.com/go?to=evil.com`, `sikapay.com/help,www.evil.top`, and
  Outlook's `www.evil.com<b hidden>.sikapay.com</b>`. A lookalike name in Outlook's text isn't noticed.
- **A display name isn't searched,** so `From: "Dial *170*1*1*0551234567*500# or see evil.top"
  <help@sikapay.com>` is clear. Nor is a mail in a digest decoded, if its part has no type.
- **Text that NOTES.md says is printed as visible,** such as white text over a missing picture or in
  a closed `details`. A scam that's all one remote picture is printed as `(image)`.

These gaps aren't named anywhere:
- An address or a code that's split between touching table cells or flex items is missed, as in
  `<table cellspacing=0 cellpadding=0><tr><td>evil<td>.top</table>`. The pieces are printed apart.
- HTML that's cut short inside a tag, as in `Hello <a href="https://evil.top/login" style="col`,
  loses that tag with no word of it. A browser drops it too, but the customer had the whole mail.

## 2027-01-09, second review, at 94a5e4d
I looked where the review above didn't, with about 230 handwritten inputs: addresses that touch a
link, words in attributes, boxes that a style sets apart, odd headers, lists of domains and the
command line. I compared the true host for 48,000 characters with Python's `idna` tables (Unicode
15.0), and all 2,231 named entities with their numbers. I found no bug in the entities, in decoding
headers or parts, or in reading through a link or a pipe. Large inputs with packed pictures, 3,000
style rules or 50,000 addresses took under 3 seconds. 100 KB with 3,000 unclosed `font` tags, each
of its own color, took 17. Again there was no browser, so what a customer sees is taken from the
standards. The code hasn't changed, so the three bugs above are still open.

### Bugs, worst first
Each input is HTML, and is checked against examples/domains.txt.

**4. An outside address in the text can lose its warning by touching a company link.** One line each:

    <a href="https://sikapay.com/" style="margin-right:12px">Help</a>https://evil.top/login
    Log in at https://evil.top|<a href="https://sikapay.com/">Help</a>
    <a href="https://sikapay.com/">https://evil.top|Log in</a>
    <a href="https://sikapay.com/">https://sikapay.com/go?to=https://evil.top</a>

- Right: a warning for each. NOTES.md checks an address in the visible text like a link, and warns
  of a label that shows an outside host. In the first two, the address isn't even in the link. The
  same words with no `a` tag do get a warning, and so does the first line with a space after `</a>`.
- Got, for each: "No warnings" and exit code 0. The first is printed as
  `«Help»[ok]https[:]//evil[.]top/login`.

**5. Text in separate boxes is run together, which hides an address or changes its host.** Mail often
stacks its columns in this way, with no space between the tags, or only Outlook's comment:

    <div style="display:inline-block;width:100%">A</div><div style="display:inline-block;width:100%">B</div>

| A | B | Right | Got |
|-|-|-|-|
| `Go to evil.top` | `Thanks` | A warning for evil.top | "No warnings", with `evil[.]topThanks` |
| `Go to www.evil.com` | `.sikapay.com` | A warning for www.evil.com | "No warnings", and one address with an [ok] |
| `Go to https://evil.top` | `Thanks` | The true host evil.top | The true host `evil[.]topthanks` |
| `Write to help@sikapay.com` | `Thanks` | No warnings | Outside and Lookalike, for `sikapay[.]comthanks` |

- Why: the customer sees A and B on separate lines, and README.md says that the message is printed
  as they saw it. This is the reverse of the gap above, where touching cells are printed apart.
- The first row is also missed in two `display:table-cell` boxes with padding, in two `span`s under
  `display:flex;flex-direction:column`, and in `<fieldset><legend>A</legend>B</fieldset>`.

**6. Words that the customer sees are nowhere in the report.** One line each:

    Hi <textarea placeholder="Go to evil.top"></textarea>
    Hi <input value="" placeholder="Go to evil.top">
    Hi <select><option label="Go to evil.top"></select>
    Hi <q style='quotes:"Go to evil.top" ""'></q>
    <style>@counter-style x{system:cyclic;symbols:"Go to evil.top"}li{list-style:x inside}</style><li>Hi

- Right: the words are printed and warned of, since none of the message's text is lost (rule 5). The
  second line does get that without its `value=""`. For the last two, the warning for a style that
  might add text would do.
- Got, for each: "No warnings" and exit code 0, with only `Hi` or `Hi (box)`. An `optgroup`'s label
  is lost too.

**7. The true host is wrong for some invisible characters and for Cherokee letters.**

| Link | Right host | Got |
|-|-|-|
| `<a href="https://evil&#xe0100;.top/">Log in</a>` | `evil.top` | `xn--evil-op958a[.]top` |
| `<a href="https://ᏚikaᏢay.com/">Log in</a>` | `xn--ikaay-jjytc.com` | `xn--ikaay-xv8s0b[.]com` |

- Why: NOTES.md prints a host as a browser would look it up, and the right hosts are those of
  Unicode's UTS 46. Both links are warned of, but staff would block or report the wrong name. The
  second also isn't said to imitate the company, though it is when it's written as the right host.
- The host is wrong for U+E0100 to U+E01EF, U+180B to U+180D, U+180F, U+1BCA0 to U+1BCA3 and 172
  Cherokee letters, and for about 80 rare Greek and Cyrillic ones, such as `ϲ` (U+03F2).

### For the owner to decide
Each of these gives "No warnings" and exit code 0. README.md or NOTES.md names or implies the first
four. The mails are from help@sikapay.com, which anyone can forge.
- **An attached `login.html` or `update.bat` that's declared as `text/plain`** isn't warned of as a
  file. It's printed as text, so the link in `<a href="https&#58;//evil&#46;top/">` isn't found.
- **A line that only begins like a boundary** isn't damage if it's inside a part. RFC 2046 lets an
  app split there, so `--b x` can begin a PDF or an HTML part that's never checked as one.
- **A shared ending that the program doesn't know** is trusted. With `github.io` in the list, a link
  to `x.github.io` gets an [ok].
- **A company link that carries an address with no web host** gets an [ok], as with
  `?to=whatsapp://send?phone=1`, `?to=mailto:win@evil.top` or `?to=javascript:alert(1)`.
- **A name that runs on to an at sign** is missed, as in `Log in at www.evil.top@5pm` or
  `Web:www.evil.top+Twitter:@sikapay`. So is one that's split by a hair space, `evil&hairsp;.top`.
- **Text that a style puts in another order** is read in the markup's order, as in
  `<div style="display:flex"><b style="order:2">.top</b><b>evil</b></div>`.
- **A `<meta charset=iso-2022-jp>` isn't followed or warned of.** With the bytes ESC `(B` inside the
  word `href`, an app that follows it has a link, and the report has none.

Two smaller things:
- More styles for bug 3, each printed as visible: `color:black` inside
  `-webkit-text-fill-color:transparent`, `background:#000;background:initial;color:#fff`,
  `background:#000;display:contents;color:#fff`, and `font-size:0;font-size:16` after a doctype.
- A list with `com.é` is accepted, and then even `Hi` ends in a panic and exit code 2. There's no
  such ending, so I don't count it as a bug.
