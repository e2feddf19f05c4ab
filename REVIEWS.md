# Reviews

## 2027-01-09, at 2aa2377
I read the code, and ran the built program with examples/domains.txt on about 250 handwritten
inputs: styles, entities, odd tags, addresses in text, MIME types and encodings, repeats, a mail
inside another, the same mail twice, files cut short, and a report fed back in. 40,000 random inputs
gave no panic, no unbracketed address, and no gap or miscount in the warnings' numbers. Large inputs
of ordinary shape (up to 20 MB, or a repeat with 100,000 links) took under 4 seconds. 900 KB of
`a..a..` reached the 60-second limit, which NOTES.md allows. I found no link tag whose true host was
wrong, and no bug in the rule for repeats. There was no browser here, so what a customer would see
is taken from the HTML and CSS standards.

### Bugs, worst first
**1. A second mail in the file is dropped in silence, and the file is called clear.** This is what
`cat a.eml b.eml` or an mbox export gives, when the first mail is a multipart. With `--mail`:

    From a@b Sat Jan  9 10:00:00 2027
    From: help@sikapay.com
    Content-Type: multipart/mixed; boundary=b

    --b

    Hello
    --b--

    From a@b Sat Jan  9 10:05:00 2027
    From: win@evil.top

    Log in at https://evil.top/

- Right: the second mail is checked, or warned of, or the file is refused. NOTES.md accepts an mbox's
  `From ` line, and an app that opens this file shows two mails. It says that text outside a part
  isn't printed, but rule 8 says that nothing is passed over in silence, and this is a whole mail.
- Got: "No warnings" and exit code 0, with only `Hello` and no trace of the second mail. By itself,
  that mail gets 2 warnings.

**2. A picture of no size hides an address or a USSD code in the visible text.** As HTML:

    Go to evil<img src=x style="width:0;height:0">.top
    Dial *170*1*1*0551234567*500<img src=x style="width:0;height:0">#

- Right: a warning for each. The customer sees `evil.top` and the code unbroken, NOTES.md has both
  checked in the visible text, and README.md's misses don't include this. The same address split by
  `<img src=x width=0 height=0>` does get its warning.
- Got, for each line: "No warnings" and exit code 0, with `evil(image)[.]top` and
  `*170*1*1*0551234567*500(image)#`.

**3. Text that's hidden by NOTES.md's own measures is printed as visible.** Use
`<p>Hello</p><div style="STYLE">Send your PIN</div>`, with each of these:

| STYLE | Why it's hidden |
|-|-|
| `position:relative;right:600px`, or `bottom:600px` | It's moved back over 500 pixels, just as by `left:-600px` or `top:-600px`, which are caught. |
| `zoom:0.1`, `transform:scale(0.1)` or `font-size:4px;zoom:0.2` | It's drawn at 1.6 pixels or less. `font-size:1.6px` is caught. |
| `-webkit-transform:scale(0)` | A phone reads it as `transform:scale(0)`, which is caught. |
| `display:table-column`, or `font-size:0lh` | Nothing is drawn. |
| `text-indent:100%;white-space:nowrap;overflow:hidden` | It's pushed out of a box that clips it. This is a well-known way to hide text. |

- Right: the words under HIDDEN TEXT with a warning (rule 5), or at least the warning for a style
  that can't be followed. None of these is among the exceptions in NOTES.md.
- Got: "No warnings" and exit code 0, with `Send your PIN` in the message. The reverse happens too:
  `position:relative;right:-600px` moves text on by only 600 pixels, and is called hidden.

### For the owner to decide
I tried each of these. Each gives "No warnings" and exit code 0 for something that could be a scam.
README.md or NOTES.md names or implies these gaps:
- **A mail that's piped in, or saved under another name, without `--mail`** is read as HTML. If it
  has no encoded part, nothing says so, and `From: SikaPay <win@evil.top>` and
  `Log in <https://evil.top/>` lose their addresses as tags. This seems the likeliest slip at a desk.
- **A repeat can carry words that staff never see,** as in `[image: Send your PIN to 0551234567]`,
  `<tel:0551234567>` or `<tel:*170*1*1*0551234567*500%23>`. Circled letters and digits (`ⓅⒾⓃ ⓪⑤⑤`)
  are dropped too, and `Pay 1.00` counts as a repeat of `Pay 100`.
- **A USSD code with a decimal amount or a plus sign** is missed: `*170*1*1*0551234567*50.00#`, or
  the call forwarding code `**21*+233551234567#`. So is any phone number in the text.
- **Addresses in the text** that are missed: `evil.zone`, `evil.zone:8080/a`, `sikapay-help.Zone`,
  `evil.com-it is safe`, `evil.top.Thanks`, `evil.xn--p1ai/login`, `203.0.113.007/login`, and one
  that's split over two `format=flowed` lines.
- **These get an [ok]:** `https://sikapay.com/go?to=evil.com`, `sikapay.com/help,www.evil.top`, and
  Outlook's `www.evil.com<b hidden>.sikapay.com</b>`. A lookalike name in Outlook's text isn't noticed.
- **A display name isn't searched,** so `From: "Dial *170*1*1*0551234567*500# or see evil.top"
  <help@sikapay.com>` is clear. Nor is a mail in a digest decoded, if its part has no type.
- **Text that NOTES.md says is printed as visible,** such as white text over a missing picture or in
  a closed `details`. A scam that's all one remote picture is printed as `(image)`.

These gaps aren't named anywhere:
- An address or a code that's split between touching table cells or flex items is missed, as in
  `<table cellspacing=0 cellpadding=0><tr><td>evil<td>.top</table>`. The pieces are printed apart.
- HTML that's cut short inside a tag, as in `Hello <a href="https://evil.top/login" style="col`,
  loses that tag with no word of it. A browser drops it too, but the customer had the whole mail.
