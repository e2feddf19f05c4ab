// These tests build whole mails, and compare their reports with those of their parts read bare.
import codec
import smtp
import ./helpers { join_picked, report_on }

// Several of these would change the others, if they were read together.
table Sample | kind: Kind | text: Str {
  twin       | :plain     | "*Café* sikapay.com\n<https://evil.top/?a=1> [image: a] b"
  link       | :html      | "<p>Café\n<a href=\"//evil.top/?a=1\">sikapay.com</a> <img alt=a><a href=//sikapay.com>b</a>"
  false_twin | :plain     | "Go <https://evil.top/>"
  relative   | :html      | "<a href=login>Go</a>"
  base       | :html      | "<base href=//sikapay.com><a href=help>Help</a>"
  styled     | :html      | "<style>a \{ display: none }</style>Hi<div hidden>there<!--"
  outlook    | :html      | "<!--[if mso]>Dial *170*1#<![endif]--><a href=//evil.top>"
  words      | :plain     | "<b>Dial</b> *170*1#\n--\nor see SíkaPay at www.evil.com"
  empty      | :plain     | ""
}

// false_twin has the same words as relative, but also a link of its own.
table repeats(sample: Sample, next: Sample?) -> Bool {
  :twin  | some(:link)    => true
  :empty | some(:outlook) => true
  _      | _              => false
}

table Transfer | header: Str {
  plain        | ""
  base64       | "Content-Transfer-Encoding: BASE64\n"
  quoted       | "Content-Transfer-Encoding: quoted-printable\n"
}

fn Transfer.encode(self, bytes: [u8]) -> List<u8> {
  match self {
    :plain => copy bytes
    :base64 => codec.base64_wrapped(bytes).into_bytes()
    :quoted => smtp.quoted_printable(bytes).into_bytes()
  }
}

type Body =
  | text(Sample, Transfer, is_latin: Bool)
  | picture
  | multipart(first: Body, rest: List<Body>)
  | attached(Body, Transfer)

// Returns the body with its Content- headers. An attached mail's subject is its depth.
fn Body.written(self, depth: Int) -> List<u8> {
  match self {
    :text(sample, transfer, is_latin) => concat([
      "Content-Type: text/{sample.kind.name}; charset={if is_latin { "iso-8859-1" } else { "utf-8" }}\n",
      "{transfer.header}\n",
      transfer.encode(
        if is_latin { sample.text.char_list().map(c => u8(Int(c))) } else { copy sample.text.bytes }
      ),
    ])
    :picture => concat(["Content-Type: image/png; name=d{depth}\n\nevil.com"])
    :multipart(first, rest) => concat([
      "Content-Type: multipart/alternative; boundary={"b".repeat(depth + 1)}\n\nevil.com",
      ([first] + rest).flat_map(part => concat([
        "\n--{"b".repeat(depth + 1)}\n",
        part.written(depth + 1),
      ])),
      "\n--{"b".repeat(depth + 1)}--\nevil.com",
    ])
    :attached(body, transfer) => concat([
      "Content-Type: message/rfc822\n{transfer.header}\n",
      transfer.encode(body.as_mail(depth + 1)),
    ])
  }
}

fn Body.as_mail(self, depth: Int) -> List<u8> {
  concat(["Subject: d{depth}\nTo: a@evil.com\nFrom: a@d{depth}.net\n", @written(depth)])
}

// Returns what isn't a multipart, with its depth.
fn Body.leaves(self, depth: Int) -> List<(Body, Int)> {
  :multipart(first, rest) = self else return [(self, depth)]
  ([first] + rest).flat_map(part => part.leaves(depth + 1))
}

// What the report should say after its verdict, worked out without reading the mail.
data Model { words: Text = "", mails: Int = 0, warnings: Int = 0 }

fn Model.add_mail(edit self, body: Body, depth: Int, origin: Str) {
  @mails += 1
  number = @mails
  @words.add(" MAIL {number} {origin} | From: a[@]d{depth}[.]net | Subject: d{depth} WARNINGS")
  @warn(
    "Sender Address: a[@]d{depth}[.]net - Outside: d{depth}[.]net is not one of the company's domains."
  )

  leaves = body.leaves(depth)
  for (leaf, level) in leaves {
    if leaf is :picture {
      @warn("Not checked: the file \"d{level}\" (image/png) was not opened.")
    }
  }

  samples =
    leaves.filter_map(((leaf, _)) => if leaf is :text(sample, _, _) { some(sample) } else { none })
  for at, sample in samples {
    part = at + 1
    if repeats(sample, samples.get(at + 1)) {
      @words.add(" MAIL {number}, PART {part} (plain text, same words as part {part + 1})")
      continue
    }

    @words.add(
      " MAIL {number}, PART {part} ({if sample.kind is :html { "HTML" } else { "plain text" }})"
    )
    @add_bare(report_on(sample.text, :bare(sample.kind)))
  }

  for (leaf, level) in leaves {
    if leaf is :attached(inner, _) { @add_mail(inner, level + 1, "(attached to mail {number})") }
  }
}

fn Model.warn(edit self, entry: Str) {
  @warnings += 1
  @words.add(" [{@warnings}] {entry}")
}

// Adds a bare report without its verdict, and with its warnings renumbered.
fn Model.add_bare(edit self, bare: Str) {
  (verdict, rest) = bare.cut('\n')
  count = verdict.words().get(1)?.to_int() else 0
  var text = copy (rest else "")
  for number in reverse 1..=count { text = text.replace("[{number}]", "[{number + @warnings}]") }
  @words.add(text)
  @warnings += count
}

fn expect_as_modeled(body: Body) {
  var model = Model {}
  model.add_mail(body, 0, "")
  expected = "SUSPICIOUS: {model.warnings.with_noun("warning", "warnings")}. {model.words}"
  actual = report_on(body.as_mail(0).replace("\r", "").replace("\n", each("\n", "\r\n")), :mail)
  expect actual.words().list().join(" ") == expected.words().list().join(" ")
}

test "each part is reported as it would be bare, however it's encoded or nested" (body: Body) {
  expect_as_modeled(body)
}

test "every sample is reported as it would be bare, in every encoding and three mails deep" {
  texts = Sample.all.flat_map(sample => Transfer.all.flat_map(transfer => [
    Body.text(sample, transfer, true),
    :text(sample, transfer, false),
  ]))
  var body = Body.picture
  for transfer in Transfer.all {
    body = :multipart(:attached(body, transfer), texts + [:attached(:picture, :plain), :picture])
  }

  expect_as_modeled(body)
}

test "a repeat's HTML is the next part of its own mail, whatever else comes between" {
  (twin, link) = (Body.text(:twin, :quoted, true), Body.text(:link, :base64, false))
  expect_as_modeled(
    each(
      Body.multipart(twin, [:picture, :attached(link, :plain), :multipart(link, [])]),
      :multipart(twin, [:attached(link, :plain)]),
      :multipart(:attached(twin, :plain), [link]),
      :multipart(twin, [twin, link, link, twin, link, twin]),
    )
  )
}

fn two_versions(plain: Str, markup: Str, plain_name: Str = "") -> Text {
  """
    From: a@sikapay.com
    Content-Type: multipart/alternative; boundary=b

    --b
    Content-Type: text/plain{plain_name}

    {plain}
    --b
    Content-Type: text/html

    {markup}
    --b--
    """
}

test "plain text with a file name isn't a repeat" {
  expect report_on(two_versions("Hi", "Hi"), :mail).contains("same words")
  expect not report_on(two_versions("Hi", "Hi", "; name=a.txt"), :mail).contains("same words")
}

// Each has the same words in both versions. If it's a trick, only the plain one gets its warning,
// or has the letters of its skipped piece.
table Pair    | plain: Str                     | markup: Str                        | is_trick: Bool {
  word        | "*Pay*"                        | "<b>Pay</b>"                       | false
  ours        | "Help <https://sikapay.com/a>" | "<a href=//sikapay.com/a>Help</a>" | false
  link        | "Go <https://evil.top/a>"      | "<a href=//evil.top/a>Go</a>"      | false
  code        | "Dial <tel:*170*3#>"           | "<a href=tel:*170*3#>Dial</a>"     | false
  picture     | "[image: www b net]"           | "<img alt=www.b.net>"              | false
  hidden      | ""                             | "<p hidden>Win</p>"                | false
  no_link     | "Help <https://sikapay.com/>"  | "Help"                             | true
  escaped     | "Dial <tel:*170*1#>"           | "<a href=tel:*170*1%23>Dial</a>"   | true
  other_alt   | "[image: a]"                   | "<img alt=www.b.net>"              | true
  other_path  | "Go <https://evil.top/b>"      | "<a href=//evil.top/c>Go</a>"      | true
  split_path  | "Go <https://evil.top/de>"     | "<a href=//evil.top/d/e>Go</a>"    | true
  mailbox     | "<mailto:a@c.net>"             | ""                                 | true
  in_stand_in | "[image: www.d.net]"           | ""                                 | true
  dotted_alt  | "[image: www.f.net]"           | "<img alt='www f net'>"            | true
  dotted      | "e.net"                        | "e net"                            | true
  starred     | "*170*2#"                      | "170 2"                            | true
  smuggled    | "\u{e0068}"                    | ""                                 | true
}

test "the HTML is always printed in full, and so is plain text with a trick" (pairs: List<Pair>) {
  expect_pairs_as_modeled(pairs)
}

test "each pair of versions by itself is printed as the model says" {
  expect_pairs_as_modeled([each(Pair.all)])
}

fn expect_pairs_as_modeled(pairs: [Pair]) {
  // The lines are short, since the model doesn't wrap them again when a number grows.
  plain = pairs.map(pair => pair.plain).join("\n")
  markup = pairs.map(pair => pair.markup).join("<br>")

  var model = Model { words: "MAIL 1 | From: a[@]sikapay[.]com MAIL 1, PART 1 (plain text" }
  if pairs.any(pair => pair.is_trick) {
    model.words.add(")")
    model.add_bare(report_on(plain, :bare(:plain)))
  } else {
    model.words.add(", same words as part 2)")
  }

  model.words.add(" MAIL 1, PART 2 (HTML)")
  model.add_bare(report_on(markup, :bare(:html)))

  (verdict, rest) = report_on(two_versions(plain, markup), :mail).cut('\n')
  expect (verdict.words().get(1)?.to_int() else 0) == model.warnings
  expect (rest else "").words().list() == model.words.words().list()
}

const mail_scraps: List<Str> = [
  "--a\n",
  "--a--\n",
  "--b\n",
  "--b--\n",
  "\n",
  "\r",
  " ",
  "stray\n",
  "From x\n",
  "Content-Type: multipart/mixed; boundary=b\n",
  "Content-Type: message/rfc822\n",
  "Content-Type: text/html\n",
  "Content-Type: image/png\n",
  "From: a@sikapay.com\n",
  "Content-Transfer-Encoding: base64\n",
  "Content-Transfer-Encoding: quoted-printable\n",
]

test "a part that names an outside host is never clear, whatever is around it" (
  before: List<u8>,
  after: List<u8>,
) {
  file = concat([
    "From: a@sikapay.com\nContent-Type: multipart/mixed; boundary=a\n\n",
    join_picked(mail_scraps, before.first_items(8)),
    "\n--a\n{each("", "\n")}www.evil.com\n",
    join_picked(mail_scraps, after.first_items(8)),
    "\n--a--\n",
  ])
  text = report_on(file, :mail)
  expect text.contains("True host: www[.]evil[.]com") or text.contains("Unclear: some of this mail")
}

const first_lines: List<Str> = [
  "From a@b Sat Jan  9 10:05:00 2027\nFrom: a@b.net",
  "Received: by mx\nFROM:a@b.net",
  "\u{feff}from: a@b.net",
]

// A first mail that isn't a multipart takes the second for more of its text, or of its file.
test "a mail that's joined to any other is printed or warned of" (body: Body) {
  second = "{each(first_lines)}\n\nJackpot"
  file = concat([body.as_mail(0), "\n", second]).replace("\r", "").replace("\n", each("\n", "\r\n"))
  report = report_on(file, :mail).words().list().join(" ")
  signs = ["Jackpot", "another mail seems to follow", "this mail is damaged"]
  expect signs.any(sign => report.contains(sign)) or body.ends_in_picture()
}

fn Body.ends_in_picture(self) -> Bool {
  self is :picture or (self is :attached(inner, _) and inner.ends_in_picture())
}

// Each * is a word. A reader of the plain version sees every one of these.
const plain_places: List<Str> = [
  "*", "[image: *]", "<tel:*>", "<https://sikapay.com/*>", "<https://sikapay.com/*/../>",
  "<mailto:*@sikapay.com>",
]

const html_places: List<Str> = [
  "",
  "*",
  "<img alt=Logo>",
  "<img alt=*>",
  "<img src=*>",
  "[image: *]",
  "&lt;tel:*>",
  "<a href=tel:*>-</a>",
  "<a href=https://sikapay.com/*>-</a>",
  "<a href=https://sikapay.com/*/../>-</a>",
  "<a href=https://sikapay.com/ title=*>-</a>",
  "<a href=mailto:*@sikapay.com>-</a>",
]

const odd_words: List<Str> = ["PIN", "055", "ɛɔ", "ⓅⒾⓝ", "⓪⑤❺", "🄿🅘🅽", "🇵🇮🇳", "⒫⒤⒩", "㉑➀"]

test "leaving out a repeat loses none of its words" {
  word = each(odd_words)
  mail = two_versions(each(plain_places).replace("*", word), each(html_places).replace("*", word))
  expect report_on(mail, :mail).contains(word)
}

const header_phrases: List<Str> = [
  "Help",
  "SikaPay",
  "evil.top",
  "win@evil.top",
  "sikapay.com",
  "help@sikapay.com",
  "*170*1#",
  "sikapay.com/?to=www.evil.top",
  "SíkaPay",
  "P\u{200b}IN",
  "\u{e0068}",
  "<b>",
]

fn encoded_phrases(picks: [u8]) -> Text {
  words = join_picked(header_phrases, picks.first_items(4), " ")
  "=?utf-8?B?{codec.base64(words)}?="
}

// Returns a mail's own warnings, and then its links that have none.
fn entries_of(headers: Str) -> (Text, Text) {
  own = report_on("{headers}\n\n", :mail).cut_text("\nMAIL 1, PART").0
  (warned, accepted) = own.cut_text("\nLINKS WITH NO WARNING")
  (warned.cut_text("\nWARNINGS").1?.cut_text("\nHIDDEN TEXT").0 else "", accepted else "")
}

test "a company mailbox's name gets a first subject's warnings, but no [ok]" (
  name_picks: List<u8>,
  subject_picks: List<u8>,
) {
  (name, subject) = (encoded_phrases(name_picks), "Subject: {encoded_phrases(subject_picks)}")
  from = "From: a@sikapay.com"
  senders = each("From: {name} <a@sikapay.com>", "{from}\nReply-To: {name} <b@sikapay.com>")
  (warned, accepted) = entries_of("{senders}\n{subject}")
  expect warned == entries_of("{from}\nSubject: {name}\n{subject}").0
  expect accepted == entries_of("{from}\n{subject}").1
}
