import codec
import ./helpers { join_picked }

// Lists each mailbox as name -> host.
fn read_as_lines(value: Str) -> List<Text> {
  parse(value).mailboxes.map(mailbox => "{mailbox.name} -> {mailbox.host.name}")
}

fn expect_sound(value: Str, expected: [Text]) {
  list = parse(value)
  expect read_as_lines(value) == expected and not list.is_malformed
  expect not list.mailboxes.any(mailbox => mailbox.is_disputed)
}

test "the usual forms" {
  expect_sound(each("a@b.com", "<a@B.COM.>", "a (x) . c @ (y (z)) b . com", `"a@c.com"@b.com`), [
    " -> b.com",
  ])
  expect_sound(`"Mensah, \"K\"" Jr. <a@b.com>`, [`Mensah, "K" Jr. -> b.com`])
  expect_sound("=?utf-8?Q?Caf?= =?utf-8?Q?=C3=A9,_Ho?= <a@b.com>", ["Café, Ho -> b.com"])
  expect_sound("a@b.com <a@b.com>", ["a@b.com -> b.com"])
  expect_sound("[A] <a@[203.0.113.7]>, a@[IPv6:::1]", ["[A] -> 203.0.113.7", " -> [::1]"])
}

test "lists and groups" {
  expect_sound("A <a@a.com>,, b@b.com; c@c.com,", ["A -> a.com", " -> b.com", " -> c.com"])
  expect_sound("Team: a@a.com, B <b@b.com>;, c@c.com", [" -> a.com", "B -> b.com", " -> c.com"])
  expect_sound(each("", "(a@b.com)", "Nobody:;"), [])
}

test "a name or a comment is never the mailbox" (decoy: Text) {
  words = "{decoy}<help@sikapay.com>, {each(`"`, "(", ")", `\`)}"
  escaped = words.replace(`\`, `\\`).replace(`"`, `\"`).replace("(", `\(`).replace(")", `\)`)
  value = each(
    "\"{escaped}\" <win@evil.top>",
    "({escaped}) win@evil.top",
    "<win@evil.top({escaped})>",
    "=?utf-8?B?{codec.base64(words)}?= <win@evil.top>",
    "=?utf-8?Q?<help@sikapay.com>,?= <win@evil.top>",
    "help@sikapay.com <win@evil.top>",
  )
  list = parse(value)
  expect list.mailboxes.map(mailbox => copy mailbox.host.name) == ["evil.top"]
  expect not list.is_malformed
}

test "what isn't a mailbox is malformed, and spoils no other" {
  bad = each(
    "SikaPay",
    "<>",
    "@sikapay.com",
    "help@",
    "help@sikapay.com@evil.top",
    "win@evil.top help@sikapay.com",
    "help@sika(x)pay.com",
    "help@sikapay%2Ecom",
    "help@[sikapay.com]",
    "help@sikapay.com/evil.top",
    "<@evil.top:help@sikapay.com>",
    "<win@evil.top, help@sikapay.com>",
    "=?utf-8?Q?<help@sikapay.com>?=",
    "=?utf-8?Q?help=40sikapay.com?=",
    `"help@sikapay.com"`,
    `"A <help@sikapay.com>`,
    "(A <help@sikapay.com>",
    "win@evil.top:;",
  )
  expect parse("a@b.com, {bad}").is_malformed and read_as_lines("a@b.com, {bad}") == [" -> b.com"]
}

test "a malformed list keeps each mailbox that can be read" {
  value =
    each("<a@a.com> <b@b.com>", "<a@a.com> b@b.com", "a@a.com, <b@b.com", "A: a@a.com, b@b.com")
  expect parse(value).is_malformed and read_as_lines(value) == [" -> a.com", " -> b.com"]
}

test "a mailbox is disputed if an app could read another in its place" {
  value = each(
    "win@evil.top <help@sikapay.com>",
    "=?utf-8?Q?<win@evil.top>,?= <help@sikapay.com>",
    `\" <win@evil.top>, " <help@sikapay.com>`,
    "=?utf-8?Q?win=40evil.top=00?=@sikapay.com",
  )
  expect parse(value).mailboxes.map(mailbox => mailbox.is_disputed) == [true]
}

const scraps: List<Str> = [
  "help@sikapay.com",
  "win@evil.top",
  "<",
  ">",
  ",",
  ";",
  ":",
  "@",
  ".",
  " ",
  "[",
  "]",
  `\`,
  "é",
  "=?utf-8?Q?",
  "?=",
]

test "with no quotes or comments, an outside mailbox can't go unnoticed" (picks: List<u8>) {
  value = join_picked(scraps, picks.first_items(9))
  list = parse(value)
  is_noticed = list.is_malformed
    or list.mailboxes.any(mailbox => mailbox.is_disputed or mailbox.host.name != "sikapay.com")
  expect is_noticed or not value.contains("win@evil.top")
}

test "any text can be parsed" (front: Text, back: Text, picks: List<u8>) {
  _ = parse(front + join_picked(scraps, picks, back))
}
