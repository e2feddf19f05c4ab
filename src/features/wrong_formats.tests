// Input that isn't what it's read as, such as a picture, or a mail that's read as HTML.
import codec
import server/scenarios { run_command, write_file }
import ../domains { Domains }
import ../encoding
import ../helpers { join_picked, reasons_for, report_on }
import ../main { expect_suspicious, utf16, with_tool }
import ../reading
import ../warnings

test "a screenshot of an email isn't passed as clear" with scenarios {
  with_tool(() => {
    write_file("shot.png", concat([[0x89], "PNG\r\n\u{1a}\n", [0, 0, 0, 13], "IHDR"]))
    result = run_command("-d ours shot.png")
    expect result.exit_code == 1 and result.stdout.contains("Not checked: ")
  })
}

test "an email that's packed in another form isn't passed as clear" (words: Text) {
  markup = "<p>Your wallet is locked. {words} <a href=//evil.com>Unlock it</a>"
  scrambled = markup.bytes.map(byte => byte ^ 0x55)
  encoded = codec.base64(markup.bytes)
  file = each(
    concat([[0xff, 0xd8, 0xff, 0xe0, 0, 16], "JFIF", scrambled]),
    concat(["PK", [3, 4, 20, 0], scrambled]),
    concat([[0xd0, 0xcf, 0x11, 0xe0, 0xa1, 0xb1, 0x1a, 0xe1], scrambled]),
    concat(["%PDF-1.7\n", encoded]),
    copy utf16(markup)[2..],
    concat([encoded, "\n"]),
    encoded.bytes.chunks(76).map(line => concat([line, "\r\n"])).join([]),
  )
  expect report_on(encoding.decode(file)).contains("Not checked: ")
}

test "ordinary text isn't taken for a file in another format" {
  text = each("Hello", "Thank\nyou", "Ref QUJD{"x".repeat(80)}", "a\tb\r\n\u{b}\u{c}", "See %PDF-1")
  expect report_on(text).starts_with("No warnings")
}

test "text that's all base64 isn't passed as clear, with --text or in a mail" {
  text = "/".repeat(60)
  plain = report_on(text, :bare(:plain))
  expect plain == report_on(text) and plain.contains("Not checked: ")
  expect report_on("From: a@sikapay.com.gh\n\n{text}", :mail).contains("[1] Not checked: ")
}

test "a mail file that's still encoded isn't passed as clear" {
  expect reasons_for("Subject: Hi\r\nContent-Transfer-Encoding: BASE64\r\n\r\nPGE+")
    == [:odd(:packed_mail)]
}

const bracketed_addresses: List<Str> = [
  "win@evil.top", "Win.Big+1@EVIL.zone", "win@evil", "www.evil.top", "evil.top/a?b",
  "http://evil.top", "HTTPS://evil.top/a", "Mailto:win", "TEL:0551234567", "tel:*170*1#",
]

const places_for_text: List<Str> = [
  "",
  "Hi ",
  "<p>",
  "<table>",
  "<svg>",
  "<select>",
  "<a href=//sikapay.com>",
  "<!--[if mso]>",
]

test "an address in angle brackets is shown or warned of, wherever it is" (picks: List<u8>) {
  before = join_picked(places_for_text, picks)
  address = each(bracketed_addresses)
  ours = Domains.parse("sikapay.com")
  email = reading.read_as(:html, "{before}<{address}>", ours)
  texts = [copy email.page.text] + email.hidden.map(passage => copy passage.content.text)
  expect texts.any(text => text.contains(address))
    or warnings.find(email, ours)
      .any(warning => warning.reasons[0].explanation().starts_with("Not checked"))
}

test "addresses that are read as tags make one last warning, unless parts are still encoded" {
  expect reasons_for("<a@b.net><tel:1><script></script>P&shy;IN<select><style><b></style>")
    == [:odd(:script), :odd(:broken_words), :odd(:disputed_markup), :odd(:address_as_tag)]
  expect reasons_for("From: <a@b.net>\nContent-Transfer-Encoding: base64\n") == [:odd(:packed_mail)]
}

test "only an opening tag that's named like an address is warned of as one" {
  markup = each(
    "<o:p><x-tel:a><telephone><http><b title=a@b.net>",
    "</a@b.net>",
    "&lt;help@sikapay.com>",
    "<!-- <a@b.net> --><title><a@b.net></title>",
  )
  expect reasons_for(markup) == []
}

test "a mail that's read as HTML doesn't lose its addresses in silence" with scenarios {
  markup = """
    From: SikaPay <win@evil.top>
    Subject: Locked

    Log in <https://evil.top/> or dial *170*1*1#
    """
  expect_suspicious(markup, """
    SUSPICIOUS: 2 warnings.

    MESSAGE (links are in «marks», followed by their warning's number)
      | From: SikaPay Subject: Locked Log in or dial *170*1*1#

    WARNINGS
      [1] Phone: the text has the USSD code *170*1*1#, which can move money out of a
          wallet.

      [2] Not checked: an address in angle brackets was read as a tag, so it isn't
          shown. If this isn't HTML, check it again with --mail or --text.

    """)
}
