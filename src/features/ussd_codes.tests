// USSD codes in the visible text.
import server/scenarios
import ../helpers { outside, picked, reasons_for, warnings_for }
import ../main { expect_suspicious }
import ../reasons { Reason }

table Key | text: Str {
  star    | "*"
  digit   | "1"
  amount  | "*50"
  hash    | "#"
  ending  | "*2#"
  space   | " "
  letter  | "é"
}

// None of these parts its text from the text around it.
const inline_wrappers: List<Str> = ["_", "<b>_</b>", "<a href=//sikapay.com>_</a>", "_<!-- x -->"]

// Tries every stretch of the text, and keeps the longest code that ends at each #.
fn codes_by_model(text: Str) -> List<Text> {
  chars = text.char_list()
  var codes = List<Text>()
  for end, last in chars {
    if last != '#' { continue }
    for start in 0..end {
      run = chars[start..end]
      if run[0] == '*'
          and run.all(c => c is '*' | '0'..='9')
          and run.find_where(c => c != '*') is some(digit)
          and run[digit..].has('*') {
        codes.push_unique(Text.from_chars(chars[start..end + 1]))
        break
      }
    }
  }

  codes
}

fn code_warning(code: Str) -> Text {
  "Phone: the text has the USSD code {code}, which can move money out of a wallet."
}

test "each different USSD code has one warning, after the links' and before the rest" (
  keys: List<(Key, u8)>,
) {
  markup = keys.map(((key, pick)) => picked(inline_wrappers, pick).replace("_", key.text))
  found = warnings_for("S1kaPay {markup.join("")} <a href=//evil.com>Go</a>")
  expect found.map(warning => warning.reasons[0].explanation())
    == [outside("evil.com").explanation()]
      + codes_by_model(keys.map(((key, _)) => key.text).join("")).map(code => code_warning(code))
      + [Reason.counterfeit_name("S1kaPay").explanation()]
}

test "a menu's own code, a sum or a phone number isn't warned of as a USSD code" {
  expect reasons_for(each("*170#", "**170#", "*#06#", "170*1#", "2*3*4 #1", "055 123 4567")) == []
}

test "a digit in front of a code doesn't hide it" {
  expect reasons_for("Step 1*170*1#").map(reason => reason.explanation())
    == [code_warning("*170*1#")]
}

test "a USSD code in the text is a warning" with scenarios {
  markup = `<p>Your balance is on *170#.</p>`
    + `<p>To undo it, dial *170*1*1*0551234567*<b>500#</b> now.</p>`
    + `<p>Again: *170*1*1*0551234567*500#, then **21*0551234567#.</p>`
    + `<p>Or call 055 123 4567.</p>`
  expect_suspicious(markup, """
    SUSPICIOUS: 2 warnings.

    MESSAGE (links are in «marks», followed by their warning's number)
      | Your balance is on *170#.
      |
      | To undo it, dial *170*1*1*0551234567*500# now.
      |
      | Again: *170*1*1*0551234567*500#, then **21*0551234567#.
      |
      | Or call 055 123 4567.

    WARNINGS
      [1] Phone: the text has the USSD code *170*1*1*0551234567*500#, which can move
          money out of a wallet.

      [2] Phone: the text has the USSD code **21*0551234567#, which can move money
          out of a wallet.

    """)
}
