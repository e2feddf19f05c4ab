// Lays out the report's lines. Words from the email always follow a margin that the report wrote,
// so they can't pass for a heading or a warning.
import unicode
import ./defang

const width = 80

pub type Sheet { text: Text = "" }

pub fn Sheet.new() -> Sheet { Sheet {} }

pub fn Sheet.finish(self) -> defang.Inert { defang.inert(@text) }

pub fn Sheet.skip_line(edit self) { @text.push('\n') }

// Adds `text` after `lead`, with any further lines indented to match.
pub fn Sheet.add(edit self, lead: Str, text: Str) {
  @write(lead, " ".repeat(lead.char_count()), text)
}

// Adds the email's own lines, each behind a bar.
pub fn Sheet.quote(edit self, text: Str) {
  for line in text.split('\n') { @write("  | ", "  | ", line) }
}

fn Sheet.write(edit self, lead: Str, margin: Str, text: Str) {
  // Brackets go in before the text is measured, and `finish` then finds nothing more to do.
  for at, line in wrap(defang.inert(text).text(), width - margin.size) {
    @text.add("{if at == 0 { lead } else { margin }}{line}".trim_end())
    @text.push('\n')
  }
}

// A word that's too long for a line is broken, or the terminal would wrap it into the margin.
fn wrap(text: Str, room: Int) -> List<Text> {
  var lines = List<Text>(), line = "", used = 0
  for word in unicode.words(text) {
    if used > 0 and used + 1 + unicode.display_width(word) > room {
      lines.push(replace(edit line, ""))
      used = 0
    } else if used > 0 {
      line.push(' ')
      used += 1
    }

    for c in word.chars {
      if used + unicode.char_width(c) > room {
        lines.push(replace(edit line, ""))

        // Once it's cut from its number, it gets brackets.
        used = if c is '.' | ':' { 2 } else { 0 }  // for brackets, once it's cut from its number
      }

      line.push_char(c)
      used += unicode.char_width(c)
    }
  }

  lines + [line]
}

test "lines are broken at spaces where they can be" {
  expect wrap("ab cd  e\nf ghijklm", 5) == ["ab cd", "e f", "ghijk", "lm"]
  expect wrap("", 5) == [""]
}

test "whatever is quoted stays behind the bar" (text: Text) {
  var sheet = Sheet.new()
  sheet.quote(text.repeat(9))
  for line in sheet.finish().text().lines() {
    expect line.starts_with("  |") and line.char_list().sum(c => unicode.char_width(c)) <= width
  }
}
