fn wrapped(text: Str, room: Int) -> List<Text> {
  wrap(defang.inert(text.char_list()), room).map(line => Text.from_chars(line))
}

test "lines are broken at spaces where they can be" {
  expect wrapped("ab cd  e\nf ghijklm", 5) == ["ab cd", "e f", "ghijk", "lm"]
  expect wrapped("", 5) == [""]
}

test "whatever is quoted stays behind the bar" (text: Text) {
  for line in render([:quote([Piece { text: text.repeat(9) }])]).text().lines() {
    expect line.starts_with("  |") and line.char_list().sum(c => unicode.char_width(c)) <= width
  }
}

test "a line has room for 80 columns" {
  expect render([:quote([Piece { text: "a".repeat(77) }])]).text()
    == "  | {"a".repeat(76)}\n  | a\n"
}

test "no line is longer, even where a number is cut and gains brackets" {
  text = "1".repeat(each(70..80)) + each(".", ":", "。") + "2".repeat(200)
  lines = render([:entry([Field { lead: "  - ", text }])]).text().lines()
  expect lines.all(line => unicode.display_width(line) <= 80)
  expect lines[1..].all(line => line.starts_with("    "))
}
