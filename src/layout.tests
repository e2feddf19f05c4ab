fn wrapped(text: Str, room: Int) -> List<Text> {
  wrap(defang.inert(text.char_list()), room).map(line => Text.from_chars(line))
}

test "lines are broken at spaces where they can be" {
  expect wrapped("ab cd  e\nf ghijklm", 5) == ["ab cd", "e f", "ghijk", "lm"]
  expect wrapped("", 5) == [""]
}

test "whatever is quoted stays behind the bar" (text: Text) {
  for line in render([:quote([Piece { text: text.repeat(9) }])]).text().lines() {
    expect line.starts_with("  |") and line.char_list().sum(c => unicode.char_width(c)) <= width
  }
}
