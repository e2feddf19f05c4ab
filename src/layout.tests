fn wrapped(text: Str, room: Int) -> List<Text> {
  wrap(defang.inert(text.char_list()), room).map(line => Text.from_chars(line))
}

test "lines are broken at spaces where they can be" {
  expect wrapped("ab cd  e\nf ghijklm", 5) == ["ab cd", "e f", "ghijk", "lm"]
  expect wrapped("", 5) == [""]
}

test "whatever is quoted stays behind the bar" (text: Text) {
  for line in render([:quote([Piece { text: text.repeat(9) }])]).text().lines() {
    expect line.starts_with("  |") and line.char_list().sum(c => unicode.char_width(c)) <= width
  }
}

test "a line has room for 80 columns" {
  expect render([:quote([Piece { text: "a".repeat(77) }])]).text()
    == "  | {"a".repeat(76)}\n  | a\n"
}

test "no line is longer, even where a number is cut and gains brackets" {
  text = "1".repeat(each(70..80)) + each(".", ":", "。") + "2".repeat(200)
  lines = render([:entry([Field { lead: "  - ", text }])]).text().lines()
  expect lines.all(line => unicode.display_width(line) <= 80)
  expect lines[1..].all(line => line.starts_with("    "))
}

test "a link's closing mark and its verdict are on one line, wherever the cut falls" {
  note = each("[1]", "[ok]", "[1234]")
  text = each("a", "a.", "语").repeat(each(1..160))
  link = Piece { text, is_marked: true, note }
  lines = render([:quote([Piece { text: "See <" }, link, link, Piece { text: "> now" }])])
    .text()
    .lines()
    .map(line => copy line)
  expect lines.sum(line => line.count("»{note}")) == 2
  expect lines.all(line => line.starts_with("  | ") and unicode.display_width(line) <= 80)
}
