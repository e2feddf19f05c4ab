// Writes what's inside the body, with each element as name(contents).
fn outline(markup: Str) -> Text {
  document = parse(markup)
  parts = document.events.map(event => match event {
    :open(element) | :resume(element) => "{document.elements[element].tag.name}("
    :close | :pause => ")"
    :text(text, _) => "{text}."
    :comment(_, _) => "!"
  })

  parts[2..parts.size - 2].join("")
}

test "end tags that were left out are implied" {
  expect outline("<p>1<p>2<div>3</div>") == "p(1.)p(2.)div(3.)"
  expect outline("<ul><li>1<ul><li>2</ul><li>3</ul>") == "ul(li(1.ul(li(2.)))li(3.))"
  expect outline("<table><td>1<td>2<tr><td>3</table>") == "table(tbody(tr(td(1.)td(2.))tr(td(3.))))"
  expect outline("<a>1<a>2</a>3") == "a(1.)a(2.)3."
  expect outline("<h1>1</h2>2") == "h1(1.)2."
}

test "tags that a browser ignores are ignored" {
  expect outline("<span><div>1</span>2</div>") == "span(div(1.2.))"
  expect outline("<div><table><td></div>1") == "div(table(tbody(tr(td(1.)))))"
  expect outline("<!doctype html><head><td>1</body></html>2") == "1.2."
  expect outline("<div/>1<br>2<svg><g/>3</svg>") == "div(1.br()2.svg(g()3.))"
}

test "a link that's left open goes on into the next block, but not out of its cell" {
  expect outline("<p><a>1<p>2</a>3") == "p(a(1.))p(a(2.)3.)"
  expect outline("<p><a>1</p></a>2") == "p(a(1.))2."
  expect outline("<table><td><a>1<td>2</table>3") == "table(tbody(tr(td(a(1.))td(2.))))3."
}

test "formatting may end in the middle of a block or of other formatting" {
  expect outline("<a><p>1</a>2</p>") == "a(p(1.))p(2.)"
  expect outline("<a><b>1</a>2") == "a(b(1.))b(2.)"
}

test "each element knows its line" {
  expect parse("<p\n>\n<b>").elements.map(element => element.line) == [1, 1, 1, 3]
}

type Name = a | b | p | li | div | span | table | tr | td | caption | template | button | svg | body
type Piece = start(Name) | end(Name) | word

test "any jumble of tags is balanced, and keeps its text" (pieces: List<Piece>) {
  markup = pieces.map(piece => match piece {
    :start(name) => "<{name}>"
    :end(name) => "</{name}>"
    :word => "X"
  })

  nested = outline(markup.join(""))
  expect nested.count("(") == nested.count(")")
  expect nested.count("X") == pieces.count(piece => piece is :word)
}
