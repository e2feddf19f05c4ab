fn shown(markup: Str) -> Text { read(markup).page.text }

// Lists each link as label -> address.
fn links(markup: Str) -> List<Text> {
  read(markup).links.filter(link => link.role is not :base).map(link => {
    target = if link.destination is :web(web) { web.text() } else { copy link.written }
    "{link.label} -> {target}"
  })
}

test "text is laid out in lines, with its spaces collapsed" {
  expect shown("<h1> Hello </h1><p>Ama &amp;\n Kofi<br>GH&cent;&nbsp;5</p>")
    == "Hello\n\nAma & Kofi\nGH¢ 5"
  expect shown("<table><tr><td>a<td>b<tr><td>c</table>d<br><br><br>e") == "a b\nc\nd\n\ne"
  expect shown("<style>p \{}</style><script>go()</script><b>Si</b>ka") == "Sika"
}

test "pictures are named, apart from specks" {
  expect shown("<img alt=Logo> <img src=a> <img width=1 height=1>") == "(image: Logo) (image)"
}

test "entities are decoded once, in the label and in the address" {
  expect links(`<a href="&#104;ttps&colon;//evil&period;com/?a&amp;amp;b">b&#x61;nk</a>`)
    == ["bank -> https://evil.com/?a&amp;b"]
}

test "a label that's split among tags is joined" {
  markup = each(
    "<a href=//e.com><b>ba</b><i>nk</i>.com</a>",
    "<a href=//e.com>ba<!-- x -->nk<wbr>.com",
    "<a href=//e.com>ba</a><a href=//e.com>nk.</a><b><a href=//e.com>com</a>",
  )
  expect links(markup) == ["bank.com -> https://e.com/"]
  expect read(markup).links[0].label_pieces == 3
}

test "a link that's left open is one link" {
  expect links("<div><a href=//e.com>one</div><div>two</a> three") == ["one two -> https://e.com/"]
}

test "the first of two addresses on a link counts" {
  expect links("<a href=//e.com href=//bank.com>x</a><a name=top>y</a>") == ["x -> https://e.com/"]
}

test "the first live base counts, wherever it is" {
  decoy = each(
    "",
    "<base target=x>",
    "<template><base href=//bank.com></template>",
    "<svg><base href=//bank.com></svg>",
  )
  markup = "{decoy}<a href=login>x</a><base href=http://e.com/a/><base href=//bank.com>"
  expect links(markup) == ["x -> http://e.com/a/login"]
  expect read(markup).links.any(link => link.depends_on_base)
}
