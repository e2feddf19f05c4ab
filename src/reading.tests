import ./message { Speck }

fn email_of(markup: Str) -> Message { read_as(:html, markup, Domains.parse("sikapay.com")) }

fn shown(markup: Str) -> Text { email_of(markup).page.text }

// Lists each link as label -> address.
fn links(markup: Str) -> List<Text> {
  email_of(markup).links.filter(link => link.role is not :base).map(link => {
    target = if link.destination is :web(web) { web.text() } else { copy link.written }
    "{link.label} -> {target}"
  })
}

test "text is laid out in lines, with its spaces collapsed" {
  expect shown("<h1> Hello </h1><p>Ama &amp;\n Kofi<br>GH&cent;&nbsp;5</p>")
    == "Hello\n\nAma & Kofi\nGH¢ 5"
  expect shown("<table><tr><td>a<td>b<tr><td>c</table>d<br><br><br>e") == "a b\nc\nd\n\ne"
  expect shown("<style>p \{}</style><script>go()</script><b>Si</b>ka") == "Sika"
}

test "pictures are named, apart from specks" {
  expect shown("<img alt=Logo> <img src=a> <img width=1 height=1>") == "(image: Logo) (image)"
}

test "a message's own text has no pictures, and only the words of a form's fields" {
  for (markup, words) in [
    ("a<img alt='b) c'>d <img src=e><area alt=f><input type=IMAGE alt=g>", "a d"),
    ("(image: a) (image) <img hidden alt=b>", "(image: a) (image)"),
    ("<p>PIN<input type=password><p><input type=submit value='Send it'>", "PIN Send it"),
    ("é<bdo dir=rtl><img alt='ɛ&#xe0068;'></bdo>ɔ", "é ɔ"),
  ] {
    expect email_of(markup).own_text().words().list().join(" ") == words
  }
}

test "a speck's name is cut out of the text, and the space before it is kept" {
  email = email_of("<img alt=a>b <a href=#><img width=0>c<img>d<p><img height=1></a>e")
  expect email.without_specks()
    == ("(image: a)b c(image)d\n\ne", [Speck { place: 12, link: 0 }, Speck { place: 23, link: 0 }])
}

test "entities are decoded once, in the label and in the address" {
  expect links(`<a href="&#104;ttps&colon;//evil&period;com/?a&amp;amp;b">b&#x61;nk</a>`)
    == ["bank -> https://evil.com/?a&amp;b"]
}

test "a label that's split among tags is joined" {
  markup = each(
    "<a href=//e.com><b>ba</b><i>nk</i>.com</a>",
    "<a href=//e.com>ba<!-- x -->nk<wbr>.com",
    "<a href=//e.com>ba</a><a href=//e.com>nk.</a><b><a href=//e.com>com</a>",
  )
  expect links(markup) == ["bank.com -> https://e.com/"]
  expect email_of(markup).links[0].label_pieces == 3
}

test "a link that's left open is one link" {
  expect links("<div><a href=//e.com>one</div><div>two</a> three") == ["one two -> https://e.com/"]
}

test "the first of two addresses on a link counts" {
  expect links("<a href=//e.com href=//bank.com>x</a><a name=top>y</a>") == ["x -> https://e.com/"]
}

test "the first live base counts, wherever it is" {
  decoy = each(
    "",
    "<base target=x>",
    "<template><base href=//bank.com></template>",
    "<svg><base href=//bank.com></svg>",
  )
  markup = "{decoy}<a href=login>x</a><base href=http://e.com/a/><base href=//bank.com>"
  expect links(markup) == ["x -> http://e.com/a/login"]
  expect email_of(markup).links.any(link => link.without_base == :incomplete)
}

fn hidden(markup: Str) -> List<Text> {
  email_of(markup).hidden.map(passage => "{passage.concealment}: {passage.content.text}")
}

test "hidden text is kept apart" {
  markup =
    "<title>T</title>Si<i style=font-size:0>x <b>y</b></i>ka<div hidden><p>1<p>2</div>Pay<!-- c -->"
  expect shown(markup) == "SikaPay"
  expect hidden(markup) == ["title: T", "tiny: x y", "not_displayed: 1 2", "comment: c"]
}

test "a label is what's left when its hidden text is taken out" {
  markup = "<a href=//e.com>bank<span style='display:none'>-of-evil</span>.com</a>"
  expect links(markup) == ["bank.com -> https://e.com/"]
    and email_of(markup).links[0].has_hidden_text
}

test "old-fashioned attributes count, and a style overrides them" {
  expect hidden("<body bgcolor=102030><font color=#102030>x</font>") == ["blended: x"]
  expect shown("<table><td bgcolor=navy><font color=white>x") == "x"
  expect shown("<p hidden style=display:block>x") == "x"
  expect shown("<p style='display:none!important;display:block'>x") == ""
}

test "a picture shows whatever the font, and spaces whatever their color" {
  expect shown("<div style=font-size:0><img alt=Logo></div>") == "(image: Logo)"
  expect shown("<p style=color:white><a href=a>1</a> <a href=b>2</a>") == "1 2"
  expect hidden("<p hidden>&nbsp; <img src=a>") == []
}

test "text outside a table's cells escapes the table's style" {
  markup = "<table hidden>a<b>b</b><tr><td>c</table>"
  expect shown(markup) == "ab" and hidden(markup) == ["not_displayed: c"]
}

test "plain text keeps its lines" { expect shown("<pre>a\n  b</pre>c\nd") == "a\nb\nc d" }

test "links that only Outlook shows are found" {
  markup = "<!--[if mso]><a href=//e.com>a</a><![endif]--><!--[if !mso]><!-->b<!--<![endif]-->"
  expect links(markup) == [" -> https://e.com/"]
  expect shown(markup) == "b" and hidden(markup) == ["outlook_only: a"]
}

test "words in a comment's condition aren't lost" {
  expect hidden("<!--[if asked, call 0244]>a<![endif]-->")
    == ["comment: [if asked, call 0244]", "outlook_only: a"]
  expect hidden("<!--[if (gte mso 9)|(IE)]>a<![endif]-->") == ["outlook_only: a"]
}

table Wrapper | markup: Str               | removes: Bool {
  span        | "span"                    | false
  div         | "div"                     | false
  gone        | "span style=display:none" | true
  clear       | "div style=opacity:0"     | true
}

type Step = open(Wrapper) | close | word

test "each word is either shown or listed as hidden, as its wrappers say" (steps: List<Step>) {
  var markup = "", wrappers = List<Wrapper>(), seen = "", unseen = ""
  for at, step in steps {
    match step {
      :open(wrapper) => {
        markup.add("<{wrapper.markup}>")
        wrappers.push(wrapper)
      }
      :close => if wrappers.pop() is some(wrapper) { markup.add("</{wrapper.markup.cut(' ').0}>") }
      :word => {
        markup.add("w{at}")
        if wrappers.any(wrapper => wrapper.removes) {
          unseen.add("w{at}")
        } else {
          seen.add("w{at}")
        }
      }
    }
  }

  email = email_of(markup)
  expect email.page.text.replace("\n", "") == seen
  expect email.hidden.map(passage => passage.content.text.replace(" ", "")).join("") == unseen
}

test "a form's label is its button" {
  markup = """
    <form action=//e.com>PIN <input type=password> <input type=hidden value=1>
    <input type=submit value=Send> <button formaction=//f.com>Other</button></form>
    """
  expect shown(markup) == "PIN (password box) (button: Send) Other"
  expect links(markup) == ["(button: Send) -> https://e.com/", "Other -> https://f.com/"]
}

test "a label is read as it's drawn" {
  label = each(
    "&#x202e;moc.knab",
    "<bdo dir=RTL>moc.knab</bdo>",
    "<i style=direction:rtl;unicode-bidi:bidi-override>moc.knab</i>",
  )
  expect links("<a href=//e.com>{label}</a>") == ["bank.com -> https://e.com/"]
  expect email_of(label).oddities == [:backwards_text]
  expect shown("<p dir=rtl>bank") == "bank"
}

test "invisible characters" {
  expect shown("P&ZeroWidthSpace;I&shy;N") == "PIN"
    and email_of("P&zwnj;IN").oddities == [:broken_words]
  expect hidden("a&#xe0068;&#xe0069;") == ["invisible_letters: hi"]
  expect hidden("<p hidden>&zwnj;&nbsp;&#847;&#x2800;") == []
}

test "a hidden picture's words are listed, and so are invisible letters in hidden text" {
  expect hidden("<img hidden alt=Pay>") == ["not_displayed: (image: Pay)"]
  expect hidden("<p hidden>a&#xe0068;&#xe0069;") == ["not_displayed: ahi"]
}

test "a later html or body tag can hide all that came before it" {
  expect hidden("a<{each("html", "body")} hidden>") == ["not_displayed: a"]
}

test "a condition inside another is only a comment" {
  expect hidden("<!--[if mso]><!--[if mso]>a-->") == ["comment: [if mso]>a"]
}

test "markup alone can hide text" {
  markup = each(
    "<div popover>x</div>",
    "<progress>x</progress>",
    "<meter>x</meter>",
    "<body link=white><a href=#>x</a>",
    "<font color={each("#fffffg", "fffffffff", "#fff", "White")}>x",
    "<svg><text {each("display=none", "visibility=hidden", "opacity=0", "font-size=0")}>x",
  )
  expect shown(markup) == "" and hidden(markup).size == 1
  expect shown("<font color={each("fff", "''", "transparent", "junk")}>x<p opacity=0>y") == "x\n\ny"
}

test "lines with no height don't hide a picture, or text that has its own" {
  inside = "<img alt=Logo><p style=line-height:{each("1.5", "20px", "normal")}>Hi"
  expect shown("<div style=line-height:0;overflow:hidden>{inside}") == "(image: Logo)\n\nHi"
}

// None of these ends a link that's around it. Each * is a host that no other has.
table Nest  | opening: Str                      | closing: Str {
  in_object | "<object><a href=//*>"            | "</a></object>"
  in_cell   | "<table><td><a href=//*>"         | "</a></table>"
  drawn     | "<v:x href=//*>"                  | "</v:x>"
  embedded  | "<object data=//*>"               | "</object>"
  button    | "<object><button formaction=//*>" | "</button></object>"
  anchor    | "<object><a name=top>"            | "</a></object>"
  bold      | "<b>"                             | "</b>"
  block     | "<div>"                           | "</div>"
}

type Move = enter(Nest) | leave | word | picture

test "each word belongs to the innermost link around it" (moves: List<Move>) {
  var markup = "", open = List<(Nest, Text)>(), labels = Map<Text, List<Text>>()
  for at, move in moves {
    match move {
      :enter(nest) => {
        host = "h{at}.net"
        markup.add(" " + nest.opening.replace("*", host))
        open.push((nest, host))
        if nest.opening.has('*') { labels[host] = [] }
      }
      :leave => if open.pop() is some((nest, _)) { markup.add(nest.closing) }
      :word | :picture => {
        markup.add(if move is :word { " w{at} " } else { " <img alt=w{at}> " })
        if open.last_where(((nest, _)) => nest.opening.has('*')) is some((_, host)) {
          labels[host].push(if move is :word { "w{at}" } else { "(image: w{at})" })
        }
      }
    }
  }

  expect links(markup).map(link => link.words().list().join(" "))
    == labels.map((host, words) => (words + ["-> https://{host}/"]).join(" "))
}

test "a button belongs to its form before a link around it, and other words to the link" {
  expect links("<a href=//a.com><form action=//f.com>PIN <button>Send</button>")
    == ["PIN -> https://a.com/", "Send -> https://f.com/"]
}

test "touching links are one only if their whole addresses are the same" {
  first = "https://u@a.com:81/{"p".repeat(300)}/b?c=d&e=f#g"
  at = each(0..first.size)
  second = each(
    copy first[..at],
    "{first[..at]}x{first[at + 1..]}",
    "{first[..at]}{first[at..].upper_ascii()}",
    "{first}x",
    copy first,
  )
  email = email_of("<a href='{first}'>1</a><a href='{second}'>2</a>")
  expect email.links.map(link => "{link.label} {link.written}")
    == if first == second { ["12 {first}"] } else { ["1 {first}", "2 {second}"] }
}

test "a link doesn't take in a form that touches it, or a twin that doesn't" {
  link = "<a href=//a.com>1</a>"
  other = each("<button formaction=//a.com>2</button>", " {link}", "-{link}", "<br>{link}")
  expect links(each(link + other, "<input type=submit formaction=//a.com>{link}")).size == 2
}

test "in plain text, invisible characters only affect their own line" {
  email =
    read_as(:plain, "\u{202e}ba\nwww.evil.com\u{e0068}\u{e0069}", Domains.parse("sikapay.com"))
  expect email.page.text == "ab\nwww.evil.com" and email.links.size == 1
  expect email.hidden.map(passage => (passage.line, copy passage.content.text)) == [(2, "hi")]
}

// A browser draws each of these on its own lines, or else in line with its neighbors.
table Shape | opening: Str                                  | closing: Str    | is_stacked: Bool {
  wide      | "<i style='display:inline-block;width:100%'>" | "</i>"          | true
  by_rule   | "<span class=wide>"                           | "</span>"       | true
  legend    | "<legend>"                                    | "</legend>"     | true
  column    | "<span style='display:flex;flex-direction:column'>" | "</span>" | true
  half      | "<i style='display:inline-block;width:50%'>"  | "</i>"          | false
  inline    | "<i style='width:100%'>"                      | "</i>"          | false
  not_flex  | "<span style='flex-direction:column'>"        | "</span>"       | false
}

type Turn = into(Shape) | out | word

test "a box that's stacked reads as a div does, and any other as a span" (turns: List<Turn>) {
  var markup = "<style>.wide \{ display: inline-block; width: 100% }</style>"
  var model = "", open = List<(Shape, Str)>()
  for at, turn in turns {
    match turn {
      :into(shape) => {
        name = if shape.is_stacked or open.last()?.0 == :column { "div" } else { "span" }
        markup.add(shape.opening)
        model.add("<{name}>")
        open.push((shape, name))
      }
      :out => if open.pop() is some((shape, name)) {
        markup.add(shape.closing)
        model.add("</{name}>")
      }
      :word => {
        markup.add("w{at}")
        model.add("w{at}")
      }
    }
  }

  expect shown(markup) == shown(model)
}

test "each spelling of a full width or a column stacks" {
  wide = "display:inline-block;width:{each("100%", "100.0%", "100%;width:junk", "9px;width:100%")}"
  expect shown("a<p style='{wide}'>b</p>c") == "a\nb\nc"
  expect shown("<table><td width=100% style=display:inline-block>a<td>b") == "a\nb"

  flow = each("direction:column-reverse", "flow:wrap column", "flow:column;flex-direction:junk")
  expect shown("<p style='display:{each("flex", "inline-flex")};flex-{flow}'>a<b>b</b>c")
    == "a\nb\nc"
}

test "a box with any other width, display or direction doesn't stack" {
  attribute = each(
    "display:inline-block;width:100%;width:{each("auto", "100px", "calc(50%)", "99%")}",
    "display:{each("inline-flex", "inline-table", "table-cell")};width:100%",
    "display:inline-flex;flex-direction:column;flex-flow:wrap",
  )
  expect shown("a<span style='{attribute}'>b<b>c</b></span>d") == "abcd"
  expect shown("<table><td style=width:100%>a<td width=100%>b") == "a b"
}

test "in a column, what has no box doesn't split an address" {
  column = "<div style=display:flex;flex-direction:column>"
  gap = each(
    "<wbr>",
    "<meta>",
    "<input type=hidden>",
    "<i hidden></i>",
    "<i style=display:contents>",
  )
  expect shown("{column}evil{gap}.top<br>a<b>b</b>") == "evil.top\na\nb"
}
