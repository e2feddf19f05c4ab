// Writes the report for support staff.
import ./defang { Inert }
import ./layout { Sheet }
import ./message { Link, Message, Passage }
import ./page { Page }
import ./warnings { Warning }

// A tracking address can run to thousands of characters. Its host is always printed in full.
const max_value_chars = 240

pub fn write(message: Message, warnings: [Warning]) -> Inert {
  var numbers = Map<Size, Int>()  // each link's warning
  for at, warning in warnings {
    if warning.link is some(link) { numbers[link] = at + 1 }
  }

  var sheet = Sheet.new()
  sheet.add("", verdict(warnings.size))

  add_heading(edit sheet, "MESSAGE (links are in «marks», followed by their warning's number)")
  sheet.quote(
    if message.page.text.is_empty() { "(nothing visible)" } else { marked(message.page, numbers) }
  )

  if not warnings.is_empty() { add_heading(edit sheet, "WARNINGS") }
  for at, warning in warnings {
    if at > 0 { sheet.skip_line() }
    add_warning(edit sheet, at + 1, warning, message)
  }

  add_passages(
    edit sheet,
    "HIDDEN TEXT",
    message.hidden.filter(passage => not passage.concealment.is_routine),
  )
  add_accepted_links(edit sheet, message.links, numbers)
  add_passages(
    edit sheet,
    "OTHER TEXT IN THE MARKUP (usual in honest mail too)",
    message.hidden.filter(passage => passage.concealment.is_routine),
  )
  sheet.finish()
}

fn verdict(count: Int) -> Text {
  if count == 0 {
    return "No warnings. That doesn't prove who sent the message."
  }

  "SUSPICIOUS: {count.with_noun("warning", "warnings")}."
}

fn add_heading(edit sheet: Sheet, heading: Str) {
  sheet.skip_line()
  sheet.add("", heading)
}

fn marked(page: Page, numbers: Map<Size, Int>) -> Text {
  var text = "", done = 0
  for span in page.spans {
    verdict_mark = if numbers.get(span.link) is some(number) { "{number}" } else { "ok" }
    text.add(without_marks(page.text[done..span.start]))
    text.add("«{without_marks(page.text[span.start..span.end])}»[{verdict_mark}]")
    done = span.end
  }

  text + without_marks(page.text[done..])
}

// Keeps an email from drawing its own «link»[ok].
fn without_marks(text: Str) -> Text {
  Text.from_chars(
    text.char_list()
      .map(c => if c is '«' | '»' | '≪' | '≫' | '⟪' | '⟫' | '《' | '》' { '"' } else { c })
  )
}

fn add_warning(edit sheet: Sheet, number: Int, warning: Warning, message: Message) {
  lead = "  [{number}] "
  id = warning.link else {
    for reason in warning.reasons { sheet.add(lead, reason.explanation()) }
    return
  }

  add_link(edit sheet, lead, message.links[id])
  for reason in warning.reasons {
    sheet.add(" ".repeat(lead.size) + "- ", reason.explanation())
  }
}

fn add_passages(edit sheet: Sheet, heading: Str, passages: [Passage]) {
  if not passages.is_empty() { add_heading(edit sheet, heading) }
  for passage in passages {
    sheet.add("  ", "{passage.concealment.description}, on line {passage.line}:")
    sheet.quote(without_marks(passage.content.text))
  }
}

fn add_accepted_links(edit sheet: Sheet, links: [Link], numbers: Map<Size, Int>) {
  var is_first = true
  for id, link in links {
    if numbers.has(id) { continue }
    if is_first { add_heading(edit sheet, "LINKS WITH NO WARNING") } else { sheet.skip_line() }
    is_first = false
    add_link(edit sheet, "  [ok] ", link)
  }
}

fn add_link(edit sheet: Sheet, lead: Str, link: Link) {
  margin = " ".repeat(lead.size)
  place = if link.line is some(line) { ", on line {line} of the markup" } else { "" }
  sheet.add(lead, "{link.role.title}{place}")
  if link.role.has_label {
    sheet.add(
      "{margin}Label:     ",
      if link.label.is_empty() { "(nothing visible)" } else { shortened(link.label) },
    )
  }

  if link.destination is :web(web) {
    sheet.add("{margin}True host: ", web.host.name)
    sheet.add("{margin}Address:   ", shortened(web.text()))
  } else {
    sheet.add(
      "{margin}Address:   ",
      if link.written.is_blank() { "(empty)" } else { shortened(link.written) },
    )
  }
}

fn shortened(value: Str) -> Text {
  extra = value.char_count() - max_value_chars
  if extra <= 0 { return copy value }
  "{value.first_chars(max_value_chars)}… ({extra.with_commas()} more)"
}
