// What a clerk is shown of their invoices.
import ./lines { Part }
import ./state { State }
import ./values { InvoiceKey }

pub fn list(state: State, clerk: Str) -> Text {
  var text = ""
  for key in state.invoices.all().under(clerk).keys() { text.add("INVOICE {key.1}\n") }

  text
}

pub fn status(state: State, key: InvoiceKey) -> Text {
  _ = state.invoice(key)
  var text = "INVOICE {key.1}\n"
  add_lines(edit text, state, key)
  text
}

fn add_lines(edit text: Text, state: State, key: InvoiceKey) {
  for row in state.lines.all().under(key) {
    line = row.value()
    text.add("LINE {row.key().2} v{line.version} {line.goods}\n")
    for part in line.parts { text.add("PART {part.goods}\n{outcome(state, part)}\n") }
  }
}

fn outcome(state: State, part: Part) -> Text {
  if part.answer is some(answer) { return "ANSWER {answer.author} {answer.text}" }
  match state.dispatch.desk_of(part.job) {
    some(:specialist(name)) => "PENDING {part.job} specialist {name}"
    some(:supervisor) => "PENDING {part.job} supervisor"
    none => "PENDING {part.job} unclaimed"
  }
}
