// What a clerk is shown of their invoices.
import ./lines { Part }
import ./state { Stage, State }
import ./values { InvoiceKey }

pub fn list(state: State, clerk: Str) -> Text {
  var text = ""
  for row in state.invoices.all().under(clerk) { text.add(heading(row.key(), row.value())) }

  text
}

pub fn status(state: State, key: InvoiceKey) -> Text {
  var text = heading(key, state.stage(key))
  add_lines(edit text, state, key)
  text
}

pub fn review(state: State, key: InvoiceKey) -> Text {
  var text = "REVIEW {key.1}\n"
  add_lines(edit text, state, key)
  text + "END {key.1}\n"
}

fn heading(key: InvoiceKey, stage: Stage) -> Text { "INVOICE {key.1} {stage.name}\n" }

fn add_lines(edit text: Text, state: State, key: InvoiceKey) {
  for row in state.lines.all().under(key) {
    line = row.value()
    text.add("LINE {row.key().2} v{line.version} {line.goods}\n")
    for part in line.parts { text.add("PART {part.goods}\n{outcome(state, part)}\n") }
  }
}

fn outcome(state: State, part: Part) -> Text {
  if part.answer is some(answer) { return "ANSWER {answer.author} {answer.text}" }
  match state.dispatch.desk_of(part.job) {
    some(:specialist(name)) => "PENDING {part.job} specialist {name}"
    some(:supervisor) => "PENDING {part.job} supervisor"
    none => "PENDING {part.job} unclaimed"
  }
}
