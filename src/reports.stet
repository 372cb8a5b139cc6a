// What a clerk is shown of their invoices. One can take 22 MB, so it's read a batch at a time.
import ./lines { Part }
import ./refusal { Refusal }
import ./state { Stage, State }
import ./values { InvoiceKey, LineKey, ReviewNumber }

const batch_size = 64 << 10

// Text for a client. If it stops partway through an invoice, `rest` has to be sent next.
pub data Batch { text: Text = "", rest: Rest? = none }

pub fn Batch.is_full(self) -> Bool { @text.size > batch_size }

// The lines of an invoice that come after `last_sent`, and the text that follows them.
pub type Rest { invoice: InvoiceKey, last_sent: LineKey? = none, ending: Text }

pub fn Rest.next_batch(self, state: State) -> Batch { read_lines("", state, self) }

pub fn list(state: State, clerk: Str) -> Batch {
  var text = ""
  for row in state.invoices.all().under(clerk) { text.add(heading(row.key(), row.value())) }

  Batch { text: text + "OK\n" }
}

pub fn status(state: State, key: InvoiceKey) -> Batch {
  read_lines(heading(key, state.stage(key)), state, Rest { invoice: key, ending: "OK\n" })
}

pub fn show(state: State, key: InvoiceKey, number: ReviewNumber) -> Batch {
  if number > state.review_count(key) { fail Refusal.missing }
  review(state, key, reply: "OK\n")
}

pub fn review(state: State, key: InvoiceKey, reply: Str = "") -> Batch {
  read_lines("REVIEW {key.1}\n", state, Rest { invoice: key, ending: "END {key.1}\n{reply}" })
}

fn heading(key: InvoiceKey, stage: Stage) -> Text { "INVOICE {key.1} {stage.name}\n" }

fn read_lines(opening: Str, state: State, rest: Rest) -> Batch {
  var batch = Batch { text: opening }
  for row in state.lines.all().under(rest.invoice).after(rest.last_sent) {
    line = row.value()
    batch.text.add("LINE {row.key().2} v{line.version} {line.goods}\n")
    for part in line.parts {
      batch.text.add("PART {part.goods}\n{outcome(state, part)}\n")
    }

    if batch.is_full() {
      return Batch { ..batch, rest: Rest { ..rest, last_sent: row.key() } }
    }
  }

  batch.text.add(rest.ending)
  batch
}

fn outcome(state: State, part: Part) -> Text {
  if part.answer is some(answer) { return "ANSWER {answer.author} {answer.text}" }
  match state.dispatch.desk_of(part.job) {
    some(:specialist(name)) => "PENDING {part.job} specialist {name}"
    some(:supervisor) => "PENDING {part.job} supervisor"
    none => "PENDING {part.job} unclaimed"
  }
}
