// What a clerk is shown of their invoices. One can take 22 MB, so it's read a batch at a time.
import ./lines { Line, Part }
import ./refusal { Refusal }
import ./state { Stage, State }
import ./values { InvoiceKey, LineKey, ReviewNumber }

const batch_size = 64 << 10

// Text for a client. If it stops partway through an invoice, `rest` has to be sent next.
pub data Batch { text: Text = "", rest: Rest? = none }

pub fn Batch.is_full(self) -> Bool { @text.size > batch_size }

// The lines of an invoice that come after `last_sent`, and the text that follows them.
pub type Rest {
  invoice: InvoiceKey,
  review: ReviewNumber? = none,  // none for the invoice as it stands
  last_sent: LineKey? = none,
  differences: Text = "",  // those that the lines sent so far have from the review before
  ending: Text,
}

pub fn Rest.next_batch(self, state: State) -> Batch {
  number = @review else return read_status("", state, self)
  read_review("", state, number, self)
}

pub fn list(state: State, clerk: Str) -> Batch {
  var text = ""
  for row in state.invoices.all().under(clerk) { text.add(heading(row.key(), row.value())) }

  Batch { text: text + "OK\n" }
}

pub fn status(state: State, key: InvoiceKey) -> Batch {
  read_status(heading(key, state.stage(key)), state, Rest { invoice: key, ending: "OK\n" })
}

pub fn show(state: State, key: InvoiceKey, number: ReviewNumber) -> Batch {
  if number > state.review_count(key) { fail Refusal.missing }
  review(state, key, number, reply: "OK\n")
}

pub fn review(state: State, key: InvoiceKey, number: ReviewNumber, reply: Str = "") -> Batch {
  opening = if number == 1 { "REVIEW {key.1}\n" } else { "REVIEW {key.1} {number}\n" }
  rest = Rest { invoice: key, review: number, ending: "END {key.1}\n{reply}" }
  read_review(opening, state, number, rest)
}

fn heading(key: InvoiceKey, stage: Stage) -> Text { "INVOICE {key.1} {stage.name}\n" }

fn read_status(opening: Str, state: State, rest: Rest) -> Batch {
  var batch = Batch { text: opening }
  for row in state.lines.all().under(rest.invoice).after(rest.last_sent) {
    batch.text.add(line_text(state, row.key(), row.value()))
    if batch.is_full() {
      return Batch { ..batch, rest: Rest { ..rest, last_sent: row.key() } }
    }
  }

  batch.text.add(rest.ending)
  batch
}

fn read_review(opening: Str, state: State, number: ReviewNumber, take rest: Rest) -> Batch {
  var batch = Batch { text: opening }
  while state.line_after(rest.invoice, rest.last_sent) is some(key) {
    now = text_in_review(state, number, key)
    if now is some(text) { batch.text.add(text) }
    if number > 1 and difference(text_in_review(state, number - 1, key), now) is some(word) {
      rest.differences.add("{word} {key.2}\n")
    }

    rest.last_sent = key
    if batch.is_full() { return Batch { ..batch, rest } }
  }

  batch.text.add(rest.differences + rest.ending)
  batch
}

// This compares texts, since a line that's been answered again under a new job may read the same.
fn difference(earlier: Text?, later: Text?) -> Text? {
  if earlier == later { return none }
  if earlier is none { "ADDED" } else if later is none { "REMOVED" } else { "CHANGED" }
}

fn text_in_review(state: State, number: ReviewNumber, key: LineKey) -> Text? {
  line_text(state, key, try state.line_in(number, key))
}

fn line_text(state: State, key: LineKey, line: Line) -> Text {
  var text = "LINE {key.2} v{line.version} {line.goods}\n"
  for part in line.parts { text.add("PART {part.goods}\n{outcome(state, part)}\n") }

  text
}

fn outcome(state: State, part: Part) -> Text {
  if part.answer is some(answer) { return "ANSWER {answer.author} {answer.text}" }
  match state.dispatch.desk_of(part.job) {
    some(:specialist(name)) => "PENDING {part.job} specialist {name}"
    some(:supervisor) => "PENDING {part.job} supervisor"
    none => "PENDING {part.job} unclaimed"
  }
}
