// The relay's data. A change runs on a draft, so one that's refused partway leaves no trace.
import server/saved_state
import server/store
import ./archive { Archive }
import ./dispatch { Dispatch }
import ./invariants
import ./lines { Line }
import ./refusal { Refusal }
import ./values { invoice_of, InvoiceKey, InvoiceName, LineKey, ReviewNumber }

// An invoice is finished once its clerk has asked for the review, and can still be amended until
// it's reviewed. Reopening it makes it open again.
pub type Stage = open | finished | reviewed

pub type SessionId = List<u8>

// Everyone has a seat from startup on. It keeps its size, so signing in needs no more memory.
pub data Seat { session: SessionId, is_taken: Bool }

pub type State {
  pub invoices: store.Table<InvoiceKey, Stage> = store.Table(),
  pub lines: store.Table<LineKey, Line> = store.Table(),
  pub archive: Archive = Archive(),
  pub dispatch: Dispatch = Dispatch(),  // This has a job for each unanswered part of a line.
  pub seats: store.Table<Text, Seat, store.Unsaved> = store.Table(),  // by person
}

pub State is store.Tables

pub const database = saved_state.Database<State>.new()

// Work on every open job is done in batches, since a change has to fit when memory is short.
pub const jobs_per_change = 100

pub State is saved_state.Stored {
  // This runs after every change, and nothing is saved if a rule is broken.
  fn rules(before: State, after: State, edit tx: saved_state.Tx) {
    reviews_are_complete = after.invoices.all_changes(before.invoices, (key, _, stage) => {
      stage != :reviewed or after.lines.all().under(key).all(row => row.value().is_answered())
    })

    tx.guard_rule("a review has an answer for every part", reviews_are_complete)

    tx.guard_rule("a review stays as it is until it's deleted", reviews_stay(before, after))

    // Only a test may skip this, to break a rule on purpose.
    if not tx.skips_proof {
      proved require invariants.are_kept(before, after)
    }
  }
}

// A review is read from the invoices, the lines and the archive, so this looks at what each has had
// changed.
fn reviews_stay(before: State, after: State) -> Bool {
  after.invoices.all_changes(before.invoices, (key, _, _) => loses_no_review(before, after, key))
    and after.lines.all_changes(before.lines, (key, _, _) => reads_the_same(before, after, key))
    and after.archive.all_changes(
      before.archive,
      key => loses_no_review(before, after, key),
      key => reads_the_same(before, after, key),
    )
}

fn loses_no_review(before: State, after: State, key: InvoiceKey) -> Bool {
  not after.invoices.has(key) or after.review_count(key) >= before.review_count(key)
}

fn reads_the_same(before: State, after: State, key: LineKey) -> Bool {
  if not after.invoices.has(invoice_of(key)) { return true }
  for review in 1..=before.review_count(invoice_of(key)) {
    if after.line_in(review, key) != before.line_in(review, key) { return false }
  }

  true
}

pub fn State.is_signed_in(self, name: Str) -> Bool { @seats.get(name)?.is_taken == true }

pub fn State.stage(self, key: InvoiceKey) -> Stage { @invoices.get(key) else fail Refusal.missing }

// How many reviews the invoice has had.
pub fn State.review_count(self, key: InvoiceKey) -> Int {
  claim result == @reviews_issued(key)

  @archive.times_reopened(key) + if @invoices.get(key) == :reviewed { 1 } else { 0 }
}

// The same for each of a clerk's invoices that has had one, without a lookup for each.
pub fn State.review_counts(self, clerk: Str) -> Map<InvoiceName, Int> {
  var counts = @archive.reopenings_by(clerk)
  for row in @invoices.all().under(clerk) {
    if row.value() is :reviewed { counts.increment(row.key().1) }
  }

  counts
}

// Returns the line as that review has it.
pub fn State.line_in(self, review: ReviewNumber, key: LineKey) -> Line? {
  claim result == @reviewed_line(review, key)

  @archive.line_in(review, key, @lines.get(key))
}

// Returns the next line that the invoice has, or that any of its reviews had.
pub fn State.line_after(self, invoice: InvoiceKey, last: LineKey?) -> LineKey? {
  current = @lines.all().under(invoice).after(last).limit(1).keys()
  earlier(current.first(), @archive.line_after(invoice, last))
}

// Returns the next invoice that has lines here or in the archive, even if it's been deleted.
pub fn State.invoice_with_lines_after(self, last: InvoiceKey?) -> InvoiceKey? {
  current = @lines.all().after(last).limit(1).keys()
  invoice_of(try earlier(current.first(), @archive.first_line_past(last)))
}

fn earlier(one: LineKey?, other: LineKey?) -> LineKey? {
  key = one else return other
  if other is some(rival) and rival < key { rival } else { key }
}

// Whether a deleted invoice has left anything that's still to be erased (eraser.stet).
pub fn State.has_remains(self, invoice: InvoiceKey) -> Bool {
  claim result == (@remains_count(invoice) > 0)
  claim result or every key: LineKey {
    if invoice_of(key) == invoice and not @has_invoice_of(key) { @has_no_trace_of(key) }
  }

  not @invoices.has(invoice) and (@lines.count_under(invoice) > 0 or @archive.has_lines_of(invoice))
}

// A deleted invoice's lines last until they're erased, but nobody may see or act on their jobs.
pub fn State.has_invoice_of(self, line: LineKey) -> Bool { @invoices.has(invoice_of(line)) }

// A clerk's changes to a line go through here, so that they don't reach an earlier review.
pub fn State.set_line(edit self, key: LineKey, take line: Line?) {
  @archive.record_change(key, @lines.get(key), is_removed: line is none)
  match take line {
    some(new_line) => @lines.put(key, new_line)
    none => @lines.remove(key)
  }
}

// ## Terms for claims

pub spec fn State.reviews_issued(self, key: InvoiceKey) -> Int {
  @archive.times_reopened(key) + if @invoices.row(key) == :reviewed { 1 } else { 0 }
}

pub spec fn State.reviewed_line(self, review: ReviewNumber, key: LineKey) -> Line? {
  if @archive.has_edition(review, key) { @archive.edition(review, key) } else { @lines.row(key) }
}

pub spec fn State.line_count(self, invoice: InvoiceKey) -> Int { @lines.count_in(:under(invoice)) }

// How many lines a deleted invoice has left, here and in the archive.
pub spec fn State.remains_count(self, invoice: InvoiceKey) -> Int {
  if @invoices.row(invoice) is none {
    @line_count(invoice) + @archive.line_count(invoice)
  } else {
    0
  }
}

pub spec fn State.has_no_trace_of(self, key: LineKey) -> Bool {
  @lines.row(key) is none and not @archive.has_line(key)
}

pub spec fn State.has_same_lines_but(self, before: State, changed: LineKey?) -> Bool {
  every key: LineKey { changed == key or @lines.row(key) == before.lines.row(key) }
}

// That line's invoice may have gone from finished to reviewed, and no other has changed its stage.
pub spec fn State.has_same_stages_but_review_of(self, before: State, line: LineKey?) -> Bool {
  every key: InvoiceKey {
    (was, now) = (before.invoices.row(key), @invoices.row(key))
    now == was
      or (line is some(named)
        and key == invoice_of(named)
        and was == :finished
        and now == :reviewed)
  }
}
