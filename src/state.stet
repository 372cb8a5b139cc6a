// The relay's data. A change runs on a draft, so one that's refused partway leaves no trace.
import server/saved_state
import server/store
import ./dispatch { Dispatch }
import ./invariants
import ./lines { Line }
import ./refusal { Refusal }
import ./values { invoice_of, InvoiceKey, LineKey }

// An invoice is finished once its clerk has asked for the review, and can still be amended until
// it's reviewed.
pub type Stage = open | finished | reviewed

pub type SessionId = List<u8>

pub type State {
  pub invoices: store.Table<InvoiceKey, Stage> = store.Table(),
  pub lines: store.Table<LineKey, Line> = store.Table(),
  pub dispatch: Dispatch = Dispatch(),  // This has a job for each unanswered part of a line.
  pub sessions: store.Table<Text, SessionId, store.Unsaved> = store.Table(),  // by person
}

pub State is store.Tables

pub const database = saved_state.Database<State>.new()

// Work on every open job is done in batches, since a change has to fit when memory is short.
pub const jobs_per_change = 100

pub State is saved_state.Stored {
  // This runs after every change, and nothing is saved if a rule is broken.
  fn rules(before: State, after: State, edit tx: saved_state.Tx) {
    reviews_are_complete = after.invoices.all_changes(before.invoices, (key, _, stage) => {
      stage != :reviewed or after.lines.all().under(key).all(row => row.value().is_answered())
    })

    tx.guard_rule("a review has an answer for every part", reviews_are_complete)

    reviews_stay = after.invoices.all_changes(before.invoices, (_, old_stage, stage) => {
      old_stage != :reviewed or stage is none
    })

    lines_stay = after.lines.all_changes(before.lines, (key, _, _) => {
      before.invoices.get(invoice_of(key)) != :reviewed or not after.invoices.has(invoice_of(key))
    })

    tx.guard_rule("a review stays as it is until it's deleted", reviews_stay and lines_stay)

    // Only a test may skip this, to break a rule on purpose.
    if not tx.skips_proof {
      proved require invariants.are_kept(before, after)
    }
  }
}

pub fn State.stage(self, key: InvoiceKey) -> Stage { @invoices.get(key) else fail Refusal.missing }

// How many reviews the invoice has had.
pub fn State.review_count(self, key: InvoiceKey) -> Int {
  if @invoices.get(key) == :reviewed { 1 } else { 0 }
}

pub spec fn State.has_same_lines_but(self, before: State, changed: LineKey?) -> Bool {
  every key: LineKey { changed == key or @lines.row(key) == before.lines.row(key) }
}
