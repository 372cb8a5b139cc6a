// What a clerk does to an invoice.
import ./dispatch { Dispatch }
import ./invariants
import ./jobs { Job }
import ./lines { Line }
import ./refusal { Refusal }
import ./state { State }
import ./values { Goods, invoice_of, InvoiceKey, JobNumber, LineKey }

const max_invoices_per_clerk = 1_000
const max_lines_per_invoice = 1_000
const max_reviews_per_invoice = 10

pub fn open(edit state: State, key: InvoiceKey) {
  claim if succeeds { invariants.are_kept(old state, state) }
  claim if succeeds { state.invoices.row(key) == :open }
  claim state.invoices.differs_only_at((old state).invoices, key)

  if state.invoices.has(key) { fail Refusal.exists }
  if state.invoices.count_under(key.0) >= max_invoices_per_clerk { fail Refusal.over_quota }
  if state.has_remains(key) { fail Refusal.try_later }
  state.invoices.insert(key, :open)
}

pub fn finish(edit state: State, key: InvoiceKey) {
  claim if succeeds { invariants.are_kept(old state, state) }
  claim if succeeds { state.invoices.row(key) is some(:finished | :reviewed) }
  claim state.invoices.differs_only_at((old state).invoices, key)

  if state.stage(key) is :open { state.invoices.put(key, :finished) }
  review_if_complete(edit state, key)
}

// Call this whenever an invoice may have lost its last job.
pub fn review_if_complete(edit state: State, key: InvoiceKey) {
  if state.invoices.get(key) == :finished and not state.dispatch.has_jobs_for(key) {
    state.invoices.put(key, :reviewed)
  }
}

pub fn reopen(edit state: State, key: InvoiceKey) {
  claim if succeeds { invariants.are_kept(old state, state) }
  claim if succeeds { state.invoices.row(key) == :open }
  claim state.invoices.differs_only_at((old state).invoices, key)
  claim succeeds
    == ((old state).invoices.row(key) == :reviewed and (old state).reviews_issued(key) < 10)

  if state.stage(key) is not :reviewed { fail Refusal.not_reviewed }
  if state.review_count(key) >= max_reviews_per_invoice { fail Refusal.over_quota }
  state.archive.reopen(key)
  state.invoices.put(key, :open)
}

// This leaves the invoice's lines, and all that goes with them, to `erase_remains`.
pub fn delete(edit state: State, key: InvoiceKey) {
  claim if succeeds { invariants.are_kept(old state, state) }
  claim if succeeds { state.invoices.row(key) is none }
  claim state.invoices.differs_only_at((old state).invoices, key)

  if not state.invoices.has(key) { fail Refusal.missing }
  state.archive.forget_reopenings(key)
  state.invoices.remove(key)
}

// Erases about `batch_size` of a deleted invoice's parts, and as many of its archived lines.
pub fn erase_remains(edit state: State, invoice: InvoiceKey, batch_size: Size) {
  claim invariants.are_kept(old state, state)

  // **Erasing.** No invoice that still exists loses a line or a job to it.
  claim identical(state.invoices, (old state).invoices)
  claim state.dispatch.only_starts_or_ends_jobs((old state).dispatch)
  claim every key: LineKey {
    if state.has_invoice_of(key) { state.lines.row(key) == (old state).lines.row(key) }
  }

  // Each batch takes some of the remains away, so enough of them leave nothing.
  claim if (old state).remains_count(invoice) > 0 and batch_size > 0 {
    state.remains_count(invoice) < (old state).remains_count(invoice)
  }

  if state.invoices.has(invoice) { return }
  remove_lines(edit state, invoice, batch_size)
  state.archive.erase_editions(invoice, batch_size)
}

pub fn add_line(edit state: State, key: LineKey, goods: Goods) {
  claim if succeeds { invariants.are_kept(old state, state) }
  claim if succeeds {
    state.dispatch.only_starts_or_ends_jobs((old state).dispatch)
  }

  claim if succeeds {
    (old state).lines.row(key) is none and state.lines.row(key)?.goods == goods
  }

  claim state.has_same_lines_but(old state, key)

  check_amendable(state, key)
  if state.lines.has(key) { fail Refusal.exists }
  if state.lines.count_under(invoice_of(key)) >= max_lines_per_invoice { fail Refusal.over_quota }
  job = state.dispatch.start(Job { line: key, version: 1, goods })
  state.set_line(key, Line(goods, job))
}

pub fn amend_line(edit state: State, key: LineKey, goods: Goods) {
  claim if succeeds { invariants.are_kept(old state, state) }
  claim if succeeds {
    state.dispatch.only_starts_or_ends_jobs((old state).dispatch)
  }

  claim if succeeds { invariants.withdraws_no_answer(old state, state) }
  claim if succeeds { state.lines.row(key)?.goods == goods }
  claim if (old state).lines.row(key)?.goods == goods { identical(state, old state) }
  claim state.has_same_lines_but(old state, key)

  check_amendable(state, key)
  var line = state.lines.get(key) else fail Refusal.missing
  if goods == line.goods { return }  // An amendment that's sent twice mustn't cost its answers.

  drop_jobs(edit state.dispatch, line)
  job = state.dispatch.start(Job { line: key, version: line.version + 1, goods })
  line.amend(goods, job)
  state.set_line(key, line)

  // The proof is quicker and steadier in stages.
  prove if invariants.is_valid(old state) { invariants.archive_is_in_step(state) }
  prove if invariants.is_valid(old state) { invariants.is_valid(state) }
  prove if invariants.is_valid(old state) { invariants.is_fair_change(old state, state) }
}

pub fn remove_line(edit state: State, key: LineKey) {
  claim if succeeds { invariants.are_kept(old state, state) }
  claim if succeeds {
    state.dispatch.only_starts_or_ends_jobs((old state).dispatch)
  }

  claim if succeeds { state.lines.row(key) is none }
  claim state.has_same_lines_but(old state, key)
  claim state.has_same_stages_but_review_of(old state, key)

  check_amendable(state, key)
  line = state.lines.get(key) else fail Refusal.missing
  drop_jobs(edit state.dispatch, line)
  state.set_line(key, none)
  review_if_complete(edit state, invoice_of(key))
}

pub fn check_amendable(state: State, key: LineKey) {
  if state.stage(invoice_of(key)) is :reviewed { fail Refusal.reviewed }
}

// Removes an invoice's lines with their jobs and histories, until `enough` parts have gone.
fn remove_lines(edit state: State, invoice: InvoiceKey, enough: Size) {
  spec before = old state

  claim identical(state.invoices, before.invoices) and jobs_end_with_lines(before, state)
  claim only_loses_lines_of(before, state, invoice)
  claim if enough > 0 {
    state.line_count(invoice) <= max(before.line_count(invoice) - 1, 0)
  }

  keys = state.lines.all().under(invoice).limit(enough).keys()

  // If the invoice has any line, the batch has one.
  spec all = state.lines.keys_in(:under(invoice))
  prove if all.size > 0 {
    state.lines.row(all[0]) is not none and invoice_of(all[0]) == invoice
  }

  prove if enough > 0 and all.size > 0 { keys.size > 0 }

  var parts = 0
  for done, key in keys {
    invariant state.line_count(invoice) <= before.line_count(invoice) - done
    invariant only_loses_lines_of(before, state, invoice)
    invariant jobs_end_with_lines(before, state)

    line = state.lines.get(key) else panic("each key is listed once")
    drop_jobs(edit state.dispatch, line)
    state.lines.remove(key)
    parts += line.parts.size
    if parts >= enough { return }
  }
}

spec fn only_loses_lines_of(before: State, after: State, invoice: InvoiceKey) -> Bool {
  every key: LineKey {
    after.lines.row(key) == before.lines.row(key)
      or (invoice_of(key) == invoice and after.lines.row(key) is none)
  }
}

// No job has started, and those that have ended are just those whose lines have gone.
spec fn jobs_end_with_lines(before: State, after: State) -> Bool {
  (was, now) = (before.dispatch, after.dispatch)
  now.last_number() == was.last_number()
    and now.routes_by_same_claims(was)
    and now.only_starts_or_ends_jobs(was)
    and (every number: JobNumber {
      now.subject(number) is none or now.subject(number) == was.subject(number)
    })
    and if invariants.is_valid(before) {
      every number: JobNumber {
        if was.subject(number) is some(job) {
          (now.subject(number) is none) == (after.lines.row(job.line) is none)
        }
      }
    }
}

// Ends the line's open jobs, and forgets the histories of its answered ones.
fn drop_jobs(edit dispatch: Dispatch, line: Line) {
  claim dispatch.routes_by_same_claims(old dispatch)
    and dispatch.only_starts_or_ends_jobs(old dispatch)
  claim dispatch.last_number() == (old dispatch).last_number()
  claim every number: JobNumber {
    dispatch.subject(number)
      == if line.awaits(number) { none } else { (old dispatch).subject(number) }
  }

  for done, part in line.parts {
    invariant every number: JobNumber {
      is_ended = any earlier in line.parts[..done] {
        earlier.job == number and earlier.answer is none
      }

      dispatch.subject(number) == if is_ended { none } else { (old dispatch).subject(number) }
    }

    if part.answer is none { dispatch.end(part.job) } else { dispatch.forget(part.job) }
  }
}
