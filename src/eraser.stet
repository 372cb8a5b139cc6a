// Frees what deleted invoices leave behind.
//
// A DELETE only removes its invoice's row, so it fits however full memory is. The lines, jobs,
// histories and editions that then have no invoice are its *remains*. They're erased here in small
// changes that add nothing. A task of main's makes them, since a connection or an isolated call can
// be stopped when memory is short.
import tasks
import server/listener
import server/mailbox
import server/rules
import ./invoices
import ./lines
import ./state { database, jobs_per_change, State }
import ./values { InvoiceKey }

const sweep_interval = 10s

pub shared port Requests = mailbox.Mailbox<InvoiceKey, ()>

// Serves `finish_erasing` until it's canceled.
pub fn run() {
  tasks.cancel_when(
    () => mailbox.serve(Requests, invoice => erase_invoice(invoice)),
    () => {
      while tasks.sleep(sweep_interval) is :woke { sweep() }
    },
  )
}

// Waits until any remains of this invoice are erased, or that has failed and is left to a sweep.
pub fn finish_erasing(invoice: InvoiceKey) {
  if not database.state().has_remains(invoice) { return }
  mailbox.call(Requests, invoice) catch failure {
    Log.line("couldn't wait for a deleted invoice to be erased: {failure}")
  }
}

// Erases whatever a failure, a shutdown or an earlier release has left.
pub fn sweep() {
  var last: InvoiceKey? = none
  while database.state().invoice_with_lines_after(last) is some(invoice) {
    erase_invoice(invoice)
    last = invoice
  }

  finish_legacy_erasures()
}

fn erase_invoice(invoice: InvoiceKey) {
  erase_while(
    state => state.has_remains(invoice),
    state => invoices.erase_remains(edit state, invoice, jobs_per_change),
  ) catch failure {
    Log.line("couldn't erase a deleted invoice yet: {failure}")
  }
}

fn finish_legacy_erasures() {
  lists_per_change = jobs_per_change / lines.max_parts  // Each list has one line's jobs.
  erase_while(
    state => state.dispatch.has_legacy_erasures(),
    state => state.dispatch.finish_legacy_erasures(lists_per_change),
  ) catch failure {
    Log.line("couldn't erase a deleted invoice's histories yet: {failure}")
  }
}

// This is inline so that each caller's `erase_batch` can be proved to keep the invariants.
inline fn erase_while(is_unfinished: fn(State) -> Bool, erase_batch: pure fn(edit State)) {
  while is_unfinished(database.state()) and not listener.is_stopping() {
    database.change(rules.no_caller(), (state, tx) => {
      tx.allow_when_full()  // It's erasing that makes room again.
      erase_batch(edit state)
    })
  }
}
