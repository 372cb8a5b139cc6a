// What a clerk does to an invoice.
import ./refusal { Refusal }
import ./state { Invoice, State }
import ./values { InvoiceKey }

const max_invoices_per_clerk = 1_000

pub fn open(edit state: State, key: InvoiceKey) {
  if state.invoices.has(key) { fail Refusal.exists }
  if state.invoices.count_under(key.0) >= max_invoices_per_clerk { fail Refusal.over_quota }
  state.invoices.insert(key, Invoice {})
}
