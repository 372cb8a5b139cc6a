// What has to be kept so that an invoice's reviews read the same after it's been reopened.
//
// Issuing a review copies nothing, since a last answer has to bring one even when memory is full.
// A review shares its invoice's lines, and a line is only copied here when it's about to change.
import server/store
import ./lines { Line }
import ./packed { Packed }
import ./values { invoice_of, InvoiceKey, LineKey, ReviewNumber }

// A line as it was in each review that came after its previous edition, up to `last_review`. It's
// none if those reviews didn't have it.
data Edition { last_review: ReviewNumber, line: Packed? }

pub type Archive {
  reopenings: store.Table<InvoiceKey, Int> = store.Table(),
  editions: store.Table<LineKey, List<Edition>> = store.Table(),  // oldest first
}

pub Archive is store.Tables

pub fn Archive.new() -> Archive { Archive {} }

pub fn Archive.times_reopened(self, invoice: InvoiceKey) -> Int { @reopenings.get(invoice) else 0 }

pub fn Archive.reopenings_by(self, clerk: Str) -> Map<InvoiceKey, Int> {
  @reopenings.all().under(clerk).to_map()
}

pub fn Archive.reopen(edit self, invoice: InvoiceKey) {
  @reopenings.put(invoice, @times_reopened(invoice) + 1)
}

// Call this whenever a clerk adds, changes or removes a line.
pub fn Archive.record_change(edit self, key: LineKey, was: Line?, is_removed: Bool) {
  last_review = ReviewNumber.of(@times_reopened(invoice_of(key))) else return
  var editions = @editions.get(key) else []
  if not editions.any(edition => edition.last_review >= last_review) {
    editions.push(Edition { last_review, line: was.map(line => packed.pack(line)) })
    @editions.put(key, editions)
  } else if is_removed and editions.all(edition => edition.line is none) {
    @editions.remove(key)  // Lines that come and go between reviews mustn't pile up.
  }
}

// Returns the line as that review has it, given how it stands now.
pub fn Archive.line_in(self, review: ReviewNumber, key: LineKey, take current: Line?) -> Line? {
  editions = @editions.get(key) else []
  edition = editions.first_where(each => each.last_review >= review) else return current
  packed.unpack<Line>(try edition.line)
}

pub fn Archive.line_after(self, invoice: InvoiceKey, last: LineKey?) -> LineKey? {
  @editions.all().under(invoice).after(last).limit(1).keys().first()
}

// Returns whether each invoice and each line whose row has changed since `before` passes its test.
pub fn Archive.all_changes(
  self,
  before: Archive,
  test_invoice: fn(InvoiceKey) -> Bool,
  test_line: fn(LineKey) -> Bool,
) -> Bool {
  @reopenings.all_changes(before.reopenings, (key, _, _) => test_invoice(key))
    and @editions.all_changes(before.editions, (key, _, _) => test_line(key))
}

pub fn Archive.delete(edit self, invoice: InvoiceKey) {
  @reopenings.remove(invoice)
  for key in @editions.keys_in(:under(invoice)) { @editions.remove(key) }
}
