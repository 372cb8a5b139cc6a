// What has to be kept so that an invoice's reviews read the same after it's been reopened.
//
// Issuing a review copies nothing, since a last answer has to bring one even when memory is full.
// A review shares its invoice's lines, and a line is only copied here when it's about to change.
import bytes
import server/store
import ./lines { Line }
import ./packed { Packed }
import ./values { invoice_of, InvoiceKey, InvoiceName, LineKey, ReviewNumber }

// A line as it was in each review that came after its previous edition, up to `last_review`. It's
// none if those reviews didn't have it.
data Edition { last_review: ReviewNumber, line: Packed? }

pub type Archive {
  reopenings: store.Table<InvoiceKey, Int> = store.Table(),
  editions: store.Table<LineKey, List<Edition>> = store.Table(),  // oldest first
}

pub Archive is store.Tables

pub fn Archive.new() -> Archive { Archive {} }

pub fn Archive.times_reopened(self, invoice: InvoiceKey) -> Int { @reopenings.get(invoice) else 0 }

pub fn Archive.reopenings_by(self, clerk: Str) -> Map<InvoiceName, Int> {
  var counts = Map<InvoiceName, Int>()
  for row in @reopenings.all().under(clerk) { counts[row.key().1] = row.value() }

  counts
}

pub fn Archive.reopen(edit self, invoice: InvoiceKey) {
  @reopenings.put(invoice, @times_reopened(invoice) + 1)
}

// Call this whenever a clerk adds, changes or removes a line.
pub fn Archive.record_change(edit self, key: LineKey, was: Line?, is_removed: Bool) {
  claim identical(@reopenings, old @reopenings) and @editions.differs_only_at(old @editions, key)
  claim if (old self).is_valid_at(key) { @is_valid_at(key) }
  claim is_removed or @is_unshared(key)

  // Each reopened review still has the line that it had, whether that was shared or kept here.
  claim every review: ReviewNumber {
    if review <= @times_reopened(invoice_of(key)) {
      @edition(review, key)
        == if (old self).has_edition(review, key) { (old self).edition(review, key) } else { was }
    }
  }

  last_review = ReviewNumber.of(@times_reopened(invoice_of(key))) else return
  var editions = @editions.get(key) else []
  if not editions.any(edition => edition.last_review >= last_review) {
    editions.push(Edition { last_review, line: was.map(line => packed.pack(line)) })
    @editions.put(key, editions)
  } else if is_removed and editions.all(edition => edition.line is none) {
    @editions.remove(key)  // Lines that come and go between reviews mustn't pile up.
  }
}

// Returns the line as that review has it, given how it stands now.
pub fn Archive.line_in(self, review: ReviewNumber, key: LineKey, take current: Line?) -> Line? {
  claim result == if @has_edition(review, key) { @edition(review, key) } else { old current }

  editions = @editions.get(key) else []
  edition = editions.first_where(each => each.last_review >= review) else return current
  packed.unpack<Line>(try edition.line)
}

pub fn Archive.line_after(self, invoice: InvoiceKey, last: LineKey?) -> LineKey? {
  @editions.all().under(invoice).after(last).limit(1).keys().first()
}

pub fn Archive.has_lines_of(self, invoice: InvoiceKey) -> Bool {
  claim result or every key: LineKey { invoice_of(key) != invoice or not @has_line(key) }

  @editions.count_under(invoice) > 0
}

pub fn Archive.first_line_past(self, invoice: InvoiceKey?) -> LineKey? {
  @editions.all().after(invoice).limit(1).keys().first()
}

// Returns whether each invoice and each line whose row has changed since `before` passes its test.
pub fn Archive.all_changes(
  self,
  before: Archive,
  test_invoice: fn(InvoiceKey) -> Bool,
  test_line: fn(LineKey) -> Bool,
) -> Bool {
  @reopenings.all_changes(before.reopenings, (key, _, _) => test_invoice(key))
    and @editions.all_changes(before.editions, (key, _, _) => test_line(key))
}

pub fn Archive.forget_reopenings(edit self, invoice: InvoiceKey) {
  claim every other: InvoiceKey {
    @times_reopened(other) == if other == invoice { 0 } else { (old self).times_reopened(other) }
  }

  @reopenings.remove(invoice)
}

pub fn Archive.erase_editions(edit self, invoice: InvoiceKey, max_lines: Size) {
  claim @only_loses_editions_of(old self, invoice)
  claim if max_lines > 0 {
    @line_count(invoice) <= max((old self).line_count(invoice) - 1, 0)
  }

  keys = @editions.all().under(invoice).limit(max_lines).keys()
  for done, key in keys {
    invariant @only_loses_editions_of(old self, invoice)
    invariant @line_count(invoice) <= (old self).line_count(invoice) - min(done, 1)

    @editions.remove(key)
  }
}

// ## Terms for claims

// Each of the line's editions belongs to reviews that have been reopened.
pub spec fn Archive.is_valid_at(self, key: LineKey) -> Bool {
  editions = @editions.row(key) else return true
  every edition in editions { edition.last_review <= @times_reopened(invoice_of(key)) }
}

pub spec fn Archive.has_line(self, key: LineKey) -> Bool { @editions.row(key) is not none }

pub spec fn Archive.line_count(self, invoice: InvoiceKey) -> Int {
  @editions.count_in(:under(invoice))
}

pub spec fn Archive.has_same_editions(self, before: Archive, key: LineKey) -> Bool {
  @editions.row(key) == before.editions.row(key)
}

spec fn Archive.only_loses_editions_of(self, before: Archive, invoice: InvoiceKey) -> Bool {
  every key: LineKey {
    @has_same_editions(before, key) or (invoice_of(key) == invoice and not @has_line(key))
  }
}

// Whether that review's line is found here, and not among the invoice's own.
pub spec fn Archive.has_edition(self, review: Int, key: LineKey) -> Bool {
  editions = @editions.row(key) else return false
  any edition in editions { edition.last_review >= review }
}

pub spec fn Archive.edition(self, review: Int, key: LineKey) -> Line? {
  editions = try @editions.row(key)
  edition = try editions.first_where(each => each.last_review >= review)
  bytes.try_decode<Line>(try edition.line)
}

// Whether the line can change without changing a review that's been reopened.
pub spec fn Archive.is_unshared(self, key: LineKey) -> Bool {
  last_review = @times_reopened(invoice_of(key))
  last_review < 1 or @has_edition(last_review, key)
}
