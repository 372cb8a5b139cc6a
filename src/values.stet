// The values that commands carry. Each one's range is part of its type, so it's checked once, where
// it's read.

pub type InvoiceName = Text where is_invoice_name(it)

// Each clerk has invoices of their own, so a key begins with the clerk's name.
pub type InvoiceKey = (Text, InvoiceName)

fn is_invoice_name(text: Str) -> Bool {
  1 <= text.size <= 64 and text.bytes.all(byte => byte is '!'..='~')
}
