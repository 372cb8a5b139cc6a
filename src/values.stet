// The values that commands carry. Each one's range is part of its type, so it's checked once, where
// it's read.
import bytes { Bytes }

pub type InvoiceName = Text where is_invoice_name(it)
pub type LineNumber = Int where 1 <= it

// A product code, or a prefix of one. It's text because leading zeros matter.
pub type Code = Text where is_code(it)

pub type Thousandths = Decimal(3)
pub type Money = Decimal(2)
pub type Quantity = Thousandths where 0 < it <= 1_000_000_000_000
pub type Value = Money where 0 <= it <= 1_000_000_000_000

// What a person wrote. It's shown to others, so it can't hold anything that could fake a line.
pub type Remark = Text where is_remark(it)

pub data Goods { code: Code, quantity: Quantity, value: Value, description: Remark }

pub Goods is Bytes

pub Goods is Shown {
  fn text(self) -> Text {
    "{@code} {@quantity.text().without_trailing_zeros()} {@value} {@description}"
  }
}

// Each clerk has invoices of their own, so a key begins with the clerk's name.
pub type InvoiceKey = (Text, InvoiceName)
pub type LineKey = (Text, InvoiceName, LineNumber)

pub fn invoice_of(line: LineKey) -> InvoiceKey { (line.0, line.1) }

// Each invoice's reviews are numbered in the order that they were issued.
pub type ReviewNumber = Int where 1 <= it

// A job is one part of one version of a line, under one code. No number is ever used twice.
pub type JobNumber = Int where 1 <= it

// A job's number, and the number of a question about it.
pub type QuestionId = (JobNumber, Int)

fn is_invoice_name(text: Str) -> Bool {
  1 <= text.size <= 64 and text.bytes.all(byte => byte is '!'..='~')
}

fn is_code(text: Str) -> Bool {
  1 <= text.size <= 16 and text.bytes.all(byte => byte.is_digit())
}

fn is_remark(text: Str) -> Bool {
  1 <= text.size <= 500 and not text.chars.any(char => char.is_unsafe_to_print())
}
