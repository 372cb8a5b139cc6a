// Parses the lines that clients send.
import ./refusal { Refusal }
import ./splits { Portion }
import ./staff { Role }
import ./values {
  Code, Goods, InvoiceName, JobNumber, LineNumber, Money, Quantity, QuestionId, Remark,
  ReviewNumber, Thousandths, Value,
}

pub type Request = query(Query) | command(Command)
pub type Query = list | status(InvoiceName) | show(InvoiceName, ReviewNumber)

pub type Command =
  | open(InvoiceName)
  | add(InvoiceName, LineNumber, Goods)
  | amend(InvoiceName, LineNumber, Goods)
  | remove(InvoiceName, LineNumber)
  | dispute(InvoiceName, LineNumber, Code, Remark)
  | reply(QuestionId, Remark)
  | finish(InvoiceName)
  | reopen(InvoiceName)
  | delete(InvoiceName)
  | add_claim(Code)
  | release(Code)
  | answer(JobNumber, Remark)
  | ask(JobNumber, Remark)
  | recode(JobNumber, Code)
  | split(JobNumber, List<Portion>)

// Returns the token in a connection's first line.
pub fn parse_hello(line: [u8]) -> Text? {
  ["HELLO", token] = (try line.utf8()).words().list() else return none
  token
}

// Each role has its own commands, so this is also what keeps one role from doing another's work.
pub fn parse(role: Role, line: [u8]) -> Request {
  claim if succeeds { may_send(role, result) }

  var words = Words { rest: line.utf8() else fail Refusal.bad_text }
  request: Request = match (role, words.next()) {
    (:clerk, "LIST") => :query(:list)
    (:clerk, "STATUS") => :query(:status(words.invoice()))
    (:clerk, "SHOW") => :query(:show(words.invoice(), words.number()))
    (:clerk, "OPEN") => :command(:open(words.invoice()))
    (:clerk, "ADD") => :command(:add(words.invoice(), words.number(), words.goods()))
    (:clerk, "AMEND") => :command(:amend(words.invoice(), words.number(), words.goods()))
    (:clerk, "REMOVE") => :command(:remove(words.invoice(), words.number()))
    (:clerk, "DISPUTE") =>
      :command(:dispute(words.invoice(), words.number(), words.code(), words.remark()))
    (:clerk, "REPLY") => :command(:reply(words.question(), words.remark()))
    (:clerk, "FINISH") => :command(:finish(words.invoice()))
    (:clerk, "REOPEN") => :command(:reopen(words.invoice()))
    (:clerk, "DELETE") => :command(:delete(words.invoice()))
    (:specialist, "CLAIM") => :command(:add_claim(words.code()))
    (:specialist, "RELEASE") => :command(:release(words.code()))
    (:specialist | :supervisor, "ANSWER") => :command(:answer(words.number(), words.remark()))
    (:specialist | :supervisor, "ASK") => :command(:ask(words.number(), words.remark()))
    (:specialist | :supervisor, "RECODE") => :command(:recode(words.number(), words.code()))
    (:specialist | :supervisor, "SPLIT") => :command(:split(words.number(), words.portions()))
    else => fail Refusal.unknown_command
  }

  if not words.rest.is_blank() { fail Refusal.bad_arguments }
  request
}

spec fn may_send(role: Role, request: Request) -> Bool {
  :command(command) = request else return role is :clerk
  match command {
    :open(_) | :finish(_) | :reopen(_) | :delete(_) | :reply(_, _) => role is :clerk
    :add(_, _, _) | :amend(_, _, _) | :remove(_, _) | :dispute(_, _, _, _) => role is :clerk
    :add_claim(_) | :release(_) => role is :specialist
    :answer(_, _) | :ask(_, _) | :recode(_, _) | :split(_, _) => role is not :clerk
  }
}

// The part of a command that hasn't been read yet.
type Words { rest: Str }

fn Words.next(edit self) -> Text {
  (word, rest) = @rest.trim_start().cut(' ')
  if word.is_empty() { fail Refusal.bad_arguments }
  @rest = rest else ""
  word
}

fn Words.invoice(edit self) -> InvoiceName { InvoiceName.of(@next()) else fail Refusal.bad_name }

fn Words.code(edit self) -> Code { Code.of(@next()) else fail Refusal.bad_code }

fn Words.number(edit self) -> Int { parse_number(@next()) }

fn Words.question(edit self) -> QuestionId {
  word = @next()
  (job, some(question)) = word.cut('.') else fail Refusal.bad_number
  (parse_number(job), parse_number(question))
}

// Everything that's numbered counts from 1.
fn parse_number(word: Str) -> Int {
  if word.parse_digits(10) is some(number) and number >= 1 { return number }
  fail Refusal.bad_number
}

fn Words.quantity(edit self) -> Quantity {
  amount = parse_amount<Thousandths>(@next()) else fail Refusal.bad_quantity
  Quantity.of(amount) else fail Refusal.bad_quantity
}

fn Words.value(edit self) -> Value { parse_value(@next()) }

fn Words.value_or_star(edit self) -> Value? {
  word = @next()
  if word == "*" { none } else { parse_value(word) }
}

fn parse_value(word: Str) -> Value {
  amount = parse_amount<Money>(word) else fail Refusal.bad_value
  Value.of(amount) else fail Refusal.bad_value
}

// `D.read` alone would take 25.000 as 25.00, and a part number such as 12E4 as 120000.
fn parse_amount<D: Decimal>(word: Str) -> D? {
  if not word.bytes.all(byte => byte.is_digit() or byte == '.') { return none }
  if word.cut('.') is (_, some(decimals)) and decimals.size > D.places { return none }
  D.read(word)
}

// Takes all that's left.
fn Words.remark(edit self) -> Remark {
  remark = Remark.of(@rest.trim()) else fail Refusal.bad_text
  @rest = ""
  remark
}

fn Words.goods(edit self) -> Goods {
  Goods { code: @code(), quantity: @quantity(), value: @value(), description: @remark() }
}

fn Words.portion(edit self) -> Portion {
  Portion { code: @code(), quantity: @quantity(), value: @value_or_star(), description: @remark() }
}

// Takes all that's left, as two or more portions with `|` between them.
fn Words.portions(edit self) -> List<Portion> {
  var portions = List<Portion>()
  for text in @rest.split('|') {
    var words = Words { rest: text }
    portions.push(words.portion())
  }

  if portions.size < 2 { fail Refusal.bad_arguments }
  @rest = ""
  portions
}
