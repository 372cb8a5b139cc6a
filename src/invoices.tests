import ./office { Office }

test "a clerk adds, amends and removes lines, which are listed by number" {
  var office = Office()
  office.run("cora", ["OPEN A", "ADD A 10 2905 0.5 30 glycol", "ADD A 9 6403 10 100 red shoes"])
  office.run("cora", [
    "ADD A 3 8482 1 1 bearing",
    "AMEND A 9 6403 12 120.5 red shoes",
    "REMOVE A 3",
  ])
  expect office.send("cora", "STATUS A").lines()[1..] == [
    "LINE 9 v2 6403 12 120.50 red shoes",
    "PART 6403 12 120.50 red shoes",
    "PENDING 4 unclaimed",
    "LINE 10 v1 2905 0.5 30.00 glycol",
    "PART 2905 0.5 30.00 glycol",
    "PENDING 1 unclaimed",
    "OK",
  ]
}

test "an amendment that changes nothing makes no new version" {
  var office = Office()
  office.run("cora", ["OPEN A", "ADD A 1 6403 10 100 shoes"])
  before = office.send("cora", "STATUS A")
  office.run("cora", ["AMEND A 1 6403 10.0 100.00 shoes"])
  expect office.send("cora", "STATUS A") == before
}

test "a clerk can't see or change another's invoice" {
  var office = Office()
  office.run("cora", ["OPEN A", "ADD A 1 6403 10 100 shoes"])
  line = each("STATUS A", "ADD A 2 64 1 1 x", "AMEND A 1 64 1 1 x", "REMOVE A 1", "DELETE A")
  expect office.send("carl", line) == "ERR missing"
  expect office.send("carl", "LIST") == "OK"
}

// Cora has invoice A, with a question about job 1, and B, which has had two reviews.
fn with_secrets() -> Office {
  var office = Office()
  office.run("cora", ["OPEN A", "ADD A 1 64 1 1 x", "OPEN B", "ADD B 1 64 1 1 x", "FINISH B"])
  office.run("ana", ["CLAIM 64", "ASK 1 Leather?", "ANSWER 2 fine"])
  office.run("cora", ["REOPEN B", "FINISH B"])
  office
}

const probes: List<Text> = [
  "LIST",
  "STATUS #",
  "OPEN #",
  "ADD # 1 64 1 1 x",
  "AMEND # 1 64 2 2 x",
  "REMOVE # 1",
  "FINISH #",
  "DELETE #",
  "REPLY 1.1 Yes",
  "REPLY 2.1 Yes",
  "SHOW # 1",
  "REOPEN #",
  "DISPUTE # 1 64 Why?",
]

// Expects that no sequence of that many probes lets Carl tell the two offices apart.
fn expect_alike(first: Office, second: Office, invoice: Str, steps: Int) {
  for probe in probes {
    var one = copy first, other = copy second
    line = probe.replace("#", invoice)
    expect one.send("carl", line) == other.send("carl", line)
    expect one.notices("carl") == other.notices("carl")
    if steps > 1 { expect_alike(one, other, invoice, steps - 1) }
  }
}

// Both offices have used the same job numbers, since those are shared by all clerks.
test "nothing that a clerk is sent depends on another's invoices" {
  full = with_secrets()
  var empty = with_secrets()
  empty.run("cora", ["DELETE A", "DELETE B"])
  expect_alike(full, empty, each("A", "B"), 3)
}

test "deleting an invoice takes its lines, and no others" {
  var office = Office()
  office.run("cora", ["OPEN A", "ADD A 1 64 1 1 x", "OPEN AB", "ADD AB 1 64 1 1 x"])
  office.run("cora", ["DELETE A", "OPEN A"])
  expect office.send("cora", "REMOVE A 1") == "ERR missing"
  expect office.send("cora", "ADD AB 1 64 1 1 x") == "ERR exists"
}

test "a deleted invoice's remains aren't shown, worked on or inherited while they wait" {
  var relay = with_secrets()
  for invoice in ["A", "B"] { delete(edit relay.state, ("cora", invoice)) }

  expect relay.notices("ana") == [] and relay.notices("cora") == []
  expect relay.send("cora", "LIST") == "OK"
  for line in ["STATUS A", "SHOW B 1", "REMOVE A 1", "DISPUTE B 1 64 Why?", "DELETE B"] {
    expect relay.send("cora", line) == "ERR missing"
  }

  for line in ["ANSWER 1 fine", "ASK 1 Why?", "RECODE 1 29", "SPLIT 1 2 0.5 * x | 3 0.5 * x"] {
    expect relay.send("ana", line) == "ERR stale"
  }

  expect relay.send("cora", "OPEN A") == "ERR try_later"
  office.erase(edit relay.state, ("cora", "A"))
  relay.run("cora", ["OPEN A"])
  expect relay.send("cora", "STATUS A") == "INVOICE A open\nOK"
}

test "a sweep finds each invoice that has lines, even if they're all archived" {
  var office = with_secrets()
  office.run("cora", ["REOPEN B", "REMOVE B 1", "ADD A 2 64 1 1 x", "OPEN C", "ADD C 1 64 1 1 x"])
  var last: InvoiceKey? = none
  for name in ["A", "B", "C"] {
    delete(edit office.state, ("cora", name))
    last = office.state.invoice_with_lines_after(last)
    expect last == ("cora", name) and office.state.has_remains(("cora", name))
  }

  expect office.state.invoice_with_lines_after(last) is none
}

test "a clerk has room for 1,000 invoices, of 1,000 lines" {
  var state = State {}
  goods = Goods { code: "64", quantity: 1, value: 1, description: "shoes" }
  for number in 1..=1_000 {
    open(edit state, ("cora", "{number}"))
    add_line(edit state, ("cora", "1", number), goods)
  }

  expect open(edit state, ("cora", "more")) fails :over_quota
  expect add_line(edit state, ("cora", "1", 1_001), goods) fails :over_quota
  open(edit state, ("carl", "more"))
  open(edit state, ("carl", "1"))
  add_line(edit state, ("carl", "1", 1_001), goods)
}
