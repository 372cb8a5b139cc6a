import ./office { Office }

fn mixed_invoice() -> Office {
  var office = Office()
  office.run("ana", ["CLAIM 64"])
  office.run("ben", ["CLAIM 6403"])
  office.run("cora", ["OPEN A", "ADD A 1 640399 1 1 boots", "ADD A 2 6402 1 1 sandals"])
  office.run("cora", ["ADD A 3 2905 1 1 glycol"])
  office
}

test "a line goes to the most specific claim, or waits for one" {
  var office = mixed_invoice()
  expect office.pending() == ["1 specialist ben", "2 specialist ana", "3 unclaimed"]
  office.run("cy", ["CLAIM 2"])
  expect office.pending()[2] == "3 specialist cy"
}

test "a more specific claim gets new work, and doesn't take what's been sent" {
  var office = mixed_invoice()
  office.run("cy", ["CLAIM 6402"])
  expect office.pending()[1] == "2 specialist ana"
  office.run("cora", ["AMEND A 2 6402 2 2 sandals"])
  expect office.pending()[1] == "4 specialist cy"
}

test "a prefix has one owner" {
  var office = mixed_invoice()
  expect office.send("ben", "CLAIM 64") == "ERR taken"
  expect office.send("ben", "RELEASE 64") == "ERR missing"
  expect office.send("ana", "CLAIM 64") == "OK"
}

test "a release hands on the jobs that none of the specialist's other claims match" {
  var office = mixed_invoice()
  office.run("ben", ["CLAIM 6", "RELEASE 6403"])
  expect office.pending()[0] == "1 specialist ben"
  office.run("ben", ["RELEASE 6"])
  expect office.pending()[0] == "1 specialist ana"
}

test "a specialist has room for 1,000 claims" {
  var dispatch = Dispatch()
  for number in 0..1_000 { dispatch.add_claim("ana", "{number}") }

  expect dispatch.add_claim("ana", "1000") fails :over_quota
  dispatch.add_claim("ben", "1000")
}
