import ../office { with_line }

test "a line goes to the most specific claim, or waits for one" {
  var office = mixed_invoice()
  expect office.pending() == ["1 specialist ben", "2 specialist ana", "3 unclaimed"]
  office.run("cy", ["CLAIM 2"])
  expect office.pending()[2] == "3 specialist cy"
}

test "a more specific claim gets new work, and doesn't take what's been asked about" {
  var office = mixed_invoice()
  office.run("ana", ["ASK 2 Leather?"])
  office.run("cy", ["CLAIM 6402"])
  expect office.pending()[1] == "2 specialist ana"
  office.run("cora", ["AMEND A 2 6402 2 2 sandals"])
  expect office.pending()[1] == "4 specialist cy"
}

test "a prefix has one owner" {
  var office = mixed_invoice()
  expect office.send("ben", "CLAIM 64") == "ERR taken"
  expect office.send("ben", "RELEASE 64") == "ERR missing"
  expect office.send("ana", "CLAIM 64") == "OK"
}

test "a release hands on the jobs that none of the specialist's other claims match" {
  var office = mixed_invoice()
  office.run("ben", ["CLAIM 6", "RELEASE 6403"])
  expect office.pending()[0] == "1 specialist ben"
  office.run("ben", ["RELEASE 6"])
  expect office.pending()[0] == "1 specialist ana"
}

test "a specialist has room for 1,000 claims" {
  var dispatch = Dispatch()
  for number in 0..1_000 { dispatch.add_claim("ana", "{number}") }

  expect dispatch.add_claim("ana", "1000") fails :over_quota
  dispatch.add_claim("ben", "1000")
}

// ## Closer claims

const shoes = "640399 10 100.00 shoes"

fn shoe_job(job: Int, line: Int = 1) -> Text { "JOB {job} cora A {line} v1 {shoes}" }

test "a closer claim takes just the jobs that it matches and their holder hasn't asked about" {
  var office = with_line(shoes, holder: "ben", prefix: "6")
  office.run("cora", ["ADD A 2 640399 10 100 shoes", "ADD A 3 610910 10 100 shirts"])
  office.run("ben", ["ASK 1 Leather?"])
  office.run("cora", ["REPLY 1.1 Yes"])
  _ = office.notices("ben")

  office.run("ana", ["CLAIM 64"])
  expect office.notices("ana") == [shoe_job(2, line: 2)]
  expect office.notices("ben") == ["GONE 2"]
  expect office.pending() == ["1 specialist ben", "2 specialist ana", "3 specialist ben"]

  office.run("ben", ["RECODE 1 640399"])
  expect office.notices("ana")
    == [shoe_job(4), "VIA 4 ben 640399", "ASKED 4.1 ben Leather?", "REPLIED 4.1 Yes"]
}

test "someone else's question doesn't keep a job, and moves with it unknown to the clerk" {
  var office = with_line(shoes, holder: "ana", prefix: "6403")
  office.run("ben", ["CLAIM 6"])
  office.run("ana", ["ASK 1 Leather?"])
  expect office.notices("cora") == ["QUESTION 1.1 A 1 640399 ana Leather?"]
  office.hang_up("ana")
  expect office.notices("ben") == [shoe_job(1), "ASKED 1.1 ana Leather?"]
  expect office.notices("cora") == []

  office.run("ana", ["CLAIM 6403"])
  expect office.notices("ben") == ["GONE 1"]
  expect office.notices("ana") == [shoe_job(1), "ASKED 1.1 ana Leather?"]
  expect office.notices("cora") == []

  office.run("cora", ["REPLY 1.1 Yes"])
  expect office.notices("ana") == ["REPLIED 1.1 Yes"]
  expect office.notices("ben") == []
}

test "a holder's question from before a recode keeps the job only if it's still shown" {
  var office = with_line(shoes, holder: "ben", prefix: "6")
  is_replied = each(true, false)
  office.run("ben", ["ASK 1 Leather?"])
  if is_replied { office.run("cora", ["REPLY 1.1 No"]) }
  office.run("ben", ["RECODE 1 6402"])
  office.run("ana", ["CLAIM 64"])
  expect office.pending() == [if is_replied { "2 specialist ben" } else { "2 specialist ana" }]
}

test "getting back a job that a closer claim took isn't a return" {
  var office = with_line(shoes, holder: "ben", prefix: "6")
  office.run("ana", ["CLAIM 6403"])
  expect office.notices("ana") == [shoe_job(1)]
  expect office.notices("ben") == ["GONE 1"]
  office.run("cy", ["CLAIM 64"])
  expect office.notices("cy") == []

  office.run("cy", ["RELEASE 64"])
  office.run("ana", ["RELEASE 6403"])
  expect office.notices("ben") == [shoe_job(1)]
  expect office.notices("sue") == []
}

test "a closer claim leaves a job that its claimant passed on, or that the supervisors have" {
  var office = with_line(shoes, holder: "ana", prefix: "6")
  office.run("ana", ["ASK 1 Leather?"])
  office.run("ben", ["CLAIM 64"])
  expect office.notices("ben") == []
  office.run("ana", ["RECODE 1 640399"])
  expect office.notices("ben") == [shoe_job(2), "VIA 2 ana 640399"]
  _ = office.notices("ana")

  office.run("ana", ["CLAIM 6403"])
  expect office.pending() == ["2 specialist ben"]
  for name in ["ana", "ben", "sue"] { expect office.notices(name) == [] }

  office.run("ben", ["RECODE 2 640399"])
  expect office.notices("sue") == [shoe_job(3), "VIA 3 ana 640399", "VIA 3 ben 640399"]
  office.run("cy", ["CLAIM 640399"])
  expect office.pending() == ["3 supervisor"]
}

test "a claim takes nothing unless its own prefix is both new and the longest" {
  var office = with_line(shoes, holder: "ben", prefix: "640399")
  office.run("ana", ["CLAIM 6403"])
  office.run("ben", ["CLAIM 6", "RELEASE 640399"])
  office.run("ana", ["CLAIM 6403", "CLAIM 64"])
  expect office.pending() == ["1 specialist ben"]
  office.run("ana", ["CLAIM 64039"])
  expect office.pending() == ["1 specialist ana"]
}
