import ./office { Office }

test "a specialist hears of each job once, and of its end" {
  var office = Office()
  office.run("ana", ["CLAIM 64"])
  office.run("cora", ["OPEN A", "ADD A 1 6403 10 100 shoes", "ADD A 2 2905 1 1 glycol"])
  expect office.notices("ana") == ["JOB 1 cora A 1 v1 6403 10 100.00 shoes"]
  expect office.notices("ana") == []
  expect office.notices("ben") == []

  office.run("cora", ["AMEND A 1 6403 12 120 shoes"])
  expect office.notices("ana") == ["GONE 1", "JOB 3 cora A 1 v2 6403 12 120.00 shoes"]
  office.run("cora", [each("REMOVE A 1", "DELETE A")])
  expect office.notices("ana") == ["GONE 3"]
}

test "a specialist is shown 1,000 jobs at a time" {
  var office = Office()
  office.run("cora", ["OPEN A", "OPEN B", "ADD B 1 64 1 1 shoes"])
  for line in 1..=1_000 {
    office.run("cora", ["ADD A {line} 64 1 1 {"x".repeat(100)}"])
  }

  office.run("ana", ["CLAIM 64"])
  expect office.notices("ana").size == 1_000
  office.run("cora", ["DELETE B"])
  expect office.notices("ana") == ["GONE 1", "JOB 1001 cora A 1000 v1 64 1 1.00 {"x".repeat(100)}"]
}

test "a clerk is shown 1,000 questions at a time" {
  var office = Office()
  office.run("cora", ["OPEN A"])
  office.run("ana", ["CLAIM 64"])
  for job in 1..=51 {
    office.run("cora", ["ADD A {job} 64 1 1 x"])
    for _ in 0..20 { office.run("ana", ["ASK {job} Why?"]) }
  }

  expect office.notices("cora").size == 1_000
  office.run("cora", ["REPLY 1.1 Because"])
  expect office.notices("cora") == ["GONE 1.1", "QUESTION 51.1 A 51 64 ana Why?"]
}

test "a connected clerk is sent every review in order, and a new connection only a current one" {
  var office = Office()
  office.run("cora", ["OPEN A", "FINISH A", "REOPEN A", "FINISH A", "REOPEN A"])
  expect office.notices("cora") == ["REVIEW A", "END A", "REVIEW A 2", "END A"]
  office.hang_up("cora")
  expect office.notices("cora") == []

  office.run("cora", ["FINISH A"])
  expect office.notices("cora") == ["REVIEW A 3", "END A"]
  office.hang_up("cora")
  expect office.notices("cora") == ["REVIEW A 3", "END A"]
}
