import ./office { Office, with_line }

// Ana has asked question 1.1, and both she and Cora have seen it.
fn with_question() -> Office {
  var office = with_line("6403 10 100.00 shoes", line: 7)
  office.run("ben", ["CLAIM 6"])
  office.run("ana", ["ASK 1 Leather?"])
  expect office.notices("ana") == ["ASKED 1.1 ana Leather?"]
  expect office.notices("cora") == ["QUESTION 1.1 A 7 6403 ana Leather?"]
  office
}

test "a clerk can reply to questions in any order, once each" {
  var office = with_question()
  office.run("ana", ["ASK 1 Steel toes?"])
  expect office.notices("cora") == ["QUESTION 1.2 A 7 6403 ana Steel toes?"]
  office.run("cora", ["REPLY 1.2 No"])
  expect office.notices("ana") == ["ASKED 1.2 ana Steel toes?", "REPLIED 1.2 No"]
  expect office.send("cora", "REPLY {each("1.2", "1.3", "2.1")} Yes") == "ERR stale"
  office.run("cora", ["REPLY 1.1 Yes"])
  expect office.notices("ana") == ["REPLIED 1.1 Yes"]
  expect office.notices("cora") == ["GONE 1.1", "GONE 1.2"]
}

test "a conversation is between a job's holder and its clerk" {
  var office = with_question()
  expect office.notices("carl") == []
  expect office.send("carl", "REPLY 1.1 Yes") == "ERR stale"
  expect office.send("ben", "ASK 1 Rubber?") == "ERR stale"
}

test "an open question ends with its job" {
  var office = with_question()
  (name, line) = each(
    ("cora", "AMEND A 7 6403 10 100 leather shoes"),
    ("ana", "ANSWER 1 fine"),
    ("ana", "RECODE 1 61"),
  )
  office.run(name, [line])
  expect office.notices("cora") == ["GONE 1.1"]
  expect office.send("cora", "REPLY 1.1 Yes") == "ERR stale"
}

test "a reply reaches whoever has the job by then" {
  var office = with_question()
  office.run("ana", ["RELEASE 64"])
  office.run("cora", ["REPLY 1.1 Yes"])
  expect office.notices("ben")[1..] == ["ASKED 1.1 ana Leather?", "REPLIED 1.1 Yes"]
}

test "replies go with a job that's passed on" {
  var office = with_question()
  office.run("cora", ["REPLY 1.1 Knitted"])
  office.run("ana", ["RECODE 1 6115"])
  expect office.notices("ben")[2..] == ["ASKED 2.1 ana Leather?", "REPLIED 2.1 Knitted"]
}

test "a job has room for 20 questions" {
  var office = with_question()
  for _ in 1..20 { office.run("ana", ["ASK 1 Why?"]) }

  expect office.send("ana", "ASK 1 Why?") == "ERR over_quota"
}

test "only the questions that had replies go on with a job, and count toward its 20" {
  var office = with_line("6403 10 100.00 shoes")
  office.run("ben", ["CLAIM 34"])
  for _ in 0..20 { office.run("ana", ["ASK 1 why"]) }
  for number in 2..=20 { office.run("cora", ["REPLY 1.{number} so"]) }
  office.run("ana", ["RECODE 1 3405"])

  var expected: List<Text> = ["JOB 2 cora A 1 v1 3405 10 100.00 shoes", "VIA 2 ana 6403"]
  for number in 1..=19 {
    expected.append(["ASKED 2.{number} ana why", "REPLIED 2.{number} so"])
  }

  expect office.notices("ben") == expected

  office.run("ben", ["ASK 2 wax"])
  expect office.notices("cora") == ["QUESTION 2.20 A 1 3405 ben wax"]
  expect office.send("ben", "ASK 2 wax") == "ERR over_quota"
}
