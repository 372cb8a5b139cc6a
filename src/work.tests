import ./office { Office }

// Ana has job 1, and Ben has job 2.
fn shoes_and_glycol() -> Office {
  var office = Office()
  office.run("ana", ["CLAIM 64"])
  office.run("ben", ["CLAIM 29", "CLAIM 34"])
  office.run("cora", ["OPEN A", "ADD A 1 6403 10 100 shoes", "ADD A 2 2905 2.5 30 glycol"])
  office
}

test "the review comes once, when the clerk has finished and the last answer is in" {
  var office = shoes_and_glycol()
  var steps = [("cora", "FINISH A"), ("ben", "ANSWER 2 needs a permit"), ("ana", "ANSWER 1 fine")]
  steps.swap(each(0..3), 2)
  for (name, line) in steps {
    expect office.notices("cora") == []
    office.run(name, [line])
  }

  expect office.notices("cora") == [
    "REVIEW A",
    "LINE 1 v1 6403 10 100.00 shoes",
    "PART 6403 10 100.00 shoes",
    "ANSWER ana fine",
    "LINE 2 v1 2905 2.5 30.00 glycol",
    "PART 2905 2.5 30.00 glycol",
    "ANSWER ben needs a permit",
    "END A",
  ]
  office.run("cora", ["FINISH A"])
  expect office.notices("cora") == []
  expect office.notices("carl") == []
}

test "only the holder of a job can answer it, and only once" {
  var office = shoes_and_glycol()
  expect office.send(each("ben", "sue"), "ANSWER 1 fine") == "ERR stale"
  expect office.send("cora", "ANSWER 1 fine") == "ERR unknown_command"
  office.run("ana", ["ANSWER 1 fine"])
  expect office.send("ana", "ANSWER 1 not fine") == "ERR stale"
}

test "a late answer is refused, even if the line has come to look the same again" {
  var office = shoes_and_glycol()
  steps = each(
    "AMEND A 1 6403 11 100 shoes;AMEND A 1 6403 10 100 shoes",
    "REMOVE A 1;ADD A 1 6403 10 100 shoes",
    "DELETE A;OPEN A;ADD A 1 6403 10 100 shoes",
  )
  office.run("cora", steps.split(';').list())
  expect office.send("ana", "ANSWER 1 fine") == "ERR stale"
}

test "an amendment drops its line's answer, and the other lines keep theirs" {
  var office = shoes_and_glycol()
  office.run("ana", ["ANSWER 1 fine"])
  office.run("ben", ["ANSWER 2 fine"])
  office.run("cora", ["AMEND A 1 6403 10 100 boots", "FINISH A"])
  status = office.send("cora", "STATUS A")
  expect status.lines().filter(line => line.starts_with("ANSWER")) == ["ANSWER ben fine"]
  expect office.pending() == ["3 specialist ana"]
}

test "removing the last unanswered line brings the review, which is final" {
  var office = shoes_and_glycol()
  office.run("ana", ["ANSWER 1 fine"])
  office.run("cora", ["FINISH A", "REMOVE A 2"])
  expect office.send("cora", "LIST") == "INVOICE A reviewed\nOK"
  line = each("ADD A 3 64 1 1 x", "AMEND A 1 64 1 1 x", "REMOVE A 1")
  expect office.send("cora", line) == "ERR reviewed"
}

test "a deleted invoice's name can be used again, and gets a review of its own" {
  var office = Office()
  for _ in 0..2 {
    office.run("cora", ["OPEN A", "FINISH A"])
    expect office.notices("cora") == ["REVIEW A", "END A"]
    office.run("cora", ["DELETE A"])
    expect office.notices("cora") == []
  }
}

// ## Recoding and splitting

test "the parts of a split go their own ways, and meet in the review" {
  var office = shoes_and_glycol()
  office.run("cora", ["REMOVE A 2", "FINISH A"])
  office.run("ana", ["SPLIT 1 6402 8 90.01 sandals | 3405 2 9.99 polish"])
  office.run("ben", ["ANSWER 4 flammable"])
  expect office.notices("cora") == []
  office.run("ana", ["ANSWER 3 fine"])
  expect office.notices("cora") == [
    "REVIEW A",
    "LINE 1 v1 6403 10 100.00 shoes",
    "PART 6402 8 90.01 sandals",
    "ANSWER ana fine",
    "PART 3405 2 9.99 polish",
    "ANSWER ben flammable",
    "END A",
  ]
}

test "a split that doesn't add up is refused" {
  var office = shoes_and_glycol()
  expect office.send("ana", "SPLIT 1 6402 8 90 sandals | 3405 2 9.99 polish") == "ERR unbalanced"
}

test "a line that comes back under the same code goes to the supervisors, with its history" {
  var office = shoes_and_glycol()
  office.run("ana", ["RECODE 1 3405"])
  office.run("ben", ["RECODE 3 6403"])
  expect office.notices("ana") == []
  expect office.send("ana", "ANSWER 4 fine") == "ERR stale"
  for name in ["sue", "sam"] {
    expect office.notices(name)
      == ["JOB 4 cora A 1 v1 6403 10 100.00 shoes", "VIA 4 ana 6403", "VIA 4 ben 3405"]
  }

  office.run("sue", ["ANSWER 4 they're shoes"])
  expect office.notices("sam") == ["GONE 4"]
}

test "a line may come back under another code" {
  var office = shoes_and_glycol()
  office.run("ana", ["RECODE 1 3405"])
  office.run("ben", ["RECODE 3 6402"])
  expect office.pending()[0] == "4 specialist ana"
}

test "one part of a split doesn't return to someone who passed on another" {
  var office = shoes_and_glycol()
  office.run("ana", ["SPLIT 1 3405 2 10 polish | 6402 8 90 wax"])
  office.run("ben", ["RECODE 3 2905"])
  office.run("ana", ["RECODE 4 3405"])
  expect office.pending()[1] == "6 specialist ben"
}

test "a part that would return to its splitter goes to a supervisor, who can pass it on" {
  var office = shoes_and_glycol()
  office.run("ana", ["SPLIT 1 6403 8 90 shoes | 3405 2 10 polish"])
  expect office.pending()[..2] == ["3 supervisor", "4 specialist ben"]
  office.run("sue", ["RECODE 3 6403"])
  expect office.pending()[0] == "5 supervisor"
  office.run("sue", ["RECODE 5 6402"])
  expect office.pending()[0] == "6 specialist ana"
}

test "a return is noticed even if the specialist was away when it came" {
  var office = shoes_and_glycol()
  office.run("ana", ["RECODE 1 3405", "RELEASE 64"])
  office.run("ben", ["RECODE 3 6403"])
  expect office.pending()[0] == "4 unclaimed"
  office.run("ana", ["CLAIM 64"])
  office.run("cy", ["CLAIM 6403"])
  expect office.pending()[0] == "4 supervisor"
}

test "recoding to the same code hands a job to a more specific newcomer" {
  var office = shoes_and_glycol()
  office.run("ana", ["ASK 1 Leather?"])
  office.run("cy", ["CLAIM 6403"])
  office.run("ana", ["RECODE 1 6403"])
  expect office.pending()[0] == "3 specialist cy"
}

test "an amended line starts afresh, even from a supervisor's desk" {
  var office = shoes_and_glycol()
  office.run("ana", ["RECODE 1 6403"])
  office.run("cora", ["AMEND A 1 6403 10 100 leather shoes"])
  expect office.send("sue", "ANSWER 3 fine") == "ERR stale"
  expect office.pending()[0] == "4 specialist ana"
}

test "a job that's been passed on 50 times has to be answered" {
  var office = shoes_and_glycol()
  for job in 2..52 { office.run("ben", ["RECODE {job} 34{job}"]) }

  expect office.send("ben", "RECODE 52 64") == "ERR over_quota"
  office.run("ben", ["ANSWER 52 fine"])
}
