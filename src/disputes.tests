import ./office { with_line }

test "a disputed part goes out again with its history, and the line keeps its other answers" {
  var office = with_line("6403 120 2500.00 shoes and polish")
  office.run("ben", ["CLAIM 34"])
  office.run("cora", ["FINISH A"])
  office.run("ana", ["ASK 1 How much is polish?"])
  office.run("cora", ["REPLY 1.1 20 tins"])
  office.run("ana", ["SPLIT 1 640399 100 2440 shoes | 340510 20 60 polish", "ANSWER 2 8.5%"])
  office.run("ben", ["ANSWER 3 Free"])
  expect office.notices("cora")[0] == "REVIEW A"
  expect office.notices("ana") == ["GONE 1"]

  command = "DISPUTE A 1 640399 The uppers are canvas"
  expect office.send("cora", command) == "ERR reviewed"
  office.run("cora", ["REOPEN A", command, "FINISH A"])
  expect office.notices("ana") == [] and office.notices("ben") == []
  expect office.notices("sue") == [
    "JOB 4 cora A 1 v1 640399 100 2440.00 shoes",
    "VIA 4 ana 6403",
    "VIA 4 ana 640399",
    "DISPUTED 4 ana 8.5%",
    "REASON 4 The uppers are canvas",
    "ASKED 4.1 ana How much is polish?",
    "REPLIED 4.1 20 tins",
  ]

  office.run("sue", ["RECODE 4 640419"])
  expect office.notices("ana") == [
    "JOB 5 cora A 1 v1 640419 100 2440.00 shoes",
    "VIA 5 ana 6403",
    "VIA 5 ana 640399",
    "VIA 5 sue 640399",
    "DISPUTED 5 ana 8.5%",
    "REASON 5 The uppers are canvas",
    "ASKED 5.1 ana How much is polish?",
    "REPLIED 5.1 20 tins",
  ]

  office.run("ana", ["ANSWER 5 37.5%"])
  expect office.notices("cora") == [
    "REVIEW A 2",
    "LINE 1 v1 6403 120 2500.00 shoes and polish",
    "PART 640419 100 2440.00 shoes",
    "ANSWER ana 37.5%",
    "PART 340510 20 60.00 polish",
    "ANSWER ben Free",
    "CHANGED 1",
    "END A",
  ]
}

test "a dispute withdraws each answer under exactly its code, and the parts keep their places" {
  var office = with_line("64 10 100.00 mixed")
  parts = "640399 1 10 red | 640419 2 20 blue | 640399 3 30 green | 640399 4 40 black"
  office.run("ana", ["SPLIT 1 {parts}", "ANSWER 2 a", "ANSWER 3 b", "ANSWER 4 c"])
  office.run("cora", ["FINISH A"])
  expect office.send("cora", "DISPUTE A 1 64 Why?") == "ERR missing"
  expect office.send("cora", "DISPUTE A 2 640399 Why?") == "ERR missing"

  office.run("cora", ["DISPUTE A 1 640399 Why?"])
  expect office.notices("sue").filter(line => line.cut(' ').0 is "JOB" | "DISPUTED") == [
    "JOB 6 cora A 1 v1 640399 1 10.00 red",
    "DISPUTED 6 ana a",
    "JOB 7 cora A 1 v1 640399 3 30.00 green",
    "DISPUTED 7 ana c",
  ]
  expect office.send("cora", "DISPUTE A 1 640399 Why?") == "ERR missing"

  for (name, line) in [("ana", "ANSWER 5 d"), ("sue", "ANSWER 6 e"), ("sue", "ANSWER 7 f")] {
    expect office.notices("cora") == []
    office.run(name, [line])
  }

  expect office.notices("cora").filter(line => not line.starts_with("PART ")) == [
    "REVIEW A",
    "LINE 1 v1 64 10 100.00 mixed",
    "ANSWER sue e",
    "ANSWER ana b",
    "ANSWER sue f",
    "ANSWER ana d",
    "END A",
  ]
}

test "a dispute is refused whole if one of its parts has been passed on 50 times" {
  var office = with_line("6 2 2.00 mixed", prefix: "6")
  passes = each(49, 50)
  office.run("ana", ["CLAIM 64", "SPLIT 1 64{passes + 1} 1 1 red | 64 1 1 blue", "ANSWER 2 fine"])
  for job in 3..passes + 2 { office.run("ana", ["RECODE {job} 64{job}"]) }
  office.run("ana", ["ANSWER {passes + 2} fine"])

  reply = office.send("cora", "DISPUTE A 1 64{passes + 1} Why?")
  if passes == 50 {
    expect reply == "ERR over_quota" and office.pending() == []
  } else {
    expect reply == "OK" and office.pending() == ["52 supervisor", "53 supervisor"]
  }
}
