import ./office { Office }

test "SHOW gives a review as it was sent, from when it's issued until it's deleted" {
  var office = Office()
  office.run("cora", ["OPEN A", "ADD A 1 640399 10 100 shoes", "FINISH A"])
  expect office.send("cora", "SHOW A 1") == "ERR missing"

  office.run("ana", ["CLAIM 64", "ANSWER 1 fine"])
  shown = office.send("cora", "SHOW A 1")
  expect shown == (office.notices("cora") + ["OK"]).join("\n")
  expect office.send("cora", "SHOW A 2") == "ERR missing"
  expect office.send("carl", "SHOW A 1") == "ERR missing"

  office.run("cora", ["DELETE A"])
  expect office.send("cora", "SHOW A 1") == "ERR missing"
}

test "a review of several batches lists all its differences at its end, by line number" {
  var office = Office(), differences = List<Text>()
  office.run("ana", ["CLAIM 64"])
  office.run("cora", ["OPEN A"])
  for line in 1..=300 {
    if line == 101 { office.run("cora", ["FINISH A", "REOPEN A"]) }
    office.run("cora", ["ADD A {line} 64 1 1 {"x".repeat(500)}"])
    office.run("ana", ["ANSWER {line} fine"])
  }

  for line in 1..100 by 2 {
    office.run("cora", ["REMOVE A {line}"])
    differences.push("REMOVED {line}")
  }

  for line in 101..=300 { differences.push("ADDED {line}") }
  office.run("cora", ["FINISH A"])
  shown = office.send("cora", "SHOW A 2")
  expect shown.lines()[1 + 3 * 250..].join("\n") == (differences + ["END A", "OK"]).join("\n")
}
