import ./office { Office }

test "SHOW gives a review as it was sent, from when it's issued until it's deleted" {
  var office = Office()
  office.run("cora", ["OPEN A", "ADD A 1 640399 10 100 shoes", "FINISH A"])
  expect office.send("cora", "SHOW A 1") == "ERR missing"

  office.run("ana", ["CLAIM 64", "ANSWER 1 fine"])
  shown = office.send("cora", "SHOW A 1")
  expect shown == (office.notices("cora") + ["OK"]).join("\n")
  expect office.send("cora", "SHOW A 2") == "ERR missing"
  expect office.send("carl", "SHOW A 1") == "ERR missing"

  office.run("cora", ["DELETE A"])
  expect office.send("cora", "SHOW A 1") == "ERR missing"
}
