import ./office { Office }

// Invoice A has had one review, of lines 1 and 2.
fn reviewed() -> Office {
  var office = Office()
  office.run("cora", ["OPEN A", "ADD A 1 64 1 1 shoes", "ADD A 2 64 1 1 boots", "FINISH A"])
  office.run("ana", ["CLAIM 64", "ANSWER 1 fine", "ANSWER 2 fine"])
  office
}

test "reopening an invoice changes nothing but its stage" {
  var office = reviewed()
  status = office.send("cora", "STATUS A")
  office.run("cora", ["REOPEN A"])
  expect office.send("cora", "STATUS A") == status.replace("A reviewed", "A open")
  expect office.send("cora", "REOPEN A") == "ERR not_reviewed"
  expect office.notices("ana") == []
}

test "a review reads the same after any four corrections" {
  var office = reviewed()
  first = office.send("cora", "SHOW A 1")
  office.run("cora", ["REOPEN A"])
  for _ in 0..4 {
    steps = each(
      "AMEND A 1 64 2 2 clogs",
      "REMOVE A 1",
      "ADD A 1 64 3 3 skates;ADD A 3 64 3 3 skates",
      "REMOVE A 3",
      "FINISH A;REOPEN A",
    )
    for step in steps.split(';') {
      _ = office.send("cora", step)
      expect office.send("cora", "SHOW A 1") == first
    }
  }
}

test "only the lines that were reviewed and then changed are kept, until their invoice is deleted" {
  var office = reviewed()
  office.run("cora", ["REOPEN A", "REMOVE A 2", "ADD A 3 64 1 1 clogs", "REMOVE A 3", "FINISH A"])
  expect office.state.archive.editions.all().keys() == [("cora", "A", 2)]
  office.run("cora", ["DELETE A"])
  expect office.state.archive.editions.size() == 0 and office.state.archive.reopenings.size() == 0
}
