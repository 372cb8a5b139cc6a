test "an answered job's history is kept only as long as its answer" {
  var office = mixed_invoice()
  office.run("ben", ["ANSWER 1 fine"])
  office.run("ana", ["RECODE 2 6401", "ASK 4 Rubber?", "ANSWER 4 fine"])
  expect office.state.dispatch.trails.all().keys() == [4]
  line = each("AMEND A 2 64 1 1 x", "REMOVE A 2", "DISPUTE A 2 6401 Why?", "DELETE A")
  office.run("cora", [line])
  expect office.state.dispatch.trails.size() == 0 and office.state.dispatch.conversation(4) is none
}

test "the histories that an earlier release discarded are forgotten" {
  var office = mixed_invoice()
  office.run("ana", ["RECODE 2 6401", "ASK 4 Rubber?", "ANSWER 4 fine"])
  office.state.dispatch.legacy_erasures.put(4, [4])
  office.state.dispatch.finish_legacy_erasures(1)
  expect not office.state.dispatch.has_legacy_erasures()
  expect office.state.dispatch.trails.size() == 0 and office.state.dispatch.conversation(4) is none
}
