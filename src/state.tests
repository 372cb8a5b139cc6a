// These tests break each rule in `State.rules` on purpose, which the commands never do.
import ./office { Office }

// Returns whether the rules allow this edit. Invoice A is reviewed, and B has an unanswered line.
fn is_allowed(make_edit: fn(edit State)) -> Bool {
  var office = Office()
  office.run("cora", ["OPEN A", "ADD A 1 64 1 1 x", "FINISH A", "OPEN B", "ADD B 1 64 1 1 x"])
  office.run("ana", ["CLAIM 64", "ANSWER 1 fine"])

  var after = copy office.state, tx = saved_state.fake_tx("", Moment.epoch())
  make_edit(edit after)
  saved_state.run_rules(office.state, after, edit tx)
  tx.broken_rule is none
}

test "an invoice with an unanswered line can't be reviewed" {
  expect is_allowed(state => state.invoices.put(("cora", "B"), :finished))
  expect not is_allowed(state => state.invoices.put(("cora", "B"), :reviewed))
}

test "a review can't be changed or taken back" {
  expect is_allowed(state => state.lines.remove(("cora", "B", 1)))
  expect not is_allowed(state => state.lines.remove(("cora", "A", 1)))
  expect not is_allowed(state => state.invoices.put(("cora", "A"), :open))
}

// The same, in a change that first reopens invoice A.
fn is_allowed_once_reopened(make_edit: fn(edit State)) -> Bool {
  is_allowed(state => {
    state.archive.reopen(("cora", "A"))
    state.invoices.put(("cora", "A"), :open)
    make_edit(edit state)
  })
}

test "a reopened invoice's line can only change if its review keeps the old one" {
  expect is_allowed_once_reopened(state => state.set_line(("cora", "A", 1), none))
  expect not is_allowed_once_reopened(state => state.lines.remove(("cora", "A", 1)))
  expect not is_allowed_once_reopened(state => state.archive.forget_reopenings(("cora", "A")))
}
