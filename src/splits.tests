import ./model
import ./office { Office, with_line }

fn Office.new_jobs(edit self, name: Str) -> List<Text> {
  @notices(name).filter(notice => notice.starts_with("JOB "))
}

// Returns the values that Ana is sent when she splits a line into these parts.
fn values_after(goods: Str, parts: Str) -> List<Text> {
  var office = with_line(goods)
  office.run("ana", ["SPLIT 1 {parts}"])
  office.new_jobs("ana").map(job => copy job.words().list()[8])
}

test "a value that was worked out is shown as a number, in its job and in the review" {
  var office = with_line("6403 120 2400.00 footwear")
  office.run("cora", ["FINISH A"])
  office.run("ana", ["SPLIT 1 640391 80 * boots | 640399 40 * shoes"])
  expect office.notices("ana") == [
    "GONE 1",
    "JOB 2 cora A 1 v1 640391 80 1600.00 boots",
    "VIA 2 ana 6403",
    "JOB 3 cora A 1 v1 640399 40 800.00 shoes",
    "VIA 3 ana 6403",
  ]
  office.run("ana", ["ANSWER 2 fine", "ANSWER 3 fine"])
  expect office.notices("cora") == [
    "REVIEW A",
    "LINE 1 v1 6403 120 2400.00 footwear",
    "PART 640391 80 1600.00 boots",
    "ANSWER ana fine",
    "PART 640399 40 800.00 shoes",
    "ANSWER ana fine",
    "END A",
  ]
}

test "the parts with a star share what the written values leave of their own job's value" {
  var office = with_line("6403 120 2500.00 shoes and polish")
  office.run("ben", ["CLAIM 34"])
  office.run("ana", ["SPLIT 1 640399 100 * shoes | 340510 20 60 polish"])
  expect office.new_jobs("ana") == ["JOB 2 cora A 1 v1 640399 100 2440.00 shoes"]
  expect office.new_jobs("ben") == ["JOB 3 cora A 1 v1 340510 20 60.00 polish"]

  office.run("ana", ["SPLIT 2 640391 25 * boots | 640399 75 * shoes"])
  expect office.new_jobs("ana") == ["JOB 4 cora A 1 v1 640391 25 610.00 boots"]
  expect office.new_jobs("sue") == ["JOB 5 cora A 1 v1 640399 75 1830.00 shoes"]
}

test "a share is rounded to the nearest cent, and half a cent goes up" {
  expect values_after("64 7.5 1000.00 mixed", "6401 0.5 * a | 6402 3 * b | 6403 4 * c")
    == ["66.67", "400.00", "533.33"]
  expect values_after("64 4 10.01 mixed", "6401 1 * a | 6402 2 * b | 6403 1 * c")
    == ["2.50", "5.01", "2.50"]
}

test "where the nearest cents wouldn't add up, the fewest parts are rounded the other way" {
  thirds = "6401 1 * a | 6402 1 * b | 6403 1 * c"
  expect values_after("64 3 100.00 mixed", thirds) == ["33.34", "33.33", "33.33"]
  expect values_after("64 3 200.00 mixed", thirds) == ["66.67", "66.67", "66.66"]
  expect values_after("64 2 0.01 mixed", "6401 1 * a | 6402 1 * b") == ["0.01", "0.00"]

  // The exact shares are 3.3, 3.3 and 3.4 cents.
  expect values_after("64 100 0.10 mixed", "6401 33 * a | 6402 33 * b | 6403 34 * c")
    == ["0.03", "0.03", "0.04"]
}

test "an odd cent never goes to a written value, or to a share that's exact" {
  parts = "6401 1 5 a | 6402 2 * b | 6403 1 * c | 6404 1 * d | 6405 1 0 e"
  expect values_after("64 6 5.02 mixed", parts) == ["5.00", "0.01", "0.01", "0.00", "0.00"]
}

test "the written values may leave nothing, but no less, and the quantities have to add up" {
  var office = with_line("64 10 50.00 shoes")
  expect office.send("ana", "SPLIT 1 6401 8 50.01 shoes | 6402 2 * samples") == "ERR unbalanced"
  expect office.send("ana", "SPLIT 1 6401 8 * shoes | 6402 1 * samples") == "ERR unbalanced"
  expect office.pending() == ["1 specialist ana"]

  office.run("ana", ["SPLIT 1 6401 8 50 shoes | 6402 2 * samples"])
  expect office.new_jobs("ana")
    == ["JOB 2 cora A 1 v1 6401 8 50.00 shoes", "JOB 3 cora A 1 v1 6402 2 0.00 samples"]
}

test "the largest value is shared exactly" {
  bulk = "64 1000000000000 1000000000000.00 bulk"
  expect values_after(bulk, "6401 999999999999.99 * a | 6402 0.01 * b")
    == ["999999999999.99", "0.01"]
}

test "only a lone star counts, and only as the value of a split's part" {
  var office = with_line("64 10 50.00 shoes")
  office.run("ben", ["CLAIM 34"])
  for (name, line, reply) in [
    ("cora", "ADD A 2 64 10 * shoes", "ERR bad_value"),
    ("cora", "AMEND A 1 64 10 * shoes", "ERR bad_value"),
    ("ana", "SPLIT 1 6401 8 *2 a | 6402 2 * b", "ERR bad_value"),
    ("ana", "SPLIT 1 6401 * 40 a | 6402 2 10 b", "ERR bad_quantity"),
    ("ana", "SPLIT 1 6401 10 * a", "ERR bad_arguments"),
    ("ben", "SPLIT 1 6401 8 * a | 6402 2 * b", "ERR stale"),
  ] {
    expect office.send(name, line) == reply
  }

  office.run("ana", ["SPLIT 1 6401 8 * * special | 6402 2 * 2 * 1 pair"])
  expect office.new_jobs("ana")
    == ["JOB 2 cora A 1 v1 6401 8 40.00 * special", "JOB 3 cora A 1 v1 6402 2 10.00 2 * 1 pair"]
}

test "a split that would make a 21st part is over the limit, even if it's unbalanced too" {
  var office = with_line("64 20 20.00 shoes")
  office.run("ana", ["SPLIT 1 {List.filled(20, "6401 1 * a").join("|")}"])
  values = each(("1", "0"), ("2", "0"), ("1", "*"), ("2", "*"))
  expect office.send("ana", "SPLIT 2 6402 0.5 {values.0} a | 6403 0.5 {values.1} b")
    == "ERR over_quota"
}

// ## Rounding, compared with the model

fn agrees_with_model(whole: Value, quantities: [Quantity]) -> Bool {
  portions =
    quantities.map(quantity => Portion { code: "64", quantity, value: none, description: "x" })
  fill_in_values(whole, portions).map(goods => goods.value.units)
    == model.share_out(whole.units, quantities.map(quantity => quantity.units))
}

test "every small split is rounded as the model says, ties and all" {
  var splits: List<List<Quantity>> = [[]]
  quantities: List<Quantity> = [1, 2, 3, 4, 5]
  for _ in 0..4 {
    splits = splits.flat_map(start => quantities.map(quantity => start + [quantity]))
    for cents in 0..=20 {
      expect splits.filter(split => not agrees_with_model(Value(Money.units(cents)), split)) == []
    }
  }
}

test "any amounts are rounded as the model says" (whole: Value, quantities: List<Quantity>) {
  expect agrees_with_model(whole, quantities)
}
