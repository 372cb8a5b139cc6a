fn refusal_of(role: Role, line: [u8]) -> Refusal? {
  _ = parse(role, line) catch reason { return reason }
  none
}

test "a description is the rest of the line" {
  goods = Goods { code: "0901", quantity: 2.5, value: 0, description: "café,  ground" }
  expect parse(:clerk, " ADD  A 7 0901 2.5 0 café,  ground ") == :command(:add("A", 7, goods))
}

test "a clerk is told what's wrong with a command" {
  for (line, reason) in [
    ("", "bad_arguments"),
    ("OPEN", "bad_arguments"),
    ("OPEN A B", "bad_arguments"),
    ("OPEN é", "bad_name"),
    ("REMOVE A 0", "bad_number"),
    ("REMOVE A 99999999999999999999", "bad_number"),
    ("ADD A 1 64.03 1 1 x", "bad_code"),
    ("ADD A 1 64 0 1 x", "bad_quantity"),
    ("ADD A 1 64 1.0005 1 x", "bad_quantity"),
    ("ADD A 1 64 1000000000000.001 1 x", "bad_quantity"),
    ("ADD A 1 64 1 -1 x", "bad_value"),
    ("ADD A 1 64 1 1.005 x", "bad_value"),
    ("ADD A 1 64 1 1,000 x", "bad_value"),
    ("ADD A 1 64 1 1", "bad_text"),
    ("ADD A 1 64 1 1 x\rOK", "bad_text"),
    ("ADD A 1 64 1 1 x\u{2028}OK", "bad_text"),
  ] {
    expect refusal_of(:clerk, line)?.name == reason
  }
}

test "no arguments make the parser panic" (role: Role, arguments: List<u8>) {
  for start in ["", "ADD A 1 64 ", "ADD A 1 64 1 1 ", "SPLIT 1 64 1 1 x |"] {
    _ = refusal_of(role, concat([start, arguments]))
  }
}

test "a split needs at least two whole parts" {
  line = each("SPLIT 1", "SPLIT 1 64 1 1 x", "SPLIT 1 64 1 1 x |", "SPLIT 1 64 1 1 x | 29 1")
  expect refusal_of(:specialist, line) == :bad_arguments
}
