fn refusal_of(role: Role, line: [u8]) -> Refusal? {
  _ = parse(role, line) catch reason { return reason }
  none
}

test "a description is the rest of the line" {
  goods = Goods { code: "0901", quantity: 2.5, value: 0, description: "café,  ground" }
  expect parse(:clerk, " ADD  A 7 0901 2.5 0 café,  ground ") == :command(:add("A", 7, goods))
}

test "each role can send its own commands, and no others" {
  clerks: List<Role> = [:clerk]
  specialists: List<Role> = [:specialist]
  holders: List<Role> = [:specialist, :supervisor]
  for (line, roles) in [
    ("LIST", clerks),
    ("STATUS A", clerks),
    ("SHOW A 1", clerks),
    ("OPEN A", clerks),
    ("ADD A 1 64 1 1 x", clerks),
    ("AMEND A 1 64 1 1 x", clerks),
    ("REMOVE A 1", clerks),
    ("DISPUTE A 1 64 x", clerks),
    ("REPLY 1.1 x", clerks),
    ("FINISH A", clerks),
    ("REOPEN A", clerks),
    ("DELETE A", clerks),
    ("CLAIM 64", specialists),
    ("RELEASE 64", specialists),
    ("ANSWER 1 x", holders),
    ("ASK 1 x", holders),
    ("RECODE 1 64", holders),
    ("SPLIT 1 64 1 1 x | 29 1 1 y", holders),
  ] {
    for role in Role.all {
      expect refusal_of(role, line)
        == if roles.has(role) { none } else { some(Refusal.unknown_command) }
    }
  }
}

test "a clerk is told what's wrong with a command" {
  for (line, reason) in [
    ("", "bad_arguments"),
    ("OPEN", "bad_arguments"),
    ("OPEN A B", "bad_arguments"),
    ("OPEN é", "bad_name"),
    ("SHOW A", "bad_arguments"),
    ("SHOW A 0", "bad_number"),
    ("REMOVE A 0", "bad_number"),
    ("REMOVE A 99999999999999999999", "bad_number"),
    ("DISPUTE A 1 64", "bad_text"),
    ("DISPUTE A 1 Why?", "bad_code"),
    ("REPLY 1 Yes", "bad_number"),
    ("ADD A 1 64.03 1 1 x", "bad_code"),
    ("ADD A 1 64 0 1 x", "bad_quantity"),
    ("ADD A 1 64 1.0005 1 x", "bad_quantity"),
    ("ADD A 1 64 1000000000000.001 1 x", "bad_quantity"),
    ("ADD A 1 64 1 -1 x", "bad_value"),
    ("ADD A 1 64 1 1.005 x", "bad_value"),
    ("ADD A 1 64 1 1,000 x", "bad_value"),
    ("ADD A 1 64 1 1", "bad_text"),
    ("ADD A 1 64 1 1 x\rOK", "bad_text"),
    ("ADD A 1 64 1 1 x\u{2028}OK", "bad_text"),
  ] {
    expect refusal_of(:clerk, line)?.name == reason
  }
}

test "a value with a point between its thousands is refused" {
  expect refusal_of(:clerk, "ADD A 1 6403 120 25.000 shoes") == :bad_value
}

// Returns the number of hundredths or thousandths in digits that have at most one point among them.
fn plain_units(word: Str, places: Int) -> Int? {
  var units: Int? = none, decimals: Int? = none
  for byte in word.bytes {
    if byte == '.' and decimals is none {
      decimals = 0
    } else {
      units = (units else 0) * 10 + Int(try byte.to_digit(10))
      decimals = decimals.map(count => count + 1)
    }
  }

  missing = try Size.of(places - (decimals else 0))
  (try units) * 10.pow(missing)
}

fn parse_goods(quantity: Str, value: Str) -> Goods? {
  request = parse(:clerk, "ADD A 1 64 {quantity} {value} x") catch _ { return none }
  :command(:add(_, _, goods)) = request else panic("it's an ADD")
  goods
}

fn is_read_rightly(word: Str) -> Bool {
  thousandths = plain_units(word, 3)
  quantity = if thousandths == 0 { none } else { thousandths }
  parse_goods(word, "1")?.quantity.units == quantity
    and parse_goods("1", word)?.value.units == plain_units(word, 2)
}

test "every short amount is read as plain digits with no extra decimals, or else refused" {
  var words: List<Text> = [""]
  for _ in 0..5 {
    words = words.flat_map(word => "07.,eE+-".char_list().map(char => "{word}{char}"))
    expect words.filter(word => not is_read_rightly(word)) == []
  }
}

test "a name, a code and a text can be as long as README.md says, and no longer" {
  (start, end, limit, reason) = each(
    ("OPEN ", "", 64, "bad_name"),
    ("ADD A 1 ", " 1 1 x", 16, "bad_code"),
    ("DISPUTE A 1 64 ", "", 500, "bad_text"),
    ("REPLY 1.1 ", "", 500, "bad_text"),
  )
  expect refusal_of(:clerk, "{start}{"7".repeat(limit)}{end}") is none
  expect refusal_of(:clerk, "{start}{"7".repeat(limit + 1)}{end}")?.name == reason
}

test "no arguments make the parser panic" (role: Role, arguments: List<u8>) {
  for start in ["", "ADD A 1 64 ", "ADD A 1 64 1 1 ", "SPLIT 1 64 1 1 x |"] {
    _ = refusal_of(role, concat([start, arguments]))
  }
}

test "a split needs at least two whole parts" {
  line = each("SPLIT 1", "SPLIT 1 64 1 1 x", "SPLIT 1 64 1 1 x |", "SPLIT 1 64 1 1 x | 29 1")
  expect refusal_of(:specialist, line) == :bad_arguments
}
