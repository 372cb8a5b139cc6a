import ./office { Office, person }

fn is_admitted(at: Level, office: Office, name: Str, line: Str) -> Bool {
  sender = person(name)
  :command(command) = protocol.parse(sender.role, line) else panic("it's a command")
  at.admits(office.state, sender, command)
}

test "while memory is short, each specialist can have 50 claims, whatever the others have" {
  short = each(Level.full, :spent)
  var office = Office()
  for number in 0..60 { office.run("cy", ["CLAIM 3{number}"]) }

  for number in 0..50 {
    expect is_admitted(short, office, "ana", "CLAIM 1{number}")
    office.run("ana", ["CLAIM 1{number}"])
  }

  expect not is_admitted(short, office, "ana", "CLAIM 2")
  expect is_admitted(:spare, office, "ana", "CLAIM 2")
  for line in ["CLAIM 10", "RELEASE 10", "CLAIM 2"] {
    expect is_admitted(short, office, "ana", line)
    office.run("ana", [line])
  }
}

test "with memory spent, a clerk can still finish, clear up and repeat an amendment" {
  var office = Office()
  office.run("cora", ["OPEN A", "ADD A 1 64 1 1 x"])
  for line in ["FINISH A", "REMOVE A 1", "DELETE A", "AMEND A 1 64 1 1 x"] {
    expect is_admitted(:spent, office, "cora", line)
  }

  expect not is_admitted(:spent, office, "cora", "AMEND A 1 64 1 1 longer")
}
