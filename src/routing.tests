const claims: List<Claim> = [
  Claim { specialist: "ana", prefix: "64" },
  Claim { specialist: "ben", prefix: "6403" },
  Claim { specialist: "cy", prefix: "6" },
]

test "the longest matching prefix wins" {
  expect route(claims, "640399", []) == :specialist("ben")
  expect route(claims, "6403", []) == :specialist("ben")
  expect route(claims, "640", []) == :specialist("ana")
  expect route(claims, "61", []) == :specialist("cy")
  expect route(claims, "064", []) is none
  expect route([], "64", []) is none
}

test "only the same specialist with the same code makes a return" {
  expect route(claims, "6403", [Visit { name: "ben", code: "6403" }]) == :supervisor
  expect route(claims, "640399", [Visit { name: "ben", code: "6403" }]) == :specialist("ben")
  expect route(claims, "6403", [Visit { name: "ana", code: "6403" }]) == :specialist("ben")
}
