// What the tests in dispatch/ share.
import ./office { Office }

// Ben has job 1 and Ana job 2, and job 3 is waiting for a claim.
fn mixed_invoice() -> Office {
  var office = Office()
  office.run("ana", ["CLAIM 64"])
  office.run("ben", ["CLAIM 6403"])
  office.run("cora", ["OPEN A", "ADD A 1 640399 1 1 boots", "ADD A 2 6402 1 1 sandals"])
  office.run("cora", ["ADD A 3 2905 1 1 glycol"])
  office
}
