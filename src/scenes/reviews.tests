// What reaches a first review when people act at once, and how a long one is sent.
import tasks
import server/scenarios
import ../main {
  hello, receive, review, run, run_at_once, send, sign_in, with_one_job, with_server,
}

with scenarios

// Cora has finished invoice A, whose review takes several batches, and hasn't read any of it.
// Returns that review.
fn start_long_review() -> List<Text> {
  goods = "64 1 1.00 {"x".repeat(500)}"
  var adds: List<Text> = ["OPEN A"], answers: List<Text> = ["CLAIM 64"]
  var lines: List<Text> = ["REVIEW A"]
  for number in 1..=300 {
    adds.push("ADD A {number} {goods}")
    answers.push("ANSWER {number} fine")
    lines.append(["LINE {number} v1 {goods}", "PART {goods}", "ANSWER ana fine"])
  }

  sign_in(["cora", "ana"])
  run_at_once("cora", adds + ["FINISH A"])
  run_at_once("ana", answers)
  lines + ["END A"]
}

test "when an amendment races the last answer, exactly one of them counts" {
  with_one_job(() => {
    (amended, answered) = simulate(
      only: [],
      () => tasks.all(
        () => send("cora", "AMEND A 1 6403 12 120 shoes"),
        () => send("ana", "ANSWER 1 fine"),
      ),
    )
    if answered.has("OK") {
      expect amended.sorted() == (review + ["ERR reviewed"]).sorted()
    } else {
      expect amended == ["OK"]
      expect answered.sorted() == ["ERR stale", "GONE 1", "JOB 2 cora A 1 v2 6403 12 120.00 shoes"]
    }
  })
}

test "when an amendment races a split, only the new version is left to answer" {
  with_one_job(() => {
    (amended, split) = simulate(
      only: [],
      () => tasks.all(
        () => send("cora", "AMEND A 1 6403 12 120 shoes"),
        () => send("ana", "SPLIT 1 6402 8 90 sandals | 6406 2 10 laces"),
      ),
    )
    expect amended == ["OK"]
    expect split.has("OK") != split.has("ERR stale")
    job = if split.has("OK") { 4 } else { 2 }
    expect send("cora", "STATUS A")[2..]
      == ["PART 6403 12 120.00 shoes", "PENDING {job} specialist ana", "OK"]
    for earlier in 1..job { expect send("ana", "ANSWER {earlier} fine") == ["ERR stale"] }
  })
}

test "of two supervisors who answer at once, one is in the review" {
  with_one_job(() => {
    run("ana", ["RECODE 1 6403"])
    names = ["sue", "sam"]
    sign_in(names)
    replies = simulate(only: [], () => tasks.map(names, name => send(name, "ANSWER 2 fine")))
    winner = replies.find_where(reply => reply.has("OK")) else panic("neither was accepted")
    expect replies[1 - winner].has("ERR stale")
    expect receive("cora")[3] == "ANSWER {names[winner]} fine"
  })
}

test "nothing else is sent in the middle of a long review" {
  with_server(() => {
    whole = start_long_review()
    expect send("cora", "DELETE A") == whole + ["OK"]
  })
}

test "a review that's deleted from another connection as it's sent doesn't get its END" {
  with_server(() => {
    whole = start_long_review()
    expect hello("laptop", "cora")[1..] == whole
    run("laptop", ["DELETE A"])
    lines = receive("cora")
    expect not lines.has("END A")
    expect lines == whole[..lines.size - 1] + ["BYE replaced"]
  })
}
