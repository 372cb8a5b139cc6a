// Reopening an invoice, and disputing its answers.
import tasks
import server/scenarios { wait }
import ../main {
  exchange, hello, Outage, receive, restart, review, run, send, sign_in, with_one_job, with_server,
}

with scenarios

fn shoe_line(number: Int) -> Text { "ADD A {number} 640399 10 100 shoes" }

// A line of a review, which Ana has answered whole.
fn answered(line: Str, answer: Str, goods: Str = "640399 10 100.00 shoes") -> List<Text> {
  ["LINE {line} {goods}", "PART {goods}", "ANSWER ana {answer}"]
}

fn review_of(heading: Str, lines: [List<Text>], differences: [Text]) -> List<Text> {
  opening: List<Text> = [heading]
  opening + lines.flat_map(line => copy line) + differences + ["END A"]
}

test "a corrected invoice gets a second review, and both are kept until it's deleted" {
  outage = each(Outage.all)
  first = review_of("REVIEW A", ["1 v1", "2 v1", "3 v1"].map(line => answered(line, "fine")), [])
  second = review_of(
    "REVIEW A 2",
    [
      answered("1 v2", "good", "640399 12 120.00 shoes"),
      answered("3 v1", "fine"),
      answered("4 v1", "good"),
    ],
    ["CHANGED 1", "REMOVED 2", "ADDED 4"],
  )
  with_server(() => {
    sign_in(["cora", "ana"])
    run("ana", ["CLAIM 64"])
    run("cora", ["OPEN A", shoe_line(1), shoe_line(2), shoe_line(3), "FINISH A"])
    expect send("cora", "REOPEN A") == ["ERR not_reviewed"]
    _ = receive("ana")
    run("ana", ["ANSWER 1 fine", "ANSWER 2 fine", "ANSWER 3 fine"])
    expect receive("cora") == first
    expect send("cora", "AMEND A 1 640399 12 120 shoes") == ["ERR reviewed"]
    run("cora", ["REOPEN A"])
    expect send("cora", "LIST") == ["INVOICE A open", "OK"]
    run("cora", ["AMEND A 1 640399 12 120 shoes", "REMOVE A 2", shoe_line(4), "FINISH A"])
    expect receive("ana")
      == ["JOB 4 cora A 1 v2 640399 12 120.00 shoes", "JOB 5 cora A 4 v1 640399 10 100.00 shoes"]
    expect send("ana", "ANSWER 1 late") == ["ERR stale"]
    run("ana", ["ANSWER 4 good", "ANSWER 5 good"])
    expect receive("cora") == second

    restart(outage, ["cora", "ana"])
    expect hello("cora", "cora")[1..] == second
    expect send("cora", "SHOW A 1") == first + ["OK"]
    expect send("cora", "SHOW A 3") == ["ERR missing"]
    expect send("cora", "SHOW A 0") == ["ERR bad_number"]
    sign_in(["carl"])
    for line in ["SHOW A 1", "REOPEN A", "DISPUTE A 1 640399 Why?"] {
      expect send("carl", line) == ["ERR missing"]
    }

    run("cora", ["REOPEN A", "REMOVE A 3"])
    expect hello("laptop", "cora") == ["OK cora clerk"]
    expect send("laptop", "SHOW A 2") == second + ["OK"]
    run("laptop", ["DELETE A", "OPEN A"])
    expect send("laptop", "FINISH A") == ["OK", "REVIEW A", "END A"]
    expect send("laptop", "SHOW A 2") == ["ERR missing"]
  })
}

test "an invoice can have 10 reviews, which list only the lines that read differently" {
  lines = [answered("1 v1", "fine"), answered("2 v1", "fine", "640399 10 100.00 boots")]
  second = review_of("REVIEW A 2", lines, ["CHANGED 2"])
  with_server(() => {
    sign_in(["cora", "ana"])
    run("ana", ["CLAIM 64"])
    run("cora", ["OPEN A", shoe_line(1), shoe_line(2)])
    _ = receive("ana")
    run("ana", ["ANSWER 1 fine", "ANSWER 2 fine"])
    run("cora", ["FINISH A", "REOPEN A", "REMOVE A 1", "REMOVE A 2", shoe_line(1)])
    run("cora", ["ADD A 2 640399 10 100 boots", shoe_line(3), "REMOVE A 3", "FINISH A"])
    _ = receive("ana")
    run("ana", ["ANSWER 3 fine", "ANSWER 4 fine"])
    expect receive("cora") == second

    var expected = List<Text>()
    for number in 3..=10 {
      expected.append(["OK", "OK"])
      expected.append(review_of("REVIEW A {number}", lines, []))
    }

    expect exchange("cora", "REOPEN A\nFINISH A\n".repeat(8)) == expected
    expect receive("ana") == []
    expect send("cora", "REOPEN A") == ["ERR over_quota"]
    expect send("cora", "SHOW A 2") == second + ["OK"]
  })
}

test "when a reopening races the last answer, the review is sent once" {
  with_one_job(() => {
    (lines, _) = simulate(
      only: [],
      () => tasks.all(() => send("cora", "REOPEN A"), () => send("ana", "ANSWER 1 fine")),
    )
    reply = if send("cora", "LIST")[0] == "INVOICE A open" { "OK" } else { "ERR not_reviewed" }
    expect lines.size == review.size + 1 and lines.filter(line => line != reply) == review
  })
}

test "a dispute finds an answer's history after a restart, and lasts until the next correction" {
  outage = each(Outage.all)
  with_server(() => {
    sign_in(["cora", "ana", "ben"])
    run("cora", ["OPEN A", shoe_line(1)])
    run("ana", ["CLAIM 6", "ASK 1 Leather?"])
    run("ben", ["CLAIM 64"])
    run("ana", ["RECODE 1 640399"])
    _ = receive("ben")
    run("ben", ["ANSWER 2 fine"])
    restart(outage, ["cora", "ana", "ben"])

    sign_in(["cora", "ana", "ben", "cy", "sue"])
    run("cora", ["DISPUTE A 1 640399 Which rate?"])
    expect send("cora", "STATUS A").has("PENDING 3 unclaimed")
    expect send("ana", "CLAIM 6") == ["OK"]
    expect receive("sue") == [
      "JOB 3 cora A 1 v1 640399 10 100.00 shoes",
      "VIA 3 ana 640399",
      "VIA 3 ben 640399",
      "DISPUTED 3 ben fine",
      "REASON 3 Which rate?",
    ]

    run("sue", ["ANSWER 3 10%"])
    run("cy", ["CLAIM 6403"])
    run("cora", ["DISPUTE A 1 640399 Too high"])
    expect receive("cy") == [
      "JOB 4 cora A 1 v1 640399 10 100.00 shoes",
      "VIA 4 ana 640399",
      "VIA 4 ben 640399",
      "VIA 4 sue 640399",
      "DISPUTED 4 sue 10%",
      "REASON 4 Too high",
    ]

    run("cora", ["AMEND A 1 640399 10 90 shoes"])
    expect receive("cy") == ["GONE 4", "JOB 5 cora A 1 v2 640399 10 90.00 shoes"]
  })
}

test "when a dispute races the last answer, the disputed answer is in no review that follows it" {
  with_one_job(() => {
    run("ana", ["SPLIT 1 6402 8 90 sandals | 6406 2 10 laces", "ANSWER 2 fine"])
    (lines, _) = simulate(
      only: [],
      () => tasks.all(
        () => send("cora", "DISPUTE A 1 6402 Why?"),
        () => send("ana", "ANSWER 3 cotton"),
      ),
    )
    if lines.has("OK") {
      expect lines == ["OK"] and send("cora", "SHOW A 1") == ["ERR missing"]
    } else {
      expect lines.has("ERR reviewed") and lines.has("ANSWER ana fine") and lines.has("END A")
    }
  })
}

test "whatever fails, a dispute is kept if confirmed, and the review before it reads the same" {
  with_one_job(() => {
    run("ana", ["ANSWER 1 fine"])
    expect send("cora", "REOPEN A") == review + ["OK"]
    reply = simulate(() => send("cora", "DISPUTE A 1 6403 Why?"))
    wait(1m)
    expect hello("cora-2", "cora") == ["OK cora clerk"]
    expect send("cora-2", "SHOW A 1") == review + ["OK"]
    outcome = send("cora-2", "STATUS A")[3]
    expect outcome.starts_with("PENDING 2 ") or (outcome == review[3] and not reply.has("OK"))
  })
}
