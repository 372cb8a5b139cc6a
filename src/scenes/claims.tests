// Who gets a job as specialists claim prefixes and hang up.
import tasks
import server/scenarios { close, set_disk_fault, wait }
import ../main {
  hello, Outage, receive, restart, run, run_at_once, send, sign_in, with_one_job, with_server,
}

with scenarios

// Ben has hung up with job 2, which a full disk is keeping from the supervisors.
fn with_stalled_hand_on(scenario: fn()) {
  with_server(() => {
    sign_in(["cora", "ana", "ben", "cy", "sue"])
    run("ana", ["CLAIM 6"])
    run("cora", ["OPEN A", "ADD A 1 640399 10 100 shoes"])
    _ = receive("ana")
    run("ana", ["ASK 1 Leather?"])
    run("ben", ["CLAIM 64"])
    run("ana", ["RECODE 1 640399"])

    set_disk_fault(:full)
    close("ben")
    wait(1m)
    scenario()
  })
}

const stalled_job: List<Text> = ["JOB 2 cora A 1 v1 640399 10 100.00 shoes", "VIA 2 ana 640399"]

fn free_the_disk() {
  set_disk_fault(:ok)
  wait(1m)
}

// ## Claiming

test "of two specialists who claim a prefix at once, one gets it" {
  with_server(() => {
    sign_in(["ana", "ben"])
    replies = simulate(only: [], () => tasks.map(["ana", "ben"], name => send(name, "CLAIM 64")[0]))
    expect replies.sorted() == ["ERR taken", "OK"]
  })
}

test "when a closer claim races the holder's command, exactly one of them gets the job" {
  (command, outcome) = each(
    ("ASK 1 Leather?", "PENDING 1 specialist ana"),
    ("ANSWER 1 fine", "ANSWER ana fine"),
    ("RECODE 1 2905", "PENDING 2 unclaimed"),
  )
  with_one_job(() => {
    sign_in(["ben"])
    (claimed, sent) = simulate(
      only: [],
      () => tasks.all(() => send("ben", "CLAIM 6403"), () => send("ana", command)),
    )
    status = send("cora", "STATUS A")
    if sent.has("OK") {
      expect claimed == ["OK"] and status.has(outcome)
    } else {
      expect claimed == ["OK", "JOB 1 cora A 1 v1 6403 10 100.00 shoes"]
      expect sent.sorted() == ["ERR stale", "GONE 1"]
      expect status.has("PENDING 1 specialist ben")
    }
  })
}

test "a specialist gets their jobs back from a broader claim, after a hang-up or a restart" {
  outage = each(Outage.all)
  numbers = List.filled_by(30, index => index + 1)
  jobs = numbers.map(number => "JOB {number} cora A {number} v1 640399 10 100.00 shoes")
  with_server(() => {
    sign_in(["cora", "ana", "ben"])
    run("ana", ["CLAIM 6403"])
    run("ben", ["CLAIM 6"])
    run("cora", ["OPEN A"])
    run_at_once("cora", numbers.map(number => "ADD A {number} 640399 10 100 shoes"))
    close("ana")
    expect receive("ben") == jobs

    sign_in(["ana"])
    reply = send("ana", "CLAIM 6403")
    expect reply[0] == "OK" and reply[1..] == jobs
    expect receive("ben").sorted() == numbers.map(number => "GONE {number}").sorted()
    expect send("ben", "ANSWER 1 fine") == ["ERR stale"]
    expect receive("cora") == []

    restart(outage, ["cora", "ana", "ben"])
    sign_in(["cora", "ana", "ben"])
    run("ben", ["CLAIM 6"])
    run("ana", ["CLAIM 6403"])
    expect send("cora", "STATUS A").filter(line => line.starts_with("PENDING "))
      == numbers.map(number => "PENDING {number} specialist ana")
  })
}

// ## Hanging up

test "a claim ends with its connection" {
  with_server(() => {
    sign_in(["ana", "ben"])
    expect send("ana", "CLAIM 64") == ["OK"]
    close("ana")
    expect receive("ben") == []
    expect send("ben", "CLAIM 64") == ["OK"]
  })
}

test "a job is pushed to its specialist, and to the next best if that one hangs up" {
  with_server(() => {
    sign_in(["cora", "ana", "ben"])
    run("ana", ["CLAIM 6403"])
    run("ben", ["CLAIM 64"])
    run("cora", ["OPEN A", "ADD A 1 6403 10 100 shoes"])
    expect receive("ana") == ["JOB 1 cora A 1 v1 6403 10 100.00 shoes"]
    expect receive("ben") == []

    set_disk_fault(each(:ok, :full), optional: true)  // Handing a job on needs no disk.
    close("ana")
    expect receive("ben") == ["JOB 1 cora A 1 v1 6403 10 100.00 shoes"]
  })
}

test "a hang-up that sends a job to a supervisor outlasts a full disk" {
  with_stalled_hand_on(() => {
    free_the_disk()
    expect receive("sue") == stalled_job
  })
}

test "signing in again doesn't stop a hang-up's jobs from being handed on" {
  has_other_claim = each(false, true)
  with_stalled_hand_on(() => {
    expect hello("ben", "ben")[1..] == stalled_job
    if has_other_claim { run("ben", ["CLAIM 29"]) }
    free_the_disk()
    expect receive("sue") == stalled_job
    expect receive("ben") == ["GONE 2"]
    expect send("ben", "ANSWER 2 fine") == ["ERR stale"]
  })
}

test "a job that's claimed before it has been handed on stays with its claimant" {
  claimant = each("ben", "cy")
  with_stalled_hand_on(() => {
    sign_in(["ben"])
    run(claimant, ["CLAIM 64"])
    free_the_disk()
    expect receive("sue") == []
    run(claimant, ["ANSWER 2 fine"])
  })
}

test "a hang-up ends its claims at once, wherever its jobs go and whether or not they can yet" {
  with_server(() => {
    sign_in(["cora", "ana", "ben", "cy"])
    run("ana", ["CLAIM 6"])
    run("cora", ["OPEN A", "ADD A 1 6403 10 100 shoes"])
    _ = receive("ana")
    run("ana", ["ASK 1 Leather?"])
    run("ben", ["CLAIM 64", "CLAIM 29", "CLAIM 84"])
    run("ana", ["RECODE 1 {each("6403", "6402", "2905")}"])

    set_disk_fault(each(:ok, :full), optional: true)
    close("ben")
    wait(1s)
    expect send("cy", "CLAIM 84") == ["OK"]
  })
}
