// These tests run the real main on a simulated network, disk and clock.
import random
import runtime
import tasks
import server/scenarios {
  checkpoint, close, kill, power_loss, send_sigterm, set_disk_fault, start, wait, write_bytes,
  write_bytes_until,
}
import ./model { clerks, everyone, Event, Model }

with scenarios

const staff_file = """
  # name role token
  cora 1 secret-token-of-cora
  carl 1 secret-token-of-carl
  ana 2 secret-token-of-ana
  ben 2 secret-token-of-ben
  cy 2 secret-token-of-cy
  sue 3 secret-token-of-sue
  sam 3 secret-token-of-sam
  """

fn with_server(scenario: fn()) {
  scenarios.run(
    main,
    settings: ["--listen", "127.0.0.1:8090", "--staff", "staff.txt", "--data", "data"],
    files: [("staff.txt", staff_file)],
    scenario,
  )
}

// Sends a line on the named connection, which stays open, and returns the lines that arrive.
fn send(connection: Str, line: Str) -> List<Text> { exchange(connection, "{line}\n") }

fn receive(connection: Str) -> List<Text> { exchange(connection, "") }

fn exchange(connection: Str, text: Str) -> List<Text> {
  write_bytes(connection, text, 1s).bytes().utf8_lossy().lines().map(line => copy line)
}

// Sends commands that all have to be accepted.
fn run(connection: Str, lines: [Str]) {
  for line in lines { expect send(connection, line)[0] == "OK" }
}

// Like `run`, but it doesn't wait for each reply before it sends the next command.
fn run_at_once(connection: Str, lines: [Text]) {
  reply = write_bytes_until(
    connection,
    lines.join("\n") + "\n",
    30s,
    so_far => count_oks(so_far) == lines.size,
  )
  expect count_oks(reply) == lines.size
}

fn count_oks(reply: scenarios.Reply) -> Int { reply.bytes().utf8_lossy().count("OK\n") }

// Signs each person in, on a connection that has their name.
fn sign_in(names: [Str]) {
  for name in names { expect hello(name, name)[0].starts_with("OK {name} ") }
}

fn hello(connection: Str, name: Str) -> List<Text> {
  send(connection, "HELLO secret-token-of-{name}")
}

test "a token decides a person's name and role" {
  with_server(() => {
    expect hello("a", "cora") == ["OK cora clerk"]
    expect hello("b", "ana") == ["OK ana specialist"]
    expect hello("c", "sue") == ["OK sue supervisor"]
    expect send("b", "OPEN A") == ["ERR unknown_command"]
  })
}

test "the relay won't start unless each name has exactly one of the three roles" {
  entries = each(
    "eve 0 secret-token-of-eve",
    "eve 4 secret-token-of-eve",
    "eve 1 secret-token-of-eve\neve 3 second-token-of-eve",
    "eve 3 secret-token-of-eve\neve 0 second-token-of-eve",
  )
  scenarios.run(main, autostart: false, files: [("staff.txt", "{staff_file}\n{entries}\n")], () => {
    relay = scenarios.start_command("--listen 127.0.0.1:8090 --staff staff.txt --data data")
    expect relay.wait_for_exit(10s) == 2
    expect relay.stderr().lines() == [`error: "eve" needs exactly one of the roles 1, 2 and 3`]
    expect relay.stdout() == ""
  })
}

test "a token is never logged or saved" {
  with_server(() => {
    since = checkpoint()
    sign_in(["cora"])
    run("cora", ["OPEN A"])
    expect send("cora", "HELLO secret-token-of-cora") == ["ERR unknown_command"]
    expect hello("stranger", "corra") == ["BYE denied"]
    send_sigterm()
    expect since.places_reached("secret-token") == []
    expect scenarios.count_writes_containing("secret-token") == 0
  })
}

test "a stranger is turned away, and their later lines aren't run" {
  first_line = each("HELLO guess", "HELLO", "OPEN A", "")
  with_server(() => {
    reply = write_bytes("stranger", "{first_line}\nHELLO secret-token-of-cora\n", 1s)
    expect reply.bytes() == "BYE denied\n"
    expect reply.is_closed()
  })
}

test "a slip of the keyboard doesn't end a session" {
  with_server(() => {
    sign_in(["cora"])
    expect send("cora", "OPNE A") == ["ERR unknown_command"]
    expect send("cora", "OPEN {"A".repeat(17_000)}") == ["ERR too_long"]
    expect send("cora", "OPEN A\r") == ["OK"]
  })
}

test "each clerk has their own invoices, which survive a power failure" {
  with_server(() => {
    sign_in(["cora"])
    expect send("cora", "OPEN A") == ["OK"]

    power_loss()
    start([])
    sign_in(["carl"])
    expect send("carl", "OPEN A") == ["OK"]
    expect hello("again", "cora") == ["OK cora clerk"]
    expect send("again", "OPEN A") == ["ERR exists"]
  })
}

test "a shutdown doesn't wait for an idle client" {
  with_server(() => {
    sign_in(["cora"])
    since = checkpoint()
    send_sigterm()
    expect since.exit_codes() == [0]
    elapsed_ms = checkpoint().at - since.at
    expect elapsed_ms < 1000
    expect receive("cora") == ["BYE stopping"]
  })
}

test "of two specialists who claim a prefix at once, one gets it" {
  with_server(() => {
    sign_in(["ana", "ben"])
    replies = simulate(only: [], () => tasks.map(["ana", "ben"], name => send(name, "CLAIM 64")[0]))
    expect replies.sorted() == ["ERR taken", "OK"]
  })
}

test "a claim ends with its connection" {
  with_server(() => {
    sign_in(["ana", "ben"])
    expect send("ana", "CLAIM 64") == ["OK"]
    close("ana")
    expect receive("ben") == []
    expect send("ben", "CLAIM 64") == ["OK"]
  })
}

test "a second sign-in ends the first session, and keeps its claims" {
  with_server(() => {
    sign_in(["ana", "ben"])
    expect send("ana", "CLAIM 64") == ["OK"]
    expect hello("laptop", "ana") == ["OK ana specialist"]
    expect receive("ana") == ["BYE replaced"]
    close("ana")
    expect receive("ben") == []
    expect send("ben", "CLAIM 64") == ["ERR taken"]
  })
}

test "a job is pushed to its specialist, and to the next best if that one hangs up" {
  with_server(() => {
    sign_in(["cora", "ana", "ben"])
    run("ana", ["CLAIM 6403"])
    run("ben", ["CLAIM 64"])
    run("cora", ["OPEN A", "ADD A 1 6403 10 100 shoes"])
    expect receive("ana") == ["JOB 1 cora A 1 v1 6403 10 100.00 shoes"]
    expect receive("ben") == []

    set_disk_fault(each(:ok, :full), optional: true)  // Handing a job on needs no disk.
    close("ana")
    expect receive("ben") == ["JOB 1 cora A 1 v1 6403 10 100.00 shoes"]
  })
}

// Ben has hung up with job 2, which a full disk is keeping from the supervisors.
fn with_stalled_hand_on(scenario: fn()) {
  with_server(() => {
    sign_in(["cora", "ana", "ben", "cy", "sue"])
    run("ana", ["CLAIM 6"])
    run("cora", ["OPEN A", "ADD A 1 640399 10 100 shoes"])
    _ = receive("ana")
    run("ana", ["ASK 1 Leather?"])
    run("ben", ["CLAIM 64"])
    run("ana", ["RECODE 1 640399"])

    set_disk_fault(:full)
    close("ben")
    wait(1m)
    scenario()
  })
}

fn free_the_disk() {
  set_disk_fault(:ok)
  wait(1m)
}

const stalled_job: List<Text> = ["JOB 2 cora A 1 v1 640399 10 100.00 shoes", "VIA 2 ana 640399"]

test "a hang-up that sends a job to a supervisor outlasts a full disk" {
  with_stalled_hand_on(() => {
    free_the_disk()
    expect receive("sue") == stalled_job
  })
}

test "signing in again doesn't stop a hang-up's jobs from being handed on" {
  has_other_claim = each(false, true)
  with_stalled_hand_on(() => {
    expect hello("ben", "ben")[1..] == stalled_job
    if has_other_claim { run("ben", ["CLAIM 29"]) }
    free_the_disk()
    expect receive("sue") == stalled_job
    expect receive("ben") == ["GONE 2"]
    expect send("ben", "ANSWER 2 fine") == ["ERR stale"]
  })
}

test "a job that's claimed before it has been handed on stays with its claimant" {
  claimant = each("ben", "cy")
  with_stalled_hand_on(() => {
    sign_in(["ben"])
    run(claimant, ["CLAIM 64"])
    free_the_disk()
    expect receive("sue") == []
    run(claimant, ["ANSWER 2 fine"])
  })
}

test "a hang-up ends its claims at once, wherever its jobs go and whether or not they can yet" {
  with_server(() => {
    sign_in(["cora", "ana", "ben", "cy"])
    run("ana", ["CLAIM 6"])
    run("cora", ["OPEN A", "ADD A 1 6403 10 100 shoes"])
    _ = receive("ana")
    run("ana", ["ASK 1 Leather?"])
    run("ben", ["CLAIM 64", "CLAIM 29", "CLAIM 84"])
    run("ana", ["RECODE 1 {each("6403", "6402", "2905")}"])

    set_disk_fault(each(:ok, :full), optional: true)
    close("ben")
    wait(1s)
    expect send("cy", "CLAIM 84") == ["OK"]
  })
}

// ## Races and faults

// Ana has been sent job 1, which is the only line of an invoice that Cora has finished.
fn with_one_job(scenario: fn()) {
  with_server(() => {
    sign_in(["cora", "ana"])
    run("cora", ["OPEN A", "ADD A 1 6403 10 100 shoes", "FINISH A"])
    run("ana", ["CLAIM 64"])
    scenario()
  })
}

const review: List<Text> = [
  "REVIEW A",
  "LINE 1 v1 6403 10 100.00 shoes",
  "PART 6403 10 100.00 shoes",
  "ANSWER ana fine",
  "END A",
]

test "when an amendment races the last answer, exactly one of them counts" {
  with_one_job(() => {
    (amended, answered) = simulate(
      only: [],
      () => tasks.all(
        () => send("cora", "AMEND A 1 6403 12 120 shoes"),
        () => send("ana", "ANSWER 1 fine"),
      ),
    )
    if answered.has("OK") {
      expect amended.sorted() == (review + ["ERR reviewed"]).sorted()
    } else {
      expect amended == ["OK"]
      expect answered.sorted() == ["ERR stale", "GONE 1", "JOB 2 cora A 1 v2 6403 12 120.00 shoes"]
    }
  })
}

test "when an amendment races a split, only the new version is left to answer" {
  with_one_job(() => {
    (amended, split) = simulate(
      only: [],
      () => tasks.all(
        () => send("cora", "AMEND A 1 6403 12 120 shoes"),
        () => send("ana", "SPLIT 1 6402 8 90 sandals | 6406 2 10 laces"),
      ),
    )
    expect amended == ["OK"]
    expect split.has("OK") != split.has("ERR stale")
    job = if split.has("OK") { 4 } else { 2 }
    expect send("cora", "STATUS A")[2..]
      == ["PART 6403 12 120.00 shoes", "PENDING {job} specialist ana", "OK"]
    for earlier in 1..job { expect send("ana", "ANSWER {earlier} fine") == ["ERR stale"] }
  })
}

test "when a closer claim races the holder's command, exactly one of them gets the job" {
  (command, outcome) = each(
    ("ASK 1 Leather?", "PENDING 1 specialist ana"),
    ("ANSWER 1 fine", "ANSWER ana fine"),
    ("RECODE 1 2905", "PENDING 2 unclaimed"),
  )
  with_one_job(() => {
    sign_in(["ben"])
    (claimed, sent) = simulate(
      only: [],
      () => tasks.all(() => send("ben", "CLAIM 6403"), () => send("ana", command)),
    )
    status = send("cora", "STATUS A")
    if sent.has("OK") {
      expect claimed == ["OK"] and status.has(outcome)
    } else {
      expect claimed == ["OK", "JOB 1 cora A 1 v1 6403 10 100.00 shoes"]
      expect sent.sorted() == ["ERR stale", "GONE 1"]
      expect status.has("PENDING 1 specialist ben")
    }
  })
}

test "a claim that races a second sign-in doesn't outlive both connections" {
  with_server(() => {
    sign_in(["ana", "ben"])
    _ = simulate(
      only: [],
      () => tasks.all(
        () => send("ana", "CLAIM 64"),
        () => {
          expect hello("laptop", "ana") == ["OK ana specialist"]
          close("laptop")
        },
      ),
    )
    wait(1s)
    expect send("ben", "CLAIM 64") == ["OK"]
  })
}

// Cora has finished invoice A, whose review takes several batches, and hasn't read any of it.
// Returns that review.
fn start_long_review() -> List<Text> {
  goods = "64 1 1.00 {"x".repeat(500)}"
  var adds: List<Text> = ["OPEN A"], answers: List<Text> = ["CLAIM 64"]
  var lines: List<Text> = ["REVIEW A"]
  for number in 1..=300 {
    adds.push("ADD A {number} {goods}")
    answers.push("ANSWER {number} fine")
    lines.append(["LINE {number} v1 {goods}", "PART {goods}", "ANSWER ana fine"])
  }

  sign_in(["cora", "ana"])
  run_at_once("cora", adds + ["FINISH A"])
  run_at_once("ana", answers)
  lines + ["END A"]
}

test "nothing else is sent in the middle of a long review" {
  with_server(() => {
    whole = start_long_review()
    expect send("cora", "DELETE A") == whole + ["OK"]
  })
}

test "a review that's deleted from another connection as it's sent doesn't get its END" {
  with_server(() => {
    whole = start_long_review()
    expect hello("laptop", "cora")[1..] == whole
    run("laptop", ["DELETE A"])
    lines = receive("cora")
    expect not lines.has("END A")
    expect lines == whole[..lines.size - 1] + ["BYE replaced"]
  })
}

test "of two supervisors who answer at once, one is in the review" {
  with_one_job(() => {
    run("ana", ["RECODE 1 6403"])
    names = ["sue", "sam"]
    sign_in(names)
    replies = simulate(only: [], () => tasks.map(names, name => send(name, "ANSWER 2 fine")))
    winner = replies.find_where(reply => reply.has("OK")) else panic("neither was accepted")
    expect replies[1 - winner].has("ERR stale")
    expect receive("cora")[3] == "ANSWER {names[winner]} fine"
  })
}

test "after a power failure, everyone picks up where they were" {
  with_one_job(() => {
    run("ana", ["ASK 1 Leather?"])
    power_loss()
    start([])

    expect hello("cora-2", "cora")[1..] == ["QUESTION 1.1 A 1 6403 ana Leather?"]
    run("cora-2", ["REPLY 1.1 Yes", "OPEN B", "ADD B 1 2905 1 1 glycol"])
    expect send("cora-2", "STATUS B").has("PENDING 2 unclaimed")
    expect hello("ana-2", "ana") == ["OK ana specialist"]
    expect send("ana-2", "CLAIM 64")[2..] == ["ASKED 1.1 ana Leather?", "REPLIED 1.1 Yes"]
    run("ana-2", ["ANSWER 1 fine"])
    expect receive("cora-2") == review
  })
}

test "an answer that can't be saved makes no review, and can be sent again" {
  with_one_job(() => {
    set_disk_fault(:full)
    expect send("ana", "ANSWER 1 fine") == ["ERR try_later"]
    expect receive("cora") == []

    set_disk_fault(:ok)
    wait(1m)
    run("ana", ["ANSWER 1 fine"])
    expect receive("cora") == review
  })
}

test "someone whose answer meets a broken disk is told at once that the relay is down" {
  with_one_job(() => {
    set_disk_fault(:error)
    expect send("ana", "ANSWER 1 fine") == ["BYE down"]
  })
}

test "while the disk is failing, nobody is left waiting, and afterward they can carry on" {
  var requests = [
    ("cora", "AMEND A 1 6403 12 120 shoes"),
    ("ana", "ASK 1 Leather?"),
    ("carl", "OPEN A"),
  ]
  requests.swap(0, each(0..3))
  is_broken = each(true, false)
  with_one_job(() => {
    sign_in(["carl"])
    since = checkpoint()
    set_disk_fault(if is_broken { :error } else { :full })

    // Only the write that finds the disk broken has an unknown outcome.
    for index, (name, command) in requests {
      is_unknown = is_broken and index == 0
      reply = write_bytes(name, "TYPO\n{command}\n", 1s)
      last_line = if is_unknown { "BYE down" } else { "ERR try_later" }
      expect reply.bytes() == "ERR unknown_command\n{last_line}\n"
      expect reply.is_closed() == is_unknown
    }

    // A client that keeps dialing mustn't leave a task behind each time.
    expect hello("sue", "sue") == [if is_broken { "BYE down" } else { "OK sue supervisor" }]
    expect not since.was_logged("couldn't sign sue out")

    set_disk_fault(:ok)
    close("ana")
    wait(1m)
    sign_in(["ben"])
    run("ben", ["CLAIM 64"])
  })
}

test "whatever fails, an answer and its review are saved together, and kept if confirmed" {
  with_one_job(() => {
    reply = simulate(() => send("ana", "ANSWER 1 fine"))
    wait(1m)
    notices = hello("cora-2", "cora")[1..]
    is_pending = send("cora-2", "STATUS A").any(line => line.starts_with("PENDING 1 "))
    if is_pending { expect notices == [] and not reply.has("OK") } else { expect notices == review }
  })
}

test "whatever fails, a split or an amendment is saved whole or not at all, and kept if confirmed" {
  (name, command, changed) = each(
    (
      "ana",
      "SPLIT 1 3405 2 10 polish | 3401 8 90 soap",
      "LINE 1 v1 6403 10 100.00 shoes;PART 3405 2 10.00 polish;PART 3401 8 90.00 soap",
    ),
    (
      "cora",
      "AMEND A 1 3405 2 10 polish",
      "LINE 1 v2 3405 2 10.00 polish;PART 3405 2 10.00 polish",
    ),
  )
  with_one_job(() => {
    reply = simulate(() => send(name, command))
    wait(1m)
    _ = hello("cora-2", "cora")
    status = send("cora-2", "STATUS A")
    saved = status.filter(line => line.cut(' ').0 is "LINE" | "PART")
    is_saved = saved.join(";") == changed
    if not is_saved { expect saved == review[1..3] and not reply.has("OK") }

    // The jobs were saved with the line: there's one for each new part, or none.
    _ = hello("ben", "ben")
    jobs = send("ben", "CLAIM 34").count(line => line.starts_with("JOB "))
    expect jobs == if is_saved { saved.size - 1 } else { 0 }
  })
}

// ## Restarts

type Outage = shutdown | crash | power_cut

// Starts the relay again, and lets go of the connections that it had.
fn restart(outage: Outage, connections: [Text]) {
  match outage {
    :shutdown => send_sigterm()
    :crash => kill()
    :power_cut => power_loss()
  }

  for connection in connections { close(connection) }
  start([])
}

test "a return is noticed after a restart" {
  outage = each(Outage.all)
  with_one_job(() => {
    run("ana", [each("RECODE 1 3405", "SPLIT 1 3405 2 10 polish | 2905 8 90 glycol")])
    restart(outage, ["cora", "ana"])

    sign_in(["cora", "ana", "ben", "sue"])
    run("ana", ["CLAIM 64"])
    run("ben", ["CLAIM 34", "RECODE 2 6403"])
    expect receive("ana") == []
    visits = receive("sue").filter(line => line.starts_with("VIA "))
    expect visits.map(line => line.last_bytes(8)) == ["ana 6403", "ben 3405"]
  })
}

test "after a restart, a split keeps its answers, and the supervisors keep their job" {
  outage = each(Outage.all)
  with_one_job(() => {
    run("ana", ["SPLIT 1 6403 7.5 89.99 shoes | 6406 2.5 10.01 laces", "ANSWER 3 cotton"])
    restart(outage, ["cora", "ana"])

    sign_in(["cora", "ben"])
    expect send("ben", "CLAIM 6403") == ["OK"]
    expect hello("sue", "sue")[1..] == ["JOB 2 cora A 1 v1 6403 7.5 89.99 shoes", "VIA 2 ana 6403"]
    run("sue", ["ANSWER 2 leather"])
    expect receive("cora") == [
      "REVIEW A",
      "LINE 1 v1 6403 10 100.00 shoes",
      "PART 6403 7.5 89.99 shoes",
      "ANSWER sue leather",
      "PART 6406 2.5 10.01 laces",
      "ANSWER ana cotton",
      "END A",
    ]
  })
}

test "a supervisor can leave values to the relay too, and they're kept through a restart" {
  outage = each(Outage.all)
  with_server(() => {
    sign_in(["cora", "ana", "ben", "sue"])
    run("ana", ["CLAIM 64"])
    run("ben", ["CLAIM 34"])
    run("cora", ["OPEN A", "ADD A 1 6403 120 2500 shoes and polish"])
    _ = receive("ana")
    run("ana", ["SPLIT 1 640399 100 * shoes | 340510 20 60 polish"])
    run("ana", ["SPLIT 2 640391 25 * boots | 640399 75 * shoes"])
    _ = receive("sue")
    run("sue", ["SPLIT 5 640411 30 * sports | 961511 5 30 combs | 640419 40 * canvas"])
    restart(outage, ["cora", "ana", "ben", "sue"])

    sign_in(["cora"])
    expect send("cora", "STATUS A")[2..] == [
      "PART 640391 25 610.00 boots",
      "PENDING 4 unclaimed",
      "PART 640411 30 771.43 sports",
      "PENDING 6 unclaimed",
      "PART 961511 5 30.00 combs",
      "PENDING 7 unclaimed",
      "PART 640419 40 1028.57 canvas",
      "PENDING 8 unclaimed",
      "PART 340510 20 60.00 polish",
      "PENDING 3 unclaimed",
      "OK",
    ]
  })
}

test "a job's number isn't used again after a restart, even if no job was left" {
  outage = each(Outage.all)
  with_one_job(() => {
    run("cora", ["DELETE A"])
    restart(outage, ["cora", "ana"])

    sign_in(["cora", "ana"])
    run("cora", ["OPEN A", "ADD A 1 6403 10 100 shoes"])
    expect send("ana", "CLAIM 64") == ["OK", "JOB 2 cora A 1 v1 6403 10 100.00 shoes"]
    expect send("ana", "ANSWER 1 fine") == ["ERR stale"]
  })
}

test "a specialist gets their jobs back from a broader claim, after a hang-up or a restart" {
  outage = each(Outage.all)
  numbers = List.filled_by(30, index => index + 1)
  jobs = numbers.map(number => "JOB {number} cora A {number} v1 640399 10 100.00 shoes")
  with_server(() => {
    sign_in(["cora", "ana", "ben"])
    run("ana", ["CLAIM 6403"])
    run("ben", ["CLAIM 6"])
    run("cora", ["OPEN A"])
    run_at_once("cora", numbers.map(number => "ADD A {number} 640399 10 100 shoes"))
    close("ana")
    expect receive("ben") == jobs

    sign_in(["ana"])
    reply = send("ana", "CLAIM 6403")
    expect reply[0] == "OK" and reply[1..] == jobs
    expect receive("ben").sorted() == numbers.map(number => "GONE {number}").sorted()
    expect send("ben", "ANSWER 1 fine") == ["ERR stale"]
    expect receive("cora") == []

    restart(outage, ["cora", "ana", "ben"])
    sign_in(["cora", "ana", "ben"])
    run("ben", ["CLAIM 6"])
    run("ana", ["CLAIM 6403"])
    expect send("cora", "STATUS A").filter(line => line.starts_with("PENDING "))
      == numbers.map(number => "PENDING {number} specialist ana")
  })
}

// ## Corrections

fn shoe_line(number: Int) -> Text { "ADD A {number} 640399 10 100 shoes" }

// A line of a review, which Ana has answered whole.
fn answered(line: Str, answer: Str, goods: Str = "640399 10 100.00 shoes") -> List<Text> {
  ["LINE {line} {goods}", "PART {goods}", "ANSWER ana {answer}"]
}

fn review_of(heading: Str, lines: [List<Text>], differences: [Text]) -> List<Text> {
  opening: List<Text> = [heading]
  opening + lines.flat_map(line => copy line) + differences + ["END A"]
}

test "a corrected invoice gets a second review, and both are kept until it's deleted" {
  outage = each(Outage.all)
  first = review_of("REVIEW A", ["1 v1", "2 v1", "3 v1"].map(line => answered(line, "fine")), [])
  second = review_of(
    "REVIEW A 2",
    [
      answered("1 v2", "good", "640399 12 120.00 shoes"),
      answered("3 v1", "fine"),
      answered("4 v1", "good"),
    ],
    ["CHANGED 1", "REMOVED 2", "ADDED 4"],
  )
  with_server(() => {
    sign_in(["cora", "ana"])
    run("ana", ["CLAIM 64"])
    run("cora", ["OPEN A", shoe_line(1), shoe_line(2), shoe_line(3), "FINISH A"])
    expect send("cora", "REOPEN A") == ["ERR not_reviewed"]
    _ = receive("ana")
    run("ana", ["ANSWER 1 fine", "ANSWER 2 fine", "ANSWER 3 fine"])
    expect receive("cora") == first
    expect send("cora", "AMEND A 1 640399 12 120 shoes") == ["ERR reviewed"]
    run("cora", ["REOPEN A"])
    expect send("cora", "LIST") == ["INVOICE A open", "OK"]
    run("cora", ["AMEND A 1 640399 12 120 shoes", "REMOVE A 2", shoe_line(4), "FINISH A"])
    expect receive("ana")
      == ["JOB 4 cora A 1 v2 640399 12 120.00 shoes", "JOB 5 cora A 4 v1 640399 10 100.00 shoes"]
    expect send("ana", "ANSWER 1 late") == ["ERR stale"]
    run("ana", ["ANSWER 4 good", "ANSWER 5 good"])
    expect receive("cora") == second

    restart(outage, ["cora", "ana"])
    expect hello("cora", "cora")[1..] == second
    expect send("cora", "SHOW A 1") == first + ["OK"]
    expect send("cora", "SHOW A 3") == ["ERR missing"]
    expect send("cora", "SHOW A 0") == ["ERR bad_number"]
    sign_in(["carl"])
    for line in ["SHOW A 1", "REOPEN A", "DISPUTE A 1 640399 Why?"] {
      expect send("carl", line) == ["ERR missing"]
    }

    run("cora", ["REOPEN A", "REMOVE A 3"])
    expect hello("laptop", "cora") == ["OK cora clerk"]
    expect send("laptop", "SHOW A 2") == second + ["OK"]
    run("laptop", ["DELETE A", "OPEN A"])
    expect send("laptop", "FINISH A") == ["OK", "REVIEW A", "END A"]
    expect send("laptop", "SHOW A 2") == ["ERR missing"]
  })
}

test "an invoice can have 10 reviews, which list only the lines that read differently" {
  lines = [answered("1 v1", "fine"), answered("2 v1", "fine", "640399 10 100.00 boots")]
  second = review_of("REVIEW A 2", lines, ["CHANGED 2"])
  with_server(() => {
    sign_in(["cora", "ana"])
    run("ana", ["CLAIM 64"])
    run("cora", ["OPEN A", shoe_line(1), shoe_line(2)])
    _ = receive("ana")
    run("ana", ["ANSWER 1 fine", "ANSWER 2 fine"])
    run("cora", ["FINISH A", "REOPEN A", "REMOVE A 1", "REMOVE A 2", shoe_line(1)])
    run("cora", ["ADD A 2 640399 10 100 boots", shoe_line(3), "REMOVE A 3", "FINISH A"])
    _ = receive("ana")
    run("ana", ["ANSWER 3 fine", "ANSWER 4 fine"])
    expect receive("cora") == second

    var expected = List<Text>()
    for number in 3..=10 {
      expected.append(["OK", "OK"])
      expected.append(review_of("REVIEW A {number}", lines, []))
    }

    expect exchange("cora", "REOPEN A\nFINISH A\n".repeat(8)) == expected
    expect receive("ana") == []
    expect send("cora", "REOPEN A") == ["ERR over_quota"]
    expect send("cora", "SHOW A 2") == second + ["OK"]
  })
}

test "when a reopening races the last answer, the review is sent once" {
  with_one_job(() => {
    (lines, _) = simulate(
      only: [],
      () => tasks.all(() => send("cora", "REOPEN A"), () => send("ana", "ANSWER 1 fine")),
    )
    reply = if send("cora", "LIST")[0] == "INVOICE A open" { "OK" } else { "ERR not_reviewed" }
    expect lines.size == review.size + 1 and lines.filter(line => line != reply) == review
  })
}

test "a dispute finds an answer's history after a restart, and lasts until the next correction" {
  outage = each(Outage.all)
  with_server(() => {
    sign_in(["cora", "ana", "ben"])
    run("cora", ["OPEN A", shoe_line(1)])
    run("ana", ["CLAIM 6", "ASK 1 Leather?"])
    run("ben", ["CLAIM 64"])
    run("ana", ["RECODE 1 640399"])
    _ = receive("ben")
    run("ben", ["ANSWER 2 fine"])
    restart(outage, ["cora", "ana", "ben"])

    sign_in(["cora", "ana", "ben", "cy", "sue"])
    run("cora", ["DISPUTE A 1 640399 Which rate?"])
    expect send("cora", "STATUS A").has("PENDING 3 unclaimed")
    expect send("ana", "CLAIM 6") == ["OK"]
    expect receive("sue") == [
      "JOB 3 cora A 1 v1 640399 10 100.00 shoes",
      "VIA 3 ana 640399",
      "VIA 3 ben 640399",
      "DISPUTED 3 ben fine",
      "REASON 3 Which rate?",
    ]

    run("sue", ["ANSWER 3 10%"])
    run("cy", ["CLAIM 6403"])
    run("cora", ["DISPUTE A 1 640399 Too high"])
    expect receive("cy") == [
      "JOB 4 cora A 1 v1 640399 10 100.00 shoes",
      "VIA 4 ana 640399",
      "VIA 4 ben 640399",
      "VIA 4 sue 640399",
      "DISPUTED 4 sue 10%",
      "REASON 4 Too high",
    ]

    run("cora", ["AMEND A 1 640399 10 90 shoes"])
    expect receive("cy") == ["GONE 4", "JOB 5 cora A 1 v2 640399 10 90.00 shoes"]
  })
}

test "when a dispute races the last answer, the disputed answer is in no review that follows it" {
  with_one_job(() => {
    run("ana", ["SPLIT 1 6402 8 90 sandals | 6406 2 10 laces", "ANSWER 2 fine"])
    (lines, _) = simulate(
      only: [],
      () => tasks.all(
        () => send("cora", "DISPUTE A 1 6402 Why?"),
        () => send("ana", "ANSWER 3 cotton"),
      ),
    )
    if lines.has("OK") {
      expect lines == ["OK"] and send("cora", "SHOW A 1") == ["ERR missing"]
    } else {
      expect lines.has("ERR reviewed") and lines.has("ANSWER ana fine") and lines.has("END A")
    }
  })
}

test "whatever fails, a dispute is kept if confirmed, and the review before it reads the same" {
  with_one_job(() => {
    run("ana", ["ANSWER 1 fine"])
    expect send("cora", "REOPEN A") == review + ["OK"]
    reply = simulate(() => send("cora", "DISPUTE A 1 6403 Why?"))
    wait(1m)
    expect hello("cora-2", "cora") == ["OK cora clerk"]
    expect send("cora-2", "SHOW A 1") == review + ["OK"]
    outcome = send("cora-2", "STATUS A")[3]
    expect outcome.starts_with("PENDING 2 ") or (outcome == review[3] and not reply.has("OK"))
  })
}

test "whatever fails, a deletion that isn't saved leaves each answer its history" {
  with_one_job(() => {
    run("ana", ["RECODE 1 6402", "ANSWER 2 fine"])
    reply = simulate(() => send("cora", "DELETE A"))
    wait(1m)
    _ = hello("cora-2", "cora")
    if send("cora-2", "LIST") == ["OK"] { return }
    expect not reply.has("OK")
    run("cora-2", ["REOPEN A"])
    sign_in(["ben"])
    run("ben", ["CLAIM 6402"])
    run("cora-2", ["DISPUTE A 1 6402 Why?"])
    expect receive("ben")[1..3] == ["VIA 3 ana 6403", "VIA 3 ana 6402"]
  })
}

test "whatever fails, an invoice that takes several changes to erase is deleted whole or not at all" {
  set_time_limit(120s)
  parts = List.filled(20, "34 1 1 x").join("|")
  with_server(() => {
    sign_in(["cora", "ana", "ben"])
    run_at_once("cora", ["OPEN A"] + List.filled_by(6, at => "ADD A {at + 1} 64 20 20 x"))
    run_at_once("ana", ["CLAIM 64"] + List.filled_by(6, at => "SPLIT {at + 1} {parts}"))
    run("ben", ["CLAIM 34"])
    status = send("cora", "STATUS A")

    reply = simulate(() => send("cora", "DELETE A"))
    wait(1m)
    notices = write_bytes("ben", "", 1s)
    _ = hello("cora-2", "cora")
    desk = hello("ben-2", "ben") + send("ben-2", "CLAIM 34")
    if send("cora-2", "LIST") != ["OK"] {
      expect not reply.has("OK") and send("cora-2", "STATUS A") == status
      return
    }

    expect not reply.has("ERR try_later")
    expect notices.is_closed() or notices.bytes().utf8_lossy().count("GONE ") == 120
    expect desk == ["OK ben specialist", "OK"]
    run("cora-2", ["OPEN A"])
    expect send("cora-2", "FINISH A") == ["OK", "REVIEW A", "END A"]
    expect receive("ben-2") == []
  })
}

// ## The model

// Has the relay go through an event that the model has been through.
fn play(edit model: Model, event: Event) {
  match event {
    :send(step) => {
      lines = send(step.sender, step.command)
      expect lines[0] == step.reply
      model.expect_notices(step.sender, lines[1..])
    }
    :hang_up(name) => {
      close(name)
      wait(1s)
      model.expect_notices(name, hello(name, name)[1..])
    }
  }

  for name in everyone { model.expect_notices(name, receive(name)) }
}

test "the whole relay agrees with the model, through each kind of restart" (seed: u64) {
  set_time_limit(120s)
  with_server(() => {
    var rng = random.new(seed), model = Model()
    sign_in(everyone.map(name => name[..]))
    for outage in [Outage.shutdown, :crash, :power_cut, :shutdown] {
      for _ in 0..40 {
        event = model.next_event(edit rng)
        play(edit model, event)
      }

      restart(outage, everyone)
      model.restart()
      for name in everyone { model.expect_notices(name, hello(name, name)[1..]) }
      for step in clerks.flat_map(clerk => model.queries(clerk)) {
        expect send(step.sender, step.command).join("\n") == step.reply
      }
    }
  })
}

test "after any day, a shortage of memory lets everyone in, and clerks read and delete" (
  seed: u64,
) {
  set_time_limit(120s)
  with_server(() => {
    var rng = random.new(seed), model = Model()
    sign_in(everyone.map(name => name[..]))
    for _ in 0..40 {
      event = model.next_event(edit rng)
      play(edit model, event)
    }

    runtime.simulate_memory_shortage(true)
    for name in everyone { close(name) }

    wait(1s)
    for name in everyone {
      greeting = hello(name, name)
      expect greeting[0].starts_with("OK {name} ")
      if not clerks.has(name) { continue }
      for line in send(name, "LIST") {
        [_, invoice, stage] = line.words().list() else continue
        if stage == "reviewed" {
          expect greeting.has("END {invoice}")
          expect send(name, "SHOW {invoice} 1").last_items(2) == ["END {invoice}", "OK"]
        }

        run(name, ["DELETE {invoice}"])
      }

      expect send(name, "LIST") == ["OK"]
    }
  })
}
