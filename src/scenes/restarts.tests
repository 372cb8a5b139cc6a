// What outlasts a shutdown, a crash or a power cut.
import server/scenarios { checkpoint, power_loss, send_sigterm, start }
import ../main {
  hello, Outage, receive, restart, review, run, send, sign_in, with_one_job, with_server,
}

with scenarios

test "a shutdown doesn't wait for an idle client" {
  with_server(() => {
    sign_in(["cora"])
    since = checkpoint()
    send_sigterm()
    expect since.exit_codes() == [0]
    elapsed_ms = checkpoint().at - since.at
    expect elapsed_ms < 1000
    expect receive("cora") == ["BYE stopping"]
  })
}

test "each clerk has their own invoices, which survive a power failure" {
  with_server(() => {
    sign_in(["cora"])
    expect send("cora", "OPEN A") == ["OK"]

    power_loss()
    start([])
    sign_in(["carl"])
    expect send("carl", "OPEN A") == ["OK"]
    expect hello("again", "cora") == ["OK cora clerk"]
    expect send("again", "OPEN A") == ["ERR exists"]
  })
}

test "after a power failure, everyone picks up where they were" {
  with_one_job(() => {
    run("ana", ["ASK 1 Leather?"])
    power_loss()
    start([])

    expect hello("cora-2", "cora")[1..] == ["QUESTION 1.1 A 1 6403 ana Leather?"]
    run("cora-2", ["REPLY 1.1 Yes", "OPEN B", "ADD B 1 2905 1 1 glycol"])
    expect send("cora-2", "STATUS B").has("PENDING 2 unclaimed")
    expect hello("ana-2", "ana") == ["OK ana specialist"]
    expect send("ana-2", "CLAIM 64")[2..] == ["ASKED 1.1 ana Leather?", "REPLIED 1.1 Yes"]
    run("ana-2", ["ANSWER 1 fine"])
    expect receive("cora-2") == review
  })
}

test "a return is noticed after a restart" {
  outage = each(Outage.all)
  with_one_job(() => {
    run("ana", [each("RECODE 1 3405", "SPLIT 1 3405 2 10 polish | 2905 8 90 glycol")])
    restart(outage, ["cora", "ana"])

    sign_in(["cora", "ana", "ben", "sue"])
    run("ana", ["CLAIM 64"])
    run("ben", ["CLAIM 34", "RECODE 2 6403"])
    expect receive("ana") == []
    visits = receive("sue").filter(line => line.starts_with("VIA "))
    expect visits.map(line => line.last_bytes(8)) == ["ana 6403", "ben 3405"]
  })
}

test "after a restart, a split keeps its answers, and the supervisors keep their job" {
  outage = each(Outage.all)
  with_one_job(() => {
    run("ana", ["SPLIT 1 6403 7.5 89.99 shoes | 6406 2.5 10.01 laces", "ANSWER 3 cotton"])
    restart(outage, ["cora", "ana"])

    sign_in(["cora", "ben"])
    expect send("ben", "CLAIM 6403") == ["OK"]
    expect hello("sue", "sue")[1..] == ["JOB 2 cora A 1 v1 6403 7.5 89.99 shoes", "VIA 2 ana 6403"]
    run("sue", ["ANSWER 2 leather"])
    expect receive("cora") == [
      "REVIEW A",
      "LINE 1 v1 6403 10 100.00 shoes",
      "PART 6403 7.5 89.99 shoes",
      "ANSWER sue leather",
      "PART 6406 2.5 10.01 laces",
      "ANSWER ana cotton",
      "END A",
    ]
  })
}

test "a supervisor can leave values to the relay too, and they're kept through a restart" {
  outage = each(Outage.all)
  with_server(() => {
    sign_in(["cora", "ana", "ben", "sue"])
    run("ana", ["CLAIM 64"])
    run("ben", ["CLAIM 34"])
    run("cora", ["OPEN A", "ADD A 1 6403 120 2500 shoes and polish"])
    _ = receive("ana")
    run("ana", ["SPLIT 1 640399 100 * shoes | 340510 20 60 polish"])
    run("ana", ["SPLIT 2 640391 25 * boots | 640399 75 * shoes"])
    _ = receive("sue")
    run("sue", ["SPLIT 5 640411 30 * sports | 961511 5 30 combs | 640419 40 * canvas"])
    restart(outage, ["cora", "ana", "ben", "sue"])

    sign_in(["cora"])
    expect send("cora", "STATUS A")[2..] == [
      "PART 640391 25 610.00 boots",
      "PENDING 4 unclaimed",
      "PART 640411 30 771.43 sports",
      "PENDING 6 unclaimed",
      "PART 961511 5 30.00 combs",
      "PENDING 7 unclaimed",
      "PART 640419 40 1028.57 canvas",
      "PENDING 8 unclaimed",
      "PART 340510 20 60.00 polish",
      "PENDING 3 unclaimed",
      "OK",
    ]
  })
}

test "a job's number isn't used again after a restart, even if no job was left" {
  outage = each(Outage.all)
  with_one_job(() => {
    run("cora", ["DELETE A"])
    restart(outage, ["cora", "ana"])

    sign_in(["cora", "ana"])
    run("cora", ["OPEN A", "ADD A 1 6403 10 100 shoes"])
    expect send("ana", "CLAIM 64") == ["OK", "JOB 2 cora A 1 v1 6403 10 100.00 shoes"]
    expect send("ana", "ANSWER 1 fine") == ["ERR stale"]
  })
}
