// Deleting an invoice, whatever fails meanwhile.
import server/scenarios { wait, write_bytes }
import ../main { hello, receive, run, run_at_once, send, sign_in, with_one_job, with_server }

with scenarios

test "whatever fails, a deletion that isn't saved leaves each answer its history" {
  with_one_job(() => {
    run("ana", ["RECODE 1 6402", "ANSWER 2 fine"])
    reply = simulate(() => send("cora", "DELETE A"))
    wait(1m)
    _ = hello("cora-2", "cora")
    if send("cora-2", "LIST") == ["OK"] { return }
    expect not reply.has("OK")
    run("cora-2", ["REOPEN A"])
    sign_in(["ben"])
    run("ben", ["CLAIM 6402"])
    run("cora-2", ["DISPUTE A 1 6402 Why?"])
    expect receive("ben")[1..3] == ["VIA 3 ana 6403", "VIA 3 ana 6402"]
  })
}

test "whatever fails, an invoice that takes several changes to erase is deleted whole or not at all" {
  set_time_limit(120s)
  parts = List.filled(20, "34 1 1 x").join("|")
  with_server(() => {
    sign_in(["cora", "ana", "ben"])
    run_at_once("cora", ["OPEN A"] + List.filled_by(6, at => "ADD A {at + 1} 64 20 20 x"))
    run_at_once("ana", ["CLAIM 64"] + List.filled_by(6, at => "SPLIT {at + 1} {parts}"))
    run("ben", ["CLAIM 34"])
    status = send("cora", "STATUS A")

    reply = simulate(() => send("cora", "DELETE A"))
    wait(1m)
    notices = write_bytes("ben", "", 1s)
    _ = hello("cora-2", "cora")
    desk = hello("ben-2", "ben") + send("ben-2", "CLAIM 34")
    if send("cora-2", "LIST") != ["OK"] {
      expect not reply.has("OK") and send("cora-2", "STATUS A") == status
      return
    }

    expect not reply.has("ERR try_later")
    expect notices.is_closed() or notices.bytes().utf8_lossy().count("GONE ") == 120
    expect desk == ["OK ben specialist", "OK"]
    run("cora-2", ["OPEN A"])
    expect send("cora-2", "FINISH A") == ["OK", "REVIEW A", "END A"]
    expect receive("ben-2") == []
  })
}
