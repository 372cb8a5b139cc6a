// Commands that meet a full or broken disk, or any other fault.
import server/scenarios { checkpoint, close, set_disk_fault, wait, write_bytes }
import ../main { hello, receive, review, run, send, sign_in, with_one_job }

with scenarios

test "an answer that can't be saved makes no review, and can be sent again" {
  with_one_job(() => {
    set_disk_fault(:full)
    expect send("ana", "ANSWER 1 fine") == ["ERR try_later"]
    expect receive("cora") == []

    set_disk_fault(:ok)
    wait(1m)
    run("ana", ["ANSWER 1 fine"])
    expect receive("cora") == review
  })
}

test "someone whose answer meets a broken disk is told at once that the relay is down" {
  with_one_job(() => {
    set_disk_fault(:error)
    expect send("ana", "ANSWER 1 fine") == ["BYE down"]
  })
}

test "while the disk is failing, nobody is left waiting, and afterward they can carry on" {
  var requests = [
    ("cora", "AMEND A 1 6403 12 120 shoes"),
    ("ana", "ASK 1 Leather?"),
    ("carl", "OPEN A"),
  ]
  requests.swap(0, each(0..3))
  is_broken = each(true, false)
  with_one_job(() => {
    sign_in(["carl"])
    since = checkpoint()
    set_disk_fault(if is_broken { :error } else { :full })

    // Only the write that finds the disk broken has an unknown outcome.
    for index, (name, command) in requests {
      is_unknown = is_broken and index == 0
      reply = write_bytes(name, "TYPO\n{command}\n", 1s)
      last_line = if is_unknown { "BYE down" } else { "ERR try_later" }
      expect reply.bytes() == "ERR unknown_command\n{last_line}\n"
      expect reply.is_closed() == is_unknown
    }

    // A client that keeps dialing mustn't leave a task behind each time.
    expect hello("sue", "sue") == [if is_broken { "BYE down" } else { "OK sue supervisor" }]
    expect not since.was_logged("couldn't sign sue out")

    set_disk_fault(:ok)
    close("ana")
    wait(1m)
    sign_in(["ben"])
    run("ben", ["CLAIM 64"])
  })
}

test "whatever fails, an answer and its review are saved together, and kept if confirmed" {
  with_one_job(() => {
    reply = simulate(() => send("ana", "ANSWER 1 fine"))
    wait(1m)
    notices = hello("cora-2", "cora")[1..]
    is_pending = send("cora-2", "STATUS A").any(line => line.starts_with("PENDING 1 "))
    if is_pending { expect notices == [] and not reply.has("OK") } else { expect notices == review }
  })
}

test "whatever fails, a split or an amendment is saved whole or not at all, and kept if confirmed" {
  (name, command, changed) = each(
    (
      "ana",
      "SPLIT 1 3405 2 10 polish | 3401 8 90 soap",
      "LINE 1 v1 6403 10 100.00 shoes;PART 3405 2 10.00 polish;PART 3401 8 90.00 soap",
    ),
    (
      "cora",
      "AMEND A 1 3405 2 10 polish",
      "LINE 1 v2 3405 2 10.00 polish;PART 3405 2 10.00 polish",
    ),
  )
  with_one_job(() => {
    reply = simulate(() => send(name, command))
    wait(1m)
    _ = hello("cora-2", "cora")
    status = send("cora-2", "STATUS A")
    saved = status.filter(line => line.cut(' ').0 is "LINE" | "PART")
    is_saved = saved.join(";") == changed
    if not is_saved { expect saved == review[1..3] and not reply.has("OK") }

    // The jobs were saved with the line: there's one for each new part, or none.
    _ = hello("ben", "ben")
    jobs = send("ben", "CLAIM 34").count(line => line.starts_with("JOB "))
    expect jobs == if is_saved { saved.size - 1 } else { 0 }
  })
}
