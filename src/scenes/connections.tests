// Signing in, and how a connection's lines are read.
import tasks
import server/scenarios { checkpoint, close, send_sigterm, wait, write_bytes }
import ../main {
  exchange, hello, receive, restart, review, run, send, sign_in, staff_file, with_server,
  with_server_stopped,
}

with scenarios

// ## Signing in

test "a token decides a person's name and role" {
  with_server(() => {
    expect hello("a", "cora") == ["OK cora clerk"]
    expect hello("b", "ana") == ["OK ana specialist"]
    expect hello("c", "sue") == ["OK sue supervisor"]
    expect send("b", "OPEN A") == ["ERR unknown_command"]
  })
}

test "the relay won't start unless each name has exactly one of the three roles" {
  entries = each(
    "eve 0 secret-token-of-eve",
    "eve 4 secret-token-of-eve",
    "eve 1 secret-token-of-eve\neve 3 second-token-of-eve",
    "eve 3 secret-token-of-eve\neve 0 second-token-of-eve",
  )
  with_server_stopped("{staff_file}\n{entries}\n", () => {
    relay = scenarios.start_command("--listen 127.0.0.1:8090 --staff staff.txt --data data")
    expect relay.wait_for_exit(10s) == 2
    expect relay.stderr().lines() == [`error: "eve" needs exactly one of the roles 1, 2 and 3`]
    expect relay.stdout() == ""
  })
}

test "a token is never logged or saved" {
  with_server(() => {
    since = checkpoint()
    sign_in(["cora"])
    run("cora", ["OPEN A"])
    expect send("cora", "HELLO secret-token-of-cora") == ["ERR unknown_command"]
    expect hello("stranger", "corra") == ["BYE denied"]
    send_sigterm()
    expect since.places_reached("secret-token") == []
    expect scenarios.count_writes_containing("secret-token") == 0
  })
}

test "a stranger is turned away, and their later lines aren't run" {
  first_line = each("HELLO guess", "HELLO", "OPEN A", "")
  with_server(() => {
    reply = write_bytes("stranger", "{first_line}\nHELLO secret-token-of-cora\n", 1s)
    expect reply.bytes() == "BYE denied\n"
    expect reply.is_closed()
  })
}

test "a second sign-in ends the first session, and keeps its claims" {
  with_server(() => {
    sign_in(["ana", "ben"])
    expect send("ana", "CLAIM 64") == ["OK"]
    expect hello("laptop", "ana") == ["OK ana specialist"]
    expect receive("ana") == ["BYE replaced"]
    close("ana")
    expect receive("ben") == []
    expect send("ben", "CLAIM 64") == ["ERR taken"]
  })
}

test "a claim that races a second sign-in doesn't outlive both connections" {
  with_server(() => {
    sign_in(["ana", "ben"])
    _ = simulate(
      only: [],
      () => tasks.all(
        () => send("ana", "CLAIM 64"),
        () => {
          expect hello("laptop", "ana") == ["OK ana specialist"]
          close("laptop")
        },
      ),
    )
    wait(1s)
    expect send("ben", "CLAIM 64") == ["OK"]
  })
}

test "a clerk who's taken off the staff is turned away, and gets her review once she's back" {
  with_server(() => {
    sign_in(["cora"])
    run("cora", ["OPEN A", "ADD A 1 6403 10 100 shoes", "FINISH A"])

    scenarios.write_file("staff.txt", staff_file.replace("cora 1 secret-token-of-cora\n", ""))
    restart(:shutdown, ["cora"])
    expect hello("cora", "cora") == ["BYE denied"]
    sign_in(["ana"])
    expect send("ana", "CLAIM 64") == ["OK", "JOB 1 cora A 1 v1 6403 10 100.00 shoes"]
    run("ana", ["ANSWER 1 fine"])

    scenarios.write_file("staff.txt", staff_file)
    restart(:shutdown, ["cora", "ana"])
    greeting = hello("cora", "cora")
    expect greeting[0] == "OK cora clerk" and greeting[1..] == review
  })
}

// ## Reading lines

test "a slip of the keyboard doesn't end a session" {
  with_server(() => {
    sign_in(["cora"])
    expect send("cora", "OPNE A") == ["ERR unknown_command"]
    expect send("cora", "OPEN {"A".repeat(17_000)}") == ["ERR too_long"]
    expect send("cora", "OPEN A\r") == ["OK"]
  })
}

test "a command can have 16,384 bytes, and no more" {
  with_server(() => {
    sign_in(["cora"])
    expect send("cora", "OPEN A".pad_end(16_384)) == ["OK"]
    expect send("cora", "OPEN B".pad_end(16_385)) == ["ERR too_long"]
    expect send("cora", "LIST") == ["INVOICE A open", "OK"]
  })
}

test "a HELLO can have 512 bytes, and a longer one closes the connection with no reply" {
  line = "HELLO secret-token-of-carl"
  with_server(() => {
    expect send("longest", line.pad_end(512)) == ["OK carl clerk"]
    reply = write_bytes("longer", "{line.pad_end(513)}\n", 1s)
    expect reply.bytes() == "" and reply.is_closed()
  })
}

test "a command that's cut off by a hang-up isn't carried out" {
  with_server(() => {
    sign_in(["cora"])
    run("cora", ["OPEN A"])
    expect exchange("cora", "ADD A 1 6403 10 100 sho") == []
    close("cora")
    wait(1s)  // Signing in any sooner could be what stopped the command.

    sign_in(["cora"])
    expect send("cora", "STATUS A") == ["INVOICE A open", "OK"]
  })
}

test "60 s of silence closes a connection in the middle of a line, but not between lines" {
  with_server(() => {
    sign_in(["ana", "carl"])
    run("carl", ["OPEN B"])
    early = write_bytes("carl", "DELETE B", 59s)
    expect early.bytes() == "" and not early.is_closed()
    late = write_bytes("carl", "", 2s)
    expect late.bytes() == "" and late.is_closed()

    expect hello("carl-2", "carl") == ["OK carl clerk"]
    expect send("carl-2", "LIST") == ["INVOICE B open", "OK"]
    expect send("ana", "CLAIM 64") == ["OK"]
  })
}
