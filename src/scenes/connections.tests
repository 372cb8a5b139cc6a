// Signing in, and how a connection's lines are read.
import tasks
import server/scenarios { checkpoint, close, send_sigterm, wait, write_bytes }
import ../main { hello, receive, run, send, sign_in, staff_file, with_server, with_server_stopped }

with scenarios

// ## Signing in

test "a token decides a person's name and role" {
  with_server(() => {
    expect hello("a", "cora") == ["OK cora clerk"]
    expect hello("b", "ana") == ["OK ana specialist"]
    expect hello("c", "sue") == ["OK sue supervisor"]
    expect send("b", "OPEN A") == ["ERR unknown_command"]
  })
}

test "the relay won't start unless each name has exactly one of the three roles" {
  entries = each(
    "eve 0 secret-token-of-eve",
    "eve 4 secret-token-of-eve",
    "eve 1 secret-token-of-eve\neve 3 second-token-of-eve",
    "eve 3 secret-token-of-eve\neve 0 second-token-of-eve",
  )
  with_server_stopped("{staff_file}\n{entries}\n", () => {
    relay = scenarios.start_command("--listen 127.0.0.1:8090 --staff staff.txt --data data")
    expect relay.wait_for_exit(10s) == 2
    expect relay.stderr().lines() == [`error: "eve" needs exactly one of the roles 1, 2 and 3`]
    expect relay.stdout() == ""
  })
}

test "a token is never logged or saved" {
  with_server(() => {
    since = checkpoint()
    sign_in(["cora"])
    run("cora", ["OPEN A"])
    expect send("cora", "HELLO secret-token-of-cora") == ["ERR unknown_command"]
    expect hello("stranger", "corra") == ["BYE denied"]
    send_sigterm()
    expect since.places_reached("secret-token") == []
    expect scenarios.count_writes_containing("secret-token") == 0
  })
}

test "a stranger is turned away, and their later lines aren't run" {
  first_line = each("HELLO guess", "HELLO", "OPEN A", "")
  with_server(() => {
    reply = write_bytes("stranger", "{first_line}\nHELLO secret-token-of-cora\n", 1s)
    expect reply.bytes() == "BYE denied\n"
    expect reply.is_closed()
  })
}

test "a second sign-in ends the first session, and keeps its claims" {
  with_server(() => {
    sign_in(["ana", "ben"])
    expect send("ana", "CLAIM 64") == ["OK"]
    expect hello("laptop", "ana") == ["OK ana specialist"]
    expect receive("ana") == ["BYE replaced"]
    close("ana")
    expect receive("ben") == []
    expect send("ben", "CLAIM 64") == ["ERR taken"]
  })
}

test "a claim that races a second sign-in doesn't outlive both connections" {
  with_server(() => {
    sign_in(["ana", "ben"])
    _ = simulate(
      only: [],
      () => tasks.all(
        () => send("ana", "CLAIM 64"),
        () => {
          expect hello("laptop", "ana") == ["OK ana specialist"]
          close("laptop")
        },
      ),
    )
    wait(1s)
    expect send("ben", "CLAIM 64") == ["OK"]
  })
}

// ## Reading lines

test "a slip of the keyboard doesn't end a session" {
  with_server(() => {
    sign_in(["cora"])
    expect send("cora", "OPNE A") == ["ERR unknown_command"]
    expect send("cora", "OPEN {"A".repeat(17_000)}") == ["ERR too_long"]
    expect send("cora", "OPEN A\r") == ["OK"]
  })
}
