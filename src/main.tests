// These tests run the real main on a simulated network, disk and clock.
import tasks
import server/scenarios {
  checkpoint, close, power_loss, send_sigterm, set_disk_fault, start, wait, write_bytes,
}

with scenarios

const staff_file = """
  cora 1 secret-token-of-cora
  carl 1 secret-token-of-carl
  ana 2 secret-token-of-ana
  ben 2 secret-token-of-ben
  sue 3 secret-token-of-sue
  sam 3 secret-token-of-sam
  """

fn with_server(scenario: fn()) {
  scenarios.run(
    main,
    settings: ["--listen", "127.0.0.1:8090", "--staff", "staff.txt", "--data", "data"],
    files: [("staff.txt", staff_file)],
    scenario,
  )
}

// Sends a line on the named connection, which stays open, and returns the lines that arrive.
fn send(connection: Str, line: Str) -> List<Text> { exchange(connection, "{line}\n") }

fn receive(connection: Str) -> List<Text> { exchange(connection, "") }

fn exchange(connection: Str, text: Str) -> List<Text> {
  write_bytes(connection, text, 1s).bytes().utf8_lossy().lines().map(line => copy line)
}

// Sends commands that all have to be accepted.
fn run(connection: Str, lines: [Str]) {
  for line in lines { expect send(connection, line)[0] == "OK" }
}

// Signs each person in, on a connection that has their name.
fn sign_in(names: [Str]) {
  for name in names { expect hello(name, name)[0].starts_with("OK {name} ") }
}

fn hello(connection: Str, name: Str) -> List<Text> {
  send(connection, "HELLO secret-token-of-{name}")
}

test "a token decides a person's name and role" {
  with_server(() => {
    expect hello("a", "cora") == ["OK cora clerk"]
    expect hello("b", "ana") == ["OK ana specialist"]
    expect hello("c", "sue") == ["OK sue supervisor"]
    expect send("b", "OPEN A") == ["ERR unknown_command"]
  })
}

test "a stranger is turned away, and their later lines aren't run" {
  first_line = each("HELLO guess", "HELLO", "OPEN A", "")
  with_server(() => {
    reply = write_bytes("stranger", "{first_line}\nHELLO secret-token-of-cora\n", 1s)
    expect reply.bytes() == "BYE denied\n"
    expect reply.is_closed()
  })
}

test "a slip of the keyboard doesn't end a session" {
  with_server(() => {
    sign_in(["cora"])
    expect send("cora", "OPNE A") == ["ERR unknown_command"]
    expect send("cora", "OPEN {"A".repeat(17_000)}") == ["ERR too_long"]
    expect send("cora", "OPEN A\r") == ["OK"]
  })
}

test "each clerk has their own invoices, which survive a power failure" {
  with_server(() => {
    sign_in(["cora"])
    expect send("cora", "OPEN A") == ["OK"]

    power_loss()
    start([])
    sign_in(["carl"])
    expect send("carl", "OPEN A") == ["OK"]
    expect hello("again", "cora") == ["OK cora clerk"]
    expect send("again", "OPEN A") == ["ERR exists"]
  })
}

test "a shutdown doesn't wait for an idle client" {
  with_server(() => {
    sign_in(["cora"])
    since = checkpoint()
    send_sigterm()
    expect since.exit_codes() == [0]
    elapsed_ms = checkpoint().at - since.at
    expect elapsed_ms < 1000
    expect receive("cora") == ["BYE stopping"]
  })
}

test "of two specialists who claim a prefix at once, one gets it" {
  with_server(() => {
    sign_in(["ana", "ben"])
    replies = simulate(only: [], () => tasks.map(["ana", "ben"], name => send(name, "CLAIM 64")[0]))
    expect replies.sorted() == ["ERR taken", "OK"]
  })
}

test "a claim ends with its connection" {
  with_server(() => {
    sign_in(["ana", "ben"])
    expect send("ana", "CLAIM 64") == ["OK"]
    close("ana")
    expect receive("ben") == []
    expect send("ben", "CLAIM 64") == ["OK"]
  })
}

test "a second sign-in ends the first session, and keeps its claims" {
  with_server(() => {
    sign_in(["ana", "ben"])
    expect send("ana", "CLAIM 64") == ["OK"]
    expect hello("laptop", "ana") == ["OK ana specialist"]
    expect receive("ana") == ["BYE replaced"]
    close("ana")
    expect receive("ben") == []
    expect send("ben", "CLAIM 64") == ["ERR taken"]
  })
}

test "a job is pushed to its specialist, and to the next best if that one hangs up" {
  with_server(() => {
    sign_in(["cora", "ana", "ben"])
    run("ana", ["CLAIM 6403"])
    run("ben", ["CLAIM 64"])
    run("cora", ["OPEN A", "ADD A 1 6403 10 100 shoes"])
    expect receive("ana") == ["JOB 1 cora A 1 v1 6403 10 100.00 shoes"]
    expect receive("ben") == []

    set_disk_fault(each(:ok, :full), optional: true)  // Handing a job on needs no disk.
    close("ana")
    expect receive("ben") == ["JOB 1 cora A 1 v1 6403 10 100.00 shoes"]
  })
}

test "a hang-up that sends a job to a supervisor outlasts a full disk" {
  with_server(() => {
    sign_in(["cora", "ana", "ben", "sue"])
    run("ana", ["CLAIM 64"])
    run("cora", ["OPEN A", "ADD A 1 6403 10 100 shoes"])
    run("ben", ["CLAIM 6403"])
    _ = receive("ana")
    run("ana", ["RECODE 1 6403"])

    set_disk_fault(:full)
    close("ben")
    wait(1m)
    set_disk_fault(:ok)
    wait(1m)
    expect receive("sue") == ["JOB 2 cora A 1 v1 6403 10 100.00 shoes", "VIA 2 ana 6403"]
  })
}
