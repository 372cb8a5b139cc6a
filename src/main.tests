// What the tests in scenes/ share. Each runs the real main on a simulated network, disk and clock.
import server/scenarios {
  close, kill, power_loss, send_sigterm, start, write_bytes, write_bytes_until,
}

// ## Starting and stopping

pub const staff_file = """
  # name role token
  cora 1 secret-token-of-cora
  carl 1 secret-token-of-carl
  ana 2 secret-token-of-ana
  ben 2 secret-token-of-ben
  cy 2 secret-token-of-cy
  sue 3 secret-token-of-sue
  sam 3 secret-token-of-sam
  """

pub fn with_server(scenario: fn()) {
  scenarios.run(
    main,
    settings: ["--listen", "127.0.0.1:8090", "--staff", "staff.txt", "--data", "data"],
    files: [("staff.txt", staff_file)],
    scenario,
  )
}

// The scenario has to start the relay itself, and `staff` is its staff file.
pub fn with_server_stopped(staff: Str, scenario: fn()) {
  scenarios.run(main, autostart: false, files: [("staff.txt", staff)], scenario)
}

// Ana has been sent job 1, which is the only line of an invoice that Cora has finished.
pub fn with_one_job(scenario: fn()) {
  with_server(() => {
    sign_in(["cora", "ana"])
    run("cora", ["OPEN A", "ADD A 1 6403 10 100 shoes", "FINISH A"])
    run("ana", ["CLAIM 64"])
    scenario()
  })
}

// What Cora is sent once Ana has answered that job with "fine".
pub const review: List<Text> = [
  "REVIEW A",
  "LINE 1 v1 6403 10 100.00 shoes",
  "PART 6403 10 100.00 shoes",
  "ANSWER ana fine",
  "END A",
]

pub type Outage = shutdown | crash | power_cut

// Starts the relay again, and lets go of the connections that it had.
pub fn restart(outage: Outage, connections: [Text]) {
  match outage {
    :shutdown => send_sigterm()
    :crash => kill()
    :power_cut => power_loss()
  }

  for connection in connections { close(connection) }
  start([])
}

// ## Talking to the relay

// Signs each person in, on a connection that has their name.
pub fn sign_in(names: [Str]) {
  for name in names { expect hello(name, name)[0].starts_with("OK {name} ") }
}

pub fn hello(connection: Str, name: Str) -> List<Text> {
  send(connection, "HELLO secret-token-of-{name}")
}

// Sends a line on the named connection, which stays open, and returns the lines that arrive.
pub fn send(connection: Str, line: Str) -> List<Text> { exchange(connection, "{line}\n") }

pub fn receive(connection: Str) -> List<Text> { exchange(connection, "") }

pub fn exchange(connection: Str, text: Str) -> List<Text> {
  write_bytes(connection, text, 1s).bytes().utf8_lossy().lines().map(line => copy line)
}

// Sends commands that all have to be accepted.
pub fn run(connection: Str, lines: [Str]) {
  for line in lines { expect send(connection, line)[0] == "OK" }
}

// Like `run`, but it doesn't wait for each reply before it sends the next command.
pub fn run_at_once(connection: Str, lines: [Text]) {
  reply = write_bytes_until(
    connection,
    lines.join("\n") + "\n",
    30s,
    so_far => count_oks(so_far) == lines.size,
  )
  expect count_oks(reply) == lines.size
}

fn count_oks(reply: scenarios.Reply) -> Int { reply.bytes().utf8_lossy().count("OK\n") }
