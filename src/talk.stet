// Handles one connection. A command gets its reply only once its change is on disk.
import error
import net
import server/listener
import server/rules
import ./commands
import ./eraser
import ./feed { Feed }
import ./invariants
import ./memory
import ./protocol { Command }
import ./refusal { Refusal }
import ./reports { Batch }
import ./sessions { Replaced, Session }
import ./staff { Person, Roster }
import ./state { database, State }

const max_hello_size = 512
const max_command_size = 16_384  // This has room for the largest split.

pub const options: listener.Options = listener.Options {
  files_per_connection: 0,
  read_timeout: 60s,
  shutdown_timeout: 4s,
}

pub fn handle_connection(edit connection: listener.Connection, roster: Roster) {
  connection.mark_idle()
  token = protocol.parse_hello(connection.read_line(max_hello_size))
    else return connection.send("BYE denied\n")
  person = match roster.identify(connection.socket, token) {
    :valid(person) => person
    :invalid => return connection.send("BYE denied\n")
    :try_later => return connection.send("BYE busy\n")
  }

  session = Session(person)
  session.sign_in() catch failure {
    report_down(edit connection, failure)
    if failure.had_no_effect() { session.abandon() }
    return
  }

  serve(edit connection, session, roster) catch e {
    match e {
      listener.EndReason(reason) => fail reason
      Replaced(_) => hang_up(edit connection, "BYE replaced\n")
      error.Error(failure) => report_down(edit connection, failure)
    }
  }
}

fn report_down(edit connection: listener.Connection, failure: error.Error) {
  Log.line("the store failed: {failure}")
  hang_up(edit connection, "BYE down\n")
}

// The client mustn't be kept waiting while its session is signed out.
fn hang_up(edit connection: listener.Connection, goodbye: Str) {
  connection.send(goodbye)
  connection.flush()
  Net.shutdown(connection.socket)
}

fn serve(edit connection: listener.Connection, session: Session, roster: Roster) {
  person = session.person
  connection.idle_timeout = forever  // People wait for each other. TCP keepalive drops a dead peer.
  connection.send("OK {person.name} {person.role.name}\n")

  var feed = Feed(person, database.state())
  loop {
    if not session.is_current(database.state()) { fail Replaced {} }
    notices = feed.next_batch(database.state())
    send_all(edit connection, session, notices)

    news = database.watch(state => not session.is_current(state) or feed.has_news(state))
    connection.mark_idle()  // A shutdown doesn't wait for a connection that is between commands.
    input = connection.read_line_or(
      max_command_size,
      news.key,
      () => news.is_due(),
    ) catch :too_long {
      connection.skip_line()
      connection.send(refusal_line(:too_long))
      continue
    }

    line = input else continue
    reply = respond(session, line, memory.level(roster)) catch e {
      match e {
        Refusal(reason) => Batch { text: refusal_line(reason) }
        error.Error(failure) if failure.had_no_effect() => Batch { text: refusal_line(:try_later) }
        error.Error(failure) => fail failure
        Replaced(_) => fail Replaced {}
      }
    }

    send_all(edit connection, session, reply)
  }
}

fn send_all(edit connection: listener.Connection, session: Session, take first: Batch) {
  var batch = first
  loop {
    connection.send(batch.text)
    rest = batch.rest else return

    // A later session may have changed the invoice, and a part of it mustn't pass for the whole.
    state = database.state()
    if not session.is_current(state) { fail Replaced {} }
    batch = rest.next_batch(state)
  }
}

fn respond(session: Session, line: [u8], level: memory.Level) -> Batch {
  person = session.person
  match protocol.parse(person.role, line) {
    :query(query) => commands.look_up(database.state(), person, query)
    :command(command) => {
      carry_out(session, command, level)
      Batch { text: "OK\n" }
    }
  }
}

fn carry_out(session: Session, command: Command, level: memory.Level) {
  name = session.person.name
  if command is :open(invoice) { eraser.finish_erasing((name, invoice)) }
  database.change(rules.no_caller(), (state, tx) => {
    if memory.may_use_store_reserve(command) { tx.allow_when_full() }
    apply(edit state, session, command, level)
  })

  if command is :delete(invoice) { eraser.finish_erasing((name, invoice)) }
}

fn apply(edit state: State, session: Session, command: Command, level: memory.Level) {
  claim if succeeds { invariants.are_kept(old state, state) }

  // However short memory is, the relay itself never refuses a clerk's DELETE of her invoice.
  claim if command is :delete(invoice) and session.is_current(old state) {
    succeeds == ((old state).invoices.row((session.person.name, invoice)) is not none)
  }

  if not session.is_current(state) { fail Replaced {} }

  // A command that's wrong is told so, even if there'd be no room for it.
  is_admitted = level.admits(state, session.person, command)
  commands.run(edit state, session.person, command)
  if not is_admitted { fail Refusal.try_later }
}

fn refusal_line(reason: Refusal) -> Text { "ERR {reason.name}\n" }

// The listener calls this whenever a connection ends, unless handle_connection returned normally.
pub fn send_goodbye(socket: net.Conn, reason: listener.EndReason) {
  match reason {
    :full => _ = Net.write(socket, "BYE busy\n")
    :draining => _ = Net.write(socket, "BYE stopping\n")
    :idle | :too_long | :stopped(_) | :closed | :aborted => {}
  }
}
