// A relay for tests, with no network and no disk.
import ./commands
import ./feed { Feed }
import ./invoices
import ./protocol
import ./reports { Batch }
import ./staff { Person }
import ./state { State }
import ./values { InvoiceKey }

pub type Office { pub state: State = State {}, feeds: Map<Text, Feed> = Map() }

pub fn Office.new() -> Office { Office {} }

// Cora's invoice A has one line, and `holder` has claimed `prefix` and been shown its job, which is
// number 1. Write `goods` as the relay shows them.
pub fn with_line(goods: Str, holder: Str = "ana", prefix: Str = "64", line: Int = 1) -> Office {
  var office = Office()
  office.run(holder, ["CLAIM {prefix}"])
  office.run("cora", ["OPEN A", "ADD A {line} {goods}"])
  expect office.notices(holder) == ["JOB 1 cora A {line} v1 {goods}"]
  office
}

pub fn person(name: Str) -> Person {
  match name {
    "cora" | "carl" => Person { name, role: :clerk }
    "sue" | "sam" => Person { name, role: :supervisor }
    else => Person { name, role: :specialist }
  }
}

fn Office.sign_in(edit self, name: Str) {
  if not @feeds.has(name) { @feeds[name] = Feed(person(name), @state) }
}

// Returns the reply, without its last line break.
pub fn Office.send(edit self, name: Str, line: Str) -> Text {
  @sign_in(name)
  var draft = copy @state
  reply = respond(edit draft, person(name), line) catch e { return "ERR {e.name}" }
  @state = draft
  reply.trim_end()
}

// Sends commands that all have to be accepted.
pub fn Office.run(edit self, name: Str, lines: [Str]) {
  for line in lines { expect @send(name, line).first_bytes(2) == "OK" }
}

pub fn Office.hang_up(edit self, name: Str) {
  @state.dispatch.end_claims(name)
  @state.dispatch.hand_on(@state.dispatch.jobs_of(name))
  _ = @feeds.swap_remove(name)
}

fn respond(edit state: State, sender: Person, line: Str) -> Text {
  match protocol.parse(sender.role, line) {
    :query(query) => whole_text(state, commands.look_up(state, sender, query))
    :command(command) => {
      commands.run(edit state, sender, command)
      if command is :delete(invoice) { erase(edit state, (sender.name, invoice)) }
      "OK\n"
    }
  }
}

// This takes the smallest batches, so that even a small invoice needs several.
pub fn erase(edit state: State, invoice: InvoiceKey) {
  while state.has_remains(invoice) { invoices.erase_remains(edit state, invoice, 1) }
}

fn whole_text(state: State, batch: Batch) -> Text {
  rest = batch.rest else return batch.text
  batch.text + whole_text(state, rest.next_batch(state))
}

// Returns where each unanswered part of Cora's invoice A is, as in "3 specialist ana".
pub fn Office.pending(edit self) -> List<Text> {
  status = @send("cora", "STATUS A")
  status.lines().filter_map(line => line.strip_prefix("PENDING ")).map(rest => copy rest)
}

// Returns the notices that this person hasn't seen yet.
pub fn Office.notices(edit self, name: Str) -> List<Text> {
  @sign_in(name)
  edit feed = @feeds[name]
  var text = ""
  while feed.has_news(@state) { text.add(whole_text(@state, feed.next_batch(@state))) }

  text.lines().map(line => copy line)
}
