// Decides who may use the last of the memory, so that the staff can always get in to free some.
//
// The store always accepts a change that adds nothing. It refuses others from 75% of the limit,
// apart from small ones. Those that call `allow_when_full`, as a claim does, work until 77%. Those
// that also remove rows, as an answer does, work until 80%, so they have to be stopped here.
import runtime
import serving
import ./protocol { Command }
import ./staff { Person, Roster }
import ./state { database, State }

pub type Level =
  | spare
  | full   // Nothing new is begun, but the work in hand goes on.
  | spent  // What's left is for signing in, first claims and clearing up.

const store_full_percent = 75
const store_reserve_percent = 77

// Code and connections need this much beside the data. It only matters under a limit of 40M.
const running_bytes = 9 << 20
const least_running_bytes = 7 << 20

// This is for over 2,000 long answers. With a large limit, the store's reserve has room for more.
const least_work_bytes = 1_152 << 10

// Rows take more memory until the store has packed them.
const slack_bytes = 384 << 10

const connection_bytes = 16 << 10
const assured_claims = 50
const max_name_size = 255
const max_room_per_person = connection_bytes + assured_claims * claim_bytes(max_name_size)
const page_bytes = 4 << 10

pub fn level(roster: Roster) -> Level {
  // This nearly always saves looking at each person.
  if level_keeping(roster.roles.size * max_room_per_person) is :spare { return :spare }

  state = database.state()
  var staff_bytes = 0
  for name, role in roster.roles { staff_bytes += room_for(state, Person { name, role }) }

  level_keeping(staff_bytes)
}

fn level_keeping(staff_bytes: Int) -> Level {
  kept = affordable(staff_bytes) + slack_bytes
  if not has_room_for(kept) { return :spent }
  if has_room_for(kept + least_work_bytes) and fits(0, store_full_percent) { :spare } else { :full }
}

// Whether a command may be saved at this level, given the state before it. The store may still
// refuse it.
pub fn Level.admits(self, state: State, sender: Person, command: Command) -> Bool {
  match command {
    :delete(_) | :remove(_, _) | :finish(_) | :release(_) => true
    :add_claim(prefix) => self is :spare
      or state.dispatch.claims.count_of(sender.name) < assured_claims
      or state.dispatch.claims.owner(prefix) is not none
    :open(_) | :add(_, _, _) => self is :spare
    :amend(invoice, line, goods) =>
      self is not :spent or state.lines.get((sender.name, invoice, line))?.goods == goods
    :answer(_, _) | :ask(_, _) | :recode(_, _) | :split(_, _) => self is not :spent
    :reply(_, _) | :reopen(_) | :dispute(_, _, _, _) => self is not :spent
  }
}

pub fn has_room_to_connect(roster: Roster) -> Bool {
  fits(least_running_bytes + affordable(roster.roles.size * connection_bytes), percent: 100)
}

// The bytes that a person may still need, however full memory is.
fn room_for(state: State, person: Person) -> Int {
  to_connect = if state.is_signed_in(person.name) { 0 } else { connection_bytes }
  if person.role is not :specialist { return to_connect }
  claims_left = max(assured_claims - state.dispatch.claims.count_of(person.name), 0)
  to_connect + claims_left * claim_bytes(person.name.size)
}

// A claim's row and its index entry each have the name.
fn claim_bytes(name_size: Int) -> Int { 2 * name_size + 256 }

// However large the staff is, it leaves most of the memory for invoices.
fn affordable(staff_bytes: Int) -> Int {
  limit = runtime.read(:memory_limit) else return staff_bytes
  min(staff_bytes, limit / 4)
}

fn has_room_for(bytes: Int) -> Bool {
  fits(bytes, store_reserve_percent) and fits(bytes + running_bytes, percent: 100)
}

// Whether the data and that many more bytes would be within this much of the limit.
fn fits(bytes: Int, percent: Int) -> Bool {
  not serving.lasts_past(percent, bytes.ceil_div(page_bytes))
}
