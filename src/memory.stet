// Decides who may use the last of the memory, so that the staff can always get in to free some.
//
// The store always accepts a change that adds nothing. It refuses others from 75% of the limit,
// apart from small ones. Those that call `allow_when_full`, as a claim does, work until 77%. Those
// that also remove rows, as an answer does, work until 80%, so they have to be stopped here.
//
// Only commands are ever held back. The relay's own changes, in sessions.stet and eraser.stet, all
// call `allow_when_full`.
import error
import runtime
import serving
import server/config
import server/rules
import ./protocol { Command }
import ./sessions
import ./staff { Person, Roster }
import ./state { database, jobs_per_change, State }
import ./values { JobNumber }

pub type Level =
  | spare
  | full   // Nothing new is begun, but the work in hand goes on.
  | spent  // What's left is for signing in, first claims and clearing up.

const store_full_percent = 75
const store_reserve_percent = 77

// The data stops growing in time to leave this much for code and connections. It only matters under
// a limit of 40M.
const overhead_bytes = 9 << 20

// The relay won't start with less than this for them. It's the smaller of the two, so that data
// which has filled a limit still opens under it.
const min_startup_overhead_bytes = 7 << 20

// This is for over 2,000 long answers. With a large limit, the store's reserve has room for more.
const min_answer_reserve_bytes = 1_152 << 10

// Rows take more memory until the store has packed them.
const slack_bytes = 384 << 10

const connection_bytes = 16 << 10
const assured_claims = 50
const max_name_size = 255
const max_bytes_owed = connection_bytes + assured_claims * claim_bytes(max_name_size)
const page_bytes = 4 << 10

// ## Commands

// Whether a command may be saved at this level, given the state before it. The store may still
// refuse it.
pub fn Level.admits(self, state: State, sender: Person, command: Command) -> Bool {
  match command {
    :delete(_) | :remove(_, _) | :finish(_) | :release(_) => true
    :add_claim(prefix) => self is :spare
      or state.dispatch.claims.count_of(sender.name) < assured_claims
      or state.dispatch.claims.owner(prefix) is not none
    :open(_) | :add(_, _, _) => self is :spare
    :amend(invoice, line, goods) =>
      self is not :spent or state.lines.get((sender.name, invoice, line))?.goods == goods
    :answer(_, _) | :ask(_, _) | :recode(_, _) | :split(_, _) => self is not :spent
    :reply(_, _) | :reopen(_) | :dispute(_, _, _, _) => self is not :spent
  }
}

// Whether the command's change should call `allow_when_full`. Without a claim nobody can answer,
// and it's finished invoices that free memory.
pub fn may_use_store_reserve(command: Command) -> Bool { command is :add_claim(_) }

// ## Starting

// Adds the rows that aren't saved, but mustn't be refused later. It fails if the staff don't fit,
// since a relay that couldn't let a clerk sign in and delete an invoice mustn't listen.
pub fn reserve_at_startup(roster: Roster) {
  seat_staff(roster)

  // The relay has to start even so, or nobody could delete an invoice.
  reserve_room_for_holders() catch failure {
    Log.line("couldn't keep room for every job's holder: {failure}")
  }
}

fn seat_staff(roster: Roster) {
  too_little = config.invalid("STET_MEMORY", "it's too little for this data, so raise it")
  needed = min_startup_overhead_bytes + cap_staff_share(roster.roles.size * connection_bytes)
  if not is_within(percent: 100, extra_bytes: needed) { fail too_little }
  for name, role in roster.roles {
    sessions.add_seat(Person { name, role }) catch error.Error { cause: :no_memory, .. } {
      fail too_little
    }
  }
}

// Holders aren't saved, so the room for them has to be taken again before new lines can use it.
fn reserve_room_for_holders() {
  var last: JobNumber? = none
  loop {
    // A list of all the jobs would itself take some of that room.
    batch = database.state().dispatch.jobs_after(last, jobs_per_change)
    last = batch.last() else return
    database.change(rules.no_caller(), (state, _) => state.dispatch.reserve_room(batch))
  }
}

// ## Measuring

pub fn level(roster: Roster) -> Level {
  // This nearly always saves looking at each person.
  if level_if_staff_need(roster.roles.size * max_bytes_owed) is :spare { return :spare }

  state = database.state()
  var staff_bytes = 0
  for name, role in roster.roles { staff_bytes += bytes_owed_to(state, Person { name, role }) }

  level_if_staff_need(staff_bytes)
}

fn level_if_staff_need(staff_bytes: Int) -> Level {
  kept = cap_staff_share(staff_bytes) + slack_bytes
  if not can_set_aside(kept) { return :spent }
  if not can_set_aside(kept + min_answer_reserve_bytes) { return :full }
  if is_within(store_full_percent, extra_bytes: 0) { :spare } else { :full }
}

// What a person may still need, however full memory is.
fn bytes_owed_to(state: State, person: Person) -> Int {
  to_connect = if state.is_signed_in(person.name) { 0 } else { connection_bytes }
  if person.role is not :specialist { return to_connect }
  claims_left = max(assured_claims - state.dispatch.claims.count_of(person.name), 0)
  to_connect + claims_left * claim_bytes(person.name.size)
}

// A claim's row and its index entry each have the name.
fn claim_bytes(name_size: Int) -> Int { 2 * name_size + 256 }

// However large the staff is, it leaves most of the memory for invoices.
fn cap_staff_share(staff_bytes: Int) -> Int {
  limit = runtime.read(:memory_limit) else return staff_bytes
  min(staff_bytes, limit / 4)
}

// Whether that many more bytes would be accepted by the store's reserve, and leave the overhead.
fn can_set_aside(bytes: Int) -> Bool {
  is_within(store_reserve_percent, extra_bytes: bytes)
    and is_within(percent: 100, extra_bytes: bytes + overhead_bytes)
}

// Whether the data and those extra bytes would be within this much of the limit.
fn is_within(percent: Int, extra_bytes: Int) -> Bool {
  not serving.lasts_past(percent, extra_bytes.ceil_div(page_bytes))
}
