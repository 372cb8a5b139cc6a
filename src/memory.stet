// Decides who may use the last of the memory, so that the staff can always get in to free some.
//
// The store always accepts a change that adds nothing. It refuses others from 75% of the limit,
// apart from small ones: until 77% if they call `allow_when_full`, and until 80% if they remove a
// row. Not far beyond that, the runtime begins to end connections.
import error
import serving
import server/rules
import ./protocol { Command }
import ./staff { Person, Roster }
import ./state { database, State }

pub type Level =
  | spare
  | full   // Nothing new is begun, but the work in hand goes on.
  | spent  // What's left is for signing in and clearing up.

const store_full_percent = 75

// These two count the room that's kept for the staff as used. A small staff's costs invoices none.
const full_percent = 76
const spent_percent = 78

// Connections begin to be ended at about 87%.
const start_percent = 84

// However large the staff is, its room doesn't come out of this much.
const unkept_percent = 50

const connection_bytes = 16 << 10
const page_bytes = 4 << 10

pub fn level(roster: Roster) -> Level {
  // This nearly always saves looking at each person.
  if not is_past(store_full_percent, roster.roles.size * connection_bytes) { return :spare }

  state = database.state()
  var kept = 0
  for name, role in roster.roles { kept += room_for(state, Person { name, role }) }

  if is_past(spent_percent, kept) { return :spent }
  if is_past(full_percent, kept) or is_past(store_full_percent, 0) { :full } else { :spare }
}

// Whether a command may be saved at this level, given the state before it. The store may still
// refuse it.
pub fn Level.admits(self, state: State, sender: Person, command: Command) -> Bool {
  match command {
    :delete(_) | :remove(_, _) | :finish(_) | :release(_) | :add_claim(_) => true
    :open(_) | :add(_, _, _) => self is :spare
    :amend(invoice, line, goods) =>
      self is not :spent or state.lines.get((sender.name, invoice, line))?.goods == goods
    :answer(_, _) | :ask(_, _) | :recode(_, _) | :split(_, _) => self is not :spent
    :reply(_, _) | :reopen(_) | :dispute(_, _, _, _) => self is not :spent
  }
}

pub fn has_room_to_connect(roster: Roster) -> Bool {
  not is_past(start_percent, roster.roles.size * connection_bytes)
}

// Makes a small change that may use all of the store's reserve. The pass is a last resort, since it
// has to be written to the disk.
pub inline fn change_in_reserve<E: Copy + Owned>(make_edit: pure fn(edit State) fails E) {
  database.change(rules.no_caller(), (state, tx) => {
    tx.allow_when_full()
    make_edit(edit state)
  }) catch error.Error { cause: :no_memory, .. } {
    database.change(rules.no_caller(), (state, tx) => {
      tx.allow_when_full()
      state.renew_reserve_pass()
      make_edit(edit state)
    })
  }
}

// The bytes that a person may still need, however full memory is.
fn room_for(state: State, person: Person) -> Int {
  if state.is_signed_in(person.name) { 0 } else { connection_bytes }
}

fn is_past(percent: Int, kept: Int) -> Bool {
  serving.lasts_past(unkept_percent, 0) and serving.lasts_past(percent, kept.ceil_div(page_bytes))
}
