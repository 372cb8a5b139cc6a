// A person has one session at a time. Signing in again takes over the old one's claims and jobs, so
// a dead connection never locks its owner out.
import server/rules
import ./staff { Person }
import ./state { database, SessionId, State }

// However a connection ends, its Session is dropped.
pub unique type Session { pub readonly person: Person, id: SessionId } cleanup sign_out(person, id)

// The person has signed in on another connection.
pub data Replaced {}

pub fn sign_in(person: Person) -> Session {
  // This is built first, since the task may be stopped while the change is being made.
  session = Session { person, id: Random.bytes(16) }
  database.change(rules.no_caller(), (state, tx) => {
    tx.allow_when_full()
    state.sessions.put(person.name, session.id)
  })

  session
}

pub fn Session.is_current(self, state: State) -> Bool { state.sessions.get(@person.name) == @id }

fn sign_out(person: Person, id: SessionId) {
  database.change(rules.no_caller(), (state, tx) => {
    if state.sessions.get(person.name) != id { return }
    tx.allow_when_full()
    state.sessions.remove(person.name)
    state.dispatch.release_all(person.name)
  }) catch failure {
    Log.line("couldn't release the claims of {person.name}: {failure}")
  }
}
