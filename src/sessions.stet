// A person has one session at a time. Signing in again takes over the old one's claims and jobs, so
// a dead connection never locks its owner out.
import tasks
import server/listener
import server/rules
import ./dispatch { Dispatch }
import ./staff { Person }
import ./state { database, jobs_per_change, Seat, SessionId, State }
import ./values { JobNumber }

const id_size = 16

// However a connection ends, its Session is dropped. That waits until the store works.
pub unique type Session { pub readonly person: Person, id: SessionId } cleanup sign_out(person, id)

// The person has signed in on another connection.
pub data Replaced {}

// Adds the rows that a person would otherwise need when they first sign in or get a job.
pub fn add_seat(person: Person) {
  database.change(rules.no_caller(), (state, tx) => {
    tx.allow_when_full()  // The relay may be starting with its memory full.
    state.seats.put(person.name, Seat { session: List.filled(id_size, u8(0)), is_taken: false })
    if person.role is :specialist { state.dispatch.enroll(person.name) }
  })
}

fn taken_by(session: SessionId) -> Seat { Seat { session, is_taken: true } }

// A session is built before it's signed in, since the task may be stopped during that change.
pub fn Session.new(person: Person) -> Session { Session { person, id: Random.bytes(id_size) } }

pub fn Session.sign_in(self) {
  database.change(rules.no_caller(), (state, tx) => {
    tx.allow_when_full()  // A clerk has to get in to delete anything.
    state.seats.put(@person.name, taken_by(@id))
  })
}

// Drops a session that was never signed in, without waiting for the store.
pub fn Session.abandon(take self) { @cancel_cleanup() }

pub fn Session.is_current(self, state: State) -> Bool {
  state.seats.get(@person.name) == taken_by(@id)
}

// This keeps trying while the store is failing, or jobs would stay with someone who has gone.
fn sign_out(person: Person, id: SessionId) {
  tasks.uncanceled(forever, () => {
    // Claims aren't saved, so a shutdown ends them all without handing their jobs around.
    while not listener.is_stopping() {
      end_session(person, id) catch failure {
        Log.line("couldn't sign {person.name} out yet: {failure}")
        _ = tasks.sleep(2s)
        continue
      }

      return
    }
  })
}

fn end_session(person: Person, id: SessionId) {
  // Nothing but a failure or a shutdown stops it before it has been through all the person's jobs.
  claim if succeeds and not listener.is_stopping returned true {
    any Dispatch.jobs_of(_, name) returned held {
      name == person.name and every number in held {
        any hand_on(handed) returned _ { handed.has(number) }
      }
    }
  }

  database.change(rules.no_caller(), (state, tx) => {
    if state.seats.get(person.name) != taken_by(id) { return }
    tx.allow_when_full()  // Someone who has gone mustn't keep their claims.
    state.seats.put(person.name, Seat { session: id, is_taken: false })
    state.dispatch.end_claims(person.name)
  })

  // This is done even if the session had ended, since an earlier try may have stopped partway.
  numbers = database.state().dispatch.jobs_of(person.name)
  for batch in numbers.chunks(jobs_per_change) {
    invariant every number in numbers {
      (any rest in _rest.remaining() { rest.has(number) })
        or any hand_on(handed) returned _ { handed.has(number) }
    }

    if listener.is_stopping() { return }
    hand_on(batch)
  }
}

fn hand_on(batch: [JobNumber]) {
  database.change(rules.no_caller(), (state, tx) => {
    tx.allow_when_full()  // Sending a job to the supervisors adds to what's saved.
    state.dispatch.hand_on(batch)
  })
}
