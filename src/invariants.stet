// The rules that tie the relay's tables together. `State.rules` has every change prove `are_kept`,
// so nothing here runs. A function that carries out a command claims it too, which keeps each proof
// small, and points to the command at fault.
import ./state { State }
import ./values { JobNumber }

pub spec fn are_kept(before: State, after: State) -> Bool { keeps_numbers(before, after) }

// **Job numbers.** A number means one thing forever. Each open job either asks about what it did
// before, or has a number higher than any that had been given out.
spec fn keeps_numbers(before: State, after: State) -> Bool {
  (was, now) = (before.dispatch, after.dispatch)
  was.last_number() <= now.last_number() and every number: JobNumber {
    now.subject(number) is none
      or now.subject(number) == was.subject(number)
      or was.last_number() < number <= now.last_number()
  }
}
