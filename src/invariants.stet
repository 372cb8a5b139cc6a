// The rules that tie the relay's tables together. `State.rules` has every change prove `are_kept`,
// so nothing here runs. A function that carries out a command claims it too, which keeps each proof
// small, and points to the command at fault.
import ./lines { Part }
import ./state { State }
import ./values { JobNumber, LineKey }

pub spec fn are_kept(before: State, after: State) -> Bool {
  keeps_numbers(before, after)
    and if is_valid(before) {
      is_valid(after)
        and (every key: LineKey { uses_current_answers(before, after, key) })
        and every key: LineKey { keeps_answers(before, after, key) }
    }
}

// ## What's true of every state

// **Jobs and parts.** The open jobs and the unanswered parts match, one for one.
pub spec fn is_valid(state: State) -> Bool {
  (every number: JobNumber { has_its_part(state, number) })
    and every key: LineKey { has_its_jobs(state, key) }
}

pub proof fn new_state_is_valid() { claim is_valid(State {}) }

// An open job is awaited by a part of its line.
spec fn has_its_part(state: State, number: JobNumber) -> Bool {
  job = state.dispatch.subject(number) else return true
  line = state.lines.row(job.line) else return false
  number <= state.dispatch.last_number() and line.awaits(number)
}

// Each unanswered part of a line has an open job of its own, with its line, version and goods.
spec fn has_its_jobs(state: State, key: LineKey) -> Bool {
  line = state.lines.row(key) else return true
  line.has_distinct_jobs() and every part in line.parts {
    if part.answer is none { has_job_for(state, key, line.version, part) }
  }
}

pub spec fn has_job_for(state: State, key: LineKey, version: Int, part: Part) -> Bool {
  state.dispatch.subject(part.job) is some(job)
    and job.line == key
    and job.version == version
    and job.goods == part.goods
}

// ## What's true of every change

// **Job numbers.** A number means one thing forever. Each open job either asks about what it did
// before, or has a number higher than any that had been given out.
spec fn keeps_numbers(before: State, after: State) -> Bool {
  (was, now) = (before.dispatch, after.dispatch)
  was.last_number() <= now.last_number() and every number: JobNumber {
    now.subject(number) is none
      or now.subject(number) == was.subject(number)
      or was.last_number() < number <= now.last_number()
  }
}

// **Outdated answers.** Each answer on a line was either on that version already, or is to a job
// that was open until now, and asked about just that line, version and goods.
spec fn uses_current_answers(before: State, after: State, key: LineKey) -> Bool {
  line = after.lines.row(key) else return true
  every part in line.parts {
    part.answer is none
      or has_job_for(before, key, line.version, part)
      or (before.lines.row(key) is some(was)
        and was.version == line.version
        and was.parts.has(part))
  }
}

// **Kept answers.** A line gets a higher version when its goods change. Until then it keeps its
// version, and every answer.
spec fn keeps_answers(before: State, after: State, key: LineKey) -> Bool {
  was = before.lines.row(key) else return true
  line = after.lines.row(key) else return true
  if line.goods != was.goods { return line.version > was.version }
  line.version == was.version
    and every part in was.parts { part.answer is none or line.parts.has(part) }
}
