// The rules that tie the relay's tables together. `State.rules` has every change prove `are_kept`,
// so nothing here runs. A function that carries out a command claims it too, which keeps each proof
// small, and points to the command at fault.
import ./lines { Line, Part }
import ./state { State }
import ./values { invoice_of, InvoiceKey, JobNumber, LineKey, ReviewNumber }

pub spec fn are_kept(before: State, after: State) -> Bool {
  keeps_numbers(before, after)
    and adds_only_to_invoices(before, after)
    and after.dispatch.keeps_routing(before.dispatch)
    and if is_valid(before) { is_valid(after) and is_fair_change(before, after) }
    and if is_valid(before) and before.dispatch.is_routed() { keeps_desks(before, after) }
}

// ## What's true of every state

pub spec fn is_valid(state: State) -> Bool {
  jobs_match_parts(state)
    and reviews_are_complete(state)
    and reviews_are_prompt(state)
    and archive_is_in_step(state)
}

pub proof fn new_state_is_valid() {
  claim is_valid(State {}) and State {}.dispatch.is_routed()
  claim every number: JobNumber { not State {}.dispatch.is_stranded(number) }
}

pub proof fn restarted_state_is_valid(state: State) {
  require is_valid(state)

  spec dispatch = state.dispatch.after_restart()

  claim is_valid(State {
    invoices: state.invoices,
    lines: state.lines,
    archive: state.archive,
    dispatch,
  })

  claim dispatch.is_routed()
  claim every number: JobNumber { not dispatch.is_stranded(number) }
}

// **Jobs and parts.** The open jobs and the unanswered parts match, one for one.
spec fn jobs_match_parts(state: State) -> Bool {
  (every number: JobNumber { has_its_part(state, number) })
    and every key: LineKey { has_its_jobs(state, key) }
}

// An open job is awaited by a part of its line.
spec fn has_its_part(state: State, number: JobNumber) -> Bool {
  job = state.dispatch.subject(number) else return true
  line = state.lines.row(job.line) else return false
  number <= state.dispatch.last_number() and line.awaits(number)
}

// Each unanswered part of a line has an open job of its own, with its line, version and goods.
spec fn has_its_jobs(state: State, key: LineKey) -> Bool {
  line = state.lines.row(key) else return true
  line.has_distinct_jobs() and every part in line.parts {
    if part.answer is none { has_job_for(state, key, line.version, part) }
  }
}

pub spec fn has_job_for(state: State, key: LineKey, version: Int, part: Part) -> Bool {
  state.dispatch.subject(part.job) is some(job)
    and job.line == key
    and job.version == version
    and job.goods == part.goods
}

// **Reviews.** An invoice isn't reviewed while an answer is missing.
spec fn reviews_are_complete(state: State) -> Bool {
  every key: LineKey {
    if state.lines.row(key) is some(line) and state.invoices.row(invoice_of(key)) == :reviewed {
      every part in line.parts { part.answer is not none }
    }
  }
}

// A clerk who has asked for a review is only kept waiting by an open job.
spec fn reviews_are_prompt(state: State) -> Bool {
  every key: InvoiceKey {
    if state.invoices.row(key) == :finished { state.dispatch.is_busy_with(key) }
  }
}

// **The archive.** Apart from a deleted invoice's remains, it only has reviews that were reopened.
// A line that's waiting for an answer is no longer shared with any of them.
pub spec fn archive_is_in_step(state: State) -> Bool {
  (every key: LineKey {
    if state.has_invoice_of(key) { state.archive.is_valid_at(key) }
  })
    and (every key: InvoiceKey {
      if state.invoices.row(key) is none { state.archive.times_reopened(key) == 0 }
    })
    and every number: JobNumber {
      if state.dispatch.subject(number) is some(job) { state.archive.is_unshared(job.line) }
    }
}

// A reviewed invoice's latest review has its lines as they stand, and so only their present
// answers.
pub proof fn latest_review_is_current(state: State, review: ReviewNumber, key: LineKey) {
  require is_valid(state), state.invoices.row(invoice_of(key)) == :reviewed
  require review == state.reviews_issued(invoice_of(key))

  claim state.reviewed_line(review, key) == state.lines.row(key)
}

// ## What's true of every change

pub spec fn is_fair_change(before: State, after: State) -> Bool {
  (every key: LineKey { uses_current_answers(before, after, key) })
    and (every key: LineKey {
      keeps_answers(before, after, key) or loses_only_disputed_answers(before, after, key)
    })
    and keeps_reviews(before, after)
    and opens_empty(before, after)
}

// **Missing invoices.** One that was never opened, or has been deleted, gains no line or edition.
// Whatever it has left can only stay as it is, or go.
spec fn adds_only_to_invoices(before: State, after: State) -> Bool {
  every key: LineKey {
    if after.invoices.row(invoice_of(key)) is none {
      (after.lines.row(key) is none or after.lines.row(key) == before.lines.row(key))
        and (not after.archive.has_line(key)
          or after.archive.has_same_editions(before.archive, key))
    }
  }
}

// **New invoices.** One never inherits a line from a deleted invoice of the same name.
spec fn opens_empty(before: State, after: State) -> Bool {
  every key: LineKey {
    if not before.has_invoice_of(key) and after.has_invoice_of(key) { after.has_no_trace_of(key) }
  }
}

spec fn keeps_desks(before: State, after: State) -> Bool {
  (every number: JobNumber { stays_claimed(before, after, number) })
    and every number: JobNumber { after.dispatch.is_lost_fairly(before.dispatch, number) }
}

// **Claimed jobs.** A specialist holds only jobs that one of their claims matches, apart from those
// that their own hang-up left with them. No job is stranded at startup, so one that is has been
// stranded with the same person ever since their session ended.
spec fn stays_claimed(before: State, after: State, number: JobNumber) -> Bool {
  name = after.dispatch.holder(number) else return true
  hangs_up = before.is_signed_in(name) and not after.is_signed_in(name)
  if after.dispatch.is_stranded(number) {
    before.dispatch.holder(number) == name and (hangs_up or before.dispatch.is_stranded(number))
  }
}

// **Job numbers.** A number means one thing forever. Each open job either asks about what it did
// before, or has a number higher than any that had been given out.
spec fn keeps_numbers(before: State, after: State) -> Bool {
  (was, now) = (before.dispatch, after.dispatch)
  was.last_number() <= now.last_number() and every number: JobNumber {
    now.subject(number) is none
      or now.subject(number) == was.subject(number)
      or was.last_number() < number <= now.last_number()
  }
}

// **Outdated answers.** Each answer on a line was either on that version already, or is to a job
// that was open until now, and asked about just that line, version and goods.
spec fn uses_current_answers(before: State, after: State, key: LineKey) -> Bool {
  line = after.lines.row(key) else return true
  every part in line.parts {
    part.answer is none
      or has_job_for(before, key, line.version, part)
      or (before.lines.row(key) is some(was)
        and was.version == line.version
        and was.parts.has(part))
  }
}

// **Kept answers.** A line gets a higher version when its goods change. Until then it keeps its
// version, and every answer.
spec fn keeps_answers(before: State, after: State, key: LineKey) -> Bool {
  was = before.lines.row(key) else return true
  line = after.lines.row(key) else return true
  if line.goods != was.goods { return line.version > was.version }
  line.version == was.version
    and every part in was.parts { part.answer is none or line.parts.has(part) }
}

pub spec fn withdraws_no_answer(before: State, after: State) -> Bool {
  every key: LineKey { keeps_answers(before, after, key) }
}

// The one exception is a dispute. Each part then stays as it was, or waits for a new job that shows
// the answer that it lost.
spec fn loses_only_disputed_answers(before: State, after: State, key: LineKey) -> Bool {
  was = before.lines.row(key) else return false
  line = after.lines.row(key) else return false
  line.version == was.version
    and line.goods == was.goods
    and line.parts.size == was.parts.size
    and every at, part in line.parts {
      part == was.parts[at]
        or (part.answer is none
          and part.goods == was.parts[at].goods
          and part.job > before.dispatch.last_number()
          and was.parts[at].answer is some(lost)
          and after.dispatch.subject(part.job) is some(job)
          and job.dispute?.answer == lost.text)
    }
}

// **Final reviews.** Each review stays, with the same lines, until its invoice is deleted. A new
// one is only issued as the invoice becomes reviewed.
spec fn keeps_reviews(before: State, after: State) -> Bool {
  (every key: InvoiceKey { keeps_review_count(before, after, key) })
    and every key: LineKey { keeps_reviewed_line(before, after, key) }
}

spec fn keeps_review_count(before: State, after: State, key: InvoiceKey) -> Bool {
  stage = after.invoices.row(key) else return true
  is_issued = stage == :reviewed and before.invoices.row(key) != :reviewed
  after.reviews_issued(key) == before.reviews_issued(key) + if is_issued { 1 } else { 0 }
}

spec fn keeps_reviewed_line(before: State, after: State, key: LineKey) -> Bool {
  after.invoices.row(invoice_of(key)) is none or every review: ReviewNumber {
    if review <= before.reviews_issued(invoice_of(key)) {
      after.reviewed_line(review, key) == before.reviewed_line(review, key)
    }
  }
}
