// A clerk's dispute withdraws answers, and has their parts asked about again.
part proofs/disputes

import ./dispatch { Dispatch }
import ./invariants
import ./invoices
import ./jobs { Dispute, Job }
import ./lines { Line, Part }
import ./refusal { Refusal }
import ./routing { Visit }
import ./state { State }
import ./values { Code, JobNumber, LineKey, Remark }

// What a DISPUTE says.
pub data Complaint { line: LineKey, code: Code, reason: Remark }

pub fn dispute(edit state: State, complaint: Complaint) {
  claim if succeeds { invariants.are_kept(old state, state) }
  claim if succeeds {
    state.dispatch.only_starts_or_ends_jobs((old state).dispatch)
  }

  claim if succeeds { is_carried_out(old state, state, complaint) }
  claim state.has_same_lines_but(old state, complaint.line)

  invoices.check_amendable(state, complaint.line)
  var line = state.lines.get(complaint.line) else fail Refusal.missing
  if not line.parts.any(part => part.is_answered_under(complaint.code)) { fail Refusal.missing }
  withdraw_answers(edit state.dispatch, edit line, complaint)
  state.set_line(complaint.line, line)
  proof dispute_stays_valid(old state, state, complaint)
}

fn withdraw_answers(edit dispatch: Dispatch, edit line: Line, complaint: Complaint) {
  claim if succeeds {
    dispatch.routes_by_same_claims(old dispatch) and dispatch.only_starts_or_ends_jobs(old dispatch)
  }

  claim if succeeds {
    is_withdrawal(old dispatch, dispatch, old line, line, complaint, line.parts.size)
  }

  for index in 0..line.parts.size {
    invariant is_withdrawal(old dispatch, dispatch, old line, line, complaint, index)

    if line.parts[index].is_answered_under(complaint.code) {
      job = ask_again(edit dispatch, line.version, line.parts[index], complaint)
      line.withdraw_answer(index, job)
    }
  }
}

fn ask_again(edit dispatch: Dispatch, version: Int, part: Part, complaint: Complaint) -> JobNumber {
  claim if succeeds {
    result == (old dispatch).last_number() + 1 and dispatch.last_number() == result
  }

  claim if succeeds { asks_again(dispatch, result, version, part, complaint) }
  claim if succeeds { dispatch.has_same_jobs_but(old dispatch, result) }
  claim if succeeds {
    dispatch.routes_by_same_claims(old dispatch) and dispatch.only_starts_or_ends_jobs(old dispatch)
  }

  answer = part.answer else panic("the part is answered")
  answered = Job {
    line: complaint.line,
    version,
    goods: part.goods,
    trail: dispatch.trail_of(part.job),
    dispute: Dispute { author: answer.author, answer: answer.text, reason: complaint.reason },
  }

  number = dispatch.start(answered.successor(answer.author, part.goods))
  if dispatch.conversation(part.job) is some(replies) { dispatch.set_conversation(number, replies) }
  dispatch.forget(part.job)
  number
}

// ## Terms for claims

pub spec fn is_carried_out(before: State, after: State, complaint: Complaint) -> Bool {
  was = before.lines.row(complaint.line) else return false
  line = after.lines.row(complaint.line) else return false
  is_withdrawal(before.dispatch, after.dispatch, was, line, complaint, was.parts.size)
}

// Of the first `done` parts, those that were answered under that code now wait for new jobs, in
// order. Nothing else about the line has changed, and no other job has started or ended.
spec fn is_withdrawal(
  before: Dispatch,
  after: Dispatch,
  was: Line,
  line: Line,
  complaint: Complaint,
  done: Int,
) -> Bool {
  last = before.last_number()
  line.version == was.version
    and line.goods == was.goods
    and line.parts.size == was.parts.size
    and last <= after.last_number()
    and (every at, part in line.parts {
      if at < done and is_named(was.parts[at], complaint) {
        part.answer is none
          and part.goods == was.parts[at].goods
          and last < part.job <= after.last_number()
          and asks_again(after, part.job, line.version, was.parts[at], complaint)
          and every earlier in 0..at {
            if is_named(was.parts[earlier], complaint) { line.parts[earlier].job < part.job }
          }
      } else {
        part == was.parts[at]
      }
    })
    and every number: JobNumber {
      if last < number <= after.last_number() {
        after.subject(number)?.line == complaint.line and line.awaits(number)
      } else {
        after.subject(number) == before.subject(number)
      }
    }
}

spec fn is_named(part: Part, complaint: Complaint) -> Bool {
  part.answer is not none and part.goods.code == complaint.code
}

// The job is about that part, shows its answer and the reason, and has been passed on by the
// author.
spec fn asks_again(
  dispatch: Dispatch,
  number: JobNumber,
  version: Int,
  part: Part,
  complaint: Complaint,
) -> Bool {
  job = dispatch.subject(number) else return false
  answer = part.answer else return false
  job.line == complaint.line
    and job.version == version
    and job.goods == part.goods
    and job.trail.last() == Visit { name: answer.author, code: part.goods.code }
    and job.dispute
      == Dispute { author: answer.author, answer: answer.text, reason: complaint.reason }
}
