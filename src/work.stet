// What a specialist or a supervisor does with a job.
part proofs/work

import ./conversation { Conversation, Exchange }
import ./dispatch { Dispatch }
import ./invariants
import ./invoices
import ./jobs { Job, Subject }
import ./lines { Answer, Line, Share }
import ./refusal { Refusal }
import ./splits { Portion }
import ./staff { Person }
import ./state { State }
import ./values { Code, Goods, invoice_of, JobNumber, LineKey, Remark }

pub fn answer(edit state: State, sender: Person, number: JobNumber, text: Remark) {
  claim if succeeds { invariants.are_kept(old state, state) }
  claim if succeeds {
    state.dispatch.only_starts_or_ends_jobs((old state).dispatch)
  }

  claim if succeeds { invariants.withdraws_no_answer(old state, state) }
  claim stays_within_job(old state, state, sender, number)
  claim state.has_same_stages_but_review_of(old state, (old state).dispatch.subject(number)?.line)

  // An answer is taken from whoever holds the job and nobody else, and is saved in their name.
  claim if invariants.is_valid(old state) { succeeds == holds(old state, sender, number) }
  claim if succeeds { is_answered(old state, state, sender, number, text) }

  job = held_job(state, sender, number)
  var line = line_of(state, job)
  line.answer(number, Answer { version: job.version, author: sender.name, text })
  state.lines.put(job.line, line)
  state.dispatch.settle(number)
  invoices.review_if_complete(edit state, invoice_of(job.line))
}

pub fn ask(edit state: State, sender: Person, number: JobNumber, question: Remark) {
  claim if succeeds { invariants.are_kept(old state, state) }
  claim if succeeds {
    state.dispatch.only_starts_or_ends_jobs((old state).dispatch)
  }

  claim if succeeds { is_asked(old state, state, sender, number, question) }

  (clerk, _, _) = held_job(state, sender, number).line
  var conversation = state.dispatch.conversation(number) else Conversation(clerk)
  conversation.ask(sender.name, question)
  state.dispatch.set_conversation(number, conversation)
}

pub fn recode(edit state: State, sender: Person, number: JobNumber, code: Code) {
  claim if succeeds { invariants.are_kept(old state, state) }
  claim if succeeds {
    state.dispatch.only_starts_or_ends_jobs((old state).dispatch)
  }

  claim if succeeds { invariants.withdraws_no_answer(old state, state) }
  claim stays_within_job(old state, state, sender, number)
  claim if succeeds {
    (old state).dispatch.subject(number) is some(was)
      and is_passed_on(old state, state, was, sender, [Goods { ..was.goods, code }])
  }

  job = held_job(state, sender, number)
  pass_on(edit state, sender, number, [Goods { ..job.goods, code }])
}

pub fn split(edit state: State, sender: Person, number: JobNumber, portions: [Portion]) {
  claim if succeeds { invariants.are_kept(old state, state) }
  claim if succeeds {
    state.dispatch.only_starts_or_ends_jobs((old state).dispatch)
  }

  claim if succeeds { invariants.withdraws_no_answer(old state, state) }
  claim stays_within_job(old state, state, sender, number)
  claim if succeeds { is_split(old state, state, sender, number, portions) }

  job = held_job(state, sender, number)
  pass_on(edit state, sender, number, splits.fill_in_values(job.goods.value, portions))
}

// Ends a job, and starts one for each of `parts`.
fn pass_on(edit state: State, sender: Person, number: JobNumber, parts: [Goods]) {
  claim if succeeds { invariants.are_kept(old state, state) }
  claim if succeeds {
    state.dispatch.only_starts_or_ends_jobs((old state).dispatch)
  }

  claim if succeeds { invariants.withdraws_no_answer(old state, state) }
  claim stays_within_job(old state, state, sender, number)
  claim if succeeds {
    (old state).dispatch.subject(number) is some(was)
      and is_passed_on(old state, state, was, sender, parts)
  }

  job = held_job(state, sender, number)

  // A command has room for 2,000 parts, and each would get a copy of the trail and the replies.
  if parts.size > lines.max_parts { fail Refusal.over_quota }
  replies = state.dispatch.conversation(number)?.without_open_questions()
  state.dispatch.end(number)
  shares = start_successors(edit state.dispatch, job, sender.name, parts, replies)
  var line = line_of(state, job)
  line.divide(number, shares)
  state.lines.put(job.line, line)
  proof division_is_fair(old state, state, number, shares)
}

fn start_successors(
  edit dispatch: Dispatch,
  job: Job,
  name: Str,
  parts: [Goods],
  replies: Conversation?,
) -> List<Share> {
  spec last = (old dispatch).last_number()

  claim if succeeds {
    dispatch.routes_by_same_claims(old dispatch) and dispatch.only_starts_or_ends_jobs(old dispatch)
  }

  claim if succeeds {
    result.size == parts.size and dispatch.last_number() == last + parts.size
  }

  claim if succeeds {
    every at, share in result { share.job == last + 1 + at and share.goods == parts[at] }
  }

  claim if succeeds {
    every number: JobNumber {
      if last < number <= last + parts.size {
        dispatch.subject(number) == job.subject().passed_on(name, parts[number - last - 1])
      } else {
        dispatch.subject(number) == (old dispatch).subject(number)
      }
    }
  }

  var shares = List<Share>()
  for done, goods in parts {
    invariant shares.size == done and dispatch.last_number() == last + done
    invariant every number: JobNumber {
      if last < number <= last + done {
        dispatch.subject(number) == job.subject().passed_on(name, parts[number - last - 1])
      } else {
        dispatch.subject(number) == (old dispatch).subject(number)
      }
    }

    successor = dispatch.start(job.successor(name, goods))
    if replies is some(conversation) { dispatch.set_conversation(successor, conversation) }
    shares.push(Share { job: successor, goods })
  }

  shares
}

fn held_job(state: State, sender: Person, number: JobNumber) -> Job {
  claim succeeds == holds(state, sender, number)
  claim if succeeds { state.dispatch.subject(number) == result.subject() }

  desk = state.dispatch.desk_of(number) else fail Refusal.stale
  if desk != sender.desk() { fail Refusal.stale }
  job = state.dispatch.open_job(number)
  if not state.has_invoice_of(job.line) { fail Refusal.stale }
  job
}

fn line_of(state: State, job: Job) -> Line {
  state.lines.get(job.line) else panic("a line's jobs end with it")
}

// ## Terms for claims

// Whether the job is open, still has its invoice, and is on this person's desk.
pub spec fn holds(state: State, person: Person, number: JobNumber) -> Bool {
  job = state.dispatch.subject(number) else return false
  state.has_invoice_of(job.line) and match person.role {
    :clerk => false
    :specialist => state.dispatch.holder(number) == person.name
    :supervisor => state.dispatch.holder(number) is none and state.dispatch.is_escalated(number)
  }
}

// Only a job's holder changes a line, and only that job's. What the clerk entered never changes.
spec fn stays_within_job(before: State, after: State, sender: Person, number: JobNumber) -> Bool {
  every key: LineKey {
    if holds(before, sender, number) and before.dispatch.subject(number)?.line == key {
      after.lines.row(key)?.goods == before.lines.row(key)?.goods
    } else {
      after.lines.row(key) == before.lines.row(key)
    }
  }
}

pub spec fn is_answered(
  before: State,
  after: State,
  sender: Person,
  number: JobNumber,
  text: Remark,
) -> Bool {
  job = before.dispatch.subject(number) else return false
  line = after.lines.row(job.line) else return false
  any part in line.parts {
    part.job == number and part.answer?.author == sender.name and part.answer?.text == text
  }
}

// The job's holder has added a question. A conversation that begins with it is with the line's
// clerk.
pub spec fn is_asked(
  before: State,
  after: State,
  sender: Person,
  number: JobNumber,
  question: Remark,
) -> Bool {
  job = before.dispatch.subject(number) else return false
  was = before.dispatch.conversation(number) else Conversation(job.line.0)
  now = after.dispatch.conversation(number) else return false
  holds(before, sender, number)
    and now.clerk == was.clerk
    and now.exchanges == was.exchanges + [Exchange { asker: sender.name, question }]
}

// Each part has a new job, which remembers all who had it before, and the sender too.
pub spec fn is_passed_on(
  before: State,
  after: State,
  job: Subject,
  sender: Person,
  parts: [Goods],
) -> Bool {
  last = before.dispatch.last_number()
  after.dispatch.last_number() == last + parts.size and every number: JobNumber {
    if last < number <= last + parts.size {
      after.dispatch.subject(number) == job.passed_on(sender.name, parts[number - last - 1])
    }
  }
}

// The job has been passed on in those portions, with a value for each `*`.
pub spec fn is_split(
  before: State,
  after: State,
  sender: Person,
  number: JobNumber,
  portions: [Portion],
) -> Bool {
  job = before.dispatch.subject(number) else return false
  last = before.dispatch.last_number()
  after.dispatch.last_number() == last + portions.size and every successor: JobNumber {
    if last < successor <= last + portions.size {
      after.dispatch.subject(successor) is some(next)
        and next == job.passed_on(sender.name, next.goods)
        and splits.is_filled_in(next.goods, job.goods.value, portions, successor - last - 1)
    }
  }
}
