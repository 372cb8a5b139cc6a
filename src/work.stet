// What a specialist or a supervisor does with a job.
import ./conversation { Conversation }
import ./invariants
import ./invoices
import ./jobs { Job }
import ./lines { Answer, Line, Share }
import ./refusal { Refusal }
import ./staff { Person }
import ./state { State }
import ./values { Code, Goods, invoice_of, JobNumber, Remark }

pub fn answer(edit state: State, sender: Person, number: JobNumber, text: Remark) {
  claim if succeeds { invariants.are_kept(old state, state) }

  job = held_job(state, sender, number)
  edit line = line_of(edit state, job)
  line.answer(number, Answer { version: job.version, author: sender.name, text })
  state.dispatch.end(number)
  invoices.review_if_complete(edit state, invoice_of(job.line))
}

pub fn ask(edit state: State, sender: Person, number: JobNumber, question: Remark) {
  claim if succeeds { invariants.are_kept(old state, state) }

  (clerk, _, _) = held_job(state, sender, number).line
  var conversation = state.dispatch.conversation(number) else Conversation(clerk)
  conversation.ask(sender.name, question)
  state.dispatch.set_conversation(number, conversation)
}

pub fn recode(edit state: State, sender: Person, number: JobNumber, code: Code) {
  claim if succeeds { invariants.are_kept(old state, state) }

  job = held_job(state, sender, number)
  pass_on(edit state, sender, number, [Goods { ..job.goods, code }])
}

// Ends a job, and starts one for each of `parts`.
pub fn pass_on(edit state: State, sender: Person, number: JobNumber, parts: [Goods]) {
  claim if succeeds { invariants.are_kept(old state, state) }

  job = held_job(state, sender, number)
  replies = state.dispatch.conversation(number)?.without_open_questions()
  state.dispatch.end(number)

  var shares = List<Share>()
  for goods in parts {
    successor = state.dispatch.start(job.successor(sender.name, goods))
    if replies is some(conversation) { state.dispatch.set_conversation(successor, conversation) }
    shares.push(Share { job: successor, goods })
  }

  line_of(edit state, job).divide(number, shares)
}

fn held_job(state: State, sender: Person, number: JobNumber) -> Job {
  desk = state.dispatch.desk_of(number) else fail Refusal.stale
  if desk != sender.desk() { fail Refusal.stale }
  state.dispatch.open_job(number)
}

fn line_of(edit state: State, job: Job) -> edit Line {
  edit line = state.lines.get_to_edit(job.line) else panic("a line's jobs end with it")
  line
}
