// A clerk's dispute withdraws answers, and has their parts asked about again.
import ./invoices
import ./jobs { Dispute, Job }
import ./refusal { Refusal }
import ./state { State }
import ./values { Code, LineKey, Remark }

pub fn dispute(edit state: State, key: LineKey, code: Code, reason: Remark) {
  invoices.check_amendable(state, key)
  line = state.lines.get(key) else fail Refusal.missing
  if not line.parts.any(part => part.is_answered_under(code)) { fail Refusal.missing }
  for index, part in line.parts {
    if part.is_answered_under(code) { dispute_part(edit state, key, index, reason) }
  }
}

fn dispute_part(edit state: State, key: LineKey, index: Int, reason: Remark) {
  var line = state.lines.get(key) else panic("the line was just found")
  part = line.parts[index]
  answer = part.answer else panic("the part is answered")
  answered = Job {
    line: key,
    version: line.version,
    goods: part.goods,
    trail: state.dispatch.trail_of(part.job),
    dispute: Dispute { author: answer.author, answer: answer.text, reason },
  }

  number = state.dispatch.start(answered.successor(answer.author, part.goods))
  if state.dispatch.conversation(part.job) is some(replies) {
    state.dispatch.set_conversation(number, replies)
  }

  state.dispatch.forget([part.job])
  line.withdraw_answer(index, number)
  state.set_line(key, line)
}
