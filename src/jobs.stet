// A job asks for the answer to one part of a line. It lasts until that part is answered, passed on,
// amended, removed or erased.
import ./refusal { Refusal }
import ./routing { Visit }
import ./values { Goods, LineKey, Remark }

const max_visits = 50

// An answer that the clerk has withdrawn, and why.
pub data Dispute { author: Text, answer: Remark, reason: Remark }

pub data Job {
  line: LineKey,
  version: Int,
  goods: Goods,
  trail: List<Visit> = [],     // who has passed these goods on since the clerk last amended them
  is_escalated: Bool = false,  // whether it has gone to the supervisors
  dispute: Dispute? = none,    // the latest about these goods
}

// Returns the job that follows this one when `name` recodes it, or splits `goods` from it.
pub fn Job.successor(self, name: Str, goods: Goods) -> Job {
  // Passing a job on never forgets who had it under which code, and never freshens its version.
  claim succeeds == (@trail.size < max_visits)
  claim if succeeds { result.trail == @trail + [Visit { name, code: @goods.code }] }
  claim if succeeds { result.line == @line and result.version == @version }
  claim if succeeds { identical(result.dispute, @dispute) }

  // The next person is asked about the goods that were passed on, and is found by routing afresh.
  claim if succeeds { result.goods == goods and not result.is_escalated }

  if @trail.size >= max_visits { fail Refusal.over_quota }
  trail = @trail + [Visit { name, code: @goods.code }]
  Job { line: @line, version: @version, goods, trail, dispute: @dispute }
}

// All that a job's holder is shown of it. This stays the same wherever the job is routed.
pub spec data Subject {
  line: LineKey,
  version: Int,
  goods: Goods,
  trail: List<Visit>,
  dispute: Dispute?,
}

pub spec fn Job.subject(self) -> Subject {
  Subject { line: @line, version: @version, goods: @goods, trail: @trail, dispute: @dispute }
}

pub spec fn Subject.passed_on(self, name: Str, goods: Goods) -> Subject {
  Subject { ..self, goods, trail: @trail + [Visit { name, code: @goods.code }] }
}
