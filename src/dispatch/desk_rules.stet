// The terms in which claims say where a job should be, and which jobs a change may move. Nothing
// here runs.
part of dispatch

pub spec fn Dispatch.holder(self, number: JobNumber) -> Text? { @holders.row(number) }

pub spec fn Dispatch.is_escalated(self, number: JobNumber) -> Bool {
  @jobs.row(number)?.is_escalated == true
}

spec fn Dispatch.is_sent(self, number: JobNumber) -> Bool {
  @holder(number) is not none or @is_escalated(number)
}

// ## The rules of routing

// If every job was in its place, then each still is, and any that has moved was routed rightly.
pub spec fn Dispatch.keeps_routing(self, before: Dispatch) -> Bool {
  if before.is_routed() { @is_routed() and @has_moved_rightly(before) }
}

pub spec fn Dispatch.is_routed(self) -> Bool {
  every number: JobNumber { @is_in_place(number) }
}

spec fn Dispatch.is_routed_but(self, numbers: [JobNumber]) -> Bool {
  every number: JobNumber { numbers.has(number) or @is_in_place(number) }
}

spec fn Dispatch.has_moved_rightly(self, before: Dispatch) -> Bool {
  every number: JobNumber {
    @is_job_unchanged(before, number) or @is_freshly_routed(number)
  }
}

// **Returns.** A specialist never holds a job that they've passed on under its code. A job only
// waits if no claim matches it.
spec fn Dispatch.is_in_place(self, number: JobNumber) -> Bool {
  job = @subject(number) else return @holder(number) is none
  code = job.goods.code
  name = @holder(number) else return @is_escalated(number) or @claims.is_unclaimed(code)
  not @is_escalated(number) and not routing.has_seen(job.trail, name, code)
}

// Whether the job is with a specialist who no longer has a claim that matches it. Only their own
// hang-up may cause that (`invariants.stays_claimed`).
pub spec fn Dispatch.is_stranded(self, number: JobNumber) -> Bool {
  job = @subject(number) else return false
  @holder(number) is some(name) and not @claims.has_match(name, job.goods.code)
}

// **Matching.** A job is with its most specific match, or with the supervisors because that person
// has passed it on under this code.
spec fn Dispatch.is_freshly_routed(self, number: JobNumber) -> Bool {
  job = @subject(number) else return true
  code = job.goods.code
  if @holder(number) is some(name) { return @claims.has_best_match(name, code) }
  if @is_escalated(number) {
    any visit in job.trail {
      visit.code == code and @claims.has_best_match(visit.name, code)
    }
  } else {
    @claims.is_unclaimed(code)
  }
}

// **Closer claims.** Whether the job is to leave its holder if `claimant` now claims that prefix.
pub spec fn Dispatch.yields_to(self, number: JobNumber, claimant: Str, prefix: Code) -> Bool {
  @claims.row(prefix) is none and @is_open_to(number, claimant, prefix)
}

spec fn Dispatch.is_open_to(self, number: JobNumber, claimant: Str, prefix: Code) -> Bool {
  job = @subject(number) else return false
  holder = @holder(number) else return false
  holder != claimant
    and @claims.is_longest_match(prefix, job.goods.code)
    and not @has_asked(holder, number)
    and not routing.has_seen(job.trail, claimant, job.goods.code)
}

pub spec fn Dispatch.has_taken_over(self, before: Dispatch, claimant: Str, prefix: Code) -> Bool {
  every number: JobNumber {
    if before.yields_to(number, claimant, prefix) { @holder(number) == claimant }
  }
}

// **Desks.** While one of my claims matches my open job, I only lose it to someone who has just
// claimed a longer prefix of its code than any of mine, and never once I've asked about it.
pub spec fn Dispatch.is_lost_fairly(self, before: Dispatch, number: JobNumber) -> Bool {
  job = @subject(number) else return true
  code = job.goods.code
  name = before.holder(number) else return true
  if @holder(number) == name or not @claims.has_match(name, code) { return true }
  taker = @holder(number) else return false
  not before.has_asked(name, number) and any prefix: Code {
    before.claims.row(prefix) is none
      and @claims.row(prefix) == taker
      and @claims.is_longest_match(prefix, code)
  }
}

// Nobody has lost a job unfairly, and no job is newly stranded.
spec fn Dispatch.is_fair_to_holders(self, before: Dispatch) -> Bool {
  (every number: JobNumber { @is_lost_fairly(before, number) }) and every number: JobNumber {
    if @is_stranded(number) {
      before.is_stranded(number) and @is_job_unchanged(before, number)
    }
  }
}

spec fn Dispatch.has_asked(self, name: Text, number: JobNumber) -> Bool {
  conversation = @conversations.row(number) else return false
  any exchange in conversation.exchanges { exchange.asker == name }
}

// ## What a change leaves alone

spec fn Dispatch.is_job_unchanged(self, before: Dispatch, number: JobNumber) -> Bool {
  @holder(number) == before.holder(number) and @jobs.row(number) == before.jobs.row(number)
}

// The job had been sent and is still open, but isn't where it was.
pub spec fn Dispatch.is_taken_off_desk(self, before: Dispatch, number: JobNumber) -> Bool {
  before.is_sent(number) and @subject(number) is not none and not @is_job_unchanged(before, number)
}

// Jobs may have started or ended, but none has moved.
pub spec fn Dispatch.only_starts_or_ends_jobs(self, before: Dispatch) -> Bool {
  every number: JobNumber {
    number > before.last_number() or @subject(number) is none or @is_job_unchanged(before, number)
  }
}

// The claims are as they were, and any job that has moved is now in its place.
pub spec fn Dispatch.routes_by_same_claims(self, before: Dispatch) -> Bool {
  identical(@claims, before.claims) and every number: JobNumber {
    @is_job_unchanged(before, number) or (@is_in_place(number) and @is_freshly_routed(number))
  }
}

// The claims and every other job are as they were.
spec fn Dispatch.changes_only_job(self, before: Dispatch, changed: JobNumber) -> Bool {
  identical(@claims, before.claims)
    and every number: JobNumber { number == changed or @is_job_unchanged(before, number) }
}
