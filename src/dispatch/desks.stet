// Whose desk each job is on. A job is routed when it starts, when its holder lets go of it, when a
// claim matches it while it waits, and when a closer claim takes it over.
part of dispatch

// Returns none if the job is waiting for a claim, or has ended.
pub fn Dispatch.desk_of(self, number: JobNumber) -> Desk? {
  claim match result {
    some(:specialist(name)) => @holder(number) == name
    some(:supervisor) => @holder(number) is none and @is_escalated(number)
    none => @holder(number) is none and not @is_escalated(number)
  }

  if @holders.get(number) is some(name) { return :specialist(name) }
  if @jobs.count_by(it => it.escalated, number) > 0 { :supervisor } else { none }
}

// Returns the oldest jobs first.
pub fn Dispatch.jobs_at(self, desk: Desk, limit: Size) -> List<JobNumber> {
  match desk {
    :specialist(name) => @holders.first_jobs_of(name, limit)
    :supervisor => @jobs.all_by(it => it.escalated).limit(limit).keys()
  }
}

pub fn Dispatch.jobs_of(self, specialist: Str) -> List<JobNumber> {
  claim every number: JobNumber { result.has(number) == (@holder(number) == specialist) }

  @holders.jobs_of(specialist)
}

// ## Moving jobs

fn Dispatch.route(edit self, number: JobNumber) {
  claim @has_same_jobs(old self) and @changes_only_job(old self, number)
  claim if not (old self).is_escalated(number) {
    @is_in_place(number) and @is_freshly_routed(number)
  }

  job = @open_job(number)
  match routing.route(@claims.matching(job.goods.code), job.goods.code, job.trail) {
    some(:specialist(name)) => @holders.put(number, name)
    some(:supervisor) => {
      @holders.remove(number)
      @jobs.put(number, Job { ..job, is_escalated: true })
    }
    none => @holders.vacate(number)
  }
}

pub fn Dispatch.add_claim(edit self, specialist: Str, prefix: Code) {
  claim @has_same_jobs(old self)
  claim @keeps_routing(old self)
  claim if (old self).is_routed() { @is_fair_to_holders(old self) }

  // A claim takes no prefix from anyone.
  claim if succeeds { @claims.row(prefix) == specialist }
  claim every other: Code {
    @claims.row(other) == (old @claims).row(other)
      or (other == prefix and (old @claims).row(other) is none)
  }

  // Of the jobs that have been sent, it takes just those that yield to it, with their questions.
  claim identical(@conversations, old @conversations)
  claim every number: JobNumber {
    if (old self).is_sent(number) {
      @is_job_unchanged(old self, number) or (old self).yields_to(number, specialist, prefix)
    }
  }

  claim if succeeds { @has_taken_over(old self, specialist, prefix) }

  if @claims.owner(prefix) == specialist { return }
  @claims.add(specialist, prefix)
  numbers = @jobs.all_by(it => it.code).with_prefix(prefix).keys()
  spec unrouted = self
  prove if (old self).is_routed() {
    every number: JobNumber {
      if @is_sent(number) { @is_in_place(number) }
    }
  }

  prove if (old self).is_routed() { @is_routed_but(numbers) }
  prove every number: JobNumber {
    if (old self).yields_to(number, specialist, prefix) { numbers.has(number) }
  }

  for done, number in numbers {
    invariant @has_same_jobs(old self)
    invariant if (old self).is_routed() { @routes_by_same_claims(unrouted) }
    invariant if (old self).is_routed() {
      every i in 0..done { @is_in_place(numbers[i]) }
    }

    invariant every other: JobNumber {
      if (old self).is_sent(other) {
        @is_job_unchanged(old self, other)
          or ((old self).yields_to(other, specialist, prefix) and @holder(other) == specialist)
      }
    }

    invariant every i in 0..done {
      if (old self).yields_to(numbers[i], specialist, prefix) { @holder(numbers[i]) == specialist }
    }

    if @desk_of(number) is none {
      @route(number)
    } else if @can_take_over(number, specialist, prefix) {
      @holders.put(number, specialist)
    }
  }
}

fn Dispatch.can_take_over(self, number: JobNumber, claimant: Str, prefix: Code) -> Bool {
  claim if @claims.row(prefix) is not none { result == @is_open_to(number, claimant, prefix) }

  holder = @holders.get(number) else return false
  if holder == claimant { return false }
  job = @open_job(number)
  is_longest = @claims.matching(job.goods.code).max_by(each => each.prefix.size)?.prefix == prefix
  has_asked = @conversation(number)?.has_question_from(holder) else false
  is_longest and not has_asked and not routing.is_return(job.trail, claimant, job.goods.code)
}

// The specialist keeps any job that another of their claims matches.
pub fn Dispatch.release(edit self, specialist: Str, prefix: Code) {
  claim @has_same_jobs(old self)
  claim @keeps_routing(old self)
  claim if (old self).is_routed() { @is_fair_to_holders(old self) }
  claim succeeds == ((old @claims).row(prefix) == specialist)
  claim every other: Code {
    @claims.row(other) == if succeeds and other == prefix { none } else { (old @claims).row(other) }
  }

  claim if succeeds and (old self).is_routed() {
    every number: JobNumber { @holder(number) != specialist or not @is_stranded(number) }
  }

  claim every number: JobNumber {
    (old self).holder(number) == specialist or @is_job_unchanged(old self, number)
  }

  @claims.remove(specialist, prefix)
  @hand_on(@jobs_of(specialist))
}

// This leaves the specialist's jobs stranded, so the caller has to pass them to `hand_on`.
pub fn Dispatch.end_claims(edit self, specialist: Str) {
  claim @has_same_jobs(old self)
  claim @keeps_routing(old self)
  claim every prefix: Code { @claims.row(prefix) != specialist }

  @claims.remove_all_of(specialist)
}

// Routes each of these jobs again, if it's stranded.
pub fn Dispatch.hand_on(edit self, numbers: [JobNumber]) {
  claim @has_same_jobs(old self)
  claim if (old self).is_routed() { @routes_by_same_claims(old self) }
  claim if (old self).is_routed() {
    every number in numbers { not @is_stranded(number) }
  }

  claim every number: JobNumber { numbers.has(number) or @is_job_unchanged(old self, number) }
  claim every number: JobNumber {
    (old self).is_stranded(number) or @is_job_unchanged(old self, number)
  }

  for done, number in numbers {
    invariant if (old self).is_routed() { @routes_by_same_claims(old self) }
    invariant if (old self).is_routed() {
      every i in 0..done { not @is_stranded(numbers[i]) }
    }

    holder = @holders.get(number) else continue
    matches = @claims.matching(@open_job(number).goods.code)
    if not matches.any(each => each.specialist == holder) { @route(number) }
  }
}

// ## Keeping room for when memory is full

// Gives each of these jobs that's waiting room for a holder, which it loses in a restart.
pub fn Dispatch.reserve_room(edit self, numbers: [JobNumber]) {
  claim @has_same_jobs(old self) and identical(@claims, old @claims)
  claim every number: JobNumber { @is_job_unchanged(old self, number) }

  for number in numbers {
    if @desk_of(number) is none { @holders.vacate(number) }
  }
}

// This is done ahead of a first claim, which with a long name would add too much if memory is full.
pub fn Dispatch.enroll(edit self, specialist: Str) { _ = @holders.enroll(specialist) }
