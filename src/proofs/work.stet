// Why a recode or a split keeps the invariants.
part of work

// The job's part has given way to `shares`, and the job to a new one for each of them.
spec fn is_division(before: State, after: State, number: JobNumber, shares: [Share]) -> Bool {
  job = before.dispatch.subject(number) else return false
  was = before.lines.row(job.line) else return false
  line = after.lines.row(job.line) else return false
  last = before.dispatch.last_number()
  identical(after.invoices, before.invoices)
    and identical(after.archive, before.archive)
    and after.has_same_lines_but(before, job.line)
    and line.is_division_of(was, number, shares)
    and shares.size > 0
    and after.dispatch.last_number() == last + shares.size
    and (every at, share in shares { share.job == last + 1 + at })
    and every other: JobNumber {
      if last < other <= last + shares.size {
        after.dispatch.subject(other) is some(next)
          and next.line == job.line
          and next.version == job.version
          and next.goods == shares[other - last - 1].goods
      } else if other == number {
        after.dispatch.subject(other) is none
      } else {
        after.dispatch.subject(other) == before.dispatch.subject(other)
      }
    }
}

proof fn division_is_fair(before: State, after: State, number: JobNumber, shares: [Share]) {
  require is_division(before, after, number, shares)

  claim if invariants.is_valid(before) { invariants.is_valid(after) }
  claim if invariants.is_valid(before) { invariants.is_fair_change(before, after) }

  if not invariants.is_valid(before) { return }
  job = before.dispatch.subject(number) else return
  was = before.lines.row(job.line) else return
  line = after.lines.row(job.line) else return

  // The shares' numbers are new, so no two parts come to wait for the same job.
  prove every share in shares { not was.awaits(share.job) }
  division_keeps_jobs_distinct(was, line, number, shares)

  prove every part in line.parts {
    if part.answer is none { invariants.has_job_for(after, job.line, line.version, part) }
  }

  // There's at least one share, so a finished invoice still has something to wait for.
  prove after.dispatch.subject(shares[0].job)?.line == job.line
  prove after.dispatch.is_busy_with(invoice_of(job.line))
}

proof fn division_keeps_jobs_distinct(was: Line, line: Line, job: JobNumber, shares: [Share]) {
  require line.is_division_of(was, job, shares), was.has_distinct_jobs()
  require every i, share in shares {
    not was.awaits(share.job) and every j in 0..i { shares[j].job != share.job }
  }

  claim line.has_distinct_jobs() and not line.awaits(job)
}
