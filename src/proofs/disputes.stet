// Why a dispute keeps the invariants.
part of disputes

proof fn dispute_stays_valid(before: State, after: State, complaint: Complaint) {
  require is_carried_out(before, after, complaint), after.has_same_lines_but(before, complaint.line)
  require identical(after.invoices, before.invoices)
  require before.invoices.row(values.invoice_of(complaint.line)) != :reviewed
  require if invariants.is_valid(before) { invariants.archive_is_in_step(after) }

  claim if invariants.is_valid(before) { invariants.is_valid(after) }

  if not invariants.is_valid(before) { return }
  was = before.lines.row(complaint.line) else return
  line = after.lines.row(complaint.line) else return

  // The new jobs' numbers are above the old ones', so no two parts come to wait for the same job.
  prove every part in was.parts {
    if part.answer is none {
      part.job <= before.dispatch.last_number() and line.awaits(part.job)
    }
  }

  prove line.has_distinct_jobs()
  prove every part in line.parts {
    if part.answer is none {
      invariants.has_job_for(after, complaint.line, line.version, part)
    }
  }

  prove every number: JobNumber {
    if before.dispatch.subject(number) is some(job) { after.dispatch.subject(number) == job }
  }
}
