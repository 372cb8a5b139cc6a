// The jobs that are open, and all that goes with them. This file has the tables, and starts and
// ends jobs. Its parts route them, and keep their questions and histories.
part dispatch/desks, dispatch/desk_rules, dispatch/histories, dispatch/questions

import server/store
import ./claims { Claims }
import ./conversation { Conversation, Progress }
import ./holders { Holders }
import ./jobs { Job, Subject }
import ./packed { Packed }
import ./refusal { Refusal }
import ./routing { Desk, Visit }
import ./values { Code, invoice_of, InvoiceKey, JobNumber, QuestionId, Remark }

const max_open_jobs = 50_000

// Claims and holders last only as long as a connection, so they aren't saved.
pub type Dispatch {
  jobs: store.Table<JobNumber, Job, store.InMemory, JobIndexes> = store.Table(),
  conversations: store.Table<JobNumber, Conversation, store.InMemory, QuestionIndexes> =
    store.Table(),
  trails: store.Table<JobNumber, Packed> = store.Table(),  // of answered jobs
  pub readonly claims: Claims = Claims(),
  holders: Holders = Holders(),

  // This has one row. A change to a plain field would wake every connection's watch.
  counters: store.Table<Text, Int> = store.Table(),

  // Only old data has these. An earlier release's DELETE listed the jobs whose histories were still
  // to be erased, each list under its first.
  legacy_erasures: store.Table<JobNumber, List<JobNumber>> = store.Table(),
}

pub Dispatch is store.Tables { legacy_erasures as "discarded" }

data JobIndexes {
  code: store.Index<Text>,
  invoice: store.Index<InvoiceKey>,
  escalated: store.Index<JobNumber>,
}

JobIndexes is store.Indexes<JobNumber, Job> {
  fn add_keys(edit self, number: JobNumber, job: Job) {
    @code.add(job.goods.code)
    @invoice.add(invoice_of(job.line))
    if job.is_escalated { @escalated.add(number) }
  }
}

pub fn Dispatch.new() -> Dispatch { Dispatch {} }

pub fn Dispatch.start(edit self, take job: Job) -> JobNumber {
  claim succeeds == ((old @jobs).size() < 50_000)
  claim if succeeds {
    result == (old self).last_number() + 1 and @last_number() == result
  }

  claim if succeeds {
    (old self).subject(result) is none and @subject(result) == (old job).subject()
  }

  claim if succeeds { @has_same_jobs_but(old self, result) }
  claim if succeeds { @changes_only_job(old self, result) }
  claim if succeeds and not (old job).is_escalated {
    @is_in_place(result) and @is_freshly_routed(result)
  }

  if @jobs.size() >= max_open_jobs { fail Refusal.over_quota }
  number = (@counters.get("jobs") else 0) + 1
  @counters.put("jobs", number)
  @jobs.insert(number, job)
  @route(number)
  number
}

pub fn Dispatch.end(edit self, number: JobNumber) {
  claim @subject(number) is none and @has_same_jobs_but(old self, number)
  claim @last_number() == (old self).last_number()
  claim @holder(number) is none and @changes_only_job(old self, number)

  @jobs.remove(number)
  @conversations.remove(number)
  @holders.remove(number)
}

pub fn Dispatch.open_job(self, number: JobNumber) -> Job {
  @jobs.get(number) else panic("the job is open")
}

pub fn Dispatch.has_jobs_for(self, invoice: InvoiceKey) -> Bool {
  claim result == @is_busy_with(invoice)

  spec numbers = @jobs.rows_with(it => it.invoice, invoice).keys()
  prove if numbers.size > 0 {
    @subject(numbers[0]) is some(job) and invoice_of(job.line) == invoice
  }

  @jobs.count_by(it => it.invoice, invoice) > 0
}

pub fn Dispatch.jobs_after(self, last: JobNumber?, limit: Size) -> List<JobNumber> {
  @jobs.all().after(last).limit(limit).keys()
}

// ## Terms for claims

// What a job asks about, or none if it isn't open.
pub spec fn Dispatch.subject(self, number: JobNumber) -> Subject? {
  if @jobs.row(number) is some(job) { job.subject() } else { none }
}

pub spec fn Dispatch.is_busy_with(self, invoice: InvoiceKey) -> Bool {
  any number: JobNumber {
    @subject(number) is some(job) and invoice_of(job.line) == invoice
  }
}

// The highest number that a job has ever had.
pub spec fn Dispatch.last_number(self) -> Int { @counters.row("jobs") else 0 }

pub spec fn Dispatch.has_same_jobs(self, before: Dispatch) -> Bool {
  @last_number() == before.last_number()
    and every number: JobNumber { @subject(number) == before.subject(number) }
}

pub spec fn Dispatch.has_same_jobs_but(self, before: Dispatch, changed: JobNumber) -> Bool {
  every number: JobNumber {
    number == changed or @subject(number) == before.subject(number)
  }
}

pub spec fn Dispatch.after_restart(self) -> Dispatch {
  Dispatch { ..self, claims: Claims(), holders: Holders() }
}
