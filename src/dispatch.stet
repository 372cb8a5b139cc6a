// The jobs that are open.
import server/store
import ./jobs { Job }
import ./refusal { Refusal }
import ./values { JobNumber }

const max_open_jobs = 50_000

pub type Dispatch {
  jobs: store.Table<JobNumber, Job> = store.Table(),

  // This has one row. A change to a plain field would wake every connection's watch.
  counters: store.Table<Text, Int> = store.Table(),
}

pub Dispatch is store.Tables

pub fn Dispatch.new() -> Dispatch { Dispatch {} }

// ## Jobs

pub fn Dispatch.start(edit self, take job: Job) -> JobNumber {
  if @jobs.size() >= max_open_jobs { fail Refusal.over_quota }
  number = (@counters.get("jobs") else 0) + 1
  @counters.put("jobs", number)
  @jobs.insert(number, job)
  number
}

pub fn Dispatch.end(edit self, number: JobNumber) { @jobs.remove(number) }
