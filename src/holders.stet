// Which specialist holds which job.
//
// When memory is full, the store refuses a change that adds more than about 1 KB, and jobs still
// have to move then. So a job has its row even while it waits, and the row has a number in place of
// its holder's name, which keeps it the same size wherever the job goes.
import server/store
import ./values { JobNumber }

type SpecialistId = Int where 1 <= it

// A specialist's id, or `nobody`. An optional one wouldn't always be the same size.
type HolderId = Int

const nobody: HolderId = 0

pub type Holders {
  jobs: store.Table<JobNumber, HolderId, store.Unsaved, JobIndexes> = store.Table(),
  names: store.Table<SpecialistId, Text, store.Unsaved, NameIndexes> = store.Table(),
}

pub Holders is store.Tables

data JobIndexes { holder: store.Index<HolderId> }
data NameIndexes { name: store.Index<Text> }

JobIndexes is store.Indexes<JobNumber, HolderId> {
  fn add_keys(edit self, _job: JobNumber, holder: HolderId) { @holder.add(holder) }
}

NameIndexes is store.Indexes<SpecialistId, Text> {
  fn add_keys(edit self, _id: SpecialistId, name: Text) { @name.add_unique(name) }
}

pub fn Holders.new() -> Holders { Holders {} }

pub fn Holders.get(self, job: JobNumber) -> Text? {
  claim result == @row(job)

  @names.get(try SpecialistId.of(try @jobs.get(job)))
}

// Returns the oldest jobs first.
pub fn Holders.first_jobs_of(self, name: Str, limit: Size) -> List<JobNumber> {
  id = @id_of(name) else return []
  @jobs.all_with_key(it => it.holder, id).limit(limit).keys()
}

pub fn Holders.jobs_of(self, name: Str) -> List<JobNumber> {
  claim every job: JobNumber { result.has(job) == (@row(job) == name) }

  id = @id_of(name) else return []
  @jobs.all_with_key(it => it.holder, id).keys()
}

pub fn Holders.put(edit self, job: JobNumber, name: Str) {
  claim @row(job) == name and @differs_only_at(old self, job)

  id = @enroll(name)
  @jobs.put(job, id)
}

// Leaves the job with no holder, but with room for one.
pub fn Holders.vacate(edit self, job: JobNumber) {
  claim @row(job) is none and @differs_only_at(old self, job)

  @jobs.put(job, nobody)
}

// This is for a job that no specialist will hold again.
pub fn Holders.remove(edit self, job: JobNumber) {
  claim @row(job) is none and @differs_only_at(old self, job)

  @jobs.remove(job)
}

fn Holders.id_of(self, name: Str) -> SpecialistId? { (try @names.find(it => it.name, name)).0 }

// Returns the specialist's id, which they keep until the relay stops.
pub fn Holders.enroll(edit self, name: Str) -> SpecialistId {
  claim @names.row(result) == name
  claim every job: JobNumber { @row(job) == (old self).row(job) }

  if @id_of(name) is some(known) { return known }
  id = @names.size() + 1
  if @jobs.count_by(it => it.holder, id) > 0 { panic("a new id holds no jobs") }
  @names.insert(id, name)
  id
}

// ## Terms for claims

pub spec fn Holders.row(self, job: JobNumber) -> Text? {
  id = try @jobs.row(job)
  if id > nobody { @names.row(id) } else { none }
}

spec fn Holders.differs_only_at(self, before: Holders, changed: JobNumber) -> Bool {
  every job: JobNumber { job == changed or @row(job) == before.row(job) }
}
