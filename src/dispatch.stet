// The jobs that are open, the specialists' claims, and who holds which job. A job is routed when it
// starts, when its holder lets go of it, when a claim matches it while it waits, and when a closer
// claim takes it over.
import server/store
import ./claims { Claims }
import ./conversation { Conversation, Progress }
import ./holders { Holders }
import ./jobs { Job, Subject }
import ./packed { Packed }
import ./refusal { Refusal }
import ./routing { Desk, Visit }
import ./values { Code, invoice_of, InvoiceKey, JobNumber, QuestionId, Remark }

const max_open_jobs = 50_000

// Claims and holders last only as long as a connection, so they aren't saved.
pub type Dispatch {
  jobs: store.Table<JobNumber, Job, store.InMemory, JobIndexes> = store.Table(),
  conversations: store.Table<JobNumber, Conversation, store.InMemory, QuestionIndexes> =
    store.Table(),
  trails: store.Table<JobNumber, Packed> = store.Table(),              // of answered jobs
  discarded: store.Table<JobNumber, List<JobNumber>> = store.Table(),  // keyed by each list's first
  pub readonly claims: Claims = Claims(),
  holders: Holders = Holders(),

  // This has one row. A change to a plain field would wake every connection's watch.
  counters: store.Table<Text, Int> = store.Table(),
}

pub Dispatch is store.Tables

data JobIndexes {
  code: store.Index<Text>,
  invoice: store.Index<InvoiceKey>,
  escalated: store.Index<JobNumber>,
}

data QuestionIndexes { open: store.Index<(Text, JobNumber, Int)> }

JobIndexes is store.Indexes<JobNumber, Job> {
  fn add_keys(edit self, number: JobNumber, job: Job) {
    @code.add(job.goods.code)
    @invoice.add(invoice_of(job.line))
    if job.is_escalated { @escalated.add(number) }
  }
}

QuestionIndexes is store.Indexes<JobNumber, Conversation> {
  fn add_keys(edit self, number: JobNumber, conversation: Conversation) {
    for question in conversation.open_questions() {
      @open.add((conversation.clerk, number, question))
    }
  }
}

pub fn Dispatch.new() -> Dispatch { Dispatch {} }

// ## Jobs

pub fn Dispatch.start(edit self, take job: Job) -> JobNumber {
  claim succeeds == ((old @jobs).size() < 50_000)
  claim if succeeds {
    result == (old self).last_number() + 1 and @last_number() == result
  }

  claim if succeeds {
    (old self).subject(result) is none and @subject(result) == (old job).subject()
  }

  claim if succeeds { @has_same_jobs_but(old self, result) }
  claim if succeeds { @moves_only(old self, result) }
  claim if succeeds and not (old job).is_escalated {
    @is_in_place(result) and @is_freshly_routed(result)
  }

  if @jobs.size() >= max_open_jobs { fail Refusal.over_quota }
  number = (@counters.get("jobs") else 0) + 1
  @counters.put("jobs", number)
  @jobs.insert(number, job)
  @route(number)
  number
}

pub fn Dispatch.end(edit self, number: JobNumber) {
  claim @subject(number) is none and @has_same_jobs_but(old self, number)
  claim @last_number() == (old self).last_number()
  claim @holder(number) is none and @moves_only(old self, number)

  @jobs.remove(number)
  @conversations.remove(number)
  @holders.remove(number)
}

// Ends a job that has been answered. Its trail and its replies stay until `forget`, for a dispute.
pub fn Dispatch.settle(edit self, number: JobNumber) {
  trail = @open_job(number).trail
  replies = @conversation(number)?.without_open_questions()
  @end(number)
  if not trail.is_empty() { @trails.put(number, packed.pack(trail)) }
  if replies is some(conversation) { @conversations.put(number, conversation) }
}

pub fn Dispatch.trail_of(self, answered: JobNumber) -> List<Visit> {
  trail = @trails.get(answered) else return []
  packed.unpack<List<Visit>>(trail)
}

pub fn Dispatch.forget(edit self, answered: [JobNumber]) {
  for number in answered {
    @trails.remove(number)
    @conversations.remove(number)
  }
}

// An earlier release's DELETE listed its answered jobs, and may have left some to be forgotten.
pub fn Dispatch.has_discarded(self) -> Bool { @discarded.size() > 0 }

pub fn Dispatch.forget_discarded(edit self, max_lists: Size) {
  for (first, numbers) in @discarded.all().limit(max_lists).to_list() {
    @forget(numbers)
    @discarded.remove(first)
  }
}

pub fn Dispatch.open_job(self, number: JobNumber) -> Job {
  @jobs.get(number) else panic("the job is open")
}

pub fn Dispatch.has_jobs_for(self, invoice: InvoiceKey) -> Bool {
  claim result == @is_busy_with(invoice)

  spec numbers = @jobs.rows_with(it => it.invoice, invoice).keys()
  prove if numbers.size > 0 {
    @subject(numbers[0]) is some(job) and invoice_of(job.line) == invoice
  }

  @jobs.count_by(it => it.invoice, invoice) > 0
}

// Returns none if the job is waiting for a claim, or has ended.
pub fn Dispatch.desk_of(self, number: JobNumber) -> Desk? {
  claim match result {
    some(:specialist(name)) => @holder(number) == name
    some(:supervisor) => @holder(number) is none and @is_escalated(number)
    none => @holder(number) is none and not @is_escalated(number)
  }

  if @holders.get(number) is some(name) { return :specialist(name) }
  if @jobs.count_by(it => it.escalated, number) > 0 { :supervisor } else { none }
}

// Returns the oldest jobs first.
pub fn Dispatch.jobs_at(self, desk: Desk, limit: Size) -> List<JobNumber> {
  match desk {
    :specialist(name) => @holders.first_jobs_of(name, limit)
    :supervisor => @jobs.all_by(it => it.escalated).limit(limit).keys()
  }
}

pub fn Dispatch.jobs_of(self, specialist: Str) -> List<JobNumber> {
  claim every number: JobNumber { result.has(number) == (@holder(number) == specialist) }

  @holders.jobs_of(specialist)
}

fn Dispatch.route(edit self, number: JobNumber) {
  claim @has_same_jobs(old self) and @moves_only(old self, number)
  claim if not (old self).is_escalated(number) {
    @is_in_place(number) and @is_freshly_routed(number)
  }

  job = @open_job(number)
  match routing.route(@claims.matching(job.goods.code), job.goods.code, job.trail) {
    some(:specialist(name)) => @holders.put(number, name)
    some(:supervisor) => {
      @holders.remove(number)
      @jobs.put(number, Job { ..job, is_escalated: true })
    }
    none => @holders.vacate(number)
  }
}

pub fn Dispatch.jobs_after(self, last: JobNumber?, limit: Size) -> List<JobNumber> {
  @jobs.all().after(last).limit(limit).keys()
}

// Gives each of these jobs that's waiting room for a holder, which it loses in a restart.
pub fn Dispatch.reserve_room(edit self, numbers: [JobNumber]) {
  claim @has_same_jobs(old self) and identical(@claims, old @claims)
  claim every number: JobNumber { @has_stayed(old self, number) }

  for number in numbers {
    if @desk_of(number) is none { @holders.vacate(number) }
  }
}

// ## Questions

pub fn Dispatch.conversation(self, number: JobNumber) -> Conversation? {
  @conversations.get(number)
}

pub fn Dispatch.set_conversation(edit self, number: JobNumber, take conversation: Conversation) {
  @conversations.put(number, conversation)
}

pub fn Dispatch.reply(edit self, clerk: Str, id: QuestionId, text: Remark) {
  claim if succeeds { @is_replied(old self, clerk, id, text) }

  (number, question) = id
  var conversation = @conversations.get(number) else fail Refusal.stale
  if conversation.clerk != clerk { fail Refusal.stale }
  conversation.reply(question, text)
  @conversations.put(number, conversation)
}

// Returns the open questions about the oldest jobs first.
pub fn Dispatch.questions_for(self, clerk: Str, limit: Size) -> List<QuestionId> {
  rows = @conversations.all_by(it => it.open).under(clerk).limit(limit)
  rows.map(row => (row.key(), row.walk_key().2))
}

pub fn Dispatch.is_open_question(self, clerk: Str, id: QuestionId) -> Bool {
  @conversations.count_by(it => it.open, (clerk, id.0, id.1)) > 0
}

pub fn Dispatch.progress(self, number: JobNumber) -> Progress {
  @conversations.read(number, conversation => conversation.progress()) else []
}

// ## Claims

// This is done ahead of a first claim, which with a long name would add too much if memory is full.
pub fn Dispatch.enroll(edit self, specialist: Str) { _ = @holders.enroll(specialist) }

pub fn Dispatch.add_claim(edit self, specialist: Str, prefix: Code) {
  claim @has_same_jobs(old self)
  claim @keeps_routing(old self)
  claim if (old self).is_routed() { @is_fair_to_holders(old self) }

  // A claim takes no prefix from anyone.
  claim if succeeds { @claims.row(prefix) == specialist }
  claim every other: Code {
    @claims.row(other) == (old @claims).row(other)
      or (other == prefix and (old @claims).row(other) is none)
  }

  // Of the jobs that have been sent, it takes just those that yield to it, with their questions.
  claim identical(@conversations, old @conversations)
  claim every number: JobNumber {
    if (old self).is_sent(number) {
      @has_stayed(old self, number) or (old self).yields_to(number, specialist, prefix)
    }
  }

  claim if succeeds { @has_taken_over(old self, specialist, prefix) }

  if @claims.owner(prefix) == specialist { return }
  @claims.add(specialist, prefix)
  numbers = @jobs.all_by(it => it.code).with_prefix(prefix).keys()
  spec unrouted = self
  prove if (old self).is_routed() {
    every number: JobNumber {
      if @is_sent(number) { @is_in_place(number) }
    }
  }

  prove if (old self).is_routed() { @is_routed_but(numbers) }
  prove every number: JobNumber {
    if (old self).yields_to(number, specialist, prefix) { numbers.has(number) }
  }

  for done, number in numbers {
    invariant @has_same_jobs(old self)
    invariant if (old self).is_routed() { @only_reroutes(unrouted) }
    invariant if (old self).is_routed() {
      every i in 0..done { @is_in_place(numbers[i]) }
    }

    invariant every other: JobNumber {
      if (old self).is_sent(other) {
        @has_stayed(old self, other)
          or ((old self).yields_to(other, specialist, prefix) and @holder(other) == specialist)
      }
    }

    invariant every i in 0..done {
      if (old self).yields_to(numbers[i], specialist, prefix) { @holder(numbers[i]) == specialist }
    }

    if @desk_of(number) is none {
      @route(number)
    } else if @can_take_over(number, specialist, prefix) {
      @holders.put(number, specialist)
    }
  }
}

fn Dispatch.can_take_over(self, number: JobNumber, claimant: Str, prefix: Code) -> Bool {
  claim if @claims.row(prefix) is not none { result == @is_open_to(number, claimant, prefix) }

  holder = @holders.get(number) else return false
  if holder == claimant { return false }
  job = @open_job(number)
  is_longest = @claims.matching(job.goods.code).max_by(each => each.prefix.size)?.prefix == prefix
  has_asked = @conversation(number)?.has_question_from(holder) else false
  is_longest and not has_asked and not routing.is_return(job.trail, claimant, job.goods.code)
}

// The specialist keeps any job that another of their claims matches.
pub fn Dispatch.release(edit self, specialist: Str, prefix: Code) {
  claim @has_same_jobs(old self)
  claim @keeps_routing(old self)
  claim if (old self).is_routed() { @is_fair_to_holders(old self) }
  claim succeeds == ((old @claims).row(prefix) == specialist)
  claim every other: Code {
    @claims.row(other) == if succeeds and other == prefix { none } else { (old @claims).row(other) }
  }

  claim if succeeds and (old self).is_routed() {
    every number: JobNumber { @holder(number) != specialist or not @is_stranded(number) }
  }

  claim every number: JobNumber {
    (old self).holder(number) == specialist or @has_stayed(old self, number)
  }

  @claims.remove(specialist, prefix)
  @hand_on(@jobs_of(specialist))
}

// This leaves the specialist's jobs stranded, so the caller has to pass them to `hand_on`.
pub fn Dispatch.end_claims(edit self, specialist: Str) {
  claim @has_same_jobs(old self)
  claim @keeps_routing(old self)
  claim every prefix: Code { @claims.row(prefix) != specialist }

  @claims.remove_all_of(specialist)
}

// Routes each of these jobs again, if it's stranded.
pub fn Dispatch.hand_on(edit self, numbers: [JobNumber]) {
  claim @has_same_jobs(old self)
  claim if (old self).is_routed() { @only_reroutes(old self) }
  claim if (old self).is_routed() {
    every number in numbers { not @is_stranded(number) }
  }

  claim every number: JobNumber { numbers.has(number) or @has_stayed(old self, number) }
  claim every number: JobNumber {
    (old self).is_stranded(number) or @has_stayed(old self, number)
  }

  for done, number in numbers {
    invariant if (old self).is_routed() { @only_reroutes(old self) }
    invariant if (old self).is_routed() {
      every i in 0..done { not @is_stranded(numbers[i]) }
    }

    holder = @holders.get(number) else continue
    matches = @claims.matching(@open_job(number).goods.code)
    if not matches.any(each => each.specialist == holder) { @route(number) }
  }
}

// ## Terms for claims

// What a job asks about, or none if it isn't open.
pub spec fn Dispatch.subject(self, number: JobNumber) -> Subject? {
  if @jobs.row(number) is some(job) { job.subject() } else { none }
}

pub spec fn Dispatch.holder(self, number: JobNumber) -> Text? { @holders.row(number) }

pub spec fn Dispatch.is_escalated(self, number: JobNumber) -> Bool {
  @jobs.row(number)?.is_escalated == true
}

spec fn Dispatch.is_sent(self, number: JobNumber) -> Bool {
  @holder(number) is not none or @is_escalated(number)
}

pub spec fn Dispatch.is_busy_with(self, invoice: InvoiceKey) -> Bool {
  any number: JobNumber {
    @subject(number) is some(job) and invoice_of(job.line) == invoice
  }
}

pub spec fn Dispatch.is_replied(
  self,
  before: Dispatch,
  clerk: Str,
  id: QuestionId,
  text: Remark,
) -> Bool {
  was = before.conversations.row(id.0) else return false
  now = @conversations.row(id.0) else return false
  was.clerk == clerk and now.is_replied(was, id.1, text)
}

// The highest number that a job has ever had.
pub spec fn Dispatch.last_number(self) -> Int { @counters.row("jobs") else 0 }

pub spec fn Dispatch.has_same_jobs(self, before: Dispatch) -> Bool {
  @last_number() == before.last_number()
    and every number: JobNumber { @subject(number) == before.subject(number) }
}

pub spec fn Dispatch.has_same_jobs_but(self, before: Dispatch, changed: JobNumber) -> Bool {
  every number: JobNumber {
    number == changed or @subject(number) == before.subject(number)
  }
}

// What a restart leaves.
pub spec fn Dispatch.saved_part(self) -> Dispatch {
  Dispatch { jobs: @jobs, conversations: @conversations, counters: @counters }
}

// ## The rules of routing

// If every job was in its place, then each still is, and any that has moved was routed rightly.
pub spec fn Dispatch.keeps_routing(self, before: Dispatch) -> Bool {
  if before.is_routed() { @is_routed() and @has_moved_rightly(before) }
}

pub spec fn Dispatch.is_routed(self) -> Bool {
  every number: JobNumber { @is_in_place(number) }
}

spec fn Dispatch.has_moved_rightly(self, before: Dispatch) -> Bool {
  every number: JobNumber { @has_stayed(before, number) or @is_freshly_routed(number) }
}

// **Returns.** A specialist never holds a job that they've passed on under its code. A job only
// waits if no claim matches it.
spec fn Dispatch.is_in_place(self, number: JobNumber) -> Bool {
  job = @subject(number) else return @holder(number) is none
  code = job.goods.code
  name = @holder(number) else return @is_escalated(number) or @claims.is_unclaimed(code)
  not @is_escalated(number) and not routing.has_seen(job.trail, name, code)
}

// Whether the job is with a specialist who no longer has a claim that matches it. Only their own
// hang-up may cause that (`invariants.stays_claimed`).
pub spec fn Dispatch.is_stranded(self, number: JobNumber) -> Bool {
  job = @subject(number) else return false
  @holder(number) is some(name) and not @claims.has_match(name, job.goods.code)
}

// **Matching.** A job is with its most specific match, or with the supervisors because that person
// has passed it on under this code.
spec fn Dispatch.is_freshly_routed(self, number: JobNumber) -> Bool {
  job = @subject(number) else return true
  code = job.goods.code
  if @holder(number) is some(name) { return @claims.has_best_match(name, code) }
  if @is_escalated(number) {
    any visit in job.trail {
      visit.code == code and @claims.has_best_match(visit.name, code)
    }
  } else {
    @claims.is_unclaimed(code)
  }
}

// **Closer claims.** Whether the job is to leave its holder if `claimant` now claims that prefix.
pub spec fn Dispatch.yields_to(self, number: JobNumber, claimant: Str, prefix: Code) -> Bool {
  @claims.row(prefix) is none and @is_open_to(number, claimant, prefix)
}

spec fn Dispatch.is_open_to(self, number: JobNumber, claimant: Str, prefix: Code) -> Bool {
  job = @subject(number) else return false
  holder = @holder(number) else return false
  holder != claimant
    and @claims.is_longest_match(prefix, job.goods.code)
    and not @has_asked(holder, number)
    and not routing.has_seen(job.trail, claimant, job.goods.code)
}

pub spec fn Dispatch.has_taken_over(self, before: Dispatch, claimant: Str, prefix: Code) -> Bool {
  every number: JobNumber {
    if before.yields_to(number, claimant, prefix) { @holder(number) == claimant }
  }
}

// **Desks.** While one of my claims matches my open job, I only lose it to someone who has just
// claimed a longer prefix of its code than any of mine, and never once I've asked about it.
pub spec fn Dispatch.is_lost_fairly(self, before: Dispatch, number: JobNumber) -> Bool {
  job = @subject(number) else return true
  code = job.goods.code
  name = before.holder(number) else return true
  if @holder(number) == name or not @claims.has_match(name, code) { return true }
  taker = @holder(number) else return false
  not before.has_asked(name, number) and any prefix: Code {
    before.claims.row(prefix) is none
      and @claims.row(prefix) == taker
      and @claims.is_longest_match(prefix, code)
  }
}

// Nobody has lost a job unfairly, and no job is newly stranded.
spec fn Dispatch.is_fair_to_holders(self, before: Dispatch) -> Bool {
  (every number: JobNumber { @is_lost_fairly(before, number) }) and every number: JobNumber {
    if @is_stranded(number) { before.is_stranded(number) and @has_stayed(before, number) }
  }
}

spec fn Dispatch.has_asked(self, name: Text, number: JobNumber) -> Bool {
  conversation = @conversations.row(number) else return false
  any exchange in conversation.exchanges { exchange.asker == name }
}

// A job that had been sent, and is still open, is on the same desk.
pub spec fn Dispatch.keeps_desk(self, before: Dispatch, number: JobNumber) -> Bool {
  if before.is_sent(number) and @subject(number) is not none { @has_stayed(before, number) }
}

// Jobs may have started or ended, but none has moved.
pub spec fn Dispatch.moves_no_job(self, before: Dispatch) -> Bool {
  every number: JobNumber {
    number > before.last_number() or @subject(number) is none or @has_stayed(before, number)
  }
}

// The claims are as they were, and any job that has moved is now in its place.
pub spec fn Dispatch.only_reroutes(self, before: Dispatch) -> Bool {
  identical(@claims, before.claims) and every number: JobNumber {
    @has_stayed(before, number) or (@is_in_place(number) and @is_freshly_routed(number))
  }
}

spec fn Dispatch.is_routed_but(self, numbers: [JobNumber]) -> Bool {
  every number: JobNumber { numbers.has(number) or @is_in_place(number) }
}

spec fn Dispatch.has_stayed(self, before: Dispatch, number: JobNumber) -> Bool {
  @holder(number) == before.holder(number) and @jobs.row(number) == before.jobs.row(number)
}

spec fn Dispatch.moves_only(self, before: Dispatch, moved: JobNumber) -> Bool {
  identical(@claims, before.claims)
    and every number: JobNumber { number == moved or @has_stayed(before, number) }
}
