// The notices that a connection is sent unasked. They're worked out by comparing the state with
// what that connection has been shown, so nothing queues up for a slow reader, and a new connection
// catches up in the same way as an old one.
import ./jobs { Job }
import ./reports
import ./routing { Desk }
import ./staff { Person }
import ./state { State }
import ./values { InvoiceKey, JobNumber }

// A person is shown this many jobs at a time, and more as those end.
const max_shown = 1_000

// A batch of notices ends with the one that takes it past this size.
const batch_size = 64 << 10

pub type Feed { person: Person, jobs: Set<JobNumber> = Set(), reviews: Set<InvoiceKey> = Set() }

type News = job(JobNumber) | job_gone(JobNumber) | review(InvoiceKey) | review_gone(InvoiceKey)

pub fn Feed.new(person: Person) -> Feed { Feed { person } }

pub fn Feed.has_news(self, state: State) -> Bool { not @news(state).is_empty() }

// Returns the next batch of notices, which then count as shown.
pub fn Feed.next_batch(edit self, state: State) -> Text {
  var batch = ""
  for item in @news(state) {
    batch.add(@show(state, item))
    if batch.size > batch_size { break }
  }

  batch
}

fn Feed.news(self, state: State) -> List<News> {
  if @person.desk() is some(desk) { return @job_news(state, desk) }
  @review_news(state)
}

// A deleted invoice is forgotten first, so that a full batch can't put that off until its name has
// been used again.
fn Feed.review_news(self, state: State) -> List<News> {
  var news = List<News>()
  for key in @reviews {
    if not state.invoices.has(key) { news.push(:review_gone(key)) }
  }

  for row in state.invoices.all().under(@person.name) {
    if row.value() is :reviewed and not @reviews.has(row.key()) { news.push(:review(row.key())) }
  }

  news
}

fn Feed.job_news(self, state: State, desk: Desk) -> List<News> {
  var news = List<News>(), room = max_shown
  for number in @jobs {
    if state.dispatch.desk_of(number) == desk { room -= 1 } else { news.push(:job_gone(number)) }
  }

  unshown = state.dispatch.jobs_at(desk, max_shown).filter(number => not @jobs.has(number))
  for number in unshown.first_items(room) { news.push(:job(number)) }

  news
}

fn Feed.show(edit self, state: State, news: News) -> Text {
  match news {
    :job(number) => @show_job(number, state.dispatch.open_job(number))
    :job_gone(number) => {
      @jobs.swap_remove(number)
      "GONE {number}\n"
    }
    :review(key) => {
      @reviews.add(key)
      reports.review(state, key)
    }
    :review_gone(key) => {
      @reviews.swap_remove(key)
      ""
    }
  }
}

fn Feed.show_job(edit self, number: JobNumber, job: Job) -> Text {
  @jobs.add(number)
  (clerk, invoice, line) = job.line
  var text = "JOB {number} {clerk} {invoice} {line} v{job.version} {job.goods}\n"
  for visit in job.trail { text.add("VIA {number} {visit.name} {visit.code}\n") }

  text
}
