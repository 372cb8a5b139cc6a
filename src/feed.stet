// The notices that a connection is sent unasked. They're worked out by comparing the state with
// what that connection has been shown, so nothing queues up for a slow reader, and a new connection
// catches up in the same way as an old one.
import ./conversation { Progress }
import ./jobs { Job }
import ./reports { Batch }
import ./routing { Desk }
import ./staff { Person }
import ./state { State }
import ./values { InvoiceName, JobNumber, QuestionId, ReviewNumber }

// A person is shown this many jobs or questions at a time, and more as those end.
const max_shown = 1_000

pub type Feed {
  person: Person,
  jobs: Map<JobNumber, Progress> = Map(),
  questions: Set<QuestionId> = Set(),
  reviews: Map<InvoiceName, Int>,  // how many have been sent or skipped
}

type News =
  | job(JobNumber)  // It's new, or its conversation has moved on.
  | job_gone(JobNumber)
  | question(QuestionId)
  | question_gone(QuestionId)
  | review(InvoiceName, ReviewNumber)
  | review_gone(InvoiceName)

// A new connection skips the reviews that their clerk has reopened.
pub fn Feed.new(person: Person, state: State) -> Feed {
  Feed { person, reviews: state.archive.reopenings_by(person.name) }
}

pub fn Feed.has_news(self, state: State) -> Bool { not @news(state).is_empty() }

// Returns the next batch of notices, which then count as shown.
pub fn Feed.next_batch(edit self, state: State) -> Batch {
  var batch = Batch {}
  for item in @news(state) {
    @show(edit batch, state, item)
    if batch.is_full() { break }
  }

  batch
}

fn Feed.news(self, state: State) -> List<News> {
  if @person.desk() is some(desk) { return @job_news(state, desk) }
  @review_news(state) + @question_news(state)
}

// A deleted invoice is forgotten first, so that a full batch can't put that off until its name has
// been used again.
fn Feed.review_news(self, state: State) -> List<News> {
  counts = state.review_counts(@person.name)
  var news = List<News>()
  for invoice, _ in @reviews {
    if not counts.has(invoice) { news.push(:review_gone(invoice)) }
  }

  for invoice, count in counts {
    sent = @reviews.get(invoice) else 0
    for number in sent + 1..=count { news.push(:review(invoice, number)) }
  }

  news
}

fn Feed.question_news(self, state: State) -> List<News> {
  var news = List<News>(), room = max_shown
  for id in @questions {
    if state.dispatch.is_open_question(@person.name, id) {
      room -= 1
    } else {
      news.push(:question_gone(id))
    }
  }

  waiting = state.dispatch.questions_for(@person.name, max_shown)
  unshown = waiting.filter(id => not @questions.has(id))
  for id in unshown.first_items(room) {
    if is_wanted(state, id.0) { news.push(:question(id)) }
  }

  news
}

fn Feed.job_news(self, state: State, desk: Desk) -> List<News> {
  oldest = Set.of(state.dispatch.jobs_at(desk, max_shown))
  var news = List<News>(), room = max_shown
  for number, shown in @jobs {
    // Nearly all are among the oldest, which is quicker to test.
    if not oldest.has(number) and state.dispatch.desk_of(number) != desk {
      news.push(:job_gone(number))
      continue
    }

    room -= 1
    if state.dispatch.progress(number) != shown { news.push(:job(number)) }
  }

  unshown = oldest.keys().filter(number => not @jobs.has(number))
  for number in unshown.first_items(room) {
    if is_wanted(state, number) { news.push(:job(number)) }
  }

  news
}

fn is_wanted(state: State, number: JobNumber) -> Bool {
  state.has_invoice_of(state.dispatch.open_job(number).line)
}

fn Feed.show(edit self, edit batch: Batch, state: State, news: News) {
  match news {
    :job(number) => batch.text.add(@show_job(state, number))
    :job_gone(number) => {
      @jobs.swap_remove(number)
      batch.text.add("GONE {number}\n")
    }
    :question(id) => {
      @questions.add(id)
      batch.text.add(question_notice(state, id))
    }
    :question_gone(id) => {
      @questions.swap_remove(id)
      batch.text.add("GONE {id.0}.{id.1}\n")
    }
    :review(invoice, number) => {
      @reviews[invoice] = number
      review = reports.review(state, (@person.name, invoice), number)
      batch.text.add(review.text)
      batch.rest = review.rest
    }
    :review_gone(invoice) => @reviews.swap_remove(invoice)
  }
}

// Returns whatever hasn't been shown of a job and its conversation.
fn Feed.show_job(edit self, state: State, number: JobNumber) -> Text {
  var text = if @jobs.has(number) {
    ""
  } else {
    job_notice(number, state.dispatch.open_job(number))
  }

  edit shown = @jobs.get_or_insert(number, [])
  conversation = state.dispatch.conversation(number) else return text
  for index, exchange in conversation.exchanges {
    id = "{number}.{index + 1}"
    if index >= shown.size {
      text.add("ASKED {id} {exchange.asker} {exchange.question}\n")
    }

    if exchange.reply is some(reply) and shown.get(index) != true {
      text.add("REPLIED {id} {reply}\n")
    }
  }

  shown = conversation.progress()
  text
}

fn job_notice(number: JobNumber, job: Job) -> Text {
  (clerk, invoice, line) = job.line
  var text = "JOB {number} {clerk} {invoice} {line} v{job.version} {job.goods}\n"
  for visit in job.trail { text.add("VIA {number} {visit.name} {visit.code}\n") }
  if job.dispute is some(dispute) {
    text.add("DISPUTED {number} {dispute.author} {dispute.answer}\n")
    text.add("REASON {number} {dispute.reason}\n")
  }

  text
}

fn question_notice(state: State, id: QuestionId) -> Text {
  (number, question) = id
  job = state.dispatch.open_job(number)
  (_, invoice, line) = job.line
  conversation = state.dispatch.conversation(number) else panic("the question is open")
  exchange = conversation.exchanges[question - 1]
  subject = "{invoice} {line} {job.goods.code}"
  "QUESTION {number}.{question} {subject} {exchange.asker} {exchange.question}\n"
}
