// A slow, plain model of the relay that shares none of its code. It makes up a day's events, and
// says what everyone should be sent.
import random { Rng }

pub const clerks: List<Text> = ["cora", "carl"]
pub const everyone: List<Text> = ["cora", "carl", "ana", "ben", "cy", "sue", "sam"]

const specialists: List<Text> = ["ana", "ben", "cy"]
const supervisors: List<Text> = ["sue", "sam"]
const invoice_names: List<Text> = ["A", "AB"]
const prefixes: List<Text> = ["6", "64", "640", "6403", "2"]
const codes: List<Text> = ["6403", "641", "29"]

data Item { code: Text, thousandths: Int, cents: Int, description: Text }
data Question { asker: Text, text: Text, reply: Text? = none }

// A piece of a line. `desk` is "unclaimed", "supervisor" or a specialist's name.
data Piece {
  job: Int,
  item: Item,
  history: List<(Text, Text)> = [],
  questions: List<Question> = [],
  desk: Text = "unclaimed",
  answer: Text? = none,
  dispute: (Text, Text)? = none,  // the withdrawn answer, and the reason
}

data Entry {
  clerk: Text,
  invoice: Text,
  number: Int,
  version: Int,
  item: Item,
  pieces: List<Piece>,
}

// A whole copy of a review as it was issued, and of what it says about each line.
data Review { text: List<Text>, lines: Map<Int, List<Text>> }

pub type Model {
  is_finished: Map<(Text, Text), Bool> = Map(),  // for each clerk and invoice
  entries: List<Entry> = [],
  reviews: Map<(Text, Text), List<Review>> = Map(),
  reviewed: Set<(Text, Text)> = Set(),
  claims: Map<Text, Text> = Map(),
  last_job: Int = 0,
  screens: Map<Text, Screen> = Map(),  // what each person's connection has been shown
}

// The notices about each job, question and review that concerns a person.
type Screen = Map<Text, List<Text>>

pub fn Model.new() -> Model { Model {} }

fn Item.words(self, has_star: Bool = false) -> Text {
  fraction = "{@thousandths / 1_000}.{(@thousandths % 1_000).zero_pad(3)}"
  quantity = fraction.trim_suffix("0").trim_suffix("0").trim_suffix(".0")
  value = if has_star { "*" } else { "{@cents / 100}.{(@cents % 100).zero_pad(2)}" }
  "{@code} {quantity} {value} {@description}"
}

fn Model.entries_of(self, clerk: Str, invoice: Str) -> List<Entry> {
  found = @entries.filter(entry => entry.clerk == clerk and entry.invoice == invoice)
  found.sorted_by(entry => entry.number)
}

fn Model.stage(self, clerk: Str, invoice: Str) -> Text {
  is_finished = @is_finished.get((clerk, invoice)) else return "missing"
  if not is_finished { return "open" }
  entries = @entries_of(clerk, invoice)
  is_waiting = entries.any(entry => entry.pieces.any(piece => piece.answer is none))
  if is_waiting { "finished" } else { "reviewed" }
}

fn Model.new_job(edit self) -> Int {
  @last_job += 1
  @last_job
}

// Routes each piece that isn't with the supervisors, or with someone whose claims still match it.
fn Model.route(edit self) {
  for edit entry in @entries {
    for edit piece in entry.pieces {
      code = copy piece.item.code
      matches = @claims.keys().filter(prefix => code.starts_with(prefix))
      if piece.desk == "supervisor" or matches.any(prefix => @claims[prefix] == piece.desk) {
        continue
      }

      piece.desk = matches.sorted().last().map(prefix => copy @claims[prefix]) else "unclaimed"
      if piece.history.has((piece.desk, code)) { piece.desk = "supervisor" }
    }
  }
}

// A new prefix takes the pieces that other specialists hold, where it's now the longest match.
fn Model.add_claim(edit self, claimant: Text, prefix: Text) {
  @claims[prefix] = claimant
  for edit entry in @entries {
    for edit piece in entry.pieces {
      code = copy piece.item.code
      matches = @claims.keys().filter(each => code.starts_with(each))
      if not specialists.has(piece.desk) or matches.sorted().last() != prefix { continue }
      if piece.questions.any(question => question.asker == piece.desk) { continue }
      if not piece.history.has((claimant, code)) { piece.desk = claimant }
    }
  }
}

fn desk_of(name: Str) -> Text {
  if name is "sue" | "sam" { "supervisor" } else { name }
}

// ## Events

pub data Step { sender: Text, command: Text, reply: Text }

// Whoever hangs up signs in again straight away.
pub type Event = send(Step) | hang_up(Text)

// Makes up an event, and applies it to the model.
pub fn Model.next_event(edit self, edit rng: Rng) -> Event {
  event: Event = match rng.below(33) {
    0 => {
      name = pick(edit rng, everyone)
      @claims.retain((_, owner) => owner != name)
      _ = @screens.swap_remove(name)
      :hang_up(name)
    }
    1..=5 => :send(@claim_step(edit rng))
    6..=13 => :send(@clerk_step(edit rng))
    14 => :send(@reopen_step(edit rng))
    15 | 16 => :send(@dispute_step(edit rng))
    else => :send(@job_step(edit rng))
  }

  @route()
  for key in @is_finished.keys() {
    if @stage(key.0, key.1) == "reviewed" and @reviewed.add(key) { @issue_review(key.0, key.1) }
  }

  event
}

fn Model.issue_review(edit self, clerk: Str, invoice: Str) {
  earlier = copy @reviews.get((clerk, invoice)) else []
  lines = Map.of(@entries_of(clerk, invoice), entry => (entry.number, entry.report()))
  var text: List<Text> = ["REVIEW {invoice}"]
  text.append(@report(clerk, invoice))
  if earlier.last() is some(last) {
    text[0].add(" {earlier.size + 1}")
    for number in 1..=3 {
      match (last.lines.get(number), lines.get(number)) {
        (none, some(_)) => text.push("ADDED {number}")
        (some(_), none) => text.push("REMOVED {number}")
        (some(was), some(now)) if was != now => text.push("CHANGED {number}")
        else => {}
      }
    }
  }

  text.push("END {invoice}")
  @reviews[(clerk, invoice)] = earlier + [Review { text, lines }]
}

// Only claims and connections end with the relay's process.
pub fn Model.restart(edit self) {
  @claims = Map()
  @screens = Map()
  @route()
}

fn pick(edit rng: Rng, choices: [Text]) -> Text { choices[rng.below(choices.size)] }

fn places(count: Size) -> List<Int> { List.filled_by(count, at => at) }

fn Model.claim_step(edit self, edit rng: Rng) -> Step {
  prefix = pick(edit rng, prefixes)
  anyone = pick(edit rng, specialists)
  if rng.below(4) > 0 {
    if not @claims.has(prefix) { @add_claim(anyone, prefix) }
    reply = if @claims[prefix] == anyone { "OK" } else { "ERR taken" }
    return Step { sender: anyone, command: "CLAIM {prefix}", reply }
  }

  sender: Text = if rng.below(4) > 0 { @claims.get(prefix) else anyone } else { anyone }
  reply = if @claims.get(prefix) == sender { "OK" } else { "ERR missing" }
  if reply == "OK" { _ = @claims.swap_remove(prefix) }
  Step { sender, command: "RELEASE {prefix}", reply }
}

fn Model.clerk_step(edit self, edit rng: Rng) -> Step {
  clerk = pick(edit rng, clerks)
  invoice = pick(edit rng, invoice_names)
  exists = @is_finished.has((clerk, invoice))
  stage = @stage(clerk, invoice)
  is_amendable = stage is "open" | "finished"
  chances_in_six = if is_amendable { 5 } else if exists { 3 } else { 1 }
  if rng.below(6) < chances_in_six { return @line_step(edit rng, clerk, invoice) }

  usual_verb = if is_amendable { "FINISH" } else if exists { "DELETE" } else { "OPEN" }
  verb = pick(edit rng, [usual_verb, usual_verb, usual_verb, "OPEN", "FINISH", "DELETE"])
  reply = if exists != (verb == "OPEN") {
    "OK"
  } else if exists {
    "ERR exists"
  } else {
    "ERR missing"
  }

  if reply == "OK" and verb == "DELETE" {
    _ = @is_finished.swap_remove((clerk, invoice))
    _ = @reviews.swap_remove((clerk, invoice))
    @reviewed.swap_remove((clerk, invoice))
    @entries.retain(entry => entry.clerk != clerk or entry.invoice != invoice)
  } else if reply == "OK" {
    @is_finished[(clerk, invoice)] = verb == "FINISH"
  }

  Step { sender: clerk, command: "{verb} {invoice}", reply }
}

fn Model.reopen_step(edit self, edit rng: Rng) -> Step {
  any_invoice = (pick(edit rng, clerks), pick(edit rng, invoice_names))
  choices = @reviewed.keys() + @reviewed.keys() + [any_invoice]
  (clerk, invoice) = choices[rng.below(choices.size)]
  reply = match @stage(clerk, invoice) {
    "missing" => "ERR missing"
    "reviewed" => if @reviews[(clerk, invoice)].size < 10 { "OK" } else { "ERR over_quota" }
    else => "ERR not_reviewed"
  }

  if reply == "OK" {
    @is_finished[(clerk, invoice)] = false
    @reviewed.swap_remove((clerk, invoice))
  }

  Step { sender: clerk, command: "REOPEN {invoice}", reply }
}

// This usually names a piece that has an answer.
fn Model.dispute_step(edit self, edit rng: Rng) -> Step {
  var choices: List<(Text, Text, Int, Text)> = [
    (
      pick(edit rng, clerks),
      pick(edit rng, invoice_names),
      rng.below(3) + 1,
      pick(edit rng, codes),
    ),
  ]
  for entry in @entries {
    for piece in entry.pieces.filter(each => each.answer is not none) {
      choices.push((entry.clerk, entry.invoice, entry.number, piece.item.code))
    }
  }

  (clerk, invoice, number, code) = choices[rng.below(choices.size)]
  reason = "doubt {rng.below(100)}"
  reply = @dispute(clerk, invoice, number, code, reason)
  Step { sender: clerk, command: "DISPUTE {invoice} {number} {code} {reason}", reply }
}

// Returns the reply.
fn Model.dispute(edit self, clerk: Str, invoice: Str, number: Int, code: Str, reason: Str) -> Text {
  if @stage(clerk, invoice) == "reviewed" { return "ERR reviewed" }
  index = @find_entry(clerk, invoice, number) else return "ERR missing"
  pieces = copy @entries[index].pieces
  named = pieces.filter(piece => piece.answer is not none and piece.item.code == code)
  if named.is_empty() { return "ERR missing" }
  if named.any(piece => piece.history.size == 50) { return "ERR over_quota" }
  for at, piece in pieces {
    if named.has(piece) and piece.answer is some(answer) {
      job = @new_job()
      @entries[index].pieces[at] = Piece {
        job,
        item: piece.item,
        history: piece.history + [(copy answer.cut(' ').0, copy code)],
        questions: piece.questions.filter(question => question.reply is not none),
        dispute: (answer, reason),
      }
    }
  }

  "OK"
}

fn Model.find_entry(self, clerk: Str, invoice: Str, number: Int) -> Int? {
  @entries.find_where(entry => {
    entry.clerk == clerk and entry.invoice == invoice and entry.number == number
  })
}

fn Model.line_step(edit self, edit rng: Rng, clerk: Str, invoice: Str) -> Step {
  number = rng.below(3) + 1
  found = @find_entry(clerk, invoice, number)
  usual_verb = if found is none { "ADD" } else { "AMEND" }
  extra_verb = if @reviews.has((clerk, invoice)) { "REMOVE" } else { usual_verb }
  verb = pick(edit rng, [usual_verb, extra_verb, extra_verb, "ADD", "AMEND", "REMOVE"])
  item = next_item(edit rng, found.map(index => copy @entries[index].item))
  reply = match (@stage(clerk, invoice), verb, found) {
    ("missing", _, _) => "ERR missing"
    ("reviewed", _, _) => "ERR reviewed"
    (_, "ADD", some(_)) => "ERR exists"
    (_, "AMEND" | "REMOVE", none) => "ERR missing"
    else => "OK"
  }

  if verb == "REMOVE" {
    if reply == "OK" and found is some(index) { @entries.remove(index) }
    return Step { sender: clerk, command: "REMOVE {invoice} {number}", reply }
  }

  if reply == "OK" and not (found is some(index) and @entries[index].item == item) {
    version = if found is some(at) { @entries.remove(at).version + 1 } else { 1 }
    job = @new_job()
    @entries.push(Entry { clerk, invoice, number, version, item, pieces: [Piece { job, item }] })
  }

  Step { sender: clerk, command: "{verb} {invoice} {number} {item.words()}", reply }
}

// An amendment changes one field at most, so that it shows if the relay overlooks that field.
fn next_item(edit rng: Rng, last: Item?) -> Item {
  code = pick(edit rng, codes)
  item = last else Item { code, thousandths: 7_500, cents: 12_000, description: "x" }
  match rng.below(5) {
    0 => Item { ..item, code }
    1 => Item { ..item, thousandths: rng.below(9_000) + 1 }
    2 => Item { ..item, cents: rng.below(500) }
    3 => Item { ..item, description: "lot {rng.below(100)}" }
    else => item
  }
}

// This often names a job that has ended, and sometimes comes from the wrong person.
fn Model.job_step(edit self, edit rng: Rng) -> Step {
  open = @entries.flat_map(entry => entry.pieces.filter(piece => piece.answer is none))
  any_job = rng.below(@last_job + 1) + 1
  job = if rng.below(5) > 0 { rng.choice(open)?.job else any_job } else { any_job }
  if rng.below(5) == 0 {
    asked = open.filter(piece => piece.questions.any(question => question.reply is none))
    return @reply_step(
      edit rng,
      if rng.below(4) > 0 { rng.choice(asked)?.job else job } else { job },
    )
  }

  desk = open.first_where(piece => piece.job == job)?.desk else "ended"
  holders = everyone.filter(name => desk_of(name) == desk)
  anyone = pick(edit rng, specialists + supervisors)
  sender = if holders.is_empty() or rng.below(6) == 0 { anyone } else { pick(edit rng, holders) }
  if desk_of(sender) == desk { return @holder_step(edit rng, sender, job) }

  split = "SPLIT {job} 64 1 1 x | 29 1 1 x"
  command = pick(edit rng, ["ANSWER {job} late", "ASK {job} late?", "RECODE {job} 29", split])
  Step { sender, command, reply: "ERR stale" }
}

// Returns the positions of an open job's entry and piece.
fn Model.find_job(self, job: Int) -> (Int, Int)? {
  for index, entry in @entries {
    found = entry.pieces.find_where(piece => piece.job == job and piece.answer is none)
    if found is some(at) { return (index, at) }
  }

  none
}

fn Model.reply_step(edit self, edit rng: Rng, job: Int) -> Step {
  sender = pick(edit rng, clerks)
  number = rng.below(4) / 3 + 1
  text = "reply {rng.below(100)}"
  var step = Step { sender, command: "REPLY {job}.{number} {text}", reply: "ERR stale" }
  (index, at) = @find_job(job) else return step
  edit entry = @entries[index]
  if rng.below(2) == 0 { step.sender = entry.clerk }
  edit question = entry.pieces[at].questions.get(number - 1) else return step
  if step.sender != entry.clerk or question.reply is not none { return step }
  question.reply = text
  Step { ..step, reply: "OK" }
}

fn Model.holder_step(edit self, edit rng: Rng, sender: Str, job: Int) -> Step {
  (index, at) = @find_job(job) else panic("the job is open")
  whole = copy @entries[index].pieces[at].item
  text = "remark {rng.below(100)}"

  // A finished invoice's jobs are mostly answered, or few would get as far as a second review.
  is_urgent = @is_finished[(@entries[index].clerk, @entries[index].invoice)] and rng.below(4) > 0
  match if is_urgent { 0 } else { rng.below(7) } {
    0 | 1 => {
      @entries[index].pieces[at].answer = "{sender} {text}"
      Step { sender, command: "ANSWER {job} {text}", reply: "OK" }
    }
    2 | 3 => {
      edit questions = @entries[index].pieces[at].questions
      reply = if questions.size < 20 { "OK" } else { "ERR over_quota" }
      if reply == "OK" { questions.push(Question { asker: sender, text }) }
      Step { sender, command: "ASK {job} {text}", reply }
    }
    4 | 5 => {
      code = pick(edit rng, codes)
      reply = @pass_on(sender, job, [Item { ..whole, code }])
      Step { sender, command: "RECODE {job} {code}", reply }
    }
    else => {
      items = cut_up(edit rng, whole)
      chances_in_three = rng.below(4)
      stars = places(items.size).filter(_ => rng.below(3) < chances_in_three)
      parts = List.filled_by(items.size, place => items[place].words(stars.has(place)))
      reply = @pass_on(sender, job, with_stars_valued(items, stars, whole.cents))
      Step { sender, command: "SPLIT {job} {parts.join("|")}", reply }
    }
  }
}

// Returns two to four parts, which are sometimes off by a thousandth or a cent.
fn cut_up(edit rng: Rng, whole: Item) -> List<Item> {
  errors = [0, 0, 0, 0, 0, 0, 0, 0, -1, 1]
  var thousandths = whole.thousandths + errors[rng.below(10)]
  var cents = max(whole.cents + errors[rng.below(10)], 0), items = List<Item>()
  for left in reverse 0..rng.below(3) + 2 {
    item = Item {
      code: pick(edit rng, codes),
      thousandths: max(if left == 0 { thousandths } else { thousandths / 3 }, 1),
      cents: if left == 0 { cents } else { rng.below(cents + 1) },
      description: "part {left}",
    }

    thousandths -= item.thousandths
    cents -= item.cents
    items.push(item)
  }

  items
}

// The items at the places in `stars` share what the others leave of `cents`.
fn with_stars_valued(take items: List<Item>, stars: [Int], cents: Int) -> List<Item> {
  for at in stars { items[at].cents = 0 }

  left = cents - items.sum(item => item.cents)
  if left < 0 { return items }  // They're unbalanced.
  for index, share in share_out(left, stars.map(at => items[at].thousandths)) {
    items[stars[index]].cents = share
  }

  items
}

// Rounds each share to the nearest cent, with half a cent going up. While those don't add up, it
// moves the one that's furthest from its exact share by a cent, favoring the earlier in a tie.
pub fn share_out(cents: Int, quantities: [Int]) -> List<Int> {
  total = i128(quantities.sum())
  var shares = quantities.map(quantity => Int((2 * i128(cents) * quantity + total) / (2 * total)))
  while not shares.is_empty() and shares.sum() != cents {
    by_excess =
      places(shares.size).sorted_by(at => { shares[at] * total - i128(cents) * quantities[at] })

    if shares.sum() < cents {
      shares[by_excess[0]] += 1
    } else {
      shares[by_excess[shares.size - 1]] -= 1
    }
  }

  shares
}

// Returns the reply.
fn Model.pass_on(edit self, sender: Str, job: Int, items: [Item]) -> Text {
  (index, at) = @find_job(job) else panic("the job is open")
  whole = copy @entries[index].pieces[at]
  if whole.history.size == 50 or @entries[index].pieces.size + items.size > 21 {
    return "ERR over_quota"
  }

  if items.sum(item => item.thousandths) != whole.item.thousandths { return "ERR unbalanced" }
  if items.sum(item => item.cents) != whole.item.cents { return "ERR unbalanced" }

  @entries[index].pieces.remove(at)
  history = whole.history + [(copy sender, copy whole.item.code)]
  questions = whole.questions.filter(question => question.reply is not none)
  for offset, item in items {
    piece = Piece { job: @new_job(), item, history, questions, dispute: whole.dispute }
    @entries[index].pieces.insert(at + offset, piece)
  }

  "OK"
}

// ## What people should be sent

// Returns every query that a clerk could send, each with its whole reply.
pub fn Model.queries(self, clerk: Str) -> List<Step> {
  var steps = List<Step>(), list = ""
  for invoice in invoice_names {
    stage = @stage(clerk, invoice)
    var reply = "ERR missing"
    if stage != "missing" {
      heading = "INVOICE {invoice} {stage}\n"
      list.add(heading)
      reply = heading + (@report(clerk, invoice) + ["OK"]).join("\n")
    }

    steps.push(Step { sender: clerk, command: "STATUS {invoice}", reply })
    reviews = @reviews.get((clerk, invoice)) else []
    replies = reviews.map(review => (review.text + ["OK"]).join("\n")) + ["ERR missing"]
    for index, shown in replies {
      steps.push(Step { sender: clerk, command: "SHOW {invoice} {index + 1}", reply: shown })
    }
  }

  steps + [Step { sender: clerk, command: "LIST", reply: "{list}OK" }]
}

fn Model.report(self, clerk: Str, invoice: Str) -> List<Text> {
  @entries_of(clerk, invoice).flat_map(entry => entry.report())
}

fn Entry.report(self) -> List<Text> {
  var lines: List<Text> = ["LINE {@number} v{@version} {@item.words()}"]
  for piece in @pieces {
    lines.push("PART {piece.item.words()}")
    lines.push(match (piece.answer, piece.desk) {
      (some(answer), _) => "ANSWER {answer}"
      (_, "unclaimed" | "supervisor") => "PENDING {piece.job} {piece.desk}"
      (_, name) => "PENDING {piece.job} specialist {name}"
    })
  }

  lines
}

fn Model.screen(self, name: Str) -> Screen {
  var screen = Screen()
  for invoice in invoice_names {
    if @stage(name, invoice) != "reviewed" { continue }
    reviews = @reviews[(name, invoice)]
    screen[invoice] = reviews[reviews.size - 1].text
  }

  for entry in @entries {
    for piece in entry.pieces {
      if piece.answer is not none { continue }
      if piece.desk == desk_of(name) { screen["{piece.job}"] = job_notices(entry, piece) }
      for index, question in piece.questions {
        if entry.clerk != name or question.reply is not none { continue }
        id = "{piece.job}.{index + 1}"
        subject = "{entry.invoice} {entry.number} {piece.item.code}"
        screen[id] = ["QUESTION {id} {subject} {question.asker} {question.text}"]
      }
    }
  }

  screen
}

fn job_notices(entry: Entry, piece: Piece) -> List<Text> {
  line = "{entry.clerk} {entry.invoice} {entry.number} v{entry.version}"
  var notices: List<Text> = ["JOB {piece.job} {line} {piece.item.words()}"]
  for (name, code) in piece.history { notices.push("VIA {piece.job} {name} {code}") }
  if piece.dispute is some((answer, reason)) {
    notices.append(["DISPUTED {piece.job} {answer}", "REASON {piece.job} {reason}"])
  }

  for index, question in piece.questions {
    id = "{piece.job}.{index + 1}"
    notices.push("ASKED {id} {question.asker} {question.text}")
    if question.reply is some(reply) { notices.push("REPLIED {id} {reply}") }
  }

  notices
}

// Expects that `notices` are just what has changed for this person since the last call. The lines
// about one job or review have to come together, and in order.
pub fn Model.expect_notices(edit self, name: Str, notices: [Text]) {
  was = @screens.swap_remove(name) else Screen()
  now = @screen(name)
  var news = List<Text>()
  for id, _ in was {
    if not now.has(id) and not invoice_names.has(id) { news.push("GONE {id}") }
  }

  for id, lines in now {
    unseen = lines.filter(line => not (was.get(id) is some(seen) and seen.has(line)))
    expect notices.join("\n").contains(unseen.join("\n"))
    news.append(unseen)
  }

  expect notices.sorted() == news.sorted()
  @screens[name] = now
}
