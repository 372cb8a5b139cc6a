// Compares the relay with a slow, plain model that shares none of its code.
import random
import ./office { Office }

const specialists: List<Text> = ["ana", "ben", "cy"]
const prefixes: List<Text> = ["6", "64", "640", "2"]
const codes: List<Text> = ["6403", "641", "29"]

// A piece of a line. `holder` is "" while it waits, and "sue" when the supervisors have it.
data Piece {
  job: Int,
  line: Int,
  code: Text,
  amount: Int,  // both its quantity and its value
  history: List<(Text, Text)> = [],
  holder: Text = "",
  is_answered: Bool = false,
}

data Model {
  entered: Map<Int, (Text, Int)> = Map(),
  pieces: List<Piece> = [],
  claims: Map<Text, Text> = Map(),
  last_job: Int = 0,
  is_finished: Bool = false,
}

fn Model.is_reviewed(self) -> Bool { @is_finished and @pieces.all(piece => piece.is_answered) }

fn Model.new_job(edit self) -> Int {
  @last_job += 1
  @last_job
}

fn Model.route_waiting(edit self) {
  for edit piece in @pieces {
    if piece.holder != "" { continue }
    var longest = 0
    for prefix, name in @claims {
      if piece.code.starts_with(prefix) and prefix.size > longest {
        longest = prefix.size
        piece.holder = name
      }
    }

    if piece.history.has((piece.holder, piece.code)) { piece.holder = "sue" }
  }
}

// Returns what STATUS should say of the parts.
fn Model.parts(self) -> List<Text> {
  var lines = List<Text>()
  for piece in @pieces.sorted_by(piece => piece.line) {
    lines.push("PART {goods(piece.code, piece.amount)}")
    lines.push(match (piece.is_answered, piece.holder) {
      (true, name) => "ANSWER {name} about {piece.job}"
      (_, "") => "PENDING {piece.job} unclaimed"
      (_, "sue") => "PENDING {piece.job} supervisor"
      (_, name) => "PENDING {piece.job} specialist {name}"
    })
  }

  lines
}

fn goods(code: Str, amount: Int) -> Text { "{code} {amount} {amount}.00 x" }

fn pick(edit rng: random.Rng, choices: [Text]) -> Text { choices[rng.below(choices.size)] }

// ## Steps
// Each of these makes up a command, applies it to the model, and says if the relay should accept
// it.

data Step { sender: Text, command: Text, is_accepted: Bool }

fn Model.clerk_step(edit self, edit rng: random.Rng) -> Step {
  line = rng.below(3) + 1
  code = pick(edit rng, codes)
  amount = rng.below(2) + 7
  verb = if not @entered.has(line) { "ADD" } else if rng.below(4) > 0 { "AMEND" } else { "REMOVE" }
  command = if verb == "REMOVE" {
    "REMOVE A {line}"
  } else {
    "{verb} A {line} {goods(code, amount)}"
  }

  if @is_reviewed() { return Step { sender: "cora", command, is_accepted: false } }

  if verb == "REMOVE" {
    @pieces.retain(piece => piece.line != line)
    _ = @entered.swap_remove(line)
  } else if @entered.get(line) != (code, amount) {
    @pieces.retain(piece => piece.line != line)
    @entered[line] = (code, amount)
    job = @new_job()
    @pieces.push(Piece { job, line, code, amount })
  }

  Step { sender: "cora", command, is_accepted: true }
}

fn Model.claim_step(edit self, edit rng: random.Rng) -> Step {
  sender = pick(edit rng, specialists)
  prefix = pick(edit rng, prefixes)
  if not @claims.has(prefix) { @claims[prefix] = sender }
  Step { sender, command: "CLAIM {prefix}", is_accepted: @claims[prefix] == sender }
}

// This often names a job that has ended, and sometimes the wrong holder.
fn Model.work_step(edit self, edit rng: random.Rng) -> Step {
  job = max(@last_job - rng.below(5), 1)
  found = @pieces.find_where(piece => piece.job == job and not piece.is_answered)
  holder = found.map(index => copy @pieces[index].holder) else ""
  sender = if holder == "" or rng.below(5) == 0 { pick(edit rng, specialists) } else { holder }
  answer = "ANSWER {job} about {job}"
  index = found else return Step { sender, command: answer, is_accepted: false }
  if sender != holder { return Step { sender, command: answer, is_accepted: false } }

  if rng.below(3) == 0 {
    @pieces[index].is_answered = true
    return Step { sender, command: answer, is_accepted: true }
  }

  whole = @pieces.remove(index)
  history = whole.history + [(copy sender, copy whole.code)]
  is_split = whole.amount > 1 and rng.below(2) == 0
  amounts: List<Int> = if is_split { [1, whole.amount - 1] } else { [whole.amount] }
  var parts = List<Text>()
  for offset, amount in amounts {
    piece = Piece {
      job: @new_job(),
      line: whole.line,
      code: pick(edit rng, codes),
      amount,
      history,
    }

    parts.push(goods(piece.code, amount))
    @pieces.insert(index + offset, piece)
  }

  command = if is_split {
    "SPLIT {job} {parts.join("|")}"
  } else {
    "RECODE {job} {@pieces[index].code}"
  }

  Step { sender, command, is_accepted: true }
}

fn Model.hang_up(edit self, name: Str) {
  @claims.retain((_, owner) => owner != name)
  for edit piece in @pieces {
    if piece.holder == name and not piece.is_answered { piece.holder = "" }
  }
}

// Expects that the notices which `name` has had, in all, leave them with the model's jobs.
fn expect_jobs(model: Model, name: Str, notices: [Text]) {
  var shown = List<Text>()
  for notice in notices {
    match notice.words().list() {
      ["JOB", job, ..] => shown.push(job)
      ["GONE", job] => shown.retain(other => other != job)
      else => {}
    }
  }

  held = model.pieces.filter(piece => piece.holder == name and not piece.is_answered)
  expect shown.sorted() == held.map(piece => "{piece.job}").sorted()
}

test "a random day at the office agrees with the model" (seed: u64) {
  var rng = random.new(seed), model = Model {}, office = Office(), heard = Map<Text, List<Text>>()
  office.run("cora", ["OPEN A"])
  for turn in 0..80 {
    if turn == 30 {
      model.is_finished = true
      office.run("cora", ["FINISH A"])
    } else if rng.below(15) == 0 {
      name = pick(edit rng, specialists)
      model.hang_up(name)
      office.state.dispatch.release_all(name)
    } else {
      step = match rng.below(6) {
        0 => model.clerk_step(edit rng)
        1 => model.claim_step(edit rng)
        else => model.work_step(edit rng)
      }

      expect (office.send(step.sender, step.command) == "OK") == step.is_accepted
    }

    model.route_waiting()
    status = office.send("cora", "STATUS A")
    parts = status.lines().filter(line => line.cut(' ').0 is "PART" | "ANSWER" | "PENDING")
    expect parts.join("\n") == model.parts().join("\n")

    for name in ["cora", "ana", "ben", "cy", "sue"] {
      heard.get_or_insert(name, []).append(office.notices(name))
      expect_jobs(model, name, heard[name])
    }

    reviews = heard["cora"].count(notice => notice == "REVIEW A")
    expect reviews == if model.is_reviewed() { 1 } else { 0 }
  }
}
