import random
import ./model { clerks, everyone, Model }
import ./office { Office }

const events_per_day = 600

test "a random day at the office agrees with the model" (seed: u64) {
  var rng = random.new(seed), model = Model(), office = Office()
  for _ in 0..events_per_day {
    match model.next_event(edit rng) {
      :send(step) => expect office.send(step.sender, step.command) == step.reply
      :hang_up(name) => office.hang_up(name)
    }

    for name in everyone { model.expect_notices(name, office.notices(name)) }
    for step in clerks.flat_map(clerk => model.queries(clerk)) {
      expect office.send(step.sender, step.command) == step.reply
    }
  }
}

// A model that seldom got past a refusal would agree with almost any relay.
test "the model's days have each command accepted and refused, and each kind of notice" {
  var counts = Map<Text, Int>()
  for seed in 0..60 {
    var rng = random.new(u64(seed)), model = Model(), office = Office()
    for _ in 0..events_per_day {
      match model.next_event(edit rng) {
        :send(step) => {
          verb = step.command.cut(' ').0
          reply = office.send(step.sender, step.command)
          counts.increment("{verb} {reply}")
          if step.command.contains(" * ") { counts.increment("{verb} * {reply}") }
          has_lost_job = office.notices("ben").any(notice => notice.starts_with("GONE "))
          if has_lost_job { counts.increment("{verb} GONE") }
        }
        :hang_up(name) => office.hang_up(name)
      }

      for name in ["carl", "sue"] {
        for notice in office.notices(name) { counts.increment("{name} {notice.cut(' ').0}") }
      }
    }
  }

  outcomes = """
    OPEN OK, OPEN ERR exists, FINISH OK, FINISH ERR missing, DELETE OK, DELETE ERR missing,
    ADD OK, ADD ERR exists, ADD ERR missing, ADD ERR reviewed,
    AMEND OK, AMEND ERR missing, AMEND ERR reviewed,
    REMOVE OK, REMOVE ERR missing, REMOVE ERR reviewed, REPLY OK, REPLY ERR stale,
    REOPEN OK, REOPEN ERR missing, REOPEN ERR not_reviewed,
    DISPUTE OK, DISPUTE ERR missing, DISPUTE ERR reviewed,
    CLAIM OK, CLAIM ERR taken, CLAIM GONE, RELEASE OK, RELEASE ERR missing,
    ANSWER OK, ANSWER ERR stale, ASK OK, ASK ERR stale, RECODE OK, RECODE ERR stale,
    SPLIT OK, SPLIT ERR stale, SPLIT ERR unbalanced, SPLIT * OK, SPLIT * ERR unbalanced,
    carl QUESTION, carl GONE, carl REVIEW, carl ANSWER, carl ADDED, carl REMOVED, carl CHANGED,
    sue JOB, sue VIA, sue DISPUTED, sue REASON, sue ASKED, sue REPLIED, sue GONE
    """
  expect outcomes.split(',').filter(outcome => (counts.get(outcome.trim()) else 0) < 10) == []
}
