// Carries out a request. Nothing here waits.
import ./disputes { Complaint }
import ./invariants
import ./invoices
import ./protocol { Command, Query }
import ./reports { Batch }
import ./staff { Person }
import ./state { State }
import ./values { Code, Goods, InvoiceKey, JobNumber, LineKey }
import ./work

// If this fails, the caller has to discard `state`.
pub fn run(edit state: State, sender: Person, command: Command) {
  claim if succeeds { invariants.are_kept(old state, state) }
  claim if succeeds { is_carried_out(old state, state, sender, command) }

  // **Untouched lines.** A line that the command doesn't name stays exactly as it was.
  claim every key: LineKey {
    names_line(old state, sender, command, key)
      or state.lines.row(key) == (old state).lines.row(key)
  }

  // **Kept answers.** Only a DISPUTE takes an answer from a line whose goods stay the same.
  claim if succeeds and command is not :dispute(_, _, _, _) {
    invariants.withdraws_no_answer(old state, state)
  }

  // **Ownership.** All that a command can do to someone else's invoice is complete its review.
  claim every key: InvoiceKey {
    key.0 == sender.name
      or state.invoices.row(key) == (old state).invoices.row(key)
      or (command is :answer(_, _)
        and (old state).invoices.row(key) == :finished
        and state.invoices.row(key) == :reviewed)
  }

  // **Stages.** No invoice is finished, reviewed, reopened or deleted unless its clerk asked.
  claim every key: InvoiceKey {
    names_invoice(sender, command, key)
      or state.invoices.row(key) == (old state).invoices.row(key)
      or ((old state).invoices.row(key) == :finished and state.invoices.row(key) == :reviewed)
  }

  // **Prefixes.** Only a CLAIM or a RELEASE changes who has one, and never someone else's.
  claim if succeeds {
    every prefix: Code { is_fair_to_prefix(old state, state, sender, command, prefix) }
  }

  // **Desks.** Nobody loses a job that's still open, unless they release a prefix or someone else
  // claims a closer one.
  claim if succeeds and invariants.is_valid(old state) and (old state).dispatch.is_routed() {
    every number: JobNumber {
      if state.dispatch.is_taken_off_desk((old state).dispatch, number) {
        (command is :release(_) and (old state).dispatch.holder(number) == sender.name)
          or (command is :add_claim(prefix)
            and (old state).dispatch.yields_to(number, sender.name, prefix))
      }
    }
  }

  // An answer from a job's holder is never refused.
  claim if invariants.is_valid(old state) and command is :answer(job, _) {
    succeeds == work.holds(old state, sender, job)
  }

  // Nor is a DELETE of an invoice that exists.
  claim if command is :delete(invoice) {
    succeeds == ((old state).invoices.row((sender.name, invoice)) is not none)
  }

  // An amendment is safe to send twice.
  claim if command is :amend(invoice, line, goods)
      and (old state).lines.row((sender.name, invoice, line))?.goods == goods {
    identical(state, old state)
  }

  // Only its clerk changes what a line says.
  claim if command is :answer(_, _) | :recode(_, _) | :split(_, _) {
    every key: LineKey {
      state.lines.row(key)?.goods == (old state).lines.row(key)?.goods
    }
  }

  name = sender.name
  match command {
    :open(invoice) => invoices.open(edit state, (name, invoice))
    :add(invoice, line, goods) => invoices.add_line(edit state, (name, invoice, line), goods)
    :amend(invoice, line, goods) => invoices.amend_line(edit state, (name, invoice, line), goods)
    :remove(invoice, line) => invoices.remove_line(edit state, (name, invoice, line))
    :dispute(invoice, line, code, reason) =>
      disputes.dispute(edit state, Complaint { line: (name, invoice, line), code, reason })
    :reply(question, text) => state.dispatch.reply(name, question, text)
    :finish(invoice) => invoices.finish(edit state, (name, invoice))
    :reopen(invoice) => invoices.reopen(edit state, (name, invoice))
    :delete(invoice) => invoices.delete(edit state, (name, invoice))
    :add_claim(prefix) => state.dispatch.add_claim(name, prefix)
    :release(prefix) => state.dispatch.release(name, prefix)
    :answer(job, text) => work.answer(edit state, sender, job, text)
    :ask(job, question) => work.ask(edit state, sender, job, question)
    :recode(job, code) => work.recode(edit state, sender, job, code)
    :split(job, portions) => work.split(edit state, sender, job, portions)
  }
}

pub fn look_up(state: State, sender: Person, query: Query) -> Batch {
  match query {
    :list => reports.list(state, sender.name)
    :status(invoice) => reports.status(state, (sender.name, invoice))
    :show(invoice, number) => reports.show(state, (sender.name, invoice), number)
  }
}

// A clerk can only name a line of their own, and anyone else the line of a job that they hold.
spec fn names_line(state: State, sender: Person, command: Command, key: LineKey) -> Bool {
  match command {
    :add(invoice, line, _) | :amend(invoice, line, _) | :remove(invoice, line) =>
      key == (sender.name, invoice, line)
    :dispute(invoice, line, _, _) => key == (sender.name, invoice, line)
    :answer(job, _) | :recode(job, _) | :split(job, _) =>
      work.holds(state, sender, job) and state.dispatch.subject(job)?.line == key
    :open(_) | :finish(_) | :reopen(_) | :delete(_) => false
    :reply(_, _) | :add_claim(_) | :release(_) | :ask(_, _) => false
  }
}

spec fn names_invoice(sender: Person, command: Command, key: InvoiceKey) -> Bool {
  command is :open(invoice) | :finish(invoice) | :reopen(invoice) | :delete(invoice)
    and key == (sender.name, invoice)
}

spec fn is_fair_to_prefix(
  before: State,
  after: State,
  sender: Person,
  command: Command,
  prefix: Code,
) -> Bool {
  (was, now) = (before.dispatch.claims.row(prefix), after.dispatch.claims.row(prefix))
  match command {
    :add_claim(named) if named == prefix => now == sender.name and (was is none or was == now)
    :release(named) if named == prefix => was == sender.name and now is none
    else => now == was
  }
}

// What an accepted command has done to an invoice, a conversation or the sender's desk.
spec fn is_carried_out(before: State, after: State, sender: Person, command: Command) -> Bool {
  name = sender.name
  match command {
    :open(invoice) | :reopen(invoice) => after.invoices.row((name, invoice)) == :open
    :add(invoice, line, goods) | :amend(invoice, line, goods) =>
      after.lines.row((name, invoice, line))?.goods == goods
    :remove(invoice, line) => after.lines.row((name, invoice, line)) is none
    :dispute(invoice, line, code, reason) => {
      complaint = Complaint { line: (name, invoice, line), code, reason }
      disputes.is_carried_out(before, after, complaint)
    }
    :finish(invoice) => after.invoices.row((name, invoice)) is some(:finished | :reviewed)
    :delete(invoice) => after.invoices.row((name, invoice)) is none
    :answer(job, text) => work.is_answered(before, after, sender, job, text)
    :recode(job, code) => before.dispatch.subject(job) is some(was)
      and work.is_passed_on(before, after, was, sender, [Goods { ..was.goods, code }])
    :split(job, portions) => work.is_split(before, after, sender, job, portions)
    :ask(job, question) => work.is_asked(before, after, sender, job, question)
    :reply(id, text) => after.dispatch.is_replied(before.dispatch, name, id, text)
    :add_claim(prefix) => after.dispatch.has_taken_over(before.dispatch, name, prefix)
    :release(_) => true
  }
}
