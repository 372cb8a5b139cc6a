// Days of random commands, which the model makes up and checks.
import random
import runtime
import server/scenarios { close, wait }
import ../main { hello, Outage, receive, restart, run, send, sign_in, with_server }
import ../model { clerks, everyone, Event, Model }

with scenarios

// Has the relay go through an event that the model has been through.
fn play(edit model: Model, event: Event) {
  match event {
    :send(step) => {
      lines = send(step.sender, step.command)
      expect lines[0] == step.reply
      model.expect_notices(step.sender, lines[1..])
    }
    :hang_up(name) => {
      close(name)
      wait(1s)
      model.expect_notices(name, hello(name, name)[1..])
    }
  }

  for name in everyone { model.expect_notices(name, receive(name)) }
}

// ## Restarts

test "the whole relay agrees with the model, through each kind of restart" (seed: u64) {
  set_time_limit(120s)
  with_server(() => {
    var rng = random.new(seed), model = Model()
    sign_in(everyone.map(name => name[..]))
    for outage in [Outage.shutdown, :crash, :power_cut, :shutdown] {
      for _ in 0..40 {
        event = model.next_event(edit rng)
        play(edit model, event)
      }

      restart(outage, everyone)
      model.restart()
      for name in everyone { model.expect_notices(name, hello(name, name)[1..]) }
      for step in clerks.flat_map(clerk => model.queries(clerk)) {
        expect send(step.sender, step.command).join("\n") == step.reply
      }
    }
  })
}

// ## A shortage of memory

test "after any day, a shortage of memory lets everyone in, and clerks read and delete" (
  seed: u64,
) {
  set_time_limit(120s)
  with_server(() => {
    var rng = random.new(seed), model = Model()
    sign_in(everyone.map(name => name[..]))
    for _ in 0..40 {
      event = model.next_event(edit rng)
      play(edit model, event)
    }

    runtime.simulate_memory_shortage(true)
    for name in everyone { close(name) }

    wait(1s)
    for name in everyone {
      greeting = hello(name, name)
      expect greeting[0].starts_with("OK {name} ")
      if not clerks.has(name) { continue }
      for line in send(name, "LIST") {
        [_, invoice, stage] = line.words().list() else continue
        if stage == "reviewed" {
          expect greeting.has("END {invoice}")
          expect send(name, "SHOW {invoice} 1").last_items(2) == ["END {invoice}", "OK"]
        }

        run(name, ["DELETE {invoice}"])
      }

      expect send(name, "LIST") == ["OK"]
    }
  })
}
