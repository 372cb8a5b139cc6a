// Carries out a command. Nothing here waits.
import ./invoices
import ./protocol { Command }
import ./staff { Person }
import ./state { State }

// Returns the reply. If it fails, the caller has to discard `state`.
pub fn run(edit state: State, sender: Person, command: Command) -> Text {
  match command {
    :open(invoice) => invoices.open(edit state, (sender.name, invoice))
  }

  "OK\n"
}
