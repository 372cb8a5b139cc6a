// relay --listen HOST:PORT --staff FILE --data DIR
//
// Divides clerks' invoices among specialists, and assembles their answers. README.md has the
// protocol.
import cli
import error
import net
import system
import tasks
import server/config
import server/listener
import server/mailbox
import server/rules
import server/saved_state
import ./eraser
import ./memory
import ./sessions
import ./staff
import ./state { database, jobs_per_change }
import ./talk
import ./values { JobNumber }

data Options is cli.Cli {
  listen: net.Address,  // where the staff connect
  staff: cli.File,      // the file that lists each person's name, role and token
  data: cli.File,       // the folder that holds the invoices
}

// One CLAIM or RELEASE can send every open job to the supervisors, and mustn't be refused for it.
const store_options: saved_state.Options = saved_state.Options { max_change_bytes: system.no_limit }

// A relay that couldn't let a clerk sign in and delete an invoice mustn't listen.
fn seat_staff(roster: staff.Roster) {
  too_little = config.invalid("STET_MEMORY", "it's too little for this data, so raise it")
  if not memory.has_room_to_connect(roster) { fail too_little }
  for name, role in roster.roles {
    sessions.add_seat(staff.Person { name, role }) catch error.Error { cause: :no_memory, .. } {
      fail too_little
    }
  }
}

// Holders aren't saved, so the room for them has to be taken again before new lines can use it.
fn reserve_room_for_holders() {
  var last: JobNumber? = none
  loop {
    // A list of all the jobs would itself take some of that room.
    batch = database.state().dispatch.jobs_after(last, jobs_per_change)
    last = batch.last() else return
    database.change(rules.no_caller(), (state, _) => state.dispatch.reserve_room(batch))
  }
}

fn serve(address: net.Address, roster: staff.Roster) {
  eraser.sweep()
  seat_staff(roster)

  // The relay has to start even so, or nobody could delete an invoice.
  reserve_room_for_holders() catch failure {
    Log.line("couldn't keep room for every job's holder: {failure}")
  }

  has_listened = listener.serve(
    address.host,
    address.port,
    talk.options,
    port => Console.line("listening on {address.line_with_port(port)}"),
    connection => talk.handle_connection(edit connection, roster),
    talk.send_goodbye,
  )
  if not has_listened { tasks.quit(1) }
}

fn main() {
  system.private_file_modes()  // so that this machine's other users can't read what it saves
  options = cli.read<Options>("relay")
  roster = staff.read_roster(options.staff.path())
  with saved_state.Store = database.open_in(options.data.path(), store_options),
      eraser.Requests = mailbox.new() {
    database.upkeep().run(() => tasks.cancel_when(() => serve(options.listen, roster), eraser.run))
  }
}
