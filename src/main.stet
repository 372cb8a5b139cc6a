// relay --listen HOST:PORT --staff FILE --data DIR
//
// Divides clerks' invoices among specialists, and assembles their answers. README.md has the
// protocol.
import cli
import net
import system
import tasks
import server/listener
import server/mailbox
import server/saved_state
import ./eraser
import ./memory
import ./staff
import ./state { database }
import ./talk

data Options is cli.Cli {
  listen: net.Address,  // where the staff connect
  staff: cli.File,      // the file that lists each person's name, role and token
  data: cli.File,       // the folder that holds the invoices
}

// One CLAIM or RELEASE can send every open job to the supervisors, and mustn't be refused for it.
const store_options: saved_state.Options = saved_state.Options { max_change_bytes: system.no_limit }

fn serve(address: net.Address, roster: staff.Roster) {
  eraser.sweep()
  memory.reserve_at_startup(roster)

  has_listened = listener.serve(
    address.host,
    address.port,
    talk.options,
    port => Console.line("listening on {address.line_with_port(port)}"),
    connection => talk.handle_connection(edit connection, roster),
    talk.send_goodbye,
  )
  if not has_listened { tasks.quit(1) }
}

fn main() {
  system.private_file_modes()  // so that this machine's other users can't read what it saves
  options = cli.read<Options>("relay")
  roster = staff.read_roster(options.staff.path())
  with saved_state.Store = database.open_in(options.data.path(), store_options),
      eraser.Requests = mailbox.new() {
    database.upkeep().run(() => tasks.cancel_when(() => serve(options.listen, roster), eraser.run))
  }
}
