// Who may sign in, and in which role.
import error
import io
import net
import server/auth_throttle
import server/config
import ./routing { Desk }

// `number` stands for the role in the staff file.
pub table Role | number: Int {
  clerk        | 1
  specialist   | 2
  supervisor   | 3
}

pub data Person { name: Text, role: Role }

pub fn Person.desk(self) -> Desk? {
  match @role {
    :clerk => none
    :specialist => :specialist(@name)
    :supervisor => :supervisor
  }
}

pub type Roster { tokens: config.Tokens, pub readonly roles: Map<Text, Role> }

pub fn read_roster(file: Path) -> Roster {
  // It's read twice, and a pipe would be empty the second time.
  stat = io.stat(file)
  if stat is some(found) and found.kind is not :file {
    fail config.exit_error(2, "the staff file has to be an ordinary file")
  }

  tokens = config.tokens_from_file(file)
  var roles = Map<Text, Role>()
  for name in tokens.names() {
    [role] =
      Role.all.filter(role => tokens.names_with(role.number).has(name)) else fail bad_role(name)
    roles[name] = role
  }

  // `tokens` can't list its roles, and a token with an unknown one would get its name's other role.
  text = io.read_text(file)
  for line in text.lines() {
    [name, number, ..] = line.words().list() else continue
    is_known = Role.all.any(role => number.to_int() == role.number)
    if not is_known and not name.starts_with("#") { fail bad_role(name) }
  }

  Roster { tokens, roles }
}

fn bad_role(name: Str) -> error.Error {
  config.exit_error(2, "{name} needs exactly one of the roles 1, 2 and 3")
}

pub fn Roster.identify(self, socket: net.Conn, token: Str) -> auth_throttle.Outcome<Person> {
  match auth_throttle.verify_token_text(socket, token, @tokens) {
    :valid(name) => :valid(Person { name, role: @roles[name] })
    :invalid => :invalid
    :try_later => :try_later
  }
}
