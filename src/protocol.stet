// Parses the lines that clients send.
import ./refusal { Refusal }
import ./staff { Role }
import ./values { InvoiceName }

pub type Command = open(InvoiceName)

// Returns the token in a connection's first line.
pub fn parse_hello(line: [u8]) -> Text? {
  ["HELLO", token] = (try line.utf8()).words().list() else return none
  token
}

// Each role has its own commands, so this is also what keeps one role from doing another's work.
pub fn parse(role: Role, line: [u8]) -> Command {
  var words = Words { rest: line.utf8() else fail Refusal.bad_text }
  command: Command = match (role, words.next()) {
    (:clerk, "OPEN") => :open(words.invoice())
    else => fail Refusal.unknown_command
  }

  if not words.rest.is_blank() { fail Refusal.bad_arguments }
  command
}

// The part of a command that hasn't been read yet.
type Words { rest: Str }

fn Words.next(edit self) -> Text {
  (word, rest) = @rest.trim_start().cut(' ')
  if word.is_empty() { fail Refusal.bad_arguments }
  @rest = rest else ""
  word
}

fn Words.invoice(edit self) -> InvoiceName { InvoiceName.of(@next()) else fail Refusal.bad_name }
