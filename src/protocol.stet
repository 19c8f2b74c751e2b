// Parses a line into a request. README.md describes the commands.

pub type Request = loads

// Why a request was refused. The client gets "err" and the case's name.
pub type Refusal =
  | unknown_command
  | usage  // The command has too many or too few words.

pub fn parse(line: [u8]) -> Request {
  text = line.utf8() else fail Refusal.unknown_command
  match text.words().list() {
    ["loads"] => :loads
    ["loads", ..] => fail Refusal.usage
    else => fail Refusal.unknown_command
  }
}
