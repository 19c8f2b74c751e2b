// What a scenario sends to the server, and how it reads the replies.
import server/scenarios { write_bytes }
import ../units

// ## Requests

// Sends a request on the named connection, which stays open, and returns the reply's lines.
pub fn ask(request: Str, connection: Str = "operator") -> List<Text> {
  write_bytes(connection, "{request}\n", 1s).bytes().utf8_lossy().lines().map(line => "{line}")
}

// Sends commands that all have to be accepted.
pub fn order(commands: [Str]) {
  for command in commands { expect ask(command) == ["ok"] }
}

pub fn advance_to(seconds: Str) {
  var left = ticks_of(seconds) - ticks_of(status_of("clock").trim_prefix("seconds="))
  expect left >= 0
  while left > 0 {
    ticks = min(left, units.ticks_per_hour)
    order(["advance {units.in_seconds(ticks)}"])
    left -= ticks
  }
}

fn ticks_of(seconds: Str) -> Int { units.read_seconds(seconds) else panic("it's a number") }

// ## Reports

// Returns the rest of the line of `status` that begins with `subject`.
pub fn status_of(subject: Str) -> Text {
  lines = ask("status").filter(line => line.starts_with("{subject} "))
  expect lines.size == 1
  lines[0].trim_prefix("{subject} ")
}

pub fn is_waiting(subject: Str) -> Bool { status_of(subject).ends_with(" sync=waiting") }

// This field of each set's line in `status`, or "" for a set whose line doesn't have it.
pub fn each_sets(field: Str) -> List<Text> {
  ask("status")
    .filter(line => line.starts_with("generator "))
    .map(line => "{(line.cut_text(" {field}=").1 else "").cut(' ').0}")
}

// What feeds each load, in priority order.
pub fn supplies() -> List<Text> {
  ask("loads")[1..].map(line => "{line.cut_last('=').1 else ""}")
}

// Each event after this one, as its time in seconds and then what happened.
pub fn events_after(id: Int) -> List<Text> {
  ask("events {id}")[1..].map(line => "{line.cut('=').1 else ""}")
}

pub fn auto_report() -> Text {
  reply = ask("auto")
  expect reply.size == 2 and reply[0] == "ok 1"
  reply[1]
}
