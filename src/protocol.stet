// Parses a line into a request. README.md describes the commands.
import ./refusal { Refusal }

pub type Request = query(Query) | command(Command)

pub type Query = help | status | loads

pub type Command = cut_mains | restore_mains | close(source: Text) | open(source: Text)

pub const usages: List<Text> = [
  "help",
  "status",
  "loads",
  "mains off|on",
  "close SOURCE",
  "open SOURCE",
]

pub fn parse(line: [u8]) -> Request {
  text = line.utf8() else fail Refusal.unknown_command
  match text.words().list() {
    ["help"] => :query(:help)
    ["status"] => :query(:status)
    ["loads"] => :query(:loads)
    ["mains", "off"] => :command(:cut_mains)
    ["mains", "on"] => :command(:restore_mains)
    ["close", source] => :command(:close(source))
    ["open", source] => :command(:open(source))
    [word, ..] if is_command(word) => fail Refusal.usage
    else => fail Refusal.unknown_command
  }
}

fn is_command(word: Str) -> Bool { usages.any(usage => usage.cut(' ').0 == word) }
