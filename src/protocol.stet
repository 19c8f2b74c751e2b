// Parses a line into a request. README.md describes the commands.
import ./refusal { Refusal }
import ./site { Kilowatts }
import ./units { Millihertz }

// One `advance` goes at most an hour, since every other caller waits for it.
pub type Ticks = Int where 0 <= it <= units.ticks_per_hour

pub type Request = query(Query) | command(Command)

pub type Query = help | status | loads | events(after: Int) | timetable | auto

pub type Command =
  | cut_mains
  | restore_mains
  | start(generator: Text)
  | stop(generator: Text)
  | trim(generator: Text, speed: Millihertz)
  | refuel(generator: Text)
  | close(source: Text)
  | sync(source: Text)
  | open(source: Text)
  | demand(load: Text, kw: Kilowatts)
  | advance(Ticks)
  | book(from: Int, to: Int)  // In ticks on the clock.
  | unbook(from: Int)
  | auto(is_on: Bool)

pub const usages: List<Text> = [
  "help",
  "status",
  "loads",
  "events [AFTER]",
  "mains off|on",
  "start GENERATOR",
  "stop GENERATOR",
  "trim GENERATOR HERTZ",
  "refuel GENERATOR",
  "close SOURCE",
  "sync SOURCE",
  "open SOURCE",
  "demand LOAD KW",
  "advance SECONDS",
  "book FROM TO",
  "unbook FROM",
  "timetable",
  "auto [on|off]",
]

pub fn parse(line: [u8]) -> Request {
  text = line.utf8() else fail Refusal.unknown_command
  match text.words().list() {
    ["help"] => :query(:help)
    ["status"] => :query(:status)
    ["loads"] => :query(:loads)
    ["events"] => :query(:events(0))
    ["events", after] => :query(:events(after.parse_digits(10) else fail Refusal.bad_number))
    ["mains", "off"] => :command(:cut_mains)
    ["mains", "on"] => :command(:restore_mains)
    ["start", name] => :command(:start(name))
    ["stop", name] => :command(:stop(name))
    ["trim", name, hertz] =>
      :command(:trim(name, units.read_hertz(hertz) else fail Refusal.bad_number))
    ["refuel", name] => :command(:refuel(name))
    ["close", source] => :command(:close(source))
    ["sync", source] => :command(:sync(source))
    ["open", source] => :command(:open(source))
    ["demand", name, kw] => :command(:demand(name, parse_kw(kw) else fail Refusal.bad_number))
    ["advance", seconds] => :command(:advance(parse_ticks(seconds) else fail Refusal.bad_number))
    ["book", from, to] => :command(:book(parse_time(from), parse_time(to)))
    ["unbook", from] => :command(:unbook(parse_time(from)))
    ["timetable"] => :query(:timetable)
    ["auto"] => :query(:auto)
    ["auto", "on"] => :command(:auto(true))
    ["auto", "off"] => :command(:auto(false))
    [word, ..] if is_command(word) => fail Refusal.usage
    else => fail Refusal.unknown_command
  }
}

fn is_command(word: Str) -> Bool { usages.any(usage => usage.cut(' ').0 == word) }

fn parse_kw(digits: Str) -> Kilowatts? { Kilowatts.of(try digits.parse_digits(10)) }

fn parse_ticks(seconds: Str) -> Ticks? { Ticks.of(try units.read_seconds(seconds)) }

fn parse_time(seconds: Str) -> Int { units.read_seconds(seconds) else fail Refusal.bad_number }
