// The replies to the requests that only read. Each line is a kind, perhaps a name, and then fields
// of the form key=value.
import ./board { Board, Source }
import ./generator { Generator }
import ./loads { Loads }
import ./protocol { Query }
import ./simulation { Simulation }
import ./units { in_seconds, in_thousands }
import ./wave { Wave }

pub fn answer(simulation: Simulation, query: Query) -> List<Text> {
  match query {
    :help => protocol.usages
    :status => status(simulation)
    :loads => load_lines(simulation.board.loads)
    :events(after) => simulation.journal.page_after(after)
      .map(event => "event {event.id} seconds={in_seconds(event.at)} {event.what}")
    :timetable => simulation.timetable.blackouts.map(
      blackout => "blackout from={in_seconds(blackout.from)} to={in_seconds(blackout.to)}"
    )
    :auto => [auto_line(simulation)]
  }
}

fn status(simulation: Simulation) -> List<Text> {
  board = simulation.board
  var lines: List<Text> = [
    "clock seconds={in_seconds(simulation.now)}",
    bus_line(board),
    mains_line(board) + sync_field(simulation, :mains),
  ]
  for index, set in board.generators {
    lines.push(generator_line(set, board.bus()) + sync_field(simulation, :generator(index)))
  }

  lines.push(battery_line(board))
  lines.push(dropped_line(board.loads))
  lines
}

fn bus_line(board: Board) -> Text {
  bus = board.bus() else return "bus state=dead"
  "bus state=live {wave_fields(bus)} kw={in_thousands(board.bus_watts())}"
    + " accepts_kw={in_thousands(board.acceptable_watts())}"
}

fn mains_line(board: Board) -> Text {
  match board.mains {
    :off => "mains state=off"
    :open => "mains state=open{synchroscope(wave.grid, board.bus())}"
    :closed => "mains state=closed kw={in_thousands(board.mains_watts())}"
  }
}

fn generator_line(set: Generator, bus: Wave?) -> Text {
  var line = "generator {set.rating.name} state={set.engine.state().name}"
  line.add(match set.engine {
    :stopped => ""
    :starting(ticks_left) => " ready_seconds={in_seconds(ticks_left)}"
    :running(own) => " {wave_fields(own)}{synchroscope(own, bus)}"
    :online => " kw={in_thousands(set.output)}"
  })

  line.add(
    " trim_hz={in_thousands(set.trim)} litres={in_thousands(set.fuel / units.ticks_per_hour)}"
  )
  if set.burn_rate() > 0 {
    line.add(" fuel_seconds={in_seconds(set.fuel.ceil_div(set.burn_rate()))}")
  }

  line
}

fn sync_field(simulation: Simulation, source: Source) -> Str {
  if simulation.syncing.has(source) { " sync=waiting" } else { "" }
}

fn wave_fields(own: Wave) -> Text {
  "hz={in_thousands(own.millihertz)} phase={in_thousands(own.lead_over(wave.grid))}"
}

// How an open source compares with the bus, if that's live.
fn synchroscope(own: Wave, bus: Wave?) -> Text {
  other = bus else return ""
  slip = own.millihertz - other.millihertz
  " slip_hz={in_thousands(slip)} angle={in_thousands(own.lead_over(other))}"
}

fn battery_line(board: Board) -> Text {
  battery = board.battery
  drawn = board.loads.battery_watts()
  state = if board.loads.has_any_on_battery() {
    "discharging"
  } else if battery.charging_watts > 0 {
    "charging"
  } else {
    "idle"
  }

  var line = "battery state={state} kw={in_thousands(max(drawn, battery.charging_watts))}"
  line.add(" kwh={in_thousands(battery.energy / units.ticks_per_hour)}")
  line.add(" seconds_left={in_seconds(board.loads.ticks_of_battery(battery))}")
  if board.loads.ticks_until_shed(battery) is some(ticks) {
    line.add(" next_drop_seconds={in_seconds(ticks)}")
  }

  uncovered = board.loads.uncovered(battery)
  line.add(" uncovered={uncovered.size}")
  line.add(" uncovered_kw={in_thousands(uncovered.sum(load => load.watts()))}")
  line
}

fn dropped_line(loads: Loads) -> Text {
  dropped = loads.shed()
  line = "dropped count={dropped.size} kw={in_thousands(dropped.sum(load => load.watts()))}"
  if dropped.is_empty() { return line }
  "{line} names={dropped.map(load => load.name).join(",")}"
}

fn load_lines(loads: Loads) -> List<Text> {
  List.filled_by(loads.list.size, rank => {
    load = loads.list[rank]
    "load {load.name} kw={in_thousands(load.watts())} supply={loads.supply(rank).name}"
  })
}

fn auto_line(simulation: Simulation) -> Text {
  var locked = List<Text>()
  for index, set in simulation.board.generators {
    if simulation.controller.locked_out[index] { locked.push(set.rating.name) }
  }

  line = "auto state={simulation.controller_state().name}"
  if locked.is_empty() { line } else { "{line} locked={locked.join(",")}" }
}
