// Runs generated sequences of commands, to check what the board's proofs leave out.
import json
import ./reports

const test_site: [u8] = embed "test_site.json"

type Unit = mains | g1 | g2 | g3 | g4
type Speed = Int where 49_850 <= it <= 50_150  // Near enough to come into step.
type Pause = Int where 1 <= it <= 1_200

type Step =
  | cut
  | restore
  | start(Unit)
  | stop(Unit)
  | trim(Unit, Speed)
  | refuel(Unit)
  | close(Unit)
  | sync(Unit)
  | open(Unit)
  | advance(Pause)

// A site with fewer than four sets uses its own over again.
fn Unit.name_on(self, board: Board) -> Text {
  if self is :mains { return "mains" }
  board.generators[(Int(self) - 1) % board.generators.size].rating.name
}

fn Step.command(self, board: Board) -> Command {
  match self {
    :cut => :cut_mains
    :restore => :restore_mains
    :start(unit) => :start(unit.name_on(board))
    :stop(unit) => :stop(unit.name_on(board))
    :trim(unit, speed) => :trim(unit.name_on(board), speed)
    :refuel(unit) => :refuel(unit.name_on(board))
    :close(unit) => :close(unit.name_on(board))
    :sync(unit) => :sync(unit.name_on(board))
    :open(unit) => :open(unit.name_on(board))
    :advance(ticks) => :advance(ticks)
  }
}

// ## Sites

type Power = Int where 200 <= it <= 2_000
type Percent = Int where 5 <= it <= 100
type Few = Int where 1 <= it <= 10
type Reserve = Int where 0 <= it <= 120

data SetLayout { kw: Power, step_percent: Percent, start_seconds: Few, tank_litres: Few }

// A generated site. Its tanks and its battery are small enough to run out within a few steps.
data Layout {
  sets: [SetLayout; 4],
  load_percents: [Percent; 6],  // Each is of half the sets' combined rating.
  battery_kwh: Few,
  inverter_kw: Power,
  charger_kw: Power,
  reserve_seconds: Reserve,
  begins_in_blackout: Bool,
}

fn SetLayout.rating(self, name: site.Name) -> site.Generator {
  site.Generator {
    name,
    kw: @kw,
    step_kw: (@kw * @step_percent).ceil_div(100),
    start_seconds: @start_seconds,
    trim_hz: 50.1,
    tank_litres: @tank_litres,
    idle_litres_per_hour: 10,
    full_litres_per_hour: 10 + @kw / 10,
  }
}

fn Layout.plan(self) -> Site {
  combined_kw = @sets.sum(set => set.kw)
  Site {
    generators: List.filled_by(@sets.size, i => @sets[i].rating("g{i + 1}")),
    battery: site.Battery {
      kwh: @battery_kwh,
      inverter_kw: @inverter_kw,
      charger_kw: @charger_kw,
      reserve_seconds: @reserve_seconds,
    },
    loads: List.filled_by(@load_percents.size, rank => site.Load {
      name: "load-{rank}",
      kw: (combined_kw * @load_percents[rank]).ceil_div(200),
    }),
  }
}

// Both engines are running, so that a few steps can reach an interesting state.
fn two_running_sets() -> Simulation {
  Simulation(json.decode<Site>(test_site))
    .after([:trim(:g2, 50_050), :start(:g1), :start(:g2), :advance(100)])
}

// The last has only just joined, so it may still be ramping up to its share.
fn four_sets_on_the_bus(layout: Layout) -> Simulation {
  var state = Simulation(layout.plan())
  for unit in Unit.all[1..] { state = state.after([:start(unit), :sync(unit)]) }
  while not state.syncing.is_empty() { state.tick() }
  expect state.board.generators.all(set => set.is_online())
  if layout.begins_in_blackout { state.run(:cut_mains) }
  state
}

// A test that calls this runs once on each.
fn each_site(layout: Layout) -> Simulation {
  if each(false, true) { four_sets_on_the_bus(layout) } else { two_running_sets() }
}

fn Simulation.attempt(edit self, step: Step) {
  @run(step.command(@board)) catch _ {}
}

fn Simulation.after(self, steps: [Step]) -> Simulation {
  var state = copy self
  for step in steps { state.attempt(step) }
  state
}

// ## Rules

fn Simulation.everything(self) -> List<Text> {
  reports.answer(self, :status) + reports.answer(self, :loads) + reports.answer(self, :events(0))
}

test "a refused command changes nothing" (layout: Layout, steps: List<Step>, last: Step) {
  var state = each_site(layout).after(steps)
  before = state.everything()
  state.run(last.command(state.board)) catch _ { expect state.everything() == before }
}

test "it makes no difference how a wait is divided" (
  layout: Layout,
  steps: List<Step>,
  first: Pause,
  second: Pause,
) {
  whole = each_site(layout).after(steps)
  var at_once = copy whole, in_parts = copy whole
  at_once.run(:advance(first + second))
  in_parts.run(:advance(first))
  in_parts.run(:advance(second))
  expect at_once.everything() == in_parts.everything()
}

test "a caller who follows the events knows what feeds each load" (
  layout: Layout,
  steps: List<Step>,
) {
  state = each_site(layout).after(steps)
  events = state.journal.page_after(0).map(event => event.what)
  for rank, load in state.board.loads.list {
    prefix = "load {load.name} supply="
    latest = events.last_where(what => what.starts_with(prefix)) else "{prefix}bus"
    expect latest == prefix + state.board.loads.supply(rank).name
  }
}

test "a caller who follows the events knows each source's state" (
  layout: Layout,
  steps: List<Step>,
) {
  state = each_site(layout).after(steps)
  events = state.journal.page_after(0).map(event => event.what)
  mains = events.last_where(what => what.starts_with("mains ")) else "mains state=closed"
  expect mains == "mains state={state.board.mains.name}"
  for set in state.board.generators {
    prefix = "generator {set.rating.name} state="
    latest = events.last_where(what => what.starts_with(prefix)) else "{prefix}stopped"
    expect latest.trim_suffix(" reason=no_fuel") == prefix + set.engine.state()
  }
}

test "the battery drops its next load just when it said it would" (
  layout: Layout,
  steps: List<Step>,
) {
  var state =
    each_site(layout).after(steps + [:stop(:g1), :stop(:g2), :stop(:g3), :stop(:g4), :cut])
  forecast = state.board.loads.ticks_until_shed(state.board.battery) else return
  supplied = state.board.loads.supplied
  state.run(:advance(forecast - 1))
  expect state.board.loads.supplied == supplied
  state.tick()
  expect state.board.loads.supplied < supplied
}

test "two sets on the bus settle at shares that match their ratings" (steps: List<Step>) {
  // This brings them into step with each other, whatever the steps did.
  joining: List<Step> = [
    :cut,
    :refuel(:g1),
    :refuel(:g2),
    :start(:g1),
    :start(:g2),
    :trim(:g1, 50_000),
    :trim(:g2, 50_050),
    :sync(:g1),
    :sync(:g2),
    :advance(600),
  ]
  board = two_running_sets().after(steps + joining).board
  expect board.loads.on_bus == 3
  expect (board.generators[0].output - 2 * board.generators[1].output).abs() <= 2
}

test "a set gives less than its share only while it can accept no more" (
  layout: Layout,
  steps: List<Step>,
) {
  var state = four_sets_on_the_bus(layout)
  for step in steps {
    state.attempt(step)
    online = state.board.generators.filter(set => set.is_online())
    generated = online.sum(set => set.output)
    combined_kw = online.sum(set => set.rating.kw)
    for set in online {
      expect set.output >= min(generated * set.rating.kw / combined_kw, set.ceiling)
      if set.output == set.ceiling { continue }
      for other in online {
        expect (other.output - 1) * set.rating.kw <= (set.output + 1) * other.rating.kw
      }
    }
  }
}

test "two sets of one rating share alike while a third ramps up, whatever their steps" {
  set = SetLayout { kw: 1_000, step_percent: 10, start_seconds: 1, tank_litres: 10 }
  plan = Site {
    generators: [
      SetLayout { ..set, step_percent: 60 }.rating("g1"),
      set.rating("g2"),
      SetLayout { ..set, kw: 2_000 }.rating("g3"),
    ],
    battery: site.Battery { kwh: 0, inverter_kw: 1, charger_kw: 1 },
    loads: List.filled_by(28, rank => site.Load { name: "load-{rank}", kw: 50 }),
  }

  state = Simulation(plan)
    .after([:cut, :start(:g1), :start(:g2), :start(:g3), :sync(:g1), :sync(:g2), :advance(1_200)])
    .after([:close(:g3), :advance(10)])
  expect state.board.generators.map(online => online.output) == [580_000, 580_000, 240_000]

  // A set that gave less than its share would have less to offer when another breaks down.
  expect state.after([:stop(:g1)]).board.bus_watts() == 900_000
}

// Every command that asks for what's already so.
fn Simulation.needless_commands(self) -> List<Command> {
  var commands: List<Command> = [
    :advance(0),
    if @board.mains is :off { :cut_mains } else { :restore_mains },
  ]
  for set in @board.generators {
    name = set.rating.name
    commands.push(if set.engine is :stopped { :stop(name) } else { :start(name) })
    commands.push(:trim(name, set.trim))
    if set.fuel == set.rating.tank() { commands.push(:refuel(name)) }
  }

  for unit in Unit.all {
    name = unit.name_on(@board)
    source = @board.source_named(name)
    is_closed = @board.is_closed(source)
    if is_closed { commands.push(:close(name)) }
    commands.push(if is_closed or @syncing.has(source) { :sync(name) } else { :open(name) })
  }

  commands
}

test "asking for what's already so is ok, and changes nothing" (layout: Layout, steps: List<Step>) {
  var state = each_site(layout)
  for step in steps {
    state.attempt(step)
    for command in state.needless_commands() {
      var asked = copy state
      asked.run(command)
      expect (command, asked.board, asked.syncing) == (command, state.board, state.syncing)
      expect asked.journal.page_after(0) == state.journal.page_after(0)
    }
  }
}

// While a set ramps up, the others' limits fall with their load. Dividing the load again by those
// new limits mustn't move any of it.
test "a second `mains off` or `stop` doesn't move load between the sets" {
  var state = four_sets_on_the_bus(Layout {
    sets: [
      SetLayout { kw: 200, step_percent: 16, start_seconds: 1, tank_litres: 1 },
      SetLayout { kw: 200, step_percent: 5, start_seconds: 1, tank_litres: 1 },
      SetLayout { kw: 200, step_percent: 12, start_seconds: 1, tank_litres: 1 },
      SetLayout { kw: 200, step_percent: 5, start_seconds: 8, tank_litres: 1 },
    ],
    load_percents: [5, 5, 5, 5, 5, 5],
    battery_kwh: 1,
    inverter_kw: 200,
    charger_kw: 200,
    reserve_seconds: 0,
    begins_in_blackout: true,
  })

  repeated: Step = each(:cut, :stop(:g2))
  state.attempt(repeated)
  for _ in 0..100 {
    state.tick()
    expect state.after([repeated]).board == state.board
  }
}

test "a breaker waits only while its source is available and `close` would be refused" (
  layout: Layout,
  steps: List<Step>,
) {
  var state = each_site(layout)
  for step in steps {
    state.attempt(step)
    var board = copy state.board
    for source in state.syncing {
      expect board.is_available(source)
      expect board.close(source) fails _
    }
  }
}
