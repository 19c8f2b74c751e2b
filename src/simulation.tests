// Runs drills on the simulation, most of them generated. Some tests check what isn't proved, such
// as the events and the forecasts. Others check a proved rule again in words of their own, such as
// those on refusals, waiting breakers and sharing, in case a claim says less than was meant.
import json
import ./reports
import ./testing/layouts { Layout, SetLayout }
import ./testing/operator { Operator }
import ./testing/steps { Notice, Pause, Step, Unit }

const test_site: [u8] = embed "test_site.json"

// ## Helpers: where a drill starts

// Both engines are running, so that a few steps can reach an interesting state.
fn two_running_sets() -> Simulation {
  Simulation(json.decode<Site>(test_site))
    .after([:trim(:g2, 50_050), :start(:g1), :start(:g2), :advance(100)])
}

// The last has only just joined, so it may still be ramping up to its share.
fn four_sets_on_the_bus(layout: Layout) -> Simulation {
  var state = Simulation(layout.plan())
  for unit in Unit.all[1..] { state = state.after([:start(unit), :sync(unit)]) }
  while not state.syncing.is_empty() { state.tick() }
  expect state.board.generators.all(set => set.is_online())
  if layout.begins_in_blackout { state.run(:cut_mains) }
  state
}

// A test that calls this runs once on each.
fn each_site(layout: Layout) -> Simulation {
  if each(false, true) { four_sets_on_the_bus(layout) } else { two_running_sets() }
}

// ## Helpers: running a drill

fn Simulation.attempt(edit self, step: Step) {
  @run(step.command(self)) catch _ {}
}

fn Simulation.after(self, steps: [Step]) -> Simulation {
  var state = copy self
  for step in steps { state.attempt(step) }
  state
}

// Cuts the mains and stops each set in turn, with no time passing.
fn Simulation.without_the_bus(self, is_mains_first: Bool) -> Simulation {
  stops: List<Step> = [:stop(:g1), :stop(:g2), :stop(:g3), :stop(:g4)]
  @after([:auto(false)]).after(if is_mains_first { [:cut] + stops } else { stops + [:cut] })
}

fn Simulation.clear_timetable(edit self) {
  while not @timetable.blackouts.is_empty() { @attempt(:unbook(1)) }
}

// Every command that asks for what's already so.
fn Simulation.needless_commands(self) -> List<Command> {
  var commands: List<Command> = [
    :advance(0),
    :auto(@controller.is_on),
    if @board.mains is :off { :cut_mains } else { :restore_mains },
  ]
  for index, set in @board.generators {
    name = set.rating.name
    if set.engine is not :stopped {
      commands.push(:start(name))
    } else if not @controller.is_on or @controller.locked_out[index] {
      commands.push(:stop(name))
    }

    if not @controller.is_on { commands.push(:trim(name, set.trim)) }
    if set.fuel == set.rating.tank() { commands.push(:refuel(name)) }
  }

  for load in @board.loads.list { commands.push(:demand(load.name, load.kw)) }

  if @controller.is_on { return commands }  // It would refuse the rest.
  for unit in Unit.all {
    name = unit.name_on(@board)
    source = @board.source_named(name)
    is_closed = @board.is_closed(source)
    if is_closed { commands.push(:close(name)) }
    commands.push(if is_closed or @syncing.has(source) { :sync(name) } else { :open(name) })
  }

  commands
}

// ## Helpers: what a caller sees

fn Simulation.everything(self) -> List<Text> {
  queries: List<protocol.Query> = [:status, :loads, :events(0), :timetable, :auto]
  queries.flat_map(query => reports.answer(self, query))
}

// Reads every page, as a caller who follows them would.
fn Simulation.events(self) -> List<journal.Event> {
  var events = List<journal.Event>()
  loop {
    page = @journal.page_after(events.last()?.id else 0)
    if page.is_empty() { return events }
    events.append(page)
  }
}

fn Simulation.status_line(self, subject: Str) -> Text {
  lines = reports.answer(self, :status).filter(line => line.starts_with("{subject} "))
  expect lines.size == 1
  lines[0]
}

// ## Helpers: comparing with the operator

type Drill = List<(Step, Pause?)> where it.size <= 16

// The first part of a tick, before the timetable, the waiting breakers and the controller. It's
// here for the operator, since only this module's tests may write a Simulation's fields.
pub fn tick_equipment(edit state: Simulation) {
  state.now += 1
  state.board.tick()
  state.journal.observe(state.board, state.now)
}

// Gives the step to both, and expects the same of each.
fn Operator.compare(edit self, edit state: Simulation, step: Step) {
  command = step.command(state)
  var is_accepted = true
  state.run(command) catch _ { is_accepted = false }
  was_received = @receive(command)
  expect (command, is_accepted) == (command, was_received)

  expect (state.board, state.syncing) == (@manual.board, @manual.syncing)
  expect state.events() == @manual.events()
  expect state.timetable.blackouts.map(booked => (booked.from, booked.to)) == @diary.sorted()
  expect state.controller.locked_out
    == state.board.generators.map(set => @broken.has(set.rating.name))
}

// ## Commands

test "a refused command changes nothing" (layout: Layout, steps: List<Step>, last: Step) {
  var state = each_site(layout).after(steps)
  before = state.everything()
  state.run(last.command(state)) catch _ { expect state.everything() == before }
}

test "it makes no difference how a wait is divided" (
  layout: Layout,
  steps: List<Step>,
  first: Pause,
  second: Pause,
) {
  whole = each_site(layout).after(steps)
  var at_once = copy whole, in_parts = copy whole
  at_once.run(:advance(first + second))
  in_parts.run(:advance(first))
  in_parts.run(:advance(second))
  expect at_once.everything() == in_parts.everything()
}

test "asking for what's already so is ok, and changes nothing" (layout: Layout, steps: List<Step>) {
  var state = each_site(layout)
  for step in steps {
    state.attempt(step)
    for command in state.needless_commands() {
      var asked = copy state
      asked.run(command)
      expect (command, asked.board, asked.syncing) == (command, state.board, state.syncing)
      expect (asked.controller, asked.timetable) == (state.controller, state.timetable)
      expect asked.events() == state.events()
    }
  }
}

// While a set ramps up, the others' limits fall with their load. Dividing the load again by those
// new limits mustn't move any of it.
test "a second `mains off` or `stop` doesn't move load between the sets" {
  var state = four_sets_on_the_bus(Layout {
    sets: [
      SetLayout { kw: 200, step_percent: 16, start_seconds: 1, tank_litres: 1 },
      SetLayout { kw: 200, step_percent: 5, start_seconds: 1, tank_litres: 1 },
      SetLayout { kw: 200, step_percent: 12, start_seconds: 1, tank_litres: 1 },
      SetLayout { kw: 200, step_percent: 5, start_seconds: 8, tank_litres: 1 },
    ],
    load_percents: [5, 5, 5, 5, 5, 5],
    battery_kwh: 1,
    inverter_kw: 200,
    charger_kw: 200,
    reserve_seconds: 0,
    begins_in_blackout: true,
  })

  repeated: Step = each(:cut, :stop(:g2))
  state.attempt(repeated)
  for _ in 0..100 {
    state.tick()
    expect state.after([repeated]).board == state.board
  }
}

// ## Breakers

test "a breaker waits only while its source is available and `close` would be refused" (
  layout: Layout,
  steps: List<Step>,
) {
  var state = each_site(layout)
  for step in steps {
    state.attempt(step)
    var board = copy state.board
    for source in state.syncing {
      expect board.is_available(source)
      expect board.close(source) fails _
    }
  }
}

// ## Sharing

test "two sets on the bus settle at shares that match their ratings" (steps: List<Step>) {
  // This brings them into step with each other under the site file's loads, whatever the steps did.
  joining: List<Step> = [
    :auto(false),
    :cut,
    :demand(1, :exact(100)),
    :demand(2, :exact(200)),
    :demand(3, :exact(150)),
    :refuel(:g1),
    :refuel(:g2),
    :start(:g1),
    :start(:g2),
    :trim(:g1, 50_000),
    :trim(:g2, 50_050),
    :sync(:g1),
    :sync(:g2),
    :advance(600),
  ]
  board = two_running_sets().after(steps + joining).board
  expect board.loads.on_bus_count == 3
  expect (board.generators[0].output - 2 * board.generators[1].output).abs() <= 2
}

test "a set gives less than its share only while it can accept no more" (
  layout: Layout,
  steps: List<Step>,
) {
  var state = four_sets_on_the_bus(layout)
  for step in steps {
    state.attempt(step)
    online = state.board.generators.filter(set => set.is_online())
    generated = online.sum(set => set.output)
    combined_kw = online.sum(set => set.rating.kw)
    for set in online {
      expect set.output >= min(generated * set.rating.kw / combined_kw, set.ceiling)
      if set.output == set.ceiling { continue }
      for other in online {
        expect (other.output - 1) * set.rating.kw <= (set.output + 1) * other.rating.kw
      }
    }
  }
}

test "two sets of one rating share alike while a third ramps up, whatever their steps" {
  set = SetLayout { kw: 1_000, step_percent: 10, start_seconds: 1, tank_litres: 10 }
  plan = Site {
    generators: [
      SetLayout { ..set, step_percent: 60 }.rating("g1"),
      set.rating("g2"),
      SetLayout { ..set, kw: 2_000 }.rating("g3"),
    ],
    battery: site.BatteryRating { kwh: 0, inverter_kw: 1, charger_kw: 1 },
    loads: List.filled_by(28, rank => site.Load { name: "load-{rank}", kw: 50 }),
  }

  state = Simulation(plan)
    .after([:cut, :start(:g1), :start(:g2), :start(:g3), :sync(:g1), :sync(:g2), :advance(1_200)])
    .after([:close(:g3), :advance(10)])
  expect state.board.generators.map(online => online.output) == [580_000, 580_000, 240_000]

  // A set that gave less than its share would have less to offer when another breaks down.
  expect state.after([:stop(:g1)]).board.bus_watts() == 900_000
}

// ## The battery's forecasts

test "the battery drops its next load just when it said it would" (
  layout: Layout,
  steps: List<Step>,
) {
  var state = each_site(layout).after(steps).without_the_bus(is_mains_first: false)
  forecast = state.board.loads.ticks_until_shed(state.board.battery) else return
  powered_count = state.board.loads.powered_count
  for _ in 1..forecast { state.tick() }  // A small load can outlast the longest `advance`.
  expect state.board.loads.powered_count == powered_count
  state.tick()
  expect state.board.loads.powered_count < powered_count
}

test "`status` counts as uncovered just the loads that losing the bus then sheds" (
  layout: Layout,
  steps: List<Step>,
  is_mains_first: Bool,
) {
  var state = each_site(layout)
  for step in steps {
    state.attempt(step)
    dead = state.without_the_bus(is_mains_first)
    expect dead.status_line("bus") == "bus state=dead"

    var count = 0, kw = 0
    for rank, load in state.board.loads.list {
      if state.board.loads.supply(rank) is not :shed and dead.board.loads.supply(rank) is :shed {
        count += 1
        kw += load.kw
      }
    }

    expect state.status_line("battery").ends_with(" uncovered={count} uncovered_kw={kw}")
    expect dead.status_line("battery").ends_with(" uncovered=0 uncovered_kw=0")
  }
}

// ## Events

test "a caller who follows the events knows what feeds each load" (
  layout: Layout,
  steps: List<Step>,
) {
  state = each_site(layout).after(steps)
  events = state.events().map(event => event.what)
  for rank, load in state.board.loads.list {
    prefix = "load {load.name} supply="
    latest = events.last_where(what => what.starts_with(prefix)) else "{prefix}bus"
    expect latest == prefix + state.board.loads.supply(rank).name
  }
}

test "a caller who follows the events knows each source's state" (
  layout: Layout,
  steps: List<Step>,
) {
  state = each_site(layout).after(steps)
  events = state.events().map(event => event.what)
  mains = events.last_where(what => what.starts_with("mains ")) else "mains state=closed"
  expect mains == "mains state={state.board.mains.name}"
  for set in state.board.generators {
    prefix = "generator {set.rating.name} state="
    latest = events.last_where(what => what.starts_with(prefix)) else "{prefix}stopped"
    expect latest.trim_suffix(" reason=no_fuel") == prefix + set.engine.state().name
  }
}

test "each load has the figure that was last asked for, and each change has one event" (
  layout: Layout,
  steps: List<Step>,
) {
  var state = each_site(layout)
  var figures = Map.of(state.board.loads.list, load => (load.name, load.kw))
  for step in steps {
    seen = state.events().last()?.id else 0
    var expected = List<Text>()
    if step.command(state) is :demand(name, kw) and figures.get(name) != kw {
      figures[name] = kw
      expected.push("load {name} kw={kw}")
    }

    state.attempt(step)
    expect state.board.loads.list.all(load => figures.get(load.name) == load.kw)
    events = state.journal.page_after(seen).map(event => event.what)
    expect events.first_items(expected.size) == expected
    expect events.count(what => what.contains(" kw=")) == expected.size
  }
}

test "the events keep up with a mains that flickers under the controller" {
  set = SetLayout { kw: 200, step_percent: 5, start_seconds: 1, tank_litres: 1 }
  var state = four_sets_on_the_bus(Layout {
    sets: [set; 4],
    load_percents: [5; 6],
    battery_kwh: 1,
    inverter_kw: 200,
    charger_kw: 200,
    reserve_seconds: 0,
    begins_in_blackout: true,
  })

  state.run(:auto(true))
  for _ in 0..50 { state = state.after([:cut, :restore]) }
  events = state.events()
  expect events.size > 1_000
  expect events.last_where(event => event.what.starts_with("mains "))?.what == "mains state=closed"
}

// ## The timetable and the controller

test "the timetable and the controller do just what an operator would by hand" (
  layout: Layout,
  notice: Notice,
  length: Pause,
  drill: Drill,
) {
  set_time_limit(120s)
  var state = Simulation(layout.plan()), operator = Operator(layout.plan())
  operator.compare(edit state, :auto(true))
  operator.compare(edit state, :book(notice, length))
  if layout.begins_in_blackout { operator.compare(edit state, :cut) }
  for (step, pause) in drill {
    operator.compare(edit state, step)
    if pause is some(ticks) { operator.compare(edit state, :advance(ticks)) }
  }

  operator.compare(edit state, :advance(1_200))
}

test "from any state, the controller brings every set that can run onto the bus" (
  layout: Layout,
  steps: List<Step>,
) {
  var state = each_site(layout).after(steps + [:cut, :auto(true)])
  state.clear_timetable()
  state.run(:advance(400))
  for index, set in state.board.generators {
    expect set.is_online() == (set.fuel > 0 and not state.controller.locked_out[index])
  }
}

test "from any state, the controller goes back to the mains and stops the sets" (
  layout: Layout,
  steps: List<Step>,
) {
  var state = each_site(layout).after(steps + [:restore, :auto(true)])
  state.clear_timetable()
  state.run(:advance(1_500))
  expect state.board.mains is :closed
  expect state.board.generators.all(set => set.engine is :stopped)
}
