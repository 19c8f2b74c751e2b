// Runs generated sequences of commands, to check what the board's proofs leave out.
import json
import ./reports

const test_site: [u8] = embed "test_site.json"

type Unit = mains | g1 | g2
type Speed = Int where 49_850 <= it <= 50_150  // Near enough to come into step.
type Pause = Int where 1 <= it <= 1_200

type Step =
  | cut
  | restore
  | start(Unit)
  | stop(Unit)
  | trim(Unit, Speed)
  | refuel(Unit)
  | close(Unit)
  | sync(Unit)
  | open(Unit)
  | advance(Pause)

fn Step.command(self) -> Command {
  match self {
    :cut => :cut_mains
    :restore => :restore_mains
    :start(unit) => :start(unit.name)
    :stop(unit) => :stop(unit.name)
    :trim(unit, speed) => :trim(unit.name, speed)
    :refuel(unit) => :refuel(unit.name)
    :close(unit) => :close(unit.name)
    :sync(unit) => :sync(unit.name)
    :open(unit) => :open(unit.name)
    :advance(ticks) => :advance(ticks)
  }
}

// Begins with both engines running, so that a few steps can reach an interesting state.
fn after(steps: [Step]) -> Simulation {
  opening: List<Step> = [:trim(:g2, 50_050), :start(:g1), :start(:g2), :advance(100)]
  var state = Simulation(json.decode<Site>(test_site))
  for step in opening + steps {
    state.run(step.command()) catch _ {}
  }

  state
}

fn Simulation.everything(self) -> List<Text> {
  reports.answer(self, :status) + reports.answer(self, :loads) + reports.answer(self, :events(0))
}

test "a refused command changes nothing" (steps: List<Step>, last: Step) {
  var state = after(steps)
  before = state.everything()
  state.run(last.command()) catch _ { expect state.everything() == before }
}

test "it makes no difference how a wait is divided" (
  steps: List<Step>,
  first: Pause,
  second: Pause,
) {
  whole = after(steps)
  var at_once = copy whole, in_parts = copy whole
  at_once.run(:advance(first + second))
  in_parts.run(:advance(first))
  in_parts.run(:advance(second))
  expect at_once.everything() == in_parts.everything()
}

test "a caller who follows the events knows what feeds each load" (steps: List<Step>) {
  state = after(steps)
  events = state.journal.page_after(0).map(event => event.what)
  for rank, load in state.board.loads.list {
    prefix = "load {load.name} supply="
    latest = events.last_where(what => what.starts_with(prefix)) else "{prefix}bus"
    expect latest == prefix + state.board.loads.supply(rank).name
  }
}

test "the battery drops its next load just when it said it would" (steps: List<Step>) {
  var state = after(steps + [:stop(:g1), :stop(:g2), :cut])
  forecast = state.board.loads.ticks_until_shed(state.board.battery) else return
  supplied = state.board.loads.supplied
  state.run(:advance(forecast - 1))
  expect state.board.loads.supplied == supplied
  state.tick()
  expect state.board.loads.supplied < supplied
}

test "two sets on the bus settle at shares that match their ratings" (steps: List<Step>) {
  // This brings them into step with each other, whatever the steps did.
  joining: List<Step> = [
    :cut,
    :refuel(:g1),
    :refuel(:g2),
    :start(:g1),
    :start(:g2),
    :trim(:g1, 50_000),
    :trim(:g2, 50_050),
    :sync(:g1),
    :sync(:g2),
    :advance(600),
  ]
  board = after(steps + joining).board
  expect board.loads.on_bus == 3
  expect (board.generators[0].output - 2 * board.generators[1].output).abs() <= 2
}
