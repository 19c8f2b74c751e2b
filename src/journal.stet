// A record of what changed and when, so that a caller who polls still learns of a load that was
// dropped and restored in between.
import shared_state { Queue, Visitor }
import ./board { Board, Mains }
import ./generator { EngineState }
import ./loads { Loads, Placement, Supply }
import ./site { Kilowatts }

const max_events = 10_000
const events_per_page = 1_000

// IDs count from 1, and `at` is in ticks.
pub data Event { id: Int, at: Int, what: Text }

pub type Journal {
  events: Queue<Event> = Queue(),
  last_id: Int = 0,

  // How things stood when it last looked.
  mains: Mains,
  engines: List<EngineState>,
  placement: Placement,
}

pub fn Journal.new(board: Board) -> Journal {
  engines = board.generators.map(set => set.engine.state())
  Journal { mains: board.mains, engines, placement: board.loads.placement() }
}

pub fn Journal.visit_tables(edit self, edit visitor: Visitor) { @events.visit(edit visitor) }

// The oldest events that it still has after the one with this ID.
pub fn Journal.page_after(self, id: Int) -> List<Event> {
  var page = List<Event>()
  @events.each(event => if event.id > id and page.size < events_per_page { page.push(event) })
  page
}

// It's told of a new figure, so that `observe` needn't compare every load's in each tick.
pub fn Journal.note_demand(edit self, name: Str, kw: Kilowatts, now: Int) {
  @add(now, "load {name} kw={kw}")
}

// Records each state that has changed since the last call: first the sources', and then the loads'.
pub fn Journal.observe(edit self, board: Board, now: Int) {
  if board.mains != @mains {
    @mains = board.mains
    @add(now, "mains state={@mains.name}")
  }

  for index, set in board.generators {
    edit seen = @engines.get(index) else panic("a site's generators never change")
    if seen == set.engine.state() { continue }
    seen = set.engine.state()
    reason = if set.fuel == 0 { " reason=no_fuel" } else { "" }
    @add(now, "generator {set.rating.name} state={seen.name}{reason}")
  }

  if board.loads.placement() != @placement {
    @add_load_changes(@placement, board.loads, now)
    @placement = board.loads.placement()
  }
}

// Loads leave from the bottom of the priority order, and come back from the top.
fn Journal.add_load_changes(edit self, before: Placement, after: Loads, now: Int) {
  for rank, load in reverse after.list {
    supply = after.supply(rank)
    if is_worse(supply, before.supply(rank)) { @add(now, "load {load.name} supply={supply.name}") }
  }

  for rank, load in after.list {
    supply = after.supply(rank)
    if is_worse(before.supply(rank), supply) { @add(now, "load {load.name} supply={supply.name}") }
  }
}

fn is_worse(a: Supply, b: Supply) -> Bool { a != b and (a is :shed or b is :bus) }

fn Journal.add(edit self, at: Int, take what: Text) {
  @last_id += 1
  @events.push_back(Event { id: @last_id, at, what })
  if @events.size() > max_events { @events.pop_front() }
}
