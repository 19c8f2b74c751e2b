// The replies to the requests that only read. Each line is a kind, perhaps a name, and then fields
// of the form key=value.
import ./board { Board }
import ./loads { Loads }
import ./protocol { Query }
import ./simulation { Simulation }
import ./units { in_thousands }

pub fn answer(simulation: Simulation, query: Query) -> List<Text> {
  match query {
    :help => protocol.usages
    :status => status(simulation)
    :loads => load_lines(simulation.board.loads)
  }
}

fn status(simulation: Simulation) -> List<Text> {
  board = simulation.board
  [bus_line(board), "mains state={board.mains.name}", dropped_line(board.loads)]
}

fn bus_line(board: Board) -> Text {
  if not board.is_live() { return "bus state=dead" }
  "bus state=live kw={in_thousands(board.loads.bus_watts())}"
}

fn dropped_line(loads: Loads) -> Text {
  dropped = loads.list[loads.on_bus..]
  line = "dropped count={dropped.size} kw={in_thousands(dropped.sum(load => load.watts()))}"
  if dropped.is_empty() { return line }
  "{line} names={dropped.map(load => load.name).join(",")}"
}

fn load_lines(loads: Loads) -> List<Text> {
  List.filled_by(loads.list.size, rank => {
    load = loads.list[rank]
    "load {load.name} kw={in_thousands(load.watts())} supply={loads.supply(rank).name}"
  })
}
