// The state that all connections share. A command runs on a draft of it, which is dropped if the
// command is refused.
import shared_state { SharedState }
import tasks
import ./board { Board }
import ./protocol { Command }
import ./site { Site }
import ./units

pub shared port Shared = SharedState<Simulation>

pub type Simulation {
  pub readonly board: Board,
  pub readonly now: Int = 0,  // In ticks since the server started.
}

pub fn Simulation.new(plan: Site) -> Simulation { Simulation { board: Board(plan) } }

pub fn share(plan: Site) -> SharedState<Simulation> { shared_state.new(Simulation(plan)) }

pub fn Simulation.run(edit self, command: Command) {
  match command {
    :cut_mains => @board.cut_mains()
    :restore_mains => @board.restore_mains()
    :start(name) => @board.start(@board.generator_named(name))
    :stop(name) => @board.stop(@board.generator_named(name))
    :trim(name, speed) => @board.trim(@board.generator_named(name), speed)
    :refuel(name) => @board.refuel(@board.generator_named(name))
    :close(name) => @board.close(@board.source_named(name))
    :open(name) => @board.open(@board.source_named(name))
    :advance(ticks) => for _ in 0..ticks { @tick() }
  }
}

// Makes the simulation follow the real clock, until the server stops. Each tick is due at a fixed
// time, so a stall is made up for afterward.
pub fn keep_time() {
  var due = Clock.monotonic()
  loop {
    due += 1s / units.ticks_per_second
    if tasks.sleep(max(due - Clock.monotonic(), 0s)) is not :woke { return }
    shared_state.change(Shared, (state, _) => state.tick())
  }
}

fn Simulation.tick(edit self) {
  @now += 1
  @board.tick()
}
