// The state that all connections share. A command runs on a draft of it, which is dropped if the
// command is refused.
import shared_state { SharedState }
import ./board { Board }
import ./protocol { Command }
import ./site { Site }

pub shared port Shared = SharedState<Simulation>

pub type Simulation {
  pub readonly board: Board,
  pub readonly now: Int = 0,  // In ticks since the server started.
}

pub fn Simulation.new(plan: Site) -> Simulation { Simulation { board: Board(plan) } }

pub fn share(plan: Site) -> SharedState<Simulation> { shared_state.new(Simulation(plan)) }

pub fn Simulation.run(edit self, command: Command) {
  match command {
    :cut_mains => @board.cut_mains()
    :restore_mains => @board.restore_mains()
    :start(name) => @board.start(@board.generator_named(name))
    :stop(name) => @board.stop(@board.generator_named(name))
    :trim(name, speed) => @board.trim(@board.generator_named(name), speed)
    :refuel(name) => @board.refuel(@board.generator_named(name))
    :close(name) => @board.close(@board.source_named(name))
    :open(name) => @board.open(@board.source_named(name))
    :advance(ticks) => for _ in 0..ticks { @tick() }
  }
}

fn Simulation.tick(edit self) {
  @now += 1
  @board.tick()
}
