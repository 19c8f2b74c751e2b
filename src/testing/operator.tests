// A model of the timetable and the controller. It calls none of their code, on purpose, so that a
// slip there doesn't change the model too.
import ../generator { EngineState }
import ../protocol { Command }
import ../simulation { Simulation, tick_equipment }
import ../site { Site }

// Someone who follows their rules by hand, with a diary and stopwatches. The site has nothing
// booked and its controller is never on, so every change to it is a caller's command.
pub type Operator {
  pub readonly manual: Simulation,
  is_on_duty: Bool = false,
  pub readonly diary: List<(Int, Int)> = [],
  pub readonly broken: Set<Text> = Set(),
  mains_ticks: Int = 0,
  unneeded_ticks: Map<Text, Int> = Map(),
}

pub fn Operator.new(plan: Site) -> Operator { Operator { manual: Simulation(plan) } }

// Returns false if the command is refused.
pub fn Operator.receive(edit self, command: Command) -> Bool {
  match command {
    :auto(is_on) => @is_on_duty = is_on
    :advance(ticks) => for _ in 0..ticks { @pass_tick() }
    :book(from, to) => {
      is_clear = @diary.all(((begins, ends)) => to < begins or from > ends)
      if from <= @manual.now or not is_clear { return false }
      @diary.push((from, to))
    }
    :unbook(from) => {
      place = @diary.find_where(entry => entry.0 == from) else return false
      @diary.remove(place)
    }
    :trim(_, _) | :close(_) | :sync(_) | :open(_) if @is_on_duty => return false
    else => @manual.run(command) catch _ { return false }
  }

  if command is :stop(name) and @is_on_duty { @broken.add(name) }
  if command is :start(name) { @broken.swap_remove(name) }
  @act()
  true
}

fn Operator.pass_tick(edit self) {
  // This takes the tick apart, since a booking acts ahead of the waiting breakers.
  tick_equipment(edit @manual)
  @mains_ticks += 1
  for set in @manual.board.generators { @unneeded_ticks.increment(set.rating.name) }
  @reset_stopwatches()

  if @diary.any(entry => entry.0 == @manual.now) { @manual.run(:cut_mains) }
  if @diary.any(entry => entry.1 == @manual.now) { @manual.run(:restore_mains) }
  @diary.retain(entry => entry.1 > @manual.now)
  @manual.run(:advance(0))
  @act()
}

fn Operator.needs_sets(self) -> Bool {
  @manual.board.mains is not :closed
    or @diary.any(entry => @manual.now < entry.0 <= @manual.now + 1_200)
}

fn Operator.reset_stopwatches(edit self) {
  if @manual.board.mains is :off { @mains_ticks = 0 }
  for set in @manual.board.generators {
    if not @is_on_duty or @needs_sets() or set.engine is :stopped {
      @unneeded_ticks[set.rating.name] = 0
    }
  }
}

fn Operator.sets_that_are(self, states: [EngineState]) -> List<Text> {
  @manual.board.generators.filter_map(set => if states.has(set.engine.state()) {
    "{set.rating.name}"
  } else {
    none
  })
}

fn Operator.act(edit self) {
  @reset_stopwatches()
  if not @is_on_duty { return }
  is_short = @manual.board.loads.on_bus_count < @manual.board.loads.list.size
  if @manual.board.mains is :open and (@mains_ticks >= 600 or is_short) {
    @manual.run(:sync("mains"))
  }

  if @needs_sets() {
    for name in @sets_that_are([:stopped]) {
      if not @broken.has(name) {
        @manual.run(:start(name)) catch :no_fuel {}
      }
    }

    for name in @sets_that_are([:starting, :running]) {
      @manual.run(:trim(name, 50_100))
      @manual.run(:sync(name))
    }

    for name in @sets_that_are([:online]) {
      @manual.run(:trim(name, if @manual.syncing.has(:mains) { 50_050 } else { 50_000 }))
    }
  } else {
    turning = @sets_that_are([:starting, :running, :online])
    for name in turning { @manual.run(:open(name)) }
    for name in turning {
      if (@unneeded_ticks.get(name) else 0) >= 600 { @manual.run(:stop(name)) }
    }
  }

  @reset_stopwatches()
}
