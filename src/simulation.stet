// The state that all connections share. A command runs on a draft of it, which is dropped if the
// command is refused.
import shared_state { SharedState, Visitor }
import tasks
import ./board { Board, Source }
import ./controller { Action, Controller }
import ./journal { Journal }
import ./progress { steps_for_mains, steps_for_sets }
import ./protocol { Command }
import ./refusal { Refusal }
import ./site { Site }
import ./timetable { Timetable }
import ./units { Time }

pub shared port Shared = SharedState<Simulation>

pub type Simulation {
  pub readonly board: Board,
  pub readonly journal: Journal,
  pub readonly now: Time = 0,
  // The breakers that wait to close, oldest request first.
  pub readonly syncing: List<Source> = [],
  pub readonly timetable: Timetable = Timetable(),
  pub readonly controller: Controller,
  plan: ProofOnly<Site>,
}
  // **The site file.** No command changes the equipment or the priority order.
  claim @board.is_built_to(@plan) and @controller.fits(@board)
  claim every method { @plan == old @plan }
  // **Sync.** A breaker waits only while its source is available and `close` would be refused.
  claim every method {
    if old @waits_only_as_needed() { @waits_only_as_needed() }
  }
  // It's remembered until it closes or its source is lost. Only `open` cancels it otherwise, and
  // the controller gives that only to a set. Only a booking brings a lost mains back unasked.
  claim every method except [run] {
    every source: Source {
      if (old self).remembers(source) {
        @remembers(source)
          or @controls(source)
          or ((old self).timetable_can_switch(source) and old @board.mains is :off)
      }
    }
  }
  // **Fuel.** Only the `refuel` command fills a tank.
  claim every method except [run] { gains_no_fuel(old @board, @board) }
  // **Demand.** Time and the controller change no load's figure.
  claim every method except [run] { @board.loads.list == old @board.loads.list }
  // **Timetable.** No blackout's end is ever missed.
  claim @timetable.is_current(@now)
  // **Lockouts.** A set that's locked out never turns, and only a caller's command changes that.
  claim every i, set in @board.generators {
    if @controller.locked_out[i] { set.engine is :stopped }
  }
  claim every method except [run] { @controller.locked_out == old @controller.locked_out }

pub spec fn Simulation.waits_only_as_needed(self) -> Bool {
  every source in @syncing { @board.is_available(source) and not @board.can_close(source) }
}

spec fn Simulation.remembers(self, source: Source) -> Bool {
  @syncing.has(source) or @board.is_closed(source) or not @board.is_available(source)
}

spec fn Simulation.controls(self, source: Source) -> Bool {
  source is not :mains and @controller.is_on
}

// The timetable switches only the mains, and only if something is booked.
spec fn Simulation.timetable_can_switch(self, source: Source) -> Bool {
  source is :mains and not @timetable.blackouts.is_empty()
}

spec fn Simulation.index_of(self, name: Str) -> Int? {
  @board.generators.find_where(set => set.rating.name == name)
}

spec fn Simulation.is_settled(self) -> Bool {
  @controller.is_settled(@board, @timetable, @syncing, @now)
}

spec fn gains_no_fuel(before: Board, after: Board) -> Bool {
  after.generators.size == before.generators.size
    and every i, set in after.generators { set.fuel <= before.generators[i].fuel }
}

pub fn Simulation.new(plan: Site) -> Simulation {
  claim result.board.is_built_to(plan) and result.board.loads.list == plan.loads
  claim result.waits_only_as_needed()

  board = Board(plan)
  Simulation {
    board,
    journal: Journal(board),
    controller: Controller(board),
    plan: proof_only(plan),
  }
}

fn Simulation.visit_tables(edit self, edit visitor: Visitor) { @journal.visit_tables(edit visitor) }

pub fn share(plan: Site) -> SharedState<Simulation> {
  shared_state.new(Simulation(plan), Simulation.visit_tables)
}

pub fn Simulation.run(edit self, command: Command) {
  // **Refusals.** A refused command changes nothing.
  claim if fails { identical(self, old self) }

  // **The controller** has always finished acting by the time that a caller can look.
  claim if succeeds { @is_settled() }

  // The board lets `tick` and `refuel` off these rules, so no other command may call them.
  claim if command is not :advance(_) {
    @now == old @now and @board.battery.energy == old @board.battery.energy
  }

  claim if command is not :refuel(_) { gains_no_fuel(old @board, @board) }

  // A load's figure changes only by a `demand` that names it, which always works.
  claim every rank, load in @board.loads.list {
    load.kw == (old @board.loads.list)[rank].kw or command == :demand(load.name, load.kw)
  }

  claim if command is :demand(name, kw) {
    succeeds == (old @board.loads.list).any(load => load.name == name)
      and (if succeeds {
        @board.loads.list.any(load => load.name == name and load.kw == kw)
      })
  }

  // A booking can cut the mains and restore it within one `advance`.
  claim if command is not :open(_) {
    every source in old @syncing {
      @remembers(source)
        or @controls(source)
        or ((old self).timetable_can_switch(source) and command is :advance(_))
    }
  }

  // Only `stop` with the controller on locks a set out, and only its own `start` unlocks it.
  claim if succeeds {
    every i, is_locked in @controller.locked_out {
      is_locked == match command {
        :start(name) if (old self).index_of(name) == i => false
        :stop(name) if (old self).index_of(name) == i and @controller.is_on => true
        else => (old @controller.locked_out)[i]
      }
    }
  }

  if @controller.is_on and command is :trim(_, _) | :close(_) | :sync(_) | :open(_) {
    fail Refusal.automatic
  }

  match command {
    :cut_mains => @board.cut_mains()
    :restore_mains => @board.restore_mains()
    :start(name) => {
      index = @board.generator_named(name)
      @board.start(index)
      @controller.unlock(index)
    }
    :stop(name) => {
      index = @board.generator_named(name)
      @board.stop(index)
      @controller.note_stop(index)
    }
    :trim(name, speed) => @board.trim(@board.generator_named(name), speed)
    :refuel(name) => @board.refuel(@board.generator_named(name))
    :close(name) => @board.close(@board.source_named(name))
    :sync(name) => {
      source = @board.source_named(name)
      if not @board.is_available(source) { fail Refusal.not_live }
      @syncing.push_unique(source)
    }
    :open(name) => open_and_cancel(@board.source_named(name), edit @board, edit @syncing)
    :demand(name, kw) => {
      has_changed = @board.set_demand(@board.load_named(name), kw)
      if has_changed { @journal.note_demand(name, kw, @now) }
    }
    :advance(ticks) => for _ in 0..ticks {
      invariant @timetable.blackouts.size <= old @timetable.blackouts.size

      @tick()
    }
    :book(from, to) => @timetable.book(from, to, @now)
    :unbook(from) => @timetable.unbook(from)
    :auto(is_on) => @controller.switch(is_on)
  }

  @record_and_close_breakers()
  @run_controller()
}

// Makes the simulation follow the real clock, until the server stops. Each tick is due at a fixed
// time, so a stall is made up for afterward.
pub fn keep_time() {
  var due = Clock.monotonic()
  loop {
    due += 1s / units.ticks_per_second
    if tasks.sleep(max(due - Clock.monotonic(), 0s)) is not :woke { return }
    shared_state.change(Shared, (state, _) => state.tick())
  }
}

fn Simulation.tick(edit self) {
  claim @is_settled() and @controller.is_on == old @controller.is_on
  claim @timetable.blackouts.size <= old @timetable.blackouts.size

  // A booking acts at its two ends, and nothing else in a tick cuts or restores the mains.
  claim @now == old @now + 1
  claim (@board.mains is :off) == match (old @timetable).change_at(@now) {
    some(change) => change is :begins
    none => old @board.mains is :off
  }

  @now += 1
  @board.tick()
  if @timetable.tick(@now) is some(change) {
    @journal.observe(@board, @now)  // The tick's own events come first, as they do for a caller.
    match change {
      :begins => @board.cut_mains()
      :ends => @board.restore_mains()
    }
  }

  @record_and_close_breakers()
  @run_controller()
}

pub fn Simulation.controller_state(self) -> controller.State {
  @controller.state(@board, @timetable, @now)
}

// Lets the controller act until it has nothing left to do. One action can call for the next, as
// when the mains closes and the sets are no longer needed.
fn Simulation.run_controller(edit self) {
  proved require @waits_only_as_needed()
  claim terminates
  claim @is_settled()
  claim @board.loads.on_bus_count >= old @board.loads.on_bus_count
  claim only_works_the_board(old self, self)
  claim if not @controller.is_on { identical(@board, old @board) and @syncing == old @syncing }

  loop {
    decreases (steps_for_mains(self), steps_for_sets(self))
    invariant @waits_only_as_needed()

    @controller.observe(@board, @timetable, @now)
    @carry_out(@controller.next_action(@board, @timetable, @syncing, @now) else return)
  }
}

fn Simulation.carry_out(edit self, action: Action) {
  proved require @controller.may_take(action, @board)
  claim only_works_the_board(old self, self)

  // **No harm.** Nothing that the controller does takes a load off the bus.
  claim @board.loads.on_bus_count >= old @board.loads.on_bus_count

  // Each action makes progress, so `run_controller` always finishes.
  claim if progress.is_due_in(old self, action) { progress.has_fewer_steps(old self, self) }

  match action {
    :start(index) => @board.start(index) catch _ { panic("it only starts a set that has fuel") }
    :stop(index) => @board.stop(index)
    :trim(index, speed) => @board.trim(index, speed)
    :sync(source) => @syncing.push_unique(source)
    :open(source) => open_and_cancel(source, edit @board, edit @syncing)
  }

  @record_and_close_breakers()
  proof progress.due_action_makes_progress(old self, self, action)
}

// The controller leaves the clock, the stores, the utility feed and what callers have set alone.
spec fn only_works_the_board(before: Simulation, after: Simulation) -> Bool {
  after.now == before.now
    and after.board.battery.energy == before.board.battery.energy
    and (after.board.mains is :off) == (before.board.mains is :off)
    and (if before.remembers(:mains) { after.remembers(:mains) })
    and after.timetable == before.timetable
    and after.controller.is_on == before.controller.is_on
    and after.controller.locked_out == before.controller.locked_out
}

fn open_and_cancel(source: Source, edit board: Board, edit syncing: List<Source>) {
  board.open(source)
  syncing.retain(waiting => waiting != source)
}

// Records a change to the board, and closes the waiting breakers that it has brought into step.
fn Simulation.record_and_close_breakers(edit self) {
  claim @waits_only_as_needed() and only_closes(old @board, @board)
  claim @board.battery.energy == old @board.battery.energy
  claim closes_only_waiting(old @board, @board, old @syncing)
  claim every source: Source {
    @syncing.has(source)
      == ((old @syncing).has(source)
        and @board.is_available(source)
        and not @board.is_closed(source))
  }

  @journal.observe(@board, @now)

  // The mains pulls the bus along as it joins, which can suit a breaker that was already tried.
  while close_first_ready(edit @board, @syncing) {
    decreases count_open(@board, @syncing)
    invariant only_closes(old @board, @board) and closes_only_waiting(old @board, @board, @syncing)

    @journal.observe(@board, @now)
  }

  // A request doesn't outlive its source, or a breaker could close long after it was forgotten.
  @syncing.retain(source => @board.is_available(source) and not @board.is_closed(source))
}

spec fn only_closes(before: Board, after: Board) -> Bool {
  after.loads.on_bus_count >= before.loads.on_bus_count and every source: Source {
    after.is_available(source) == before.is_available(source)
      and (if before.is_closed(source) { after.is_closed(source) })
  }
}

spec fn closes_only_waiting(before: Board, after: Board, waiting: [Source]) -> Bool {
  (after.mains == before.mains or waiting.has(:mains))
    and after.generators.size == before.generators.size
    and every i, set in after.generators {
      was = before.generators[i]
      set.trim == was.trim
        and (set.engine == was.engine
          or (waiting.has(:generator(i)) and was.is_idling() and set.is_online()))
    }
}

spec fn count_open(board: Board, sources: [Source]) -> Int {
  sources.count(source => not board.is_closed(source))
}

// Returns false if none of them is both open and able to close.
fn close_first_ready(edit board: Board, waiting: [Source]) -> Bool {
  claim if result { count_open(board, waiting) < count_open(old board, waiting) }
  claim result or every source in waiting { board.is_closed(source) or not board.can_close(source) }
  claim only_closes(old board, board) and closes_only_waiting(old board, board, waiting)

  for source in waiting {
    if board.is_closed(source) { continue }
    board.close(source) catch _ { continue }  // It isn't up to speed or in step yet.
    return true
  }

  false
}
