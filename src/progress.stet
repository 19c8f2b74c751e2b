// The proof that the controller always finishes acting, which every caller waits for. Each action
// leaves fewer steps for the mains, or as many for the mains and fewer for the sets.
import ./board { Board, Source }
import ./controller { Action, State }
import ./generator { Generator }
import ./simulation { Simulation }

// ## Which actions are due

// The action takes the mains or one set a step toward where it should be.
pub spec fn is_due(action: Action, state: State, board: Board, syncing: [Source]) -> Bool {
  match action {
    :sync(:mains) => board.mains is :open and not syncing.has(:mains)
    :sync(source) => state is :active and not board.is_closed(source) and not syncing.has(source)
    :open(source) => state is :standby and (board.is_closed(source) or syncing.has(source))
    :start(i) => state is :active and not board.is_available(:generator(i))
    :stop(i) => state is :standby and board.is_available(:generator(i))
    :trim(i, speed) => state is :active
      and board.generators.get(i) is some(set)
      and set.engine is not :stopped
      and set.trim != speed
      and speed == wanted_trim(set, syncing)
  }
}

// The action is due, and no breaker is left waiting that should have closed or been canceled.
pub spec fn is_due_in(simulation: Simulation, action: Action) -> Bool {
  simulation.waits_only_as_needed()
    and is_due(action, simulation.controller_state(), simulation.board, simulation.syncing)
}

spec fn wanted_trim(set: Generator, syncing: [Source]) -> Int {
  if set.engine is not :online { 50_100 } else if syncing.has(:mains) { 50_050 } else { 50_000 }
}

spec fn source_of(action: Action) -> Source {
  match action {
    :start(index) | :stop(index) | :trim(index, _) => :generator(index)
    :sync(source) | :open(source) => source
  }
}

// ## How many steps are left

pub spec fn has_fewer_steps(before: Simulation, after: Simulation) -> Bool {
  steps_for_mains(after) < steps_for_mains(before)
    or (steps_for_mains(after) == steps_for_mains(before)
      and steps_for_sets(after) < steps_for_sets(before))
}

pub spec fn steps_for_mains(simulation: Simulation) -> Int {
  if simulation.board.mains is :closed { 0 } else if simulation.syncing.has(:mains) { 1 } else { 2 }
}

spec fn steps_for_set(simulation: Simulation, index: Int) -> Int {
  claim result >= 0

  set = simulation.board.generators.get(index) else return 0
  is_needed = simulation.controller_state() is :active
  is_waiting = simulation.syncing.has(:generator(index))
  trims = if set.trim == wanted_trim(set, simulation.syncing) { 0 } else { 1 }
  match set.engine {
    :stopped => if is_needed { 5 } else { 0 }
    :online => if is_needed { trims } else { 2 }
    :starting(_) | :running(_) if is_needed => trims + (if is_waiting { 2 } else { 3 })
    :starting(_) | :running(_) => if is_waiting { 3 } else { 1 }
  }
}

pub spec fn steps_for_sets(simulation: Simulation) -> Int {
  steps_for_first(simulation, simulation.board.generators.size)
}

spec fn steps_for_first(simulation: Simulation, count: Int) -> Int {
  claim result >= 0

  if count <= 0 {
    0
  } else {
    steps_for_first(simulation, count - 1) + steps_for_set(simulation, count - 1)
  }
}

// ## Why each action leaves fewer

// An action that moves the mains can change what every set should do, which is why the mains'
// steps count first. Any other action moves one set, and the conditions below say what it does.
pub proof fn due_action_makes_progress(before: Simulation, after: Simulation, action: Action) {
  require after.board.generators.size == before.board.generators.size
  require if is_due_in(before, action) { steps_for_mains(after) <= steps_for_mains(before) }

  // The sets are needed or not as before, and those on the bus want the same trim.
  require if moves_a_set(before, after, action) {
    after.controller_state() == before.controller_state()
      and after.syncing.has(:mains) == before.syncing.has(:mains)
  }

  // So no set has further to go, even one whose waiting breaker has just closed.
  require if moves_a_set(before, after, action) {
    every i in 0..after.board.generators.size {
      steps_for_set(after, i) <= steps_for_set(before, i)
    }
  }

  // And the set that the action names has less far to go.
  require if moves_a_set(before, after, action) {
    source_of(action) is :generator(i)
      and i < after.board.generators.size
      and steps_for_set(after, i) < steps_for_set(before, i)
  }

  claim if is_due_in(before, action) { has_fewer_steps(before, after) }

  fewer_steps_in_all(before, after, after.board.generators.size)
}

spec fn moves_a_set(before: Simulation, after: Simulation, action: Action) -> Bool {
  is_due_in(before, action) and steps_for_mains(after) >= steps_for_mains(before)
}

// If no set gains a step, the total falls by at least as much as any one set's.
proof fn fewer_steps_in_all(before: Simulation, after: Simulation, count: Int) {
  claim if every i in 0..count { steps_for_set(after, i) <= steps_for_set(before, i) } {
    saved = steps_for_first(before, count) - steps_for_first(after, count)
    saved >= 0
      and every i in 0..count { saved >= steps_for_set(before, i) - steps_for_set(after, i) }
  }

  if count > 0 { fewer_steps_in_all(before, after, count - 1) }
}
