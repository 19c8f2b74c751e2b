// The proof that the controller always finishes acting, which every caller waits for. Each action
// leaves fewer steps for the mains, or as many for the mains and fewer for the sets.
import ./board { Board, Source }
import ./controller { Action, State }
import ./generator { Generator }
import ./simulation { Simulation }

// The action takes the mains or one set a step toward where it should be.
pub spec fn is_due(action: Action, state: State, board: Board, syncing: [Source]) -> Bool {
  match action {
    :sync(:mains) => board.mains is :open and not syncing.has(:mains)
    :sync(source) => state is :active and not board.is_closed(source) and not syncing.has(source)
    :open(source) => state is :standby and (board.is_closed(source) or syncing.has(source))
    :start(i) => state is :active and not board.is_available(:generator(i))
    :stop(i) => state is :standby and board.is_available(:generator(i))
    :trim(i, speed) => state is :active
      and board.generators.get(i) is some(set)
      and set.engine is not :stopped
      and set.trim != speed
      and speed == wanted_trim(set, syncing)
  }
}

spec fn wanted_trim(set: Generator, syncing: [Source]) -> Int {
  if set.engine is not :online { 50_100 } else if syncing.has(:mains) { 50_050 } else { 50_000 }
}

pub spec fn source_of(action: Action) -> Source {
  match action {
    :start(index) | :stop(index) | :trim(index, _) => :generator(index)
    :sync(source) | :open(source) => source
  }
}

pub spec fn steps_for_mains(site: Simulation) -> Int {
  if site.board.mains is :closed { 0 } else if site.syncing.has(:mains) { 1 } else { 2 }
}

pub spec fn steps_for_set(site: Simulation, index: Int) -> Int {
  claim result >= 0

  set = site.board.generators.get(index) else return 0
  is_needed = site.controller_state() is :active
  is_waiting = site.syncing.has(:generator(index))
  trims = if set.trim == wanted_trim(set, site.syncing) { 0 } else { 1 }
  match set.engine {
    :stopped => if is_needed { 5 } else { 0 }
    :online => if is_needed { trims } else { 2 }
    :starting(_) | :running(_) if is_needed => trims + (if is_waiting { 2 } else { 3 })
    :starting(_) | :running(_) => if is_waiting { 3 } else { 1 }
  }
}

pub spec fn steps_for_sets(site: Simulation) -> Int {
  steps_for_first(site, site.board.generators.size)
}

spec fn steps_for_first(site: Simulation, count: Int) -> Int {
  claim result >= 0

  if count <= 0 {
    0
  } else {
    steps_for_first(site, count - 1) + steps_for_set(site, count - 1)
  }
}

// If no set gains a step, the total falls by at least as much as any one set's.
pub proof fn fewer_steps_in_all(before: Simulation, after: Simulation, count: Int) {
  claim if every i in 0..count { steps_for_set(after, i) <= steps_for_set(before, i) } {
    saved = steps_for_first(before, count) - steps_for_first(after, count)
    saved >= 0
      and every i in 0..count { saved >= steps_for_set(before, i) - steps_for_set(after, i) }
  }

  if count > 0 { fewer_steps_in_all(before, after, count - 1) }
}
