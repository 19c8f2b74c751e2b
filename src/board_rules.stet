// What the board's claims say of a change to it, and the lemmas that help to prove them.
part of board

// ## Rules

// Any two sources that are on the bus after a change were live and in step before it.
spec fn joins_only_in_step(before: Board, after: Board) -> Bool {
  every a: Source {
    every b: Source {
      if after.is_closed(a) and after.is_closed(b) {
        before.wave_of(a) is some(first)
          and before.wave_of(b) is some(second)
          and wave.are_in_step(first, second)
      }
    }
  }
}

// A live bus keeps its wave unless the mains joins, and a dead one takes the joining set's. A set
// that leaves takes the bus's wave with it. This reads the fields, since `close` uses `wave_of`.
spec fn keeps_waves(before: Board, after: Board) -> Bool {
  after.generators.size == before.generators.size
    and (if before.is_live() and after.mains is not :closed { after.bus_wave == before.bus_wave })
    and every i, set in after.generators {
      was = before.generators[i].engine
      match set.engine {
        :stopped | :starting(_) => true
        :running(own) => was == :running(own) or (was is :online and own == before.bus_wave)
        :online => before.is_live() or was == :running(after.bus_wave)
      }
    }
}

spec fn loads_gently(before: [Generator], after: [Generator]) -> Bool {
  after.size == before.size and every i, set in after {
    set.rating == before[i].rating
      and set.output <= set.rating.kw * 1_000
      and set.output - before[i].output <= set.rating.step_kw * 1_000
  }
}

// A set regains its step over 50 ticks.
spec fn recovers_within(before: [Generator], after: [Generator], ticks: Int) -> Bool {
  after.size == before.size and every i, set in after {
    (set.ceiling - before[i].ceiling) * 50 <= ticks * set.rating.step_kw * 1_000
  }
}

// Every other breaker and engine is left as it was.
spec fn switches_only(before: Board, after: Board, source: Source) -> Bool {
  (source is :mains or after.mains == before.mains)
    and after.generators.size == before.generators.size
    and every i, set in after.generators {
      source == :generator(i) or set.engine == before.generators[i].engine
    }
}

// **Cover.** Losing the bus sheds just the loads that were uncovered. If a tank has run dry, that
// goes by what its last tick left in the battery.
spec fn sheds_the_uncovered(before: Board, after: Board) -> Bool {
  if after.is_live() { return true }
  uncovered = before.loads.uncovered(after.battery)
  after.loads.powered_count == before.loads.powered_count - uncovered.size
}

// ## Proofs

// No change takes a load off the bus unless a source leaves it too, or a figure changes. Every
// method but `set_demand` meets the first two conditions.
proof fn loads_stay_while_sources_do(before: Board, after: Board) {
  require after.loads.list == before.loads.list
  require uses_all_it_had(before.generators, after.generators, after.loads)
  require keeps_sources(before, after)
  claim after.loads.on_bus_count >= before.loads.on_bus_count

  prove before.generators.sum(set => set.output)
    <= earlier_limits(before.generators, after.generators)

  if after.loads.on_bus_count < before.loads.on_bus_count {
    next = after.loads.on_bus_count + 1
    prove before.loads.bus_watts()
      == before.loads.watts_between(0, next)
        + before.loads.watts_between(next, before.loads.on_bus_count)
  }
}

spec fn keeps_sources(before: Board, after: Board) -> Bool {
  (if before.mains is :closed { after.mains is :closed })
    and after.generators.size == before.generators.size
    and every i, set in before.generators {
      if set.engine is :online { after.generators[i].engine is :online }
    }
}

// Every method but `set_demand` meets these conditions.
proof fn dead_bus_sheds_the_uncovered(before: Board, after: Board) {
  require after.loads.list == before.loads.list
  require after.loads.is_beyond_battery(before.loads.powered_count, after.battery)
  require after.loads.powered_count <= max(before.loads.powered_count, after.loads.on_bus_count)
  claim sheds_the_uncovered(before, after)

  if not after.is_live() {
    prove after.generators.sum(set => set.output) == 0
    prove after.loads.on_bus_count == 0
    loads.only_the_uncovered_are_shed(before.loads, after.loads, after.battery)
  }
}
