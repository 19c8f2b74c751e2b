// One generator set: its engine, its governor, its tank and its breaker.
import ./refusal { Refusal }
import ./site
import ./units { Millihertz, Watts }
import ./wave { Wave }

// How long an engine takes to recover from a block of its full step.
const recovery_ticks = 5 * units.ticks_per_second

pub type Engine =
  | stopped
  | starting(ticks_left: Size)
  | running(Wave)  // Its breaker is open, so it drifts by itself.
  | online         // Its breaker is closed, so it turns with the bus.

// An engine without its countdown or its wave. Callers see the case's name.
pub type EngineState = stopped | starting | running | online

pub fn Engine.state(self) -> EngineState {
  match self {
    :stopped => :stopped
    :starting(_) => :starting
    :running(_) => :running
    :online => :online
  }
}

pub type Generator {
  pub readonly rating: site.GeneratorRating,
  pub readonly engine: Engine = :stopped,
  pub readonly trim: Millihertz,  // The speed that its governor aims for.
  pub readonly fuel: Int,         // One unit lasts a tick at a millilitre an hour.
  pub readonly output: Watts = 0,
  // The most that it could give right now. Taking load doesn't raise this, and only time does.
  pub readonly ceiling: Watts,
} where 0 <= fuel <= rating.tank()
  claim @output <= @ceiling <= min(@rating.kw * 1_000, @output + @rating.step_kw * 1_000)
  claim @ceiling >= @rating.step_kw * 1_000
  claim @engine is :online or @output == 0
  claim if @fuel == 0 { @engine is :stopped }

// A set begins stopped, with a full tank.
pub fn Generator.new(rating: site.GeneratorRating) -> Generator {
  Generator {
    rating,
    trim: units.millihertz(rating.trim_hz),
    fuel: rating.tank(),
    ceiling: rating.step_watts(),
  }
}

// In millilitres an hour, which is units of fuel a tick.
pub fn Generator.burn_rate(self) -> Int {
  if @engine is :stopped { return 0 }
  range = @rating.full_litres_per_hour - @rating.idle_litres_per_hour
  @rating.idle_litres_per_hour * 1_000 + range * @output / @rating.kw
}

// Does nothing if the engine is already turning.
pub fn Generator.start(edit self) {
  if @fuel == 0 { fail Refusal.no_fuel }
  if @engine is :stopped {
    @engine = :starting(@rating.start_seconds * units.ticks_per_second)
  }
}

pub fn Generator.is_online(self) -> Bool { @engine is :online }

// Whether its engine is turning with its breaker open.
pub fn Generator.is_idling(self) -> Bool { @engine is :starting(_) | :running(_) }

// Only the board can tell whether this is safe.
pub fn Generator.close_breaker(edit self) {
  require @engine is :running(_)

  @engine = :online
}

pub fn Generator.open_breaker(edit self, bus: Wave) {
  if not @is_online() { return }
  @carry(0)
  @engine = :running(bus)
}

// This opens its breaker too.
pub fn Generator.stop(edit self) {
  @carry(0)
  @engine = :stopped
}

// The most that the bus may ask of it now.
pub fn Generator.limit(self) -> Watts {
  claim result == if @engine is :online { @ceiling } else { 0 }

  if @is_online() { @ceiling } else { 0 }
}

pub fn Generator.carry(edit self, watts: Watts) {
  require watts <= @limit()

  @output = watts
  @ceiling = min(@ceiling, watts + @rating.step_watts())
}

pub fn Generator.set_trim(edit self, trim: Millihertz) { @trim = trim }

pub fn Generator.refuel(edit self) { @fuel = @rating.tank() }

pub fn Generator.tick(edit self) {
  // **Fuel.** A turning engine always burns some.
  claim if old @engine is :stopped { @fuel == old @fuel } else { @fuel < old @fuel or @fuel == 0 }
  claim burns_for_a_tick(old self, self)
  claim turns_for_a_tick(old self, self)

  // **Recovery.** It regains a fiftieth of its step, until it has all of that or is at its rating.
  claim if @engine is :online {
    @ceiling == min(
      old @ceiling + @rating.step_kw * 20,
      min(@output + @rating.step_kw * 1_000, @rating.kw * 1_000),
    )
  }

  burned = min(@burn_rate(), @fuel)
  if burned == @fuel { @stop() }
  @fuel -= burned

  recovered = @ceiling + @rating.step_watts() / recovery_ticks
  @ceiling = min(recovered, min(@output + @rating.step_watts(), @rating.watts()))
  match @engine {
    :stopped | :online => {}
    :starting(ticks_left) => @engine = if ticks_left > 1 {
      :starting(ticks_left - 1)
    } else {
      :running(wave.at_start(@trim))
    }
    :running(own) => @engine = :running(own.after_tick(@trim))
  }
}

pub spec fn online_kw(set: Generator) -> Int {
  if set.engine is :online { set.rating.kw } else { 0 }
}

// A tank never gains, and its use rises evenly from the idle figure to the full one.
pub spec fn burns_for_a_tick(before: Generator, after: Generator) -> Bool {
  rating = before.rating
  idle_part = rating.idle_litres_per_hour * (rating.kw * 1_000 - before.output)
  full_part = rating.full_litres_per_hour * before.output
  burned = if before.engine is :stopped { 0 } else { (idle_part + full_part) / rating.kw }
  after.fuel <= before.fuel and after.fuel == max(before.fuel - burned, 0)
}

// An engine comes up to speed on time, half a turn from the grid, and then drifts. Time never
// starts one or closes its breaker, and stops one only when its tank is dry.
pub spec fn turns_for_a_tick(before: Generator, after: Generator) -> Bool {
  if after.fuel == 0 { return after.engine is :stopped }
  match before.engine {
    :stopped | :online => after.engine == before.engine
    :starting(ticks) if ticks > 1 => after.engine is :starting(left) and left == ticks - 1
    :starting(_) => after.engine == :running(Wave { millihertz: before.trim, phase: 180_000 })
    :running(was) => after.engine is :running(now) and wave.drifts(was, now, before.trim)
  }
}
