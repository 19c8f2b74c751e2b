// One generator set: its engine, its governor, its tank and its breaker.
import ./refusal { Refusal }
import ./site
import ./units { Millihertz }
import ./wave { Wave }

pub type Engine =
  | stopped
  | starting(ticks_left: Size)
  | running(Wave)  // Its breaker is open, so it drifts by itself.
  | online         // Its breaker is closed, so it turns with the bus.

pub type Generator {
  pub readonly rating: site.Generator,
  pub readonly engine: Engine = :stopped,
  pub readonly trim: Millihertz,  // The speed that its governor aims for.
  pub readonly fuel: Int,         // One unit lasts a tick at a millilitre an hour.
} where 0 <= fuel <= rating.tank()

// A set begins stopped, with a full tank.
pub fn Generator.new(rating: site.Generator) -> Generator {
  Generator { rating, trim: units.millihertz(rating.trim_hz), fuel: rating.tank() }
}

// In millilitres an hour, which is units of fuel a tick.
pub fn Generator.burn_rate(self) -> Int {
  if @engine is :stopped { 0 } else { @rating.idle_litres_per_hour * 1_000 }
}

// Does nothing if the engine is already turning.
pub fn Generator.start(edit self) {
  if @fuel == 0 { fail Refusal.no_fuel }
  if @engine is :stopped {
    @engine = :starting(@rating.start_seconds * units.ticks_per_second)
  }
}

pub fn Generator.is_online(self) -> Bool { @engine is :online }

// Only the board can tell whether this is safe.
pub fn Generator.close_breaker(edit self) {
  require @engine is :running(_)

  @engine = :online
}

pub fn Generator.open_breaker(edit self, bus: Wave) {
  if @is_online() { @engine = :running(bus) }
}

// This opens its breaker too.
pub fn Generator.stop(edit self) { @engine = :stopped }

pub fn Generator.set_trim(edit self, trim: Millihertz) { @trim = trim }

pub fn Generator.refuel(edit self) { @fuel = @rating.tank() }

pub fn Generator.tick(edit self) {
  // **Fuel.** A turning engine always burns some, and none turns on an empty tank.
  claim if old @engine is :stopped { @fuel == old @fuel } else { @fuel < old @fuel or @fuel == 0 }
  claim if @fuel == 0 { @engine is :stopped }

  @fuel -= min(@burn_rate(), @fuel)
  if @fuel == 0 { return @stop() }

  match @engine {
    :stopped | :online => {}
    :starting(ticks_left) => @engine = if ticks_left > 1 {
      :starting(ticks_left - 1)
    } else {
      :running(wave.at_start(@trim))
    }
    :running(own) => @engine = :running(own.after_tick(@trim))
  }
}
