// A live source's alternating voltage, as a speed and a phase angle.
import ./refusal { Refusal }
import ./units { Millihertz }

const full_turn = 360_000
const half_turn = full_turn / 2

// What one millihertz adds to the phase in one tick.
const turn_per_millihertz = full_turn / (1_000 * units.ticks_per_second)

// A governor changes its engine's speed by at most 0.5 Hz a second.
const max_millihertz_per_tick = 500 / units.ticks_per_second

// The window in which two sources are in step.
const max_slip = 100
const max_angle = 10_000

// In thousandths of a degree.
pub type Phase = Int where 0 <= it < full_turn

pub data Wave { millihertz: Millihertz, phase: Phase }

// The grid makes exactly five turns in a tick, so its phase is 0 at every one.
pub const grid = Wave { millihertz: 50_000, phase: 0 }

// An engine comes up to speed half a turn from the grid.
pub fn at_start(millihertz: Millihertz) -> Wave { Wave { millihertz, phase: half_turn } }

// In a tick, each millihertz over 50 Hz gains 0.036 degrees on the grid, and the speed moves 0.05
// Hz toward `target` or reaches it. Like `are_in_step`, this repeats the numbers on purpose.
pub spec fn drifts(before: Wave, after: Wave, target: Int) -> Bool {
  after.phase == (before.phase + (before.millihertz - 50_000) * 36).floor_mod(360_000)
    and after.millihertz == max(before.millihertz - 50, min(target, before.millihertz + 50))
}

// The wave a tick later, with a governor that aims for `target`.
pub fn Wave.after_tick(self, target: Millihertz) -> Wave {
  claim drifts(self, result, target)

  change = (target - @millihertz).clamp(-max_millihertz_per_tick, max_millihertz_per_tick)
  Wave {
    millihertz: @millihertz + change,
    phase: (@phase + @millihertz * turn_per_millihertz) % full_turn,
  }
}

// How far it's ahead of `other`, the shorter way around, in thousandths of a degree.
pub fn Wave.lead_over(self, other: Wave) -> Int {
  claim -half_turn <= result < half_turn

  (@phase - other.phase + half_turn).floor_mod(full_turn) - half_turn
}

// The speeds are within 0.1 Hz and the phases within 10 degrees. This repeats the limits on
// purpose, so that a slip in the code's doesn't change the claims too.
pub spec fn are_in_step(a: Wave, b: Wave) -> Bool {
  apart = max(a.phase, b.phase) - min(a.phase, b.phase)
  -100 <= a.millihertz - b.millihertz <= 100 and (apart <= 10_000 or apart >= 350_000)
}

// The sync-check relay.
pub fn Wave.check_in_step(self, other: Wave) {
  claim succeeds == are_in_step(self, other)

  if (@millihertz - other.millihertz).abs() > max_slip { fail Refusal.speed_mismatch }
  if @lead_over(other).abs() > max_angle { fail Refusal.phase_mismatch }
}
