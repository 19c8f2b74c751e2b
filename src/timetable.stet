// The blackouts that are booked. Every time here is in ticks on the simulation's clock.
import ./refusal { Refusal }
import ./units { Time }

const max_blackouts = 100
const latest_end = 1_000_000_000 * units.ticks_per_second

pub data Blackout { from: Int, to: Int } where 0 < from < to <= latest_end

pub type Change = begins | ends

// It holds the blackouts that haven't ended, earliest first.
pub type Timetable { pub readonly blackouts: List<Blackout> = [] }
  claim @blackouts.size <= 100
  claim every j, later in @blackouts {
    every i in 0..j { @blackouts[i].to < later.from }
  }

pub spec fn Timetable.is_current(self, now: Int) -> Bool {
  every blackout in @blackouts { blackout.to > now }
}

pub spec fn Timetable.change_at(self, now: Int) -> Change? {
  if @blackouts.any(blackout => blackout.from == now) { return :begins }
  if @blackouts.any(blackout => blackout.to == now) { :ends } else { none }
}

pub fn Timetable.new() -> Timetable { Timetable {} }

pub fn Timetable.book(edit self, from: Int, to: Int, now: Time) {
  claim succeeds
    == (now < from < to <= 10_000_000_000
      and old @blackouts.size < 100
      and (old @blackouts).all(other => to < other.from or other.to < from))
  claim if succeeds {
    is_permutation(@blackouts, old @blackouts + [Blackout { from, to }])
  } else {
    identical(self, old self)
  }

  if not (now < from < to <= latest_end) { fail Refusal.bad_number }
  if @blackouts.any(other => from <= other.to and other.from <= to) { fail Refusal.overlap }
  if @blackouts.size >= max_blackouts { fail Refusal.too_many }
  place = @blackouts.find_where(other => other.from > to) else @blackouts.size
  @blackouts.insert(place, Blackout { from, to })
}

pub fn Timetable.unbook(edit self, from: Int) {
  claim succeeds == (old @blackouts).any(blackout => blackout.from == from)
  claim every blackout: Blackout {
    @blackouts.has(blackout) == ((old @blackouts).has(blackout) and blackout.from != from)
  }

  place = @blackouts.find_where(blackout => blackout.from == from) else fail Refusal.no_such_booking
  @blackouts.remove(place)
}

// One that has already begun doesn't count.
pub fn Timetable.begins_within(self, ticks: Int, now: Time) -> Bool {
  @blackouts.any(blackout => 0 < blackout.from - now <= ticks)
}

// Moves on to the next tick, `now`, and says whether a blackout begins or ends then.
pub fn Timetable.tick(edit self, now: Time) -> Change? {
  proved require @is_current(now - 1)
  claim @is_current(now) and result == (old self).change_at(now)
  claim every blackout: Blackout {
    @blackouts.has(blackout) == ((old @blackouts).has(blackout) and blackout.to != now)
  }

  next = try @blackouts.first()
  if now == next.from { return :begins }
  if now != next.to { return none }
  @blackouts.remove(0)
  :ends
}
