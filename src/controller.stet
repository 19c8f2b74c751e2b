// The automatic controller. It only decides, and the simulation carries out each of its actions in
// the same way as a caller's.
import ./board { Board, Source }
import ./progress { is_due }
import ./timetable { Timetable }
import ./units { Millihertz, Time }

// How long the mains has to stay on before it's trusted.
const steady_ticks = 60 * units.ticks_per_second

// How long before a booked blackout the sets are needed.
const warning_ticks = 120 * units.ticks_per_second

// How long an engine idles unneeded before it's stopped.
const cooling_ticks = 60 * units.ticks_per_second

// Sources at one speed never drift into phase. So a joining set runs faster than the bus, which
// runs faster than the grid while the mains waits to close.
const joining_speed = 50_100
const returning_speed = 50_050
const normal_speed = 50_000

pub type State = off | standby | active

pub type Action =
  | start(index: Size)
  | stop(index: Size)
  | trim(index: Size, speed: Millihertz)
  | sync(Source)
  | open(Source)

pub type Controller {
  pub readonly is_on: Bool = false,
  pub readonly locked_out: List<Bool>,  // For each set.
  mains_on_since: Time? = 0,
  unneeded_since: List<Time?>,  // For each set, if it's idling on standby.
}

pub fn Controller.new(board: Board) -> Controller {
  count = board.generators.size
  Controller { locked_out: List.filled(count, false), unneeded_since: List.filled(count, none) }
}

pub fn Controller.fits(self, board: Board) -> Bool {
  @locked_out.size == board.generators.size and @unneeded_since.size == board.generators.size
}

pub fn Controller.switch(edit self, is_on: Bool) { @is_on = is_on }

// While it's on, a caller's `stop` is a breakdown.
pub fn Controller.note_stop(edit self, index: Size) {
  require index < @locked_out.size

  if @is_on { @locked_out[index] = true }
}

pub fn Controller.unlock(edit self, index: Size) {
  require index < @locked_out.size

  @locked_out[index] = false
}

// It's active while the sets are needed.
pub fn Controller.state(self, board: Board, timetable: Timetable, now: Time) -> State {
  if not @is_on { return :off }
  are_needed = board.mains is not :closed or timetable.begins_within(warning_ticks, now)
  if are_needed { :active } else { :standby }
}

// Keeps its timers. It has to see every change to the board, even while it's off.
pub fn Controller.observe(edit self, board: Board, timetable: Timetable, now: Time) {
  require @fits(board)
  claim @fits(board) and @is_on == old @is_on and @locked_out == old @locked_out
  claim @has_seen(board)

  @mains_on_since = if board.mains is :off { none } else { @mains_on_since else now }
  is_standby = @state(board, timetable, now) is :standby
  for index, edit since in @unneeded_since {
    since = if is_standby and board.generators[index].is_idling() { since else now } else { none }
  }
}

pub spec fn Controller.has_seen(self, board: Board) -> Bool {
  @fits(board)
    and every i, since in @unneeded_since { since is none or board.generators[i].is_idling() }
}

// It never opens the mains, and gives up a set only while the mains carries the bus.
pub spec fn Controller.may_take(self, action: Action, board: Board) -> Bool {
  count = board.generators.size
  @is_on and @fits(board) and match action {
    :start(index) => index < count and board.generators[index].fuel > 0 and not @locked_out[index]
    :stop(index) => index < count and board.mains is :closed
    :trim(index, _) => index < count
    :sync(source) => board.is_available(source)
    :open(source) => source is not :mains and board.mains is :closed
  }
}

// How it leaves the board. This repeats the numbers on purpose, and says nothing of the timers.
pub spec fn Controller.is_settled(
  self,
  board: Board,
  timetable: Timetable,
  syncing: [Source],
  now: Int,
) -> Bool {
  if not @is_on { return true }
  is_short = board.loads.on_bus_count < board.loads.list.size
  if board.mains is :open and is_short and not syncing.has(:mains) { return false }

  are_needed = board.mains is not :closed
    or timetable.blackouts.any(blackout => now < blackout.from <= now + 1_200)
  if are_needed { @uses_every_set(board, syncing) } else { uses_no_set(board, syncing) }
}

spec fn Controller.uses_every_set(self, board: Board, syncing: [Source]) -> Bool {
  @fits(board) and every i, set in board.generators {
    match set.engine {
      :stopped => set.fuel == 0 or @locked_out[i]
      :starting(_) | :running(_) => set.trim == 50_100 and syncing.has(:generator(i))
      :online => set.trim == (if syncing.has(:mains) { 50_050 } else { 50_000 })
    }
  }
}

spec fn uses_no_set(board: Board, syncing: [Source]) -> Bool {
  every i, set in board.generators { set.engine is not :online and not syncing.has(:generator(i)) }
}

// Returns none if it has nothing left to do.
pub fn Controller.next_action(
  self,
  board: Board,
  timetable: Timetable,
  syncing: [Source],
  now: Time,
) -> Action? {
  require @fits(board)
  claim if result is some(action) { @may_take(action, board) }
  claim if result is some(action) and @has_seen(board) {
    is_due(action, @state(board, timetable, now), board, syncing)
  }

  claim if result is none { @is_settled(board, timetable, syncing, now) }

  state = @state(board, timetable, now)
  if state is :off { return none }
  if @wants_mains(board, now) and not syncing.has(:mains) { return :sync(:mains) }
  if state is :active {
    @next_while_needed(board, syncing)
  } else {
    @next_on_standby(board, syncing, now)
  }
}

fn Controller.next_while_needed(self, board: Board, syncing: [Source]) -> Action? {
  require @fits(board)
  claim (result is none) == @uses_every_set(board, syncing)
  claim if result is some(action) { is_due(action, :active, board, syncing) }

  for index, set in board.generators {
    if set.engine is :stopped and set.fuel > 0 and not @locked_out[index] { return :start(index) }
  }

  for index, set in board.generators {
    if not set.is_idling() { continue }
    if set.trim != joining_speed { return :trim(index, joining_speed) }
    if not syncing.has(:generator(index)) { return :sync(:generator(index)) }
  }

  bus_speed = if syncing.has(:mains) { returning_speed } else { normal_speed }
  for index, set in board.generators {
    if set.is_online() and set.trim != bus_speed { return :trim(index, bus_speed) }
  }

  none
}

fn Controller.next_on_standby(self, board: Board, syncing: [Source], now: Time) -> Action? {
  require @fits(board)
  claim if result is none { uses_no_set(board, syncing) }
  claim if result is some(action) and @has_seen(board) { is_due(action, :standby, board, syncing) }

  for index, set in board.generators {
    if set.is_online() or syncing.has(:generator(index)) { return :open(:generator(index)) }
  }

  :stop(try @unneeded_since.find_where(since => has_lasted(since, cooling_ticks, now)))
}

fn Controller.wants_mains(self, board: Board, now: Time) -> Bool {
  board.mains is :open
    and (has_lasted(@mains_on_since, steady_ticks, now)
      or board.loads.on_bus_count < board.loads.list.size)
}

fn has_lasted(since: Time?, ticks: Int, now: Time) -> Bool {
  since is some(start) and now - start >= ticks
}
