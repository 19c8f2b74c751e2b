// The switchboard: one bus, the sources that can feed it, and the loads that it feeds.
must not panic

import ./loads { Loads }
import ./refusal { Refusal }
import ./site { Site }

// The utility feed and its breaker. A blackout trips the breaker, so that the feed can't come back
// onto a bus that has drifted away from it.
pub type Mains = off | open | closed

pub type Board { pub readonly mains: Mains, pub readonly loads: Loads }

// A site begins on the mains.
pub fn Board.new(plan: Site) -> Board {
  var board = Board { mains: :closed, loads: Loads(plan.loads) }
  board.dispatch()
  board
}

pub fn Board.is_live(self) -> Bool { @mains is :closed }

pub fn Board.cut_mains(edit self) {
  @mains = :off
  @dispatch()
}

pub fn Board.restore_mains(edit self) {
  if @mains is :off { @mains = :open }
}

pub fn Board.close_mains(edit self) {
  if @mains is :off { fail Refusal.not_live }
  @mains = :closed
  @dispatch()
}

pub fn Board.open_mains(edit self) {
  if @mains is :closed { @mains = :open }
  @dispatch()
}

// Decides what feeds each load.
fn Board.dispatch(edit self) {
  @loads.assign(if @mains is :closed { @loads.total_watts() } else { 0 })
}
