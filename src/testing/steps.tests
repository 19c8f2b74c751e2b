// Commands for Stet to generate. A step becomes a command that suits the site that it's run on.
import ../board { Board }
import ../protocol { Command }
import ../simulation { Simulation }
import ../site

pub type Unit = mains | g1 | g2 | g3 | g4
pub type Speed = Int where 49_850 <= it <= 50_150  // Near enough to come into step.
pub type Pause = Int where 1 <= it <= 1_200        // In ticks.
pub type Notice = Int where 0 <= it <= 2_400       // In ticks.

// A position among the loads or the bookings, counting from 1.
pub type Place = Int where 1 <= it <= 10

// A load's new figure is usually a percentage of its present one, so that it suits any site.
pub type Scale = Int where 25 <= it <= 300
pub type Figure = scaled(Scale) | exact(site.Kilowatts)

pub type Step =
  | cut
  | restore
  | start(Unit)
  | stop(Unit)
  | trim(Unit, Speed)
  | refuel(Unit)
  | close(Unit)
  | sync(Unit)
  | open(Unit)
  | demand(place: Place, figure: Figure)
  | advance(Pause)
  | book(notice: Notice, length: Pause)
  | unbook(place: Place)
  | auto(is_on: Bool)

// A site with fewer than four sets uses its own over again.
pub fn Unit.name_on(self, board: Board) -> Text {
  if self is :mains { return "mains" }
  board.generators[(Int(self) - 1) % board.generators.size].rating.name
}

fn Figure.kw_for(self, load: site.Load) -> site.Kilowatts {
  match self {
    :scaled(percent) => min((load.kw * percent).ceil_div(100), 100_000)
    :exact(kw) => kw
  }
}

pub fn Step.command(self, state: Simulation) -> Command {
  board = state.board
  match self {
    :cut => :cut_mains
    :restore => :restore_mains
    :start(unit) => :start(unit.name_on(board))
    :stop(unit) => :stop(unit.name_on(board))
    :trim(unit, speed) => :trim(unit.name_on(board), speed)
    :refuel(unit) => :refuel(unit.name_on(board))
    :close(unit) => :close(unit.name_on(board))
    :sync(unit) => :sync(unit.name_on(board))
    :open(unit) => :open(unit.name_on(board))
    :demand(place, figure) => {
      load = board.loads.list[(place - 1) % board.loads.list.size]
      :demand(load.name, figure.kw_for(load))
    }
    :advance(ticks) => :advance(ticks)
    :book(notice, length) => :book(state.now + notice, state.now + notice + length)
    :unbook(place) => :unbook(state.timetable.blackouts.get(place - 1)?.from else 0)
    :auto(is_on) => :auto(is_on)
  }
}
