# Standby Generator Switchboard

A TCP server that simulates a data center's standby power: the utility feed, several generators, and
the batteries that bridge the gap. Callers cut the mains, start engines, trim their speeds and close
breakers. The switchboard tracks phase angles, shares the load, sheds it by priority, and reports
battery time, fuel and dropped loads. Blackouts can be booked in a timetable, a controller can run the
board by itself, and what a load draws can be changed during a drill.

    stet build
    tmp/main --listen 127.0.0.1:7500 --site site.json --manual-clock

Time moves in ticks of 0.1 s. It follows the real clock, or with `--manual-clock` it moves only by
`advance`, so that a drill repeats exactly. All callers share one site. There's no sign-in, so listen
only where every caller is trusted. Nothing is saved: each start is on the mains, with full tanks, a
full battery, the site file's loads, nothing booked and the controller off.

## A blackout

Connect with any client that sends lines, such as netcat. Here `>` marks what you send.

    > mains off
    ok
    > start g1
    ok
    > start g2
    ok
    > advance 12
    ok
    > close g1
    ok
    > close g2
    err speed_mismatch
    > trim g2 50.15
    ok
    > sync g2
    ok
    > advance 60
    ok
    > status
    ok 8
    clock seconds=72
    bus state=live hz=50.175 phase=-152.1 kw=1200 accepts_kw=0
    mains state=off
    generator g1 state=online kw=600 trim_hz=50.2 litres=997.578 fuel_seconds=22445.6
    generator g2 state=online kw=600 trim_hz=50.15 litres=997.637 fuel_seconds=22446.9
    generator g3 state=stopped trim_hz=50.4 litres=500
    battery state=charging kw=20 kwh=194.054 seconds_left=635 uncovered=1 uncovered_kw=80
    dropped count=1 kw=120 names=car-chargers

To go back, send `mains on`, trim both sets to 50.05, send `sync mains`, and stop them once it has
closed.

## A booked blackout

On a fresh server, the controller brings the sets on ahead of the blackout, so no load notices it.

    > auto on
    ok
    > book 600 1800
    ok
    > timetable
    ok 1
    blackout from=600 to=1800
    > advance 480
    ok
    > auto
    ok 1
    auto state=active
    > advance 1440
    ok
    > events
    ok 18
    event 1 seconds=480 generator g1 state=starting
    event 2 seconds=480 generator g2 state=starting
    event 3 seconds=480 generator g3 state=starting
    event 4 seconds=490 generator g1 state=running
    event 5 seconds=492 generator g2 state=running
    event 6 seconds=494.8 generator g1 state=online
    event 7 seconds=495 generator g3 state=running
    event 8 seconds=496.8 generator g2 state=online
    event 9 seconds=499.8 generator g3 state=online
    event 10 seconds=600 mains state=off
    event 11 seconds=1800 mains state=open
    event 12 seconds=1860 mains state=closed
    event 13 seconds=1860 generator g1 state=running
    event 14 seconds=1860 generator g2 state=running
    event 15 seconds=1860 generator g3 state=running
    event 16 seconds=1920 generator g1 state=stopped
    event 17 seconds=1920 generator g2 state=stopped
    event 18 seconds=1920 generator g3 state=stopped

The controller acts after each command and tick, and does only what a caller could.

- It syncs the mains once that has been on for 60 unbroken seconds, or sooner if a load is off the bus.
- The sets are *needed* while the mains breaker isn't closed, or a booked blackout will begin within
  120 seconds. It then starts each that has fuel, trims it to 50.1 Hz and syncs it. It trims those on
  the bus to 50, or to 50.05 while the mains waits to close.
- While they aren't needed, it opens their breakers, and stops each engine after 60 unbroken seconds.
- While it's on, `stop` is a breakdown, and locks that set out until a caller's `start` succeeds.
  `trim`, `close`, `sync` and `open` get `err automatic`.

`auto off` leaves the trims as they are. A waiting set may then turn at just the bus's speed and never
drift into phase, so if it shows `sync=waiting` with `slip_hz=0`, it needs a `trim` before it can close.

## A surge

On a fresh server, a hall grows to more than the sets can carry, and the least important load makes way.

    > auto on
    ok
    > book 600 1800
    ok
    > advance 660
    ok
    > demand hall-b 550
    ok
    > demand car-chargers 70
    ok
    > events 10
    ok 4
    event 11 seconds=660 load hall-b kw=550
    event 12 seconds=660 load car-chargers supply=battery
    event 13 seconds=660 load car-chargers kw=70
    event 14 seconds=660 load car-chargers supply=bus

`demand` can be sent at any time, and takes none. The sets accept a rise only within their steps, as
they do any block.

## A mistyped demand

A `demand` has its full effect, even if it's corrected at once. The loads that it shed come back only on
the bus, each as one block, so one may now be too large a block for the sets. To bring it back, close the
mains or another set, or lower its figure to `accepts_kw` plus whatever the charger draws. Then raise it
again in stages, and give the sets five seconds to recover before each.

On a fresh server, 8000 is sent for 800. The sets' steps come to 600 kW and the charger draws 100, so
hall-a stays dark until it's lowered to 700.

    > auto on
    ok
    > mains off
    ok
    > advance 60
    ok
    > demand hall-a 8000
    ok
    > demand hall-a 800
    ok
    > advance 60
    ok
    > demand hall-a 700
    ok
    > advance 5
    ok
    > demand hall-a 800
    ok
    > events 32
    ok 7
    event 33 seconds=60 load hall-a supply=shed
    event 34 seconds=60 load hall-a kw=800
    event 35 seconds=120 load hall-a kw=700
    event 36 seconds=120 load hall-a supply=bus
    event 37 seconds=121.7 load cooling-a supply=bus
    event 38 seconds=124.2 load hall-b supply=bus
    event 39 seconds=125 load hall-a kw=800

## The protocol

A request is one line. The reply is `ok`, `err REASON`, or for a report `ok N` and then N lines. A
SOURCE is `mains` or a generator's name.

| Request | What it does |
|-|-|
| `mains off`, `mains on` | Begins or ends a blackout. A blackout trips the mains breaker, which stays open until you or the controller close it |
| `start GENERATOR`, `stop GENERATOR` | Starts or stops an engine. Stopping opens its breaker, so it also stands for a breakdown |
| `trim GENERATOR HERTZ` | Sets the speed that its governor aims for, from 48 to 52, to three places |
| `refuel GENERATOR` | Fills its tank |
| `close SOURCE` | Closes its breaker now, if the bus is dead or within 0.1 Hz and 10 degrees of it |
| `sync SOURCE` | Closes its breaker as soon as `close` would. The engine may still be starting |
| `open SOURCE` | Opens its breaker, and cancels its `sync` |
| `demand LOAD KW` | Sets what a load draws whenever it has power, as a whole number from 1 to 100,000. It lasts until the next `demand` for that load, or a restart |
| `advance SECONDS` | Skips ahead, by up to 3600 |
| `book FROM TO` | Books a blackout, which acts as `mains off` at FROM and `mains on` at TO. They're the clock's seconds, to one place, up to 1,000,000,000. Up to 100 can be booked, and none may overlap or touch |
| `unbook FROM` | Removes a booking, even one under way, and leaves the mains as it is |
| `auto on`, `auto off` | Switches the controller. Switching it off leaves everything as it is, so a waiting set may then need a `trim` before it can close |
| `status` | Reports the clock, the bus, each source, the battery and the dropped loads |
| `loads` | Reports each load's figure, and whether it's on the `bus`, on the `battery` or `shed` |
| `events [AFTER]` | Reports up to 1,000 changes after that event number, from the latest 10,000 |
| `timetable` | Reports the bookings that haven't ended, earliest first |
| `auto` | Reports the controller as `off`, `active` if the sets are needed, or `standby`, and any lockouts, as in `auto state=active locked=g1,g3` |
| `help` | Lists the requests |

The reasons are `speed_mismatch`, `phase_mismatch`, `not_live`, `no_fuel`, `no_such_source`,
`no_such_generator`, `no_such_load`, `no_such_booking`, `overlap`, `too_many`, `automatic`,
`bad_number` and `usage`. The connection is closed after `unknown_command`, `too_long` (over 256 bytes)
and `full` (too many callers), and after an hour of silence.

| In `status` | Means |
|-|-|
| `phase` | Degrees ahead of the grid |
| `slip_hz`, `angle` | How far an open source is ahead of the bus. Sources at one speed never drift into phase, so leave a little slip |
| `accepts_kw` | The largest block that the generators on the bus could accept now. A load can also have what the charger draws |
| `fuel_seconds` | How long the tank lasts at the present load |
| `seconds_left` | How long the battery lasts at its present draw, or if it has none, at what it would draw if the bus died now. It can rise because the battery would carry fewer loads, so read it with `uncovered` |
| `next_drop_seconds` | How long until the battery sheds its next load |
| `uncovered`, `uncovered_kw` | How many loads have power now, on the bus or on the battery, but would be shed at once if the bus died now, and what they draw together. The cause may be the inverter, the reserve or an empty battery. A load that's already shed isn't counted, so both are 0 while the bus is dead |

## The site file

Start from [site.json](site.json). It may have 32 generators and 1,000 loads.

- **loads** come in priority order, most important first. Each is one block, which is never split. It
  draws its `kw` until a `demand` changes that, and the file is never written.
- **generators** each have a rating, `kw`, and a largest block, `step_kw`, which they regain evenly
  over five seconds. Their fuel use rises evenly from the idle figure to the full one.
- **battery** carries what the bus can't, up to `inverter_kw`. It sheds a load rather than have less
  than `reserve_seconds` left for the loads above that one. While it carries none, it recharges with
  what the loads on the bus leave spare, up to `charger_kw`, even if others are shed.

## What's proved

These hold for every site and every sequence of commands, and for all that the timetable and the
controller do. Read them with the list below of what's only tested. Most of the claims are below the
types in src/board.stet and src/simulation.stet.

- **Breakers.** One never joins two live sources that are out of step. With the controller off, `close`
  always works on a source that's in step. A waiting `sync` closes its breaker as soon as `close`
  would. It's canceled only by `open`, by the controller, or by the loss of its source.
- **Speeds and phases.** They change only as time passes, or as sources that are in step join. A set
  that leaves the bus keeps the bus's speed and phase. In each tick a phase moves by its speed, and a
  speed follows its trim at 0.5 Hz a second. Off the mains, the bus follows its sets' trims, weighted by
  their ratings.
- **Blocks.** No generator ever gives more than its rating, or gains more than its step at once. What
  it can accept comes back no faster than one step in five seconds.
- **Sharing.** Each set on the bus gives at least its share by rating, or else all that it can accept.
  No set works harder, for its rating, than one that could accept more. Both allow a watt a set for
  rounding.
- **Priority.** The order is the site file's, and never changes. A load is never shed while a more
  trivial one has power.
- **No needless shedding.** A load is off the bus only if the mains breaker is open, and the generators
  can't accept it along with every load above it, even one that's on the battery. It leaves the bus
  only when a source does, or when its figure or a more important load's rises. It's shed only if, at
  that moment, the battery can't carry it either, within its inverter's rating and its reserve. That's
  judged before any waiting breaker closes, even in the same tick.
- **Demand.** Each load begins at the site file's figure. That changes only by a `demand` that names
  the load, which always sets the figure asked for. At that moment, a rise never sheds a load above it
  or takes one off the bus, and a fall does neither to any load. A rise can still run the battery or the
  tanks down sooner, so that the loads above it are shed earlier.
- **Balance.** Without the mains, the generators give exactly what the bus draws. Beside it, they give
  as much of that as they can.
- **The battery.** It never gives more than it holds or than its inverter allows. Its energy changes
  only as time passes, by exactly what it gives or takes. It never spends a load's reserve on a more
  trivial one, and never takes back a load that was shed.
- **The charger.** It takes all that the sources can accept beyond the loads on the bus, up to its
  rating, until the battery is full. It takes nothing while the battery carries a load. No load is off
  the bus that the generators could accept in the charger's place.
- **Uncovered loads.** When the bus loses its last source, the loads that are shed are just those that
  were uncovered. If a tank has run dry, that goes by what its last tick left in the battery.
- **Fuel.** A tank gains only by `refuel`, and loses only as time passes, at the site file's rate for
  its load. No engine turns on an empty tank.
- **The timetable.** Its bookings are in order, at most 100, and never overlap or touch. As time
  passes, the mains is cut at the FROM of each booking that it holds, restored at the TO, and otherwise
  left alone.
- **The controller.** Nothing that it does takes a load off the bus, and it always finishes acting.
  While it's on, these hold after each command and tick:
  - If a load is off the bus and the mains is on, the mains is waiting to close.
  - If the sets are needed, each that has fuel and isn't locked out is on the bus or waiting to join,
    at the right trim.
  - If they aren't needed, none is on the bus or waiting to join.
- **Lockouts.** A set that's locked out is always stopped. Only a caller's `stop` with the controller
  on locks one out, and only a caller's successful `start` unlocks it.
- **Refusals.** A refused command changes nothing.
- **Crashes.** The code for the breakers, the sets, the loads and the battery never panics.

The rest is only tested:

- That a set can accept as much as its step and its rating allow. The rules above go by the program's
  own figure for what a set can accept, which is proved never to be too high. If it were too low, loads
  could stay dark with every rule still met.
- That the equipment keeps pace with the clock. What a tick does to speeds, fuel and the battery is
  proved, but not that it's done just once for each 0.1 s.
- That a booking stays in the timetable until it ends or is unbooked.
- Reading the site file and the requests, and the wording and figures of replies.
- That each request does what it asks and no more, such as that `sync` begins a wait, that `open`
  cancels only its own, and that `advance` goes as far as it says. Finding a source or a load by name is
  proved.
- That asking for what's already so, such as closing a closed breaker, changes nothing at all.
- Which of several waiting breakers closes first.
- The rest of the controller: that its trims do bring each waiting source into step, its two waits of 60
  seconds, the order of its actions, and which requests are refused as `automatic`. Also that it does
  no more than its rules say, and so never cancels the `sync` of a set that's needed.
- That `status` prints the uncovered loads' count and total, and that the same loads are shed when
  several sources are lost one after another, with no time between.
- The other forecasts, the events, the real clock, and callers who act at the same time.

Generated sequences of commands run on a site with two sets, and on generated sites with four unlike
ones. On the latter, the timetable and the controller are also compared with a model of an operator who
works by hand. The site file's ranges are checked when the server starts, and a bad file exits with 2.
