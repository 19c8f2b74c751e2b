# Standby Generator Switchboard

A TCP server that simulates a data center's standby power: the utility feed, several generators, and
the batteries that bridge the gap. Callers cut the mains, start engines, trim their speeds and close
breakers. The switchboard tracks phase angles, shares the load, sheds it by priority, and reports
battery time, fuel and dropped loads.

    stet build
    tmp/main --listen 127.0.0.1:7500 --site site.json --manual-clock

Time moves in ticks of 0.1 s. It follows the real clock, or with `--manual-clock` it moves only by
`advance`, so that a drill repeats exactly. All callers share one site. There's no sign-in, so listen
only where every caller is trusted. Nothing is saved: each start is on the mains, with full tanks and
a full battery.

## A blackout

Connect with any client that sends lines, such as netcat. Here `>` marks what you send.

    > mains off
    ok
    > start g1
    ok
    > start g2
    ok
    > advance 12
    ok
    > close g1
    ok
    > close g2
    err speed_mismatch
    > trim g2 50.15
    ok
    > sync g2
    ok
    > advance 60
    ok
    > status
    ok 8
    clock seconds=72
    bus state=live hz=50.175 phase=-152.1 kw=1180 accepts_kw=20
    mains state=off
    generator g1 state=online kw=590 trim_hz=50.2 litres=997.612 fuel_seconds=22778.6
    generator g2 state=online kw=590 trim_hz=50.15 litres=997.667 fuel_seconds=22779.9
    generator g3 state=stopped trim_hz=50.4 litres=500
    battery state=idle kw=0 kwh=193.783 seconds_left=634.2
    dropped count=1 kw=120 names=car-chargers

To go back, send `mains on`, trim both sets to 50.05, send `sync mains`, and stop them once it has
closed.

## The protocol

A request is one line. The reply is `ok`, `err REASON`, or for a report `ok N` and then N lines. A
SOURCE is `mains` or a generator's name.

| Request | What it does |
|-|-|
| `mains off`, `mains on` | Begins or ends a blackout. A blackout trips the mains breaker, which stays open until you close it |
| `start GENERATOR`, `stop GENERATOR` | Starts or stops an engine. Stopping opens its breaker, so it also stands for a breakdown |
| `trim GENERATOR HERTZ` | Sets the speed that its governor aims for, from 48 to 52, to three places |
| `refuel GENERATOR` | Fills its tank |
| `close SOURCE` | Closes its breaker now, if the bus is dead or within 0.1 Hz and 10 degrees of it |
| `sync SOURCE` | Closes its breaker as soon as `close` would. The engine may still be starting |
| `open SOURCE` | Opens its breaker, and cancels its `sync` |
| `advance SECONDS` | Skips ahead, by up to 3600 |
| `status` | Reports the clock, the bus, each source, the battery and the dropped loads |
| `loads` | Reports whether each load is on the `bus`, on the `battery` or `shed` |
| `events [AFTER]` | Reports up to 1,000 changes after that event number, from the latest 10,000 |
| `help` | Lists the requests |

The reasons are `speed_mismatch`, `phase_mismatch`, `not_live`, `no_fuel`, `no_such_source`,
`no_such_generator`, `bad_number` and `usage`. The connection is closed after `unknown_command`,
`too_long` (over 256 bytes) and `full` (too many callers), and after an hour of silence.

| In `status` | Means |
|-|-|
| `phase` | Degrees ahead of the grid |
| `slip_hz`, `angle` | How far an open source is ahead of the bus. Sources at one speed never drift into phase, so leave a little slip |
| `accepts_kw` | The largest block that the generators on the bus could accept now |
| `fuel_seconds` | How long the tank lasts at the present load |
| `seconds_left` | How long the battery lasts at its present draw, or if it has none, at what it would draw if the bus died now |
| `next_drop_seconds` | How long until the battery sheds its next load |

## The site file

Start from [site.json](site.json). It may have 32 generators and 1,000 loads.

- **loads** come in priority order, most important first. Each is one block, which is never split.
- **generators** each have a rating, `kw`, and a largest block, `step_kw`, which they regain evenly
  over five seconds. Their fuel use rises evenly from the idle figure to the full one.
- **battery** carries what the bus can't, up to `inverter_kw`. It sheds a load rather than have less
  than `reserve_seconds` left for the loads above that one.

## What's proved

These hold for every site and every sequence of commands. Most of the claims are below the types in
src/board.stet and src/simulation.stet, where they also cover any operation that's added later.

- **Breakers.** One never joins two live sources that are out of step, and `close` always works on a
  source that's in step. A waiting `sync` waits until `close` would work and no longer, unless its
  source is lost or an `open` cancels it. Which of several goes first is only tested.
- **Speeds and phases.** They change only as time passes, or as sources that are in step join. A set
  that leaves the bus keeps the bus's. In each tick a phase moves by its speed, and a speed follows its
  trim at 0.5 Hz a second. Off the mains, the bus follows its sets' trims, weighted by their ratings.
- **Blocks.** No generator ever gives more than its rating, or gains more than its step at once. What
  it can accept comes back no faster than one step in five seconds.
- **Sharing.** Each set on the bus gives at least its share by rating, to the watt below, or else all
  that it can accept. No set works harder, for its rating, than one that could accept more, give or
  take a watt each.
- **Priority.** The order is the site file's, and never changes. A load is never shed while a more
  trivial one has power.
- **No needless shedding.** A load is off the bus only if the mains breaker is open and the generators
  can't accept it along with those above it, and it leaves the bus only when a source does. It's
  dropped only if the battery can't carry it either, within its inverter's rating and its reserve.
  That's judged before any waiting breaker closes, even one that closes in the same tick.
- **Balance.** Without the mains, the generators give exactly what the bus draws. Beside it, they give
  as much of that as they can.
- **The battery.** It never gives more than it holds or than its inverter allows. It charges only while
  every load is on the bus, and then takes what's left, up to its charger's rating. Its energy changes
  only as time passes, by exactly what it gives or takes. It never spends a load's reserve on a more
  trivial one, and never takes back a load that was shed.
- **Fuel.** A tank gains only by `refuel`, and loses only as time passes, at the site file's rate for
  its load. No engine turns on an empty tank.
- A refused command changes nothing, and the board's code never panics.

The proofs begin at a site and a command that have been read, and end at the simulation's state. The
rest is only tested:

- Reading the site file and the requests, and the wording and figures of replies.
- That each request does what it asks and no more, such as that `sync` begins a wait, that `open`
  cancels only its own, and that `advance` goes as far as it says. Finding a source by name is proved.
- The forecasts, the events, the real clock, and callers who act at the same time.
- That asking for what's already so changes nothing. That's proved of the board's breakers, engines
  and mains, but not of a whole command.

Generated sequences of commands run on a site with two sets, and on generated sites with four unlike
ones. The site file's ranges are checked when the server starts, and a bad file exits with 2.
