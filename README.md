# Standby Generator Switchboard

This is a TCP server that simulates a data center's standby power, so that its monitoring team can
rehearse blackouts. You cut the utility feed, start the generators and connect them, by hand or with an
automatic controller. The server reports what has power, and how long the fuel and the battery will
last.

## The equipment

The **bus** is the common line that carries power to the site. It's fed by the **mains**, which is the
utility feed, and by the generators, which are also called **sets**. Each of these **sources** has a
**breaker**, a switch that joins it to the bus when it's closed. The bus is **dead** while every breaker
is open.

A source can join a live bus only while the two are **in step**, which means that their speeds are
within 0.1 Hz and their phases within 10 degrees. The mains always runs at exactly 50 Hz. A set's
**trim** is the speed that it aims for, and you change that to bring it into step.

A **load** is something that draws power, such as a server hall. A load is never split, so it comes onto
the bus all at once, as a **block**. A set's **rating** is the most that it can give, and its **step**
is the largest block that it can accept at once. It regains a step that it has used over five seconds.

The loads have a priority order, with the most important at the top, and the bus takes them from the top
until one doesn't fit. The **battery** carries as many of the rest as it can. The others are **shed**,
or dropped, and have no power until the bus can take them. The battery's **charger** refills it from the
bus.

## Running it

Build the server, and start it on the example site, which has three sets and eight loads.

    stet build
    tmp/main --listen 127.0.0.1:7500 --site site.json --manual-clock

In another terminal, connect with any client that sends lines, such as netcat.

    nc 127.0.0.1 7500

If you don't have netcat, `curl telnet://127.0.0.1:7500` does the same job.

Time moves in **ticks** of 0.1 s. With `--manual-clock` it moves only when you send `advance`, so that a
drill repeats exactly. Without that flag, it follows the real clock.

All callers share one site. There's no sign-in, so listen only where every caller is trusted. Nothing is
saved, so each start is on the mains, with full tanks, a full battery, the site file's loads, nothing
booked and the controller off.

### A blackout

This drill cuts the mains, and brings two sets onto the bus by hand. Type what follows each `>`. The
other lines are the server's replies.

    > mains off
    ok
    > start g1
    ok
    > start g2
    ok
    > advance 12
    ok
    > close g1
    ok
    > close g2
    err speed_mismatch
    > trim g2 50.15
    ok
    > sync g2
    ok
    > advance 60
    ok
    > status
    ok 8
    clock seconds=72
    bus state=live hz=50.175 phase=-152.1 kw=1200 accepts_kw=0
    mains state=off
    generator g1 state=online kw=600 trim_hz=50.2 litres=997.578 fuel_seconds=22445.6
    generator g2 state=online kw=600 trim_hz=50.15 litres=997.637 fuel_seconds=22446.9
    generator g3 state=stopped trim_hz=50.4 litres=500
    battery state=charging kw=20 kwh=194.054 seconds_left=635 uncovered=1 uncovered_kw=80
    dropped count=1 kw=120 names=car-chargers

g1 can close at once, since the bus is dead, and the bus then runs at g1's trim of 50.2 Hz. g2 gets
`err speed_mismatch` because the site file trims it to 49.7 Hz, which is 0.5 Hz away. At 50.15 it's near
enough, and the small difference that's left lets its phase drift into line. `sync` waits for that
moment, and closes the breaker.

The two sets can give 1,200 kW and the loads need 1,300, so the least important load, car-chargers,
stays shed. The 20 kW that's left over recharges the battery.

To go back, send `mains on`, `trim g1 50.05`, `trim g2 50.05`, `sync mains` and `advance 30`. The mains
breaker has closed by then, so you can send `stop g1` and `stop g2`.

## The requests

A request is one line. The reply is `ok`, `err REASON`, or for a report `ok N` and then N lines. A
SOURCE is `mains` or a generator's name.

| Request | What it does |
|-|-|
| `mains off`, `mains on` | Begins or ends a blackout. A blackout trips the mains breaker, which stays open until you or the controller close it |
| `start GENERATOR`, `stop GENERATOR` | Starts or stops an engine. Stopping opens its breaker, so it also stands for a breakdown |
| `trim GENERATOR HERTZ` | Sets its trim, from 48 to 52, to three places |
| `refuel GENERATOR` | Fills its tank |
| `close SOURCE` | Closes its breaker now, if the bus is dead or within 0.1 Hz and 10 degrees of it |
| `sync SOURCE` | Closes its breaker as soon as `close` would. The engine may still be starting |
| `open SOURCE` | Opens its breaker, and cancels its `sync` |
| `demand LOAD KW` | Sets what a load draws whenever it has power, as a whole number from 1 to 100,000. It lasts until the next `demand` for that load, or a restart |
| `advance SECONDS` | Skips ahead, by up to 3600 |
| `book FROM TO` | Books a blackout, which acts as `mains off` at FROM and `mains on` at TO. They're the clock's seconds, to one place, up to 1,000,000,000. Up to 100 can be booked, and none may overlap or touch |
| `unbook FROM` | Removes a booking, even one under way, and leaves the mains as it is |
| `auto on`, `auto off` | Switches the controller. Switching it off leaves everything as it is, so a waiting set may then need a `trim` before it can close |
| `status` | Reports the clock, the bus, each source, the battery and the dropped loads |
| `loads` | Reports each load's figure, and whether it's on the `bus`, on the `battery` or `shed` |
| `events [AFTER]` | Reports up to 1,000 changes after that event number, from the latest 10,000 |
| `timetable` | Reports the bookings that haven't ended, earliest first |
| `auto` | Reports the controller as `off`, `active` if the sets are needed, or `standby`, and any lockouts, as in `auto state=active locked=g1,g3` |
| `help` | Lists the requests |

A request can be refused with `speed_mismatch`, `phase_mismatch`, `not_live`, `no_fuel`,
`no_such_source`, `no_such_generator`, `no_such_load`, `no_such_booking`, `overlap`, `too_many`,
`automatic`, `bad_number` or `usage`. The connection is closed after `unknown_command`, `too_long` (over
256 bytes) and `full` (too many callers), and after an hour of silence.

### Reading `status`

| Field | What it means |
|-|-|
| `phase` | How many degrees the bus or a set is ahead of the mains |
| `slip_hz`, `angle` | How far an open source is ahead of the bus. Sources at one speed never drift into phase, so leave a little slip |
| `accepts_kw` | The largest block that the generators on the bus could accept now. A load can also have what the charger draws |
| `fuel_seconds` | How long the tank lasts at the present load |
| `seconds_left` | How long the battery lasts at its present draw, or if it has none, at what it would draw if the bus died now. It can rise because the battery would carry fewer loads, so read it with `uncovered` |
| `next_drop_seconds` | How long until the battery sheds its next load |
| `uncovered`, `uncovered_kw` | How many loads have power now, on the bus or on the battery, but would be shed at once if the bus died now, and what they draw together. The cause may be the inverter, the reserve or an empty battery. A load that's already shed isn't counted, so both are 0 while the bus is dead |

## The site file

To describe your own site, start from [site.json](site.json). It may have up to 32 generators and 1,000
loads. The server checks the file as it starts, and exits with 2 if it's bad.

- The `loads` come in priority order, most important first. Each draws its `kw` until a `demand` changes
  that, and the file is never written.
- Each of the `generators` has a rating, `kw`, and a step, `step_kw`. It takes `start_seconds` to come
  up to speed, and begins with a trim of `trim_hz`. Its tank holds `tank_litres`, and its fuel use rises
  evenly with its load, from `idle_litres_per_hour` to `full_litres_per_hour`.
- The `battery` holds `kwh`, and gives up to `inverter_kw` through its **inverter**. It keeps a
  **reserve**, which means that it sheds a load rather than have less than `reserve_seconds` left for
  the loads above that one. While it carries none, it recharges with what the loads on the bus leave
  spare, up to `charger_kw`, even if others are shed.

## The controller

After `auto on`, the controller works the sets and the breakers for you. It acts after each command and
tick, and does only what a caller could.

- It syncs the mains once that has been on for 60 unbroken seconds, or sooner if a load is off the bus.
- The sets are **needed** while the mains breaker isn't closed, or a booked blackout will begin within
  120 seconds. The controller then starts each that has fuel, trims it to 50.1 Hz and syncs it. It trims
  those on the bus to 50, or to 50.05 while the mains waits to close.
- While they aren't needed, it opens their breakers, cancels their syncs, and stops each engine after 60
  unbroken seconds.
- While it's on, `stop` is a breakdown. The set is **locked out**, so that the controller leaves it
  stopped, until a caller's `start` succeeds.
- While it's on, `trim`, `close`, `sync` and `open` get `err automatic`.

`auto off` leaves the trims as they are. A waiting set may then turn at just the bus's speed and never
drift into phase, so if it shows `sync=waiting` with `slip_hz=0`, it needs a `trim` before it can close.

### A booked blackout

The **timetable** holds the blackouts that you book ahead. Here, on a fresh server, the controller
brings the sets on before one begins, so no load notices it.

    > auto on
    ok
    > book 600 1800
    ok
    > timetable
    ok 1
    blackout from=600 to=1800
    > advance 480
    ok
    > auto
    ok 1
    auto state=active
    > advance 1440
    ok
    > events
    ok 18
    event 1 seconds=480 generator g1 state=starting
    event 2 seconds=480 generator g2 state=starting
    event 3 seconds=480 generator g3 state=starting
    event 4 seconds=490 generator g1 state=running
    event 5 seconds=492 generator g2 state=running
    event 6 seconds=494.8 generator g1 state=online
    event 7 seconds=495 generator g3 state=running
    event 8 seconds=496.8 generator g2 state=online
    event 9 seconds=499.8 generator g3 state=online
    event 10 seconds=600 mains state=off
    event 11 seconds=1800 mains state=open
    event 12 seconds=1860 mains state=closed
    event 13 seconds=1860 generator g1 state=running
    event 14 seconds=1860 generator g2 state=running
    event 15 seconds=1860 generator g3 state=running
    event 16 seconds=1920 generator g1 state=stopped
    event 17 seconds=1920 generator g2 state=stopped
    event 18 seconds=1920 generator g3 state=stopped

## Changing what a load draws

`demand` gives a load a new **figure**, which is what it draws whenever it has power. You can send it at
any time, and it takes effect at once.

The sets accept a rise only within their steps, as they do any block. If they can't accept it, the
charger gives way first, and then loads leave the bus from the bottom of the order. That can reach the
raised load itself. A rise can shed loads from the battery too, since its inverter and its reserve go by
the new figure. A fall can bring a load back on the bus.

### A surge

On a fresh server, a hall grows to more than the sets can carry, and the least important load makes way.

    > auto on
    ok
    > book 600 1800
    ok
    > advance 660
    ok
    > demand hall-b 550
    ok
    > demand car-chargers 70
    ok
    > events 10
    ok 4
    event 11 seconds=660 load hall-b kw=550
    event 12 seconds=660 load car-chargers supply=battery
    event 13 seconds=660 load car-chargers kw=70
    event 14 seconds=660 load car-chargers supply=bus

### A mistyped demand

A `demand` has its full effect, even if it's corrected at once. The loads that it shed come back only on
the bus, each as one block, so one may now be too large a block for the sets. To bring it back, close
the mains or another set, or lower its figure to `accepts_kw` plus whatever the charger draws. Then
raise it again in stages, and give the sets five seconds to recover before each.

On a fresh server, 8000 is sent for 800. The sets' steps come to 600 kW and the charger draws 100, so
hall-a stays dark until it's lowered to 700.

    > auto on
    ok
    > mains off
    ok
    > advance 60
    ok
    > demand hall-a 8000
    ok
    > demand hall-a 800
    ok
    > advance 60
    ok
    > demand hall-a 700
    ok
    > advance 5
    ok
    > demand hall-a 800
    ok
    > events 32
    ok 7
    event 33 seconds=60 load hall-a supply=shed
    event 34 seconds=60 load hall-a kw=800
    event 35 seconds=120 load hall-a kw=700
    event 36 seconds=120 load hall-a supply=bus
    event 37 seconds=121.7 load cooling-a supply=bus
    event 38 seconds=124.2 load hall-b supply=bus
    event 39 seconds=125 load hall-a kw=800

## What's proved

Stet's prover has shown that these rules hold for every site and every sequence of commands, and for all
that the timetable and the controller do. Read them with the next section, which says where the proofs
stop.

- **Breakers.** A breaker never joins two live sources that are out of step. With the controller off,
  `close` always works on a source that's in step. A waiting `sync` closes its breaker as soon as
  `close` would. It's canceled only by `open`, by the controller, or by the loss of its source.
- **Speeds and phases.** They change only as time passes, or as sources that are in step join. A set
  that leaves the bus keeps the bus's speed and phase. In each tick a phase moves by its speed, and a
  speed follows its trim at 0.5 Hz a second. Off the mains, the bus follows its sets' trims, weighted by
  their ratings.
- **Blocks.** No generator ever gives more than its rating, or gains more than its step at once. What
  it can accept comes back no faster than one step in five seconds.
- **Sharing.** Each set on the bus gives at least its share by rating, or else all that it can accept.
  No set works harder, for its rating, than one that could accept more. Both allow a watt a set for
  rounding.
- **Priority.** The order is the site file's, and never changes. A load is never shed while a more
  trivial one has power.
- **No needless shedding.** A load is off the bus only if the mains breaker is open, and the generators
  can't accept it along with every load above it, even one that's on the battery. It leaves the bus
  only when a source does, or when its figure or a more important load's rises. It's shed only if, at
  that moment, the battery can't carry it either, within its inverter's rating and its reserve. That's
  judged before any waiting breaker closes, even in the same tick.
- **Demand.** Each load begins at the site file's figure. That changes only by a `demand` that names
  the load, which always sets the figure asked for. At that moment, a rise never sheds a load above it
  or takes one off the bus, and a fall does neither to any load. A rise can still run the battery or the
  tanks down sooner, so that the loads above it are shed earlier.
- **Balance.** Without the mains, the generators give exactly what the bus draws. Beside it, they give
  as much of that as they can, and the mains makes up the rest.
- **The battery.** It never gives more than it holds or than its inverter allows. Its energy changes
  only as time passes, by exactly what it gives or takes. It never spends a load's reserve on a more
  trivial one, and never takes back a load that was shed.
- **The charger.** It takes all that the sources can accept beyond the loads on the bus, up to its
  rating, until the battery is full. It takes nothing while the battery carries a load. No load is off
  the bus that the generators could accept in the charger's place.
- **Uncovered loads.** When the bus loses its last source, the loads that are shed are just those that
  were uncovered. If a tank has run dry, that goes by what its last tick left in the battery.
- **Fuel.** A tank gains only by `refuel`, and loses only as time passes, at the site file's rate for
  its load. No engine turns on an empty tank.
- **The timetable.** Its bookings are in order, at most 100, and never overlap or touch. As time
  passes, the mains is cut at the FROM of each booking that it holds, restored at the TO, and otherwise
  left alone.
- **The controller.** Nothing that it does takes a load off the bus, and it always finishes acting.
  While it's on, these hold after each command and tick:
  - If a load is off the bus and the mains is on, the mains is waiting to close.
  - If the sets are needed, each that has fuel and isn't locked out is on the bus or waiting to join,
    at the right trim.
  - If they aren't needed, none is on the bus or waiting to join.
- **Lockouts.** A set that's locked out is always stopped. Only a caller's `stop` with the controller
  on locks one out, and only a caller's successful `start` unlocks it.
- **Refusals.** A refused command changes nothing.
- **Crashes.** The code for the breakers, the sets, the loads and the battery never panics.

## What's only tested

- Tests check that a set can accept as much as its step and its rating allow. The rules above go by the
  program's own figure for what a set can accept, which is proved never to be too high. If it were too
  low, loads could stay dark with every rule still met.
- What a tick does to speeds, fuel and the battery is proved, but only tests check that it's done just
  once for each 0.1 s.
- Only tests check that a booking stays in the timetable until it ends or is unbooked.
- Reading the site file and the requests is only tested, and so are the wording and figures of replies.
- Only tests check that each request does what it asks and no more, such as that `sync` begins a wait,
  that `open` cancels only its own, and that `advance` goes as far as it says. Finding a source or a
  load by name is proved.
- Only tests check that asking for what's already so, such as closing a closed breaker, changes nothing
  at all.
- The order in which several waiting breakers close is only tested.
- The rest of the controller is only tested. That covers its two waits of 60 seconds, the order of its
  actions, which requests are refused as `automatic`, and whether its trims do bring each waiting source
  into step. It also covers doing no more than its rules say, such as never canceling the `sync` of a
  set that's needed.
- Only tests check that `status` prints the uncovered loads' count and total, and that the same loads
  are shed when several sources are lost one after another, with no time between.
- The other forecasts, the events, the real clock and callers who act at the same time are only tested.

The tests replay each of the four drills above. They also run generated sequences of commands on a site
with two sets, and on generated sites with four unlike ones. On the latter, the timetable and the
controller are compared with a model of an operator who works by hand.

## Working on it

`stet prove` checks the proofs, and `stet test --scripts` runs the tests. Most of the claims are below
the types in src/board.stet and src/simulation.stet. src/scenarios/ has the tests that talk to the
server, with a file for each subject, and src/testing/ has what the tests share. [NOTES.md](NOTES.md)
has the rules that must always hold, and the finer ones that this page leaves out.
