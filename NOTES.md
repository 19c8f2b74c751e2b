# Notes

## Open questions
None.

## Rules that must always hold
1. A breaker never joins two live sources that are out of step.
2. A generator is never handed more load than it can accept, or more than its step at once, whether a
   block is added, another source drops out or the load is shared anew.
3. The priority order is always the site file's, and a load is never dark while a more trivial one has
   power.
4. A load is never dropped while the bus or the battery could go on carrying it, with one exception. A
   load that's off the bus, even on the battery, keeps every load below it off the bus too. Those are
   shed unless the battery can carry them as well.
5. Power never comes from nowhere. The sources give exactly what the loads and the charger draw, and
   the battery never gives more than it holds. Its energy changes only as time passes, and a tank gains
   only by `refuel`.
6. The charger never keeps a load off the bus. It gets the power that the loads on the bus leave spare,
   up to its rating, unless the battery is full or is carrying a load.
7. A speed or a phase changes only as time passes, or as sources that are in step join.
8. A load's figure changes only by a `demand` that names it.
9. The loads that `status` counts as uncovered are just those that losing the bus would shed at that
   moment.
10. A refused command changes nothing.
11. Every rule that holds for a caller holds for the controller and the timetable too.
12. The controller never takes a load off the bus, and never starts a set that's locked out.

## Other rules
These are the ones that neither SPEC.md nor README.md gives.

### The equipment
- Voltage isn't simulated.
- An engine comes up to speed half a turn from the mains.
- A set that joins a live bus takes its speed and phase. The mains pulls the bus to its own as it joins.
- A trim doesn't change a set's share of the load.
- A set that has just joined ramps up to its share, and meanwhile the others share the rest by their
  ratings. The ramp spends its step, so a load that needs that step too waits for the ramp.
- Several loads come on together if they fit in one block. Each set can add its step, up to its rating.
- The battery's reserve is also kept for the more important loads that are on the bus, even beyond what
  its inverter could carry. By default there's none, so a trivial load can empty the battery.
- `refuel` doesn't itself restart an engine that has run dry.
- A `sync` has no time limit and outlives its caller's connection. Waiting breakers are tried in the
  order that they were asked for, and again from the first whenever one closes.

### Requests and events
- Requests are in lower case, and a blank line is an unknown command. A last line with no line ending
  isn't carried out.
- Asking for what's already so is `ok`. With the controller on, `automatic` is still given, and `stop`
  locks out even a stopped set.
- `trim` is `bad_number` before it's `automatic`.
- `demand` is `bad_number` unless KW is plain digits and in range, and then `no_such_load`.
- `book` is `bad_number` unless now < FROM < TO and both are in range, then `overlap`, and then
  `too_many`. A blackout counts for the last two until it has ended.
- `unbook` is `bad_number` if FROM can't be read as seconds to one place, and `no_such_booking` for any
  other FROM at which none begins.
- A `demand` that changes a figure adds an event, ahead of any that follow from it.
- Event numbers start again at a restart, and `events` doesn't tell a caller what it has missed.

### The timetable and the controller
- In a tick, the fuel and the battery are spent first. Then a booking acts, the waiting breakers are
  tried, and the controller acts. It comes after the waiting breakers for a command too.
- The controller's syncs join the same line as a caller's, so a set that's already waiting can take a
  dead bus ahead of the mains.
- It syncs the mains first. If the sets are needed, it then starts them, trims and syncs each in the
  site's order, and last trims those on the bus.
- The mains' 60 seconds count while the controller is off too, and at the start the mains counts as on
  since 0.
- A booking that begins in exactly 120 seconds makes the sets needed. One that's under way doesn't, so a
  caller's `mains on` can end a blackout early.
- An engine's 60 seconds are those that it spends under the controller, starting or running, and
  unneeded. `auto off` breaks that count, but a repeated `auto on` or `start` doesn't.
