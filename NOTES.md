# Notes

## Open questions
None.

## Rules that must always hold
1. A breaker never joins two live sources that are out of step.
2. A generator is never handed more load than it can accept, whether a block is added, another
   source drops out or the load is shared anew.
3. A load is never dark while a more trivial one has power.
4. A load is never dropped while the bus or the battery could go on carrying it, with one exception. A
   load that leaves the bus, even for the battery, takes every load below it off the bus too. Those are
   shed unless the battery can carry them as well.
5. Power never comes from nowhere. The sources give exactly what the loads and the charger draw,
   and the battery never gives more than it holds.
6. A refused command changes nothing.
7. A speed or a phase changes only as time passes, or as sources that are in step join.
8. The priority order is the site file's, and never changes.
9. The battery's energy changes only as time passes, and a tank gains only by `refuel`.
10. Nothing that the controller does ever takes a load off the bus.
11. The controller never starts a set that's locked out.
12. Every rule that holds for a caller holds for the controller and the timetable too.
13. A load's figure changes only by a `demand` that names it.
14. Power that the loads on the bus leave spare goes to the battery, up to its charger's rating, unless
    it's full or is carrying a load.
15. The charger never keeps a load off the bus, and no set gains more than its step at once.
16. The loads that `status` counts as uncovered are just those that losing the bus would shed at that
    moment.

## Other rules
- Voltage isn't simulated, so being in step is a matter of speed and phase alone.
- The grid is always at exactly 50 Hz. An engine comes up to speed half a turn from it, and then
  follows its trim at 0.5 Hz a second.
- A set that joins a live bus takes its speed and phase, and keeps them as it leaves. The mains pulls
  the bus to the grid's as it joins.
- Off the mains, the bus turns at the average of its sets' trims, weighted by their ratings. A trim
  doesn't change a set's share of the load.
- Sets share in proportion to their ratings. One that has just joined ramps up to its share, and
  meanwhile the others share the rest by their ratings. The ramp spends its step, so a load that needs
  that step too waits for the ramp.
- Beside the mains, the generators carry all that they can, and the mains makes up the rest.
- When a source drops out, the sets that remain take only what they can accept. The other loads move
  to the battery or are shed, and come back in blocks.
- Several loads come on together if they fit in one block. Each set can add its step, up to its
  rating, and the charger gives up what it draws. A load that's larger than all of that together waits
  for another set or the mains.
- A load that doesn't fit keeps every load below it waiting too, even one that would fit.
- A shed load comes back only on the bus, never on the battery.
- The battery's reserve is also kept for the more important loads that are on the bus, even beyond
  what its inverter could carry. By default there's none, so a trivial load can empty the battery.
- An engine stops when its tank is dry, and stays stopped after `refuel`.
- A `sync` has no time limit and outlives its caller's connection. It's canceled if its engine stops
  or its mains is cut. Waiting breakers are tried in the order that they were asked for, and again from
  the first whenever one closes.
- Asking for what's already so, such as closing a closed breaker, is `ok` and changes nothing. The
  exceptions come with the controller on: `stop` locks out a stopped set, and `automatic` is still given.
- Event numbers start again at a restart, and `events` doesn't tell a caller what it has missed.
- Requests are in lower case, and a blank line is an unknown command. A last line with no line ending
  isn't carried out.

### Demand
- A new figure takes effect at once, and the loads are placed again by the rules above. If the sets
  can't accept a rise, the charger gives way first, and then loads leave the bus from the bottom of the
  order. That can reach the raised load itself, which then has to come back as one block.
- A rise can shed loads from the battery too, since its inverter and its reserve go by the new figure.
  A fall can bring a shed load back on the bus, but never on the battery.
- `demand` is `bad_number` unless KW is plain digits, from 1 to 100,000, and then `no_such_load`. It's
  never `automatic`.
- Its event comes ahead of any that follow from it. The figure that a load already has adds none.

### The timetable
- A booking acts as `mains off` at FROM and as `mains on` at TO, with the controller on or off, and
  does nothing in between. It acts once its tick's fuel and battery are spent, and before any waiting
  breaker or the controller.
- `book` is `bad_number` unless now < FROM < TO ≤ 1,000,000,000, then `overlap` if it overlaps or
  touches another, and then `too_many` if 100 are booked. One under way counts, and one that has ended
  doesn't.
- `unbook` leaves the mains as it is, even for a blackout that's under way. A FROM that can't be read as
  seconds to one place is `bad_number`, and any other at which none begins is `no_such_booking`.

### The controller
- It acts after each command and tick, once the waiting breakers have been tried. Its syncs join the
  same line as a caller's, so a set that's already waiting can take a dead bus ahead of the mains.
- First it syncs an open mains that has been on for 60 unbroken seconds, or sooner if a load is off the
  bus. Those seconds count while the controller is off too, and at the start the mains counts as on
  since 0.
- The sets are needed while the mains breaker isn't closed, or a booking will begin within 120 seconds,
  inclusive. One that's under way doesn't count, so a caller's `mains on` can end a blackout early.
- While they're needed, it starts every stopped set that has fuel and isn't locked out. Then it trims
  each starting or running set to 50.1 Hz and syncs it, in the site's order. Then it trims those on the
  bus to 50, or to 50.05 while the mains waits to close.
- While they aren't, it opens their breakers and cancels their syncs. It stops an engine that has spent
  60 unbroken seconds under the controller, starting or running, and unneeded. `auto off` breaks that
  count, but a repeated `auto on` or `start` doesn't.
- While it's on, a caller's `stop` locks that set out, until a caller's `start` succeeds. A dry tank or
  the controller's own stop locks nothing out.
- A number is checked before `automatic` is given, so `trim g1 99` is `bad_number` with it on or off.
