# Notes

## Open questions
- **How close is "in step"?** The spec gives no window. We use a common sync-check setting: speeds
  within 0.1 Hz and phases within 10 degrees. Voltage isn't simulated.
- **May a small load use power that a larger, more important one can't?** We read "exact priority
  order" as no. A load that doesn't fit keeps every load below it waiting too.
- **Is running the battery down for a trivial load shedding "for a more trivial one"?** It can be,
  later on. So a site can set a reserve, which the battery keeps for the loads above. With none,
  which is the default, a trivial load can empty it just before a breakdown. The setting could be
  required instead.
- **Should the reserve count more load than the inverter can carry?** It does. With 3,000 kW on the
  bus and 120 seconds of reserve, a full 50 kWh battery sheds a 100 kW load, though its 300 kW inverter
  could give only 10 kWh in that time. The reserve could stop at the inverter's rating instead.
- **Should a shed load come back on the battery?** It doesn't. On site.json, `start g1`, `sync g1`,
  `advance 10` and `mains off` shed the offices as the bus dies. g1 closes in that same tick, which
  leaves the battery room for them, but they stay dark. Taking them back would spend battery time.
- **Should a waiting load come before even shares?** It doesn't. A set that has just joined spends its
  step on ramping up, so a load that needs that step too waits for the ramp. With two 2,000 kW sets
  whose steps are 100 kW, a 150 kW load waited 35 seconds. Pausing the ramp would make that a few.
- **Should `events` tell a caller what it has missed?** It doesn't. Numbers start again at a restart,
  so a caller who asks after its old number gets `ok 0` until they catch up. A caller who's over 10,000
  behind sees only a gap in the numbers. Either could be an error instead.
- **Who gives the priority order?** The site file does. Callers can't change it.

## Rules that must always hold
1. A breaker never joins two live sources that are out of step.
2. A generator is never handed more load than it can accept, whether a block is added, another
   source drops out or the load is shared anew.
3. A load is never dark while a more trivial one has power.
4. A load is never dropped while the bus or the battery could go on carrying it.
5. Power never comes from nowhere. The sources give exactly what the loads and the charger draw,
   and the battery never gives more than it holds.
6. A refused command changes nothing.
7. A speed or a phase changes only as time passes, or as sources that are in step join.
8. The priority order is the site file's, and never changes.
9. The battery's energy changes only as time passes, and a tank gains only by `refuel`.

## Other rules
- The grid is always at exactly 50 Hz. An engine comes up to speed half a turn from it, and then
  follows its trim at 0.5 Hz a second.
- A set that joins a live bus takes its speed and phase, and keeps them as it leaves. The mains pulls
  the bus to the grid's as it joins.
- Off the mains, the bus turns at the average of its sets' trims, weighted by their ratings. A trim
  doesn't change a set's share of the load.
- Sets share in proportion to their ratings. One that has just joined ramps up to its share, and
  meanwhile the others share the rest by their ratings.
- Beside the mains, the generators carry all that they can, and the mains makes up the rest.
- When a source drops out, the sets that remain take only what they can accept. The other loads move
  to the battery or are shed, and come back in blocks.
- Several loads come on together if they fit in one block. Each set can add its step, up to its
  rating, and a load that's larger than they can add together waits for another set or the mains.
- A shed load comes back only on the bus, never on the battery.
- The battery's reserve is also kept for the more important loads that are on the bus.
- The battery charges only while every load is on the bus, with whatever power is left.
- An engine stops when its tank is dry, and stays stopped after `refuel`.
- A `sync` has no time limit and outlives its caller's connection. It's canceled if its engine stops
  or its mains is cut. Waiting breakers are tried in the order that they were asked for, and again from
  the first whenever one closes.
- Asking for what's already so, such as closing a closed breaker, is `ok` and changes nothing.
- Requests are in lower case, and a blank line is an unknown command. A last line with no line ending
  isn't carried out.
