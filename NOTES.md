# Notes

## Open questions
- **How close is "in step"?** The spec gives no window. We use a common sync-check setting: speeds
  within 0.1 Hz and phases within 10 degrees. Voltage isn't simulated.
- **May a small load use power that a larger, more important one can't?** We read "exact priority
  order" as no. A load that doesn't fit keeps every load below it waiting too.
- **Is running the battery down for a trivial load shedding "for a more trivial one"?** It can be,
  later on. So a site can set a reserve, which the battery keeps for the loads above.
- **Who gives the priority order?** The site file does. Callers can't change it.

## Rules that must always hold
1. A breaker never joins two live sources that are out of step.
2. A generator is never handed more load than it can accept, whether a block is added, another
   source drops out or the load is shared anew.
3. A load is never dark while a more trivial one has power.
4. A load is never dropped while the bus or the battery could go on carrying it.
5. Power never comes from nowhere. The sources give exactly what the loads and the charger draw,
   and the battery never gives more than it holds.
6. A refused command changes nothing.
