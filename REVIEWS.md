# Reviews

The owner has settled questions 1 to 5 below. README.md and NOTES.md say what holds now.

## 2027-01-07, at 418bfb4

**No bug was found.**

### What was tried
All of it ran against the built server.

- 220,500 random commands on 1,470 sites, with up to five unlike sets, tiny tanks, empty batteries and
  no loads. After each, the events matched `status` and `loads`, the power added up, the priority
  order held, and a refusal changed nothing. Splitting an `advance` changed no answer. Drops and dry
  tanks came when they were forecast, and the controller left no breaker waiting for good.
- Odd numbers, the ends of the ranges, odd spaces and bytes, lines of 256 and 257 bytes, a last line
  with no ending, and commands sent behind a bad line.
- Site files that were empty, cut short, doubled, misspelled, out of range, or overwritten while in use.
- Sixteen callers sending 8,000 `demand`s at once, one who never reads, one who pauses mid-line, and a
  five-second stall under the real clock. No event was lost or doubled, and the clock caught up.
- A year of blackouts, three a day, took about a minute and 4 MB. An hour on a site with 32 sets and
  1,000 loads took about 0.15 s.

The hour of silence that closes a connection wasn't tried.

### For the owner to decide
These follow README.md or NOTES.md, so they aren't counted as bugs, but each could spoil a drill. Each
begins on a fresh server with site.json and the manual clock.

1. **Should a load that moves to the battery push those below it off the bus?** Send `auto on`,
   `mains off`, `advance 60` and `demand hall-b 1000`. hall-b moves to the battery, and cooling-b,
   offices and car-chargers go from the bus to `shed`. They draw 400 kW, `status` has `accepts_kw=600`,
   and every load above them has power. That follows from "A load that doesn't fit keeps every load
   below it waiting too". But NOTES.md's fourth rule, read by itself, says that a load is never dropped
   while the bus could go on carrying it. Either that rule needs the exception, or they should stay.
2. **Should a mistyped `demand` be undone by correcting it at once?** It isn't, even if no time passes.
   - On the sets: send `auto on`, `mains off`, `advance 60`, `demand hall-a 7000`, `demand hall-a 700`
     and `advance 3600`. Six loads, 1,600 kW, are still dark, while sets rated at 1,500 kW give 100.
     hall-a has to come back as one block, and their steps add up to 600. Without the typo, they give
     1,500 kW, and only offices and car-chargers are dark.
   - On the battery: send `mains off`, `demand hall-a 3000` and `demand hall-a 300`. Four more loads,
     1,000 kW, stay dark until the bus can take them, though the battery is full.
3. **Should `auto off` warn of syncs that can never close?** Send `auto on`, `mains off`, `auto off`
   and `advance 3600`. Every trim is left at 50.1, so g2 and g3 never drift into phase with g1. They
   still show `sync=waiting`, and 1,200 kW is dark until a caller trims a set.

Gaps that the owner has already settled aren't asked again. Two were tried, and are as NOTES.md says:
with no reserve a trivial load empties the battery, and `events` doesn't say what a caller has missed.

## 2027-01-07, second review, at 9a70e9f

**No bug was found.** This review looked where the one above didn't. That one's three questions are
still open.

### What was tried
All of it ran against the built server.

- Every reply to 253,000 random commands on 1,265 sites was compared, to the character, with a model of
  the whole board in Python, and none differed. That covers what the sets can accept, the figures and
  forecasts in `status`, the events, the timetable and the controller's timers. The sites had 0 to 32
  sets, and figures at both ends of their ranges. The model was written after reading the code, so it
  could share a misreading of the rules.
- An hour under the real clock. Callers who fell silent after a request, before any or mid-line were
  closed at 3,600 s, and those who had spoken since were kept. The clock didn't drift, and memory stayed
  at 3 MB. A nine-minute drill with three blackouts gave the same events and `status` under both clocks.
- A full server, where the next caller got `err full` and its command wasn't run. A stop by SIGTERM,
  SIGINT or SIGKILL with eight callers busy, and a restart on the same port.
- On a site with 32 slowly ramping sets and 1,000 loads, 100 blackouts in one `advance` took 0.1 s. A
  piped script of 150 hours took 11 s, and kept another caller waiting for under 0.1 s at a time.
- The server's own replies sent back to it, and the openings of HTTP, TLS and SSH, which changed nothing.
  A script whose caller hung up without reading still ran.
- Site files reached through links and pipes, or with a byte order mark, CRLF, a repeated key or oddly
  written numbers. Equipment with names such as `off`, `auto`, `-` and, for a load, `mains`.

### For the owner to decide
These follow README.md or NOTES.md, so they aren't counted as bugs. Each begins on a fresh server with
site.json and the manual clock.

4. **Should `seconds_left` say which loads it covers?** Send `demand hall-a 1001`. `status` goes from
   `seconds_left=654.5` to `seconds_left=7200`, with `dropped count=0`, so the site looks eleven times
   safer. In fact hall-a no longer fits on the inverter, and the two hours are for life-safety and
   network alone. `mains off` then sheds the other six loads at once. Until then, nothing in `status`
   shows how much the battery would carry.
5. **Should the battery recharge while a shed load can't use the spare power?** Send `auto on`,
   `book 600 20000`, `advance 660`, `demand car-chargers 400` and `advance 3600` twice. The chargers run
   the battery down to its reserve, 39 kWh, and are shed at 2106. It then stays there, though the sets
   have 320 kW to spare, since it "charges only while every load is on the bus". Now send `stop g1` and
   `advance 3600`. cooling-b goes dark 154 seconds after the breakdown. Without the `demand` it lasts
   1,600, and the 96 idle minutes would have all but refilled the battery. The reserve is kept, but the
   least important load goes on costing those above it long after it was shed.
