// These tests run the real main on a simulated network and clock.
import tasks
import server/scenarios { checkpoint, send_sigterm, wait, write_bytes }
import ./testing/caller { ask, each_sets, events_after, order, status_of, supplies }
import ./testing/server { test_site, with_example_site, with_real_clock, with_test_site }

test "the events tell of loads that were dropped and restored between two polls" with scenarios {
  with_test_site(() => {
    order(["mains off", "advance 200", "start g1", "sync g1", "advance 60"])
    expect ask("events") == [
      "ok 11",
      "event 1 seconds=0 mains state=off",
      "event 2 seconds=0 load office supply=shed",
      "event 3 seconds=0 load hall supply=battery",
      "event 4 seconds=0 load core supply=battery",
      "event 5 seconds=100 load hall supply=shed",
      "event 6 seconds=160 load core supply=shed",
      "event 7 seconds=200 generator g1 state=starting",
      "event 8 seconds=205 generator g1 state=running",
      "event 9 seconds=205 generator g1 state=online",
      "event 10 seconds=205 load core supply=bus",
      "event 11 seconds=207.5 load hall supply=bus",
    ]

    // It has burned 0.025 litres starting, 0.029 at 100 kW, 2.4 to refill the battery, and the rest
    // at 90 litres an hour.
    order(["advance 3600", "advance 600"])
    expect ask("events 11")[1]
      == "event 12 seconds=4109.4 generator g1 state=stopped reason=no_fuel"
    expect ask("events -1") == ["err bad_number"]
  })
}

test "the events tell of the mains' return, and of loads coming back from the top" with scenarios {
  with_test_site(() => {
    order(["mains off", "mains on", "close mains"])
    expect ask("events 4") == [
      "ok 5",
      "event 5 seconds=0 mains state=open",
      "event 6 seconds=0 mains state=closed",
      "event 7 seconds=0 load core supply=bus",
      "event 8 seconds=0 load hall supply=bus",
      "event 9 seconds=0 load office supply=bus",
    ]
  })
}

test "without --manual-clock, time passes by itself, and `advance` skips ahead" with scenarios {
  with_real_clock(test_site, () => {
    order(["start g1"])
    wait(4500ms)
    expect status_of("generator g1").starts_with("state=starting ")
    wait(500ms)
    expect status_of("generator g1").starts_with("state=running ")

    before = status_of("clock").trim_prefix("seconds=").to_float() else panic("it's a number")
    order(["advance 100"])
    wait(60s)
    after = status_of("clock").trim_prefix("seconds=").to_float() else panic("it's a number")

    // Each of the two requests in between took a tenth of a second.
    expect (after - before).to_fixed(1) == "160.2"
  })
}

test "time only goes forward, by whole ticks, and an hour at most" with scenarios {
  with_test_site(() => {
    for seconds in ["-1", "0.05", "3600.1", "soon", "99999999999999999999"] {
      expect ask("advance {seconds}") == ["err bad_number"]
    }

    expect status_of("clock") == "seconds=0"
  })
}

test "a misused command is refused, and anything else closes the connection" with scenarios {
  with_test_site(() => {
    expect ask("loads now") == ["err usage"]
    for name in ["windmill", "g", "g11", "G1", "main"] {
      expect ask("close {name}") == ["err no_such_source"]
    }

    expect ask("help").has("mains off|on")

    unknown = write_bytes("operator", "hello\nloads\n", 1s)
    expect unknown.bytes() == "err unknown_command\n" and unknown.is_closed()

    binary = write_bytes("binary", concat([[0xff], "\nloads\n"]), 1s)
    expect binary.bytes() == "err unknown_command\n" and binary.is_closed()

    long = write_bytes("other", "{"x".repeat(300)}\nloads\n", 1s)
    expect long.bytes() == "err too_long\n" and long.is_closed()
  })
}

test "a connection is closed after an hour of silence, and no sooner" with scenarios {
  with_test_site(() => {
    expect ask("loads")[0] == "ok 3"
    wait(59m)
    expect ask("loads")[0] == "ok 3"
    wait(61m)
    expect write_bytes("operator", "", 1s).is_closed()
  })
}

test "a shutdown doesn't wait for an idle client, or for the clock" with scenarios {
  with_real_clock(test_site, () => {
    expect ask("loads")[0] == "ok 3"
    since = checkpoint()
    send_sigterm()
    expect since.exit_codes() == [0]
    expect checkpoint().at - since.at < 1000
  })
}

// ## The controller

test "`help` lists the timetable's requests and the controller's" with scenarios {
  with_test_site(() => {
    expect ask("help").last_items(4)
      == ["book FROM TO", "unbook FROM", "timetable", "auto [on|off]"]
  })
}

// ## Demand

test "a new figure shows at once, and asking for it again adds no event" with scenarios {
  with_example_site(() => {
    var expected = ask("loads")
    expected[3] = "load hall-a kw=360 supply=bus"
    order(["demand hall-a 360"])
    expect ask("loads") == expected
    expect status_of("mains") == "state=closed kw=1360"

    order(["demand hall-a 360", "advance 60"])
    expect ask("events") == ["ok 1", "event 1 seconds=0 load hall-a kw=360"]
  })
}

test "the sets and their fuel follow the demand through a booked blackout" with scenarios {
  with_example_site(() => {
    order(["auto on", "book 600 1800", "demand cooling-a 250", "advance 660"])
    expect each_sets("kw") == ["540", "540", "270"]
    expect each_sets("fuel_seconds")[0] == "24491.6"
    order(["demand hall-b 320"])
    expect each_sets("kw") == ["548", "548", "274"]
    order(["demand hall-b 150"])
    expect each_sets("kw") == ["480", "480", "240"]
    expect each_sets("fuel_seconds")[0] == "27089.2"
    expect status_of("clock") == "seconds=660"

    order(["advance 1260"])
    expect each_sets("state") == ["stopped", "stopped", "stopped"]
    expect status_of("mains") == "state=closed kw=1200"
    expect ask("events")[0] == "ok 21"
  })
}

test "`demand` checks its words, then its number, and then its load" with scenarios {
  with_example_site(() => {
    order([each("auto off", "auto on")])
    expect ask("help").has("demand LOAD KW")
    for words in ["", "hall-a", "hall-a 0 0"] { expect ask("demand {words}") == ["err usage"] }
    for kw in ["0", "100001", "2.5", "2.0", "-5", "+5", "lots", "99999999999999999999"] {
      for name in ["hall-a", "nobody"] { expect ask("demand {name} {kw}") == ["err bad_number"] }
    }

    for name in ["nobody", "g1", "mains", "hall", "Hall-a"] {
      expect ask("demand {name} 50") == ["err no_such_load"]
    }

    expect ask("events") == ["ok 0"]
    order(["demand car-chargers 100000"])
    expect status_of("mains") == "state=closed kw=101180"
    order(["demand car-chargers 1"])
    expect status_of("mains") == "state=closed kw=1181"
  })
}

// Leaves g1 alone on the bus at 60 kW, with all of its 200 kW step to give.
fn carry_light_loads() {
  order(["demand core 20", "demand hall 20", "demand office 20"])
  order(["trim g1 50.1", "start g1", "sync g1", "advance 20", "mains off"])
  expect status_of("bus").ends_with(" kw=60 accepts_kw=200")
}

test "rises share one step, and the least important load makes way for the rest" with scenarios {
  with_test_site(() => {
    carry_light_loads()
    seen = events_after(0).size
    order(["demand hall 120", "demand core 120"])
    expect status_of("bus").ends_with(" kw=260 accepts_kw=0")
    order(["demand core 121"])
    expect status_of("bus").ends_with(" kw=241 accepts_kw=19")

    order(["advance 1"])
    expect events_after(seen) == [
      "20 load hall kw=120",
      "20 load core kw=120",
      "20 load core kw=121",
      "20 load office supply=battery",
      "20.1 load office supply=bus",
    ]
  })
}

test "a load that rises off the bus has to come back as one block" with scenarios {
  with_test_site(() => {
    carry_light_loads()
    order(["demand hall 241", "advance 10", "demand hall 201", "advance 10"])
    expect supplies() == ["bus", "battery", "battery"]
    order(["demand hall 200"])
    expect supplies() == ["bus", "bus", "battery"]
  })
}

test "callers who ask for one figure at the same time add one event" with scenarios {
  with_test_site(() => {
    callers: List<(Text, Text)> = [("a", "hall"), ("b", "hall"), ("c", "core")]
    replies = simulate(
      only: [],
      () => tasks.map(callers, ((caller, load)) => ask("demand {load} 70", caller)),
    )
    expect replies == [["ok"], ["ok"], ["ok"]]
    expect events_after(0).sorted() == ["0 load core kw=70", "0 load hall kw=70"]
    expect status_of("mains") == "state=closed kw=290"
  })
}

test "a restart brings back the site file's figures" with scenarios {
  with_test_site(() => {
    before = ask("loads")
    order(["demand hall 70"])
    send_sigterm()
    scenarios.start([])
    expect ask("loads", "newcomer") == before
  })
}
