// The mains and the breakers, worked by hand.
import tasks
import server/scenarios
import ../testing/caller { ask, order, status_of }
import ../testing/server { with_test_site }

// ## The mains

test "a site begins on the mains, and lists its loads in priority order" with scenarios {
  with_test_site(() => {
    expect status_of("mains") == "state=closed kw=450"
    expect status_of("dropped") == "count=0 kw=0"
    expect ask("loads") == [
      "ok 3",
      "load core kw=100 supply=bus",
      "load hall kw=200 supply=bus",
      "load office kw=150 supply=bus",
    ]
  })
}

test "a blackout trips the mains breaker, which stays open until it's closed" with scenarios {
  with_test_site(() => {
    order(["mains off"])
    expect status_of("dropped") == "count=1 kw=150 names=office"
    expect ask("close mains") == ["err not_live"]

    order(["mains on"])
    expect status_of("mains") == "state=open"
    expect status_of("bus") == "state=dead"

    order(["close mains"])
    expect status_of("dropped") == "count=0 kw=0"
  })
}

test "opening the mains breaker doesn't end a blackout" with scenarios {
  with_test_site(() => {
    order(["open mains"])
    expect status_of("bus") == "state=dead"
    order(["mains off", "open mains"])
    expect status_of("mains") == "state=off"
  })
}

// ## Being in step

test "a generator joins a live bus only once its speed and phase match" with scenarios {
  with_test_site(() => {
    order(["start g2", "advance 9.9"])
    expect ask("close g2") == ["err not_live"]
    order(["advance 1.1"])
    expect status_of("generator g2").contains(" slip_hz=0.5 angle=0 ")
    expect ask("close g2") == ["err speed_mismatch"]

    order(["trim g2 50.1", "advance 0.8"])
    expect status_of("generator g2").contains(" slip_hz=0.1 angle=93.6 ")
    expect ask("close g2") == ["err phase_mismatch"]
    order(["advance 7.1"])
    expect status_of("generator g2").contains(" angle=-10.8 ")
    expect ask("close g2") == ["err phase_mismatch"]

    order(["advance 0.1", "close g2"])
    expect status_of("generator g2").starts_with("state=online ")
  })
}

test "the mains can't come back onto a bus that has drifted" with scenarios {
  with_test_site(() => {
    order(["mains off", "start g1", "advance 5", "close g1", "mains on"])
    expect status_of("mains") == "state=open slip_hz=0 angle=-180"
    expect ask("close mains") == ["err phase_mismatch"]

    order(["trim g1 50.05", "advance 10"])
    expect status_of("mains") == "state=open slip_hz=-0.05 angle=1.8"
    order(["close mains", "advance 1", "open g1"])
    expect status_of("generator g1").starts_with("state=running hz=50 phase=0 ")
  })
}

test "a set that leaves the bus keeps the bus's speed and phase" with scenarios {
  with_test_site(() => {
    order([
      "mains off", "trim g1 50.2", "start g1", "advance 5", "close g1", "advance 1", "open g1",
    ])
    expect status_of("generator g1").starts_with("state=running hz=50.2 phase=-108 ")
    order(["mains on", "close mains"])
    expect ask("close g1") == ["err speed_mismatch"]
  })
}

test "sets on the bus turn at their average trim, weighted by size" with scenarios {
  with_test_site(() => {
    order(["mains off", "trim g2 50", "start g1", "start g2", "advance 10", "close g1", "close g2"])
    order(["trim g2 50.6", "advance 5"])
    expect status_of("bus").starts_with("state=live hz=50.2 ")
  })
}

test "of two callers who race for a dead bus, only one gets it" with scenarios {
  with_test_site(() => {
    order(["mains off", "start g1", "start g2", "advance 10"])
    replies = simulate(only: [], () => tasks.map(["g1", "g2"], name => ask("close {name}", name)))
    expect replies.sorted() == [["err speed_mismatch"], ["ok"]]
  })
}

// ## Waiting to close

test "`sync` closes a breaker at the first tick that it's in step" with scenarios {
  with_test_site(() => {
    order(["trim g1 50.1", "start g1", "sync g1", "advance 9.7"])
    expect status_of("generator g1").contains(" angle=-10.8 ")
    expect status_of("generator g1").ends_with(" sync=waiting")
    order(["advance 0.1"])
    expect status_of("generator g1").starts_with("state=online ")
    expect not status_of("generator g1").contains("sync")
  })
}

test "`sync` waits for as long as the speeds differ" with scenarios {
  with_test_site(() => {
    order(["start g2", "sync g2", "advance 600"])
    expect status_of("generator g2").ends_with(" sync=waiting")
  })
}

test "of two waiting breakers, only the first to ask gets a dead bus" with scenarios {
  with_test_site(() => {
    order(["start g1", "start g2", "sync g2", "sync g1", "advance 10", "mains off"])
    expect status_of("generator g2").starts_with("state=online ")
    expect status_of("generator g1").ends_with(" sync=waiting")
  })
}

test "a waiting breaker closes as soon as the mains pulls the bus into step with it"
    with scenarios {
  with_test_site(() => {
    order(["mains off", "trim g1 50.1", "trim g2 49.95", "start g2", "advance 10"])
    order(["start g1", "advance 5", "close g1", "mains on"])

    // g2 asks first, but it's too slow for the bus until the mains has joined.
    order(["sync g2", "sync mains", "advance 5"])
    events = ask("events")
    expect events.any(event => event.ends_with(" seconds=19.8 mains state=closed"))
    expect events.any(event => event.ends_with(" seconds=19.8 generator g2 state=online"))
  })
}

test "opening a breaker or losing its source cancels a `sync`" with scenarios {
  with_test_site(() => {
    expect ask("sync g1") == ["err not_live"]
    order(["trim g1 50.1", "start g1", "sync g1", each("open g1", "stop g1")])
    order(["start g1", "advance 60"])
    expect status_of("generator g1").starts_with("state=running ")

    order(["trim g1 51", "open mains", "close g1", "advance 5", "sync mains"])
    expect status_of("mains").ends_with(" sync=waiting")
    order(["mains off", "mains on", "stop g1"])
    expect status_of("mains") == "state=open"
  })
}

test "opening one breaker doesn't cancel another's `sync`" with scenarios {
  with_test_site(() => {
    order(["start g1", "start g2", "sync g1", "sync g2", "open g1"])
    expect status_of("generator g2").ends_with(" sync=waiting")
  })
}
