// The sets: their engines, and the load that they take.
import server/scenarios
import ../testing/caller { ask, each_sets, order, status_of, supplies }
import ../testing/server { with_example_site, with_test_site }

// Leaves both sets running in step with each other, in a blackout, with their breakers open.
fn start_both_sets() {
  order(["trim g2 50", "start g1", "start g2", "advance 10", "mains off"])
}

// ## Engines

test "an engine starts, drifts, follows its trim and burns fuel" with scenarios {
  with_test_site(() => {
    order(["start g2", "advance 4"])
    expect status_of("generator g2")
      == "state=starting ready_seconds=6 trim_hz=50.5 litres=9.99 fuel_seconds=3996"

    order(["advance 6.5"])
    expect status_of("generator g2").starts_with("state=running hz=50.5 phase=-90 ")
    order(["trim g2 49.95", "advance 1.5"])
    expect status_of("generator g2").starts_with("state=running hz=49.95 ")

    order(["stop g2", "advance 60"])
    expect status_of("generator g2") == "state=stopped trim_hz=49.95 litres=9.97"
    order(["refuel g2"])
    expect status_of("generator g2") == "state=stopped trim_hz=49.95 litres=10"
  })
}

test "a trim has to be within the governor's range" with scenarios {
  with_test_site(() => {
    order(["trim g1 48", "trim g1 52"])
    for hertz in ["47.999", "52.001", "-50", "50.0001", "fast"] {
      expect ask("trim g1 {hertz}") == ["err bad_number"]
    }

    expect ask("trim mains 50") == ["err no_such_generator"]
  })
}

test "refueling under load fills just that tank, and adds no event" with scenarios {
  with_example_site(() => {
    order(["auto on", "book 600 7800", "advance 3600", "refuel g1"])
    expect status_of("generator g1")
      == "state=online kw=520 trim_hz=50 litres=1000 fuel_seconds=25471.8"
    expect each_sets("litres")[1] == "878.128"
    for id in [10, 99] { expect ask("events {id}") == ["ok 0"] }
  })
}

// ## Blocks

test "a generator takes the loads in blocks, as it recovers from each" with scenarios {
  with_test_site(() => {
    start_both_sets()
    order(["close g1"])
    expect supplies() == ["bus", "battery", "shed"]
    expect status_of("bus").ends_with(" kw=100 accepts_kw=100")

    order(["advance 2.4"])
    expect supplies() == ["bus", "battery", "shed"]
    order(["advance 0.1"])
    expect supplies() == ["bus", "bus", "shed"]

    // The office would overload it, however long it waits.
    order(["advance 600"])
    expect supplies() == ["bus", "bus", "shed"]
    expect status_of("bus").ends_with(" kw=300 accepts_kw=100")
  })
}

test "a block that's too large waits, and so do the smaller ones below it" with scenarios {
  with_test_site(() => {
    start_both_sets()
    order(["close g2", "advance 60"])
    expect supplies() == ["bus", "battery", "shed"]
  })
}

test "a blackout doesn't dump the site on a set that has only just joined" with scenarios {
  with_test_site(() => {
    order(["trim g1 50.1", "start g1", "advance 10", "close g1"])
    expect status_of("mains") == "state=closed kw=250"
    order(["mains off"])
    expect status_of("generator g1").starts_with("state=online kw=100 ")
    expect supplies() == ["bus", "battery", "shed"]
  })
}

test "sets that join ahead of a blackout carry the site through it" with scenarios {
  with_test_site(() => {
    order(["trim g1 50.1", "trim g2 50.1", "start g1", "start g2", "advance 10", "close g1"])
    order(["advance 5", "close g2", "advance 10"])
    expect status_of("mains") == "state=closed kw=0"
    order(["mains off"])
    expect supplies() == ["bus", "bus", "bus"]
  })
}

// ## Sharing

test "two sets share the load by their ratings" with scenarios {
  with_test_site(() => {
    start_both_sets()
    order(["close g2", "close g1"])
    expect status_of("generator g1").starts_with("state=online kw=200 ")
    expect status_of("generator g2").starts_with("state=online kw=100 ")

    order(["advance 60"])
    expect supplies() == ["bus", "bus", "bus"]
    expect status_of("generator g1").starts_with("state=online kw=300 ")
    expect status_of("generator g2").starts_with("state=online kw=150 ")
  })
}

test "when a set runs dry, the other takes only what it can" with scenarios {
  with_test_site(() => {
    start_both_sets()
    order(["close g1", "close g2", "advance 1200"])
    expect status_of("generator g2") == "state=stopped trim_hz=50 litres=0"
    expect status_of("generator g1").starts_with("state=online kw=350 ")
    expect status_of("battery").starts_with("state=charging kw=50 ")
    expect supplies() == ["bus", "bus", "shed"]
  })
}
