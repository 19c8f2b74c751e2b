// Changing what a load draws. battery.tests has what that does to the battery and its charger.
import tasks
import server/scenarios { send_sigterm }
import ../testing/caller { ask, each_sets, events_after, order, status_of, supplies }
import ../testing/server { example_site, with_example_site, with_site, with_test_site }

// Leaves g1 alone on the bus at 60 kW, with all of its 200 kW step to give.
fn carry_light_loads() {
  order(["demand core 20", "demand hall 20", "demand office 20"])
  order(["trim g1 50.1", "start g1", "sync g1", "advance 20", "mains off"])
  expect status_of("bus").ends_with(" kw=60 accepts_kw=200")
}

// ## The request

test "a new figure shows at once, and asking for it again adds no event" with scenarios {
  with_example_site(() => {
    var expected = ask("loads")
    expected[3] = "load hall-a kw=360 supply=bus"
    order(["demand hall-a 360"])
    expect ask("loads") == expected
    expect status_of("mains") == "state=closed kw=1360"

    order(["demand hall-a 360", "advance 60"])
    expect ask("events") == ["ok 1", "event 1 seconds=0 load hall-a kw=360"]
  })
}

test "`demand` checks its words, then its number, and then its load" with scenarios {
  with_example_site(() => {
    order([each("auto off", "auto on")])
    expect ask("help").has("demand LOAD KW")
    for words in ["", "hall-a", "hall-a 0 0"] { expect ask("demand {words}") == ["err usage"] }
    for kw in ["0", "100001", "2.5", "2.0", "-5", "+5", "lots", "99999999999999999999"] {
      for name in ["hall-a", "nobody"] { expect ask("demand {name} {kw}") == ["err bad_number"] }
    }

    for name in ["nobody", "g1", "mains", "hall", "Hall-a"] {
      expect ask("demand {name} 50") == ["err no_such_load"]
    }

    expect ask("events") == ["ok 0"]
    order(["demand car-chargers 100000"])
    expect status_of("mains") == "state=closed kw=101180"
    order(["demand car-chargers 1"])
    expect status_of("mains") == "state=closed kw=1181"
  })
}

test "a load may be named like a source" with scenarios {
  with_site(example_site.replace("offices", "g1").replace("car-chargers", "mains"), () => {
    order(["demand g1 50", "demand mains 70", "start g1", "open mains"])
    expect events_after(0).first_items(4) == [
      "0 load g1 kw=50",
      "0 load mains kw=70",
      "0 generator g1 state=starting",
      "0 mains state=open",
    ]
    expect ask("status").last() == "dropped count=2 kw=120 names=g1,mains"
  })
}

test "callers who ask for one figure at the same time add one event" with scenarios {
  with_test_site(() => {
    callers: List<(Text, Text)> = [("a", "hall"), ("b", "hall"), ("c", "core")]
    replies = simulate(
      only: [],
      () => tasks.map(callers, ((caller, load)) => ask("demand {load} 70", caller)),
    )
    expect replies == [["ok"], ["ok"], ["ok"]]
    expect events_after(0).sorted() == ["0 load core kw=70", "0 load hall kw=70"]
    expect status_of("mains") == "state=closed kw=290"
  })
}

test "a restart brings back the site file's figures" with scenarios {
  with_test_site(() => {
    before = ask("loads")
    order(["demand hall 70"])
    send_sigterm()
    scenarios.start([])
    expect ask("loads", "newcomer") == before
  })
}

// ## What it does to the sets

test "the sets and their fuel follow the demand through a booked blackout" with scenarios {
  with_example_site(() => {
    order(["auto on", "book 600 1800", "demand cooling-a 250", "advance 660"])
    expect each_sets("kw") == ["540", "540", "270"]
    expect each_sets("fuel_seconds")[0] == "24491.6"
    order(["demand hall-b 320"])
    expect each_sets("kw") == ["548", "548", "274"]
    order(["demand hall-b 150"])
    expect each_sets("kw") == ["480", "480", "240"]
    expect each_sets("fuel_seconds")[0] == "27089.2"
    expect status_of("clock") == "seconds=660"

    order(["advance 1260"])
    expect each_sets("state") == ["stopped", "stopped", "stopped"]
    expect status_of("mains") == "state=closed kw=1200"
    expect ask("events")[0] == "ok 21"
  })
}

test "rises share one step, and the least important load makes way for the rest" with scenarios {
  with_test_site(() => {
    carry_light_loads()
    seen = events_after(0).size
    order(["demand hall 120", "demand core 120"])
    expect status_of("bus").ends_with(" kw=260 accepts_kw=0")
    order(["demand core 121"])
    expect status_of("bus").ends_with(" kw=241 accepts_kw=19")

    order(["advance 1"])
    expect events_after(seen) == [
      "20 load hall kw=120",
      "20 load core kw=120",
      "20 load core kw=121",
      "20 load office supply=battery",
      "20.1 load office supply=bus",
    ]
  })
}

test "a load that rises off the bus has to come back as one block" with scenarios {
  with_test_site(() => {
    carry_light_loads()
    order(["demand hall 241", "advance 10", "demand hall 201", "advance 10"])
    expect supplies() == ["bus", "battery", "battery"]
    order(["demand hall 200"])
    expect supplies() == ["bus", "bus", "battery"]
  })
}
