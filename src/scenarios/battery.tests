// The battery: the loads that it carries, its charger, and the loads that it leaves uncovered.
import server/scenarios
import ../testing/caller { ask, each_sets, events_after, order, status_of, supplies }
import ../testing/server { test_site, with_example_site, with_site, with_test_site }

// ## Carrying loads

test "the battery bridges a blackout, and keeps its reserve for the core" with scenarios {
  with_test_site(() => {
    expect status_of("battery")
      == "state=idle kw=0 kwh=10 seconds_left=120 uncovered=1 uncovered_kw=150"
    order(["mains off"])
    expect status_of("battery")
      == "state=discharging kw=300 kwh=10 seconds_left=120 next_drop_seconds=100 uncovered=0 uncovered_kw=0"

    order(["advance 99.9"])
    expect ask("loads")[2] == "load hall kw=200 supply=battery"
    order(["advance 0.1"])
    expect status_of("dropped") == "count=2 kw=350 names=hall,office"
    expect status_of("battery")
      == "state=discharging kw=100 kwh=1.666 seconds_left=60 next_drop_seconds=60 uncovered=0 uncovered_kw=0"

    order(["advance 60"])
    expect status_of("dropped") == "count=3 kw=450 names=core,hall,office"
    expect status_of("battery") == "state=idle kw=0 kwh=0 seconds_left=0 uncovered=0 uncovered_kw=0"
    expect status_of("clock") == "seconds=160"
  })
}

test "the battery goes by a lower figure, but takes back no load that was shed" with scenarios {
  with_example_site(() => {
    order(["mains off", "demand hall-b 100"])
    expect status_of("battery")
      == "state=discharging kw=900 kwh=200 seconds_left=800 next_drop_seconds=706.6 uncovered=0 uncovered_kw=0"
    order(["demand offices 50"])
    expect status_of("dropped") == "count=2 kw=170 names=offices,car-chargers"
  })
}

test "a rise beyond the inverter sheds from the bottom, and a fall doesn't undo that"
    with scenarios {
  with_test_site(() => {
    order(["mains off", "demand core 101", "demand core 100"])
    expect events_after(4)
      == ["0 load core kw=101", "0 load hall supply=shed", "0 load core kw=100"]
    order(["demand core 100000"])
    expect status_of("dropped") == "count=3 kw=100350 names=core,hall,office"
  })
}

test "a rise on the bus raises the battery's reserve" with scenarios {
  with_test_site(() => {
    order(["demand office 250", "trim g1 50.1", "start g1", "sync g1", "advance 20", "mains off"])
    expect status_of("battery")
      == "state=discharging kw=250 kwh=10 seconds_left=144 next_drop_seconds=72 uncovered=1 uncovered_kw=250"
    order(["demand hall 300"])
    expect status_of("battery")
      .ends_with(" seconds_left=144 next_drop_seconds=48 uncovered=2 uncovered_kw=550")

    order(["demand hall 200", "advance 60", "demand hall 300"])
    expect supplies() == ["bus", "bus", "shed"]
  })
}

// ## The charger

test "the battery recharges from the bus, and stops when it's full" with scenarios {
  with_test_site(() => {
    order(["mains off", "advance 60", "mains on", "close mains", "advance 180"])
    expect status_of("battery")
      == "state=charging kw=50 kwh=7.5 seconds_left=90 uncovered=1 uncovered_kw=150"
    expect status_of("bus") == "state=live hz=50 phase=0 kw=500 accepts_kw=0"
    expect status_of("mains") == "state=closed kw=500"
    order(["advance 3600"])
    expect status_of("battery")
      == "state=idle kw=0 kwh=10 seconds_left=120 uncovered=1 uncovered_kw=150"
  })
}

test "the charger runs until the tick that fills the battery" with scenarios {
  with_example_site(() => {
    order(["demand hall-a 250", "mains off", "advance 0.1", "mains on", "close mains", "advance 1"])
    expect status_of("battery").starts_with("state=charging kw=50 kwh=199.998 ")
    expect status_of("mains") == "state=closed kw=1300"

    order(["advance 0.1"])
    expect status_of("battery").starts_with("state=idle kw=0 kwh=200 ")
    expect status_of("mains") == "state=closed kw=1250"
  })
}

test "the battery doesn't charge while it carries a load, even with power to spare" with scenarios {
  large_inverter_site = test_site.replace(`"inverter_kw": 300`, `"inverter_kw": 450`)
  with_site(large_inverter_site, () => {
    order(["mains off", "start g1", "advance 5", "close g1", "advance 10"])
    expect supplies() == ["bus", "bus", "battery"]
    expect status_of("bus").ends_with(" kw=300 accepts_kw=100")
  })
}

test "a load that was shed doesn't keep the battery flat for the next breakdown" with scenarios {
  with_example_site(() => {
    order(["auto on", "book 600 20000", "advance 660", "demand car-chargers 400", "advance 1440"])
    expect status_of("battery")
      == "state=discharging kw=400 kwh=40 seconds_left=360 next_drop_seconds=6 uncovered=2 uncovered_kw=480"

    order(["advance 60"])
    expect status_of("bus").ends_with(" kw=1280 accepts_kw=220")
    expect status_of("battery")
      == "state=charging kw=100 kwh=40.833 seconds_left=133.6 uncovered=1 uncovered_kw=80"

    order(["advance 3600", "advance 2100"])
    expect status_of("battery").contains(" kwh=199.166 ")
    expect status_of("dropped") == "count=1 kw=400 names=car-chargers"

    order(["stop g1", "advance 3600"])
    expect ask("events 16") == [
      "ok 2",
      "event 17 seconds=9949.2 load offices supply=shed",
      "event 18 seconds=10069.3 load cooling-b supply=shed",
    ]
  })
}

test "the charger takes what's spare, and gives it up to a shed load that's turned down"
    with scenarios {
  with_example_site(() => {
    order(["mains off", "start g1", "start g2", "advance 12", "close g1"])
    order(["trim g2 50.15", "sync g2", "advance 60"])
    expect each_sets("kw") == ["600", "600", ""]
    expect status_of("bus").ends_with(" kw=1200 accepts_kw=0")
    expect status_of("dropped") == "count=1 kw=120 names=car-chargers"
    expect status_of("battery")
      == "state=charging kw=20 kwh=194.054 seconds_left=635 uncovered=1 uncovered_kw=80"

    order(["demand car-chargers 20"])
    expect each_sets("kw") == ["600", "600", ""]
    expect status_of("dropped") == "count=0 kw=0"
    expect status_of("battery")
      == "state=idle kw=0 kwh=194.054 seconds_left=635 uncovered=2 uncovered_kw=100"
    expect ask("events 22") == [
      "ok 2",
      "event 23 seconds=72 load car-chargers kw=20",
      "event 24 seconds=72 load car-chargers supply=bus",
    ]
  })
}

test "the charger gives way to a rise before any load does" with scenarios {
  with_test_site(() => {
    order(["mains off", "advance 60", "start g1", "sync g1", "demand office 50", "advance 30"])
    expect status_of("battery").starts_with("state=charging kw=50 ")
    order(["demand hall 240"])
    expect status_of("battery").starts_with("state=charging kw=10 ")
    expect supplies() == ["bus", "bus", "bus"]
  })
}

test "the charger gives way to a shed load, to the kilowatt" with scenarios {
  with_example_site(() => {
    order(["auto on", "mains off", "advance 60"])
    for kw in [7_000, 701] {
      order(["demand hall-a {kw}"])
      expect status_of("dropped").starts_with("count=6 ")
      expect status_of("battery").starts_with("state=charging kw=100 ")
      expect each_sets("kw") == ["80", "80", "40"]
    }

    // Each set gains just its step.
    order(["demand hall-a 700"])
    expect ask("loads")[3] == "load hall-a kw=700 supply=bus"
    expect status_of("battery").starts_with("state=idle kw=0 ")
    expect each_sets("kw") == ["320", "320", "160"]

    order(["advance 60"])
    expect each_sets("kw") == ["600", "600", "300"]
    expect status_of("dropped") == "count=2 kw=200 names=offices,car-chargers"
  })
}

test "a full battery has no charger to give way" with scenarios {
  with_example_site(() => {
    order(["auto on", "mains off", "advance 60", "demand hall-a 7000", "advance 600"])
    expect status_of("battery").starts_with("state=idle kw=0 kwh=200 ")
    expect status_of("bus").ends_with(" kw=100 accepts_kw=600")

    order(["demand hall-a 601"])
    expect status_of("dropped").starts_with("count=6 ")
    order(["demand hall-a 600"])
    expect status_of("dropped").starts_with("count=5 ")
    expect each_sets("kw") == ["280", "280", "140"]
  })
}

// ## Uncovered loads

test "`status` warns of the loads that a rise pushes beyond the inverter" with scenarios {
  with_example_site(() => {
    expect status_of("battery")
      == "state=idle kw=0 kwh=200 seconds_left=654.5 uncovered=2 uncovered_kw=200"
    order(["demand hall-a 1000"])
    expect status_of("battery").ends_with(" seconds_left=654.5 uncovered=5 uncovered_kw=900")
    order(["demand hall-a 1001"])
    expect status_of("battery").ends_with(" seconds_left=7200 uncovered=6 uncovered_kw=1901")

    order(["mains off"])
    expect status_of("battery").ends_with(" next_drop_seconds=7152 uncovered=0 uncovered_kw=0")
    expect status_of("dropped").starts_with("count=6 kw=1901 ")
  })
}

test "a battery that's nearly flat leaves loads uncovered for its reserve" with scenarios {
  with_example_site(() => {
    order(["mains off", "advance 700", "mains on", "close mains"])
    expect status_of("dropped") == "count=0 kw=0"
    expect status_of("battery")
      == "state=charging kw=100 kwh=6.269 seconds_left=56.4 uncovered=5 uncovered_kw=900"
    order(["mains off"])
    expect status_of("dropped").starts_with("count=5 kw=900 ")
  })
}

test "an empty battery leaves every load uncovered, even with no reserve" with scenarios {
  unreserved_site = test_site.replace(`"reserve_seconds": 60`, `"reserve_seconds": 0`)
  with_site(unreserved_site, () => {
    order(["mains off", "advance 120", "mains on", "close mains"])
    expect status_of("battery")
      == "state=charging kw=50 kwh=0 seconds_left=0 uncovered=3 uncovered_kw=450"
  })
}

test "a load on the battery can be uncovered too" with scenarios {
  with_example_site(() => {
    order(["auto on", "mains off", "advance 60", "demand hall-b 1000"])
    expect ask("loads")[5] == "load hall-b kw=1000 supply=battery"
    expect status_of("dropped") == "count=3 kw=400 names=cooling-b,offices,car-chargers"
    expect status_of("battery")
      == "state=discharging kw=1000 kwh=197.08 seconds_left=709.4 next_drop_seconds=637.4"
        + " uncovered=1 uncovered_kw=1000"
  })
}
