// The automatic controller.
import server/scenarios
import ../testing/caller {
  advance_to, ask, auto_report, each_sets, events_after, is_waiting, order, status_of, supplies,
}
import ../testing/server { example_site, test_site, with_example_site, with_site, with_test_site }

// ## Switching it on and off

test "the controller takes over the breakers and the trims, and gives them back" with scenarios {
  with_example_site(() => {
    expect auto_report() == "auto state=off"
    order(["open mains", "auto on"])
    expect status_of("mains") == "state=closed kw=1300"
    expect not events_after(0).any(event => event.contains("generator"))
    for line in ["close g1", "open mains", "sync nobody", "trim g1 50"] {
      expect ask(line) == ["err automatic"]
    }

    for line in ["close", "auto maybe"] { expect ask(line) == ["err usage"] }
    expect ask("trim g1 99") == ["err bad_number"]

    seen = events_after(0).size
    order(["start g1", "advance 100"])
    expect events_after(seen) == [
      "0 generator g1 state=starting",
      "10 generator g1 state=running",
      "60 generator g1 state=stopped",
    ]

    order(["auto off"])
    expect auto_report() == "auto state=off"
    order(["trim g1 50"])
  })
}

test "`auto off` leaves everything as it is, and then the controller does no more" with scenarios {
  with_example_site(() => {
    order(["auto on", "stop g3", "mains off", "advance 11"])
    before = ask("status")
    order(["auto off"])
    expect ask("status") == before and is_waiting("generator g2")

    order(["mains on", "advance 600"])
    expect each_sets("state") == ["online", "online", "stopped"]
    expect each_sets("trim_hz") == ["50", "50.1", "50.4"]
    expect status_of("mains").starts_with("state=open ")
  })
}

test "a set that `auto off` leaves at the bus's speed waits until it's trimmed" with scenarios {
  with_example_site(() => {
    order(["auto on", "mains off", "auto off", "advance 3600"])
    expect is_waiting("generator g2") and status_of("generator g2").contains(" slip_hz=0 ")
    order(["trim g2 50.15", "advance 30"])
    expect status_of("generator g2").starts_with("state=online ")
  })
}

// ## Bringing the sets on

test "the sets are needed for a blackout that's near, but not for one under way" with scenarios {
  with_test_site(() => {
    order(["book 1 200", "book 250 300", "advance 1", "mains on", "auto on"])
    advance_to("129.9")
    expect auto_report() == "auto state=standby"
    advance_to("130")
    expect auto_report() == "auto state=active"
    order(["unbook 250"])
    expect auto_report() == "auto state=standby"
  })
}

test "the controller carries the site through a booked blackout" with scenarios {
  with_example_site(() => {
    order(["auto on", "book 600 7800"])
    advance_to("479.9")
    expect auto_report() == "auto state=standby"
    advance_to("480")
    expect auto_report() == "auto state=active"

    advance_to("600")
    expect each_sets("kw") == ["520", "520", "260"]
    expect status_of("battery").starts_with("state=idle kw=0 kwh=200 ")
    advance_to("7800")
    expect ask("timetable") == ["ok 0"]

    advance_to("7920")
    expect events_after(0) == [
      "480 generator g1 state=starting",
      "480 generator g2 state=starting",
      "480 generator g3 state=starting",
      "490 generator g1 state=running",
      "492 generator g2 state=running",
      "494.8 generator g1 state=online",
      "495 generator g3 state=running",
      "496.8 generator g2 state=online",
      "499.8 generator g3 state=online",
      "600 mains state=off",
      "7800 mains state=open",
      "7860 mains state=closed",
      "7860 generator g1 state=running",
      "7860 generator g2 state=running",
      "7860 generator g3 state=running",
      "7920 generator g1 state=stopped",
      "7920 generator g2 state=stopped",
      "7920 generator g3 state=stopped",
    ]
  })
}

test "the controller meets a blackout that comes with no warning" with scenarios {
  with_example_site(() => {
    order(["auto on", "mains off"])
    expect each_sets("state") == ["starting", "starting", "starting"]
    advance_to("20")
    early = events_after(0)
    expect early.filter(event => event.ends_with("online")) == [
      "10 generator g1 state=online",
      "12 generator g2 state=online",
      "15 generator g3 state=online",
    ]
    expect supplies().all(supply => supply == "bus")
    expect each_sets("trim_hz") == ["50", "50", "50"]

    advance_to("120")
    order(["mains on"])
    advance_to("179.9")
    expect status_of("mains").starts_with("state=open ") and not is_waiting("mains")
    advance_to("180")
    expect is_waiting("mains") and each_sets("trim_hz") == ["50.05", "50.05", "50.05"]
    advance_to("190")
    expect status_of("mains").starts_with("state=closed ")
    advance_to("250")
    expect each_sets("state") == ["stopped", "stopped", "stopped"]
    expect each_sets("trim_hz") == ["50.05", "50.05", "50.05"]
    expect not events_after(early.size).any(event => event.contains(" load "))
  })
}

test "the controller starts a dry set as soon as it's refuelled" with scenarios {
  with_example_site(() => {
    order(["auto on", "mains off"])
    advance_to("25400")
    expect each_sets("state") == ["stopped", "stopped", "stopped"]
    expect each_sets("litres") == ["0", "0", "0"]
    expect auto_report() == "auto state=active"

    order(["refuel g3"])
    expect each_sets("state") == ["stopped", "stopped", "starting"]
    advance_to("25415")
    expect events_after(0).last_items(3) == [
      "25415 generator g3 state=online",
      "25415 load life-safety supply=bus",
      "25415 load network supply=bus",
    ]
  })
}

// ## Going back to the mains

test "the mains' 60 seconds count while the controller is off, and from the clock's 0"
    with scenarios {
  with_test_site(() => {
    order(["trim g1 50.1", "trim g2 50.1", "start g1", "start g2", "sync g1", "sync g2"])
    order(["advance 30", "open mains"])
    has_dipped = each(false, true)
    if has_dipped { order(["mains off", "mains on"]) }
    order(["advance 10", "auto on"])

    advance_to(if has_dipped { "89.9" } else { "59.9" })
    expect status_of("mains").starts_with("state=open ") and not is_waiting("mains")
    order(["advance 0.1"])
    expect status_of("mains").starts_with("state=closed ")
  })
}

test "a false return starts the mains' 60 seconds again, and a second `mains on` doesn't"
    with scenarios {
  with_example_site(() => {
    order(["auto on", "mains off", "advance 120", "mains on", "advance 30", "mains off"])
    order(["advance 10", "mains on", "advance 40", "mains on"])
    advance_to("219.9")
    expect status_of("mains").starts_with("state=open ") and not is_waiting("mains")
    advance_to("220")
    expect is_waiting("mains")
    advance_to("230")
    expect status_of("mains").starts_with("state=closed ")
  })
}

test "after a short dip the mains closes at once, and no set joins" with scenarios {
  with_example_site(() => {
    order(["auto on", "mains off", "advance 5", "mains on"])
    expect events_after(0).has("5 mains state=closed")
    advance_to("64.9")
    expect each_sets("state") == ["running", "running", "running"]
    advance_to("65")
    expect each_sets("state") == ["stopped", "stopped", "stopped"]
    expect not events_after(0).any(event => event.ends_with("online"))
  })
}

test "the controller calls the mains back early when a rise takes a load off the bus"
    with scenarios {
  with_example_site(() => {
    order(["auto on", "mains off", "advance 120", "mains on", "demand hall-a 500"])
    expect not is_waiting("mains")
    order(["demand hall-a 501"])
    expect is_waiting("mains") and supplies().last() == "battery"
    order(["advance 20"])
    expect status_of("mains").starts_with("state=closed ")
    expect supplies().all(supply => supply == "bus")
  })
}

test "on a site with no generators, the battery waits for the mains" with scenarios {
  after_generators = example_site.cut_bytes("],").1 else panic("the generators come first")
  with_site(concat([`{ "generators": [],`, after_generators]), () => {
    order(["auto on", "mains off", "advance 30"])
    expect auto_report() == "auto state=active"
    expect ask("status")[0] == "ok 5"
    expect status_of("bus") == "state=dead"
    expect status_of("dropped") == "count=2 kw=200 names=offices,car-chargers"

    order(["mains on"])
    expect status_of("mains") == "state=closed kw=1400"
    expect status_of("dropped") == "count=0 kw=0"
    expect auto_report() == "auto state=standby"
  })
}

// ## Stopping the engines

test "an engine's 60 seconds have to be unbroken" with scenarios {
  with_example_site(() => {
    (interruption, stop_seconds) = each(
      ("auto on,start g1,start g2,refuel g1", "60"),
      ("auto off,auto on", "90"),
      ("auto off,advance 100,auto on", "190"),
      ("stop g1,start g1", "90"),
      ("mains off,mains on", "98.9"),  // g1 takes the dead bus, so the mains waits until 38.9.
      ("book 100 200,unbook 100", "90"),
    )
    order(["auto on", "start g1", "advance 30"] + interruption.split(',').list() + ["advance 100"])
    expect events_after(0).last_where(event => event.contains(" g1 "))
      == "{stop_seconds} generator g1 state=stopped"
  })
}

test "an unneeded engine is stopped even if it's still starting" with scenarios {
  slow_site = test_site.replace(`"start_seconds": 5`, `"start_seconds": 90`)
  with_site(slow_site, () => {
    order(["auto on", "start g1", "advance 100"])
    expect events_after(0) == ["0 generator g1 state=starting", "60 generator g1 state=stopped"]
  })
}

// ## Lockouts

test "a breakdown locks a set out until a caller starts it" with scenarios {
  with_example_site(() => {
    order(["auto on", "mains off", "advance 120", "stop g2", "advance 60"])
    expect each_sets("state") == ["online", "stopped", "online"]
    expect each_sets("kw") == ["600", "", "300"]
    expect status_of("battery").starts_with("state=discharging kw=400 ")
    expect auto_report() == "auto state=active locked=g2"
    order(["refuel g2", "auto off", "auto on"])
    expect auto_report() == "auto state=active locked=g2"

    order(["start g2"])
    expect auto_report() == "auto state=active"
    advance_to("200")
    expect events_after(0).has("192 generator g2 state=online")
    expect supplies().all(supply => supply == "bus")
  })
}

test "`stop` locks out even a stopped set, but only with the controller on" with scenarios {
  with_example_site(() => {
    order(["stop g2", "auto on", "stop g3", "stop g1"])
    expect auto_report() == "auto state=standby locked=g1,g3"
    order(["auto off", "start g1", "stop g1", "stop g3"])
    expect auto_report() == "auto state=off locked=g3"
  })
}

test "a `start` that's refused doesn't unlock a set" with scenarios {
  with_test_site(() => {
    order(["auto on", "mains off", "advance 1200", "stop g2"])
    expect ask("start g2") == ["err no_fuel"]
    order(["refuel g2"])
    expect auto_report() == "auto state=active locked=g2"
    expect each_sets("state") == ["online", "stopped"]
  })
}
