// The record of what changed and when.
import server/scenarios
import ../testing/caller { ask, order }
import ../testing/server { with_test_site }

test "the events tell of loads that were dropped and restored between two polls" with scenarios {
  with_test_site(() => {
    order(["mains off", "advance 200", "start g1", "sync g1", "advance 60"])
    expect ask("events") == [
      "ok 11",
      "event 1 seconds=0 mains state=off",
      "event 2 seconds=0 load office supply=shed",
      "event 3 seconds=0 load hall supply=battery",
      "event 4 seconds=0 load core supply=battery",
      "event 5 seconds=100 load hall supply=shed",
      "event 6 seconds=160 load core supply=shed",
      "event 7 seconds=200 generator g1 state=starting",
      "event 8 seconds=205 generator g1 state=running",
      "event 9 seconds=205 generator g1 state=online",
      "event 10 seconds=205 load core supply=bus",
      "event 11 seconds=207.5 load hall supply=bus",
    ]

    // It has burned 0.025 litres starting, 0.029 at 100 kW, 2.4 to refill the battery, and the rest
    // at 90 litres an hour.
    order(["advance 3600", "advance 600"])
    expect ask("events 11")[1]
      == "event 12 seconds=4109.4 generator g1 state=stopped reason=no_fuel"
    expect ask("events -1") == ["err bad_number"]
  })
}

test "the events tell of the mains' return, and of loads coming back from the top" with scenarios {
  with_test_site(() => {
    order(["mains off", "mains on", "close mains"])
    expect ask("events 4") == [
      "ok 5",
      "event 5 seconds=0 mains state=open",
      "event 6 seconds=0 mains state=closed",
      "event 7 seconds=0 load core supply=bus",
      "event 8 seconds=0 load hall supply=bus",
      "event 9 seconds=0 load office supply=bus",
    ]
  })
}
