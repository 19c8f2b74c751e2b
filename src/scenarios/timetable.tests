// Booked blackouts, with the controller off.
import server/scenarios
import ../testing/caller { advance_to, ask, events_after, order, status_of }
import ../testing/server { with_example_site, with_test_site }

test "the timetable alone cuts and restores the mains, and does no more" with scenarios {
  with_example_site(() => {
    order(["book 300 400", "book 100 200"])
    expect ask("book 200 250") == ["err overlap"]
    expect ask("book 0 50") == ["err bad_number"]
    expect ask("book 500 500") == ["err bad_number"]
    expect ask("timetable") == ["ok 2", "blackout from=100 to=200", "blackout from=300 to=400"]

    advance_to("100")
    expect status_of("mains") == "state=off"
    order(["unbook 100"])
    expect ask("unbook 100") == ["err no_such_booking"]
    for seconds in ["250", "399.9"] {
      advance_to(seconds)
      expect status_of("mains") == "state=off"
    }

    advance_to("400")
    expect status_of("mains") == "state=open"
    expect status_of("bus") == "state=dead"
    expect ask("timetable") == ["ok 0"]
    expect not events_after(0).any(event => event.contains("generator"))
  })
}

test "a booking acts midway through an `advance`, and only at its two ends" with scenarios {
  with_test_site(() => {
    order(["book 0.1 0.2", "book 10.5 60", "advance 20", "mains on", "close mains", "advance 39.9"])
    expect ask("timetable") == ["ok 1", "blackout from=10.5 to=60"]
    order(["advance 10"])
    expect events_after(0).filter(event => event.contains("mains")) == [
      "0.1 mains state=off",
      "0.2 mains state=open",
      "10.5 mains state=off",
      "20 mains state=open",
      "20 mains state=closed",
    ]
  })
}

test "a booking acts before a breaker that would have closed in its tick" with scenarios {
  with_test_site(() => {
    order(["open mains", "trim g1 50.1", "start g1", "sync g1", "advance 5", "sync mains"])
    from = each("9.8", "9.9")
    order(["book {from} 10", "advance 60"])
    expect events_after(0).has("9.8 mains state=closed") == (from == "9.9")
    expect status_of("mains").starts_with("state=open ") and not status_of("mains").contains("sync")
  })
}

test "`book` checks its numbers, then for an overlap, and then for room" with scenarios {
  with_test_site(() => {
    order(["advance 5", "book 999999999.9 1000000000"])
    for n in reverse 1..100 { order(["book {n * 10} {n * 10 + 5}"]) }
    for times in ["5 12", "-1 12", "12 11", "12 1000000000.1", "11.05 12", "11 soon"] {
      expect ask("book {times}") == ["err bad_number"]
    }

    for times in ["9 10", "15 16", "11 12", "9 16", "10 15"] {
      expect ask("book {times}") == ["err overlap"]
    }

    // A blackout keeps its place until it ends.
    advance_to("14.9")
    expect ask("book 15 16") == ["err overlap"]
    expect ask("book 15.1 19.9") == ["err too_many"]
    advance_to("15")
    order(["book 15.1 19.9"])
    expect ask("timetable")[..3]
      == ["ok 100", "blackout from=15.1 to=19.9", "blackout from=20 to=25"]
  })
}

test "`unbook` removes just the blackout that begins then" with scenarios {
  with_test_site(() => {
    order(["book 10 20", "book 30 40", "book 50 60", "unbook 30.0"])
    for from in ["10.1", "20", "-10"] { expect ask("unbook {from}") == ["err no_such_booking"] }
    expect ask("unbook soon") == ["err bad_number"]
    for line in ["unbook", "book 70", "timetable 10"] { expect ask(line) == ["err usage"] }
    expect ask("timetable") == ["ok 2", "blackout from=10 to=20", "blackout from=50 to=60"]
  })
}
