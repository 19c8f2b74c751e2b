// The server itself: its requests, its clock and its connections. What it simulates is tested in
// scenarios/, with a file for each subject. All of these run the real main.
import server/scenarios { checkpoint, send_sigterm, wait, write_bytes }
import ./testing/caller { ask, order, status_of }
import ./testing/server { test_site, with_example_site, with_real_clock, with_test_site }

// ## Requests

test "a misused command is refused, and anything else closes the connection" with scenarios {
  with_test_site(() => {
    expect ask("loads now") == ["err usage"]
    for name in ["windmill", "g", "g11", "G1", "main"] {
      expect ask("close {name}") == ["err no_such_source"]
    }

    expect ask("help").has("mains off|on")

    unknown = write_bytes("operator", "hello\nloads\n", 1s)
    expect unknown.bytes() == "err unknown_command\n" and unknown.is_closed()

    binary = write_bytes("binary", concat([[0xff], "\nloads\n"]), 1s)
    expect binary.bytes() == "err unknown_command\n" and binary.is_closed()

    long = write_bytes("other", "{"x".repeat(300)}\nloads\n", 1s)
    expect long.bytes() == "err too_long\n" and long.is_closed()
  })
}

test "a line may have any spacing and 256 bytes, but it needs a word and an ending" with scenarios {
  with_example_site(() => {
    order(["  demand \t hall-a   310 \r"])
    expect ask("status".pad_end(256))[0] == "ok 8"
    long = write_bytes("operator", "{"status".pad_end(257)}\n", 1s)
    expect long.bytes() == "err too_long\n" and long.is_closed()

    expect write_bytes("second", "mains off", 1s).bytes().is_empty()
    scenarios.close("second")
    wait(1s)
    expect ask("status", "third").has("mains state=closed kw=1310")

    blank = write_bytes("third", "\n", 1s)
    expect blank.bytes() == "err unknown_command\n" and blank.is_closed()
  })
}

test "`help` lists the timetable's requests and the controller's" with scenarios {
  with_test_site(() => {
    expect ask("help").last_items(4)
      == ["book FROM TO", "unbook FROM", "timetable", "auto [on|off]"]
  })
}

// ## The clock

test "without --manual-clock, time passes by itself, and `advance` skips ahead" with scenarios {
  with_real_clock(test_site, () => {
    order(["start g1"])
    wait(4500ms)
    expect status_of("generator g1").starts_with("state=starting ")
    wait(500ms)
    expect status_of("generator g1").starts_with("state=running ")

    before = status_of("clock").trim_prefix("seconds=").to_float() else panic("it's a number")
    order(["advance 100"])
    wait(60s)
    after = status_of("clock").trim_prefix("seconds=").to_float() else panic("it's a number")

    // Each of the two requests in between took a tenth of a second.
    expect (after - before).to_fixed(1) == "160.2"
  })
}

test "time only goes forward, by whole ticks, and an hour at most" with scenarios {
  with_test_site(() => {
    for seconds in ["-1", "0.05", "3600.1", "soon", "99999999999999999999"] {
      expect ask("advance {seconds}") == ["err bad_number"]
    }

    expect status_of("clock") == "seconds=0"
  })
}

// ## Connections

test "a connection is closed after an hour of silence, and no sooner" with scenarios {
  with_test_site(() => {
    expect ask("loads")[0] == "ok 3"
    wait(59m)
    expect ask("loads")[0] == "ok 3"
    wait(61m)
    expect write_bytes("operator", "", 1s).is_closed()
  })
}

test "a shutdown doesn't wait for an idle client, or for the clock" with scenarios {
  with_real_clock(test_site, () => {
    expect ask("loads")[0] == "ok 3"
    since = checkpoint()
    send_sigterm()
    expect since.exit_codes() == [0]
    expect checkpoint().at - since.at < 1000
  })
}
