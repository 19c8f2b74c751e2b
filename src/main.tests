// These tests run the real main on a simulated network and clock.
import server/scenarios { checkpoint, send_sigterm, write_bytes }

const test_site: [u8] = embed "test_site.json"

fn with_server(scenario: fn()) {
  scenarios.run(
    main,
    settings: ["--listen", "127.0.0.1:8090", "--site", "site.json"],
    files: [("site.json", test_site)],
    scenario,
  )
}

// Sends a command on the named connection, which stays open, and returns the reply's lines.
fn ask(command: Str, connection: Str = "operator") -> List<Text> {
  write_bytes(connection, "{command}\n", 1s).bytes().utf8_lossy().lines().map(line => "{line}")
}

test "the loads are listed in priority order" with scenarios {
  with_server(() => {
    expect ask("loads") == ["ok 3", "load core kw=100", "load hall kw=200", "load office kw=150"]
  })
}

test "a misused command is refused, and anything else closes the connection" with scenarios {
  with_server(() => {
    expect ask("loads now") == ["err usage"]

    unknown = write_bytes("operator", "hello\nloads\n", 1s)
    expect unknown.bytes() == "err unknown_command\n" and unknown.is_closed()

    long = write_bytes("other", "{"x".repeat(300)}\nloads\n", 1s)
    expect long.bytes() == "err too_long\n" and long.is_closed()
  })
}

test "a shutdown doesn't wait for an idle client" with scenarios {
  with_server(() => {
    expect ask("loads")[0] == "ok 3"
    since = checkpoint()
    send_sigterm()
    expect since.exit_codes() == [0]
    expect checkpoint().at - since.at < 1000
  })
}
