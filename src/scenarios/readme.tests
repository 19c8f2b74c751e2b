// Replays README.md's examples. No other test reads that file.
import server/scenarios
import ../testing/caller { ask, order, status_of, supplies }
import ../testing/server { with_example_site }

const readme: [u8] = embed "../../README.md"

// Sends each `>` line below this heading, and expects just the replies that are shown there.
fn replay_readme(heading: Str) {
  text = readme.utf8_lossy()
  section = (text.cut_text("## {heading}").1 else "").cut_text("## ").0
  written = section.lines().filter_map(line => line.strip_prefix("    "))
  var session = List<Text>()
  for command in written.filter_map(line => line.strip_prefix("> ")) {
    session.push("> {command}")
    session.append(ask(command))
  }

  expect session.size > 0 and session.join("\n") == written.join("\n")
}

test "the README's blackout goes as it's written, and so does the way back" with scenarios {
  with_example_site(() => {
    replay_readme("A blackout")
    order(["mains on", "trim g1 50.05", "trim g2 50.05", "sync mains", "advance 30"])
    expect status_of("mains").starts_with("state=closed ")
    order(["stop g1", "stop g2"])
    expect supplies().all(supply => supply == "bus")
  })
}

test "the README's booked blackout goes as it's written" with scenarios {
  with_example_site(() => replay_readme("A booked blackout"))
}

test "the README's surge goes as it's written" with scenarios {
  with_example_site(() => replay_readme("A surge"))
}

test "the README's mistyped demand goes as it's written" with scenarios {
  with_example_site(() => replay_readme("A mistyped demand"))
}
