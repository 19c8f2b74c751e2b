// switchboard --listen HOST:PORT --site FILE [--manual-clock]
//
// Simulates a data center's standby power. README.md describes the protocol and the site file.
must only panic explicitly

import cli
import net
import settings
import tasks
import server/listener
import ./simulation { Shared }
import ./site { Site }
import ./talk

data Options is cli.Cli {
  listen: net.Address,  // where clients connect
  site: cli.File,       // the JSON file that describes the equipment
  manual_clock: Bool,   // let time pass only by the advance command
}

// The exit code is 2 for a bad option or site file, and 1 for any other failure.
fn main() {
  options = cli.read<Options>("switchboard")
  plan = settings.json_file<Site>(options.site.path())
  address = options.listen
  with Shared = simulation.share(plan) {
    has_listened = listener.serve(
      address.host,
      address.port,
      talk.options,
      port => Console.line("listening on {address.line_with_port(port)}"),
      connection => talk.handle_connection(edit connection),
      talk.send_goodbye,
      background: () => if not options.manual_clock { simulation.keep_time() },
    )
    if not has_listened { tasks.quit(1) }
  }
}
