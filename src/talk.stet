// Handles one connection: it reads each line, carries it out, and sends the reply.
import net
import shared_state
import server/listener
import ./protocol { Request }
import ./reports
import ./simulation { Shared }

const max_line_size = 256

pub const options: listener.Options = listener.Options {
  idle_timeout: 1h,
  shutdown_timeout: 4s,
  memory_per_connection: 256 << 10,  // A listing can have 1,000 lines.
}

pub fn handle_connection(edit connection: listener.Connection) {
  loop {
    connection.mark_idle()  // A shutdown doesn't wait for a connection that is between requests.
    line = connection.read_line(max_line_size)
    reply = respond(protocol.parse(line)) catch refusal {
      // The client may be speaking another protocol, so its later lines mustn't run as commands.
      if refusal is :unknown_command { return connection.send("err {refusal.name}\n") }
      "err {refusal.name}\n"
    }

    connection.send(reply)
  }
}

fn respond(request: Request) -> Text {
  match request {
    :query(query) => listing(shared_state.read(Shared, state => reports.answer(state, query)))
    :command(command) => {
      shared_state.change(Shared, (state, _) => state.run(command))
      "ok\n"
    }
  }
}

fn listing(lines: [Text]) -> Text {
  var reply = "ok {lines.size}\n"
  for line in lines { reply.add("{line}\n") }
  reply
}

pub fn send_goodbye(socket: net.Conn, reason: listener.EndReason) {
  match reason {
    :full => _ = Net.write(socket, "err full\n")
    :too_long => _ = Net.write(socket, "err too_long\n")
    :draining | :idle | :stopped(_) | :closed | :aborted => {}
  }
}
