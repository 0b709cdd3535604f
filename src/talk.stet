// Handles one connection. A change gets its reply only once it's safely on disk.
import error
import logging
import net
import server/listener
import server/state_machine
import ./office { Answer, Command, Office, Query }
import ./protocol
import ./rejection { Rejection }

const max_line_size = 16 << 10

pub shared port Engine = state_machine.Machine<Office, Command, Query, Answer, Rejection, Answer>

pub const options: listener.Options = listener.Options {
  idle_timeout: 5m,
  request_read_timeout: 30s,
  shutdown_timeout: 4s,
  memory_per_connection: 64 << 10,
}

pub fn handle_connection(edit connection: listener.Connection) {
  loop {
    connection.mark_idle()  // A shutdown doesn't wait for a connection that is between requests.
    line = connection.read_line(max_line_size)
    reply = protocol.answer_text(respond(line)) catch e {
      match e {
        // The client may be speaking another protocol, so its later lines mustn't run as commands.
        Rejection(:unknown) => return connection.send(protocol.rejection_text(:unknown))
        Rejection(reason) => protocol.rejection_text(reason)
        error.Error(failure) => report_failure(failure)
      }
    }

    connection.send(reply)
  }
}

fn respond(line: [u8]) -> Answer {
  match protocol.parse(line) {
    :command(command) => state_machine.execute(Engine, command)
    :query(query) => state_machine.look_up(Engine, query)
  }
}

// Logs that the engine couldn't carry out a request, and returns the reply.
fn report_failure(failure: error.Error) -> Text {
  logging.error("a request failed", [("reason", "{failure}")])
  protocol.rejection_text(if failure.had_no_effect() { :down } else { :unsure })
}

// The listener calls this whenever a connection ends, unless handle_connection returned normally.
pub fn send_goodbye(socket: net.Conn, reason: listener.EndReason) {
  match reason {
    :full => _ = Net.write(socket, protocol.rejection_text(:full))
    :too_long => _ = Net.write(socket, protocol.rejection_text(:too_long))
    :draining | :idle | :stopped(_) | :closed | :aborted => {}
  }
}
