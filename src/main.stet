// TOKENS=name:token,... followme --listen HOST:PORT [--data DIR]
//
// Tells phones and trunks which devices to ring for a call. README.md has the protocol.
must only panic explicitly

import cli
import net
import system
import server/config
import server/listener
import server/state_machine
import ./closing { Closing, ClosingQueue }
import ./office
import ./quota { Places, Quota }
import ./saved_clock
import ./talk { Engine }

// No request reaches the engine except through the function that checks who may make it. The
// only other use of it is to keep the clock.
claim never uses state_machine.execute except [talk.respond, saved_clock.save_if_date_was_set]
claim never uses state_machine.look_up except [talk.respond, saved_clock.last_reading]
claim never uses talk.respond except [talk.handle_connection]

data Options is cli.Cli {
  listen: net.Address,  // where phones and trunks connect
  data: cli.File?,      // the folder that holds the schedules (data by default)
}

fn serve(address: net.Address, tokens: config.Tokens, limits: listener.Options) {
  clock = saved_clock.resume()
  has_listened = listener.serve(
    address.host,
    address.port,
    limits,
    port => Console.line("listening on {address.line_with_port(port)}"),
    connection => closing.serve_then_cut_off_oldest(connection.socket, () => {
      talk.handle_connection(edit connection, tokens, clock)
    }),
    talk.send_goodbye,
    background: () => saved_clock.watch_date(clock),
  )
  saved_clock.check_date(clock)  // in case it was set just before the shutdown
  if not has_listened { fail config.exit_error(1, "can't listen for connections") }
}

fn run(limits: listener.Options) {
  system.private_file_modes()  // so that this machine's other users can't read the schedules
  options = cli.read<Options>("followme")
  tokens = config.tokens_from_env("TOKENS")
  folder: Path = options.data?.path() else "data"
  room = Size.of(limits.effective_max_connections()) else panic("a count of connections is a Size")
  with Engine = state_machine.new(), Places = Quota.new(room), Closing = ClosingQueue.new() {
    state_machine.run(
      Engine,
      folder,
      office.new,
      execute: (state, command) => state.execute(command),
      look_up: (state, query) => state.look_up(query),
      serve: () => serve(options.listen, tokens, limits),
    )
  }
}

fn main() { run(talk.options) }
