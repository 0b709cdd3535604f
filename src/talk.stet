// Handles one connection. A change gets its reply only once it's safely on disk.
import error
import logging
import net
import time
import server/auth_throttle
import server/config
import server/listener
import server/state_machine
import ./access
import ./callee { Call, Decision }
import ./office { Answer, Command, Finding, Office, Query }
import ./quota { Places }
import ./rejection { Rejection }
import ./replies
import ./requests
import ./steady_clock { SteadyClock }

const max_line_size = 16 << 10
const max_sign_in_size = 512
const sign_in_timeout = 10s

pub shared port Engine = state_machine.Machine<Office, Command, Query, Answer, Rejection, Finding>

pub const options: listener.Options = listener.Options {
  request_read_timeout: 30s,
  shutdown_timeout: 4s,
  memory_per_connection: 64 << 10,
}

pub fn handle_connection(
  edit connection: listener.Connection,
  tokens: config.Tokens,
  clock: SteadyClock,
) {
  // Each request is made in the name that this connection signed in with.
  claim before respond(asker, _, _) {
    any sign_in returned signed_in { signed_in is some(identity) and identity.user == asker }
  }

  // None is made unless its token was given a place for it.
  claim before respond(_, _, _) {
    any sign_in returned signed_in {
      signed_in is some(identity) and Places.reserve(identity.token) returned some(_)
    }
  }

  Identity { user, token } =
    sign_in(edit connection, tokens) else return connection.send(replies.rejection_text(:bad_token))

  // The token holds this place until the function ends.
  _place = Places.reserve(token) else return connection.send(replies.rejection_text(:full))

  connection.send("OK\n")
  loop {
    connection.mark_idle()  // A shutdown doesn't wait for a connection that is between requests.
    line = connection.read_line(max_line_size)
    if line.trim().is_empty() { continue }  // a keepalive
    reply = replies.answer_text(respond(user, line, clock)) catch e {
      match e {
        // The client may be speaking another protocol, so its later lines mustn't run as commands.
        Rejection(:unknown) => return connection.send(replies.rejection_text(:unknown))
        Rejection(reason) => replies.rejection_text(reason)
        error.Error(failure) => report_failure(failure)
      }
    }

    connection.send(reply)
    connection.flush()  // so that it isn't held back while later requests wait for the disk
  }
}

data Identity { user: Text, token: Text }

// Reads the first line, and returns its token with the name that goes with it.
fn sign_in(edit connection: listener.Connection, tokens: config.Tokens) -> Identity? {
  claim if succeeds and result is some(identity) {
    any auth_throttle.verify_token_text(_, checked, _) returned verdict {
      checked == identity.token and verdict is :valid(valid) and valid == identity.user
    }
  }

  connection.idle_timeout = sign_in_timeout
  connection.mark_idle()
  token = try requests.parse_sign_in(connection.read_line(max_sign_in_size))
  :valid(user) = auth_throttle.verify_token_text(connection.socket, token, tokens) else return none

  // A trunk stays connected however rarely it has a call. TCP keepalive drops a dead one.
  connection.idle_timeout = forever
  Identity { user, token }
}

fn respond(user: Str, line: [u8], clock: SteadyClock) -> Answer {
  // The engine only gets what this user may ask for.
  claim before state_machine.execute<Office, Command, Query, Answer>(_, command) {
    if command is :take_call(call, _) {
      access.is_allowed(user, :call(call))
    } else {
      access.is_allowed(user, :command(command))
    }
  }

  claim before state_machine.look_up<Office, Command, Query, Answer, Rejection, Finding>(_, query) {
    if query is :decide(call, _) {
      access.is_allowed(user, :call(call))
    } else {
      access.is_allowed(user, :query(query))
    }
  }

  // The answer is the one that the engine gave for this request, and a call's comes by route_call.
  claim if succeeds {
    any requests.parse returned parsed {
      match parsed {
        :call(call) => any route_call(_, routed, _) returned decision {
          routed == call and result == :decided(decision)
        }
        :command(command) => any state_machine.execute<Office, Command, Query, Answer>(
          _, run,
        ) returned answer {
          run == command and result == answer
        }
        :query(query) => any look_up(asked) returned answer { asked == query and result == answer }
      }
    }
  }

  request = requests.parse(line)
  if not access.is_allowed(user, request) { fail Rejection.forbidden }
  match request {
    :call(call) => :decided(route_call(user, call, clock))
    :command(command) => state_machine.execute(Engine, command)
    :query(query) => look_up(query)
  }
}

fn look_up(query: Query) -> Answer {
  claim if succeeds {
    any state_machine.look_up<Office, Command, Query, Answer, Rejection, Finding>(
      _, asked,
    ) returned finding {
      asked == query and finding == :found(result)
    }
  }

  match state_machine.look_up(Engine, query) {
    :found(answer) => answer
    :rejected(reason) => fail reason
  }
}

// A call that's turned away is answered by a query, so a redialer costs no writes. One that would
// ring is decided again by a command, which checks the cap and counts the ring in one step.
fn route_call(user: Str, call: Call, clock: SteadyClock) -> Decision {
  // No reply rings anything unless the engine has run a command for it, and gave that answer.
  claim if succeeds and (result.outcome is :ring(_) or state_machine.execute called) {
    any state_machine.execute<Office, Command, Query, Answer>(_, command) returned answer {
      command is :take_call(taken, _) and taken == call and answer == :decided(result)
    }
  }

  // Any other reply is the query's.
  claim if succeeds and not state_machine.execute called {
    any look_up(query) returned answer {
      query is :decide(asked, _) and asked == call and answer == :decided(result)
    }
  }

  // Each decision is logged once, whatever its outcome, and it's the one that the caller gets.
  claim if succeeds {
    log_decision(user, call, result) returned _ and logging.info.calls.size == 1
  }

  var decision = decision_in(look_up(:decide(call, clock.now())))
  if decision.outcome is :ring(_) {
    decision = decision_in(state_machine.execute(Engine, :take_call(call, clock.now())))
  }

  log_decision(user, call, decision)
  decision
}

fn decision_in(answer: Answer) -> Decision {
  :decided(decision) = answer else panic("a call's answer is a decision")
  decision
}

fn log_decision(user: Str, call: Call, decision: Decision) {
  devices = if decision.outcome is :ring(rung) { rung.join(" ") } else { "" }
  logging.info("routed", [
    ("callee", "{call.callee}"),
    ("caller", "{call.caller}"),
    ("user", "{user}"),
    ("rule", "{replies.match_text(decision.matched)}"),
    ("devices", "{devices}"),
    ("reply", "{replies.outcome_text(decision.outcome)}"),
    ("at", "{time.format(decision.at)}"),
  ])
}

// Logs that the engine couldn't carry out a request, and returns the reply.
fn report_failure(failure: error.Error) -> Text {
  logging.error("a request failed", [("reason", "{failure}")])
  replies.rejection_text(if failure.had_no_effect() { :down } else { :unsure })
}

// The listener calls this whenever a connection ends, unless handle_connection returned normally.
pub fn send_goodbye(socket: net.Conn, reason: listener.EndReason) {
  match reason {
    :full => _ = Net.write(socket, replies.rejection_text(:full))
    :too_long => _ = Net.write(socket, replies.rejection_text(:too_long))
    :draining | :idle | :stopped(_) | :closed | :aborted => {}
  }
}
