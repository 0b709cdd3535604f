// What the scenes share. A scene runs the real main on a simulated network, disk and clock. Each
// begins on Monday 2027-03-01, just after 09:00 UTC.
import time
import server/scenarios {
  checkpoint, close, kill, move_clock, power_loss, send_sigterm, start, wait, write_bytes,
  write_file,
}
import ../main

// ## Beginning a scene

pub fn token(user: Str) -> Text { "a-secret-token-for-{user}" }

// Starts the server, and opens a connection named "admin" that's signed in.
pub fn with_server(scenario: fn()) {
  tokens = ["admin", "trunk", "ann", "bo"].map(user => "{user}:{token(user)}").join(",")
  scenarios.run(main.main, settings: ["--listen", "127.0.0.1:8090", "TOKENS={tokens}"], () => {
    sign_in("admin")
    scenario()
  })
}

// Also signs in "trunk". It's 10:00 in Berlin, so ann is at work.
pub fn with_ann(scenario: fn()) {
  with_server(() => {
    set_up("admin", [
      "ADD ann Europe/Berlin",
      "FOLLOW ann work mon-fri 09:00-17:00 desk mobile",
      "FOLLOW ann evening daily 17:00-22:00 mobile",
    ])
    sign_in("trunk")
    scenario()
  })
}

pub fn with_ann_all_day(scenario: fn()) {
  with_server(() => {
    set_up("admin", ["ADD ann UTC", "FOLLOW ann day daily 00:00-24:00 desk mobile"])
    scenario()
  })
}

// Starts the server on a data folder that an earlier build saved, at this date if there's one.
pub fn with_old_data(folder: [(Str, [u8])], date: Str? = none, scenario: fn()) {
  with_server(() => {
    stop_at_once(:shutdown)
    for (name, contents) in folder { write_file("data/{name}", contents) }
    if date is some(then) { set_clock(then) }
    start_again("admin")
    scenario()
  })
}

// ## Requests

// Opens a new connection that has the user's name.
pub fn sign_in(user: Str) { sign_in_as(user, user) }

pub fn sign_in_as(connection: Str, user: Str) {
  expect send(connection, "AUTH {token(user)}") == "OK"
}

// Sends a request on the named connection, which stays open. Returns the reply, which is empty if
// there wasn't one.
pub fn send(connection: Str, request: Str) -> Text {
  write_bytes(connection, "{request}\n", 10s).bytes().utf8_lossy().trim_end()
}

// Sends requests that have to succeed.
pub fn set_up(connection: Str, requests: [Str]) {
  for request in requests { expect send(connection, request) == "OK" }
}

// Returns the word that says why a request was rejected.
pub fn rejection(connection: Str, request: Str) -> Text {
  reply = send(connection, request)
  match reply.words().list()[..] {
    ["ERR", word, ..] => word
    else => "not rejected: {reply}"
  }
}

// Expects SHOW to list this many settings, and to end with this one.
pub fn expect_last_setting(callee: Str, count: Int, line: Str) {
  lines = send("admin", "SHOW {callee}").lines().map(shown => "{shown}")
  expect lines.first() == "OK {count}" and lines.last() == line
}

// ## Calls

pub const rings_ann = "RING desk mobile"

pub fn call_ann() -> Text { send("trunk", "CALL ann +15550100") }

pub fn is_capped(reply: Str) -> Bool { reply.starts_with("BUSY cap ") }
pub fn is_redial(reply: Str) -> Bool { reply.starts_with("BUSY redial ") }

pub fn expect_calls(callee: Str, callers: [Str], reply: Str) {
  for caller in callers { expect send("admin", "CALL {callee} {caller}") == reply }
}

// Calls ann from 100 on the trunk, and expects this reply and one line in the log.
pub fn expect_logged(via: Str, rule: Str, devices: Str, reply: Str) {
  since = checkpoint()
  expect send("trunk", "CALL ann 100 {via}") == reply
  [line] = since.log_lines()[..] else panic("there should be one line")
  expect line.contains(
    "callee=\"ann\" caller=\"100\" user=\"trunk\" rule=\"{rule}\" devices=\"{devices}\" reply=\"{reply}\""
  )
}

// ## Time

pub fn set_clock(date_and_time: Str) {
  target = time.parse(date_and_time) else panic("not a time")
  move_clock(target - Moment.from_ms(checkpoint().at))
}

// The time that has really passed, whatever the date says.
pub fn real_time() -> Duration { Duration.from_ms(checkpoint().since) }

// Waits until just over this long after `began`, so that a wait is rounded up to what's left.
pub fn wait_until(began: Duration, elapsed: Duration) {
  wait(began + elapsed + 100ms - real_time())
}

// ## Restarts

// After a shutdown the server loads a snapshot, and after the others it replays its log.
pub type Stop = shutdown | crash | power_failure

// Leaves the server no time to save anything that it hasn't saved already.
pub fn stop_at_once(how: Stop) {
  match how {
    :shutdown => send_sigterm()
    :crash => kill()
    :power_failure => power_loss()
  }
}

// NOTES.md gives the server a second to notice a new date, and it then has to save it. A shutdown
// does that by itself.
pub fn stop_once_settled(how: Stop) {
  if how is not :shutdown { wait(2s) }
  stop_at_once(how)
}

// Starts the server, and replaces this user's old connection. Any other is left dead.
pub fn start_again(user: Str) {
  close(user)
  start([])
  sign_in(user)
}

pub fn restart_at_once(how: Stop, user: Str) {
  stop_at_once(how)
  start_again(user)
}

pub fn restart_once_settled(how: Stop, user: Str) {
  stop_once_settled(how)
  start_again(user)
}
