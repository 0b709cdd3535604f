// These tests run the real main on a simulated network, disk and clock. Each begins on Monday
// 2027-03-01, just after 09:00 UTC.
import tasks
import server/scenarios { checkpoint, power_loss, send_sigterm, set_disk_fault, start, write_bytes }

with scenarios

fn with_server(scenario: fn()) {
  scenarios.run(main, settings: ["--listen", "127.0.0.1:8090"], scenario)
}

// Sends a request on the named connection, which stays open. Returns the reply, which is empty if
// there wasn't one.
fn send(connection: Str, request: Str) -> Text {
  write_bytes(connection, "{request}\n", 10s).bytes().utf8_lossy().trim_end()
}

// Sends requests that have to succeed.
fn set_up(connection: Str, requests: [Str]) {
  for request in requests { expect send(connection, request) == "OK" }
}

// Returns the word that says why a request was rejected.
fn rejection(connection: Str, request: Str) -> Text {
  reply = send(connection, request)
  match reply.words().list()[..] {
    ["ERR", word, ..] => word
    else => "not rejected: {reply}"
  }
}

test "callees are added, listed and removed" {
  with_server(() => {
    set_up("admin", ["ADD cy Asia/Tokyo", "ADD bo UTC", "ADD ann Europe/Berlin", "REMOVE bo"])
    expect rejection("admin", "ADD ann UTC") == "exists"
    expect rejection("admin", "ADD di Mars/Olympus") == "bad_zone"
    expect rejection("admin", "REMOVE bo") == "no_callee"
    expect send("admin", "CALLEES") == "OK 2\nann\ncy"
  })
}

test "a line that isn't a command closes the connection, and the lines after it aren't run" {
  with_server(() => {
    reply = write_bytes("stranger", "HELLO\nADD ann UTC\n", 1s)
    expect reply.bytes() == "ERR unknown there's no such command\n"
    expect reply.is_closed()
    expect send("admin", "CALLEES") == "OK 0"
  })
}

test "when two clients add the same callee at once, only one succeeds" {
  with_server(() => {
    replies = simulate(only: [], () => tasks.map(["a", "b"], name => send(name, "ADD ann UTC")))
    expect replies.sorted() == ["ERR exists there's already a callee of that name", "OK"]
  })
}

test "a change that can't be saved is refused, and isn't seen afterward" {
  with_server(() => {
    set_disk_fault(:full)
    expect rejection("admin", "ADD ann UTC") == "down"
    expect send("admin", "CALLEES") == "OK 0"
  })
}

test "whatever fails, a confirmed change is kept" {
  with_server(() => {
    reply = simulate(() => send("admin", "ADD ann UTC"))
    power_loss()
    start([])
    listing = send("later", "CALLEES")
    expect listing == "OK 1\nann" or (listing == "OK 0" and reply != "OK")
  })
}

test "a shutdown doesn't wait for an idle client" {
  with_server(() => {
    set_up("admin", ["ADD ann UTC"])
    since = checkpoint()
    send_sigterm()
    expect since.exit_codes() == [0]
    expect checkpoint().at - since.at < 1000
  })
}
