// Scenes about connections. They're here because some call main's private `run`, to give the server
// less room. The other scenes are in scenes/, and scenes/helpers.tests says how one begins.
import sim
import tasks
import server/scenarios { checkpoint, close, day, move_clock, send_sigterm, wait, write_bytes }
import ./scenes/helpers { send, set_up, sign_in, token, with_server }

with scenarios

// ## Signing in and staying connected

test "without a valid token, nothing is run and the connection is closed" {
  with_server(() => {
    reply = write_bytes("stranger", "{each("AUTH wrong", "AUTH", "CALLEES")}\nADD ann UTC\n", 1s)
    expect reply.bytes().starts_with("ERR bad_token ")
    expect reply.is_closed()
    expect send("admin", "CALLEES") == "OK 0"
  })
}

test "a silent stranger is disconnected, and a silent user isn't" {
  with_server(() => {
    expect not write_bytes("stranger", "", 1s).is_closed()
    wait(1h, jumps: 10)
    expect write_bytes("stranger", "", 1s).is_closed()
    expect send("admin", "CALLEES") == "OK 0"
  })
}

test "a stranger has 10 seconds to sign in, and a user has 30 to finish a line" {
  with_server(() => {
    expect not write_bytes("stranger", "", 9s).is_closed()
    expect write_bytes("stranger", "", 2s).is_closed()
    expect not write_bytes("admin", "CALLEES", 29s).is_closed()
    expect write_bytes("admin", "", 2s).is_closed()
  })
}

test "a shutdown doesn't wait for an idle client" {
  with_server(() => {
    set_up("admin", ["ADD ann UTC"])
    since = checkpoint()
    send_sigterm()
    expect since.exit_codes() == [0]
    expect checkpoint().at - since.at < 1000
  })
}

// ## Sharing the connections

// Ann has two tokens.
table Holder | user: Str {
  admin      | "admin"
  trunk      | "trunk"
  ann_desk   | "ann"
  ann_mobile | "ann"
}

type Room = Int where 1 <= it <= 6

fn with_room_for(room: Room, scenario: fn()) {
  tokens = Holder.all.map(holder => "{holder.user}:{token(holder.name)}").join(",")
  scenarios.run(
    () => {
      run(listener.Options { ..talk.options, max_connections: room }) catch _ { return 1 }
      0
    },
    settings: ["--listen", "127.0.0.1:8090", "TOKENS={tokens}"],
    scenario,
  )
}

// Returns whether the connection got in. If it didn't, it has to have been told so and closed.
fn gets_in(connection: Str, holder: Holder) -> Bool {
  reply = write_bytes(connection, "AUTH {token(holder.name)}\n", 10s)
  if reply.bytes() == "OK\n" { return true }
  expect reply.bytes().starts_with("ERR full ") and reply.is_closed()
  close(connection)
  false
}

type Ending = hang_up | hang_up_in_a_line | no_command | long_line | slow_line | panic

fn end_connection(connection: Str, how: Ending) {
  match how {
    :hang_up => {}
    :hang_up_in_a_line => expect not write_bytes(connection, "CALL", 1s).is_closed()
    :no_command => expect write_bytes(connection, "HELLO\n", 1s).is_closed()
    :long_line => expect write_bytes(connection, "x".repeat(16_385) + "\n", 1s).is_closed()
    :slow_line => expect write_bytes(connection, "CALL", 31s).is_closed()
    :panic => {
      sim.allow_panics(1)          // README.md says that a call under such a date panics.
      move_clock(day * 7 * -4000)  // to 1950
      expect write_bytes(connection, "CALL ann 100\n", 1s).is_closed()
      move_clock(day * 7 * 4000)
    }
  }

  close(connection)
  wait(100ms)
}

type ConnectionStep = sign_in(Holder) | sign_in_until_refused(Holder) | end(which: u8, how: Ending)

test "a token gets in exactly when it holds under half of the room, and some is free" (
  room: Room,
  steps: [ConnectionStep; 10],
) {
  set_time_limit(120s)
  with_room_for(room, () => {
    var open = List<(Text, Holder)>()
    for at, step in steps {
      match step {
        :sign_in(holder) | :sign_in_until_refused(holder) => loop {
          connection = "c{at}-{open.size}"
          has_place = open.size < room and 2 * open.count(((_, other)) => other == holder) < room
          expect gets_in(connection, holder) == has_place
          if has_place { open.push((connection, holder)) }
          if not has_place or step is :sign_in(_) { break }
        }
        :end(which, how) => if not open.is_empty() {
          end_connection(open.remove(Int(which) % open.size).0, how)
        }
      }
    }

    for (connection, _) in open { expect send(connection, "CALENDARS") == "OK 0" }
  })
}

test "a connection gives back one place, however it ends" {
  with_room_for(4, () => {
    expect gets_in("a", :admin) and gets_in("b", :admin)
    end_connection("a", each(Ending.all))
    expect gets_in("c", :admin)
    expect not gets_in("d", :admin)
  })
}

test "when one token signs in many times at once, only its share get in" {
  with_room_for(5, () => {
    phones = ["a", "b", "c", "d", "e"]
    results = simulate(only: [], () => tasks.map(phones, name => gets_in(name, :ann_desk)))
    expect results.count(is_in => is_in) == 3
    expect gets_in("mobile", :ann_mobile) and gets_in("trunk", :trunk)
  })
}
