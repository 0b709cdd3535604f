// These tests run the real main on a simulated network, disk and clock. Each begins on Monday
// 2027-03-01, just after 09:00 UTC.
import sim
import tasks
import server/scenarios {
  checkpoint, close, day, move_clock, send_sigterm, set_disk_fault, wait, write_bytes,
}
import ./scenes/helpers {
  Stop, rejection, restart_at_once, send, set_up, sign_in, sign_in_as, token, with_ann, with_server,
}

with scenarios

test "callees are added, listed and removed" {
  with_server(() => {
    set_up("admin", ["ADD cy Asia/Tokyo", "ADD bo UTC", "ADD ann Europe/Berlin", "REMOVE bo"])
    expect rejection("admin", "ADD ann UTC") == "exists"
    expect rejection("admin", "ADD di Mars/Olympus") == "bad_zone"
    expect rejection("admin", "REMOVE bo") == "no_callee"
    expect send("admin", "CALLEES") == "OK 2\nann\ncy"
  })
}

test "without a valid token, nothing is run and the connection is closed" {
  with_server(() => {
    reply = write_bytes("stranger", "{each("AUTH wrong", "AUTH", "CALLEES")}\nADD ann UTC\n", 1s)
    expect reply.bytes().starts_with("ERR bad_token ")
    expect reply.is_closed()
    expect send("admin", "CALLEES") == "OK 0"
  })
}

test "a silent stranger is disconnected, and a silent user isn't" {
  with_server(() => {
    expect not write_bytes("stranger", "", 1s).is_closed()
    wait(1h, jumps: 10)
    expect write_bytes("stranger", "", 1s).is_closed()
    expect send("admin", "CALLEES") == "OK 0"
  })
}

test "a stranger has 10 seconds to sign in, and a user has 30 to finish a line" {
  with_server(() => {
    expect not write_bytes("stranger", "", 9s).is_closed()
    expect write_bytes("stranger", "", 2s).is_closed()
    expect not write_bytes("admin", "CALLEES", 29s).is_closed()
    expect write_bytes("admin", "", 2s).is_closed()
  })
}

test "a callee may change only their own settings" {
  with_server(() => {
    set_up("admin", ["ADD ann UTC", "ADD bo UTC", "ZONE bo Europe/Lisbon"])
    sign_in("ann")
    set_up("ann", ["ZONE ann Europe/Berlin"])
    for request in [
      "ZONE bo UTC", "ZONE nobody UTC", "DROP bo work", "ADD cy UTC", "REMOVE ann", "CALLEES",
    ] {
      expect rejection("ann", request) == "forbidden"
    }
  })
}

test "when two clients add the same callee at once, only one succeeds" {
  with_server(() => {
    for name in ["a", "b"] { sign_in_as(name, "admin") }
    replies = simulate(only: [], () => tasks.map(["a", "b"], name => send(name, "ADD ann UTC")))
    expect replies.sorted() == ["ERR exists there's already a callee of that name", "OK"]
  })
}

test "a change that can't be saved is refused, and isn't seen afterward" {
  with_server(() => {
    set_disk_fault(:full)
    expect rejection("admin", "ADD ann UTC") == "down"
    expect send("admin", "CALLEES") == "OK 0"
  })
}

test "a change whose sync fails is answered as unsure" {
  with_server(() => {
    set_disk_fault(:error)
    expect rejection("admin", "ADD ann UTC") == "unsure"
  })
}

test "whatever fails, a confirmed change is kept" {
  with_server(() => {
    reply = simulate(() => send("admin", "ADD ann UTC"))
    restart_at_once(:power_failure, "admin")
    listing = send("admin", "CALLEES")
    expect listing == "OK 1\nann" or (listing == "OK 0" and reply != "OK")
  })
}

test "a shutdown doesn't wait for an idle client" {
  with_server(() => {
    set_up("admin", ["ADD ann UTC"])
    since = checkpoint()
    send_sigterm()
    expect since.exit_codes() == [0]
    expect checkpoint().at - since.at < 1000
  })
}

// ## Sharing the connections

// Ann has two tokens.
table Holder | user: Str {
  admin      | "admin"
  trunk      | "trunk"
  ann_desk   | "ann"
  ann_mobile | "ann"
}

type Room = Int where 1 <= it <= 6

fn with_room_for(room: Room, scenario: fn()) {
  tokens = Holder.all.map(holder => "{holder.user}:{token(holder.name)}").join(",")
  scenarios.run(
    () => {
      run(listener.Options { ..talk.options, max_connections: room }) catch _ { return 1 }
      0
    },
    settings: ["--listen", "127.0.0.1:8090", "TOKENS={tokens}"],
    scenario,
  )
}

// Returns whether the connection got in. If it didn't, it has to have been told so and closed.
fn gets_in(connection: Str, holder: Holder) -> Bool {
  reply = write_bytes(connection, "AUTH {token(holder.name)}\n", 10s)
  if reply.bytes() == "OK\n" { return true }
  expect reply.bytes().starts_with("ERR full ") and reply.is_closed()
  close(connection)
  false
}

type Ending = hang_up | hang_up_in_a_line | no_command | long_line | slow_line | panic

fn end_connection(connection: Str, how: Ending) {
  match how {
    :hang_up => {}
    :hang_up_in_a_line => expect not write_bytes(connection, "CALL", 1s).is_closed()
    :no_command => expect write_bytes(connection, "HELLO\n", 1s).is_closed()
    :long_line => expect write_bytes(connection, "x".repeat(16_385) + "\n", 1s).is_closed()
    :slow_line => expect write_bytes(connection, "CALL", 31s).is_closed()
    :panic => {
      sim.allow_panics(1)          // README.md says that a call under such a date panics.
      move_clock(day * 7 * -4000)  // to 1950
      expect write_bytes(connection, "CALL ann 100\n", 1s).is_closed()
      move_clock(day * 7 * 4000)
    }
  }

  close(connection)
  wait(100ms)
}

type ConnectionStep = sign_in(Holder) | sign_in_until_refused(Holder) | end(which: u8, how: Ending)

test "a token gets in exactly when it holds under half of the room, and some is free" (
  room: Room,
  steps: [ConnectionStep; 10],
) {
  set_time_limit(120s)
  with_room_for(room, () => {
    var open = List<(Text, Holder)>()
    for at, step in steps {
      match step {
        :sign_in(holder) | :sign_in_until_refused(holder) => loop {
          connection = "c{at}-{open.size}"
          has_place = open.size < room and 2 * open.count(((_, other)) => other == holder) < room
          expect gets_in(connection, holder) == has_place
          if has_place { open.push((connection, holder)) }
          if not has_place or step is :sign_in(_) { break }
        }
        :end(which, how) => if not open.is_empty() {
          end_connection(open.remove(Int(which) % open.size).0, how)
        }
      }
    }

    for (connection, _) in open { expect send(connection, "CALENDARS") == "OK 0" }
  })
}

test "a connection gives back one place, however it ends" {
  with_room_for(4, () => {
    expect gets_in("a", :admin) and gets_in("b", :admin)
    end_connection("a", each(Ending.all))
    expect gets_in("c", :admin)
    expect not gets_in("d", :admin)
  })
}

test "when one token signs in many times at once, only its share get in" {
  with_room_for(5, () => {
    phones = ["a", "b", "c", "d", "e"]
    results = simulate(only: [], () => tasks.map(phones, name => gets_in(name, :ann_desk)))
    expect results.count(is_in => is_in) == 3
    expect gets_in("mobile", :ann_mobile) and gets_in("trunk", :trunk)
  })
}

// ## Looking at a schedule

test "a callee's settings are shown as the commands that make them, and outlast a restart" {
  with_server(() => {
    settings = [
      "ZONE ann Europe/Berlin",
      "CAP ann 3 120",
      "DIVERT ann sip:voicemail@example.com",
      "OBSERVE ann de",
      "BREAKTHROUGH ann pager mobile",
      "FOLLOW ann work mon,tue,fri 09:00-24:00 desk mobile",
      "DND ann night daily 22:00-07:00",
    ]
    set_up("admin", ["ADD ann UTC", "HOLIDAYS de 12-25 2027-03-29"])
    expect send("admin", "SHOW ann") == "OK 2\nZONE ann UTC\nCAP ann 10 60"
    set_up("admin", settings)

    restart_at_once(each(Stop.shutdown, Stop.crash), "admin")
    sign_in("ann")
    expect send("ann", "SHOW ann") == "OK 7\n{settings.join("\n")}"
    expect send("ann", "CALENDAR de") == "OK 2\n12-25\n2027-03-29"
  })
}

test "a change of one setting leaves the others alone" {
  with_server(() => {
    var settings: List<Text> = [
      "ZONE ann Europe/Berlin",
      "CAP ann 3 120",
      "DIVERT ann voicemail",
      "OBSERVE ann de",
      "BREAKTHROUGH ann pager",
      "FOLLOW ann work daily 09:00-17:00 desk",
      "DND ann night daily 22:00-07:00",
    ]
    changes: List<Text> = [
      "ZONE ann Asia/Tokyo",
      "CAP ann 4 30",
      "DIVERT ann reception",
      "OBSERVE ann jp",
      "BREAKTHROUGH ann bedside",
      "FOLLOW ann work mon 10:00-11:00 mobile",
      "DND ann night sun 23:00-06:00",
    ]
    set_up("admin", ["ADD ann UTC", "HOLIDAYS de 12-25", "HOLIDAYS jp 01-01"])
    for request in settings { set_up("admin", [request]) }
    for at, change in changes {
      set_up("admin", [change])
      settings[at] = change
      expect send("admin", "SHOW ann") == "OK 7\n{settings.join("\n")}"
    }
  })
}

test "nobody but the administrator sees another's schedule" {
  with_ann(() => {
    sign_in("bo")
    for request in ["SHOW ann", "PREVIEW ann 2027-03-01T10:00"] {
      expect rejection("bo", request) == "forbidden"
    }
  })
}

test "a colleague can't set another's caller entries or redial cap" {
  with_ann(() => {
    shown = send("admin", "SHOW ann")
    sign_in("bo")
    expect rejection("bo", "CALLER ann 100 block") == "forbidden"
    expect rejection("bo", "REDIAL ann 1 60") == "forbidden"
    expect send("admin", "SHOW ann") == shown
  })
}

test "a refusal is the same whether or not the other callee exists" {
  with_ann(() => {
    sign_in("bo")
    for request in [
      "SHOW _",
      "PREVIEW _ 2027-03-01T10:00",
      "PREVIEW _ 2027-03-01T10:00 100",
      "ADD _ UTC",
      "REMOVE _",
      "ZONE _ UTC",
      "DROP _ work",
      "FOLLOW _ work daily 09:00-17:00 desk",
      "DND _ work daily 09:00-17:00",
      "BREAKTHROUGH _ desk",
      "OBSERVE _",
      "OBSERVE _ de",
      "CAP _ 1 60",
      "DIVERT _",
      "DIVERT _ bo",
      "REDIAL _",
      "REDIAL _ 1 60",
      "CALLER _ 100",
      "CALLER _ 100 block",
      "HERE _",
      "HERE _ 2027-03-01T10:00 lobby",
    ] {
      for name in ["ann", "nobody"] {
        expect send("bo", request.replace("_", name))
          == "ERR forbidden this token doesn't allow that"
      }
    }
  })
}
