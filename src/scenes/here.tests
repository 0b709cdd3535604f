// HERE, which rings other devices until a given time.
import tasks
import server/scenarios { checkpoint, set_disk_fault, wait, write_bytes }
import ./helpers {
  Stop, call_ann, expect_last_setting, expect_logged, is_capped, is_redial, real_time, rejection,
  restart_once_settled, rings_ann, send, set_clock, set_up, sign_in, wait_until, with_ann,
  with_server,
}

with scenarios

fn put_ann_in_room_12() {
  set_up("admin", [
    "ADD ann Europe/Berlin",
    "FOLLOW ann work mon-fri 09:00-17:00 desk",
    "HERE ann 2027-03-01T15:00 room12 mobile",
  ])
}

test "a preview gives HERE's devices at any time before its end, and the schedule's from then on" {
  with_server(() => {
    put_ann_in_room_12()
    for (when, reply) in [
      ("2027-03-01T08:00", "OK 2027-03-01T07:00:00.000Z here room12 mobile"),
      ("2027-03-01T14:59:59", "OK 2027-03-01T13:59:59.000Z here room12 mobile"),
      ("2027-03-01T15:00", "OK 2027-03-01T14:00:00.000Z follow:work desk"),
      ("2027-03-01T13:59:59.999999Z", "OK 2027-03-01T13:59:59.999999Z here room12 mobile"),
      ("1970-01-01T00:00:00Z", "OK 1970-01-01T00:00:00.000Z here room12 mobile"),
    ] {
      expect send("admin", "PREVIEW ann {when}") == reply
    }
  })
}

test "HERE runs out by itself, by the machine's date" {
  with_server(() => {
    put_ann_in_room_12()
    set_clock("2027-03-01T14:59:58+01:00")
    expect send("admin", "CALL ann 100") == "RING room12 mobile"
    wait(2s)
    expect send("admin", "CALL ann 100") == "RING desk"
    set_clock("2027-03-01T14:00:00+01:00")
    expect send("admin", "CALL ann 100") == "RING room12 mobile"
  })
}

test "a HERE that runs out between a call's query and its command doesn't choose the devices" {
  with_ann(() => {
    set_up("admin", ["HERE ann 2027-03-01T15:00 room12"])
    set_clock("2027-03-01T14:59:59+01:00")

    // The query finds the room, and then waits for a change to be saved until after 15:00.
    set_disk_fault(:slow(2s))
    expect write_bytes("admin", "ADD bo UTC\n", 100ms).bytes().is_empty()
    expect call_ann() == rings_ann
  })
}

test "loops, blocks and the cap hold under HERE, and through a kill, until it's replaced" {
  with_server(() => {
    set_up("admin", ["ADD bo UTC", "DIVERT bo voicemail", "CAP bo 2 600", "CALLER bo 666 block"])
    expect send("admin", "CALL bo 100") == "DIVERT voicemail unavailable"
    sign_in("bo")
    set_up("bo", ["HERE bo 2099-01-01T00:00:00Z room7"])
    since = checkpoint()
    began = real_time()
    expect send("admin", "CALL bo 100") == "RING room7"
    expect since.was_logged(`rule="here" devices="room7" reply="RING room7"`)
    expect send("admin", "CALL bo 666") == "BUSY blocked"
    expect send("admin", "CALL bo 100 bo") == "BUSY loop"

    restart_once_settled(:crash, "admin")
    wait_until(began, 10s)
    expect send("admin", "CALL bo 200") == "RING room7"
    expect send("admin", "CALL bo 300") == "DIVERT voicemail cap 590"

    set_up("admin", [
      "CAP bo 100 600",
      "FOLLOW bo all daily 00:00-24:00 desk",
      "HERE bo 2020-01-01T00:00 room7",
    ])
    expect send("admin", "CALL bo 100") == "RING desk"
    shown = send("admin", "SHOW bo")
    expect shown.starts_with("OK 6\n")
    expect shown.ends_with("\nCALLER bo 666 block\nHERE bo 2020-01-01T00:00:00.000Z room7")
    set_up("admin", ["HERE bo", "HERE bo"])
    expect_last_setting("bo", 5, "CALLER bo 666 block")
  })
}

test "during do-not-disturb or a holiday, HERE applies only if all of its devices break through" {
  with_ann(() => {
    (quiet, rule) =
      each(("DND ann nap daily 10:00-11:00", "dnd:nap"), ("OBSERVE ann de", "holiday"))
    set_up("admin", ["HOLIDAYS de 03-01", "HERE ann 2099-01-01T00:00 room12 mobile", quiet])
    expect_logged("", rule, "", "BUSY dnd")
    set_up("admin", ["BREAKTHROUGH ann pager mobile"])
    expect_logged("", rule, "pager mobile", "RING pager mobile")
    expect send("admin", "PREVIEW ann 2027-03-01T10:30")
      == "OK 2027-03-01T09:30:00.000Z {rule} pager mobile"
    set_up("admin", ["BREAKTHROUGH ann pager mobile room12"])
    expect_logged("", "here", "room12 mobile", "RING room12 mobile")

    // A hushed caller gets through to HERE only outside those times.
    set_up("admin", ["CALLER ann 100 hush"])
    expect_logged("", rule, "", "BUSY dnd")
    set_clock("2027-03-02T03:00:00+01:00")
    expect_logged("", "here", "room12 mobile", "RING room12 mobile")
  })
}

test "setting or clearing HERE frees no ring under either cap" {
  with_ann(() => {
    set_up("admin", ["CAP ann 2 600", "REDIAL ann 1 3600"])
    expect send("trunk", "CALL ann 100") == rings_ann
    set_up("admin", ["HERE ann 2099-01-01T00:00 room12"])
    expect is_redial(send("trunk", "CALL ann 100"))
    expect send("trunk", "CALL ann 200") == "RING room12"
    set_up("admin", ["HERE ann"])
    expect is_redial(send("trunk", "CALL ann 200"))
    expect is_capped(send("trunk", "CALL ann 300"))
  })
}

test "HERE's time is read once, in the zone of the moment, and a bad HERE changes nothing" {
  with_server(() => {
    put_ann_in_room_12()
    set_up("admin", ["HERE ann 2027-03-28T02:30 lobby"])
    expect_last_setting("ann", 4, "HERE ann 2027-03-28T01:00:00.000Z lobby")
    shown = "HERE ann 2027-10-31T00:30:00.000Z lobby"
    for request in ["HERE ann 2027-10-31T02:30 lobby", "ZONE ann America/New_York", shown] {
      set_up("admin", [request])
      expect_last_setting("ann", 4, shown)
    }

    settings = send("admin", "SHOW ann")
    for (request, word) in [
      ("HERE ann 2027-02-30T10:00 lobby", "bad_time"),
      ("HERE ann 8999-12-31T23:59 lobby", "bad_time"),  // It's 9000 in UTC by then.
      ("HERE ann 1969-12-31T23:59:59Z lobby", "bad_time"),
      ("HERE ann 2027-03-01T10:00", "arguments"),
      ("HERE", "arguments"),
      ("HERE ann 2027-03-01T10:00 lobby lobby", "bad_devices"),
      ("HERE ann 2027-03-01T10:00 Büro", "bad_address"),
      ("HERE nobody", "no_callee"),
    ] {
      expect rejection("admin", request) == word
    }

    sign_in("bo")
    expect rejection("bo", "HERE ann") == "forbidden"
    expect send("admin", "SHOW ann") == settings
  })
}

test "HERE keeps its instant through a new zone and a restart, and stays cleared through another" {
  with_server(() => {
    how = each(Stop.all)
    put_ann_in_room_12()
    set_up("admin", ["ZONE ann Asia/Tokyo"])
    restart_once_settled(how, "admin")
    expect_last_setting("ann", 4, "HERE ann 2027-03-01T14:00:00.000Z room12 mobile")
    set_up("admin", ["HERE ann"])
    restart_once_settled(how, "admin")
    expect_last_setting("ann", 3, "FOLLOW ann work mon,tue,wed,thu,fri 09:00-17:00 desk")
  })
}

test "a HERE device can't be the divert, whichever is set first and whatever its time" {
  with_ann(() => {
    until = each("2099-01-01T00:00", "2020-01-01T00:00")
    set_up("admin", ["DIVERT ann voicemail", "HERE ann {until} room12 lobby"])
    shown = send("admin", "SHOW ann")
    for request in ["HERE ann {until} room12 voicemail", "DIVERT ann lobby"] {
      expect rejection("admin", request) == "own_device"
    }

    expect send("admin", "SHOW ann") == shown
    set_up("admin", [each("HERE ann", "HERE ann {until} room12"), "DIVERT ann lobby"])
  })
}

test "when a HERE and a divert name one device at once, only one is accepted" {
  with_ann(() => {
    sign_in("ann")
    requests = [("ann", "HERE ann 2099-01-01T00:00 lobby"), ("admin", "DIVERT ann lobby")]
    replies = simulate(only: [], () => tasks.map(requests, ((user, line)) => send(user, line)))
    expect replies.count(reply => reply == "OK") == 1
    expect replies.count(reply => reply.starts_with("ERR own_device ")) == 1
  })
}
