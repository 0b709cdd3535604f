// Diverts, forwarded calls and loops.
import server/scenarios
import ./helpers {
  call_ann, expect_logged, real_time, rejection, rings_ann, send, set_clock, set_up, sign_in,
  wait_until, with_ann, with_ann_all_day, with_server,
}

with scenarios

test "with a divert, a call that rings nothing is sent on, with the reason" {
  with_ann(() => {
    set_up("admin", ["CAP ann 1 60", "DIVERT ann voicemail"])
    expect call_ann() == rings_ann
    expect call_ann() == "DIVERT voicemail cap 60"
    set_clock("2027-03-01T23:00:00+01:00")
    expect call_ann() == "DIVERT voicemail unavailable"
    set_up("admin", ["DND ann night daily 22:00-07:00"])
    expect call_ann() == "DIVERT voicemail dnd"
    set_up("admin", ["DIVERT ann"])
    expect call_ann() == "BUSY dnd"
  })
}

test "callees who divert to each other, or to themselves, end in busy" {
  with_ann(() => {
    set_up("admin", ["ADD bo UTC", "ADD cy UTC", "DIVERT bo cy", "DIVERT cy bo"])
    expect send("trunk", "CALL bo 100") == "DIVERT cy unavailable"
    expect send("trunk", "CALL cy 100 bo") == "BUSY unavailable"
    set_up("admin", ["DIVERT bo bo"])
    expect send("trunk", "CALL bo 100") == "BUSY unavailable"
  })
}

test "a call that comes back to a callee neither rings nor counts" {
  with_ann(() => {
    set_up("admin", ["CAP ann 1 60", "DIVERT ann voicemail"])
    expect send("trunk", "CALL ann 100 ann mobile") == "BUSY loop"
    expect send("trunk", "CALL ann 100 bo") == rings_ann
  })
}

test "a device that forwarded a call is left out, and with none left it's a loop that doesn't count" {
  with_ann_all_day(() => {
    set_up("admin", ["CAP ann 2 3600", "DIVERT ann voicemail"])
    sign_in("trunk")
    began = real_time()
    expect_logged("desk", "follow:day", "mobile", "RING mobile")
    for _ in 0..20 { expect_logged("mobile desk", "follow:day", "", "BUSY loop") }
    expect send("admin", "CALL ann mum") == "RING desk mobile"
    expect send("admin", "CALL ann 1 mobile desk") == "BUSY loop"
    wait_until(began, 10s)
    expect send("admin", "CALL ann 1 desk") == "DIVERT voicemail cap 3590"
  })
}

test "a device is only left out if the via spells it exactly, and not for being the caller" {
  with_ann_all_day(() => {
    expect send("admin", "CALL ann desk") == "RING desk mobile"
    expect send("admin", "CALL ann 1 Desk") == "RING desk mobile"
    expect send("admin", "CALL ann 1 desk desk") == "RING mobile"
  })
}

test "HERE or the breakthrough list is chosen before any device is left out" {
  with_ann_all_day(() => {
    sign_in("trunk")
    set_up("admin", ["HERE ann 2099-01-01T00:00 room12"])
    expect_logged("room12", "here", "", "BUSY loop")
    expect_logged("desk", "here", "room12", "RING room12")
    set_up("admin", ["BREAKTHROUGH ann pager bell", "DND ann all daily 00:00-24:00"])
    expect_logged("pager", "dnd:all", "bell", "RING bell")
    expect_logged("room12", "dnd:all", "pager bell", "RING pager bell")
    expect_logged("bell pager", "dnd:all", "", "BUSY loop")
    set_up("admin", ["CALLER ann 100 hush"])
    expect_logged("bell pager", "dnd:all", "", "BUSY dnd")
    set_up("admin", ["CALLER ann 100 block"])
    expect_logged("bell pager", "block:100", "", "BUSY blocked")
  })
}

test "a loop is seen wherever it is in a long via" {
  with_ann(() => {
    set_up("admin", ["DROP ann work", "DIVERT ann voicemail"])
    others = each(0..=20)
    for (seen, reply) in [
      ("ann", "BUSY loop"),
      ("voicemail", "BUSY unavailable"),
      ("bo", "DIVERT voicemail unavailable"),
    ] {
      via = "{"cy ".repeat(others)}{seen}{" di".repeat(20 - others)}"
      expect send("trunk", "CALL ann 100 {via}") == reply
    }
  })
}

test "a callee's divert can't be one of their devices, whichever is set first" {
  with_server(() => {
    set_up("admin", [
      "ADD ann UTC",
      "FOLLOW ann all daily 00:00-24:00 desk mobile",
      "BREAKTHROUGH ann pager",
    ])
    for request in ["DIVERT ann mobile", "DIVERT ann pager"] {
      expect rejection("admin", request) == "own_device"
    }

    set_up("admin", ["DIVERT ann voicemail"])
    shown = send("admin", "SHOW ann")
    for request in [
      "FOLLOW ann late sun 20:00-21:00 home voicemail",
      "BREAKTHROUGH ann voicemail",
    ] {
      expect rejection("admin", request) == "own_device"
    }

    expect send("admin", "SHOW ann") == shown

    // A device that's no longer named is free, and ann's divert isn't bo's.
    set_up("admin", [
      "FOLLOW ann all daily 00:00-24:00 desk",
      "DIVERT ann mobile",
      "ADD bo UTC",
      "FOLLOW bo all daily 00:00-24:00 mobile",
    ])
  })
}

test "a call isn't diverted to its own caller" {
  with_server(() => {
    set_up("admin", ["ADD cy UTC", "DIVERT cy bo"])
    expect send("admin", "CALL cy bo") == "BUSY unavailable"
    expect send("admin", "CALL cy 100") == "DIVERT bo unavailable"
  })
}
