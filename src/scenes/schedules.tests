// Follow-me rules, do-not-disturb and holidays.
import server/scenarios { set_disk_fault, write_bytes }
import ./helpers {
  call_ann, rejection, rings_ann, send, set_clock, set_up, sign_in, with_ann, with_ann_all_day,
}

with scenarios

// ## Rules

test "calls follow a callee through the day, in their own zone" {
  with_ann(() => {
    expect call_ann() == "RING desk mobile"
    set_up("admin", ["ZONE ann Asia/Tokyo"])
    expect call_ann() == "RING mobile"
    set_clock("2027-03-01T22:00:00+09:00")
    expect call_ann() == "BUSY unavailable"
    expect rejection("trunk", "CALL nobody +15550100") == "no_callee"
  })
}

test "a malformed rule is rejected, and the old one stays" {
  with_ann(() => {
    expect rejection("admin", "FOLLOW ann work mon-fri 09:00-17:00") == "arguments"
    expect rejection("admin", "FOLLOW ann work mon-fri 9-17 lobby") == "bad_period"
    expect rejection("admin", "FOLLOW ann work mon-fri 09:00-17:00 lobby lobby") == "bad_devices"
    expect rejection("admin", "FOLLOW ann Work mon-fri 09:00-17:00 lobby") == "bad_name"
    expect call_ann() == "RING desk mobile"
    set_up("admin", ["DROP ann work"])
    expect call_ann() == "BUSY unavailable"
  })
}

test "a rule can't take the name of one of the other kind, until that's dropped" {
  with_ann_all_day(() => {
    set_up("admin", [
      "BREAKTHROUGH ann pager",
      "DIVERT ann voicemail",
      "DND ann night daily 22:00-07:00",
    ])
    shown = send("admin", "SHOW ann")
    for request in [
      "FOLLOW ann night fri 18:00-20:00 mobile",
      "FOLLOW ann night fri 18:00-20:00 voicemail",
      "DND ann day sun 00:00-24:00",
    ] {
      expect rejection("admin", request) == "other_kind"
    }

    expect send("admin", "SHOW ann") == shown
    expect send("admin", "PREVIEW ann 2027-03-01T23:00")
      == "OK 2027-03-01T23:00:00.000Z dnd:night pager"
    set_up("admin", [
      "DND ann night daily 23:00-06:00",
      "DROP ann night",
      "FOLLOW ann night fri 18:00-20:00 mobile",
    ])
  })
}

test "during do-not-disturb, only breakthrough devices ring" {
  with_ann(() => {
    set_up("admin", ["DND ann night daily 21:00-07:00"])
    set_clock("2027-03-01T21:30:00+01:00")
    expect call_ann() == "BUSY dnd"
    set_up("admin", ["BREAKTHROUGH ann pager bedside"])
    expect call_ann() == "RING pager bedside"
    set_up("admin", ["BREAKTHROUGH ann"])
    expect call_ann() == "BUSY dnd"
  })
}

test "do-not-disturb that's set between a call's query and its command still holds" {
  with_ann(() => {
    set_up("admin", ["BREAKTHROUGH ann pager"])
    sign_in("ann")

    // The query finds the desk, and then waits for the first change to be saved.
    set_disk_fault(:slow(2s))
    expect write_bytes("admin", "ADD bo UTC\n", 100ms).bytes().is_empty()
    expect write_bytes("trunk", "CALL ann 100\n", 100ms).bytes().is_empty()
    expect send("ann", "DND ann nap daily 10:00-11:00") == "OK"
    expect write_bytes("trunk", "", 10s).bytes() == "RING pager\n"
  })
}

// ## Gaps and overlaps

// In Berlin, 02:00 to 03:00 is skipped on 2027-03-28, and repeated on 2027-10-31.
test "hours that end in a gap end as the clocks jump" {
  with_ann(() => {
    set_up("admin", [
      "DND ann night daily 22:00-02:30",
      "FOLLOW ann early daily 02:30-06:00 bakery",
    ])
    set_clock("2027-03-28T01:59:58+01:00")
    expect call_ann() == "BUSY dnd"
    set_clock("2027-03-28T03:00:00+02:00")
    expect call_ann() == "RING bakery"
  })
}

test "hours that lie wholly inside a gap don't happen that day" {
  with_ann_all_day(() => {
    set_up("admin", ["ZONE ann Europe/Berlin", "DND ann nap sun 02:10-02:50"])
    expect send("admin", "PREVIEW ann 2027-03-28T02:30")
      == "OK 2027-03-28T01:00:00.000Z follow:day desk mobile"
    expect send("admin", "PREVIEW ann 2027-04-04T02:30") == "OK 2027-04-04T00:30:00.000Z dnd:nap"
  })
}

test "hours that end in an overlap end the first time, and don't come back" {
  with_ann(() => {
    set_up("admin", ["FOLLOW ann late daily 22:00-02:30 bar", "DND ann night daily 02:30-09:00"])
    set_clock("2027-10-31T02:29:58+02:00")
    expect call_ann() == "RING bar"
    set_clock("2027-10-31T02:30:00+02:00")
    expect call_ann() == "BUSY dnd"
    set_clock("2027-10-31T02:10:00+01:00")
    expect call_ann() == "BUSY dnd"
  })
}

test "a preview resolves a local time, and rings nothing" {
  with_ann(() => {
    set_up("admin", ["CAP ann 1 60", "DND ann night daily 22:00-02:30"])
    sign_in("ann")
    for (when, reply) in [
      ("2027-03-01T10:00", "OK 2027-03-01T09:00:00.000Z follow:work desk mobile"),
      ("2027-03-28T02:15", "OK 2027-03-28T01:00:00.000Z none"),
      ("2027-10-31T02:15", "OK 2027-10-31T00:15:00.000Z dnd:night"),
      ("2027-10-31T02:15:00+01:00", "OK 2027-10-31T01:15:00.000Z none"),
      ("8999-12-31T23:59", "OK 8999-12-31T22:59:00.000Z dnd:night"),
    ] {
      expect send("ann", "PREVIEW ann {when}") == reply
    }

    for when in ["tomorrow", "1970-01-01T00:00", "9999-12-31T23:59:59Z"] {
      expect rejection("ann", "PREVIEW ann {when}") == "bad_time"
    }

    expect call_ann() == rings_ann
  })
}

// ## Holidays

test "a holiday is do-not-disturb from midnight to midnight, in the callee's zone" {
  with_ann(() => {
    set_up("admin", [
      "HOLIDAYS jp 01-01 2027-03-22",
      "ZONE ann Asia/Tokyo",
      "OBSERVE ann jp",
      "FOLLOW ann always daily 00:00-24:00 lobby",
      "BREAKTHROUGH ann pager",
    ])
    for (at, reply) in [
      ("2027-03-21T23:59:58+09:00", "RING lobby"),
      ("2027-03-22T00:00:00+09:00", "RING pager"),
      ("2027-03-22T23:59:58+09:00", "RING pager"),
      ("2027-03-23T00:00:00+09:00", "RING lobby"),
      ("2028-03-22T12:00:00+09:00", "RING lobby"),
      ("2031-01-01T12:00:00+09:00", "RING pager"),
    ] {
      set_clock(at)
      expect call_ann() == reply
    }
  })
}

test "on a holiday, breakthrough devices ring even at an hour that no rule covers" {
  with_ann(() => {
    set_up("admin", ["HOLIDAYS de 03-01", "BREAKTHROUGH ann pager"])
    set_clock("2027-03-01T23:00:00+01:00")
    expect call_ann() == "BUSY unavailable"
    set_up("admin", ["OBSERVE ann de"])
    expect call_ann() == "RING pager"
    expect send("admin", "PREVIEW ann 2027-03-01T23:00")
      == "OK 2027-03-01T22:00:00.000Z holiday pager"
  })
}

test "a yearly holiday on 02-29 falls only in leap years" {
  with_ann_all_day(() => {
    set_up("admin", ["HOLIDAYS leap 02-29", "OBSERVE ann leap"])
    for (date, route) in [
      ("2028-02-29", "holiday"),
      ("2027-02-28", "follow:day desk mobile"),
      ("2027-03-01", "follow:day desk mobile"),
    ] {
      expect send("admin", "PREVIEW ann {date}T12:00") == "OK {date}T12:00:00.000Z {route}"
    }
  })
}

test "a calendar is shared and can be replaced, but can't be removed while it's observed" {
  with_ann(() => {
    expect rejection("admin", "OBSERVE ann de") == "no_calendar"
    set_up("admin", ["HOLIDAYS de 12-25", "OBSERVE ann de"])
    expect call_ann() == "RING desk mobile"
    set_up("admin", ["HOLIDAYS de 12-25 2027-03-01"])
    expect call_ann() == "BUSY dnd"

    expect rejection("admin", "HOLIDAYS de 12-32") == "bad_date"
    expect rejection("admin", "FORGET de") == "observed"
    for request in ["HOLIDAYS de 12-25", "FORGET de"] {
      expect rejection("trunk", request) == "forbidden"
    }

    expect send("trunk", "CALENDARS") == "OK 1\nde"
    expect send("trunk", "CALENDAR de") == "OK 2\n12-25\n2027-03-01"

    set_up("admin", ["OBSERVE ann", "FORGET de"])
    expect call_ann() == "RING desk mobile"
    expect rejection("trunk", "CALENDAR de") == "no_calendar"
    expect rejection("admin", "FORGET de") == "no_calendar"
  })
}
