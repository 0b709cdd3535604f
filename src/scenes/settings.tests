// Changing, saving and showing callees and their settings.
import tasks
import server/scenarios { set_disk_fault }
import ./helpers {
  Stop, rejection, restart_at_once, send, set_up, sign_in, sign_in_as, with_server,
}

with scenarios

test "callees are added, listed and removed" {
  with_server(() => {
    set_up("admin", ["ADD cy Asia/Tokyo", "ADD bo UTC", "ADD ann Europe/Berlin", "REMOVE bo"])
    expect rejection("admin", "ADD ann UTC") == "exists"
    expect rejection("admin", "ADD di Mars/Olympus") == "bad_zone"
    expect rejection("admin", "REMOVE bo") == "no_callee"
    expect send("admin", "CALLEES") == "OK 2\nann\ncy"
  })
}

test "a callee's settings are shown as the commands that make them, and outlast a restart" {
  with_server(() => {
    settings = [
      "ZONE ann Europe/Berlin",
      "CAP ann 3 120",
      "DIVERT ann sip:voicemail@example.com",
      "OBSERVE ann de",
      "BREAKTHROUGH ann pager mobile",
      "FOLLOW ann work mon,tue,fri 09:00-24:00 desk mobile",
      "DND ann night daily 22:00-07:00",
    ]
    set_up("admin", ["ADD ann UTC", "HOLIDAYS de 12-25 2027-03-29"])
    expect send("admin", "SHOW ann") == "OK 2\nZONE ann UTC\nCAP ann 10 60"
    set_up("admin", settings)

    restart_at_once(each(Stop.shutdown, Stop.crash), "admin")
    sign_in("ann")
    expect send("ann", "SHOW ann") == "OK 7\n{settings.join("\n")}"
    expect send("ann", "CALENDAR de") == "OK 2\n12-25\n2027-03-29"
  })
}

test "a change of one setting leaves the others alone" {
  with_server(() => {
    var settings: List<Text> = [
      "ZONE ann Europe/Berlin",
      "CAP ann 3 120",
      "DIVERT ann voicemail",
      "OBSERVE ann de",
      "BREAKTHROUGH ann pager",
      "FOLLOW ann work daily 09:00-17:00 desk",
      "DND ann night daily 22:00-07:00",
    ]
    changes: List<Text> = [
      "ZONE ann Asia/Tokyo",
      "CAP ann 4 30",
      "DIVERT ann reception",
      "OBSERVE ann jp",
      "BREAKTHROUGH ann bedside",
      "FOLLOW ann work mon 10:00-11:00 mobile",
      "DND ann night sun 23:00-06:00",
    ]
    set_up("admin", ["ADD ann UTC", "HOLIDAYS de 12-25", "HOLIDAYS jp 01-01"])
    for request in settings { set_up("admin", [request]) }
    for at, change in changes {
      set_up("admin", [change])
      settings[at] = change
      expect send("admin", "SHOW ann") == "OK 7\n{settings.join("\n")}"
    }
  })
}

test "when two clients add the same callee at once, only one succeeds" {
  with_server(() => {
    for name in ["a", "b"] { sign_in_as(name, "admin") }
    replies = simulate(only: [], () => tasks.map(["a", "b"], name => send(name, "ADD ann UTC")))
    expect replies.sorted() == ["ERR exists there's already a callee of that name", "OK"]
  })
}

test "a change that can't be saved is refused, and isn't seen afterward" {
  with_server(() => {
    set_disk_fault(:full)
    expect rejection("admin", "ADD ann UTC") == "down"
    expect send("admin", "CALLEES") == "OK 0"
  })
}

test "a change whose sync fails is answered as unsure" {
  with_server(() => {
    set_disk_fault(:error)
    expect rejection("admin", "ADD ann UTC") == "unsure"
  })
}

test "whatever fails, a confirmed change is kept" {
  with_server(() => {
    reply = simulate(() => send("admin", "ADD ann UTC"))
    restart_at_once(:power_failure, "admin")
    listing = send("admin", "CALLEES")
    expect listing == "OK 1\nann" or (listing == "OK 0" and reply != "OK")
  })
}
