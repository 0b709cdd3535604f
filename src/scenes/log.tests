// The line that's logged for each decision.
import time
import server/scenarios { checkpoint, set_disk_fault, write_bytes }
import ./helpers { call_ann, expect_logged, send, set_clock, set_up, with_ann }

with scenarios

test "each decision is logged with its callee, rule and devices" {
  with_ann(() => {
    since = checkpoint()
    _ = call_ann()
    expect since.was_logged(
      `callee="ann" caller="+15550100" user="trunk" rule="follow:work" devices="desk mobile"`
    )
  })
}

test "a ring, a busy and a divert are each logged once, whatever the reason" {
  with_ann(() => {
    has_divert = each(false, true)
    turned_away = if has_divert { "DIVERT voicemail" } else { "BUSY" }
    if has_divert { set_up("admin", ["DIVERT ann voicemail"]) }
    set_up("admin", ["CAP ann 2 60"])
    expect_logged("", "follow:work", "desk mobile", "RING desk mobile")
    expect_logged("ann", "follow:work", "", "BUSY loop")
    set_up("admin", ["DROP ann work"])
    expect_logged("", "none", "", "{turned_away} unavailable")
    set_up("admin", ["DND ann nap daily 10:00-11:00"])
    expect_logged("", "dnd:nap", "", "{turned_away} dnd")
    set_up("admin", ["HOLIDAYS de 03-01", "OBSERVE ann de"])
    expect_logged("", "holiday", "", "{turned_away} dnd")
    set_up("admin", ["BREAKTHROUGH ann pager", "CAP ann 2 3600"])
    expect_logged("", "holiday", "pager", "RING pager")
    set_up("admin", ["CAP ann 1 3600"])
    expect_logged("", "holiday", "", "{turned_away} cap 3600")
  })
}

// Returns the `at` field of the one line that has been logged.
fn logged_time(since: scenarios.Checkpoint) -> Text {
  [line] = since.log_lines()[..] else panic("there should be one line")
  (line.cut_text(` at="`).1 else panic("it has no time")).cut('"').0
}

// A request takes a millisecond or two to arrive.
fn is_just_after(logged: Str, expected: Str) -> Bool {
  time.parse(logged) is some(a) and time.parse(expected) is some(b) and b <= a < b + 10ms
}

test "a ring, a busy and a divert are each logged with the machine's date" {
  with_ann(() => {
    set_up("admin", ["ADD bo UTC", "ADD cy UTC", "DIVERT cy voicemail"])
    for (callee, reply) in [
      ("ann", "RING desk mobile"),
      ("bo", "BUSY unavailable"),
      ("cy", "DIVERT voicemail unavailable"),
    ] {
      set_clock("2027-03-01T09:00:00Z")
      since = checkpoint()
      expect send("trunk", "CALL {callee} 100") == reply
      expect is_just_after(logged_time(since), "2027-03-01T09:00:00Z")
    }
  })
}

test "a slow disk doesn't move the time in the log, which a preview writes the same way" {
  with_ann(() => {
    set_clock("2027-03-01T16:59:59+01:00")
    set_disk_fault(:slow(2s))
    since = checkpoint()
    expect call_ann() == "RING desk mobile"
    at = logged_time(since)
    expect is_just_after(at, "2027-03-01T16:59:59+01:00")
    expect send("admin", "PREVIEW ann {at}") == "OK {at} follow:work desk mobile"
  })
}

test "a call that's decided a second time is logged with the second time" {
  with_ann(() => {
    set_clock("2027-03-01T16:59:59+01:00")

    // The query finds the desk, and then waits for a change to be saved until after 17:00.
    set_disk_fault(:slow(2s))
    expect write_bytes("admin", "ADD bo UTC\n", 100ms).bytes().is_empty()
    since = checkpoint()
    expect call_ann() == "RING mobile"
    expect since.was_logged(`reply="RING mobile" at="2027-03-01T16:00:01.`)
  })
}
