// Caller entries, which block, hush and allow.
import server/scenarios { checkpoint, set_disk_fault, write_bytes }
import ./helpers {
  Stop, expect_calls, expect_last_setting, expect_logged, rejection, restart_once_settled, send,
  set_up, sign_in, with_ann, with_ann_all_day, with_server,
}

with scenarios

// Ann blocks the numbers that begin with +1900. She allows those with +1900555, except +19005550.
fn with_premium_numbers_blocked(scenario: fn()) {
  with_server(() => {
    set_up("admin", [
      "ADD ann UTC",
      "FOLLOW ann all daily 00:00-24:00 desk",
      "DIVERT ann voicemail",
      "CAP ann 100 60",
      "CALLER ann +1900555* allow",
      "CALLER ann +1900* block",
      "CALLER ann +19005550 block",
    ])
    scenario()
  })
}

test "a caller is blocked or allowed by their exact entry, or else by the longest that matches" {
  with_premium_numbers_blocked(() => {
    since = checkpoint()
    expect_calls("ann", ["+1900", "+19001", "+19005550"], "BUSY blocked")
    expect since.was_logged(
      `caller="+19001" user="admin" rule="block:+1900*" devices="" reply="BUSY blocked"`
    )
    expect_calls("ann", ["+190", "+19005551", "+190055501", "100 +19001"], "RING desk")
    expect send("admin", "CALL ann +19001 ann") == "BUSY loop"
  })
}

test "a pattern may have escapes or begin with *, and can only be removed once" {
  with_premium_numbers_blocked(() => {
    set_up("admin", ["CALLER ann M%C3%BC* block", "CALLER ann *98 block"])
    expect_calls("ann", ["Müller", "*98"], "BUSY blocked")
    expect send("admin", "CALL ann 198") == "RING desk"
    set_up("admin", ["CALLER ann *98"])
    expect rejection("admin", "CALLER ann *98") == "no_rule"
  })
}

test "a block of the caller's own word beats a longer wildcard, even if it ends in *" {
  with_ann_all_day(() => {
    set_up("admin", ["CALLER ann 98** allow", "CALLER ann 98* block"])
    expect_calls("ann", ["98*", "981"], "BUSY blocked")
    expect send("admin", "CALL ann 98*1") == "RING desk mobile"
  })
}

test "a malformed entry is rejected, and changes nothing" {
  with_premium_numbers_blocked(() => {
    shown = send("admin", "SHOW ann")
    expect rejection("admin", "CALLER ann {"ü".repeat(17)} block") == "bad_address"
    expect rejection("admin", "CALLER ann 100 ban") == "bad_treatment"
    expect send("admin", "SHOW ann") == shown
  })
}

test "during do-not-disturb, a hush turns away all but those who are allowed" {
  with_premium_numbers_blocked(() => {
    set_up("admin", [
      "CALLER ann M%C3%BC* block",
      "BREAKTHROUGH ann pager",
      "DND ann night daily 00:00-24:00",
      "CALLER ann * hush",
      "CALLER ann mum allow",
    ])
    expect send("admin", "CALL ann 100") == "DIVERT voicemail dnd"
    expect_calls("ann", ["mum", "+19005551"], "RING pager")
    expect send("admin", "CALL ann +19001") == "BUSY blocked"
    for (caller, route) in [
      ("100", "dnd:night"),
      ("mum", "dnd:night pager"),
      ("", "dnd:night pager"),
      ("+19001", "block:+1900*"),
      ("Müller", "block:M%C3%BC*"),
    ] {
      expect send("admin", "PREVIEW ann 2027-03-01T10:00 {caller}")
        == "OK 2027-03-01T10:00:00.000Z {route}"
    }

    expect rejection("admin", "PREVIEW ann 2027-03-01T10:00 100 bo") == "arguments"
    set_up("admin", ["DROP ann night"])
    expect send("admin", "CALL ann 100") == "RING desk"
  })
}

test "entries outlast a kill, and are shown in order, with a replaced one in its old place" {
  with_premium_numbers_blocked(() => {
    set_up("admin", [
      "CALLER ann M%C3%BC* block",
      "CALLER ann *98 block",
      "CALLER ann *98",
      "BREAKTHROUGH ann pager",
      "DND ann night daily 00:00-24:00",
      "CALLER ann * hush",
      "CALLER ann mum allow",
      "DROP ann night",
    ])
    restart_once_settled(:crash, "admin")
    expect send("admin", "CALL ann 100") == "RING desk"
    set_up("admin", ["REDIAL ann 3 600", "CALLER ann +1900* hush"])
    expect send("admin", "SHOW ann").lines() == [
      "OK 12",
      "ZONE ann UTC",
      "CAP ann 100 60",
      "DIVERT ann voicemail",
      "BREAKTHROUGH ann pager",
      "FOLLOW ann all daily 00:00-24:00 desk",
      "REDIAL ann 3 600",
      "CALLER ann +1900555* allow",
      "CALLER ann +1900* hush",
      "CALLER ann +19005550 block",
      "CALLER ann M%C3%BC* block",
      "CALLER ann * hush",
      "CALLER ann mum allow",
    ]
  })
}

test "a callee who has 200 entries can replace one, but can't add another" {
  set_time_limit(120s)
  with_ann_all_day(() => {
    for i in 0..200 { set_up("admin", ["CALLER ann {i} block"]) }
    expect rejection("admin", "CALLER ann extra block") == "too_many"
    set_up("admin", ["CALLER ann 5 hush"])
  })
}

test "a caller is blocked by the name that the trunk sends, through a restart" {
  with_ann_all_day(() => {
    set_up("admin", ["CALLER ann Müller block"])
    expect_last_setting("ann", 4, "CALLER ann M%C3%BCller block")
    expect send("admin", "CALL ann Müller") == "BUSY blocked"
    restart_once_settled(each(Stop.all), "admin")
    expect send("admin", "CALL ann Müller") == "BUSY blocked"
    set_up("admin", ["CALLER ann Müller", "CALLER ann M%c3%bcller block"])
    expect send("admin", "CALL ann Müller") == "RING desk mobile"
    set_up("admin", ["CALLER ann Mü* block"])
    expect send("admin", "CALL ann Müller") == "BUSY blocked"

    set_up("admin", ["CALLER ann {"Ж".repeat(16)} block"])
    for request in [
      "CALLER ann {"Ж".repeat(16)}* block",
      "CALLER ann {"Ж".repeat(16)}*",
      "DIVERT ann Müller",
    ] {
      expect rejection("admin", request) == "bad_address"
    }
  })
}

test "a hushed caller is turned away on a holiday, and a blocked one at an hour with no rule" {
  with_ann(() => {
    sign_in("ann")
    set_up("ann", ["BREAKTHROUGH ann pager", "CALLER ann 100 hush", "DROP ann work"])
    expect_logged("", "none", "", "BUSY unavailable")
    set_up("admin", ["HOLIDAYS de 03-01", "OBSERVE ann de"])
    expect_logged("", "holiday", "", "BUSY dnd")
    set_up("ann", ["OBSERVE ann", "CALLER ann 100 block"])
    expect_logged("", "block:100", "", "BUSY blocked")
    expect_logged("ann", "block:100", "", "BUSY loop")
  })
}

test "a block that's set between a call's query and its command still holds" {
  with_ann(() => {
    sign_in("ann")

    // The query finds the desk, and then waits for the first change to be saved.
    set_disk_fault(:slow(2s))
    expect write_bytes("admin", "ADD bo UTC\n", 100ms).bytes().is_empty()
    expect write_bytes("trunk", "CALL ann 100\n", 100ms).bytes().is_empty()
    expect send("ann", "CALLER ann 100 block") == "OK"
    expect write_bytes("trunk", "", 10s).bytes() == "BUSY blocked\n"
  })
}
