// Who may see and change what.
import server/scenarios
import ./helpers { rejection, send, set_up, sign_in, with_ann, with_ann_all_day, with_server }

with scenarios

test "a callee may change only their own settings" {
  with_server(() => {
    set_up("admin", ["ADD ann UTC", "ADD bo UTC", "ZONE bo Europe/Lisbon"])
    sign_in("ann")
    set_up("ann", ["ZONE ann Europe/Berlin"])
    for request in [
      "ZONE bo UTC", "ZONE nobody UTC", "DROP bo work", "ADD cy UTC", "REMOVE ann", "CALLEES",
    ] {
      expect rejection("ann", request) == "forbidden"
    }
  })
}

test "nobody but the administrator sees another's schedule" {
  with_ann(() => {
    sign_in("bo")
    for request in ["SHOW ann", "PREVIEW ann 2027-03-01T10:00"] {
      expect rejection("bo", request) == "forbidden"
    }
  })
}

test "a colleague can't set another's caller entries or redial cap" {
  with_ann(() => {
    shown = send("admin", "SHOW ann")
    sign_in("bo")
    expect rejection("bo", "CALLER ann 100 block") == "forbidden"
    expect rejection("bo", "REDIAL ann 1 60") == "forbidden"
    expect send("admin", "SHOW ann") == shown
  })
}

test "a refusal is the same whether or not the other callee exists" {
  with_ann(() => {
    sign_in("bo")
    for request in [
      "SHOW _",
      "PREVIEW _ 2027-03-01T10:00",
      "PREVIEW _ 2027-03-01T10:00 100",
      "ADD _ UTC",
      "REMOVE _",
      "ZONE _ UTC",
      "DROP _ work",
      "FOLLOW _ work daily 09:00-17:00 desk",
      "DND _ work daily 09:00-17:00",
      "BREAKTHROUGH _ desk",
      "OBSERVE _",
      "OBSERVE _ de",
      "CAP _ 1 60",
      "DIVERT _",
      "DIVERT _ bo",
      "REDIAL _",
      "REDIAL _ 1 60",
      "CALLER _ 100",
      "CALLER _ 100 block",
      "HERE _",
      "HERE _ 2027-03-01T10:00 lobby",
    ] {
      for name in ["ann", "nobody"] {
        expect send("bo", request.replace("_", name))
          == "ERR forbidden this token doesn't allow that"
      }
    }
  })
}

test "a removed callee's token still works, and is for the next callee of that name" {
  with_ann_all_day(() => {
    sign_in("ann")
    set_up("admin", ["REMOVE ann"])
    expect rejection("ann", "SHOW ann") == "no_callee"
    set_up("admin", ["ADD ann Asia/Tokyo"])
    expect send("ann", "SHOW ann") == "OK 2\nZONE ann Asia/Tokyo\nCAP ann 10 60"
    set_up("ann", ["DIVERT ann voicemail"])
  })
}
