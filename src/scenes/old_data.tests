// Data folders that earlier builds saved.
import server/scenarios
import ./helpers {
  Stop, is_capped, is_redial, rejection, restart_once_settled, send, set_up, with_old_data,
}

with scenarios

// ## Before rings had callers

// The data folder of a build that didn't keep the callers of rings. It was given ADD dee UTC, these
// settings and two calls from 100, at 08:35:54.91 UTC on 2027-01-07, and was stopped cleanly.
const callerless_data: [(Str, [u8])] = embed "../../test/callerless-data/"

const callerless_settings =
  "OK 3\nZONE dee UTC\nCAP dee 3 3600\nFOLLOW dee all daily 00:00-24:00 desk"

test "rings that were saved without their callers count against the cap, and against no caller" {
  with_old_data(callerless_data, date: "2027-01-07T08:45:55Z", () => {
    expect send("admin", "SHOW dee") == callerless_settings
    set_up("admin", ["REDIAL dee 1 3600"])
    expect send("admin", "CALL dee 100") == "RING desk"
    expect send("admin", "CALL dee 200") == "BUSY cap 3000"

    // They're saved again beside the new ring.
    restart_once_settled(each(Stop.all), "admin")
    expect is_capped(send("admin", "CALL dee 200"))
    expect is_redial(send("admin", "CALL dee 100"))
  })
}

// ## Before a divert had to differ from the devices

// The data folder of a build that let a divert be a device. It was given ADD ann UTC, these
// settings and no calls, and was stopped cleanly.
const overlapping_data: [(Str, [u8])] = embed "../../test/overlapping-data/"
const overlapping_settings = "OK 4\nZONE ann UTC\nCAP ann 1 3600\nDIVERT ann mobile\nFOLLOW ann all daily 00:00-24:00 desk mobile"

test "a saved divert that's also a device is kept, but gets no calls until that ends" {
  with_old_data(overlapping_data, () => {
    expect send("admin", "SHOW ann") == overlapping_settings
    expect send("admin", "CALL ann 100") == "RING desk mobile"
    expect send("admin", "CALL ann 100") == "BUSY cap 3600"
    set_up("admin", ["DND ann quiet daily 00:00-24:00"])
    expect send("admin", "CALL ann 100") == "BUSY dnd"
    set_up("admin", ["DROP ann all"])
    expect send("admin", "CALL ann 100") == "DIVERT mobile dnd"
  })
}

test "while a divert is also a device, only the changes that name it are refused" {
  with_old_data(overlapping_data, () => {
    for request in [
      "DIVERT ann mobile",
      "FOLLOW ann all daily 00:00-24:00 mobile",
      "BREAKTHROUGH ann mobile",
      "HERE ann 2099-01-01T00:00 mobile",
    ] {
      expect rejection("admin", request) == "own_device"
    }

    expect send("admin", "SHOW ann") == overlapping_settings
    set_up("admin", [
      "FOLLOW ann late sun 20:00-21:00 home",
      "BREAKTHROUGH ann pager",
      "HERE ann 2099-01-01T00:00 room12",
      each("DIVERT ann", "DIVERT ann voicemail", "FOLLOW ann all daily 00:00-24:00 desk"),
    ])
  })
}

// ## Before HERE

// The data folder of a build without HERE. It was given ADD dee UTC, these settings and a call from
// 100, at 09:02:37.07 UTC on 2027-01-07, and was stopped cleanly.
const hereless_data: [(Str, [u8])] = embed "../../test/hereless-data/"

const hereless_settings =
  "OK 4\nZONE dee UTC\nCAP dee 10 60\nFOLLOW dee all daily 00:00-24:00 desk\nREDIAL dee 1 3600"

test "data from before HERE opens with its settings and counts, and takes a HERE" {
  with_old_data(hereless_data, date: "2027-01-07T09:12:37.1Z", () => {
    expect send("admin", "SHOW dee") == hereless_settings
    set_up("admin", ["HERE dee 2099-01-01T00:00 annex"])
    expect send("admin", "CALL dee 200") == "RING annex"
    expect send("admin", "CALL dee 100") == "BUSY redial 3000"

    restart_once_settled(each(Stop.all), "admin")
    expect send("admin", "CALL dee 300") == "RING annex"
    expect is_redial(send("admin", "CALL dee 100"))
  })
}
