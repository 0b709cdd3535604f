// How lines are read, whatever they hold.
import server/scenarios { checkpoint, set_disk_fault, wait, write_bytes }
import ./helpers {
  rejection, rings_ann, send, set_up, sign_in_as, with_ann, with_ann_all_day, with_server,
}

with scenarios

// ## Lines

test "a line that isn't a command closes the connection, and the lines after it aren't run" {
  with_server(() => {
    reply = write_bytes("admin", "HELLO\nADD ann UTC\n", 1s)
    expect reply.bytes() == "ERR unknown there's no such command\n"
    expect reply.is_closed()
    sign_in_as("later", "admin")
    expect send("later", "CALLEES") == "OK 0"
  })
}

test "a line that's too long or begins with binary closes the connection, and none of it is run" {
  with_server(() => {
    (line, word) = each(
      (concat(["ADD ann UTC".pad_end(16_385)]), "too_long"),
      (concat([[u8(0xff)], "ADD ann UTC"]), "unknown"),
    )
    reply = write_bytes("admin", concat([line, "\nADD bo UTC\n"]), 1s)
    expect reply.bytes().starts_with("ERR {word} ")
    expect reply.is_closed()
    sign_in_as("later", "admin")
    expect send("later", "CALLEES") == "OK 0"
  })
}

test "a command with a stray byte isn't run, and its connection stays open" {
  with_server(() => {
    reply = write_bytes("admin", concat(["ADD ann UTC ", [u8(0xff)], "\n"]), 1s)
    expect reply.bytes().starts_with("ERR arguments ")
    expect send("admin", "CALLEES") == "OK 0"
  })
}

test "a blank line is ignored once signed in, and only then" {
  with_ann_all_day(() => {
    expect write_bytes("admin", "\r\n\r\n  \nCALL ann 1\n", 1s).bytes() == "RING desk mobile\n"
    for (connection, line, word) in [("admin", "FOO", "unknown"), ("new", "", "bad_token")] {
      reply = write_bytes(connection, "{line}\n", 1s)
      expect reply.bytes().starts_with("ERR {word} ") and reply.is_closed()
    }
  })
}

table Space       | text: Str {
  space           | " "
  tab             | "\t"
  carriage_return | "\r"
  form_feed       | "\u{c}"
}

// The longer pause is under the 30 seconds that one line may take, and two of them are over it.
table Pause | length: Duration {
  short     | 1ms
  long      | 20s
}

type TrunkLine = blank([Space?; 3]) | call(has_caller: Bool)

// A line's newline comes after the pause, in one packet with the text of the next line.
test "each call gets its one reply, whatever blank lines and pauses surround it" (
  lines: [(TrunkLine, Pause); 8],
) {
  set_time_limit(120s)
  with_ann_all_day(() => {
    var replies = List<u8>()
    for (line, pause) in lines {
      text = match line {
        :blank(spaces) => spaces.filter_map(space => space?.text).join("")
        :call(has_caller) => if has_caller { "CALL ann 1" } else { "CALL ann" }
      }

      replies.extend(write_bytes("admin", "\n{text}", 1ms).bytes())
      wait(pause.length)
    }

    replies.extend(write_bytes("admin", "\nCALL ann 1\n", 1s).bytes())
    calls = lines.count(((line, _)) => line is :call(_)) + 1
    expect replies.utf8_lossy() == "RING desk mobile\n".repeat(calls)
  })
}

test "a call's reply doesn't wait for the requests that were sent after it" {
  with_ann(() => {
    set_disk_fault(:slow(1s))
    replies = write_bytes("trunk", "CALL ann 100\n".repeat(5), 10s)
    expect replies.bytes() == "RING desk mobile\n"
  })
}

test "words are split at any white space, and at nothing else" {
  with_ann_all_day(() => {
    (first, gap) = each((" ", "\t"), ("\t", "   "), ("\r\u{c} ", " \t "))
    for (request, reply) in [
      ("CALL ann Müller desk", "RING mobile"),
      ("CALLER ann Müller block", "OK"),
      ("PREVIEW ann 2027-03-01T10:00 Müller", "OK 2027-03-01T10:00:00.000Z block:M%C3%BCller"),
    ] {
      expect send("admin", "{first}{request.replace(" ", gap)}") == reply
    }

    no_break_space = write_bytes("admin", "\u{a0}\n", 1s)
    expect no_break_space.bytes().starts_with("ERR unknown ") and no_break_space.is_closed()
  })
}

// ## Errors

test "a command with the wrong number of words keeps its connection, and one in lower case doesn't" {
  with_ann_all_day(() => {
    for request in [
      "CALLEES x", "CALENDARS x", "ADD", "REMOVE", "ZONE", "CALL", "FOLLOW", "DROP", "DND",
      "BREAKTHROUGH", "OBSERVE", "HOLIDAYS", "FORGET", "CALENDAR", "CAP", "DIVERT", "CALLER",
      "REDIAL", "HERE", "SHOW", "PREVIEW",
    ] {
      expect rejection("admin", request) == "arguments"
    }

    expect send("admin", "CALL ann 1") == rings_ann
    reply = write_bytes("admin", "call ann 1\n", 1s)
    expect reply.bytes().starts_with("ERR unknown ") and reply.is_closed()
  })
}

test "a request with several faults always gets the same one of their errors" {
  with_ann_all_day(() => {
    set_up("admin", ["DIVERT ann voicemail"])
    for (request, word) in [
      ("FOLLOW Ann Day daily 9-17 desk desk", "bad_devices"),
      ("FOLLOW Ann Day daily 9-17 desk", "bad_period"),
      ("HERE Ann never desk desk", "bad_time"),
      ("HERE ann 1969-12-31T23:59:59Z voicemail", "bad_time"),
      ("CALLER Ann 1 ban", "bad_treatment"),
      ("OBSERVE nobody nowhere", "no_calendar"),
      ("DND nobody day daily 09:00-17:00", "no_callee"),
    ] {
      expect rejection("admin", request) == word
    }
  })
}

// ## Callers and vias

test "a call with no caller is from anonymous, and a preview with none is from nobody" {
  with_ann_all_day(() => {
    since = checkpoint()
    expect send("admin", "CALL ann") == "RING desk mobile"
    expect since.was_logged(`caller="anonymous"`)
    set_up("admin", ["CALLER ann anonymous block"])
    expect send("admin", "CALL ann") == "BUSY blocked"
    expect send("admin", "PREVIEW ann 2027-03-01T10:00")
      == "OK 2027-03-01T10:00:00.000Z follow:day desk mobile"
    expect rejection("admin", "CALL") == "arguments"
  })
}

test "a caller who isn't in UTF-8 rings, and so does the trunk's next call" {
  with_ann(() => {
    in_latin_1 = concat(["CALL ann M", [u8(0xfc)], "ller\n"])
    since = checkpoint()
    reply = write_bytes("trunk", concat([in_latin_1, "CALL ann 100\n"]), 1s)
    expect reply.bytes() == "RING desk mobile\nRING desk mobile\n"
    expect not reply.is_closed()
    expect since.was_logged(`caller="M%FCller"`)
  })
}

test "an odd or long caller rings, and is logged as it was tidied" {
  with_ann(() => {
    for (caller, tidied) in [
      ("Müller", "M%C3%BCller"),
      ("M%C3%BCller", "M%C3%BCller"),
      ("{"a".repeat(95)}ü", "{"a".repeat(95)}%"),
      ("sip:{"1".repeat(92)}@example.com", "sip:{"1".repeat(92)}"),
    ] {
      since = checkpoint()
      expect send("trunk", "CALL ann {caller}") == "RING desk mobile"
      expect since.was_logged("caller=\"{tidied}\" ")
    }
  })
}

test "an odd word in a via is ignored, but is refused in a setting" {
  with_ann(() => {
    expect send("trunk", "CALL ann 100 Müller") == "RING desk mobile"
    expect send("trunk", "CALL ann 100 Müller ann") == "BUSY loop"
    expect rejection("admin", "DIVERT ann Müller") == "bad_address"
  })
}

test "a divert is compared with the tidied caller, and with no tidied via" {
  with_ann(() => {
    set_up("admin", ["DROP ann work", "DIVERT ann M%C3%BCller"])
    expect send("trunk", "CALL ann Müller") == "BUSY unavailable"
    expect send("trunk", "CALL ann 100 Müller") == "DIVERT M%C3%BCller unavailable"
  })
}
