// The cap on how often each caller may ring.
import tasks
import server/scenarios { day, move_clock, set_disk_fault, wait, write_bytes }
import ./helpers {
  Stop, call_ann, expect_calls, expect_logged, is_redial, real_time, rejection, restart_at_once,
  restart_once_settled, rings_ann, send, set_up, sign_in_as, wait_until, with_ann, with_ann_all_day,
}

with scenarios

// A request that's sent by itself takes a tenth of a second, so these go in one write.
fn expect_calls_together(callee: Str, callers: [Text], reply: Str) {
  requests = callers.map(caller => "CALL {callee} {caller}\n").join("")
  expect write_bytes("admin", requests, 10s).bytes() == "{reply}\n".repeat(callers.size)
}

test "each caller has a count of their own, beside the cap and through a kill" {
  set_time_limit(120s)
  with_ann_all_day(() => {
    set_up("admin", ["ADD bo UTC", "FOLLOW bo all daily 00:00-24:00 mobile", "CAP bo 4 600"])

    // A new redial cap counts the two rings from before it, and none of the tries that it refuses.
    began = real_time()
    expect send("admin", "CALL bo 100") == "RING mobile"
    wait_until(began, 10s)
    expect send("admin", "CALL bo 100") == "RING mobile"
    set_up("admin", ["REDIAL bo 2 3600"])
    wait_until(began, 20s)
    expect_calls_together("bo", List.filled_by(50, _ => "100"), "BUSY redial 3580")

    // Other callers fill the cap. The reason is then the longer wait, and the cap on a tie.
    wait_until(began, 30s)
    expect send("admin", "CALL bo 200") == "RING mobile"
    wait_until(began, 40s)
    expect send("admin", "CALL bo 300") == "RING mobile"
    wait_until(began, 50s)
    expect send("admin", "CALL bo 400") == "BUSY cap 550"
    expect send("admin", "CALL bo 100") == "BUSY redial 3550"
    for request in ["REDIAL bo 2 100", "REDIAL bo 2 600"] {
      set_up("admin", [request])
      expect send("admin", "CALL bo 100") == "BUSY cap 550"
    }

    // The count outlasts a kill, and is only for calls to bo.
    set_up("admin", ["REDIAL bo 2 3600", "DIVERT bo voicemail"])
    restart_once_settled(:crash, "admin")
    wait_until(began, 700s)
    expect send("admin", "CALL bo 100") == "DIVERT voicemail redial 2900"
    expect send("admin", "CALL ann 100") == rings_ann

    // The first ring leaves the window ten seconds before the second.
    wait_until(began, 3600s + 100ms)
    expect send("admin", "CALL bo 100") == "RING mobile"
    expect send("admin", "CALL bo 100") == "DIVERT voicemail redial 10"
    set_up("admin", ["REDIAL bo"])
    expect send("admin", "CALL bo 100") == "RING mobile"
  })
}

test "a ring stops counting against its caller once 1,000 others have followed it" {
  set_time_limit(120s)
  with_ann_all_day(() => {
    set_up("admin", ["CAP ann 1000 1", "REDIAL ann 1 86400"])
    began = real_time()
    expect send("admin", "CALL ann 100") == rings_ann
    expect_calls_together("ann", List.filled_by(999, i => "other-{i}"), rings_ann)
    wait_until(began, 20s)
    expect send("admin", "CALL ann 100") == "BUSY redial 86380"
    expect_calls("ann", ["one-more", "100"], rings_ann)
  })
}

test "a malformed redial cap is rejected" {
  with_ann(() => {
    expect rejection("admin", "REDIAL ann 0 60") == "bad_cap"
    expect rejection("admin", "REDIAL ann 2") == "arguments"
  })
}

test "a redialer gets only their own rings, and leaves the rest of the cap to others" {
  with_ann(() => {
    set_up("admin", ["CAP ann 2 60", "REDIAL ann 1 60", "CALLER ann 100 allow"])
    set_up("admin", ["BREAKTHROUGH ann pager", "DND ann nap daily 10:00-11:00"])
    expect_logged("", "dnd:nap", "pager", "RING pager")
    expect_logged("", "dnd:nap", "", "BUSY redial 60")
    expect send("trunk", "CALL ann 200 100") == "RING pager"
  })
}

test "callers who are tidied alike share a count, until their callee is removed" {
  with_ann(() => {
    set_up("admin", ["REDIAL ann 1 600"])
    expect send("trunk", "CALL ann Müller") == rings_ann
    expect is_redial(send("trunk", "CALL ann M%C3%BCller"))
    set_up("admin", ["REMOVE ann", "ADD ann UTC"])
    expect send("admin", "SHOW ann") == "OK 2\nZONE ann UTC\nCAP ann 10 60"
    set_up("admin", ["FOLLOW ann all daily 00:00-24:00 desk", "REDIAL ann 1 600"])
    expect send("trunk", "CALL ann Müller") == "RING desk"
  })
}

test "a redial cap holds through a new date and a restart" {
  with_ann(() => {
    set_up("admin", ["REDIAL ann 1 600"])
    expect call_ann() == rings_ann
    move_clock(day * 7 * each(1, -1))
    expect call_ann() == "BUSY redial 600"
    restart_once_settled(each(Stop.all), "admin")
    expect is_redial(send("admin", "CALL ann +15550100"))
    wait(10m, jumps: 10)
    expect send("admin", "CALL ann +15550100") == rings_ann
  })
}

test "a call that's blocked, hushed or over its redial cap needs no room on the disk" {
  with_ann(() => {
    set_up("admin", ["CALLER ann 100 block", "CALLER ann 200 hush", "REDIAL ann 1 600"])
    set_up("admin", ["BREAKTHROUGH ann pager", "DND ann nap daily 10:00-11:00"])
    expect call_ann() == "RING pager"
    set_disk_fault(:full, optional: true)
    expect send("trunk", "CALL ann 100") == "BUSY blocked"
    expect send("trunk", "CALL ann 200") == "BUSY dnd"
    expect is_redial(call_ann())
  })
}

test "when one caller is on several trunks at once, they take only their own rings" {
  with_ann(() => {
    set_up("admin", ["CAP ann 2 60", "REDIAL ann 1 60"])
    trunks = ["a", "b", "c", "d"]
    for name in trunks { sign_in_as(name, "trunk") }
    replies = simulate(only: [], () => tasks.map(trunks, name => send(name, "CALL ann 100")))
    expect replies.count(reply => reply == rings_ann) == 1
    expect replies.count(reply => is_redial(reply)) == 3
    expect call_ann() == rings_ann
  })
}

test "whatever fails while one caller is on several trunks, they ring no more than allowed" {
  with_ann(() => {
    set_up("admin", ["REDIAL ann 1 3600"])
    trunks = ["a", "b"]
    for name in trunks { sign_in_as(name, "trunk") }
    var replies = simulate(() => tasks.map(trunks, name => send(name, "CALL ann 100")))
    restart_at_once(:power_failure, "trunk")
    for _ in 0..2 { replies.push(send("trunk", "CALL ann 100")) }
    expect replies.count(reply => reply == rings_ann) <= 1
    expect is_redial(replies[3])
  })
}
