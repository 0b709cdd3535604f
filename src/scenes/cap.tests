// The cap on how often a callee is rung.
import tasks
import server/scenarios { checkpoint, set_disk_fault, wait }
import ./helpers {
  Stop, call_ann, is_capped, rejection, restart_at_once, rings_ann, send, set_up, sign_in_as,
  with_ann,
}

with scenarios

test "a redialer is told how long to wait, and its tries don't make that longer" {
  with_ann(() => {
    set_up("admin", ["CAP ann 2 60"])
    expect call_ann() == rings_ann
    wait(20s)
    expect call_ann() == rings_ann
    expect call_ann() == "BUSY cap 40"
    wait(30s)
    expect call_ann() == "BUSY cap 10"
    wait(10s)
    expect call_ann() == rings_ann
    expect call_ann() == "BUSY cap 20"
  })
}

test "a new callee may be rung ten times a minute, and doesn't use up anyone else's cap" {
  with_ann(() => {
    for _ in 0..10 { expect call_ann() == rings_ann }
    expect is_capped(call_ann())
    set_up("admin", ["ADD bo UTC", "FOLLOW bo work daily 09:00-17:00 desk"])
    expect send("trunk", "CALL bo 100") == "RING desk"
  })
}

test "breakthrough rings count toward the cap, and calls that ring nothing don't" {
  with_ann(() => {
    set_up("admin", ["CAP ann 1 60", "DND ann nap daily 10:00-11:00"])
    expect call_ann() == "BUSY dnd"
    set_up("admin", ["BREAKTHROUGH ann pager"])
    expect call_ann() == "RING pager"
    expect is_capped(call_ann())
  })
}

test "a cap that's out of range is rejected" {
  with_ann(() => {
    for cap in ["0 60", "1001 60", "5 0", "5 86401", "-1 60", "5 99999999999999999999"] {
      expect rejection("admin", "CAP ann {cap}") == "bad_cap"
    }
  })
}

test "when trunks call at once, only as many ring as the cap allows" {
  with_ann(() => {
    set_up("admin", ["CAP ann 2 60"])
    trunks = ["a", "b", "c", "d"]
    for name in trunks { sign_in_as(name, "trunk") }
    since = checkpoint()
    replies = simulate(only: [], () => tasks.map(trunks, name => send(name, "CALL ann 100")))
    expect replies.count(reply => reply == rings_ann) == 2
    expect replies.count(reply => is_capped(reply)) == 2

    // The log has what each trunk was told, and not what the query first found.
    expect since.log_lines().count(line => line.contains(`reply="RING `)) == 2
    expect since.log_lines().count(line => line.contains(`reply="BUSY cap `)) == 2
  })
}

test "the cap outlasts a shutdown, a kill and a power failure" {
  with_ann(() => {
    set_up("admin", ["CAP ann 1 600"])
    expect call_ann() == rings_ann
    restart_at_once(each(Stop.all), "trunk")
    expect is_capped(send("trunk", "CALL ann 100"))
    wait(10m, jumps: 10)
    expect send("trunk", "CALL ann 100") == rings_ann
  })
}

test "whatever fails, a call that rang still counts" {
  with_ann(() => {
    set_up("admin", ["CAP ann 1 3600"])
    first = simulate(() => call_ann())
    restart_at_once(:power_failure, "trunk")
    second = send("trunk", "CALL ann 100")
    expect is_capped(second) or (second == rings_ann and first != rings_ann)
  })
}

test "whatever fails while trunks call at once, no more ring than the cap allows" {
  with_ann(() => {
    set_up("admin", ["CAP ann 2 3600"])
    trunks = ["a", "b", "c"]
    for name in trunks { sign_in_as(name, "trunk") }
    var replies = simulate(() => tasks.map(trunks, name => send(name, "CALL ann 100")))
    restart_at_once(:power_failure, "trunk")
    for _ in 0..3 { replies.push(send("trunk", "CALL ann 100")) }
    expect replies.count(reply => reply == rings_ann) <= 2
    expect is_capped(replies[5])
  })
}

test "on a full disk nothing rings, and a call that's turned away still gets its answer" {
  with_ann(() => {
    set_up("admin", ["ADD bo UTC"])
    set_disk_fault(:full)
    expect rejection("trunk", "CALL ann 100") == "down"
    expect send("trunk", "CALL bo 100") == "BUSY unavailable"
  })
}
