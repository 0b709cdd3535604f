// The clock that caps go by, when the date is set or the server is down.
import server/scenarios { checkpoint, day, move_clock, set_disk_fault, start, wait }
import ./helpers {
  Stop, call_ann, is_capped, real_time, restart_at_once, rings_ann, send, set_up, start_again,
  stop_at_once, stop_once_settled, with_ann, with_server,
}

with scenarios

test "setting the date doesn't shorten or lengthen a wait" {
  with_ann(() => {
    set_up("admin", ["CAP ann 1 60"])
    expect call_ann() == rings_ann
    move_clock(day * 7 * each(1, -1))
    expect call_ann() == "BUSY cap 60"
    wait(60s)
    expect call_ann() == rings_ann
  })
}

test "a ring under a date far in the future counts for one window after a restart" {
  with_ann(() => {
    set_up("admin", ["CAP ann 1 60"])
    stop_at_once(:shutdown)
    move_clock(day * 7000)
    start_again("trunk")
    expect send("trunk", "CALL ann 100") == rings_ann
    stop_at_once(:shutdown)
    move_clock(day * -7000)
    start_again("trunk")
    expect is_capped(send("trunk", "CALL ann 100"))
    wait(60s)
    expect send("trunk", "CALL ann 100") == rings_ann
  })
}

test "a date that was set before a ring doesn't move its window after a restart" {
  with_ann(() => {
    set_up("admin", ["CAP ann 1 60"])
    move_clock(day * 7 * each(1, -1))
    expect call_ann() == rings_ann
    restart_at_once(each(Stop.shutdown, Stop.crash), "trunk")
    wait(50s)
    expect is_capped(send("trunk", "CALL ann 100"))
    wait(10s)
    expect send("trunk", "CALL ann 100") == rings_ann
  })
}

test "a date that's set ahead after a ring doesn't free it at the next restart" {
  with_ann(() => {
    set_up("admin", ["CAP ann 1 3600"])
    expect call_ann() == rings_ann
    move_clock(2h)
    restart_at_once(:shutdown, "trunk")
    expect is_capped(send("trunk", "CALL ann 100"))
  })
}

test "a date that's set back after a ring doesn't bring it back at the next restart" {
  with_ann(() => {
    set_up("admin", ["CAP ann 1 600"])
    expect call_ann() == rings_ann
    move_clock(-30m)
    wait(20m)
    restart_at_once(:crash, "trunk")
    expect send("trunk", "CALL ann 100") == rings_ann
  })
}

test "a start under a date that's behind doesn't free a ring once the date is put right" {
  with_ann(() => {
    set_up("admin", ["CAP ann 1 3600"])
    expect call_ann() == rings_ann
    stop_at_once(:shutdown)
    move_clock(day * -7)
    start([])
    wait(5s)
    if each(true, false) { stop_at_once(:shutdown) }
    move_clock(day * 7)
    start_again("trunk")
    expect is_capped(send("trunk", "CALL ann 100"))
  })
}

test "a new date that can't be saved at once is saved when the disk has room" {
  with_ann(() => {
    set_up("admin", ["CAP ann 1 3600"])
    expect call_ann() == rings_ann
    since = checkpoint()
    set_disk_fault(:full)
    move_clock(2h)
    wait(10s)
    expect since.was_logged("the clock wasn't saved")
    set_disk_fault(:ok)
    wait(30s)
    restart_at_once(:crash, "trunk")
    expect is_capped(send("trunk", "CALL ann 100"))
  })
}

test "a server whose date keeps time writes nothing while it's idle" {
  with_ann(() => {
    move_clock(each(0s, 2h))
    wait(2s)
    since = checkpoint()
    set_disk_fault(:full, optional: true)
    wait(30s)
    expect not since.was_logged("the clock wasn't saved")
  })
}

test "a date that's out of range doesn't end the server" {
  with_ann(() => {
    move_clock(day * 7 * -4000)  // to 1950
    wait(5s)
    move_clock(day * 7 * 4000)
    expect call_ann() == rings_ann
  })
}

test "the time that the server is down counts toward a wait" {
  with_ann(() => {
    set_up("admin", ["CAP ann 1 60"])
    expect call_ann() == rings_ann
    stop_at_once(:shutdown)
    wait(60s)
    start_again("trunk")
    expect send("trunk", "CALL ann 100") == rings_ann
  })
}

type Hours = Int where -50_000 <= it <= 50_000

type ClockStep = call | pause | set_date(Hours, extra_seconds: i8) | restart(Stop, is_long: Bool)

// A window is 1,000 seconds and a pause is 400, so no call comes near a window's edge.
test "a cap goes by real time, however the running server's date is set between restarts" (
  steps: [ClockStep; 8],
) {
  set_time_limit(120s)
  with_server(() => {
    set_up("admin", ["ADD ann UTC", "FOLLOW ann always daily 00:00-24:00 desk", "CAP ann 1 1000"])

    // The last ring was at some time between these two.
    var rung_after = real_time()
    expect send("admin", "CALL ann 100") == "RING desk"
    var rung_before = real_time()

    for step in steps[..] + [:restart(:shutdown, false), :call] {
      match step {
        :call => {
          asked = real_time()
          reply = send("admin", "CALL ann 100")
          (shortest, longest) = (rung_after + 1000s - real_time(), rung_before + 1000s - asked)
          if longest < 0s {
            expect reply == "RING desk"
            rung_after = asked
            rung_before = real_time()
          } else {
            expect reply.strip_prefix("BUSY cap ")?.to_int() is some(seconds)
              and shortest <= 1s * seconds <= longest.round_up(1s)
          }
        }
        :pause => wait(400s)
        :set_date(hours, extra_seconds) => move_clock(1h * hours + 1s * extra_seconds)
        :restart(how, is_long) => {
          stop_once_settled(how)
          if is_long { wait(400s) }
          start_again("admin")
        }
      }
    }
  })
}
