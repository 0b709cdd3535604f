// Proves the cap over any run of commands. The engine changes an office only by giving one command
// after another to `execute`, and so does `rings_during`, which only proofs and tests call.
part of office

import ./local_time { Instant }
import ./ring_cap { Cap, count_after, recording_accounts_for }

// A call that rang, by its own reading of the steady clock, and the callee's cap at that point.
pub data Ring { at: Instant, cap: Cap }

spec fn window_micros(cap: Cap) -> Int { cap.seconds * 1_000_000 }

spec fn times_of(rings: [Ring]) -> [Instant] { rings.map(ring => ring.at) }

// Whether each ring found room under its own cap, counting all those before it that are less than
// a window older, or that carry a later time.
spec fn each_had_room(rings: [Ring]) -> Bool {
  every i, ring in rings {
    count_after(times_of(rings[..i]), ring.at.micros() - window_micros(ring.cap)) < ring.cap.rings
  }
}

// Runs the commands, and returns the calls that rang this callee since they were last removed. The
// caps may change, and the calls' times may be in any order.
pub fn Office.rings_during(edit self, commands: [Command], name: Name) -> List<Ring> {
  claim each_had_room(result)

  var rings = List<Ring>()
  for command in commands {
    invariant each_had_room(rings)
    invariant if @callees.get(name) is some(callee) {
      callee.rings.accounts_for(times_of(rings))
    } else {
      rings.is_empty()
    }

    spec before = @callees.get(name)
    cap = @callees.get(name)?.cap
    answer = @execute(command) catch _ { continue }
    if command == :remove_callee(name) { rings.clear() }
    if command is :take_call(call, now)
        and call.callee == name
        and answer is :decided(decision)
        and decision.outcome is :ring(_) {
      proof if before is some(was) {
        recording_accounts_for(
          was.rings,
          @callees[name].rings,
          times_of(rings),
          call.caller,
          now.steady,
        )
      }

      rings.push(Ring { at: now.steady, cap: cap else panic("only a callee is rung") })
    }
  }

  rings
}

spec fn is_in_window(ring: Ring, start: Int, cap: Cap) -> Bool {
  start <= ring.at.micros() < start + window_micros(cap)
}

// The rule as SPEC.md gives it. Wherever a window begins, if its rings were all under one cap,
// there are no more of them than that allows.
pub proof fn no_window_is_over_its_cap(rings: [Ring], start: Int, cap: Cap) {
  require each_had_room(rings)
  require every ring in rings {
    if is_in_window(ring, start, cap) { ring.cap == cap }
  }

  claim rings.count(ring => is_in_window(ring, start, cap)) <= cap.rings

  if not rings.is_empty() {
    no_window_is_over_its_cap(rings[..rings.size - 1], start, cap)
  }
}
