// Proves both caps over any run of commands. The engine changes an office only by giving one
// command after another to `execute`, and so does `rings_during`, which only proofs and tests call.
part of office

import ./local_time { Instant }
import ./ring_cap { Cap, RingLog, count_after, count_made_by, recording_accounts_for }

// A call that rang, by its own reading of the steady clock, and the callee's caps at that point.
pub data Ring { at: Instant, caller: Address, cap: Cap, redial: Cap? }

spec fn window_micros(cap: Cap) -> Int { cap.seconds * 1_000_000 }

spec fn times_of(rings: [Ring]) -> [Instant] { rings.map(ring => ring.at) }

// Whether each ring found room under its own cap, counting all those before it that are less than
// a window older, or that carry a later time.
spec fn each_had_room(rings: [Ring]) -> Bool {
  every i, ring in rings {
    count_after(times_of(rings[..i]), ring.at.micros() - window_micros(ring.cap)) < ring.cap.rings
  }
}

spec fn count_from(rings: [Ring], caller: Address, cutoff: Int) -> Int {
  rings.count(ring => ring.caller == caller and ring.at.micros() > cutoff)
}

// The same for its redial cap, counting its own caller's rings among the 1,000 before it.
spec fn each_could_redial(rings: [Ring]) -> Bool {
  every i, ring in rings {
    if ring.redial is some(cap) {
      count_from(rings[..i].last_items(1000), ring.caller, ring.at.micros() - window_micros(cap))
        < cap.rings
    }
  }
}

// Whether the last of these times and callers stand for the rings, each at its own time or later.
spec fn stand_for(times: [Instant], callers: [Address], rings: [Ring]) -> Bool {
  rings.size <= times.size and rings.size <= callers.size and every i, ring in rings {
    callers[callers.size - rings.size + i] == ring.caller
      and times[times.size - rings.size + i] >= ring.at
  }
}

proof fn counts_all_it_stands_for(
  times: [Instant],
  callers: [Address],
  rings: [Ring],
  caller: Address,
  cutoff: Int,
) {
  require stand_for(times, callers, rings)

  claim count_from(rings, caller, cutoff) <= count_made_by(times, callers, caller, cutoff)

  if not rings.is_empty() {
    counts_all_it_stands_for(
      times[..times.size - 1],
      callers[..callers.size - 1],
      rings[..rings.size - 1],
      caller,
      cutoff,
    )
  }
}

proof fn recording_stands_for(before: RingLog, after: RingLog, rings: [Ring], ring: Ring) {
  require stand_for(before.times, before.callers, rings.last_items(1000))
  require after.has_recorded(before, ring.caller, ring.at)

  claim stand_for(after.times, after.callers, (rings + [ring]).last_items(1000))
}

// Runs the commands, and returns the calls that rang this callee since they were last removed. The
// caps may change, and the calls' times may be in any order.
pub fn Office.rings_during(edit self, commands: [Command], name: Name) -> List<Ring> {
  claim each_had_room(result)
  claim each_could_redial(result)

  var rings = List<Ring>()
  for command in commands {
    invariant each_had_room(rings)
    invariant each_could_redial(rings)
    invariant if @callees.get(name) is some(callee) {
      callee.rings.accounts_for(times_of(rings))
        and stand_for(callee.rings.times, callee.rings.callers, rings.last_items(1000))
    } else {
      rings.is_empty()
    }

    spec before = @callees.get(name)
    cap = @callees.get(name)?.cap
    redial = @callees.get(name)?.redial
    answer = @execute(command) catch _ { continue }
    if command == :remove_callee(name) { rings.clear() }
    if command is :take_call(call, now)
        and call.callee == name
        and answer is :decided(decision)
        and decision.outcome is :ring(_) {
      ring = Ring {
        at: now.steady,
        caller: call.caller,
        cap: cap else panic("only a callee is rung"),
        redial,
      }

      proof if before is some(was) {
        recording_stands_for(was.rings, @callees[name].rings, rings, ring)
        if redial is some(limit) {
          counts_all_it_stands_for(
            was.rings.times.last_items(was.rings.callers.size),
            was.rings.callers,
            rings.last_items(1000),
            call.caller,
            now.steady.micros() - window_micros(limit),
          )
        }

        recording_accounts_for(
          was.rings,
          @callees[name].rings,
          times_of(rings),
          call.caller,
          now.steady,
        )
      }

      rings.push(ring)
    }
  }

  rings
}

spec fn is_in_window(ring: Ring, start: Int, cap: Cap) -> Bool {
  start <= ring.at.micros() < start + window_micros(cap)
}

// The rule as SPEC.md gives it. Wherever a window begins, if its rings were all under one cap,
// there are no more of them than that allows.
pub proof fn no_window_is_over_its_cap(rings: [Ring], start: Int, cap: Cap) {
  require each_had_room(rings)
  require every ring in rings {
    if is_in_window(ring, start, cap) { ring.cap == cap }
  }

  claim rings.count(ring => is_in_window(ring, start, cap)) <= cap.rings

  if not rings.is_empty() {
    no_window_is_over_its_cap(rings[..rings.size - 1], start, cap)
  }
}

// The redial cap as NOTES.md gives it. Take the latest 1,000 rings at any point, and a window that
// begins anywhere. If a caller's rings in it were all under one redial cap, there are no more of
// them than that allows.
pub proof fn no_caller_is_over_their_redial_cap(
  rings: [Ring],
  latest: Size,
  caller: Address,
  start: Int,
  cap: Cap,
) {
  require each_could_redial(rings) and latest <= 1000
  require every ring in rings.last_items(latest) {
    if ring.caller == caller and is_in_window(ring, start, cap) { ring.redial == cap }
  }

  claim rings.last_items(latest)
      .count(ring => ring.caller == caller and is_in_window(ring, start, cap))
    <= cap.rings

  if not rings.is_empty() and latest > 0 {
    earlier = rings[..rings.size - 1]
    no_caller_is_over_their_redial_cap(earlier, latest - 1, caller, start, cap)

    // The last ring was checked against all of the others.
    others = earlier.last_items(latest - 1)
    checked = earlier.last_items(1000)
    prove checked == checked[..checked.size - others.size] + others
  }
}
