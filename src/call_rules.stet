// The rules about calls that users rely on. Each is proved of `Callee.decide`, for any callee,
// call, time and holidays.
part of callee

// Nothing but a breakthrough device disturbs the callee.
pub proof fn quiet_is_kept(callee: Callee, call: Call, now: Now, holidays: [Holiday]) {
  spec facts = callee.facts_of(call, now, holidays)
  claim if facts.is_quiet and callee.decide(call, now, holidays).outcome is :ring(rung) {
    every device in rung { callee.schedule.breakthrough.has(device) }
  }
}

// With no HERE, or once its time has come, only the schedule chooses the devices.
pub proof fn here_runs_out(callee: Callee, call: Call, now: Now, holidays: [Holiday]) {
  spec facts = callee.facts_of(call, now, holidays)
  spec decision = callee.decide(call, now, holidays)
  claim if not (callee.here is some(here) and now.actual < here.until) {
    decision.matched is not :here
      and if decision.outcome is :ring(rung) {
        rung == not_yet_tried(callee.schedule.route(facts.wall, holidays).devices, call)
      }
  }
}

// No phone is rung for a call that it forwarded, whatever chose the devices.
pub proof fn via_is_not_rung(callee: Callee, call: Call, now: Now, holidays: [Holiday]) {
  claim if callee.decide(call, now, holidays).outcome is :ring(rung) {
    not rung.is_empty() and every device in rung { not call.via.has(device) }
  }
}

// A blocked caller reaches nothing, and a hushed one doesn't even reach a breakthrough device.
pub proof fn entries_hold(callee: Callee, call: Call, now: Now, holidays: [Holiday]) {
  spec facts = callee.facts_of(call, now, holidays)
  spec outcome = callee.decide(call, now, holidays).outcome
  claim if facts.treatment is :block { outcome is :busy(:blocked | :looped) }
  claim if facts.is_hushed { outcome is not :ring(_) }

  // A block of the caller's own word holds, whatever the other entries say.
  claim if callee.screening.entries.has(Entry { pattern: call.caller, treatment: :block }) {
    outcome is :busy(:blocked | :looped)
  }
}

// A call is never sent to where it has already been, so a loop of diverts ends.
pub proof fn diverts_end(callee: Callee, call: Call, now: Now, holidays: [Holiday]) {
  claim if callee.decide(call, now, holidays).outcome is :divert(target, _) {
    callee.divert == target
      and target != call.callee
      and target != call.caller
      and not call.via.has(target)
  }
}

// A divert is no way round do-not-disturb or the cap. It reaches none of the callee's devices, and
// so nothing that their schedule or their HERE rings at any time.
pub proof fn divert_is_no_device(callee: Callee, call: Call, now: Now, holidays: [Holiday]) {
  claim if callee.decide(call, now, holidays).outcome is :divert(target, _) {
    not callee.has_device(target)
      and every time: WallTime {
        not callee.schedule.route(time, holidays).devices.has(target)
      }
      and if callee.here is some(here) { not here.devices.has(target) }
  }
}

// Any other call that rings nothing is diverted, if there's somewhere new to send it.
pub proof fn divert_is_used(callee: Callee, call: Call, now: Now, holidays: [Holiday]) {
  spec facts = callee.facts_of(call, now, holidays)
  claim if callee.decide(call, now, holidays).outcome is :busy(_)
      and callee.divert is some(target) {
    target == call.callee
      or target == call.caller
      or callee.has_device(target)
      or call.via.has(target)
      or facts.is_loop
      or facts.treatment is :block
  }
}

// The time and the rule that are logged are the true ones.
pub proof fn log_is_true(callee: Callee, call: Call, now: Now, holidays: [Holiday]) {
  spec decision = callee.decide(call, now, holidays)
  claim decision.at == now.actual
  claim decision.matched == callee.route(now.actual, call.caller, holidays).matched
}

// So are the reason that's given and the wait.
pub proof fn reason_is_true(callee: Callee, call: Call, now: Now, holidays: [Holiday]) {
  spec facts = callee.facts_of(call, now, holidays)
  spec outcome = callee.decide(call, now, holidays).outcome
  spec cap_wait = callee.rings.wait(callee.cap, now.steady)
  spec redial_wait = callee.redial_wait(call.caller, now.steady)
  claim facts.is_loop == (outcome == :busy(:looped))
  claim if outcome is :busy(obstacle) | :divert(_, obstacle) {
    match obstacle {
      :looped => outcome is :busy(_)
      :blocked => facts.treatment is :block
      :do_not_disturb => not facts.is_wanted and facts.is_quiet
      :unavailable => facts.offered.is_empty() and not facts.is_quiet
      :capped(wait) => facts.is_wanted
        and cap_wait == wait
        and if redial_wait is some(other) { other <= wait }
      :redialed(wait) => facts.is_wanted
        and redial_wait == wait
        and if cap_wait is some(other) { other < wait }
    }
  }
}
