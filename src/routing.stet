// What happens when a callee is called.
part of callee

// `via` lists those who have already diverted or forwarded this call.
pub data Call { callee: Name, caller: Address, via: List<Address> = [] }

// Why a call rings nothing.
pub type Obstacle =
  | unavailable
  | do_not_disturb
  | capped(wait: Duration)
  | redialed(wait: Duration)
  | looped
  | blocked

pub type Outcome = ring(Devices) | busy(Obstacle) | divert(Address, Obstacle)

// `at` is the instant at which the schedule was read.
pub data Decision { at: Instant, matched: Match, outcome: Outcome }

pub data Preview { at: Instant, route: Route }

// The route for a caller whom no entry turns away. HERE takes the schedule's place until its time,
// unless that would ring something that isn't a breakthrough device during do-not-disturb.
spec fn Callee.open_route(self, now: Instant, holidays: [Holiday]) -> Route {
  wall = local_time.reached(@zone(), now)
  if @here is some(here) and now < here.until {
    would_disturb = @schedule.is_quiet(wall, holidays)
      and any device in here.devices { not @schedule.breakthrough.has(device) }
    if not would_disturb { return Route { matched: :here, devices: here.devices } }
  }

  @schedule.route(wall, holidays)
}

// Gives the route from HERE or the schedule, as the caller's entry changes it. With no caller, no
// entry applies.
fn Callee.route(self, now: Instant, caller: Address?, holidays: [Holiday]) -> Route {
  spec wall = local_time.reached(@zone(), now)
  claim if caller is some(who) and @screening.entry_for(who) is some(entry) {
    match entry.treatment {
      :hush if @schedule.is_quiet(wall, holidays) =>
        result.matched == @schedule.route(wall, holidays).matched and result.devices.is_empty()
      :allow | :hush => result == @open_route(now, holidays)
      :block => result.matched == :block(entry.pattern) and result.devices.is_empty()
    }
  } else {
    result == @open_route(now, holidays)
  }

  scheduled = @schedule.route(local_time.reached(@zone(), now), holidays)
  is_quiet = scheduled.matched is :do_not_disturb(_) | :holiday
  if caller is some(who) and @screening.entry_for(who) is some(entry) {
    match entry.treatment {
      :hush if is_quiet => return Route { ..scheduled, devices: [] }
      :allow | :hush => {}
      :block => return Route { matched: :block(entry.pattern), devices: [] }
    }
  }

  here = @here else return scheduled
  if now >= here.until { return scheduled }
  if is_quiet and not here.devices.all(device => @schedule.breakthrough.has(device)) {
    return scheduled
  }

  Route { matched: :here, devices: here.devices }
}

// Says what would ring at any time, for one caller if there is one. The caps play no part.
pub fn Callee.preview(self, when: When, caller: Address?, holidays: [Holiday]) -> Preview {
  // It resolves a time by the rule for gaps and overlaps, and routes it as a call would be routed.
  claim if succeeds {
    result.route == @route(result.at, caller, holidays) and match when {
      :exact(instant) => result.at == instant
      :local(wall) => result.at == local_time.resolve(@zone(), wall)
    }
  }

  at = @instant_of(when) else fail Rejection.bad_time
  Preview { at, route: @route(at, caller, holidays) }
}

// What the claims on a call go by, apart from the caps.
spec data CallFacts {
  wall: WallTime,
  is_quiet: Bool,        // It's do-not-disturb or a holiday.
  offered: [Address],    // the devices from HERE or the schedule, before any entry applies
  treatment: Treatment,  // from the caller's entry
  is_hushed: Bool,       // The caller is hushed, and it's quiet.
  is_wanted: Bool,       // Some devices are offered, and the caller's entry lets the call through.
  is_loop: Bool,
}

spec fn Callee.facts_of(self, call: Call, now: Now, holidays: [Holiday]) -> CallFacts {
  wall = local_time.reached(@zone(), now.actual)
  is_quiet = @schedule.is_quiet(wall, holidays)
  offered = @open_route(now.actual, holidays).devices
  treatment = @screening.treatment_of(call.caller)
  is_hushed = treatment is :hush and is_quiet
  is_wanted = not offered.is_empty() and treatment is not :block and not is_hushed
  is_loop = call.via.has(call.callee) or (is_wanted and offered.all(device => call.via.has(device)))
  CallFacts { wall, is_quiet, offered, treatment, is_hushed, is_wanted, is_loop }
}

// The claims' own version of `Call.without_via`, so that one slip can't change both.
spec fn not_yet_tried(devices: [Address], call: Call) -> [Address] {
  devices.filter(device => not call.via.has(device))
}

// Says what a call would get, without counting it. call_rules.stet proves what users rely on.
pub fn Callee.decide(self, call: Call, now: Now, holidays: [Holiday]) -> Decision {
  // A call rings exactly when it's wanted, both caps have room and it isn't a loop.
  spec facts = @facts_of(call, now, holidays)
  claim (result.outcome is :ring(_))
    == (facts.is_wanted
      and not @rings.is_full(@cap, now.steady.micros())
      and not @has_redialed(call.caller, now.steady.micros())
      and not facts.is_loop)
  claim if result.outcome is :ring(rung) { rung == not_yet_tried(facts.offered, call) }

  // Every call is decided, so the claims that call this needn't assume that it returns.
  claim terminates
  claim never panics

  Route { matched, devices } = @route(now.actual, call.caller, holidays)
  outcome: Outcome = if call.via.has(call.callee) {
    :busy(:looped)
  } else if devices.is_empty() {
    @turn_away(call, why_no_devices(matched))
  } else if devices.all(device => call.via.has(device)) {
    :busy(:looped)
  } else if @longest_wait(call.caller, now.steady) is some(obstacle) {
    @turn_away(call, obstacle)
  } else {
    :ring(call.without_via(devices))
  }

  Decision { at: now.actual, matched, outcome }
}

fn Call.without_via(self, devices: Devices) -> Devices {
  // What's left is still a valid list. The prover doesn't find that in the middle of `decide`.
  claim never panics

  devices.filter(device => not @via.has(device))
}

// Whether this caller has had all the rings that the redial cap allows in the window before `now`.
spec fn Callee.has_redialed(self, caller: Address, now: Int) -> Bool {
  @redial is some(cap) and @rings.count_by(caller, now - cap.seconds * 1_000_000) >= cap.rings
}

fn Callee.redial_wait(self, caller: Address, now: Instant) -> Duration? {
  claim (result is not none) == @has_redialed(caller, now.micros())

  // The wait is long enough, and no shorter one is.
  claim if result is some(delay) {
    ends = now.micros() + delay.micros()
    @has_redialed(caller, ends - 1) and not @has_redialed(caller, ends)
  }

  cap = try @redial
  @rings.made_by(caller).wait(cap, now)
}

// Returns the cap that holds this caller up for longer, or none if both have room.
fn Callee.longest_wait(self, caller: Address, now: Instant) -> Obstacle? {
  match (@rings.wait(@cap, now), @redial_wait(caller, now)) {
    (some(wait), some(own)) if own <= wait => :capped(wait)
    (_, some(own)) => :redialed(own)
    (some(wait), none) => :capped(wait)
    (none, none) => none
  }
}

fn Callee.turn_away(self, call: Call, obstacle: Obstacle) -> Outcome {
  if obstacle is :blocked { return :busy(obstacle) }
  target = @divert else return :busy(obstacle)
  has_been_there = target == call.callee or target == call.caller or call.via.has(target)
  if has_been_there or @has_device(target) { return :busy(obstacle) }
  :divert(target, obstacle)
}

pub spec fn Callee.has_settings_of(self, other: Callee) -> Bool {
  self == Callee { ..other, rings: @rings }
}

// Decides a call, and counts it if it rings.
pub fn Callee.take_call(edit self, call: Call, now: Now, holidays: [Holiday]) -> Decision {
  claim result == (old self).decide(call, now, holidays)
  claim if result.outcome is :ring(_) {
    @rings.has_recorded(old @rings, call.caller, now.steady) and @has_settings_of(old self)
  } else {
    self == old self
  }

  decision = @decide(call, now, holidays)
  if decision.outcome is :ring(_) { @rings.record(call.caller, now.steady) }
  decision
}

fn why_no_devices(matched: Match) -> Obstacle {
  match matched {
    :do_not_disturb(_) | :holiday => :do_not_disturb
    :follow(_) | :here | :no_rule => :unavailable
    :block(_) => :blocked
  }
}
