// One callee's settings, and what happens when they're called.
import bytes { Bytes }
import tzdata
import zone { Zone }
import ./calendar { Holiday }
import ./local_time { Instant, SupportedWallTime, WallTime }
import ./names { Address, Name, ZoneName }
import ./rejection { Rejection }
import ./ring_cap { Cap, RingLog }
import ./schedule { Devices, Match, Route, Rule, Schedule }
import ./screening { Entry, Screening }
import ./steady_clock { Now }

const default_cap = Cap { rings: 10, seconds: 60 }

pub type Callee {
  pub readonly zone_name: ZoneName,
  pub readonly schedule: Schedule,
  pub readonly calendar: Name? = none,
  pub readonly cap: Cap = default_cap,
  pub readonly divert: Address? = none,  // where a call goes if it rings nothing
  pub readonly screening: Screening = Screening.new(),
  pub readonly redial: Cap? = none,  // the cap on each caller
  pub readonly rings: RingLog = RingLog.new(),
  pub readonly here: Here? = none,  // It's kept after its time, until it's cleared or replaced.
}

pub Callee is Bytes

pub type HereDevices = Devices where not it.is_empty()

// Where the callee is until some instant.
pub data Here { until: Instant, devices: HereDevices }

// What a callee may change for themselves.
pub type Change =
  | set_zone(ZoneName)
  | put_rule(Rule)
  | drop_rule(Name)
  | set_breakthrough(Devices)
  | observe(calendar: Name?)
  | set_cap(Cap)
  | set_divert(Address?)
  | put_entry(Entry)
  | drop_entry(pattern: Address)
  | set_redial(Cap?)
  | set_here(until: When, devices: HereDevices)
  | clear_here

// `via` lists those who have already diverted or forwarded this call.
pub data Call { callee: Name, caller: Address, via: List<Address> = [] }

// Why a call rings nothing.
pub type Obstacle =
  | unavailable
  | do_not_disturb
  | capped(wait: Duration)
  | redialed(wait: Duration)
  | looped
  | blocked

pub type Outcome = ring(Devices) | busy(Obstacle) | divert(Address, Obstacle)

// `at` is the instant at which the schedule was read.
pub data Decision { at: Instant, matched: Match, outcome: Outcome }

// A time on the callee's own clocks, or one that came with its offset from UTC.
pub type When = local(SupportedWallTime) | exact(Instant)

pub data Preview { at: Instant, route: Route }

pub fn Callee.new(zone_name: ZoneName) -> Callee { Callee { zone_name, schedule: Schedule.new() } }

pub spec fn Callee.accepts(self, change: Change) -> Bool {
  match change {
    :put_rule(rule) => @schedule.can_put(rule)
      and if rule.action is :follow(devices) { devices.all(device => @divert != device) }
    :drop_rule(name) => @schedule.has_rule(name)
    :set_breakthrough(devices) => devices.all(device => @divert != device)
    :set_divert(some(target)) => not @has_device(target)
    :put_entry(entry) => @screening.has_room_for(entry)
    :drop_entry(pattern) => @screening.has_entry(pattern)
    :set_here(until, devices) =>
      @instant_of(until) is not none and devices.all(device => @divert != device)
    else => true
  }
}

// A HERE's devices count whatever its time, as a rule's do whatever its hours.
fn Callee.has_device(self, address: Address) -> Bool {
  @schedule.has_device(address) or (@here is some(here) and here.devices.has(address))
}

// This isn't ruled out for every Callee, because settings that an earlier build saved may overlap.
spec fn Callee.has_overlap(self) -> Bool { @divert is some(target) and @has_device(target) }

// Whether this is `before` with the one setting changed, and every other as it was.
pub spec fn Callee.has_applied(self, before: Callee, change: Change) -> Bool {
  @zone_name == (if change is :set_zone(name) { name } else { before.zone_name })
    and @calendar == (if change is :observe(name) { name } else { before.calendar })
    and @cap == (if change is :set_cap(cap) { cap } else { before.cap })
    and @redial == (if change is :set_redial(cap) { cap } else { before.redial })
    and @divert == (if change is :set_divert(target) { target } else { before.divert })
    and @schedule.breakthrough
      == (if change is :set_breakthrough(devices) { devices } else { before.schedule.breakthrough })
    and match change {
      :put_rule(rule) => @schedule.has_put(before.schedule, rule)
      :drop_rule(name) => @schedule.has_dropped(before.schedule, name)
      else => @schedule.rules == before.schedule.rules
    }
    and match change {
      :put_entry(entry) => @screening.has_put(before.screening, entry)
      :drop_entry(pattern) => @screening.has_dropped(before.screening, pattern)
      else => @screening == before.screening
    }
    and match change {
      :set_here(when, devices) => before.instant_of(when) is some(until)
        and @here == Here { until, devices }
      :clear_here => @here is none
      else => @here == before.here
    }
}

pub fn Callee.apply(edit self, change: Change) {
  claim succeeds == (old self).accepts(change)
  claim if succeeds { @has_applied(old self, change) } else { self == old self }

  // No change, in any order, makes the divert one of the callee's devices.
  claim if not (old self).has_overlap() { not @has_overlap() }

  // No rule is lost unawares. Each stays, unless it's dropped or replaced by one of its own kind.
  claim every was in old @schedule.rules {
    @schedule.rules.has(was) or match change {
      :drop_rule(name) => name == was.name
      :put_rule(rule) => rule.name == was.name
        and (rule.action is :do_not_disturb) == (was.action is :do_not_disturb)
      else => false
    }
  }

  // No setting makes either cap forget a ring.
  claim @rings == old @rings

  // Any other error comes before own_device.
  if change is :put_rule(rule) { @schedule.check_can_put(rule) }
  if change is :set_here(when, _) and @instant_of(when) is none { fail Rejection.bad_time }
  if @would_overlap(change) { fail Rejection.own_device }
  match change {
    :set_zone(name) => @zone_name = name
    :put_rule(rule) => @schedule.put_rule(rule)
    :drop_rule(name) => @schedule.drop_rule(name)
    :set_breakthrough(devices) => @schedule.breakthrough = devices
    :observe(name) => @calendar = name
    :set_cap(cap) => @cap = cap
    :set_divert(target) => @divert = target
    :put_entry(entry) => @screening.put_entry(entry)
    :drop_entry(pattern) => @screening.drop_entry(pattern)
    :set_redial(cap) => @redial = cap
    :set_here(when, devices) => @here = Here {
      until: @instant_of(when) else fail Rejection.bad_time,
      devices,
    }
    :clear_here => @here = none
  }
}

// Whether the change names a device as the divert, or the divert as a device.
fn Callee.would_overlap(self, change: Change) -> Bool {
  match change {
    :set_divert(some(target)) => @has_device(target)
    :put_rule(Rule { action: :follow(devices), .. }) | :set_breakthrough(devices) =>
      @divert is some(target) and devices.has(target)
    :set_here(_, devices) => @divert is some(target) and devices.has(target)
    else => false
  }
}

fn Callee.zone(self) -> Zone {
  claim tzdata.load(@zone_name) is some(named) and identical(result, named)

  tzdata.load(@zone_name) else panic("a ZoneName names a zone")
}

// Reads a local time in the callee's zone. It's none if that's out of range.
fn Callee.instant_of(self, when: When) -> Instant? {
  // The claims on changes go by this, so it refuses no time in range and moves none.
  claim every instant: Instant {
    (result == instant) == match when {
      :exact(given) => given == instant
      :local(wall) => local_time.resolve(@zone(), wall) == instant
    }
  }

  match when {
    :exact(instant) => instant
    :local(wall) => Instant.of(local_time.resolve(@zone(), wall))
  }
}

// The route for a caller whom no entry turns away. HERE takes the schedule's place until its time,
// unless that would ring something that isn't a breakthrough device during do-not-disturb.
spec fn Callee.open_route(self, now: Instant, holidays: [Holiday]) -> Route {
  wall = local_time.reached(@zone(), now)
  if @here is some(here) and now < here.until {
    would_disturb = @schedule.is_quiet(wall, holidays)
      and any device in here.devices { not @schedule.breakthrough.has(device) }
    if not would_disturb { return Route { matched: :here, devices: here.devices } }
  }

  @schedule.route(wall, holidays)
}

// Gives the route from HERE or the schedule, as the caller's entry changes it. With no caller, no
// entry applies.
fn Callee.route(self, now: Instant, caller: Address?, holidays: [Holiday]) -> Route {
  spec wall = local_time.reached(@zone(), now)
  claim if caller is some(who) and @screening.entry_for(who) is some(entry) {
    match entry.treatment {
      :hush if @schedule.is_quiet(wall, holidays) =>
        result.matched == @schedule.route(wall, holidays).matched and result.devices.is_empty()
      :allow | :hush => result == @open_route(now, holidays)
      :block => result.matched == :block(entry.pattern) and result.devices.is_empty()
    }
  } else {
    result == @open_route(now, holidays)
  }

  scheduled = @schedule.route(local_time.reached(@zone(), now), holidays)
  is_quiet = scheduled.matched is :do_not_disturb(_) | :holiday
  if caller is some(who) and @screening.entry_for(who) is some(entry) {
    match entry.treatment {
      :hush if is_quiet => return Route { ..scheduled, devices: [] }
      :allow | :hush => {}
      :block => return Route { matched: :block(entry.pattern), devices: [] }
    }
  }

  here = @here else return scheduled
  if now >= here.until { return scheduled }
  if is_quiet and not here.devices.all(device => @schedule.breakthrough.has(device)) {
    return scheduled
  }

  Route { matched: :here, devices: here.devices }
}

// Says what would ring at any time, for one caller if there is one. The caps play no part.
pub fn Callee.preview(self, when: When, caller: Address?, holidays: [Holiday]) -> Preview {
  // It resolves a time by the rule for gaps and overlaps, and routes it as a call would be routed.
  claim if succeeds {
    result.route == @route(result.at, caller, holidays) and match when {
      :exact(instant) => result.at == instant
      :local(wall) => result.at == local_time.resolve(@zone(), wall)
    }
  }

  at = @instant_of(when) else fail Rejection.bad_time
  Preview { at, route: @route(at, caller, holidays) }
}

// Says what a call would get, without counting it.
pub fn Callee.decide(self, call: Call, now: Now, holidays: [Holiday]) -> Decision {
  // A call rings exactly when HERE or the schedule has devices for it, its caller's entry lets it
  // through, both caps have room and it isn't a loop.
  spec wall = local_time.reached(@zone(), now.actual)
  spec scheduled = @open_route(now.actual, holidays).devices
  spec treatment = @screening.treatment_of(call.caller)
  spec is_hushed = treatment is :hush and @schedule.is_quiet(wall, holidays)
  spec is_wanted = not scheduled.is_empty() and treatment is not :block and not is_hushed
  spec is_loop =
    call.via.has(call.callee) or (is_wanted and scheduled.all(device => call.via.has(device)))
  claim (result.outcome is :ring(_))
    == (is_wanted
      and not @rings.is_full(@cap, now.steady.micros())
      and not @has_redialed(call.caller, now.steady.micros())
      and not is_loop)
  claim if result.outcome is :ring(rung) {
    rung == scheduled.filter(device => not call.via.has(device))
  }

  // No phone is rung for a call that it forwarded, whatever chose the devices.
  claim if result.outcome is :ring(rung) {
    not rung.is_empty() and every device in rung { not call.via.has(device) }
  }

  // Nothing but a breakthrough device disturbs the callee.
  claim if result.outcome is :ring(rung) and @schedule.is_quiet(wall, holidays) {
    every device in rung { @schedule.breakthrough.has(device) }
  }

  // With no HERE, or once its time has come, only the schedule chooses the devices.
  claim if not (@here is some(here) and now.actual < here.until) {
    result.matched is not :here
      and if result.outcome is :ring(rung) {
        rung == @schedule.route(wall, holidays).devices.filter(device => not call.via.has(device))
      }
  }

  // A blocked caller reaches nothing, and a hushed one doesn't even reach a breakthrough device.
  claim if treatment is :block { result.outcome is :busy(:blocked | :looped) }
  claim if is_hushed { result.outcome is not :ring(_) }

  // A block of the caller's own word holds, whatever the other entries say.
  claim if @screening.entries.has(Entry { pattern: call.caller, treatment: :block }) {
    result.outcome is :busy(:blocked | :looped)
  }

  // A call is never sent to where it has already been, so a loop of diverts ends.
  claim if result.outcome is :divert(target, _) {
    @divert == target
      and target != call.callee
      and target != call.caller
      and not call.via.has(target)
  }

  // A divert is no way round do-not-disturb or the cap. It reaches none of the callee's devices,
  // and so nothing that their schedule or their HERE rings at any time.
  claim if result.outcome is :divert(target, _) {
    not @has_device(target)
      and every time: WallTime { not @schedule.route(time, holidays).devices.has(target) }
      and if @here is some(here) { not here.devices.has(target) }
  }

  // Any other call that rings nothing is diverted, if there's somewhere new to send it.
  claim if result.outcome is :busy(_) and @divert is some(target) {
    target == call.callee
      or target == call.caller
      or @has_device(target)
      or call.via.has(target)
      or is_loop
      or treatment is :block
  }

  // The time and the rule that are logged, the reason that's given and the wait are the true ones.
  claim result.at == now.actual
  claim result.matched == @route(now.actual, call.caller, holidays).matched
  claim is_loop == (result.outcome == :busy(:looped))
  claim if result.outcome is :busy(obstacle) | :divert(_, obstacle) {
    match obstacle {
      :looped => result.outcome is :busy(_)
      :blocked => treatment is :block
      :do_not_disturb => not is_wanted and @schedule.is_quiet(wall, holidays)
      :unavailable => scheduled.is_empty() and not @schedule.is_quiet(wall, holidays)
      :capped(wait) => is_wanted
        and @rings.wait(@cap, now.steady) == wait
        and if @redial_wait(call.caller, now.steady) is some(other) { other <= wait }
      :redialed(wait) => is_wanted
        and @redial_wait(call.caller, now.steady) == wait
        and if @rings.wait(@cap, now.steady) is some(other) { other < wait }
    }
  }

  Route { matched, devices } = @route(now.actual, call.caller, holidays)
  outcome: Outcome = if call.via.has(call.callee) {
    :busy(:looped)
  } else if devices.is_empty() {
    @turn_away(call, why_no_devices(matched))
  } else if devices.all(device => call.via.has(device)) {
    :busy(:looped)
  } else if @longest_wait(call.caller, now.steady) is some(obstacle) {
    @turn_away(call, obstacle)
  } else {
    :ring(devices.filter(device => not call.via.has(device)))
  }

  Decision { at: now.actual, matched, outcome }
}

// Whether this caller has had all the rings that the redial cap allows in the window before `now`.
spec fn Callee.has_redialed(self, caller: Address, now: Int) -> Bool {
  @redial is some(cap) and @rings.count_by(caller, now - cap.seconds * 1_000_000) >= cap.rings
}

fn Callee.redial_wait(self, caller: Address, now: Instant) -> Duration? {
  claim (result is not none) == @has_redialed(caller, now.micros())

  // The wait is long enough, and no shorter one is.
  claim if result is some(delay) {
    ends = now.micros() + delay.micros()
    @has_redialed(caller, ends - 1) and not @has_redialed(caller, ends)
  }

  cap = try @redial
  @rings.made_by(caller).wait(cap, now)
}

// Returns the cap that holds this caller up for longer, or none if both have room.
fn Callee.longest_wait(self, caller: Address, now: Instant) -> Obstacle? {
  match (@rings.wait(@cap, now), @redial_wait(caller, now)) {
    (some(wait), some(own)) if own <= wait => :capped(wait)
    (_, some(own)) => :redialed(own)
    (some(wait), none) => :capped(wait)
    (none, none) => none
  }
}

fn Callee.turn_away(self, call: Call, obstacle: Obstacle) -> Outcome {
  if obstacle is :blocked { return :busy(obstacle) }
  target = @divert else return :busy(obstacle)
  has_been_there = target == call.callee or target == call.caller or call.via.has(target)
  if has_been_there or @has_device(target) { return :busy(obstacle) }
  :divert(target, obstacle)
}

pub spec fn Callee.has_settings_of(self, other: Callee) -> Bool {
  self == Callee { ..other, rings: @rings }
}

// Decides a call, and counts it if it rings.
pub fn Callee.take_call(edit self, call: Call, now: Now, holidays: [Holiday]) -> Decision {
  claim result == (old self).decide(call, now, holidays)
  claim if result.outcome is :ring(_) {
    @rings.has_recorded(old @rings, call.caller, now.steady) and @has_settings_of(old self)
  } else {
    self == old self
  }

  decision = @decide(call, now, holidays)
  if decision.outcome is :ring(_) { @rings.record(call.caller, now.steady) }
  decision
}

fn why_no_devices(matched: Match) -> Obstacle {
  match matched {
    :do_not_disturb(_) | :holiday => :do_not_disturb
    :follow(_) | :here | :no_rule => :unavailable
    :block(_) => :blocked
  }
}
