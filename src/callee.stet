// One callee's settings, and what happens when they're called.
import bytes { Bytes }
import tzdata
import zone { Zone }
import ./calendar { Holiday }
import ./local_time { Instant }
import ./names { Name, ZoneName }
import ./ring_cap { Cap, RingLog }
import ./schedule { Devices, Match, Route, Rule, Schedule }
import ./steady_clock { Now }

const default_cap = Cap { rings: 10, seconds: 60 }

pub type Callee {
  zone_name: ZoneName,
  pub readonly schedule: Schedule,
  pub readonly calendar: Name? = none,
  pub readonly cap: Cap = default_cap,
  pub readonly rings: RingLog = RingLog.new(),
}

pub Callee is Bytes

// What a callee may change for themselves.
pub type Change =
  | set_zone(ZoneName)
  | put_rule(Rule)
  | drop_rule(Name)
  | set_breakthrough(Devices)
  | observe(calendar: Name?)
  | set_cap(Cap)

// Why a call rings nothing.
pub type Obstacle = unavailable | do_not_disturb | capped(wait: Duration)

pub type Outcome = ring(Devices) | busy(Obstacle)

pub data Decision { matched: Match, outcome: Outcome }

pub fn Callee.new(zone_name: ZoneName) -> Callee { Callee { zone_name, schedule: Schedule.new() } }

pub fn Callee.apply(edit self, change: Change) {
  // No setting makes the cap forget a ring.
  claim @rings == old @rings

  match change {
    :set_zone(name) => @zone_name = name
    :put_rule(rule) => @schedule.put_rule(rule)
    :drop_rule(name) => @schedule.drop_rule(name)
    :set_breakthrough(devices) => @schedule.breakthrough = devices
    :observe(name) => @calendar = name
    :set_cap(cap) => @cap = cap
  }
}

fn Callee.zone(self) -> Zone {
  tzdata.load(@zone_name) else panic("a ZoneName names a zone")
}

fn Callee.route(self, now: Instant, holidays: [Holiday]) -> Route {
  @schedule.route(local_time.reached(@zone(), now), holidays)
}

// Says what a call would get, without counting it.
pub fn Callee.decide(self, now: Now, holidays: [Holiday]) -> Decision {
  // A call rings exactly when the schedule has devices for it and the cap has room.
  spec wall = local_time.reached(@zone(), now.actual)
  spec scheduled = @schedule.route(wall, holidays).devices
  claim (result.outcome is :ring(_))
    == (not scheduled.is_empty() and not @rings.is_full(@cap, now.steady.micros()))
  claim if result.outcome is :ring(rung) { rung == scheduled }

  // Nothing but a breakthrough device disturbs the callee.
  claim if result.outcome is :ring(rung) and @schedule.is_quiet(wall, holidays) {
    every device in rung { @schedule.breakthrough.has(device) }
  }

  Route { matched, devices } = @route(now.actual, holidays)
  if devices.is_empty() {
    return Decision { matched, outcome: :busy(why_no_devices(matched)) }
  }

  if @rings.wait(@cap, now.steady) is some(wait) {
    return Decision { matched, outcome: :busy(:capped(wait)) }
  }

  Decision { matched, outcome: :ring(devices) }
}

// Decides a call, and counts it if it rings.
pub fn Callee.take_call(edit self, now: Now, holidays: [Holiday]) -> Decision {
  claim result == (old self).decide(now, holidays)
  claim if result.outcome is :ring(_) {
    @rings.has_recorded(old @rings, now.steady)
  } else {
    self == old self
  }

  decision = @decide(now, holidays)
  if decision.outcome is :ring(_) { @rings.record(now.steady) }
  decision
}

fn why_no_devices(matched: Match) -> Obstacle {
  match matched {
    :do_not_disturb(_) | :holiday => :do_not_disturb
    :follow(_) | :no_rule => :unavailable
  }
}
