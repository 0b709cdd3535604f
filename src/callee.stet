// One callee's settings, and what happens when they're called.
import bytes { Bytes }
import tzdata
import zone { Zone }
import ./calendar { Holiday }
import ./local_time { Instant }
import ./names { Name, ZoneName }
import ./schedule { Devices, Match, Route, Rule, Schedule }

pub type Callee {
  zone_name: ZoneName,
  pub readonly schedule: Schedule,
  pub readonly calendar: Name? = none,
}

pub Callee is Bytes

// What a callee may change for themselves.
pub type Change =
  | set_zone(ZoneName)
  | put_rule(Rule)
  | drop_rule(Name)
  | set_breakthrough(Devices)
  | observe(calendar: Name?)

// Why a call rings nothing.
pub type Obstacle = unavailable | do_not_disturb

pub type Outcome = ring(Devices) | busy(Obstacle)

pub data Decision { matched: Match, outcome: Outcome }

pub fn Callee.new(zone_name: ZoneName) -> Callee { Callee { zone_name, schedule: Schedule.new() } }

pub fn Callee.apply(edit self, change: Change) {
  match change {
    :set_zone(name) => @zone_name = name
    :put_rule(rule) => @schedule.put_rule(rule)
    :drop_rule(name) => @schedule.drop_rule(name)
    :set_breakthrough(devices) => @schedule.breakthrough = devices
    :observe(name) => @calendar = name
  }
}

fn Callee.zone(self) -> Zone {
  tzdata.load(@zone_name) else panic("a ZoneName names a zone")
}

fn Callee.route(self, now: Instant, holidays: [Holiday]) -> Route {
  @schedule.route(local_time.reached(@zone(), now), holidays)
}

pub fn Callee.decide(self, now: Instant, holidays: [Holiday]) -> Decision {
  Route { matched, devices } = @route(now, holidays)
  if devices.is_empty() {
    return Decision { matched, outcome: :busy(why_no_devices(matched)) }
  }

  Decision { matched, outcome: :ring(devices) }
}

fn why_no_devices(matched: Match) -> Obstacle {
  match matched {
    :do_not_disturb(_) | :holiday => :do_not_disturb
    :follow(_) | :no_rule => :unavailable
  }
}
