// A callee's rules, and the devices that they give for a local time.
import bytes { Bytes }
import ./local_time { WallTime }
import ./names { Address, Name }
import ./period { Period }
import ./rejection { Rejection }

const max_rules = 64
const max_devices = 10

// In the order to ring them. None is listed twice, so one call rings a device once at most.
pub type Devices = List<Address>
  where it.size <= max_devices and it.all(device => it.count(other => other == device) == 1)

pub type Action = follow(Devices)

pub data Rule { name: Name, period: Period, action: Action }

// What in a schedule decided a route.
pub type Match = follow(rule: Name) | no_rule

pub data Route { matched: Match, devices: Devices }

pub type Schedule { pub readonly rules: List<Rule> = [] }

pub Schedule is Bytes

pub fn Schedule.new() -> Schedule { Schedule {} }

// A rule that replaces one of the same name keeps its place.
pub fn Schedule.put_rule(edit self, take rule: Rule) {
  if @rules.find_where(other => other.name == rule.name) is some(at) {
    @rules[at] = rule
  } else {
    if @rules.size >= max_rules { fail Rejection.too_many }
    @rules.push(rule)
  }
}

pub fn Schedule.drop_rule(edit self, name: Str) {
  at = @rules.find_where(rule => rule.name == name) else fail Rejection.no_rule
  _ = @rules.remove(at)
}

// The last rule that covers this time decides, so that an exception can be added on top.
pub fn Schedule.route(self, wall: WallTime) -> Route {
  claim every at, rule in @rules {
    if rule.period.covers(wall) and not @rules[at + 1..].any(later => later.period.covers(wall)) {
      rule.action is :follow(devices) and result.devices == devices
    }
  }

  claim if not @rules.any(rule => rule.period.covers(wall)) { result.devices.is_empty() }

  rule = @rules.last_where(rule => rule.period.covers(wall))
    else return Route { matched: :no_rule, devices: [] }
  match rule.action {
    :follow(devices) => Route { matched: :follow(rule.name), devices }
  }
}
