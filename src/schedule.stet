// A callee's rules, and the devices that they give for a local time.
import bytes { Bytes }
import ./calendar { Holiday, has_holiday_on }
import ./local_time { WallTime }
import ./names { Address, Name }
import ./period { Period }
import ./rejection { Rejection }

const max_rules = 64
const max_devices = 10

// In the order to ring them. None is listed twice, so one call rings a device once at most.
pub type Devices = List<Address>
  where it.size <= max_devices and it.all(device => it.count(other => other == device) == 1)

pub type Action = follow(Devices) | do_not_disturb

pub data Rule { name: Name, period: Period, action: Action }

// What decided a route. All come from a schedule, except a caller entry's block and HERE.
pub type Match =
  | follow(rule: Name)
  | do_not_disturb(rule: Name)
  | holiday
  | no_rule
  | block(pattern: Address)
  | here

pub data Route { matched: Match, devices: Devices }

pub type Schedule { pub readonly rules: List<Rule> = [], pub breakthrough: Devices = [] }
  // No two rules share a name, so one that's replaced or dropped leaves no twin behind.
  // allow(slow-guard): only our own saved data is read, and it has 64 rules at most.
  claim every at, rule in @rules { not @rules[..at].any(earlier => earlier.name == rule.name) }

pub Schedule is Bytes

pub fn Schedule.new() -> Schedule { Schedule {} }

pub spec fn Schedule.has_rule(self, name: Str) -> Bool { @rules.any(rule => rule.name == name) }

// Whether this is a breakthrough device or one in any follow-me rule, whatever its hours.
pub fn Schedule.has_device(self, address: Address) -> Bool {
  @breakthrough.has(address)
    or @rules.any(rule => rule.action is :follow(devices) and devices.has(address))
}

pub spec fn Schedule.can_put(self, rule: Rule) -> Bool {
  (@has_rule(rule.name) or @rules.size < 64) and every other in @rules {
    if other.name == rule.name { (other.action is :follow(_)) == (rule.action is :follow(_)) }
  }
}

// Whether these are the rules of `before`, with `rule` in the place of its namesake or else last.
pub spec fn Schedule.has_put(self, before: Schedule, rule: Rule) -> Bool {
  if before.has_rule(rule.name) {
    @rules.size == before.rules.size and every at, was in before.rules {
      @rules[at] == if was.name == rule.name { rule } else { was }
    }
  } else {
    @rules == before.rules + [rule]
  }
}

// Whether these are the rules of `before`, in their order, without the one that has this name.
pub spec fn Schedule.has_dropped(self, before: Schedule, name: Str) -> Bool {
  not @has_rule(name) and any at, was in before.rules {
    was.name == name and @rules == before.rules[..at] + before.rules[at + 1..]
  }
}

pub fn Schedule.check_can_put(self, rule: Rule) {
  claim succeeds == @can_put(rule)

  if @rules.first_where(other => other.name == rule.name) is some(namesake) {
    if (namesake.action is :follow(_)) != (rule.action is :follow(_)) { fail Rejection.other_kind }
  } else if @rules.size >= max_rules {
    fail Rejection.too_many
  }
}

// A rule that replaces one of the same name keeps its place. Call check_can_put first.
pub fn Schedule.put_rule(edit self, take rule: Rule) {
  proved require @can_put(rule)
  claim @has_put(old self, old rule)

  if @rules.find_where(other => other.name == rule.name) is some(at) {
    @rules[at] = rule
  } else {
    @rules.push(rule)
  }
}

pub fn Schedule.drop_rule(edit self, name: Str) {
  claim succeeds == (old self).has_rule(name)
  claim if succeeds { @has_dropped(old self, name) }

  at = @rules.find_where(rule => rule.name == name) else fail Rejection.no_rule
  _ = @rules.remove(at)
}

// Whether this time is do-not-disturb.
pub spec fn Schedule.is_quiet(self, wall: WallTime, holidays: [Holiday]) -> Bool {
  has_holiday_on(holidays, wall.date())
    or any rule in @rules { rule.action is :do_not_disturb and rule.period.covers(wall) }
}

// Do-not-disturb beats every follow-me rule. Among those, the last that covers this time decides,
// so that an exception can be added on top.
pub fn Schedule.route(self, wall: WallTime, holidays: [Holiday]) -> Route {
  claim if @is_quiet(wall, holidays) { result.devices == @breakthrough }

  claim every at, rule in @rules {
    is_last =
      rule.period.covers(wall) and not @rules[at + 1..].any(later => later.period.covers(wall))
    if is_last and not @is_quiet(wall, holidays) {
      rule.action is :follow(devices) and result.devices == devices
    }
  }

  claim if not @is_quiet(wall, holidays) and not @rules.any(rule => rule.period.covers(wall)) {
    result.devices.is_empty()
  }

  // The log and a preview name what really gave these devices.
  claim @is_quiet(wall, holidays) == (result.matched is :holiday | :do_not_disturb(_))
  claim match result.matched {
    :holiday => has_holiday_on(holidays, wall.date())
    :do_not_disturb(name) => any rule in @rules {
      rule.name == name and rule.period.covers(wall) and rule.action is :do_not_disturb
    }
    :follow(name) => any rule in @rules {
      rule.name == name and rule.period.covers(wall) and rule.action == :follow(result.devices)
    }
    :no_rule => not @rules.any(rule => rule.period.covers(wall))
    :block(_) | :here => false
  }

  if has_holiday_on(holidays, wall.date()) {
    return Route { matched: :holiday, devices: @breakthrough }
  }

  rule = @deciding_rule(wall) else return Route { matched: :no_rule, devices: [] }
  match rule.action {
    :do_not_disturb => Route { matched: :do_not_disturb(rule.name), devices: @breakthrough }
    :follow(devices) => Route { matched: :follow(rule.name), devices }
  }
}

fn Schedule.deciding_rule(self, wall: WallTime) -> read Rule? {
  @rules.last_where(rule => rule.action is :do_not_disturb and rule.period.covers(wall))
    else @rules.last_where(rule => rule.period.covers(wall))
}
