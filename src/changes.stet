// Changes to one callee's settings.
part of callee

// What a callee may change for themselves.
pub type Change =
  | set_zone(ZoneName)
  | put_rule(Rule)
  | drop_rule(Name)
  | set_breakthrough(Devices)
  | observe(calendar: Name?)
  | set_cap(Cap)
  | set_divert(Address?)
  | put_entry(Entry)
  | drop_entry(pattern: Address)
  | set_redial(Cap?)
  | set_here(until: When, devices: HereDevices)
  | clear_here

pub spec fn Callee.accepts(self, change: Change) -> Bool {
  match change {
    :put_rule(rule) => @schedule.can_put(rule)
      and if rule.action is :follow(devices) { devices.all(device => @divert != device) }
    :drop_rule(name) => @schedule.has_rule(name)
    :set_breakthrough(devices) => devices.all(device => @divert != device)
    :set_divert(some(target)) => not @has_device(target)
    :put_entry(entry) => @screening.has_room_for(entry)
    :drop_entry(pattern) => @screening.has_entry(pattern)
    :set_here(until, devices) =>
      @instant_of(until) is not none and devices.all(device => @divert != device)
    else => true
  }
}

// This isn't ruled out for every Callee, because settings that an earlier build saved may overlap.
spec fn Callee.has_overlap(self) -> Bool { @divert is some(target) and @has_device(target) }

// Whether this is `before` with the one setting changed, and every other as it was.
pub spec fn Callee.has_applied(self, before: Callee, change: Change) -> Bool {
  @zone_name == (if change is :set_zone(name) { name } else { before.zone_name })
    and @calendar == (if change is :observe(name) { name } else { before.calendar })
    and @cap == (if change is :set_cap(cap) { cap } else { before.cap })
    and @redial == (if change is :set_redial(cap) { cap } else { before.redial })
    and @divert == (if change is :set_divert(target) { target } else { before.divert })
    and @schedule.breakthrough
      == (if change is :set_breakthrough(devices) { devices } else { before.schedule.breakthrough })
    and match change {
      :put_rule(rule) => @schedule.has_put(before.schedule, rule)
      :drop_rule(name) => @schedule.has_dropped(before.schedule, name)
      else => @schedule.rules == before.schedule.rules
    }
    and match change {
      :put_entry(entry) => @screening.has_put(before.screening, entry)
      :drop_entry(pattern) => @screening.has_dropped(before.screening, pattern)
      else => @screening == before.screening
    }
    and match change {
      :set_here(when, devices) => before.instant_of(when) is some(until)
        and @here == Here { until, devices }
      :clear_here => @here is none
      else => @here == before.here
    }
}

pub fn Callee.apply(edit self, change: Change) {
  claim succeeds == (old self).accepts(change)
  claim if succeeds { @has_applied(old self, change) } else { self == old self }

  // No change, in any order, makes the divert one of the callee's devices.
  claim if not (old self).has_overlap() { not @has_overlap() }

  // No rule is lost unawares. Each stays, unless it's dropped or replaced by one of its own kind.
  claim every was in old @schedule.rules {
    @schedule.rules.has(was) or match change {
      :drop_rule(name) => name == was.name
      :put_rule(rule) => rule.name == was.name
        and (rule.action is :do_not_disturb) == (was.action is :do_not_disturb)
      else => false
    }
  }

  // No setting makes either cap forget a ring.
  claim @rings == old @rings

  // Each arm checks for own_device last, since any other error comes before it.
  match change {
    :set_zone(name) => @zone_name = name
    :put_rule(rule) => {
      @schedule.check_can_put(rule)
      if rule.action is :follow(devices) { @check_none_is_divert(devices) }
      @schedule.put_rule(rule)
    }
    :drop_rule(name) => @schedule.drop_rule(name)
    :set_breakthrough(devices) => {
      @check_none_is_divert(devices)
      @schedule.breakthrough = devices
    }
    :observe(name) => @calendar = name
    :set_cap(cap) => @cap = cap
    :set_divert(target) => {
      if target is some(address) and @has_device(address) { fail Rejection.own_device }
      @divert = target
    }
    :put_entry(entry) => @screening.put_entry(entry)
    :drop_entry(pattern) => @screening.drop_entry(pattern)
    :set_redial(cap) => @redial = cap
    :set_here(when, devices) => {
      until = @instant_of(when) else fail Rejection.bad_time
      @check_none_is_divert(devices)
      @here = Here { until, devices }
    }
    :clear_here => @here = none
  }
}

fn Callee.check_none_is_divert(self, devices: [Address]) {
  if @divert is some(target) and devices.has(target) { fail Rejection.own_device }
}
