// The whole server against a model. The model is written from README.md, and calls none of our
// code. A run ends before 10:00 UTC, so each place stays in one hour of one day.
import server/scenarios { wait }
import ./helpers { restart_at_once, send, set_up, with_server }

with scenarios

type Person = ann | bo
type RuleName = first | second
type Country = de | jp
type Device = desk | mobile | pager
type Party = ann | bo | desk | mobile | voicemail  // who may call, forward or be a divert
type FewRings = Int where 1 <= it <= 3

// `noon` is the hour in UTC when it's noon there on 03-01, which is when each HERE ends.
table Place | zone: Str          | hour: Int | date: Str | noon: Int {
  london    | "Europe/London"    | 9         | "03-01"   | 12
  tokyo     | "Asia/Tokyo"       | 18        | "03-01"   | 3
  honolulu  | "Pacific/Honolulu" | 23        | "02-28"   | 22
}

table Shift | hours: Str    | start: Int | end: Int {
  morning   | "08:00-12:00" | 8          | 12
  daytime   | "09:00-19:00" | 9          | 19
  evening   | "18:00-24:00" | 18         | 24
}

// A rule with no device is do-not-disturb.
data ModelRule { name: RuleName, shift: Shift, device: Device? }

table Pattern | text: Str {
  anyone      | "*"
  b_on        | "b*"
  bo_on       | "bo*"
  bo          | "bo"
  d_on        | "d*"
}

// The patterns that match a caller, with the one that wins first.
table patterns_for(caller: Party) -> List<Pattern> {
  :bo   => [:bo, :bo_on, :b_on, :anyone]
  :desk => [:d_on, :anyone]
  else  => [:anyone]
}

type Treatment = allow | hush | block

type Setting =
  | zone(Place)
  | rule(ModelRule)
  | drop(RuleName)
  | breakthrough(Device?)
  | observe(Country?)
  | cap(FewRings)
  | divert(Party?)
  | entry(Pattern, Treatment?)
  | redial(FewRings?)
  | here(Device?)

type Action =
  | set(Person, Setting)
  | add_or_remove(Person)
  | holiday(Country, on_date_in: Place)
  | pause
  | restart(is_clean: Bool)

// A call follows each action.
data Turn { action: Action, callee: Person, caller: Party, via: Party? }

data ModelRing { caller: Party, after_pauses: Int }
data ModelHere { until_utc_hour: Int, device: Device }

// A pause is 100 seconds and a window is 150, so a ring counts until the second pause after it.
data ModelCallee {
  place: Place = :london,
  rules: List<ModelRule> = [],
  breakthrough: Device? = none,
  country: Country? = none,
  cap: FewRings = 2,
  divert: Party? = none,
  entries: Map<Pattern, Treatment> = Map(),
  redial: FewRings? = none,
  here: ModelHere? = none,
  rings: List<ModelRing> = [],
}

data Model {
  callees: Map<Person, ModelCallee> = Map(),
  holidays: Map<Country, Text> = Map(),
  pauses: Int = 0,
}

fn setting_line(who: Person, setting: Setting) -> Text {
  line = match setting {
    :zone(place) => "ZONE {who.name} {place.zone}"
    :rule(rule) => {
      words = "{who.name} {rule.name.name} daily {rule.shift.hours}"
      if rule.device is some(device) { "FOLLOW {words} {device.name}" } else { "DND {words}" }
    }
    :drop(rule) => "DROP {who.name} {rule.name}"
    :breakthrough(device) => "BREAKTHROUGH {who.name} {device?.name else ""}"
    :observe(country) => "OBSERVE {who.name} {country?.name else ""}"
    :cap(rings) => "CAP {who.name} {rings} 150"
    :divert(target) => "DIVERT {who.name} {target?.name else ""}"
    :redial(some(rings)) => "REDIAL {who.name} {rings} 150"
    :redial(none) => "REDIAL {who.name}"
    :here(some(device)) => "HERE {who.name} 2027-03-01T12:00 {device.name}"
    :here(none) => "HERE {who.name}"
    :entry(pattern, treatment) => "CALLER {who.name} {pattern.text} {treatment?.name else ""}"
  }

  line.trim_end()
}

fn is_same(party: Party?, device: Device?) -> Bool {
  party is some(a) and device is some(b) and a.name == b.name
}

fn ModelCallee.would_overlap(self, setting: Setting) -> Bool {
  match setting {
    :rule(rule) => is_same(@divert, rule.device)
    :breakthrough(device) | :here(device) => is_same(@divert, device)
    :divert(target) => is_same(target, @breakthrough)
      or is_same(target, @here?.device)
      or @rules.any(rule => is_same(target, rule.device))
    else => false
  }
}

// Returns how the reply begins.
fn Model.set(edit self, who: Person, setting: Setting) -> Text {
  edit callee = @callees.get(who) else return "ERR no_callee"
  if setting is :rule(rule)
      and callee.rules.first_where(other => other.name == rule.name) is some(namesake)
      and (namesake.device is none) != (rule.device is none) {
    return "ERR other_kind"
  }

  if callee.would_overlap(setting) { return "ERR own_device" }
  match setting {
    :zone(place) => callee.place = place
    :rule(rule) => match callee.rules.find_where(other => other.name == rule.name) {
      some(at) => callee.rules[at] = rule
      none => callee.rules.push(rule)
    }
    :drop(name) => {
      if not callee.rules.any(rule => rule.name == name) { return "ERR no_rule" }
      callee.rules.retain(rule => rule.name != name)
    }
    :breakthrough(device) => callee.breakthrough = device
    :observe(country) => callee.country = country
    :cap(rings) => callee.cap = rings
    :divert(target) => callee.divert = target
    :redial(rings) => callee.redial = rings
    :here(some(device)) => callee.here = ModelHere { until_utc_hour: callee.place.noon, device }
    :here(none) => callee.here = none
    :entry(pattern, some(treatment)) => callee.entries[pattern] = treatment
    :entry(pattern, none) => {
      if not callee.entries.has(pattern) { return "ERR no_rule" }
      callee.entries.retain((other, _) => other != pattern)
    }
  }

  "OK"
}

// Both windows are as long, so the longer wait is for the cap that's full over the fewest rings.
fn ModelCallee.full_cap(self, recent: [ModelRing], caller: Party) -> Text? {
  for count in 1..=recent.size {
    if count == @cap { return "cap" }
    if @redial == recent.last_items(count).count(ring => ring.caller == caller) { return "redial" }
  }

  none
}

// Returns the reply, without a cap's wait.
fn Model.call(edit self, who: Person, caller: Party, via: Party?) -> Text {
  edit callee = @callees.get(who) else return "ERR no_callee there's no such callee"
  if via?.name == who.name { return "BUSY loop" }

  treatment = patterns_for(caller).filter_map(pattern => callee.entries.get(pattern)).first()
  if treatment == :block { return "BUSY blocked" }

  covering = callee.rules.filter(rule => rule.shift.start <= callee.place.hour < rule.shift.end)
  is_holiday = callee.country is some(country) and @holidays[country] == callee.place.date
  is_quiet = is_holiday or covering.any(rule => rule.device is none)
  breakthrough = if treatment == :hush { none } else { callee.breakthrough }
  here = if callee.here is some(set) and set.until_utc_hour > 9 { set.device } else { none }

  // With one device in each list, a HERE that breaks through is the breakthrough list.
  scheduled = if is_quiet { breakthrough } else { here else covering.last()?.device }
  if is_same(via, scheduled) { return "BUSY loop" }

  recent = callee.rings.filter(ring => @pauses - ring.after_pauses < 2)
  full_cap = callee.full_cap(recent, caller)
  if scheduled is some(device) and full_cap is none {
    callee.rings.push(ModelRing { caller, after_pauses: @pauses })
    return "RING {device.name}"
  }

  reason = if scheduled is not none and full_cap is some(name) {
    name
  } else if is_quiet {
    "dnd"
  } else {
    "unavailable"
  }

  if callee.divert is some(target)
      and target != caller
      and target.name != who.name
      and via != target {
    "DIVERT {target.name} {reason}"
  } else {
    "BUSY {reason}"
  }
}

fn Model.show(self, who: Person) -> Text {
  callee = @callees.get(who) else return "ERR no_callee there's no such callee"
  var settings: List<Setting> = [:zone(callee.place), :cap(callee.cap)]
  if callee.divert is not none { settings.push(:divert(callee.divert)) }
  if callee.country is not none { settings.push(:observe(callee.country)) }
  if callee.breakthrough is not none { settings.push(:breakthrough(callee.breakthrough)) }
  for rule in callee.rules { settings.push(:rule(rule)) }
  if callee.redial is not none { settings.push(:redial(callee.redial)) }
  for pattern, treatment in callee.entries { settings.push(:entry(pattern, treatment)) }
  var lines = settings.map(setting => setting_line(who, setting))
  if callee.here is some(here) {
    until = "2027-03-01T{here.until_utc_hour.zero_pad(2)}:00:00.000Z"
    lines.push("HERE {who.name} {until} {here.device.name}")
  }

  "OK {lines.size}\n" + lines.join("\n")
}

// Does the same to the server and to the model.
fn act(edit model: Model, action: Action) {
  match action {
    :set(who, setting) => {
      expected = model.set(who, setting)
      expect send("admin", setting_line(who, setting)).starts_with(expected)
    }
    :add_or_remove(who) => if model.callees.swap_remove(who) is none {
      set_up("admin", ["ADD {who.name} Europe/London", "CAP {who.name} 2 150"])
      model.callees[who] = ModelCallee {}
      act(edit model, :set(who, :rule(ModelRule { name: :first, shift: :daytime, device: :desk })))
    } else {
      set_up("admin", ["REMOVE {who.name}"])
    }
    :holiday(country, place) => {
      set_up("admin", ["HOLIDAYS {country.name} {place.date}"])
      model.holidays[country] = place.date
    }
    :pause => {
      wait(100s, jumps: 2)
      model.pauses += 1
    }
    :restart(is_clean) =>
      restart_at_once(if is_clean { :shutdown } else { :power_failure }, "admin")
  }
}

test "every reply agrees with the model, through changes and restarts" (
  ann_settings: [Setting; 5],
  bo_settings: [Setting; 5],
  turns: [Turn; 16],
) {
  set_time_limit(120s)
  with_server(() => {
    var model = Model {}
    act(edit model, :holiday(:de, :london))
    act(edit model, :holiday(:jp, :honolulu))
    for who in Person.all { act(edit model, :add_or_remove(who)) }
    for setting in ann_settings { act(edit model, :set(:ann, setting)) }
    for setting in bo_settings { act(edit model, :set(:bo, setting)) }

    for turn in turns {
      act(edit model, turn.action)
      reply = send("admin", "CALL {turn.callee.name} {turn.caller.name} {turn.via?.name else ""}")
      expect reply.trim_chars(ascii_set(" 0123456789"))
        == model.call(turn.callee, turn.caller, turn.via)
      for who in Person.all { expect send("admin", "SHOW {who.name}") == model.show(who) }
    }
  })
}
