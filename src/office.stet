// All that the server saves, and the commands and queries on it. Nothing here waits or reads a
// clock, since a restart runs the logged commands again.
part cap_history, privacy

import bytes { Bytes }
import ./calendar { Calendar, Holiday }
import ./callee { Call, Callee, Change, Decision, Preview, When }
import ./names { Address, Name, ZoneName }
import ./rejection { Rejection }
import ./steady_clock { Now }

const max_callees = 1000
const max_calendars = 300

pub type Office {
  callees: Map<Name, Callee> = Map(),
  calendars: Map<Name, Calendar> = Map(),
  last_reading: Now? = none,  // of the clocks, for a restart to carry on from
}
  // Nobody's holidays vanish from under them.
  claim every _, callee in @callees {
    if callee.calendar is some(name) { @calendars.has(name) }
  }

// Earlier builds saved this field as last_call, and their data has to open.
pub Office is Bytes { last_reading as "last_call" }

pub type Command =
  | add_callee(name: Name, zone: ZoneName)
  | remove_callee(name: Name)
  | change(callee: Name, change: Change)
  | put_calendar(name: Name, holidays: Calendar)
  | remove_calendar(name: Name)
  | take_call(call: Call, now: Now)
  | save_reading(now: Now)

pub Command is Bytes

pub type Query =
  | callees
  | calendars
  | calendar(name: Name)
  | settings(callee: Name)
  | preview(callee: Name, when: When, caller: Address?)
  | decide(call: Call, now: Now)
  | last_reading

pub type Answer =
  | done
  | listing(List<Text>)
  | settings(name: Name, callee: Callee)
  | previewed(Preview)
  | decided(Decision)
  | last_reading(Now?)

// The engine doesn't let a query fail, so its rejection is a result.
pub type Finding = found(Answer) | rejected(Rejection)

pub fn new() -> Office { Office {} }

// The holidays in the calendar that this callee observes.
spec fn Office.holidays_of(self, callee: Callee) -> [Holiday] {
  if callee.calendar is some(name) and @calendars.has(name) { @calendars[name][..] } else { [] }
}

spec fn Office.accepts(self, command: Command) -> Bool {
  match command {
    :add_callee(name, _) => not @callees.has(name) and @callees.size < 1000
    :remove_callee(name) => @callees.has(name)
    :change(name, :observe(some(wanted))) => @callees.has(name) and @calendars.has(wanted)
    :change(name, change) => @callees.get(name) is some(callee) and callee.accepts(change)
    :put_calendar(name, _) => @calendars.has(name) or @calendars.size < 300
    :remove_calendar(name) => @calendars.has(name)
      and every _, callee in @callees { callee.calendar != name }
    :take_call(call, _) => @callees.has(call.callee)
    :save_reading(_) => true
  }
}

pub fn Office.execute(edit self, command: Command) -> Answer {
  // The engine rolls nothing back, so a rejected command mustn't have changed anything.
  claim if fails { self == old self }

  // A call is decided by the settings of the callee that it's for, and by their own holidays.
  claim if command is :take_call(call, now) {
    if (old @callees).get(call.callee) is some(callee) {
      succeeds and result == :decided(callee.decide(call, now, (old self).holidays_of(callee)))
    } else {
      fails Rejection.no_callee
    }
  }

  // Every ring is counted against its callee, and nothing else changes their count.
  claim every name, before in old @callees {
    if succeeds and @callees.get(name) is some(after) {
      if command is :take_call(call, now)
          and call.callee == name
          and result is :decided(decision)
          and decision.outcome is :ring(_) {
        after.rings.has_recorded(before.rings, call.caller, now.steady)
      } else {
        after.rings == before.rings
      }
    }
  }

  // A command is only refused for one of the reasons that README.md and NOTES.md give.
  claim succeeds == (old self).accepts(command)

  // It does what it says to the callee that it names, and nothing to any other.
  claim every name: Name {
    before = (old @callees).get(name)
    after = @callees.get(name)
    if succeeds {
      match command {
        :add_callee(added, zone) if added == name => after == Callee.new(zone)
        :remove_callee(removed) if removed == name => after is none
        :change(changed, change) if changed == name =>
          before is some(was) and after is some(callee) and callee.has_applied(was, change)
        :take_call(call, _) if call.callee == name =>
          before is some(was) and after is some(callee) and callee.has_settings_of(was)
        else => after == before
      }
    }
  }

  // The same goes for calendars.
  claim every name: Name {
    if succeeds {
      match command {
        :put_calendar(put, holidays) if put == name => @calendars.get(name) == holidays
        :remove_calendar(removed) if removed == name => not @calendars.has(name)
        else => @calendars.get(name) == (old @calendars).get(name)
      }
    }
  }

  // The time that a restart carries on from is the last one that a command brought.
  claim if succeeds {
    @last_reading
      == if command is :take_call(_, now) | :save_reading(now) { now } else { old @last_reading }
  }

  match command {
    :add_callee(name, zone) => @add_callee(name, zone)
    :remove_callee(name) => _ = @callees.swap_remove(name) else fail Rejection.no_callee
    :change(name, change) => @change(name, change)
    :put_calendar(name, holidays) => @put_calendar(name, holidays)
    :remove_calendar(name) => @remove_calendar(name)
    :take_call(call, now) => return :decided(@take_call(call, now))
    :save_reading(now) => @last_reading = now
  }

  :done
}

pub fn Office.look_up(self, query: Query) -> Finding {
  // The query decides a call just as the command would, so it turns away none that should ring.
  claim if query is :decide(call, now) {
    if @callees.get(call.callee) is some(callee) {
      result == :found(:decided(callee.decide(call, now, @holidays_of(callee))))
    } else {
      result == :rejected(:no_callee)
    }
  }

  // What's shown and previewed are that callee's own settings and holidays.
  claim if query is :settings(name) and @callees.get(name) is some(callee) {
    result == :found(:settings(name, callee))
  }

  claim if query is :preview(name, when, caller) and @callees.get(name) is some(callee) {
    if callee.preview(when, caller, @holidays_of(callee)) returns preview {
      result == :found(:previewed(preview))
    }
  }

  claim if query is :last_reading { result == :found(:last_reading(@last_reading)) }

  answer = @answer(query) catch reason { return :rejected(reason) }
  :found(answer)
}

fn Office.answer(self, query: Query) -> Answer {
  match query {
    :callees => :listing(@callees.map((name, _) => "{name}").sorted())
    :calendars => :listing(@calendars.map((name, _) => "{name}").sorted())
    :calendar(name) => {
      holidays = @calendars.get(name) else fail Rejection.no_calendar
      :listing(holidays.map(holiday => holiday.word()))
    }
    :settings(name) => :settings(name, @callee(name))
    :preview(name, when, caller) => {
      callee = @callee(name)
      :previewed(callee.preview(when, caller, observed_holidays(@calendars, callee.calendar)))
    }
    :decide(call, now) => :decided(@decide(call, now))
    :last_reading => :last_reading(@last_reading)
  }
}

fn Office.decide(self, call: Call, now: Now) -> Decision {
  callee = @callee(call.callee)
  callee.decide(call, now, observed_holidays(@calendars, callee.calendar))
}

fn Office.take_call(edit self, call: Call, now: Now) -> Decision {
  edit callee = @callees.get(call.callee) else fail Rejection.no_callee
  @last_reading = now
  callee.take_call(call, now, observed_holidays(@calendars, callee.calendar))
}

fn observed_holidays(calendars: Map<Name, Calendar>, observed: Name?) -> [Holiday] {
  from calendars

  name = observed else return []
  calendars.get(name) else panic("a calendar that's observed exists")
}

fn Office.callee(self, name: Name) -> read Callee {
  @callees.get(name) else fail Rejection.no_callee
}

fn Office.add_callee(edit self, name: Name, zone: ZoneName) {
  if @callees.has(name) { fail Rejection.exists }
  if @callees.size >= max_callees { fail Rejection.too_many }
  @callees[name] = Callee.new(zone)
}

fn Office.change(edit self, name: Name, change: Change) {
  if change is :observe(some(wanted)) and not @calendars.has(wanted) { fail Rejection.no_calendar }
  edit callee = @callees.get(name) else fail Rejection.no_callee
  callee.apply(change)
}

fn Office.put_calendar(edit self, name: Name, holidays: Calendar) {
  if not @calendars.has(name) and @calendars.size >= max_calendars { fail Rejection.too_many }
  @calendars[name] = holidays
}

fn Office.remove_calendar(edit self, name: Name) {
  if @callees.any((_, callee) => callee.calendar == name) { fail Rejection.observed }
  _ = @calendars.swap_remove(name) else fail Rejection.no_calendar
}
