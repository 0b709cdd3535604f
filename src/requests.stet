// Parses a line into a request. README.md lists the commands.
import time
import ./calendar { Calendar, Holiday }
import ./callee { Call, Change, HereDevices, When }
import ./local_time { Instant, WallTime }
import ./names { Address, Name, ZoneName }
import ./office { Command, Query }
import ./period { Period }
import ./rejection { Rejection }
import ./ring_cap { Cap, Rings, WindowSeconds }
import ./schedule { Action, Devices, Rule }
import ./screening { Entry, Treatment }

pub type Request = call(Call) | command(Command) | query(Query)

// Returns the token in the line that a connection has to begin with.
pub fn parse_sign_in(line: [u8]) -> Text? {
  ["AUTH", token] = (try line.utf8()).words().list() else return none
  token
}

pub fn parse(line: [u8]) -> Request {
  // No call is refused for what follows its callee, however that's spelled and even if it's
  // nothing.
  claim if line.utf8_lossy().words().list()[..] is ["CALL", callee, ..]
      and Name.of(callee) is some(name) {
    succeeds and result is :call(call) and call.callee == name
  }

  // A bad byte just spoils its own word. A caller or a pattern is read from the line's own bytes.
  text = line.utf8_lossy()
  words = text.words().list()
  match words[..] {
    ["CALL", callee] => :call(Call { callee: parse_name(callee), caller: "anonymous" })
    ["CALL", callee, _, ..] => :call(Call {
      callee: parse_name(callee),
      caller: parse_caller(line, 2),
      via: words[3..].filter_map(word => Address.of(word)),
    })
    ["ADD", name, zone] => :command(:add_callee(parse_name(name), parse_zone(zone)))
    ["REMOVE", name] => :command(:remove_callee(parse_name(name)))
    ["ZONE", name, zone] => change(name, :set_zone(parse_zone(zone)))
    ["FOLLOW", name, rule, days, hours, _, ..] =>
      change(name, put_rule(rule, days, hours, :follow(parse_devices(words[5..]))))
    ["DND", name, rule, days, hours] => change(name, put_rule(rule, days, hours, :do_not_disturb))
    ["BREAKTHROUGH", name, ..] => change(name, :set_breakthrough(parse_devices(words[2..])))
    ["DROP", name, rule] => change(name, :drop_rule(parse_name(rule)))
    ["OBSERVE", name] => change(name, :observe(none))
    ["OBSERVE", name, wanted] => change(name, :observe(parse_name(wanted)))
    ["CAP", name, rings, seconds] =>
      change(name, :set_cap(parse_cap(rings, seconds) else fail Rejection.bad_cap))
    ["REDIAL", name] => change(name, :set_redial(none))
    ["REDIAL", name, rings, seconds] =>
      change(name, :set_redial(parse_cap(rings, seconds) else fail Rejection.bad_cap))
    ["DIVERT", name] => change(name, :set_divert(none))
    ["DIVERT", name, target] => change(name, :set_divert(parse_address(target)))
    ["CALLER", name, _] => change(name, :drop_entry(parse_pattern(line, 2)))
    ["CALLER", name, _, treatment] => change(name, put_entry(parse_pattern(line, 2), treatment))
    ["HERE", name] => change(name, :clear_here)
    ["HERE", name, until, _, ..] => change(name, set_here(until, words[3..]))
    ["HOLIDAYS", name, _, ..] =>
      :command(:put_calendar(parse_name(name), parse_calendar(words[2..])))
    ["FORGET", name] => :command(:remove_calendar(parse_name(name)))
    ["SHOW", name] => :query(:settings(parse_name(name)))
    ["PREVIEW", name, when] => preview_request(name, when, none)
    ["PREVIEW", name, when, _] => preview_request(name, when, parse_caller(line, 3))
    ["CALLEES"] => :query(:callees)
    ["CALENDARS"] => :query(:calendars)
    ["CALENDAR", name] => :query(:calendar(parse_name(name)))
    [word, ..] if is_command(word) => fail Rejection.arguments
    else => fail Rejection.unknown
  }
}

fn is_command(word: Str) -> Bool {
  word is "ADD" | "REMOVE" | "CALLEES" | "ZONE" | "CALL" | "FOLLOW" | "DROP" | "DND"
    | "BREAKTHROUGH" | "OBSERVE" | "HOLIDAYS" | "FORGET" | "CALENDARS" | "CALENDAR" | "CAP"
    | "DIVERT" | "CALLER" | "REDIAL" | "HERE" | "SHOW" | "PREVIEW"
}

fn change(callee: Str, take change: Change) -> Request {
  :command(:change(parse_name(callee), change))
}

fn preview_request(callee: Str, when: Str, take caller: Address?) -> Request {
  :query(:preview(parse_name(callee), parse_when(when) else fail Rejection.bad_time, caller))
}

fn put_rule(name: Str, days: Str, hours: Str, take action: Action) -> Change {
  period = Period.parse(days, hours) else fail Rejection.bad_period
  :put_rule(Rule { name: parse_name(name), period, action })
}

fn put_entry(take pattern: Address, treatment: Str) -> Change {
  :put_entry(Entry {
    pattern,
    treatment: Treatment.from_name(treatment) else fail Rejection.bad_treatment,
  })
}

fn set_here(until: Str, devices: [Str]) -> Change {
  :set_here(
    parse_when(until) else fail Rejection.bad_time,
    HereDevices.of(parse_devices(devices)) else fail Rejection.bad_devices,
  )
}

fn parse_caller(line: [u8], position: Size) -> Address {
  names.tidy_address(word_at(line, position))
}

fn parse_pattern(line: [u8], position: Size) -> Address {
  names.escaped_address(word_at(line, position)) else fail Rejection.bad_address
}

fn word_at(line: [u8], position: Size) -> [u8] {
  line.words().get(position) else panic("the line has as many words as its text")
}

fn parse_devices(words: [Str]) -> Devices {
  Devices.of(words.map(word => parse_address(word))) else fail Rejection.bad_devices
}

fn parse_calendar(words: [Str]) -> Calendar {
  holidays = words.map(word => Holiday.parse(word) else fail Rejection.bad_date)
  Calendar.of(holidays) else fail Rejection.too_many
}

fn parse_cap(rings: Str, seconds: Str) -> Cap? {
  Cap {
    rings: try Rings.of(try rings.parse_digits(10)),
    seconds: try WindowSeconds.of(try seconds.parse_digits(10)),
  }
}

fn parse_when(word: Str) -> When? {
  if WallTime.parse(word) is some(wall) { return :local(wall) }
  :exact(try Instant.of(try time.parse(word)))
}

fn parse_address(word: Str) -> Address { Address.of(word) else fail Rejection.bad_address }
fn parse_name(word: Str) -> Name { Name.of(word) else fail Rejection.bad_name }
fn parse_zone(word: Str) -> ZoneName { ZoneName.of(word) else fail Rejection.bad_zone }
