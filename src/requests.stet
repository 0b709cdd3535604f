// Parses a line into a request. README.md lists the commands.
import time
import ./calendar { Calendar, Holiday }
import ./callee { Call, Change, HereDevices, When }
import ./local_time { Instant, WallTime }
import ./names { Address, Name, ZoneName }
import ./office { Command, Query }
import ./period { Period }
import ./rejection { Rejection }
import ./ring_cap { Cap, Rings, WindowSeconds }
import ./schedule { Action, Devices, Rule }
import ./screening { Entry, Treatment }

pub type Request = call(Call) | command(Command) | query(Query)

// The first word of each command. Any other closes the connection.
table Verb     | word: Str {
  call         | "CALL"
  add          | "ADD"
  remove       | "REMOVE"
  zone         | "ZONE"
  follow       | "FOLLOW"
  dnd          | "DND"
  breakthrough | "BREAKTHROUGH"
  drop         | "DROP"
  observe      | "OBSERVE"
  cap          | "CAP"
  redial       | "REDIAL"
  divert       | "DIVERT"
  caller       | "CALLER"
  here         | "HERE"
  holidays     | "HOLIDAYS"
  forget       | "FORGET"
  show         | "SHOW"
  preview      | "PREVIEW"
  callees      | "CALLEES"
  calendars    | "CALENDARS"
  calendar     | "CALENDAR"
}

// Returns the token in the line that a connection has to begin with.
pub fn parse_sign_in(line: [u8]) -> Text? {
  ["AUTH", token] = (try line.utf8()).words().list() else return none
  token
}

pub fn parse(line: [u8]) -> Request {
  // No call is refused for what follows its callee, however that's spelled and even if it's
  // nothing.
  claim if line.words().list()[..] is [first, callee, ..]
      and first == "CALL"
      and Name.of(callee.utf8_lossy()) is some(name) {
    succeeds and result is :call(call) and call.callee == name
  }

  // The words stay as bytes, since a caller or a pattern may have any.
  words = line.words().list()
  first = words.first() else fail Rejection.unknown
  verb = Verb.all.first_where(each => each.word == first) else fail Rejection.unknown
  arguments = words[1..]
  match (verb, arguments) {
    (:call, [callee]) => :call(Call { callee: parse_name(callee), caller: "anonymous" })
    (:call, [callee, caller, ..]) => :call(Call {
      callee: parse_name(callee),
      caller: names.tidy_caller(caller),
      via: arguments[2..].filter_map(word => Address.of((try word.ascii()).as_str())),
    })
    (:add, [name, zone]) => :command(:add_callee(parse_name(name), parse_zone(zone)))
    (:remove, [name]) => :command(:remove_callee(parse_name(name)))
    (:zone, [name, zone]) => change(name, :set_zone(parse_zone(zone)))
    (:follow, [name, rule, days, hours, _, ..]) =>
      change(name, put_rule(rule, days, hours, :follow(parse_devices(arguments[4..]))))
    (:dnd, [name, rule, days, hours]) => change(name, put_rule(rule, days, hours, :do_not_disturb))
    (:breakthrough, [name, ..]) => change(name, :set_breakthrough(parse_devices(arguments[1..])))
    (:drop, [name, rule]) => change(name, :drop_rule(parse_name(rule)))
    (:observe, [name]) => change(name, :observe(none))
    (:observe, [name, wanted]) => change(name, :observe(parse_name(wanted)))
    (:cap, [name, rings, seconds]) =>
      change(name, :set_cap(parse_cap(rings, seconds) else fail Rejection.bad_cap))
    (:redial, [name]) => change(name, :set_redial(none))
    (:redial, [name, rings, seconds]) =>
      change(name, :set_redial(parse_cap(rings, seconds) else fail Rejection.bad_cap))
    (:divert, [name]) => change(name, :set_divert(none))
    (:divert, [name, target]) => change(name, :set_divert(parse_address(target)))
    (:caller, [name, pattern]) => change(name, :drop_entry(parse_pattern(pattern)))
    (:caller, [name, pattern, treatment]) =>
      change(name, put_entry(parse_pattern(pattern), treatment))
    (:here, [name]) => change(name, :clear_here)
    (:here, [name, until, _, ..]) => change(name, set_here(until, arguments[2..]))
    (:holidays, [name, _, ..]) =>
      :command(:put_calendar(parse_name(name), parse_calendar(arguments[1..])))
    (:forget, [name]) => :command(:remove_calendar(parse_name(name)))
    (:show, [name]) => :query(:settings(parse_name(name)))
    (:preview, [name, when]) => preview_request(name, when, none)
    (:preview, [name, when, caller]) => preview_request(name, when, names.tidy_caller(caller))
    (:callees, []) => :query(:callees)
    (:calendars, []) => :query(:calendars)
    (:calendar, [name]) => :query(:calendar(parse_name(name)))
    else => fail Rejection.arguments
  }
}

fn change(callee: [u8], take change: Change) -> Request {
  :command(:change(parse_name(callee), change))
}

fn preview_request(callee: [u8], when: [u8], take caller: Address?) -> Request {
  :query(:preview(parse_name(callee), parse_when(when) else fail Rejection.bad_time, caller))
}

fn put_rule(name: [u8], days: [u8], hours: [u8], take action: Action) -> Change {
  period = parse_period(days, hours) else fail Rejection.bad_period
  :put_rule(Rule { name: parse_name(name), period, action })
}

fn put_entry(take pattern: Address, treatment: [u8]) -> Change {
  :put_entry(Entry {
    pattern,
    treatment: Treatment.from_name(treatment.utf8_lossy()) else fail Rejection.bad_treatment,
  })
}

fn set_here(until: [u8], devices: [[u8]]) -> Change {
  :set_here(
    parse_when(until) else fail Rejection.bad_time,
    HereDevices.of(parse_devices(devices)) else fail Rejection.bad_devices,
  )
}

fn parse_pattern(word: [u8]) -> Address {
  names.escape_pattern(word) else fail Rejection.bad_address
}

fn parse_devices(words: [[u8]]) -> Devices {
  Devices.of(words.map(word => parse_address(word))) else fail Rejection.bad_devices
}

fn parse_calendar(words: [[u8]]) -> Calendar {
  holidays = words.map(word => Holiday.parse(word) else fail Rejection.bad_date)
  Calendar.of(holidays) else fail Rejection.too_many
}

fn parse_period(days: [u8], hours: [u8]) -> Period? {
  Period.parse(try days.utf8(), try hours.utf8())
}

fn parse_cap(rings: [u8], seconds: [u8]) -> Cap? {
  Cap {
    rings: try Rings.of(try rings.parse_digits(10)),
    seconds: try WindowSeconds.of(try seconds.parse_digits(10)),
  }
}

fn parse_when(word: [u8]) -> When? {
  if WallTime.parse(try word.utf8()) is some(wall) { return :local(wall) }
  :exact(try Instant.of(try time.parse(word)))
}

fn parse_address(word: [u8]) -> Address {
  Address.of(word.utf8_lossy()) else fail Rejection.bad_address
}

fn parse_name(word: [u8]) -> Name { Name.of(word.utf8_lossy()) else fail Rejection.bad_name }

fn parse_zone(word: [u8]) -> ZoneName {
  ZoneName.of(word.utf8_lossy()) else fail Rejection.bad_zone
}
