// Drives the office through the protocol's text, with no server around it.
import time
import tzdata
import zone
import ./local_time { Instant }
import ./replies
import ./requests
import ./ring_cap

const test_start = Moment.from_seconds(1_800_000_000)

fn run(edit office: Office, line: [u8]) -> Answer {
  match requests.parse(line) {
    :command(command) => office.execute(command)
    :query(query) => office.answer(query)
    :call(call) => office.execute(:take_call(call, now_at(test_start)))
  }
}

fn now_at(t: Moment) -> Now {
  instant = Instant.of(t) else panic("out of range")
  Now { actual: instant, steady: instant }
}

fn always_at_her_desk() -> Office {
  var office = new()
  for line in ["ADD ann UTC", "FOLLOW ann always daily 00:00-24:00 desk"] {
    _ = run(edit office, line)
  }

  office
}

// The server asks a query before it runs the command, and the two have to agree.
fn call_ann(edit office: Office, caller: Address, t: Moment) -> Answer {
  call = Call { callee: "ann", caller }
  foreseen = office.look_up(:decide(call, now_at(t)))
  answer = office.execute(:take_call(call, now_at(t)))
  expect foreseen == :found(answer)
  answer
}

// Calls ann this long after `test_start`, and returns the reply.
fn call_from(edit office: Office, caller: Address, elapsed: Duration) -> Text {
  replies.answer_text(call_ann(edit office, caller, test_start + elapsed))
}

fn devices_rung(answer: Answer) -> List<Text> {
  :decided(decision) = answer else panic("not a decision")
  if decision.outcome is :ring(devices) { devices.map(device => "{device}") } else { [] }
}

// ## A slow model of the spec
// It turns each day's hours into two instants with the zone library, and calls none of our code.

// Each has a clock change on its date: gaps and overlaps of an hour, of half an hour, at midnight
// and across midnight, and a day that was skipped.
table ClockChange   | zone_name: Str        | date: Str {
  berlin_gap        | "Europe/Berlin"       | "2027-03-28"
  berlin_overlap    | "Europe/Berlin"       | "2027-10-31"
  lord_howe_gap     | "Australia/Lord_Howe" | "2027-10-03"
  lord_howe_overlap | "Australia/Lord_Howe" | "2027-04-04"
  santiago_gap      | "America/Santiago"    | "2022-09-11"
  santiago_overlap  | "America/Santiago"    | "2023-04-02"
  st_johns_overlap  | "America/St_Johns"    | "2010-11-07"
  apia_gap          | "Pacific/Apia"        | "2011-12-30"
}

type Quarter = Int where 0 <= it < 96  // Quarters of an hour since midnight.
type Length = Int where 1 <= it < 96
type NearbyDay = Int where -1 <= it <= 1
type NearbyQuarter = Int where -24 <= it < 24

// Hours that begin on one day near the clock change.
data Hours { day: NearbyDay, start: Quarter, length: Length, is_quiet: Bool }

fn model_instant(place: zone.Zone, date: time.Date, quarters: Int) -> Moment {
  shown = date.start_of_day() + 15m * quarters
  match place.to_moment(zone.LocalTime { date: time.date(shown), time: time.time_of_day(shown) }) {
    :unique(only) => only
    :ambiguous(earlier, _) => earlier
    :skipped(before_jump, _) => place.next_change(before_jump) else panic("a gap has a jump")
  }
}

fn model_devices(
  place: zone.Zone,
  date: time.Date,
  rules: [Hours],
  holiday: NearbyDay?,
  here_until: Moment?,
  t: Moment,
) -> List<Text> {
  if holiday is some(day)
      and model_instant(place, date, day * 96) <= t < model_instant(place, date, day * 96 + 96) {
    return ["pager"]
  }

  var devices = List<Text>()
  for i, hours in rules {
    start = hours.day * 96 + hours.start
    if model_instant(place, date, start) <= t < model_instant(place, date, start + hours.length) {
      if hours.is_quiet { return ["pager"] }
      devices = ["desk-{i}", "mobile-{i}"]
    }
  }

  if here_until is some(until) and t < until { ["room", "lobby"] } else { devices }
}

fn quarter_text(quarters: Int) -> Text {
  "{(quarters / 4 % 24).zero_pad(2)}:{(quarters % 4 * 15).zero_pad(2)}"
}

test "calls around a clock change ring what the model says" (
  change: ClockChange,
  rules: [Hours; 3],
  holiday: NearbyDay?,
  here: NearbyQuarter?,
) {
  set_time_limit(120s)
  place = tzdata.load(change.zone_name) else panic("no such zone")
  date = time.Date.parse(change.date) else panic("not a date")
  var office = new()
  for line in ["ADD ann {change.zone_name}", "BREAKTHROUGH ann pager"] {
    _ = run(edit office, line)
  }

  if holiday is some(day) {
    _ = run(edit office, "HOLIDAYS home {time.date(date.start_of_day() + 24h * day)}")
    _ = run(edit office, "OBSERVE ann home")
  }

  for i, hours in rules {
    weekday = zone.format("%a", date.start_of_day() + 24h * hours.day).lower_ascii()
    words =
      "ann r{i} {weekday} {quarter_text(hours.start)}-{quarter_text(hours.start + hours.length)}"
    _ = run(
      edit office,
      if hours.is_quiet { "DND {words}" } else { "FOLLOW {words} desk-{i} mobile-{i}" },
    )
  }

  if here is some(quarters) {
    until = "{time.date(date.start_of_day() + 15m * quarters)}T{quarter_text(quarters + 96)}"
    _ = run(edit office, "HERE ann {until} room lobby")
  }

  here_until = here.map(quarters => model_instant(place, date, quarters))
  midnight = model_instant(place, date, 0)
  for quarter in -24..24 {
    for t in [midnight + 15m * quarter - 1us, midnight + 15m * quarter] {
      expect devices_rung(call_ann(edit office, "100", t))
        == model_devices(place, date, rules, holiday, here_until, t)
    }
  }
}

// ## The cap

type Few = Int where 1 <= it <= 4
type Step = call | pause(seconds: Few) | set_cap(rings: Few, seconds: Few) | save_and_load

test "a call rings exactly when its window has room, through changes of cap and reloads" (
  steps: [Step],
) {
  var office = always_at_her_desk(), rung = List<Moment>(), t = test_start
  var allowed = 2, window = 3s
  _ = run(edit office, "CAP ann 2 3")
  for step in steps {
    match step {
      :call => {
        has_room = rung.count(earlier => t - earlier < window) < allowed
        expect devices_rung(call_ann(edit office, "100", t)).is_empty() != has_room
        if has_room { rung.push(t) }
      }
      :pause(seconds) => t += 1s * seconds
      :set_cap(rings, seconds) => {
        _ = run(edit office, "CAP ann {rings} {seconds}")
        allowed = rings
        window = 1s * seconds
      }
      :save_and_load =>
        office = bytes.try_decode<Office>(bytes.encode(office)) else panic("it didn't load")
    }
  }
}

fn call_at(second: Int) -> Command {
  :take_call(Call { callee: "ann", caller: "100" }, now_at(Moment.from_seconds(second)))
}

fn cap_ann(rings: ring_cap.Rings, seconds: ring_cap.WindowSeconds) -> Command {
  :change("ann", :set_cap(Cap { rings, seconds }))
}

// Returns the seconds at which the commands ring ann, who takes calls all day.
fn seconds_rung(commands: [Command]) -> List<Int> {
  var office = always_at_her_desk()
  office.rings_during(commands, "ann").map(ring => ring.at.seconds())
}

test "the largest cap holds after the log has begun to drop rings" {
  seconds = List.filled_by(4000, i => Int(i))
  expect seconds_rung([cap_ann(1000, 1500)] + seconds.map(second => call_at(second)))
    == seconds[..1000] + seconds[1500..2500] + seconds[3000..]
}

test "a call that reaches the office late is held to the cap, and counts toward it" {
  expect seconds_rung([cap_ann(1, 60), call_at(100), call_at(99), call_at(160)]) == [100, 160]
  expect seconds_rung([cap_ann(2, 60), call_at(100), call_at(99), call_at(158), call_at(160)])
    == [100, 99, 160]
}

// ## Both caps
// The model keeps every ring, and finds a wait by trying each later tick.

const tick = 250ms

data ModelRing { caller: Text, at: Int }

data CapsModel {
  cap: Cap = Cap { rings: 10, seconds: 60 },
  redial: Cap? = none,
  rings: List<ModelRing> = [],
  now: Int = 0,
}

fn ticks_to_wait(times: [Int], cap: Cap, now: Int) -> Int {
  var ticks = 0
  while times.count(at => tick * (now + ticks - at) < 1s * cap.seconds) >= cap.rings { ticks += 1 }
  ticks
}

fn CapsModel.call(edit self, caller: Str) -> Text {
  for_cap = ticks_to_wait(@rings.map(ring => ring.at), @cap, @now)
  own = @rings.last_items(1000).filter(ring => ring.caller == caller).map(ring => ring.at)
  for_redial = if @redial is some(cap) { ticks_to_wait(own, cap, @now) } else { 0 }
  if for_redial > for_cap { return "BUSY redial {for_redial.ceil_div(4)}\n" }
  if for_cap > 0 { return "BUSY cap {for_cap.ceil_div(4)}\n" }
  @rings.push(ModelRing { caller, at: @now })
  "RING desk\n"
}

type Adjustment =
  | cap(rings: Few, seconds: Few)
  | redial(rings: Few, seconds: Few)
  | no_redial
  | reload

type Caller = bo | cy
type Pause = Int where 0 <= it <= 3  // in ticks

data Round { adjustment: Adjustment, calls: [(Pause, Caller); 6] }

test "each reply and wait agrees with the model, through changes of both caps and reloads" (
  rounds: [Round],
) {
  var office = always_at_her_desk(), model = CapsModel {}
  for round in rounds {
    match round.adjustment {
      :cap(rings, seconds) => {
        _ = run(edit office, "CAP ann {rings} {seconds}")
        model.cap = Cap { rings, seconds }
      }
      :redial(rings, seconds) => {
        _ = run(edit office, "REDIAL ann {rings} {seconds}")
        model.redial = Cap { rings, seconds }
      }
      :no_redial => {
        _ = run(edit office, "REDIAL ann")
        model.redial = none
      }
      :reload =>
        office = bytes.try_decode<Office>(bytes.encode(office)) else panic("it didn't load")
    }

    for (pause, caller) in round.calls {
      model.now += pause
      expect call_from(edit office, caller.name, tick * model.now) == model.call(caller.name)
    }
  }
}

test "the redial cap agrees with the model after the log has begun to drop rings" {
  var office = always_at_her_desk()
  for line in ["CAP ann 1000 1", "REDIAL ann 2 5"] { _ = run(edit office, line) }
  var model = CapsModel {
    cap: Cap { rings: 1000, seconds: 1 },
    redial: Cap { rings: 2, seconds: 5 },
  }

  for i in 0..2500 {
    model.now = i / 100
    caller: Address = if i % 3 == 0 { "redialer-{i % 4}" } else { "other-{i}" }
    expect call_from(edit office, caller, tick * model.now) == model.call(caller)
  }
}

test "a caller's ring counts until 1,000 others have followed it" {
  var office = always_at_her_desk()
  for line in ["CAP ann 1000 1", "REDIAL ann 1 86400"] { _ = run(edit office, line) }
  expect call_from(edit office, "100", 4000s) == "RING desk\n"
  for i in 1..=999 {
    expect call_from(edit office, "other-{i}", 4000s + 10ms * i) == "RING desk\n"
  }

  expect call_from(edit office, "100", 4020s) == "BUSY redial 86380\n"
  expect call_from(edit office, "one-more", 4020s) == "RING desk\n"
  expect call_from(edit office, "100", 4020s) == "RING desk\n"
}

test "the longer wait is the exact one, even if both round to the same second" {
  var office = always_at_her_desk()
  for line in ["CAP ann 2 60", "REDIAL ann 1 60"] { _ = run(edit office, line) }
  expect call_from(edit office, "100", 0s) == "RING desk\n"
  expect call_from(edit office, "200", 1us) == "RING desk\n"
  expect call_from(edit office, "100", 500ms) == "BUSY cap 60\n"
  expect call_from(edit office, "200", 500ms) == "BUSY redial 60\n"
  expect call_from(edit office, "200", 60s) == "BUSY redial 1\n"
  expect call_from(edit office, "200", 60s + 1us) == "RING desk\n"
}

test "a redialer at 20 calls a second leaves room for every real caller" {
  var office = always_at_her_desk()
  for line in ["CAP ann 5 2", "REDIAL ann 1 2"] { _ = run(edit office, line) }
  for i in 0..400 {
    _ = call_from(edit office, "redialer", 50ms * i)
    if i % 20 == 10 {
      expect call_from(edit office, "real-{i}", 50ms * i) == "RING desk\n"
    }
  }
}

// ## Limits and odd requests

test "a full office refuses more callees and calendars, but can replace a calendar" {
  var office = new()
  for i in 0..max_callees { _ = run(edit office, "ADD c{i} UTC") }
  for i in 0..max_calendars { _ = run(edit office, "HOLIDAYS c{i} 12-25") }
  expect run(edit office, "ADD extra UTC") fails :too_many
  expect run(edit office, "HOLIDAYS extra 12-25") fails :too_many
  expect run(edit office, "HOLIDAYS c0{" 12-25".repeat(1001)}") fails :too_many
  expect run(edit office, "HOLIDAYS c0{" 12-25".repeat(1000)}") is :done
}

test "names, addresses, lists and caps are accepted up to their limits, and no further" {
  var office = new()
  _ = run(edit office, "ADD ann UTC")
  ten = " a b c d e f g h i j"
  for (largest, too_large, reason) in [
    ("ADD {"x".repeat(32)} UTC", "ADD {"x".repeat(33)} UTC", Rejection.bad_name),
    ("DIVERT ann {"x".repeat(96)}", "DIVERT ann {"x".repeat(97)}", Rejection.bad_address),
    ("DIVERT ann !~", "DIVERT ann é", Rejection.bad_address),
    ("BREAKTHROUGH ann{ten}", "BREAKTHROUGH ann{ten} k", Rejection.bad_devices),
    ("HERE ann 2027-03-01T10:00{ten}", "HERE ann 2027-03-01T10:00{ten} k", Rejection.bad_devices),
    ("HERE ann 8999-12-31T23:59 a", "HERE ann 9000-01-01T00:00 a", Rejection.bad_time),
    ("CAP ann 1000 86400", "CAP ann 1001 86400", Rejection.bad_cap),
    ("REDIAL ann 1000 86400", "REDIAL ann 1001 86400", Rejection.bad_cap),
    ("REDIAL ann 1000 86400", "REDIAL ann 1000 86401", Rejection.bad_cap),
    (
      "CALLER ann {"x".repeat(95)}* hush",
      "CALLER ann {"x".repeat(96)}* hush",
      Rejection.bad_address,
    ),
  ] {
    expect run(edit office, largest) is :done
    expect run(edit office, too_large) fails reason
  }
}

test "any other error comes before own_device" {
  var office = new()
  for line in ["ADD ann Europe/Berlin", "DIVERT ann voicemail", "DND ann night daily 22:00-07:00"] {
    _ = run(edit office, line)
  }

  for i in 0..63 {
    _ = run(edit office, "FOLLOW ann r{i} daily 09:00-17:00 desk")
  }

  for (request, reason) in [
    ("FOLLOW ann extra daily 09:00-17:00 voicemail", Rejection.too_many),
    ("FOLLOW ann night daily 09:00-17:00 voicemail", Rejection.other_kind),
    ("FOLLOW ann r0 daily 9-17 voicemail", Rejection.bad_period),
    ("BREAKTHROUGH ann voicemail voicemail", Rejection.bad_devices),
    ("BREAKTHROUGH ann voicemail é", Rejection.bad_address),
    ("FOLLOW ann r0 daily 09:00-17:00 voicemail", Rejection.own_device),
    ("DIVERT ann desk", Rejection.own_device),
    ("HERE ann 1970-01-01T00:00 voicemail", Rejection.bad_time),  // It's still 1969 in UTC.
    ("HERE ann 2027-03-01T10:00 voicemail voicemail", Rejection.bad_devices),
    ("HERE ann 2027-03-01T10:00 voicemail", Rejection.own_device),
  ] {
    expect run(edit office, request) fails reason
  }
}

const valid_requests: [Str] = [
  "ADD ann Pacific/Kiritimati",
  "HOLIDAYS de 02-29 2027-03-29",
  "OBSERVE ann de",
  "FOLLOW ann work fri-mon 09:00-24:00 desk mobile",
  "DND ann night daily 22:00-07:00",
  "CAP ann 1 86400",
  "REDIAL ann 1 86400",
  "CALLER ann 1* hush",
  "HERE ann 2027-03-28T02:30 room12 mobile",
  "CALL ann 100 bo",
  "PREVIEW ann 2027-03-28T02:30",
  "PREVIEW ann 2027-03-28T02:30:00+01:00",
  "SHOW ann",
]

// A panic in a command would end the whole server.
test "a request with any byte changed is answered or rejected, and never panics" (
  byte: u8,
  place: u8,
) {
  var office = new()
  for request in valid_requests {
    _ = run(edit office, request)
    var damaged = copy request.bytes
    damaged[Int(place) % damaged.size] = byte
    var scratch = copy office
    _ = replies.answer_text(run(edit scratch, damaged.utf8_lossy())) catch _ { "rejected" }
  }
}

type HighByte = u8 where it >= 128

test "a byte that isn't ASCII spoils a callee or a setting, but the line is still a command" (
  byte: HighByte,
) {
  for request in valid_requests {
    last = if request.starts_with("CALL ") { "CALL ann".size } else { request.size }
    for at in request.cut(' ').0.size + 1..=last {
      is_in_pattern =
        request.starts_with("CALLER ") and "CALLER ann ".size <= at <= "CALLER ann 1*".size
      if is_in_pattern { continue }  // It's escaped there, as the tests of callers check.
      damaged = concat([request.bytes[..at], [byte], request.bytes[at..]])
      _ = requests.parse(damaged) catch reason {
        expect reason != :unknown
        continue
      }

      panic("it was accepted")
    }
  }
}

// ## Callers

// Any byte but those that end a word.
type WordByte = u8 where it is not ' ' | '\t' | '\n' | '\r' | 0x0c
type Padding = Int where 0 <= it <= 100

// The padding brings the other bytes up to the longest address, and past it.
data Word { padding: Padding, first: WordByte, rest: List<WordByte> }

fn Word.bytes(self) -> List<u8> {
  concat(["a".repeat(@padding), [u8(@first)], @rest.map(byte => u8(byte))])
}

fn model_escaped(word: [u8]) -> List<u8> {
  digits = "0123456789ABCDEF"
  var tidied = List<u8>()
  for byte in word {
    if 33 <= byte <= 126 {
      tidied.push(byte)
    } else {
      tidied.extend(['%', digits[Int(byte) / 16], digits[Int(byte) % 16]])
    }
  }

  tidied
}

fn model_caller(word: [u8]) -> List<u8> { copy model_escaped(word).first_items(96) }

fn expect_call_from(caller: [u8], via: [List<u8>]) {
  line = concat(["CALL ann ", caller, " ", via.join(" ")])
  :call(call) = requests.parse(line) else panic("not a call")
  expect call.callee == "ann"
  expect call.caller.bytes == model_caller(caller)
  expect requests.parse(concat(["PREVIEW ann 2027-03-01T10:00 ", caller]))
      is :query(:preview(_, _, previewed))
    and previewed == call.caller
  expect call.via.map(address => copy address.bytes)
    == via.filter(word => word.size <= 96 and word.all(byte => 33 <= byte <= 126))
}

test "any words make a call, with the caller tidied and the valid ones as its via" (
  caller: Word,
  via: [Word],
) {
  expect_call_from(caller.bytes(), via.map(word => word.bytes()))
}

// Blocks the word after a wildcard has allowed all that begin with it, and then removes the block.
fn expect_blockable(word: [u8]) {
  var office = always_at_her_desk()
  pattern = model_escaped(word)
  if pattern.size < 96 {
    _ = run(edit office, concat(["CALLER ann ", pattern, "* allow"]))
  }

  call = concat(["CALL ann ", word])
  (block, unblock) = (concat(["CALLER ann ", word, " block"]), concat(["CALLER ann ", word]))
  if pattern.size > 96 {
    for request in [block, unblock] { expect run(edit office, request) fails :bad_address }
    return
  }

  expect run(edit office, block) is :done
  expect replies.answer_text(run(edit office, "SHOW ann")).bytes
    .ends_with(concat(["\nCALLER ann ", pattern, " block\n"]))
  expect replies.answer_text(run(edit office, call)) == "BUSY blocked\n"
  expect run(edit office, unblock) is :done
  expect replies.answer_text(run(edit office, call)) == "RING desk\n"
}

test "a caller is blocked by their own word, unless it's refused as too long" (caller: Word) {
  expect_blockable(caller.bytes())
}

test "a word that ends in any byte blocks its caller, up to the longest pattern" {
  for byte in 0..256 {
    first = WordByte.of(u8(byte)) else continue
    for padding in [0, 2, 93, 94, 95, 96] {
      expect_blockable(Word { padding, first, rest: [] }.bytes())
    }
  }
}

test "every byte is tidied or kept, wherever the cut falls" {
  for byte in 0..256 {
    first = WordByte.of(u8(byte)) else continue
    for padding in [0, 93, 94, 95, 96] {
      word = Word { padding, first, rest: [] }.bytes()
      expect_call_from(word, [word, copy "bo".bytes])
    }
  }
}
