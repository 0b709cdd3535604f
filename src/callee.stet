// One callee's settings and rings. changes.stet edits the settings, and routing.stet decides calls.
part call_rules, changes, routing

import bytes { Bytes }
import tzdata
import zone { Zone }
import ./calendar { Holiday }
import ./local_time { Instant, SupportedWallTime, WallTime }
import ./names { Address, Name, ZoneName }
import ./rejection { Rejection }
import ./ring_cap { Cap, RingLog }
import ./schedule { Devices, Match, Route, Rule, Schedule }
import ./screening { Entry, Screening, Treatment }
import ./steady_clock { Now }

const default_cap = Cap { rings: 10, seconds: 60 }

pub type Callee {
  pub readonly zone_name: ZoneName,
  pub readonly schedule: Schedule,
  pub readonly calendar: Name? = none,
  pub readonly cap: Cap = default_cap,
  pub readonly divert: Address? = none,  // where a call goes if it rings nothing
  pub readonly screening: Screening = Screening.new(),
  pub readonly redial: Cap? = none,  // the cap on each caller
  pub readonly rings: RingLog = RingLog.new(),
  pub readonly here: Here? = none,  // It's kept after its time, until it's cleared or replaced.
}

pub Callee is Bytes

pub type HereDevices = Devices where not it.is_empty()

// Where the callee is until some instant.
pub data Here { until: Instant, devices: HereDevices }

// A time on the callee's own clocks, or one that came with its offset from UTC.
pub type When = local(SupportedWallTime) | exact(Instant)

pub fn Callee.new(zone_name: ZoneName) -> Callee { Callee { zone_name, schedule: Schedule.new() } }

// A HERE's devices count whatever its time, as a rule's do whatever its hours.
fn Callee.has_device(self, address: Address) -> Bool {
  @schedule.has_device(address) or (@here is some(here) and here.devices.has(address))
}

fn Callee.zone(self) -> Zone {
  claim tzdata.load(@zone_name) is some(named) and identical(result, named)

  tzdata.load(@zone_name) else panic("a ZoneName names a zone")
}

// Reads a local time in the callee's zone. It's none if that's out of range.
fn Callee.instant_of(self, when: When) -> Instant? {
  // The claims on changes go by this, so it refuses no time in range and moves none.
  claim every instant: Instant {
    (result == instant) == match when {
      :exact(given) => given == instant
      :local(wall) => local_time.resolve(@zone(), wall) == instant
    }
  }

  match when {
    :exact(instant) => instant
    :local(wall) => Instant.of(local_time.resolve(@zone(), wall))
  }
}
