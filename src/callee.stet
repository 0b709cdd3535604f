// One callee's settings.
import bytes { Bytes }
import ./names { ZoneName }

pub type Callee { zone: ZoneName }

pub Callee is Bytes

// What a callee may change for themselves.
pub type Change = set_zone(ZoneName)

pub fn Callee.new(zone: ZoneName) -> Callee { Callee { zone } }

pub fn Callee.apply(edit self, change: Change) {
  match change {
    :set_zone(zone) => @zone = zone
  }
}
