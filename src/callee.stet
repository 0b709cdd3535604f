// One callee's settings.
import ./names { ZoneName }

pub data Callee { zone: ZoneName }
