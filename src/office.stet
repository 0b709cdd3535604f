// All that the server saves, and the commands and queries on it. Nothing here waits or reads a
// clock, since a restart runs the logged commands again.
import bytes { Bytes }
import ./callee { Callee, Change }
import ./names { Name, ZoneName }
import ./rejection { Rejection }

const max_callees = 1000

pub type Office { callees: Map<Name, Callee> = Map() }

pub Office is Bytes

pub type Command =
  | add_callee(name: Name, zone: ZoneName)
  | remove_callee(name: Name)
  | change(callee: Name, change: Change)

pub Command is Bytes

pub type Query = callees

pub type Answer = done | listing(List<Text>)

pub fn new() -> Office { Office {} }

pub fn Office.execute(edit self, command: Command) -> Answer {
  // The engine rolls nothing back, so a rejected command mustn't have changed anything.
  claim if fails { self == old self }

  match command {
    :add_callee(name, zone) => @add_callee(name, zone)
    :remove_callee(name) => _ = @callees.swap_remove(name) else fail Rejection.no_callee
    :change(name, change) => @change(name, change)
  }

  :done
}

pub fn Office.look_up(self, query: Query) -> Answer {
  match query {
    :callees => :listing(@callees.map((name, _) => "{name}").sorted())
  }
}

fn Office.add_callee(edit self, name: Name, zone: ZoneName) {
  if @callees.has(name) { fail Rejection.exists }
  if @callees.size >= max_callees { fail Rejection.too_many }
  @callees[name] = Callee.new(zone)
}

fn Office.change(edit self, name: Name, change: Change) {
  edit callee = @callees.get(name) else fail Rejection.no_callee
  callee.apply(change)
}
