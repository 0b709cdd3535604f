// All that the server saves, and the commands and queries on it. Nothing here waits or reads a
// clock, since a restart runs the logged commands again.
import bytes { Bytes }
import ./callee { Callee, Change, Decision }
import ./local_time { Instant }
import ./names { Address, Name, ZoneName }
import ./rejection { Rejection }

const max_callees = 1000

pub type Office { callees: Map<Name, Callee> = Map() }

pub Office is Bytes

pub type Command =
  | add_callee(name: Name, zone: ZoneName)
  | remove_callee(name: Name)
  | change(callee: Name, change: Change)

pub Command is Bytes

pub data Call { callee: Name, caller: Address }

pub type Query = callees | decide(call: Call, now: Instant)

pub type Answer = done | listing(List<Text>) | decided(Decision)

// The engine doesn't let a query fail, so its rejection is a result.
pub type Finding = found(Answer) | rejected(Rejection)

pub fn new() -> Office { Office {} }

pub fn Office.execute(edit self, command: Command) -> Answer {
  // The engine rolls nothing back, so a rejected command mustn't have changed anything.
  claim if fails { self == old self }

  match command {
    :add_callee(name, zone) => @add_callee(name, zone)
    :remove_callee(name) => _ = @callees.swap_remove(name) else fail Rejection.no_callee
    :change(name, change) => @change(name, change)
  }

  :done
}

pub fn Office.look_up(self, query: Query) -> Finding {
  answer = @answer(query) catch reason { return :rejected(reason) }
  :found(answer)
}

fn Office.answer(self, query: Query) -> Answer {
  match query {
    :callees => :listing(@callees.map((name, _) => "{name}").sorted())
    :decide(call, now) => :decided(@callee(call.callee).decide(now))
  }
}

fn Office.callee(self, name: Name) -> read Callee {
  @callees.get(name) else fail Rejection.no_callee
}

fn Office.add_callee(edit self, name: Name, zone: ZoneName) {
  if @callees.has(name) { fail Rejection.exists }
  if @callees.size >= max_callees { fail Rejection.too_many }
  @callees[name] = Callee.new(zone)
}

fn Office.change(edit self, name: Name, change: Change) {
  edit callee = @callees.get(name) else fail Rejection.no_callee
  callee.apply(change)
}
