// Parses a line into a request, and words the reply. README.md lists the commands.
import ./callee { Change }
import ./names { Name, ZoneName }
import ./office { Answer, Command, Query }
import ./rejection { Rejection }

pub type Request = command(Command) | query(Query)

// Returns the token in the line that a connection has to begin with.
pub fn parse_sign_in(line: [u8]) -> Text? {
  ["AUTH", token] = (try line.utf8()).words().list() else return none
  token
}

pub fn parse(line: [u8]) -> Request {
  text = line.utf8() else fail Rejection.unknown
  match text.words().list()[..] {
    ["ADD", name, zone] => :command(:add_callee(parse_name(name), parse_zone(zone)))
    ["REMOVE", name] => :command(:remove_callee(parse_name(name)))
    ["ZONE", name, zone] => change(name, :set_zone(parse_zone(zone)))
    ["CALLEES"] => :query(:callees)
    [word, ..] if is_command(word) => fail Rejection.arguments
    else => fail Rejection.unknown
  }
}

fn is_command(word: Str) -> Bool { word is "ADD" | "REMOVE" | "CALLEES" | "ZONE" }

fn change(callee: Str, take change: Change) -> Request {
  :command(:change(parse_name(callee), change))
}

fn parse_name(word: Str) -> Name { Name.of(word) else fail Rejection.bad_name }
fn parse_zone(word: Str) -> ZoneName { ZoneName.of(word) else fail Rejection.bad_zone }

pub fn answer_text(answer: Answer) -> Text {
  match answer {
    :done => "OK\n"
    :listing(lines) => "OK {lines.size}\n" + lines.map(line => "{line}\n").join("")
  }
}

pub fn rejection_text(reason: Rejection) -> Text { "ERR {reason.name} {reason.message}\n" }
