// Proves that a user who isn't the administrator can neither see nor change another's settings.
// These claims don't repeat the rule in access.stet. They're about whatever it lets through.
part of office

import ./access

// Whether two offices differ only in their other callees, who may be quite different people.
spec fn differ_only_in_others(a: Office, b: Office, user: Name) -> Bool {
  identical(a.calendars, b.calendars) and a.callees.get(user) == b.callees.get(user)
}

// No listing, preview or refusal depends on anyone else's settings, or on whether they exist.
pub proof fn queries_hide_others(a: Office, b: Office, user: Name, query: Query) {
  require user != "admin" and access.is_allowed(user, :query(query))
  require differ_only_in_others(a, b, user)

  claim a.look_up(query) == b.look_up(query)
}

type Reply = answered(Answer) | refused(Rejection)

fn reply_to(office: Office, command: Command) -> Reply {
  var changed = copy office
  :answered(changed.execute(command) catch reason { return :refused(reason) })
}

// Nor does the reply to a command.
pub proof fn commands_hide_others(a: Office, b: Office, user: Name, command: Command) {
  require user != "admin" and access.is_allowed(user, :command(command))
  require differ_only_in_others(a, b, user)

  claim reply_to(a, command) == reply_to(b, command)
}

// A user's command changes no calendar, and nothing of anyone else's.
pub fn leaves_others_alone(edit office: Office, user: Name, command: Command, other: Name) -> Bool {
  require user != "admin" and access.is_allowed(user, :command(command)) and other != user

  claim result

  before = copy office
  _ = office.execute(command) catch _ {}
  office.callees.get(other) == before.callees.get(other) and office.calendars == before.calendars
}
