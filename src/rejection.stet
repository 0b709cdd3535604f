// Why a request was rejected. The client gets "ERR", the case's name and its message.
pub table Rejection | message: Str {
  unknown           | "there's no such command"
  arguments         | "the command has too many or too few words"
  bad_name          | "a name is 1 to 32 of a-z 0-9 - _ ."
  bad_zone          | "a zone is an IANA name, such as Europe/Berlin"
  no_callee         | "there's no such callee"
  exists            | "there's already a callee of that name"
  bad_token         | "a connection begins with AUTH and a valid token"
  forbidden         | "this token doesn't allow that"
  bad_address       | "an address is 1 to 96 visible ASCII characters"
  bad_devices       | "a list has up to 10 devices, all different"
  own_device        | "a callee's divert can't be one of their own devices"
  bad_period        | "a period is days and hours, such as mon-fri,sun 09:00-17:00"
  no_rule           | "there's no such rule"
  other_kind        | "FOLLOW and DND can't replace each other's rules, so DROP that one first"
  bad_treatment     | "a treatment is allow, hush or block"
  bad_date          | "a holiday is a date such as 2027-03-29, or 12-25 for every year"
  no_calendar       | "there's no such calendar"
  observed          | "a callee still observes that calendar"
  bad_cap           | "a cap is 1 to 1000 rings in 1 to 86400 seconds"
  bad_time          | "a time is like 2027-03-28T02:30 or 2027-03-28T02:30:00Z, in 1970 to 8999"
  too_many          | "that would go over one of the server's limits"
  too_long          | "the line is too long"
  full              | "the server has no room for another connection"
  down              | "the server can't do that now, and nothing was changed"
  unsure            | "the server failed, and the change may or may not have been saved"
}
