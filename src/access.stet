// Who may ask for what. A user is the name that a token has in TOKENS.
import ./requests { Request }

const administrator = "admin"

pub fn is_allowed(user: Str, request: Request) -> Bool {
  claim if user == "admin" { result }
  claim if user != "admin" {
    result == match request {
      :call(_) | :query(:calendars | :calendar(_)) => true
      :command(:change(callee, _)) | :query(:settings(callee) | :preview(callee, ..)) =>
        callee == user
      else => false
    }
  }

  if user == administrator { return true }
  match request {
    :call(_) | :query(:calendars | :calendar(_)) => true
    :command(:change(callee, _)) | :query(:settings(callee) | :preview(callee, ..)) =>
      callee == user
    :command(:add_callee(..) | :remove_callee(_) | :put_calendar(..) | :remove_calendar(_)) => false
    :query(:callees) => false
    // Only the server makes these.
    :command(:take_call(..) | :save_reading(_)) | :query(:decide(..) | :last_reading) => false
  }
}
