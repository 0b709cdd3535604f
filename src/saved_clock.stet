// Carries the clock that caps go by across restarts. Each ring saves a reading, and a restart goes
// by the date to tell how old the last one is. So a new reading is also saved when the date is set.
import logging
import tasks
import server/state_machine
import ./office { Answer, Command, Finding, Office, Query }
import ./steady_clock { Now, SteadyClock }
import ./talk { Engine }

const check_interval = 1s

pub fn resume() -> SteadyClock { SteadyClock.resume(last_reading()) }

// Runs until it's canceled, so that a crash finds a good reading too.
pub fn watch_date(clock: SteadyClock) {
  while tasks.sleep(check_interval) is :woke { check_date(clock) }
}

pub fn check_date(clock: SteadyClock) {
  save_if_date_was_set(clock) catch e {
    if not tasks.is_canceled() { logging.error("the clock wasn't saved", [("reason", "{e}")]) }
  }
}

fn save_if_date_was_set(clock: SteadyClock) {
  // Nobody has signed in for this, so it runs no other command.
  claim before state_machine.execute<Office, Command, Query, Answer>(_, command) {
    command is :save_reading(_)
  }

  last = last_reading()
  now = clock.try_now() else return  // No call is answered under such a date.
  if clock.has_date_been_set(last, now) { _ = state_machine.execute(Engine, :save_reading(now)) }
}

fn last_reading() -> Now? {
  :found(:last_reading(last)) =
    state_machine.look_up(Engine, :last_reading) else panic("that query is never rejected")
  last
}
