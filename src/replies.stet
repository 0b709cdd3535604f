// Words the replies, and the parts of them that the log repeats.
import time
import ./callee { Callee, Obstacle, Outcome, Preview }
import ./names { Name }
import ./office { Answer }
import ./rejection { Rejection }
import ./schedule { Match }

pub fn answer_text(answer: Answer) -> Text {
  match answer {
    :done => "OK\n"
    :listing(lines) => listing_text(lines)
    :settings(name, callee) => listing_text(settings_lines(name, callee))
    :previewed(preview) => preview_text(preview)
    :decided(decision) => "{outcome_text(decision.outcome)}\n"
    :last_reading(_) => panic("no request asks for the last reading")
  }
}

fn listing_text(lines: [Text]) -> Text {
  "OK {lines.size}\n" + lines.map(line => "{line}\n").join("")
}

// The commands that would give a new callee these settings.
fn settings_lines(name: Name, callee: Callee) -> List<Text> {
  var lines: List<Text> = [
    "ZONE {name} {callee.zone_name}",
    "CAP {name} {callee.cap.rings} {callee.cap.seconds}",
  ]
  if callee.divert is some(target) { lines.push("DIVERT {name} {target}") }
  if callee.calendar is some(observed) { lines.push("OBSERVE {name} {observed}") }

  breakthrough = callee.schedule.breakthrough
  if not breakthrough.is_empty() { lines.push("BREAKTHROUGH {name} {breakthrough.join(" ")}") }

  for rule in callee.schedule.rules {
    lines.push(match rule.action {
      :follow(devices) => "FOLLOW {name} {rule.name} {rule.period.words()} {devices.join(" ")}"
      :do_not_disturb => "DND {name} {rule.name} {rule.period.words()}"
    })
  }

  if callee.redial is some(cap) { lines.push("REDIAL {name} {cap.rings} {cap.seconds}") }
  for entry in callee.screening.entries {
    lines.push("CALLER {name} {entry.pattern} {entry.treatment.name}")
  }

  if callee.here is some(here) {
    lines.push("HERE {name} {time.format(here.until)} {here.devices.join(" ")}")
  }

  lines
}

fn preview_text(preview: Preview) -> Text {
  devices = preview.route.devices.map(device => " {device}").join("")
  "OK {time.format(preview.at)} {match_text(preview.route.matched)}{devices}\n"
}

pub fn outcome_text(outcome: Outcome) -> Text {
  match outcome {
    :ring(devices) => "RING {devices.join(" ")}"
    :busy(obstacle) => "BUSY {obstacle_text(obstacle)}"
    :divert(target, obstacle) => "DIVERT {target} {obstacle_text(obstacle)}"
  }
}

fn obstacle_text(obstacle: Obstacle) -> Text {
  match obstacle {
    :unavailable => "unavailable"
    :do_not_disturb => "dnd"
    :capped(wait) => "cap {wait.round_up(1s).seconds()}"
    :redialed(wait) => "redial {wait.round_up(1s).seconds()}"
    :looped => "loop"
    :blocked => "blocked"
  }
}

pub fn match_text(matched: Match) -> Text {
  match matched {
    :follow(rule) => "follow:{rule}"
    :do_not_disturb(rule) => "dnd:{rule}"
    :holiday => "holiday"
    :no_rule => "none"
    :block(pattern) => "block:{pattern}"
    :here => "here"
  }
}

pub fn rejection_text(reason: Rejection) -> Text { "ERR {reason.name} {reason.message}\n" }
