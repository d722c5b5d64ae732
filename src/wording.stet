// Puts the reports into words, for the command's output.
import printf
import ./block { End }
import ./policy { Feature, Rung, Sanction }
import ./report { AppealEffect, Blocked, IncidentReport, NextRungChange, Status }

pub fn status_text(status: Status) -> Text {
  var lines: List<Text> = ["{status.member}, as of {time_text(status.at)}"]
  if status.blocked.is_empty() { lines.push("  Nothing is blocked.") }
  for blocked in status.blocked { lines.push("  {blocked_text(blocked)}") }
  for next in status.next_offenses {
    lines.push(
      "  The next {next.category} offense would be on rung {rung_text(next.rung, next.until)}."
    )
  }

  for index, incident in status.incidents {
    lines.push("")
    lines.append(incident_lines(index + 1, incident, status.at))
  }

  printable(lines)
}

pub fn appeal_text(member: Str, posts: [Text], now: Moment, effect: AppealEffect) -> Text {
  heading = "If {member} won an appeal against {posts.join(", ")} at {time_text(now)}:"
  printable([heading] + effect_lines(effect).map(line => "  {line}"))
}

fn blocked_text(blocked: Blocked) -> Text {
  text = "{blocked.feature.name}: blocked {end_text(blocked.until)}"
  if blocked.until == blocked.full_term_until { return text }
  "{text} (shortened on appeal; in full, {end_text(blocked.full_term_until)})"
}

fn incident_lines(number: Int, incident: IncidentReport, now: Moment) -> List<Text> {
  warning = if incident.warned_at is some(at) {
    "delivered {time_text(at)}"
  } else {
    "not yet delivered"
  }

  var lines: List<Text> = [
    "  Incident {number}: {incident.category}, rung {incident.rung}, ruled {time_text(incident.imposed_at)}",
    "    Posts: {incident.posts.join(", ")}",
    "    Sanction: {sanction_text(incident.sanction)}",
    "    Warning: {warning}",
    "    Strike: {expiry_text(incident.expires_at, now)}",
    "    If overturned:",
  ]
  lines + effect_lines(incident.if_overturned).map(line => "      {line}")
}

fn expiry_text(expires_at: Moment?, now: Moment) -> Text {
  time = expires_at else return "never expires"
  if time <= now { "expired {time_text(time)}" } else { "expires {time_text(time)}" }
}

fn sanction_text(sanction: Sanction) -> Text {
  terms = Feature.all.filter_map(feature => match try sanction.term(feature) {
    :permanent => "no {feature.name} permanently"
    term => "no {feature.name} for {term}"
  })

  if terms.is_empty() { "a warning only" } else { terms.join(", ") }
}

fn effect_lines(effect: AppealEffect) -> List<Text> {
  var lines = List<Text>()
  for change in effect.blocks {
    outcome = if change.after is some(end) {
      "blocked {end_text(end)}, instead of {end_text(change.before)}"
    } else {
      "restored at once"
    }

    lines.push("{change.feature.name} would be {outcome}")
  }

  if effect.blocks.is_empty() { lines.push("no block would change") }
  for change in effect.other_posts {
    lines.push("post {change.post} would be on rung {change.after}, instead of {change.before}")
  }

  lines + effect.next_offenses.map(change => next_rung_change_text(change))
}

fn next_rung_change_text(change: NextRungChange) -> Text {
  // If neither rung would ever fall, there's nothing to compare but the rungs.
  (after, before) = if change.after_until is none and change.before_until is none {
    ("{change.after}", "{change.before}")
  } else {
    (rung_text(change.after, change.after_until), rung_text(change.before, change.before_until))
  }

  "the next {change.category} offense would be on rung {after}, instead of {before}"
}

fn rung_text(rung: Rung, until: Moment?) -> Text {
  if until is some(time) { return "{rung} until {time_text(time)}" }
  if rung == 1 { "1" } else { "{rung} indefinitely" }
}

fn end_text(end: End) -> Text {
  match end {
    :at(time) => "until {time_text(time)}"
    :permanent => "permanently"
  }
}

fn time_text(time: Moment) -> Text { "{time}".replace(".000Z", "Z") }

// Members choose their own names, so one mustn't be able to forge a line or control the terminal.
fn printable(lines: [Text]) -> Text {
  lines.map(line => printf.replace_control_chars(line) + "\n").join("")
}
