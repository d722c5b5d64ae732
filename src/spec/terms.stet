// When incidents call for a feature to be blocked, moment by moment. It's only for claims, and
// shares no arithmetic with Block.
import ../block { End, earliest, is_running }
import ../credits { Credits }
import ../history { Incident }
import ../policy { Feature }

// Says whether the incident's term for this feature is running at that time.
pub spec fn restricts(incident: Incident, feature: Feature, time: Moment) -> Bool {
  incident.imposed_at <= time and match incident.sanction.term(feature) {
    some(:lasts(length)) => time < incident.imposed_at + length
    some(:permanent) => true
    none => false
  }
}

pub spec fn is_restricted(incidents: [Incident], feature: Feature, time: Moment) -> Bool {
  any incident in incidents { restricts(incident, feature, time) }
}

// Says whether the incident's term is still running at that time, when the credit that has been
// earned since it was imposed counts as served, and hasn't been spared.
pub spec fn calls_for(
  incident: Incident,
  credits: Credits,
  feature: Feature,
  time: Moment,
) -> Bool {
  incident.imposed_at <= time
    and restricts(incident, feature, time + credits.earned_for(incident.opened_by, time))
    and not credits.is_spared(incident.opened_by, time)
}

pub spec fn is_called_for(
  incidents: [Incident],
  credits: Credits,
  feature: Feature,
  time: Moment,
) -> Bool {
  any incident in incidents { calls_for(incident, credits, feature, time) }
}

// Every microsecond from one time up to another.
pub spec fn moments(from: Moment, to: Moment) -> List<Moment> {
  decreases to.micros() - from.micros()

  if to <= from { [] } else { moments(from, to - 1us) + [to - 1us] }
}

// The number of microseconds before `until` in which some incident calls for a block.
pub spec fn time_called_for(
  incidents: [Incident],
  credits: Credits,
  feature: Feature,
  until: Moment,
) -> Int {
  opaque
  moments(earliest, until).count(time => is_called_for(incidents, credits, feature, time))
}

// The number of microseconds from `from` to `to` that come before an end.
pub spec fn time_before(end: End, from: Moment, to: Moment) -> Int {
  stop = if end is :at(lifted_at) { min(lifted_at, to) } else { to }
  max(stop.micros() - from.micros(), 0)
}

// Terms that run unbroken up to an end call for all the time until then.
pub proof fn counts_a_run(
  incidents: [Incident],
  credits: Credits,
  feature: Feature,
  end: End,
  from: Moment,
  to: Moment,
) {
  require from <= to
  require every time: Moment {
    if from <= time < to {
      is_called_for(incidents, credits, feature, time) == is_running(end, time)
    }
  }

  decreases to.micros() - from.micros()

  claim time_called_for(incidents, credits, feature, to)
    == time_called_for(incidents, credits, feature, from) + time_before(end, from, to)

  if from < to {
    counts_a_run(incidents, credits, feature, end, from, to - 1us)
  }
}

// An incident calls for no time before it's imposed.
pub proof fn same_past(
  a: [Incident],
  b: [Incident],
  credits: Credits,
  feature: Feature,
  until: Moment,
) {
  require every time: Moment {
    if time < until {
      is_called_for(a, credits, feature, time) == is_called_for(b, credits, feature, time)
    }
  }

  decreases until.micros() - earliest.micros()

  claim time_called_for(a, credits, feature, until) == time_called_for(b, credits, feature, until)

  if until > earliest { same_past(a, b, credits, feature, until - 1us) }
}
