// When incidents call for a feature to be blocked, moment by moment. It's only for claims, and
// shares no arithmetic with Block.
import ./history { Incident }
import ./policy { Feature }

// Says whether the incident's term for this feature is running at that time.
pub spec fn restricts(incident: Incident, feature: Feature, time: Moment) -> Bool {
  incident.imposed_at <= time and match incident.sanction.term(feature) {
    some(:lasts(length)) => time < incident.imposed_at + length
    some(:permanent) => true
    none => false
  }
}

pub spec fn is_restricted(incidents: [Incident], feature: Feature, time: Moment) -> Bool {
  any incident in incidents { restricts(incident, feature, time) }
}
