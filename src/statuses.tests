// Ways to look at part of a status, which the tests of several modules share.
import ./block { End }
import ./policy { Feature }
import ./report { AppealEffect, IncidentReport, Status }

pub fn blocks_in(status: Status) -> List<(Feature, End)> {
  status.blocked.map(each => (each.feature, each.until))
}

pub fn rungs_in(status: Status) -> List<Int> { status.incidents.map(each => Int(each.rung)) }

pub fn expiries_in(status: Status) -> List<Moment?> {
  status.incidents.map(each => each.expires_at)
}

// Describes each incident, as in "p1 p2: spam 1".
pub fn places_in(status: Status) -> List<Text> {
  status.incidents.map(each => "{each.posts.join(" ")}: {each.category} {each.rung}")
}

pub fn incident_of(status: Status, post: Str) -> IncidentReport {
  status.incidents.first_where(each => each.posts.has(post)) else panic("it's removed")
}

pub const no_preview = AppealEffect { blocks: [], other_posts: [], next_offenses: [] }

// A preview depends on the time served, so two logs with the same ladder can differ in it.
pub fn incidents_without_previews(status: Status) -> List<IncidentReport> {
  status.incidents.map(each => IncidentReport { ..each, if_overturned: no_preview })
}
