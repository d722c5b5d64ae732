// The plain way to divide posts into incidents, which tries every incident for each post. It's only
// for claims: a History is proved to hold what this gives.
import ../history { Incident, Removal }
import ../policy { Policy, Rung, Sanction }

pub spec data Offense { removal: Removal, rung: Rung }

// `positions` has the incident of each offense.
pub spec data Grouping { incidents: List<Incident>, positions: List<Int> }

// Says whether the post is of the incident's category and rung, and close to both of its ends.
pub spec fn fits(incident: Incident, removal: Removal, rung: Rung, window: Duration) -> Bool {
  incident.category == removal.category
    and incident.rung == rung
    and incident.last_posted_at - removal.posted_at <= window
    and removal.posted_at - incident.first_posted_at <= window
}

// The offense joins the latest incident that it fits, or else opens one.
pub spec fn Grouping.with_offense(self, offense: Offense, policy: Policy) -> Grouping {
  Offense { removal, rung } = offense
  latest =
    @incidents.find_last_where(incident => fits(incident, removal, rung, policy.burst_window))
  if latest is some(at) {
    joined = Incident {
      ..@incidents[at],
      first_posted_at: min(@incidents[at].first_posted_at, removal.posted_at),
      last_posted_at: max(@incidents[at].last_posted_at, removal.posted_at),
    }

    return Grouping { incidents: @incidents.with_item_at(at, joined), positions: @positions + [at] }
  }

  opened = Incident {
    category: removal.category,
    rung,
    sanction: sanction_for(offense, policy),
    opened_by: removal.post,
    imposed_at: removal.removed_at,
    first_posted_at: removal.posted_at,
    last_posted_at: removal.posted_at,
  }

  Grouping { incidents: @incidents + [opened], positions: @positions + [@incidents.size] }
}

spec fn sanction_for(offense: Offense, policy: Policy) -> Sanction {
  ladder = policy.ladders.get(offense.removal.category) else return Sanction {}
  ladder.get(offense.rung - 1)?.sanction else Sanction {}
}

// Takes the offenses in the order of their removal.
pub spec fn grouping(offenses: [Offense], policy: Policy) -> Grouping {
  opaque
  last = offenses.last() else return Grouping { incidents: [], positions: [] }
  grouping(offenses[..offenses.size - 1], policy).with_offense(last, policy)
}

pub proof fn grouping_grows(offenses: [Offense], next: Offense, policy: Policy) {
  claim grouping(offenses + [next], policy) == grouping(offenses, policy).with_offense(next, policy)
}
