// The rulings that stand against one member, and the incidents that they make up.
import ./policy { Policy, Rung, Sanction }

// A moderator's decision to remove a post.
pub data Removal { post: Text, category: Text, posted_at: Moment, removed_at: Moment }

// A removal that stands. `incident` is a position in the history's incidents.
pub data Ruling { removal: Removal, incident: Size }

// A burst of posts. Its sanction is imposed once, when the first of them to be removed opens it.
pub data Incident {
  category: Text,
  rung: Rung,
  sanction: Sanction,
  opened_by: Text,
  imposed_at: Moment,
  first_posted_at: Moment,
  last_posted_at: Moment,
}

pub type History {
  pub readonly policy: Frozen<Policy>,
  pub readonly rulings: Map<Text, Ruling>,  // By post, in the order of removal.
  pub readonly incidents: List<Incident>,
}
  // Each removed post belongs to one incident, of its own category and time.
  claim every post, ruling in @rulings {
    ruling.removal.post == post
      and ruling.incident < @incidents.size
      and covers(@incidents[ruling.incident], ruling.removal)
  }
  // An incident is no longer than a burst.
  claim every incident in @incidents {
    incident.last_posted_at - incident.first_posted_at <= @policy.burst_window
  }
  // Every sanction comes from a ruling that stands, and runs from the time of that ruling.
  claim every at, incident in @incidents {
    @rulings.get(incident.opened_by) is some(opener)
      and opener.incident == at
      and opener.removal.removed_at == incident.imposed_at
  }
  // The sanction is the one on the incident's rung.
  claim every incident in @incidents {
    @policy.ladders.get(incident.category) is some(ladder)
      and incident.rung <= ladder.size
      and incident.sanction == ladder[incident.rung - 1]
  }

spec fn covers(incident: Incident, removal: Removal) -> Bool {
  incident.category == removal.category
    and incident.first_posted_at <= removal.posted_at <= incident.last_posted_at
}

pub fn History.new(take policy: Frozen<Policy>) -> History {
  History { policy, rulings: Map(), incidents: [] }
}

// Says whether the incident would still be one burst with this post in it.
fn Incident.has_room_for(self, removal: Removal, window: Duration) -> Bool {
  max(@last_posted_at, removal.posted_at) - min(@first_posted_at, removal.posted_at) <= window
    and @category == removal.category
}

// Puts a removed post in an incident. If that's a new incident, returns its sanction.
pub fn History.add(edit self, take removal: Removal) -> Sanction? {
  require not @rulings.has(removal.post)
  require @policy.ladders.has(removal.category)

  window = @policy.burst_window
  post = removal.post
  if @incidents.find_last_where(incident => incident.has_room_for(removal, window)) is some(at) {
    edit incident = @incidents[at]
    incident.first_posted_at = min(incident.first_posted_at, removal.posted_at)
    incident.last_posted_at = max(incident.last_posted_at, removal.posted_at)
    @rulings[post] = Ruling { removal, incident: at }
    return none
  }

  sanction = @policy.ladders[removal.category][0]
  @incidents.push(Incident {
    category: removal.category,
    rung: 1,
    sanction,
    opened_by: post,
    imposed_at: removal.removed_at,
    first_posted_at: removal.posted_at,
    last_posted_at: removal.posted_at,
  })

  @rulings[post] = Ruling { removal, incident: @incidents.size - 1 }
  sanction
}
