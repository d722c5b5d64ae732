// One member: the rulings against them, and the blocks that they're serving.
import ./block { Block, End, is_later, is_running, latest }
import ./facts { Fact, with_warning, without_posts }
import ./history { History, Incident, Removal }
import ./policy { Feature, Policy }
import ./terms {
  counts_a_run, is_permanent, is_restricted, no_incidents_no_time, restricts, same_past,
  time_called_for,
}

pub type Member {
  pub readonly history: History,
  pub readonly updated_at: Moment,
  pub readonly overturned: Set<Text>,  // Every post that has won an appeal.
  blocks: [Block; 3],                  // By Feature.
}
  claim every feature: Feature { @blocks[Int(feature)].since <= @updated_at }
  claim @history.has_no_removal_after(@updated_at)
  // A block never runs past what an incident in the history calls for.
  claim every feature: Feature {
    is_justified(@blocks[Int(feature)].end, feature, @history.incidents, @updated_at)
  }
  // Until the member wins an appeal, a feature is blocked just while an incident's term is running.
  claim every feature: Feature {
    if @overturned.is_empty() {
      ends_with_terms(@blocks[Int(feature)].end, feature, @history.incidents, @updated_at)
    }
  }

// From now on, a block that ends then is running just when the term of one of the incidents is.
pub spec fn ends_with_terms(
  end: End,
  feature: Feature,
  incidents: [Incident],
  now: Moment,
) -> Bool {
  every time: Moment {
    if time >= now {
      is_running(end, time) == is_restricted(incidents, feature, time)
    }
  }
}

// This is for a time from `updated_at` on, and supposes that nothing else happens.
pub spec fn Member.is_blocked(self, feature: Feature, time: Moment) -> Bool {
  is_running(@blocks[Int(feature)].end, time)
}

// A block that ends then is either over, or within the term of one of the incidents.
pub spec fn is_justified(end: End, feature: Feature, incidents: [Incident], now: Moment) -> Bool {
  not is_later(end, :at(now)) or any incident in incidents {
    incident.sanction.term(feature) is some(term)
      and not is_later(end, End.of(term, incident.imposed_at))
  }
}

pub fn Member.new(take policy: Frozen<Policy>, now: Moment) -> Member {
  Member { history: History(policy), updated_at: now, overturned: Set(), blocks: [Block(now); 3] }
}

// Returns when the feature can be used again, or none if it isn't blocked.
pub fn Member.blocked_until(self, feature: Feature, now: Moment) -> End? {
  require now >= @updated_at

  claim every time: Moment {
    if time >= now { is_running(result, time) == @is_blocked(feature, time) }
  }

  claim if result is some(end) {
    is_later(end, :at(now)) and is_justified(end, feature, @history.incidents, now)
  }

  @blocks[Int(feature)].until(now)
}

// When the block would end if no appeal had shortened it.
pub fn Member.full_term_end(self, feature: Feature) -> End {
  claim ends_with_terms(result, feature, @history.incidents, @updated_at)

  deserved_block(@history.incidents, feature, @updated_at).end
}

pub fn Member.remove_post(edit self, take removal: Removal) {
  require removal.removed_at >= @updated_at
  proved require removal.posted_at <= removal.removed_at

  claim every post: Text {
    @history.rulings.has(post) == (post == (old removal).post or (old @history).rulings.has(post))
  }

  claim @history.facts()
    == (old @history).facts() + [Fact { removal: old removal, warned_at: none }]
  claim identical(@history.policy, (old @history).policy)

  // If the post opens an incident, its sanction is imposed in full. Nothing else is, and no block
  // is cut short.
  claim every feature: Feature {
    every time: Moment {
      if time >= (old removal).removed_at {
        @is_blocked(feature, time)
          == ((old self).is_blocked(feature, time) or any incident in @history.incidents {
            incident.opened_by == (old removal).post and restricts(incident, feature, time)
          })
      }
    }
  }

  now = removal.removed_at
  @updated_at = now
  sanction = @history.add(removal) else return
  for feature in Feature.all {
    if sanction.term(feature) is some(term) { @blocks[Int(feature)].impose(term, now) }
  }
}

// A post whose ruling no longer stands is passed over, since the warning counts for nothing.
pub fn Member.warn(edit self, posts: [Text], now: Moment) {
  require now >= @updated_at

  claim every post: Text {
    @history.rulings.has(post) == (old @history).rulings.has(post)
  }

  claim @history.facts() == with_warning((old @history).facts(), posts, now)
  claim identical(@history.policy, (old @history).policy)

  @updated_at = now
  for at, post in posts {
    invariant @history.facts() == with_warning((old @history).facts(), posts[..at], now)

    if @history.rulings.has(post) { @history.warn(post, now) }
  }
}

// Grants an appeal against the rulings on these posts.
pub fn Member.overturn(edit self, posts: [Text], now: Moment) {
  require now >= @updated_at and not posts.is_empty()

  // Those rulings are gone, and no other is.
  claim every post: Text {
    @history.rulings.has(post) == ((old @history).rulings.has(post) and not posts.has(post))
  }

  claim @history.facts() == without_posts((old @history).facts(), posts)
  claim identical(@history.policy, (old @history).policy)

  // Whatever is still blocked was blocked before, for at least as long.
  claim every feature: Feature {
    if @blocked_until(feature, now) is some(end) {
      (old self).blocked_until(feature, now) is some(old_end) and not is_later(end, old_end)
    }
  }

  @updated_at = now
  @overturned.extend(posts)
  @history = @history.without(Set.of(posts))
  for feature in Feature.all {
    // Each block is over, or no longer than it was.
    invariant every each: Feature {
      not is_later(@blocks[Int(each)].end, :at(now))
        or not is_later(@blocks[Int(each)].end, (old @blocks)[Int(each)].end)
    }

    @blocks[Int(feature)].relieve(deserved_block(@history.incidents, feature, now), now)
  }
}

// The block that these incidents would have brought, had there never been any others.
fn deserved_block(incidents: [Incident], feature: Feature, now: Moment) -> Block {
  proved require every incident in incidents { incident.imposed_at <= now }
  proved require every later in 0..incidents.size {
    every earlier in 0..later { incidents[earlier].imposed_at <= incidents[later].imposed_at }
  }

  claim result.since <= now
  claim is_justified(result.end, feature, incidents, now)
  claim ends_with_terms(result.end, feature, incidents, now)
  claim (result.end is :permanent) == is_permanent(incidents, feature)

  // Each moment counts once, however many terms overlap in it.
  claim every time: Moment {
    if time >= now {
      result.served_by(time).micros() == time_called_for(incidents, feature, time)
    }
  }

  var block = Block(min(incidents.first()?.imposed_at else now, now))
  proof no_incidents_no_time(feature, block.since)
  for at, incident in incidents {
    invariant block.since <= now
      and every later in incidents[at..] { block.since <= later.imposed_at }
    invariant is_justified(block.end, feature, incidents, now)
    invariant (block.end is :permanent) == is_permanent(incidents[..at], feature)
    invariant ends_with_terms(block.end, feature, incidents[..at], block.since)
    invariant block.served_by(block.since).micros()
      == time_called_for(incidents[..at], feature, block.since)

    spec start = if incident.sanction.term(feature) is none {
      block.since
    } else {
      incident.imposed_at
    }

    prove incidents[..at + 1] == incidents[..at] + [incident]
    proof counts_a_run(incidents[..at], feature, block.end, block.since, start)
    proof same_past(incidents[..at], incidents[..at + 1], feature, start)
    if incident.sanction.term(feature) is some(term) { block.impose(term, incident.imposed_at) }
  }

  prove every time: Moment {
    if time >= now {
      block.served_by(time).micros() == time_called_for(incidents, feature, time)
    }
  } by {
    counts_a_run(incidents, feature, block.end, block.since, time)
  }

  block
}
