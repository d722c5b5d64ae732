// The words that a Penalty's claims use.
part of penalty

// A block that ends then is either over, or within the term of one of the incidents.
pub spec fn is_justified(end: End, feature: Feature, incidents: [Incident], now: Moment) -> Bool {
  not is_later(end, :at(now)) or any incident in incidents {
    incident.sanction.term(feature) is some(term)
      and not is_later(end, End.of(term, incident.imposed_at))
  }
}

spec fn are_in_order(incidents: [Incident], now: Moment) -> Bool {
  every later in 0..incidents.size {
    incidents[later].imposed_at <= now
      and every earlier in 0..later { incidents[earlier].imposed_at <= incidents[later].imposed_at }
  }
}

// From now on, a block that ends then is running just when one of the incidents calls for it.
pub spec fn ends_as_called_for(
  end: End,
  incidents: [Incident],
  credits: Credits,
  feature: Feature,
  now: Moment,
) -> Bool {
  every time: Moment {
    if time >= now {
      is_running(end, time) == is_called_for(incidents, credits, feature, time)
    }
  }
}

// Says whether this is all that an appeal should have made of the earlier penalty. The block is
// over or no longer than it was, and runs just while one of the remaining incidents calls for it.
pub spec fn Penalty.is_relieved(self, was: Penalty, win: Win, may_be_capped: Bool) -> Bool {
  remaining = win.after.incidents
  @feature == was.feature
    and @block.since == win.at
    and (not is_later(@block.end, :at(win.at)) or not is_later(@block.end, was.block.end))
    and is_justified(@block.end, @feature, remaining, win.at)
    and ends_as_called_for(@block.end, remaining, @credits, @feature, win.at)
    and @is_credited(was, remaining, may_be_capped, win.at)
}

// Says whether this is the earlier penalty, once the post is removed. Any sanction's term is added
// in full, and no credit comes off it.
pub spec fn Penalty.adds(self, post: Str, sanction: Sanction?, was: Penalty, now: Moment) -> Bool {
  if now < was.block.since or now < @block.since { return false }

  @feature == was.feature
    and @block.served_by(now) == was.block.served_by(now)
    and @credits.leaves_out(post, was.credits)
    and if sanction?.term(@feature) is some(term) {
      @block.end == later_of(was.block.end, End.of(term, now))
    } else {
      @block == was.block
    }
}

// Says whether this is what an appeal that was granted now, and left these incidents, should have
// made of the earlier penalty. A cap may have ended the block sooner.
pub spec fn Penalty.is_credited(
  self,
  was: Penalty,
  remaining: [Incident],
  may_be_capped: Bool,
  now: Moment,
) -> Bool {
  opaque
  if now < was.block.since or now < @block.since { return false }

  credit = credit_earned(was, remaining, now)
  @feature == was.feature
    and @block.served_by(now) == was.block.served_by(now)
    and any credited: Credits {
      credited.adds(credit, was.credits, now)
        and (any end: End {
          ends_in_time(end, was.block.end, remaining, credited, @feature, now)
            and (@block.end == end or (may_be_capped and is_later(end, @block.end)))
        })
        and any posts: List<Text> { @credits.spares(posts, @block.end, credited) }
    }
}

// The time served that the remaining terms didn't call for, and that no earlier appeal has
// credited.
spec fn credit_earned(penalty: Penalty, remaining: [Incident], now: Moment) -> Int {
  Penalty { feature, block, credits } = penalty
  uncredited = block.served_by(max(now, block.since)).micros() - credits.total().micros()
  max(uncredited - time_called_for(remaining, credits, feature, now), 0)
}

// The feature stays blocked just while it would have been, and a remaining term calls for that.
spec fn ends_in_time(
  end: End,
  old_end: End,
  remaining: [Incident],
  credits: Credits,
  feature: Feature,
  now: Moment,
) -> Bool {
  every time: Moment {
    if time >= now {
      is_running(end, time)
        == (is_running(old_end, time) and is_called_for(remaining, credits, feature, time))
    }
  }
}
