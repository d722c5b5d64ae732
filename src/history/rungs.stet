// Which rung a post or the next offense is on, and when a strike expires.
part of history

// When the strike for a post on this rung expires.
fn expiry_of(policy: Policy, category: Str, rung: Rung, posted_at: Moment) -> End {
  proved require policy.ladders.get(category) is some(ladder) and rung <= ladder.size

  length = policy.ladders[category][rung - 1].expires_after else return :permanent
  :at(posted_at + length)
}

// A moved strike lasts no longer than a first one would in any category that its post has left. So
// no move lengthens it, and nothing else in those categories has a say.
fn History.expiry_for(self, removal: Removal, rung: Rung, former: [PastStay]) -> End {
  proved require @policy.ladders.get(removal.category) is some(ladder) and rung <= ladder.size
  proved require every past in former { @policy.ladders.has(past.category) }

  claim every time: Moment {
    is_running(result, time)
      == not (has_run_out(removal.category, rung, removal.posted_at, time, @policy)
        or any past in former {
          has_run_out(past.category, 1, removal.posted_at, time, @policy)
        })
  }

  var expiry = expiry_of(@policy, removal.category, rung, removal.posted_at)
  for at, left in former {
    invariant every time: Moment {
      is_running(expiry, time)
        == not (has_run_out(removal.category, rung, removal.posted_at, time, @policy)
          or any past in former[..at] {
            has_run_out(past.category, 1, removal.posted_at, time, @policy)
          })
    }

    expiry = earlier_of(expiry, expiry_of(@policy, left.category, 1, removal.posted_at))
  }

  expiry
}

// When the last of an incident's strikes expires, or none if they never do.
pub fn History.expires_at(self, index: Size) -> Moment? {
  require index < @incidents.size

  claim every time: Moment {
    (result is some(expiry) and expiry <= time) == every _, ruling in @rulings {
      ruling.incident != index or has_expired(ruling, time, @policy)
    }
  }

  var last = @rulings[@incidents[index].opened_by].expiry
  for _, ruling in @rulings {
    invariant any _, each in @rulings { each.incident == index and each.expiry == last }
    invariant every name, each in @rulings {
      _rest.has(name) or each.incident != index or not is_later(each.expiry, last)
    }

    if ruling.incident == index { last = later_of(last, ruling.expiry) }
  }

  last.moment()
}

// One rung above the highest warning that counts, if any does. The top rung repeats.
fn History.rung_above(self, category: Str, highest: Rung?) -> Rung {
  require @policy.ladders.has(category)

  below = highest else return 1
  top = @policy.ladders[category].size
  if below < top { below + 1 } else { top }
}

fn History.rung_for(self, removal: Removal, stay: Stay) -> Rung {
  require @policy.ladders.has(removal.category)

  claim is_rung_for(removal, stay, result, @rulings, @policy)

  proof strikes_are_listed(self)
  @rung_above(
    removal.category,
    @warnings.highest_ignored(removal.category, stay, removal.posted_at),
  )
}

// The rung of an offense that ignores every warning delivered so far, unless its strike has expired
// by now.
pub fn History.next_rung(self, category: Str, now: Moment) -> Rung {
  require @policy.ladders.has(category)

  claim never panics
  claim result <= @policy.ladders[category].size
  claim result == 1 or @has_live_strike(category, result - 1, now)
  claim result == @policy.ladders[category].size or not @has_live_strike(category, result, now)
  spec stay = Stay { since: @moves.size }
  claim every removal: Removal {
    if removal.category == category and every _, earlier in @rulings {
      earlier.removal.category != category
        or ignores(removal, stay, earlier, @policy) == is_live(earlier, now, @policy)
    } {
      is_rung_for(removal, stay, result, @rulings, @policy)
    }
  }

  proof strikes_are_listed(self)
  @rung_above(category, @warnings.highest_live(category, now))
}

// When the next rung would first fall if nothing more were logged, or none if it never would.
pub fn History.next_rung_until(self, category: Str, now: Moment) -> Moment? {
  require @policy.ladders.has(category)

  claim never panics
  claim if result is some(fall) { fall > now }
  claim every time: Moment {
    if time >= now {
      if result is some(fall) and fall <= time {
        @next_rung(category, time) < @next_rung(category, now)
      } else {
        @next_rung(category, time) == @next_rung(category, now)
      }
    }
  }

  rung = @next_rung(category, now)
  if rung == 1 { return none }

  // The top rung is held up by its own strikes, as well as by those on the rung below.
  until = @warnings.last_expiry(category, rung - 1, now)
  proof strikes_are_listed(self)
  prove every time: Moment {
    if time >= now {
      is_running(until, time) == @has_live_strike(category, rung - 1, time)
    }
  }

  prove every time: Moment {
    if time >= now { @next_rung(category, time) <= rung }
  }

  until.moment()
}
