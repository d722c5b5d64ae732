// The words that a History's claims use.
part of history

spec fn are_in_order(times: [Moment]) -> Bool {
  every later in 0..times.size {
    every earlier in 0..later { times[earlier] <= times[later] }
  }
}

spec fn are_listed(rulings: Map<Text, Ruling>, warnings: Warnings, window: Duration) -> Bool {
  opaque
  every place: Place {
    every time: Moment {
      warnings.has_live(place, time) == (any _, ruling in rulings {
        ruling.strike().place == place and ruling.strike().is_live(time)
      })
        and every stay: Stay {
          warnings.is_ignored(place, stay, time) == any _, ruling in rulings {
            ruling.strike().place == place and ruling.strike().is_ignored(stay, time, window)
          }
        }
    }
  }
}

// A post is made, then removed, and then warned about.
spec fn is_well_formed(ruling: Ruling, moves: Int, policy: Policy) -> Bool {
  Ruling { removal, stay, warned_at, warned_in_general_at, former, .. } = ruling
  removal.posted_at <= removal.removed_at
    and is_after_removal(warned_at, removal)
    and is_after_removal(warned_in_general_at, removal)
    and (warned_in_general_at is none or warned_at is not none)
    and policy.ladders.has(removal.category)
    and stay.since <= moves
    and every past in former { is_former(past, removal, moves, policy) }
}

spec fn is_former(past: PastStay, removal: Removal, moves: Int, policy: Policy) -> Bool {
  is_after_removal(past.warned_at, removal)
    and past.stay.since <= moves
    and policy.ladders.has(past.category)
}

spec fn is_after_removal(warned_at: Moment?, removal: Removal) -> Bool {
  if warned_at is some(delivered) { removal.removed_at <= delivered } else { true }
}

spec fn covers(incident: Incident, ruling: Ruling) -> Bool {
  incident.category == ruling.removal.category
    and incident.rung == ruling.rung
    and incident.first_posted_at <= ruling.removal.posted_at <= incident.last_posted_at
}

spec fn are_apart(a: Incident, b: Incident, window: Duration) -> Bool {
  a.category != b.category
    or a.rung != b.rung
    or a.last_posted_at - b.first_posted_at > window
    or b.last_posted_at - a.first_posted_at > window
}

spec fn offenses(rulings: [Ruling]) -> List<Offense> {
  rulings.map(ruling => Offense { removal: ruling.removal, rung: ruling.rung })
}

spec fn is_grouped(rulings: [Ruling], incidents: [Incident], policy: Policy) -> Bool {
  grouped = grouping(offenses(rulings), policy)
  incidents == grouped.incidents
    and rulings.map(ruling => Int(ruling.incident)) == grouped.positions
}

// Says whether this rung's length has passed by that time, since the post was made.
spec fn has_run_out(
  category: Str,
  rung: Int,
  posted_at: Moment,
  time: Moment,
  policy: Policy,
) -> Bool {
  policy.ladders.get(category) is some(ladder)
    and ladder.get(rung - 1) is some(step)
    and step.expires_after is some(length)
    and posted_at + length <= time
}

// A strike lasts for its own rung's length, and no longer than the first rung's in any category
// that its post has left.
pub spec fn has_expired(strike: Ruling, time: Moment, policy: Policy) -> Bool {
  Removal { category, posted_at, .. } = strike.removal
  has_run_out(category, strike.rung, posted_at, time, policy)
    or any past in strike.former { has_run_out(past.category, 1, posted_at, time, policy) }
}

// The strike has been warned about, and hasn't expired by that time.
spec fn is_live(strike: Ruling, time: Moment, policy: Policy) -> Bool {
  strike.warned_at is not none and not has_expired(strike, time, policy)
}

// A warning is in force after it's delivered, from the end of its own post's burst, until its
// strike expires.
spec fn is_in_force(earlier: Ruling, time: Moment, policy: Policy) -> Bool {
  earlier.warned_at is some(delivered)
    and delivered < time
    and earlier.removal.posted_at + policy.burst_window < time
    and not has_expired(earlier, time, policy)
}

// A post ignores the warning about an earlier one in its category if it's made while that's in
// force, unless that one was moved into the category after it.
spec fn ignores(removal: Removal, stay: Stay, earlier: Ruling, policy: Policy) -> Bool {
  earlier.removal.category == removal.category
    and not (earlier.stay.is_moved and earlier.stay.since > stay.since)
    and is_in_force(earlier, removal.posted_at, policy)
}

// A post is one rung above the highest warning that it ignores, and the top rung repeats.
spec fn is_rung_for(
  removal: Removal,
  stay: Stay,
  rung: Int,
  rulings: Map<Text, Ruling>,
  policy: Policy,
) -> Bool {
  ladder = policy.ladders.get(removal.category) else return false
  1 <= rung <= ladder.size
    and (every _, earlier in rulings {
      if ignores(removal, stay, earlier, policy) { rung >= min(earlier.rung + 1, ladder.size) }
    })
    and (rung == 1 or any _, earlier in rulings {
      ignores(removal, stay, earlier, policy) and rung <= earlier.rung + 1
    })
}

// Says whether the category has a strike on this rung or a higher one, which has been warned about
// and hasn't expired by that time.
spec fn History.has_live_strike(self, category: Str, lowest: Int, time: Moment) -> Bool {
  any _, strike in @rulings {
    strike.removal.category == category and strike.rung >= lowest and is_live(strike, time, @policy)
  }
}

spec fn spells_of(former: [PastStay]) -> List<Spell> {
  former.map(past => Spell { category: past.category, warned_at: past.warned_at })
}

spec fn Ruling.fact(self) -> Fact {
  Fact {
    removal: @removal,
    since: @stay.since,
    is_moved: @stay.is_moved,
    warned_at: @warned_at,
    warned_in_general_at: @warned_in_general_at,
    former: spells_of(@former),
  }
}

pub spec fn History.facts(self) -> List<Fact> { @rulings.values().map(ruling => ruling.fact()) }

// The rulings as they stand, leaving out the moves that brought them there.
pub spec fn History.present_rulings(self) -> List<Ruling> {
  @rulings.values().map(ruling => Ruling { ..ruling, stay: Stay { since: 0 }, former: [] })
}

// The same rulings in the same order, on the same rungs with the same expiries, and in the same
// incidents with the same sanctions.
pub spec fn History.has_same_ladder(self, other: History) -> Bool {
  @present_rulings() == other.present_rulings() and @incidents == other.incidents
}

// Each post is in the other history too, with a strike that's no shorter. If it's in the same
// category there, its rung is no lower.
pub spec fn History.is_no_harsher_than(self, other: History) -> Bool {
  opaque
  every post, ruling in @rulings {
    other.rulings.get(post) is some(was)
      and (ruling.rung <= was.rung or ruling.removal.category != was.removal.category)
      and every time: Moment {
        if has_expired(was, time, other.policy) { has_expired(ruling, time, @policy) }
      }
  }
}

// Each post in the earlier history is still on the same rung.
pub spec fn History.keeps_rungs_of(self, earlier: History) -> Bool {
  every post, ruling in earlier.rulings { @rulings.get(post)?.rung == ruling.rung }
}

pub spec fn History.has_no_removal_after(self, now: Moment) -> Bool {
  every _, ruling in @rulings { ruling.removal.removed_at <= now }
}

pub spec fn History.has_nothing_after(self, now: Moment) -> Bool {
  @has_no_removal_after(now) and every at in @moves { at <= now }
}

spec fn after_move(fact: Fact, posts: Set<Text>, category: Text, number: Int) -> Fact {
  if posts.has(fact.removal.post) { fact.moved(category, number) } else { fact }
}

spec fn still_stands(post: Str, posts: Set<Text>, revision: Revision) -> Bool {
  revision is :moved_to(_) or not posts.has(post)
}

spec fn revised_fact(fact: Fact, posts: Set<Text>, revision: Revision, number: Int) -> Fact {
  if revision is :moved_to(category) { after_move(fact, posts, category, number) } else { fact }
}

spec fn revised_facts(
  facts: [Fact],
  posts: Set<Text>,
  revision: Revision,
  number: Int,
) -> List<Fact> {
  match revision {
    :overturned => facts.filter(fact => not posts.has(fact.removal.post))
    :moved_to(category) => facts.map(fact => after_move(fact, posts, category, number))
  }
}

pub spec fn History.has_moved_post(self) -> Bool {
  any _, ruling in @rulings { not ruling.former.is_empty() }
}

pub spec fn are_in_time_order(moves: [StandingMove], now: Moment) -> Bool {
  every later in 0..moves.size {
    moves[later].at <= now and every earlier in 0..later { moves[earlier].at <= moves[later].at }
  }
}

// This history has the first of the other's removals, though maybe in other categories.
pub spec fn History.begins(self, whole: History) -> Bool {
  identical(@policy, whole.policy)
    and @moves == whole.moves
    and @rulings.size <= whole.rulings.size
    and every at in 0..@rulings.size {
      @rulings.value_at(at).removal.post == whole.rulings.value_at(at).removal.post
        and @rulings.value_at(at).removal.removed_at
          == whole.rulings.value_at(at).removal.removed_at
    }
}
