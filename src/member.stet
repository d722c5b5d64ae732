// One member: the rulings against them, and the blocks that they're serving.
import ./block { End, is_later, is_running }
import ./cap { CappedPenalty }
import ./credits { Credits }
import ./history { History, Incident, Removal }
import ./penalty {
  Penalty, Win, a_removal_keeps_up, deserved_block, ends_as_called_for, is_grown, is_justified,
}
import ./policy { Feature, Policy }
import ./spec/facts { Fact, with_move, with_warning, without_posts }
import ./spec/terms { is_restricted, moments, restricts }

pub type Member {
  pub readonly history: History,
  pub readonly updated_at: Moment,
  pub readonly won_on_appeal: Set<Text>,  // Every post that was overturned or moved.
  pub readonly has_won_in_full: Bool,
  penalties: [CappedPenalty; 3],  // By Feature.
}
  claim every feature: Feature { @penalties[Int(feature)].actual.feature == feature }
  claim every feature: Feature { @penalties[Int(feature)].has_nothing_after(@updated_at) }
  claim @history.has_nothing_after(@updated_at)
  // A block never runs past what an incident in the history calls for.
  claim every feature: Feature {
    is_justified(
      @penalties[Int(feature)].actual.block.end,
      feature,
      @history.incidents,
      @updated_at,
    )
  }
  // No term calls for time that the member doesn't have to serve, so none can keep a later block
  // running or use up later credit.
  claim every feature: Feature {
    Penalty { block, credits, .. } = @penalties[Int(feature)].actual
    ends_as_called_for(block.end, @history.incidents, credits, feature, @updated_at)
  }
  // Until the member wins an appeal, a feature is blocked just while an incident's term is running.
  claim every feature: Feature {
    end = @penalties[Int(feature)].actual.block.end
    if @won_on_appeal.is_empty() {
      ends_with_terms(end, feature, @history.incidents, @updated_at)
    }
  }

fn Member.penalty(self, feature: Feature) -> read Penalty { @penalties[Int(feature)].actual }

// From now on, a block that ends then is running just when the term of one of the incidents is.
pub spec fn ends_with_terms(
  end: End,
  feature: Feature,
  incidents: [Incident],
  now: Moment,
) -> Bool {
  every time: Moment {
    if time >= now {
      is_running(end, time) == is_restricted(incidents, feature, time)
    }
  }
}

// This is for a time from `updated_at` on, and supposes that nothing else happens.
pub spec fn Member.is_blocked(self, feature: Feature, time: Moment) -> Bool {
  is_running(@penalty(feature).block.end, time)
}

// The microseconds for which the feature has been blocked by then.
pub spec fn Member.served(self, feature: Feature, time: Moment) -> Int {
  block = @penalty(feature).block
  block.served_by(max(time, block.since)).micros()
}

pub spec fn Member.credits_for(self, feature: Feature) -> Credits { @penalty(feature).credits }

// Between events, the time served grows by each microsecond in which the feature is blocked.
pub proof fn blocked_time_is_served(member: Member, feature: Feature, from: Moment, to: Moment) {
  require member.updated_at <= from <= to
  decreases to.micros() - from.micros()

  claim member.served(feature, to)
    == member.served(feature, from)
      + moments(from, to).count(time => member.is_blocked(feature, time))

  if from < to { blocked_time_is_served(member, feature, from, to - 1us) }
}

// Says whether each block and its credit are what an appeal that was granted now should have made
// of the old ones.
pub spec fn Member.has_credit_from(self, before: Member, now: Moment) -> Bool {
  // After a move, the log without the overturned rulings may have lifted the block sooner.
  may_be_capped = @has_won_in_full and @history.has_moved_post()
  every feature: Feature {
    @penalty(feature).is_credited(before.penalty(feature), @history.incidents, may_be_capped, now)
  }
}

// What holds of any appeal against these posts that was won now, in full or in part.
pub spec fn Member.has_won(self, posts: [Text], before: Member, now: Moment) -> Bool {
  if @updated_at != now or now < before.updated_at { return false }

  is_noted = every post: Text {
    @won_on_appeal.has(post) == (before.won_on_appeal.has(post) or posts.has(post))
  }

  // Whatever is still blocked was blocked before, for at least as long.
  is_blocked_no_longer = every feature: Feature {
    if @blocked_until(feature, now) is some(end) {
      before.blocked_until(feature, now) is some(old_end) and not is_later(end, old_end)
    }
  }

  is_noted
    and is_blocked_no_longer
    and identical(@history.policy, before.history.policy)
    and @history.is_no_harsher_than(before.history)
    and @has_credit_from(before, now)
}

pub fn Member.new(take policy: Frozen<Policy>, now: Moment) -> Member {
  claim identical(result.history.policy, old policy) and result.history.moves.is_empty()
  claim every feature: Feature {
    result.served(feature, now) == 0
      and not result.is_blocked(feature, now)
      and identical(result.credits_for(feature), Credits())
  }

  Member {
    history: History(policy),
    updated_at: now,
    won_on_appeal: Set(),
    has_won_in_full: false,
    penalties: [
      CappedPenalty(:posting, now),
      CappedPenalty(:messaging, now),
      CappedPenalty(:uploads, now),
    ],
  }
}

// From now on, a block with this end runs only while a standing term does. If the member has never
// won an appeal, it runs for all of that time.
pub spec fn is_within_terms(end: End?, feature: Feature, member: Member, now: Moment) -> Bool {
  every time: Moment {
    is_due = is_restricted(member.history.incidents, feature, time)
    if time >= now {
      if member.won_on_appeal.is_empty() {
        is_running(end, time) == is_due
      } else {
        is_due or not is_running(end, time)
      }
    }
  }
}

// Returns when the feature can be used again, or none if it isn't blocked.
pub fn Member.blocked_until(self, feature: Feature, now: Moment) -> End? {
  require now >= @updated_at

  claim every time: Moment {
    if time >= now { is_running(result, time) == @is_blocked(feature, time) }
  }

  claim is_within_terms(result, feature, self, now)
  claim if result is some(end) {
    is_later(end, :at(now)) and is_justified(end, feature, @history.incidents, now)
  }

  @penalty(feature).block.until(now)
}

// When the block would end if no appeal had shortened it.
pub fn Member.full_term_end(self, feature: Feature) -> End {
  claim ends_with_terms(result, feature, @history.incidents, @updated_at)

  deserved_block(@history.incidents, Credits(), feature, @updated_at).end
}

pub fn Member.remove_post(edit self, take removal: Removal) {
  require removal.removed_at >= @updated_at
  require not @history.rulings.has(removal.post), @history.policy.ladders.has(removal.category)
  proved require removal.posted_at <= removal.removed_at

  claim every post: Text {
    @history.rulings.has(post) == (post == (old removal).post or (old @history).rulings.has(post))
  }

  claim @history.facts()
    == (old @history).facts() + [Fact { removal: old removal, since: @history.moves.size }]
  claim identical(@history.policy, (old @history).policy)
  claim @history.moves == (old @history).moves
  claim @history.keeps_rungs_of(old @history)

  // If the post opens an incident, its sanction is imposed in full. Nothing else is, and no block
  // is cut short.
  claim every feature: Feature {
    every time: Moment {
      if time >= (old removal).removed_at {
        @is_blocked(feature, time)
          == ((old self).is_blocked(feature, time) or any incident in @history.incidents {
            incident.opened_by == (old removal).post and restricts(incident, feature, time)
          })
      }
    }
  }

  claim @updated_at == (old removal).removed_at and identical(@won_on_appeal, old @won_on_appeal)
  claim every feature: Feature {
    @served(feature, @updated_at) == (old self).served(feature, @updated_at)
  }

  // No credit that has been earned so far will ever come off this post's term.
  claim every feature: Feature {
    @credits_for(feature).leaves_out((old removal).post, (old self).credits_for(feature))
  }

  now = removal.removed_at
  @updated_at = now
  post = removal.post
  sanction = @history.add(removal)

  spec incidents = @history.incidents
  spec earlier = (old @history).incidents
  prove every incident in earlier { incident.opened_by != post }
  prove is_grown(incidents, earlier, post, sanction, now)

  for at in 0..@penalties.size {
    invariant every feature: Feature {
      penalty = @penalties[Int(feature)]
      was = (old @penalties)[Int(feature)]
      if Int(feature) < at {
        penalty.has_nothing_after(now)
          and penalty.actual.adds(post, sanction, was.actual, now)
          and penalty.actual.keeps_up_with(incidents, was.actual, earlier, post, now)
      } else {
        identical(penalty, was)
      }
    }

    spec was = @penalties[at].actual
    @penalties[at].remove_post(post, sanction, now)
    proof a_removal_keeps_up(@penalties[at].actual, was, incidents, earlier, post, sanction, now)
  }
}

// A post whose ruling no longer stands is passed over, since the warning counts for nothing.
pub fn Member.warn(edit self, posts: [Text], category: Text?, now: Moment) {
  require now >= @updated_at

  claim every post: Text {
    @history.rulings.has(post) == (old @history).rulings.has(post)
  }

  claim @history.facts() == with_warning((old @history).facts(), posts, category, now)
  claim identical(@history.policy, (old @history).policy)
  claim @history.moves == (old @history).moves
  claim @history.keeps_rungs_of(old @history)
  claim identical(@penalties, old @penalties)
  claim @updated_at == now and identical(@won_on_appeal, old @won_on_appeal)

  @updated_at = now
  for at, post in posts {
    invariant @history.facts() == with_warning((old @history).facts(), posts[..at], category, now)

    // So warning about the posts one at a time is the same as warning about them all.
    spec warned = with_warning(@history.facts(), [post], category, now)
    prove warned == with_warning((old @history).facts(), posts[..at + 1], category, now)
    if @history.rulings.has(post) { @history.warn(post, now, category) }

    // A post whose ruling doesn't stand has no fact to change.
    prove @history.facts() == warned
  }
}

// Grants an appeal in full, against the rulings on these posts.
pub fn Member.overturn(edit self, posts: [Text], now: Moment) {
  require now >= @updated_at and not posts.is_empty()

  // Those rulings are gone, and no other is.
  claim every post: Text {
    @history.rulings.has(post) == ((old @history).rulings.has(post) and not posts.has(post))
  }

  claim @history.facts() == without_posts((old @history).facts(), posts)
  claim @history.moves.size == (old @history).moves.size
  claim @has_won_in_full and @has_won(posts, old self, now)

  @has_won_in_full = true
  for edit penalty in @penalties { penalty.forget_cap() }
  @win_appeal(posts, @history.without(Set.of(posts)), now)
}

// Grants an appeal in part. The rulings on these posts stand, but in this category.
pub fn Member.move_posts(edit self, posts: [Text], category: Text, now: Moment) {
  require now >= @updated_at and not posts.is_empty()
  require @history.policy.ladders.has(category)
  proved require every post, ruling in @history.rulings {
    if posts.has(post) { ruling.removal.category != category }
  }

  // Those rulings are moved, and none is gone.
  claim every post: Text {
    @history.rulings.has(post) == (old @history).rulings.has(post)
  }

  claim every post, ruling in @history.rulings {
    if posts.has(post) { ruling.removal.category == category }
  }

  claim @history.facts() == with_move((old @history).facts(), posts, category, @history.moves.size)
  claim @history.moves.size == (old @history).moves.size + 1
  claim @has_won_in_full == old @has_won_in_full and @has_won(posts, old self, now)

  @win_appeal(posts, @history.with_moved(Set.of(posts), category, now), now)
}

// Takes the history that an appeal against these posts leaves, and relieves each penalty to match.
fn Member.win_appeal(edit self, posts: [Text], take after: History, now: Moment) {
  proved require now >= @updated_at and not posts.is_empty() and after.has_nothing_after(now)
  proved require identical(after.policy, @history.policy) and after.is_no_harsher_than(@history)

  claim identical(@history, old after) and @has_won_in_full == old @has_won_in_full
  claim @has_won(posts, old self, now)

  @updated_at = now
  @won_on_appeal.extend(posts)

  // From here on, a block may end before its terms do.
  prove @won_on_appeal.has(posts[0]) and not @won_on_appeal.is_empty()

  win = Win { at: now, posts, before: @history, after }
  spec may_be_capped = @has_won_in_full and after.has_moved_post()
  for at in 0..@penalties.size {
    invariant every feature: Feature {
      penalty = @penalties[Int(feature)]
      was = (old @penalties)[Int(feature)]
      if Int(feature) < at {
        penalty.has_nothing_after(now)
          and penalty.actual.is_relieved(was.actual, win, may_be_capped)
      } else {
        identical(penalty, was)
      }
    }

    @penalties[at].relieve(win, @has_won_in_full)
  }

  @history = after
}

// The member as they'd be if that appeal were granted in full.
pub fn Member.after_appeal(self, posts: [Text], now: Moment) -> Member {
  require now >= @updated_at and not posts.is_empty()

  claim never panics
  claim terminates

  var winner = copy self
  winner.overturn(posts, now)
  winner
}
