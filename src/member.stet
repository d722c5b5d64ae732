// One member: the rulings against them, and the blocks that they're serving.
part never_overturned

import ./block { Block, End, earlier_of, earliest, is_later, is_running, later_of }
import ./credits { Credits }
import ./history { History, Incident, Removal, StandingMove, are_in_time_order }
import ./policy { Feature, Policy, Sanction, Term }
import ./spec/facts { Fact, with_move, with_warning, without_posts }
import ./spec/terms {
  counts_a_run, is_called_for, is_restricted, moments, restricts, same_past, time_called_for,
}

pub type Member {
  pub readonly history: History,
  pub readonly updated_at: Moment,
  pub readonly overturned: Set<Text>,  // Every post that has won an appeal, in full or in part.
  pub readonly has_won_in_full: Bool,
  blocks: [Block; 3],     // By Feature.
  credits: [Credits; 3],  // By Feature.
  replays: [Replay?; 3],  // By Feature, if one has been made since the last full grant.
}
  claim every feature: Feature { @credits[Int(feature)].has_none_after(@updated_at) }
  claim every feature: Feature { @blocks[Int(feature)].since <= @updated_at }
  claim @history.has_nothing_after(@updated_at)
  claim every replay in @replays { is_up_to(replay, @updated_at) }
  // A block never runs past what an incident in the history calls for.
  claim every feature: Feature {
    is_justified(@blocks[Int(feature)].end, feature, @history.incidents, @updated_at)
  }
  // No term calls for time that the member doesn't have to serve, so none can keep a later block
  // running or use up later credit.
  claim every feature: Feature {
    at = Int(feature)
    ends_as_called_for(@blocks[at].end, @history.incidents, @credits[at], feature, @updated_at)
  }
  // Until the member wins an appeal, a feature is blocked just while an incident's term is running.
  claim every feature: Feature {
    if @overturned.is_empty() {
      ends_with_terms(@blocks[Int(feature)].end, feature, @history.incidents, @updated_at)
    }
  }

// From now on, a block that ends then is running just when the term of one of the incidents is.
pub spec fn ends_with_terms(
  end: End,
  feature: Feature,
  incidents: [Incident],
  now: Moment,
) -> Bool {
  every time: Moment {
    if time >= now {
      is_running(end, time) == is_restricted(incidents, feature, time)
    }
  }
}

// This is for a time from `updated_at` on, and supposes that nothing else happens.
pub spec fn Member.is_blocked(self, feature: Feature, time: Moment) -> Bool {
  is_running(@blocks[Int(feature)].end, time)
}

// A block that ends then is either over, or within the term of one of the incidents.
pub spec fn is_justified(end: End, feature: Feature, incidents: [Incident], now: Moment) -> Bool {
  not is_later(end, :at(now)) or any incident in incidents {
    incident.sanction.term(feature) is some(term)
      and not is_later(end, End.of(term, incident.imposed_at))
  }
}

// The microseconds for which the feature has been blocked by then.
pub spec fn Member.served(self, feature: Feature, time: Moment) -> Int {
  block = @blocks[Int(feature)]
  block.served_by(max(time, block.since)).micros()
}

pub spec fn Member.credits_for(self, feature: Feature) -> Credits { @credits[Int(feature)] }

// Between events, the time served grows by each microsecond in which the feature is blocked.
pub proof fn blocked_time_is_served(member: Member, feature: Feature, from: Moment, to: Moment) {
  require member.updated_at <= from <= to
  decreases to.micros() - from.micros()

  claim member.served(feature, to)
    == member.served(feature, from)
      + moments(from, to).count(time => member.is_blocked(feature, time))

  if from < to { blocked_time_is_served(member, feature, from, to - 1us) }
}

// Says whether each block and its credit are what an appeal that was granted now should have made
// of the old ones.
pub spec fn Member.has_credit_from(self, before: Member, now: Moment) -> Bool {
  every feature: Feature {
    at = Int(feature)
    is_credited(
      before.blocks[at],
      before.credits[at],
      @blocks[at],
      @credits[at],
      @history,
      @has_won_in_full,
      feature,
      now,
    )
  }
}

spec fn is_credited(
  old_block: Block,
  old_credits: Credits,
  block: Block,
  credits: Credits,
  history: History,
  has_won_in_full: Bool,
  feature: Feature,
  now: Moment,
) -> Bool {
  opaque
  if now < old_block.since or now < block.since { return false }

  // After a move, the log without the overturned rulings may have lifted the block sooner.
  may_end_sooner = has_won_in_full and history.has_moved_post()
  credit = credit_earned(old_block, old_credits, history.incidents, feature, now)
  block.served_by(now) == old_block.served_by(now) and any credited: Credits {
    credited.adds(credit, old_credits, now)
      and (any end: End {
        ends_in_time(end, old_block.end, history.incidents, credited, feature, now)
          and (block.end == end or (may_end_sooner and is_later(end, block.end)))
      })
      and any posts: List<Text> { credits.spares(posts, block.end, credited) }
  }
}

// The time served that the remaining terms didn't call for, and that no earlier appeal has
// credited.
spec fn credit_earned(
  block: Block,
  credits: Credits,
  remaining: [Incident],
  feature: Feature,
  now: Moment,
) -> Int {
  uncredited = block.served_by(max(now, block.since)).micros() - credits.total().micros()
  max(uncredited - time_called_for(remaining, credits, feature, now), 0)
}

// The feature stays blocked just while it would have been, and a remaining term calls for that.
spec fn ends_in_time(
  end: End,
  old_end: End,
  remaining: [Incident],
  credits: Credits,
  feature: Feature,
  now: Moment,
) -> Bool {
  every time: Moment {
    if time >= now {
      is_running(end, time)
        == (is_running(old_end, time) and is_called_for(remaining, credits, feature, time))
    }
  }
}

pub fn Member.new(take policy: Frozen<Policy>, now: Moment) -> Member {
  claim identical(result.history.policy, old policy) and result.history.moves.is_empty()
  claim every feature: Feature {
    result.served(feature, now) == 0
      and not result.is_blocked(feature, now)
      and identical(result.credits_for(feature), Credits())
  }

  Member {
    history: History(policy),
    updated_at: now,
    overturned: Set(),
    has_won_in_full: false,
    blocks: [Block(now); 3],
    credits: [Credits(), Credits(), Credits()],
    replays: [none, none, none],
  }
}

// From now on, a block with this end runs only while a standing term does. If the member has never
// won an appeal, it runs for all of that time.
pub spec fn is_within_terms(end: End?, feature: Feature, member: Member, now: Moment) -> Bool {
  every time: Moment {
    is_due = is_restricted(member.history.incidents, feature, time)
    if time >= now {
      if member.overturned.is_empty() {
        is_running(end, time) == is_due
      } else {
        is_due or not is_running(end, time)
      }
    }
  }
}

// Returns when the feature can be used again, or none if it isn't blocked.
pub fn Member.blocked_until(self, feature: Feature, now: Moment) -> End? {
  require now >= @updated_at

  claim every time: Moment {
    if time >= now { is_running(result, time) == @is_blocked(feature, time) }
  }

  claim is_within_terms(result, feature, self, now)
  claim if result is some(end) {
    is_later(end, :at(now)) and is_justified(end, feature, @history.incidents, now)
  }

  @blocks[Int(feature)].until(now)
}

// When the block would end if no appeal had shortened it.
pub fn Member.full_term_end(self, feature: Feature) -> End {
  claim ends_with_terms(result, feature, @history.incidents, @updated_at)

  deserved_block(@history.incidents, Credits(), feature, @updated_at).end
}

pub fn Member.remove_post(edit self, take removal: Removal) {
  require removal.removed_at >= @updated_at
  require not @history.rulings.has(removal.post), @history.policy.ladders.has(removal.category)
  proved require removal.posted_at <= removal.removed_at

  claim every post: Text {
    @history.rulings.has(post) == (post == (old removal).post or (old @history).rulings.has(post))
  }

  claim @history.facts()
    == (old @history).facts() + [Fact { removal: old removal, since: @history.moves.size }]
  claim identical(@history.policy, (old @history).policy)
  claim @history.moves == (old @history).moves
  claim @history.keeps_rungs_of(old @history)

  // If the post opens an incident, its sanction is imposed in full. Nothing else is, and no block
  // is cut short.
  claim every feature: Feature {
    every time: Moment {
      if time >= (old removal).removed_at {
        @is_blocked(feature, time)
          == ((old self).is_blocked(feature, time) or any incident in @history.incidents {
            incident.opened_by == (old removal).post and restricts(incident, feature, time)
          })
      }
    }
  }

  claim @updated_at == (old removal).removed_at and identical(@overturned, old @overturned)
  claim every feature: Feature {
    @served(feature, @updated_at) == (old self).served(feature, @updated_at)
  }

  // No credit that has been earned so far will ever come off this post's term.
  claim every feature: Feature {
    @credits_for(feature).leaves_out((old removal).post, (old self).credits_for(feature))
  }

  now = removal.removed_at
  @updated_at = now
  for edit credits in @credits { credits.note_removal(removal.post) }

  post = removal.post
  opened = @history.add(removal)
  remove_post_in(edit @replays, post, opened, now)
  sanction = opened else return

  // The terms that run from now on are the earlier ones, and the new incident's.
  prove every feature: Feature {
    every time: Moment {
      if time >= now {
        is_restricted(@history.incidents, feature, time)
          == (is_restricted((old @history).incidents, feature, time)
            or (sanction.term(feature) is some(term) and is_running(End.of(term, now), time)))
      }
    }
  }

  for at, feature in Feature.all {
    // Each block that's done has had the new term added.
    invariant every each: Feature {
      end = @blocks[Int(each)].end
      was = (old @blocks)[Int(each)].end
      if Int(each) < at and sanction.term(each) is some(term) {
        every time: Moment {
          if time >= now {
            is_running(end, time) == (is_running(was, time) or is_running(End.of(term, now), time))
          }
        }
      } else {
        end == was
      }
    }

    if sanction.term(feature) is some(term) { @blocks[Int(feature)].impose(End.of(term, now), now) }
  }
}

// A post whose ruling no longer stands is passed over, since the warning counts for nothing.
pub fn Member.warn(edit self, posts: [Text], category: Text?, now: Moment) {
  require now >= @updated_at

  claim every post: Text {
    @history.rulings.has(post) == (old @history).rulings.has(post)
  }

  claim @history.facts() == with_warning((old @history).facts(), posts, category, now)
  claim identical(@history.policy, (old @history).policy)
  claim @history.moves == (old @history).moves
  claim @history.keeps_rungs_of(old @history)
  claim @blocks == old @blocks and identical(@credits, old @credits)
  claim @updated_at == now and identical(@overturned, old @overturned)

  @updated_at = now
  for at, post in posts {
    invariant @history.facts() == with_warning((old @history).facts(), posts[..at], category, now)

    // So warning about the posts one at a time is the same as warning about them all.
    prove with_warning(@history.facts(), [post], category, now)
      == with_warning((old @history).facts(), posts[..at + 1], category, now)
    if @history.rulings.has(post) { @history.warn(post, now, category) }
  }
}

// Grants an appeal against the rulings on these posts. If it moves them to a category, they stand
// there instead.
pub fn Member.overturn(edit self, posts: [Text], now: Moment, moves_to: Text? = none) {
  require now >= @updated_at and not posts.is_empty()
  require if moves_to is some(category) { @history.policy.ladders.has(category) }
  proved require if moves_to is some(category) {
    every post, ruling in @history.rulings {
      if posts.has(post) { ruling.removal.category != category }
    }
  }

  // Those rulings are gone or moved, and no other is.
  claim every post: Text {
    @history.rulings.has(post)
      == ((old @history).rulings.has(post) and (moves_to is not none or not posts.has(post)))
  }

  claim @history.moves.size == (old @history).moves.size + if moves_to is none { 0 } else { 1 }
  claim @history.facts()
    == if moves_to is some(category) {
      with_move((old @history).facts(), posts, category, @history.moves.size)
    } else {
      without_posts((old @history).facts(), posts)
    }

  claim if moves_to is some(category) {
    every post, ruling in @history.rulings {
      if posts.has(post) { ruling.removal.category == category }
    }
  }

  claim identical(@history.policy, (old @history).policy)
  claim @updated_at == now and @has_won_in_full == (old @has_won_in_full or moves_to is none)
  claim every post: Text {
    @overturned.has(post) == ((old @overturned).has(post) or posts.has(post))
  }

  // No other post moves up, and no strike lasts longer.
  claim @history.is_no_harsher_than(old @history)

  // The time already served is credited.
  claim @has_credit_from(old self, now)

  // Whatever is still blocked was blocked before, for at least as long.
  claim every feature: Feature {
    if @blocked_until(feature, now) is some(end) {
      (old self).blocked_until(feature, now) is some(old_end) and not is_later(end, old_end)
    }
  }

  @updated_at = now
  @overturned.extend(posts)

  // From here on, a block may end before its terms do.
  prove @overturned.has(posts[0]) and not @overturned.is_empty()

  after = if moves_to is some(category) {
    @history.with_moved(Set.of(posts), category, now)
  } else {
    @history.without(Set.of(posts))
  }

  before = replace(edit @history, after)
  if moves_to is none {
    @has_won_in_full = true
    @replays = [none, none, none]
  }

  for at, feature in Feature.all {
    invariant every replay in @replays { is_up_to(replay, now) }

    // Each block that's done is over, or no longer than it was.
    invariant every each: Feature {
      block = @blocks[Int(each)]
      was = (old @blocks)[Int(each)]
      credits = @credits[Int(each)]
      old_credits = (old @credits)[Int(each)]
      if Int(each) < at {
        block.since == now
          and credits.has_none_after(now)
          and (not is_later(block.end, :at(now)) or not is_later(block.end, was.end))
          and is_justified(block.end, each, @history.incidents, now)
          and ends_as_called_for(block.end, @history.incidents, credits, each, now)
          and is_credited(was, old_credits, block, credits, @history, @has_won_in_full, each, now)
      } else {
        block == was and identical(credits, old_credits)
      }
    }

    if edit @replays[at] is some(replay) {
      replay.move_posts(before, @history, posts, feature, now)
    }

    relieve(
      edit @blocks[at],
      edit @credits[at],
      edit @replays[at],
      before,
      @history,
      posts,
      @has_won_in_full,
      feature,
      now,
    )
  }
}

// The member as they'd be if that appeal were granted in full.
pub fn Member.after_appeal(self, posts: [Text], now: Moment) -> Member {
  require now >= @updated_at and not posts.is_empty()

  claim never panics
  claim terminates

  var winner = copy self
  winner.overturn(posts, now)
  winner
}

// Does to one feature what an appeal against these posts does, when it turns one history into the
// other.
fn relieve(
  edit block: Block,
  edit credits: Credits,
  edit replay: Replay?,
  before: History,
  after: History,
  posts: [Text],
  has_won_in_full: Bool,
  feature: Feature,
  now: Moment,
) {
  require now >= block.since
  proved require after.has_nothing_after(now), credits.has_none_after(now), is_up_to(replay, now)

  claim block.since == now and credits.has_none_after(now) and is_up_to(replay, now)
  claim not is_later(block.end, :at(now)) or not is_later(block.end, (old block).end)
  claim is_justified(block.end, feature, after.incidents, now)
  claim ends_as_called_for(block.end, after.incidents, credits, feature, now)
  claim is_credited(old block, old credits, block, credits, after, has_won_in_full, feature, now)

  recompute(edit block, edit credits, after.incidents, feature, now)
  if has_won_in_full {
    block.shorten_to(no_later_than_replay(block.end, edit replay, after, feature, now), now)
  }

  spare_the_rest(edit credits, before, after, posts, feature, block.end)
}

// Whatever a term called for beyond the block's end, before the appeal or after it, is gone for
// good.
fn spare_the_rest(
  edit credits: Credits,
  before: History,
  after: History,
  appealed: [Text],
  feature: Feature,
  end: End,
) {
  claim any posts: List<Text> { credits.spares(posts, end, old credits) }
  claim every time: Moment {
    is_running(end, time) or not is_called_for(after.incidents, credits, feature, time)
  }

  :at(from) = end else return

  // A moved post can join an incident that was spared before it came.
  moved = appealed.filter(
    post => after.rulings.get(post) is some(ruling)
      and outlasts(after.incidents[ruling.incident], post, credits, feature, end)
  )
  posts = moved + cut_short(before, credits, feature, end) + cut_short(after, credits, feature, end)
  credits.spare(posts, from)
}

// The posts of each incident whose term runs past that end. Any of them may come to open it.
fn cut_short(history: History, credits: Credits, feature: Feature, end: End) -> List<Text> {
  claim every incident in history.incidents {
    if outlasts(incident, incident.opened_by, credits, feature, end) {
      result.has(incident.opened_by)
    }
  }

  history.rulings.filter_map((post, ruling) => {
    incident = history.incidents[ruling.incident]
    if outlasts(incident, incident.opened_by, credits, feature, end) { post } else { none }
  })
}

// Says whether the incident's term runs past that end, less what has been taken off for this post.
fn outlasts(incident: Incident, post: Str, credits: Credits, feature: Feature, end: End) -> Bool {
  term = incident.sanction.term(feature) else return false
  in_full = End.of(term, incident.imposed_at)
  is_later(in_full, end) and is_later(credits.shorten(in_full, post), end)
}

// Credits the time served beyond what the incidents that remain after an appeal have called for,
// and shortens the block to what's then left of their terms.
fn recompute(
  edit block: Block,
  edit credits: Credits,
  remaining: [Incident],
  feature: Feature,
  now: Moment,
) {
  require now >= block.since
  proved require are_in_order(remaining, now), credits.has_none_after(now)

  claim block.since == now and credits.has_none_after(now)
  claim not is_later(block.end, :at(now)) or not is_later(block.end, (old block).end)
  claim is_justified(block.end, feature, remaining, now)
  claim block.served_by(now) == (old block).served_by(now)
  claim credits.adds(
    credit_earned(old block, old credits, remaining, feature, now),
    old credits,
    now,
  )
  claim ends_in_time(block.end, (old block).end, remaining, credits, feature, now)

  due = deserved_block(remaining, credits, feature, now).served_by(now)
  credits.raise_to(block.served_by(now) - due, now)
  block.shorten_to(deserved_block(remaining, credits, feature, now).end, now)
}

spec fn are_in_order(incidents: [Incident], now: Moment) -> Bool {
  every later in 0..incidents.size {
    incidents[later].imposed_at <= now
      and every earlier in 0..later { incidents[earlier].imposed_at <= incidents[later].imposed_at }
  }
}

// From now on, a block that ends then is running just when one of the incidents calls for it.
spec fn ends_as_called_for(
  end: End,
  incidents: [Incident],
  credits: Credits,
  feature: Feature,
  now: Moment,
) -> Bool {
  every time: Moment {
    if time >= now {
      is_running(end, time) == is_called_for(incidents, credits, feature, time)
    }
  }
}

// The block that these incidents would have brought with this credit, had there been no others.
fn deserved_block(incidents: [Incident], credits: Credits, feature: Feature, now: Moment) -> Block {
  proved require are_in_order(incidents, now)

  claim result.since <= now
  claim is_justified(result.end, feature, incidents, now)
  claim ends_as_called_for(result.end, incidents, credits, feature, now)

  // Each moment counts once, however many terms overlap in it.
  claim result.served_by(now).micros() == time_called_for(incidents, credits, feature, now)

  var block = Block(min(incidents.first()?.imposed_at else now, now))
  for at, incident in incidents {
    // The block only ever moves forward in time.
    invariant block.since <= now
      and every later in incidents[at..] { block.since <= later.imposed_at }
    invariant ends_as_called_for(block.end, incidents[..at], credits, feature, block.since)
    invariant block.served_by(block.since).micros()
      == time_called_for(incidents[..at], credits, feature, block.since)

    spec start = if incident.sanction.term(feature) is none {
      block.since
    } else {
      incident.imposed_at
    }

    proof counts_a_run(incidents[..at], credits, feature, block.end, block.since, start)
    proof same_past(incidents[..at], incidents[..at + 1], credits, feature, start)
    if incident.sanction.term(feature) is some(term) {
      end = credits.shorten(End.of(term, incident.imposed_at), incident.opened_by)
      block.impose(end, incident.imposed_at)
    }
  }

  proof counts_a_run(incidents, credits, feature, block.end, block.since, now)
  block
}
