// What a member is told: what's blocked, until when, and what a successful appeal would change.
import json { Json }
import ./block { End }
import ./member { Member }
import ./policy { Feature, Rung, Sanction }

pub data Status {
  member: Text,
  at: Moment,
  blocked: List<Blocked>,
  incidents: List<IncidentReport>,
  next_offenses: List<NextOffense>,  // Only those above rung 1, in the policy's order.
}

// The incidents call for a block until `full_term_until`. After an appeal, `until` may be sooner.
pub data Blocked { feature: Feature, until: End, full_term_until: End }

// `until` is when the rung would first fall if nothing more were logged, or none if it never would.
pub data NextOffense { category: Text, rung: Rung, until: Moment? }

pub data IncidentReport {
  category: Text,
  posts: List<Text>,
  rung: Rung,
  sanction: Sanction,
  imposed_at: Moment,
  warned_at: Moment?,           // The first warning that counts here. Until then, one is owed.
  expires_at: Moment?,          // The latest expiry of these posts' strikes, or none for never.
  if_overturned: AppealEffect,  // That is, if the rulings on all of these posts were.
}

// Each list has only what would change.
pub data AppealEffect {
  blocks: List<BlockChange>,
  other_posts: List<RungChange>,
  next_offenses: List<NextRungChange>,
}

// `after` is none if the block would be lifted at once.
pub data BlockChange { feature: Feature, before: End, after: End? }
pub data RungChange { post: Text, before: Rung, after: Rung }

// Each `until` is as in a NextOffense, and is none on rung 1.
pub data NextRungChange {
  category: Text,
  before: Rung,
  after: Rung,
  before_until: Moment?,
  after_until: Moment?,
}

pub Status is Json { writes_null = true }
pub NextOffense is Json { writes_null = true }
pub IncidentReport is Json { writes_null = true }
pub AppealEffect is Json
pub BlockChange is Json { writes_null = true }
pub NextRungChange is Json { writes_null = true }

pub fn status(name: Str, member: Member, now: Moment) -> Status {
  blocked = Feature.all.filter_map(feature => Blocked {
    feature,
    until: try member.blocked_until(feature, now),
    full_term_until: member.full_term_end(feature),
  })

  var posts_by_incident = List.filled(member.history.incidents.size, List<Text>())
  for post, ruling in member.history.rulings { posts_by_incident[ruling.incident].push(post) }

  var incidents = List<IncidentReport>()
  for index, incident in member.history.incidents {
    posts = posts_by_incident[index]
    incidents.push(IncidentReport {
      category: incident.category,
      posts,
      rung: incident.rung,
      sanction: incident.sanction,
      imposed_at: incident.imposed_at,
      warned_at: posts.filter_map(post => member.history.rulings[post].warned_at).min(),
      expires_at: member.history.expires_at(index),
      if_overturned: appeal_effect(member, posts, now),
    })
  }

  next_offenses = member.history.policy.ladders.filter_map((category, _) => {
    rung = member.history.next_rung(category, now)
    if rung == 1 { return none }
    NextOffense { category, rung, until: member.history.next_rung_until(category, now) }
  })

  Status { member: name, at: now, blocked, incidents, next_offenses }
}

// Grants the appeal to a copy of the member, so that a preview can't differ from the real thing.
pub fn appeal_effect(member: Member, posts: [Text], now: Moment) -> AppealEffect {
  claim lists_changes(result, member, member.after_appeal(posts, now), now)

  changes(member, member.after_appeal(posts, now), now)
}

// Says whether the effect has every block, rung and next offense that differs between the two, and
// nothing else.
pub spec fn lists_changes(
  effect: AppealEffect,
  member: Member,
  winner: Member,
  now: Moment,
) -> Bool {
  opaque
  if now < member.updated_at or now < winner.updated_at { return false }
  has_blocks = every change: BlockChange {
    effect.blocks.has(change)
      == (member.blocked_until(change.feature, now) == change.before
        and winner.blocked_until(change.feature, now) == change.after
        and change.after != change.before)
  }

  has_rungs = every change: RungChange {
    effect.other_posts.has(change)
      == (member.history.rulings.get(change.post)?.rung == change.before
        and winner.history.rulings.get(change.post)?.rung == change.after
        and change.after != change.before)
  }

  has_blocks and has_rungs and every change: NextRungChange {
    effect.next_offenses.has(change)
      == (member.history.policy.ladders.has(change.category)
        and winner.history.policy.ladders.has(change.category)
        and member.history.next_rung(change.category, now) == change.before
        and winner.history.next_rung(change.category, now) == change.after
        and member.history.next_rung_until(change.category, now) == change.before_until
        and winner.history.next_rung_until(change.category, now) == change.after_until
        and (change.after != change.before or change.after_until != change.before_until))
  }
}

fn changes(member: Member, winner: Member, now: Moment) -> AppealEffect {
  require now >= member.updated_at and now >= winner.updated_at
  proved require identical(winner.history.policy, member.history.policy)

  claim lists_changes(result, member, winner, now) by {
    unfold lists_changes(result, member, winner, now)
  }

  blocks = Feature.all.filter_map(feature => {
    before = try member.blocked_until(feature, now)
    after = winner.blocked_until(feature, now)
    if after == before { none } else { BlockChange { feature, before, after } }
  })

  other_posts = winner.history.rulings.filter_map((post, ruling) => {
    before = member.history.rulings[post].rung
    if ruling.rung == before { none } else { RungChange { post, before, after: ruling.rung } }
  })

  next_offenses = member.history.policy.ladders.filter_map((category, _) => {
    before = member.history.next_rung(category, now)
    after = winner.history.next_rung(category, now)
    before_until = member.history.next_rung_until(category, now)
    after_until = winner.history.next_rung_until(category, now)
    if after == before and after_until == before_until { return none }
    NextRungChange { category, before, after, before_until, after_until }
  })

  prove every change in next_offenses {
    member.history.policy.ladders.has(change.category)
      and member.history.next_rung(change.category, now) == change.before
      and winner.history.next_rung(change.category, now) == change.after
      and member.history.next_rung_until(change.category, now) == change.before_until
      and winner.history.next_rung_until(change.category, now) == change.after_until
      and (change.after != change.before or change.after_until != change.before_until)
  }

  prove every category, _ in member.history.policy.ladders {
    before = member.history.next_rung(category, now)
    after = winner.history.next_rung(category, now)
    before_until = member.history.next_rung_until(category, now)
    after_until = winner.history.next_rung_until(category, now)
    (before == after and before_until == after_until)
      or next_offenses.has(NextRungChange { category, before, after, before_until, after_until })
  }

  AppealEffect { blocks, other_posts, next_offenses }
}
