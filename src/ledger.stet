// A Ledger takes a forum's moderation events, and answers questions about its members. It reads no
// clock and no file.
part spec/ledger_rules, promises

import ./block { End, is_running }
import ./credits { Credits }
import ./events { Appeal, Event, Posts, Removed, Warned }
import ./history { Incident, Removal, Ruling, facts_decide_the_ladder, has_expired }
import ./member { Member, is_within_terms }
import ./policy { Feature, Policy }
import ./report { AppealEffect, Status, lists_changes }
import ./spec/alike { are_alike }
import ./spec/erased_log { appeal_erases, erased }
import ./spec/facts {
  Fact, after_event, facts_are_logged, is_move, logs_removal, logs_warning, moves_in, standing,
  standing_after,
}
import ./spec/terms { restricts }

pub type Ledger {
  policy: Frozen<Policy>,
  members: Map<Text, Member>,
  removed_posts: Set<Text>,             // Those with a ruling that stands, against any member.
  pub readonly holds: Map<Text, Hold>,  // By member.
}
  // Every member is judged by the same policy.
  claim every _, member in @members { identical(member.history.policy, @policy) }
  // The removed posts are just those with a ruling that stands.
  claim every name: Text {
    every post: Text {
      if stands(@members, name, post) { @removed_posts.has(post) }
    }
  }
  claim every post in @removed_posts {
    any name, _ in @members { stands(@members, name, post) }
  }
  // No post counts against two members.
  claim every post: Text {
    every name: Text {
      every other: Text {
        if stands(@members, name, post) and stands(@members, other, post) { name == other }
      }
    }
  }

// A line of the log about this member was refused, so any answer about them might be wrong.
pub data Hold { member: Text, line_number: Int, reason: Text }

pub Hold is Shown {
  fn text(self) -> Text {
    "{@member} is held back by line {@line_number} of the log: {@reason}"
  }
}

// Why an event or a question was refused.
pub type Refusal =
  | out_of_order(member: Text)
  | unknown_category(category: Text)
  | removed_before_posted(post: Text)
  | already_removed(post: Text)
  | never_removed(member: Text, post: Text)
  | already_overturned(post: Text)
  | already_in_category(post: Text, category: Text)
  | held_back(hold: Hold)

pub Refusal is Shown {
  fn text(self) -> Text {
    match self {
      :out_of_order(member) => "a later event is already recorded for {member}"
      :unknown_category(category) => "the policy has no ladder for {category}"
      :removed_before_posted(post) => "post {post} was removed before it was made"
      :already_removed(post) => "post {post} is already removed"
      :never_removed(member, post) => "no post {post} by {member} has been removed"
      :already_overturned(post) => "the ruling on post {post} is already overturned"
      :already_in_category(post, category) => "post {post} is already in the category {category}"
      :held_back(hold) => hold.text()
    }
  }
}

pub fn Ledger.new(take policy: Policy) -> Ledger {
  Ledger { policy: Frozen.of(policy), members: Map(), removed_posts: Set(), holds: Map() }
}

// Each member's events have to be recorded in the order that they happened.
pub fn Ledger.record(edit self, event: Event) fails Refusal {
  claim never panics

  // A valid event is accepted, and any other is refused and changes nothing.
  claim succeeds == (old self).is_valid(event)
  claim if fails { identical(self, old self) }

  // An accepted event takes effect, with the very times that it gives.
  claim if succeeds {
    @facts_of(event.member()) == after_event(
      (old self).facts_of(event.member()),
      event,
      (old self).moves_of(event.member()),
    )
  }

  claim if succeeds {
    @moves_of(event.member())
      == (old self).moves_of(event.member()) + if is_move(event) { 1 } else { 0 }
  }

  // A post that's moved stays removed, in its new category.
  claim if succeeds and event is :appeal(appeal) and appeal.outcome is :granted_in_part(move) {
    every post in appeal.posts { stands_in(@members, appeal.member, post, move.category) }
  }

  claim if succeeds { @has_rungs_after(old self, event) }
  claim if succeeds { @has_blocks_after(old self, event) }
  claim if succeeds { @has_credits_after(old self, event) }
  claim if succeeds { @has_noted(old self, event) }
  claim identical(@policy, old @policy) and identical(@holds, old @holds)

  // An appeal that's granted in full leaves its member just as its preview supposed.
  claim if succeeds and event is :appeal(appeal) and appeal.outcome is :granted {
    identical(
      @members[appeal.member],
      (old @members)[appeal.member].after_appeal(appeal.posts, appeal.at),
    )
  }

  // An event about one member leaves every other's rulings and blocks as they were.
  claim every other: Text {
    other == event.member() or identical(@members.get(other), (old @members).get(other))
  }

  @check_order(event.member(), event.at())
  match event {
    :removed(removed) => @record_removal(removed)
    :warned(warned) => @record_warning(warned)
    :appeal(appeal) => @record_appeal(appeal)
  }
}

// From now on, every question about the member is refused. Their first hold is the one that's kept.
pub fn Ledger.hold_back(edit self, hold: Hold) {
  if not @is_held_back(hold.member) { @holds[hold.member] = hold }
}

pub fn Ledger.is_held_back(self, member: Str) -> Bool { @holds.has(member) }

// Who is held back, and why, in order of line number.
pub fn Ledger.held_back(self) -> List<Hold> { @holds.values().sorted_by(hold => hold.line_number) }

// Returns when the member can use the feature again, or none if it isn't blocked.
pub fn Ledger.blocked_until(self, member: Str, feature: Feature, now: Moment) -> End?
    fails Refusal {
  claim never panics
  claim succeeds == @can_answer(member, now)
  claim if succeeds { (result is not none) == @is_blocked(member, feature, now) }
  claim if succeeds {
    every time: Moment {
      if time >= now {
        is_running(result, time) == @is_blocked(member, feature, time)
      }
    }
  }

  // A block never outlasts the terms that stand, and only an appeal ends one sooner.
  claim if succeeds and @members.get(member) is some(found) {
    is_within_terms(result, feature, found, now)
  }

  @check_answerable(member, now)
  (try @members.get(member)).blocked_until(feature, now)
}

// Everyone who has had a post removed, in the order of their first removal. Anyone else who's held
// back comes last, so that a caller who goes through them all can't take that member to be clear.
pub fn Ledger.member_names(self) -> List<Text> {
  @members.keys() + @holds.keys().filter(name => not @members.has(name))
}

// This previews an appeal for each incident, so to enforce a block, call `blocked_until` instead.
pub fn Ledger.status(self, member: Str, now: Moment) -> Status fails Refusal {
  claim succeeds == @can_answer(member, now)

  @check_answerable(member, now)
  found = @members.get(member)
    else return Status { member, at: now, blocked: [], incidents: [], next_offenses: [] }

  report.status(member, found, now)
}

// Says what would change if an appeal against the rulings on these posts were granted in full now.
pub fn Ledger.preview_appeal(self, member: Str, posts: Posts, now: Moment) -> AppealEffect
    fails Refusal {
  claim succeeds
    == (@can_answer(member, now) and every post in posts { stands(@members, member, post) })
  claim if succeeds {
    @members.get(member) is some(found)
      and lists_changes(result, found, found.after_appeal(posts, now), now)
  }

  @check_answerable(member, now)
  @check_appealable(member, posts)
  report.appeal_effect(@members[member], posts, now)
}

fn Ledger.check_answerable(self, name: Str, now: Moment) {
  if @holds.get(name) is some(hold) { fail Refusal.held_back(hold) }
  @check_order(name, now)
}

// A Ledger only knows the present. To ask about the past, record the events up to then in another.
fn Ledger.check_order(self, name: Str, now: Moment) {
  if @members.get(name) is some(member) and now < member.updated_at {
    fail Refusal.out_of_order(name)
  }
}

fn Ledger.record_removal(edit self, removed: Removed) {
  proved require @is_in_order(removed.member, removed.at)

  claim never panics

  // A removal that's accepted is in its member's history.
  claim if succeeds {
    @members.get(removed.member) is some(member) and member.history.rulings.has(removed.post)
  }

  Removed { at, post, category, posted_at, .. } = removed
  if not @policy.ladders.has(category) { fail Refusal.unknown_category(category) }
  if at < posted_at { fail Refusal.removed_before_posted(post) }
  if @removed_posts.has(post) { fail Refusal.already_removed(post) }

  prove not stands(@members, removed.member, post)
  @removed_posts.add(post)
  edit member = @members.get_or_insert(removed.member, Member(@policy, at))
  prove identical(member.history.policy, (old self).policy)
  prove member.history.policy.ladders.has(category)
  member.remove_post(Removal { post, category, posted_at, removed_at: at })
}

// A warning may have been on its way while its post's ruling was overturned, so that's accepted.
fn Ledger.record_warning(edit self, warned: Warned) {
  proved require @is_in_order(warned.member, warned.at)

  claim never panics
  claim succeeds == (old self).is_valid(:warned(warned))
  claim if fails { identical(self, old self) }

  if warned.category is some(category) and not @policy.ladders.has(category) {
    fail Refusal.unknown_category(category)
  }

  for post in warned.posts { _ = @is_standing(warned.member, post) }

  prove @members.has(warned.member)
  @members[warned.member].warn(warned.posts, warned.category, warned.at)
}

fn Ledger.record_appeal(edit self, appeal: Appeal) {
  proved require @is_in_order(appeal.member, appeal.at)

  claim never panics

  // No ruling stands against a post that wins its appeal in full.
  claim if succeeds and appeal.outcome is :granted {
    @members.get(appeal.member) is some(member)
      and every post in appeal.posts { not member.history.rulings.has(post) }
  }

  claim if succeeds and appeal.outcome is :granted_in_part(move) {
    every post in appeal.posts { stands_in(@members, appeal.member, post, move.category) }
  }

  @check_appealable(appeal.member, appeal.posts)
  if appeal.outcome is :denied { return }
  if appeal.outcome is :granted_in_part(move) {
    @check_movable(appeal.member, appeal.posts, move.category)
    @members[appeal.member].move_posts(appeal.posts, move.category, appeal.at)

    // The same posts are removed as before.
    prove every name: Text {
      every post: Text {
        stands(@members, name, post) == stands(old @members, name, post)
      }
    }

    return
  }

  for at, post in appeal.posts {
    invariant every each: Text {
      @removed_posts.has(each)
        == ((old @removed_posts).has(each) and not appeal.posts[..at].has(each))
    }

    _ = @removed_posts.swap_remove(post)
  }

  @members[appeal.member].overturn(appeal.posts, appeal.at)

  // Every other post is still removed.
  prove every name: Text {
    every post: Text {
      if stands(old @members, name, post) and not appeal.posts.has(post) {
        stands(@members, name, post)
      }
    }
  }
}

fn Ledger.check_appealable(self, name: Str, posts: Posts) {
  claim succeeds == every post in posts { stands(@members, name, post) }

  for post in posts {
    if not @is_standing(name, post) { fail Refusal.already_overturned(post) }
  }
}

fn Ledger.check_movable(self, name: Str, posts: Posts, category: Str) {
  proved require every post in posts { stands(@members, name, post) }

  claim succeeds == @can_move(name, posts, category)

  if not @policy.ladders.has(category) { fail Refusal.unknown_category(category) }
  for post in posts {
    if @members[name].history.rulings[post].removal.category == category {
      fail Refusal.already_in_category(post, category)
    }
  }
}

// Returns false if the ruling on a member's post was overturned, and fails if there never was one.
fn Ledger.is_standing(self, name: Str, post: Str) -> Bool {
  if @members.get(name) is some(member) {
    if member.history.rulings.has(post) { return true }

    // A moved post still stands, so one that has won an appeal and is gone was overturned.
    if member.won_on_appeal.has(post) { return false }
  }

  fail Refusal.never_removed(name, post)
}
