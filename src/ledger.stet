// The library's entry point. A Ledger takes a forum's moderation events, and answers questions
// about its members. It reads no clock and no file.
import ./block { End }
import ./events { Event, Removed, Warned }
import ./history { Removal }
import ./member { Member }
import ./policy { Feature, Policy }

pub type Ledger {
  policy: Frozen<Policy>,
  members: Map<Text, Member>,
  removed_posts: Set<Text>,  // Those with a ruling that stands, against any member.
}

// Why an event or a question was refused.
pub type Refusal =
  | out_of_order(member: Text)
  | unknown_category(category: Text)
  | removed_before_posted(post: Text)
  | already_removed(post: Text)
  | never_removed(member: Text, post: Text)

pub Refusal is Shown {
  fn text(self) -> Text {
    match self {
      :out_of_order(member) => "a later event is already recorded for {member}"
      :unknown_category(category) => "the policy has no ladder for {category}"
      :removed_before_posted(post) => "post {post} was removed before it was made"
      :already_removed(post) => "post {post} is already removed"
      :never_removed(member, post) => "no post {post} by {member} has been removed"
    }
  }
}

pub fn Ledger.new(take policy: Policy) -> Ledger {
  Ledger { policy: Frozen.of(policy), members: Map(), removed_posts: Set() }
}

// Each member's events have to be recorded in the order that they happened.
pub fn Ledger.record(edit self, event: Event) {
  // An event that's refused changes nothing.
  claim if fails { identical(self, old self) }

  // An event about one member changes nothing for another.
  claim every other: Text {
    other == event.member() or identical(@members.get(other), (old @members).get(other))
  }

  @check_order(event.member(), event.at())
  match event {
    :removed(removed) => @record_removal(removed)
    :warned(warned) => @record_warning(warned)
  }
}

// Returns when the member can use the feature again, or none if it isn't blocked.
pub fn Ledger.blocked_until(self, member: Str, feature: Feature, now: Moment) -> End? {
  @check_order(member, now)
  (try @members.get(member)).blocked_until(feature, now)
}

// A Ledger only knows the present. To ask about the past, record the events up to then in another.
fn Ledger.check_order(self, name: Str, now: Moment) {
  if @members.get(name) is some(member) and now < member.updated_at {
    fail Refusal.out_of_order(name)
  }
}

fn Ledger.record_removal(edit self, removed: Removed) {
  Removed { at, post, category, posted_at, .. } = removed
  if not @policy.ladders.has(category) { fail Refusal.unknown_category(category) }
  if at < posted_at { fail Refusal.removed_before_posted(post) }
  if @removed_posts.has(post) { fail Refusal.already_removed(post) }

  @removed_posts.add(post)
  edit member = @members.get_or_insert(removed.member, Member(@policy, at))
  member.remove_post(Removal { post, category, posted_at, removed_at: at })
}

fn Ledger.record_warning(edit self, warned: Warned) {
  for post in warned.posts {
    if not (@members.get(warned.member) is some(member) and member.history.rulings.has(post)) {
      fail Refusal.never_removed(warned.member, post)
    }
  }

  @members[warned.member].warn(warned.posts, warned.at)
}
