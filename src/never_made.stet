// What it means for the rulings that an appeal names never to have been made. It's only for claims.
import ./events { Appeal, Event, Posts, Warned }
import ./facts { Fact, after_event, standing, standing_after, with_warning, without_posts }

// The log with no mention of the appeal's posts.
pub spec fn erased(log: [Event], appeal: Appeal) -> List<Event> {
  opaque
  event = log.last() else return []
  before = erased(log[..log.size - 1], appeal)
  if event.member() != appeal.member { return before + [event] }
  if what_remains(event, appeal.posts) is some(rest) { before + [rest] } else { before }
}

// An event that's about only these posts goes, and one that names others too is kept for those.
spec fn what_remains(event: Event, posts: [Text]) -> Event? {
  match event {
    :removed(removed) => if posts.has(removed.post) { none } else { some(event) }
    :warned(warned) => :warned(Warned { ..warned, posts: try other_posts(warned.posts, posts) })
    :appeal(appeal) => :appeal(Appeal { ..appeal, posts: try other_posts(appeal.posts, posts) })
  }
}

spec fn other_posts(named: Posts, posts: [Text]) -> Posts? {
  others = named.filter(post => not posts.has(post))
  if others.size == 0 { none } else { some(others) }
}

// Granting an appeal leaves the same rulings standing as erasing its posts, whatever comes after.
pub proof fn appeal_erases(before: [Event], appeal: Appeal, after: [Event], member: Str) {
  require appeal.outcome is :granted
  decreases after.size

  claim standing(before + [:appeal(appeal)] + after, member)
    == standing(erased(before, appeal) + after, member)

  if after.last() is some(event) {
    sooner = after[..after.size - 1]
    appeal_erases(before, appeal, sooner, member)
  } else {
    standing_of_erased(before, appeal, member)
  }
}

proof fn standing_of_erased(log: [Event], appeal: Appeal, member: Str) {
  decreases log.size

  claim standing(erased(log, appeal), member)
    == if member == appeal.member {
      without_posts(standing(log, member), appeal.posts)
    } else {
      standing(log, member)
    }

  if log.last() is some(event) {
    sooner = log[..log.size - 1]
    standing_of_erased(sooner, appeal, member)
    erasing_commutes(standing(sooner, member), event, appeal.posts)

    // What remains of the event is the last in the erased log.
    if what_remains(event, appeal.posts) is some(rest) {
      standing_after(erased(sooner, appeal), rest, member)
    }
  }
}

// It makes no difference whether posts are taken away before an event or after it.
proof fn erasing_commutes(facts: [Fact], event: Event, posts: [Text]) {
  decreases facts.size

  claim without_posts(after_event(facts, event), posts)
    == if what_remains(event, posts) is some(rest) {
      after_event(without_posts(facts, posts), rest)
    } else {
      without_posts(facts, posts)
    }

  if facts.last() is some(fact) {
    prove facts == facts[..facts.size - 1] + [fact]
    erasing_commutes(facts[..facts.size - 1], event, posts)
  }
}
