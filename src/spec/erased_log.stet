// What it means for the rulings that an appeal names never to have been made. It's only for claims.
import ./alike { are_alike, standing_is_numbered, stay_alike }
import ../events { Appeal, Event, Posts, Warned }
import ./facts {
  Fact, after_event, moves_in, standing, standing_after, with_move, with_warning, without_posts,
}

// The log with no mention of the appeal's posts.
pub spec fn erased(log: [Event], appeal: Appeal) -> List<Event> {
  opaque
  event = log.last() else return []
  before = erased(log[..log.size - 1], appeal)
  if event.member() != appeal.member { return before + [event] }
  if what_remains(event, appeal.posts) is some(rest) { before + [rest] } else { before }
}

// An event that's about only these posts goes, and one that names others too is kept for those.
spec fn what_remains(event: Event, posts: [Text]) -> Event? {
  match event {
    :removed(removed) => if posts.has(removed.post) { none } else { some(event) }
    :warned(warned) => :warned(Warned { ..warned, posts: try other_posts(warned.posts, posts) })
    :appeal(appeal) => :appeal(Appeal { ..appeal, posts: try other_posts(appeal.posts, posts) })
  }
}

spec fn other_posts(named: Posts, posts: [Text]) -> Posts? {
  others = named.filter(post => not posts.has(post))
  if others.size == 0 { none } else { some(others) }
}

// Granting an appeal leaves the same rulings standing as erasing its posts, whatever comes after.
pub proof fn appeal_erases(before: [Event], appeal: Appeal, after: [Event], member: Str) {
  require appeal.outcome is :granted
  decreases after.size

  claim are_alike(
    standing(before + [:appeal(appeal)] + after, member),
    standing(erased(before, appeal) + after, member),
  )

  if after.last() is some(event) {
    sooner = after[..after.size - 1]
    appeal_erases(before, appeal, sooner, member)
    both_go_on(before + [:appeal(appeal)] + sooner, erased(before, appeal) + sooner, event, member)
  } else {
    standing_of_erased(before, appeal, member)
  }
}

proof fn both_go_on(a: [Event], b: [Event], event: Event, member: Str) {
  require are_alike(standing(a, member), standing(b, member))

  claim are_alike(standing(a + [event], member), standing(b + [event], member))

  // Neither log's facts mention a move that's yet to come.
  standing_is_numbered(a, member)
  standing_is_numbered(b, member)
  stay_alike(
    standing(a, member),
    moves_in(a, member),
    standing(b, member),
    moves_in(b, member),
    event,
  )
}

proof fn standing_of_erased(log: [Event], appeal: Appeal, member: Str) {
  decreases log.size

  claim are_alike(
    if member == appeal.member {
      without_posts(standing(log, member), appeal.posts)
    } else {
      standing(log, member)
    },
    standing(erased(log, appeal), member),
  )

  if log.last() is some(event) {
    sooner = log[..log.size - 1]
    clean = erased(sooner, appeal)
    standing_of_erased(sooner, appeal, member)
    if member != appeal.member {
      if event.member() == member { both_go_on(sooner, clean, event, member) }
    }

    erasing_commutes(standing(sooner, member), event, moves_in(sooner, member), appeal.posts)

    // What remains of the event is the last in the erased log.
    if what_remains(event, appeal.posts) is some(rest) {
      standing_after(clean, rest, member)
      if member == appeal.member {
        standing_is_numbered(sooner, member)
        standing_is_numbered(clean, member)
        kept = without_posts(standing(sooner, member), appeal.posts)
        stay_alike(
          kept,
          moves_in(sooner, member),
          standing(clean, member),
          moves_in(clean, member),
          rest,
        )
      }
    }
  }
}

// It makes no difference whether posts are taken away before an event or after it.
proof fn erasing_commutes(facts: [Fact], event: Event, moves: Int, posts: [Text]) {
  claim without_posts(after_event(facts, event, moves), posts)
    == if what_remains(event, posts) is some(rest) {
      after_event(without_posts(facts, posts), rest, moves)
    } else {
      without_posts(facts, posts)
    }

  match event {
    :removed(_) => {}
    :warned(warned) => warning_commutes(facts, warned, posts)
    :appeal(appeal) => match appeal.outcome {
      :granted => overturning_commutes(facts, appeal.posts, posts)
      :granted_in_part(move) => move_commutes(facts, appeal.posts, move.category, moves + 1, posts)
      :denied => {}
    }
  }
}

proof fn warning_commutes(facts: [Fact], warned: Warned, posts: [Text]) {
  decreases facts.size

  claim without_posts(with_warning(facts, warned.posts, warned.category, warned.at), posts)
    == if other_posts(warned.posts, posts) is some(others) {
      with_warning(without_posts(facts, posts), others, warned.category, warned.at)
    } else {
      without_posts(facts, posts)
    }

  if facts.last() is some(fact) {
    prove facts == facts[..facts.size - 1] + [fact]
    warning_commutes(facts[..facts.size - 1], warned, posts)
  }
}

proof fn overturning_commutes(facts: [Fact], named: Posts, posts: [Text]) {
  decreases facts.size

  claim without_posts(without_posts(facts, named), posts)
    == if other_posts(named, posts) is some(others) {
      without_posts(without_posts(facts, posts), others)
    } else {
      without_posts(facts, posts)
    }

  if facts.last() is some(fact) {
    prove facts == facts[..facts.size - 1] + [fact]
    overturning_commutes(facts[..facts.size - 1], named, posts)
  }
}

proof fn move_commutes(facts: [Fact], named: Posts, category: Text, number: Int, posts: [Text]) {
  decreases facts.size

  claim without_posts(with_move(facts, named, category, number), posts)
    == if other_posts(named, posts) is some(others) {
      with_move(without_posts(facts, posts), others, category, number)
    } else {
      without_posts(facts, posts)
    }

  if facts.last() is some(fact) {
    prove facts == facts[..facts.size - 1] + [fact]
    move_commutes(facts[..facts.size - 1], named, category, number, posts)
  }
}
