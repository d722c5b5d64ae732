// When two members' facts differ only in how their moves are numbered, as they do once a move has
// been erased from a log. It's only for claims.
import ../events { Event }
import ./facts { Fact, after_event, moves_in, standing, without_posts }

spec fn is_same_post(a: Fact, b: Fact) -> Bool {
  a.removal == b.removal
    and a.warned_at == b.warned_at
    and a.warned_in_general_at == b.warned_in_general_at
    and a.former == b.former
}

pub spec fn are_alike(a: [Fact], b: [Fact]) -> Bool {
  a.size == b.size
    and (every i in 0..a.size { is_same_post(a[i], b[i]) })
    and every i in 0..a.size {
      every j in 0..a.size { a[i].bears_on(a[j]) == b[i].bears_on(b[j]) }
    }
}

pub proof fn standing_is_numbered(log: [Event], member: Str) {
  claim every fact in standing(log, member) { fact.since <= moves_in(log, member) }

  if log.size > 0 { standing_is_numbered(log[..log.size - 1], member) }
}

// A new move's number is above all the others on both sides, so it doesn't matter what it is.
pub proof fn stay_alike(a: [Fact], a_moves: Int, b: [Fact], b_moves: Int, event: Event) {
  require are_alike(a, b)
  require every fact in a { fact.since <= a_moves }
  require every fact in b { fact.since <= b_moves }

  claim are_alike(after_event(a, event, a_moves), after_event(b, event, b_moves))

  if event is :appeal(appeal) and appeal.outcome is :granted { same_are_kept(a, b, appeal.posts) }
}

proof fn same_are_kept(a: [Fact], b: [Fact], posts: [Text]) {
  require a.size == b.size, every i in 0..a.size { a[i].removal == b[i].removal }
  decreases a.size

  claim without_posts(a, posts).size == without_posts(b, posts).size
  claim every at in 0..without_posts(a, posts).size {
    any i in 0..a.size {
      without_posts(a, posts)[at] == a[i] and without_posts(b, posts)[at] == b[i]
    }
  }

  if a.size > 0 {
    last = a.size - 1
    same_are_kept(a[..last], b[..last], posts)
  }
}
