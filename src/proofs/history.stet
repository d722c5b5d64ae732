part of history

// A post's rung depends only on the rungs of posts that were made before it.
proof fn same_rung(a: History, b: History, at: Int) {
  require identical(a.policy, b.policy), a.facts() == b.facts()
  require 0 <= at < a.rulings.size, a.rulings.size == b.rulings.size
  decreases a.rulings.value_at(at).removal.posted_at.micros() + (1 << 59)

  claim a.rulings.value_at(at).rung == b.rulings.value_at(at).rung

  removal = a.rulings.value_at(at).removal
  prove every i in 0..a.rulings.size {
    a.rulings.value_at(i).removal == b.rulings.value_at(i).removal
      and a.rulings.value_at(i).warned_at == b.rulings.value_at(i).warned_at
  } by {
    prove a.facts()[i] == b.facts()[i]
  }

  prove every i in 0..a.rulings.size {
    if a.rulings.value_at(i).removal.posted_at < removal.posted_at {
      a.rulings.value_at(i).rung == b.rulings.value_at(i).rung
    }
  } by {
    same_rung(a, b, i)
  }
}

proof fn slots_are_near(a: Moment, b: Moment, window: BurstWindow) {
  claim if a - b <= window and b - a <= window {
    slot_of(b, window) - 1 <= slot_of(a, window) <= slot_of(b, window) + 1
  }
}

spec fn is_part_of(part: History, whole: History) -> Bool {
  identical(part.policy, whole.policy) and every post, ruling in part.rulings {
    whole.rulings.get(post) is some(was)
      and ruling.removal == was.removal
      and ruling.warned_at == was.warned_at
  }
}

proof fn fewer_rulings_are_no_harsher(fewer: History, whole: History) {
  require is_part_of(fewer, whole)

  claim fewer.is_no_harsher_than(whole)

  prove every post, ruling in fewer.rulings {
    ruling.rung <= whole.rulings[post].rung and every time: Moment {
      if has_expired(whole.rulings[post], time, whole.policy) {
        has_expired(ruling, time, fewer.policy)
      }
    }
  } by {
    no_higher(fewer, whole, post)
    expires_no_later(ruling, whole.rulings[post], whole.policy)
  }
}

// The warning that puts a post on its rung is about an earlier post. That one was no lower before,
// so its strike was no shorter, and the warning was ignored then too.
proof fn no_higher(fewer: History, whole: History, post: Text) {
  require is_part_of(fewer, whole), fewer.rulings.has(post)
  decreases fewer.rulings[post].removal.posted_at.micros() + (1 << 59)

  claim fewer.rulings[post].rung <= whole.rulings[post].rung

  removal = fewer.rulings[post].removal
  prove every other, earlier in fewer.rulings {
    if ignores(removal, fewer.rulings[post].stay, earlier, fewer.policy) {
      earlier.rung <= whole.rulings[other].rung
        and ignores(removal, fewer.rulings[post].stay, whole.rulings[other], whole.policy)
    }
  } by {
    no_higher(fewer, whole, other)
    expires_no_later(earlier, whole.rulings[other], whole.policy)
  }
}

proof fn expires_no_later(lower: Ruling, higher: Ruling, policy: Policy) {
  require lower.removal == higher.removal, lower.rung <= higher.rung
  decreases higher.rung - lower.rung

  claim every time: Moment {
    if has_expired(higher, time, policy) { has_expired(lower, time, policy) }
  }

  if lower.rung < higher.rung {
    expires_no_later(lower, Ruling { ..higher, rung: higher.rung - 1 }, policy)
  }
}
