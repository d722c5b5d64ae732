part of history

// A post's rung depends only on the rungs of posts that were made before it.
proof fn same_rung(a: History, b: History, at: Int) {
  require identical(a.policy, b.policy), a.facts() == b.facts()
  require 0 <= at < a.rulings.size, a.rulings.size == b.rulings.size
  decreases a.rulings.value_at(at).removal.posted_at.micros() + (1 << 59)

  claim a.rulings.value_at(at).rung == b.rulings.value_at(at).rung

  removal = a.rulings.value_at(at).removal
  prove every i in 0..a.rulings.size {
    a.rulings.value_at(i).removal == b.rulings.value_at(i).removal
      and a.rulings.value_at(i).warned_at == b.rulings.value_at(i).warned_at
  } by {
    prove a.facts()[i] == b.facts()[i]
  }

  prove every i in 0..a.rulings.size {
    if a.rulings.value_at(i).removal.posted_at < removal.posted_at {
      a.rulings.value_at(i).rung == b.rulings.value_at(i).rung
    }
  } by {
    same_rung(a, b, i)
  }
}

proof fn slots_are_near(a: Moment, b: Moment, window: BurstWindow) {
  claim if a - b <= window and b - a <= window {
    slot_of(b, window) - 1 <= slot_of(a, window) <= slot_of(b, window) + 1
  }
}
