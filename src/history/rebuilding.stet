// Builds a history afresh, once an appeal has overturned or moved some of its rulings.
part of history

// What an appeal does to the rulings on its posts.
type Revision = overturned | moved_to(category: Text)

// The history as it would be if these posts had never been removed. A warning about them goes too,
// though one that also named another post still counts for that one.
pub fn History.without(self, posts: Set<Text>) -> History {
  claim identical(result.policy, @policy) and result.moves == @moves
  claim every post: Text {
    result.rulings.has(post) == (@rulings.has(post) and not posts.has(post))
  }

  claim every post, ruling in result.rulings { ruling.fact() == @rulings[post].fact() }

  claim result.facts() == @facts().filter(fact => not posts.has(fact.removal.post))
  claim result.is_no_harsher_than(self) by { fewer_rulings_are_no_harsher(result, self) }

  @rebuilt(posts, :overturned, copy @moves)
}

// The history with the rulings on these posts in another category.
pub fn History.with_moved(self, posts: Set<Text>, category: Str, now: Moment) -> History {
  require @policy.ladders.has(category)
  proved require every post, ruling in @rulings {
    if posts.has(post) { ruling.removal.category != category }
  }

  proved require every at in @moves { at <= now }

  spec number = @moves.size + 1
  claim identical(result.policy, @policy) and result.moves == @moves + [now]
  claim every post: Text { result.rulings.has(post) == @rulings.has(post) }
  claim every post, ruling in result.rulings {
    ruling.fact() == after_move(@rulings[post].fact(), posts, category, number)
  }

  claim result.facts() == @facts().map(fact => after_move(fact, posts, category, number))
  claim result.is_no_harsher_than(self) by { a_move_is_no_harsher(result, self, posts, category) }

  @rebuilt(posts, :moved_to(category), @moves + [now])
}

// Carries each ruling over to a new history that has had these moves, and revises those on these
// posts along the way.
fn History.rebuilt(
  self,
  posts: Set<Text>,
  revision: Revision,
  take moves: List<Moment>,
) -> History {
  proved require are_in_order(moves)
  proved require match revision {
    :overturned => moves.size == @moves.size
    :moved_to(category) => moves.size == @moves.size + 1 and @policy.ladders.has(category)
  }

  spec number = (old moves).size
  claim identical(result.policy, @policy) and result.moves == old moves
  claim every post: Text {
    result.rulings.has(post) == (@rulings.has(post) and still_stands(post, posts, revision))
  }

  claim every post, ruling in result.rulings {
    ruling.fact() == revised_fact(@rulings[post].fact(), posts, revision, number)
  }

  claim result.facts() == revised_facts(@facts(), posts, revision, number)

  var rebuilt = History(@policy, moves)
  for at in 0..@rulings.size {
    invariant every kept: Text {
      rebuilt.rulings.has(kept)
        == (@rulings.position(kept) is some(position)
          and position < at
          and still_stands(kept, posts, revision))
    }

    invariant every post, ruling in rebuilt.rulings {
      ruling.fact() == revised_fact(@rulings[post].fact(), posts, revision, number)
    }

    invariant rebuilt.facts() == revised_facts(@facts()[..at], posts, revision, number)

    post = @rulings.key_at(at)
    ruling = @rulings.value_at(at)
    prove every kept: Text { (@rulings.position(kept) == at) == (kept == post) }
    prove @facts()[..at + 1] == @facts()[..at] + [ruling.fact()]
    if not posts.has(post) {
      _ = rebuilt.carry_over(ruling)
    } else if revision is :moved_to(category) {
      // A moved ruling is as well formed as it was, in a history with one more move.
      prove is_well_formed(ruling, @moves.size, @policy)
      _ = rebuilt.carry_over(ruling.moved(category, rebuilt.moves.size))
    }
  }

  rebuilt
}

// Adds a ruling from another history, and works out its rung and incident afresh. Its warning can
// be added early, since that only applies to posts made after its delivery.
fn History.carry_over(edit self, ruling: Ruling) -> Sanction? {
  proved require is_well_formed(ruling, @moves.size, @policy)
  proved require not @rulings.has(ruling.removal.post)
  proved require @has_no_removal_after(ruling.removal.removed_at)

  claim @facts() == (old self).facts() + [ruling.fact()]
  claim @rulings.get(ruling.removal.post) is some(added) and added.fact() == ruling.fact()
  claim every other: Text {
    other == ruling.removal.post or @rulings.get(other) == (old @rulings).get(other)
  }

  Removal { post, category, .. } = ruling.removal
  sanction = @add_ruling(ruling.removal, ruling.stay, ruling.former)
  if ruling.warned_at is some(delivered_at) { @warn(post, delivered_at, category) }
  if ruling.warned_in_general_at is some(delivered_at) { @warn(post, delivered_at) }
  proof facts_grow(self, old self, post)
  sanction
}

// A warning that gave a category only counts there, even if the post leaves and comes back.
fn Ruling.moved(self, category: Str, number: Size) -> Ruling {
  claim result.fact() == @fact().moved(category, number)
  claim every policy: Policy {
    if is_well_formed(self, number - 1, policy) and policy.ladders.has(category) {
      is_well_formed(result, number, policy)
    }
  }

  last_time_there = @former.last_where(past => past.category == category)
  Ruling {
    ..self,
    removal: Removal { ..@removal, category },
    stay: Stay { since: number, is_moved: true },
    warned_at: last_time_there?.warned_at else @warned_in_general_at,
    former: @former
      + [PastStay { category: @removal.category, stay: @stay, warned_at: @warned_at }],
  }
}
