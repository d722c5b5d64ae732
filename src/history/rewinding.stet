// Goes back to an earlier time, with the standing rulings as they were before some of their moves.
part of history

// An appeal that moved rulings, and those of its posts that are still removed.
pub data StandingMove { number: Size, at: Moment, posts: List<Text> }

// Says whether the post was removed before the member's move with this number.
pub fn Ruling.predates(self, move_number: Int) -> Bool {
  (@former.first()?.stay else @stay).since < move_number
}

// Times and numbers agree. Going by the times first lets the order of events be proved.
pub fn Ruling.was_removed_before(self, move: StandingMove) -> Bool {
  @removal.removed_at < move.at or (@removal.removed_at == move.at and @predates(move.number))
}

// The moves of the rulings that stand, in order.
pub fn History.standing_moves(self) -> List<StandingMove> {
  claim @has_moved_post() or result.is_empty()
  claim every now: Moment {
    if @has_nothing_after(now) { are_in_time_order(result, now) }
  }

  var posts_by_number = List.filled(@moves.size + 1, List<Text>())
  for post, ruling in @rulings {
    invariant @has_moved_post() or every posts in posts_by_number { posts.is_empty() }

    if ruling.former.is_empty() { continue }
    for past in ruling.former[1..] { posts_by_number[past.stay.since].push(post) }
    posts_by_number[ruling.stay.since].push(post)
  }

  var moves = List<StandingMove>()
  for index, at in @moves {
    invariant every move in moves {
      @moves.has(move.at) and every later in @moves[index..] { move.at <= later }
    }

    posts = posts_by_number[index + 1]
    if not posts.is_empty() { moves.push(StandingMove { number: index + 1, at, posts }) }
  }

  moves
}

// The history of only this many rulings, each where it was after that many moves.
pub fn History.as_of(self, rulings: Size, moves: Size) -> History {
  proved require rulings <= @rulings.size

  claim result.begins(self) and result.rulings.size == rulings

  var past = History(@policy, copy @moves)
  for at in 0..rulings {
    invariant past.begins(self) and past.rulings.size == at

    _ = past.catch_up(self, moves)
  }

  past
}

// Adds the next of the whole history's rulings, where it was after that many moves. If it opens an
// incident, returns its sanction.
pub fn History.catch_up(edit self, whole: History, moves: Size) -> Sanction? {
  proved require @begins(whole) and @rulings.size < whole.rulings.size

  claim @begins(whole) and @rulings.size == old @rulings.size + 1

  next = whole.rulings.value_at(@rulings.size)
  if next.former.is_empty() or next.stay.since <= moves { return @carry_over(next) }
  @carry_over(next.as_of(moves))
}

// A moved ruling as it was before its moves with higher numbers, of which it has had at least one.
// Its rung and expiry are yet to be worked out.
fn Ruling.as_of(self, moves: Size) -> Ruling {
  proved require not @former.is_empty()

  claim result.removal.post == @removal.post and result.removal.removed_at == @removal.removed_at
  claim every count: Int {
    every policy: Policy {
      if is_well_formed(self, count, policy) { is_well_formed(result, count, policy) }
    }
  }

  at = @former.find_last_where(past => past.stay.since <= moves) else 0
  PastStay { category, stay, warned_at } = @former[at]
  Ruling {
    ..self,
    removal: Removal { ..@removal, category },
    stay,
    warned_at,
    warned_in_general_at: none,
    former: copy @former[..at],
  }
}
