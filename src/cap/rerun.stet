// Works out a penalty in the clean log, by going through the standing rulings and their moves again
// in the order that they were made.
part of cap

// The clean log so far. `past` has the first of the `whole` history's rulings, each where it was
// after the move whose number is `last_move`. That's 0 until there has been one.
type Rerun { whole: read History, past: History, last_move: Size, penalty: Penalty }
  claim @past.begins(@whole)
  claim every at in @past.rulings.size..@whole.rulings.size {
    @penalty.block.since <= @whole.rulings.value_at(at).removal.removed_at
  }

spec fn Rerun.has_nothing_after(self, time: Moment) -> Bool {
  @penalty.block.since <= time and @past.has_no_removal_after(time)
}

type RerunResult =
  | finished(Penalty)
  | lasts_long_enough  // It stopped early, as the block is sure to reach the end that was given.

// Each move takes as long as an appeal, so this stops as soon as it can tell that the clean log's
// block lasts until `end`.
fn rerun(moves: [StandingMove], end: End, history: History, feature: Feature) -> RerunResult {
  proved require are_in_time_order(moves, latest)

  claim every now: Moment {
    if result is :finished(penalty)
        and history.has_nothing_after(now)
        and are_in_time_order(moves, now) {
      penalty.block.since <= now
    }
  }

  var clean = Rerun(history, feature)
  for at, move in moves {
    invariant identical(clean.whole, history)
    invariant clean.has_nothing_after(moves[..at].last()?.at else earliest)
    invariant every later in moves[at..] { clean.has_nothing_after(later.at) }

    clean.remove_posts_before(move)

    // With only one move left, it's better to finish and have a cap to keep.
    is_last = at == moves.size - 1
    if not is_last and not is_later(end, clean.sure_end(move.at)) { return :lasts_long_enough }

    clean.move_posts(move)
  }

  clean.remove_remaining_posts()
  :finished(take clean.penalty)
}

fn Rerun.new(whole: History, feature: Feature) -> Rerun {
  Rerun { whole, past: whole.as_of(0, 0), last_move: 0, penalty: Penalty(feature, earliest) }
}

fn Rerun.remove_posts_before(edit self, move: StandingMove) {
  proved require @has_nothing_after(move.at)

  claim identical(@whole, old @whole) and @has_nothing_after(move.at)
  claim every at in @past.rulings.size..@whole.rulings.size {
    move.at <= @whole.rulings.value_at(at).removal.removed_at
  }

  while @past.rulings.size < @whole.rulings.size
      and @whole.rulings.value_at(@past.rulings.size).was_removed_before(move) {
    decreases @whole.rulings.size - @past.rulings.size

    @remove_next_post()
  }
}

fn Rerun.remove_remaining_posts(edit self) {
  claim every now: Moment {
    if (old self).has_nothing_after(now) and @whole.has_no_removal_after(now) {
      @has_nothing_after(now)
    }
  }

  claim identical(@whole, old @whole)

  while @past.rulings.size < @whole.rulings.size {
    decreases @whole.rulings.size - @past.rulings.size

    @remove_next_post()
  }
}

fn Rerun.remove_next_post(edit self) {
  proved require @past.rulings.size < @whole.rulings.size

  claim identical(@whole, old @whole) and @past.rulings.size == old @past.rulings.size + 1
  claim @has_nothing_after(@whole.rulings.value_at(old @past.rulings.size).removal.removed_at)

  Removal { post, removed_at, .. } = @whole.rulings.value_at(@past.rulings.size).removal
  sanction = @past.catch_up(@whole, @last_move)
  @penalty.remove_post(post, sanction, removed_at)
}

fn Rerun.move_posts(edit self, move: StandingMove) {
  proved require @has_nothing_after(move.at)
  proved require every at in @past.rulings.size..@whole.rulings.size {
    move.at <= @whole.rulings.value_at(at).removal.removed_at
  }

  claim identical(@whole, old @whole) and @has_nothing_after(move.at)

  after = @whole.as_of(@past.rulings.size, move.number)
  prove after.has_no_removal_after(move.at)
  @penalty.relieve(Win { at: move.at, posts: move.posts, before: @past, after })
  @past = after
  @last_move = move.number
}
