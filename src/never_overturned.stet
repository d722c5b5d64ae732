// Works out a block as it would be in the log without any of the overturned rulings. That log has
// the same history, but its moves may have spared or credited time that the real ones didn't.
part of member

// One feature's block and credit in that log.
type Replay { block: Block, credits: Credits }
  claim @credits.has_none_after(@block.since)

spec fn is_up_to(replay: Replay?, now: Moment) -> Bool {
  if replay is some(known) { known.block.since <= now } else { true }
}

fn Replay.remove_post(edit self, post: Str, term: Term?, now: Moment) {
  proved require now >= @block.since

  claim @block.since <= now

  @credits.note_removal(post)
  if term is some(imposed) { @block.impose(End.of(imposed, now), now) }
}

fn remove_post_in(edit replays: [Replay?; 3], post: Str, sanction: Sanction?, now: Moment) {
  proved require every replay in replays { is_up_to(replay, now) }

  claim every replay in replays { is_up_to(replay, now) }

  for at, feature in Feature.all {
    invariant every replay in replays { is_up_to(replay, now) }

    if edit replays[at] is some(replay) { replay.remove_post(post, sanction?.term(feature), now) }
  }
}

fn Replay.move_posts(
  edit self,
  before: History,
  after: History,
  posts: [Text],
  feature: Feature,
  now: Moment,
) {
  proved require now >= @block.since and after.has_no_removal_after(now)

  claim @block.since == now

  recompute(edit @block, edit @credits, after.incidents, feature, now)
  spare_the_rest(edit @credits, before, after, posts, feature, @block.end)
}

// Returns that end, or the block's end in that log if that's sooner. A replay is slow, so it's only
// made if it might matter, and is then kept.
fn no_later_than_replay(
  end: End,
  edit replay: Replay?,
  history: History,
  feature: Feature,
  now: Moment,
) -> End {
  proved require is_up_to(replay, now) and history.has_nothing_after(now)

  claim is_up_to(replay, now) and not is_later(result, end)
  claim history.has_moved_post() or result == end

  if not is_later(end, :at(now)) { return end }
  moves = history.standing_moves()
  last_move = moves.last() else return end
  if replay is none and not is_imposed_since(last_move, end, history, feature) {
    replay = replayed(moves, end, history, feature, now)
  }

  earlier_of(end, replay?.block.end else end)
}

// Says whether a term that lasts until that end was imposed after the move, and so is served in
// full.
fn is_imposed_since(move: Moved, end: End, history: History, feature: Feature) -> Bool {
  history.incidents.any(
    incident => lasts_until(incident, end, feature)
      and not history.rulings[incident.opened_by].was_removed_before(move)
  )
}

fn lasts_until(incident: Incident, end: End, feature: Feature) -> Bool {
  incident.sanction.term(feature) is some(term)
    and not is_later(end, End.of(term, incident.imposed_at))
}

// Goes through the standing rulings and their moves again, in the order that they were made. Each
// move takes as long as an appeal, so it returns none as soon as the block is sure to last until
// `end`.
fn replayed(moves: [Moved], end: End, history: History, feature: Feature, now: Moment) -> Replay? {
  proved require history.has_nothing_after(now) and are_in_time_order(moves, now)

  claim is_up_to(result, now)

  var replay = Replay { block: Block(earliest), credits: Credits() }
  var past = history.as_of(0, 0), done: Size = 0, number: Size = 0
  while past.rulings.size < history.rulings.size or done < moves.size {
    invariant past.begins(history) and done <= moves.size and replay.block.since <= now
    invariant every move in moves[done..] {
      replay.block.since <= move.at and past.has_no_removal_after(move.at)
    }

    invariant every at in past.rulings.size..history.rulings.size {
      replay.block.since <= history.rulings.value_at(at).removal.removed_at
    }

    decreases history.rulings.size - past.rulings.size + moves.size - done

    next = past.rulings.size
    if moves.get(done) is some(move)
        and not (next < history.rulings.size
          and history.rulings.value_at(next).was_removed_before(move)) {
      // With only one move left, it's better to finish and have a replay to keep.
      if done + 1 < moves.size
          and ((done == 0 and earns_no_credit_until(end, past, history, feature))
            or (replay.block.end is :permanent
              and stays_permanent(replay.credits, past, history, feature))) {
        return none
      }

      done += 1
      number = move.number
      after = history.as_of(next, number)
      replay.move_posts(past, after, move.posts, feature, move.at)
      past = after
    } else {
      Removal { post, removed_at, .. } = history.rulings.value_at(next).removal
      replay.remove_post(post, past.catch_up(history, number)?.term(feature), removed_at)
    }
  }

  replay
}

// Says whether the post's term lasts until that end, and the post will never leave its rung.
fn keeps_term_until(
  end: End,
  post: Str,
  past: History,
  history: History,
  feature: Feature,
) -> Bool {
  past.rulings.get(post) is some(ruling)
    and lasts_until(past.incidents[ruling.incident], end, feature)
    and history.rulings.get(post) is some(final)
    and final.former.is_empty()
    and final.rung == ruling.rung
}

// Returns the time after which a post can share no incident with any of those that match.
fn end_of_bursts(past: History, matches: fn(Removal) -> Bool) -> Moment? {
  times = past.rulings.filter_map((_, ruling) => if matches(ruling.removal) {
    ruling.removal.posted_at
  } else {
    none
  })

  (try times.max()) + past.policy.burst_window
}

fn is_after(time: Moment, other: Moment?) -> Bool {
  if other is some(at) { time > at } else { true }
}

// No credit comes off a permanent term. So it only ends if its post leaves the rung, or if a post
// that has been spared comes to open its incident.
fn stays_permanent(credits: Credits, past: History, history: History, feature: Feature) -> Bool {
  spared_bursts_end =
    end_of_bursts(past, removal => credits.spared_from(removal.post) is not :permanent)
  past.rulings.any(
    (post, ruling) => is_after(ruling.removal.posted_at, spared_bursts_end)
      and keeps_term_until(:permanent, post, past, history, feature)
  )
}

// This is for the history before any move. No move changes an incident that was opened before the
// first of the moved posts was removed. So a term that was running by then calls for all the time
// that's served until it ends, and leaves none to credit. A burst that was removed at that very
// moment keeps its term too, so long as none of its posts can join an earlier incident.
fn earns_no_credit_until(end: End, past: History, history: History, feature: Feature) -> Bool {
  moved = history.rulings.filter_map((_, ruling) => if ruling.former.is_empty() {
    none
  } else {
    ruling.removal.removed_at
  })

  cutoff = moved.min() else return false
  earlier_bursts_end = end_of_bursts(past, removal => removal.removed_at < cutoff)
  past.rulings.any((post, ruling) => {
    Removal { posted_at, removed_at, .. } = ruling.removal
    (removed_at < cutoff or (removed_at == cutoff and is_after(posted_at, earlier_bursts_end)))
      and keeps_term_until(end, post, past, history, feature)
  })
}
