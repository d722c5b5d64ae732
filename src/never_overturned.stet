// Works out a block as it would be in the log without any of the overturned rulings. That log has
// the same history, but its moves may have spared or credited time that the real ones didn't.
part of member

// One feature's block and credit in that log.
type Replay { block: Block, credits: Credits }
  claim @credits.has_none_after(@block.since)

spec fn is_up_to(replay: Replay?, now: Moment) -> Bool {
  if replay is some(known) { known.block.since <= now } else { true }
}

fn Replay.remove_post(edit self, post: Str, term: Term?, now: Moment) {
  proved require now >= @block.since

  claim @block.since <= now

  @credits.note_removal(post)
  if term is some(imposed) { @block.impose(End.of(imposed, now), now) }
}

fn Replay.move_posts(
  edit self,
  before: History,
  after: History,
  posts: [Text],
  feature: Feature,
  now: Moment,
) {
  proved require now >= @block.since and after.has_no_removal_after(now)

  claim @block.since == now

  recompute(edit @block, edit @credits, after.incidents, feature, now)
  spare_the_rest(edit @credits, before, after, posts, feature, @block.end)
}

// Returns that end, or the block's end in that log if that's sooner. A replay is slow, so it's only
// made if it might matter, and is then kept.
fn no_later_than_replay(
  end: End,
  edit replay: Replay?,
  history: History,
  feature: Feature,
  now: Moment,
) -> End {
  proved require is_up_to(replay, now) and history.has_nothing_after(now)

  claim is_up_to(replay, now) and not is_later(result, end)
  claim history.has_moved_post() or result == end

  if not is_later(end, :at(now)) { return end }
  moves = history.standing_moves()
  last_move = moves.last() else return end
  if replay is none and not is_imposed_since(last_move, end, history, feature) {
    replay = replayed(moves, history, feature, now)
  }

  earlier_of(end, replay?.block.end else end)
}

// Says whether a term that lasts until that end was imposed after the move, and so is served in
// full.
fn is_imposed_since(move: Moved, end: End, history: History, feature: Feature) -> Bool {
  history.incidents.any(
    incident => lasts_until(incident, end, feature)
      and not history.rulings[incident.opened_by].was_removed_before(move)
  )
}

fn lasts_until(incident: Incident, end: End, feature: Feature) -> Bool {
  incident.sanction.term(feature) is some(term)
    and not is_later(end, End.of(term, incident.imposed_at))
}

// Goes through the standing rulings and their moves again, in the order that they were made.
fn replayed(moves: [Moved], history: History, feature: Feature, now: Moment) -> Replay {
  proved require history.has_nothing_after(now) and are_in_time_order(moves, now)

  claim result.block.since <= now

  var replay = Replay { block: Block(earliest), credits: Credits() }
  var past = history.as_of(0, 0), done: Size = 0, number: Size = 0
  while past.rulings.size < history.rulings.size or done < moves.size {
    invariant past.begins(history) and done <= moves.size and replay.block.since <= now
    invariant every move in moves[done..] {
      replay.block.since <= move.at and past.has_no_removal_after(move.at)
    }

    invariant every at in past.rulings.size..history.rulings.size {
      replay.block.since <= history.rulings.value_at(at).removal.removed_at
    }

    decreases history.rulings.size - past.rulings.size + moves.size - done

    next = past.rulings.size
    if moves.get(done) is some(move)
        and not (next < history.rulings.size
          and history.rulings.value_at(next).was_removed_before(move)) {
      done += 1
      number = move.number
      after = history.as_of(next, number)
      replay.move_posts(past, after, move.posts, feature, move.at)
      past = after
    } else {
      Removal { post, removed_at, .. } = history.rulings.value_at(next).removal
      replay.remove_post(post, past.catch_up(history, number)?.term(feature), removed_at)
    }
  }

  replay
}
