// Works out a block as it would be in the log without any of the overturned rulings. That log has
// the same history, but its moves may have spared or credited time that the real ones didn't.
part of member

// One feature's block and credit in that log.
type Replay { block: Block, credits: Credits }
  claim @credits.has_none_after(@block.since)

spec fn is_up_to(replay: Replay?, now: Moment) -> Bool {
  if replay is some(known) { known.block.since <= now } else { true }
}

fn Replay.remove_post(edit self, post: Str, term: Term?, now: Moment) {
  proved require now >= @block.since

  claim @block.since <= now

  @credits.note_removal(post)
  if term is some(imposed) { @block.impose(End.of(imposed, now), now) }
}

fn remove_post_in(edit replays: [Replay?; 3], post: Str, sanction: Sanction?, now: Moment) {
  proved require every replay in replays { is_up_to(replay, now) }

  claim every replay in replays { is_up_to(replay, now) }

  for at, feature in Feature.all {
    if edit replays[at] is some(replay) { replay.remove_post(post, sanction?.term(feature), now) }
  }
}

fn Replay.move_posts(
  edit self,
  before: History,
  after: History,
  posts: [Text],
  feature: Feature,
  now: Moment,
) {
  proved require now >= @block.since and after.has_no_removal_after(now)

  claim @block.since == now

  recompute(edit @block, edit @credits, after.incidents, feature, now)
  spare_the_rest(edit @credits, before, after, posts, feature, @block.end)
}

// Returns that end, which is within the standing terms, or the block's end in that log if that's
// sooner. A replay is slow, so it's only made if it might matter, and is then kept.
fn no_later_than_replay(
  end: End,
  edit replay: Replay?,
  history: History,
  feature: Feature,
  now: Moment,
) -> End {
  proved require is_up_to(replay, now) and history.has_nothing_after(now)

  claim is_up_to(replay, now) and not is_later(result, end)
  claim history.has_moved_post() or result == end

  if history.moves.is_empty() or not is_later(end, :at(now)) { return end }
  moves = history.standing_moves()
  if moves.is_empty() { return end }
  if replay is none and is_later(end, untouched_end(history, feature, now)) {
    replay = replayed(moves, end, history, feature, now)
  }

  earlier_of(end, replay?.block.end else end)
}

// When the last term ends that no move can have shortened. That's so if every post that has been
// moved since it was imposed was removed after it: such a move leaves the term as it was, and can
// only free time that the term covers, which earns no credit.
fn untouched_end(history: History, feature: Feature, now: Moment) -> End {
  var end = End.at(now), last_move = 0
  for post, ruling in history.rulings {
    if ruling.stay.is_moved { last_move = max(last_move, ruling.stay.since) }
    incident = history.incidents[ruling.incident]
    if last_move <= ruling.moves_before()
        and incident.opened_by == post
        and incident.sanction.term(feature) is some(term) {
      end = later_of(end, End.of(term, incident.imposed_at))
    }
  }

  end
}

// Goes through the standing rulings and their moves again, in the order that they were made. Each
// move takes as long as an appeal, so it returns none as soon as the block is sure to last until
// `end`.
fn replayed(
  moves: [StandingMove],
  end: End,
  history: History,
  feature: Feature,
  now: Moment,
) -> Replay? {
  proved require history.has_nothing_after(now) and are_in_time_order(moves, now)

  claim is_up_to(result, now)

  var replay = Replay { block: Block(earliest), credits: Credits() }
  var past = history.as_of(0, 0), done: Size = 0
  var number: Size = 0, older: Size = 0  // The last move that's done, and the rulings before it.
  while past.rulings.size < history.rulings.size or done < moves.size {
    invariant past.begins(history) and done <= moves.size and replay.block.since <= now
    invariant every move in moves[done..] {
      replay.block.since <= move.at and past.has_no_removal_after(move.at)
    }

    invariant every at in past.rulings.size..history.rulings.size {
      replay.block.since <= history.rulings.value_at(at).removal.removed_at
    }

    decreases history.rulings.size - past.rulings.size + moves.size - done

    next = past.rulings.size
    if moves.get(done) is some(move)
        and not (next < history.rulings.size
          and history.rulings.value_at(next).was_removed_before(move)) {
      // With only one move left, it's better to finish and have a replay to keep.
      if done + 1 < moves.size
          and not is_later(end, sure_end(replay.block, past, older, history, feature, move.at)) {
        return none
      }

      done += 1
      number = move.number
      older = next
      after = history.as_of(next, number)
      replay.move_posts(past, after, move.posts, feature, move.at)
      past = after
    } else {
      Removal { post, removed_at, .. } = history.rulings.value_at(next).removal
      replay.remove_post(post, past.catch_up(history, number)?.term(feature), removed_at)
    }
  }

  replay
}

// Returns an end that the block is sure to reach, whatever the moves from now on do. It goes by the
// posts that will never leave their rungs, and supposes that all the other time that has been
// served will be credited. The first `older` rulings have been through a move, which may have
// shortened their terms, so it leaves out any post that could share an incident with one of those.
fn sure_end(
  block: Block,
  past: History,
  older: Size,
  history: History,
  feature: Feature,
  now: Moment,
) -> End {
  proved require past.begins(history) and past.has_no_removal_after(now) and block.since <= now

  // A post that's made after `apart` can only be in an incident that's opened from `opening` on.
  var sure = Block(earliest), bursts_end = earliest, apart = earliest, opening = earliest
  for at in 0..past.rulings.size {
    invariant sure.since <= now
    invariant every later in at..past.rulings.size {
      sure.since <= past.rulings.value_at(later).removal.removed_at
    }

    ruling = past.rulings.value_at(at)
    Removal { posted_at, removed_at, .. } = ruling.removal
    if posted_at > bursts_end {
      apart = bursts_end
      opening = removed_at
    }

    bursts_end = max(bursts_end, posted_at + past.policy.burst_window)
    if at < older { apart = bursts_end }

    final = history.rulings.value_at(at)
    if posted_at > apart
        and final.former.is_empty()
        and final.rung == ruling.rung
        and past.incidents[ruling.incident].sanction.term(feature) is some(term) {
      sure.impose(End.of(term, opening), removed_at)
    }
  }

  :at(end) = sure.end else return :permanent
  :at(end - (block.served_by(now) - sure.served_by(now)))
}
