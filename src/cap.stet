// No block ends later than it does in the clean log, which is the same log without any of the
// overturned rulings. The two have the same history. But a move in the clean log may have spared or
// credited time that the real one didn't, because an overturned ruling was blocking the member
// then.
import ./block { Block, End, earlier_of, earliest, is_later, later_of }
import ./history { History, Removal, StandingMove, are_in_time_order }
import ./penalty { Penalty, Win }
import ./policy { Feature, Sanction }

// A member's penalty for one feature. `cap` is that penalty in the clean log, or none if it hasn't
// been worked out.
pub type CappedPenalty { pub readonly actual: Penalty, cap: Penalty? }

pub spec fn CappedPenalty.has_nothing_after(self, now: Moment) -> Bool {
  @actual.block.since <= now and @actual.credits.has_none_after(now) and is_up_to(@cap, now)
}

spec fn is_up_to(cap: Penalty?, now: Moment) -> Bool {
  if cap is some(known) { known.block.since <= now } else { true }
}

pub fn CappedPenalty.new(feature: Feature, now: Moment) -> CappedPenalty {
  CappedPenalty { actual: Penalty(feature, now), cap: none }
}

pub fn CappedPenalty.remove_post(edit self, post: Str, sanction: Sanction?, now: Moment) {
  proved require @has_nothing_after(now)

  claim @has_nothing_after(now) and @actual.adds(post, sanction, old @actual, now)

  @actual.remove_post(post, sanction, now)
  if edit @cap is some(known) { known.remove_post(post, sanction, now) }
}

// Overturning a ruling changes the clean log's past, so its penalty has to be worked out afresh.
pub fn CappedPenalty.forget_cap(edit self) { @cap = none }

// Until the member has won an appeal in full, their log is its own clean log and needs no cap.
pub fn CappedPenalty.relieve(edit self, win: Win, has_won_in_full: Bool) {
  proved require @has_nothing_after(win.at) and win.after.has_nothing_after(win.at)

  claim @has_nothing_after(win.at)
  claim @actual.is_relieved(old @actual, win, has_won_in_full and win.after.has_moved_post())

  // A cap is forgotten at a full grant, so this is a move, which the clean log has too.
  if edit @cap is some(known) { known.relieve(win, end => end) }

  feature = @actual.feature
  @actual.relieve(win, end => if has_won_in_full {
    capped_end(end, edit @cap, win.after, feature, win.at)
  } else {
    end
  })
}

// Returns that end, which is within the standing terms, or the block's end in the clean log if
// that's sooner. That's slow to work out, so it's only done if it might matter, and is then kept.
fn capped_end(
  end: End,
  edit cap: Penalty?,
  history: History,
  feature: Feature,
  now: Moment,
) -> End {
  proved require is_up_to(cap, now) and history.has_nothing_after(now)

  claim is_up_to(cap, now) and not is_later(result, end)
  claim history.has_moved_post() or result == end

  if history.moves.is_empty() or not is_later(end, :at(now)) { return end }
  moves = history.standing_moves()
  if moves.is_empty() { return end }
  if cap is none and is_later(end, untouched_end(history, feature, now)) {
    cap = rerun(moves, end, history, feature, now)
  }

  earlier_of(end, cap?.block.end else end)
}

// When the last term ends that no move can have shortened. That's so if every post that has been
// moved since it was imposed was removed after it: such a move leaves the term as it was, and can
// only free time that the term covers, which earns no credit.
fn untouched_end(history: History, feature: Feature, now: Moment) -> End {
  var end = End.at(now), last_move = 0
  for post, ruling in history.rulings {
    if ruling.stay.is_moved { last_move = max(last_move, ruling.stay.since) }
    incident = history.incidents[ruling.incident]
    if last_move <= ruling.moves_before()
        and incident.opened_by == post
        and incident.sanction.term(feature) is some(term) {
      end = later_of(end, End.of(term, incident.imposed_at))
    }
  }

  end
}

// Goes through the standing rulings and their moves again, in the order that they were made. Each
// move takes as long as an appeal, so it returns none as soon as the block is sure to last until
// `end`.
fn rerun(
  moves: [StandingMove],
  end: End,
  history: History,
  feature: Feature,
  now: Moment,
) -> Penalty? {
  proved require history.has_nothing_after(now) and are_in_time_order(moves, now)

  claim is_up_to(result, now)

  var cap = Penalty(feature, earliest)
  var past = history.as_of(0, 0), done: Size = 0
  var number: Size = 0, older: Size = 0  // The last move that's done, and the rulings before it.
  while past.rulings.size < history.rulings.size or done < moves.size {
    invariant past.begins(history) and done <= moves.size and cap.block.since <= now
    invariant every move in moves[done..] {
      cap.block.since <= move.at and past.has_no_removal_after(move.at)
    }

    invariant every at in past.rulings.size..history.rulings.size {
      cap.block.since <= history.rulings.value_at(at).removal.removed_at
    }

    decreases history.rulings.size - past.rulings.size + moves.size - done

    next = past.rulings.size
    if moves.get(done) is some(move)
        and not (next < history.rulings.size
          and history.rulings.value_at(next).was_removed_before(move)) {
      // With only one move left, it's better to finish and have a cap to keep.
      if done + 1 < moves.size
          and not is_later(end, sure_end(cap.block, past, older, history, feature, move.at)) {
        return none
      }

      done += 1
      number = move.number
      older = next
      after = history.as_of(next, number)
      cap.relieve(Win { at: move.at, posts: move.posts, before: past, after }, each => each)
      past = after
    } else {
      Removal { post, removed_at, .. } = history.rulings.value_at(next).removal
      cap.remove_post(post, past.catch_up(history, number), removed_at)
    }
  }

  cap
}

// Returns an end that the block is sure to reach, whatever the moves from now on do. It goes by the
// posts that will never leave their rungs, and supposes that all the other time that has been
// served will be credited. The first `older` rulings have been through a move, which may have
// shortened their terms, so it leaves out any post that could share an incident with one of those.
fn sure_end(
  block: Block,
  past: History,
  older: Size,
  history: History,
  feature: Feature,
  now: Moment,
) -> End {
  proved require past.begins(history) and past.has_no_removal_after(now) and block.since <= now

  // A post that's made after `apart` can only be in an incident that's opened from `opening` on.
  var sure = Block(earliest), bursts_end = earliest, apart = earliest, opening = earliest
  for at in 0..past.rulings.size {
    invariant sure.since <= now
    invariant every later in at..past.rulings.size {
      sure.since <= past.rulings.value_at(later).removal.removed_at
    }

    ruling = past.rulings.value_at(at)
    Removal { posted_at, removed_at, .. } = ruling.removal
    if posted_at > bursts_end {
      apart = bursts_end
      opening = removed_at
    }

    bursts_end = max(bursts_end, posted_at + past.policy.burst_window)
    if at < older { apart = bursts_end }

    final = history.rulings.value_at(at)
    if posted_at > apart
        and final.former.is_empty()
        and final.rung == ruling.rung
        and past.incidents[ruling.incident].sanction.term(feature) is some(term) {
      sure.impose(End.of(term, opening), removed_at)
    }
  }

  :at(end) = sure.end else return :permanent
  :at(end - (block.served_by(now) - sure.served_by(now)))
}
