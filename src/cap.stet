// No block ends later than it does in the clean log, which is the same log without any of the
// overturned rulings. The two have the same history. But a move in the clean log may have spared or
// credited time that the real one didn't, when an overturned ruling was blocking the member.
part cap/rerun, cap/shortcuts

import ./block { Block, End, earlier_of, earliest, is_later, later_of, latest }
import ./history { History, Removal, StandingMove, are_in_time_order }
import ./penalty { Penalty, Win }
import ./policy { Feature, Sanction }

// A member's penalty for one feature. `cap` is that penalty in the clean log, or none if it hasn't
// been worked out.
pub type CappedPenalty { pub readonly actual: Penalty, cap: Penalty? }

pub spec fn CappedPenalty.has_nothing_after(self, now: Moment) -> Bool {
  @actual.block.since <= now and @actual.credits.has_none_after(now) and is_up_to(@cap, now)
}

spec fn is_up_to(cap: Penalty?, now: Moment) -> Bool {
  if cap is some(known) { known.block.since <= now } else { true }
}

pub fn CappedPenalty.new(feature: Feature, now: Moment) -> CappedPenalty {
  CappedPenalty { actual: Penalty(feature, now), cap: none }
}

pub fn CappedPenalty.remove_post(edit self, post: Str, sanction: Sanction?, now: Moment) {
  proved require @has_nothing_after(now)

  claim @has_nothing_after(now) and @actual.adds(post, sanction, old @actual, now)

  @actual.remove_post(post, sanction, now)
  if edit @cap is some(known) { known.remove_post(post, sanction, now) }
}

// Overturning a ruling changes the clean log's past, so its penalty has to be worked out afresh.
pub fn CappedPenalty.forget_cap(edit self) { @cap = none }

// Until the member has won an appeal in full, their log is its own clean log and needs no cap.
pub fn CappedPenalty.relieve(edit self, win: Win, has_won_in_full: Bool) {
  proved require @has_nothing_after(win.at) and win.after.has_nothing_after(win.at)

  claim @has_nothing_after(win.at)
  claim @actual.is_relieved(old @actual, win, has_won_in_full and win.after.has_moved_post())

  // A cap is forgotten at a full grant, so this is a move, which the clean log has too.
  if edit @cap is some(known) { known.relieve(win) }

  feature = @actual.feature
  @actual.relieve_with_cap(win, end => if has_won_in_full {
    capped_end(end, edit @cap, win.after, feature, win.at)
  } else {
    end
  })
}

// Returns that end, which is within the standing terms, or the block's end in the clean log if
// that's sooner. That's slow to work out, so it's only done if it might matter, and is then kept.
fn capped_end(
  end: End,
  edit cap: Penalty?,
  history: History,
  feature: Feature,
  now: Moment,
) -> End {
  claim if is_up_to(old cap, now) and history.has_nothing_after(now) { is_up_to(cap, now) }
  claim not is_later(result, end)
  claim history.has_moved_post() or result == end

  if history.moves.is_empty() or not is_later(end, :at(now)) { return end }
  moves = history.standing_moves()
  if moves.is_empty() { return end }
  if cap is none and is_later(end, untouched_end(history, feature, now)) {
    match take rerun(moves, end, history, feature) {
      :lasts_long_enough => return end
      :finished(penalty) => cap = penalty
    }
  }

  earlier_of(end, cap?.block.end else end)
}
