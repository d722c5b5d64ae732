// Two ways to tell that a block lasts long enough, without working it out.
part of cap

// When the last term ends that no move can have shortened. That's so if every post that has been
// moved since it was imposed was removed after it: such a move leaves the term as it was, and can
// only free time that the term covers, which earns no credit.
fn untouched_end(history: History, feature: Feature, now: Moment) -> End {
  var end = End.at(now), last_move = 0
  for post, ruling in history.rulings {
    if ruling.stay.is_moved { last_move = max(last_move, ruling.stay.since) }
    incident = history.incidents[ruling.incident]
    if last_move <= ruling.moves_before()
        and incident.opened_by == post
        and incident.sanction.term(feature) is some(term) {
      end = later_of(end, End.of(term, incident.imposed_at))
    }
  }

  end
}

// Returns an end that the block is sure to reach, whatever the moves from now on do. It goes by the
// posts that will never leave their rungs, and supposes that all the other time that has been
// served will be credited. A ruling that has been through a move may have had its term
// shortened, so it leaves out any post that could share an incident with one of those.
fn Rerun.sure_end(self, now: Moment) -> End {
  proved require @has_nothing_after(now)

  // A post that's made after `apart` can only be in an incident that's opened from `opening` on.
  var sure = Block(earliest), bursts_end = earliest, apart = earliest, opening = earliest
  for at in 0..@past.rulings.size {
    invariant sure.since <= now
    invariant every later in at..@past.rulings.size {
      sure.since <= @past.rulings.value_at(later).removal.removed_at
    }

    ruling = @past.rulings.value_at(at)
    Removal { posted_at, removed_at, .. } = ruling.removal
    if posted_at > bursts_end {
      apart = bursts_end
      opening = removed_at
    }

    bursts_end = max(bursts_end, posted_at + @past.policy.burst_window)
    if ruling.moves_before() < @last_move { apart = bursts_end }

    final = @whole.rulings.value_at(at)
    if posted_at > apart
        and final.former.is_empty()
        and final.rung == ruling.rung
        and @past.incidents[ruling.incident].sanction.term(@penalty.feature) is some(term) {
      sure.impose(End.of(term, opening), removed_at)
    }
  }

  :at(end) = sure.end else return :permanent
  :at(end - (@penalty.block.served_by(now) - sure.served_by(now)))
}
