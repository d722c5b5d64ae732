// Two ways to avoid a slow rerun. Each gives an end that the clean log's block is sure to reach, so
// if the real block ends by then, the cap can't shorten it. An end that's too soon only costs time,
// but one that's too late would keep a member blocked, so cap.tests checks both on random logs.
//
// `untouched_end` is tried before a rerun. It looks for a term that no move can have affected, and
// needs only the present history. `sure_end` is tried during one, before each move. It also counts
// terms that the moves to come may affect, and allows for the most that those could take off.
part of cap

// When the last term ends that no move can have shortened. That's so if every post that has been
// moved since it was imposed was removed after it: such a move leaves the term as it was, and can
// only free time that the term covers, which earns no credit.
fn untouched_end(history: History, feature: Feature, now: Moment) -> End {
  var end = End.at(now)
  var last_move = 0  // The number of the latest move of this post, or of any removed before it.
  for post, ruling in history.rulings {
    if ruling.stay.is_moved { last_move = max(last_move, ruling.stay.since) }
    incident = history.incidents[ruling.incident]
    if not ruling.predates(last_move)
        and incident.opened_by == post
        and incident.sanction.term(feature) is some(term) {
      end = later_of(end, End.of(term, incident.imposed_at))
    }
  }

  end
}

// Returns an end that the block will reach, whatever the moves from now on do. A move can only end
// it sooner by taking terms away or by crediting time. None can take away `sure_block`, and time
// that's still called for earns no credit. So at worst, all the other time served is credited.
fn Rerun.sure_end(self, now: Moment) -> End {
  proved require @has_nothing_after(now)

  sure = @sure_block(now)
  :at(end) = sure.end else return :permanent
  most_credit = @penalty.block.served_by(now) - sure.served_by(now)
  :at(end - most_credit)
}

// The part of the block that's called for however the posts are moved and regrouped from now on.
//
// A post that keeps its category and rung is always in an incident with the same sanction. Which
// post opens that may change, but it's opened no later than this post's removal, and no sooner than
// `Runs` says. So its term is running by this post's removal, and ends no sooner than if it had
// begun at that soonest time.
fn Rerun.sure_block(self, now: Moment) -> Block {
  proved require @has_nothing_after(now)

  claim result.since <= now

  var sure = Block(earliest), runs = Runs {}
  for at in 0..@past.rulings.size {
    invariant every later in at..@past.rulings.size {
      sure.since <= @past.rulings.value_at(later).removal.removed_at
    }

    ruling = @past.rulings.value_at(at)
    runs.add(ruling.removal, @past.policy.burst_window)

    // A move that's done may have spared or credited this post's term, or that of any it can join.
    if ruling.predates(@last_move) { runs.rule_out_posts_so_far() }

    // No move raises a post that stays in its category, so one that ends here never left.
    final = @whole.rulings.value_at(at)
    keeps_its_place = final.former.is_empty() and final.rung == ruling.rung
    if keeps_its_place
        and runs.soonest_opening(ruling.removal) is some(opening)
        and @past.incidents[ruling.incident].sanction.term(@penalty.feature) is some(term) {
      sure.impose(End.of(term, opening), ruling.removal.removed_at)
    }
  }

  sure
}

// Divides posts into runs, in the order of their removal. A new run begins with each post that was
// made too late to share an incident with any before it.
type Runs {
  began_at: Moment = earliest,         // When the latest run's first post was removed.
  reach: Moment = earliest,            // A post made after this can't join any post so far.
  ruled_out_reach: Moment = earliest,  // The same for those ruled out, as all earlier runs are.
}

fn Runs.add(edit self, removal: Removal, burst_window: Duration) {
  if removal.posted_at > @reach {
    @rule_out_posts_so_far()
    @began_at = removal.removed_at
  }

  @reach = max(@reach, removal.posted_at + burst_window)
}

fn Runs.rule_out_posts_so_far(edit self) { @ruled_out_reach = @reach }

// The soonest that any incident with this post in it can have been opened. Returns none if it could
// share one with a post that's ruled out.
fn Runs.soonest_opening(self, removal: Removal) -> Moment? {
  if removal.posted_at > @ruled_out_reach { @began_at } else { none }
}
