// What a member has to serve for one feature, and how an appeal that's won relieves them of it.
part spec/penalty_rules, proofs/penalty

import ./block { Block, End, is_later, is_running, later_of }
import ./credits { Credits }
import ./history { History, Incident }
import ./policy { Feature, Sanction }
import ./spec/terms {
  counts_a_run, is_called_for, is_restricted, restricts, same_past, time_called_for,
}

// One feature's block, and what appeals have taken off the terms behind it.
pub type Penalty {
  pub readonly feature: Feature,
  pub readonly block: Block,
  pub readonly credits: Credits,
}
  claim @credits.has_none_after(@block.since)

// An appeal against these posts that was won, in full or in part, and what it did to the history.
pub data Win { at: Moment, posts: [Text], before: read History, after: read History }

pub fn Penalty.new(feature: Feature, now: Moment) -> Penalty {
  Penalty { feature, block: Block(now), credits: Credits() }
}

// There's only a sanction if the post opens an incident.
pub fn Penalty.remove_post(edit self, post: Str, sanction: Sanction?, now: Moment) {
  proved require now >= @block.since

  claim @adds(post, sanction, old self, now)

  @credits.note_removal(post)
  if sanction?.term(@feature) is some(term) { @block.impose(End.of(term, now), now) }
}

// Does all that a won appeal does to a penalty that has no cap.
pub fn Penalty.relieve(edit self, win: Win) {
  proved require win.at >= @block.since and win.after.has_no_removal_after(win.at)

  claim @block.since == win.at

  @relieve_with_cap(win, end => end)
}

// `capped` is given the end that the remaining terms call for, and may return a sooner one.
pub fn Penalty.relieve_with_cap(edit self, win: Win, capped: fn(End) -> End) {
  proved require win.at >= @block.since and win.after.has_no_removal_after(win.at)

  @recompute(win.after.incidents, win.at)
  @block.shorten_to(capped(@block.end), win.at)
  @spare_the_rest(win)
}

// Credits the time served beyond what the incidents that remain after an appeal have called for,
// and shortens the block to what's then left of their terms.
fn Penalty.recompute(edit self, remaining: [Incident], now: Moment) {
  require now >= @block.since
  proved require are_in_order(remaining, now)

  claim @feature == old @feature and @block.since == now
  claim not is_later(@block.end, :at(now)) or not is_later(@block.end, (old @block).end)
  claim is_justified(@block.end, @feature, remaining, now)
  claim @block.served_by(now) == (old @block).served_by(now)
  claim @credits.adds(credit_earned(old self, remaining, now), old @credits, now)
  claim ends_in_time(@block.end, (old @block).end, remaining, @credits, @feature, now)

  due = deserved_block(remaining, @credits, @feature, now).served_by(now)
  @credits.raise_to(@block.served_by(now) - due, now)
  @block.shorten_to(deserved_block(remaining, @credits, @feature, now).end, now)
}

// Whatever a term called for beyond the block's end, before the appeal or after it, is gone for
// good.
fn Penalty.spare_the_rest(edit self, win: Win) {
  claim @feature == old @feature and @block == old @block
  claim any posts: List<Text> { @credits.spares(posts, @block.end, old @credits) }
  claim every time: Moment {
    is_running(@block.end, time) or not is_called_for(win.after.incidents, @credits, @feature, time)
  }

  :at(from) = @block.end else return

  // A moved post can join an incident that was spared before it came.
  moved = win.posts.filter(
    post => win.after.rulings.get(post) is some(ruling)
      and @is_outlasted_by(win.after.incidents[ruling.incident], post)
  )
  posts = moved + @cut_short(win.before) + @cut_short(win.after)
  @credits.spare(posts, from)
}

// The posts of each incident whose term runs past the block's end. Any of them may come to open it.
fn Penalty.cut_short(self, history: History) -> List<Text> {
  claim every incident in history.incidents {
    if @is_outlasted_by(incident, incident.opened_by) { result.has(incident.opened_by) }
  }

  history.rulings.filter_map((post, ruling) => {
    incident = history.incidents[ruling.incident]
    if @is_outlasted_by(incident, incident.opened_by) { post } else { none }
  })
}

// Says whether the incident's term runs past the block's end, less what has been taken off for this
// post.
fn Penalty.is_outlasted_by(self, incident: Incident, post: Str) -> Bool {
  term = incident.sanction.term(@feature) else return false
  in_full = End.of(term, incident.imposed_at)
  is_later(in_full, @block.end) and is_later(@credits.shorten(in_full, post), @block.end)
}

// The block that these incidents would have brought with this credit, had there been no others.
pub fn deserved_block(
  incidents: [Incident],
  credits: Credits,
  feature: Feature,
  now: Moment,
) -> Block {
  proved require are_in_order(incidents, now)

  claim result.since <= now
  claim is_justified(result.end, feature, incidents, now)
  claim ends_as_called_for(result.end, incidents, credits, feature, now)

  // Each moment counts once, however many terms overlap in it.
  claim result.served_by(now).micros() == time_called_for(incidents, credits, feature, now)

  var block = Block(min(incidents.first()?.imposed_at else now, now))
  for at, incident in incidents {
    // The block only ever moves forward in time.
    invariant block.since <= now
      and every later in incidents[at..] { block.since <= later.imposed_at }
    invariant ends_as_called_for(block.end, incidents[..at], credits, feature, block.since)
    invariant block.served_by(block.since).micros()
      == time_called_for(incidents[..at], credits, feature, block.since)

    spec start = if incident.sanction.term(feature) is none {
      block.since
    } else {
      incident.imposed_at
    }

    proof counts_a_run(incidents[..at], credits, feature, block.end, block.since, start)
    proof same_past(incidents[..at], incidents[..at + 1], credits, feature, start)
    if incident.sanction.term(feature) is some(term) {
      end = credits.shorten(End.of(term, incident.imposed_at), incident.opened_by)
      block.impose(end, incident.imposed_at)
    }
  }

  proof counts_a_run(incidents, credits, feature, block.end, block.since, now)
  block
}
