// What a member's appeals have taken off their terms for one feature. An appeal's credit comes off
// the terms for the posts that had been removed by then, and never off a later one.
import ./block { End, earlier_of, is_later, is_running }

type Total = Duration where it >= 0s

// `total` is the credit from an appeal that was granted `at` that time, and from all earlier ones.
data Earning { at: Moment, total: Total }

// An appeal spared a post's term `from` that time on, when the credit had come to `total`. Any more
// credit brings that time forward, so that none is spent on the part that's gone.
data Spared { from: Moment, total: Total }

pub type Credits {
  earnings: List<Earning>,
  total_at_removal: Map<Text, Total>,  // By post. It's left out if it was zero.
  spared: Map<Text, Spared>,           // By post.
}
  claim every later in 0..@earnings.size {
    every earlier in 0..later {
      @earnings[earlier].at <= @earnings[later].at
        and @earnings[earlier].total <= @earnings[later].total
    }
  }
  claim every _, total in @total_at_removal { 0s < total <= @total() }

// The credit that appeals had earned by that time, on top of this total.
spec fn Credits.earned_over(self, total: Duration, time: Moment) -> Duration {
  earned = @earnings.last_where(earning => earning.at <= time)?.total else 0s
  max(earned - total, 0s)
}

// The credit that appeals had earned by that time, since the post was last removed.
pub spec fn Credits.earned_for(self, post: Str, time: Moment) -> Duration {
  @earned_over(@total_at_removal.get(post) else 0s, time)
}

// Says whether the post has been spared whatever its term would call for at that time.
pub spec fn Credits.is_spared(self, post: Str, time: Moment) -> Bool {
  opaque
  @spared.get(post) is some(spared) and spared.from <= time + @earned_over(spared.total, time)
}

pub spec fn Credits.has_none_after(self, now: Moment) -> Bool {
  every earning in @earnings { earning.at <= now }
}

// Says whether these are the earlier credits with this much more, from now on, for every post.
pub spec fn Credits.adds(self, amount: Int, earlier: Credits, now: Moment) -> Bool {
  @total().micros() == earlier.total().micros() + amount
    and identical(@spared, earlier.spared)
    and every post: Text {
      every time: Moment {
        @earned_for(post, time).micros()
          == earlier.earned_for(post, time).micros() + if time >= now { amount } else { 0 }
      }
    }
}

// Says whether these are the earlier credits, except that nothing comes off this post's term.
pub spec fn Credits.leaves_out(self, post: Str, earlier: Credits) -> Bool {
  @total() == earlier.total() and every each: Text {
    every time: Moment {
      @earned_for(each, time) == if each == post { 0s } else { earlier.earned_for(each, time) }
        and @is_spared(each, time) == (each != post and earlier.is_spared(each, time))
    }
  }
}

// Says whether these are the earlier credits, except that these posts are spared from that end on.
pub spec fn Credits.spares(self, posts: [Text], end: End, earlier: Credits) -> Bool {
  @earnings == earlier.earnings
    and identical(@total_at_removal, earlier.total_at_removal)
    and every post: Text {
      every time: Moment {
        @is_spared(post, time)
          == (earlier.is_spared(post, time) or (posts.has(post) and not is_running(end, time)))
      }
    }
}

pub fn Credits.new() -> Credits {
  Credits { earnings: [], total_at_removal: Map(), spared: Map() }
}

pub fn Credits.total(self) -> Total { @earnings.last()?.total else 0s }

pub fn Credits.note_removal(edit self, post: Str) {
  claim @leaves_out(post, old self)
  claim every now: Moment { @has_none_after(now) == (old self).has_none_after(now) }

  if @total() > 0s { @total_at_removal[post] = @total() }
  _ = @spared.swap_remove(post)
}

// Credits whatever part of this total hasn't been credited already.
pub fn Credits.raise_to(edit self, total: Duration, now: Moment) {
  proved require @has_none_after(now)

  claim @adds(max(total.micros() - (old self).total().micros(), 0), old self, now)
  claim @has_none_after(now)

  if total > @total() { @earnings.push(Earning { at: now, total }) }
}

// From that time on, no term for these posts calls for a block, even if it's recomputed.
pub fn Credits.spare(edit self, posts: [Text], from: Moment) {
  claim @spares(posts, :at(from), old self)

  for at, post in posts {
    invariant @spares(posts[..at], :at(from), old self)

    if is_later(@spared_from(post), :at(from)) { @spared[post] = Spared { from, total: @total() } }
  }
}

pub fn Credits.spared_from(self, post: Str) -> End {
  claim every time: Moment { is_running(result, time) == not @is_spared(post, time) }

  spared = @spared.get(post) else return :permanent
  @less_credit(:at(spared.from), spared.total)
}

// When the term for a post ends, if it would have run until `end` without any appeal.
pub fn Credits.shorten(self, end: End, post: Str) -> End {
  claim not is_later(result, end)
  claim every time: Moment {
    is_running(result, time)
      == (is_running(end, time + @earned_for(post, time)) and not @is_spared(post, time))
  }

  earlier_of(@less_credit(end, @total_at_removal.get(post) else 0s), @spared_from(post))
}

// Takes off the credit that was earned on top of a total. Credit can't end a term before the appeal
// that earned it, so what's left over is lost.
fn Credits.less_credit(self, end: End, not_its_own: Total) -> End {
  claim not is_later(result, end)
  claim every time: Moment {
    is_running(result, time) == is_running(end, time + @earned_over(not_its_own, time))
  }

  :at(full_end) = end else return end

  // The earnings before this one leave some of the term to serve, and this one would end it.
  ending =
    @earnings.partition_point(earning => earning.at < full_end - (earning.total - not_its_own))
  credit = max((@earnings[..ending].last()?.total else 0s) - not_its_own, 0s)
  :at(min(full_end - credit, @earnings.get(ending)?.at else full_end))
}
