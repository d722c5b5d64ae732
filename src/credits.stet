// The credit that a member's appeals have earned for one feature. An appeal's credit comes off the
// terms for the posts that had been removed by then, and never off a later one.
import ./block { End, is_later, is_running }

type Total = Duration where it >= 0s

// `total` is the credit from an appeal that was granted `at` that time, and from all earlier ones.
data Grant { at: Moment, total: Total }

pub type Credits {
  grants: List<Grant>,
  total_at_removal: Map<Text, Total>,  // By post. It's left out if it was zero.
}
  claim every later in 0..@grants.size {
    every earlier in 0..later {
      @grants[earlier].at <= @grants[later].at and @grants[earlier].total <= @grants[later].total
    }
  }
  claim every _, total in @total_at_removal { 0s < total <= @total() }

// The credit that appeals had earned by that time, since the post was last removed.
pub spec fn Credits.earned_for(self, post: Str, time: Moment) -> Duration {
  earned = @grants.last_where(grant => grant.at <= time)?.total else 0s
  max(earned - (@total_at_removal.get(post) else 0s), 0s)
}

pub spec fn Credits.has_none_after(self, now: Moment) -> Bool {
  every grant in @grants { grant.at <= now }
}

// Says whether these are the earlier credits with this much more, from now on, for every post.
pub spec fn Credits.adds(self, amount: Int, earlier: Credits, now: Moment) -> Bool {
  @total().micros() == earlier.total().micros() + amount and every post: Text {
    every time: Moment {
      @earned_for(post, time).micros()
        == earlier.earned_for(post, time).micros() + if time >= now { amount } else { 0 }
    }
  }
}

// Says whether these are the earlier credits, except that this post has none.
pub spec fn Credits.leaves_out(self, post: Str, earlier: Credits) -> Bool {
  @total() == earlier.total() and every each: Text {
    every time: Moment {
      @earned_for(each, time) == if each == post { 0s } else { earlier.earned_for(each, time) }
    }
  }
}

pub fn Credits.new() -> Credits { Credits { grants: [], total_at_removal: Map() } }

pub fn Credits.total(self) -> Total { @grants.last()?.total else 0s }

pub fn Credits.note_removal(edit self, post: Str) {
  claim @leaves_out(post, old self)
  claim every now: Moment { @has_none_after(now) == (old self).has_none_after(now) }

  if @total() > 0s { @total_at_removal[post] = @total() }
}

// Grants whatever part of this total hasn't been granted already.
pub fn Credits.raise_to(edit self, total: Duration, now: Moment) {
  proved require @has_none_after(now)

  claim @adds(max(total.micros() - (old self).total().micros(), 0), old self, now)
  claim @has_none_after(now)

  if total > @total() { @grants.push(Grant { at: now, total }) }
}

// When the term for a post ends, if it would have run until `end` without any credit. Credit can't
// end a term before the appeal that earned it, so what's left over is lost.
pub fn Credits.shorten(self, end: End, post: Str) -> End {
  claim not is_later(result, end)
  claim every time: Moment {
    is_running(result, time) == is_running(end, time + @earned_for(post, time))
  }

  :at(full_end) = end else return end
  not_its_own = @total_at_removal.get(post) else 0s

  // The grants before this one leave some of the term to serve, and this one would end it at once.
  ending = @grants.partition_point(grant => grant.at < full_end - (grant.total - not_its_own))
  credit = max((@grants[..ending].last()?.total else 0s) - not_its_own, 0s)
  :at(min(full_end - credit, @grants.get(ending)?.at else full_end))
}
