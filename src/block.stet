// The restrictions on one of a member's features, combined into a single block.
import time
import ./policy { Term }

// The range of a Moment. A term that would end later than `latest` ends then.
pub const earliest = Moment.checked_from_micros(-(1 << 59)) else panic("it's in range")
pub const latest = Moment.checked_from_micros(1 << 59) else panic("it's in range")

// When a restriction is lifted, or a strike expires. Neither counts at that very moment.
pub type End = at(Moment) | permanent

pub End is Shown {
  fn text(self) -> Text {
    match self {
      :at(end) => "{end}"
      :permanent => "permanent"
    }
  }
}

pub End is FromText {
  fn read(text: Str) -> End? {
    if text == "permanent" { :permanent } else { :at(try time.parse(text)) }
  }
}

pub fn End.of(term: Term, start: Moment) -> End {
  match term {
    :lasts(length) => :at(start + length)
    :permanent => :permanent
  }
}

pub fn End.moment(self) -> Moment? {
  if self is :at(time) { time } else { none }
}

pub table is_later(a: End, b: End) -> Bool {
  _          | :permanent => false
  :permanent | _          => true
  :at(left)  | :at(right) => left > right
}

pub fn later_of(a: End, b: End) -> End {
  if is_later(a, b) { a } else { b }
}

pub fn earlier_of(a: End, b: End) -> End {
  if is_later(a, b) { b } else { a }
}

// Says whether a block with this end, if there is one, is still running at that time.
pub spec fn is_running(end: End?, time: Moment) -> Bool {
  match end {
    some(:at(lifted_at)) => time < lifted_at
    some(:permanent) => true
    none => false
  }
}

// The feature is blocked from `since` to `end`, and was blocked for `served` before that.
pub type Block { served: Duration, pub readonly since: Moment, pub readonly end: End }
  claim not is_later(:at(@since), @end)
  // So no sum of times is ever clamped.
  claim 0s <= @served <= @since - earliest

// A feature that has never been blocked.
pub fn Block.new(now: Moment) -> Block { Block { served: 0s, since: now, end: :at(now) } }

// Returns when the block ends, or none if it's over.
pub fn Block.until(self, now: Moment) -> End? {
  require now >= @since

  if is_later(@end, :at(now)) { @end } else { none }
}

// The time for which the feature has been blocked so far. An overlap counts once.
pub fn Block.served_by(self, now: Moment) -> Duration {
  require now >= @since

  match @end {
    :at(end) => @served + (min(end, now) - @since)
    :permanent => @served + (now - @since)
  }
}

fn Block.advance(edit self, now: Moment) {
  require now >= @since

  self = Block { served: @served_by(now), since: now, end: @until(now) else :at(now) }
}

// Adds a restriction that starts now. Restrictions run side by side, and not one after another.
pub fn Block.impose(edit self, end: End, now: Moment) {
  require now >= @since

  // The block lasts until the later of the two ends, and no longer.
  claim every time: Moment {
    if time >= now {
      is_running(@end, time) == (is_running(old @end, time) or is_running(end, time))
    }
  }

  claim @since == now and @served_by(now) == (old self).served_by(now)

  @advance(now)
  if is_later(end, @end) { @end = end }
}

// Lifts the block at that end, or now if that has passed, unless it would be lifted sooner anyway.
pub fn Block.shorten_to(edit self, end: End, now: Moment) {
  require now >= @since

  claim every time: Moment {
    if time >= now {
      is_running(@end, time) == (is_running(old @end, time) and is_running(end, time))
    }
  }

  claim @since == now and @served_by(now) == (old self).served_by(now)

  @advance(now)
  if is_later(@end, end) {
    @end = if is_later(end, :at(now)) { end } else { :at(now) }
  }
}
