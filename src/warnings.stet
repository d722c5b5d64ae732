// The warnings that have been delivered about a member's strikes, and when each is in force.
import ./block { End, is_later, is_running, later_of }
import ./numbered_spans { NumberedSpans }
import ./policy { Rung }
import ./spans { Span, Spans }

// A post's time in one category. A member's moves are numbered from 1. `since` is the latest that
// there had been when the post arrived, which is its own if it was moved there.
pub data Stay { since: Size, is_moved: Bool = false }

// Says whether a warning about a post with this stay can count against a post with the other. It
// can't if it was moved in later, since that appeal would raise the other post.
pub spec fn Stay.bears_on(self, other: Stay) -> Bool { not @is_moved or @since <= other.since }

pub data Place { category: Text, rung: Rung }

// A post on a ladder. `warned_at` is when the first warning that counts there was delivered.
pub data Strike { place: Place, stay: Stay, posted_at: Moment, expiry: End, warned_at: Moment? }

// The strike has been warned about, and hasn't expired by that time.
pub spec fn Strike.is_live(self, time: Moment) -> Bool {
  @warned_at is not none and is_running(@expiry, time)
}

// A warning is in force after it's delivered, from the end of its own post's burst, until its
// strike expires. A post that's made then ignores it, if it bears on that post.
pub spec fn Strike.is_ignored(self, stay: Stay, time: Moment, burst_window: Duration) -> Bool {
  @stay.bears_on(stay)
    and @warned_at is some(delivered)
    and delivered < time
    and @posted_at + burst_window < time
    and is_running(@expiry, time)
}

// The delivered warnings about the strikes in one place.
pub data Group {
  place: Place,
  in_force: Spans,                // When a post would ignore one, of those that weren't moved here.
  moved_in_force: NumberedSpans,  // The same for the others, by the move that brought them.
  last_expiry: End,               // When the last of their strikes expires.
}

spec fn Group.is_ignored(self, stay: Stay, time: Moment) -> Bool {
  @in_force.holds(time) or @moved_in_force.holds(time, stay.since)
}

// Expired strikes are kept, since a post that was made in time can be removed at any later date.
pub type Warnings { pub readonly groups: List<Group> }
  // Each rung of a ladder is listed at most once, so finding a post's rung costs little more in a
  // long history than in a short one, however many moves it has had.
  claim every later in 0..@groups.size {
    every earlier in 0..later { @groups[earlier].place != @groups[later].place }
  }

pub spec fn Warnings.has_live(self, place: Place, time: Moment) -> Bool {
  opaque
  any group in @groups { group.place == place and is_running(group.last_expiry, time) }
}

// Says whether a post with this stay, made at that time, ignores a warning about a strike there.
pub spec fn Warnings.is_ignored(self, place: Place, stay: Stay, time: Moment) -> Bool {
  opaque
  any group in @groups { group.place == place and group.is_ignored(stay, time) }
}

// Says whether these are the earlier warnings, and any about this strike.
pub spec fn Warnings.adds(self, strike: Strike, earlier: Warnings, burst_window: Duration) -> Bool {
  every place: Place {
    every time: Moment {
      is_its_own = strike.place == place
      @has_live(place, time)
          == (earlier.has_live(place, time) or (is_its_own and strike.is_live(time)))
        and every stay: Stay {
          @is_ignored(place, stay, time)
            == (earlier.is_ignored(place, stay, time)
              or (is_its_own and strike.is_ignored(stay, time, burst_window)))
        }
    }
  }
}

pub fn Warnings.new() -> Warnings { Warnings { groups: [] } }

// A strike that hasn't been warned about is passed over.
pub fn Warnings.add(edit self, strike: Strike, burst_window: Duration) {
  claim @adds(strike, old self, burst_window)

  delivered_at = strike.warned_at else return

  at = @groups.find_where(group => group.place == strike.place) else @groups.size
  if at == @groups.size {
    @groups.push(Group {
      place: strike.place,
      in_force: Spans(),
      moved_in_force: NumberedSpans(),
      last_expiry: strike.expiry,
    })
  }

  // However quickly a warning arrives, the rest of its own burst doesn't count as ignoring it.
  span = Span { after: max(delivered_at, strike.posted_at + burst_window), end: strike.expiry }
  edit group = @groups[at]
  group.last_expiry = later_of(group.last_expiry, strike.expiry)
  if strike.stay.is_moved {
    group.moved_in_force.add(span, strike.stay.since)
  } else {
    group.in_force.add(span)
  }
}

fn Warnings.highest(self, category: Str, counts: fn(Group) -> Bool) -> Rung? {
  rungs = @groups.filter_map(group => if group.place.category == category and counts(group) {
    group.place.rung
  } else {
    none
  })

  rungs.max()
}

// The highest rung whose warning is ignored by a post that's made at that time.
pub fn Warnings.highest_ignored(self, category: Str, stay: Stay, posted_at: Moment) -> Rung? {
  claim every place: Place {
    if place.category == category and @is_ignored(place, stay, posted_at) {
      result is some(top) and place.rung <= top
    }
  }

  claim if result is some(top) {
    any place: Place {
      place.category == category and @is_ignored(place, stay, posted_at) and place.rung == top
    }
  }

  @highest(
    category,
    group => group.in_force.has(posted_at) or group.moved_in_force.has(posted_at, stay.since),
  )
}

// The highest rung with a strike that has been warned about, and hasn't expired.
pub fn Warnings.highest_live(self, category: Str, now: Moment) -> Rung? {
  claim every place: Place {
    if place.category == category and @has_live(place, now) {
      result is some(top) and place.rung <= top
    }
  }

  claim if result is some(top) {
    any place: Place {
      place.category == category and @has_live(place, now) and place.rung == top
    }
  }

  @highest(category, group => is_later(group.last_expiry, :at(now)))
}

// When the last strike on this rung or a higher one expires, or now if they all have.
pub fn Warnings.last_expiry(self, category: Str, lowest: Int, now: Moment) -> End {
  claim not is_later(:at(now), result)
  claim every time: Moment {
    if time >= now {
      is_running(result, time) == any place: Place {
        place.category == category and place.rung >= lowest and @has_live(place, time)
      }
    }
  }

  var until = End.at(now)
  for at, group in @groups {
    invariant every time: Moment {
      if time >= now {
        is_running(until, time) == any each in @groups[..at] {
          each.place.category == category
            and each.place.rung >= lowest
            and is_running(each.last_expiry, time)
        }
      }
    }

    if group.place.category == category and group.place.rung >= lowest {
      until = later_of(until, group.last_expiry)
    }
  }

  until
}
