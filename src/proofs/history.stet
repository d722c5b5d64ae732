part of history

proof fn slots_are_near(a: Moment, b: Moment, window: BurstWindow) {
  claim if a - b <= window and b - a <= window {
    slot_of(b, window) - 1 <= slot_of(a, window) <= slot_of(b, window) + 1
  }
}

// A place that no post has left has just the warnings about the rulings that are there now.
proof fn present_strikes_are_listed(history: History) {
  claim every _, ruling in history.rulings {
    every time: Moment {
      if is_live(ruling, time, history.policy) {
        history.warnings.has_live(ruling.strike().place, time)
      }
    }
  } by {
    prove ruling.has_live(ruling.strike().place, time)
  }

  claim every _, ruling in history.rulings {
    every time: Moment {
      if is_in_force(ruling, time, history.policy) {
        history.warnings.has_in_force(ruling.strike().place, time)
      }
    }
  } by {
    prove ruling.has_in_force(ruling.strike().place, time, history.policy.burst_window)
  }

  claim every place: Place {
    every time: Moment {
      if place.stay.until is none and history.warnings.has_live(place, time) {
        any _, ruling in history.rulings {
          ruling.strike().place == place and is_live(ruling, time, history.policy)
        }
      }
    }
  }

  claim every place: Place {
    every time: Moment {
      if place.stay.until is none and history.warnings.has_in_force(place, time) {
        any _, ruling in history.rulings {
          ruling.strike().place == place and is_in_force(ruling, time, history.policy)
        }
      }
    }
  }

  unfold are_listed(history.rulings, history.warnings, history.policy.burst_window)
}

// The History's claims about rungs and warnings, for fields that have just been changed.
spec fn are_consistent(rulings: Map<Text, Ruling>, warnings: Warnings, policy: Policy) -> Bool {
  (every _, ruling in rulings {
    is_rung_for(ruling.removal, ruling.stay, ruling.rung, rulings, policy)
  })
    and (every _, ruling in rulings { has_judged_strikes(ruling, warnings, policy) })
    and are_listed(rulings, warnings, policy.burst_window)
}

proof fn an_unwarned_ruling_changes_nothing(
  before: History,
  rulings: Map<Text, Ruling>,
  post: Text,
) {
  require not before.rulings.has(post)
  require every other: Text {
    other == post or rulings.get(other) == before.rulings.get(other)
  }

  require rulings.get(post) is some(added)
    and added.warned_at is none
    and added.former.is_empty()
    and is_rung_for(added.removal, added.stay, added.rung, before.rulings, before.policy)
    and is_judged(added.strike(), none, before.warnings, before.policy)

  claim are_consistent(rulings, before.warnings, before.policy)

  prove every name, ruling in before.rulings { rulings.get(name) == ruling }
  prove every _, each in rulings {
    is_rung_for(each.removal, each.stay, each.rung, rulings, before.policy)
  } by {
    rung_stays(each, before.rulings, rulings, before.policy)
  }

  unfold are_listed(before.rulings, before.warnings, before.policy.burst_window)
}

proof fn rung_stays(
  ruling: Ruling,
  before: Map<Text, Ruling>,
  rulings: Map<Text, Ruling>,
  policy: Policy,
) {
  require is_rung_for(ruling.removal, ruling.stay, ruling.rung, before, policy)
  require every post, each in before { rulings.get(post) == each }
  require every post, each in rulings { each.warned_at is none or before.get(post) == each }

  claim is_rung_for(ruling.removal, ruling.stay, ruling.rung, rulings, policy)
}

proof fn facts_grow(history: History, before: History, post: Text) {
  require history.rulings.keys() == before.rulings.keys() + [post], not before.rulings.has(post)
  require every other: Text {
    other == post or history.rulings.get(other) == before.rulings.get(other)
  }

  claim history.rulings.get(post) is some(added)
    and history.facts() == before.facts() + [added.fact()]

  prove history.rulings.key_at(before.rulings.size) == post
  prove every at in 0..before.rulings.size {
    history.rulings.value_at(at) == before.rulings.value_at(at)
  } by {
    prove history.rulings.key_at(at) == before.rulings.key_at(at)
  }
}

// The two differ only in this post's ruling, which is for the same removal in the same place.
spec fn differ_in(rulings: Map<Text, Ruling>, before: Map<Text, Ruling>, post: Text) -> Bool {
  rulings.keys() == before.keys()
    and (every other: Text { other == post or rulings.get(other) == before.get(other) })
    and rulings.get(post) is some(ruling)
    and before.get(post) is some(was)
    and ruling.removal == was.removal
    and ruling.stay == was.stay
    and ruling.rung == was.rung
    and ruling.incident == was.incident
}

proof fn grouping_stays(before: History, rulings: Map<Text, Ruling>, post: Text) {
  require differ_in(rulings, before.rulings, post)

  claim is_grouped(rulings.values(), before.incidents, before.policy)
  claim every at in 0..rulings.size {
    rulings.key_at(at) == before.rulings.key_at(at)
      and rulings.value_at(at).removal == before.rulings.value_at(at).removal
  }

  prove every at in 0..rulings.size { rulings.key_at(at) == before.rulings.key_at(at) }
  prove offenses(rulings.values()) == offenses(before.rulings.values())
}

// Every removed post was made before these warnings differ, so none of them ignores a new one.
proof fn stay_judged(ruling: Ruling, before: Warnings, warnings: Warnings, policy: Policy) {
  require has_judged_strikes(ruling, before, policy)
  require every strike in ruling.former { strike.posted_at == ruling.removal.posted_at }
  require every place: Place {
    warnings.has_in_force(place, ruling.removal.posted_at)
      == before.has_in_force(place, ruling.removal.posted_at)
  }

  claim has_judged_strikes(ruling, warnings, policy)
}

// The ruling on this post gains a strike, or a warning about one, and so does the list.
proof fn stay_listed(
  before: History,
  rulings: Map<Text, Ruling>,
  warnings: Warnings,
  post: Text,
  strike: Strike,
) {
  require differ_in(rulings, before.rulings, post)
  require warnings.adds(strike, before.warnings, before.policy.burst_window)
  require every place: Place {
    every time: Moment {
      rulings[post].has_live(place, time)
        == (before.rulings[post].has_live(place, time)
          or (strike.place == place and strike.is_live(time)))
    }
  }

  require every place: Place {
    every time: Moment {
      rulings[post].has_in_force(place, time, before.policy.burst_window)
        == (before.rulings[post].has_in_force(place, time, before.policy.burst_window)
          or (strike.place == place and strike.is_in_force(time, before.policy.burst_window)))
    }
  }

  claim are_listed(rulings, warnings, before.policy.burst_window)

  prove every name, ruling in before.rulings { name == post or rulings.get(name) == ruling }

  unfold are_listed(before.rulings, before.warnings, before.policy.burst_window)
}

// Every removed post was made before the warning, so none of them ignores it.
proof fn a_warning_moves_no_post(
  before: History,
  rulings: Map<Text, Ruling>,
  warnings: Warnings,
  post: Text,
  delivered_at: Moment,
) {
  require differ_in(rulings, before.rulings, post), before.has_no_removal_after(delivered_at)
  require rulings[post].former == before.rulings[post].former,
    rulings[post].expiry == before.rulings[post].expiry
  require if rulings[post].warned_at == before.rulings[post].warned_at {
    identical(warnings, before.warnings)
  } else {
    before.rulings[post].warned_at is none
      and rulings[post].warned_at == delivered_at
      and warnings.adds(rulings[post].strike(), before.warnings, before.policy.burst_window)
  }

  claim are_consistent(rulings, warnings, before.policy)
  claim is_grouped(rulings.values(), before.incidents, before.policy)

  grouping_stays(before, rulings, post)
  ruling = rulings[post]
  was = before.rulings[post]
  if ruling.warned_at == was.warned_at {
    stay_listed(before, rulings, warnings, post, Strike { ..ruling.strike(), warned_at: none })
  } else {
    stay_listed(before, rulings, warnings, post, ruling.strike())
  }

  prove has_judged_strikes(ruling, before.warnings, before.policy) by {
    unfold has_judged_strikes(was, before.warnings, before.policy)
    unfold is_judged(was.strike(), was.former.last(), before.warnings, before.policy)
  }

  prove every _, each in rulings { has_judged_strikes(each, warnings, before.policy) } by {
    stay_judged(each, before.warnings, warnings, before.policy)
  }

  prove every name, each in before.rulings { name == post or rulings.get(name) == each }
  prove every _, each in rulings {
    ignores(each.removal, each.stay, ruling, before.policy)
      == ignores(each.removal, each.stay, was, before.policy)
  }
}

proof fn a_former_strike_moves_no_post(
  before: History,
  rulings: Map<Text, Ruling>,
  warnings: Warnings,
  post: Text,
  strike: Strike,
) {
  require differ_in(rulings, before.rulings, post)
  require before.rulings.get(post) is some(was)
    and was.warned_at is none
    and before.has_no_removal_after(was.removal.removed_at)
    and is_former(strike, was.removal, before.moves.size, before.policy)
    and is_judged(strike, was.former.last(), before.warnings, before.policy)
    and rulings[post].warned_at is none
    and rulings[post].former == was.former + [strike]
    and rulings[post].expiry == earlier_of(was.expiry, strike.expiry)
  require warnings.adds(strike, before.warnings, before.policy.burst_window)

  claim are_consistent(rulings, warnings, before.policy)
  claim is_grouped(rulings.values(), before.incidents, before.policy)
  claim not is_later(strike.expiry, before.rulings[post].former.last()?.expiry else End.permanent)

  grouping_stays(before, rulings, post)
  stay_listed(before, rulings, warnings, post, strike)
  ruling = rulings[post]
  was = before.rulings[post]
  prove has_judged_strikes(ruling, before.warnings, before.policy) by {
    unfold has_judged_strikes(was, before.warnings, before.policy)
  }

  prove every _, each in rulings { has_judged_strikes(each, warnings, before.policy) } by {
    stay_judged(each, before.warnings, warnings, before.policy)
  }

  prove every name, each in before.rulings { name == post or rulings.get(name) == each }
}

// A post's strikes are counted from 0, and the present one is the last.
spec fn strike_at(ruling: Ruling, at: Int) -> Strike {
  opaque
  ruling.former.get(at) else ruling.strike()
}

proof fn strikes_are_spells(history: History) {
  claim every _, ruling in history.rulings {
    every at in 0..=ruling.former.size {
      spell_of(strike_at(ruling, at)) == ruling.fact().spell_at(at)
        and strike_at(ruling, at).posted_at == ruling.removal.posted_at
    }
  }
}

// Each strike in the other history is still there, if its post is, though a post may have been
// moved since. No warning bears on one of those strikes that didn't before.
spec fn rests_on(history: History, other: History) -> Bool {
  identical(history.policy, other.policy)
    and (every post, ruling in history.rulings {
      other.rulings.get(post) is some(was) and keeps_strikes(ruling, was)
    })
    and every first, first_ruling in history.rulings {
      every second, second_ruling in history.rulings {
        bears_no_more(first_ruling, second_ruling, other.rulings[first], other.rulings[second])
      }
    }
}

spec fn keeps_strikes(ruling: Ruling, was: Ruling) -> Bool {
  ruling.removal.posted_at == was.removal.posted_at
    and was.former.size <= ruling.former.size
    and every at in 0..=was.former.size {
      strike_at(ruling, at).place.category == strike_at(was, at).place.category
        and strike_at(ruling, at).warned_at == strike_at(was, at).warned_at
    }
}

spec fn bears_no_more(
  first: Ruling,
  second: Ruling,
  first_was: Ruling,
  second_was: Ruling,
) -> Bool {
  every k in 0..=first.former.size {
    every l in 0..=second_was.former.size {
      if strike_at(first, k).place.stay.bears_on(strike_at(second, l).place.stay) {
        k <= first_was.former.size
          and strike_at(first_was, k).place.stay.bears_on(strike_at(second_was, l).place.stay)
      }
    }
  }
}

proof fn alike_histories_rest_on_each_other(a: History, b: History) {
  require identical(a.policy, b.policy), are_alike(a.facts(), b.facts())

  claim rests_on(a, b) and rests_on(b, a)

  prove every at in 0..a.rulings.size { a.rulings.key_at(at) == b.rulings.key_at(at) } by {
    prove a.facts()[at].removal == b.facts()[at].removal
  }

  strikes_are_spells(a)
  strikes_are_spells(b)
}

proof fn fewer_rulings_are_no_harsher(fewer: History, whole: History) {
  require identical(fewer.policy, whole.policy)
  require every post, ruling in fewer.rulings {
    whole.rulings.get(post) is some(was) and ruling.fact() == was.fact()
  }

  claim fewer.is_no_harsher_than(whole)

  strikes_are_spells(fewer)
  strikes_are_spells(whole)
  resting_is_no_harsher(fewer, whole)
}

proof fn a_move_is_no_harsher(moved: History, before: History, posts: Set<Text>, category: Text) {
  require identical(moved.policy, before.policy)
  require every post, ruling in moved.rulings {
    before.rulings.get(post) is some(was)
      and ruling.fact() == after_move(was.fact(), posts, category, before.moves.size + 1)
      and not (posts.has(post) and was.removal.category == category)
  }

  claim moved.is_no_harsher_than(before)

  strikes_are_spells(moved)
  strikes_are_spells(before)
  number = before.moves.size + 1
  prove every post, ruling in moved.rulings {
    ruling.former.size == before.rulings[post].former.size + if posts.has(post) { 1 } else { 0 }
  }

  prove every post, ruling in moved.rulings {
    every k in 0..=ruling.former.size {
      stay = strike_at(ruling, k).place.stay
      last = before.rulings[post].former.size
      if k > last {
        stay.is_moved and stay.since == number
      } else {
        was = strike_at(before.rulings[post], k).place.stay
        stay.is_moved == was.is_moved
          and stay.since == was.since
          and was.since < number
          and (if was.until is some(left) {
            left < number and stay.until == was.until
          } else {
            stay.until is none or (stay.until is some(left) and left == number)
          })
      }
    }
  }

  resting_is_no_harsher(moved, before)
}

proof fn resting_is_no_harsher(history: History, other: History) {
  require rests_on(history, other)
  require every post, ruling in history.rulings {
    ruling.former.size == other.rulings[post].former.size
      or (ruling.former.size == other.rulings[post].former.size + 1
        and ruling.removal.category != other.rulings[post].removal.category)
  }

  claim history.is_no_harsher_than(other)

  prove every post, ruling in history.rulings {
    (ruling.rung <= other.rulings[post].rung
        or ruling.removal.category != other.rulings[post].removal.category)
      and not is_later(ruling.expiry, other.rulings[post].expiry)
  } by {
    no_harsher(history, other, post, other.rulings[post].former.size)
  }
}

spec fn is_no_harsher(strike: Strike, was: Strike) -> Bool {
  strike.place.rung <= was.place.rung and not is_later(strike.expiry, was.expiry)
}

proof fn no_harsher(history: History, other: History, post: Text, at: Int) {
  require rests_on(history, other), history.rulings.has(post)
  require 0 <= at <= other.rulings[post].former.size
  decreases history.rulings[post].removal.posted_at.micros() + (1 << 59)

  claim is_no_harsher(strike_at(history.rulings[post], at), strike_at(other.rulings[post], at))

  prove every name, earlier in history.rulings {
    every k in 0..=other.rulings[name].former.size {
      if earlier.removal.posted_at < history.rulings[post].removal.posted_at {
        is_no_harsher(strike_at(earlier, k), strike_at(other.rulings[name], k))
      }
    }
  } by {
    no_harsher(history, other, name, k)
  }

  prove every l in 0..=at {
    strike_at(history.rulings[post], l).place.rung <= strike_at(other.rulings[post], l).place.rung
  } by {
    no_higher(history, other, post, l)
  }

  ends_no_later(history, other, post, at)
}

spec fn counts_against(earlier: Strike, strike: Strike, policy: Policy) -> Bool {
  earlier.place.category == strike.place.category
    and earlier.place.stay.bears_on(strike.place.stay)
    and earlier.is_in_force(strike.posted_at, policy.burst_window)
}

// Restates `is_judged` in terms of the other posts' strikes.
proof fn rung_of_strike(history: History, post: Text, at: Int) {
  require history.rulings.has(post), 0 <= at <= history.rulings[post].former.size

  spec strike = strike_at(history.rulings[post], at)
  claim strike.posted_at == history.rulings[post].removal.posted_at
  claim history.policy.ladders.get(strike.place.category) is some(ladder)
    and strike.place.rung <= ladder.size
    and every _, earlier in history.rulings {
      every k in 0..=earlier.former.size {
        if counts_against(strike_at(earlier, k), strike, history.policy) {
          strike.place.rung >= min(strike_at(earlier, k).place.rung + 1, ladder.size)
        }
      }
    }

  claim strike.place.rung == 1 or any _, earlier in history.rulings {
    any k in 0..=earlier.former.size {
      counts_against(strike_at(earlier, k), strike, history.policy)
        and strike.place.rung <= strike_at(earlier, k).place.rung + 1
    }
  }

  strike_is_judged(history, post, at)
  unfold is_judged(
    strike,
    history.rulings[post].former.get(at - 1),
    history.warnings,
    history.policy,
  )
  unfold are_listed(history.rulings, history.warnings, history.policy.burst_window)
  prove every _, earlier in history.rulings {
    every k in 0..=earlier.former.size {
      if counts_against(strike_at(earlier, k), strike, history.policy) {
        history.warnings.has_in_force(strike_at(earlier, k).place, strike.posted_at)
      }
    }
  } by {
    prove earlier.has_in_force(
      strike_at(earlier, k).place,
      strike.posted_at,
      history.policy.burst_window,
    )
  }

  prove every _, earlier in history.rulings {
    every place: Place {
      if earlier.has_in_force(place, strike.posted_at, history.policy.burst_window) {
        any k in 0..=earlier.former.size {
          strike_at(earlier, k).place == place
            and strike_at(earlier, k).is_in_force(strike.posted_at, history.policy.burst_window)
        }
      }
    }
  } by {
    prove strike_at(earlier, earlier.former.size) == earlier.strike()
    prove every k, each in earlier.former { strike_at(earlier, k) == each }
  }
}

proof fn strike_is_judged(history: History, post: Text, at: Int) {
  require history.rulings.has(post), 0 <= at <= history.rulings[post].former.size

  spec ruling = history.rulings[post]
  claim is_judged(
    strike_at(ruling, at),
    ruling.former.get(at - 1),
    history.warnings,
    history.policy,
  )

  unfold has_judged_strikes(ruling, history.warnings, history.policy)
}

// The warning that puts a strike on its rung is about an earlier post. That one was no lower
// before, and its strike was no shorter, so the warning was ignored then too.
proof fn no_higher(history: History, other: History, post: Text, at: Int) {
  require rests_on(history, other), history.rulings.has(post)
  require 0 <= at <= other.rulings[post].former.size
  require every name, earlier in history.rulings {
    every k in 0..=other.rulings[name].former.size {
      if earlier.removal.posted_at < history.rulings[post].removal.posted_at {
        is_no_harsher(strike_at(earlier, k), strike_at(other.rulings[name], k))
      }
    }
  }

  claim strike_at(history.rulings[post], at).place.rung
    <= strike_at(other.rulings[post], at).place.rung

  strikes_are_spells(history)
  strikes_are_spells(other)
  rung_of_strike(history, post, at)
  rung_of_strike(other, post, at)
}

proof fn ends_no_later(history: History, other: History, post: Text, at: Int) {
  require identical(history.policy, other.policy),
    history.rulings.has(post),
    other.rulings.has(post)
  require keeps_strikes(history.rulings[post], other.rulings[post])
  require 0 <= at <= other.rulings[post].former.size
  require every l in 0..=at {
    strike_at(history.rulings[post], l).place.rung <= strike_at(other.rulings[post], l).place.rung
  }

  decreases at

  claim not is_later(
    strike_at(history.rulings[post], at).expiry,
    strike_at(other.rulings[post], at).expiry,
  )

  if at > 0 { ends_no_later(history, other, post, at - 1) }
  strike_is_judged(history, post, at)
  strike_is_judged(other, post, at)
  lower = strike_at(history.rulings[post], at).place
  higher = strike_at(other.rulings[post], at).place
  lasts_no_longer(other.policy.ladders[higher.category], lower.rung, higher.rung)
}

proof fn lasts_no_longer(ladder: Ladder, lower: Int, higher: Int) {
  require 1 <= lower <= higher <= ladder.size
  decreases higher - lower

  claim if ladder[higher - 1].expires_after is some(longer) {
    ladder[lower - 1].expires_after is some(length) and length <= longer
  }

  if lower < higher { lasts_no_longer(ladder, lower, higher - 1) }
}
