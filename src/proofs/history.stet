part of history

proof fn slots_are_near(a: Moment, b: Moment, window: BurstWindow) {
  claim if a - b <= window and b - a <= window {
    slot_of(b, window) - 1 <= slot_of(a, window) <= slot_of(b, window) + 1
  }
}

// Restates `are_listed` in the words of the rules.
proof fn strikes_are_listed(history: History) {
  claim every _, ruling in history.rulings {
    every time: Moment {
      if is_live(ruling, time, history.policy) {
        history.warnings.has_live(ruling.strike().place, time)
      }
    }
  }

  claim every _, ruling in history.rulings {
    every time: Moment {
      every stay: Stay {
        if ruling.stay.bears_on(stay) and is_in_force(ruling, time, history.policy) {
          history.warnings.is_ignored(ruling.strike().place, stay, time)
        }
      }
    }
  }

  claim every place: Place {
    every time: Moment {
      if history.warnings.has_live(place, time) {
        any _, ruling in history.rulings {
          ruling.strike().place == place and is_live(ruling, time, history.policy)
        }
      }
    }
  }

  claim every place: Place {
    every time: Moment {
      every stay: Stay {
        if history.warnings.is_ignored(place, stay, time) {
          any _, ruling in history.rulings {
            ruling.strike().place == place
              and ruling.stay.bears_on(stay)
              and is_in_force(ruling, time, history.policy)
          }
        }
      }
    }
  }
}

// The History's claims about rungs and warnings, for fields that have just been changed.
spec fn are_consistent(rulings: Map<Text, Ruling>, warnings: Warnings, policy: Policy) -> Bool {
  (every _, ruling in rulings {
    is_rung_for(ruling.removal, ruling.stay, ruling.rung, rulings, policy)
  }) and are_listed(rulings, warnings, policy.burst_window)
}

proof fn an_unwarned_ruling_changes_nothing(
  before: History,
  rulings: Map<Text, Ruling>,
  post: Text,
) {
  require not before.rulings.has(post)
  require every other: Text {
    other == post or rulings.get(other) == before.rulings.get(other)
  }

  require rulings.get(post) is some(added)
    and added.warned_at is none
    and is_rung_for(added.removal, added.stay, added.rung, before.rulings, before.policy)

  claim are_consistent(rulings, before.warnings, before.policy)

  prove every name, ruling in before.rulings { rulings.get(name) == ruling }
  prove every _, each in rulings {
    is_rung_for(each.removal, each.stay, each.rung, rulings, before.policy)
  } by {
    rung_stays(each, before.rulings, rulings, before.policy)
  }
}

proof fn rung_stays(
  ruling: Ruling,
  before: Map<Text, Ruling>,
  rulings: Map<Text, Ruling>,
  policy: Policy,
) {
  require is_rung_for(ruling.removal, ruling.stay, ruling.rung, before, policy)
  require every post, each in before { rulings.get(post) == each }
  require every post, each in rulings { each.warned_at is none or before.get(post) == each }

  claim is_rung_for(ruling.removal, ruling.stay, ruling.rung, rulings, policy)
}

proof fn facts_grow(history: History, before: History, post: Text) {
  require history.rulings.keys() == before.rulings.keys() + [post], not before.rulings.has(post)
  require every other: Text {
    other == post or history.rulings.get(other) == before.rulings.get(other)
  }

  claim history.rulings.get(post) is some(added)
    and history.facts() == before.facts() + [added.fact()]

  prove history.rulings.key_at(before.rulings.size) == post
  prove every at in 0..before.rulings.size {
    history.rulings.value_at(at) == before.rulings.value_at(at)
  } by {
    prove history.rulings.key_at(at) == before.rulings.key_at(at)
  }
}

// The two differ only in this post's ruling, which is for the same removal in the same place.
spec fn differ_in(rulings: Map<Text, Ruling>, before: Map<Text, Ruling>, post: Text) -> Bool {
  rulings.keys() == before.keys()
    and (every other: Text { other == post or rulings.get(other) == before.get(other) })
    and rulings.get(post) is some(ruling)
    and before.get(post) is some(was)
    and ruling.removal == was.removal
    and ruling.stay == was.stay
    and ruling.rung == was.rung
    and ruling.incident == was.incident
}

proof fn grouping_stays(before: History, rulings: Map<Text, Ruling>, post: Text) {
  require differ_in(rulings, before.rulings, post)

  claim is_grouped(rulings.values(), before.incidents, before.policy)
  claim every at in 0..rulings.size {
    rulings.key_at(at) == before.rulings.key_at(at)
      and rulings.value_at(at).removal == before.rulings.value_at(at).removal
  }

  prove every at in 0..rulings.size { rulings.key_at(at) == before.rulings.key_at(at) }
  prove offenses(rulings.values()) == offenses(before.rulings.values())
}

// Every removed post was made before the warning, so none of them ignores it.
proof fn a_warning_moves_no_post(
  before: History,
  rulings: Map<Text, Ruling>,
  warnings: Warnings,
  post: Text,
  delivered_at: Moment,
) {
  require differ_in(rulings, before.rulings, post), before.has_no_removal_after(delivered_at)
  require rulings[post].former == before.rulings[post].former,
    rulings[post].expiry == before.rulings[post].expiry
  require if rulings[post].warned_at == before.rulings[post].warned_at {
    identical(warnings, before.warnings)
  } else {
    before.rulings[post].warned_at is none
      and rulings[post].warned_at == delivered_at
      and warnings.adds(rulings[post].strike(), before.warnings, before.policy.burst_window)
  }

  claim are_consistent(rulings, warnings, before.policy)
  claim is_grouped(rulings.values(), before.incidents, before.policy)

  grouping_stays(before, rulings, post)
  ruling = rulings[post]
  was = before.rulings[post]
  prove every name, each in before.rulings { name == post or rulings.get(name) == each }
  unfold are_listed(before.rulings, before.warnings, before.policy.burst_window)
  prove every _, each in rulings {
    ignores(each.removal, each.stay, ruling, before.policy)
      == ignores(each.removal, each.stay, was, before.policy)
  }
}

// The post is where it was, and has left the same categories.
spec fn stays(ruling: Ruling, was: Ruling) -> Bool {
  ruling.removal == was.removal
    and ruling.warned_at == was.warned_at
    and ruling.former.size == was.former.size
    and every at in 0..was.former.size { ruling.former[at].category == was.former[at].category }
}

spec fn has_left(ruling: Ruling, was: Ruling) -> Bool {
  ruling.removal.posted_at == was.removal.posted_at
    and ruling.removal.category != was.removal.category
    and ruling.former.size == was.former.size + 1
    and ruling.former[was.former.size].category == was.removal.category
    and every at in 0..was.former.size { ruling.former[at].category == was.former[at].category }
}

// Each post is in the other history too, though it may have been moved since. No warning bears on a
// post that stays, unless it did before.
spec fn rests_on(history: History, other: History) -> Bool {
  identical(history.policy, other.policy)
    and (every post, ruling in history.rulings {
      other.rulings.get(post) is some(was) and (stays(ruling, was) or has_left(ruling, was))
    })
    and every first, first_ruling in history.rulings {
      every second, second_ruling in history.rulings {
        if stays(second_ruling, other.rulings[second])
            and first_ruling.stay.bears_on(second_ruling.stay) {
          stays(first_ruling, other.rulings[first])
            and other.rulings[first].stay.bears_on(other.rulings[second].stay)
        }
      }
    }
}

// Nothing but the standing rulings has any say in the ladder. So it makes no difference whether
// there were others, which have been overturned.
pub proof fn facts_decide_the_ladder(a: History, b: History) {
  require identical(a.policy, b.policy), are_alike(a.facts(), b.facts())

  claim a.has_same_ladder(b)

  alike_histories_rest_on_each_other(a, b)
  prove every at in 0..a.rulings.size {
    a.rulings.value_at(at).rung == b.rulings.value_at(at).rung
      and a.rulings.value_at(at).expiry == b.rulings.value_at(at).expiry
  } by {
    post = a.rulings.key_at(at)
    prove a.facts()[at].removal == b.facts()[at].removal
    prove b.rulings.key_at(at) == post
    no_harsher(a, b, post)
    no_harsher(b, a, post)
  }

  prove offenses(a.rulings.values()) == offenses(b.rulings.values())
}

proof fn alike_histories_rest_on_each_other(a: History, b: History) {
  require identical(a.policy, b.policy), are_alike(a.facts(), b.facts())

  claim rests_on(a, b) and rests_on(b, a)

  prove every at in 0..a.rulings.size {
    a.rulings.key_at(at) == b.rulings.key_at(at)
      and stays(a.rulings.value_at(at), b.rulings.value_at(at))
  } by {
    prove a.facts()[at].removal == b.facts()[at].removal
  }
}

proof fn fewer_rulings_are_no_harsher(fewer: History, whole: History) {
  require identical(fewer.policy, whole.policy)
  require every post, ruling in fewer.rulings {
    whole.rulings.get(post) is some(was) and ruling.fact() == was.fact()
  }

  claim fewer.is_no_harsher_than(whole)

  resting_is_no_harsher(fewer, whole)
}

proof fn a_move_is_no_harsher(moved: History, before: History, posts: Set<Text>, category: Text) {
  require identical(moved.policy, before.policy)
  require every post, ruling in moved.rulings {
    before.rulings.get(post) is some(was)
      and ruling.fact() == after_move(was.fact(), posts, category, before.moves.size + 1)
      and not (posts.has(post) and was.removal.category == category)
  }

  claim moved.is_no_harsher_than(before)

  prove every post, ruling in moved.rulings {
    was = before.rulings[post]
    if posts.has(post) { has_left(ruling, was) } else { stays(ruling, was) }
  }

  resting_is_no_harsher(moved, before)
}

proof fn resting_is_no_harsher(history: History, other: History) {
  require rests_on(history, other)

  claim history.is_no_harsher_than(other)

  prove every post, ruling in history.rulings { is_no_harsher(ruling, other.rulings[post]) } by {
    no_harsher(history, other, post)
  }
}

spec fn is_no_harsher(ruling: Ruling, was: Ruling) -> Bool {
  (ruling.rung <= was.rung or ruling.removal.category != was.removal.category)
    and not is_later(ruling.expiry, was.expiry)
}

proof fn no_harsher(history: History, other: History, post: Text) {
  require rests_on(history, other), history.rulings.has(post)
  decreases history.rulings[post].removal.posted_at.micros() + (1 << 59)

  claim is_no_harsher(history.rulings[post], other.rulings[post])

  ruling = history.rulings[post]
  prove every name, earlier in history.rulings {
    if earlier.removal.posted_at < ruling.removal.posted_at {
      is_no_harsher(earlier, other.rulings[name])
    }
  } by {
    no_harsher(history, other, name)
  }

  if stays(ruling, other.rulings[post]) { no_higher(history, other, post) }
  ends_no_later(history, other, post)
}

// The warning that puts a post on its rung is about an earlier post. That one was no lower before,
// and its strike was no shorter, so the warning was ignored then too.
proof fn no_higher(history: History, other: History, post: Text) {
  require rests_on(history, other), history.rulings.has(post)
  require stays(history.rulings[post], other.rulings[post])
  require every name, earlier in history.rulings {
    if earlier.removal.posted_at < history.rulings[post].removal.posted_at {
      is_no_harsher(earlier, other.rulings[name])
    }
  }

  claim history.rulings[post].rung <= other.rulings[post].rung

  ruling = history.rulings[post]
  was = other.rulings[post]
  prove every name, earlier in history.rulings {
    if ignores(ruling.removal, ruling.stay, earlier, history.policy) {
      ignores(was.removal, was.stay, other.rulings[name], other.policy)
        and earlier.rung <= other.rulings[name].rung
    }
  } by {
    prove stays(earlier, other.rulings[name]) and other.rulings[name].stay.bears_on(was.stay)
  }
}

proof fn ends_no_later(history: History, other: History, post: Text) {
  require identical(history.policy, other.policy)
  require history.rulings.get(post) is some(ruling)
    and other.rulings.get(post) is some(was)
    and ((stays(ruling, was) and ruling.rung <= was.rung) or has_left(ruling, was))

  claim not is_later(history.rulings[post].expiry, other.rulings[post].expiry)

  ruling = history.rulings[post]
  was = other.rulings[post]
  lower = if has_left(ruling, was) { 1 } else { ruling.rung }
  lasts_no_longer(other.policy.ladders[was.removal.category], lower, was.rung)
  if was.expiry is :at(time) { prove has_expired(ruling, time, history.policy) }
}

proof fn lasts_no_longer(ladder: Ladder, lower: Int, higher: Int) {
  require 1 <= lower <= higher <= ladder.size
  decreases higher - lower

  claim if ladder[higher - 1].expires_after is some(longer) {
    ladder[lower - 1].expires_after is some(length) and length <= longer
  }

  if lower < higher { lasts_no_longer(ladder, lower, higher - 1) }
}
