// The rulings that stand against one member, and the incidents that they make up.
part history/records, history/rungs, history/rebuilding, history/rewinding
part spec/history_rules, proofs/history

import ./block { End, earlier_of, is_later, is_running, later_of }
import ./policy { BurstWindow, Ladder, Policy, Rung, Sanction }
import ./spec/alike { are_alike }
import ./spec/bursts { Offense, fits, grouping, grouping_grows }
import ./spec/facts { Fact, Spell, with_warning }
import ./warnings { Place, Stay, Strike, Warnings }

pub type History {
  pub readonly policy: Frozen<Policy>,
  pub readonly rulings: Map<Text, Ruling>,  // By post, in the order of removal.
  pub readonly incidents: List<Incident>,
  pub readonly moves: List<Moment>,  // When each appeal that moved posts was granted.
  // The incidents whose opening post was made in each slot, so that few are tried for a new post.
  incidents_by_slot: Map<Int, List<Size>>,
  warnings: Warnings,
}
  // Each removed post belongs to one incident, of its own category, rung and time.
  claim every post, ruling in @rulings {
    ruling.removal.post == post
      and ruling.incident < @incidents.size
      and covers(@incidents[ruling.incident], ruling)
  }
  claim every _, ruling in @rulings { is_well_formed(ruling, @moves.size, @policy) }
  claim are_in_order(@moves)
  // Rulings are in the order of their removal.
  claim every later in 0..@rulings.size {
    every earlier in 0..later {
      @rulings.value_at(earlier).removal.removed_at <= @rulings.value_at(later).removal.removed_at
    }
  }
  // So are incidents.
  claim every later in 0..@incidents.size {
    every earlier in 0..later {
      @incidents[earlier].imposed_at <= @incidents[later].imposed_at
    }
  }
  // An incident is no longer than a burst.
  claim every incident in @incidents {
    incident.last_posted_at - incident.first_posted_at <= @policy.burst_window
  }
  // It ends with one of its own posts.
  claim every at, incident in @incidents {
    any _, ruling in @rulings {
      ruling.incident == at and ruling.removal.posted_at == incident.last_posted_at
    }
  }
  // No burst is split needlessly: two incidents on one rung are too far apart to be one.
  claim every later in 0..@incidents.size {
    every earlier in 0..later {
      are_apart(@incidents[earlier], @incidents[later], @policy.burst_window)
    }
  }
  // The incidents are just those that the rulings make up.
  claim is_grouped(@rulings.values(), @incidents, @policy)
  // Each incident is listed in the slot of the post that opened it.
  claim every at, incident in @incidents {
    @rulings.get(incident.opened_by) is some(opener)
      and @incidents_by_slot.get(slot_of(opener.removal.posted_at, @policy.burst_window))
        is some(listed)
      and listed.has(at)
  }
  claim every _, listed in @incidents_by_slot {
    every at in listed { at < @incidents.size }
  }
  // Every sanction comes from a ruling that stands, and runs from the time of that ruling.
  claim every at, incident in @incidents {
    @rulings.get(incident.opened_by) is some(opener)
      and opener.incident == at
      and opener.removal.removed_at == incident.imposed_at
  }
  // The sanction is the one on the incident's rung.
  claim every incident in @incidents {
    @policy.ladders.get(incident.category) is some(ladder)
      and incident.rung <= ladder.size
      and incident.sanction == ladder[incident.rung - 1].sanction
  }
  // A post is above the first rung only if it was made after a warning for the rung below was
  // delivered, about a ruling that stands, and before that strike expired. The next claim implies
  // this, but only through `ignores`. This one doesn't use that, so it would catch a slip there.
  claim every _, ruling in @rulings {
    ruling.rung == 1 or any _, earlier in @rulings {
      earlier.removal.category == ruling.removal.category
        and ruling.rung <= earlier.rung + 1
        and earlier.warned_at is some(delivered)
        and delivered < ruling.removal.posted_at
        and not has_expired(earlier, ruling.removal.posted_at, @policy)
    }
  }
  // Each post is on just the rung that the warnings which it ignored call for.
  claim every _, ruling in @rulings {
    is_rung_for(ruling.removal, ruling.stay, ruling.rung, @rulings, @policy)
  }
  // A ruling's expiry is just when its strike expires.
  claim every _, ruling in @rulings {
    every time: Moment {
      is_running(ruling.expiry, time) == not has_expired(ruling, time, @policy)
    }
  }
  // The listed warnings are just those that were delivered.
  claim are_listed(@rulings, @warnings, @policy.burst_window)

pub fn History.new(take policy: Frozen<Policy>, take moves: List<Moment> = []) -> History {
  proved require are_in_order(moves)

  History {
    policy,
    rulings: Map(),
    incidents: [],
    moves,
    incidents_by_slot: Map(),
    warnings: Warnings(),
  }
}

// Says whether the incident would still be one burst with this post in it. The rungs have to match,
// or a post that was made before a warning would share the sanction for ignoring it.
fn Incident.has_room_for(self, removal: Removal, rung: Rung, window: Duration) -> Bool {
  max(@last_posted_at, removal.posted_at) - min(@first_posted_at, removal.posted_at) <= window
    and @rung == rung
    and @category == removal.category
}

// Time is divided into slots that are just longer than a burst, so two posts of one burst are in
// the same slot or in neighboring ones.
fn slot_of(time: Moment, window: BurstWindow) -> Int {
  time.micros().floor_div(window.micros() + 1)
}

// Finds the incident that has room for a post. If several do, it's the one that was opened last.
fn History.find_burst(self, removal: Removal, rung: Rung) -> Size? {
  claim result
    == @incidents.find_last_where(incident => fits(incident, removal, rung, @policy.burst_window))

  window = @policy.burst_window
  slot = slot_of(removal.posted_at, window)
  nearby = [slot - 1, slot, slot + 1].flat_map(each => @incidents_by_slot.get(each) else [])
  prove every at in 0..@incidents.size {
    if fits(@incidents[at], removal, rung, window) { nearby.has(at) }
  } by {
    opened = @rulings[@incidents[at].opened_by].removal.posted_at
    slots_are_near(opened, removal.posted_at, window)
  }

  nearby.filter(at => @incidents[at].has_room_for(removal, rung, window)).max()
}

// Puts a removed post in an incident. If that's a new incident, returns its sanction.
pub fn History.add(edit self, take removal: Removal) -> Sanction? {
  require not @rulings.has(removal.post)
  require @policy.ladders.has(removal.category)
  proved require removal.posted_at <= removal.removed_at
  proved require @has_no_removal_after(removal.removed_at)

  @add_ruling(removal, Stay { since: @moves.size }, [])
}

fn History.add_ruling(
  edit self,
  take removal: Removal,
  stay: Stay,
  former: [PastStay],
) -> Sanction? {
  require not @rulings.has(removal.post)
  require @policy.ladders.has(removal.category)
  proved require removal.posted_at <= removal.removed_at
  proved require @has_no_removal_after(removal.removed_at)
  proved require stay.since <= @moves.size
  proved require every past in former { is_former(past, removal, @moves.size, @policy) }

  // The post is kept, and no other post moves.
  spec fact = Fact {
    removal: old removal,
    since: stay.since,
    is_moved: stay.is_moved,
    former: spells_of(former),
  }

  claim @rulings.get((old removal).post) is some(ruling) and ruling.fact() == fact
  claim every other: Text {
    other == (old removal).post or @rulings.get(other) == (old @rulings).get(other)
  }

  claim @rulings.keys() == (old @rulings).keys() + [(old removal).post]
  claim @facts() == (old self).facts() + [fact]

  // There's a sanction for each new incident, and for nothing else.
  claim @incidents.size == old @incidents.size + if result is none { 0 } else { 1 }
  claim if result is some(sanction) {
    @incidents.last() is some(opened)
      and opened.sanction == sanction
      and opened.opened_by == (old removal).post
      and opened.imposed_at == (old removal).removed_at
  }

  // No earlier sanction changes.
  claim every at, earlier in old @incidents {
    @incidents[at].sanction == earlier.sanction
      and @incidents[at].imposed_at == earlier.imposed_at
      and @incidents[at].opened_by == earlier.opened_by
  }

  post = removal.post
  rung = @rung_for(removal, stay)
  expiry = @expiry_for(removal, rung, former)
  spec before = offenses(@rulings.values())
  spec offense = Offense { removal, rung }
  spec expected = grouping(before, @policy).with_offense(offense, @policy)
  proof grouping_grows(before, offense, @policy)
  if @find_burst(removal, rung) is some(at) {
    edit incident = @incidents[at]
    incident.first_posted_at = min(incident.first_posted_at, removal.posted_at)
    incident.last_posted_at = max(incident.last_posted_at, removal.posted_at)
    @rulings[post] = Ruling { removal, stay, rung, expiry, incident: at, former }
    prove offenses(@rulings.values()) == before + [offense]
    prove @incidents == expected.incidents
    proof an_unwarned_ruling_changes_nothing(old self, @rulings, fact.removal.post)
    return none
  }

  slot = slot_of(removal.posted_at, @policy.burst_window)
  @incidents_by_slot.get_or_insert(slot, []).push(@incidents.size)
  sanction = @policy.ladders[removal.category][rung - 1].sanction
  @incidents.push(Incident {
    category: removal.category,
    rung,
    sanction,
    opened_by: post,
    imposed_at: removal.removed_at,
    first_posted_at: removal.posted_at,
    last_posted_at: removal.posted_at,
  })

  @rulings[post] = Ruling { removal, stay, rung, expiry, incident: @incidents.size - 1, former }
  prove offenses(@rulings.values()) == before + [offense]
  prove @incidents == expected.incidents
  proof an_unwarned_ruling_changes_nothing(old self, @rulings, fact.removal.post)
  sanction
}

// Records that a warning about a post was delivered. A reminder only matters after a move, and a
// warning that gives another category than the ruling's changes nothing.
pub fn History.warn(edit self, post: Str, delivered_at: Moment, category: Text? = none) {
  require @rulings.has(post)
  proved require @has_no_removal_after(delivered_at)

  claim @facts() == with_warning((old self).facts(), [post], category, delivered_at)
  claim @rulings.keys() == (old @rulings).keys()
  claim every other: Text {
    other == post or @rulings.get(other) == (old @rulings).get(other)
  }

  claim @rulings.get(post) is some(ruling)
    and ruling.fact() == (old @rulings)[post].fact().warned([post], category, delivered_at)
  claim @keeps_rungs_of(old self)

  edit ruling = @rulings[post]
  if category is none and ruling.warned_in_general_at is none {
    ruling.warned_in_general_at = delivered_at
  }

  if ruling.warned_at is none and (category is none or category == ruling.removal.category) {
    ruling.warned_at = delivered_at
    @warnings.add(ruling.strike(), @policy.burst_window)
  }

  proof a_warning_moves_no_post(old self, @rulings, @warnings, post, delivered_at)
}
