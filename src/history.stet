// The rulings that stand against one member, and the incidents that they make up.
part proofs/history

import ./block { End, earlier_of, is_later, is_running, later_of }
import ./policy { BurstWindow, Ladder, Policy, Rung, Sanction }
import ./spec/alike { are_alike }
import ./spec/bursts { Offense, fits, grouping, grouping_grows }
import ./spec/facts { Fact, Spell, with_warning }
import ./warnings { Place, Stay, Strike, Warnings }

// A moderator's decision to remove a post.
pub data Removal { post: Text, category: Text, posted_at: Moment, removed_at: Moment }

// A removal that stands, in the category that it's in now. `incident` is a position in the
// history's incidents.
pub data Ruling {
  removal: Removal,
  stay: Stay,
  rung: Rung,
  expiry: End,
  incident: Size,
  warned_at: Moment? = none,             // The first warning that counts in this category.
  warned_in_general_at: Moment? = none,  // The first that gave no category, and so counts in any.
  former: List<PastStay> = [],           // Oldest first.
}

// A category that a post was moved out of, and the first warning that counted there.
pub data PastStay { category: Text, stay: Stay, warned_at: Moment? }

// An appeal that moved rulings, and those of its posts that are still removed.
pub data StandingMove { number: Size, at: Moment, posts: List<Text> }

// The number of moves that the member had had when the post was removed.
pub fn Ruling.moves_before(self) -> Size { (@former.first()?.stay else @stay).since }

pub fn Ruling.was_removed_before(self, move: StandingMove) -> Bool {
  @removal.removed_at < move.at
    or (@removal.removed_at == move.at and @moves_before() < move.number)
}

fn Ruling.strike(self) -> Strike {
  place = Place { category: @removal.category, rung: @rung }
  Strike {
    place,
    stay: @stay,
    posted_at: @removal.posted_at,
    expiry: @expiry,
    warned_at: @warned_at,
  }
}

// A burst of posts. Its sanction is imposed once, when the first of them to be removed opens it.
pub data Incident {
  category: Text,
  rung: Rung,
  sanction: Sanction,
  opened_by: Text,
  imposed_at: Moment,
  first_posted_at: Moment,
  last_posted_at: Moment,
}

pub type History {
  pub readonly policy: Frozen<Policy>,
  pub readonly rulings: Map<Text, Ruling>,  // By post, in the order of removal.
  pub readonly incidents: List<Incident>,
  pub readonly moves: List<Moment>,  // When each appeal that moved posts was granted.
  // The incidents whose opening post was made in each slot, so that few are tried for a new post.
  incidents_by_slot: Map<Int, List<Size>>,
  warnings: Warnings,
}
  // Each removed post belongs to one incident, of its own category, rung and time.
  claim every post, ruling in @rulings {
    ruling.removal.post == post
      and ruling.incident < @incidents.size
      and covers(@incidents[ruling.incident], ruling)
  }
  claim every _, ruling in @rulings { is_well_formed(ruling, @moves.size, @policy) }
  claim are_in_order(@moves)
  // Rulings are in the order of their removal.
  claim every later in 0..@rulings.size {
    every earlier in 0..later {
      @rulings.value_at(earlier).removal.removed_at <= @rulings.value_at(later).removal.removed_at
    }
  }
  // So are incidents.
  claim every later in 0..@incidents.size {
    every earlier in 0..later {
      @incidents[earlier].imposed_at <= @incidents[later].imposed_at
    }
  }
  // An incident is no longer than a burst.
  claim every incident in @incidents {
    incident.last_posted_at - incident.first_posted_at <= @policy.burst_window
  }
  // It ends with one of its own posts.
  claim every at, incident in @incidents {
    any _, ruling in @rulings {
      ruling.incident == at and ruling.removal.posted_at == incident.last_posted_at
    }
  }
  // No burst is split needlessly: two incidents on one rung are too far apart to be one.
  claim every later in 0..@incidents.size {
    every earlier in 0..later {
      are_apart(@incidents[earlier], @incidents[later], @policy.burst_window)
    }
  }
  // The incidents are just those that the rulings make up.
  claim is_grouped(@rulings.values(), @incidents, @policy)
  // Each incident is listed in the slot of the post that opened it.
  claim every at, incident in @incidents {
    @rulings.get(incident.opened_by) is some(opener)
      and @incidents_by_slot.get(slot_of(opener.removal.posted_at, @policy.burst_window))
        is some(listed)
      and listed.has(at)
  }
  claim every _, listed in @incidents_by_slot {
    every at in listed { at < @incidents.size }
  }
  // Every sanction comes from a ruling that stands, and runs from the time of that ruling.
  claim every at, incident in @incidents {
    @rulings.get(incident.opened_by) is some(opener)
      and opener.incident == at
      and opener.removal.removed_at == incident.imposed_at
  }
  // The sanction is the one on the incident's rung.
  claim every incident in @incidents {
    @policy.ladders.get(incident.category) is some(ladder)
      and incident.rung <= ladder.size
      and incident.sanction == ladder[incident.rung - 1].sanction
  }
  // A post is above the first rung only if it was made after a warning for the rung below was
  // delivered, about a ruling that stands, and before that strike expired.
  claim every _, ruling in @rulings {
    ruling.rung == 1 or any _, earlier in @rulings {
      earlier.removal.category == ruling.removal.category
        and ruling.rung <= earlier.rung + 1
        and earlier.warned_at is some(delivered)
        and delivered < ruling.removal.posted_at
        and not has_expired(earlier, ruling.removal.posted_at, @policy)
    }
  }
  // Each post is on just the rung that the warnings which it ignored call for.
  claim every _, ruling in @rulings {
    is_rung_for(ruling.removal, ruling.stay, ruling.rung, @rulings, @policy)
  }
  // A ruling's expiry is just when its strike expires.
  claim every _, ruling in @rulings {
    every time: Moment {
      is_running(ruling.expiry, time) == not has_expired(ruling, time, @policy)
    }
  }
  // The listed warnings are just those that were delivered.
  claim are_listed(@rulings, @warnings, @policy.burst_window)

spec fn are_in_order(times: [Moment]) -> Bool {
  every later in 0..times.size {
    every earlier in 0..later { times[earlier] <= times[later] }
  }
}

spec fn are_listed(rulings: Map<Text, Ruling>, warnings: Warnings, window: Duration) -> Bool {
  opaque
  every place: Place {
    every time: Moment {
      warnings.has_live(place, time) == (any _, ruling in rulings {
        ruling.strike().place == place and ruling.strike().is_live(time)
      })
        and every stay: Stay {
          warnings.is_ignored(place, stay, time) == any _, ruling in rulings {
            ruling.strike().place == place and ruling.strike().is_ignored(stay, time, window)
          }
        }
    }
  }
}

// A post is made, then removed, and then warned about.
spec fn is_well_formed(ruling: Ruling, moves: Int, policy: Policy) -> Bool {
  Ruling { removal, stay, warned_at, warned_in_general_at, former, .. } = ruling
  removal.posted_at <= removal.removed_at
    and is_after_removal(warned_at, removal)
    and is_after_removal(warned_in_general_at, removal)
    and (warned_in_general_at is none or warned_at is not none)
    and policy.ladders.has(removal.category)
    and stay.since <= moves
    and every past in former { is_former(past, removal, moves, policy) }
}

spec fn is_former(past: PastStay, removal: Removal, moves: Int, policy: Policy) -> Bool {
  is_after_removal(past.warned_at, removal)
    and past.stay.since <= moves
    and policy.ladders.has(past.category)
}

spec fn is_after_removal(warned_at: Moment?, removal: Removal) -> Bool {
  if warned_at is some(delivered) { removal.removed_at <= delivered } else { true }
}

spec fn covers(incident: Incident, ruling: Ruling) -> Bool {
  incident.category == ruling.removal.category
    and incident.rung == ruling.rung
    and incident.first_posted_at <= ruling.removal.posted_at <= incident.last_posted_at
}

spec fn are_apart(a: Incident, b: Incident, window: Duration) -> Bool {
  a.category != b.category
    or a.rung != b.rung
    or a.last_posted_at - b.first_posted_at > window
    or b.last_posted_at - a.first_posted_at > window
}

spec fn offenses(rulings: [Ruling]) -> List<Offense> {
  rulings.map(ruling => Offense { removal: ruling.removal, rung: ruling.rung })
}

spec fn is_grouped(rulings: [Ruling], incidents: [Incident], policy: Policy) -> Bool {
  grouped = grouping(offenses(rulings), policy)
  incidents == grouped.incidents
    and rulings.map(ruling => Int(ruling.incident)) == grouped.positions
}

// Says whether this rung's length has passed by that time, since the post was made.
spec fn has_run_out(
  category: Str,
  rung: Int,
  posted_at: Moment,
  time: Moment,
  policy: Policy,
) -> Bool {
  policy.ladders.get(category) is some(ladder)
    and ladder.get(rung - 1) is some(step)
    and step.expires_after is some(length)
    and posted_at + length <= time
}

// A strike lasts for its own rung's length, and no longer than the first rung's in any category
// that its post has left.
pub spec fn has_expired(strike: Ruling, time: Moment, policy: Policy) -> Bool {
  Removal { category, posted_at, .. } = strike.removal
  has_run_out(category, strike.rung, posted_at, time, policy)
    or any past in strike.former { has_run_out(past.category, 1, posted_at, time, policy) }
}

// The strike has been warned about, and hasn't expired by that time.
spec fn is_live(strike: Ruling, time: Moment, policy: Policy) -> Bool {
  strike.warned_at is not none and not has_expired(strike, time, policy)
}

// A warning is in force after it's delivered, from the end of its own post's burst, until its
// strike expires.
spec fn is_in_force(earlier: Ruling, time: Moment, policy: Policy) -> Bool {
  earlier.warned_at is some(delivered)
    and delivered < time
    and earlier.removal.posted_at + policy.burst_window < time
    and not has_expired(earlier, time, policy)
}

// A post ignores the warning about an earlier one in its category if it's made while that's in
// force, unless that one was moved into the category after it.
spec fn ignores(removal: Removal, stay: Stay, earlier: Ruling, policy: Policy) -> Bool {
  earlier.removal.category == removal.category
    and not (earlier.stay.is_moved and earlier.stay.since > stay.since)
    and is_in_force(earlier, removal.posted_at, policy)
}

// A post is one rung above the highest warning that it ignores, and the top rung repeats.
spec fn is_rung_for(
  removal: Removal,
  stay: Stay,
  rung: Int,
  rulings: Map<Text, Ruling>,
  policy: Policy,
) -> Bool {
  ladder = policy.ladders.get(removal.category) else return false
  1 <= rung <= ladder.size
    and (every _, earlier in rulings {
      if ignores(removal, stay, earlier, policy) { rung >= min(earlier.rung + 1, ladder.size) }
    })
    and (rung == 1 or any _, earlier in rulings {
      ignores(removal, stay, earlier, policy) and rung <= earlier.rung + 1
    })
}

// Says whether the category has a strike on this rung or a higher one, which has been warned about
// and hasn't expired by that time.
spec fn History.has_live_strike(self, category: Str, lowest: Int, time: Moment) -> Bool {
  any _, strike in @rulings {
    strike.removal.category == category and strike.rung >= lowest and is_live(strike, time, @policy)
  }
}

spec fn spells_of(former: [PastStay]) -> List<Spell> {
  former.map(past => Spell { category: past.category, warned_at: past.warned_at })
}

spec fn Ruling.fact(self) -> Fact {
  Fact {
    removal: @removal,
    since: @stay.since,
    is_moved: @stay.is_moved,
    warned_at: @warned_at,
    warned_in_general_at: @warned_in_general_at,
    former: spells_of(@former),
  }
}

pub spec fn History.facts(self) -> List<Fact> { @rulings.values().map(ruling => ruling.fact()) }

// The rulings as they stand, leaving out the moves that brought them there.
pub spec fn History.present_rulings(self) -> List<Ruling> {
  @rulings.values().map(ruling => Ruling { ..ruling, stay: Stay { since: 0 }, former: [] })
}

// The same rulings in the same order, on the same rungs with the same expiries, and in the same
// incidents with the same sanctions.
pub spec fn History.has_same_ladder(self, other: History) -> Bool {
  @present_rulings() == other.present_rulings() and @incidents == other.incidents
}

// Nothing but the standing rulings has any say in the ladder. So it makes no difference whether
// there were others, which have been overturned.
pub proof fn facts_decide_the_ladder(a: History, b: History) {
  require identical(a.policy, b.policy), are_alike(a.facts(), b.facts())

  claim a.has_same_ladder(b)

  alike_histories_rest_on_each_other(a, b)
  prove every at in 0..a.rulings.size {
    a.rulings.value_at(at).rung == b.rulings.value_at(at).rung
      and a.rulings.value_at(at).expiry == b.rulings.value_at(at).expiry
  } by {
    post = a.rulings.key_at(at)
    prove a.facts()[at].removal == b.facts()[at].removal
    prove b.rulings.key_at(at) == post
    no_harsher(a, b, post)
    no_harsher(b, a, post)
  }

  prove offenses(a.rulings.values()) == offenses(b.rulings.values())
}

// Each post is in the other history too, with a strike that's no shorter. If it's in the same
// category there, its rung is no lower.
pub spec fn History.is_no_harsher_than(self, other: History) -> Bool {
  opaque
  every post, ruling in @rulings {
    other.rulings.get(post) is some(was)
      and (ruling.rung <= was.rung or ruling.removal.category != was.removal.category)
      and every time: Moment {
        if has_expired(was, time, other.policy) { has_expired(ruling, time, @policy) }
      }
  }
}

// Each post in the earlier history is still on the same rung.
pub spec fn History.keeps_rungs_of(self, earlier: History) -> Bool {
  every post, ruling in earlier.rulings { @rulings.get(post)?.rung == ruling.rung }
}

pub spec fn History.has_no_removal_after(self, now: Moment) -> Bool {
  every _, ruling in @rulings { ruling.removal.removed_at <= now }
}

pub spec fn History.has_nothing_after(self, now: Moment) -> Bool {
  @has_no_removal_after(now) and every at in @moves { at <= now }
}

pub fn History.new(take policy: Frozen<Policy>, take moves: List<Moment> = []) -> History {
  proved require are_in_order(moves)

  History {
    policy,
    rulings: Map(),
    incidents: [],
    moves,
    incidents_by_slot: Map(),
    warnings: Warnings(),
  }
}

// When the strike for a post on this rung expires.
fn expiry_of(policy: Policy, category: Str, rung: Rung, posted_at: Moment) -> End {
  proved require policy.ladders.get(category) is some(ladder) and rung <= ladder.size

  length = policy.ladders[category][rung - 1].expires_after else return :permanent
  :at(posted_at + length)
}

// A moved strike lasts no longer than a first one would in any category that its post has left. So
// no move lengthens it, and nothing else in those categories has a say.
fn History.expiry_for(self, removal: Removal, rung: Rung, former: [PastStay]) -> End {
  proved require @policy.ladders.get(removal.category) is some(ladder) and rung <= ladder.size
  proved require every past in former { @policy.ladders.has(past.category) }

  claim every time: Moment {
    is_running(result, time)
      == not (has_run_out(removal.category, rung, removal.posted_at, time, @policy)
        or any past in former {
          has_run_out(past.category, 1, removal.posted_at, time, @policy)
        })
  }

  var expiry = expiry_of(@policy, removal.category, rung, removal.posted_at)
  for at, left in former {
    invariant every time: Moment {
      is_running(expiry, time)
        == not (has_run_out(removal.category, rung, removal.posted_at, time, @policy)
          or any past in former[..at] {
            has_run_out(past.category, 1, removal.posted_at, time, @policy)
          })
    }

    expiry = earlier_of(expiry, expiry_of(@policy, left.category, 1, removal.posted_at))
  }

  expiry
}

// When the last of an incident's strikes expires, or none if they never do.
pub fn History.expires_at(self, index: Size) -> Moment? {
  require index < @incidents.size

  claim every time: Moment {
    (result is some(expiry) and expiry <= time) == every _, ruling in @rulings {
      ruling.incident != index or has_expired(ruling, time, @policy)
    }
  }

  var last = @rulings[@incidents[index].opened_by].expiry
  for _, ruling in @rulings {
    invariant any _, each in @rulings { each.incident == index and each.expiry == last }
    invariant every name, each in @rulings {
      _rest.has(name) or each.incident != index or not is_later(each.expiry, last)
    }

    if ruling.incident == index { last = later_of(last, ruling.expiry) }
  }

  last.moment()
}

// One rung above the highest warning that counts, if any does. The top rung repeats.
fn History.rung_above(self, category: Str, highest: Rung?) -> Rung {
  require @policy.ladders.has(category)

  below = highest else return 1
  top = @policy.ladders[category].size
  if below < top { below + 1 } else { top }
}

fn History.rung_for(self, removal: Removal, stay: Stay) -> Rung {
  require @policy.ladders.has(removal.category)

  claim is_rung_for(removal, stay, result, @rulings, @policy)

  proof strikes_are_listed(self)
  @rung_above(
    removal.category,
    @warnings.highest_ignored(removal.category, stay, removal.posted_at),
  )
}

// The rung of an offense that ignores every warning delivered so far, unless its strike has expired
// by now.
pub fn History.next_rung(self, category: Str, now: Moment) -> Rung {
  require @policy.ladders.has(category)

  claim never panics
  claim result <= @policy.ladders[category].size
  claim result == 1 or @has_live_strike(category, result - 1, now)
  claim result == @policy.ladders[category].size or not @has_live_strike(category, result, now)
  spec stay = Stay { since: @moves.size }
  claim every removal: Removal {
    if removal.category == category and every _, earlier in @rulings {
      earlier.removal.category != category
        or ignores(removal, stay, earlier, @policy) == is_live(earlier, now, @policy)
    } {
      is_rung_for(removal, stay, result, @rulings, @policy)
    }
  }

  proof strikes_are_listed(self)
  @rung_above(category, @warnings.highest_live(category, now))
}

// When the next rung would first fall if nothing more were logged, or none if it never would.
pub fn History.next_rung_until(self, category: Str, now: Moment) -> Moment? {
  require @policy.ladders.has(category)

  claim never panics
  claim if result is some(fall) { fall > now }
  claim every time: Moment {
    if time >= now {
      if result is some(fall) and fall <= time {
        @next_rung(category, time) < @next_rung(category, now)
      } else {
        @next_rung(category, time) == @next_rung(category, now)
      }
    }
  }

  rung = @next_rung(category, now)
  if rung == 1 { return none }

  // The top rung is held up by its own strikes, as well as by those on the rung below.
  until = @warnings.last_expiry(category, rung - 1, now)
  proof strikes_are_listed(self)
  prove every time: Moment {
    if time >= now {
      is_running(until, time) == @has_live_strike(category, rung - 1, time)
    }
  }

  prove every time: Moment {
    if time >= now { @next_rung(category, time) <= rung }
  }

  until.moment()
}

// Says whether the incident would still be one burst with this post in it. The rungs have to match,
// or a post that was made before a warning would share the sanction for ignoring it.
fn Incident.has_room_for(self, removal: Removal, rung: Rung, window: Duration) -> Bool {
  max(@last_posted_at, removal.posted_at) - min(@first_posted_at, removal.posted_at) <= window
    and @rung == rung
    and @category == removal.category
}

// Time is divided into slots that are just longer than a burst, so two posts of one burst are in
// the same slot or in neighboring ones.
fn slot_of(time: Moment, window: BurstWindow) -> Int {
  time.micros().floor_div(window.micros() + 1)
}

// Finds the incident that has room for a post. If several do, it's the one that was opened last.
fn History.find_burst(self, removal: Removal, rung: Rung) -> Size? {
  claim result
    == @incidents.find_last_where(incident => fits(incident, removal, rung, @policy.burst_window))

  window = @policy.burst_window
  slot = slot_of(removal.posted_at, window)
  nearby = [slot - 1, slot, slot + 1].flat_map(each => @incidents_by_slot.get(each) else [])
  prove every at in 0..@incidents.size {
    if fits(@incidents[at], removal, rung, window) { nearby.has(at) }
  } by {
    opened = @rulings[@incidents[at].opened_by].removal.posted_at
    slots_are_near(opened, removal.posted_at, window)
  }

  nearby.filter(at => @incidents[at].has_room_for(removal, rung, window)).max()
}

// Puts a removed post in an incident. If that's a new incident, returns its sanction.
pub fn History.add(edit self, take removal: Removal) -> Sanction? {
  require not @rulings.has(removal.post)
  require @policy.ladders.has(removal.category)
  proved require removal.posted_at <= removal.removed_at
  proved require @has_no_removal_after(removal.removed_at)

  @add_ruling(removal, Stay { since: @moves.size }, [])
}

fn History.add_ruling(
  edit self,
  take removal: Removal,
  stay: Stay,
  former: [PastStay],
) -> Sanction? {
  require not @rulings.has(removal.post)
  require @policy.ladders.has(removal.category)
  proved require removal.posted_at <= removal.removed_at
  proved require @has_no_removal_after(removal.removed_at)
  proved require stay.since <= @moves.size
  proved require every past in former { is_former(past, removal, @moves.size, @policy) }

  // The post is kept, and no other post moves.
  spec fact = Fact {
    removal: old removal,
    since: stay.since,
    is_moved: stay.is_moved,
    former: spells_of(former),
  }

  claim @rulings.get((old removal).post) is some(ruling) and ruling.fact() == fact
  claim every other: Text {
    other == (old removal).post or @rulings.get(other) == (old @rulings).get(other)
  }

  claim @rulings.keys() == (old @rulings).keys() + [(old removal).post]
  claim @facts() == (old self).facts() + [fact]

  // There's a sanction for each new incident, and for nothing else.
  claim @incidents.size == old @incidents.size + if result is none { 0 } else { 1 }
  claim if result is some(sanction) {
    @incidents.last() is some(opened)
      and opened.sanction == sanction
      and opened.opened_by == (old removal).post
      and opened.imposed_at == (old removal).removed_at
  }

  // No earlier sanction changes.
  claim every at, earlier in old @incidents {
    @incidents[at].sanction == earlier.sanction
      and @incidents[at].imposed_at == earlier.imposed_at
      and @incidents[at].opened_by == earlier.opened_by
  }

  post = removal.post
  rung = @rung_for(removal, stay)
  expiry = @expiry_for(removal, rung, former)
  spec before = offenses(@rulings.values())
  spec offense = Offense { removal, rung }
  spec expected = grouping(before, @policy).with_offense(offense, @policy)
  proof grouping_grows(before, offense, @policy)
  if @find_burst(removal, rung) is some(at) {
    edit incident = @incidents[at]
    incident.first_posted_at = min(incident.first_posted_at, removal.posted_at)
    incident.last_posted_at = max(incident.last_posted_at, removal.posted_at)
    @rulings[post] = Ruling { removal, stay, rung, expiry, incident: at, former }
    prove offenses(@rulings.values()) == before + [offense]
    prove @incidents == expected.incidents
    proof an_unwarned_ruling_changes_nothing(old self, @rulings, fact.removal.post)
    return none
  }

  slot = slot_of(removal.posted_at, @policy.burst_window)
  @incidents_by_slot.get_or_insert(slot, []).push(@incidents.size)
  sanction = @policy.ladders[removal.category][rung - 1].sanction
  @incidents.push(Incident {
    category: removal.category,
    rung,
    sanction,
    opened_by: post,
    imposed_at: removal.removed_at,
    first_posted_at: removal.posted_at,
    last_posted_at: removal.posted_at,
  })

  @rulings[post] = Ruling { removal, stay, rung, expiry, incident: @incidents.size - 1, former }
  prove offenses(@rulings.values()) == before + [offense]
  prove @incidents == expected.incidents
  proof an_unwarned_ruling_changes_nothing(old self, @rulings, fact.removal.post)
  sanction
}

// Records that a warning about a post was delivered. A reminder only matters after a move, and a
// warning that gives another category than the ruling's changes nothing.
pub fn History.warn(edit self, post: Str, delivered_at: Moment, category: Text? = none) {
  require @rulings.has(post)
  proved require @has_no_removal_after(delivered_at)

  claim @facts() == with_warning((old self).facts(), [post], category, delivered_at)
  claim @rulings.keys() == (old @rulings).keys()
  claim every other: Text {
    other == post or @rulings.get(other) == (old @rulings).get(other)
  }

  claim @rulings.get(post) is some(ruling)
    and ruling.fact() == (old @rulings)[post].fact().warned([post], category, delivered_at)
  claim @keeps_rungs_of(old self)

  edit ruling = @rulings[post]
  if category is none and ruling.warned_in_general_at is none {
    ruling.warned_in_general_at = delivered_at
  }

  if ruling.warned_at is none and (category is none or category == ruling.removal.category) {
    ruling.warned_at = delivered_at
    @warnings.add(ruling.strike(), @policy.burst_window)
  }

  proof a_warning_moves_no_post(old self, @rulings, @warnings, post, delivered_at)
}

// Adds a ruling from another history, and works out its rung and incident afresh. Its warning can
// be added early, since that only applies to posts made after its delivery.
fn History.carry_over(edit self, ruling: Ruling) -> Sanction? {
  proved require is_well_formed(ruling, @moves.size, @policy)
  proved require not @rulings.has(ruling.removal.post)
  proved require @has_no_removal_after(ruling.removal.removed_at)

  claim @facts() == (old self).facts() + [ruling.fact()]
  claim @rulings.get(ruling.removal.post) is some(added) and added.fact() == ruling.fact()
  claim every other: Text {
    other == ruling.removal.post or @rulings.get(other) == (old @rulings).get(other)
  }

  Removal { post, category, .. } = ruling.removal
  sanction = @add_ruling(ruling.removal, ruling.stay, ruling.former)
  if ruling.warned_at is some(delivered_at) { @warn(post, delivered_at, category) }
  if ruling.warned_in_general_at is some(delivered_at) { @warn(post, delivered_at) }
  proof facts_grow(self, old self, post)
  sanction
}

// The history as it would be if these posts had never been removed. A warning about them goes too,
// though one that also named another post still counts for that one.
pub fn History.without(self, posts: Set<Text>) -> History {
  claim identical(result.policy, @policy) and result.moves == @moves
  claim every post: Text {
    result.rulings.has(post) == (@rulings.has(post) and not posts.has(post))
  }

  claim every post, ruling in result.rulings { ruling.fact() == @rulings[post].fact() }

  claim result.facts() == @facts().filter(fact => not posts.has(fact.removal.post))
  claim result.is_no_harsher_than(self) by { fewer_rulings_are_no_harsher(result, self) }

  var rebuilt = History(@policy, copy @moves)
  for at in 0..@rulings.size {
    invariant every kept: Text {
      rebuilt.rulings.has(kept)
        == (@rulings.position(kept) is some(position) and position < at and not posts.has(kept))
    }

    invariant every post, ruling in rebuilt.rulings { ruling.fact() == @rulings[post].fact() }

    invariant rebuilt.facts() == @facts()[..at].filter(fact => not posts.has(fact.removal.post))

    post = @rulings.key_at(at)
    ruling = @rulings.value_at(at)
    prove every kept: Text { (@rulings.position(kept) == at) == (kept == post) }
    spec fact = ruling.fact()
    prove @facts()[..at + 1] == @facts()[..at] + [fact]
    if posts.has(post) { continue }

    _ = rebuilt.carry_over(ruling)
  }

  rebuilt
}

spec fn after_move(fact: Fact, posts: Set<Text>, category: Text, number: Int) -> Fact {
  if posts.has(fact.removal.post) { fact.moved(category, number) } else { fact }
}

// The history with the rulings on these posts in another category.
pub fn History.with_moved(self, posts: Set<Text>, category: Str, now: Moment) -> History {
  require @policy.ladders.has(category)
  proved require every post, ruling in @rulings {
    if posts.has(post) { ruling.removal.category != category }
  }

  proved require every at in @moves { at <= now }

  spec number = @moves.size + 1
  claim identical(result.policy, @policy) and result.moves == @moves + [now]
  claim every post: Text { result.rulings.has(post) == @rulings.has(post) }
  claim every post, ruling in result.rulings {
    ruling.fact() == after_move(@rulings[post].fact(), posts, category, number)
  }

  claim result.facts() == @facts().map(fact => after_move(fact, posts, category, number))
  claim result.is_no_harsher_than(self) by { a_move_is_no_harsher(result, self, posts, category) }

  var moves = copy @moves
  moves.push(now)
  var rebuilt = History(@policy, moves)
  for at in 0..@rulings.size {
    invariant every kept: Text {
      rebuilt.rulings.has(kept) == (@rulings.position(kept) is some(position) and position < at)
    }

    invariant every post, ruling in rebuilt.rulings {
      ruling.fact() == after_move(@rulings[post].fact(), posts, category, number)
    }

    invariant rebuilt.facts()
      == @facts()[..at].map(fact => after_move(fact, posts, category, number))

    post = @rulings.key_at(at)
    ruling = @rulings.value_at(at)
    prove every kept: Text { (@rulings.position(kept) == at) == (kept == post) }
    prove @facts()[..at + 1] == @facts()[..at] + [ruling.fact()]
    if posts.has(post) {
      // A moved ruling is as well formed as it was, in a history with one more move.
      prove is_well_formed(ruling, @moves.size, @policy)
      _ = rebuilt.carry_over(ruling.moved(category, rebuilt.moves.size))
    } else {
      _ = rebuilt.carry_over(ruling)
    }
  }

  rebuilt
}

// A warning that gave a category only counts there, even if the post leaves and comes back.
fn Ruling.moved(self, category: Str, number: Size) -> Ruling {
  claim result.fact() == @fact().moved(category, number)
  claim every policy: Policy {
    if is_well_formed(self, number - 1, policy) and policy.ladders.has(category) {
      is_well_formed(result, number, policy)
    }
  }

  last_time_there = @former.last_where(past => past.category == category)
  Ruling {
    ..self,
    removal: Removal { ..@removal, category },
    stay: Stay { since: number, is_moved: true },
    warned_at: last_time_there?.warned_at else @warned_in_general_at,
    former: @former
      + [PastStay { category: @removal.category, stay: @stay, warned_at: @warned_at }],
  }
}

pub spec fn History.has_moved_post(self) -> Bool {
  any _, ruling in @rulings { not ruling.former.is_empty() }
}

pub spec fn are_in_time_order(moves: [StandingMove], now: Moment) -> Bool {
  every later in 0..moves.size {
    moves[later].at <= now and every earlier in 0..later { moves[earlier].at <= moves[later].at }
  }
}

// The moves of the rulings that stand, in order.
pub fn History.standing_moves(self) -> List<StandingMove> {
  claim @has_moved_post() or result.is_empty()
  claim every now: Moment {
    if @has_nothing_after(now) { are_in_time_order(result, now) }
  }

  var posts_by_number = List.filled(@moves.size + 1, List<Text>())
  for post, ruling in @rulings {
    invariant @has_moved_post() or every posts in posts_by_number { posts.is_empty() }

    if ruling.former.is_empty() { continue }
    for past in ruling.former[1..] { posts_by_number[past.stay.since].push(post) }
    posts_by_number[ruling.stay.since].push(post)
  }

  var moves = List<StandingMove>()
  for index, at in @moves {
    invariant every move in moves {
      @moves.has(move.at) and every later in @moves[index..] { move.at <= later }
    }

    posts = posts_by_number[index + 1]
    if not posts.is_empty() { moves.push(StandingMove { number: index + 1, at, posts }) }
  }

  moves
}

// This history has the first of the other's removals, though maybe in other categories.
pub spec fn History.begins(self, whole: History) -> Bool {
  identical(@policy, whole.policy)
    and @moves == whole.moves
    and @rulings.size <= whole.rulings.size
    and every at in 0..@rulings.size {
      @rulings.key_at(at) == whole.rulings.key_at(at)
        and @rulings.value_at(at).removal.removed_at
          == whole.rulings.value_at(at).removal.removed_at
    }
}

// The history of only this many rulings, each where it was after that many moves.
pub fn History.as_of(self, rulings: Size, moves: Size) -> History {
  proved require rulings <= @rulings.size

  claim result.begins(self) and result.rulings.size == rulings

  var past = History(@policy, copy @moves)
  for at in 0..rulings {
    invariant past.begins(self) and past.rulings.size == at

    _ = past.catch_up(self, moves)
  }

  past
}

// Adds the next of the whole history's rulings, where it was after that many moves. If it opens an
// incident, returns its sanction.
pub fn History.catch_up(edit self, whole: History, moves: Size) -> Sanction? {
  proved require @begins(whole) and @rulings.size < whole.rulings.size

  claim @begins(whole) and @rulings.size == old @rulings.size + 1

  next = whole.rulings.value_at(@rulings.size)
  @carry_over(next.as_of(moves))
}

// The ruling before any move with a higher number. Its rung and expiry are yet to be worked out.
fn Ruling.as_of(self, moves: Size) -> Ruling {
  claim result.removal.post == @removal.post and result.removal.removed_at == @removal.removed_at
  claim every count: Int {
    every policy: Policy {
      if is_well_formed(self, count, policy) { is_well_formed(result, count, policy) }
    }
  }

  if @former.is_empty() or @stay.since <= moves { return self }

  at = @former.find_last_where(past => past.stay.since <= moves) else 0
  PastStay { category, stay, warned_at } = @former[at]
  Ruling {
    ..self,
    removal: Removal { ..@removal, category },
    stay,
    warned_at,
    warned_in_general_at: none,
    former: copy @former[..at],
  }
}
