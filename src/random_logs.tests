// Random policies and logs. Every time is a whole number of hours, so ties are common.
import random
import ./events { Appeal, Event, Posts, Removed, Warned }
import ./policy { Ladder, Length, Policy, Sanction, Step, Term }
import ./samples { at, denied, granted, moved, removal, warned, warned_for }

pub const names: List<Text> = ["ann", "bob"]
const categories: List<Text> = ["spam", "abuse"]

pub data Forum { policy: Policy, log: List<Event> }

pub fn hour(number: Int) -> Moment { at(1h * number) }

// The first of two choices is the likelier, so that most events bear on each other.
fn pick(edit rng: random.Rng, choices: [Text]) -> Text {
  choices[if rng.below(4) == 0 { 1 } else { 0 }]
}

fn random_term(edit rng: random.Rng) -> Term? {
  roll = rng.below(20)
  if roll < 8 { none } else if roll == 8 { :permanent } else { :lasts(1h * (1 + rng.below(20))) }
}

// A higher rung may well be lighter than a lower one. A third of ladders have no expiry.
fn random_ladder(edit rng: random.Rng) -> Ladder {
  var steps = List<Step>(), expiring_rungs = [0, 1 + rng.below(3), 4][rng.below(3)]
  var hours = 1 + rng.below(24)
  for index in 0..=rng.below(4) {
    sanction = Sanction {
      posting: random_term(edit rng),
      messaging: random_term(edit rng),
      uploads: random_term(edit rng),
    }

    expires_after: Length? = if index < expiring_rungs { 1h * hours } else { none }
    steps.push(Step { sanction, expires_after })
    hours += 4 * rng.below(4)
  }

  steps
}

fn some_of(edit rng: random.Rng, posts: [Text]) -> Posts {
  List.filled_by(1 + rng.below(2), _ => posts[rng.below(posts.size)])
}

pub fn other_category(category: Str) -> Text {
  if category == "spam" { "abuse" } else { "spam" }
}

pub fn random_forum(seed: u64, has_moves: Bool = true) -> Forum {
  var rng = random.new(seed)
  ladders = Map.of(categories, category => (category, random_ladder(edit rng)))
  policy = Policy { burst_window: 1h * rng.below(5), ladders }

  var log = List<Event>(), now = 0
  var ever_removed = Map<Text, List<Text>>(), standing = Map<Text, List<Text>>()
  var restored = List<Text>()  // These can be removed again, even as another member's.
  var category_of = Map<Text, Text>()
  for number in 0..if has_moves { 46 } else { 40 } {
    now += rng.below(4)
    member = pick(edit rng, names)
    edit all_posts = ever_removed.get_or_insert(member, [])
    edit open_posts = standing.get_or_insert(member, [])
    roll = rng.below(if has_moves { 13 } else { 11 })
    if roll < 5 or open_posts.is_empty() {
      is_repeat = not restored.is_empty() and rng.below(3) == 0
      post = if is_repeat { restored.remove(rng.below(restored.size)) } else { "p{number}" }
      category = pick(edit rng, categories)
      posted_at = hour(now - rng.below(8))
      log.push(:removed(Removed { at: hour(now), member, post, category, posted_at }))
      all_posts.push(post)
      open_posts.push(post)
      category_of[post] = category
    } else if roll < 8 {
      posts = some_of(edit rng, all_posts.last_items(4))
      if rng.below(2) == 0 {
        log.push(warned(posts, hour(now), member))
      } else {
        log.push(warned_for(pick(edit rng, categories), posts, hour(now), member))
      }
    } else if roll < 10 {
      posts = some_of(edit rng, open_posts)
      open_posts.retain(post => not posts.has(post))
      for post in posts { _ = restored.push_unique(post) }
      log.push(granted(posts, hour(now), member))
    } else if roll == 10 {
      log.push(denied(some_of(edit rng, open_posts), hour(now), member))
    } else {
      chosen = some_of(edit rng, open_posts)
      category = other_category(category_of[chosen[0]])
      posts = chosen.filter(post => category_of[post] != category)
      for post in posts { category_of[post] = category }
      log.push(moved(posts, category, hour(now), member))
    }
  }

  Forum { policy, log }
}

pub fn Forum.without_expiry(self) -> Forum {
  var lasting = copy self
  for _, edit ladder in lasting.policy.ladders {
    ladder = ladder.map(step => Step { sanction: step.sanction })
  }

  lasting
}

// A short log of ann's with no full grants. Most events have the same time as the last, most posts
// are close to a burst, half the events are moves, and many terms are permanent.
pub fn crowded_forum(edit rng: random.Rng) -> Forum {
  terms: List<Term?> = [none, :permanent, :permanent, :lasts(3h), :lasts(6h), :lasts(20h)]
  ladders = Map.of(categories, category => {
    steps =
      List.filled_by(2, _ => Step { sanction: Sanction { posting: terms[rng.below(terms.size)] } })
    (category, Ladder(steps))
  })

  var log = List<Event>(), now = 0, category_of = Map<Text, Text>()
  for number in 0..12 {
    now += [0, 0, 0, 1, 3][rng.below(5)]
    if number < 2 or rng.below(12) >= number {
      post = "p{number}"
      category = categories[rng.below(2)]
      log.push(removal(post, category, hour(now - rng.below(6)), hour(now)))
      if rng.below(2) == 0 { log.push(warned([post], hour(now))) }
      category_of[post] = category
    } else {
      post = category_of.keys()[rng.below(category_of.size)]
      category = other_category(category_of[post])
      log.push(moved([post], category, hour(now)))
      category_of[post] = category
    }
  }

  Forum { policy: Policy { burst_window: 1h * (1 + rng.below(2)), ladders }, log }
}

// The event as it would be for this member, in a forum that names posts as in `ann/p1`.
fn for_member(event: Event, member: Str) -> Event {
  match event {
    :removed(removed) => :removed(Removed { ..removed, member, post: "{member}/{removed.post}" })
    :warned(warning) =>
      :warned(Warned { ..warning, member, posts: warning.posts.map(post => "{member}/{post}") })
    :appeal(appeal) =>
      :appeal(Appeal { ..appeal, member, posts: appeal.posts.map(post => "{member}/{post}") })
  }
}

fn with_slip(edit rng: random.Rng, event: Event) -> Event {
  at = event.at() + 1h * (rng.below(5) - 2)
  category = ["spam", "abuse", "Spam"][rng.below(3)]
  match event {
    :removed(removed) => :removed(Removed { ..removed, at, category })
    :warned(warning) => :warned(Warned { ..warning, at, category })
    :appeal(appeal) => if appeal.outcome is :granted_in_part(_) {
      moved(appeal.posts, category, at, appeal.member)
    } else {
      :appeal(Appeal { ..appeal, at })
    }
  }
}

// A forum whose log has a few lines that are repeated, altered, moved or put down to cy, who has no
// others. No two members' posts have the same name.
pub fn untidy_forum(seed: u64) -> Forum {
  tidy = random_forum(seed)
  var rng = random.new(~seed), log = copy tidy.log
  for _ in 0..rng.below(8) {
    index = rng.below(log.size)
    extra = match rng.below(8) {
      0 => log.remove(index)
      1 | 2 => with_slip(edit rng, log[index])
      3 => for_member(log[index], "cy")
      else => copy log[index]
    }

    log.insert(rng.below(log.size + 1), extra)
  }

  Forum { policy: tidy.policy, log: log.map(event => for_member(event, event.member())) }
}

fn is_removed(log: [Event], member: Str, post: Str) -> Bool {
  log.any(event => event is :removed(removal) and removal.member == member and removal.post == post)
}

fn wins_appeal(log: [Event], member: Str, post: Str) -> Bool {
  log.any(
    event => event is :appeal(appeal)
      and appeal.outcome is :granted
      and appeal.member == member
      and appeal.posts.has(post)
  )
}

fn never_overturned(posts: Posts, member: Str, kept: [Event], later: [Event]) -> Posts? {
  Posts.of(
    posts.filter(post => is_removed(kept, member, post) and not wins_appeal(later, member, post))
  )
}

// The log with no appeals but moves, and no trace of the rulings that were overturned. A post that
// was removed again keeps that later ruling, and the warnings and moves that came after it.
pub fn without_overturned(log: [Event]) -> List<Event> {
  var kept = List<Event>()
  for index, event in log {
    member = event.member()
    later = log[index..]
    match event {
      :removed(removal) => if not wins_appeal(later, member, removal.post) { kept.push(event) }
      :warned(warning) => if never_overturned(warning.posts, member, kept, later) is some(posts) {
        kept.push(:warned(Warned { ..warning, posts }))
      }
      :appeal(appeal) => if appeal.outcome is :granted_in_part(_)
          and never_overturned(appeal.posts, member, kept, later) is some(posts) {
        kept.push(:appeal(Appeal { ..appeal, posts }))
      }
    }
  }

  kept
}

fn has_denied_appeal(log: [Event]) -> Bool {
  log.any(event => event is :appeal(appeal) and appeal.outcome is :denied)
}

fn removes_a_post_again(log: [Event]) -> Bool {
  posts = log.filter_map(event => if event is :removed(removed) { removed.post } else { none })
  Set.of(posts).size < posts.size
}

test "most random logs have a denied appeal, and a post that's removed again" {
  logs = List.filled_by(20, seed => random_forum(u64(seed)).log)
  expect logs.count(log => has_denied_appeal(log) and removes_a_post_again(log)) > 10
}

test "most random logs move a post more than once" {
  logs = List.filled_by(20, seed => random_forum(u64(seed)).log)
  expect logs.count(log => {
    posts = log.flat_map(
      event => if event is :appeal(appeal) and appeal.outcome is :granted_in_part(_) {
        Set.of(appeal.posts).keys()
      } else {
        []
      }
    )

    Set.of(posts).size < posts.size
  }) > 10
}
