// A slow model of one member, written from the rules in README.md. It keeps no rungs or incidents,
// and lists every hour in which a feature is blocked. It calls none of the library's logic.
import ./block { End }
import ./events { Appeal, Event }
import ./policy { Feature, Policy, Term }
import ./random_logs { hour, without_overturned }
import ./report { Blocked, IncidentReport, NextOffense }
import ./statuses { no_preview }

// This is after every random event, term and expiry, so only what's permanent lasts until then.
const horizon = 200

// A post's time in a category, with the number of the event that began it.
pub data Spell { category: Text, began: Int }

// A warning that named a post, and gave its category at the time or none.
pub data Notice { hour: Int, category: Text? }

pub data Post {
  id: Text,
  spells: List<Spell>,
  posted: Int,
  removed: Int,
  notices: List<Notice> = [],
  appeals_before: Int,
}

fn Post.spell(self) -> Spell { @spells[@spells.size - 1] }
fn Post.category(self) -> Text { @spell().category }

// The hour of the first warning that counts in the post's category.
fn Post.warned(self) -> Int? {
  @notices.first_where(notice => (notice.category else @category()) == @category())?.hour
}

// What an appeal took off the terms for one feature: the hours that it credited, and all from the
// hour `free` on for the posts that it spared.
data Relief { granted: Int, credit: Int, spared: List<Text> = [], free: Int = horizon }

pub type Model {
  policy: Policy,
  posts: List<Post> = [],
  blocked_hours: List<Set<Int>> = [Set(), Set(), Set()],
  reliefs: List<List<Relief>> = [[], [], []],  // One for each appeal that was won.
  log: List<Event> = [],
}

pub fn Model.new(take policy: Policy) -> Model { Model { policy } }

fn hours(time: Moment) -> Int { (time - hour(0)) / 1h }

// The hour in which the post's strike would expire on this rung of this ladder.
fn Model.expiry_on(self, post: Post, category: Str, rung: Int) -> Int {
  length = @policy.ladders[category][rung - 1].expires_after else return horizon
  post.posted + length / 1h
}

// A strike lasts no longer than a first one in any category that its post has left.
fn Model.expiry(self, post: Post, rung: Int) -> Int {
  limits = post.spells[..post.spells.size - 1].map(left => @expiry_on(post, left.category, 1))
  min(@expiry_on(post, post.category(), rung), limits.min() else horizon)
}

// Only a post that's in the category, and came to it no later, counts against this one.
pub fn Model.rung(self, post: Post) -> Int {
  var rung = 1
  own = post.spell()
  for other in @posts {
    if other.category() == own.category
        and other.spell().began <= own.began
        and other.warned() is some(warned)
        and warned < post.posted
        and post.posted - other.posted > @policy.burst_window / 1h {
      earlier = @rung(other)
      if post.posted < @expiry(other, earlier) { rung = max(rung, earlier + 1) }
    }
  }

  min(rung, @policy.ladders[own.category].size)
}

pub fn Model.incidents(self) -> List<List<Post>> {
  var groups = List<List<Post>>()
  for post in @posts {
    fitting = groups.find_last_where(
      group => group.all(
        other => other.category() == post.category()
          and (other.posted - post.posted).abs() <= @policy.burst_window / 1h
          and @rung(other) == @rung(post)
      )
    )
    if fitting is some(index) { groups[index].push(post) } else { groups.push([post]) }
  }

  groups
}

// The hours for which the incident that this post opened blocks a feature.
fn Model.sentence(self, post: Post, feature: Feature) -> List<Int> {
  sanction = @policy.ladders[post.category()][@rung(post) - 1].sanction
  term: Term = [sanction.posting, sanction.messaging, sanction.uploads][Int(feature)] else return []
  end = if term is :lasts(length) { post.removed + length / 1h } else { horizon }
  List.filled_by(end - post.removed, offset => post.removed + offset)
}

fn Model.deserved_hours(self, feature: Feature) -> Set<Int> {
  Set.of(@incidents().flat_map(group => @sentence(group[0], feature)))
}

// Each appeal since the post's removal takes its credit off the end of what's left to serve, and
// then any hours that it spared.
fn Model.relieved(self, take sentence: List<Int>, post: Post, feature: Feature) -> List<Int> {
  for relief in @reliefs[Int(feature)][post.appeals_before..] {
    if sentence.last() != horizon - 1 {
      for _ in 0..relief.credit {
        if sentence.last() is some(last) and last >= relief.granted { _ = sentence.pop() }
      }
    }

    if relief.spared.has(post.id) { sentence.retain(each => each < relief.free) }
  }

  sentence
}

fn Model.hours_called_for(self, feature: Feature) -> Set<Int> {
  Set.of(@incidents().flat_map(group => @relieved(@sentence(group[0], feature), group[0], feature)))
}

// Credits the hours that were served, not called for and not yet credited. Then frees the member
// from every hour that's no longer called for, or isn't blocked in the other model if there is one.
// Last, spares the posts whose terms would go on.
fn Model.relieve(edit self, appeal: Appeal, before: Model, never_made: Model?, feature: Feature) {
  now = hours(appeal.at)
  at = Int(feature)
  served = @blocked_hours[at].count(each => each < now)
  due = @hours_called_for(feature).count(each => each < now)
  credit = max(served - due - @reliefs[at].sum(relief => relief.credit), 0)
  @reliefs[at].push(Relief { granted: now, credit })

  called_for = @hours_called_for(feature)
  @blocked_hours[at].retain(each => each < now or called_for.has(each))
  if never_made is some(other) {
    @blocked_hours[at].retain(each => each < now or other.blocked_hours[at].has(each))
  }

  free = first_free_hour(@blocked_hours[at], now)
  var spared = List<Text>()
  for model in [before, self] {
    for group in model.incidents() {
      sentence = model.sentence(group[0], feature)
      if @relieved(sentence, group[0], feature).any(each => each >= free) {
        spared.append(group.map(post => post.id))
      }
    }
  }

  for group in @incidents() {
    for post in group.filter(each => appeal.posts.has(each.id)) {
      if @relieved(@sentence(group[0], feature), post, feature).any(each => each >= free) {
        spared.push(post.id)
      }
    }
  }

  @reliefs[at][@reliefs[at].size - 1] = Relief { granted: now, credit, spared, free }
}

fn Model.without_overturned(self) -> Model {
  var other = Model(@policy)
  for event in without_overturned(@log) { other.record(event) }
  other
}

pub fn Model.record(edit self, event: Event) {
  @log.push(event)
  match event {
    :removed(removed) => {
      post = Post {
        id: removed.post,
        spells: [Spell { category: removed.category, began: @log.size }],
        posted: hours(removed.posted_at),
        removed: hours(removed.at),
        appeals_before: @reliefs[0].size,
      }

      @posts.push(post)
      if @incidents().any(group => group == [post]) {
        for feature in Feature.all {
          sentence = @sentence(post, feature)
          @blocked_hours[Int(feature)].extend(sentence)
        }
      }
    }
    :warned(warned) => for edit post in @posts {
      is_about_post =
        warned.posts.has(post.id) and (warned.category else post.category()) == post.category()
      if is_about_post {
        post.notices.push(Notice { hour: hours(warned.at), category: warned.category })
      }
    }
    :appeal(appeal) => {
      before = copy self
      match appeal.outcome {
        :denied => return
        :granted => @posts.retain(post => not appeal.posts.has(post.id))
        :granted_in_part(move) => for edit post in @posts {
          if not appeal.posts.has(post.id) { continue }
          post.spells.push(Spell { category: move.category, began: @log.size })
        }
      }

      never_made: Model? = if @log.any(each => each is :appeal(won) and won.outcome is :granted) {
        @without_overturned()
      } else {
        none
      }

      for feature in Feature.all { @relieve(appeal, before, never_made, feature) }
    }
  }
}

fn first_free_hour(blocked_hours: Set<Int>, now: Int) -> Int {
  var free = now
  while blocked_hours.has(free) { free += 1 }
  free
}

fn end_of(blocked_hours: Set<Int>, now: Moment) -> End? {
  free = first_free_hour(blocked_hours, hours(now))
  if free == horizon { :permanent } else if free == hours(now) { none } else { :at(hour(free)) }
}

pub fn Model.blocked_until(self, feature: Feature, now: Moment) -> End? {
  end_of(@blocked_hours[Int(feature)], now)
}

pub fn Model.blocked(self, now: Moment) -> List<Blocked> {
  Feature.all.filter_map(feature => Blocked {
    feature,
    until: try @blocked_until(feature, now),
    full_term_until: end_of(@deserved_hours(feature), now) else panic("no ruling calls for it"),
  })
}

fn moment_of(number: Int) -> Moment? {
  if number == horizon { none } else { hour(number) }
}

// Goes forward an hour at a time, to find when each rung falls.
pub fn Model.next_offenses(self, now: Moment) -> List<NextOffense> {
  @policy.ladders.filter_map((category, ladder) => {
    strikes = @posts
      .filter(post => post.category() == category and post.warned() is not none)
      .map(post => (@rung(post), @expiry(post, @rung(post))))
    rungs = List.filled_by(horizon - hours(now), offset => {
      unexpired = strikes.filter(((_, expiry)) => hours(now) + offset < expiry)
      min((unexpired.map(((rung, _)) => rung).max() else 0) + 1, ladder.size)
    })

    if rungs[0] == 1 { return none }
    fall = rungs.find_where(rung => rung < rungs[0]).map(offset => now + 1h * offset)
    NextOffense { category, rung: rungs[0], until: fall }
  })
}

// The model previews no appeal. report.tests compares previews with appeals that are granted.
pub fn Model.incident_reports(self) -> List<IncidentReport> {
  @incidents().map(group => IncidentReport {
    category: group[0].category(),
    posts: group.map(post => post.id),
    rung: @rung(group[0]),
    sanction: @policy.ladders[group[0].category()][@rung(group[0]) - 1].sanction,
    imposed_at: hour(group[0].removed),
    warned_at: group.filter_map(post => post.warned()).min().map(first => hour(first)),
    expires_at: moment_of(group.map(post => @expiry(post, @rung(post))).max() else horizon),
    if_overturned: no_preview,
  })
}
