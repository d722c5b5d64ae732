// A slow model of one member, written from the rules in README.md. It keeps no rungs or incidents,
// and lists every hour in which a feature is blocked. It calls none of the library's logic.
import ./block { End }
import ./events { Event }
import ./policy { Feature, Policy, Term }
import ./random_logs { hour }
import ./report { AppealEffect, Blocked, IncidentReport, NextOffense }

// This is after every random event, term and expiry, so only what's permanent lasts until then.
const horizon = 200

// A post's time in a category, with the number of the event that began it.
pub data Spell { category: Text, began: Int }

// A warning that named a post, and gave its category at the time or none.
pub data Notice { hour: Int, category: Text? }

pub data Post {
  id: Text,
  spells: List<Spell>,
  posted: Int,
  removed: Int,
  notices: List<Notice> = [],
  appeals_before: Int,
}

fn Post.spell(self) -> Spell { @spells[@spells.size - 1] }
fn Post.category(self) -> Text { @spell().category }

// The hour of the first warning that counts in the post's category.
fn Post.warned(self) -> Int? {
  @notices.first_where(notice => (notice.category else @category()) == @category())?.hour
}

// The hours that an appeal credited, by feature.
data Credit { granted: Int, hours: List<Int> }

pub type Model {
  policy: Policy,
  posts: List<Post> = [],
  blocked_hours: List<Set<Int>> = [Set(), Set(), Set()],
  credits: List<Credit> = [],  // One for each appeal that was won.
  event_count: Int = 0,
}

pub fn Model.new(take policy: Policy) -> Model { Model { policy } }

fn hours(time: Moment) -> Int { (time - hour(0)) / 1h }

// The hour in which the post's strike would expire on this rung of this ladder.
fn Model.expiry_on(self, post: Post, category: Str, rung: Int) -> Int {
  length = @policy.ladders[category][rung - 1].expires_after else return horizon
  post.posted + length / 1h
}

// A strike lasts no longer than a first one in any category that its post has left.
fn Model.expiry(self, post: Post, rung: Int) -> Int {
  limits = post.spells[..post.spells.size - 1].map(left => @expiry_on(post, left.category, 1))
  min(@expiry_on(post, post.category(), rung), limits.min() else horizon)
}

// Only a post that's in the category, and came to it no later, counts against this one.
pub fn Model.rung(self, post: Post) -> Int {
  var rung = 1
  own = post.spell()
  for other in @posts {
    if other.category() == own.category
        and other.spell().began <= own.began
        and other.warned() is some(warned)
        and warned < post.posted
        and post.posted - other.posted > @policy.burst_window / 1h {
      earlier = @rung(other)
      if post.posted < @expiry(other, earlier) { rung = max(rung, earlier + 1) }
    }
  }

  min(rung, @policy.ladders[own.category].size)
}

pub fn Model.incidents(self) -> List<List<Post>> {
  var groups = List<List<Post>>()
  for post in @posts {
    fitting = groups.find_last_where(
      group => group.all(
        other => other.category() == post.category()
          and (other.posted - post.posted).abs() <= @policy.burst_window / 1h
          and @rung(other) == @rung(post)
      )
    )
    if fitting is some(index) { groups[index].push(post) } else { groups.push([post]) }
  }

  groups
}

// The hours for which the incident that this post opened blocks a feature.
fn Model.sentence(self, post: Post, feature: Feature) -> List<Int> {
  sanction = @policy.ladders[post.category()][@rung(post) - 1].sanction
  term: Term = [sanction.posting, sanction.messaging, sanction.uploads][Int(feature)] else return []
  end = if term is :lasts(length) { post.removed + length / 1h } else { horizon }
  List.filled_by(end - post.removed, offset => post.removed + offset)
}

fn Model.deserved_hours(self, feature: Feature) -> Set<Int> {
  Set.of(@incidents().flat_map(group => @sentence(group[0], feature)))
}

// Each appeal since the post's removal takes its credit off the end of what's left to serve.
fn Model.credited_sentence(self, post: Post, feature: Feature) -> List<Int> {
  var sentence = @sentence(post, feature)
  if sentence.has(horizon - 1) { return sentence }

  for credit in @credits[post.appeals_before..] {
    for _ in 0..credit.hours[Int(feature)] {
      if sentence.last() is some(last) and last >= credit.granted { _ = sentence.pop() }
    }
  }

  sentence
}

fn Model.hours_called_for(self, feature: Feature) -> Set<Int> {
  Set.of(@incidents().flat_map(group => @credited_sentence(group[0], feature)))
}

// Credits the hours that were served, not called for and not yet credited. Then frees the member
// from every hour that's no longer called for.
fn Model.relieve(edit self, now: Int) {
  earned = Feature.all.map(feature => {
    served = @blocked_hours[Int(feature)].count(each => each < now)
    due = @hours_called_for(feature).count(each => each < now)
    max(served - due - @credits.sum(credit => credit.hours[Int(feature)]), 0)
  })

  @credits.push(Credit { granted: now, hours: earned })
  for feature in Feature.all {
    called_for = @hours_called_for(feature)
    @blocked_hours[Int(feature)].retain(each => each < now or called_for.has(each))
  }
}

pub fn Model.record(edit self, event: Event) {
  @event_count += 1
  match event {
    :removed(removed) => {
      post = Post {
        id: removed.post,
        spells: [Spell { category: removed.category, began: @event_count }],
        posted: hours(removed.posted_at),
        removed: hours(removed.at),
        appeals_before: @credits.size,
      }

      @posts.push(post)
      if @incidents().any(group => group == [post]) {
        for feature in Feature.all {
          sentence = @sentence(post, feature)
          @blocked_hours[Int(feature)].extend(sentence)
        }
      }
    }
    :warned(warned) => for edit post in @posts {
      is_about_post =
        warned.posts.has(post.id) and (warned.category else post.category()) == post.category()
      if is_about_post {
        post.notices.push(Notice { hour: hours(warned.at), category: warned.category })
      }
    }
    :appeal(appeal) => {
      match appeal.outcome {
        :denied => return
        :granted => @posts.retain(post => not appeal.posts.has(post.id))
        :granted_in_part(move) => for edit post in @posts {
          if not appeal.posts.has(post.id) { continue }
          post.spells.push(Spell { category: move.category, began: @event_count })
        }
      }

      @relieve(hours(appeal.at))
    }
  }
}

fn end_of(blocked_hours: Set<Int>, now: Moment) -> End? {
  var free = hours(now)
  while blocked_hours.has(free) { free += 1 }
  if free == horizon { :permanent } else if free == hours(now) { none } else { :at(hour(free)) }
}

pub fn Model.blocked_until(self, feature: Feature, now: Moment) -> End? {
  end_of(@blocked_hours[Int(feature)], now)
}

pub fn Model.blocked(self, now: Moment) -> List<Blocked> {
  Feature.all.filter_map(feature => Blocked {
    feature,
    until: try @blocked_until(feature, now),
    full_term_until: end_of(@deserved_hours(feature), now) else panic("no ruling calls for it"),
  })
}

fn moment_of(number: Int) -> Moment? {
  if number == horizon { none } else { hour(number) }
}

// Goes forward an hour at a time, to find when each rung falls.
pub fn Model.next_offenses(self, now: Moment) -> List<NextOffense> {
  @policy.ladders.filter_map((category, ladder) => {
    strikes = @posts
      .filter(post => post.category() == category and post.warned() is not none)
      .map(post => (@rung(post), @expiry(post, @rung(post))))
    rungs = List.filled_by(horizon - hours(now), offset => {
      unexpired = strikes.filter(((_, expiry)) => hours(now) + offset < expiry)
      min((unexpired.map(((rung, _)) => rung).max() else 0) + 1, ladder.size)
    })

    if rungs[0] == 1 { return none }
    fall = rungs.find_where(rung => rung < rungs[0]).map(offset => now + 1h * offset)
    NextOffense { category, rung: rungs[0], until: fall }
  })
}

// The model previews no appeal. report.tests compares previews with appeals that are granted.
pub const no_preview = AppealEffect { blocks: [], other_posts: [], next_offenses: [] }

pub fn Model.incident_reports(self) -> List<IncidentReport> {
  @incidents().map(group => IncidentReport {
    category: group[0].category(),
    posts: group.map(post => post.id),
    rung: @rung(group[0]),
    sanction: @policy.ladders[group[0].category()][@rung(group[0]) - 1].sanction,
    imposed_at: hour(group[0].removed),
    warned_at: group.filter_map(post => post.warned()).min().map(first => hour(first)),
    expires_at: moment_of(group.map(post => @expiry(post, @rung(post))).max() else horizon),
    if_overturned: no_preview,
  })
}
