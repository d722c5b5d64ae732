// What a log says about one member's rulings, before any rung or incident is worked out. It's only
// for claims.
import ../events { Event, Removed }
import ../history { Removal }

// A category that a post has left, and the first warning that counted there.
pub spec data Spell { category: Text, warned_at: Moment? }

// A removal that stands, with the category that it's in now. `warned_at` is the first warning that
// counts there, and `warned_in_general_at` is the first that gave no category.
pub spec data Fact {
  removal: Removal,
  since: Int,
  is_moved: Bool = false,
  warned_at: Moment? = none,
  warned_in_general_at: Moment? = none,
  former: List<Spell> = [],
}

// The post wasn't moved into its category after the other arrived.
pub spec fn Fact.bears_on(self, other: Fact) -> Bool { not (@is_moved and @since > other.since) }

pub spec fn Fact.warned(self, posts: [Text], category: Text?, at: Moment) -> Fact {
  if not posts.has(@removal.post) { return self }
  counts_here = category is none or category == @removal.category
  Fact {
    ..self,
    warned_at: if @warned_at is none and counts_here { some(at) } else { @warned_at },
    warned_in_general_at: if @warned_in_general_at is none and category is none {
      some(at)
    } else {
      @warned_in_general_at
    },
  }
}

// A moved post keeps its times, and the warnings that gave no category or gave its new one.
pub spec fn Fact.moved(self, category: Text, number: Int) -> Fact {
  Fact {
    removal: Removal { ..@removal, category },
    since: number,
    is_moved: true,
    warned_at: @former.last_where(spell => spell.category == category)?.warned_at
      else @warned_in_general_at,
    warned_in_general_at: @warned_in_general_at,
    former: @former + [Spell { category: @removal.category, warned_at: @warned_at }],
  }
}

pub spec fn with_move(facts: [Fact], posts: [Text], category: Text, number: Int) -> List<Fact> {
  facts.map(fact => if posts.has(fact.removal.post) { fact.moved(category, number) } else { fact })
}

pub spec fn with_warning(facts: [Fact], posts: [Text], category: Text?, at: Moment) -> List<Fact> {
  facts.map(fact => fact.warned(posts, category, at))
}

pub spec fn without_posts(facts: [Fact], posts: [Text]) -> List<Fact> {
  facts.filter(fact => not posts.has(fact.removal.post))
}

// The facts about the event's own member, once it has happened. They'd had this many moves before.
pub spec fn after_event(facts: [Fact], event: Event, moves: Int) -> List<Fact> {
  match event {
    :removed(removed) => facts + [Fact { removal: removal_of(removed), since: moves }]
    :warned(warned) => with_warning(facts, warned.posts, warned.category, warned.at)
    :appeal(appeal) => match appeal.outcome {
      :granted => without_posts(facts, appeal.posts)
      :granted_in_part(move) => with_move(facts, appeal.posts, move.category, moves + 1)
      :denied => facts
    }
  }
}

pub spec fn is_move(event: Event) -> Bool {
  event is :appeal(appeal) and appeal.outcome is :granted_in_part(_)
}

pub spec fn moves_in(log: [Event], member: Str) -> Int {
  log.count(event => event.member() == member and is_move(event))
}

pub spec fn removal_of(removed: Removed) -> Removal {
  Removal {
    post: removed.post,
    category: removed.category,
    posted_at: removed.posted_at,
    removed_at: removed.at,
  }
}

// The rulings that stand against a member at the end of a log, in the order of their removal.
pub spec fn standing(log: [Event], member: Str) -> List<Fact> {
  opaque
  event = log.last() else return []
  sooner = log[..log.size - 1]
  before = standing(sooner, member)
  if event.member() == member {
    after_event(before, event, moves_in(sooner, member))
  } else {
    before
  }
}

pub proof fn standing_after(log: [Event], event: Event, member: Str) {
  about standing(log + [event], member)
  claim standing(log + [event], member)
    == if event.member() == member {
      after_event(standing(log, member), event, moves_in(log, member))
    } else {
      standing(log, member)
    }
}

// The log has the removal, in this category or in one that an appeal has moved the post out of.
pub spec fn logs_removal(log: [Event], member: Str, removal: Removal) -> Bool {
  any event in log {
    event is :removed(removed)
      and removed.member == member
      and removed.post == removal.post
      and removed.posted_at == removal.posted_at
      and removed.at == removal.removed_at
      and (removed.category == removal.category or logs_move(log, member, removal))
  }
}

spec fn logs_move(log: [Event], member: Str, removal: Removal) -> Bool {
  any event in log {
    event is :appeal(appeal)
      and appeal.member == member
      and appeal.posts.has(removal.post)
      and appeal.outcome is :granted_in_part(move)
      and move.category == removal.category
  }
}

// The log has a warning about the post, which gives this category or none.
pub spec fn logs_warning(
  log: [Event],
  member: Str,
  post: Str,
  category: Text?,
  at: Moment,
) -> Bool {
  any event in log {
    event is :warned(warned)
      and warned.member == member
      and warned.posts.has(post)
      and (warned.category is none or warned.category == category)
      and warned.at == at
  }
}

// Every time in a fact is the time in one of the member's events.
pub proof fn facts_are_logged(log: [Event], member: Str) {
  claim every fact in standing(log, member) { logs_removal(log, member, fact.removal) }
  claim every fact in standing(log, member) {
    if fact.warned_at is some(at) {
      logs_warning(log, member, fact.removal.post, fact.removal.category, at)
    }
  }

  claim every fact in standing(log, member) {
    if fact.warned_in_general_at is some(at) {
      logs_warning(log, member, fact.removal.post, none, at)
    }
  }

  claim every fact in standing(log, member) {
    every spell in fact.former {
      if spell.warned_at is some(at) {
        logs_warning(log, member, fact.removal.post, spell.category, at)
      }
    }
  }

  unfold standing(log, member)
  if log.size > 0 { facts_are_logged(log[..log.size - 1], member) }
}
