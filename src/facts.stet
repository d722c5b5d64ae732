// What a log says about one member's rulings, before any rung or incident is worked out. It's only
// for claims.
import ./events { Event, Removed }
import ./history { Removal }

// A removal that stands, and when a warning about it was first delivered.
pub spec data Fact { removal: Removal, warned_at: Moment? }

pub spec fn Fact.warned(self, posts: [Text], category: Text?, at: Moment) -> Fact {
  is_named = posts.has(@removal.post) and (category is none or category == @removal.category)
  if @warned_at is none and is_named { Fact { ..self, warned_at: at } } else { self }
}

pub spec fn with_warning(facts: [Fact], posts: [Text], category: Text?, at: Moment) -> List<Fact> {
  facts.map(fact => fact.warned(posts, category, at))
}

pub spec fn without_posts(facts: [Fact], posts: [Text]) -> List<Fact> {
  facts.filter(fact => not posts.has(fact.removal.post))
}

// The facts about the event's own member, once it has happened.
pub spec fn after_event(facts: [Fact], event: Event) -> List<Fact> {
  match event {
    :removed(removed) => facts + [Fact { removal: removal_of(removed), warned_at: none }]
    :warned(warned) => with_warning(facts, warned.posts, warned.category, warned.at)
    :appeal(appeal) => if appeal.outcome is :granted {
      without_posts(facts, appeal.posts)
    } else {
      facts
    }
  }
}

pub spec fn removal_of(removed: Removed) -> Removal {
  Removal {
    post: removed.post,
    category: removed.category,
    posted_at: removed.posted_at,
    removed_at: removed.at,
  }
}

// The rulings that stand against a member at the end of a log, in the order of their removal.
pub spec fn standing(log: [Event], member: Str) -> List<Fact> {
  opaque
  event = log.last() else return []
  before = standing(log[..log.size - 1], member)
  if event.member() == member { after_event(before, event) } else { before }
}

pub proof fn standing_after(log: [Event], event: Event, member: Str) {
  about standing(log + [event], member)
  claim standing(log + [event], member)
    == if event.member() == member {
      after_event(standing(log, member), event)
    } else {
      standing(log, member)
    }
}

pub spec fn logs_removal(log: [Event], member: Str, removal: Removal) -> Bool {
  any event in log {
    event is :removed(removed) and removed.member == member and removal_of(removed) == removal
  }
}

// The log has a warning about the removed post, which doesn't say that it's about another category.
pub spec fn logs_warning(log: [Event], member: Str, removal: Removal, at: Moment) -> Bool {
  any event in log {
    event is :warned(warned)
      and warned.member == member
      and warned.posts.has(removal.post)
      and (warned.category is none or warned.category == removal.category)
      and warned.at == at
  }
}

// Every time in a fact is the time in one of the member's events.
pub proof fn facts_are_logged(log: [Event], member: Str) {
  claim every fact in standing(log, member) { logs_removal(log, member, fact.removal) }
  claim every fact in standing(log, member) {
    if fact.warned_at is some(at) { logs_warning(log, member, fact.removal, at) }
  }

  unfold standing(log, member)
  if log.size > 0 { facts_are_logged(log[..log.size - 1], member) }
}
