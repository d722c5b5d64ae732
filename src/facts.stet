// What a log says about one member's rulings, before any rung or incident is worked out. It's only
// for claims.
import ./history { Removal }

// A removal that stands, and when a warning about it was first delivered.
pub spec data Fact { removal: Removal, warned_at: Moment? }

pub spec fn Fact.warned(self, posts: [Text], at: Moment) -> Fact {
  if @warned_at is none and posts.has(@removal.post) {
    Fact { ..self, warned_at: at }
  } else {
    self
  }
}

pub spec fn with_warning(facts: [Fact], posts: [Text], at: Moment) -> List<Fact> {
  facts.map(fact => fact.warned(posts, at))
}

pub spec fn without_posts(facts: [Fact], posts: [Text]) -> List<Fact> {
  facts.filter(fact => not posts.has(fact.removal.post))
}
