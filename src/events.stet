// The entries of a moderation log. In JSON, the field "type" says which kind an entry is.
import format
import json { Json }

pub type Event = removed(Removed) | warned(Warned) | appeal(Appeal)

pub type Id = Text where not it.is_empty(), "can't be empty"
pub type Posts = List<Text> where it.size > 0, "must name at least one post"

// A moderator removed a post for breaking a rule in this category. A post's name has to be unique
// in the whole forum, and not just among its member's posts.
pub data Removed { at: Moment, member: Id, post: Id, category: Text, posted_at: Moment }

// A warning about these removed posts reached the member. If it gives a category, it's only about
// the rulings in that category.
pub data Warned { at: Moment, member: Id, posts: Posts, category: Text? = none }

// An appeal against the rulings on these posts was decided.
pub data Appeal { at: Moment, member: Id, posts: Posts, outcome: Outcome }
pub type Outcome = granted | denied | granted_in_part(Move)
pub Outcome is Json { tag = :member("outcome") }

// The posts stay removed, but belong in this category.
pub data Move { category: Text }

// In JSON, a move's category is written beside the outcome. Any other outcome ignores it.
data AppealLine { at: Moment, member: Id, posts: Posts, outcome: format.Flat<Outcome> }

type EventLine = removed(Removed) | warned(Warned) | appeal(AppealLine)
pub EventLine is Json { tag = :member("type") }

pub Event is StandIn {
  fn stand_in(self) -> EventLine {
    match self {
      :removed(removed) => :removed(removed)
      :warned(warned) => :warned(warned)
      :appeal(Appeal { at, member, posts, outcome }) =>
        :appeal(AppealLine { at, member, posts, outcome: format.Flat(outcome) })
    }
  }

  fn from_stand_in(take line: EventLine) -> Event? {
    match take line {
      :removed(removed) => :removed(removed)
      :warned(warned) => :warned(warned)
      :appeal(AppealLine { at, member, posts, outcome }) =>
        :appeal(Appeal { at, member, posts, outcome: outcome.value })
    }
  }
}

pub fn Event.at(self) -> Moment {
  match self {
    :removed(removed) => removed.at
    :warned(warned) => warned.at
    :appeal(appeal) => appeal.at
  }
}

pub fn Event.member(self) -> Str {
  match self {
    :removed(removed) => removed.member
    :warned(warned) => warned.member
    :appeal(appeal) => appeal.member
  }
}
