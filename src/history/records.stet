// What a history holds.
part of history

// A moderator's decision to remove a post.
pub data Removal { post: Text, category: Text, posted_at: Moment, removed_at: Moment }

// A removal that stands, in the category that it's in now. `incident` is a position in the
// history's incidents.
pub data Ruling {
  removal: Removal,
  stay: Stay,
  rung: Rung,
  expiry: End,
  incident: Size,
  warned_at: Moment? = none,             // The first warning that counts in this category.
  warned_in_general_at: Moment? = none,  // The first that gave no category, and so counts in any.
  former: List<PastStay> = [],           // Oldest first.
}

// A category that a post was moved out of, and the first warning that counted there.
pub data PastStay { category: Text, stay: Stay, warned_at: Moment? }

fn Ruling.strike(self) -> Strike {
  place = Place { category: @removal.category, rung: @rung }
  Strike {
    place,
    stay: @stay,
    posted_at: @removal.posted_at,
    expiry: @expiry,
    warned_at: @warned_at,
  }
}

// A burst of posts. Its sanction is imposed once, when the first of them to be removed opens it.
pub data Incident {
  category: Text,
  rung: Rung,
  sanction: Sanction,
  opened_by: Text,
  imposed_at: Moment,
  first_posted_at: Moment,
  last_posted_at: Moment,
}
