// The words that a Ledger's claims use.
part of ledger

internal spec fn Ledger.facts_of(self, name: Str) -> List<Fact> {
  if @members.get(name) is some(member) { member.history.facts() } else { [] }
}

internal spec fn Ledger.moves_of(self, name: Str) -> Int {
  if @members.get(name) is some(member) { member.history.moves.size } else { 0 }
}

spec fn Ledger.rulings_of(self, name: Str) -> List<Ruling> {
  if @members.get(name) is some(member) { member.history.present_rulings() } else { [] }
}

spec fn Ledger.incidents_of(self, name: Str) -> List<Incident> {
  if @members.get(name) is some(member) { member.history.incidents } else { [] }
}

spec fn Ledger.is_blocked(self, name: Str, feature: Feature, time: Moment) -> Bool {
  @members.get(name) is some(member) and member.is_blocked(feature, time)
}

spec fn Ledger.served(self, name: Str, feature: Feature, time: Moment) -> Int {
  if @members.get(name) is some(member) { member.served(feature, time) } else { 0 }
}

spec fn Ledger.credits_of(self, name: Str, feature: Feature) -> Credits {
  if @members.get(name) is some(member) { member.credits_for(feature) } else { Credits() }
}

spec fn stands(members: Map<Text, Member>, name: Str, post: Str) -> Bool {
  members.get(name) is some(member) and member.history.rulings.has(post)
}

spec fn stands_in(members: Map<Text, Member>, name: Str, post: Str, category: Str) -> Bool {
  members.get(name) is some(member)
    and member.history.rulings.get(post) is some(ruling)
    and ruling.removal.category == category
}

spec fn has_won_appeal(members: Map<Text, Member>, name: Str, post: Str) -> Bool {
  members.get(name) is some(member) and member.won_on_appeal.has(post)
}

spec fn Ledger.is_in_order(self, name: Str, now: Moment) -> Bool {
  if @members.get(name) is some(member) { member.updated_at <= now } else { true }
}

spec fn Ledger.can_answer(self, name: Str, now: Moment) -> Bool {
  @is_in_order(name, now) and not @holds.has(name)
}

// The name of a post is all that other members have to do with whether an event is valid.
spec fn Ledger.is_valid(self, event: Event) -> Bool {
  @is_in_order(event.member(), event.at()) and match event {
    :removed(removed) => @policy.ladders.has(removed.category)
      and removed.posted_at <= removed.at
      and every name, _ in @members { not stands(@members, name, removed.post) }
    :warned(warned) => {
      if warned.category is some(category) and not @policy.ladders.has(category) { return false }
      every post in warned.posts {
        stands(@members, warned.member, post) or has_won_appeal(@members, warned.member, post)
      }
    }
    :appeal(appeal) => (every post in appeal.posts { stands(@members, appeal.member, post) })
      and if appeal.outcome is :granted_in_part(move) {
        @can_move(appeal.member, appeal.posts, move.category)
      } else {
        true
      }
  }
}

spec fn Ledger.can_move(self, name: Str, posts: [Text], category: Str) -> Bool {
  @policy.ladders.has(category)
    and every post in posts { not stands_in(@members, name, post, category) }
}

// Only an appeal that's granted, in full or in part, changes a post's rung. It never raises one
// that stays in its category, or makes any strike last longer.
spec fn Ledger.has_rungs_after(self, before: Ledger, event: Event) -> Bool {
  was = before.members.get(event.member()) else return true
  member = @members.get(event.member()) else return false
  if event is :appeal(appeal) and appeal.outcome is not :denied {
    member.history.is_no_harsher_than(was.history)
  } else {
    member.history.keeps_rungs_of(was.history)
  }
}

// What an accepted event does to its member's blocks. A granted appeal credits the time served. A
// removal that opens an incident adds its terms in full. Nothing else changes a block or that time.
spec fn Ledger.has_blocks_after(self, before: Ledger, event: Event) -> Bool {
  name = event.member()
  now = event.at()
  if event is :appeal(appeal) and appeal.outcome is not :denied {
    return before.members.get(name) is some(was)
      and @members.get(name) is some(member)
      and member.has_credit_from(was, now)
  }

  every feature: Feature {
    @served(name, feature, now) == before.served(name, feature, now) and every time: Moment {
      if time >= now {
        @is_blocked(name, feature, time)
          == (before.is_blocked(name, feature, time)
            or (event is :removed(removed) and any incident in @incidents_of(name) {
              incident.opened_by == removed.post and restricts(incident, feature, time)
            }))
      }
    }
  }
}

// A post that's removed has none of the credit that was earned before. Only a granted appeal earns
// any, and `has_blocks_after` says how much.
spec fn Ledger.has_credits_after(self, before: Ledger, event: Event) -> Bool {
  every feature: Feature {
    credits = @credits_of(event.member(), feature)
    earlier = before.credits_of(event.member(), feature)
    match event {
      :removed(removed) => credits.leaves_out(removed.post, earlier)
      :warned(_) => identical(credits, earlier)
      :appeal(appeal) => appeal.outcome is not :denied or identical(credits, earlier)
    }
  }
}

// What an accepted event does to the two other things that decide whether the next one is valid,
// and to whether a ruling has ever been overturned in full.
spec fn Ledger.has_noted(self, before: Ledger, event: Event) -> Bool {
  if event is :appeal(appeal) and appeal.outcome is :denied { return identical(self, before) }
  member = @members.get(event.member()) else return false
  had_won = before.members.get(event.member())?.has_won_in_full else false
  wins = event is :appeal(appeal) and appeal.outcome is :granted
  member.updated_at == event.at()
    and member.has_won_in_full == (had_won or wins)
    and every post: Text {
      member.won_on_appeal.has(post)
        == (has_won_appeal(before.members, event.member(), post)
          or (event is :appeal(appeal) and appeal.posts.has(post)))
    }
}
