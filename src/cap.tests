import random
import ./events { Event, Removed }
import ./member { Member }
import ./random_logs { Forum, crowded_forum }
import ./samples { day }

fn record(edit member: Member, event: Event) {
  match event {
    :removed(Removed { at, post, category, posted_at, .. }) =>
      member.remove_post(Removal { post, category, posted_at, removed_at: at })
    :warned(warning) => member.warn(warning.posts, warning.category, warning.at)
    :appeal(appeal) => if appeal.outcome is :granted_in_part(move) {
      member.move_posts(appeal.posts, move.category, appeal.at)
    }
  }
}

// With no ruling overturned, the log is its own clean log, so the cap is the member's own block.
test "a cap, or a shortcut past it, agrees with really recording the log" (seed: u64) {
  var rng = random.new(seed)
  for _ in 0..50 {
    Forum { policy, log } = crowded_forum(edit rng)
    var member = Member(Frozen.of(policy), day(0))
    for event in log {
      record(edit member, event)
      now = event.at()
      limit = member.blocked_until(:posting, now) else :at(now)
      for end in List.filled_by(21, hours => End.at(now + 1h * hours)) + [:permanent] {
        if is_later(end, member.full_term_end(:posting)) { break }
        var cap: Penalty? = none
        found = capped_end(end, edit cap, member.history, :posting, now)
        expect later_of(found, :at(now)) == earlier_of(end, limit)
      }
    }
  }
}
