import random
import ./events { Event, Removed }
import ./policy { Sanction }
import ./random_logs { Forum, crowded_forum }
import ./samples { day }

// An incident that blocks posting. Its post is named for the day that it's imposed.
fn incident(start: Int, term: Term) -> Incident {
  Incident {
    category: "spam",
    rung: 1,
    sanction: Sanction { posting: term },
    opened_by: "{start}",
    imposed_at: day(start),
    first_posted_at: day(start),
    last_posted_at: day(start),
  }
}

fn days(start: Int, count: Int) -> Incident { incident(start, :lasts(24h * count)) }

data Posting { block: Block, credits: Credits }

fn Posting.impose(edit self, imposed: Incident) {
  term = imposed.sanction.posting else panic("it blocks posting")
  @credits.note_removal(imposed.opened_by)
  @block.impose(End.of(term, imposed.imposed_at), imposed.imposed_at)
}

fn Posting.new(incidents: [Incident]) -> Posting {
  var posting = Posting { block: Block(day(0)), credits: Credits() }
  for imposed in incidents { posting.impose(imposed) }
  posting
}

// Returns when the block ends, after an appeal on this day leaves these incidents.
fn Posting.appeal(edit self, remaining: [Incident], today: Int) -> End? {
  recompute(edit @block, edit @credits, remaining, :posting, day(today))
  @block.until(day(today))
}

test "a lighter term runs from the original start" {
  var posting = Posting([days(0, 7)])
  expect posting.appeal([days(0, 3)], 2) == :at(day(3))
}

test "time served under an overturned restriction is credited, but only once" {
  var posting = Posting([days(0, 2), days(10, 7)])
  for today in [11, 12] { expect posting.appeal([days(10, 7)], today) == :at(day(15)) }
}

test "time that would have been served anyway earns no credit" {
  var posting = Posting([days(0, 7), days(1, 2)])
  expect posting.appeal([days(0, 7)], 4) == :at(day(7))
}

test "a term that now starts later isn't served twice" {
  var posting = Posting([days(0, 7)])
  expect posting.appeal([days(3, 7)], 4) == :at(day(7))
}

test "credit can't be saved for a later offense, even by a later appeal" {
  var posting = Posting([days(0, 7)])
  expect posting.appeal([], 8) is none
  posting.impose(days(10, 3))
  expect posting.appeal([days(10, 3)], 11) == :at(day(13))
}

test "credit comes back to its own term when a later one is overturned" {
  var posting = Posting([days(0, 2), days(10, 7)])
  expect posting.appeal([days(10, 7)], 11) == :at(day(15))
  posting.impose(days(12, 4))
  expect posting.appeal([days(10, 7), days(12, 4)], 13) == :at(day(16))
  expect posting.appeal([days(10, 7)], 14) == :at(day(15))
}

test "a harsher recomputation leaves the block as it was" {
  var posting = Posting([days(0, 2)])
  expect posting.appeal([each(days(0, 9), incident(0, :permanent))], 1) == :at(day(2))
}

test "credit waits while a permanent restriction stands" {
  var posting = Posting([days(0, 2), days(10, 7), incident(11, :permanent)])
  expect posting.appeal([days(10, 7), incident(11, :permanent)], 12) == :permanent
  expect posting.appeal([days(10, 7)], 13) == :at(day(15))
}

fn Member.record(edit self, event: Event) {
  match event {
    :removed(Removed { at, post, category, posted_at, .. }) =>
      @remove_post(Removal { post, category, posted_at, removed_at: at })
    :warned(warning) => @warn(warning.posts, warning.category, warning.at)
    :appeal(appeal) => if appeal.outcome is :granted_in_part(move) {
      @overturn(appeal.posts, appeal.at, move.category)
    }
  }
}

// With no ruling overturned, the replay should find the member's own block.
test "a replay, or a shortcut past it, agrees with really recording the log" (seed: u64) {
  var rng = random.new(seed)
  for _ in 0..50 {
    Forum { policy, log } = crowded_forum(edit rng)
    var member = Member(Frozen.of(policy), day(0))
    for event in log {
      member.record(event)
      now = event.at()
      limit = member.blocked_until(:posting, now) else :at(now)
      for end in List.filled_by(21, hours => End.at(now + 1h * hours)) + [:permanent] {
        if is_later(end, member.full_term_end(:posting)) { break }
        var replay: Replay? = none
        found = no_later_than_replay(end, edit replay, member.history, :posting, now)
        expect later_of(found, :at(now)) == earlier_of(end, limit)
      }
    }
  }
}
