// What's proved about whole logs, and not just about one call.
part of ledger

// Records each event in turn, as any caller does. The claims below are about what this returns.
pub fn recorded(policy: Policy, log: [Event]) -> Ledger {
  claim if succeeds { identical(result.policy, Frozen.of(policy)) }
  claim if succeeds {
    every name: Text { result.facts_of(name) == standing(log, name) }
  }

  var ledger = Ledger(policy)
  for at, event in log {
    // The ledger holds just the rulings that the log so far leaves standing.
    invariant every name: Text { ledger.facts_of(name) == standing(log[..at], name) }

    invariant every name: Text { ledger.moves_of(name) == moves_in(log[..at], name) }

    // So the lemma `standing_after` applies.
    prove log[..at + 1] == log[..at] + [event]
    ledger.record(event)
  }

  ledger
}

// A post is never above the first rung unless the log has a warning that reached its member
// strictly before the time at which the log says that it was made. That warning gives the post's
// own category, or none, and its strike hadn't expired by that time.
pub proof fn no_escalation_before_a_warning(policy: Policy, log: [Event], name: Str, post: Str) {
  claim if recorded(policy, log) returns ledger
      and ledger.members.get(name) is some(member)
      and member.history.rulings.get(post) is some(ruling)
      and ruling.rung > 1 {
    ruling.removal.post == post
      and logs_removal(log, name, ruling.removal)
      and any _, earlier in member.history.rulings {
        earlier.removal.category == ruling.removal.category
          and earlier.warned_at is some(delivered)
          and logs_warning(log, name, earlier.removal.post, ruling.removal.category, delivered)
          and delivered < ruling.removal.posted_at
          and not has_expired(earlier, ruling.removal.posted_at, policy)
      }
  }

  facts_are_logged(log, name)
  if recorded(policy, log) returns ledger and ledger.members.get(name) is some(member) {
    prove ledger.facts_of(name) == standing(log, name)
    prove every at in 0..member.history.rulings.size {
      standing(log, name)[at].removal == member.history.rulings.value_at(at).removal
        and standing(log, name)[at].warned_at == member.history.rulings.value_at(at).warned_at
    }

    prove every _, each in member.history.rulings {
      if each.warned_at is some(at) {
        logs_warning(log, name, each.removal.post, each.removal.category, at)
      }
    }
  }
}

// Two members with the same standing rulings are on the same rungs, and have the same incidents and
// sanctions, whatever their names and whatever else is in their forums.
pub proof fn same_conduct_same_ladder(a: Ledger, a_name: Str, b: Ledger, b_name: Str) {
  require identical(a.policy, b.policy), are_alike(a.facts_of(a_name), b.facts_of(b_name))

  claim a.rulings_of(a_name) == b.rulings_of(b_name)
  claim a.incidents_of(a_name) == b.incidents_of(b_name)

  if a.members.get(a_name) is some(one) and b.members.get(b_name) is some(other) {
    facts_decide_the_ladder(one.history, other.history)
  }
}

// If the event at `at` grants an appeal, every member's rungs, incidents and sanctions are those
// from a log that never had the rulings.
pub proof fn as_though_never_made(
  policy: Policy,
  log: [Event],
  at: Size,
  clean_log: [Event],
  name: Str,
) {
  claim if log.get(at) is some(:appeal(appeal))
      and appeal.outcome is :granted
      and clean_log == erased(log[..at], appeal) + log[at + 1..]
      and recorded(policy, log) returns appealed
      and recorded(policy, clean_log) returns clean {
    appealed.rulings_of(name) == clean.rulings_of(name)
      and appealed.incidents_of(name) == clean.incidents_of(name)
  }

  if log.get(at) is some(:appeal(appeal))
      and appeal.outcome is :granted
      and clean_log == erased(log[..at], appeal) + log[at + 1..]
      and recorded(policy, log) returns appealed
      and recorded(policy, clean_log) returns clean {
    appeal_erases(log[..at], appeal, log[at + 1..], name)
    same_conduct_same_ladder(appealed, name, clean, name)
  }
}
