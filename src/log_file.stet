// Replays a moderation log that has one event in JSON on each line.
import json
import ./events { Event }
import ./ledger { Hold, Ledger }
import ./policy { Policy }
import ./spec/facts { moves_in, standing }

// A line that isn't well formed.
pub data BadLine { line_number: Int, reason: Text }

pub BadLine is Shown {
  fn text(self) -> Text { "line {@line_number}: {@reason}" }
}

data Line { number: Int, event: Event }

// Returns the ledger as it was at `now`. The lines can be in any order, since logs often get
// merged, but events at the same time are taken in the order of their lines. A line that's refused
// holds back its member, unless it only repeats one that was accepted.
pub fn replay(take policy: Policy, source: [u8], now: Moment) -> Ledger {
  var lines = parse_lines(source)
  lines.retain(line => line.event.at() <= now)
  lines.sort_by(line => line.event.at())
  record_lines(policy, lines)
}

fn record_lines(take policy: Policy, lines: [Line]) -> Ledger {
  // Nobody is held back by a line about another member.
  claim every name, hold in result.holds {
    any line in lines {
      line.number == hold.line_number and line.event.member() == name
    }
  }

  // No line is left out, unless it's a repeat or its member is held back.
  claim any kept: List<Event> { accounts_for(result, lines, kept) }

  var ledger = Ledger(policy), accepted = Set<Event>(), after_refusal = 0
  spec var kept: List<Event> = []
  for index, line in lines {
    invariant every name, hold in ledger.holds {
      any each in lines[..index] {
        each.number == hold.line_number and each.event.member() == name
      }
    }

    invariant accounts_for(ledger, lines[..index], kept)

    invariant every name: Text { ledger.moves_of(name) == moves_in(kept, name) }

    // Every line since the last refusal was accepted.
    invariant 0 <= after_refusal <= index
    invariant every at in after_refusal..index { kept.has(lines[at].event) }
    invariant every event in accepted { kept.has(event) }

    ledger.record(line.event) catch refusal {
      // Accepted lines are only gathered here, so that a log with no refused line pays nothing.
      for earlier in lines[after_refusal..index] {
        if earlier.event.at() == line.event.at() { accepted.add(earlier.event) }
      }

      after_refusal = index + 1
      if not accepted.has(line.event) {
        ledger.hold_back(Hold {
          member: line.event.member(),
          line_number: line.number,
          reason: "{refusal}",
        })
      }

      continue
    }

    spec kept = kept + [line.event]
  }

  prove accounts_for(ledger, lines, kept)
  ledger
}

// The ledger has just the rulings that the kept events leave standing. Those are all from these
// lines, and include every line about a member who isn't held back.
spec fn accounts_for(ledger: Ledger, lines: [Line], kept: [Event]) -> Bool {
  (every name: Text { ledger.facts_of(name) == standing(kept, name) })
    and (every event in kept {
      any line in lines { line.event == event }
    })
    and every line in lines {
      kept.has(line.event) or ledger.holds.has(line.event.member())
    }
}

// A forum may add fields of its own. Ours are required, apart from a warning's category, so a typo
// in any other is still noticed.
fn parse_lines(source: [u8]) -> List<Line> {
  var lines = List<Line>(), number = 0
  for text in source.split('\n') {
    number += 1
    if text.trim().is_empty() { continue }
    event = json.decode_strict<Event>(text, ignores_unknown_names: true) catch e {
      fail BadLine { line_number: number, reason: "{e}" }
    }

    lines.push(Line { number, event })
  }

  lines
}
