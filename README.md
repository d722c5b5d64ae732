# Community Strikes and Appeals

A library that turns a forum's moderation log into warnings and restrictions on posting, messaging
and uploads. It tells each member what's blocked, until when, and what a successful appeal would
change. `strikes` is a small command that drives it.

## The command

`stet build` writes it to tmp/main.

    tmp/main status example/policy.json example/log.jsonl ann --at 2026-03-11T00:00:00Z
    tmp/main status example/policy.json example/log.jsonl --json
    tmp/main appeal example/policy.json example/log.jsonl ann p3 --at 2026-03-11T00:00:00Z

`status` shows one member, or all: their blocks, their incidents, the warnings that they're still
owed, and what overturning each incident would change. `appeal` previews an appeal against any of a
member's posts. The last example prints this, since ann has already served a day for p3:

    If ann won an appeal against p3 at 2026-03-11T00:00:00Z:
      posting would be blocked until 2026-03-11T12:00:00Z, instead of until 2026-03-12T12:00:00Z
      the next spam offense would be on rung 2, instead of 3

Answers are as of `--at`, or else now, and later events are left out. The log can be `-` for standard
input. The exit code is 1 if the policy, the log or the appeal is refused, 2 for a wrong command line
or a file that can't be read, and 3 if output was lost.

**A policy** has a ladder for each category. A rung gives a term for any of `posting`, `messaging` and
`uploads`, such as `"12h"`, `"7d"` or `"permanent"`. The rung `{}` is only a warning.

    {"burst_window": "10m", "ladders": {"spam": [{}, {"posting": "1d"}, {"posting": "permanent"}]}}

**A log** has a JSON object on each line, as in example/log.jsonl. Each has a `type`, the RFC 3339 time
that it happened `at`, and a `member`.

| `type` | Other fields |
|-|-|
| `removed` | `post`, `category`, `posted_at` |
| `warned` | `posts`, which the delivered warning was about |
| `appeal` | `posts`, and an `outcome` of `granted` or `denied` |

A post's name has to be unique in the whole forum. While the ruling on ann's `p1` stands, a removal of
bob's `p1` is refused.

## The library

Start with `Ledger` in src/ledger.stet. It reads no clock and no file. Its answers are the types in
src/report.stet, and `log_file.replay` makes one from a whole log. From a module in src/:

```stet
import ./events { Removed }
import ./ledger { Ledger }
import ./policy { Policy }

test "a removal blocks posting, and an appeal would restore it" {
  now = Moment.from_seconds(1_800_000_000)
  var forum = Ledger(Policy.parse(`{"burst_window": "10m", "ladders": {"abuse": [{"posting": "2d"}]}}`))
  forum.record(:removed(Removed { at: now, member: "ann", post: "p1", category: "abuse", posted_at: now }))
  expect forum.blocked_until("ann", :posting, now) == :at(now + 48h)
  expect forum.preview_appeal("ann", ["p1"], now).blocks[0].after is none
}
```

## How it decides

- **Rungs.** A post ignores a warning about an earlier post in its category if it was made after the
  warning was delivered, and more than `burst_window` after that post. It goes one rung above the
  highest warning that it ignores, or else on rung 1. The top rung repeats.
- **Incidents.** A removed post joins the latest incident of its category and rung in which all the
  posts would be within `burst_window` of each other. Otherwise it opens a new one, whose sanction
  starts at that removal.
- **Blocks.** Restrictions run side by side, so a feature is blocked until the latest of their ends.
- **Appeals.** Rungs and incidents are recomputed without the overturned rulings, and the rest keep
  their original times. A block then ends at the earliest of its old end, its recomputed end, and the
  time when the member has served as much in all as the remaining rulings call for.

## What's proved

- A post is above rung 1 only if it was made after a warning for the rung below, or a higher one, was
  delivered, about a ruling in its category that still stands.
- A removed post is in exactly one incident, on that post's own rung, and no incident is longer than
  the burst window. That a burst isn't split needlessly is only tested.
- A granted appeal takes away the rulings that it names, and no others. A block never runs past the
  term of an incident that a standing ruling opened. That everything else is as if the rulings had
  never been made is only tested.
- Winning an appeal never starts or lengthens a block.
- When a block is recomputed, it ends just as "Appeals" says above, given the time served and the time
  called for. Adding up those two times is only tested.
- A valid event is accepted, and any other is refused and changes nothing.
- An event about one member leaves every other's rulings and blocks as they were.

## What's only tested

Random policies and logs are compared, after every event, with a slow model that counts blocked hours,
and with the same log minus its overturned rulings. That also covers that sanctions are imposed in
full, and that the same conduct brings the same consequences. Previews are compared with appeals that
are really granted. Reading the policy and the log, refusing bad events, the wording and the command
are tested by examples. Overflow and indexes that aren't proved safe are checked at run time.

A log of a million events for 100,000 members takes about 3 seconds and 600 MB. A status previews an
appeal for each incident, so its time grows with the square of one member's record: about half a
second for 1,000 incidents, and 5 seconds for 3,000. `blocked_until` takes constant time.
