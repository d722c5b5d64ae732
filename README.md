# Community Strikes and Appeals

This is a library for forum moderators who want the same conduct to bring the same consequences. They
supply a policy, and a log of the posts that they removed, the warnings that they delivered and the
appeals that they decided. The library tells each member whether their posting, messaging or uploads
are blocked, until when, and what a successful appeal would change. A small command, `strikes`, drives it.

## The words that it uses

- A **ruling** is a moderator's decision to remove a post for breaking a rule in some **category**, such
  as spam. Each removed post is a **strike** against its author, and the policy may let strikes expire.
- The policy has a **ladder** for each category, and each step on it is a **rung**. A first offense is on
  rung 1, and a member climbs by offending again after a warning.
- A rung's **sanction** says for how long each **feature** is lost. The features are posting, messaging
  and uploads, and each such length is a **term**. A member's terms for one feature make up a **block**.
- A **burst** is one member's posts in one category, all made within the policy's `burst_window` of each
  other. A burst is punished once, as one **incident**.
- An appeal that's granted in full **overturns** its rulings. One that's granted in part **moves** its
  posts to the right category. Either way it's **won**, and time that was wrongly served becomes
  **credit**, which shortens the remaining terms. A ruling **stands** until it's overturned.

## Try it

Run `stet build`, which writes the command to tmp/main. In the example's log, ann has had three spam posts
removed, and has served a day for the third, p3. She's now serving two days for an abusive post.
`status` shows where she stands:

```console
$ tmp/main status example/policy.json example/log.jsonl ann --at 2026-03-11T00:00:00Z
ann, as of 2026-03-11T00:00:00Z
  posting: blocked until 2026-03-12T12:00:00Z
  The next spam offense would be on rung 3 indefinitely.

  Incident 1: spam, rung 1, ruled 2026-03-01T10:00:00Z
    Posts: p1, p2
    Sanction: a warning only
    Warning: delivered 2026-03-01T11:00:00Z
    Strike: never expires
    If overturned:
      posting would be blocked until 2026-03-11T12:00:00Z, instead of until 2026-03-12T12:00:00Z
      post p3 would be on rung 1, instead of 2
      the next spam offense would be on rung 2, instead of 3

  Incident 2: spam, rung 2, ruled 2026-03-03T12:00:00Z
    Posts: p3
    Sanction: no posting for 1d
    Warning: delivered 2026-03-03T12:05:00Z
    Strike: never expires
    If overturned:
      posting would be blocked until 2026-03-11T12:00:00Z, instead of until 2026-03-12T12:00:00Z
      the next spam offense would be on rung 2, instead of 3

  Incident 3: abuse, rung 1, ruled 2026-03-10T12:00:00Z
    Posts: p4
    Sanction: no posting for 2d
    Warning: not yet delivered
    Strike: never expires
    If overturned:
      posting would be restored at once
```

`appeal` previews an appeal against any of a member's posts, and supposes that it's granted in full.
Here the day that ann served for p3 would be credited:

```console
$ tmp/main appeal example/policy.json example/log.jsonl ann p3 --at 2026-03-11T00:00:00Z
If ann won an appeal against p3 at 2026-03-11T00:00:00Z:
  posting would be blocked until 2026-03-11T12:00:00Z, instead of until 2026-03-12T12:00:00Z
  the next spam offense would be on rung 2, instead of 3
```

Leave the name out of `status` to see every member, and add `--json` to either command for one line of
JSON for each answer. Answers are as of `--at`, or else now, and later events are left out. The log can
be `-` for standard input.

The exit code is 1 if the policy, the log or the appeal is refused, or if an answer is held back (see
"Refused lines"). It's 2 for a wrong command line or a file that can't be read, and 3 if output was lost.

## The policy

A policy lists the rungs of each category's ladder. A rung gives a term for any of `posting`, `messaging`
and `uploads`, such as `"12h"`, `"7d"` or `"permanent"`. The rung `{}` is only a warning.

    {"burst_window": "10m", "ladders": {"spam": [{}, {"posting": "1d"}, {"posting": "permanent"}]}}

A rung may also give `expires_after`, as in `{"posting": "1d", "expires_after": "90d"}`. Without it,
that rung's strikes never expire. It has to be a length above zero, and a policy is refused if a rung's
strikes would expire sooner than a lower rung's.

**Any edit of the policy applies to the whole log.** So adding expiry can lower the rungs of old posts,
and lift the blocks that those brought.

## The log

A log has a JSON object on each line, as in example/log.jsonl. Each has a `type`, the RFC 3339 time that
it happened `at`, and a `member`.

| `type` | Other fields |
|-|-|
| `removed` | `post`, `category`, `posted_at` |
| `warned` | `posts`, which the delivered warning was about, and optionally a `category` |
| `appeal` | `posts`, and an `outcome` of `granted`, `denied`, or `granted_in_part` with a `category` |

A post's name has to be unique in the whole forum. While the ruling on ann's `p1` stands, a removal of
bob's `p1` is refused.

A warning that gives a `category` counts only for those of its posts whose ruling stands in that
category when it's delivered. The warning for its other posts is still owed. A category that the policy
doesn't have is refused. **A warning with no category counts for whichever ruling stands on the post,**
even if it was sent about an earlier one that has been overturned, so give the category if you can.

This appeal is granted in part, and moves p1 to spam. The post stays removed, and can be warned about and
appealed again.

    {"type": "appeal", "at": "2026-03-02T10:00:00Z", "member": "ann", "posts": ["p1"], "outcome": "granted_in_part", "category": "spam"}

Such a line is refused if the policy doesn't have that category, or if any of the posts has no standing
ruling against the member or is already in it. If the `category` is missing or null, the line isn't well
formed. The other outcomes ignore that field.

### Refused lines

A line that isn't well formed refuses the whole log. A line after the time that's asked about only has
to be well formed.

A well-formed line that makes no sense is refused by itself, and changes nothing. If it repeats an
accepted line in all of the fields above, it's passed over in silence. Otherwise the member whom it names
is **held back**, which means that nobody gets an answer about them. Everyone else is answered as though
the line weren't there. Standard error gives that member's first refused line in time order:

    strikes: bob is held back by line 9 of the log: post p5 is already removed

A `status` for all members prints the other answers, and then one such line for each member who's held
back, in order of line number.

## The library

Clone this project. Then run this at the top of your own, such as one from `stet new forum tool empty`:

    stet add PATH/TO/THE/CLONE forum/strikes

The library reads no clock and no file, so you don't have to give it any permissions. strikes.stet lists
all that it offers. Start with `Ledger`, which takes one event at a time. This is a whole src/main.stet:

```stet
import forum/strikes { Ledger, Policy, Removed }

fn main() {
  now = Moment.from_seconds(1_800_000_000)
  policy = Policy.parse(`{"burst_window": "10m", "ladders": {"abuse": [{"posting": "2d"}]}}`)
  var ledger = Ledger(policy)
  removal = Removed { at: now, member: "ann", post: "p1", category: "abuse", posted_at: now }
  ledger.record(:removed(removal))

  if ledger.blocked_until("ann", :posting, now) is some(end) {
    Console.print("ann can't post until {end}")
  }

  for change in ledger.preview_appeal("ann", ["p1"], now).blocks {
    if change.after is none { Console.print("an appeal would restore {change.feature.name}") }
  }
}
```

`record` refuses a repeated event, and holds nobody back. A move is an appeal whose outcome is
`:granted_in_part(Move { category })`.

`strikes.replay(policy, log, now)` makes a `Ledger` from the bytes of a whole log. `held_back` then lists
who is held back and why, and every question about them is refused.

`status` returns all that the command shows, as a `Status`. These of its fields, which the JSON has too,
need a word of explanation.

| Field | What it says |
|-|-|
| A block's `full_term_until` | When the standing terms would end if no appeal had shortened them |
| An incident's `warned_at` | The first delivery of a warning that counts in its present category, or null while one is owed |
| An incident's `expires_at` | The latest expiry of its posts, or null for never |
| A status's `next_offenses` | The `category`, `rung` and `until` of each next offense that's above rung 1, in the policy's order |
| A preview's `next_offenses` | The `category`, `before`, `after`, `before_until` and `after_until` of each whose rung or `until` would change |

A next offense's `until` is when its rung would first fall if nothing more were logged. It's null if that
would never happen, as on rung 1.

## How it decides

NOTES.md has the rules that must always hold, and the finer points.

- **Strikes.** A strike expires when its own rung's `expires_after` has passed since the post was made.
  An expired strike stays on the record, is sanctioned in full, and can still be warned about and appealed.
- **Rungs.** A post ignores a warning about an earlier post in its category if it was made after the
  warning was delivered, more than `burst_window` after that post, and before that post's strike
  expired. It goes one rung above the highest warning that it ignores, or else on rung 1. The top rung
  repeats.
- **The next offense** in a category is one rung above the highest strike that has been warned about
  and hasn't expired. The top rung repeats.
- **Incidents.** A removed post joins the latest incident of its category and rung in which all the
  posts would be within `burst_window` of each other. Otherwise it opens a new one, whose sanction
  starts at that removal.
- **Blocks.** Terms run side by side, so a feature is blocked until the latest of their ends.
- **Appeals.** Rungs and incidents are recomputed without the overturned rulings, and the rest keep
  their original times. Each strike lasts as long as its new rung says, so a later post may drop too.
  A block then ends when the last remaining term does, less its credit, and never later than it would
  have. Nor does it end later than in the same log without any of the overturned rulings.
- **Credit.** For each feature, an appeal credits the time that the member was blocked beyond what the
  remaining terms have called for so far, apart from any that's been credited already. That comes off
  the end of each term that's running, and never off one for a post that's removed later.
- **Moves.** A moved post keeps its times, its place in the order of removal, and its warning. It counts
  for nothing on its old ladder, and everything is recomputed as after any other appeal. There are three
  limits on that. A warning that gave a category only counts in that one. The post doesn't count against
  those that were in its new category before the move. And its strike expires when a rung 1 strike would
  in any category that it has left, if that's sooner than its new rung says.
- **Spared terms.** An appeal can leave a term that's longer than the block. Suppose that ann is serving
  one day for spam, and an appeal moves that post to abuse, which costs two. Winning never lengthens a
  block, so she's **spared** the second day. That day is gone for good. It can't keep a later block
  running, and any later credit comes off the day that she does have to serve. Likewise, if an appeal
  cuts a term short, the rest is spared even if the post is later moved back.

## What's proved

The compiler proves these of a `Ledger`, for every policy and every sequence of events. A name in quotes
is a rule under "How it decides".

- **Events.** An event is accepted just if it's in time order for its member, any category that it gives
  is in the policy, and it's one of these:
  - the removal of a post that has been made, and isn't already removed
  - a warning about posts of theirs that were removed
  - an appeal against rulings of theirs that stand, which moves no post to the category that it's in.

  A refused event changes nothing, and nor does a denied appeal. A member's rulings are just those that
  the accepted events leave standing, with the categories and times that those give.
- **Rungs.** Every post is on just the rung that "Rungs" and the three limits in "Moves" say. So it's
  above rung 1 only if a warning was delivered before it was made, about a ruling that now stands in its
  category. That warning gave no other category, and that strike hadn't expired when the post was made.
- **Expiry.** Only an appeal that's won changes the rung of a removed post. An appeal never raises a post
  that stays in its category, or makes any strike last longer. An expiry ends no block.
- **Moves.** A moved post stays removed, in its new category. Its warning no longer raises a post that's
  in its old category, or the next offense there. Its strike expires just when "Moves" says, so no warning
  or ruling in a category that it has left has a say in that.
- **Incidents.** A removed post, moved or not, counts against one member, and is in exactly one incident,
  the one that "Incidents" says. No incident is longer than the burst window, and no two on the same rung
  of a ladder would fit in one.
- **Blocks.** When a removal opens an incident, its sanction is imposed in full. Nothing else starts or
  lengthens a block, even an appeal that leaves an incident with a harsher sanction. A feature is blocked
  only while the term of a standing incident is running, and for all of that time unless the member has
  won an appeal. `blocked_until` says just when the block ends.
- **Appeals.** After an appeal is granted in full, the rungs, expiries, incidents and sanctions are
  those from the same log without the overturned rulings, if that log is accepted too.
- **Credit.** An appeal that's won earns just the credit that "Credit" says, and overlapping terms count
  once. It ends each block when the last remaining term does, less its credit, or when it would have if
  that's sooner. If the member has won an appeal in full and has a moved post, the block is only proved to
  end no later than that. No credit comes off the term for a post that's removed after the appeal that
  earned it.
- **Spared terms.** A feature is blocked just while some term is running, once its credit and its spared
  part are taken off. An appeal only spares time after the end of the block that it leaves, and never
  brings back time that was spared. It's only tested that the right posts are spared, and that all later
  credit comes off the part that's left.
- **Previews.** `preview_appeal` lists just the blocks, rungs and next offenses that granting the
  appeal in full at that time would change. Each next offense is on just the rung that "The next
  offense" says, and its `until` is just when that would first fall.
- **Members.** A member's rungs, incidents and sanctions depend only on the policy, their own standing
  rulings, the warnings about those, and the order in which those were made and moved. An event about
  one member leaves every other's rulings and blocks as they were. It can only take or free the name of
  a post, which decides whether another's removal under that name is accepted.
- **Refused lines.** A member is only held back by a line that names them. `blocked_until`, `status` and
  `preview_appeal` are then refused for that member, and no event lifts that. The first two answer
  anyone else, unless the time is before that member's latest event.
- **Crashes.** `record` and `blocked_until` never panic, short of running out of memory. Elsewhere, any
  arithmetic or index that isn't proved safe is checked at run time.

`stet prove` checks all of this. The claims are on `Ledger` and the types that it holds, and those about
whole logs are in src/promises.stet and src/log_file.stet.

## What's only tested

The proofs begin with a `Policy` and `Event`s, and stop at `blocked_until` and `preview_appeal`.
`stet test --scripts` checks the rest. Its random logs have denied appeals, moves, and posts that are
removed again, and its random ladders have expiry on all, some or none of their rungs.

- **A status** is put together by unproved code. Its blocks, full terms, incidents, warnings, expiries and
  next offenses are compared with a slow model that counts hours, and its previews with appeals that are
  really granted. The model also checks `blocked_until` in every hour, and that each term is applied to
  the right feature, which the proofs take on trust.
- **The log without the overturned rulings** is accepted, and no block ever ends later than it does
  there. The model says just when each does end.
- **A mistaken ruling** that's made and overturned between two won appeals leaves no block longer.
  Overturning one that blocks nothing and affects no other post changes no block.
- **A member's first move** leaves the old ladder just as overturning its posts would. If it moves one
  post, and none of the three limits applies, both ladders are those of a log that had the right category.
- **Reading a log file,** which sorts its lines and leaves out the later ones, is compared with recording
  the same events. On logs with repeated, altered and reordered lines, each member's answer is compared
  with recording their own lines alone. So it's only tested that no warning or appeal is skipped, and that
  a member is held back just by their first refused line that isn't a repeat.
- **Worked examples** test reading the policy and the log, the reason that's given for a refusal, the
  wording, the command, and the three examples above that you can run.

## Speed

A log of a million events for 100,000 members takes about 4 seconds and 900 MB, and `blocked_until` takes
constant time. One member's very long record can be slow, and holds up the command's other answers too.

- A status previews an appeal for each incident, and each appeal goes through all of its member's posts.
  That takes about half a second for 1,000 incidents, and 6 seconds for 3,000.
- Moving 3,000 posts with a line for each takes about 4 seconds, so name many rulings in one appeal.
- If a member's older posts were moved during a term that's still running, a status for 1,000 incidents
  and 100 moves can take 25 seconds.
- A burst of 1,000 posts that were removed and appealed one by one takes about 15 seconds, if a tenth are
  overturned and the rest are moved. That grows with the cube of its size.
