# Community Strikes and Appeals

A library that turns a forum's moderation log into warnings and restrictions on posting, messaging
and uploads. It tells each member what's blocked, until when, and what a successful appeal would
change. `strikes` is a small command that drives it.

## The command

`stet build` writes it to tmp/main.

    tmp/main status example/policy.json example/log.jsonl ann --at 2026-03-11T00:00:00Z
    tmp/main status example/policy.json example/log.jsonl --json
    tmp/main appeal example/policy.json example/log.jsonl ann p3 --at 2026-03-11T00:00:00Z

`status` shows one member, or all: their blocks, the rung of their next offense, their incidents and
when those expire, the warnings that they're still owed, and what overturning each incident would
change. `appeal` previews an appeal against any of a member's posts. A preview supposes that it's
granted in full. The last example prints this, since ann has already served a day for p3:

    If ann won an appeal against p3 at 2026-03-11T00:00:00Z:
      posting would be blocked until 2026-03-11T12:00:00Z, instead of until 2026-03-12T12:00:00Z
      the next spam offense would be on rung 2, instead of 3

Answers are as of `--at`, or else now, and later events are left out. The log can be `-` for standard
input. The exit code is 1 if the policy, the log or the appeal is refused or an answer is held back, 2
for a wrong command line or a file that can't be read, and 3 if output was lost.

**A policy** has a ladder for each category. A rung gives a term for any of `posting`, `messaging` and
`uploads`, such as `"12h"`, `"7d"` or `"permanent"`. The rung `{}` is only a warning.

    {"burst_window": "10m", "ladders": {"spam": [{}, {"posting": "1d"}, {"posting": "permanent"}]}}

A rung may also give `expires_after`, as in `{"posting": "1d", "expires_after": "90d"}`. Without it,
that rung's strikes never expire. It has to be a length above zero, and a policy is refused if a rung's
strikes would expire sooner than a lower rung's. **Adding expiry, like any edit of the policy, applies
to the whole log.** So it can lower the rungs of old posts, and lift the blocks that those brought.

**Where a member stands** is in these fields of the JSON, and of the library's answers.

| Field | What it says |
|-|-|
| An incident's `warned_at` | The first delivery of a warning that counts in its present category, or null while one is owed |
| An incident's `expires_at` | The latest expiry of its posts, or null for never |
| A status's `next_offenses` | The `category`, `rung` and `until` of each next offense that's above rung 1, in the policy's order |
| A preview's `next_offenses` | The `category`, `before`, `after`, `before_until` and `after_until` of each whose rung or `until` would change |

`until` is when that rung would first fall if nothing more were logged. It's null if it never would,
and so on rung 1.

**A log** has a JSON object on each line, as in example/log.jsonl. Each has a `type`, the RFC 3339 time
that it happened `at`, and a `member`.

| `type` | Other fields |
|-|-|
| `removed` | `post`, `category`, `posted_at` |
| `warned` | `posts`, which the delivered warning was about, and optionally a `category` |
| `appeal` | `posts`, and an `outcome` of `granted`, `denied`, or `granted_in_part` with a `category` |

**An appeal that's granted in part** moves its posts to the right category. They stay removed, and can
be warned about and appealed again.

    {"type": "appeal", "at": "2026-03-02T10:00:00Z", "member": "ann", "posts": ["p1"], "outcome": "granted_in_part", "category": "spam"}

The line is refused if the policy doesn't have that category, or if any of the posts has no standing
ruling against the member or is already in it. If the `category` is missing or null, the line isn't well
formed. The other outcomes ignore that field. In the library, this outcome is
`:granted_in_part(Move { category })`.

A warning that gives a `category` counts only for those of its posts whose ruling stands in that
category when it's delivered. The warning for its other posts is still owed. A category that the policy
doesn't have is refused. **A warning with no category counts for whichever ruling stands on the post,**
even if it was sent about an earlier one that has been overturned, so give the category if you can.

A post's name has to be unique in the whole forum. While the ruling on ann's `p1` stands, a removal of
bob's `p1` is refused.

**A refused line** changes nothing. If it repeats an accepted line in all of these fields, it's passed
over in silence. Any other holds back the answers about the member whom it names, and everyone else is
answered as though it weren't there. In place of that member's answer, standard error gives their
first refused line in time order:

    strikes: bob is held back by line 9 of the log: post p5 is already removed

`status` for all prints the other answers, and then one such line for each member who's held back, in
order of line number. A line that isn't well formed refuses the whole log. One after the time that's
asked about only has to be well formed.

## The library

Clone this project. Then, at the top of your own, such as one from `stet new forum tool empty`, run

    stet add PATH/TO/THE/CLONE forum/strikes

It needs no grants, as it reads no clock and no file. strikes.stet lists all that it offers. Start with
`Ledger`, which takes one event at a time. This is a whole src/main.stet:

```stet
import forum/strikes { Ledger, Policy, Removed }

fn main() {
  now = Moment.from_seconds(1_800_000_000)
  policy = Policy.parse(`{"burst_window": "10m", "ladders": {"abuse": [{"posting": "2d"}]}}`)
  var ledger = Ledger(policy)
  removal = Removed { at: now, member: "ann", post: "p1", category: "abuse", posted_at: now }
  ledger.record(:removed(removal))

  if ledger.blocked_until("ann", :posting, now) is some(end) {
    Console.print("ann can't post until {end}")
  }

  for change in ledger.preview_appeal("ann", ["p1"], now).blocks {
    if change.after is none { Console.print("an appeal would restore {change.feature.name}") }
  }
}
```

`strikes.replay(policy, log, now)` makes a `Ledger` from the bytes of a whole log. `held_back` then lists
who is held back and why, and every question about them is refused. Recording a single event holds
nobody back, and refuses a repeat. `status` gives all that the command shows, as a `Status`.

## How it decides

- **Strikes.** Each removed post is a strike, which expires its own rung's `expires_after` after the
  post was made. An expired strike stays on the record, is sanctioned in full, and can still be warned
  about and appealed.
- **Rungs.** A post ignores a warning about an earlier post in its category if it was made after the
  warning was delivered, more than `burst_window` after that post, and before that post's strike
  expired. It goes one rung above the highest warning that it ignores, or else on rung 1. The top rung
  repeats.
- **The next offense** in a category is one rung above the highest strike that has been warned about
  and hasn't expired. The top rung repeats.
- **Incidents.** A removed post joins the latest incident of its category and rung in which all the
  posts would be within `burst_window` of each other. Otherwise it opens a new one, whose sanction
  starts at that removal.
- **Blocks.** Restrictions run side by side, so a feature is blocked until the latest of their ends.
- **Appeals.** Rungs and incidents are recomputed without the overturned rulings, and the rest keep
  their original times. Each strike lasts as long as its new rung says, so a later post may drop too.
  A block then ends when the last remaining term does, less its credit, and never later than it would
  have. Nor does it end later than in the same log without any of the overturned rulings.
- **Spared terms.** If an appeal leaves a block that ends before a term does, or did until then, the rest
  of that term is gone for good. It keeps no later block running, and later credit comes off what's left.
  `full_term_until` still says when the standing terms would end in full.
- **Moves.** A moved post keeps its times, its place in the order of removal, and its warning. It counts
  for nothing on its old ladder, and all is recomputed as after any other appeal. Three limits keep the
  rules in NOTES.md. A warning that gave a category only counts in that one. The post doesn't count
  against those that were in its new category before the move. And its strike expires when a rung 1
  strike would in any category that it has left, if that's sooner than its new rung says.
- **Credit.** For each feature, an appeal credits the time that the member was blocked beyond what the
  remaining terms have called for so far, apart from any that's been credited already. That comes off
  the end of each term that's running, and never off one for a post that's removed later.

## What's proved

These hold of a `Ledger`, for every policy and every sequence of events. A name in quotes is a rule under
"How it decides".

- **Events.** An event is accepted just if it's in time order for its member, any category that it gives
  is in the policy, and it's one of these:
  - the removal of a post that has been made, and isn't already removed
  - a warning about posts of theirs that were removed
  - an appeal against rulings of theirs that stand, which moves no post to the category that it's in.

  A refused event changes nothing, and nor does a denied appeal. A member's rulings are just those that
  the accepted events leave standing, with the categories and times that those give.
- **Rungs.** Every post is on just the rung that "Rungs" and the three limits in "Moves" say. So it's
  above rung 1 only if a warning was delivered before it was made, about a ruling that now stands in its
  category. That warning gave no other category, and that strike hadn't expired when the post was made.
- **Expiry.** Only an appeal that's won changes the rung of a removed post. An appeal never raises a post
  that stays in its category, or makes any strike last longer. An expiry ends no block.
- **Moves.** A moved post stays removed, in its new category. Its warning no longer raises a post that's
  in its old category, or the next offense there. Its strike expires just when "Moves" says, so no warning
  or ruling in a category that it has left has a say in that.
- **Incidents.** A removed post, moved or not, counts against one member, and is in exactly one incident,
  the one that "Incidents" says. No incident is longer than the burst window, and no two on the same rung
  of a ladder would fit in one.
- **Blocks.** When a removal opens an incident, its sanction is imposed in full. Nothing else starts or
  lengthens a block, even an appeal that leaves an incident with a harsher sanction. A feature is blocked
  only while the term of a standing incident is running, and for all of that time unless the member has
  won an appeal. `blocked_until` says just when the block ends.
- **Appeals.** After an appeal is granted in full, the rungs, expiries, incidents and sanctions are
  those from the same log without the overturned rulings, if that log is accepted too.
- **Spared terms.** A feature is blocked just while some term calls for it, less its credit and what has
  been spared. An appeal spares nothing before the end of the block that it leaves, and brings back nothing
  that was spared. Which posts are spared, and that all later credit comes off what's left, are only tested.
- **Credit.** An appeal that's granted, in full or in part, earns just the credit that "Credit" says, and
  ends each block when the last remaining term does, less its credit, or when it would have if that's
  sooner. If the member has won an appeal in full and has a moved post, it's only proved to end no later
  than that. Overlapping terms count once. No credit comes off the term for a post that's removed after the
  appeal that earned it.
- **Previews.** `preview_appeal` lists just the blocks, rungs and next offenses that granting the
  appeal in full at that time would change. Each next offense is on just the rung that "The next
  offense" says, and its `until` is just when that would first fall.
- **Members.** A member's rungs, incidents and sanctions depend only on the policy, their own standing
  rulings, the warnings about those, and the order in which those were made and moved. An event about
  one member leaves every other's rulings and blocks as they were. It can only take or free the name of
  a post, which decides whether another's removal under that name is accepted.
- **Refused lines.** A member is only held back by a line that names them. `blocked_until`, `status` and
  `preview_appeal` are then refused for that member, and no event lifts that. The first two answer
  anyone else, unless the time is before that member's latest event.
- `record` and `blocked_until` never panic, short of running out of memory.

The claims are on `Ledger` and the types below it, and those about whole logs are in src/promises.stet
and src/log_file.stet.

## What's only tested

The proofs begin with a `Policy` and `Event`s, and stop at `blocked_until` and `preview_appeal`.

- **A status** is put together by unproved code. On random policies and logs, its blocks, full terms,
  incidents, expiries and next offenses are compared with a slow model that counts hours, and its
  previews with appeals that are really granted. The logs have denied appeals, moves, and posts that are
  removed again, and the ladders have expiry on all, some or none of their rungs. The model also checks
  `blocked_until` in every hour, the warning that's shown for an incident, and which of a sanction's
  terms is for which feature, a lookup that the claims share with the code.
- **Appeals,** on the same logs. A log without its overturned rulings, and the warnings about them, is
  accepted. Overturning a ruling that blocks nothing and affects no other post changes no block. No block
  ever ends later than in the log without the overturned rulings, and the model says just when each does
  end. A ruling that's made and overturned between two won appeals leaves no block longer.
- **A member's first move** leaves the old ladder just as overturning its posts would. If it's of one
  post, and none of the three limits applies, both ladders are those of a log that had the right category.
- **Replaying a log file,** which sorts its lines and leaves out the later ones, is compared with
  recording the same events. On logs with repeated, altered and moved lines, each member's answer, or
  the line that holds them back, is compared with recording their own lines alone. So it's only tested
  that no warning or appeal is skipped, and that a member is held back just by their first refused line
  that isn't a repeat.
- **Examples** test reading the policy and the log, the reason that's given for a refusal, the wording,
  the command, and adding the library to a new project.

Outside `record` and `blocked_until`, overflow and indexes that aren't proved safe are checked at run
time.

A log of a million events for 100,000 members takes about 3 seconds and 880 MB. `blocked_until` takes
constant time. Each appeal, granted or previewed, goes through all of its member's removed posts, and
a status previews one for each incident. So a status takes about half a second for 1,000 incidents of
one post each, 6 seconds for 3,000, and 10 seconds for 20,000 posts in 1,800 incidents, with expiry or
without. If overturning any of 1,000 incidents would move every later post, it takes about a second. With
1,000 posts, it takes under a second after 1,000 separate moves. Moving 3,000 posts with a line for each
takes 3 to 4 seconds, so to overturn or move many rulings, name them in one appeal.

**One case is slower.** If a member is blocked by a term that their moves may have shortened, a full grant
or a preview goes through their posts again for each of those moves. That's avoided for most permanent
blocks, for a burst that was removed all at once, and if only later posts have been moved during the term.
Otherwise a status for 1,000 incidents and 100 separate moves can take 20 seconds. A burst of 1,000 posts
that were removed one by one, and then appealed one by one, takes 12 seconds if a tenth are granted in
full and the rest are moved, and that grows with the cube of its size.
