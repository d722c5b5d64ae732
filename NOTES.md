# Notes

There are no open questions about the spec. README.md explains the words that are used here.

## Rules that must always hold
1. A post that I made before a warning was delivered never counts as ignoring that warning.
2. Each of my removed posts belongs to exactly one incident, and an incident is punished once. A moved
   post stays removed, and its incident is in its new category.
3. After I win an appeal, none of my remaining restrictions depends on the overturned ruling. None of my
   blocks ends later than it does in the same log without any of the overturned rulings, even after a
   later move.
4. A ruling that's made and overturned, with no other appeal won in between, leaves none of my blocks
   longer than it would be without that ruling. A line that overturns several rulings is judged as a
   whole, so it's compared with the log that has none of them.
5. After I win an appeal, in full or in part, the time that I've already served is credited. That includes
   time served under a moved post's old category.
6. Winning an appeal, in full or in part, never leaves me blocked for longer, moves another post of mine up
   the ladder, or makes a strike last longer. It can lower a later appeal's credit, as below.
7. Once an appeal has spared me the rest of a term, that part is gone for good. It keeps no block running,
   and uses up no later credit.
8. What I'm told that an appeal would change is what it does change.
9. The same conduct brings the same consequences, whoever I am and whatever other members do, and a
   well-formed line about another member never stops my answers. Both suppose that no two posts have the
   same name.
10. If a line about me was refused, and wasn't a mere repeat, nobody is given an answer about me that
    leaves it out.
11. A warning that says it's about one category never moves me up another's ladder, and is never shown as
    delivered for an incident in another.
12. A strike that had expired when I made a post never counts against that post. Its expiring never ends a
    block, or changes the rung of a post that I'd already made.
13. Once a post is moved, it counts for nothing on its old category's ladder, and the warnings and rulings
    there never decide how long its strike lasts.

## Other rules that a user would notice

### Warnings and incidents
- A restriction doesn't count as a warning. Every incident calls for a warning, whatever its rung, and
  a member only climbs past that rung once the log says that the warning was delivered.
- A post made at the very moment that a warning is delivered doesn't ignore it.
- A warning counts from its first delivery. One that names several posts still counts while any of
  their rulings stands, and one that arrives after they're all overturned counts for nothing.
- A warning that's delivered after its strike has expired is shown as delivered, and moves nobody up.
- The next offense takes no account of the burst window. It rises as soon as a warning is delivered,
  though a post that's still in the warned post's burst wouldn't ignore that warning.
- A burst is split if its posts are on different rungs, as when a warning about an earlier incident
  arrives in the middle of it, or a strike expires. The later posts are then a new incident, with a
  sanction of its own.
- Only an appeal changes a sanction that has been imposed. So a run of posts that's longer than the
  burst window is divided in the order that they were removed. Their rungs don't depend on that order.
- A feature can be used again at the very moment that its block ends.
- A term or a strike that would run past the year 20237 ends then.

### Appeals and credit
- A denied appeal can be made again. An appeal against a ruling that's already overturned is refused.
- A recomputed ladder can be harsher, if a lower rung blocks a feature that a higher one doesn't, or if
  the remaining posts of a burst regroup. The member never has to serve the time that this adds. But the
  part of it that's before that appeal wasn't spared, and credit from a later appeal pays for it first.
  So winning one appeal can make the next worth less.
- What's spared stays with each post that the incident had then, even if it's moved or regrouped. A post
  that's removed again starts afresh.
- Credit that's left over is dropped. A post that's removed after an appeal gets none of it, even if it's
  from the overturned post's burst. So that burst can be served twice.
- Credit stays with its feature, but crosses categories. It can't shorten a permanent term. It still
  comes off the other terms beside one, and off that one if a later appeal gives it an end.
- Credit that has paid off a term doesn't come back if that term is overturned too.

### Moves
- A move to a harsher sanction starts no block and lengthens none, though the moved post itself can be on
  a higher rung. A post that later joins its incident brings no sanction, even if that incident's was
  never imposed.
- A later warning that gives a moved post's new category, or none, counts from its own delivery.
- A moved post's warning counts against the posts that are moved with it, or that are removed or moved
  into its category afterward. So the order of two moves can decide the next sanction, and one line that
  names both posts can be harsher than two.
- A move can split a burst. Its posts that are removed afterward can be a new incident on a higher rung,
  with a sanction of its own.
- A moved post that was removed first opens the incident that it joins. The term then runs from that
  earlier removal, which can lift the block.
- Moving a post back doesn't undo the first move. No block returns, and the strike stays short. A warning
  that gave the first category does count again.

### Policies and logs
- Unknown fields are refused in a policy. So is an `expires_after` of null, though a null term means no
  term.
- Unknown fields are ignored in a log, with one exception. The whole log is refused if a `granted_in_part`
  line has an unknown field that holds an object with a duplicate key.
- Blank lines are ignored, but the whole log is refused if an otherwise blank line has a byte order mark.
- A log's lines are sorted by time, and ties keep their order.
- A warning whose `category` is null, or whose field for it is misspelled, has no category.
- Names of members, posts and categories are compared exactly.
- A line that gives a removed post a second author holds that author back. A forum that numbers each
  member's posts has to log names such as `ann/1`.
- A post can't be removed twice, unless its ruling was overturned in between. If both rulings are in one
  category, naming it can't tell them apart, so a warning after the second removal counts for that one.
- A member stays held back until the log is mended, even if a later line does what the refused one
  meant to. Their other lines are still recorded, so their posts' names are taken.
- A line only repeats one that's listed before it, with its `posts` in the same order. Times are
  compared as moments, whatever their offsets.
- A repeated line that can be accepted is an event of its own. So if a post is removed and restored at
  the very same time, and the removal is then listed again, the post is removed again. Likewise, if a
  ruling is overturned and made again at one time, a repeat of the appeal overturns the new one.

### The library
- A `Ledger` refuses a question about a time before its member's latest event. A denied appeal has to be
  in time order like any event, but doesn't make an earlier time too late.
- `member_names` includes those who are held back, even if no removal of theirs was accepted.
- A member who isn't in the log has nothing blocked.
