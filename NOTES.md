# Notes

## Open questions
1. **Does rule 20 cover a ruling that's overturned in the same line as others?** It's taken not to, since
   the appeal against the others is won while that ruling stands. Rule 19 still holds. So if a2 and a4 in
   the ticket's case 2 are overturned in one line, posting is blocked until 4 March at 10:00, as in the
   log with neither, and not until 3 March at 11:00.
2. **Should rule 19 hold after a later move too?** The ticket only asks for it at a full grant. It's kept
   after a move as well, since otherwise an overturned ruling could still leave a permanent block, which
   rule 3 forbids.

## Rules that must always hold
1. A post that I made before a warning was delivered never counts as ignoring that warning.
2. Each of my removed posts belongs to exactly one incident, and an incident is punished once.
3. After I win an appeal, none of my remaining restrictions depends on the overturned ruling.
4. After I win an appeal, the time that I've already served is credited.
5. Winning an appeal never leaves me blocked for longer. It can lower a later appeal's credit, as below.
6. What I'm told that an appeal would change is what it does change.
7. The same conduct brings the same consequences, whoever I am and whatever other members do,
   provided that no two posts have the same name.
8. A warning that says it's about one category never moves me up another's ladder.
9. A well-formed line about another member never stops my answers, provided that no two posts have the
   same name.
10. If a line about me was refused, and wasn't a mere repeat, nobody is given an answer about me that
    leaves it out.
11. A strike that had expired when I made a post never counts against that post.
12. A strike's expiring never ends a block, or changes the rung of a post that I'd already made.
13. Winning an appeal never moves another post of mine up the ladder, or makes a strike last longer.
14. A moved post of mine stays removed, and is in exactly one incident, in its new category.
15. Once a post is moved, it counts for nothing on its old category's ladder.
16. The time that I served under the old category is credited.
17. Warnings and rulings in a category that my post has left never decide how long its strike lasts.
18. An incident's warning is only shown as delivered if it gave that incident's category, or none.
19. None of my blocks ends later than it does in the same log without any of the overturned rulings.
20. A ruling that's made and overturned, with no other appeal won in between, leaves none of my blocks
    longer than it would be without that ruling.
21. Once an appeal has spared me the rest of a term, that part is gone for good. It keeps no block
    running, and uses up no later credit.

## Other rules that a user would notice
- A burst is one member's posts in one category, all made within the policy's `burst_window` of each
  other. Posts that break different rules are separate incidents.
- A restriction doesn't count as a warning. Every incident calls for a warning, whatever its rung, and
  a member only climbs past that rung once the log says that the warning was delivered.
- An `expires_after` of null is refused, though a null term means no term.
- A warning that's delivered after its strike has expired is shown as delivered, and moves nobody up.
- The next offense takes no account of the burst window. It rises as soon as a warning is delivered,
  though a post that's still in the warned post's burst wouldn't ignore that warning.
- A post made at the very moment that a warning is delivered doesn't ignore it.
- A warning counts from its first delivery. One that names several posts still counts while any of
  their rulings stands, and one that arrives after they're all overturned counts for nothing.
- If a warning about an earlier incident arrives in the middle of a burst, the posts after it are a
  new incident, on the next rung.
- If a strike expires in the middle of a burst, the later posts are a new incident on a lower rung, with
  a sanction of its own.
- Only an appeal changes a sanction that has been imposed. So a run of posts that's longer than the
  burst window is divided in the order that they were removed. Their rungs don't depend on that order.
- A feature can be used again at the very moment that its block ends.
- An appeal credits, for each feature, the time that the member was blocked beyond what the remaining
  rulings call for. That shortens the terms that are running when the appeal succeeds. What's left over
  is dropped, so nobody can save credit up for a later offense.
- A recomputed ladder can be harsher, if a lower rung blocks a feature that a higher one doesn't, or if
  the remaining posts of a burst regroup. The member then keeps the earlier end.
- A member never has to serve time that a recomputation adds. But the part of it that's before that
  appeal wasn't spared, and credit from a later appeal pays for it first. So winning one appeal can make
  the next worth less.
- What's spared stays with each post that the incident had then, even if it's moved or regrouped. A post
  that's removed again starts afresh.
- A post that's removed after an appeal gets none of its credit, even if it's from the overturned post's
  burst. So that burst can be served twice.
- Credit stays with its feature, but crosses categories. It can't shorten a permanent term. It still
  comes off the other terms beside one, and off that one if a later appeal gives it an end.
- Credit that has paid off a term doesn't come back if that term is overturned too.
- An appeal that's granted in part is won, so rules 4, 5 and 13 hold for it. A move to a harsher
  sanction starts no block and lengthens none, though the moved post itself can be on a higher rung.
- A later warning that gives a moved post's new category, or none, counts from its own delivery. The
  first one counts again if the post is moved back.
- A moved post's warning counts against the posts that are moved with it, or that are removed or moved
  into its category afterward. So the order of two moves can decide the next sanction, and one line that
  names both posts can be harsher than two.
- A move can split a burst. Its posts that are removed afterward can be a new incident on a higher rung,
  with a sanction of its own.
- A moved post that was removed first opens the incident that it joins. The term then runs from that
  earlier removal, which can lift the block.
- A post that joins a moved post's incident brings no sanction, even if that incident's was never imposed.
- Moving a post back doesn't undo the first move. No block returns, and the strike stays short.
- A denied appeal changes nothing, and can be made again. An appeal against a ruling that's already
  overturned is refused.
- A post can't be removed twice, unless its ruling was overturned in between. If both rulings are in one
  category, naming it can't tell them apart, so a warning after the second removal counts for that one.
- A warning whose `category` is null, or whose field for it is misspelled, has no category.
- A name identifies a post in the whole forum, so a line that gives a removed post a second author is
  refused, and holds that author back. A forum that numbers each member's posts has to log names such
  as `ann/1`.
- Names of members, posts and categories are compared exactly.
- A log's lines are sorted by time, and ties keep their order. Unknown fields are ignored in a log,
  and refused in a policy.
- A member stays held back until the log is mended, even if a later line does what the refused one
  meant to. Their other lines are still recorded, so their posts' names are taken.
- `member_names` includes those who are held back, even if no removal of theirs was accepted.
- A repeated line that can be accepted is an event of its own. So if a post is removed and restored at
  the very same time, and the removal is then listed again, the post is removed again. Likewise, if a
  ruling is overturned and made again at one time, a repeat of the appeal overturns the new one.
- A line only repeats one that's listed before it, with its `posts` in the same order. Times are
  compared as moments, whatever their offsets.
- A `Ledger` takes each member's events in time order, and refuses a question about an earlier time.
  A denied appeal has to be in order too, but doesn't make an earlier time too late.
- A term or a strike that would run past the year 20237 ends then.
- A member who isn't in the log has nothing blocked.
