# Reviews

## 2027-01-06, independent review
I read the code and its claims, and tried each gap that README.md and NOTES.md name through the built
command. I also tried odd lengths and times, byte order marks, repeated and cut-off lines, control
characters in names, a link, a full disk, the command's own output as a log, and long records in
several orders. Reading and printing held up.

### Bugs
All three have been fixed.

1. **Credit from one appeal can be spent again, on a later offense.** Abuse costs 30 days of posting,
   and spam is only a warning. Ann's abusive posts a, b and c are removed on days 0, 40 and 41, and she
   wins an appeal against a on day 40, whose credit pays off b. She's blocked for c until day 71. On
   day 42 a spam post of hers is removed, and that ruling is overturned too.
   - Right: she's still blocked until day 71, as she would be if the spam ruling had never been made
     (SPEC.md). Nobody can save credit up for a later offense (NOTES.md).
   - Seen: "Nothing is blocked." The same happens if c is on day 100 and b is overturned on day 101,
     though she served no time for b. It also happens if b is a permanent block that's overturned on
     day 41, after one day.
2. **A status takes minutes if a backlog of warnings was delivered newest first.** One member has 5,000
   spam posts an hour apart, each removed at once. Their warnings are delivered later, a second apart.
   - Right: about 9 seconds, as when they're delivered oldest first. README.md says that the time grows
     with the square of the record.
   - Seen: 104 seconds, and 20 for 3,000 posts, so it grows with the cube.
3. **It also grows with the cube if the posts were removed newest first,** as by a moderator who works
   down a member's page. This turned up while bug 2 was being fixed.
   - Right: about 10 seconds for 5,000 posts, as when they're removed oldest first.
   - Seen: 37 seconds.

### For the owner to decide
Each of these followed README.md or NOTES.md, and could still hurt someone. The owner has since decided
that 1, 3, 5 and 6 stay as they are, and that 2 and 4 are bugs. Later, a policy was allowed to let
strikes expire, which answers the second half of 5.

1. **Winning an appeal can cost credit later.** Every ruling costs 7 days. Posts x and t, in different
   categories, are removed on day 0, and y, from x's burst, on day 20. When x is overturned on day 30,
   y calls for days 20 to 27, which ann never served. She serves w from day 40, starts u on day 50, and
   has w overturned on day 51. That credit goes to y, so she's blocked until day 57. Had she not
   appealed x, she'd be free. Should time that a recomputation adds be forgiven for good?
2. **A late warning can count for the wrong ruling.** A post is removed as spam, restored, and removed
   again as abuse. The spam warning then arrives, and counts as the abuse warning, so her next abusive
   post brought a permanent block. Should a warning name its ruling, or say when it was sent?
3. **The order of removal can change the penalty.** Posts at minutes 0, 8, 16 and 24, with a window of
   10, are two incidents if they're removed in that order, and three if 8 and 16 go first.
4. **One awkward line refuses every member's answers.** That includes a line that's delivered twice, a
   post that's removed under two rules, a second appeal against an overturned ruling, two members'
   posts with one name, and a warning that's listed before its removal and has the same time.
5. **Nothing escalates without a `warned` line, and nothing expires.** Five restrictions with no such
   line were all on rung 1. A warning from ten years before brought a permanent block.
6. **One very long record slows the answers for everyone.** A status for a bot with 20,000 posts in
   1,800 incidents took 9 seconds, and can't be had without its previews. Replaying 10,000 appeals for
   one member took 7 seconds, against 0.02 for one appeal that names all of the posts.

## 2027-01-07, review after expiry and moves
I read the code and its claims, and tried each open question in NOTES.md through the built command. On
65,000 random records, I compared the blocks after an appeal with those from a log that never had the
ruling, and the answers with those from a log that has every line twice. I also tried odd, repeated and
shuffled fields in appeals and policies, fractions of a second, the ends of time through the library,
and long records with many moves. Repeated lines, policies and printing held up.

The policy below is example/policy.json, with `expires_after` of `30d`, `90d` and `180d` on spam's
rungs, and `365d` on abuse's first. Times are UTC in 2026, and the posts are ann's. Unless a case gives
other times, a post is made at 09:00, removed at 10:00 and warned about at 11:00 with no category, and
an appeal is decided at 10:00.

### Bugs
The first three have been fixed.

1. **A ruling that's overturned can leave a member blocked for good.** Abusive a1 is on 1 March, and
   spam s1 on 10 March. s1 is moved to abuse on 11 March, and nothing is blocked. a2 is wrongly removed
   as abuse on 20 March, and that's overturned in full on 21 March.
   - Right: nothing is blocked, as in the same log without a2. No remaining restriction depends on an
     overturned ruling (SPEC.md, rule 3), and a member never has to serve time that a recomputation
     adds (NOTES.md). Unlike in open question 4, she was free until the wrong ruling was made.
   - Seen: "posting: blocked permanently", and uploads until 9 April.
   - It happens with no move too. Abusive a1, a2 and a3 are made on 1 March at 08:00, 09:00 and 09:02,
     and never warned about. They're removed at 10:00, at 11:00, and on 2 March at 10:00. a2 is
     overturned on 2 March at 11:00, which leaves posting blocked until 3 March at 11:00. Abusive a4 is
     then made at 11:00, removed at 12:00 and overturned at 13:00. The block should end as it would
     have, but it ends on 4 March at 10:00.
2. **A moved post can still count on its old ladder, and bring a permanent block.** Spam s1 is on
   1 March, and spam s2 on 5 March. s2 is moved to abuse on 8 March, and s1 on 9 March. Abusive a1 is
   on 30 April.
   - Right: a1 is on rung 1, and posting is blocked until 2 May. Once s1 is moved it counts for nothing
     on the spam ladder (rule 15), so s2's old rung is 1, and its strike expires on 4 April. That's the
     answer if s1 is overturned on 9 March instead, or if the two moves come in the other order.
   - Seen: s2 keeps rung 2's 90 days, until 3 June. So a1 is on rung 2, and posting is blocked
     permanently. The status says that overturning s1, which expired on 31 March, would lower a1. It's
     the same if s1 goes to a third category. Open question 3 lets the old category's warnings have a
     say, but doesn't mention those about posts that have left it.
3. **Moving a large burst with a line for each post takes minutes, and delays everyone's answers.** A
   bot's 3,000 posts in ten minutes are removed as abuse, with one warning that names them all. 3,000
   appeal lines then move one post each to spam. The status that's asked for is bob's, who has one post.
   - Right: seconds. It takes 1.1 if those lines are granted in full, and 0.02 if one line moves them all.
   - Seen: 111 seconds. README.md warns that separate moves are slow, but gives only 11 seconds for
     1,000 incidents. With 2,000, each moved by itself, their member's status took 105.
4. **An unknown field in a move can refuse the whole log.** This one is minor. A `granted_in_part` line
   also has `"note": {"a": 1, "a": 2}`.
   - Right: the post is moved, since unknown fields are ignored in a log (NOTES.md). The same field is
     ignored in a removal, and in an appeal that's granted or denied.
   - Seen: "line 3: has a duplicate key in an object", exit code 1, and no answers.

### For the owner to decide
Each of these follows README.md or NOTES.md, and could still hurt someone. The owner has since decided
that 5 is a bug, and so is showing the warning in 1 as delivered. The rest stay as they are. NOTES.md now
has them as plain rules, in place of the open questions that are named here.

1. **A forum that gives its warnings a category, as README.md advises, loses them in a move** (open
   question 1). Abusive p1 on 1 March is moved to spam, and spam on 10 March is on rung 1, where it would
   be on rung 2 had the warning given no category. The status says "delivered", so the forum can't tell
   that another warning is needed. If p1 joins a spam incident whose warning was still owed, that one
   is shown as delivered too. Should a warning that doesn't count be shown as owed?
2. **A move can split a burst, and bring a block.** Abusive p1 is on 1 March. Spam s1 and s2 are made on
   10 March at 09:00 and 09:02, and removed at 10:00 and 13:00. They're one incident, with only a
   warning. But if p1 is moved to spam at 12:00, s2 is a second incident, on rung 2, and costs a day of
   posting. So she's worse off for having won, though she made no post afterward (open question 2).
3. **A move to a harsher category can lift that category's block.** Spam s1 is on 1 March. Abusive a1,
   made two minutes later, is removed on 5 March and costs 2 days. An hour into those, s1 is moved to
   abuse. The incident now dates from 1 March, so nothing is blocked. Should she serve the rest?
4. **A move that's made by mistake can't be undone.** Abusive a1 and a2, on 1 and 5 March, bring a
   permanent block. a2 is moved to spam, and back an hour later. Nothing is blocked, and its strike
   expires on 4 April instead of never. Likewise, spam that's found to be abuse counts for 30 days and
   not 365 (open question 3).
5. **The order of two appeals decides whether a block is lifted** (open question 4). That case behaves as
   NOTES.md says, and costs up to a day here. Bug 1 shows that the same kind of block can be permanent.

## 2027-01-07, second review after expiry and moves
I read the code and the earlier tickets, and looked where the last review didn't. On 70,000 random
records, I compared the built command's answers for pairs of logs. Between them, those had an appeal won
and not made, one appeal and two, a move and the right category from the start, spam warnings and none,
and a log once and twice over. I also tried adding the library to another project, names that look like
options, odd text in unknown fields, line endings, closed streams, and long records with 50 categories,
100 rungs, a burst window of zero or a year, or one post that's moved 1,000 times.

Reading, printing and speed held up, except that a byte order mark on an otherwise blank line refuses
the log. The last review's bugs are still open, and aren't repeated here. The policy and the times are
as in that review.

### Bugs
Both have been fixed.

1. **A warning about spam can move a member up the abuse ladder, and bring a permanent block.** Spam s1
   is on 1 March, and its warning gives the category `spam`. Spam s2 is on 5 March, and is moved to abuse
   on 8 March. Abusive a1 is on 30 April.
   - Right: a1 is on the same rung with s1's warning as without it. A warning that says it's about one
     category never moves me up another's ladder (NOTES.md, rule 8), and README.md says that a move
     keeps that rule.
   - Seen: without that one line, a1 is on rung 1, and posting is blocked until 2 May. With it, a1 is on
     rung 2, and posting is blocked permanently. Open question 3 says that such a warning can affect how
     long s2's strike lasts, but not that this breaks rule 8. Unlike in the last review's bug 2, s1
     never leaves spam.
2. **No other project can add the library.** In a project from `stet new forum tool`, run
   `stet add DIR forum/strikes`, where DIR is a clone of this one.
   - Right: it's added, and the forum's code can import `Ledger`. SPEC.md asks for a library, and
     README.md says to start with that type.
   - Seen: "The source has no `strikes.stet`", and likewise under the name `forum/ledger`. Adding DIR/src
     gives "None of the source's modules is marked `pub module`, so nothing in it could be imported."
     An import by path is refused as `outside-package`. A forum has to write its code in this project,
     or copy the files by hand.

### For the owner to decide
Each of these follows README.md or NOTES.md, and could still hurt someone. The owner has since decided
that they stay as they are.

1. **Winning an appeal can get one burst punished twice.** Abusive a1 and a2 are made on 1 March at 09:00
   and 09:02, and never warned about. a1 is removed at 10:00, and ann serves its 2 days. It's overturned
   on 4 March, and a2 is removed an hour later. Posting is then blocked until 6 March at 11:00, with no
   credit. Had she not appealed, or had a2 been removed an hour before the appeal, nothing would be
   blocked. Credit is dropped so that it can't be saved for a later offense, but a2 isn't one. Should
   rules 4 and 5 cover a post from the same burst that's removed afterward?
2. **A post that's removed after a move can escape a permanent block.** Abusive a1 is on 1 March. Spam s1
   is on 10 March, and is moved to abuse at 12:00, which starts no block. Abusive a2, made at 09:02 that
   day, is removed at 13:00, and joins s1's incident. The status gives its sanction as "no posting
   permanently", and says "Nothing is blocked." Without the move, a2 blocks posting permanently. Should a
   new removal impose a sanction that its incident never did?
3. **A line that's delivered twice can erase a later ruling, in silence.** Spam p1 is on 1 March. On
   2 March at 10:00 it's overturned, and removed again as abuse at that very time, as a tool might log a
   change of category. Posting is blocked until 4 March. If the appeal's line is then listed again, the
   abuse ruling is overturned too: there's no incident and no block, and the exit code is 0. The owner
   has ruled that such a repeat is an event of its own, but NOTES.md only shows it restoring a removal.
4. **The order of two moves at one moment decides the next sanction** (open question 2). Abusive a1 and
   a2 are on 1 and 5 March, and both are moved to spam on 5 March at 12:00. If one line names both, or
   a1's line is first, the next spam offense is on rung 3 until 3 June, and costs 7 days. If a2's line is
   first, it's on rung 2 until 4 April, and costs 1. README.md advises one line for speed, and doesn't
   say that it can be the harsher way.
