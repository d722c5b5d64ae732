# Reviews

## 2027-01-06, independent review
I read the code and its claims, and tried each gap that README.md and NOTES.md name through the built
command. I also tried odd lengths and times, byte order marks, repeated and cut-off lines, control
characters in names, a link, a full disk, the command's own output as a log, and long records in
several orders. Reading and printing held up.

### Bugs
All three have been fixed.

1. **Credit from one appeal can be spent again, on a later offense.** Abuse costs 30 days of posting,
   and spam is only a warning. Ann's abusive posts a, b and c are removed on days 0, 40 and 41, and she
   wins an appeal against a on day 40, whose credit pays off b. She's blocked for c until day 71. On
   day 42 a spam post of hers is removed, and that ruling is overturned too.
   - Right: she's still blocked until day 71, as she would be if the spam ruling had never been made
     (SPEC.md). Nobody can save credit up for a later offense (NOTES.md).
   - Seen: "Nothing is blocked." The same happens if c is on day 100 and b is overturned on day 101,
     though she served no time for b. It also happens if b is a permanent block that's overturned on
     day 41, after one day.
2. **A status takes minutes if a backlog of warnings was delivered newest first.** One member has 5,000
   spam posts an hour apart, each removed at once. Their warnings are delivered later, a second apart.
   - Right: about 9 seconds, as when they're delivered oldest first. README.md says that the time grows
     with the square of the record.
   - Seen: 104 seconds, and 20 for 3,000 posts, so it grows with the cube.
3. **It also grows with the cube if the posts were removed newest first,** as by a moderator who works
   down a member's page. This turned up while bug 2 was being fixed.
   - Right: about 10 seconds for 5,000 posts, as when they're removed oldest first.
   - Seen: 37 seconds.

### For the owner to decide
Each of these followed README.md or NOTES.md, and could still hurt someone. The owner has since decided
that 1, 3, 5 and 6 stay as they are, and that 2 and 4 are bugs. Later, a policy was allowed to let
strikes expire, which answers the second half of 5.

1. **Winning an appeal can cost credit later.** Every ruling costs 7 days. Posts x and t, in different
   categories, are removed on day 0, and y, from x's burst, on day 20. When x is overturned on day 30,
   y calls for days 20 to 27, which ann never served. She serves w from day 40, starts u on day 50, and
   has w overturned on day 51. That credit goes to y, so she's blocked until day 57. Had she not
   appealed x, she'd be free. Should time that a recomputation adds be forgiven for good?
2. **A late warning can count for the wrong ruling.** A post is removed as spam, restored, and removed
   again as abuse. The spam warning then arrives, and counts as the abuse warning, so her next abusive
   post brought a permanent block. Should a warning name its ruling, or say when it was sent?
3. **The order of removal can change the penalty.** Posts at minutes 0, 8, 16 and 24, with a window of
   10, are two incidents if they're removed in that order, and three if 8 and 16 go first.
4. **One awkward line refuses every member's answers.** That includes a line that's delivered twice, a
   post that's removed under two rules, a second appeal against an overturned ruling, two members'
   posts with one name, and a warning that's listed before its removal and has the same time.
5. **Nothing escalates without a `warned` line, and nothing expires.** Five restrictions with no such
   line were all on rung 1. A warning from ten years before brought a permanent block.
6. **One very long record slows the answers for everyone.** A status for a bot with 20,000 posts in
   1,800 incidents took 9 seconds, and can't be had without its previews. Replaying 10,000 appeals for
   one member took 7 seconds, against 0.02 for one appeal that names all of the posts.
