# Notes

## Open questions
SPEC.md is a brief, so these were decided here. The owner may want them otherwise.

1. **What is a burst?** One member's posts in one category, all made within the policy's
   `burst_window` of each other. Posts that break different rules are separate incidents, since each
   category has its own ladder.
2. **Does a restriction count as a warning?** No. Every incident calls for a warning, whatever its
   rung, and a member only climbs past that rung once the log says that the warning was delivered.
3. **What is credited?** For each feature, the time that the member was blocked beyond what the
   remaining rulings call for. It shortens the block that's running when the appeal succeeds. What's
   left over is dropped, so nobody can save credit up for a later offense.
4. **What if the recomputed ladder is harsher?** It can be, if a lower rung blocks a feature that a
   higher one doesn't, or if the remaining posts of a burst regroup. The member then keeps the
   earlier end, so that it's always safe to appeal.
5. **Do strikes expire?** No. SPEC.md doesn't say that they do.

## Rules that must always hold
1. A post that I made before a warning was delivered never counts as ignoring that warning.
2. Each of my removed posts belongs to exactly one incident, and an incident is punished once.
3. After I win an appeal, none of my remaining restrictions depends on the overturned ruling.
4. After I win an appeal, the time that I've already served is credited.
5. Winning an appeal never leaves me blocked for longer.
6. What I'm told that an appeal would change is what it does change.
7. The same conduct brings the same consequences, whoever I am and whatever other members do.
