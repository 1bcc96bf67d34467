# Notes

## Open questions
- **If a senior adviser changes the waiting days, should advice that's already out follow?** Today it doesn't. A case keeps the words and the days that the farmer was told.
- **Can a result that was recorded by mistake be taken back?** Today it can't, since that would let failed advice be suggested again. The form says so before it's saved.
- **Does a failure bar advice in the same farmer's later cases?** The spec says "in a case", so it doesn't. A later case suggests it last, with a warning.
- **Is there a result between "helped" and "didn't help"?** Today there isn't. The adviser chooses one, and can say more in the call's note.

## Rules that must always hold
Who may do what:
- A visitor sees nothing. People join only by invitation.
- A **phone adviser** sees every farmer, case, recommendation and result. They add farmers and problems, open cases, take callbacks, give advice and record calls.
- A **senior adviser** can do all that. Only seniors and admins write or retire a recommendation, rename a problem, free someone else's callback, or invite and disable phone advisers.
- An **admin** can do all that. Only admins give out roles and set the line's time zone.
- A phone adviser is shown a farmer's phone number only while they hold one of that farmer's callbacks.

Advice:
1. Advice that the farmer didn't try never counts as a failure.
2. A result can't be recorded until the advice's waiting days have passed, counted from the day the farmer acted.
3. The callback for a result is timed from the day the farmer acted, and never falls due before the result can show.
4. Only one adviser holds a callback at a time, and only they can record anything in its case.
5. Advice that failed in a case is never suggested or given in that case again.
6. What a case has recorded is never rewritten or removed.
7. A farmer has at most one open case for each problem.

## Other rules
