# Notes

## Open questions
None.

## Rules that must always hold
Who may do what:
- A visitor sees nothing. People join only by invitation.
- A **phone adviser** sees every farmer, case, recommendation and result. They add farmers and problems, open cases, take callbacks, give advice and record calls.
- A **senior adviser** can do all that. Only seniors and admins write or retire a recommendation, rename a problem, free someone else's callback, or invite and disable phone advisers.
- An **admin** can do all that. Only admins give out roles and set the line's time zone.
- A phone adviser who holds none of a farmer's callbacks is sent none of their numbers, old or new.
- An invitation can't be used once its sender has been disabled, or demoted below what it takes to send it. README.md gives the limits of this.

Advice:
1. Advice that the farmer didn't try never counts as a failure.
2. A result can't be recorded until the advice's waiting days have passed, counted from the day the farmer acted.
3. The callback for a result never falls due before the result can show. It's timed from the day the farmer acted, unless they ask for another day.
4. Only one adviser holds a callback at a time, and only they can record anything in its case while it's open.
5. Advice that failed in a case is never suggested or given in that case again.
6. What a case has recorded is never rewritten or removed.
7. A farmer has at most one open case for each problem.
8. A case is solved only by advice that helped, and then stays solved.

Farmers:

9. A farmer's earlier details are never lost, and each correction says who made it.

Figures:

10. Each time that advice was given, other than by mistake, counts exactly once: as helped, didn't help, couldn't try, following or lost. So villages, or periods that don't overlap, add up.
11. Advice that was lost to follow-up never counts as a failure.
12. The screens and the download give the same figures for the same choice.

Asking for another day:

13. It changes nothing about the advice, the day that the farmer acted, or any figure in Results.
14. The history keeps each such call, with who took it.

Finding things:

15. Every item in the menu opens its screen.
16. Two spellings that the book counts as one name always find each other, in every search of farmers, villages, crops, problems or advice.

## Other rules
- Disabling someone ends each invitation of theirs that hasn't been accepted, just as withdrawing it would. Lowering their role ends those that they could no longer send, going by the role that the invited person has at that moment.
- An invitation belongs to whoever sent it last, and changing the invited person's role doesn't count as sending it. Enabling or promoting its sender again doesn't bring it back.
- Whoever opens or reopens a case holds its callback. Giving advice or recording a call ends the hold, unless the advice failed or couldn't be tried, when the adviser keeps it to give the next.
- After an hour, anyone may take a callback over. Until someone does, its holder can still record the call.
- A callback can be taken before it's due, since the farmer may ring first.
- The adviser chooses when to ask whether advice was tried, from tomorrow to a year ahead. The form suggests three days.
- The earliest day that a farmer can have acted is the day that the case last recorded advice failing or not being tried, or else the day that it was opened. The latest is today. The form offers that range, and a refusal names the earliest day.
- Advice that was taken back doesn't move the earliest day, and nor does "Not yet", "Ring another day", or closing and reopening. If a change of time zone dates the advice before that day, the day of the advice is accepted too.
- So a result may be recorded on the day that its advice is entered. The history still shows when that was.
- A later call can correct the day acted, or say that they hadn't tried it after all, and the history shows both calls.
- The day acted is the adviser's word. Giving an earlier one than the last call did can allow a result at once.
- Today is the day in the line's time zone as it's set now. So an admin who moves that east can make it tomorrow, and allow a result sooner.
- A case keeps the words and the waiting days that the farmer was told, even if a senior then changes them in the book.
- A result is "helped" or "didn't help", with nothing between. The adviser can say more in the call's note.
- A result can't be taken back, even if it was recorded by mistake. The form says so before it's saved.
- An unanswered callback is due again tomorrow, unless it was already due later.
- "Ring another day" is offered wherever "No answer" is, so not while a case is out of advice. The holder enters the day, which is never filled in for them, and may add a note. It can be from tomorrow to 365 days ahead, and any other day, or none, is refused with a message.
- If the farmer has acted, a day before the result can show is refused too, and the message names the first day that it can.
- The callback is then due on the day asked for, whether that's sooner or later than it was. The hold ends, and the count of unanswered calls starts again. The next call sets its day in the usual way.
- If the farmer can't tell once the waiting days are over, the callback is due again in three days.
- A case that was closed without being solved can be reopened, and goes on where it was. Its callback keeps its day, or is due today if that has passed.
- A case that needs advice is due on the day that it was opened, or that its last advice ended or was taken back, until a call sets another day.
- Advice that was recorded by mistake can be taken back until it's been tried. It counts nowhere, and nor does advice that's still being followed in a case closed as "Opened by mistake".
- Advice is lost to follow-up when its case was closed for any other reason while still following it, whether or not the farmer had acted. The lost are shown by their reasons for closing. Reopening the case makes it followed again.
- An outcome that's recorded counts however its case ends. The success rate is helped out of tried.
- Results count each time that advice was given, so a farmer who twice couldn't afford it counts twice.
- Any adviser can narrow Results by a first day, a last day, a crop and a village. Each is optional, and together they narrow every figure, the totals included. The choice is in the page's address. The search box only narrows the rows on screen.
- Both days are included, and advice belongs to the day that it was entered. A last day before the first, or a day that doesn't exist, is refused with a message. The form shows that beside the day, and an address that has such days shows it in place of the screen.
- Advice belongs to the village that its farmer has now. A village is spelled as the earliest-added of its present farmers has it, and a crop is offered as its earliest-added problem has it.
- Farmers whose village is blank, or has nothing that can be seen, are under "No village". Villages are listed by name, with that last. A village that's really called that is another one, and is shown in quotes.
- Every village that a farmer has is offered, even if no advice was given there. A village or a crop that nobody has gives zeros.
- Choosing a crop lists only its recommendations. Otherwise all are listed, even with zeros.
- A recommendation's page keeps the days and the village, and has its figures for each village where it was given within the choice.
- The download is a CSV file of the choice, with the days in its name. It has a row for each recommendation and village where advice was given, in Results' usual order and then by village, whatever is searched for or sorted on screen. It has no farmer's name, number or note.
- In that file, no village is an empty cell. Text that a spreadsheet would run as a formula, or change into a number, has a ' in front.
- On a call, each suggestion has a line for the farmer's village, over all time, which counts this farmer too. It's left out if they have no village, or if that advice has no outcome there. It has no part in the ranking.
- "Latest from the field" has a recommendation's newest fifty reports within the choice, in the order that they were recorded, newest first, whatever their dates say.
- Suggestions are ranked by (helped + 1) / (tried + 2). Advice that this farmer couldn't try in this case comes last, with the reason, and so does advice that failed in another of their cases for that problem. A tie goes to the advice that was written first.
- In a case, advice is the same if it has the same entry in the book, or the title that the farmer was told. So a new entry with the title of failed advice is ruled out too, though its results start afresh.
- Advice with both a new entry and a new title is new advice, even with the same instructions. It can be suggested in a case where the first one failed.
- A failure bars advice only in its own case. The same farmer's later cases suggest it last, with a warning.
- Retired advice isn't suggested or given, but cases that already have it go on, and its results stay.
- A case with no advice left waits under "Out of advice" until a senior adds some, whatever day it's due.
- Two problems can't have the same crop and name, and two recommendations for a problem can't have the same title.
- Names, titles, crops and villages are compared without regard to capitals, extra spaces, characters that can't be seen, or whether a letter was typed as one character or two.
- A search finds the rows that have each word that was typed, even as part of a word. It also ignores accents, though names that differ by one aren't the same.
- In Results' Village field and a new case's Problem field, typing an option's whole name chooses it, in any spelling that counts as the same. A problem's whole name has its crop, as in "Maize: Armyworm". Part of a name, or a name that no option has, is refused. So is one that two problems from an earlier release share, unless it's typed just as one of them is.
- Farmers may share a number, but not a number and a name. README.md says which numbers match.
- Farmers who were saved before they counted as the same stay, and can be corrected. A correction is refused only if it makes a farmer match one that they didn't match before.
- The link that rings a farmer leaves out a "(0)" that follows a country's code. There, and when numbers are matched, any digits before a "(0)" are taken for a code.
- A farmer's details can be corrected by whoever may see their number.
- The farmer's page lists every correction, newest first, with its day, who made it, and the old and new value of each detail that changed. Someone who may not see the number reads only that it changed.
- Any change to what was typed is a correction, even to a number's spacing. A save that changes nothing isn't one.
- Searching and the check for duplicates use only a farmer's current details.
- Looking at a number leaves no trace, and nor does taking a callback and putting it back.
- Nothing is erased, even if a farmer asks. Details that are overwritten stay among their corrections.
- "Callbacks" is marked as current only on the queue. Each other item in the menu is marked on its own screen and those under it.
- A reason's "×" and its count stay on one line with the reason's last word.
- Whatever people type wraps, on every screen, even if it's one long word.
