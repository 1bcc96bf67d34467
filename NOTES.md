# Notes

## Open questions
None.

## Rules that must always hold
Advice and cases:

1. Advice that the farmer didn't try never counts as a failure.
2. A result can't be recorded until the advice's waiting days have passed, counted from the day the farmer acted.
3. The callback for a result never falls due before the result can show. It's timed from the day the farmer acted, unless they ask for another day.
4. Only one adviser holds a callback at a time, and only they can record anything in its case while it's open.
5. Advice that failed in a case is never suggested or given in that case again.
6. A case's history keeps each call, with who took it, even one that only asks for another day. What a case has recorded is never rewritten or removed.
7. A farmer has at most one open case for each problem.
8. A case is solved only by advice that helped, and then stays solved.

Farmers:

9. A farmer's earlier details are never lost, and each correction says who made it.

Figures:

10. Each time that advice was given, other than by mistake, counts exactly once: as helped, didn't help, couldn't try, following or lost. So villages, or periods that don't overlap, add up.
11. Advice that was lost to follow-up never counts as a failure.
12. The screens and the download give the same figures for the same choice.
13. Asking for another day changes nothing about the advice, the day that the farmer acted, or any figure in Results.

Finding things:

14. Every item in the menu opens its screen.
15. Two spellings that the book counts as one name always find each other, in every search of farmers, villages, crops, problems or advice.

Who may do what:

16. A visitor sees nothing, and people join only by invitation.
17. Each role can do what's listed for it and for the roles before it, and nothing that's listed for a later one.
    - A **phone adviser** sees every farmer, case, recommendation and result. They add farmers and problems, open cases, take callbacks, give advice and record calls.
    - A **senior adviser** writes and retires recommendations, renames problems, frees other people's callbacks, and invites and disables phone advisers.
    - An **admin** gives out roles and sets the line's time zone.
18. A phone adviser who holds none of a farmer's callbacks is sent none of their numbers, old or new.
19. An invitation can't be used once its sender has been disabled, or demoted below what it takes to send it. README.md gives the limits of this.

## Other rules

### People
- Disabling someone ends each invitation of theirs that hasn't been accepted, just as withdrawing it would. Demoting them ends those that they could no longer send, going by the role that the invited person has at that moment. Enabling or promoting them again brings none back.
- An invitation belongs to whoever sent it last, and changing the invited person's role doesn't count as sending it. People lists the invitation, but not who sent it.
- A senior can enable a phone adviser whom an admin disabled, and their old password then works again.
- Two people can have one name, and a case's history shows only the name. A name can't be changed after joining, and the first admin's is "Admin".

### Holding a callback
- Whoever opens or reopens a case holds its callback. Giving advice or recording a call ends the hold, unless the advice failed or couldn't be tried, when the adviser keeps it to give the next.
- After an hour, anyone may take a callback over. Until someone does, its holder can still record the call.
- A callback can be taken before it's due, since the farmer may ring first.

### When a callback is due
- Today is the day in the line's time zone as it's set now.
- A case that needs advice is due on the day that it was opened, or that its last advice ended or was taken back, until a call sets another day. If no advice is left for it, it waits under "Out of advice" until a senior adds some, whatever day it's due.
- The adviser chooses when to ask whether advice was tried, from tomorrow to a year ahead. The form suggests three days.
- If the farmer can't tell once the waiting days are over, the callback is due again in three days.
- An unanswered callback is due again tomorrow, unless it was already due later.
- "Ring another day" is offered wherever "No answer" is, so not while a case is out of advice. The holder enters the day, which is never filled in for them, and may add a note. It can be from tomorrow to 365 days ahead, and any other day, or none, is refused with a message. If the farmer has acted, a day before the result can show is refused too, and the message names the first day that it can.
- The callback is then due on the day asked for, whether that's sooner or later than it was, and the count of unanswered calls starts again. There's no second question, so a slip in that day can put a case off for up to a year.

### The day acted, and the result
- A farmer can have acted on any day up to today, starting from the day that the case last recorded advice failing or not being tried, or else the day that it was opened. Nothing else moves that earliest day, except that the day of the advice is accepted if a change of time zone dates it earlier. The form offers that range, and a refusal names the earliest day.
- A later call can correct the day acted, or say that they hadn't tried it after all, and the history shows both calls.
- An early enough day acted allows a result at once, even on the day that the advice is entered, or after a call that gave a later day. The history still shows when the advice was entered.
- A case keeps the words and the waiting days that the farmer was told, even if a senior then changes them in the book.
- A result is "helped" or "didn't help", with nothing between. The adviser can say more in the call's note.
- Nobody can take a result back, even if it was recorded by mistake. The form says so before it's saved.

### Mistakes, closing and reopening
- Advice that was recorded by mistake can be taken back until it's been tried, or again once a call has said "Not yet". It counts nowhere, and nor does advice that's still being followed in a case closed as "Opened by mistake".
- "Close without a result" starts with "The farmer can't be reached" chosen, so that reason is saved and counted unless the adviser changes it.
- A case that was closed without being solved can be reopened, and goes on where it was. Its callback keeps its day, or is due today if that has passed.

### Suggestions
- Suggestions are ranked by (helped + 1) / (tried + 2), over all villages. A tie goes to the advice that was written first.
- Advice that this farmer couldn't try in this case comes last, with the reason. So does advice that failed in another of their cases for that problem, with a warning. A failure bars advice only in its own case, so closing that and opening another lets it be given again at once.
- In a case, advice is the same if it has the same entry in the book, or the title that the farmer was told. So a new entry with the title of failed advice is ruled out too, though its results start afresh.
- Retired advice isn't suggested or given, but cases that already have it go on, and its results stay.
- Each suggestion has a line for the farmer's village, over all time, which counts this farmer too. It's left out if they have no village, or if that advice has no outcome there.

### What Results counts
- Results counts each time that advice was given, so a farmer who twice couldn't afford it counts twice. An outcome that's recorded counts however its case ends.
- Advice is lost to follow-up when its case was closed while still following it, for any reason but "Opened by mistake", and whether or not the farmer had acted. The lost are shown by their reasons for closing. Reopening the case makes it followed again.
- The success rate is helped out of tried, to the nearest whole percent. So 199 successes in 200 reads 100%.
- Rewritten advice keeps its results, with no sign of the change. The form warns of this.
- Advice belongs to the day that it was entered, and to the village that its farmer has now.
- "Latest from the field" has a recommendation's newest fifty reports within the choice, in the order that they were recorded, newest first, whatever their dates say.

### Narrowing and downloading Results
- The first day, the last day, the crop and the village are each optional, and together they narrow every figure, the totals included. That choice is in the page's address. The search box only narrows the rows on screen.
- Both days are included. A last day before the first, or a day that doesn't exist, is refused with a message. The form shows that beside the day, and an address that has such days shows it in place of the screen.
- Every village that a farmer has is offered, even if no advice was given there. A village is spelled as the earliest-added of its present farmers has it, and a crop as its earliest-added problem has it. A village or a crop that nobody has gives zeros.
- Farmers whose village is blank, or has nothing that can be seen, are under "No village". Villages are listed by name, with that last. A village that's really called that is another one, and is shown in quotes.
- Choosing a crop lists only its recommendations. Otherwise all are listed, even with zeros.
- A recommendation's page keeps the days and the village, and has its figures for each village where it was given within the choice.
- The download has the choice's days in its name. It has a row for each recommendation and village where advice was given, in Results' usual order and then by village, whatever is searched for or sorted on screen. It has no farmer's name, number or note.
- In that file, no village is an empty cell. Text that a spreadsheet would run as a formula, or change into a number, has a ' in front.

### Names and searches
- Names, titles, crops and villages are compared without regard to capitals, extra spaces, characters that can't be seen, or whether a letter was typed as one character or two. An accent or a curly apostrophe makes another name, so "Murang'a" and "Murang’a" are two villages with separate figures, and "Don't water" and "Don’t water" are two titles.
- Two problems can't have the same crop and name, and two recommendations for a problem can't have the same title.
- A search finds the rows that have each word that was typed, even as part of a word. It also ignores accents, and whether an apostrophe is curly.
- In Results' Village field and a new case's Problem field, typing an option's whole name chooses it, in any spelling that counts as the same. A problem's whole name has its crop, as in "Maize: Armyworm". Part of a name, or a name that no option has, is refused. So is one that two problems from an earlier release share, unless it's typed just as one of them is.

### Phone numbers
- "Their phone" takes 7 to 15 of the digits 0 to 9, with plain spaces and + - . ( ). It refuses a no-break space, a direction mark or any other digits, and says only "Enter a phone number of 7 to 15 digits."
- Searches and the check for duplicates match numbers by one rule. Take each number's digits, without a "(0)" after a country's code, and without leading zeros. Two numbers match if those are the same, or if one has one to four more digits in front and its digits, as written, don't begin with a single 0. So 0712 345 678 matches +254 712 345 678, but not 0112 345 678 or 2345678.
- The book can't know a number's country, so it takes any such digits for a country's code. So 0712 345 678 matches both +254 712 345 678 and +256 712 345 678, though those don't match each other. And a number that's saved without a single 0 in front is found by its ending, if at most four digits are left off: 2345678 finds 712 345 678, and 0000234 finds 555 1234.
- The link that rings a farmer leaves out a "(0)" that follows a country's code. There, and when numbers are matched, any digits before a "(0)" are taken for a code.
- Looking at a number leaves no trace, and nor does taking a callback and putting it back.

### Farmers' details
- Farmers may share a number, but not a number and a name. Those who were saved before they counted as the same stay, and a correction is refused only if it makes a farmer match one that they didn't match before.
- Whoever may see a farmer's number can correct their details. Any change to what was typed is a correction, even to a number's spacing, but a save that changes nothing isn't one.
- The farmer's page lists every correction, newest first, with its day, who made it, and the old and new value of each detail that changed. Someone who may not see the number reads only that it changed.
- Searching and the check for duplicates use only a farmer's current details.
- Nothing is erased, even if a farmer asks. That includes a number that was typed into a note.

### Every screen
- "Callbacks" is marked as current only on the queue. Each other item in the menu is marked on its own screen and those under it.
- Whatever people type wraps, even if it's one long word. A reason's "×" and its count stay on one line with the reason's last word.
