# Did the Advice Work

This is a callback book for a farm advice line. Farmers ring about a problem with a crop, an adviser gives them one of the line's standard recommendations, and someone rings back later to learn what happened. The book times those callbacks and counts the answers. It keeps advice that failed apart from advice that the farmer couldn't try, so the line can tell a bad remedy from one that costs too much.

It's a web app with its own server, and its users have three roles:
- A **phone adviser** finds the farmer who's calling, opens a case, gives advice and makes the callbacks.
- A **senior adviser** also lists the recommendations for each problem, and the days that each needs to show a result.
- An **admin** also gives people their roles and sets the line's time zone.

## Your first case

You need Stet, and Node 22.15 or later. Start the server from this folder:

    ADMIN_EMAIL=you@example.com ADMIN_PASSWORD=choose-a-password stet run --watch

When it prints "Open http://127.0.0.1:8081", open that address and sign in with that email and password. You're the admin, so you can take every step yourself. What you enter is saved in the folder data/.

1. **List some advice.** Go to Advice and press "Add a problem". Enter the crop `Maize` and the name `Armyworm`, and press "Add the problem". Press "Add advice", enter `Spray neem` and `7` days, and press "Add the advice". Add `Put ash in the whorl` with `3` days in the same way.
2. **Open a case.** Go to Farmers and press "New farmer". Enter `Grace`, `0712 345 678` and `Kitale`, and press "Add the farmer". On her page, type `Maize: Armyworm` as the problem, and press "Open the case".
3. **Give the advice.** Choose "Spray neem" and press "Give this advice". That books a callback in three days.
4. **Record the callback.** You needn't wait until it's due. Press "Take the callback", choose "They couldn't" and "Cost", and press "Record the call".
5. **Try other advice.** Choose "Put ash in the whorl" and press "Give this advice". Take the callback again, choose "Yes", and enter the day that the history shows for the advice. The form says that it's too early for a result. Press "Record the call", and the next callback is due three days after Grace acted.
6. **Read Results.** Go to Results. Neem was given once, and has "Cost × 1" under "Couldn't try" and 0 under "Didn't help". Ash was given once, and has 1 under "Following".

In three days, Grace will be due under Callbacks. Press "Take", choose "It helped" and record the call, and Results will show that ash helped "1 of 1".

Results also shows how often advice was lost to follow-up. You can narrow it to some days, a crop and a village, or download it as a CSV file, and each recommendation has a page with its figures village by village. If a farmer can't talk, "Ring another day" records the day that they ask for. A farmer's own page keeps every correction to their details.

For a real line, go to People, set the time zone and invite the advisers. Until mail is set up, `stet run` prints each invitation's link. "Putting it online", below, has the rest. NOTES.md has the smaller rules, such as which phone numbers match.

## What's proved, and what's only tested

A rule that's *proved* holds for every input, and `stet prove` checks that. One that's *only tested* has held in the cases that the tests try. These commands run both kinds of check:

    stet prove
    stet test --scripts    # some of the tests need Chromium
    stet build && PROGRAM=tmp/main slow/large_book.py    # 20,000 cases, in about five minutes

The numbers below are those of the rules in NOTES.md. A *change* is any request that saves something. What's proved of every change also covers features that are added later, and the server tests it again before each save. The *holder* is the adviser who has taken a case's callback.

### Advice and cases

**1. Untried advice never counts as a failure.** It's proved that an outcome is saved only with a call in the history that gives that outcome, and that recording a call saves the answer that was sent. It's also proved that recording advice as untried adds no success or failure, bars no advice, and leaves other cases' suggestions in their order. It's only tested that the form sends the answer that the adviser chose.

**2. No result comes before its waiting days.** It's proved that no change saves a result until the waiting days have passed since the farmer acted, going by the wait that the book had when the advice was given. It's proved that the day acted has to be between the earliest day that NOTES.md gives and today, that any such day is accepted from the holder, and that so is a result once its wait is over. The earliest day that the form offers, and that a refusal names, is only tested.

**3. Callbacks are timed from the day the farmer acted.** It's proved that a call that gives the day acted, but no result, sets the callback for the end of the wait, or for three days on if the wait is over. While the case has that day acted, no change makes it due before the wait ends, and only "Ring another day" can move it past both the wait's end and three days from today. It's also proved that "No answer", "Not yet", closing and reopening each leave it due on the day that NOTES.md gives. The count of unanswered calls is only tested.

**4. One adviser holds a callback.** It's proved that nobody can take a callback that another took within the hour, unless it's freed first, and that only its holder, a senior or an admin can free it. It's proved that only its holder can change an open case's advice, results or due day, or add to its history. It's only tested that a race has one winner, that a hold outlasts a restart, and that the right steps end a hold.

**5. Failed advice isn't suggested in its case again.** It's proved that a case that needs advice is offered just its problem's advice that isn't retired and hasn't failed in that case, in the order that NOTES.md gives, and that no change gives a case advice that has failed in it. Both hold if the advice is retitled, or if another entry takes the title that failed. A suggestion's warning, and the list of what's ruled out, are only tested.

**6. What a case has recorded stays.** It's proved that no change removes a case, alters its farmer, problem or opening day, or edits or removes an outcome or a line of its history. It's proved that every change to a case, other than to its hold, adds one line that says what happened, who did it and on which day, and that a call's line has its answer and its note. It's also proved that no farmer, problem or recommendation is removed, and that no advice moves to another problem. It's only tested that a case's screen shows its lines in order, with the right words, names and notes.

**7. A farmer has one open case for a problem.** It's proved that no change opens or reopens a second. It's only tested that a race leaves one open.

**8. Only advice that helps solves a case.** It's proved that a case is solved when advice is recorded as helping and in no other way, and that it never changes after that.

### Farmers

**9. A farmer's earlier details are kept.** It's proved that every change to a farmer's name, village or number adds one correction, with all three as they were and as they are, who made it and on which day. It's proved that no correction is edited or removed, or added when nothing changed. It's only tested that the farmer's page lists them all, newest first, with the right values and names.

### Figures

**The counts are right.** It's proved that each count that's sent to Results or a recommendation's page agrees with the saved cases, for the chosen days and village. It's proved that Results lists just the chosen crop's recommendations, and that its totals are the sums of its rows. It's also proved that a suggestion's counts agree, overall and in the farmer's village, and that its line for the village is left out just when NOTES.md says. It's only tested that each count has the right title, crop and village beside it, that no row comes twice, and that the rows and reasons are in order. "Latest from the field" is only tested, as are which villages and crops are offered and which days are refused.

**10. Advice counts exactly once.** It's proved that, for any days and village, given is the sum of helped, didn't help, couldn't try, following and lost. It's proved that a recommendation's villages add up to its own figures, and that the two parts of a period add up to the whole. It's only tested that given is the number of times that advisers entered the advice, less their mistakes.

**11. Lost advice never counts as a failure.** It's proved that closing a case without a result changes no count of successes, failures or untried advice, for any days or village. The page works out the success rate, so that's only tested.

**12. The screens and the download agree.** It's proved that, for the same choice, the download is made from the same recommendations and counts as the screens. It's only tested that the download is given the choice that's on screen. Writing the file is only tested too, which covers its columns, its name, that no text runs as a formula, and that it has nothing about a farmer but their village.

**13. Asking for another day changes only the callback.** It's proved that the holder's day is accepted just when it's 1 to 365 days ahead and, if the farmer has acted, isn't before the result can show. It's proved that the case is then due on that day, with no holder and no unanswered calls, and that nothing else in it changes, and nor does any count in Results. It's only tested that the form starts with no day and needs one, and that the refusals have the right words.

### Finding things

**14. Every item in the menu opens its screen.** This is only tested, at 390 and 1,280 pixels wide. The same tests see that each link on the main screens has an address.

**15. Spellings of a name find each other.** This is only tested, in each search, with several scripts, capitals, gaps and invisible characters. It's also only tested that typing a whole name chooses it.

### Who may do what

**16 and 17. Visitors see nothing, and each role does only its part.** It's proved that no change lets a phone adviser write advice or rename a problem, or lets anyone but an admin set the time zone. The rest of what each role may do is only tested, as is that a visitor sees nothing and can't join.

**18. A phone adviser sees a number only with the callback.** It's proved that saved numbers are read only by a case's screen, a farmer's page, correcting a farmer, searching for a farmer and the check for duplicates. It's proved that the first three tell a phone adviser nothing of a farmer's numbers, old or new, unless they hold one of that farmer's callbacks. They can see only that a correction changed the number. It's only tested that a holder is shown the numbers, that saving one copies it only into its correction, and that a search or the check for duplicates tells no more than whose number matches a guess.

**19. An invitation ends with its sender's right to send it.** It's proved that only the code for People invites or disables anyone, or changes a role. It's only tested that this ends just the right invitations, in drawn runs of those steps, after a restart and in a race.

### Where the proofs stop

Several rules rest on four jobs that are only tested. These are working out today in the line's time zone, deciding which spellings of a title, a crop or a village are the same, deciding which phone numbers match, and listing each callback in the right queue.

Four smaller rules aren't proved, but are checked on every change:
- A case's calls are in the same order as its outcomes. This is also checked on the saved cases when a release with different checks starts.
- No problem or advice is listed twice.
- Only a senior, an admin or a holder corrects a farmer.
- Only a senior or an admin sets someone else's name.

The proofs have these limits too:
- They take Stet's store and its other libraries at their word, and say nothing of a request that panics. They don't vouch for what another release saved.
- They mostly say what's refused. They do prove that a holder whose screen is up to date can record any fair answer to a call. It's only tested that any other fair step goes through, such as opening a case, taking a callback or giving advice.
- A new feature that made up both a call and its outcome, in the holder's name, would pass them.
- A farmer or a problem that's listed again under another name is a new one, so it can have a second open case. Likewise, a new entry in the book with a new title is new advice, even if advice with the same instructions has failed.
- They don't say that the note that's typed on opening or closing a case is saved.
- Corrections that were made before the book began to keep them are gone.
- The day that a farmer acted, or asked for, is the adviser's word, and an admin who moves the time zone east can make it tomorrow, and so end a wait early.
- Any adviser can get a number by taking a callback or opening a case, and can find a farmer by any number that matches theirs. Nothing limits such guesses. A number that's typed into a note is shown to every adviser.
- Nothing about the page is proved. Its tests read back the figures and lists, and try lost replies, screens that are out of date, and a crash. They also see that the longest word that each field takes fits on screens 390 and 1,280 pixels wide, and on both of Results' pages at 820 and 1,100 too. At 390, 820 and 1,280 they fill in "Ring another day", and see that no reason is parted from its count.

src/state.tests breaks each rule on purpose, to see that it's refused. src/drawn_runs.tests has three advisers take long runs of drawn steps, with holds, unanswered calls, days asked for, withdrawing, closing, reopening, retiring, changes of village and restarts. After each step it compares what was accepted, and a sample of the due days, queues, suggestions, and the results and download for a drawn choice, with a plain model. src/first_case.tests follows the example above.

## The code

- site/src/ has the screens, and most files in src/ export the queries and mutations that those call.
- src/model/ has the saved types and the pure steps of a case.
- src/state.stet and src/rules/ have the rules that every change has to pass. To find what checks any rule in NOTES.md, search for its number, as in `git grep -w 'Rule 4' src`.
- src/access.stet says who may do what.
- src/scores.stet gathers the figures, src/results.stet arranges them for the screens, and src/download.stet writes the CSV file.
- src/answers.stet, figures.stet, sums.stet, ranking.stet and privacy.stet are only for proofs.
- share/ has what the server and the page both need, such as which names are the same.
- src/testing/ has the helpers that the tests share.

Lists and results are worked out from the cases each time. With 20,000 cases, sorting or searching all of them takes up to about 0.35 s, if every name and village is 100 letters with accents. With 20,000 cases in 500 villages, Results, a recommendation's page and the download each take up to about 0.1 s, and the suggestions take about 50 ms. An advice book with 3,000 recommendations takes about 3 s to show.

The page uses Stet's look, data table, tabs, dialogs, toasts, menus and comboboxes. The data table's own search and the combobox's own matching tell some spellings of a name apart, so site/src/searched_table.stet and name_select.stet wrap them. The callback queue and the advice book are lists and not data tables, since each has one fixed order and its rows are sentences. Results is narrowed by a form and not by the table's filters, since the choice narrows the totals too. Tooltips and shortcuts are left out: the controls that an adviser uses on a call all have visible labels, and many advisers will be on a phone.

## Putting it online
Stet's pages are experimental, and `stet doc KNOWN.pages` lists their known bugs. The Dockerfile and out/backup that are described below haven't been tried with this app.

For a hosting service, run `stet release --verify --target x86_64-linux-gnu` and then `stet deploy docker`, which adds a Dockerfile and out/backup. Ship everything in out/, and give it these settings. `stet doc DEPLOY BACKUPS` has the rest.
- HOST=0.0.0.0 serves other machines, and PORT is 8080 by default. HOSTS lists the names that people call it by, separated by commas, such as notes.example.com or a router's nas.lan or nas.fritz.box. The server refuses any other, apart from an address or a local name such as localhost.
- STET_BEHIND_PROXY=https says that a proxy in front of it handles TLS. With no proxy, as on a local network, set it to `none`. Passwords and cookies then travel unencrypted.
- DATA is the folder that it saves in, which has to be on a disk that lasts. After the first start, set DATA_THERE=1, so that it won't start empty if that disk is missing. Back it up with `out/backup --from FOLDER --to NEW_FOLDER`, and never with cp. Do that before an upgrade, since an earlier release may refuse what a later one has saved.
- ADMIN_EMAIL and ADMIN_PASSWORD add an admin. Use an address that's yours, since its mail can reset the password. If no admin can sign in, a new address adds another.
- SMTP is the mail relay's HOST:PORT, and SMTP_LOGIN is user:password@HOST if it needs a login. MAIL_FROM is the sender's address, and SITE_URL is where a mail's links lead.
- Admins give roles, and can demote or disable each other. Senior advisers can invite and disable phone advisers.
- Disabling someone ends the invitations that they've sent, and demoting them ends those that they could no longer send. That has two limits. People who have already joined stay. So do invitations that were sent before the book began to save who sent them. So when you disable or demote an admin, look through People for accounts and invitations that you don't know.
