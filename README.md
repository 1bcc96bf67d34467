# Did the Advice Work

A callback book for a farm advice line. It follows each recommendation to the field, and keeps advice that failed apart from advice that the farmer couldn't try.

- A **senior adviser** lists the standard recommendations for each problem, and the days that each needs to show a result.
- A **phone adviser** finds the farmer who's calling, opens a case and gives advice, which books a callback.
- Any adviser takes that callback and asks: have they tried it, on which day, and did it help? The next callback is timed from the day the farmer acted. If the farmer asks to be rung on another day, the adviser records that instead.
- A **farmer's page** keeps every correction to their details, and who made it.
- **Results** shows each recommendation's successes beside the reasons that people couldn't follow it, such as cost, and how often it was given and lost to follow-up. It can be narrowed to some days, a crop and a village, and downloaded as a CSV file. A recommendation's page has its figures village by village, and on a call each suggestion says how it has done in the farmer's village.

## Starting it

    ADMIN_EMAIL=you@example.com ADMIN_PASSWORD=choose-a-password stet run --watch

That needs Node 22.15 or later. Open http://127.0.0.1:8081 and sign in. Under People, set the line's time zone and invite the advisers, whose links `stet run` prints. Then fill in the advice book. The server also starts with no settings, but nobody can sign in until it has an admin.

    stet test --scripts    # some of the tests need Chromium
    stet prove
    stet build && PROGRAM=tmp/main slow/large_book.py    # 20,000 cases, in about five minutes

## What's proved, and what's only tested

The numbers are those of the rules in NOTES.md. A *change* is any request that saves something. What's proved of every change also covers features that are added later, and the server tests it again before each save. The *holder* is the adviser who has taken a case's callback.

| Rule | Proved | Only tested |
|-|-|-|
| 1. Untried advice never counts as a failure | An outcome is saved only with a call in the history that gives that outcome. Recording a call saves the answer that was sent. Recording that advice wasn't tried adds no success or failure, bars no advice, and leaves other cases' suggestions in their order | That the form sends the answer that the adviser chose |
| 2. No result comes before its waiting days | No change saves a result until the waiting days have passed since the farmer acted. The wait is the one that the book had when the advice was given. The day acted has to be between the earliest day that NOTES.md gives and today. Any such day is accepted from the holder, and so is a result once its wait is over | The earliest day that the form offers and that a refusal names |
| 3. Callbacks are timed from the day the farmer acted | A call that gives the day acted, but no result, sets the callback for the end of the wait, or for three days on if the wait is over. While the case has that day acted, no change makes it due before the wait ends, and only "Ring another day" can move it past both the wait's end and three days from today. "No answer", "Not yet", closing and reopening each leave it due on the day that NOTES.md gives | How many unanswered calls are counted |
| 4. One adviser holds a callback | Nobody can take a callback that another took within the hour, unless it's freed first. Only its holder, a senior or an admin can free it. Only its holder can change an open case's advice, results or due day, or add to its history | That a race has one winner, that a hold outlasts a restart, and which steps end a hold |
| 5. Failed advice isn't suggested in its case again | A case that needs advice is offered just its problem's advice that isn't retired and hasn't failed in that case, in the order that NOTES.md gives. No change gives a case advice that has failed in it. Both hold if the advice is retitled, or if another entry takes the title that failed | Which warning a suggestion has, and the list of what's ruled out |
| 6. What a case has recorded stays | No change removes a case, alters its farmer, problem or opening day, or edits or removes an outcome or a line of its history. Every change to a case, other than to its hold, adds one line that says what happened, who did it and on which day. No farmer, problem or recommendation is removed, and no advice moves to another problem. Recording a call adds a line with its answer and its note | That a case's screen shows its lines in order, with the right words, names and notes |
| 7. A farmer has one open case for a problem | No change opens or reopens a second | That a race leaves one open |
| 8. Only advice that helps solves a case | A case is solved when advice is recorded as helping, and in no other way. It never changes after that | |
| 9. A farmer's earlier details are kept | Every change to a farmer's name, village or number adds one correction, with all three as they were and as they are, who made it and on which day. No correction is edited or removed, or added when nothing changed | That the farmer's page lists them all, newest first, with the right values and names |
| The figures are right | Each count that's sent to Results or a recommendation's page agrees with the saved cases, for the chosen days and village. Results lists just the chosen crop's recommendations, and its totals are the sums of its rows. A suggestion's counts agree too, overall and in the farmer's village, and its line for the village is left out just when NOTES.md says | The title, crop and village name beside each count. That no row comes twice, and the order of rows and reasons. "Latest from the field". Which villages and crops are offered, and which days are refused |
| 10. Advice counts exactly once | For any days and village, given is the sum of helped, didn't help, couldn't try, following and lost. A recommendation's villages add up to its own figures, and the two parts of a period add up to the whole | That given is the number of times that advisers entered the advice, less their mistakes |
| 11. Lost advice never counts as a failure | Closing a case without a result changes no count of successes, failures or untried advice, for any days or village | The success rate, which the page works out |
| 12. The screens and the download agree | For the same choice, the download is made from the same recommendations and counts as the screens | That it's given the choice that's on screen. Writing the file: its columns, its name, that no text runs as a formula, and that it has nothing about a farmer but their village |
| 13. Asking for another day changes only the callback | The holder's day is accepted just when it's 1 to 365 days ahead and, if the farmer has acted, isn't before the result can show. The case is then due on that day, with no holder and no unanswered calls. Nothing else in it changes, and nor does any count in Results | That the form starts with no day and needs one, and the refusals' words |
| 14. Every item in the menu opens its screen | | All of it, at 390 and 1,280 pixels wide, and that each link on the main screens has an address |
| 15. Spellings of a name find each other | | All of it, in each search, with several scripts, capitals, gaps and invisible characters. That typing a whole name chooses it |
| 16 and 17. Who may do what | No change lets a phone adviser write advice or rename a problem, or anyone but an admin set the time zone | The rest of what each role may do, and that a visitor sees nothing |
| 19. An invitation ends with its sender's right to send it | Only the code for People invites or disables anyone, or changes a role | That it ends just the right invitations, in drawn runs of those steps, after a restart and in a race |
| 18. A phone adviser sees a number only with the callback | Saved numbers are read only by a case's screen, a farmer's page, correcting a farmer, searching for a farmer and the check for duplicates. The first three tell a phone adviser nothing of a farmer's numbers, old or new, unless they hold one of that farmer's callbacks. They can see only that a correction changed the number | That a holder is shown the numbers, and that saving one copies it only into its correction. That a search or the check for duplicates tells no more than whose number matches a guess |

Several rules rest on four jobs that are only tested:
- Working out today in the line's time zone.
- Deciding which spellings of a title, a crop or a village are the same.
- Deciding which phone numbers match.
- Listing each callback in the right queue.

Four smaller rules aren't proved, but are checked on every change:
- A case's calls are in the same order as its outcomes. This is also checked on the saved cases when a release with different checks starts.
- No problem or advice is listed twice.
- Only a senior, an admin or a holder corrects a farmer.
- Only a senior or an admin sets someone else's name.

Where the proofs stop:
- They take Stet's store and its other libraries at their word, and say nothing of a request that panics. They don't vouch for what another release saved.
- They mostly say what's refused. They do prove that a holder whose screen is up to date can record a fair outcome, day acted or day asked for. That any other fair step goes through, such as opening a case, taking a callback or giving advice, is only tested.
- A new feature that made up both a call and its outcome, in the holder's name, would pass them.
- A farmer or a problem that's listed again under another name is a new one, so it can have a second open case. Likewise, a new entry in the book with a new title is new advice, even if advice with the same instructions has failed.
- They don't say that the note that's typed on opening or closing a case is saved.
- Corrections that were made before the book began to keep them are gone.
- The day that a farmer acted, or asked for, is the adviser's word, and an admin who moves the time zone east can make it tomorrow, and so end a wait early.
- Any adviser can get a number by taking a callback or opening a case, and can find a farmer by any number that matches theirs. Nothing limits such guesses. A number that's typed into a note is shown to every adviser.
- Nothing about the page is proved. Its tests read back the figures and lists, and try lost replies, screens that are out of date, and a crash. They also see that the longest word that each field takes fits on screens 390 and 1,280 pixels wide, and on both of Results' pages at 820 and 1,100 too. At 390, 820 and 1,280 they fill in "Ring another day", and see that no reason is parted from its count.

src/state.tests breaks each rule on purpose, to see that it's refused. src/drawn_runs.tests has three advisers take long runs of drawn steps, with holds, unanswered calls, days asked for, withdrawing, closing, reopening, retiring, changes of village and restarts. After each step it compares what was accepted, and a sample of the due days, queues, suggestions, and the results and download for a drawn choice, with a plain model.

## The code

src/model/ has the saved types and the pure steps of a case, src/state.stet has the rules that every change has to pass, and src/access.stet says who may do what. src/scores.stet gathers the figures. src/figures.stet, src/sums.stet, src/ranking.stet and src/privacy.stet are only for proofs. src/download.stet serves the CSV file. share/names.stet says which names are the same, and share/searches.stet searches by that. Most other files in src/ export what the screens in site/src/ call. NOTES.md has the smaller rules.

Lists and results are worked out from the cases each time. With 20,000 cases, sorting or searching all of them takes up to about 0.35 s, if every name and village is 100 letters with accents. With 20,000 cases in 500 villages, Results, a recommendation's page and the download each take up to about 0.1 s, and the suggestions take about 50 ms.

The page uses Stet's look, data table, tabs, dialogs, toasts, menus and comboboxes. The data table's own search and the combobox's own matching tell some spellings of a name apart, so site/src/searched_table.stet and name_select.stet wrap them. The callback queue and the advice book are lists and not data tables, since each has one fixed order and its rows are sentences. Results is narrowed by a form and not by the table's filters, since the choice narrows the totals too. Tooltips and shortcuts are left out: the controls that an adviser uses on a call all have visible labels, and many advisers will be on a phone.

## Putting it online
Stet's pages are experimental, and `stet doc KNOWN.pages` lists their known bugs. The Dockerfile and out/backup that are described below haven't been tried with this app.

For a hosting service, run `stet release --verify --target x86_64-linux-gnu` and then `stet deploy docker`, which adds a Dockerfile and out/backup. Ship everything in out/, and give it these settings. `stet doc DEPLOY BACKUPS` has the rest.
- HOST=0.0.0.0 serves other machines, and PORT is 8080 by default. HOSTS lists the names that people call it by, separated by commas, such as notes.example.com or a router's nas.lan or nas.fritz.box. The server refuses any other, apart from an address or a local name such as localhost.
- STET_BEHIND_PROXY=https says that a proxy in front of it handles TLS. With no proxy, as on a local network, set it to `none`. Passwords and cookies then travel unencrypted.
- DATA is the folder that it saves in, which has to be on a disk that lasts. After the first start, set DATA_THERE=1, so that it won't start empty if that disk is missing. Back it up with `out/backup --from FOLDER --to NEW_FOLDER`, and never with cp. Do that before an upgrade, since an earlier release may refuse what a later one has saved.
- ADMIN_EMAIL and ADMIN_PASSWORD add an admin. Use an address that's yours, since its mail can reset the password. If no admin can sign in, a new address adds another.
- SMTP is the mail relay's HOST:PORT, and SMTP_LOGIN is user:password@HOST if it needs a login. MAIL_FROM is the sender's address, and SITE_URL is where a mail's links lead.
- Admins give roles, and can demote or disable each other. Senior advisers can invite and disable phone advisers.
- Disabling someone ends the invitations that they've sent, and demoting them ends those that they could no longer send. That has two limits. People who have already joined stay. So do invitations that were sent before the book began to save who sent them. So when you disable or demote an admin, look through People for accounts and invitations that you don't know.
