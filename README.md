# Did the Advice Work

A callback book for a farm advice line. It follows each recommendation to the field, and keeps advice that failed apart from advice that the farmer couldn't try.

- A **senior adviser** lists the standard recommendations for each problem, and the days that each needs to show a result.
- A **phone adviser** finds the farmer who's calling, opens a case and gives advice, which books a callback.
- Any adviser takes that callback and asks: have they tried it, on which day, and did it help? The next callback is timed from the day the farmer acted.
- **Results** shows each recommendation's successes beside the reasons that people couldn't follow it, such as cost.

## Starting it

    ADMIN_EMAIL=you@example.com ADMIN_PASSWORD=choose-a-password stet run --watch

That needs Node 22.15 or later. Open http://127.0.0.1:8081 and sign in. Under People, set the line's time zone and invite the advisers, whose links `stet run` prints. Then fill in the advice book. The server also starts with no settings, but nobody can sign in until it has an admin.

    stet test --scripts    # some of the tests need Chromium
    stet prove

## What's proved, and what's only tested

| Rule | Proved | Only tested |
|-|-|-|
| Untried advice never counts as a failure | An untried outcome adds to neither the successes nor the failures, and bars no advice | Gathering each recommendation's outcomes, and the counts of reasons |
| No result comes before its waiting days | A case accepts a result exactly when the farmer acted on or after the day of the advice, and the days have passed since. No mutation can save a result under another date, or with a shorter wait than the book gave | Working out today in the line's time zone |
| Callbacks are timed from the day the farmer acted | Recording that day during the wait sets the callback for the wait's end, and no mutation makes it due sooner while that day stands | Which queue a callback is listed in |
| One adviser holds a callback | No mutation hands over a callback that another took within the hour, or lets anyone but its holder change the case's advice or results. Only its holder, a senior or an admin can free it | That a race has one winner, and that a hold outlasts a restart |
| Failed advice isn't suggested in its case again | The query for suggestions never offers it, no mutation gives it again, and none erases a failure | The order of the suggestions |
| Only seniors and admins write advice | For every mutation | The rest of what each role may do |
| A phone adviser sees a number only with the callback | The one function that returns a saved number gives it only to a holder, a senior or an admin | That no route shows it in another way |

The day that a farmer acted is the adviser's word. Any adviser can get a number by taking a callback or opening a case, and can find a farmer by a whole number that they already know.

Nothing about the page is proved. Its tests read back the figures and lists, and try lost replies, screens that are out of date, and a crash.

## The code

src/model/ has the saved types and the pure steps of a case, src/state.stet has the rules that every change has to pass, and src/access.stet says who may do what. The other files in src/ export what the screens in site/src/ call. NOTES.md has the open questions and the smaller rules.

Lists and results are worked out from the cases each time. With 20,000 cases, the slowest query that we timed took about 35 ms.

The page uses Stet's look, data table, tabs, dialogs, toasts, menus and comboboxes. The callback queue and the advice book are lists and not data tables, since each has one fixed order and its rows are sentences. Tooltips and shortcuts are left out: the controls that an adviser uses on a call all have visible labels, and many advisers will be on a phone.

## Putting it online
Stet's pages are experimental, and `stet doc KNOWN.pages` lists their known bugs.

For a hosting service, run `stet release --verify --target x86_64-linux-gnu` and then `stet deploy docker`, which adds a Dockerfile and out/backup. Ship everything in out/, and give it these settings. `stet doc DEPLOY BACKUPS` has the rest.
- HOST=0.0.0.0 serves other machines, and PORT is 8080 by default. HOSTS lists the names that people call it by, separated by commas, such as notes.example.com or a router's nas.lan or nas.fritz.box. The server refuses any other, apart from an address or a local name such as localhost.
- STET_BEHIND_PROXY=https says that a proxy in front of it handles TLS. With no proxy, as on a local network, set it to `none`. Passwords and cookies then travel unencrypted.
- DATA is the folder that it saves in, which has to be on a disk that lasts. After the first start, set DATA_THERE=1, so that it won't start empty if that disk is missing. Back it up with `out/backup --from FOLDER --to NEW_FOLDER`, and never with cp.
- ADMIN_EMAIL and ADMIN_PASSWORD add an admin. Use an address that's yours, since its mail can reset the password. If no admin can sign in, a new address adds another.
- SMTP is the mail relay's HOST:PORT, and SMTP_LOGIN is user:password@HOST if it needs a login. MAIL_FROM is the sender's address, and SITE_URL is where a mail's links lead.
- Admins give roles, and can demote or disable each other. Senior advisers can invite and disable phone advisers.
