# Reviews

## January 8, 2027, at 1f9b108

Two bugs were found. Neither loses data or changes a figure.

### What was tried
- **The built server:** a stranger, a disabled adviser, racing calls and holds, a kill and a restart, the edges of "Ring another day", the longest note, moving the time zone both ways, and formulas and numbers in the download.
- **The page, in Chromium and in scenes:** the menu and other links, a double click, lost and late replies, reloading and Back in mid-call, a hold that's lost in mid-call, midnight, a device in another time zone, odd days and addresses, and villages with accents, symbols and spaces.
- **20,000 cases:** the figures were right. They, the queues and the searches each took at most about 0.1 s.

### Bugs, worst first

**1. "Callbacks" in the menu doesn't work, on any screen.**
- Input: sign in, click "Farmers", and then click "Callbacks" in the side menu, or in the bottom bar at 390 pixels wide.
- Right answer: the callback queue opens. It's the first item in the menu, and an adviser goes back to it after every call.
- What happened: the screen stays as it was, with no message. The item has no address, and Chromium logs "Uncaught Error: this link has data that doesn't fit in its address, such as an empty part of its path". In a scene, `tab.click("Callbacks")` panics with those words. The rest of the page goes on working, and clicking the app's name does open the queue.

**2. A search misses a name or a village that has an invisible character inside it.**
- Input: add a farmer in the village "Ki\u{200b}minini", which has a zero-width space, as pasted text can. Search Farmers for "Kiminini". Or add "علی\u{200c}رضا" with the non-joiner that Persian keyboards type, and search Farmers or Cases for "علیرضا". Or add "Otieno", and search for "Oti\u{200b}eno".
- Right answer: the farmer is found. NOTES.md says that names and villages are compared without regard to characters that can't be seen.
- What happened: "No results". Yet adding the name that was searched for, with the same number, is refused as a duplicate. On Results, typing "Kiminini" as the village is refused with "Choose one of the options." A search by number does find the farmer.

### For the owner to decide
README.md or NOTES.md allows each of these. Each was tried, and could hurt someone.
- **A farmer who has acted can't ask for a day before their result can show.** If they acted on January 8 on seven-day advice, January 12 is refused, though the ticket allows any day from tomorrow. This is NOTES.md's open question.
- **A slip in the day asked for can hide a case for up to a year.** One-day advice that had been tried was put off 365 days with no second question, and "No answer" left it there.
- **A result that's recorded by mistake is final.** After a wrong "It helped", not even an admin can reopen the case. That result can come on the day that the advice is entered, if the adviser gives an earlier day acted.
- **Advice that failed can be given to the same farmer again at once,** by closing the case and opening another for the same problem. A farmer who's added again under another name, as "Rose W" for "Rose", can have a second open case too.
- **Advice that was tried can be dropped from the figures,** by recording "Not yet" and then taking it back.
- **An admin can end a wait a day early,** by moving the time zone east.
- **Numbers are easy to get.** Any adviser can take a callback, read the number and put it back, which leaves no trace. A search for 0000234 finds 555 1234. A number in a call's note, as in "Ring 555 1234", is shown to every adviser and can't be removed.

## January 8, 2027, a second review, at 5767ac5

Three small bugs were found, all in finding something by typing it. None loses data or changes a figure. The code is as the first review left it, so its two bugs are still open.

### What was tried
- **Accounts and mail:** inviting someone twice or above one's rank, old, withdrawn and disabled people's links, a changed password, a demotion and a disabling in mid-call, and another person then signing in on that screen. Also a mail relay that's down, slow or refuses an address, and all 598 time zones.
- **The saved data:** upgrading from the first release (e81309f) with twins in the book, going back to it, two servers on one folder, a folder reached through a link, and a log that's cut short, damaged or missing. Each either kept everything or refused to start.
- **The page, in Chromium:** jumping between two cases with a call half entered, two people editing the same advice or farmer, sorting and paging, nine tabs, and the server down for a minute in mid-call.
- **Odd input:** 23 pairs of spellings in several scripts, in the searches and the check for duplicates, and page numbers and years at their extremes.
- **A large book:** 3,000 cases that had each run through six pieces of advice, and 3,000 recommendations. The queue, the cases, the book and Results each took the server at most about 0.1 s, and the whole advice book showed in about 3 s.
- **Not tried:** the Dockerfile and out/backup, since this toolchain lacks the tool for `stet deploy docker`.

### Bugs, worst first

**1. A search misses a Bengali, Hindi or Tamil name that was typed on another keyboard.**
- Input: add the farmer "রি\u{9df}া" and open a case. Search Farmers or Cases for "রিয\u{9bc}া". Both read রিয়া, and Unicode counts them as the same text: one has য় as one character, and the other as two. Hindi "खे\u{95c}ा" and "खेड\u{93c}ा" do the same, as do Tamil "க\u{bca}டி" and "க\u{bc6}\u{bbe}டி". No invisible character is involved.
- Right answer: the farmer is found. The adviser can see no difference, the check for duplicates takes the two for one name, and "Wanjikũ" is found whichever way its ũ is typed.
- What happened: "No results". Adding the name that was searched for, with the same number, is refused as a duplicate. Farmers does find them by number. In the same way, the advice book's search and a new case's Problem field miss such a problem, which then can't be added, as "That problem is already listed." Results refuses such a village with "Choose one of the options."

**2. Results refuses a village that's typed correctly, if its first farmer has a stray space in it.**
- Input: add the village's first farmer with "Kitale " as their village, with a space after it, as a phone's keyboard often leaves. On Results, type "Kitale" as the village, click outside the field, and press "Show". Or save "Moi  Bridge" with two spaces, type "Moi Bridge", and press Enter.
- Right answer: that village's figures, as when it was saved without the extra space. NOTES.md says that villages are compared without regard to extra spaces.
- What happened: "Choose one of the options.", and the figures stay those of all villages. The option looks just like what was typed, and clicking it does work.

**3. A recommendation's table of villages can't find its "No village" row.**
- Input: give some advice to a farmer whose village is blank. On that recommendation's page, type "No village" in the search box under "By village".
- Right answer: the row that's shown under that name, as for any other village. The Village field on the same page finds it.
- What happened: "No results". Searching for "no" or "village" misses it too.

### For the owner to decide
Nothing in the spec or the notes rules these out. Each was tried, and could hurt someone.
- **A disabled admin can get back in by an invitation that they sent earlier.** One invited a second address as an admin, and was then disabled. The link still worked, and the new account disabled the admin who had removed them. Until it's used, People lists the invitation, but not who sent it.
- **A senior can enable a phone adviser whom an admin has disabled.** Their old password works again.
- **Two people can have the same name, and a case's history shows only the name.** The first admin is always "Admin", and nobody's name can be changed once they've joined.
- **A curly apostrophe makes another village, or other advice.** "Murang'a" and "Murang’a" get separate figures, though a search finds either by the other. "Don't water" and "Don’t water" can both be listed for one problem. Some phones type the curly one by themselves.
- **Advice that's rewritten keeps its old results, with no sign of the change.** "Copper" was edited to "Burn the crop", which then had 199 successes in 200. The form does warn against this.
- **The success rate can read 100% for advice that has failed,** as it did for those 199 in 200.
- **"Close without a result" starts with "The farmer can't be reached" chosen.** An adviser who doesn't look saves that reason, which is the one that Results counts.
- **A number that's pasted into "Their phone" can be refused for no reason that shows.** With a no-break space or a direction mark in it, or in Bengali digits, the form says "Enter a phone number of 7 to 15 digits."
