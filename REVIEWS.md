# Reviews

## January 8, 2027, at 1f9b108

Two bugs were found. Neither loses data or changes a figure.

### What was tried
- **The built server:** a stranger, a disabled adviser, racing calls and holds, a kill and a restart, the edges of "Ring another day", the longest note, moving the time zone both ways, and formulas and numbers in the download.
- **The page, in Chromium and in scenes:** the menu and other links, a double click, lost and late replies, reloading and Back in mid-call, a hold that's lost in mid-call, midnight, a device in another time zone, odd days and addresses, and villages with accents, symbols and spaces.
- **20,000 cases:** the figures were right. They, the queues and the searches each took at most about 0.1 s.

### Bugs, worst first

**1. "Callbacks" in the menu doesn't work, on any screen.**
- Input: sign in, click "Farmers", and then click "Callbacks" in the side menu, or in the bottom bar at 390 pixels wide.
- Right answer: the callback queue opens. It's the first item in the menu, and an adviser goes back to it after every call.
- What happened: the screen stays as it was, with no message. The item has no address, and Chromium logs "Uncaught Error: this link has data that doesn't fit in its address, such as an empty part of its path". In a scene, `tab.click("Callbacks")` panics with those words. The rest of the page goes on working, and clicking the app's name does open the queue.

**2. A search misses a name or a village that has an invisible character inside it.**
- Input: add a farmer in the village "Ki\u{200b}minini", which has a zero-width space, as pasted text can. Search Farmers for "Kiminini". Or add "علی\u{200c}رضا" with the non-joiner that Persian keyboards type, and search Farmers or Cases for "علیرضا". Or add "Otieno", and search for "Oti\u{200b}eno".
- Right answer: the farmer is found. NOTES.md says that names and villages are compared without regard to characters that can't be seen.
- What happened: "No results". Yet adding the name that was searched for, with the same number, is refused as a duplicate. On Results, typing "Kiminini" as the village is refused with "Choose one of the options." A search by number does find the farmer.

### For the owner to decide
README.md or NOTES.md allows each of these. Each was tried, and could hurt someone.
- **A farmer who has acted can't ask for a day before their result can show.** If they acted on January 8 on seven-day advice, January 12 is refused, though the ticket allows any day from tomorrow. This is NOTES.md's open question.
- **A slip in the day asked for can hide a case for up to a year.** One-day advice that had been tried was put off 365 days with no second question, and "No answer" left it there.
- **A result that's recorded by mistake is final.** After a wrong "It helped", not even an admin can reopen the case. That result can come on the day that the advice is entered, if the adviser gives an earlier day acted.
- **Advice that failed can be given to the same farmer again at once,** by closing the case and opening another for the same problem. A farmer who's added again under another name, as "Rose W" for "Rose", can have a second open case too.
- **Advice that was tried can be dropped from the figures,** by recording "Not yet" and then taking it back.
- **An admin can end a wait a day early,** by moving the time zone east.
- **Numbers are easy to get.** Any adviser can take a callback, read the number and put it back, which leaves no trace. A search for 0000234 finds 555 1234. A number in a call's note, as in "Ring 555 1234", is shown to every adviser and can't be removed.
