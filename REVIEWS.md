# Reviews

## 2027-01-09, at b7baead

Three bugs, all in the page. None was found in the server's figures, its saved data or who may do what.

### Bugs, worst first

1. **Shared capacity says that no lab is overbooked when one is.**
   - Input: Elm has 4,000 spare for Arsenic, and has promised Alder 4,000 and Birch 3,000. It has 50 spare for PFAS, and has promised each of them 10. A coordinator opens Shared capacity and chooses PFAS. Alder then ends its PFAS promise.
   - Right answer: the screen shows that Elm is 3,000 over, or says that it's only showing PFAS. Revealing shared capacity is what SPEC.md says the app is for.
   - What it did: the choice of test went blank, so nothing on the screen named PFAS. It said "No lab has promised more than it has to spare" and "No other capacity is shared". It was the same after a reload, at `/capacity?test=PFAS`.
   - That first sentence also shows while PFAS is still chosen, and with "Only what affects us" on at a lab that isn't involved. The filter can be seen then, but the sentence is still about every lab.

2. **The number in the Ask dialog changes by itself, and the changed one is sent.**
   - Input: Alder runs 50 Arsenic, Birch runs 40, and Elm has 40 spare. Alder opens "Ask Elm", which shows 40, leaves that as it is, and types the note "All 40, please". Meanwhile Elm accepts Birch's request for 40. Alder presses "Send request".
   - Right answer: a request for the 40 that Alder had read, which is still allowed, or a warning that the number has changed. Accepting, and sending a plan, are both stopped once after such a change.
   - What it did: the field turned to 1 with no notice, and Elm got a request for 1 with the note "All 40, please". The message that it was sent gives no number. The field also goes from 1 to 40 if Birch's promise ends. A number that was typed by hand stays.

3. **A test can be given a name with which no lab can open it.** This one is minor, since such a name is unlikely.
   - Input: a coordinator adds the test `Fe/Mn/.` or `./x`. A lab lists it, and clicks it under "Our tests".
   - Right answer: the test's screen opens, as it does for `Ra-226/228`, or else the name is refused.
   - What it did: the page threw an error and stayed where it was. So the lab can't ask for backup for it, change its figures or stop listing it, short of typing the escaped address. The coordinator can't remove it while it's listed.

### For the owner to decide
Each of these was seen. They follow NOTES.md and README.md, or neither rules them out, but they could hurt a user.

- **A gap that opens again can't be proposed again without a detour.** Alder takes up a proposal for 40, Elm accepts, and the promise is later ended. The plan has the same line again, but sending it makes no proposal and mails nobody. The list says Taken up, though there's no request or promise. The coordinator has to know to delete it first.
- **Sending a corrected plan leaves the old lines waiting.** With Alder's gap of 50, the first plan proposed Fir 45 and Elm 5. The second left Fir out, and proposed Elm 40. Alder was then offered both Fir 45 and Elm 40, with nothing to say that Fir had been left out.
- **Cover at a lab where nobody can sign in is called firm, with no mark on the home screen.** The mark is on the test's own screen. If someone asks to join that lab, nobody is mailed and no coordinator gets a count.
- **Two screens disagree once a lab's daily samples fall.** Elm has 40 spare and has promised Birch 30, but Birch now runs 5. Alder's request for 25 tells Elm that it would "be 15 short if those labs all closed at once". Once it's accepted, that trial leaves Elm 10 free. The trial also gives "all that it has promised the closed labs" as 30, where it's 55.
- **A request can slide under the pointer.** Alder withdrew its request for 5 just before Elm pressed Accept on it. Birch's card had taken its place, so the press, 0.3 seconds later, promised Birch 40 of another test. A double click is safe.
- **A lab can take a name that looks like another's.** Fir renamed itself "Еlm", with a Cyrillic Е, which needs no approval and is told to nobody. The trial and its plan then showed two labs called Elm.
- **There's no quota.** By asking and withdrawing for 2 seconds, one lab had 1,000 mails sent to a partner, and added as many entries to its history for good. A newcomer registered and left 3,000 labs in 2 seconds, which are never deleted.
- **A coordinator can let any account into a lab,** and it can then read all of that lab's earlier notes. The lab's staff were mailed, as README.md says.

### What was tried
- The built server against a separate maximum flow, on about 800 random sets of figures for 8 labs, up to 1,000,000, with promises accepted in part and daily samples that had fallen. That covered trials, firm cover and 8,325 plans, with their marks, reasons and order of ticking. Each set's last plan was sent and accepted. The server was killed and restarted 20 times on the way. All agreed.
- Accepting, accepting part, declining and withdrawing at once, 100 times, and two admins demoting each other. Just one succeeded each time.
- 100 labs with 18 tests and 7,200 promises. No query that was timed took over 0.11 seconds, and closing an area drew its trial and plan in under 0.6.
- Mail through a relay, from labs with control characters, line breaks and emoji in their names. Inviting or joining with an address that's taken or invited.
- In Chromium or a scene: odd numbers such as 1,500 and 1.500, odd names of tests, double clicks, a phone's width, a slow network, a reload while typing, and a colleague or a partner acting while a form was open.

## 2027-01-09, second review, at ddde4cb

This one looked where the review above didn't. It found two more bugs, both in the page, and neither loses data. The code hasn't changed since that review, so its three bugs are still open.

### Bugs, worst first

1. **Accepting one request makes the next Accept for that test fail.**
   - Input: case 3 of TICKET.md, in the page. Alder and Birch each ask Elm for 20 Arsenic, and Elm has 40 spare. Elm opens Requests and accepts Alder's. Birch's card now says "We'd have promised 40 of our 40 spare". Elm presses Accept on it. Nobody else does anything.
   - Right answer: both promises are 20. The ticket says that accepting all of a request stays one click, and its case 3 has no refusal. The only change was Elm's own, and the card already showed it.
   - What it did: it refused, with "That wasn't saved, because this has changed since you opened it. Please check it and try again." Birch had no promise until Elm pressed again. It was the same after waiting 1, 3 or 20 seconds.
   - Entering 20 with the note "Glad to", as case 3 does, was refused too, though that form was opened after Alder's was accepted. The test of case 3 calls the server directly, so it passes.

2. **The Area filter on Labs splits one area, and leaves out some of its labs.**
   - Input: Alder's area is `Lower Wend`, and Birch's is `lower wend`. Cedar types `Lower Wend ` into the form, with a space at the end. All three are admitted. Someone opens Labs, and ticks Lower Wend under Area.
   - Right answer: one choice, which lists all three. NOTES.md says that capitals and extra spaces don't make an area different, and the trial screen does put all three in one area.
   - What it did: it offered three choices, two of which looked exactly alike. Ticking the first "Lower Wend" listed only Alder, as "1–1 of 1". This is the list that has the emergency phone numbers.

### For the owner to decide
Each of these was seen. NOTES.md and README.md allow them, or don't rule them out.

- **A proposal goes on waiting after its gap has been closed another way.** Alder was proposed Elm for 40, and then got all 50 of its samples promised by Fir, all firm. Its home screen still said that a proposal was waiting, and the card said "These would give us more cover if we closed". Following that would tie up all of Elm's room.
- **A request can be accepted for more than the asker now runs.** Birch asked for 30, and then lowered its daily samples to 0. Elm's card said nothing of that, and accepting made a promise of 30. NOTES.md's "can't be for more than the asker's daily samples" only holds when the request is made.
- **A saved trial or a trial's link drops a removed lab without saying so.** "Flood" closed Alder and Fir, with 50 uncovered. Once Alder was removed, it had just Fir, and "0 of 0 uncovered".
- **The list of areas doesn't say when a lab has listed no tests.** Such an area reads "0 of 0 uncovered". Only the trial itself has the warning.
- **A printed trial has only the first 25 gaps and the first 25 lines of its plan,** unless "Rows per page" is raised first, which stops at 100. It does print "1–25 of 36". The gaps can be downloaded, but the plan can't.
- **A disabled colleague looks like anyone else in a lab's list of staff.** So a lab can think that two people get its mail when only one does.
- **Mail can arrive out of order after the relay has been down.** One person got "has withdrawn a request" before "asks you to stand by", so the last mail was about a request that had gone.

### What was tried
- Upgrades from each of four earlier releases, and through all four in turn, with every kind of history entry and an open request that was then accepted in part. Nothing was lost. Going back a release after that refuses to start, and harms nothing.
- A mail relay that was down across a kill and a restart, and one that refused, deferred or hung on one address. No other person's mail was lost, and another lab's wasn't held up.
- A data file cut short, a second server on the same data, a call repeated after a kill, and ADMIN_EMAIL set to a member's address. The cut was refused, or logged if it followed a kill.
- Registering twice and asking to join at once, and admitting two labs with one name at once. Just one succeeded each time.
- 600 labs with 4,800 promises, with up to 540 closed in Chromium and the page reloaded. No query that was timed took over 0.2 seconds.
- In Chromium: paging through history, formulas in the download, odd phone numbers, printing, ticking while offline, double clicks on People, Enter pressed twice on Accept, Back while a confirmation was open, signing in as someone else in another tab, and being disabled with a tab open.
