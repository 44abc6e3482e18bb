# Reviews

## 2027-01-09, at b7baead

Three bugs, all in the page. None was found in the server's figures, its saved data or who may do what.

### Bugs, worst first

1. **Shared capacity says that no lab is overbooked when one is.**
   - Input: Elm has 4,000 spare for Arsenic, and has promised Alder 4,000 and Birch 3,000. It has 50 spare for PFAS, and has promised each of them 10. A coordinator opens Shared capacity and chooses PFAS. Alder then ends its PFAS promise.
   - Right answer: the screen shows that Elm is 3,000 over, or says that it's only showing PFAS. Revealing shared capacity is what SPEC.md says the app is for.
   - What it did: the choice of test went blank, so nothing on the screen named PFAS. It said "No lab has promised more than it has to spare" and "No other capacity is shared". It was the same after a reload, at `/capacity?test=PFAS`.
   - That first sentence also shows while PFAS is still chosen, and with "Only what affects us" on at a lab that isn't involved. The filter can be seen then, but the sentence is still about every lab.

2. **The number in the Ask dialog changes by itself, and the changed one is sent.**
   - Input: Alder runs 50 Arsenic, Birch runs 40, and Elm has 40 spare. Alder opens "Ask Elm", which shows 40, leaves that as it is, and types the note "All 40, please". Meanwhile Elm accepts Birch's request for 40. Alder presses "Send request".
   - Right answer: a request for the 40 that Alder had read, which is still allowed, or a warning that the number has changed. Accepting, and sending a plan, are both stopped once after such a change.
   - What it did: the field turned to 1 with no notice, and Elm got a request for 1 with the note "All 40, please". The message that it was sent gives no number. The field also goes from 1 to 40 if Birch's promise ends. A number that was typed by hand stays.

3. **A test can be given a name with which no lab can open it.** This one is minor, since such a name is unlikely.
   - Input: a coordinator adds the test `Fe/Mn/.` or `./x`. A lab lists it, and clicks it under "Our tests".
   - Right answer: the test's screen opens, as it does for `Ra-226/228`, or else the name is refused.
   - What it did: the page threw an error and stayed where it was. So the lab can't ask for backup for it, change its figures or stop listing it, short of typing the escaped address. The coordinator can't remove it while it's listed.

### For the owner to decide
Each of these was seen. They follow NOTES.md and README.md, or neither rules them out, but they could hurt a user.

- **A gap that opens again can't be proposed again without a detour.** Alder takes up a proposal for 40, Elm accepts, and the promise is later ended. The plan has the same line again, but sending it makes no proposal and mails nobody. The list says Taken up, though there's no request or promise. The coordinator has to know to delete it first.
- **Sending a corrected plan leaves the old lines waiting.** With Alder's gap of 50, the first plan proposed Fir 45 and Elm 5. The second left Fir out, and proposed Elm 40. Alder was then offered both Fir 45 and Elm 40, with nothing to say that Fir had been left out.
- **Cover at a lab where nobody can sign in is called firm, with no mark on the home screen.** The mark is on the test's own screen. If someone asks to join that lab, nobody is mailed and no coordinator gets a count.
- **Two screens disagree once a lab's daily samples fall.** Elm has 40 spare and has promised Birch 30, but Birch now runs 5. Alder's request for 25 tells Elm that it would "be 15 short if those labs all closed at once". Once it's accepted, that trial leaves Elm 10 free. The trial also gives "all that it has promised the closed labs" as 30, where it's 55.
- **A request can slide under the pointer.** Alder withdrew its request for 5 just before Elm pressed Accept on it. Birch's card had taken its place, so the press, 0.3 seconds later, promised Birch 40 of another test. A double click is safe.
- **A lab can take a name that looks like another's.** Fir renamed itself "Еlm", with a Cyrillic Е, which needs no approval and is told to nobody. The trial and its plan then showed two labs called Elm.
- **There's no quota.** By asking and withdrawing for 2 seconds, one lab had 1,000 mails sent to a partner, and added as many entries to its history for good. A newcomer registered and left 3,000 labs in 2 seconds, which are never deleted.
- **A coordinator can let any account into a lab,** and it can then read all of that lab's earlier notes. The lab's staff were mailed, as README.md says.

### What was tried
- The built server against a separate maximum flow, on about 800 random sets of figures for 8 labs, up to 1,000,000, with promises accepted in part and daily samples that had fallen. That covered trials, firm cover and 8,325 plans, with their marks, reasons and order of ticking. Each set's last plan was sent and accepted. The server was killed and restarted 20 times on the way. All agreed.
- Accepting, accepting part, declining and withdrawing at once, 100 times, and two admins demoting each other. Just one succeeded each time.
- 100 labs with 18 tests and 7,200 promises. No query that was timed took over 0.11 seconds, and closing an area drew its trial and plan in under 0.6.
- Mail through a relay, from labs with control characters, line breaks and emoji in their names. Inviting or joining with an address that's taken or invited.
- In Chromium or a scene: odd numbers such as 1,500 and 1.500, odd names of tests, double clicks, a phone's width, a slow network, a reload while typing, and a colleague or a partner acting while a form was open.
