# Notes

## Open questions about the spec
None.

## Rules that must always hold
Promises
- Only the lab that was asked can accept a request, in whole or in part, or decline it. Only the lab that asked can withdraw it, unless a coordinator removes one of the two.
- A request is always for the number that the person read or typed.
- One press of Accept, even a double click, answers one request at most.
- A promise is for no more than was asked, and never grows without a new request.
- No single promise is ever larger than the backup lab's spare capacity for that test. A lab has at most one promise from each partner for each test, so splitting one in two gets round nothing. Promises to several labs may together be larger, and the app shows that.
- A promise or a request never changes without both labs being told, in their history. Each entry says what really happened and who did it, so both can always tell how many were asked for, and how many were promised.
- A lab can't back itself up, and only labs in the network have promises or requests. Both labs list the test.

Labs
- A lab is only admitted if someone who works there can sign in. The last such person can't leave it, since nobody would answer for its promises. A coordinator can still remove or disable them.
- While nobody at a network lab can sign in, it isn't suggested, and a new request to it is refused, even one to raise a promise.

Shared capacity
- It never says or implies that no lab is overbooked while one is. Any filter that applies is shown and can be cleared, and an empty list's sentence names the test and the lab that it's limited to.

Trial closures
- A closed lab provides nothing. Promises to several closed labs are added together against the same capacity, and no backup takes more than it has to spare.
- A closed lab sends out no more than its daily samples in all, and no more to a backup than that backup promised it. What it sends is covered, and the rest is shown as uncovered.
- As few samples are uncovered as the promises and the open labs' spare capacity allow, even if several labs have to move from one backup to another.
- No closed lab is covered for less than it would be if each backup were shared in proportion to its promises. So cover that's called firm is there in any trial in which the lab's backups stay open.
- The same closed labs, figures and promises give the same answer. The order of ticking changes neither that nor the plan.
- A trial changes no lab and no promise.

Suggestions
- The partner with the least capacity already promised comes first.

A trial's plan, for each test
- A line has a closed lab with a gap ask an open lab that wasn't left out, and someone can sign in at both. No line's total exceeds the asker's daily samples or the backup's spare capacity, and a lab's lines together add no more than its gap. Open requests play no part.
- The plan closes as much as such lines could, even if other closed labs have to move between their backups, and adds just as many samples as it gains. A lab that's left out keeps its promises, and they count.
- It first uses spare capacity that's promised to nobody, and then other room. In both rounds, backups go in the order of suggestions, and each gives all that it can before the next.
- A line is marked if, with the whole plan accepted, its backup would have promised more than it has to spare. The mark names the other labs that would be counting on it.
- If a whole plan is asked for and accepted, and nothing else changes, the same trial leaves exactly as many samples uncovered as the plan said.

Proposals
- No lab is told until a coordinator sends a plan, and nothing is sent if it's no longer the plan that they saw, even in a mark or a lab's name.
- A proposal commits nobody, and counts in no figure. Only the asking lab's staff can take it up or dismiss it. Taking it up makes an ordinary request, which only the backup can accept.
- There's at most one for each asker, backup and test. A new one replaces it, unless the total is the same, when it's left alone and causes no mail.
- A proposal goes when a coordinator deletes it, or when either lab is removed or stops listing the test. It blocks none of that, nor a change of figures.
- Only coordinators and the asking lab see a proposal or its note. Coordinators never see the size or the note of the request that takes it up.

Who may see and do what
- **A visitor** sees only the sign-in form.
- **A newcomer** can register a lab, or ask to join one. They see the names, towns and areas of the network's labs, and nothing else about them.
- **A lab's staff** are the only ones who change its details and its tests, or ask for backup in its name. They can let in or remove a colleague. Once the lab is in the network, they see every network lab's phone number, tests, capacity and promises.
- **What two labs write to each other** is seen only by those two labs, and is never changed afterward.
- **A coordinator** is trusted. They admit and remove labs, add to the list of tests, run trial closures, and send and delete proposals. They see what network labs see, and who works at each lab. They can let in or remove a lab's staff, but nobody can let themselves into a lab that already exists.
- **An admin** is a coordinator who can also give out roles.

## Other rules that a user would notice
Labs and tests
- No two labs in the network have the same name, and nor do two tests or two saved trials. Capitals, extra spaces and invisible characters don't make a name different, or an area.
- Where labs are grouped by area, as in a trial and in the Area filter on Labs, an area goes by the spelling of its first lab by name.
- Labs choose their tests from one list, even while they wait to be admitted. A coordinator can add a test, and remove it again while no lab lists it. A lab outside the network that everyone has left doesn't count, and isn't listed among the labs.
- A test's name can have any characters, so long as it isn't just dots and spaces.
- Spare capacity is on top of a lab's own samples. It can't be lowered below a promise, and a test that has a promise or an open request can't be dropped. Those have to be settled first, so that the other lab is told.
- A network lab where nobody can sign in keeps its promises and open requests. They count in every figure, and partners can still answer, withdraw, reduce or end them. The network sees it marked "Nobody can sign in" in the list of labs, on its page, beside its promises, open requests and proposals, and where it's a backup or has room left in a trial. Someone who has only asked to join it doesn't count, and an open screen follows a change to the accounts within about 2 seconds.
- Removing a lab ends its promises and requests both ways, and admitting it again doesn't bring them back. History shows each lab by the name that it has now, and marks one that has been removed.

Asking and answering
- Suggestions go by the samples that a lab has promised for that test, and not by its share of its capacity. Open requests don't count. A tie goes to the lab with more to spare.
- A lab has one open request at a time to each partner for each test. When it's made, it can't be for more than the asker's daily samples or the partner's spare capacity. Promises from several partners can add up to more than a lab runs, as a second line of defense.
- A request and an acceptance are both for the new total, which has to be more than any promise that it replaces.
- The Ask dialog suggests a number as it opens, which stays until the person changes it. Its bar and its limit follow the figures. It stays open even if the partner is no longer suggested, and a number that's no longer allowed is refused with the reason.
- A lab accepts all of a request with one click, or enters a part, with an optional note. That's a whole number from 1 up to what was asked, or to its spare capacity if that has fallen, and the card's bar and sentence follow it as it's typed. It closes the request, and both histories say "in part", with both numbers and the note. The asker's mail says "in part" too. Entering the full number is an ordinary acceptance, which keeps its note.
- If anyone else, even a colleague, changes the spare capacity or the promises to others that a request's card shows, the next Accept on that card is stopped once. What the person has accepted on that screen stops nothing, even while it's still being saved.
- Either lab can reduce or end a promise, in a dialog that says who stands by for whom.

Shared capacity
- "Only what affects us" is about the lab of whoever opens the address, and doesn't apply to someone with no lab. Someone who has only asked to join has no lab.
- A test in its address is matched ignoring capitals and extra spaces.

Trials and proposals
- In a trial, a backup's room left is its spare capacity less what it really takes. A lab with more cover than it needs may send some of its backups nothing.
- A saved trial is shared by all coordinators. It keeps which labs were ticked, and not which were left out of its plan.
- If there isn't room for every gap, the plan gives it to the labs that registered first. It says why the rest would stay uncovered: nobody can sign in at their lab, they'd only fit at a lab that's left out or where nobody can sign in, or no open lab has room.
- A proposal is Waiting, Taken up or Dismissed, and shows as Met instead for as long as the promise is at least its total. A lab is only offered those that show as Waiting. One stays Waiting if its request can't be made, and once that's made, stays Taken up whatever becomes of it.
- If a proposal is replaced while a lab is taking it up, the dialog starts again with the new total, and the next press is stopped once.
- A lab isn't told when a proposal goes, and proposals aren't in its history.

Mail
- A lab's staff are mailed when it's admitted, turned down or removed, when someone is let into it, and at each step that a partner or a coordinator takes on its requests and promises. So a removed lab gets a mail for each promise or request that ends with it, too. They also get one mail for each sending of a plan that gives them a new proposal. No mail has figures or notes.
- Someone who works at a lab is mailed when they're removed from it, or their account is disabled. They get none of its mail after that.
