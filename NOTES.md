# Notes

## Open questions about the spec
None.

## Rules that must always hold
Promises
- Only the lab that was asked can accept a request, in whole or in part, or decline it. Neither the lab that asked nor a coordinator can do that for it.
- One press of Accept, even a double click, answers one request at most.
- Only the lab that asked can withdraw a request, unless a coordinator removes one of the two.
- A request is always for the number that the person read or typed.
- A promise is for no more than was asked, and never grows without a new request.
- No single promise is ever larger than the backup lab's spare capacity for that test.
- Several promises together may be larger. The app allows that, and shows it.
- A lab has at most one promise from each partner for each test, so splitting one in two gets round nothing.
- A promise or a request never changes without both labs being told, in their history. Each entry says what really happened, and who did it.
- Both labs can always tell from their history how many were asked for, and how many were promised.
- A lab can't back itself up, and only labs in the network have promises or requests. Both labs list the test.

Labs
- A lab is only admitted if someone who works there can sign in. The last such person can't leave it, since nobody would answer for its promises. A coordinator can still remove or disable them.
- While nobody at a network lab can sign in, it isn't suggested, and a new request to it is refused, even one to raise a promise.

Shared capacity
- It never says or implies that no lab is overbooked while one is. Any filter that applies is shown and can be cleared, and an empty list's sentence names the test and the lab that it's limited to.

Trial closures
- A closed lab provides nothing.
- Promises to several closed labs are added together against the same capacity, and no backup takes more than it has to spare.
- A closed lab sends out no more than its daily samples in all, and no more to a backup than that backup promised it. What it sends is covered, and the rest is shown as uncovered.
- As few samples are uncovered as the promises and the open labs' spare capacity allow, even if several labs have to move from one backup to another.
- No closed lab is covered for less than it would be if each backup were shared in proportion to its promises. So cover that's called firm is there in any trial in which the lab's backups stay open.
- The same closed labs, figures and promises give the same answer, in whatever order the labs were ticked.
- A trial changes no lab and no promise.

Suggestions
- The partner with the least capacity already promised comes first.

A trial's plan, for each test
- A line has a closed lab with a gap ask an open lab that wasn't left out. Someone can sign in at both. A lab's lines together add no more than its gap.
- No line's total exceeds the asker's daily samples or the backup's spare capacity. Open requests play no part.
- The plan closes as much as such lines could, even if other closed labs have to move between their backups, and adds just as many samples as it gains. A lab that's left out keeps its promises, and they count.
- It first uses spare capacity that's promised to nobody, and then other room. In both rounds, backups go in the order of suggestions, and each gives all that it can before the next.
- A line is marked if, with the whole plan accepted, its backup would have promised more than it has to spare. The mark names the other labs that would be counting on it.
- If a whole plan is asked for and accepted, and nothing else changes, the same trial leaves exactly as many samples uncovered as the plan said.
- The order of ticking never changes the plan.

Proposals
- No lab is told until a coordinator sends a plan, and nothing is sent if it's no longer the plan that they saw.
- A proposal commits nobody, and counts in no figure. Only the asking lab's staff can take it up or dismiss it. Taking it up makes an ordinary request, which only the backup can accept.
- There's at most one for each asker, backup and test. A new one replaces it, unless the total is the same, when it's left alone and causes no mail.
- A proposal goes when a coordinator deletes it, or when either lab is removed or stops listing the test. It blocks none of that, nor a change of figures.
- Only coordinators and the asking lab see a proposal or its note. Coordinators never see the size or the note of the request that takes it up.

Who may see and do what
- **A visitor** sees only the sign-in form.
- **A newcomer** can register a lab, or ask to join one. They see the names, towns and areas of the network's labs, and nothing else about them.
- **A lab's staff** are the only ones who change its details and its tests, or ask for backup in its name. They can let in or remove a colleague. Once the lab is in the network, they see every network lab's phone number, tests, capacity and promises.
- **What two labs write to each other** is seen only by those two labs, and is never changed afterward.
- **A coordinator** is trusted. They admit and remove labs, add to the list of tests, run trial closures, and send and delete proposals. They see what network labs see, and who works at each lab. They can let in or remove a lab's staff, but nobody can let themselves into a lab that already exists.
- **An admin** is a coordinator who can also give out roles.

## Other rules that a user would notice
- A server has one region, and every coordinator looks after all of it.
- There's no quota on what one account may do.
- A person works at one lab at a time.
- A lab's new name needs no approval, and its partners aren't told of it.
- No two labs in the network have the same name, and nor do two tests or two saved trials. Capitals, extra spaces and invisible characters don't make a name different, or an area.
- An area goes by the spelling of its first lab by name, in a trial and in the Area filter on Labs. Each lab's row keeps its own spelling.
- Every figure is in samples a day, from 0 to 1,000,000. Spare capacity is on top of a lab's own samples.
- Spare capacity can't be lowered below a promise. That has to be reduced or ended first, so that the other lab is told.
- A lab that's waiting to be admitted can already list its tests.
- A request can't be for more than the asker's daily samples, but a lab's promises from several partners can add up to more, as a second line of defense.
- A lab has one open request at a time to each partner for each test. It can't be for more than that partner's spare capacity.
- The Ask dialog suggests a number as it opens, which stays until the person changes it. Its bar and its limit follow the figures. It stays open even if the partner is no longer suggested, and a number that's no longer allowed is refused with the reason.
- To raise a promise, a lab asks again for the new, larger total. Accepting that replaces the old promise.
- A lab accepts all of a request with one click, or enters a whole number up to what was asked, with an optional note. That's the new total, so it has to be more than any promise that it replaces, and at least 1. The bar and the sentence about what the lab would have promised follow the number as it's typed.
- Accepting part closes the request, and nothing stays open for the rest. Both histories say "in part", with both numbers and the note, and the asker's mail says "in part" too. Entering the full number is an ordinary acceptance, which keeps its note.
- If anyone else, even a colleague, changes the spare capacity or the promises to others that a request's card shows, the next Accept on that card is stopped once. What the person has accepted on that screen, in whole or in part, stops nothing, even while it's still being saved.
- If spare capacity has fallen below an open request, the lab can still accept as much of it as fits.
- Either lab can reduce or end a promise, in a dialog that says who stands by for whom. A lab can't stop listing a test that has a promise or an open request.
- "Only what affects us" is about the lab of whoever opens the address. It doesn't apply to someone with no lab, even if they've asked to join one.
- In a trial, a promise counts for no more than the closed lab's daily samples, which may have fallen since it asked.
- A backup's room left in a trial is its spare capacity less what it really takes. A lab with more cover than it needs may send some of its backups nothing.
- Suggestions go by the samples that a lab has promised for that test, and not by its share of its capacity. Open requests don't count. A tie goes to the lab with more to spare.
- A network lab where nobody can sign in is marked "Nobody can sign in" in the list of labs, on its page, beside its promises, open requests and proposals, and where it's a backup or has room left in a trial. Someone who has only asked to join it doesn't count, and nobody outside the network is told.
- Such a lab's promises and open requests stand, and count in every figure. Partners can still answer, withdraw, reduce or end them.
- A saved trial keeps only which labs were ticked, and not which were left out of its plan. It's shared by all coordinators.
- If there isn't room for every gap, the plan gives it to the labs that registered first.
- A plan says why samples would stay uncovered: nobody can sign in at their lab, they'd only fit at a lab that's left out or where nobody can sign in, or no open lab has room.
- Any change to what a plan shows stops it being sent, even to a mark or a lab's name. The coordinator can then send the new one.
- A proposal is Waiting, Taken up or Dismissed, and shows as Met instead for as long as the promise is at least its total. A lab is only offered those that show as Waiting.
- A proposal stays Taken up whatever becomes of its request, and stays Waiting if that's refused. To offer a lab the same total again, a coordinator deletes the old proposal first.
- A lab isn't told when a proposal goes, and proposals aren't in its history.
- Removing a lab ends its promises and requests both ways. Admitting it again doesn't bring them back.
- History shows each lab by the name that it has now, and marks one that has been removed.
- Labs choose their tests from one list. A coordinator can add a test, and remove it again while no lab lists it. A lab outside the network that everyone has left doesn't count, and isn't listed among the labs.
- A test's name can have any characters, so long as it isn't just dots and spaces. Its screen is at /tests/ and the name, escaped.
- A lab's staff are mailed when it's admitted, turned down or removed, when someone is let into it, and at each step that a partner or a coordinator takes on its requests and promises. So a removed lab gets a mail for each promise or request that ends with it, too. They also get one mail for each sending of a plan that gives them a new proposal. No mail has figures or notes.
- Someone who works at a lab is mailed when they're removed from it, or their account is disabled. They get none of its mail after that.
- A promise stands until it's ended. It has no expiry date.
