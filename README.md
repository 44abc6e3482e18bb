# Our Backup Laboratory

Drinking water labs agree here to stand by for each other, and find out before the flood whether they're all counting on the same spare capacity.

- **A lab** lists its tests, with its daily samples and spare capacity for each. The app suggests partners, and the lab asks one to stand by for some of its samples. That's a *request*, and it becomes a *promise* if the partner accepts all or part of it. A lab sees how much of its cover is *firm*, which means that it has a place whoever else closes, so long as its backups stay open.
- **A coordinator** admits labs to the network, and runs *trials*. In a trial they tick any labs as closed, and see which tests would go uncovered, where, and why. The trial's *plan* says who should ask whom to close those gaps. Sending it makes each line a *proposal*, which the closed lab can take up or dismiss.

SPEC.md is the owner's brief, and NOTES.md has the rules.

## An example
This goes from an empty server to a trial in which two closed labs count on one backup. It needs Stet, and Node 22.15 or later. Start the server in this folder:

    ADMIN_EMAIL=you@example.com ADMIN_PASSWORD=a-long-password stet run --watch

Then open http://127.0.0.1:8081. The server saves in the folder data/, so stop it and delete that to begin again. It prints its mail in the terminal instead of sending it. One browser is enough, if you sign out before you join or sign in as someone else.

| Email | Lab name | Town | Area | Daily samples | Spare capacity |
|-|-|-|-|-|-|
| alder@example.com | Alder | Alderton | Lower Wend | 30 | 0 |
| birch@example.com | Birch | Birchton | Lower Wend | 20 | 0 |
| elm@example.com | Elm | Elmton | Uplands | 10 | 40 |

1. **Register each of those three labs.** Press "Create an account", enter the lab's email, any name and the password `a-long-password`, and press "Join". Copy the code from the mail in the terminal, and press "Join" again. Fill in "Register your lab", with any phone number, and press "Register". Press "List a test", choose Arsenic, enter the two figures, and press "Add the test".
2. **Admit them.** Sign in as you@example.com, with the same password. That account is an admin, and so also a coordinator. Under Labs, open each lab and press "Admit to the network".
3. **Ask for backup.** Sign in as alder@example.com, open Arsenic under "Our tests", and press Ask beside Elm. The dialog suggests 30, so press "Send request". Do the same as birch@example.com, for whom it suggests 20.
4. **Accept both requests.** Sign in as elm@example.com, open Requests, and accept Alder's. Birch's card now says "We'd have promised 50 of our 40 spare, and be 10 short if those labs all closed at once." Accept that too. Shared capacity then lists Elm as "10 over".
5. **Run the trial.** Sign in as you@example.com, and you're on Trial closure. Tick Alder, and then Birch too.

| Closed | Samples a day | Covered | Uncovered |
|-|-|-|-|
| Alder | 30 | 30 | 0 |
| Alder and Birch | 50 | 40 | 10 |

Elm can keep either promise, but not both. Its 40 are shared in proportion, so Alder has 6 of its 30 uncovered, and Birch has 4 of its 20. The reason given for each is "Elm is overloaded." No other lab has room, so the plan says "There's nothing to propose, so 10 would stay uncovered." The test in src/readme.tests takes these same steps.

An admin can appoint more coordinators from Labs, under People.

## Limits
- A server has one region, and every coordinator looks after all of it. A person works at one lab at a time.
- Every figure is a whole number of samples a day, from 0 to 1,000,000, and a note has up to 500 characters.
- A promise has no expiry date, and stands until it's ended.

Trust and accounts
- Coordinators are trusted. One can let any account into a lab, even a second one of their own, which can then read all of that lab's notes and act in its name. The lab's staff are mailed about that. Any admin can demote or disable any other.
- There's no quota. By asking and withdrawing over and over, a lab can flood a partner's mail and history. Anyone can register any number of labs, and those are never deleted.
- A lab's new name needs no approval, and nobody is told of it. It can look just like another's, as "Elm" does with a Cyrillic E.
- Cover at a lab where nobody can sign in is still called firm, and the home screen doesn't mark it, though the test's own screen does. If someone asks to join that lab, nobody is mailed, and no coordinator is shown a count.
- A disabled colleague looks like anyone else in a lab's list of staff.
- Mail can arrive out of order after the relay has been down.

Requests
- If a request is withdrawn just before Accept is pressed, the next card can slide under the pointer and be accepted instead.
- A request can still be accepted after the asker's daily samples have fallen below it.
- Once a lab's daily samples fall below a promise, two screens disagree. A request's card counts the whole promise, while a trial only counts what the lab now runs.

Trials and proposals
- A saved trial, or a link to a trial, leaves out a removed lab without saying so.
- An area whose labs have listed no tests reads "0 of 0 uncovered" in the list of areas. Only its trial has a warning.
- A printed trial has only the first 25 gaps and the first 25 lines of its plan, or up to 100 if "Rows per page" is raised first. The gaps can be downloaded, but the plan can't.
- A proposal goes on waiting after its gap has been closed another way, or after a corrected plan that leaves it out has been sent.
- Once a proposal has been answered, the same total can't be proposed again until a coordinator deletes the old one, even if the gap has opened again.

## What's proved
`stet prove` shows that the following hold for every input. The proofs are about the server, and take Stet's word for its store and for who is signed in. A claim about a reply says nothing of a call that's refused.

These hold for every change that's saved, and no mutation may skip their proof (src/rules.stet, src/history_rules.stet and src/proposal_rules.stet).
- Only someone who works at the lab that was asked can make or raise a promise, and never to more than was asked for. That always closes the request.
- Only that lab can decline a request. Only the lab that asked can withdraw it, or a coordinator who removes one of the two.
- No single promise ever exceeds its lab's spare capacity, whether the promise or the capacity changes.
- Every promise, request and proposal is between two different labs that are in the network, and both list its test. So a removed lab is left with none.
- Only a lab's staff change its details or its tests, or ask in its name. Only a coordinator admits or removes a lab. Nobody lets their own account into a lab that already exists.
- A lab is only admitted if someone who works there can sign in, and the last such person can't leave it by themselves. No request is made to a lab while nobody there can sign in.
- Only its two labs can reduce or end a promise, unless a coordinator has removed one of them.
- Each promise and each request that changes gets an entry in both labs' histories, and in no other lab's. Each entry has the step that was really taken, its number of samples, and who took it. History is never altered.
- When a promise is made or raised, both labs' entries hold how many were asked for and how many were promised. They're marked as in part just when those differ.
- Only a coordinator makes or replaces a proposal, and never with the total that it already has. Only the staff of the lab that would ask take it up or dismiss it, and taking it up always makes a request. Only a coordinator deletes one, unless one of its labs stops listing the test.

Those rules would hold if everything were refused. So these steps are also proved to be refused just when NOTES.md forbids them: making, answering or withdrawing a request, reducing or ending a promise, changing or dropping a listed test, and answering a proposal (src/promising.stet and src/proposing.stet).

These hold for a trial, from the saved rows to the server's reply (src/trials.stet and share/specs/right_outcome.stet).
- It closes just the network's labs that were ticked. It works from every listing and promise in the network, each counted once, and from nothing else.
- Each promise to a closed lab is called on once, for no more than that lab runs. No other promise is called on.
- A closed lab takes nothing. An open one takes no more from a lab than it promised, and no more in all than it has to spare.
- A closed lab sends out no more than it runs. What it sends is counted as covered, and the rest as uncovered.
- No other way of sending the samples within those limits would cover more.
- No closed lab is covered for less than if each backup were shared in proportion, with each share rounded by less than one sample.

These hold for each test that's in a trial's plan (src/trial_plans.stet and share/specs/sound_plan.stet). They say that a plan is safe, and not that it's the best one, since a plan with no lines would meet them.
- Each line has a closed lab ask an open one that wasn't left out, and someone can sign in at both. It raises their promise by as much as it says, to no more than the asker runs or the backup has to spare.
- A lab's lines together add no more than its gap in a trial of those closures.
- If every line is accepted in full, the same trial leaves exactly as many uncovered as the plan says. That's because the plan runs that trial to get its figure.
- The backups that it lists as overbooked are just those in its lines that would then have promised more than they have to spare, each with all the labs counting on it.

A lab is offered as partners all the network's labs that could stand by for more of that test and have someone who can sign in, and no others. Each comes with its saved figures and promises, and the least promised is first (src/planning.stet).

A lab's history, which holds its notes, is only opened for that lab, or by the rules as they check a change (src/main.stet).

Each of these is proved of a single function, and not of the reply that uses it.
- Of two partners that have promised the same, the one with more to spare is first (share/matching.stet).
- Cover that's worked out as firm survives any trial on the same figures in which the lab's backups stay open (share/proofs/firm_cover.stet).
- A plan's search for room takes no cover from a closed lab, and only stops short if no way of moving those labs would free more (share/routing.stet).
- A lab is offered just its own proposals that are unanswered and aren't met (src/access.stet).
- "Nobody can sign in" is said of just the network's labs where that's so, and never to someone outside the network (src/access.stet).

## What's checked as it runs
- The rules for changes also run on every change, which isn't saved if it breaks one. That check counts the new history entries, and only the proof matches each change to its own.
- A new release checks the rows that it starts with against the rules on capacity, the network and listed tests. It doesn't check older history.
- Only a coordinator can set someone else's name, and no two labs in the network have the same name, however it's capitalized. These two aren't proved.

## What's only tested
`stet test --scripts` runs the tests, and then tries the built server on a region of 100 labs (test/large_region.py).

- **Everything that the page shows is only tested,** and so is that the numbers and notes which are saved are the ones that were typed. Page tests compare figures, lists and drawings with answers that were worked out by hand. Random cases also try the filters on Shared capacity and Labs, the number in the Ask dialog, runs of Accepts, and odd names of tests.
- **Some figures are worked out past the end of the proofs.** They are a lab's overview, how much of its cover is firm, the shared capacity, the risks of areas and saved trials, and the room that a trial leaves. A plain model checks much of that on random steps, and that the server allows each step that it should (src/network_model.tests).
- **For a trial,** tests check that its search ends and is quick, which way a share is rounded, and that the order of ticking doesn't matter. Two separate models check its answers too (share/closure.tests and test/large_region.py).
- **For a plan,** tests check that it has every test with a gap, and that those are the very gaps which the screen shows. They check that it closes as much as it could, adds just what it gains, and uses the backups in the right order, whatever the order of ticking. They also check its reasons, each line's mark and its speed. Two separate models check most of that (share/gap_plan.tests and test/large_region.py).
- **For sending a plan,** tests check that it's refused if the plan has changed, and that it saves each line with its total. They also take whole plans through asking and accepting, and run the trial again.
- **The code around the proved functions is only tested.** That includes the checks which come before a step, such as for a screen that's out of date. It also includes that suggestions, plans and marks are given today's rows and accounts, and that the replies pass on what the single functions above return.
- **Wording is only tested.** That covers labs' names in a reply, the sentences and notes in the history, all mail, and that names which differ only in spaces or invisible characters count as the same.
- **Who may see what is only tested,** apart from the history and the single functions above. src/access.tests tries each route as a stranger, a newcomer and someone who has left, apart from what it lists as shared, and checks that only a coordinator runs a trial or lists the proposals. It also checks that no reply gives outsiders a note, an open request's size, how many were asked for, a proposal, a lab's figures, or that nobody there can sign in. Other tests check that no mail has a note.
- **People acting at once** are tested in src/races.tests, where each race is tried in about ten orders. Lost replies, crashes and restarts are tested in src/crashes.tests.

## Reading the code
Start with src/rows.stet and src/state.stet for the data. The comment at the top of src/state.stet says which files have the rules, and who may see what. Most other files in src/ export what the screens in site/src/ call. The arithmetic is in share/, as pure functions, with what's claimed of a trial and a plan in share/specs/, and the lemmas in share/proofs/. AGENTS.md says how to make a change.

The page uses Stet's look, data table, dialogs, toasts, combobox, MultiSelect, icons and avatars. The bars and the flow drawing are our own, since there's no part for charts. We left out zoomable because the drawing grows with its rows and never needs zooming, tabs because a trial's tests are read and printed together, and MultiSelect for the closed labs, because a coordinator needs to see every lab by area while ticking. Part of a request is entered on its card and not in a dialog, which would cover the bar that follows the number.

## Putting it online
Stet's pages are experimental.

For a hosting service, run `stet release --verify --target x86_64-linux-gnu` and then `stet deploy docker`, which adds a Dockerfile and out/backup. Ship everything in out/, and give it these settings. `stet doc DEPLOY BACKUPS` has the rest.
- HOST=0.0.0.0 serves other machines, and PORT is 8080 by default. HOSTS lists the names that people call it by, separated by commas, such as notes.example.com or a router's nas.lan or nas.fritz.box. The server refuses any other, apart from an address or a local name such as localhost.
- STET_BEHIND_PROXY=https says that a proxy in front of it handles TLS. With no proxy, as on a local network, set it to `none`. Passwords and cookies then travel unencrypted. A proxy has to pass each path on as it came, since a test's name in one may have escaped slashes.
- DATA is the folder that it saves in, which has to be on a disk that lasts. After the first start, set DATA_THERE=1, so that it won't start empty if that disk is missing. Back it up with `out/backup --from FOLDER --to NEW_FOLDER`, and never with cp.
- ADMIN_EMAIL and ADMIN_PASSWORD add an admin. Use an address that's yours, since its mail can reset the password. If no admin can sign in, a new address adds another.
- SMTP is the mail relay's HOST:PORT, and SMTP_LOGIN is user:password@HOST if it needs a login. MAIL_FROM is the sender's address, and SITE_URL is where a mail's links lead.
