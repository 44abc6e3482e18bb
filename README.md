# Our Backup Laboratory

Drinking water labs agree here to stand by for each other, and find out before the flood whether they're all counting on the same spare capacity.

- **A lab** lists its tests, with daily samples and spare capacity. It's offered the partners who have promised the least, asks them to stand by, and accepts their requests, in whole or in part, or declines them. It sees how much of its cover is firm, and how much other labs are counting on too.
- **A coordinator** admits labs, ticks any of them as closed, and sees which tests would go uncovered, where, and why. A plan says who should ask whom to close those gaps. Once it's sent, each closed lab can take up its proposals or dismiss them, and coordinators follow them in a list.

NOTES.md has the rules, and the questions that the brief left open.

## Starting it

    ADMIN_EMAIL=you@example.com ADMIN_PASSWORD=a-long-password stet run --watch

Open http://127.0.0.1:8081. That account is an admin, who is also a coordinator and can appoint others from Labs, under People. In another browser, create an account and register a lab, and then admit it from Labs. Mail is printed instead of being sent, so the code to join is in the terminal. The server also starts with no settings, but then there's nobody to admit a lab. It needs Node 22.15 or later.

    stet prove            # proves the claims
    stet test --scripts   # runs the tests, and then the built server
    stet accept           # records the stored types, after they change

## What's proved
The proofs are about the server. Only tests check what the page shows, and that the numbers and notes that are saved are the ones that were typed.

For every change that's saved (src/rules.stet, src/history_rules.stet and src/proposal_rules.stet):
- Only someone who works at the lab that was asked can make or raise a promise, and never to more than was asked for. That always closes the request.
- Only that lab can decline a request. Only the lab that asked can withdraw it, or a coordinator who removes one of the two.
- No single promise ever exceeds its lab's spare capacity, whether the promise or the capacity changes.
- Every promise, request and proposal is between two different labs that are in the network, and both list its test. So a removed lab is left with none.
- Only a lab's staff change its details or its tests, or ask in its name. Only a coordinator admits or removes a lab. Nobody lets their own account into a lab that already exists.
- A lab is only admitted if someone who works there can sign in, and the last such person can't leave it. A coordinator can still remove or disable them. No request is made to a lab while nobody there can sign in.
- Only its two labs can reduce or end a promise, unless a coordinator has removed one of them.
- Each promise and each request that changes gets an entry in both labs' histories, and in no other lab's. Each entry has the step that was really taken, its number of samples, and who took it. History is never altered.
- When a promise is made or raised, both labs' entries hold how many were asked for and how many were promised. They're marked as in part just when those differ.
- Only a coordinator makes or replaces a proposal, and never with the total that it already has. Only the staff of the lab that would ask take it up or dismiss it, and taking it up always makes a request. Only a coordinator deletes one, unless one of its labs stops listing the test.

Those rules would hold if everything were refused. So these steps are also proved to be refused just when NOTES.md forbids them: making, answering or withdrawing a request, reducing or ending a promise, changing or dropping a listed test, and answering a proposal (src/promising.stet and src/proposing.stet). The checks that come first, such as for a screen that's out of date, are only tested.

For a trial, from the saved rows to the server's reply (src/gathering.stet, share/closure.stet, share/routing.stet and src/trials.stet):
- It closes just the network's labs that were ticked. It works from every listing and promise in the network, each counted once, and from nothing else.
- Each promise to a closed lab is called on once, for no more than that lab runs. No other promise is called on.
- A closed lab takes nothing. An open one takes no more from a lab than it promised, and no more in all than it has to spare.
- A closed lab sends out no more than it runs. What it sends is shown as covered, and the rest as uncovered.
- No other way of sending the samples within those limits would cover more.
- No closed lab is covered for less than if each backup were shared in proportion, with each share rounded by less than one sample. Which way a share is rounded is only tested.

For each test in a trial's plan (src/trial_plans.stet and share/gap_plan.stet):
- Each line has a closed lab ask an open one that wasn't left out, and someone can sign in at both. It raises their promise by as much as it says, to no more than the asker runs or the backup has to spare.
- A lab's lines together add no more than its gap in a trial of those closures. That it's the very gap which the screen shows is only tested.
- If every line is accepted in full, the same trial leaves exactly as many uncovered as the plan says. That's because the plan runs that trial to get its figure.
- The backups that it lists as overbooked are just those in its lines that would then have promised more than they have to spare, each with all the labs counting on it.

A plan with no lines would meet all of that, and so would one that left out a test. That it has every test with a gap, and closes as much as it could, is only tested. One part of that is proved: its search for room takes no cover from a closed lab, and only stops short if no way of moving those labs would free more (share/routing.stet).

For suggested partners (src/planning.stet):
- A lab is offered all the network's labs that could stand by for more of that test and have someone who can sign in, and no others. Each comes with its saved figures and promises, and the least promised is first.

These are proved of a single function, and only tested in the server's replies:
- Of two partners that have promised the same, the one with more to spare is first (share/matching.stet).
- Cover that's worked out as firm survives any trial on the same figures in which the lab's backups stay open (share/proofs/firm_cover.stet). Calling nothing firm would meet that, so how much is firm is only tested.
- A lab is offered just its own proposals that are unanswered and aren't met (src/access.stet).
- "Nobody can sign in" is said of just the network's labs where that's so, and never to someone outside the network (src/access.stet).

A lab's history, which holds its notes, is proved to be opened only for that lab, or by the rules as they check a change (src/main.stet). That no note gets out another way, as in a mail, is only tested. So is the privacy of a coordinator's note on a proposal.

The proofs take Stet's word for its store and for who is signed in. A claim about a reply says nothing of a call that's refused. No mutation may skip its proof.

## What's checked at run time
- The rules for mutations also run on every change, which isn't saved if it breaks one. That check counts the new history entries, and only the proof matches each change to its own.
- A new release tests the rows that it starts with against the rules on capacity, the network and listed tests, which cover proposals too. It doesn't test older history.
- Only a coordinator can set someone else's name, and no two labs in the network have the same name, however it's capitalized. These two aren't proved.

## What's only tested
- Everything that the page shows. Page tests compare its figures, lists and drawings with answers worked out by hand. These are also tried on random cases:
  - Shared capacity leaves a row out only for a filter that it shows, and an empty list names that filter (src/region.tests).
  - The Ask dialog sends the number that was read or typed, whatever changes while it's open (src/planning.tests).
  - An Accept is stopped once by someone else's change, and not by what was accepted on the same screen (src/answers_model.tests).
  - The Area filter on Labs has the same areas and labs as the trial screen (src/labs.tests).
  - A test opens whatever its name is (src/catalog.tests).
- The figures that come after the proofs: a lab's overview and cover, the shared capacity, the risks of areas and saved trials, and the room that a trial leaves. A plain model checks much of that on random steps, and that the server allows each step that it should (src/network_model.tests).
- That a trial's search ends, and is quick, and that the order of ticking doesn't change its answer. Trials are also compared with two separate models (share/closure.tests and test/large_region.py).
- That a plan has every test with a gap, closes as much as it could, adds just what it gains, and uses the backups in the right order, whatever the order of ticking. Its reasons and each line's mark are only tested too, and so is its speed. A separate model checks most of that on random regions (share/gap_plan.tests), and another checks a region of 100 labs.
- That a sending is refused if the plan has changed, and saves each line with its total. Tests also take whole plans through asking and accepting, and run the trial again.
- That the queries for suggestions, for a trial's plan and for the marks hand today's rows and accounts to the proved functions. Since they read the accounts, an open screen follows other people's changes to them every 2 seconds, and not at once.
- That names which differ only in spaces or invisible characters count as the same.
- Labs' names in a reply, the wording of the history, the note that's saved with a step, and all mail.
- Who may see what, and that only a coordinator runs a trial or lists the proposals. src/access.tests tries each route as a stranger, a newcomer and someone who has left, apart from what it lists as shared. It also checks that no reply tells a third lab or a coordinator an open request's note or size, or how many were asked for and what was noted when one is accepted, or tells any other lab that a proposal was sent, or tells someone outside the network a lab's figures, or that nobody there can sign in.
- People acting at once, lost replies, crashes and restarts (src/races.tests and src/crashes.tests), and a region of 100 labs (test/large_region.py). Each race is tried in about ten orders.

Coordinators are trusted. One could let a second account of their own into a lab, and so read its notes and act in its name. Each of that lab's staff would be mailed, about that or about being removed or disabled. Any admin can demote or disable any other.

## Reading the code
Start with src/rows.stet and src/state.stet for the data, src/rules.stet and the two files of rules beside it for how it may change, and src/access.stet for who may see it. src/gathering.stet turns rows into the plain values that trials and suggestions use. Most other files in src/ export what the screens in site/src/ call. share/ has the arithmetic, as pure functions.

The page uses Stet's look, data table, dialogs, toasts, combobox, MultiSelect, icons and avatars. The bars and the flow drawing are our own, since there's no part for charts. We left out zoomable because the drawing grows with its rows and never needs zooming, tabs because a trial's tests are read and printed together, and MultiSelect for the closed labs, because a coordinator needs to see every lab by area while ticking. Part of a request is entered on its card and not in a dialog, which would cover the bar that follows the number.

## Putting it online
Stet's pages are experimental.

For a hosting service, run `stet release --verify --target x86_64-linux-gnu` and then `stet deploy docker`, which adds a Dockerfile and out/backup. Ship everything in out/, and give it these settings. `stet doc DEPLOY BACKUPS` has the rest.
- HOST=0.0.0.0 serves other machines, and PORT is 8080 by default. HOSTS lists the names that people call it by, separated by commas, such as notes.example.com or a router's nas.lan or nas.fritz.box. The server refuses any other, apart from an address or a local name such as localhost.
- STET_BEHIND_PROXY=https says that a proxy in front of it handles TLS. With no proxy, as on a local network, set it to `none`. Passwords and cookies then travel unencrypted. A proxy has to pass each path on as it came, since a test's name in one may have escaped slashes.
- DATA is the folder that it saves in, which has to be on a disk that lasts. After the first start, set DATA_THERE=1, so that it won't start empty if that disk is missing. Back it up with `out/backup --from FOLDER --to NEW_FOLDER`, and never with cp.
- ADMIN_EMAIL and ADMIN_PASSWORD add an admin. Use an address that's yours, since its mail can reset the password. If no admin can sign in, a new address adds another.
- SMTP is the mail relay's HOST:PORT, and SMTP_LOGIN is user:password@HOST if it needs a login. MAIL_FROM is the sender's address, and SITE_URL is where a mail's links lead.
