# Our Backup Laboratory

Drinking water labs agree here to stand by for each other, and find out before the flood whether they're all counting on the same spare capacity.

- **A lab** lists its tests, with daily samples and spare capacity. It's offered the partners who have promised the least, asks them to stand by, and accepts or declines their requests. It sees how much of its cover is firm, and how much other labs are counting on too.
- **A coordinator** admits labs, ticks any of them as closed, and sees which tests would go uncovered, where, and why.

NOTES.md has the rules, and the questions that the brief left open.

## Starting it

    ADMIN_EMAIL=you@example.com ADMIN_PASSWORD=a-long-password stet run --watch

Open http://127.0.0.1:8081. That account is an admin, who is also a coordinator and can appoint others from Labs, under People. In another browser, create an account and register a lab, and then admit it from Labs. Mail is printed instead of being sent, so the code to join is in the terminal. The server also starts with no settings, but then there's nobody to admit a lab. It needs Node 22.15 or later.

    stet prove            # proves the claims
    stet test --scripts   # runs the tests, and then the built server
    stet accept           # records the stored types, after they change

## What's proved
For every mutation, in src/rules.stet:
- Only someone who works at the lab that was asked can make or raise a promise, and only to the number that was asked for.
- No single promise ever exceeds its lab's spare capacity, whether the promise or the capacity changes.
- Only a lab's staff change its details or its tests, or ask in its name. Only a coordinator admits or removes a lab. Nobody lets their own account into a lab that already exists.
- Only its two labs can reduce or end a promise, unless a coordinator has removed one of them.
- Each change to a promise adds to both labs' histories, and history is never altered. That the entry says the right thing, and is mailed, is only tested.

For the functions that decide:
- Asking and accepting are refused exactly when the rules in NOTES.md forbid them (src/promising.stet). The checks before that, such as for a screen that's out of date, are only tested.
- In a trial, a closed lab takes nothing. An open one takes what it has promised to all the closed labs together, up to its spare capacity, and no more from any lab than it promised or than that lab runs. Each sample of each closed lab is either covered or uncovered (share/closure.stet).
- Dividing a capacity wastes none of it, and gives shares that are within one sample of proportional (share/sharing.stet).
- Suggestions are in order of least promised. For a lab that has daily samples, they leave out no new partner with spare capacity (share/matching.stet).
- A row of history, where the notes are, is only opened on behalf of the lab that it belongs to.

## What's only tested
- Gathering the saved figures for a trial or a suggestion, and everything that the page shows. Page tests compare its figures, lists and drawings with answers worked out by hand.
- That only the lab that was asked can decline, and only the asker can withdraw.
- That cover which is called firm survives any trial in which its backup stays open.
- Who may see what, including that a third lab or a coordinator learns nothing of an open request's note or size.
- People acting at once, lost replies, crashes and restarts (src/routes.tests), and a region of 100 labs (test/large_region.py).

That a removed lab is left with no promises is checked on every change, and isn't proved.

Coordinators are trusted. One could let a second account of their own into a lab, though that lab's staff would be mailed. Any admin can demote or disable any other.

## Reading the code
Start with src/rows.stet and src/state.stet for the data, src/rules.stet for how it may change, and src/access.stet for who may see it. Most other files in src/ export what the screens in site/src/ call. share/ has the arithmetic, as pure functions.

The page uses Stet's look, data table, dialogs, toasts, combobox, icons and avatars. The bars and the flow drawing are our own, since there's no part for charts. We left out zoomable because the drawing grows with its rows and never needs zooming, tabs because a trial's tests are read and printed together, and MultiSelect because a coordinator needs to see every lab by area while ticking.

## Putting it online
Stet's pages are experimental.

For a hosting service, run `stet release --verify --target x86_64-linux-gnu` and then `stet deploy docker`, which adds a Dockerfile and out/backup. Ship everything in out/, and give it these settings. `stet doc DEPLOY BACKUPS` has the rest.
- HOST=0.0.0.0 serves other machines, and PORT is 8080 by default. HOSTS lists the names that people call it by, separated by commas, such as notes.example.com or a router's nas.lan or nas.fritz.box. The server refuses any other, apart from an address or a local name such as localhost.
- STET_BEHIND_PROXY=https says that a proxy in front of it handles TLS. With no proxy, as on a local network, set it to `none`. Passwords and cookies then travel unencrypted.
- DATA is the folder that it saves in, which has to be on a disk that lasts. After the first start, set DATA_THERE=1, so that it won't start empty if that disk is missing. Back it up with `out/backup --from FOLDER --to NEW_FOLDER`, and never with cp.
- ADMIN_EMAIL and ADMIN_PASSWORD add an admin. Use an address that's yours, since its mail can reset the password. If no admin can sign in, a new address adds another.
- SMTP is the mail relay's HOST:PORT, and SMTP_LOGIN is user:password@HOST if it needs a login. MAIL_FROM is the sender's address, and SITE_URL is where a mail's links lead.
