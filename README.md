# Open When the Data Is

A forum for a planetary quake team, whose posts become public when the data that they discuss is released.

- **Scientists** name a quake by its code, such as S0173a, and the post is tagged with it. They see when a post would open as they write it, and can read any topic as a visitor will on each date.
- **The data manager** keeps the catalog and its dates, sees how much discussion each unreleased quake is holding back, and is shown what a new date would open or hide before saving it.
- **Visitors** need no account. They read and search what's public, and can't tell that the rest exists.

NOTES.md has the rules in full, and the questions that the spec left open.

## Starting it

    ADMIN_EMAIL=you@example.com ADMIN_PASSWORD=… stet run --watch

Open http://127.0.0.1:8081, sign in, add quakes under Quakes, and invite the team under People. `stet run` prints each invitation instead of mailing it, and needs Node 22.15 or later. With no settings the server still starts, but nobody can sign in. Admins give roles, and can demote or disable each other.

To check a change, run `stet prove --thorough` and `stet test --thorough --scripts`. Some of the tests need Chromium, and one needs Python 3.

## What's proved, and what's only tested

Proved of the functions that hand out posts and quakes (src/access.stet, against the spec's own words in src/chain.stet):
- A visitor gets a post or its words exactly when all its quakes are released and the post that it answers is public. So they never get one that has an unreleased quake anywhere above it.
- A post's public date is the latest release date among its own tags and those above it. It has none while one of those quakes has none.
- A visitor gets a quake exactly when it's released.

Proved for every mutation (src/rules.stet):
- Only a data manager changes the catalog or a date, and the record of those changes is never altered.
- A post is in the name of whoever wrote it, and only they change its words. Only they or a data manager retag or delete it.
- Once a post has replies, it isn't deleted, and only a data manager takes a tag off it.
- A reply is saved just below the post that it answers, and never moves.

Checked on every call, which is refused otherwise:
- A post is saved, edited or retagged only if it would open on the date that the page sent with it.
- A post is tagged with every code that's found in it. Finding the codes is only tested.
- Every change of a date is recorded.

Only tested:
- That each query passes the real caller and time to those functions, and that no count, order, search or refusal gives a hidden post or quake away. The test compares all that a visitor is sent with the secret and without it, but not how long replies take.
- The forecast that an author sees, a new date's effect, and the manager's counts. The counts are also compared with a slow model, on random forums.
- Everything on the page, and races, lost replies and restarts.

Nothing can tell that a post is about a quake that it neither names nor is tagged with. The page asks an author to confirm anything that visitors would see at once.

## Finding your way
- src/state.stet has the saved data, and names its four parts, which hold the rules. The other files in src/ export what the page calls.
- site/src/ has a file for each screen, and share/ what both sides use.
- src/season.tests makes a realistic forum for screenshots, as in `season().manager.open_tab("/releases").screenshot("releases")` in `stet eval src/main.stet`.

Public dates are worked out at each read, so they can't go stale. With 10,000 posts the front page took about 40 ms. The cost grows with the square of a chain's length, and one chain of 1,000 replies added 240 ms.

The page uses Stet's look, data table, pagination, combobox, dialogs, menus, toasts, avatars, icons and relative times. It leaves out extra/tree_view, whose rows are labels to select and not posts to read, and widgets/tabs, since the filters narrow one list and don't switch panels. People is the starter's list, with no columns for a data table to sort.

## Putting it online
Stet's pages are experimental. Releases go by the server's clock, so keep that right.

For a hosting service, run `stet release --verify --target x86_64-linux-gnu` and then `stet deploy docker`, which adds a Dockerfile and out/backup. Ship everything in out/, and give it these settings. `stet doc DEPLOY BACKUPS` has the rest.
- HOST=0.0.0.0 serves other machines, and PORT is 8080 by default. HOSTS lists the names that people call it by, separated by commas, such as notes.example.com or a router's nas.lan or nas.fritz.box. The server refuses any other, apart from an address or a local name such as localhost.
- STET_BEHIND_PROXY=https says that a proxy in front of it handles TLS. With no proxy, as on a local network, set it to `none`. Passwords and cookies then travel unencrypted.
- DATA is the folder that it saves in, which has to be on a disk that lasts. After the first start, set DATA_THERE=1, so that it won't start empty if that disk is missing. Back it up with `out/backup --from FOLDER --to NEW_FOLDER`, and never with cp.
- ADMIN_EMAIL and ADMIN_PASSWORD add an admin. Use an address that's yours, since its mail can reset the password. If no admin can sign in, a new address adds another.
- SMTP is the mail relay's HOST:PORT, and SMTP_LOGIN is user:password@HOST if it needs a login. MAIL_FROM is the sender's address, and SITE_URL is where a mail's links lead.
