# Open When the Data Is

A forum for a planetary quake team, whose posts become public when the data that they discuss is released.

- **Scientists** name a quake by its code, such as S0173a, or in shorthand, as S173a or S0173a/b, and the post is tagged with it. They can add up to four figures to a post, whose captions and file names tag it too. They see when a post would open as they write it, and can read any topic as a visitor will on each date.
- **The data manager** keeps the catalog and its dates, sees how many posts and figures each unreleased quake is holding back, and is shown what a new date would open or hide before saving it.
- **Visitors** need no account. They read and search what's public, and can't tell that the rest exists.

Nothing else is guessed at, so **tag a quake by hand, under "Also about",** if a post only describes it or writes it in another way. That goes for one or two digits ("S2a" is a paper's figure), "S0173", "sol 173", the c in "S0173a-c", full-width letters and a code with a soft hyphen in it. Until it's tagged, the post can open before the quake does, which is why the page asks before it makes anything public. A summary has no tags, so write the code in full there.

**The forum doesn't look inside a picture,** and sends it byte for byte as it came, metadata included. So a quake that only the picture shows must be tagged by hand too. When editing, name it in the caption, or choose "Change tags" first.

**To cite a topic or a post, paste its address.** A post's time links to its own. "Refers to" then says where it leads, though a visitor gets no line for one that's held back. Citing a held discussion doesn't hold your post back, so tag its quake if you repeat what it says.

NOTES.md has the rules in full.

## Starting it

    ADMIN_EMAIL=you@example.com ADMIN_PASSWORD=… stet run --watch

Open http://127.0.0.1:8081, sign in, add quakes under Quakes, and invite the team under People. `stet run` prints each invitation instead of mailing it, and needs Node 22.15 or later. With no settings the server still starts, but nobody can sign in. Admins give roles, and can demote or disable each other.

To check a change, run `stet prove --thorough` and `stet test --thorough --scripts`. Some of the tests need Chromium, and four need Python 3. slow/cancel_upload.sh takes about six minutes, so run it by hand when you change how a form is sent.

## What's proved, and what's only tested

A post's quakes are the tags that it was saved with. No proof stops a public post from giving a secret away by itself, in a picture, a pasted address or words about a quake that isn't tagged.

Proved of who can read what (src/access.stet, against the spec's own words in src/chain.stet):
- A visitor gets a post or its words exactly when all its quakes are released and the post that it answers is public. So they never get one that has an unreleased quake anywhere above it.
- A visitor gets a figure, with its caption and its file name, exactly when they can read its post.
- A post's public date is the latest release date among its own tags and those above it. It has none while one of those quakes has none.
- A visitor gets a quake exactly when it's released, and its summary exactly when the quakes that it names are released too.

Proved of all six queries that a visitor can call, and of looking up a figure (src/privacy/):
- A visitor's answers depend only on what's public: the public posts, their figures and authors' names, and the released quakes. So no count, order, search, reference or refusal gives a held post, its figures or an unreleased quake away.
- Sending those answers and figures is only tested, and so is telling a visitor from the team. The proof doesn't cover a query that panics, or one that's added later.
- Nor does it cover how long an answer takes. A visitor who times many calls may estimate how many posts are held, in the whole forum or in one topic.

Proved of finding codes (share/codes.stet):
- A code that's written as the catalog has it is always found, whatever is round it.
- So are the other forms that NOTES.md counts, and nothing else: a code in another mix of cases that doesn't follow an ASCII letter, a short code such as S235b that stands apart, and each further letter, as in S0173a/b,c.
- Cutting a post's text or a caption into words and links doesn't add, drop or change a character. Where each link leads, and that the page draws those pieces, is only tested.

Proved of the three steps behind "Refers to" (share/addresses.stet, src/access.stet and share/references.stet):
- Every address in a post's text or captions is found, once, and nothing else is.
- Looking one up gives the topic's present title, and for a post its author's present name. It gives nothing exactly when that topic or post is missing, the reader may not read it, or the post is in another topic.
- A post gets at most five lines, each for one of its own addresses. An address that leads somewhere is left out only if there are five.
- Joining those steps up is only tested. So are the lines' order, and that a repeated address has one line.

Proved for every mutation (src/rules.stet):
- A post is tagged with every quake that's found in its title, its text, a caption or a file name. Each of those is read on its own.
- Only a data manager changes the catalog or a date. Every change of a date is recorded with who made it, and that record is never altered.
- A post belongs to the account that wrote it, and only that account changes its words, its figures or their captions. Only it or a data manager retags or deletes the post.
- Nobody is given a name that mentions a quake, that another account has, or that looks like another's. Judging what looks alike (src/lookalikes.stet) is only tested, and a colleague who sets out to can fool it. Refusing a word that mixes alphabets is only tested too.
- Once a post has replies, it isn't deleted, and only a data manager takes a tag off it.
- A reply is saved just below the post that it answers, and never moves.

Those rules are about changes, so they say nothing of what an earlier release saved, such as two people with one name, or a post with no tag for its shorthand. All the proofs take Stet's store, its stored files and its sign-in on trust.

Checked on every call, which is refused otherwise:
- A post is saved, edited or retagged only if it would open on the date that the page sent with it.
- A new reply is saved only if it waits for every quake above it that the page sent with it. An edit is only checked by its date.
- A date is saved only if it would open, hide and move as many posts as the page said, and open and hide as many figures. They needn't be the same ones.
- A post or an edit is saved only if it has at most four figures, each a PNG or a JPEG within the limits on its size, name and caption.
- Only a data manager sets someone else's name.

Only tested:
- That the whole server keeps those secrets, on every route. The tests compare all that a visitor is sent with a secret and without it. The secrets are a new held post, an edit, retag or deletion of one, its author's new name, a public post that's held again, a held figure that's added, removed or recaptioned, and an unreleased quake, its date or a summary that names it. The posts that are edited, retagged, deleted or held again include ones that a public post refers to.
- That a held figure's address answers exactly as a made-up one, whether it's asked for whole, by a range, in a tab, or to see if a copy is still good. That a public one gives the bytes that were sent, and tells browsers and proxies to ask again before each use.
- That a post and its figures are saved together or not at all, and that a removed figure's file leaves the disk. Earlier backups still have it.
- That the queries put each public post and figure on the screen, in order and under its author's name.
- That a valid change is accepted, and that a post is saved as it was typed, with the quakes that were picked under "Also about".
- The forecast that an author sees, a new date's effect, each of the manager's counts, the order and total of a quake's figures, and each post's lines under "Refers to". All are also compared with a slow model, on random forums.
- That referring to something leaves a post's words, tags and public date alone. Lines are worked out at each read, and never saved.
- That a retag or a deletion is refused if that post, or one below it, has changed since it was shown.
- That reads take time in proportion to a chain's length, or to the number of replies, quakes, tags, figures or addresses, when just one of those grows.
- Who may invite or disable people, or give a role.
- That text under "Also about" is picked or stops the save, that Enter picks the code that was typed, and that ticks under Quakes last. All are also tried with random steps.
- That a reply is stopped once if it loses a quake that its form has shown from above. The page does that, and it's also tried with random steps.
- That nothing which looks canceled is saved, in each form that can open a post, when calls are late or lost. Cutting a figure off is tested in Chromium, on a slowed link, and rests on the browser's reports of how much has gone.
- Everything else on the page, including "Read as", and that it asks before a post, an edit or a retag shows visitors anything at once.
- Races, lost replies and restarts.

Pasting a figure, and how a loaded picture fits its frame, were only tried by hand in Chromium, since a test's tab can't paste a file or fetch a figure.

## Known limits
These can let a post open early:
- **More spellings don't tag a quake,** besides those at the top of this page: a short code that touches a letter or a digit, as in `plotS235b.png` or `S235bBHZ.png`, and `S0235 b`. `S0235a, b`, `S0235ab` and `S0235a/B` tag only S0235a. The author is asked only if the post would be public at once.
- **A draft that loses a figure loses that figure's tags,** as at a reload or in a preview. Its caption is quoted, but nothing says that a figure has gone.
- **Nothing finds the posts that were saved before shorthand counted,** and lack a tag for it. They open by their saved tags, and the manager's table leaves them out for that quake. The editor forecasts the missing tag, but "Save" with no change closes it and adds none. Choose "Change tags" and save there.
- **A reply can still lose a quake above it unasked:** if the forecast never named it because another quake was later, or if it's swapped for one of the same date while an edit or a retag is on its way.
- **A new date is checked by counts alone.** If one held reply is deleted and another written after the manager has seen the effect, the release goes ahead and opens the new one.
- **"Cancel" can't stop a post that has no figure,** or one whose figures have all left the browser, even if a proxy or a tunnel is still passing them on. It then says that it was too late.
- **"Cancel" trusts the browser's reports of progress.** It wrongly says that nothing was saved if a whole upload went between two reports, its answer was lost, and the browser is sending it again by itself on a far slower link. The topic then shows the post.

The rest:
- A visitor who times many calls may estimate how many posts are held, in the whole forum or in one topic, since each adds about a microsecond. That doesn't tell them what those say or who wrote them, and the owner accepts it.
- There's no quota on posts, figures, tags or calls. Reading takes time in proportion to the posts and the quakes that each waits for, so a member's script could fill the server.
- A held post's address stays in a public post's text, so a visitor can guess that there's a discussion that they can't read.
- A disabled manager's invitations still work, and People doesn't say who invited whom. When a manager leaves, disable any invited person whom you don't know.
- A figure that's dropped on a form while it's being sent is shown, but isn't saved, and nothing says so.
- A name can be faked with a whole word in a rare alphabet, a symbol or a rare Latin letter in place of a plain one, or an accent that hardly shows, such as a dot above an i. A name that was saved before the rules on names stays until its owner changes it.
- A few names with no letter or digit are accepted, such as `|` or a lone accent.
- A name in two alphabets is refused as one mixed word if a full-width or no-break space parts its words. Use a plain space.
- A very long link in a quake's summary runs off a phone's screen.

## Finding your way
- src/state.stet has the saved data, and names its parts, which hold the rules. Most other files in src/ export what the page calls.
- src/privacy/ has the proof that visitors learn no secret. Start with secrets.stet.
- site/src/ has a file for each screen, and share/ what both sides use.
- src/demo.tests makes a realistic forum for screenshots, as in `demo_forum().manager.open_tab("/releases").screenshot("releases")` in `stet eval src/main.stet`.

Public dates are worked out at each read, so they can't go stale. With 10,000 posts on 1,300 quakes, the team's front page took about 30 ms, and so did the manager's table. A quake's figures took 16 to 50 ms.

The page uses Stet's look, data table, pagination, combobox, dialogs, menus, toasts, avatars, icons, relative times, and the button, drop zone and queue from uploads. It leaves out that package's list, which cancels or retries each file by itself, where a post and its figures have to go together, and the data table's own checkboxes, which drop the rows that a search hides. extra/zoomable isn't needed, since a figure opens at full size at its own address. The page also leaves out extra/tree_view, whose rows are labels to select and not posts to read, and widgets/tabs, since the filters narrow one list and don't switch panels. People is the starter's list, with no columns for a data table to sort.

## Putting it online
Stet's pages are experimental. Releases go by the server's clock, so keep that right.

For a hosting service, run `stet release --verify --target x86_64-linux-gnu` and then `stet deploy docker`, which adds a Dockerfile and out/backup. Ship everything in out/, and give it these settings. `stet doc DEPLOY BACKUPS` has the rest. The app has no quota, so limit visitors' calls at the proxy.
- HOST=0.0.0.0 serves other machines, and PORT is 8080 by default. HOSTS lists the names that people call it by, separated by commas, such as notes.example.com or a router's nas.lan or nas.fritz.box. The server refuses any other, apart from an address or a local name such as localhost.
- STET_BEHIND_PROXY=https says that a proxy in front of it handles TLS. With no proxy, as on a local network, set it to `none`. Passwords and cookies then travel unencrypted.
- A proxy has to let through requests of 21 MB, for a post with four figures, and mustn't be set to cache /figures/ against the server's headers.
- DATA is the folder that it saves in, figures included, which has to be on a disk that lasts. After the first start, set DATA_THERE=1, so that it won't start empty if that disk is missing. Back it up with `out/backup --from FOLDER --to NEW_FOLDER`, and never with cp.
- ADMIN_EMAIL and ADMIN_PASSWORD add an admin. Use an address that's yours, since its mail can reset the password. If no admin can sign in, a new address adds another.
- SMTP is the mail relay's HOST:PORT, and SMTP_LOGIN is user:password@HOST if it needs a login. MAIL_FROM is the sender's address, and SITE_URL is where a mail's links lead.
