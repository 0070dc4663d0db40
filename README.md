# Open When the Data Is

This is a forum for a team that studies quakes on another planet, and whose data stays private until its release date. Scientists discuss the data at once, and each post opens to the public by itself when the quakes that it discusses are released. A reply also waits for the post that it answers. A data manager keeps the dates, and sees how much each quake is holding back. Visitors need no account, and see only what has opened.

## Trying it
Start the forum from this folder. You need Stet, and Node 22.15 or later.

    ADMIN_EMAIL=you@example.com ADMIN_PASSWORD=a-long-password stet run --watch

1. **Sign in.** Open http://127.0.0.1:8081, press "Team sign-in", and use that address and password.
2. **Add a quake with a date.** Under "Quakes", press "Add a quake". Give it the code `S0235b` and any day for "Recorded on", and press "Add to the catalog". Then open S0235b, press "Set date", enter January 1, 2099, and press "Save date".
3. **Write a public topic.** Under "Discussions", press "Start a topic". Call it `Wind noise`, and write `Gusts peak at noon.` It names no quake, so the form says "Public at once". Press "Post publicly". The page asks before it makes anything public, so press "Make it public" too.
4. **Write a reply that waits.** Press "Reply", and write `A gust hid the start of S0235b.` The code tags the reply, so the form says that it opens on Jan 1, 2099. Press "Post to the team". The topic now says "2 posts, 1 held back".
5. **See what a visitor gets.** Open the forum in a private window. "Wind noise" has "1 post" there, and nothing shows that the reply or the quake exists. The team can also preview a topic on each of its dates, under "Read as".
6. **Release the quake.** In your own window, go to "Releases", where S0235b is holding back one post. Press "Set date", and enter a day that has passed. The dialog says "1 post will open to visitors at once." Press "Release now", and reload the private window, which now has both posts.

You can then invite the team under "People". `stet run` prints each invitation instead of mailing it. NOTES.md has the rules in full.

## When to tag by hand
A post is tagged with each quake that it names by its code, such as S0173a, or in shorthand, as S173a or S0173a/b. The captions and file names of its figures count too.

Nothing else is guessed at, so **tag a quake by hand, under "Also about",** if a post only describes it or writes it in another way. That goes for one or two digits ("S2a" is a paper's figure), "S0173", "sol 173", the c in "S0173a-c", full-width letters and a code with a soft hyphen in it. Until it's tagged, the post can open before the quake does. A quake's summary has no tags, so write the code in full there.

**The forum doesn't look inside a picture,** and sends it byte for byte as it came, metadata included. So a quake that only the picture shows must be tagged by hand too. When editing, name it in the caption, or choose "Change tags" first.

**Citing a held discussion doesn't hold your post back,** so tag its quake if you repeat what it says. To cite a topic or a post, paste its address, which a post's time links to.

## What's proved, and what's only tested
The proofs go by the tags that a post was saved with, so none stops a public post from giving a secret away in a picture, an address or words about an untagged quake. They take Stet's store, stored files and sign-in on trust.

These are proved:
- A visitor gets a post, its words and its figures exactly when all its quakes are released and the post that it answers is public. Its public date is the latest release date among its own tags and those above it.
- A visitor gets a quake exactly when it's released, and its summary exactly when the quakes that it names are released too.
- The answers to the six queries that a visitor can call, and the lookup of a figure, depend only on what's public. That doesn't cover how long an answer takes, a query that panics, or one that's added later.
- Every mention that NOTES.md counts is found, and nothing else is. Cutting a text into words and links changes no character.
- Every address in a post's text or captions is found. Looking one up gives its topic's present title and a post's present author, or nothing if the reader may not read what's there. A post gets at most five lines under "Refers to". Joining those three steps up is only tested.
- Every mutation keeps these rules, though they say nothing of what an earlier release saved:
  - A post is tagged with every quake that it mentions.
  - Only a data manager changes the catalog or a date, and each change of a date goes in a record that's never altered.
  - Only its author changes a post's words or figures, and only they or a data manager retag or delete it.
  - A post never moves. Once it has replies it isn't deleted, and only a data manager takes a tag off it.
  - Nobody is given a name that mentions a quake or looks like another's. Judging what looks alike is only tested.

These are checked on every call, which is refused otherwise:
- A post, an edit or a retag has to open on the date that the page sent with it, and a new reply has to wait for the quakes above that the page sent.
- A new date has to open, hide and move as many posts as the page said, and open and hide as many figures.
- Figures have to fit their limits, and only a data manager sets someone else's name.

Everything else is only tested, and that includes these:
- The whole server keeps those secrets on every route, and tells a visitor from the team. The tests compare all that a visitor is sent with a secret and without it.
- A valid change is accepted, and is saved as it was typed, with all its figures or not at all, through races, lost replies and restarts. A removed figure's file leaves the disk, though earlier backups still have it.
- Forecasts, a new date's effect, the manager's counts, a quake's figures and the lines under "Refers to" agree with a slow model, on random forums.
- A retag or a deletion is refused if the post has changed, and only the right people invite, disable or give roles.
- The page does what NOTES.md says, and what the example above shows. That includes its question before anything is made public, its stop for a lost quake, and "Cancel".
- Reads take time in proportion to the size of the forum, when it grows in one way at a time.

Pasting a figure, and how a loaded picture fits its frame, were only tried by hand in Chromium.

## Known limits
These can let a post open early:
- **More spellings don't tag a quake,** besides those under "When to tag by hand": a short code that touches a letter or a digit, as in `plotS235b.png` or `S235bBHZ.png`, and `S0235 b`. `S0235a, b`, `S0235ab` and `S0235a/B` tag only S0235a. The author is asked only if the post would be public at once.
- **A draft that loses a figure loses that figure's tags,** as at a reload or in a preview. Its caption is quoted, but nothing says that a figure has gone.
- **Nothing finds the posts that were saved before shorthand counted,** and lack a tag for it. They open by their saved tags, and the manager's table leaves them out for that quake. The editor forecasts the missing tag, but "Save" with no change closes it and adds none. Choose "Change tags" and save there, or make an edit that changes its words.
- **A reply can still lose a quake above it unasked:** if the forecast never named it because another quake was later, or if it's swapped for one of the same date while an edit or a retag is on its way.
- **A new date is checked by counts alone.** If one held reply is deleted and another written after the manager has seen the effect, the release goes ahead and opens the new one.
- **"Cancel" can't stop a post that has no figure,** or one whose figures have all left the browser, even if a proxy or a tunnel is still passing them on. It then says that it was too late.
- **"Cancel" trusts the browser's reports of progress.** It wrongly says that nothing was saved if a whole upload went between two reports, its answer was lost, and the browser is sending it again by itself on a far slower link. The topic then shows the post.

These are the rest:
- A visitor who times many calls may estimate how many posts are held, in the whole forum or in one topic, since each adds about a microsecond. That doesn't tell them what those say or who wrote them, and the owner accepts it.
- There's no quota on posts, figures, tags or calls. Reading takes time in proportion to the posts and the quakes that each waits for, so a member's script could fill the server.
- A held post's address stays in a public post's text, so a visitor can guess that there's a discussion that they can't read.
- A disabled manager's invitations still work, and People doesn't say who invited whom. When a manager leaves, disable any invited person whom you don't know.
- A figure that's dropped on a form while it's being sent is shown, but isn't saved, and nothing says so.
- A name can be faked with a whole word in a rare alphabet, a symbol or a rare Latin letter in place of a plain one, or an accent that hardly shows, such as a dot above an i. A name that was saved before the rules on names stays until its owner changes it.
- A few names with no letter or digit are accepted, such as `|` or a lone accent.
- A name in two alphabets is refused as one mixed word if a full-width or no-break space parts its words. Use a plain space.
- A very long link in a quake's summary runs off a phone's screen.

## Working on it
AGENTS.md says where things are. To check a change, run `stet prove --thorough` and `stet test --thorough --scripts`, which need Chromium and Python 3.

Public dates are worked out at each read, so they can't go stale. With 10,000 posts on 1,300 quakes, the team's front page and the manager's table each took about 30 ms.

The page uses Stet's own parts, but leaves these out:
- The list in uploads cancels or retries each file by itself, where a post and its figures have to go together.
- The data table's own checkboxes drop the rows that a search hides, and People has no columns for a table to sort.
- extra/zoomable isn't needed, since a figure opens at full size at its own address.
- extra/tree_view has labels to select and not posts to read, and widgets/tabs switches panels, where the filters narrow one list.

## Putting it online
Stet's pages are experimental. Releases go by the server's clock, so keep that right.

For a hosting service, run `stet release --verify --target x86_64-linux-gnu` and then `stet deploy docker`, which adds a Dockerfile and out/backup. Ship everything in out/, and give it these settings. `stet doc DEPLOY BACKUPS` has the rest. The app has no quota, so limit visitors' calls at the proxy.
- HOST=0.0.0.0 serves other machines, and PORT is 8080 by default. HOSTS lists the names that people call it by, separated by commas, such as notes.example.com or a router's nas.lan or nas.fritz.box. The server refuses any other, apart from an address or a local name such as localhost.
- STET_BEHIND_PROXY=https says that a proxy in front of it handles TLS. With no proxy, as on a local network, set it to `none`. Passwords and cookies then travel unencrypted.
- A proxy has to let through requests of 21 MB, for a post with four figures, and mustn't be set to cache /figures/ against the server's headers.
- DATA is the folder that it saves in, figures included, which has to be on a disk that lasts. After the first start, set DATA_THERE=1, so that it won't start empty if that disk is missing. Back it up with `out/backup --from FOLDER --to NEW_FOLDER`, and never with cp.
- ADMIN_EMAIL and ADMIN_PASSWORD add an admin. Use an address that's yours, since its mail can reset the password. If no admin can sign in, a new address adds another.
- SMTP is the mail relay's HOST:PORT, and SMTP_LOGIN is user:password@HOST if it needs a login. MAIL_FROM is the sender's address, and SITE_URL is where a mail's links lead.
