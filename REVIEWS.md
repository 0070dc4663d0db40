# Reviews

## 2027-01-09, at f2be006

I read the server, the page and the claims, and tried the built server over HTTP and in Chromium, and scenes with `stet eval`. That covered strangers and lower roles, repeated calls, 60 races of a reply with a deletion, a restart, midnight, dates from year 0 to 9999, odd names and file names, drafts through a deletion, an outage and a sign-out, "Refers to" on a phone, a post with 1,300 tags and a topic of 1,000 posts. The server never gave a visitor a post ahead of its saved tags. The two bugs that matter are in how the page picks those tags.

### Bugs, worst first
For 1 and 2, the catalog has S0173a, due on Apr 1, and S0235b, due on Jul 1. A topic is tagged with S0173a.

**1. A quake that's typed under "Also about" is dropped without a word, and the post opens before it.**
- Input: reply to the topic, type `S0235b` under "Also about", and press "Post to the team" without picking from the list. Or type `S235b` or `S0235b, S0240a` there, and press Enter. Or on a public post, choose "Change tags", type `S0235b`, and press "Save tags".
- Right: the post gets the tag, or nothing is saved and the author is told why. README.md gives this field as the way to hold back a post that only describes or pictures a quake, and what visitors have read can't be taken back.
- Seen: each reply was saved at once, with no tag, question or message. Enter in the field sent the whole post. Visitors read them all once S0173a was released, while S0235b was still private. "Change tags" closed as if it had worked, and the post stayed public. The only sign is that the forecast doesn't change, and in that dialog the open list can cover it.

**2. Typing a quake's whole code and pressing Enter can tag another quake.**
- Input: add S0240a, due on Apr 1, with the summary "Aftershock of S0235b". Reply to the topic, type `S0235b` under "Also about", press Enter, and post.
- Right: the reply is tagged with S0235b, the code that was typed, and opens on Jul 1.
- Seen: it was tagged with S0240a alone, as the forecast then said, and visitors read it while S0235b was private. With 30 later quakes whose summaries name S0235b, typing `S0235b` doesn't offer S0235b at all.

**3. A name whose words are parted by another kind of space is refused as one mixed word.** This is minor.
- Input: the name "Yuki　原田" with the full-width space of a Japanese keyboard (U+3000), or "Mira Петрова" with a no-break space.
- Right: it's accepted, as it is with a plain space. NOTES.md only rules out a word that mixes alphabets.
- Seen: "A word there mixes Latin letters with another alphabet's. Keep each word to one."

**4. A long link in a summary runs off a phone's screen.** This is only a matter of looks.
- Input: a summary that's one address of 190 characters, and that quake's page at 390 pixels.
- Right: it wraps, as a title, a text or a caption does.
- Seen: the page is 1,423 pixels wide.

### Known gaps that could hurt, for the owner to decide
README.md or NOTES.md names each of these, or a claim stops short of it. I tried them all.
- **Some ways to write a quake don't tag it,** so the post can open early. `plotS235b.png`, `S235bBHZ.png`, `S235b2.png`, `S0235 b` and `sol 235` gave no tag. `S0235a-b`, `S0235a, b`, `S0235ab` and `S0235a/B` gave only S0235a. The author is asked only if the post would be public at once.
- **A picture's metadata goes out as it came.** A visitor fetched a file with S0235b in its bytes while that was private.
- **A draft that loses a figure loses that figure's tag.** A reply with `S0235b.png` came back after a reload, or a look at "A visitor today", without the figure and with an earlier date. Nothing says that a figure has gone, though its caption is quoted.
- **A held post's address stays in a public post's text,** so a visitor can guess that there's a discussion that they can't read.
- **An edit of a reply isn't checked against the quakes above it,** as a new reply is. Its author was told "It waits for S0001a". While the edit was on its way, a manager swapped that tag for another with the same date. The edit was saved, and opened when the other quake did, ahead of S0001a.
- **A new date is checked by counts alone.** After the manager was shown its effect, one held reply was deleted and another written. The release went ahead, and opened the new one.
- **Timing tells more than the total that NOTES.md names.** A visitor's read of one public topic took 125, 130 and 148 µs with 0, 5 and 20 held replies in it (medians of 3,000 calls on one machine). So they can estimate which topics have held replies, and how many.
- **A name can be faked with an accent that hardly shows.** A scientist took "Admi̇n", which has U+0307 on the i, beside "Admin".

## 2027-01-09, at 2271676

This looked where the review above didn't, on the built server over HTTP and in Chromium. Its bugs weren't tried again, and the code hasn't changed since. No visitor got a post ahead of its saved tags here either.
- **Accounts:** invitations that are repeated, disabled or outranked, 60 races of two admins demoting each other, someone disabled in mid-upload, a stale cookie, a sign-out with two tabs and Back, and the settings for mail and the first admin.
- **Forms:** an edit through a reload, a link and a preview, one draft in two tabs, a slow upload, a file that changes after it's chosen, and a paste that has both text and a picture.
- **The manager's screens:** impossible dates, magnitudes, sorting, ticking across pages and searches, and a phone's width.
- **Stored data:** one picture in two posts, a figure's file cut short, and an upgrade from 56ce6f8.
- **Reading:** the pages that the server draws for a visitor, searches in five alphabets, a search of 10,000 posts (0.15 s), and 300 replies below 300 tags (0.11 s).

I couldn't try `out/backup`, since the tool that writes it wasn't installed.

### Bugs, worst first

**1. "Cancel" closes a post or an edit whose figures are still being sent, and it's then published anyway.**
- Input: in a public topic, reply with a figure of 4.9 MB, on a link that sends 100 KB a second. Press "Post publicly" and "Make it public", and 34 seconds later, with the progress bar part way, press "Cancel". Or do the same with an edit that changes the text and swaps a figure for that one.
- Right: nothing is saved, or the author is told that it's too late to stop it. Someone who spots private data in a plot as it goes up will press this, and what visitors have read can't be taken back.
- Seen: the form closed, and the topic looked as it did before. The only sign was "Waiting for the server", which was there already. Within 20 seconds a visitor was given the reply. The canceled edit was saved too, so the post's earlier words and figure were gone for good. In the first 30 seconds, "Cancel" does nothing.

**2. The editor says that an old post will be held, and "Save" leaves it public.** This needs a post from before shorthand counted.
- Input: S0173a is released, and S0235b is due on Jul 1. With the release at 56ce6f8, post "S0173a is like S235b", and then upgrade. As its author, choose "Edit", change nothing, and press "Save".
- Right: the forecast and the result agree. NOTES.md says that such a post only gets its tag from an edit that changes its words, so the form shouldn't promise one, or should say that nothing was saved.
- Seen: the form said "Opens to visitors on Jul 1, 2027" and "Tagged with S0173a and S0235b", and closed with no message. The post kept S0173a alone and its "Public" badge, and a visitor still read it.

**3. A figure that's dropped on a form while it's being sent is shown, and then lost without a word.** This is minor.
- Input: post a reply with a figure of 3 MB at 400 KB a second, and drop two.png on the form while that's on its way.
- Right: the drop is refused with a notice, as typing is then ("The form was busy, so it didn't take what you typed").
- Seen: the form showed both figures, and then closed. The reply had only the first, and there was no notice.

**4. A name with no letter or digit is accepted.** This is minor.
- Input: the name `|`, or just the accent U+0301, or just the keycap U+20E3.
- Right: it's refused. NOTES.md says "A name needs a letter or a digit."
- Seen: each was saved.

### Gaps that could hurt, for the owner to decide
I tried each of these.
- **A reply isn't stopped if a tag above changes while it's being written.** A colleague began a reply under a topic tagged S0235b, due on Jul 1. Its author, who could since nobody had replied yet, swapped that for S0240a, due on Apr 1. The forecast changed quietly, and the next press saved the reply for Apr 1. The dialog for a date stops the next press after such a change.
- **Nothing finds the old posts that lack a tag for their shorthand.** After the upgrade in bug 2, that post stayed public, a reply to it was forecast as "Public at once", and the manager's table said that S0235b held nothing back. README.md names this gap.
- **A search under Quakes drops the ticks made so far.** A manager searched for three codes in turn, and ticked each. "Set a date for the ticked quakes" then had only the last, as the dialog and the count showed. If that goes unnoticed when putting a release off, the other two open on their old date. Ticks do last from page to page.
- **A disabled manager's invitations still work.** One that was sent before an admin disabled its sender was accepted afterwards, and that account signed in. People doesn't say who invited whom, so someone who leaves can keep a way in by another address.
