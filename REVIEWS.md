# Reviews

## 2027-01-09, at f2be006

I read the server, the page and the claims, and tried the built server over HTTP and in Chromium, and scenes with `stet eval`. That covered strangers and lower roles, repeated calls, 60 races of a reply with a deletion, a restart, midnight, dates from year 0 to 9999, odd names and file names, drafts through a deletion, an outage and a sign-out, "Refers to" on a phone, a post with 1,300 tags and a topic of 1,000 posts. The server never gave a visitor a post ahead of its saved tags. The two bugs that matter are in how the page picks those tags.

### Bugs, worst first
For 1 and 2, the catalog has S0173a, due on Apr 1, and S0235b, due on Jul 1. A topic is tagged with S0173a.

**1. A quake that's typed under "Also about" is dropped without a word, and the post opens before it.**
- Input: reply to the topic, type `S0235b` under "Also about", and press "Post to the team" without picking from the list. Or type `S235b` or `S0235b, S0240a` there, and press Enter. Or on a public post, choose "Change tags", type `S0235b`, and press "Save tags".
- Right: the post gets the tag, or nothing is saved and the author is told why. README.md gives this field as the way to hold back a post that only describes or pictures a quake, and what visitors have read can't be taken back.
- Seen: each reply was saved at once, with no tag, question or message. Enter in the field sent the whole post. Visitors read them all once S0173a was released, while S0235b was still private. "Change tags" closed as if it had worked, and the post stayed public. The only sign is that the forecast doesn't change, and in that dialog the open list can cover it.

**2. Typing a quake's whole code and pressing Enter can tag another quake.**
- Input: add S0240a, due on Apr 1, with the summary "Aftershock of S0235b". Reply to the topic, type `S0235b` under "Also about", press Enter, and post.
- Right: the reply is tagged with S0235b, the code that was typed, and opens on Jul 1.
- Seen: it was tagged with S0240a alone, as the forecast then said, and visitors read it while S0235b was private. With 30 later quakes whose summaries name S0235b, typing `S0235b` doesn't offer S0235b at all.

**3. A name whose words are parted by another kind of space is refused as one mixed word.** This is minor.
- Input: the name "Yuki　原田" with the full-width space of a Japanese keyboard (U+3000), or "Mira Петрова" with a no-break space.
- Right: it's accepted, as it is with a plain space. NOTES.md only rules out a word that mixes alphabets.
- Seen: "A word there mixes Latin letters with another alphabet's. Keep each word to one."

**4. A long link in a summary runs off a phone's screen.** This is only a matter of looks.
- Input: a summary that's one address of 190 characters, and that quake's page at 390 pixels.
- Right: it wraps, as a title, a text or a caption does.
- Seen: the page is 1,423 pixels wide.

### Known gaps that could hurt, for the owner to decide
README.md or NOTES.md names each of these, or a claim stops short of it. I tried them all.
- **Some ways to write a quake don't tag it,** so the post can open early. `plotS235b.png`, `S235bBHZ.png`, `S235b2.png`, `S0235 b` and `sol 235` gave no tag. `S0235a-b`, `S0235a, b`, `S0235ab` and `S0235a/B` gave only S0235a. The author is asked only if the post would be public at once.
- **A picture's metadata goes out as it came.** A visitor fetched a file with S0235b in its bytes while that was private.
- **A draft that loses a figure loses that figure's tag.** A reply with `S0235b.png` came back after a reload, or a look at "A visitor today", without the figure and with an earlier date. Nothing says that a figure has gone, though its caption is quoted.
- **A held post's address stays in a public post's text,** so a visitor can guess that there's a discussion that they can't read.
- **An edit of a reply isn't checked against the quakes above it,** as a new reply is. Its author was told "It waits for S0001a". While the edit was on its way, a manager swapped that tag for another with the same date. The edit was saved, and opened when the other quake did, ahead of S0001a.
- **A new date is checked by counts alone.** After the manager was shown its effect, one held reply was deleted and another written. The release went ahead, and opened the new one.
- **Timing tells more than the total that NOTES.md names.** A visitor's read of one public topic took 125, 130 and 148 µs with 0, 5 and 20 held replies in it (medians of 3,000 calls on one machine). So they can estimate which topics have held replies, and how many.
- **A name can be faked with an accent that hardly shows.** A scientist took "Admi̇n", which has U+0307 on the i, beside "Admin".
