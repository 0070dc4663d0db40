# Notes

## Open questions about the spec
None.

## Rules that must always hold
Who may do what:
- A **visitor** has no account. They read public posts and released quakes, and change nothing.
- A **scientist** is invited, and reads everything that the team has written. They start topics and reply, and edit, retag or delete their own posts.
- A **data manager** is a scientist who also keeps the catalog and its dates, sees what each quake is holding back, retags or deletes anyone's post, and invites or disables scientists.
- An **admin** is a data manager who also gives out roles.

What visitors see:
- A post's public date is the latest release date among its own quakes and those of every post above it.
- A visitor can read a post exactly when all its quakes are released and the post that it answers is public.
- Until then a visitor learns nothing of it: no text, no author, no count, and no change in a list's order or a search's results. The one exception is how long a call takes, which is the last rule below.
- A visitor gets a figure exactly when they can read its post. Until then they learn nothing of it: no picture, caption, name or count. Its address answers as one that never existed, even if they fetched it while it was public, and no browser or proxy may reuse its copy without asking again.
- To a visitor, a held topic's or post's address leads nowhere, as a made-up one does. It has no line under "Refers to", and doesn't use up one of the five.
- A quake with no date, or one that isn't in the catalog yet, holds its posts back until it has a date and that date has come.
- A visitor learns nothing of a quake until it's released, not even its code or its date. So another quake's summary may name it, but is wholly blank to them until then.

What the team can rely on:
- A post is tagged with every quake that its title, its text, a caption or a file name mentions, by its code, a short code or a further letter. So no visitor reads that post, or any below it, before the quake is released.
- A quake that an author types under "Also about" is never dropped or swapped for another without a word.
- A post's words, captions and file names are shown exactly as its author typed them.
- A line under "Refers to" gives the present title, and for a post the present author's name, of just what its address leads to.
- Referring to something never changes a post's words, tags or public date.
- A post and its figures are saved together or not at all, and so is an edit.
- A post or an edit that the page shows as canceled is never saved.
- A post is saved only if it would open when its author was told that it would.
- A reply waits for every quake above it that its form has shown, unless its author was stopped and told.
- Nobody posts in someone else's name, or changes someone else's words, figures or captions. So nobody can take a name that looks like another account's, even a disabled one's.
- A post never moves to another place in a thread, and isn't deleted while it has replies.
- Once a post has replies, only a data manager can take a tag off it, since those who replied relied on it.
- Only a data manager changes the catalog or a date.
- Every change of a date is recorded with who made it, and that record is never altered.

## Other rules
- A post with no quake in its chain opens at once. Its author is asked to confirm first.
- A release date begins at 00:00 UTC, for everyone.
- A release can be taken back. Its posts are hidden again, though visitors may have read them by then.
- A quake's code is an S, four digits and a letter, as in S0173a.
- A code that's written as the catalog has it is a mention wherever it is, even inside a link or a file's name. In any other mix of cases, it's one unless it follows an ASCII letter, so "Mars2020rover" has none.
- A **short code** is an S, exactly three digits and a letter, in any mix of cases. It names the quake with a zero before those digits, so S235b is S0235b. It counts only if no ASCII letter comes just before it, and no ASCII letter or digit just after it.
- A **further letter** comes straight after a mention of any kind, as a slash or a comma and then one ASCII letter, with no spaces. It names the quake of the same sol with that letter, so S0173a/b,c names three. It counts only if it's in the same case as the code's own letter, and no ASCII letter or digit comes just after it.
- A mention counts whether or not its quake is in the catalog: in a title, a text, a caption, a file name, an author's forecast, a summary and a person's name. Tags, the catalog and the tag picker keep to full codes.
- While "Also about" holds anything but spaces, posting or saving tags saves nothing, keeps the form, and says to pick a quake or clear the field. Enter there never sends the form. If a reload or a preview empties the field, a notice quotes what it held.
- Enter under "Also about" picks the first quake that's offered. A whole code, in any mix of cases, comes first, even if it's picked already or isn't in the catalog. Then come matches by code, and then by summary, newest first. Text that starts with an S and a digit, and matches no code, finds no summaries either.
- Each caption and file name is read for mentions on its own, so a text that ends in S0173a and a file named ",b.png" don't name S0173b.
- Each mention in a post's text or a caption links to its quake. Where two codes share a letter, as in S0173S0235b, both are tags and the first has the link. A short code there links from its digits.
- A post that was saved without a tag for one of its mentions gets it when it's next retagged, or an edit changes its words.
- An edit adds a tag for each quake that it names, and never takes one off. An edited post says so, and its earlier words aren't kept.
- A form has **shown** a quake from above if its forecast has named it so, which it does for those that decide the date. If the reply would no longer wait for one, even with the same date, the next press saves nothing, names it and gives the new date. Pressing again goes ahead, but a double click doesn't. That goes for a new reply, its edit and its tags. A draft remembers what was shown, through a reload too.
- A retag or a deletion is refused if the words, figures, captions or tags of that post, or of any post below it, have changed since the screen showed them. Pressing again goes ahead.
- A title has up to 150 characters, and a post up to 10,000, as plain text.
- A post may have up to four figures, and still needs its text. Each is a PNG or a JPEG of up to 5,000,000 bytes, by its first bytes and never its name. It has a file name of up to 200 characters, and a plain-text caption of up to 500 that isn't blank.
- A file that doesn't fit stays in the form, and the whole post is refused, with the reason, until it's removed. An unsent draft loses its figures at a reload, or when its form is closed.
- "Cancel" never closes a form that's being sent, whether it has a post, an edit, tags or a date. While figures are going up it stops them, and the form keeps everything and says that nothing was saved. Otherwise the form says that it's trying to stop, and then either that nothing was saved, or that it was too late and it was saved.
- If the server never says whether something was saved, the form says that it may have been. "Cancel" then closes it, and leaves that warning on the screen.
- Figures appear under the text, in the order that they were added, on white. Pressing one opens it at full size, at an address of its own. That gives the file byte for byte, and a browser that opens it in a tab gets a white page round it.
- Adding a figure, removing one or changing a caption is an edit. A removed figure, or a deleted post's, is gone for everyone, and so is its stored file.
- A quake's page shows the figures of the posts that have it as a tag of their own, twelve at a time, with their total. The post that was written last comes first, for visitors too. Each figure has its caption and leads to its post, and the team sees which are held.
- A topic's **address** is "/topics/" and its id. A post's is its topic's, then "#post-" and its own id, and a post's time links to that. An id is the whole run of ASCII letters and digits there, so "#post-" with no id after it leaves the topic's address. What comes before an address makes no difference.
- Under its text and figures, a post shows "Refers to", with a line for each address in its text or captions, but not its title or file names. A topic's line gives its title, and a post's gives its topic's title and its author. Pressing a line goes there.
- Lines come in the order that their addresses first appear: the text, and then each caption, read on its own. A repeated address has one line, though a topic and its first post have different addresses. Only the first five lines are shown.
- An address that leads nowhere has no line: a mistyped id, something deleted, or a post that isn't in that topic. With no lines, there's no heading.
- "Read as" a visitor shows the lines that a visitor would get on that day. It doesn't offer a day on which only a line would appear.
- Lines aren't part of a post. A search doesn't look at them, and a change in one isn't an edit and doesn't stop a retag or a deletion.
- A quake is added with no date, and can be removed only while it has none.
- Ticks under Quakes last through searches, sorts and pages, until they're unticked or cleared, the date's dialog closes, or the manager leaves the screen. The screen says how many there are in all, and the dialog lists every one.
- A date is saved only if its effect on posts, and the number of figures that it would open or hide, are still what the data manager was shown. If someone else changes that while the dialog is open, it shows the new effect, and the next press is refused. Pressing again goes ahead.
- A quake holds back every post that has it as a tag, and every post below those, with their figures. So one post or figure may be counted under several quakes.
- Only the team sees how a quake's date has moved.
- Topics are listed by their latest post. For a visitor, a post counts from its public date, if that's later, even if that date was set after it had passed.
- A search finds the topics that have all its words, in their texts, captions, file names, tags or authors' names. It has up to 200 characters.
- The team's screens follow changes as they happen, and a visitor's catch up within a minute.
- People choose their own names, and a new name appears on all their posts. A disabled scientist's posts stay.
- Names look alike if they differ only in case, spaces, punctuation, invisible characters, or letters that pass for each other, such as I and l, rn and m, or a Latin and a Cyrillic A. Accents count. A name that someone gives up is free for others.
- Nobody approves names. Someone whose name is taken adds a surname or an initial. A colleague who sets out to can still fake one, with a whole word in a rare alphabet, or a symbol or a rare Latin letter in place of a plain one.
- A name needs a letter or a digit. It can't have a mention of a quake in it, a character that reorders its letters, or a word that mixes Latin letters with another alphabet's. Names that were saved before these rules stay until their owners change them.
- An admin whom the settings add is named Admin, or if that's taken, Admin 2 and so on.
- Unsent drafts are kept on the device, and erased when their author signs out.
- There's no quota. A scientist can add any number of posts with figures, and of tags to a post, and a visitor can call as often as they like. Reading takes time in proportion to the posts and the quakes that each waits for, so a member's script could fill the server.
- A visitor who times many calls may estimate the total of held posts, and a public topic's number of held replies, since each adds about a microsecond to the list of topics or to reading that topic. The owner accepts this. It doesn't tell them what those say or who wrote them.
