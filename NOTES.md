# Notes

A **limit** is one of those under "Known limits" in README.md. Each is an exception that the owner knows of.

## Rules that must always hold
Who may do what:
- A **visitor** has no account, and changes nothing. A **scientist** is invited, reads everything that the team has written, starts topics and replies, and edits, retags or deletes their own posts. A **data manager** is a scientist who also sees what each quake is holding back, retags or deletes anyone's post, and invites or disables scientists. An **admin** is a data manager who also gives out roles, and admins can demote or disable each other.
- Only a data manager changes the catalog or a date. Every change of a date is recorded with who made it, and that record is never altered. Only the team sees it.
- Nobody posts in someone else's name, or changes someone else's words, figures or captions. So nobody can take a name that looks like another account's, even a disabled one's, but see the limits on names.
- A post never moves to another place in a thread. Once it has replies it isn't deleted, and only a data manager can take a tag off it, since those who replied relied on it.

What visitors see:
- A visitor can read a post, and get its figures, exactly when all its quakes are released and the post that it answers is public. So its public date is the latest release date among its own quakes and those of every post above it. A quake with no date, or one that isn't in the catalog yet, holds its posts back until it has a date and that date has come.
- Until then a visitor learns nothing of the post or its figures: no text, author, picture, caption, file name or count, and no change in a list's order or a search's results. Their addresses lead nowhere, as made-up ones do, even if they were public before, and use up no line under "Refers to". No browser or proxy may reuse its copy of a figure without asking again. See the limits on timing and on pasted addresses.
- A visitor learns nothing of a quake until it's released, not even its code or its date. So another quake's summary may name it, but is wholly blank to them until then.

What the team can rely on:
- A post is tagged with every quake that its title, its text, a caption or a file name mentions, but see the limits on spellings and on old posts. A quake that an author types under "Also about" is never dropped or swapped for another without a word.
- A post's words, captions and file names are shown exactly as its author typed them.
- A post is saved only if it would open when its author was told that it would. A reply also waits for every quake above it that its form has shown, unless its author was stopped and told, but see the limit on losing a quake above.
- A post and its figures are saved together or not at all, and so is an edit, but see the limit on a figure that's dropped late.
- A post or an edit that the page shows as canceled is never saved, but see the limits on "Cancel".
- A line under "Refers to" gives the present title, and for a post the present author's name, of just what its address leads to. Lines aren't part of a post, so they never change its words, tags or public date.

## Other rules
Quakes and dates:
- A quake's code is an S, four digits and a letter, as in S0173a. A quake is added with no date, and can be removed only while it has none.
- A release date begins at 00:00 UTC, for everyone. A release can be taken back, which hides its posts again, though visitors may have read them by then.
- A date is saved only if its effect on posts, and the number of figures that it would open or hide, are still what the data manager was shown, but see the limit on new dates. Otherwise the dialog shows the new effect, and the next press is refused. Pressing again goes ahead.
- A quake holds back every post that has it as a tag, and every post below those, with their figures. So the manager's table may count one post or figure under several quakes.
- Ticks under Quakes last through searches, sorts and pages, until they're unticked or cleared, the date's dialog closes, or the manager leaves the screen. The screen says how many there are in all, and the dialog lists every one.

Mentions and tags:
- A **mention** counts whether or not its quake is in the catalog, in a summary or a person's name as in a post. A title, a text, each caption and each file name are read on their own. There are three kinds:
  - A **full code** that's written as the catalog has it counts anywhere, even inside a link. In any other mix of cases it counts unless it follows an ASCII letter, so "Mars2020rover" has none.
  - A **short code** is an S, exactly three digits and a letter, in any mix of cases, so S235b is S0235b. No ASCII letter may come just before it, and no ASCII letter or digit just after it.
  - A **further letter** comes straight after any mention, as a slash or a comma and then one ASCII letter, and names that quake of the same sol. So S0173a/b,c names three. It has to be in the case of the code's own letter, with no ASCII letter or digit just after it.
- Each mention in a post's text or a caption links to its quake. Where two codes share a letter, as in S0173S0235b, both are tags and the first has the link. A short code there links from its digits.
- Enter under "Also about" picks the first quake that's offered, and never sends the form. A whole code, in any mix of cases, comes first, even if it's picked already or isn't in the catalog. Then come matches by code, and then by summary, newest first, up to 30 in all. Text that starts with an S and a digit, and matches no code, finds no summaries either.
- While "Also about" holds anything but spaces, nothing is saved, and the form says to pick a quake or clear the field. If a reload or a preview empties the field, a notice quotes what it held.

Writing and changing posts:
- A title has up to 150 characters, and a post up to 10,000, as plain text. A post may add up to four figures to its text. Each is a PNG or a JPEG of up to 5,000,000 bytes, by its first bytes and never its name, with a file name of up to 200 characters and a plain-text caption of up to 500 that isn't blank. A file that doesn't fit stays in the form, and the whole post is refused, with the reason, until it's removed.
- The page asks before a post, an edit or new tags show visitors anything at once. So new tags on a post that's public already are saved with no question.
- A form has **shown** a quake from above once its forecast has named it so, which it does for those that decide the date. If a reply, its edit or its new tags would no longer wait for one, even with the same date, the next press saves nothing, names it and gives the new date. Pressing again goes ahead, but a double click doesn't.
- An unsent draft is kept on the device, with the quakes that it has shown, and both are erased when its author signs out. It loses its figures at a reload, or when its form is closed.
- An edit adds a tag for each quake that the post names, and never takes one off. Adding a figure, removing one or changing a caption is an edit too. An edited post says so, and its earlier words aren't kept. A removed figure, or a deleted post's, is gone for everyone, and so is its stored file.
- A retag or a deletion is refused if the words, figures, captions or tags of that post, or of any post below it, have changed since the screen showed them. Pressing again goes ahead.
- "Cancel" never closes a form that's being sent, whether it has a post, an edit, tags or a date. While figures are going up it stops them, and the form keeps everything and says that nothing was saved. Otherwise the form says that it's trying to stop, and then either that nothing was saved, or that it was too late. If the server never says, the form says that it may have been saved, and "Cancel" then closes it and leaves that warning on the screen.

Reading:
- Topics are listed by their latest post. For a visitor, a post counts from its public date, if that's later, even if that date was set after it had passed. The team's screens follow changes as they happen, and a visitor's catch up within a minute.
- A search has up to 200 characters. It finds the topics that have all its words, in their texts, captions, file names, tags or authors' names.
- Figures appear under the text, on white, in the order that they were added. Pressing one opens it at full size, at an address of its own, where a browser's tab gets a white page round it.
- A quake's page shows the figures of the posts that have it as a tag of their own, twelve at a time, with their total. The post that was written last comes first, for visitors too. Each figure has its caption and leads to its post, and the team sees which are held.
- A topic's **address** is "/topics/" and its id, and a post's adds "#post-" and its own id. An id is the whole run of ASCII letters and digits there, so "#post-" with no id leaves the topic's address. What comes before an address makes no difference.
- Under its text and figures, a post shows "Refers to", with a link for each of the first five addresses that lead somewhere: those in its text, and then those in each caption. A repeated address has one line, though a topic and its first post have different addresses. A mistyped id, something deleted or a post that isn't in that topic has none, and with no lines there's no heading. "Read as" shows the lines that a visitor would get on that day.

Names:
- People choose their own names, which nobody approves, and a new name appears on all their posts. A disabled scientist's posts stay. An admin whom the settings add is named Admin, or if that's taken, Admin 2 and so on.
- A new name needs a letter or a digit. It can't have a mention of a quake in it, a character that reorders its letters, or a word that mixes Latin letters with another alphabet's. Names look alike if they differ only in case, spaces, punctuation, invisible characters, or letters that pass for each other, such as I and l, rn and m, or a Latin and a Cyrillic A. Accents count, and a name that someone gives up is free for others. See the limits on names.
