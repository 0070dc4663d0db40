// Reading a topic and replying to it, through the page.
import calls { Edit }
import test_tabs { css, open_tab }
import server/scenarios { anonymous, becomes_true, wait }
import ./account { joined, sign_in_by_form, signed_in }
import ./helpers/form_steps { choose_for, forecast_in }
import ./helpers/forums { staggered_topic }
import ./helpers/post_calls { reply, seen, start_topic }
import ./helpers/quake_calls { add_dated_quake, set_date }
import ./helpers/reads { is_hidden, texts_in }
import ./main { play }
import ./people { invited }
import ./posts
import ./posts { Wording }

test "the team sees every post's date, and what it waits for" with scenarios, test_tabs {
  play(() => {
    ann = joined("ann")
    tab = ann.open_tab("/topics/{staggered_topic(signed_in("admin"), ann)}")
    expect tab.is_visible("6 posts, 4 held back")
    expect tab.texts(css(".post-text")) == ["top", "second", "third", "early", "untagged", "beside"]

    (second, third) = ("Opens Mar 2, 2027", "Opens Mar 3, 2027")
    expect tab.texts(css(".opening")) == ["Public", second, third, third, second, "Public"]
    expect tab.texts(css(".from-above")) == [
      "Waits for S0002a, from above",
      "Waits for S0002a and S0003a, from above",
      "Waits for S0002a, from above",
    ]
  })
}

test "each post shows whom it answers, how deep it is and whether it's held"
    with scenarios, test_tabs {
  play(() => {
    (admin, ann, bo) = (signed_in("admin"), joined("ann"), joined("bo"))
    add_dated_quake(admin, "S0001a", "2027-03-01")
    add_dated_quake(admin, "S0002a", "2027-03-02")
    topic = start_topic(ann, "Crust", "s0001A <b>")
    _ = reply(admin, reply(bo, topic, "S0002a"), "below")
    tab = ann.open_tab("/topics/{topic}")
    expect tab.texts(css(".byline strong")) == ["ann", "bo", "Admin"]
    expect tab.texts(css(".byline a:not(.post-time)")) == ["to ann", "to bo"]
    expect tab.texts(css(".post:not(.held) .post-text")) == ["s0001A <b>"]
    expect tab.texts(css(".quake-chip.warning .quake-code")) == ["S0002a"]
    expect (tab.attribute(css(".thread > li:last-child"), "style") else "").contains("2")
    tab.click(css(".post-text a", text: "s0001A"))
    expect tab.address() == "/quakes/S0001a"
  })
}

test "a visitor's page has only what's public, and gains the rest when it opens"
    with scenarios, test_tabs {
  play(() => {
    (admin, bo) = (signed_in("admin"), joined("bolivar"))
    topic = staggered_topic(admin, admin)
    _ = reply(bo, topic, "A secret about S0003a")
    tab = open_tab("/topics/{topic}")
    expect tab.texts(css(".post-text")) == ["top", "beside"] and tab.is_visible("2 posts")
    expect not tab.is_visible("Reply to Admin")
    expect not tab.received_text().contains(each("bolivar", "A secret", "S0003a"))

    set_date(admin, "S0003a", "2027-03-01")
    wait(61s)
    expect tab.texts(css(".post-text")) == ["top", "beside", "A secret about S0003a"]
  })
}

test "a scientist sees a reply's date change as they write it" with scenarios, test_tabs {
  play(() => {
    (admin, ann) = (signed_in("admin"), joined("ann"))
    add_dated_quake(admin, "S0001a", "2027-03-04")
    add_dated_quake(admin, "S0002a", "2027-06-01")
    topic = start_topic(admin, "S0001a", "top")
    tab = ann.open_tab("/topics/{topic}")
    tab.click("Reply to Admin")
    expect forecast_in(tab)
      == ["Opens to visitors on Mar 4, 2027, in 3 days", "It waits for S0001a (from a post above)."]

    tab.type("Your reply", "Like s0009z")
    expect forecast_in(tab) == ["Held for the team, with no date yet", "It waits for S0009z."]

    tab.type("Your reply", "Like the deep one")
    tab.type("Also about", "S0002")
    tab.click("S0002a Near Cerberus")
    expect forecast_in(tab)
      == ["Opens to visitors on Jun 1, 2027, in 3 months", "It waits for S0002a."]

    expect tab.is_visible("Tagged with S0002a")
    tab.click("Post to the team")
    expect tab.texts(css(".opening")) == ["Opens Mar 4, 2027", "Opens Jun 1, 2027"]
    expect not tab.is_visible("Your reply")
  })
}

test "a new topic's forecast follows the codes in both its title and its text"
    with scenarios, test_tabs {
  play(() => {
    admin = signed_in("admin")
    add_dated_quake(admin, "S0001a", "2027-03-04")
    add_dated_quake(admin, "S0002a", "2027-06-01")
    tab = admin.open_tab("/new")
    tab.type("First post", "S0001a again")
    tab.type("Title", "A twin")
    expect forecast_in(tab)
      == ["Opens to visitors on Mar 4, 2027, in 3 days", "It waits for S0001a."]

    tab.type("Title", "A twin of S0002a")
    expect forecast_in(tab)
      == ["Opens to visitors on Jun 1, 2027, in 3 months", "It waits for S0002a."]
    expect tab.is_visible("Tagged with S0001a and S0002a")
    tab.click("Post to the team")
    expect tab.texts(css(".opening")) == ["Opens Jun 1, 2027"]
  })
}

test "a reply about a released quake is posted only when its author agrees"
    with scenarios, test_tabs {
  play(() => {
    admin = signed_in("admin")
    add_dated_quake(admin, "S0001a", "2027-03-01")
    topic = start_topic(admin, "S0001a", "top")
    tab = admin.open_tab("/topics/{topic}")
    tab.click("Reply to Admin")
    tab.type("Your reply", "Like last night's")
    tab.click("Post publicly")
    tab.click("Go back")
    expect texts_in(admin, topic) == ["top"]

    tab.click("Post publicly")
    tab.click("Make it public")
    expect texts_in(anonymous(), topic) == ["top", "Like last night's"]
  })
}

test "an author is still asked if their quake was released while they wrote"
    with scenarios, test_tabs {
  play(() => {
    admin = signed_in("admin")
    add_dated_quake(admin, "S0001a", "2027-03-02")
    topic = start_topic(admin, "S0001a", "top")
    wait(14h + 50m)
    tab = admin.open_tab("/topics/{topic}")
    tab.click("Reply to Admin")
    tab.type("Your reply", "A wild guess")
    wait(11m)
    tab.click(css(".composer button.primary"))
    expect texts_in(anonymous(), topic) == ["top"]
    tab.click("Make it public")
    expect texts_in(anonymous(), topic) == ["top", "A wild guess"]
  })
}

test "a topic that would be public at once is posted only when its author agrees"
    with scenarios, test_tabs {
  play(() => {
    tab = joined("ann").open_tab("/new")
    tab.type("Title", "Welcome")
    tab.type("First post", "Hello, all")
    expect forecast_in(tab) == ["Public at once", "No quake is tagged here or in a post above."]
    tab.click("Post publicly")
    tab.click("Go back")
    expect tab.address() == "/new" and tab.value("First post") == "Hello, all"

    tab.click("Post publicly")
    tab.click("Make it public")
    expect open_tab(tab.address()).texts(css(".post-text")) == ["Hello, all"]
  })
}

test "a reply isn't posted if its quake is released while it's on its way"
    with scenarios, test_tabs {
  play(() => {
    admin = signed_in("admin")
    add_dated_quake(admin, "S0001a", "2027-06-01")
    topic = start_topic(admin, "S0001a", "top")
    tab = joined("ann").open_tab("/topics/{topic}")
    tab.click("Reply to Admin")
    tab.type("Your reply", "A wild guess")
    tab.set_network(:late_request(2s))
    tab.click("Post to the team")
    set_date(admin, "S0001a", "2027-03-01")

    expect becomes_true(20s, () => tab.has_text(css("form"), "has just changed"))
    expect tab.value("Your reply") == "A wild guess" and tab.is_visible("Post publicly")
    expect texts_in(anonymous(), topic) == ["top"]
  })
}

test "a reply isn't posted if the quake above is swapped for another while it's on its way"
    with scenarios, test_tabs {
  play(() => {
    ann = joined("ann")
    topic = start_topic(ann, "The big one", "top", picked: ["S1300a"])
    tab = joined("bo").open_tab("/topics/{topic}")
    tab.click("Reply to ann")
    tab.type("Your reply", "It's a 4.7")
    expect forecast_in(tab)[1] == "It waits for S1300a (from a post above)."
    tab.set_network(:late_request(2s))
    tab.click("Post to the team")
    ann.send(Server.posts.retag(seen(reads.shown(ann, topic, "top")), :undated, ["S1299a"]))
    wait(20s)

    add_dated_quake(signed_in("admin"), "S1299a", "2027-03-01")
    expect texts_in(anonymous(), topic) == ["top"]
    expect tab.has_text(css("form"), "has just changed") and tab.value("Your reply") == "It's a 4.7"
  })
}

test "a reply is posted once, whatever the network does, and others see it come"
    with scenarios, test_tabs {
  play(() => {
    admin = signed_in("admin")
    address = "/topics/{start_topic(admin, "S0001a", "top")}"
    (watcher, tab) = (admin.open_tab(address), joined("ann").open_tab(address))
    tab.click("Reply to Admin")
    tab.type("Your reply", "once")
    tab.set_network(each(:lost_request(1), :lost_reply(1), :repeat(5s)))
    tab.click("Post to the team")
    wait(45s)
    expect watcher.texts(css(".post-text")) == ["top", "once"]
  })
}

test "a draft keeps its picked quakes through a reload" with scenarios, test_tabs {
  play(() => {
    tab = joined("ann").open_tab("/new")
    tab.type("Title", "Last night's big one")
    tab.type("Also about", "s1300a")
    tab.click("S1300a (not in the catalog yet)")
    wait(5s)
    tab.reload()
    expect tab.value("Title") == "Last night's big one"
    expect forecast_in(tab) == ["Held for the team, with no date yet", "It waits for S1300a."]
  })
}

test "an unsent reply isn't lost to a reload" with scenarios, test_tabs {
  play(() => {
    ann = joined("ann")
    tab = ann.open_tab("/topics/{start_topic(ann, "S1300a", "top")}")
    tab.click("Reply to ann")
    tab.type("Your reply", "Half a thought")
    wait(5s)
    tab.reload()
    tab.click("Reply to ann")
    expect tab.value("Your reply") == "Half a thought"
  })
}

test "an unsent draft is erased when its author signs out" with scenarios, test_tabs {
  play(() => {
    tab = joined("ann").open_tab("/new")
    tab.type("Title", "S1300a was an impact")
    wait(5s)
    tab.reload()
    expect tab.value("Title") == "S1300a was an impact"

    tab.click("Sign out")
    tab.visit("/new")
    sign_in_by_form(tab, "ann", "a-password")
    expect tab.value("Title") == "" and not tab.screen().contains("S1300a")
  })
}

test "a visitor who asks to start a topic is asked to sign in" with scenarios, test_tabs {
  play(() => { expect open_tab("/new").is_visible("Sign in") })
}

test "a scientist previews a topic as visitors will see it on each date" with scenarios, test_tabs {
  play(() => {
    (admin, ann) = (signed_in("admin"), joined("ann"))
    topic = staggered_topic(admin, ann)
    tab = ann.open_tab("/topics/{topic}")
    expect tab.texts(css(".previews button"))
      == ["The team", "A visitor today", "A visitor on Mar 2, 2027", "A visitor on Mar 3, 2027"]

    tab.click(css(".thread > li:first-child button", text: "Reply"))
    tab.click("A visitor today")
    expect tab.texts(css(".post-text")) == ["top", "beside"] and tab.is_visible("2 posts")
    expect not tab.is_visible("Your reply")
    tab.click("A visitor on Mar 2, 2027")
    expect tab.texts(css(".post-text")) == ["top", "second", "untagged", "beside"]
    expect open_tab(tab.address(), browser: "visitor").texts(css(".post-text")) == ["top", "beside"]

    tab.visit("/topics/{start_topic(ann, "S1300a", "top")}")
    tab.click("A visitor today")
    expect tab.is_visible("Visitors can't tell that this topic exists.")
  })
}

test "a scientist who follows a link to a hidden topic can sign in there"
    with scenarios, test_tabs {
  play(() => {
    tab = open_tab("/topics/{start_topic(joined("ann"), "S1300a", "top")}")
    expect tab.is_visible("There's no topic to show here.")
    tab.click("I'm on the team")
    sign_in_by_form(tab, "ann", "a-password")
    expect tab.texts(css(".post-text")) == ["top"]
  })
}

test "a scientist who is disabled loses sight of hidden posts, even in an open tab"
    with scenarios, test_tabs {
  play(() => {
    (admin, (ann, ann_id)) = (signed_in("admin"), invited("ann"))
    topic = staggered_topic(admin, ann)
    tab = ann.open_tab("/topics/{topic}")
    admin.send(Server.people.set_disabled(ann_id, true))
    _ = reply(admin, topic, "News of S0003a")
    wait(1m)
    expect not tab.is_visible("second") and not tab.received_text().contains("News of")
    expect texts_in(ann, topic) == ["top", "beside"]
  })
}

// ## Changing a post

test "an author is told when an edit would hold their public post back" with scenarios, test_tabs {
  play(() => {
    ann = joined("ann")
    add_dated_quake(signed_in("admin"), "S0002a", "2027-03-02")
    topic = start_topic(ann, "Wind", "A gust")
    tab = ann.open_tab("/topics/{topic}")
    choose_for(tab, "ann", "Edit")
    tab.type("Title", "Not wind, but S0002a")
    expect forecast_in(tab)
      == ["Opens to visitors on Mar 2, 2027, tomorrow", "It waits for S0002a."]
    tab.click("Save")
    expect tab.texts(css("h1")) == ["Not wind, but S0002a"] and tab.has_text(css(".post"), "edited")
    expect is_hidden(topic)
  })
}

test "an edit that visitors would read at once is saved only when its author agrees"
    with scenarios, test_tabs {
  play(() => {
    ann = joined("ann")
    add_dated_quake(signed_in("admin"), "S0001a", "2027-03-01")
    topic = start_topic(ann, each("Wind", "S0001a"), "A gust")
    tab = ann.open_tab("/topics/{topic}")
    choose_for(tab, "ann", "Edit")
    tab.type("Text", "It hid last night's big one")
    tab.click("Save")
    expect texts_in(anonymous(), topic) == ["A gust"]
    tab.click("Go back")
    expect texts_in(ann, topic) == ["A gust"] and tab.value("Text") == "It hid last night's big one"

    tab.click("Save")
    tab.click("Make it public")
    expect texts_in(anonymous(), topic) == ["It hid last night's big one"]
  })
}

test "an edit's forecast counts the post above, the tags that stay, and the new text"
    with scenarios, test_tabs {
  play(() => {
    ann = joined("ann")
    topic = start_topic(signed_in("admin"), "S0001a", "top")
    _ = reply(ann, topic, "Like S0002a")
    tab = ann.open_tab("/topics/{topic}")
    choose_for(tab, "ann", "Edit")
    tab.type("Text", "No, like S0003a")
    expect forecast_in(tab)[1] == "It waits for S0002a, S0003a, and S0001a (from a post above)."
    tab.click("Save")
    expect texts_in(ann, topic) == ["top", "No, like S0003a"]
  })
}

test "a retag's forecast counts the post above, and the codes in a title or a text"
    with scenarios, test_tabs {
  play(() => {
    (admin, ann) = (signed_in("admin"), joined("ann"))
    topic = start_topic(admin, "S0001a", "top", picked: ["S0009z"])
    _ = reply(ann, topic, "Like S0002a", picked: ["S0008z"])
    (author, reason) = each(
      ("Admin", "It waits for S0001a."),
      ("ann", "It waits for S0002a, S0001a (from a post above), and S0009z (from a post above)."),
    )

    tab = admin.open_tab("/topics/{topic}")
    choose_for(tab, author, "Change tags")
    tab.click(css(".chip-remove"))
    expect forecast_in(tab) == ["Held for the team, with no date yet", reason]
  })
}

test "an edit doesn't overwrite one from another device unasked" with scenarios, test_tabs {
  play(() => {
    ann = joined("ann")
    topic = start_topic(ann, "S1300a", "first")
    (laptop, phone) =
      (ann.open_tab("/topics/{topic}"), ann.open_tab("/topics/{topic}", browser: "phone"))
    for (tab, text) in [(laptop, "from the laptop"), (phone, "from the phone")] {
      choose_for(tab, "ann", "Edit")
      tab.type("Text", text)
    }

    laptop.click("Save")
    wait(3s)
    phone.click("Save")
    expect phone.has_text(css("form"), "while you were editing")
    expect texts_in(ann, topic) == ["from the laptop"]
  })
}

test "a manager takes a wrong tag off, and confirms that the post becomes public"
    with scenarios, test_tabs {
  play(() => {
    ann = joined("ann")
    topic = start_topic(ann, "Wind", "A gust", picked: ["S1300a"])
    tab = signed_in("admin").open_tab("/topics/{topic}")
    tab.click("More for ann's post")
    expect tab.texts(css("[role=menuitem]")) == ["Change tags", "Delete"]
    tab.click("Change tags")
    tab.click(css(".chip-remove"))
    tab.click("Save tags")
    tab.click("Go back")
    expect is_hidden(topic)

    tab.click("Save tags")
    tab.click("Make it public")
    expect tab.texts(css(".opening")) == ["Public"] and texts_in(anonymous(), topic) == ["A gust"]
  })
}

test "a manager who agrees to open a post is stopped by a new title or reply"
    with scenarios, test_tabs {
  play(() => {
    ann = joined("ann")
    topic = start_topic(ann, "Wind", "A gust", picked: ["S1300a"])
    _ = reply(joined("bo"), topic, "Yes")
    tab = signed_in("admin").open_tab("/topics/{topic}")
    choose_for(tab, "ann", "Change tags")
    tab.click(css(".chip-remove"))
    tab.click("Save tags")

    if each(true, false) {
      was = Wording { title: "Wind", text: "A gust" }
      retitling = Edit.of(was, Wording { ..was, title: "No, a magnitude 4.7" })
      _ = ann.send(Server.posts.revise(topic, :undated, retitling))
    } else {
      _ = reply(ann, topic, "No, a magnitude 4.7")
    }

    wait(5s)
    tab.click("Make it public")
    expect is_hidden(topic)
    expect tab.has_text(css("dialog form"), "has changed since you opened it")

    tab.click("Save tags")
    tab.click("Make it public")
    expect open_tab("/topics/{topic}", browser: "visitor").screen().contains("magnitude 4.7")
  })
}

test "the tags' dialog takes off just what its user does, however the post is edited meanwhile"
    with scenarios, test_tabs {
  play(() => {
    ann = joined("ann")
    was = Wording { title: "S1300a", text: "S1301a" }
    topic = start_topic(ann, "S1300a", "S1301a", picked: ["S1302a", "S1303a"])
    tab = signed_in("admin").open_tab("/topics/{topic}")
    choose_for(tab, "ann", "Change tags")
    var kept: List<Text> = ["S1300a", "S1301a", "S1302a", "S1303a"]
    if each(false, true) {
      tab.click("Remove: S1303a")
      kept.truncate(3)
    }

    now = Wording { title: each("S1300a", "Wind"), text: each("Big", "S1302a", "S1300a S1301a") }
    _ = ann.send(Server.posts.revise(topic, :undated, Edit.of(was, now)))
    wait(5s)
    tab.click("Save tags")
    expect tab.has_text(css("dialog form"), "has changed since you opened it")
    tab.click("Save tags")
    expect not tab.is_visible("Save tags")
    expect reads.shown(ann, topic, now.text).tags.map(tag => "{tag.code}") == kept
  })
}

test "an author deletes a reply and then their topic, which others can't"
    with scenarios, test_tabs {
  play(() => {
    (ann, bo) = (joined("ann"), joined("bo"))
    topic = start_topic(ann, "Wind", "top")
    _ = reply(bo, topic, "oops")
    (anns, bos) = (ann.open_tab("/topics/{topic}"), bo.open_tab("/topics/{topic}"))
    expect not anns.is_visible("More for bo's post")
    choose_for(bos, "bo", "Delete")
    bos.click("Delete it")
    expect bos.texts(css(".post-text")) == ["top"]

    anns.reload()
    choose_for(anns, "ann", "Delete")
    anns.click("Delete it")
    expect anns.address() == "/" and anns.is_visible("Nobody has started a topic yet.")
  })
}
