// The forms that edit, retag and delete a post.
import calls { Edit }
import test_tabs { css, open_tab }
import server/scenarios { anonymous, wait }
import ./account { joined, signed_in }
import ./helpers/form_steps { choose_for, forecast_in }
import ./helpers/forums { unreleased_catalog }
import ./helpers/post_calls { reply, start_topic }
import ./helpers/quake_calls { add_dated_quake, set_date }
import ./helpers/reads { is_hidden, saved_in, shown, texts_in }
import ./main { play }
import ./posts { Wording }

test "an author is told when an edit would hold their public post back" with scenarios, test_tabs {
  play(() => {
    ann = joined("ann")
    add_dated_quake(signed_in("admin"), "S0002a", "2027-03-02")
    topic = start_topic(ann, "Wind", "A gust")
    tab = ann.open_tab("/topics/{topic}")
    choose_for(tab, "ann", "Edit")
    tab.type("Title", "Not wind, but S0002a")
    expect forecast_in(tab)
      == ["Opens to visitors on Mar 2, 2027, tomorrow", "It waits for S0002a."]
    tab.click("Save")
    expect tab.texts(css("h1")) == ["Not wind, but S0002a"] and tab.has_text(css(".post"), "edited")
    expect is_hidden(topic)
  })
}

test "an edit that visitors would read at once is saved only when its author agrees"
    with scenarios, test_tabs {
  play(() => {
    ann = joined("ann")
    add_dated_quake(signed_in("admin"), "S0001a", "2027-03-01")
    topic = start_topic(ann, each("Wind", "S0001a"), "A gust")
    tab = ann.open_tab("/topics/{topic}")
    choose_for(tab, "ann", "Edit")
    tab.type("Text", "It hid last night's big one")
    tab.click("Save")
    expect texts_in(anonymous(), topic) == ["A gust"]
    tab.click("Go back")
    expect texts_in(ann, topic) == ["A gust"] and tab.value("Text") == "It hid last night's big one"

    tab.click("Save")
    tab.click("Make it public")
    expect texts_in(anonymous(), topic) == ["It hid last night's big one"]
  })
}

test "an edit's forecast counts the post above, the tags that stay, and the new text"
    with scenarios, test_tabs {
  play(() => {
    ann = joined("ann")
    topic = start_topic(signed_in("admin"), "S0001a", "top")
    _ = reply(ann, topic, "Like S0002a")
    tab = ann.open_tab("/topics/{topic}")
    choose_for(tab, "ann", "Edit")
    tab.type("Text", "No, like S0003a")
    expect forecast_in(tab)[1] == "It waits for S0002a, S0003a, and S0001a (from a post above)."
    tab.click("Save")
    expect texts_in(ann, topic) == ["top", "No, like S0003a"]
  })
}

test "a retag's forecast counts the post above, and the codes in a title or a text"
    with scenarios, test_tabs {
  play(() => {
    (admin, ann) = (signed_in("admin"), joined("ann"))
    topic = start_topic(admin, "S0001a", "top", picked: ["S0009z"])
    _ = reply(ann, topic, "Like S0002a", picked: ["S0008z"])
    (author, reason) = each(
      ("Admin", "It waits for S0001a."),
      ("ann", "It waits for S0002a, S0001a (from a post above), and S0009z (from a post above)."),
    )

    tab = admin.open_tab("/topics/{topic}")
    choose_for(tab, author, "Change tags")
    tab.click(css(".chip-remove"))
    expect forecast_in(tab) == ["Held for the team, with no date yet", reason]
  })
}

test "an edit doesn't overwrite one from another device unasked" with scenarios, test_tabs {
  play(() => {
    ann = joined("ann")
    topic = start_topic(ann, "S1300a", "first")
    (laptop, phone) =
      (ann.open_tab("/topics/{topic}"), ann.open_tab("/topics/{topic}", browser: "phone"))
    for (tab, text) in [(laptop, "from the laptop"), (phone, "from the phone")] {
      choose_for(tab, "ann", "Edit")
      tab.type("Text", text)
    }

    laptop.click("Save")
    wait(3s)
    phone.click("Save")
    expect phone.has_text(css("form"), "while you were editing")
    expect texts_in(ann, topic) == ["from the laptop"]
  })
}

test "a manager takes a wrong tag off, and confirms that the post becomes public"
    with scenarios, test_tabs {
  play(() => {
    ann = joined("ann")
    topic = start_topic(ann, "Wind", "A gust", picked: ["S1300a"])
    tab = signed_in("admin").open_tab("/topics/{topic}")
    tab.click("More for ann's post")
    expect tab.texts(css("[role=menuitem]")) == ["Change tags", "Delete"]
    tab.click("Change tags")
    tab.click(css(".chip-remove"))
    tab.click("Save tags")
    tab.click("Go back")
    expect is_hidden(topic)

    tab.click("Save tags")
    tab.click("Make it public")
    expect tab.texts(css(".opening")) == ["Public"] and texts_in(anonymous(), topic) == ["A gust"]
  })
}

test "new tags for a post that's public already are saved with no question"
    with scenarios, test_tabs {
  play(() => {
    (admin, ann) = (unreleased_catalog(), joined("ann"))
    set_date(admin, "S0173a", "2027-03-01")
    topic = start_topic(ann, "Wind", "top")
    tab = ann.open_tab("/topics/{topic}")
    choose_for(tab, "ann", "Change tags")
    tab.type("Also about", "S0173a")
    tab.click("S0173a Near Cerberus")
    tab.click("Save tags")
    expect not tab.is_visible(css("dialog"))
    expect saved_in(anonymous(), topic) == ["top S0173a 2027-03-01"]
  })
}

test "a manager who agrees to open a post is stopped by a new title or reply"
    with scenarios, test_tabs {
  play(() => {
    ann = joined("ann")
    topic = start_topic(ann, "Wind", "A gust", picked: ["S1300a"])
    _ = reply(joined("bo"), topic, "Yes")
    tab = signed_in("admin").open_tab("/topics/{topic}")
    choose_for(tab, "ann", "Change tags")
    tab.click(css(".chip-remove"))
    tab.click("Save tags")

    if each(true, false) {
      was = Wording { title: "Wind", text: "A gust" }
      retitling = Edit.of(was, Wording { ..was, title: "No, a magnitude 4.7" })
      _ = ann.send(Server.posts.revise(topic, :undated, retitling))
    } else {
      _ = reply(ann, topic, "No, a magnitude 4.7")
    }

    wait(5s)
    tab.click("Make it public")
    expect is_hidden(topic)
    expect tab.has_text(css("dialog form"), "has changed since you opened it")

    tab.click("Save tags")
    tab.click("Make it public")
    expect open_tab("/topics/{topic}", browser: "visitor").screen().contains("magnitude 4.7")
  })
}

test "the tags' dialog takes off just what its user does, however the post is edited meanwhile"
    with scenarios, test_tabs {
  play(() => {
    ann = joined("ann")
    was = Wording { title: "S1300a", text: "S1301a" }
    topic = start_topic(ann, "S1300a", "S1301a", picked: ["S1302a", "S1303a"])
    tab = signed_in("admin").open_tab("/topics/{topic}")
    choose_for(tab, "ann", "Change tags")
    var kept: List<Text> = ["S1300a", "S1301a", "S1302a", "S1303a"]
    if each(false, true) {
      tab.click("Remove: S1303a")
      kept.truncate(3)
    }

    now = Wording { title: each("S1300a", "Wind"), text: each("Big", "S1302a", "S1300a S1301a") }
    _ = ann.send(Server.posts.revise(topic, :undated, Edit.of(was, now)))
    wait(5s)
    tab.click("Save tags")
    expect tab.has_text(css("dialog form"), "has changed since you opened it")
    tab.click("Save tags")
    expect not tab.is_visible("Save tags")
    expect shown(ann, topic, now.text).tags.map(tag => "{tag.code}") == kept
  })
}

test "an author deletes a reply and then their topic, which others can't"
    with scenarios, test_tabs {
  play(() => {
    (ann, bo) = (joined("ann"), joined("bo"))
    topic = start_topic(ann, "Wind", "top")
    _ = reply(bo, topic, "oops")
    (anns, bos) = (ann.open_tab("/topics/{topic}"), bo.open_tab("/topics/{topic}"))
    expect not anns.is_visible("More for bo's post")
    choose_for(bos, "bo", "Delete")
    bos.click("Delete it")
    expect bos.texts(css(".post-text")) == ["top"]

    anns.reload()
    choose_for(anns, "ann", "Delete")
    anns.click("Delete it")
    expect anns.address() == "/" and anns.is_visible("Nobody has started a topic yet.")
  })
}
