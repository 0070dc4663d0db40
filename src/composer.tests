// The form for a new topic or a reply.
import test_tabs { css, open_tab }
import server/scenarios { anonymous, becomes_true, wait }
import ./account { joined, sign_in_by_form, signed_in }
import ./helpers/form_steps { forecast_in }
import ./helpers/post_calls { seen, start_topic }
import ./helpers/quake_calls { add_dated_quake, set_date }
import ./helpers/reads { shown, texts_in }
import ./main { play }
import ./posts

test "a scientist sees a reply's date change as they write it" with scenarios, test_tabs {
  play(() => {
    (admin, ann) = (signed_in("admin"), joined("ann"))
    add_dated_quake(admin, "S0001a", "2027-03-04")
    add_dated_quake(admin, "S0002a", "2027-06-01")
    topic = start_topic(admin, "S0001a", "top")
    tab = ann.open_tab("/topics/{topic}")
    tab.click("Reply to Admin")
    expect forecast_in(tab)
      == ["Opens to visitors on Mar 4, 2027, in 3 days", "It waits for S0001a (from a post above)."]

    tab.type("Your reply", "Like s0009z")
    expect forecast_in(tab) == ["Held for the team, with no date yet", "It waits for S0009z."]

    tab.type("Your reply", "Like the deep one")
    tab.type("Also about", "S0002")
    tab.click("S0002a Near Cerberus")
    expect forecast_in(tab)
      == ["Opens to visitors on Jun 1, 2027, in 3 months", "It waits for S0002a."]

    expect tab.is_visible("Tagged with S0002a")
    tab.click("Post to the team")
    expect tab.texts(css(".opening")) == ["Opens Mar 4, 2027", "Opens Jun 1, 2027"]
    expect not tab.is_visible("Your reply")
  })
}

test "a new topic's forecast follows the codes in both its title and its text"
    with scenarios, test_tabs {
  play(() => {
    admin = signed_in("admin")
    add_dated_quake(admin, "S0001a", "2027-03-04")
    add_dated_quake(admin, "S0002a", "2027-06-01")
    tab = admin.open_tab("/new")
    tab.type("First post", "S0001a again")
    tab.type("Title", "A twin")
    expect forecast_in(tab)
      == ["Opens to visitors on Mar 4, 2027, in 3 days", "It waits for S0001a."]

    tab.type("Title", "A twin of S0002a")
    expect forecast_in(tab)
      == ["Opens to visitors on Jun 1, 2027, in 3 months", "It waits for S0002a."]
    expect tab.is_visible("Tagged with S0001a and S0002a")
    tab.click("Post to the team")
    expect tab.texts(css(".opening")) == ["Opens Jun 1, 2027"]
  })
}

test "a reply about a released quake is posted only when its author agrees"
    with scenarios, test_tabs {
  play(() => {
    admin = signed_in("admin")
    add_dated_quake(admin, "S0001a", "2027-03-01")
    topic = start_topic(admin, "S0001a", "top")
    tab = admin.open_tab("/topics/{topic}")
    tab.click("Reply to Admin")
    tab.type("Your reply", "Like last night's")
    tab.click("Post publicly")
    tab.click("Go back")
    expect texts_in(admin, topic) == ["top"]

    tab.click("Post publicly")
    tab.click("Make it public")
    expect texts_in(anonymous(), topic) == ["top", "Like last night's"]
  })
}

test "an author is still asked if their quake was released while they wrote"
    with scenarios, test_tabs {
  play(() => {
    admin = signed_in("admin")
    add_dated_quake(admin, "S0001a", "2027-03-02")
    topic = start_topic(admin, "S0001a", "top")
    wait(14h + 50m)
    tab = admin.open_tab("/topics/{topic}")
    tab.click("Reply to Admin")
    tab.type("Your reply", "A wild guess")
    wait(11m)
    tab.click(css(".composer button.primary"))
    expect texts_in(anonymous(), topic) == ["top"]
    tab.click("Make it public")
    expect texts_in(anonymous(), topic) == ["top", "A wild guess"]
  })
}

test "a topic that would be public at once is posted only when its author agrees"
    with scenarios, test_tabs {
  play(() => {
    tab = joined("ann").open_tab("/new")
    tab.type("Title", "Welcome")
    tab.type("First post", "Hello, all")
    expect forecast_in(tab) == ["Public at once", "No quake is tagged here or in a post above."]
    tab.click("Post publicly")
    tab.click("Go back")
    expect tab.address() == "/new" and tab.value("First post") == "Hello, all"

    tab.click("Post publicly")
    tab.click("Make it public")
    expect open_tab(tab.address()).texts(css(".post-text")) == ["Hello, all"]
  })
}

test "a reply isn't posted if its quake is released while it's on its way"
    with scenarios, test_tabs {
  play(() => {
    admin = signed_in("admin")
    add_dated_quake(admin, "S0001a", "2027-06-01")
    topic = start_topic(admin, "S0001a", "top")
    tab = joined("ann").open_tab("/topics/{topic}")
    tab.click("Reply to Admin")
    tab.type("Your reply", "A wild guess")
    tab.set_network(:late_request(2s))
    tab.click("Post to the team")
    set_date(admin, "S0001a", "2027-03-01")

    expect becomes_true(20s, () => tab.has_text(css("form"), "has just changed"))
    expect tab.value("Your reply") == "A wild guess" and tab.is_visible("Post publicly")
    expect texts_in(anonymous(), topic) == ["top"]
  })
}

test "a reply isn't posted if the quake above is swapped for another while it's on its way"
    with scenarios, test_tabs {
  play(() => {
    ann = joined("ann")
    topic = start_topic(ann, "The big one", "top", picked: ["S1300a"])
    tab = joined("bo").open_tab("/topics/{topic}")
    tab.click("Reply to ann")
    tab.type("Your reply", "It's a 4.7")
    expect forecast_in(tab)[1] == "It waits for S1300a (from a post above)."
    tab.set_network(:late_request(2s))
    tab.click("Post to the team")
    ann.send(Server.posts.retag(seen(shown(ann, topic, "top")), :undated, ["S1299a"]))
    wait(20s)

    add_dated_quake(signed_in("admin"), "S1299a", "2027-03-01")
    expect texts_in(anonymous(), topic) == ["top"]
    expect tab.has_text(css("form"), "has just changed") and tab.value("Your reply") == "It's a 4.7"
  })
}

test "a reply is posted once, whatever the network does, and others see it come"
    with scenarios, test_tabs {
  play(() => {
    admin = signed_in("admin")
    address = "/topics/{start_topic(admin, "S0001a", "top")}"
    (watcher, tab) = (admin.open_tab(address), joined("ann").open_tab(address))
    tab.click("Reply to Admin")
    tab.type("Your reply", "once")
    tab.set_network(each(:lost_request(1), :lost_reply(1), :repeat(5s)))
    tab.click("Post to the team")
    wait(45s)
    expect watcher.texts(css(".post-text")) == ["top", "once"]
  })
}

test "a draft keeps its picked quakes through a reload" with scenarios, test_tabs {
  play(() => {
    tab = joined("ann").open_tab("/new")
    tab.type("Title", "Last night's big one")
    tab.type("Also about", "s1300a")
    tab.click("S1300a (not in the catalog yet)")
    wait(5s)
    tab.reload()
    expect tab.value("Title") == "Last night's big one"
    expect forecast_in(tab) == ["Held for the team, with no date yet", "It waits for S1300a."]
  })
}

test "an unsent reply isn't lost to a reload" with scenarios, test_tabs {
  play(() => {
    ann = joined("ann")
    tab = ann.open_tab("/topics/{start_topic(ann, "S1300a", "top")}")
    tab.click("Reply to ann")
    tab.type("Your reply", "Half a thought")
    wait(5s)
    tab.reload()
    tab.click("Reply to ann")
    expect tab.value("Your reply") == "Half a thought"
  })
}

test "an unsent draft is erased when its author signs out" with scenarios, test_tabs {
  play(() => {
    tab = joined("ann").open_tab("/new")
    tab.type("Title", "S1300a was an impact")
    wait(5s)
    tab.reload()
    expect tab.value("Title") == "S1300a was an impact"

    tab.click("Sign out")
    tab.visit("/new")
    sign_in_by_form(tab, "ann", "a-password")
    expect tab.value("Title") == "" and not tab.screen().contains("S1300a")
  })
}

test "a visitor who asks to start a topic is asked to sign in" with scenarios, test_tabs {
  play(() => { expect open_tab("/new").is_visible("Sign in") })
}
