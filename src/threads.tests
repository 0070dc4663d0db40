// Reading a topic, through the page.
import test_tabs { css, open_tab }
import server/scenarios { wait }
import ./account { joined, sign_in_by_form, signed_in }
import ./helpers/forums { staggered_topic }
import ./helpers/post_calls { reply, start_topic }
import ./helpers/quake_calls { add_dated_quake, set_date }
import ./helpers/reads { texts_in }
import ./main { play }
import ./people { invited }

test "the team sees every post's date, and what it waits for" with scenarios, test_tabs {
  play(() => {
    ann = joined("ann")
    tab = ann.open_tab("/topics/{staggered_topic(signed_in("admin"), ann)}")
    expect tab.is_visible("6 posts, 4 held back")
    expect tab.texts(css(".post-text")) == ["top", "second", "third", "early", "untagged", "beside"]

    (second, third) = ("Opens Mar 2, 2027", "Opens Mar 3, 2027")
    expect tab.texts(css(".opening")) == ["Public", second, third, third, second, "Public"]
    expect tab.texts(css(".from-above")) == [
      "Waits for S0002a, from above",
      "Waits for S0002a and S0003a, from above",
      "Waits for S0002a, from above",
    ]
  })
}

test "each post shows whom it answers, how deep it is and whether it's held"
    with scenarios, test_tabs {
  play(() => {
    (admin, ann, bo) = (signed_in("admin"), joined("ann"), joined("bo"))
    add_dated_quake(admin, "S0001a", "2027-03-01")
    add_dated_quake(admin, "S0002a", "2027-03-02")
    topic = start_topic(ann, "Crust", "s0001A <b>")
    _ = reply(admin, reply(bo, topic, "S0002a"), "below")
    tab = ann.open_tab("/topics/{topic}")
    expect tab.texts(css(".byline strong")) == ["ann", "bo", "Admin"]
    expect tab.texts(css(".byline a:not(.post-time)")) == ["to ann", "to bo"]
    expect tab.texts(css(".post:not(.held) .post-text")) == ["s0001A <b>"]
    expect tab.texts(css(".quake-chip.warning .quake-code")) == ["S0002a"]
    expect (tab.attribute(css(".thread > li:last-child"), "style") else "").contains("2")
    tab.click(css(".post-text a", text: "s0001A"))
    expect tab.address() == "/quakes/S0001a"
  })
}

test "a visitor's page has only what's public, and gains the rest when it opens"
    with scenarios, test_tabs {
  play(() => {
    (admin, bo) = (signed_in("admin"), joined("bolivar"))
    topic = staggered_topic(admin, admin)
    _ = reply(bo, topic, "A secret about S0003a")
    tab = open_tab("/topics/{topic}")
    expect tab.texts(css(".post-text")) == ["top", "beside"] and tab.is_visible("2 posts")
    expect not tab.is_visible("Reply to Admin")
    expect not tab.received_text().contains(each("bolivar", "A secret", "S0003a"))

    set_date(admin, "S0003a", "2027-03-01")
    wait(61s)
    expect tab.texts(css(".post-text")) == ["top", "beside", "A secret about S0003a"]
  })
}

test "a scientist previews a topic as visitors will see it on each date" with scenarios, test_tabs {
  play(() => {
    (admin, ann) = (signed_in("admin"), joined("ann"))
    topic = staggered_topic(admin, ann)
    tab = ann.open_tab("/topics/{topic}")
    expect tab.texts(css(".previews button"))
      == ["The team", "A visitor today", "A visitor on Mar 2, 2027", "A visitor on Mar 3, 2027"]

    tab.click(css(".thread > li:first-child button", text: "Reply"))
    tab.click("A visitor today")
    expect tab.texts(css(".post-text")) == ["top", "beside"] and tab.is_visible("2 posts")
    expect not tab.is_visible("Your reply")
    tab.click("A visitor on Mar 2, 2027")
    expect tab.texts(css(".post-text")) == ["top", "second", "untagged", "beside"]
    expect open_tab(tab.address(), browser: "visitor").texts(css(".post-text")) == ["top", "beside"]

    tab.visit("/topics/{start_topic(ann, "S1300a", "top")}")
    tab.click("A visitor today")
    expect tab.is_visible("Visitors can't tell that this topic exists.")
  })
}

test "a scientist who follows a link to a hidden topic can sign in there"
    with scenarios, test_tabs {
  play(() => {
    tab = open_tab("/topics/{start_topic(joined("ann"), "S1300a", "top")}")
    expect tab.is_visible("There's no topic to show here.")
    tab.click("I'm on the team")
    sign_in_by_form(tab, "ann", "a-password")
    expect tab.texts(css(".post-text")) == ["top"]
  })
}

test "a scientist who is disabled loses sight of hidden posts, even in an open tab"
    with scenarios, test_tabs {
  play(() => {
    (admin, (ann, ann_id)) = (signed_in("admin"), invited("ann"))
    topic = staggered_topic(admin, ann)
    tab = ann.open_tab("/topics/{topic}")
    admin.send(Server.people.set_disabled(ann_id, true))
    _ = reply(admin, topic, "News of S0003a")
    wait(1m)
    expect not tab.is_visible("second") and not tab.received_text().contains("News of")
    expect texts_in(ann, topic) == ["top", "beside"]
  })
}
