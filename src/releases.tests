// A scene starts on March 1, 2027, just after 09:00 UTC.
import tasks
import test_tabs { css, open_tab }
import server/scenarios { anonymous, kill, start, wait }
import ./account { joined, signed_in }
import ./helpers/forums { set_up_catalog, staggered_topic }
import ./helpers/plot_files { arrivals, bytes_of, png }
import ./helpers/post_calls { adding, reply, start_topic }
import ./helpers/quake_calls { add_dated_quake, add_quake, day, plan_of, set_date }
import ./helpers/reads { addresses, is_hidden, is_missing, pictures, shown, texts_in }
import ./main { play }
import ./people { invited }
import ./posts { NewPost }
import ./quakes
import ./threads

test "each post opens at midnight UTC on the latest date in its chain" with scenarios {
  play(() => {
    topic = staggered_topic(signed_in("admin"), joined("ann"))
    wait(14h + 58m)
    expect texts_in(anonymous(), topic) == ["top", "beside"]
    wait(3m)
    expect texts_in(anonymous(), topic) == ["top", "second", "untagged", "beside"]

    // A date that passes while the server is down counts too.
    kill()
    wait(24h)
    start([])
    expect texts_in(anonymous(), topic) == ["top", "second", "third", "early", "untagged", "beside"]
  })
}

test "a plan counts the posts that a date would open, hide or move" with scenarios {
  play(() => {
    admin = signed_in("admin")
    _ = staggered_topic(admin, admin)
    (code, date, effect) = each(
      ("S0002a", "2027-03-01", (2, 0, 0)),
      ("S0002a", "2027-03-03", (0, 0, 2)),
      ("S0002a", "9999-12-31", (0, 0, 4)),
      ("S0003a", "2027-01-01", (0, 0, 2)),
      ("S0001a", "2027-03-02", (0, 2, 0)),
      ("S0001a", "", (0, 2, 4)),
    )
    planned = plan_of(admin, code, date)
    expect (planned.opened, planned.hidden, planned.moved) == effect
  })
}

test "taking a release back hides its posts again" with scenarios {
  play(() => {
    admin = signed_in("admin")
    topic = staggered_topic(admin, admin)
    set_date(admin, "S0001a", each("2027-03-02", ""))
    expect is_hidden(topic)
    expect anonymous().send(Server.quakes.list()).is_empty()
  })
}

test "a release isn't saved if it would open a post that the manager wasn't told of"
    with scenarios {
  play(() => {
    (admin, ann) = (signed_in("admin"), joined("ann"))
    topic = staggered_topic(admin, ann)
    seen = Seen.of(plan_of(admin, "S0002a", "2027-03-01"))
    _ = reply(ann, topic, "More on S0002a")
    expect admin.send(Server.releases.set_dates(seen)) fails e and e.message.contains("meanwhile")
    expect texts_in(anonymous(), topic) == ["top", "beside"]
  })
}

test "a date isn't saved if it would open or hide a figure that the manager wasn't told of"
    with scenarios {
  play(() => {
    admin = set_up_catalog()
    (code, was, to) = each(("S0235b", "2999-06-01", "2027-03-01"), ("S0173a", "2027-02-01", ""))
    topic = start_topic(admin, "Wind", "top")
    _ = reply(admin, topic, code)
    seen = Seen.of(plan_of(admin, Code(code), to))
    _ = admin.send(adding(shown(admin, topic, code), [png("a.png")], :on(day(was))))
    expect admin.send(Server.releases.set_dates(seen)) fails e and e.message.contains("meanwhile")
  })
}

test "of two managers who move one date at once, only one succeeds" with scenarios {
  play(() => {
    managers = [signed_in("admin"), invited("mia", :manager).0]
    add_dated_quake(managers[0], "S0001a", "2027-04-01")
    plans = ["2027-05-01", "2027-06-01"].map(date => plan_of(managers[0], "S0001a", date))
    simulate(only: [], () => {
      replies = tasks.map_index(2, i => {
        managers[i].post_call(Server.releases.set_dates(Seen.of(plans[i])))
      })

      expect replies.count(answer => answer.status() == 200) == 1
      winner = replies.find_where(answer => answer.status() == 200) else never
      expect managers[0].send(Server.quakes.list())[0].release == plans[winner].to
    })
  })
}

test "a release and a reply that race never open the reply by surprise" with scenarios {
  play(() => {
    (admin, ann) = (signed_in("admin"), joined("ann"))
    add_dated_quake(admin, "S0001a", "2027-04-01")
    topic = start_topic(ann, "S0001a", "top")
    racers = [
      admin.new_call(Server.releases.set_dates(Seen.of(plan_of(admin, "S0001a", "2027-03-01")))),
      ann.new_call(Server.posts.add(topic, :on(day("2027-04-01")), [], NewPost {
        text: "private",
      })),
    ]

    first = each(0, 1)
    simulate(only: [], () => {
      replies = tasks.map_index(2, i => racers[(first + i) % 2].send())
      expect replies.count(answer => answer.status() == 200) == 1
      expect not anonymous().post_call(Server.threads.get(topic)).body.contains("private")
    })
  })
}

test "only a manager can see a plan or set a date, and only for a known quake" with scenarios {
  play(() => {
    (admin, ann) = (signed_in("admin"), joined("ann"))
    add_quake(admin, "S0001a")
    setting = Server.releases.set_dates(Seen.of(plan_of(admin, "S0001a", "2027-03-01")))
    expect plan_of(ann, "S0001a", "2027-03-01") fails e and e.kind is :forbidden
    expect ann.send(setting) fails e and e.kind is :forbidden
    expect anonymous().send(setting) fails e and e.kind is :signed_out
    expect set_date(admin, "S0009a", "2027-03-01") fails e
      and e.message == "S0009a isn't in the catalog."
  })
}

test "a manager sees what a batch's date would do, and releases it" with scenarios, test_tabs {
  play(() => {
    admin = signed_in("admin")
    topic = staggered_topic(admin, admin)
    tab = admin.open_tab("/quakes")
    tab.click("Select S0002a")
    tab.click("Select S0003a")
    tab.click("Set a date for the ticked quakes")
    expect tab.texts(css("dialog .quake-chip small")) == ["· Mar 2, 2027", "· Mar 3, 2027"]
    expect tab.is_visible("Hold with no date")
    tab.type("Release date", "2027-03-03")
    expect tab.texts(css(".effect p")) == ["2 posts will get a different public date."]
    tab.type("Release date", "2027-03-01")
    expect tab.texts(css(".effect p")) == ["4 posts will open to visitors at once."]
    tab.click("Release now")

    expect texts_in(anonymous(), topic).size == 6
    expect open_tab("/quakes").texts(css("tbody td:nth-child(3)"))[0] == "Dec 1, 2026"
    expect open_tab("/quakes").texts(css("tbody td:last-child"))
      == ["Mar 1, 2027", "Mar 1, 2027", "Feb 1, 2027"]
  })
}

test "a manager is warned of what taking a release back would hide" with scenarios, test_tabs {
  play(() => {
    admin = signed_in("admin")
    _ = staggered_topic(admin, admin)
    tab = admin.open_tab("/quakes/S0001a")
    tab.click("Set date")
    expect tab.texts(css(".effect p")) == ["No post's public date will change."]
    tab.type("Release date", "")
    expect tab.texts(css(".effect p")) == [
      "2 posts that visitors can read now will be hidden.",
      "4 posts will get a different public date.",
    ]
    tab.click("Hold with no date")
    expect tab.texts(css(".stats dd")).last() == "No date yet"
  })
}

test "a date's effect counts figures, and isn't saved if one has been added meanwhile"
    with scenarios, test_tabs {
  play(() => {
    (admin, bo) = (set_up_catalog(), joined("bo"))
    topic = start_topic(joined("ann"), "Clear arrivals", "See the plots", plots: arrivals())
    _ = reply(bo, topic, "Mine", plots: [png("3.png")])
    tab = admin.open_tab("/quakes/S0235b")
    tab.click("Set date")
    tab.type("Release date", "2027-03-01")
    expect tab.texts(css(".effect p")) == ["2 posts will get a different public date."]

    tab.click("Cancel")
    tab.visit("/quakes")
    tab.click("Select S0173b")
    tab.click("Select S0235b")
    tab.click("Set a date for the ticked quakes")
    tab.type("Release date", "2027-03-01")
    expect tab.texts(css(".effect p")) == ["2 posts and 3 figures will open to visitors at once."]

    _ = bo.send(adding(shown(bo, topic, "Mine"), [png("4.png")], :on(day("2999-06-01"))))
    wait(each(0s, 10s))
    tab.click("Release now")
    wait(20s)
    expect tab.has_text(css("dialog form"), "has changed")
    expect tab.texts(css(".effect p")) == ["2 posts and 4 figures will open to visitors at once."]
    expect addresses(admin, topic).all(address => is_missing(anonymous(), address))

    tab.click("Release now")
    expect pictures(anonymous(), addresses(anonymous(), topic))
      == bytes_of(arrivals() + [png("3.png"), png("4.png")])

    tab.visit("/quakes/S0235b")
    tab.click("Set date")
    tab.type("Release date", "2999-06-01")
    expect tab.texts(css(".effect p"))
      == ["2 posts and 4 figures that visitors can read now will be hidden."]
  })
}
