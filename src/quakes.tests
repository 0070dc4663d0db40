import test_tabs { css, open_tab }
import server/scenarios { TestClient, anonymous, wait }
import ./account { joined, signed_in }
import ./helpers/forums { staggered_topic }
import ./helpers/post_calls { start_topic }
import ./helpers/quake_calls { add_dated_quake, add_quake, details_with, set_date }
import ./main { play }
import ./people { invited }
import ./state { Summary }

test "a manager adds a quake, which the team sees and visitors don't" with scenarios, test_tabs {
  play(() => {
    tab = signed_in("admin").open_tab("/quakes")
    tab.click("Add a quake")
    tab.type("Code", "s1222A")
    tab.type("Recorded on", "2027-02-04")
    tab.type("Magnitude", "4.7")
    tab.type("Summary", "The big one")
    tab.click("Add to the catalog")

    row = joined("ann").open_tab("/quakes").texts(css("tbody td"))
    expect row == ["S1222a", "The big one", "Feb 4, 2027", "4.7", "No date yet"]
    expect open_tab("/quakes").is_visible("No quakes have been released yet.")
  })
}

test "a code that's malformed or taken is explained" with scenarios, test_tabs {
  play(() => {
    admin = signed_in("admin")
    add_quake(admin, "S1222a")
    tab = admin.open_tab("/quakes")
    tab.click("Add a quake")
    tab.type("Recorded on", "2027-02-04")
    tab.type("Code", "1222")
    tab.click("Add to the catalog")
    expect tab.is_visible("Write a quake's code like S0173a.")
    tab.type("Code", "S1222A")
    tab.click("Add to the catalog")
    expect tab.is_visible("S1222a is already in the catalog.")
  })
}

test "neither a scientist nor a visitor can add a quake" with scenarios, test_tabs {
  play(() => {
    ann = joined("ann")
    expect not ann.open_tab("/quakes").is_visible("Add a quake")
    expect add_quake(ann, "S1222a") fails e and e.kind is :forbidden
    expect add_quake(anonymous(), "S1222a") fails e and e.kind is :signed_out
  })
}

test "a quake's screen has its topics, and for the team, how its date has moved"
    with scenarios, test_tabs {
  play(() => {
    (admin, (mia, _)) = (signed_in("admin"), invited("mia", :manager))
    _ = staggered_topic(admin, admin)
    _ = start_topic(admin, "Core", "S0001a and S0002a")
    _ = start_topic(admin, "Wind", "Gusts")
    for date in ["", "2027-02-15", "2027-02-15"] { set_date(mia, "S0001a", date) }

    team = joined("ann").open_tab("/quakes/S0001a")
    expect team.texts(css(".stats dd")) == ["Dec 1, 2026", "3.1", "Feb 15, 2027"]
    expect team.texts(css(".topic h3")) == ["Core", "Crust"]
    expect team.texts(css(".history span"))
      == ["Set to Feb 15, 2027", "Feb 1, 2027 taken away", "Set to Feb 1, 2027"]
    expect team.texts(css(".history small")) == ["mia, now", "mia, now", "Admin, now"]
    expect not team.is_visible("Edit") and not team.is_visible("Set date")

    expect open_tab("/quakes/S0001a").texts(css(".topic h3")) == ["Crust"]
    expect anonymous().send(Server.quakes.get("S0001a")).history.is_empty()
  })
}

test "to a visitor, an unreleased quake is the same as an unknown one" with scenarios, test_tabs {
  play(() => {
    add_dated_quake(signed_in("admin"), "S0002a", "2027-03-02")
    tab = open_tab(each("/quakes/S0002a", "/quakes/S0009z"))
    expect tab.texts(css("h1")) == ["No released quake has that code."]
  })
}

// What S0001a's own screen and the list give as its details.
fn first_details(reader: TestClient) -> List<Details?> {
  [reader.send(Server.quakes.get("S0001a")).details, reader.send(Server.quakes.list())[0].details]
}

test "visitors read a summary only while every quake that it names is released" with scenarios {
  play(() => {
    admin = signed_in("admin")
    summary = Summary("S0001a is the twin of s0002A, the M4.7")
    (whole, blank) = (some(details_with(summary)), some(details_with("")))
    add_quake(admin, "S0001a", summary: summary)
    set_date(admin, "S0001a", "2027-02-01")
    expect first_details(anonymous()) == [blank, blank]

    add_dated_quake(admin, "S0002a", "2027-03-02")
    expect first_details(anonymous()) == [blank, blank]
    expect first_details(joined("ann")) == [whole, whole]

    wait(15h)
    expect first_details(anonymous()) == [whole, whole]
    set_date(admin, "S0002a", each("", "2027-03-03"))
    expect first_details(anonymous()) == [blank, blank]
  })
}

test "an edit that names a held quake takes a summary off the visitors' page"
    with scenarios, test_tabs {
  play(() => {
    admin = signed_in("admin")
    add_dated_quake(admin, "S0001a", "2027-02-01")
    add_dated_quake(admin, "S0002a", "2027-03-02")
    tab = admin.open_tab("/quakes/S0001a")
    tab.click("Edit")
    tab.type("Summary", "Twin of S0002a, the M4.7")
    tab.click("Save")
    expect tab.is_visible("Twin of S0002a, the M4.7")

    visitor = open_tab(each("/quakes", "/quakes/S0001a"), browser: "visitor")
    expect visitor.is_visible("S0001a") and not visitor.received_text().contains("Twin")
  })
}

test "a manager corrects a quake without touching its date" with scenarios, test_tabs {
  play(() => {
    admin = signed_in("admin")
    add_dated_quake(admin, "S0002a", "2027-03-02")
    tab = admin.open_tab("/quakes/S0002a")
    tab.click("Edit")
    tab.type("Magnitude", "31")
    tab.click("Save")
    expect tab.is_visible("Enter a magnitude from -5 to 12, like 3.7.")
    tab.type("Magnitude", "")
    tab.click("Save")
    expect tab.texts(css(".stats dd")) == ["Dec 1, 2026", "Unknown", "Mar 2, 2027"]
  })
}

test "a quake is removed only by a manager, and only while it has no date"
    with scenarios, test_tabs {
  play(() => {
    (admin, ann) = (signed_in("admin"), joined("ann"))
    add_dated_quake(admin, "S0002a", "2027-03-02")
    expect admin.send(Server.quakes.remove("S0002a")) fails e
      and e.message.contains("has a release date")
    set_date(admin, "S0002a", "")

    details = copy ann.send(Server.quakes.list())[0].details
    expect ann.send(Server.quakes.amend("S0002a", Edit.of(details, details))) fails e
      and e.kind is :forbidden
    expect ann.send(Server.quakes.remove("S0002a")) fails e and e.kind is :forbidden

    tab = admin.open_tab("/quakes/S0002a")
    tab.click("Remove")
    tab.click("Remove it")
    expect tab.is_visible("Add to catalog") and ann.send(Server.quakes.list()).is_empty()
  })
}
