import test_tabs { BrowserTab, css, open_tab }
import server/scenarios { TestClient, anonymous, wait }
import ./account { joined, signed_in }
import ./helpers/forums { set_up_catalog, staggered_topic }
import ./helpers/plot_files { arrivals, png }
import ./helpers/post_calls { reply, start_topic }
import ./helpers/quake_calls { add_quake }
import ./main { play }

// Beside the staggered topic, there's another on S0002a, one on a quake that the catalog lacks, and
// a quake that nobody has discussed.
fn open_holds(admin: TestClient) -> BrowserTab {
  _ = staggered_topic(admin, admin)
  _ = start_topic(admin, "Core", "A shadow in S0002a")
  _ = start_topic(admin, "Impact", "S0009z looks like S0001a")
  add_quake(admin, "S0004a")
  admin.open_tab("/releases")
}

fn column(tab: BrowserTab, number: Int) -> List<Text> {
  tab.texts(css("tbody td:nth-child({number})"))
}

fn style_of(tab: BrowserTab, selector: Str) -> Text {
  tab.attribute(css(selector), "style") else ""
}

test "a manager sees how much each unreleased quake holds back" with scenarios, test_tabs {
  play(() => {
    tab = open_holds(signed_in("admin"))
    expect tab.texts(css(".stats dd")) == ["2", "6", "1", "4"]
    expect tab.texts(css("tbody .quake-code")) == ["S0002a", "S0003a", "S0009z", "S0004a"]
    expect column(tab, 2) == ["Mar 2, 2027", "Mar 3, 2027", "No date yet", "No date yet"]
    expect column(tab, 3) == ["5", "2", "1", "0"]
    expect column(tab, 4) == ["0", "0", "0", "0"]
    expect column(tab, 5) == ["2", "1", "1", "0"]

    // Releasing S0003a by itself would open nothing, since its posts are below one on S0002a.
    expect column(tab, 6) == ["3", "0", "1", "0"]
    expect style_of(tab, "tbody tr:first-child .bar-solid").contains("40%")
    expect style_of(tab, "tbody tr:first-child .bar-hatched").contains("60%")
  })
}

test "a topic counts once for a quake, however many of its posts are tagged"
    with scenarios, test_tabs {
  play(() => {
    admin = signed_in("admin")
    topic = start_topic(admin, "Core", "A shadow in S0002a")
    _ = reply(admin, reply(admin, topic, "S0002a again"), "Yes")
    _ = reply(admin, start_topic(admin, "Wind", "Gusts"), "They hid S0002a")
    tab = admin.open_tab("/releases")
    expect column(tab, 3) == ["4"] and column(tab, 5) == ["2"]
  })
}

test "a quake holds back the figures of its posts, and of those below" with scenarios, test_tabs {
  play(() => {
    admin = set_up_catalog()
    topic = start_topic(admin, "Clear arrivals", "See the plots", plots: arrivals())
    _ = reply(joined("bo"), topic, "Mine", plots: [png("below.png")])
    _ = start_topic(admin, "Wind", "S0173a", plots: [png("public.png")])
    tab = admin.open_tab("/releases")
    expect tab.texts(css("tbody .quake-code")) == ["S0173b", "S0235b"]
    expect column(tab, 3) == ["2", "2"] and column(tab, 4) == ["3", "3"]
  })
}

test "the timeline counts each held post once, on the day that it opens" with scenarios, test_tabs {
  play(() => {
    tab = open_holds(signed_in("admin"))
    expect tab.texts(css(".timeline strong")) == ["Mar 2, 2027", "Mar 3, 2027", "No date yet"]
    expect tab.texts(css(".timeline li > :last-child"))
      == ["3 more, making 5 of 8 public", "2 more, making 7 of 8 public", "1 post still held back"]
    expect style_of(tab, ".timeline li:nth-child(2) .bar-open").contains("62.5%")
    expect style_of(tab, ".timeline li:nth-child(2) .bar-new").contains("25%")
  })
}

test "a quake leaves the list when its date comes" with scenarios, test_tabs {
  play(() => {
    tab = open_holds(signed_in("admin"))
    tab.hide()
    wait(15h)
    tab.show()
    expect tab.texts(css(".stats dd")) == ["5", "3", "1", "3"]
    expect tab.texts(css("tbody .quake-code")) == ["S0003a", "S0009z", "S0004a"]
    expect column(tab, 6) == ["2", "1", "0"]
  })
}

test "a manager catalogs a quake that posts have named, and releases it" with scenarios, test_tabs {
  play(() => {
    tab = open_holds(signed_in("admin"))
    tab.click("Add to catalog: S0009z")
    expect tab.value("Code") == "S0009z"
    tab.type("Recorded on", "2027-02-28")
    tab.click("Add to the catalog")
    expect not open_tab("/", browser: "visitor").is_visible("Impact")

    tab.click("Set date: S0009z")
    tab.type("Release date", "2027-03-01")
    expect tab.is_visible("1 post will open to visitors at once.")
    tab.click("Release now")
    expect tab.texts(css(".stats dd")) == ["3", "5", "0", "3"]
    expect open_tab("/", browser: "visitor").is_visible("Impact")
  })
}

test "only a manager sees what's held back, even when it's nothing" with scenarios, test_tabs {
  play(() => {
    ann = joined("ann")
    expect not ann.open_tab("/").is_visible("Releases")
    expect ann.send(Server.holds.overview()) fails e and e.kind is :forbidden
    expect anonymous().send(Server.holds.overview()) fails e and e.kind is :signed_out
    expect signed_in("admin").open_tab("/releases").is_visible("Every quake is released.")
  })
}
