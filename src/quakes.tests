import test_tabs { css, open_tab }
import server/scenarios { TestClient, anonymous }
import ./account { joined, signed_in }
import ./main { play }

pub fn day(text: Str) -> time.Date { time.Date.parse(text) else panic("not a date: {text}") }

pub fn add_quake(manager: TestClient, code: Str) {
  details = Details { recorded_on: day("2026-12-01"), magnitude: 3.1, summary: "Near Cerberus" }
  manager.send(Server.quakes.add(code, details))
}

test "a manager adds a quake, which the team sees and visitors don't" with scenarios, test_tabs {
  play(() => {
    tab = signed_in("admin").open_tab("/quakes")
    tab.click("Add a quake")
    tab.type("Code", "s1222A")
    tab.type("Recorded on", "2027-02-04")
    tab.type("Magnitude", "4.7")
    tab.type("Summary", "The big one")
    tab.click("Add to the catalog")

    row = joined("ann").open_tab("/quakes").texts(css("tbody td"))
    expect row == ["S1222a", "The big one", "Feb 4, 2027", "4.7", "No date yet"]
    expect open_tab("/quakes").is_visible("No quakes have been released yet.")
  })
}

test "a code that's malformed or taken is explained" with scenarios, test_tabs {
  play(() => {
    admin = signed_in("admin")
    add_quake(admin, "S1222a")
    tab = admin.open_tab("/quakes")
    tab.click("Add a quake")
    tab.type("Recorded on", "2027-02-04")
    tab.type("Code", "1222")
    tab.click("Add to the catalog")
    expect tab.is_visible("Write a quake's code like S0173a.")
    tab.type("Code", "S1222A")
    tab.click("Add to the catalog")
    expect tab.is_visible("S1222a is already in the catalog.")
  })
}

test "neither a scientist nor a visitor can add a quake" with scenarios, test_tabs {
  play(() => {
    ann = joined("ann")
    expect not ann.open_tab("/quakes").is_visible("Add a quake")
    expect add_quake(ann, "S1222a") fails e and e.kind is :forbidden
    expect add_quake(anonymous(), "S1222a") fails e and e.kind is :signed_out
  })
}
