// Ticking quakes in the catalog, to give them one date.
import test_tabs { BrowserTab, css }
import server/scenarios { TestClient, wait }
import ./main { play }
import ./quakes { add_quake, day }
import ./releases { add_dated_quake }
import ./spring { spring }

fn search(tab: BrowserTab, words: Str) {
  tab.type("Search", words)
  wait(1s)
}

fn count_in(tab: BrowserTab) -> Text { tab.texts(css(".tick-count")).join("") }

// Returns the quakes that the dialog lists.
fn open_dialog(tab: BrowserTab) -> List<Text> {
  tab.click("Set a date for the ticked quakes")
  tab.texts(css("dialog .quake-code"))
}

fn due_on(manager: TestClient, date: Str) -> List<Text> {
  manager.send(Server.quakes.list()).filter(it => it.release == day(date)).map(it => "{it.code}")
}

test "quakes that are ticked in several searches all get the date" with scenarios, test_tabs {
  play(() => {
    admin = spring().admin
    add_dated_quake(admin, "S0300a", "2027-05-01")
    tab = admin.open_tab("/quakes")
    var ticked: List<Text> = ["S0173a", "S0235b", "S0240a"]
    for code in ticked {
      search(tab, code)
      tab.click("Select {code}")
    }

    unticks = each(false, true)
    if unticks {
      search(tab, ticked.remove(0))
      tab.click("Select S0173a")
    }

    search(tab, "zzz")
    counted = count_in(tab)
    expect tab.is_enabled("Set a date for the ticked quakes") and open_dialog(tab) == ticked
    expect counted == "{ticked.size} ticked in all"
    tab.type("Release date", "2027-10-01")
    tab.click("Save date")
    expect due_on(admin, "2027-10-01") == ticked and due_on(admin, "2027-05-01") == ["S0300a"]
    expect due_on(admin, "2027-04-01").size == if unticks { 1 } else { 0 }

    search(tab, "")
    expect count_in(tab) == "0 ticked in all" and tab.count(css("table input:checked")) == 0
  })
}
