// Ticking quakes in the catalog, to give them one date.
import test_tabs { BrowserTab, css }
import server/scenarios { TestClient, wait }
import ./account { signed_in }
import ./helpers/forums { unreleased_forum }
import ./helpers/quake_calls { add_dated_quake, add_quake, day }
import ./main { play }
import ./quakes
import ./state { Summary }

fn search(tab: BrowserTab, words: Str) {
  tab.type("Search", words)
  wait(1s)
}

fn count_in(tab: BrowserTab) -> Text { tab.texts(css(".tick-count")).join("") }

// Returns the quakes that the dialog lists.
fn open_dialog(tab: BrowserTab) -> List<Text> {
  tab.click("Set a date for the ticked quakes")
  tab.texts(css("dialog .quake-code"))
}

fn due_on(manager: TestClient, date: Str) -> List<Text> {
  manager.send(Server.quakes.list()).filter(it => it.release == day(date)).map(it => "{it.code}")
}

test "quakes that are ticked in several searches all get the date" with scenarios, test_tabs {
  play(() => {
    admin = unreleased_forum().admin
    add_dated_quake(admin, "S0300a", "2027-05-01")
    tab = admin.open_tab("/quakes")
    var ticked: List<Text> = ["S0173a", "S0235b", "S0240a"]
    for code in ticked {
      search(tab, code)
      tab.click("Select {code}")
    }

    unticks = each(false, true)
    if unticks {
      search(tab, ticked.remove(0))
      tab.click("Select S0173a")
    }

    search(tab, "zzz")
    counted = count_in(tab)
    expect tab.is_enabled("Set a date for the ticked quakes") and open_dialog(tab) == ticked
    expect counted == "{ticked.size} ticked in all"
    tab.type("Release date", "2027-10-01")
    tab.click("Save date")
    expect due_on(admin, "2027-10-01") == ticked and due_on(admin, "2027-05-01") == ["S0300a"]
    expect due_on(admin, "2027-04-01").size == if unticks { 1 } else { 0 }

    search(tab, "")
    expect count_in(tab) == "0 ticked in all" and tab.count(css("table input:checked")) == 0
  })
}

// ## Any steps, in any order

table Words  | typed: Str {
  everything | ""
  one        | "S0104a"
  ten        | "S011"
  windy      | "windy"
  nothing    | "zzz"
}

type Row = Int where 0 <= it < 25

type Step =
  | search(Words)
  | sort
  | turn_page
  | tick(Row)
  | tick_page
  | tick_all
  | clear
  | cancel_dialog

type Steps = List<Step> where it.size <= 12

fn code_at(index: Int) -> Text { "S0{100 + index}a" }

fn summary_at(index: Int) -> Summary {
  if index % 3 == 0 { "windy" } else { "calm" }
}

test "the ticks are just those that were made and not taken off, whatever the table has shown" (
  steps: Steps,
) with scenarios, test_tabs {
  set_time_limit(3m)
  play(() => {
    admin = signed_in("admin")
    for index in 0..28 { add_quake(admin, code_at(index), summary_at(index)) }
    tab = admin.open_tab("/quakes")
    var ticked = List<Text>(), words = Words.everything
    for step in [Step.tick(0)] + steps {
      rows = tab.texts(css("tbody .quake-code"))
      match step {
        :search(next) => {
          words = next
          search(tab, words.typed)
        }
        :sort => tab.click("Summary")
        :turn_page => for button in ["Next page", "Previous page"] {
          if tab.is_visible(button) and tab.is_enabled(button) {
            tab.click(button)
            break
          }
        }
        :tick(at) => if not rows.is_empty() {
          code = rows[at % rows.size]
          tab.click("Select {code}")
          if ticked.has(code) { ticked.retain(it => it != code) } else { ticked.push(code) }
        }
        :tick_page => if not rows.is_empty() {
          tab.click("Select all rows shown")
          were_all_ticked = rows.all(code => ticked.has(code))
          ticked.retain(code => not rows.has(code))
          if not were_all_ticked { ticked.extend(rows) }
        }
        :tick_all => {
          var found = List<Text>()
          for index in 0..28 {
            if "{code_at(index)} {summary_at(index)}".contains(words.typed) {
              found.push(code_at(index))
            }
          }

          if not ticked.is_empty() and not found.all(code => ticked.has(code)) {
            tab.click("Select all {found.size}")
            ticked = Set.of(ticked + found).keys()
          }
        }
        :clear => if not ticked.is_empty() {
          tab.click("Clear selection")
          ticked.clear()
        }
        :cancel_dialog => if not ticked.is_empty() {
          expect open_dialog(tab) == ticked.sorted()
          tab.click("Cancel")
          ticked.clear()
        }
      }

      wait(1s)
      expect tab.is_disabled("Set a date for the ticked quakes") == ticked.is_empty()
      expect tab.texts(css("tbody tr:has(input:checked) .quake-code"))
        == tab.texts(css("tbody .quake-code")).filter(code => ticked.has(code))
    }

    if not ticked.is_empty() {
      expect count_in(tab) == "{ticked.size} ticked in all" and open_dialog(tab) == ticked.sorted()
    }
  })
}

test "a click with Shift ticks a run, and a quake that's removed loses its tick"
    with scenarios, test_tabs {
  play(() => {
    admin = signed_in("admin")
    for index in 0..5 { add_quake(admin, code_at(index)) }
    tab = admin.open_tab("/quakes")
    tab.click("Select S0103a")
    tab.key_down("shift")
    tab.click("Select S0101a")
    tab.key_up("shift")
    admin.send(Server.quakes.remove("S0102a"))
    wait(3s)
    expect open_dialog(tab) == ["S0101a", "S0103a"]
  })
}
