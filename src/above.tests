// A tag above that changes while a reply is being written.
import test_tabs { BrowserTab, TabStorageArea, css }
import server/scenarios { wait }
import ../share/codes { Code }
import ./account { joined }
import ./helpers/form_steps { attach, choose_for, forecast_in, refusal_in, replying }
import ./helpers/forums { unreleased_catalog, unreleased_forum }
import ./helpers/plot_files { oversized, png }
import ./helpers/post_calls { reply, retag, start_topic }
import ./helpers/quake_calls { set_date }
import ./helpers/reads { addresses, saved_in }
import ./main { play }

fn stop_for(lost: Str, opens: Str) -> Text {
  "A tag above has just changed, so nothing was saved. This reply no longer waits for {lost}, and would open {opens}. Tag it yourself if it should wait, or press again to go ahead."
}

test "a reply is stopped once if the quake above it is swapped, and keeps its words and figure"
    with scenarios, test_tabs {
  play(() => {
    ann = unreleased_forum().ann
    topic = start_topic(ann, "The deep one", "top", picked: ["S0235b"])
    tab = replying(joined("bo"), topic)
    (has_figure, is_on_its_way) = (each(false, true), each(false, true))
    if has_figure { attach(tab, [png("plot.png")]) }
    if is_on_its_way {
      tab.set_network(:late_request(1s))
      tab.click("Post to the team")
    }

    retag(ann, topic, ["S0240a"])
    wait(3s)
    if not is_on_its_way { tab.click("Post to the team") }
    expect refusal_in(tab) == stop_for("S0235b", "on Apr 1, 2027")
    expect saved_in(ann, topic).size == 1 and tab.value("Your reply") == "leaf"

    picks_it = each(false, true)
    if picks_it {
      tab.type("Also about", "S0235b")
      tab.press("enter")
      tab.click("Your reply")
    }

    wait(1s)
    tab.click("Post to the team")
    expect saved_in(ann, topic)[1..]
      == [if picks_it { "leaf S0235b 2027-07-01" } else { "leaf 2027-04-01" }]
    expect addresses(ann, topic).size == if has_figure { 1 } else { 0 }
  })
}

test "a reply further down is stopped by a swap that keeps the date, even on a double click"
    with scenarios, test_tabs {
  play(() => {
    forum = unreleased_forum()
    _ = reply(joined("bo"), forum.arrivals, "middle")
    tab = forum.ann.open_tab("/topics/{forum.arrivals}")
    tab.click("Reply to bo")
    tab.type("Your reply", "leaf")
    retag(forum.admin, forum.arrivals, ["S0240a"])
    wait(3s)
    if each(false, true) {
      tab.double_click("Post to the team")
    } else {
      tab.click("Post to the team")
    }

    wait(3s)
    expect saved_in(forum.ann, forum.arrivals).size == 2
    expect refusal_in(tab) == stop_for("S0173a", "on Apr 1, 2027")
    tab.click("Post to the team")
    expect saved_in(forum.ann, forum.arrivals).last() == "leaf 2027-04-01"
  })
}

test "a draft is stopped if the quake that it was shown has gone by the time that it's reopened"
    with scenarios, test_tabs {
  play(() => {
    (forum, bo) = (unreleased_forum(), joined("bo"))
    tab = replying(bo, forum.arrivals)
    wait(5s)
    retag(forum.ann, forum.arrivals, ["S0240a"])
    is_abandoned = each(false, true)
    if is_abandoned { tab.click("Cancel") }
    tab.reload()
    tab.click("Reply to ann")
    if is_abandoned { tab.type("Your reply", "leaf") }
    tab.click("Post to the team")
    expect refusal_in(tab) == if is_abandoned { "" } else { stop_for("S0173a", "on Apr 1, 2027") }
    expect saved_in(bo, forum.arrivals).size == if is_abandoned { 2 } else { 1 }
  })
}

test "the reason for a stop is above the button, so it isn't off a phone's screen"
    with scenarios, test_tabs {
  play(() => {
    forum = unreleased_forum()
    tab = replying(forum.ann, forum.arrivals)
    retag(forum.admin, forum.arrivals, ["S0240a"])
    wait(3s)
    tab.resize(390, 700)
    tab.click("Post to the team")
    expect 0.0 < tab.bounding_box(css(".form-error")).y < tab.bounding_box("Post to the team").y
    expect tab.bounding_box(css(".form-error")).y < tab.bounding_box(css("header nav")).y
  })
}

test "a reply is stopped for its unpicked text, its figure and its lost quake in turn, and then asks"
    with scenarios, test_tabs {
  set_time_limit(2m)
  play(() => {
    (_, ann) = (unreleased_catalog(), joined("ann"))
    topic = start_topic(ann, "The deep one", "top", picked: ["S0235b"])
    tab = replying(joined("bo"), topic)
    tab.type("Also about", "xyz")
    attach(tab, [oversized("big.png")])
    retag(ann, topic, [])
    wait(3s)
    tab.click("Post publicly")
    expect refusal_in(tab)
      == "Nothing was saved. Under “Also about”, pick a quake or clear the field."

    tab.type("Also about", "")
    tab.click("Your reply")
    tab.click("Post publicly")
    expect refusal_in(tab) == "“big.png” is over 5,000,000 bytes."

    tab.click("Remove big.png")
    tab.click("Post publicly")
    expect refusal_in(tab) == stop_for("S0235b", "at once")

    tab.click("Post publicly")
    expect tab.is_visible("Visitors will be able to read this at once")
    expect saved_in(ann, topic) == ["top public"]
    tab.click("Make it public")
    expect saved_in(ann, topic) == ["top public", "leaf public"]
  })
}

test "an edit or a retag that loses a quake on its way is refused for its date, and then stopped"
    with scenarios, test_tabs {
  play(() => {
    (forum, bo) = (unreleased_forum(), joined("bo"))
    _ = reply(bo, forum.arrivals, "old")
    (tab, button) = (bo.open_tab("/topics/{forum.arrivals}"), each("Save", "Save tags"))
    choose_for(tab, "bo", if button == "Save" { "Edit" } else { "Change tags" })
    if button == "Save" { tab.type("Text", "new") }
    tab.set_network(:late_request(1s))
    tab.click(button)
    retag(forum.admin, forum.arrivals, ["S0235b"])
    wait(5s)
    expect refusal_in(tab).starts_with("The date on which this would open has just changed")

    tab.set_network(:ok)
    tab.click(button)
    expect refusal_in(tab) == stop_for("S0173a", "on Jul 1, 2027")
    expect saved_in(bo, forum.arrivals).last() == "old 2027-07-01"
  })
}

// The keys and values of all that the page has stored on its device.
fn stored_by(tab: BrowserTab) -> Text {
  areas: List<TabStorageArea> = [:local, :session, :device, :tab, :unsent]
  areas
    .flat_map(area => tab.stored_keys(area).map(key => "{key} {tab.stored(area, key) else ""}"))
    .join(" ")
}

test "the quakes that a draft has shown are erased when its author signs out"
    with scenarios, test_tabs {
  play(() => {
    (_, ann) = (unreleased_catalog(), joined("ann"))
    tab = replying(joined("bo"), start_topic(ann, "The deep one", "top", picked: ["S0235b"]))
    tab.type("Your reply", "Half a thought")
    wait(5s)
    expect stored_by(tab).contains("Half a thought") and stored_by(tab).contains("S0235b")
    tab.click("Sign out")
    expect not stored_by(tab).contains(each("Half a thought", "S0235b"))
  })
}

type Harmless = added | moved | named

test "a reply isn't stopped by an added tag, a moved date, or losing a quake that it names"
    with scenarios, test_tabs {
  play(() => {
    (forum, change) = (unreleased_forum(), each(Harmless.all))
    if change is :named { retag(forum.ann, forum.arrivals, ["S0235b"]) }
    tab = replying(joined("bo"), forum.arrivals)
    (date, saved): (Str, Str) = match change {
      :added => {
        retag(forum.ann, forum.arrivals, ["S0173a", "S0235b"])
        ("Jul 1", "leaf 2027-07-01")
      }
      :moved => {
        set_date(forum.admin, "S0173a", "2027-05-01")
        ("May 1", "leaf 2027-05-01")
      }
      :named => {
        tab.type("Your reply", "Like S0235b")
        retag(forum.ann, forum.arrivals, [])
        ("Jul 1", "Like S0235b S0235b 2027-07-01")
      }
    }

    wait(3s)
    expect forecast_in(tab)[0].starts_with("Opens to visitors on {date}, 2027")
    tab.click("Post to the team")
    expect saved_in(forum.ann, forum.arrivals).last() == saved
  })
}

// ## Any changes, in any order

table Quake | code: Code {
  first     | "S0173a"
  second    | "S0235b"
  third     | "S0240a"
  undated   | "S0300a"
}

type Quakes = List<Quake> where it.size <= 2
type Step = set_above(Quakes) | name(Quakes) | move_to_may(Quake) | look_away(reloads: Bool) | press
type Steps = List<Step> where it.size <= 8

fn codes_of(quakes: Quakes) -> List<Code> { quakes.map(quake => copy quake.code) }

test "a reply or its edit is stopped just when it has lost a quake that its form showed from above" (
  is_edit: Bool,
  at_first: Quakes,
  steps: Steps,
) with scenarios, test_tabs {
  set_time_limit(3m)
  play(() => {
    forum = unreleased_forum()
    (admin, topic, bo) = (forum.admin, forum.arrivals, joined("bo"))
    var above = codes_of(at_first), named = List<Code>(), shown = List<Code>()
    retag(admin, topic, above)
    if is_edit { _ = reply(bo, topic, "old") }
    (tab, field) = (bo.open_tab("/topics/{topic}"), if is_edit { "Text" } else { "Your reply" })
    if is_edit { choose_for(tab, "bo", "Edit") } else { tab.click("Reply to ann") }
    tab.type(field, "leaf")

    for step in steps + [Step.press, Step.press] {
      for quake in Quake.all {
        is_shown = forecast_in(tab)[1].contains("{quake.code} (from a post above)")
        if is_shown and not shown.has(quake.code) { shown.push(quake.code) }
      }

      match step {
        :set_above(quakes) => {
          above = codes_of(quakes)
          retag(admin, topic, above)
        }
        :name(quakes) => {
          named = codes_of(quakes)

          // Typing would show a forecast for each key, which this test doesn't read.
          tab.press_in(field, "ctrl+a")
          tab.paste(field, "leaf {named.join(" ")}")
        }
        :move_to_may(quake) => if quake is not :undated {
          set_date(admin, quake.code, "2027-05-01")
        }

        // Only a new reply has a draft to come back to.
        :look_away(reloads) => if not is_edit {
          tab.click("Quakes")
          if reloads { tab.reload() }
          tab.back()
          tab.click("Reply to ann")
        }
        :press => {
          lost = shown.filter(code => not above.has(code) and not named.has(code))
          tab.click(css(".composer button.primary"))
          if tab.is_visible("Make it public") { tab.click("Make it public") }
          is_saved = saved_in(bo, topic).any(post => post.starts_with("leaf"))
          expect is_saved == lost.is_empty()
          if is_saved { return }

          expect Quake.all.all(it => refusal_in(tab).contains(it.code) == lost.has(it.code))
          shown.retain(code => not lost.has(code))
        }
      }

      wait(3s)
    }

    panic("a second press goes ahead")
  })
}

test "a reply's new tags are stopped once if it has lost the quake that took their place"
    with scenarios, test_tabs {
  play(() => {
    (forum, bo) = (unreleased_forum(), joined("bo"))
    retag(forum.ann, forum.arrivals, ["S0235b"])
    _ = reply(bo, forum.arrivals, "leaf", picked: ["S0235b"])
    tab = bo.open_tab("/topics/{forum.arrivals}")
    choose_for(tab, "bo", "Change tags")
    tab.click("Remove: S0235b")
    expect forecast_in(tab)[1] == "It waits for S0235b (from a post above)."
    retag(forum.admin, forum.arrivals, ["S0300a"])
    wait(3s)
    tab.click("Save tags")
    expect refusal_in(tab) == stop_for("S0235b", "on a date that isn't set yet")
    expect saved_in(bo, forum.arrivals).last() == "leaf S0235b undated"
    tab.click("Save tags")
    expect saved_in(bo, forum.arrivals).last() == "leaf undated"
  })
}
