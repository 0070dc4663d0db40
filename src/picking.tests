// Tagging a quake by hand, under "Also about".
import test_tabs { BrowserTab, css }
import server/scenarios { wait }
import ./figure_screens { attach }
import ./figures { png }
import ./main { play }
import ./spring { choose_for, is_public, replying, saved_in, spring }

const pick_or_clear = "Nothing was saved. Under “Also about”, pick a quake or clear the field."

fn says_to_pick(tab: BrowserTab) -> Bool { tab.screen().contains(pick_or_clear) }

// ## Text that isn't picked

test "a post is refused until the quake that's typed has been picked" with scenarios, test_tabs {
  play(() => {
    (forum, field) = (spring(), each("Your reply", "First post"))
    tab = if field == "Your reply" {
      replying(forum.ann, forum.arrivals)
    } else {
      forum.ann.open_tab("/new")
    }

    if field == "First post" { tab.type("Title", "Like S0173a") }
    if each(false, true) { attach(tab, [png("plot.png")]) }
    tab.type("Also about", "S0235b")
    tab.type(field, "A deep one")
    for _ in 0..2 {
      tab.click("Post to the team")
      expect says_to_pick(tab)
      expect tab.value("Also about") == "S0235b" and tab.value(field) == "A deep one"
      expect forum.ann.open_tab("/").texts(css(".topic h3")) == ["Wind noise", "Clear arrivals"]
    }

    tab.type("Also about", "S0235b")
    tab.click("S0235b Near Cerberus")
    tab.click("Post to the team")
    expect tab.texts(css(".opening")).last() == "Opens Jul 1, 2027"
    expect tab.texts(css(".thread > li:last-child .quake-code")).last() == "S0235b"
  })
}

test "tags aren't saved until the quake that's typed has been picked" with scenarios, test_tabs {
  play(() => {
    forum = spring()
    tab = forum.ann.open_tab("/topics/{forum.wind}")
    choose_for(tab, "ann", "Change tags")
    tab.type("Also about", "S0235b")
    tab.click(css("dialog h2"))
    tab.click("Save tags")
    expect tab.has_text(css("dialog form"), pick_or_clear) and tab.value("Also about") == "S0235b"

    tab.type("Also about", "S0235b")
    tab.click("S0235b Near Cerberus")
    tab.click("Save tags")
    expect not tab.is_visible("Save tags") and not is_public(forum.wind)
  })
}

test "Enter after something that isn't a code saves nothing and tags nothing"
    with scenarios, test_tabs {
  play(() => {
    forum = spring()
    tab = replying(forum.ann, forum.arrivals)
    for typed in ["S235b", "S0235b, S0240a", "xyz"] {
      tab.type("Also about", typed)
      tab.press("enter")
      expect saved_in(forum.ann, forum.arrivals).size == 1 and tab.count(css(".chip")) == 0
      tab.click("Post to the team")
      expect says_to_pick(tab) and tab.value("Also about") == typed
    }

    tab.type("Also about", each("", "   "))
    tab.click("Your reply")
    tab.click("Post to the team")
    expect saved_in(forum.ann, forum.arrivals) == ["top S0173a 2027-04-01", "leaf 2027-04-01"]
  })
}
