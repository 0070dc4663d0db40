import test_tabs { css, open_tab }
import server/scenarios { TestClient, anonymous, wait }
import ./account { joined, signed_in }
import ./helpers/forums { staggered_topic, unreleased_catalog }
import ./helpers/post_calls { reply, start_topic }
import ./helpers/quake_calls { add_dated_quake }
import ./helpers/reads { titles }
import ./main { play }
import ./state { Title }

// Beside "Crust", this has "Wind", which is all public, and "Core", which is all held back. The
// last thing that happens is Bo's hidden reply in "Crust".
fn three_topics(admin: TestClient, ann: TestClient, bo: TestClient) {
  crust = staggered_topic(admin, ann)
  wait(1m)
  _ = start_topic(ann, "Wind", "Gusts at the café")
  wait(1m)
  _ = start_topic(bo, "Core", "A shadow in S0002a")
  wait(1m)
  _ = reply(bo, crust, "Olivine, by S0003a")
}

test "the team's front page counts every post, and a visitor's only public ones"
    with scenarios, test_tabs {
  play(() => {
    ann = joined("ann")
    three_topics(signed_in("admin"), ann, joined("bo"))

    team = ann.open_tab("/")
    expect team.texts(css(".topic h3")) == ["Crust", "Core", "Wind"]
    expect team.texts(css(".tally")) == ["7 posts, 5 held back", "1 post, 1 held back", "1 post"]
    expect team.texts(css(".opening")) == ["Public", "Opens Mar 2, 2027", "Public"]
    expect team.texts(css(".news"))[0] == "Started by ann · latest by bo now"
    expect team.texts(css(".release-day strong")) == ["Mar 2, 2027", "Mar 3, 2027"]
    expect team.texts(css(".release-day a")) == ["S0002a", "S0003a"]

    visitor = open_tab("/")
    expect visitor.texts(css(".topic h3")) == ["Wind", "Crust"]
    expect visitor.texts(css(".tally")) == ["1 post", "2 posts"]
    expect visitor.texts(css(".news"))[1] == "Started by ann · latest by ann 3 minutes ago"
    expect visitor.texts(css(".quake-code")) == ["S0001a", "S0001a"]
  })
}

test "a release brings its topics to the top for visitors" with scenarios, test_tabs {
  play(() => {
    (admin, ann) = (signed_in("admin"), joined("ann"))
    add_dated_quake(admin, "S0002a", "2027-03-02")
    _ = start_topic(ann, "Core", "A shadow in S0002a")
    _ = start_topic(ann, "Wind", "Gusts")
    wait(17h)
    expect titles(ann) == ["Wind", "Core"]
    expect open_tab("/").texts(css(".news"))
      == ["Started by ann · opened 2 hours ago", "Started by ann · 17 hours ago"]
  })
}

test "a quake that's released today is among the latest, and not those to come"
    with scenarios, test_tabs {
  play(() => {
    admin = signed_in("admin")
    add_dated_quake(admin, "S0001a", "2027-02-01")
    add_dated_quake(admin, "S0002a", "2027-03-01")
    add_dated_quake(admin, "S0003a", "2027-03-02")
    expect admin.open_tab("/").texts(css(".release-day a")) == ["S0003a"]
    expect open_tab("/").texts(css(".release-day a")) == ["S0002a", "S0001a"]
  })
}

test "the front page shows five of a topic's quakes, and the next four days of releases"
    with scenarios, test_tabs {
  play(() => {
    admin = unreleased_catalog()
    tags = List.filled_by(7, i => Code("S040{i}a"))
    add_dated_quake(admin, tags[0], "2027-05-01")
    add_dated_quake(admin, tags[1], "2027-06-01")
    for code in tags[2..] { add_dated_quake(admin, code, "2027-08-01") }
    _ = start_topic(admin, "A swarm", "top", picked: tags)

    tab = joined("ann").open_tab("/")
    expect tab.texts(css(".topic .quake-code"))
      == ["S0400a", "S0401a", "S0402a", "S0403a", "S0404a"]
    expect tab.is_visible("and 2 more") and tab.texts(css("aside h2")) == ["Coming releases"]
    expect tab.texts(css(".release-day strong"))
      == ["Apr 1, 2027", "May 1, 2027", "Jun 1, 2027", "Jul 1, 2027"]
  })
}

test "a search needs every word, and looks only in what the person may read" with scenarios {
  play(() => {
    ann = joined("ann")
    three_topics(signed_in("admin"), ann, joined("bo"))
    expect titles(ann, Search { words: " OLIVINE  crust" }) == ["Crust"]
    expect titles(ann, Search { words: "olivine gusts" }) == []
    expect titles(ann, Search { words: "s0002a" }) == ["Crust", "Core"]
    expect titles(ann, Search { words: "bo" }) == ["Crust", "Core"]
    expect titles(ann, Search { words: "s0001a" }) == ["Crust"]
    expect titles(ann, Search { quake: "S0003a" }) == ["Crust"]
    expect titles(anonymous(), Search { words: "cafe" }) == ["Wind"]
    for words in ["olivine", "bo", "s0002a"] { expect titles(anonymous(), Search { words }) == [] }
    expect titles(anonymous(), Search { quake: "S0003a" }) == []
    expect titles(anonymous(), Search { shelf: :held }) == []
  })
}

test "a search can be longer than any title, but not long enough to stall the server"
    with scenarios {
  play(() => {
    title = "é ".repeat(75)
    _ = start_topic(joined("ann"), Title(title), "top")
    (size, status) = each((200, 200), (201, 400), (100_000, 400))
    answer =
      anonymous().post("/_calls/topics/list", `{"search":{"words":"` + title.pad_end(size) + `"}}`)
    expect answer.status() == status and answer.body.contains(title) == (status == 200)
  })
}

test "a scientist narrows the list to what's public, held back or theirs"
    with scenarios, test_tabs {
  play(() => {
    ann = joined("ann")
    three_topics(signed_in("admin"), ann, joined("bo"))
    tab = ann.open_tab("/")
    tab.click("Public")
    expect tab.texts(css(".topic h3")) == ["Crust", "Wind"]
    tab.click("Held back")
    expect tab.texts(css(".topic h3")) == ["Crust", "Core"]
    tab.click("Mine")
    expect tab.texts(css(".topic h3")) == ["Crust", "Wind"]
    tab.type("Search", "shadow")
    wait(1s)
    expect tab.is_visible("No topic matches.")
  })
}

test "the second page starts where the first ends, and a hidden topic takes no place"
    with scenarios, test_tabs {
  play(() => {
    ann = joined("ann")
    for number in 1..=22 {
      _ = start_topic(ann, "{number}", if number == 9 { "S0001a" } else { "Hi" })
    }

    expect titles(ann).last() == "3" and titles(ann, Search { page: Int.max_value() }) == ["2", "1"]
    expect titles(ann, Search { page: -1 }) == titles(ann)

    tab = open_tab("/")
    expect tab.texts(css(".topic h3")).last() == "2"
    tab.click("Next page")
    expect tab.texts(css(".topic h3")) == ["1"]
  })
}

test "an empty forum says so" with scenarios, test_tabs {
  play(() => {
    expect open_tab("/").has_text(css(".empty"), "Nothing is public yet.")
    expect joined("ann").open_tab("/").is_visible("Nobody has started a topic yet.")
  })
}

test "the search box takes just as much as the server does" with scenarios, test_tabs {
  play(() => {
    size = open_tab("/").attribute("Search", "maxlength")?.to_int() else panic("it has no limit")
    expect SearchWords.of("q".repeat(size)) is not none
    expect SearchWords.of("q".repeat(size + 1)) is none
  })
}
