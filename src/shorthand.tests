// Quakes that are named in shorthand, in each place where a code counts.
import calls { Edit }
import test_tabs { BrowserTab, css }
import server/scenarios { TestClient, anonymous }
import ../share/codes { Code }
import ../share/opening { Opening }
import ./account { joined, signed_in }
import ./helpers/form_steps { choose_for, forecast_in, waits_for_june }
import ./helpers/forums { set_up_catalog }
import ./helpers/post_calls { reply, seen, start_topic }
import ./helpers/quake_calls { add_quake, day, details_with, set_date }
import ./helpers/reads { is_hidden, shown, tags_of, texts_in, titles }
import ./holds
import ./main { play }
import ./people
import ./posts
import ./quakes
import ./state { Summary, UserName }
import ./topics { Search }
import ./threads

fn link_of(tab: BrowserTab, typed: Str) -> Text? {
  tab.attribute(css(".post-text a", text: typed), "href")
}

// ## Short codes

test "a short code holds back its topic and the replies, and links to its quake"
    with scenarios, test_tabs {
  play(() => {
    (admin, ann) = (set_up_catalog(), joined("ann"))
    tab = ann.open_tab("/new")
    tab.type("Title", "A clear one")
    tab.type("First post", "S235b has a clear S wave")
    expect waits_for_june(tab)

    tab.click("Post to the team")
    topic = Text(tab.address().cut_last('/').1 else "")
    expect tags_of(ann, topic) == "S0235b"
    expect tab.texts(css(".post-text")) == ["S235b has a clear S wave"]
    expect tab.texts(css(".post-text a")) == ["S235b"] and link_of(tab, "S235b") == "/quakes/S0235b"

    _ = reply(admin, topic, "Agreed")
    expect is_hidden(topic)
    for words in ["", "S235b", "S0235b", "Agreed"] {
      expect titles(anonymous(), Search { words }) == []
    }

    held = admin.send(Server.holds.overview()).holds.map(hold => "{hold.code} {hold.posts}")
    expect held == ["S0173b 0", "S0235b 2"]
    expect titles(ann, Search { words: "S0235b" }) == ["A clear one"]
  })
}

test "a short code counts in a title or a text, unless it's part of a longer word" with scenarios {
  play(() => {
    admin = set_up_catalog()
    for words in ["S235b has a clear S wave", "(s235B)", "run_S235b.png", "event%20S235b"] {
      for topic in [start_topic(admin, words, "top"), start_topic(admin, "Core", words)] {
        expect tags_of(admin, topic) == "S0235b" and is_hidden(topic)
      }
    }

    for words in ["Fig. S2a", "Fig. S12b", "GPS100m", "S100Hz", "S235b2", "sol 235"] {
      topic = start_topic(admin, words, words)
      expect tags_of(admin, topic) == "" and texts_in(anonymous(), topic) == [words]
    }
  })
}

test "an edit that adds a short code hides the post, and no retag takes that tag off"
    with scenarios, test_tabs {
  play(() => {
    (admin, ann) = (set_up_catalog(), joined("ann"))
    topic = start_topic(ann, "Crust", "top", picked: ["S0173a"])
    expect texts_in(anonymous(), topic) == ["top"]
    tab = ann.open_tab("/topics/{topic}")
    choose_for(tab, "ann", "Edit")
    tab.type("Text", "See also S235b")
    expect waits_for_june(tab)
    tab.click("Save")
    expect tags_of(ann, topic) == "S0173a S0235b" and is_hidden(topic)

    current = seen(shown(admin, topic, "See also S235b"))
    expect admin.send(Server.posts.retag(current, :on(day("2027-02-01")), ["S0173a"])) fails e
      and e.message.contains("has just changed")

    managers = admin.open_tab("/topics/{topic}")
    choose_for(managers, "ann", "Change tags")
    managers.click("Remove: S0173a")
    expect managers.count(css(".chip-remove")) == 0 and waits_for_june(managers)
    managers.click("Save tags")
    expect tags_of(ann, topic) == "S0235b" and is_hidden(topic)
  })
}

// S0173a's summary, in the list and on its own screen.
fn summaries(reader: TestClient) -> List<Text> {
  listed = copy reader.send(Server.quakes.list())[0].details.summary
  [listed, reader.send(Server.quakes.get("S0173a")).details?.summary else panic("it's released")]
}

test "a summary is blank to visitors until the quake that it names in shorthand is released"
    with scenarios {
  play(() => {
    admin = set_up_catalog()
    (summary, held) = each(
      (Summary("Like S235b, but deeper"), Code("S0235b")),
      (Summary("S0173a/b share a source"), Code("S0173b")),
    )

    amending = Edit.of(details_with("Near Cerberus"), details_with(summary))
    _ = admin.send(Server.quakes.amend("S0173a", amending))
    expect summaries(joined("ann")) == [summary, summary] and summaries(anonymous()) == ["", ""]

    set_date(admin, held, "2027-03-01")
    expect summaries(anonymous()) == [summary, summary]
  })
}

test "nobody takes or is given a name with a short code in it" with scenarios {
  play(() => {
    (admin, name) = (set_up_catalog(), UserName(each("Fan of S235b", "Fan of S0235b")))
    expect joined("bo").send(Server.account.rename(Edit.of("bo", name))) fails e
      and e.message.contains("quake's code")
    expect admin.send(Server.people.invite(name, "cy@example.com", :scientist)) fails e
      and e.message.contains("quake's code")
  })
}

test "the catalog and the tag picker keep to full codes" with scenarios, test_tabs {
  play(() => {
    admin = signed_in("admin")
    expect add_quake(admin, "S235b") fails e and e.message == "Write a quake's code like S0173a."

    tab = admin.open_tab("/new")
    tab.type("Also about", "S0235b")
    expect tab.texts(css("[role=option]")) == ["S0235b (not in the catalog yet)"]
    tab.type("Also about", "S235b")
    expect tab.texts(css("[role=option]")) == []
  })
}

// ## Further letters

test "a further letter holds its post back, and links to its own quake" with scenarios, test_tabs {
  play(() => {
    tab = set_up_catalog().open_tab("/new")
    tab.type("Title", "Twins")
    tab.type("First post", "S0173a/b share a source")
    expect forecast_in(tab)[0].starts_with("Opens to visitors on Jan 1, 2999,")
    expect forecast_in(tab)[1] == "It waits for S0173b."

    tab.click("Post to the team")
    expect tab.texts(css(".post-text")) == ["S0173a/b share a source"]
    expect tab.texts(css(".post-text a")) == ["S0173a", "b"]
    expect link_of(tab, "S0173a") == "/quakes/S0173a" and link_of(tab, "b") == "/quakes/S0173b"
    expect is_hidden(Text(tab.address().cut_last('/').1 else ""))
  })
}

test "a further letter counts after a slash or a comma, if it stands alone in the code's case"
    with scenarios {
  play(() => {
    admin = set_up_catalog()
    (public, january) = (Opening.on(day("2027-02-01")), Opening.on(day("2999-01-01")))
    cases: [(Str, Str, Opening)] = [
      ("S0173a/b", "S0173a S0173b", january),
      ("S0173a,b", "S0173a S0173b", january),
      ("s173a/b", "S0173a S0173b", january),
      ("S0173A/B", "S0173a S0173b", january),
      ("S0173a/b,c", "S0173a S0173b S0173c", :undated),
      ("S0173a/plots", "S0173a", public),
      ("S0173a/Z.mseed", "S0173a", public),
      ("S0173a, a deep one", "S0173a", public),
      ("S0173a/b2", "S0173a", public),
      ("S0173a-c", "S0173a", public),
      ("s0173a/s0235b", "S0173a S0235b", :on(day("2999-06-01"))),
    ]

    for (words, tags, opens) in cases {
      for topic in [start_topic(admin, words, "top"), start_topic(admin, "Twins", words)] {
        expect tags_of(admin, topic) == tags and is_hidden(topic) == (opens != public)
        expect admin.send(Server.threads.get(topic)).posts[0].opening == opens
      }
    }
  })
}
