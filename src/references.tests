// Where the addresses that are pasted into posts lead.
import calls { Edit }
import test_tabs { BrowserTab, css, open_tab }
import server/scenarios { TestClient, anonymous, kill, start, wait }
import ../share/codes { Code }
import ./account { joined, signed_in }
import ./helpers/forums { set_up_catalog, staggered_topic }
import ./helpers/plot_files { png }
import ./helpers/post_calls { reply, revise_reply, seen, start_topic }
import ./helpers/quake_calls { set_date }
import ./helpers/reads { shown, titles }
import ./main { play }
import ./posts { Wording }
import ./state { Body, Title, UserName }
import ./threads
import ./topics { Search }

// Two public topics, Ann's "Wind noise" and the manager's "Clear arrivals", which Bo has answered.
// `wind`, `clear` and `answer` are those three posts' ids.
data Forum {
  admin: TestClient,
  ann: TestClient,
  bo: TestClient,
  wind: Text,
  clear: Text,
  answer: Text,
}

fn Forum.new() -> Forum {
  (admin, ann, bo) = (set_up_catalog(), joined("ann"), joined("bo"))
  clear = start_topic(admin, "Clear arrivals", "Look", picked: ["S0173a"])
  Forum {
    admin,
    ann,
    bo,
    wind: start_topic(ann, "Wind noise", "A gust"),
    clear,
    answer: reply(bo, clear, "Agreed"),
  }
}

fn Forum.wind_address(self) -> Text { "/topics/{@wind}" }

fn Forum.clear_address(self) -> Text { "/topics/{@clear}" }

fn Forum.answer_address(self) -> Text { "/topics/{@clear}#post-{@answer}" }

// What someone is sent of the addresses in a topic's posts.
fn references_in(reader: TestClient, topic: Str) -> List<Text> {
  reader.send(Server.threads.get(topic)).references.map(it => "{it.title}/{it.author else ""}")
}

test "a topic comes with where each address in its posts leads, once" with scenarios {
  play(() => {
    forum = Forum()
    (wind, clear, answer) = (forum.wind_address(), forum.clear_address(), forum.answer_address())
    expect references_in(forum.ann, forum.wind) == []

    misplaced = "/topics/{forum.answer} {wind}#post-{forum.answer}"
    _ = reply(forum.ann, forum.wind, "{answer} {clear} {misplaced}")
    _ = reply(forum.bo, forum.wind, "{clear} {wind}#post-{forum.wind}")
    expect references_in(each(forum.ann, anonymous()), forum.wind)
      == ["Clear arrivals/bo", "Clear arrivals/", "Wind noise/ann"]
  })
}

test "a visitor is told where an address leads only while they can read what's there"
    with scenarios {
  play(() => {
    (admin, ann) = (signed_in("admin"), joined("ann"))
    (crust, core) = (staggered_topic(admin, admin), start_topic(ann, "Core", "S0003a"))
    below_held = shown(ann, crust, "untagged").id
    topic = start_topic(ann, "Links", "/topics/{core} /topics/{crust}#post-{below_held}")
    expect references_in(ann, topic) == ["Core/", "Crust/Admin"]
    expect references_in(anonymous(), topic) == []

    wait(15h)
    expect references_in(anonymous(), topic) == ["Crust/Admin"]
    wait(24h)
    expect references_in(anonymous(), topic) == ["Core/", "Crust/Admin"]
    set_date(admin, "S0001a", "")
    expect references_in(anonymous(), topic) == ["Core/"]
  })
}

test "referring to a held topic leaves a post's words, tags and date as they were" with scenarios {
  play(() => {
    forum = Forum()
    text = "See /topics/{start_topic(forum.bo, "Core", "S0235b")}"
    _ = reply(forum.ann, forum.wind, text)
    post = shown(each(forum.ann, anonymous()), forum.wind, text)
    expect post.tags.is_empty() and post.inherited.is_empty() and post.opening is :at_once
  })
}

test "a new title for what a post refers to doesn't stop its deletion" with scenarios {
  play(() => {
    forum = Forum()
    _ = reply(forum.ann, forum.wind, forum.clear_address())
    before = seen(shown(forum.ann, forum.wind, forum.clear_address()))
    retitle(forum, "Picks")
    forum.ann.send(Server.posts.delete(before))
    expect references_in(forum.ann, forum.wind) == []
  })
}

fn retitle(forum: Forum, title: Title) {
  was = Wording { title: "Clear arrivals", text: "Look" }
  due = shown(forum.admin, forum.clear, "Look").opening
  _ = forum.admin.send(Server.posts.revise(forum.clear, due, Edit.of(was, Wording {
    ..was,
    title,
  })))
}

// ## Through the page

fn lines_in(tab: BrowserTab) -> List<Text> { tab.texts(css(".references li")) }

// Ann's reply in "Wind noise", which has both of the other topic's addresses. Returns its id and
// its text.
fn Forum.cite_both(self) -> (Text, Body) {
  text = Body("https://forum.example.org{@clear_address()}, ({@answer_address()})")
  (reply(@ann, @wind, text), text)
}

test "a post says where its addresses lead, and each line goes there" with scenarios, test_tabs {
  play(() => {
    forum = Forum()
    (_, text) = forum.cite_both()
    reader = each(forum.ann, anonymous())
    tab = reader.open_tab(forum.wind_address())
    expect tab.texts(css(".post-text")) == ["A gust", "{text}"]
    expect tab.texts(css(".references h2")) == ["Refers to"]
    expect lines_in(tab) == ["Clear arrivals", "Clear arrivals · bo"]
    expect tab.count(css(".quake-chip")) == 0

    tab.click("Clear arrivals")
    expect tab.address() == forum.clear_address() and tab.texts(css("h1")) == ["Clear arrivals"]
    tab.back()
    tab.click("Clear arrivals · bo")
    expect tab.address() == forum.answer_address()
      and tab.texts(css("#post-{forum.answer} .post-text")) == ["Agreed"]

    tab.visit("/quakes/S0173a")
    expect tab.texts(css(".topic h3")) == ["Clear arrivals"]
    expect titles(reader, Search { words: "arrivals" }) == ["Clear arrivals"]
  })
}

test "a line follows a new title and a new name, and its post isn't edited"
    with scenarios, test_tabs {
  play(() => {
    forum = Forum()
    _ = forum.cite_both()
    tab = each(forum.ann, anonymous()).open_tab("/topics/{forum.wind}")
    retitle(forum, "<b>P</b> and S picks")
    _ = forum.bo.send(Server.account.rename(Edit.of("bo", "Bo Lind")))
    wait(61s)
    if each(false, true) {
      kill()
      start([])
      tab.reload()
    }

    expect lines_in(tab) == ["<b>P</b> and S picks", "<b>P</b> and S picks · Bo Lind"]
    expect not tab.screen().contains("edited")
  })
}

test "a deleted post loses its line, and the heading goes with the last one"
    with scenarios, test_tabs {
  play(() => {
    forum = Forum()
    (id, text) = forum.cite_both()
    retitle(forum, "<b>P</b> and S picks")
    forum.bo.send(Server.posts.delete(seen(shown(forum.bo, forum.clear, "Agreed"))))
    tab = forum.ann.open_tab(forum.wind_address())
    expect tab.texts(css(".post-text")) == ["A gust", "{text}"]
    expect lines_in(tab) == ["<b>P</b> and S picks"]

    revise_reply(forum.ann, id, text, Body(forum.answer_address()), :at_once)
    wait(5s)
    expect tab.texts(css(".post-text")) == ["A gust", forum.answer_address()]
    expect lines_in(tab) == [] and not tab.is_visible("Refers to")
  })
}

test "lines come under the figures, in the order of the text and then the captions"
    with scenarios, test_tabs {
  play(() => {
    forum = Forum()
    (wind, clear, answer) = (forum.wind_address(), forum.clear_address(), forum.answer_address())
    plots = [png("plot.png", "{wind} {clear}")]
    _ = reply(forum.ann, forum.wind, "{answer} {clear} {answer}", plots: plots)
    expect open_tab(wind).texts(css(".figure ~ .references li"))
      == ["Clear arrivals · bo", "Clear arrivals", "Wind noise"]
  })
}

test "an address that leads nowhere has no line" with scenarios, test_tabs {
  play(() => {
    forum = Forum()
    text = each<Text>(
      "/topics/",
      "/topics/0123456789abcdef01",
      "{forum.clear_address()}x",
      "/topics/{forum.answer}",
      "{forum.wind_address()}#post-{forum.answer}",
      "{forum.clear_address()}#post-0123456789abcdef01",
    )
    _ = reply(forum.ann, forum.wind, text)
    tab = forum.ann.open_tab(forum.wind_address())
    expect tab.texts(css(".post-text")) == ["A gust", text] and not tab.is_visible("Refers to")
  })
}

test "an address in a title or a file name has no line" with scenarios, test_tabs {
  play(() => {
    forum = Forum()
    (title, file_name) = (forum.clear_address(), forum.wind_address())
    tab = open_tab("/topics/{start_topic(forum.ann, title, "top", plots: [png(file_name)])}")
    expect tab.texts(css("h1, .file-name")) == [title, file_name]
      and not tab.is_visible("Refers to")
  })
}

test "an address that stops short of a post's id is its topic's" with scenarios, test_tabs {
  play(() => {
    forum = Forum()
    text = "{forum.clear_address()}{each(".", "#top", "#post-")}"
    _ = reply(forum.ann, forum.wind, text, plots: [png("plot.png", forum.answer)])
    expect lines_in(open_tab(forum.wind_address())) == ["Clear arrivals"]
  })
}

// Starts a topic with each title, and returns their addresses.
fn cite_new(author: TestClient, titles: [Str], picked: List<Code> = []) -> List<Text> {
  titles.map(title => "/topics/{start_topic(author, title, "top", picked: picked)}")
}

test "only the first five lines are shown" with scenarios, test_tabs {
  play(() => {
    ann = joined("ann")
    cited = cite_new(ann, ["One", "Two", "Three", "Four", "Five", "Six", "Seven"]).reversed()
    topic = start_topic(ann, "Links", "/topics/0123456789abcdef01 {cited.join(" ")}")
    expect lines_in(open_tab("/topics/{topic}")) == ["Seven", "Six", "Five", "Four", "Three"]
  })
}

test "a line with the longest title fits its column, on a phone too" with scenarios, test_tabs {
  play(() => {
    (ann, title) = (joined("ann"), "W".repeat(150))
    _ = ann.send(Server.account.rename(Edit.of("ann", UserName("W".repeat(100)))))
    long = start_topic(ann, title, "top")
    tab = open_tab(
      "/topics/{start_topic(ann, "Links", "/topics/{long} /topics/{long}#post-{long}")}"
    )
    tab.resize(each(360, 1280), 800)
    expect lines_in(tab) == [title, "{title} · {"W".repeat(100)}"]
    expect not tab.overflows_horizontally(css(each("html", ".references")))
  })
}

test "a held topic doesn't use up a line, for a visitor or in a preview" with scenarios, test_tabs {
  play(() => {
    (admin, ann) = (signed_in("admin"), joined("ann"))
    crust = staggered_topic(admin, admin)
    cited = cite_new(ann, ["Olivine"], picked: ["S0003a"])
      + ["/topics/{crust}#post-{shown(ann, crust, "untagged").id}"]
      + cite_new(ann, ["One", "Two", "Three", "Four", "Five", "Six"])
    address = "/topics/{start_topic(ann, "Links", cited.join(" "))}"
    (team, visitor) = (ann.open_tab(address), open_tab(address, browser: "visitor"))
    expect lines_in(team) == ["Olivine", "Crust · Admin", "One", "Two", "Three"]
    expect lines_in(visitor) == ["One", "Two", "Three", "Four", "Five"]
    expect not visitor.received_text().contains(each("Olivine", "Crust", "Admin"))

    team.click("A visitor today")
    expect lines_in(team) == lines_in(visitor)
    team.visit("{address}?preview=2027-03-02")
    expect lines_in(team) == ["Crust · Admin", "One", "Two", "Three", "Four"]
  })
}

test "a post's time links to its address, even in a preview" with scenarios, test_tabs {
  play(() => {
    forum = Forum()
    tab = each(forum.ann, anonymous())
      .open_tab("{forum.clear_address()}{each("", "?preview=2027-03-01")}")
    expect tab.attribute(css("#post-{forum.clear} a:has(time)"), "href")
      == "{forum.clear_address()}#post-{forum.clear}"
    expect tab.attribute(css("#post-{forum.answer} a:has(time)"), "href") == forum.answer_address()
  })
}

test "a line brings its post into sight, from the same topic or another" with scenarios, test_tabs {
  play(() => {
    (ann, long) = (joined("ann"), "A line\n".repeat(80))
    (crust, wind) = (start_topic(ann, "Crust", long), start_topic(ann, "Wind", "top"))
    target = reply(ann, crust, long)
    from = each(crust, wind)
    _ = reply(ann, from, "/topics/{crust}#post-{target}")
    tab = open_tab("/topics/{from}")
    tab.resize(390, 800)
    tab.click("Crust · ann")
    expect 0.0 <= tab.bounding_box(css("#post-{target}")).y < 200.0
  })
}
