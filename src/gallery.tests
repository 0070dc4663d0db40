import test_tabs { css, open_tab }
import server/scenarios { TestClient, anonymous }
import ./helpers/forums { set_up_catalog }
import ./helpers/plot_files { arrivals, png }
import ./helpers/post_calls { reply, start_topic }
import ./helpers/quake_calls { set_date }
import ./helpers/reads { addresses }
import ./main { play }

fn captions(reader: TestClient, code: Code, page: Int = 1) -> List<Text> {
  reader.send(Server.gallery.get(code, page)).exhibits.map(exhibit => "{exhibit.figure.caption}")
}

// Three public topics about S0173a, whose figures' captions run from 1.1 to 3.4. Returns the first.
fn three_topics(author: TestClient) -> Text {
  var ids = List<Text>()
  for topic in 1..=3 {
    plots = List.filled_by(4, i => png("plot.png", "{topic}.{i + 1}"))
    ids.push(start_topic(author, "Topic {topic}", "S0173a", plots: plots))
  }

  copy ids[0]
}

test "a quake's screen has twelve figures at a time, and a visitor's has none that's held"
    with scenarios, test_tabs {
  play(() => {
    admin = set_up_catalog()
    first = three_topics(admin)
    before = open_tab("/quakes/S0173a", browser: "earlier").received_text()
    id = reply(admin, first, "S0173a and S0235b", plots: [png("held.png", "Like S235b")])

    team = admin.open_tab("/quakes/S0173a")
    expect team.is_visible("13 figures")
    expect team.texts(css(".caption")).join(" ")
      == "Like S235b 3.1 3.2 3.3 3.4 2.1 2.2 2.3 2.4 1.1 1.2 1.3"
    expect team.texts(css(".gallery .opening"))
      == [Text("Opens Jun 1, 2999")] + List<Text>.filled(11, "Public")
    expect team.attribute(css(".caption a"), "href") == "/quakes/S0235b"
    team.click(css("nav[aria-label='Pages of figures'] button", text: "2"))
    expect team.texts(css(".caption")) == ["1.4"] and team.is_visible("13 figures")
    expect team.attribute(css(".gallery img"), "src") == addresses(admin, first)[3]

    team.visit("/quakes/S0235b")
    team.click(css(".gallery .figure-frame"))
    expect team.address() == "/topics/{first}#post-{id}"

    visitor = open_tab("/quakes/S0173a", browser: "later")
    expect visitor.is_visible("12 figures") and visitor.count(css(".gallery img")) == 12
    expect visitor.count(css("nav[aria-label='Pages of figures']")) == 0
    expect visitor.count(css(".opening")) == 0

    // A screen's queries are sent together, so their answers come in any order.
    expect visitor.received_text().lines().sorted() == before.lines().sorted()
  })
}

test "a page of figures that's out of range gives the nearest one" with scenarios {
  play(() => {
    admin = set_up_catalog()
    expect captions(admin, "S0173a", page: 2).is_empty()
    _ = reply(admin, three_topics(admin), "S0173a and S0235b", plots: [png("held.png")])
    expect captions(admin, "S0173a", page: each(3, Int.max_value())) == ["1.4"]
    expect captions(anonymous(), "S0173a", page: each(-1, 0, 2)) == captions(anonymous(), "S0173a")
  })
}

test "a quake's figures are those of the posts that have its tag, once they open"
    with scenarios, test_tabs {
  play(() => {
    admin = set_up_catalog()
    topic = start_topic(admin, "Clear arrivals", "See the plots", plots: arrivals())
    _ = reply(admin, topic, "Mine", plots: [png("below.png")])
    expect captions(anonymous(), each("S0173a", "S0173b")).is_empty()
    expect not open_tab("/quakes/S0173a").screen().contains("igure")

    set_date(admin, "S0173b", "2027-03-01")
    set_date(admin, "S0235b", "2027-03-01")
    expect captions(anonymous(), "S0173a") == ["Vertical component", "S0173a/b compared"]
  })
}
