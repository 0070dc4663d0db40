// Figures, through the page.
import test_tabs { BrowserTab, css, open_tab }
import server/scenarios { anonymous, becomes_true, wait }
import ./account { joined }
import ./figures { Plot, addresses, arrivals, bytes_of, pictures, png, reply_with, topic_with }
import ./main { play }
import ./posts { start_topic, texts_in }
import ./releases { set_date }
import ./shorthand { set_up_catalog, tags_of, waits_for_june }
import ./threads { forecast_in }

test "figures come under their post's text, in order, and each opens at its own address"
    with scenarios, test_tabs {
  play(() => {
    admin = set_up_catalog()
    topic = topic_with(admin, "Clear arrivals", "See the plots", arrivals())
    tab = admin.open_tab("/topics/{topic}")
    expect tab.texts(css(".post-text ~ .figure .caption"))
      == ["Vertical component", "S0173a/b compared"]
    expect tab.texts(css(".file-name")) == ["run_S235b.png", "spectrum.jpg"]
    expect tab.attribute(css(".caption a", text: "b"), "href") == "/quakes/S0173b"
    for at, address in addresses(admin, topic) {
      frame = ".figure:nth-of-type({at + 1}) a[target=_blank]"
      expect tab.attribute(css(frame), "href") == address
      expect tab.attribute(css("{frame} img"), "src") == address
    }
  })
}

test "a visitor's page is sent nothing of a held reply's figure" with scenarios, test_tabs {
  play(() => {
    admin = set_up_catalog()
    topic = topic_with(admin, "Wind", "top", [png("gust.png")])
    _ = reply_with(admin, topic, "S0235b", [png("secret.png", "Olivine")])
    tab = open_tab("/topics/{topic}")
    expect tab.texts(css(".file-name")) == ["gust.png"]
    expect not tab.received_text().contains(each("secret.png", "Olivine"))
  })
}

// A test's tab doesn't fetch a picture from a route, so this only measures its frame.
test "a figure with the longest caption and name fits its column, on a phone too"
    with scenarios, test_tabs {
  play(() => {
    topic = topic_with(joined("ann"), "Wind", "top", [png("w".repeat(200), "W".repeat(500))])
    tab = open_tab("/topics/{topic}")
    tab.resize(each(360, 1280), 800)
    (frame, post) = (tab.bounding_box(css(".figure-frame")), tab.bounding_box(css(".post")))
    expect post.width * 0.8 < frame.width < post.width
    expect not tab.overflows_horizontally(css(each("html", ".post")))
  })
}

test "the tags' dialog keeps the quakes that a caption or a file name mentions"
    with scenarios, test_tabs {
  play(() => {
    admin = set_up_catalog()
    tab = admin.open_tab("/topics/{topic_with(admin, "Clear arrivals", "top", arrivals())}")
    tab.click("More for Admin's post")
    tab.click("Change tags")
    expect tab.has_text(css("dialog"), "The post names S0173a, S0173b, and S0235b")
    expect tab.count(css(".chip-remove")) == 0 and forecast_in(tab)[1] == "It waits for S0235b."
  })
}

// ## Writing

// Every file claims to be a PNG.
fn attach(tab: BrowserTab, plots: [Plot]) {
  for plot in plots {
    tab.add_file(plot.name, "image/png", plot.bytes)
    tab.type(css("input[type=file]"), plot.name)
    tab.type("Caption for {plot.name}", plot.caption)
  }
}

fn id_in(tab: BrowserTab) -> Text { tab.address().replace("/topics/", "") }

test "a forecast follows captions and file names, and the topic is saved with its figures"
    with scenarios, test_tabs {
  play(() => {
    (admin, tab) = (set_up_catalog(), joined("ann").open_tab("/new"))
    tab.type("Title", "Clear arrivals")
    tab.type("First post", "See the plots")
    attach(tab, [png("mistake.png", "S1300a")])
    expect forecast_in(tab)[1] == "It waits for S1300a."

    attach(tab, arrivals())
    tab.click("Remove mistake.png")
    expect waits_for_june(tab) and tab.is_visible("Tagged with S0173a, S0173b, and S0235b")
    tab.click("Post to the team")
    expect tab.texts(css(".caption")) == ["Vertical component", "S0173a/b compared"]
    expect tags_of(admin, id_in(tab)) == "S0173a S0173b S0235b"
    expect pictures(admin, addresses(admin, id_in(tab))) == bytes_of(arrivals())
  })
}

test "an author who would make a figure public is told that the forum doesn't look inside it"
    with scenarios, test_tabs {
  play(() => {
    tab = set_up_catalog().open_tab("/new")
    tab.type("Title", "Wind")
    tab.type("First post", "Wind during S0173a")
    tab.click("Post publicly")
    expect not tab.has_text(css("dialog"), "picture")
    tab.click("Go back")

    attach(tab, [png(",b.png", "/b <i>S173a</i>")])
    expect tab.is_visible("Tagged with S0173a")
    tab.click("Post publicly")
    expect tab.has_text(css("dialog"), "The forum doesn't look inside pictures")
    tab.click("Make it public")

    visitor = open_tab(tab.address(), browser: "visitor")
    expect tags_of(anonymous(), id_in(tab)) == "S0173a"
    expect visitor.texts(css(".caption")) == ["/b <i>S173a</i>"]
    expect visitor.texts(css(".caption *")) == ["S173a"]
    expect visitor.attribute(css(".caption a"), "href") == "/quakes/S0173a"
  })
}

test "figures that are dropped on a reply are posted once, whatever the network does"
    with scenarios, test_tabs {
  play(() => {
    (ann, plots) = (joined("ann"), [png("a.png"), png("plot.txt")])
    topic = start_topic(ann, "S1300a", "top")
    tab = ann.open_tab("/topics/{topic}")
    tab.click("Reply to ann")
    tab.type("Your reply", "once")
    for plot in plots { tab.add_file(plot.name, "text/plain", plot.bytes) }
    tab.drop_files("Your reply", ["a.png", "plot.txt"])
    for plot in plots { tab.type("Caption for {plot.name}", plot.caption) }
    tab.set_network(each(:lost_request(1), :lost_reply(1), :repeat(5s)))
    tab.click("Post to the team")
    wait(3m)
    expect tab.texts(css(".post-text")) == ["top", "once"] and not tab.is_visible("Your reply")
    expect pictures(ann, addresses(ann, topic)) == bytes_of(plots)
  })
}

type Misfit = fifth | too_large | svg | gif | pdf | empty | spaces | long_caption | long_name

fn misfit(kind: Misfit) -> (Plot, Text) {
  (plot, no_picture) = (png("plot.png"), "“plot.png” isn't a PNG or a JPEG.")
  no_caption = "Give “plot.png” a caption of up to 500 characters."
  match kind {
    :fifth => (plot, "A post can have up to four figures.")
    :too_large => (
      Plot { ..plot, bytes: plot.bytes + List.filled(5_000_001 - plot.bytes.size, u8(0)) },
      "“plot.png” is over 5,000,000 bytes.",
    )
    :svg => (Plot { ..plot, bytes: concat(["<svg></svg>"]) }, no_picture)
    :gif => (Plot { ..plot, bytes: concat(["GIF89a...."]) }, no_picture)
    :pdf => (Plot { ..plot, bytes: concat(["%PDF-1.7"]) }, no_picture)
    :empty => (Plot { ..plot, bytes: [] }, no_picture)
    :spaces => (Plot { ..plot, caption: "   " }, no_caption)
    :long_caption => (Plot { ..plot, caption: "é".repeat(501) }, no_caption)
    :long_name => (png("n".repeat(201)), "“{"n".repeat(201)}” has a name of over 200 characters.")
  }
}

test "a figure that doesn't fit refuses the whole post, and the form keeps everything"
    with scenarios, test_tabs {
  set_time_limit(3m)
  play(() => {
    (ann, kind) = (joined("ann"), each(Misfit.all))
    topic = start_topic(ann, "S1300a", "top")
    tab = ann.open_tab("/topics/{topic}")
    tab.click("Reply to ann")
    tab.type("Your reply", "leaf")
    (bad, reason) = misfit(kind)
    good = List.filled_by(if kind is :fifth { 4 } else { 1 }, i => png("{i}.png"))
    attach(tab, good + [copy bad])
    tab.click("Post to the team")
    expect tab.is_visible(reason) and texts_in(ann, topic) == ["top"]
    expect tab.value("Caption for {bad.name}") == bad.caption

    tab.click("Remove {bad.name}")
    tab.click("Post to the team")
    expect texts_in(ann, topic) == ["top", "leaf"]
    expect pictures(ann, addresses(ann, topic)) == bytes_of(good)
  })
}

test "a figure isn't posted if its quake is released while it's on its way"
    with scenarios, test_tabs {
  play(() => {
    admin = set_up_catalog()
    topic = start_topic(admin, "Wind", "top")
    tab = joined("ann").open_tab("/topics/{topic}")
    tab.click("Reply to Admin")
    tab.type("Your reply", "A wild guess")
    attach(tab, [png("S235b.png")])
    tab.set_network(:late_request(2s))
    tab.click("Post to the team")
    set_date(admin, "S0235b", "2027-03-01")

    expect becomes_true(20s, () => tab.has_text(css("form"), "has just changed"))
    expect tab.value("Caption for S235b.png") == "A plot" and addresses(admin, topic).is_empty()
  })
}

test "a draft that had a figure keeps its words through a reload" with scenarios, test_tabs {
  play(() => {
    tab = joined("ann").open_tab("/new")
    tab.type("Title", "Last night's")
    attach(tab, [png("plot.png")])
    wait(5s)
    tab.reload()
    expect tab.value("Title") == "Last night's" and tab.count(css(".figure-row")) == 0
  })
}
