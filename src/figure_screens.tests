// Figures, through the page.
import codec
import test_tabs { BrowserTab, css, open_tab }
import server/scenarios { anonymous, becomes_true, wait }
import ./account { joined, signed_in }
import ./helpers/form_steps { attach, choose_for, forecast_in, refusal_in, waits_for_june }
import ./helpers/forums { set_up_catalog, unreleased_catalog }
import ./helpers/plot_files { Plot, arrivals, bytes_of, oversized, png }
import ./helpers/post_calls { reply, seen, start_topic }
import ./helpers/quake_calls { set_date }
import ./helpers/reads { addresses, is_missing, pictures, shown, tags_of, texts_in }
import ./main { play }
import ./posts
import ./threads

test "figures come under their post's text, in order, and each opens at its own address"
    with scenarios, test_tabs {
  play(() => {
    admin = set_up_catalog()
    topic = start_topic(admin, "Clear arrivals", "See the plots", plots: arrivals())
    tab = admin.open_tab("/topics/{topic}")
    expect tab.texts(css(".post-text ~ .figure .caption"))
      == ["Vertical component", "S0173a/b compared"]
    expect tab.texts(css(".file-name")) == ["run_S235b.png", "spectrum.jpg"]
    expect tab.attribute(css(".caption a", text: "b"), "href") == "/quakes/S0173b"
    for at, address in addresses(admin, topic) {
      frame = ".figure:nth-of-type({at + 1}) a[target=_blank]"
      expect tab.attribute(css(frame), "href") == address
      expect tab.attribute(css("{frame} img"), "src") == address
    }
  })
}

test "a visitor's page is sent nothing of a held reply's figure" with scenarios, test_tabs {
  play(() => {
    admin = set_up_catalog()
    topic = start_topic(admin, "Wind", "top", plots: [png("gust.png")])
    _ = reply(admin, topic, "S0235b", plots: [png("secret.png", "Olivine")])
    tab = open_tab("/topics/{topic}")
    expect tab.texts(css(".file-name")) == ["gust.png"]
    expect not tab.received_text().contains(each("secret.png", "Olivine"))
  })
}

// A test's tab doesn't fetch a picture from a route, so this only measures its frame.
test "a figure with the longest caption and name fits its column, on a phone too"
    with scenarios, test_tabs {
  play(() => {
    topic =
      start_topic(joined("ann"), "Wind", "top", plots: [png("w".repeat(200), "W".repeat(500))])
    tab = open_tab("/topics/{topic}")
    tab.resize(each(360, 1280), 800)
    (frame, post) = (tab.bounding_box(css(".figure-frame")), tab.bounding_box(css(".post")))
    expect post.width * 0.8 < frame.width < post.width
    expect not tab.overflows_horizontally(css(each("html", ".post")))
  })
}

test "the tags' dialog keeps the quakes that a caption or a file name mentions"
    with scenarios, test_tabs {
  play(() => {
    admin = set_up_catalog()
    tab = admin.open_tab("/topics/{start_topic(admin, "Clear arrivals", "top", plots: arrivals())}")
    choose_for(tab, "Admin", "Change tags")
    expect tab.has_text(css("dialog"), "The post names S0173a, S0173b, and S0235b")
    expect tab.count(css(".chip-remove")) == 0 and forecast_in(tab)[1] == "It waits for S0235b."
  })
}

// ## Writing

fn id_in(tab: BrowserTab) -> Text { tab.address().replace("/topics/", "") }

test "a forecast follows captions and file names, and the topic is saved with its figures"
    with scenarios, test_tabs {
  play(() => {
    (admin, tab) = (set_up_catalog(), joined("ann").open_tab("/new"))
    tab.type("Title", "Clear arrivals")
    tab.type("First post", "See the plots")
    attach(tab, [png("mistake.png", "S1300a")])
    expect forecast_in(tab)[1] == "It waits for S1300a."

    attach(tab, arrivals())
    tab.click("Remove mistake.png")
    expect waits_for_june(tab) and tab.is_visible("Tagged with S0173a, S0173b, and S0235b")
    tab.click("Post to the team")
    expect tab.texts(css(".caption")) == ["Vertical component", "S0173a/b compared"]
    expect tags_of(admin, id_in(tab)) == "S0173a S0173b S0235b"
    expect pictures(admin, addresses(admin, id_in(tab))) == bytes_of(arrivals())
  })
}

test "an author who would make a figure public is told that the forum doesn't look inside it"
    with scenarios, test_tabs {
  play(() => {
    tab = set_up_catalog().open_tab("/new")
    tab.type("Title", "Wind")
    tab.type("First post", "Wind during S0173a")
    tab.click("Post publicly")
    expect not tab.has_text(css("dialog"), "picture")
    tab.click("Go back")

    attach(tab, [png(",b.png", "/b <i>S173a</i>")])
    expect tab.is_visible("Tagged with S0173a")
    tab.click("Post publicly")
    expect tab.has_text(css("dialog"), "The forum doesn't look inside pictures")
    tab.click("Make it public")

    visitor = open_tab(tab.address(), browser: "visitor")
    expect tags_of(anonymous(), id_in(tab)) == "S0173a"
    expect visitor.texts(css(".caption")) == ["/b <i>S173a</i>"]
    expect visitor.texts(css(".caption *")) == ["S173a"]
    expect visitor.attribute(css(".caption a"), "href") == "/quakes/S0173a"
  })
}

test "figures that are dropped on a reply are posted once, whatever the network does"
    with scenarios, test_tabs {
  set_time_limit(3m)
  play(() => {
    (ann, plots) = (joined("ann"), [png("a.png"), png("plot.txt")])
    topic = start_topic(ann, "S1300a", "top")
    tab = ann.open_tab("/topics/{topic}")
    tab.click("Reply to ann")
    tab.type("Your reply", "once")
    for plot in plots { tab.add_file(plot.name, "text/plain", plot.bytes) }
    tab.drop_files("Your reply", ["a.png", "plot.txt"])
    for plot in plots { tab.type("Caption for {plot.name}", plot.caption) }
    tab.set_network(each(:lost_request(1), :lost_reply(1), :repeat(5s)))
    tab.click("Post to the team")
    wait(3m)
    expect tab.texts(css(".post-text")) == ["top", "once"] and not tab.is_visible("Your reply")
    expect pictures(ann, addresses(ann, topic)) == bytes_of(plots)
  })
}

type Misfit = fifth | too_large | svg | gif | pdf | empty | spaces | long_caption | long_name

fn misfit(kind: Misfit) -> (Plot, Text) {
  (plot, no_picture) = (png("plot.png"), "“plot.png” isn't a PNG or a JPEG.")
  no_caption = "Give “plot.png” a caption of up to 500 characters."
  match kind {
    :fifth => (plot, "A post can have up to four figures.")
    :too_large => (oversized("plot.png"), "“plot.png” is over 5,000,000 bytes.")
    :svg => (Plot { ..plot, bytes: concat(["<svg></svg>"]) }, no_picture)
    :gif => (Plot { ..plot, bytes: concat(["GIF89a...."]) }, no_picture)
    :pdf => (Plot { ..plot, bytes: concat(["%PDF-1.7"]) }, no_picture)
    :empty => (Plot { ..plot, bytes: [] }, no_picture)
    :spaces => (Plot { ..plot, caption: "   " }, no_caption)
    :long_caption => (Plot { ..plot, caption: "é".repeat(501) }, no_caption)
    :long_name => (png("n".repeat(201)), "“{"n".repeat(201)}” has a name of over 200 characters.")
  }
}

test "a figure that doesn't fit refuses the whole post, and the form keeps everything"
    with scenarios, test_tabs {
  set_time_limit(3m)
  play(() => {
    (ann, kind) = (joined("ann"), each(Misfit.all))
    topic = start_topic(ann, "S1300a", "top")
    tab = ann.open_tab("/topics/{topic}")
    tab.click("Reply to ann")
    tab.type("Your reply", "leaf")
    (bad, reason) = misfit(kind)
    good = List.filled_by(if kind is :fifth { 4 } else { 1 }, i => png("{i}.png"))
    attach(tab, good + [copy bad])
    tab.click("Post to the team")
    expect tab.is_visible(reason) and texts_in(ann, topic) == ["top"]
    expect tab.value("Caption for {bad.name}") == bad.caption

    tab.click("Remove {bad.name}")
    tab.click("Post to the team")
    expect texts_in(ann, topic) == ["top", "leaf"]
    expect pictures(ann, addresses(ann, topic)) == bytes_of(good)
  })
}

test "a figure isn't posted if its quake is released while it's on its way"
    with scenarios, test_tabs {
  play(() => {
    admin = set_up_catalog()
    topic = start_topic(admin, "Wind", "top")
    tab = joined("ann").open_tab("/topics/{topic}")
    tab.click("Reply to Admin")
    tab.type("Your reply", "A wild guess")
    attach(tab, [png("S235b.png")])
    tab.set_network(:late_request(2s))
    tab.click("Post to the team")
    set_date(admin, "S0235b", "2027-03-01")

    expect becomes_true(20s, () => tab.has_text(css("form"), "has just changed"))
    expect tab.value("Caption for S235b.png") == "A plot" and addresses(admin, topic).is_empty()
  })
}

test "a draft that had a figure keeps its words through a reload" with scenarios, test_tabs {
  play(() => {
    tab = joined("ann").open_tab("/new")
    tab.type("Title", "Last night's")
    attach(tab, [png("plot.png")])
    wait(5s)
    tab.reload()
    expect tab.value("Title") == "Last night's" and tab.count(css(".figure-row")) == 0
  })
}

// ## Editing

test "an author is told when a new figure would hold their post, and can remove it again"
    with scenarios, test_tabs {
  play(() => {
    (_, ann) = (set_up_catalog(), joined("ann"))
    topic = start_topic(ann, "Wind", "About S0173a", plots: [png("first.png")])
    tab = ann.open_tab("/topics/{topic}")
    choose_for(tab, "ann", "Edit")
    attach(tab, [png("S0173a,b.png", "Twins")])
    expect forecast_in(tab)[0].starts_with("Opens to visitors on Jan 1, 2999,")
    tab.click("Save")
    expect tab.texts(css(".caption")) == ["A plot", "Twins"]
      and tab.has_text(css(".post"), "edited")
    asked = addresses(ann, topic)
    expect asked.all(address => is_missing(anonymous(), address))

    choose_for(tab, "ann", "Edit")
    tab.click("Remove S0173a,b.png")
    tab.click("Cancel")
    expect addresses(ann, topic) == asked

    choose_for(tab, "ann", "Edit")
    tab.click("Remove S0173a,b.png")
    expect forecast_in(tab)[1] == "It waits for S0173b."
    tab.click("Save")
    expect tab.texts(css(".file-name")) == ["first.png"] and is_missing(ann, asked[1])
  })
}

test "an edit's forecast and question follow its figures" with scenarios, test_tabs {
  play(() => {
    admin = set_up_catalog()
    tab = admin.open_tab("/topics/{start_topic(admin, "Wind", "top", plots: [png("a.png")])}")
    choose_for(tab, "Admin", "Edit")
    tab.type("Caption for a.png", "Like S235b")
    expect waits_for_june(tab)

    tab.type("Caption for a.png", "A gust")
    (is_removed, is_added) = (each(false, true), each(false, true))
    if is_removed { tab.click("Remove a.png") }
    if is_added { attach(tab, [png("b.png")]) }
    tab.click("Save")
    expect tab.has_text(css("dialog"), "doesn't look inside pictures")
      == (is_added or not is_removed)
    tab.click("Make it public")
    expect open_tab(tab.address(), browser: "visitor").texts(css(".caption")).join(" ").trim()
      == "{if is_removed { "" } else { "A gust" }} {if is_added { "A plot" } else { "" }}".trim()
  })
}

test "an edit that's refused keeps its text, its captions and its new figure"
    with scenarios, test_tabs {
  play(() => {
    ann = joined("ann")
    topic = start_topic(ann, "S1300a", "top", plots: List.filled_by(4, i => png("{i}.png")))
    (tab, before) = (ann.open_tab("/topics/{topic}"), addresses(ann, topic))
    choose_for(tab, "ann", "Edit")
    tab.type("Text", "new")
    attach(tab, [png("4.png")])
    tab.click("Save")
    expect tab.is_visible("A post can have up to four figures.")

    tab.click("Remove 0.png")
    tab.type("Caption for 1.png", "  ")
    tab.click("Save")
    expect tab.is_visible("Write a caption of up to 500 characters.")
    expect addresses(ann, topic) == before and texts_in(ann, topic) == ["top"]

    tab.type("Caption for 1.png", "First")
    tab.click("Save")
    expect tab.texts(css(".file-name")) == ["1.png", "2.png", "3.png", "4.png"]
    expect tab.texts(css(".caption"))[0] == "First" and texts_in(ann, topic) == ["new"]
  })
}

test "an edit doesn't drop a figure that was added from another device" with scenarios, test_tabs {
  play(() => {
    ann = joined("ann")
    address = "/topics/{start_topic(ann, "S1300a", "top", plots: [png("a.png")])}"
    (laptop, phone) = (ann.open_tab(address), ann.open_tab(address, browser: "phone"))
    for (tab, name) in [(laptop, "laptop.png"), (phone, "phone.png")] {
      choose_for(tab, "ann", "Edit")
      attach(tab, [png(name)])
    }

    phone.type("Caption for a.png", "From the phone")
    laptop.click("Save")
    wait(3s)
    phone.click("Save")
    expect phone.has_text(css("form"), "has changed since you opened it")
    phone.click("Save")
    expect phone.texts(css(".file-name")) == ["a.png", "laptop.png", "phone.png"]
    expect phone.texts(css(".caption"))[0] == "From the phone"
  })
}

test "a manager's retag is stopped once by a new caption below" with scenarios, test_tabs {
  play(() => {
    (admin, ann, bo) = (signed_in("admin"), joined("ann"), joined("bo"))
    topic = start_topic(ann, "Wind", "top", picked: ["S1300a", "S1301a"])
    _ = reply(bo, topic, "leaf", plots: [png("a.png")])
    (office, desk) = (admin.open_tab("/topics/{topic}"), bo.open_tab("/topics/{topic}"))
    choose_for(office, "ann", "Change tags")
    office.click("Remove: S1301a")

    choose_for(desk, "bo", "Edit")
    desk.type("Caption for a.png", "A magnitude 4.7")
    desk.click("Save")
    wait(5s)
    office.click("Save tags")
    expect office.has_text(css("dialog form"), "has changed since you opened it")
    expect tags_of(ann, topic) == "S1300a S1301a"
    office.click("Save tags")
    expect tags_of(ann, topic) == "S1300a"
  })
}

test "a picture that's swapped for another with the same name and caption stops a retag or a deletion"
    with scenarios, test_tabs {
  play(() => {
    (admin, ann) = (unreleased_catalog(), joined("ann"))
    topic = start_topic(ann, "Wind", "top", picked: ["S0173a", "S0235b"], plots: [png("a.png")])
    before = seen(shown(admin, topic, "top"))
    (office, desk) = (admin.open_tab("/topics/{topic}"), ann.open_tab("/topics/{topic}"))
    choose_for(office, "ann", "Change tags")
    office.click("Remove: S0235b")

    other = Plot { ..png("a.png"), bytes: png("other.png").bytes }
    choose_for(desk, "ann", "Edit")
    desk.click("Remove a.png")
    attach(desk, [copy other])
    desk.click("Save")
    wait(5s)
    expect pictures(ann, addresses(ann, topic)) == [other.bytes]
    expect admin.send(Server.posts.delete(before)) fails e and e.code == "changed_elsewhere"

    office.click("Save tags")
    expect office.has_text(css("dialog form"), "has changed since you opened it")
    expect tags_of(ann, topic) == "S0173a S0235b"
    office.click("Save tags")
    expect tags_of(ann, topic) == "S0173a"
  })
}

// A whole lossless WebP picture, of one pixel.
const webp = "UklGRhoAAABXRUJQVlA4TA0AAAAvAAAAEAcQERGIiP4HAA=="

test "a WebP picture that's named as a PNG is refused, in a reply or an edit"
    with scenarios, test_tabs {
  play(() => {
    (_, ann) = (unreleased_catalog(), joined("ann"))
    topic = start_topic(ann, "S0173a", "top", plots: [png("old.png")])
    (tab, before) = (ann.open_tab("/topics/{topic}"), shown(ann, topic, "top"))
    button: Str = each("Post to the team", "Save")
    if button == "Save" {
      choose_for(tab, "ann", "Edit")
      tab.click("Remove old.png")
    } else {
      tab.click("Reply to ann")
      tab.type("Your reply", "leaf")
    }

    bytes = codec.from_base64(webp) else panic("it's base64")
    attach(tab, [Plot { ..png("plot.png"), bytes }])
    tab.click(button)
    expect refusal_in(tab) == "“plot.png” isn't a PNG or a JPEG."
    expect ann.send(Server.threads.get(topic)).posts == [before]
    expect pictures(ann, addresses(ann, topic)) == bytes_of([png("old.png")])
  })
}
