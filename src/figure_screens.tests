// Figures, through the page.
import test_tabs { css, open_tab }
import server/scenarios
import ./account { joined }
import ./figures { addresses, arrivals, png, reply_with, topic_with }
import ./main { play }
import ./shorthand { set_up_catalog }
import ./threads { forecast_in }

test "figures come under their post's text, in order, and each opens at its own address"
    with scenarios, test_tabs {
  play(() => {
    admin = set_up_catalog()
    topic = topic_with(admin, "Clear arrivals", "See the plots", arrivals())
    tab = admin.open_tab("/topics/{topic}")
    expect tab.texts(css(".post-text ~ .figure .caption"))
      == ["Vertical component", "S0173a/b compared"]
    expect tab.texts(css(".file-name")) == ["run_S235b.png", "spectrum.jpg"]
    expect tab.attribute(css(".caption a", text: "b"), "href") == "/quakes/S0173b"
    for at, address in addresses(admin, topic) {
      frame = ".figure:nth-of-type({at + 1}) a[target=_blank]"
      expect tab.attribute(css(frame), "href") == address
      expect tab.attribute(css("{frame} img"), "src") == address
    }
  })
}

test "a visitor's page is sent nothing of a held reply's figure" with scenarios, test_tabs {
  play(() => {
    admin = set_up_catalog()
    topic = topic_with(admin, "Wind", "top", [png("gust.png")])
    _ = reply_with(admin, topic, "S0235b", [png("secret.png", "Olivine")])
    tab = open_tab("/topics/{topic}")
    expect tab.texts(css(".file-name")) == ["gust.png"]
    expect not tab.received_text().contains(each("secret.png", "Olivine"))
  })
}

// A test's tab doesn't fetch a picture from a route, so this only measures its frame.
test "a figure with the longest caption and name fits its column, on a phone too"
    with scenarios, test_tabs {
  play(() => {
    topic = topic_with(joined("ann"), "Wind", "top", [png("w".repeat(200), "W".repeat(500))])
    tab = open_tab("/topics/{topic}")
    tab.resize(each(360, 1280), 800)
    (frame, post) = (tab.bounding_box(css(".figure-frame")), tab.bounding_box(css(".post")))
    expect post.width * 0.8 < frame.width < post.width
    expect not tab.overflows_horizontally(css(each("html", ".post")))
  })
}

test "the tags' dialog keeps the quakes that a caption or a file name mentions"
    with scenarios, test_tabs {
  play(() => {
    admin = set_up_catalog()
    tab = admin.open_tab("/topics/{topic_with(admin, "Clear arrivals", "top", arrivals())}")
    tab.click("More for Admin's post")
    tab.click("Change tags")
    expect tab.has_text(css("dialog"), "The post names S0173a, S0173b, and S0235b")
    expect tab.count(css(".chip-remove")) == 0 and forecast_in(tab)[1] == "It waits for S0235b."
  })
}
