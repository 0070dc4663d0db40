// "Cancel" in a form that's being sent. A scene's tab doesn't say how much of a file has gone, so
// the page never cuts one off there. test/cancel_upload.py tests that, in Chromium.
import test_tabs { BrowserTab, css }
import server/scenarios { wait }
import ./figure_screens { attach }
import ./figures { addresses, bytes_of, pictures, png, topic_with }
import ./main { play }
import ./spring { choose_for, replying, saved_in, spring }

test "an author who cancels an edit that's saved already is told so" with scenarios, test_tabs {
  play(() => {
    ann = spring().ann
    topic = topic_with(ann, "S0173a", "top", [png("old.png")])
    tab = ann.open_tab("/topics/{topic}")
    choose_for(tab, "ann", "Edit")
    tab.type("Text", "new")
    tab.click("Remove old.png")
    attach(tab, [png("new.png")])
    tab.set_network(:late_reply(49s))
    tab.click("Save")
    wait(each(5s, 34s))
    tab.click("Cancel")
    expect tab.is_visible("Trying to stop it. It may still be saved.")
    expect tab.value("Text") == "new" and tab.value("Caption for new.png") == "A plot"

    wait(2m)
    expect tab.is_visible("It was too late to cancel. The edit was saved.")
    expect tab.texts(css(".post-text")) == ["new"]
    expect pictures(ann, addresses(ann, topic)) == bytes_of([png("new.png")])
  })
}

test "a form that isn't being sent is closed by Cancel, and its draft goes"
    with scenarios, test_tabs {
  play(() => {
    forum = spring()
    tab = replying(forum.ann, forum.arrivals)
    attach(tab, [png("plot.png")])
    tab.click("Cancel")
    expect not tab.is_visible("Your reply") and tab.count(css(".toast")) == 0
    tab.click("Reply to ann")
    expect tab.value("Your reply") == "" and saved_in(forum.ann, forum.arrivals).size == 1
  })
}
