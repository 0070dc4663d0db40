// "Cancel" in a form that's being sent. A scene's tab doesn't say how much of a file has gone, so
// the page never cuts one off there. test/cancel_upload.py tests that, in Chromium.
import test_server
import test_tabs { BrowserTab, css }
import server/scenarios { wait }
import ./account { joined }
import ./helpers/form_steps { attach, choose_for, replying }
import ./helpers/forums { UnreleasedForum, unreleased_catalog, unreleased_forum }
import ./helpers/plot_files { bytes_of, png }
import ./helpers/post_calls { start_topic }
import ./helpers/reads { addresses, pictures, saved_in }
import ./main { play }
import ./topics { Search }

test "an author who cancels an edit that's saved already is told so" with scenarios, test_tabs {
  play(() => {
    ann = unreleased_forum().ann
    topic = start_topic(ann, "S0173a", "top", plots: [png("old.png")])
    tab = ann.open_tab("/topics/{topic}")
    choose_for(tab, "ann", "Edit")
    tab.type("Text", "new")
    tab.click("Remove old.png")
    attach(tab, [png("new.png")])
    tab.set_network(:late_reply(49s))
    tab.click("Save")
    wait(each(5s, 34s))
    tab.click("Cancel")
    expect tab.is_visible("Trying to stop it. It may still be saved.")
    expect tab.value("Text") == "new" and tab.value("Caption for new.png") == "A plot"

    wait(2m)
    expect tab.is_visible("It was too late to cancel. The edit was saved.")
    expect tab.texts(css(".post-text")) == ["new"]
    expect pictures(ann, addresses(ann, topic)) == bytes_of([png("new.png")])
  })
}

test "a form that isn't being sent is closed by Cancel, and its draft goes"
    with scenarios, test_tabs {
  play(() => {
    forum = unreleased_forum()
    tab = replying(forum.ann, forum.arrivals)
    attach(tab, [png("plot.png")])
    tab.click("Cancel")
    expect not tab.is_visible("Your reply") and tab.count(css(".toast")) == 0
    tab.click("Reply to ann")
    expect tab.value("Your reply") == "" and saved_in(forum.ann, forum.arrivals).size == 1
  })
}

test "Escape leaves a dialog open while it's being sent, and the page says that it was too late"
    with scenarios, test_tabs {
  play(() => {
    (admin, ann) = (unreleased_catalog(), joined("ann"))
    (topic, is_retag) = (start_topic(ann, "S0173a", "top"), each(true, false))
    tab = if is_retag { ann.open_tab("/topics/{topic}") } else { admin.open_tab("/quakes/S0173a") }
    (button, what, saved): (Str, Str, Str) = if is_retag {
      choose_for(tab, "ann", "Change tags")
      tab.type("Also about", "S0235b")
      tab.click("S0235b Near Cerberus")
      ("Save tags", "The change of tags", "top S0173a S0235b 2027-07-01")
    } else {
      tab.click("Set date")
      tab.type("Release date", "2027-05-01")
      ("Save date", "The date", "top S0173a 2027-05-01")
    }

    tab.set_network(:late_reply(45s))
    tab.click(button)
    for second in 0..44 {
      // The page tries again by itself, and those answers mustn't come any sooner.
      tab.set_network(:late_reply(1s * (45 - second)), optional: true)
      if second == 34 { tab.press("escape") }
      wait(1s)
      expect tab.has_text(css("dialog"), "Trying to stop it. It may still be saved.")
        == (second >= 34)
    }

    expect saved_in(ann, topic) == [saved]
    tab.set_network(:ok)
    wait(5s)
    expect not tab.is_visible(css("dialog"))
    expect tab.is_visible("It was too late to cancel. {what} was saved.")
  })
}

// ## Every form, on every bad network

table Form         | button: Str {
  topic            | "Post to the team"
  reply            | "Post to the team"
  reply_and_figure | "Post to the team"
  revision         | "Save"
  revision_figure  | "Save"
  retag            | "Save tags"
  release          | "Release now"
}

fn filled_in(forum: UnreleasedForum, kind: Form) -> BrowserTab {
  tab = match kind {
    :topic => forum.ann.open_tab("/new")
    :release => forum.admin.open_tab("/quakes/S0173a")
    else => forum.ann.open_tab("/topics/{forum.arrivals}")
  }

  match kind {
    :topic => {
      tab.type("Title", "S0173a")
      tab.type("First post", "new")
    }
    :reply | :reply_and_figure => {
      tab.click("Reply to ann")
      tab.type("Your reply", "new")
    }
    :revision | :revision_figure => {
      choose_for(tab, "ann", "Edit")
      tab.type("Text", "new")
    }
    :retag => {
      choose_for(tab, "ann", "Change tags")
      tab.type("Also about", "S0240a")
      tab.press("enter")
    }
    :release => {
      tab.click("Set date")
      tab.type("Release date", "2027-03-01")
    }
  }

  if kind is :reply_and_figure | :revision_figure { attach(tab, [png("plot.png")]) }
  tab
}

fn everything_saved(forum: UnreleasedForum) -> (List<Text>, Int) {
  listed = forum.ann.send(Server.topics.list(Search {}))
  (saved_in(forum.ann, forum.arrivals), listed.topics.size)
}

// A form that has gone looks canceled too, unless the page says otherwise.
fn looks_canceled(tab: BrowserTab) -> Bool {
  screen = tab.screen()
  screen.contains("Nothing was saved")
    or (not tab.is_visible(css(".forecast, .effect"))
      and not screen.contains("It was too late to cancel.")
      and not screen.contains("may have been saved"))
}

type Fault = late_request | late_reply | lost_requests | lost_replies | offline

// Each try that the page makes by itself gets the same fault.
fn break_network(tab: BrowserTab, fault: Fault) {
  tab.set_network(match fault {
    :late_request => :late_request(49s)
    :late_reply => :late_reply(49s)
    :lost_requests => :lost_request(test_server.every_time)
    :lost_replies => :lost_reply(test_server.every_time)
    :offline => :offline
  })
}

test "whatever looks canceled is never saved, and the page ends by saying what happened"
    with scenarios, test_tabs {
  set_time_limit(3m)
  play(() => {
    (forum, kind) = (unreleased_forum(), each(Form.all))
    (tab, before) = (filled_in(forum, kind), everything_saved(forum))
    break_network(tab, each(Fault.all))
    tab.click(kind.button)
    var has_looked_canceled = false, has_pressed = false
    for pause in each([1s, 33s, 100s], [34s, 1s, 99s]) {
      wait(pause)
      if tab.is_visible("Cancel") {
        tab.click("Cancel")
        has_pressed = true
      }

      if has_pressed and looks_canceled(tab) { has_looked_canceled = true }
    }

    tab.set_network(:ok)
    wait(3m)
    (is_saved, screen) = (everything_saved(forum) != before, tab.screen())
    expect not (is_saved and has_looked_canceled)
    expect if has_pressed and not screen.contains("may have been saved") {
      screen.contains("It was too late to cancel.") == is_saved
    }

    expect not tab.is_visible("Sending…")
  })
}

test "a reply that's still being sent can't be closed after a preview has drawn it afresh"
    with scenarios, test_tabs {
  play(() => {
    forum = unreleased_forum()
    tab = filled_in(forum, :reply_and_figure)
    tab.set_network(:late_request(49s))
    tab.click("Post to the team")
    tab.click("A visitor on Apr 1, 2027")
    tab.click("The team")
    tab.click("Cancel")
    expect not looks_canceled(tab)
    wait(2m)
    expect tab.is_visible("It was too late to cancel. The post was saved.")
    expect tab.texts(css(".post-text")) == ["top", "new"]
  })
}
