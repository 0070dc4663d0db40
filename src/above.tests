// A tag above that changes while a reply is being written.
import test_tabs { BrowserTab, css }
import server/scenarios { TestClient, wait }
import ../share/codes { Code }
import ./account { joined }
import ./figure_screens { attach }
import ./figures { addresses, png }
import ./main { play }
import ./posts { reply, start_topic }
import ./releases { set_date }
import ./spring { replying, saved_in, spring }
import ./threads { forecast_in }

// Gives a topic's first post these tags.
fn retag(member: TestClient, topic: Str, tags: List<Code>) {
  due = member.send(Server.posts.forecast(none, tags)).opening
  member.send(Server.posts.retag(posts.seen(posts.shown(member, topic, "top")), due, tags))
}

fn refusal_in(tab: BrowserTab) -> Text { tab.texts(css("form .form-error")).join(" ") }

fn stop_for(lost: Str, opens: Str) -> Text {
  "A tag above has just changed, so nothing was saved. This reply no longer waits for {lost}, and would open {opens}. Tag it yourself if it should wait, or press again to go ahead."
}

test "a reply is stopped once if the quake above it is swapped, and keeps its words and figure"
    with scenarios, test_tabs {
  play(() => {
    ann = spring().ann
    topic = start_topic(ann, "The deep one", "top", picked: ["S0235b"])
    tab = replying(joined("bo"), topic)
    (has_figure, is_on_its_way) = (each(false, true), each(false, true))
    if has_figure { attach(tab, [png("plot.png")]) }
    if is_on_its_way {
      tab.set_network(:late_request(1s))
      tab.click("Post to the team")
    }

    retag(ann, topic, ["S0240a"])
    wait(3s)
    if not is_on_its_way { tab.click("Post to the team") }
    expect refusal_in(tab) == stop_for("S0235b", "on Apr 1, 2027")
    expect saved_in(ann, topic).size == 1 and tab.value("Your reply") == "leaf"

    picks_it = each(false, true)
    if picks_it {
      tab.type("Also about", "S0235b")
      tab.press("enter")
      tab.click("Your reply")
    }

    wait(1s)
    tab.click("Post to the team")
    expect saved_in(ann, topic)[1..]
      == [if picks_it { "leaf S0235b 2027-07-01" } else { "leaf 2027-04-01" }]
    expect addresses(ann, topic).size == if has_figure { 1 } else { 0 }
  })
}

test "a reply further down is stopped by a swap that keeps the date, even on a double click"
    with scenarios, test_tabs {
  play(() => {
    forum = spring()
    _ = reply(joined("bo"), forum.arrivals, "middle")
    tab = forum.ann.open_tab("/topics/{forum.arrivals}")
    tab.click("Reply to bo")
    tab.type("Your reply", "leaf")
    retag(forum.admin, forum.arrivals, ["S0240a"])
    wait(3s)
    if each(false, true) {
      tab.double_click("Post to the team")
    } else {
      tab.click("Post to the team")
    }

    wait(3s)
    expect saved_in(forum.ann, forum.arrivals).size == 2
    expect refusal_in(tab) == stop_for("S0173a", "on Apr 1, 2027")
    tab.click("Post to the team")
    expect saved_in(forum.ann, forum.arrivals).last() == "leaf 2027-04-01"
  })
}

type Harmless = added | moved | named

test "a reply isn't stopped by an added tag, a moved date, or losing a quake that it names"
    with scenarios, test_tabs {
  play(() => {
    (forum, change) = (spring(), each(Harmless.all))
    if change is :named { retag(forum.ann, forum.arrivals, ["S0235b"]) }
    tab = replying(joined("bo"), forum.arrivals)
    (date, saved): (Str, Str) = match change {
      :added => {
        retag(forum.ann, forum.arrivals, ["S0173a", "S0235b"])
        ("Jul 1", "leaf 2027-07-01")
      }
      :moved => {
        set_date(forum.admin, "S0173a", "2027-05-01")
        ("May 1", "leaf 2027-05-01")
      }
      :named => {
        tab.type("Your reply", "Like S0235b")
        retag(forum.ann, forum.arrivals, [])
        ("Jul 1", "Like S0235b S0235b 2027-07-01")
      }
    }

    wait(3s)
    expect forecast_in(tab)[0].starts_with("Opens to visitors on {date}, 2027")
    tab.click("Post to the team")
    expect saved_in(forum.ann, forum.arrivals).last() == saved
  })
}
