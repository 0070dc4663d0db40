// A small forum with nothing released yet, for the tests of what a form lets open.
import test_tabs { BrowserTab }
import server/scenarios { TestClient, anonymous }
import ./account { joined, signed_in }
import ./posts { start_topic }
import ./quakes { add_quake }
import ./releases { add_dated_quake, set_date }
import ./threads

// Ann wrote both topics. "Clear arrivals" is tagged by hand with S0173a, and "Wind noise" is
// public.
pub data Spring { admin: TestClient, ann: TestClient, arrivals: Text, wind: Text }

pub fn spring() -> Spring {
  (admin, ann) = (signed_in("admin"), joined("ann"))
  add_dated_quake(admin, "S0173a", "2027-04-01")
  add_dated_quake(admin, "S0235b", "2027-07-01")
  add_quake(admin, "S0240a", "Aftershock of S0235b")
  set_date(admin, "S0240a", "2027-04-01")
  arrivals = start_topic(ann, "Clear arrivals", "top", picked: ["S0173a"])
  wind = start_topic(ann, "Wind noise", "top")
  Spring { admin, ann, arrivals, wind }
}

// Begins a reply to Ann's post, whose text is "leaf".
pub fn replying(author: TestClient, topic: Str) -> BrowserTab {
  tab = author.open_tab("/topics/{topic}")
  tab.click("Reply to ann")
  tab.type("Your reply", "leaf")
  tab
}

// `action` is an item of the post's menu.
pub fn choose_for(tab: BrowserTab, author: Str, action: Str) {
  tab.click("More for {author}'s post")
  tab.click(action)
}

// Each post's text, its own tags and its public date, as in "top S0173a 2027-04-01".
pub fn saved_in(reader: TestClient, topic: Str) -> List<Text> {
  reader.send(Server.threads.get(topic)).posts.map(post => {
    opens: Text = match post.opening {
      :at_once => "public"
      :on(day) => "{day}"
      :undated => "undated"
    }

    "{post.text} {post.tags.map(tag => "{tag.code} ").join("")}{opens}"
  })
}

pub fn is_public(topic: Str) -> Bool {
  anonymous().post_call(Server.threads.get(topic)).status() == 200
}
