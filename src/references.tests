// Where the addresses that are pasted into posts lead.
import calls { Edit }
import server/scenarios { TestClient, anonymous, wait }
import ./account { joined, signed_in }
import ./main { play }
import ./posts { Wording, reply, seen, shown, start_topic }
import ./releases { set_date, staggered_topic }
import ./shorthand { set_up_catalog }
import ./state { Title }
import ./threads

// Two public topics. Bo has replied to the manager's "Clear arrivals", and Ann is the scientist.
data Forum {
  admin: TestClient,
  ann: TestClient,
  bo: TestClient,
  wind: Text,
  clear: Text,
  answer: Text,
}

fn Forum.new() -> Forum {
  (admin, ann, bo) = (set_up_catalog(), joined("ann"), joined("bo"))
  clear = start_topic(admin, "Clear arrivals", "Look", picked: ["S0173a"])
  Forum {
    admin,
    ann,
    bo,
    wind: start_topic(ann, "Wind noise", "A gust"),
    clear,
    answer: reply(bo, clear, "Agreed"),
  }
}

// The ticket's addresses W, A and R.
fn Forum.addresses(self) -> (Text, Text, Text) {
  ("/topics/{@wind}", "/topics/{@clear}", "/topics/{@clear}#post-{@answer}")
}

// What someone is sent of the addresses in a topic's posts.
fn references_in(reader: TestClient, topic: Str) -> List<Text> {
  reader.send(Server.threads.get(topic)).references.map(it => "{it.title}/{it.author else ""}")
}

test "a topic comes with where each address in its posts leads, once" with scenarios {
  play(() => {
    forum = Forum()
    (w, a, r) = forum.addresses()
    expect references_in(forum.ann, forum.wind) == []

    _ = reply(forum.ann, forum.wind, "{r} {a} /topics/{forum.answer} {w}#post-{forum.answer}")
    _ = reply(forum.bo, forum.wind, "{a} {w}#post-{forum.wind}")
    expect references_in(each(forum.ann, anonymous()), forum.wind)
      == ["Clear arrivals/bo", "Clear arrivals/", "Wind noise/ann"]
  })
}

test "a visitor is told where an address leads only while they can read what's there"
    with scenarios {
  play(() => {
    (admin, ann) = (signed_in("admin"), joined("ann"))
    (crust, core) = (staggered_topic(admin, admin), start_topic(ann, "Core", "S0003a"))
    below_held = shown(ann, crust, "untagged").id
    topic = start_topic(ann, "Links", "/topics/{core} /topics/{crust}#post-{below_held}")
    expect references_in(ann, topic) == ["Core/", "Crust/Admin"]
    expect references_in(anonymous(), topic) == []

    wait(15h)
    expect references_in(anonymous(), topic) == ["Crust/Admin"]
    wait(24h)
    expect references_in(anonymous(), topic) == ["Core/", "Crust/Admin"]
    set_date(admin, "S0001a", "")
    expect references_in(anonymous(), topic) == ["Core/"]
  })
}

test "referring to a held topic leaves a post's words, tags and date as they were" with scenarios {
  play(() => {
    forum = Forum()
    text = "See /topics/{start_topic(forum.bo, "Core", "S0235b")}"
    _ = reply(forum.ann, forum.wind, text)
    post = shown(each(forum.ann, anonymous()), forum.wind, text)
    expect post.tags.is_empty() and post.inherited.is_empty() and post.opening is :at_once
  })
}

test "a new title for what a post refers to doesn't stop its deletion" with scenarios {
  play(() => {
    forum = Forum()
    (_, a, _) = forum.addresses()
    _ = reply(forum.ann, forum.wind, a)
    before = seen(shown(forum.ann, forum.wind, a))
    retitle(forum, "Picks")
    forum.ann.send(Server.posts.delete(before))
    expect references_in(forum.ann, forum.wind) == []
  })
}

fn retitle(forum: Forum, title: Title) {
  was = Wording { title: "Clear arrivals", text: "Look" }
  due = shown(forum.admin, forum.clear, "Look").opening
  _ = forum.admin.send(Server.posts.revise(forum.clear, due, Edit.of(was, Wording {
    ..was,
    title,
  })))
}
