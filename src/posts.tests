import tasks
import server/scenarios { TestClient, anonymous, kill, start }
import ./account { joined, signed_in }
import ./helpers/post_calls { reply, revise_reply, seen, send_post, start_topic }
import ./helpers/quake_calls { add_dated_quake }
import ./helpers/reads { is_hidden, shown, texts_in }
import ./main { play }
import ./threads

test "a post is tagged with the quakes that it names and those that were picked" with scenarios {
  play(() => {
    ann = joined("ann")
    id = start_topic(ann, "About S0003a", "Like s0001A, and S0003a.", picked: ["S0002a", "S0001a"])
    tags = ann.send(Server.threads.get(id)).posts[0].tags.map(tag => copy tag.code)
    expect tags == ["S0001a", "S0002a", "S0003a"]
  })
}

test "each quake of a hyphenated pair holds the post back, from its title or its text"
    with scenarios {
  play(() => {
    admin = signed_in("admin")
    add_dated_quake(admin, "S0173a", "2027-02-01")
    (title, text) = each(("S0173a-S0235b", "Twins"), ("Twins", "S0173a-S0235b"))
    topic = admin.send(Server.posts.add(none, :undated, [], NewPost { title, text }))
    expect shown(admin, topic, text).tags.map(tag => copy tag.code) == ["S0173a", "S0235b"]
    expect is_hidden(topic)
  })
}

test "a quake that's named in a link or a file's name holds the post back" with scenarios {
  play(() => {
    text: Str = each("https://data.example/?q=event%20S0235b", "fig2s0235b.png", "plotS0235b.png")
    topic = start_topic(joined("ann"), "Magnitude 4.7", text)
    expect is_hidden(topic)
  })
}

test "each reply follows the post that it answers, oldest first" with scenarios {
  play(() => {
    (ann, bo) = (joined("ann"), joined("bo"))
    topic = start_topic(ann, "Wind", "top")
    first = reply(bo, topic, "1")
    _ = reply(ann, reply(bo, topic, "2"), "2.1")
    _ = reply(bo, reply(ann, first, "1.1"), "1.1.1")
    _ = reply(ann, first, "1.2")
    expect texts_in(bo, topic) == ["top", "1", "1.1", "1.1.1", "1.2", "2", "2.1"]
  })
}

test "a quake that isn't in the catalog holds back its post and all below it" with scenarios {
  play(() => {
    ann = joined("ann")
    topic = start_topic(ann, "Wind", "top")
    _ = reply(ann, reply(ann, topic, "It hid S1300a"), "below")
    _ = reply(ann, topic, "beside")
    expect texts_in(anonymous(), topic) == ["top", "beside"]
  })
}

test "a hidden topic gets the same refusal as one that doesn't exist" with scenarios {
  play(() => {
    hidden = start_topic(joined("ann"), "S1300a", "A big one")
    expect texts_in(anonymous(), each(hidden, "nothing")) fails e
      and e.kind is :not_found
      and e.message == "There's no topic to show here."
  })
}

test "a post isn't saved unless it opens when its author expects" with scenarios {
  play(() => {
    ann = joined("ann")
    topic = start_topic(ann, "Wind", "top")
    (expected, text) = each((Opening.undated, "No quake here"), (Opening.at_once, "S1300a"))
    expect ann.send(Server.posts.add(topic, expected, [], NewPost { text })) fails e
      and e.message.contains("has just changed")
    expect texts_in(ann, topic) == ["top"]
  })
}

test "a post that doesn't fit is refused with the reason" with scenarios {
  play(() => {
    ann = joined("ann")
    topic = start_topic(ann, "Wind", "top")
    expect send_post(ann, none, NewPost { text: "Hi" }) fails e
      and e.message == "Give the topic a title."
    expect send_post(ann, topic, NewPost { title: "Mine", text: "Hi" }) fails e
      and e.message == "A reply has no title."
    expect ann.send(Server.posts.add("gone", :at_once, [], NewPost { text: "Hi" })) fails e
      and e.message == "That post has been deleted."
  })
}

test "a visitor can't post, or ask when a post would open" with scenarios {
  play(() => {
    topic = start_topic(joined("ann"), "Wind", "top")
    expect anonymous().send(Server.posts.add(topic, :at_once, [], NewPost { text: "Hi" })) fails e
      and e.kind is :signed_out
    expect anonymous().send(Server.posts.forecast(none, ["S1300a"])) fails e
      and e.kind is :signed_out
  })
}

test "a reply is saved once, even if it's sent again after the server is killed" with scenarios {
  play(() => {
    ann = joined("ann")
    topic = start_topic(ann, "S1300a", "top")
    same_call = ann.with_header("idempotency-key", "k1")
    posting = Server.posts.add(topic, :undated, [], NewPost { text: "once" })
    _ = same_call.send(posting)
    kill()
    start([])
    _ = same_call.send(posting)
    expect texts_in(ann, topic) == ["top", "once"]
    expect is_hidden(topic)
  })
}

// ## Changing a post

test "an edit that names a quake hides the post and its replies, and undoing it doesn't free them"
    with scenarios {
  play(() => {
    (ann, bo) = (joined("ann"), joined("bo"))
    topic = start_topic(ann, "Wind", "top")
    id = reply(bo, topic, "a gust")
    _ = reply(ann, id, "below")
    expect revise_reply(bo, id, "a gust", "S1300a", :at_once) fails e
      and e.message.contains("has just changed")
    expect texts_in(anonymous(), topic) == ["top", "a gust", "below"]

    revise_reply(bo, id, "a gust", "S1300a", :undated)
    revise_reply(bo, id, "S1300a", "a gust", :undated)
    expect texts_in(anonymous(), topic) == ["top"] and shown(ann, topic, "a gust").is_edited
  })
}

test "once a post has replies, its author can add a tag but only a manager can take one off"
    with scenarios {
  play(() => {
    (admin, ann) = (signed_in("admin"), joined("ann"))
    topic = start_topic(ann, "Wind", "top")
    _ = reply(admin, topic, "below")
    ann.send(Server.posts.retag(seen(shown(ann, topic, "top")), :undated, ["S1300a"]))
    expect is_hidden(topic)

    untagging = Server.posts.retag(seen(shown(ann, topic, "top")), :at_once, [])
    expect ann.send(untagging) fails e
      and e.message.contains("only a data manager can take a tag off")
    admin.send(untagging)
    expect texts_in(anonymous(), topic) == ["top", "below"]
  })
}

test "not even a manager can untag a quake that the post names" with scenarios {
  play(() => {
    admin = signed_in("admin")
    topic = start_topic(admin, "S1300a", "top")
    expect admin.send(Server.posts.retag(seen(shown(admin, topic, "top")), :at_once, [])) fails _
    admin.send(Server.posts.retag(seen(shown(admin, topic, "top")), :undated, []))
    expect shown(admin, topic, "top").tags.size == 1
  })
}

test "the page is offered just what the server allows" with scenarios {
  play(() => {
    (admin, ann, bo) = (signed_in("admin"), joined("ann"), joined("bo"))
    topic = start_topic(ann, "Wind", "top")
    id = reply(ann, topic, "leaf")
    (actor, allowed) = each(
      (ann, (true, true, true)),
      (admin, (false, true, true)),
      (bo, (false, false, false)),
      (anonymous(), (false, false, false)),
    )

    offered = shown(actor, topic, "leaf")
    expect (offered.may_edit, offered.may_retag, offered.may_delete) == allowed
    expect not shown(actor, topic, "top").may_delete
    expect actor.send(Server.posts.delete(seen(shown(ann, topic, "top")))) fails _

    retagged = not (actor.send(Server.posts.retag(seen(offered), :at_once, [])) fails _)
    edited = not (revise_reply(actor, id, "leaf", "leaf!", :at_once) fails _)
    current = copy ann.send(Server.threads.get(topic)).posts[1]
    deleted = not (actor.send(Server.posts.delete(seen(current))) fails _)
    expect (edited, retagged, deleted) == allowed
  })
}

test "an edit that changes nothing leaves no mark, and is refused to all but the author"
    with scenarios {
  play(() => {
    ann = joined("ann")
    topic = start_topic(ann, "Wind", "top")
    id = reply(ann, topic, "leaf")
    revise_reply(ann, id, "leaf", "leaf", :at_once)
    expect not shown(ann, topic, "leaf").is_edited
    expect revise_reply(joined("bo"), id, "leaf", "leaf", :at_once) fails e and e.kind is :forbidden
  })
}

test "a tag that was added meanwhile isn't lost to a screen that's out of date" with scenarios {
  play(() => {
    (admin, ann) = (signed_in("admin"), joined("ann"))
    topic = start_topic(ann, "Wind", "top")
    stale = seen(shown(ann, topic, "top"))
    admin.send(Server.posts.retag(stale, :undated, ["S1300a"]))
    expect ann.send(Server.posts.retag(stale, :at_once, [])) fails e
      and e.code == "changed_elsewhere"
    expect ann.send(Server.posts.delete(stale)) fails e and e.code == "changed_elsewhere"
  })
}

type Meanwhile = nothing | retitle | reword | add_reply | swap_reply | retag

// Makes one change at this post, which is held back and has these words.
fn change_meanwhile(author: TestClient, topic: Str, text: Body, change: Meanwhile) {
  post = shown(author, topic, text)
  was = Wording { title: if post.id == topic { "Wind" } else { none }, text }
  match change {
    :nothing => {}
    :retitle if post.id == topic => {
      retitling = Edit.of(was, Wording { ..was, title: "Olivine" })
      _ = author.send(Server.posts.revise(post.id, :undated, retitling))
    }
    :retitle | :reword => {
      rewording = Edit.of(was, Wording { ..was, text: "olivine" })
      _ = author.send(Server.posts.revise(post.id, :undated, rewording))
    }
    :swap_reply if post.parent_id is some(parent_id) and not post.has_replies => {
      author.send(Server.posts.delete(seen(post)))
      _ = reply(author, parent_id, "olivine")
    }
    :swap_reply | :add_reply => _ = reply(author, post.id, "olivine")
    :retag => author.send(Server.posts.retag(seen(post), :undated, ["S1300a", "S1301a"]))
  }
}

test "a tag comes off just when nothing at or below its post has changed since it was shown"
    with scenarios {
  set_time_limit(2m)
  play(() => {
    (admin, ann) = (signed_in("admin"), joined("ann"))
    topic = start_topic(ann, "Wind", "top", picked: ["S1300a"])
    _ = reply(ann, reply(ann, topic, "middle", picked: ["S1300a"]), "leaf")
    _ = reply(ann, topic, "beside")
    (untagged, expected, affected) = each(
      ("top", Opening.at_once, "top middle leaf beside"),
      ("middle", Opening.undated, "middle leaf"),
    )

    untagging = Server.posts.retag(seen(shown(admin, topic, untagged)), expected, [])
    (place, change) = (each("top", "middle", "leaf", "beside"), each(Meanwhile.all))
    change_meanwhile(ann, topic, Body(place), change)

    if change is :nothing or not affected.contains(place) {
      admin.send(untagging)
      expect shown(admin, topic, untagged).tags.is_empty()
    } else {
      expect admin.send(untagging) fails e and e.code == "changed_elsewhere"
    }
  })
}

test "when a reply races with its parent's deletion, just one of them happens" with scenarios {
  play(() => {
    (ann, bo) = (joined("ann"), joined("bo"))
    topic = start_topic(ann, "Wind", "top")
    parent_id = reply(ann, topic, "doomed")
    racers = [
      ann.new_call(Server.posts.delete(seen(shown(ann, topic, "doomed")))),
      bo.new_call(Server.posts.add(parent_id, :at_once, [], NewPost { text: "late" })),
    ]

    first = each(0, 1)
    simulate(only: [], () => {
      replies = tasks.map_index(2, i => racers[(first + i) % 2].send())
      expect replies.count(answer => answer.status() == 200) == 1
      is_deleted = replies[first].status() == 200
      expect texts_in(ann, topic).join(" ") == if is_deleted { "top" } else { "top doomed late" }
    })
  })
}
