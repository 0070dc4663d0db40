import server/scenarios { TestClient, anonymous, kill, start }
import ./account { joined }
import ./main { play }
import ./threads

// These two post as the page does, by asking for a forecast first. They return the post's id.

pub fn start_topic(author: TestClient, title: Str, text: Str, picked: List<Code> = []) -> Text {
  send_post(author, none, NewPost { title, text, picked })
}

pub fn reply(author: TestClient, parent_id: Str, text: Str, picked: List<Code> = []) -> Text {
  send_post(author, parent_id, NewPost { text, picked })
}

fn send_post(author: TestClient, parent_id: Text?, post: NewPost) -> Text {
  tags = codes.mentioned_in("{post.title else ""} {post.text}") + post.picked
  expected = author.send(Server.posts.forecast(parent_id, tags)).opening
  author.send(Server.posts.add(parent_id, expected, post))
}

// The texts that someone can read in a topic, in order.
pub fn texts_in(reader: TestClient, topic_id: Str) -> List<Text> {
  reader.send(Server.threads.get(topic_id)).posts.map(post => copy post.text)
}

test "a post is tagged with the quakes that it names and those that were picked" with scenarios {
  play(() => {
    ann = joined("ann")
    id = start_topic(ann, "About S0003a", "Like s0001A, and S0003a.", picked: ["S0002a", "S0001a"])
    tags = ann.send(Server.threads.get(id)).posts[0].tags.map(tag => copy tag.code)
    expect tags == ["S0001a", "S0002a", "S0003a"]
  })
}

test "each reply follows the post that it answers, oldest first" with scenarios {
  play(() => {
    (ann, bo) = (joined("ann"), joined("bo"))
    topic = start_topic(ann, "Wind", "top")
    first = reply(bo, topic, "1")
    _ = reply(ann, reply(bo, topic, "2"), "2.1")
    _ = reply(bo, reply(ann, first, "1.1"), "1.1.1")
    _ = reply(ann, first, "1.2")
    expect texts_in(bo, topic) == ["top", "1", "1.1", "1.1.1", "1.2", "2", "2.1"]
  })
}

test "a quake that isn't in the catalog holds back its post and all below it" with scenarios {
  play(() => {
    ann = joined("ann")
    topic = start_topic(ann, "Wind", "top")
    _ = reply(ann, reply(ann, topic, "It hid S1300a"), "below")
    _ = reply(ann, topic, "beside")
    expect texts_in(anonymous(), topic) == ["top", "beside"]
  })
}

test "a hidden topic gets the same refusal as one that doesn't exist" with scenarios {
  play(() => {
    hidden = start_topic(joined("ann"), "S1300a", "A big one")
    expect texts_in(anonymous(), each(hidden, "nothing")) fails e
      and e.kind is :not_found
      and e.message == "There's no topic to show here."
  })
}

test "a post isn't saved unless it opens when its author expects" with scenarios {
  play(() => {
    ann = joined("ann")
    topic = start_topic(ann, "Wind", "top")
    (expected, text) = each((Opening.undated, "No quake here"), (Opening.at_once, "S1300a"))
    expect ann.send(Server.posts.add(topic, expected, NewPost { text })) fails e
      and e.message.contains("has just changed")
    expect texts_in(ann, topic) == ["top"]
  })
}

test "a post that doesn't fit is refused with the reason" with scenarios {
  play(() => {
    ann = joined("ann")
    topic = start_topic(ann, "Wind", "top")
    expect send_post(ann, none, NewPost { text: "Hi" }) fails e
      and e.message == "Give the topic a title."
    expect send_post(ann, topic, NewPost { title: "Mine", text: "Hi" }) fails e
      and e.message == "A reply has no title."
    expect ann.send(Server.posts.add("gone", :at_once, NewPost { text: "Hi" })) fails e
      and e.message == "That post has been deleted."
  })
}

test "a visitor can't post, or ask when a post would open" with scenarios {
  play(() => {
    topic = start_topic(joined("ann"), "Wind", "top")
    expect anonymous().send(Server.posts.add(topic, :at_once, NewPost { text: "Hi" })) fails e
      and e.kind is :signed_out
    expect anonymous().send(Server.posts.forecast(none, ["S1300a"])) fails e
      and e.kind is :signed_out
  })
}

test "a reply is saved once, even if it's sent again after the server is killed" with scenarios {
  play(() => {
    ann = joined("ann")
    topic = start_topic(ann, "S1300a", "top")
    same_call = ann.with_header("idempotency-key", "k1")
    posting = Server.posts.add(topic, :undated, NewPost { text: "once" })
    _ = same_call.send(posting)
    kill()
    start([])
    _ = same_call.send(posting)
    expect texts_in(ann, topic) == ["top", "once"]
    expect texts_in(anonymous(), topic) fails e and e.kind is :not_found
  })
}
