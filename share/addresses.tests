fn topic(id: Str) -> Address { Address { topic_id: id } }

fn post(topic_id: Str, id: Str) -> Address { Address { topic_id, post_id: id } }

test "a link that the page makes is found again when it's pasted" {
  address = each(topic("1f"), post("1f", "2e"))
  expect found_in("{address.href()}") == [address]
}

test "what comes before an address makes no difference" {
  before: Str = each("", "See ", "https://forum.example.org", "(", "é", "x", "/", "/topics/ ")
  expect found_in("{before}/topics/1f") == [topic("1f")]
  expect found_in("{before}/topics/1f#post-2e") == [post("1f", "2e")]
}

test "an id is the whole run of ASCII letters and digits" {
  after: Str = each("", ".", ")", " x", "-x", "_x", "é", "/", "?preview=2027-03-02")
  expect found_in("/topics/1fxZ{after}") == [topic("1fxZ")]
  expect found_in("/topics/1f#post-2exZ{after}") == [post("1f", "2exZ")]
}

test "a topic's address stands unless a post's id comes straight after it" {
  after: Str = each("#top", "#post", "#post-", "#post- 2e", "#Post-2e", " #post-2e", "/#post-2e")
  expect found_in("/topics/1f{after}") == [topic("1f")]
}

expect found_in(each("", "/topics/", "/topics/é", "topics/1f", "/Topics/1f", "/topics/#post-2e"))
  == []

expect found_in("/topics/topics/1f") == [topic("topics"), topic("1f")]
expect found_in("/topics/1f#post-2e/topics/3d") == [post("1f", "2e"), topic("3d")]

test "a post's addresses come once each, from its text and then from each caption" {
  text = "/topics/b#post-r /topics/b /topics/b#post-r"
  expect found_in_post(text, ["/topics/c /topics/b", "/topics/a /topics/b#post-b"])
    == [post("b", "r"), topic("b"), topic("c"), topic("a"), post("b", "b")]
}

test "no address runs on from the text or a caption into the next" {
  expect found_in_post("/topics/a#post-", ["r /topics/b", "c /topics/", "d"])
    == [topic("a"), topic("b")]
}
