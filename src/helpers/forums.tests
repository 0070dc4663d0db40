// Forums for scenes to start from. A scene starts on March 1, 2027, just after 09:00 UTC.
import server/scenarios { TestClient }
import ../account { joined, signed_in }
import ./post_calls { reply, start_topic }
import ./quake_calls { add_dated_quake, add_quake, set_date }

// Returns the manager who added these two.
pub fn unreleased_catalog() -> TestClient {
  admin = signed_in("admin")
  add_dated_quake(admin, "S0173a", "2027-04-01")
  add_dated_quake(admin, "S0235b", "2027-07-01")
  admin
}

// That catalog, with S0240a due on Apr 1 too, and two topics by Ann. "Clear arrivals" is tagged by
// hand with S0173a, and "Wind noise" is public.
pub data UnreleasedForum { admin: TestClient, ann: TestClient, arrivals: Text, wind: Text }

pub fn unreleased_forum() -> UnreleasedForum {
  (admin, ann) = (unreleased_catalog(), joined("ann"))
  add_quake(admin, "S0240a", "Aftershock of S0235b")
  set_date(admin, "S0240a", "2027-04-01")
  arrivals = start_topic(ann, "Clear arrivals", "top", picked: ["S0173a"])
  wind = start_topic(ann, "Wind noise", "top")
  UnreleasedForum { admin, ann, arrivals, wind }
}

// Of these, only S0173a is released. Returns the manager who added them.
pub fn set_up_catalog() -> TestClient {
  admin = signed_in("admin")
  add_dated_quake(admin, "S0173a", "2027-02-01")
  add_dated_quake(admin, "S0173b", "2999-01-01")
  add_dated_quake(admin, "S0235b", "2999-06-01")
  admin
}

// A topic on a released quake. One reply brings in a quake that's due tomorrow, and a reply to that
// brings in one that's due the day after. Returns the topic's id.
pub fn staggered_topic(manager: TestClient, author: TestClient) -> Text {
  add_dated_quake(manager, "S0001a", "2027-02-01")
  add_dated_quake(manager, "S0002a", "2027-03-02")
  add_dated_quake(manager, "S0003a", "2027-03-03")
  topic = start_topic(author, "Crust", "top", picked: ["S0001a"])
  second = reply(author, topic, "second", picked: ["S0002a"])
  _ = reply(author, reply(author, second, "third", picked: ["S0003a"]), "early", picked: ["S0001a"])
  _ = reply(author, second, "untagged")
  _ = reply(author, topic, "beside")
  topic
}
