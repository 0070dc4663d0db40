// What the server gives a reader.
import server/scenarios { Reply, TestClient, anonymous }
import ../threads { ShownPost }
import ../topics { Search }

// The texts that someone can read in a topic, in order.
pub fn texts_in(reader: TestClient, topic_id: Str) -> List<Text> {
  reader.send(Server.threads.get(topic_id)).posts.map(post => copy post.text)
}

// The post with this text, as its topic's screen shows it.
pub fn shown(reader: TestClient, topic_id: Str, text: Str) -> ShownPost {
  thread = reader.send(Server.threads.get(topic_id))
  thread.posts.first_where(post => post.text == text) else panic("no post says {text}")
}

pub fn tags_of(reader: TestClient, topic: Str) -> Text {
  reader.send(Server.threads.get(topic)).posts[0].tags.map(tag => "{tag.code}").join(" ")
}

// Each post's text, its own tags and its public date, as in "top S0173a 2027-04-01".
pub fn saved_in(reader: TestClient, topic: Str) -> List<Text> {
  reader.send(Server.threads.get(topic)).posts.map(post => {
    opens: Text = match post.opening {
      :at_once => "public"
      :on(day) => "{day}"
      :undated => "undated"
    }

    "{post.text} {post.tags.map(tag => "{tag.code} ").join("")}{opens}"
  })
}

// Whether a visitor is told that there's no such topic.
pub fn is_hidden(topic: Str) -> Bool {
  texts_in(anonymous(), topic) fails e and e.kind is :not_found
}

pub fn titles(reader: TestClient, search: Search = Search {}) -> List<Text> {
  reader.send(Server.topics.list(search)).topics.map(topic => copy topic.title)
}

// ## Figures

// The address of each figure that someone is shown in a topic, in order.
pub fn addresses(reader: TestClient, topic: Str) -> List<Text> {
  thread = reader.send(Server.threads.get(topic))
  thread.posts.flat_map(post => post.figures.map(figure => "/figures/{post.id}/{figure.id}"))
}

pub fn pictures(reader: TestClient, asked: [Text]) -> List<List<u8>> {
  asked.map(address => reader.get(address).bytes())
}

// Whether the address answers just as a made-up one does.
pub fn is_missing(reader: TestClient, address: Str) -> Bool {
  answer = reader.get(address)
  answer.status() == 404 and all_but_date(answer) == all_but_date(reader.get("/figures/made/up"))
}

fn all_but_date(answer: Reply) -> (Int, List<Text>, Text) {
  headers = answer.header_text.lines().filter(line => not line.starts_with("date:"))
  (answer.status(), headers.map(line => "{line}"), copy answer.body)
}

// Asks as a browser does for an address that it opens.
pub fn in_a_tab(reader: TestClient) -> TestClient {
  reader.with_header("accept", "text/html,application/xhtml+xml,image/webp,*/*;q=0.8")
}
