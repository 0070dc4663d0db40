// What an author sends to write or change a post.
import calls { Edit, ExportCall, Seen }
import server/scenarios { TestClient }
import ../../share/codes { Code }
import ../../share/opening { Opening }
import ../posts { NewPost, Version, Wording }
import ../state { Body }
import ../threads { ShownPost }
import ./plot_files { Plot, files_of, labels_of }
import ./reads { shown }

// These three post as the page does, by asking for a forecast first. They return the post's id.

pub fn start_topic(
  author: TestClient,
  title: Str,
  text: Str,
  picked: List<Code> = [],
  plots: [Plot] = [],
) -> Text {
  send_post(author, none, NewPost { title, text, picked }, plots: plots)
}

pub fn reply(
  author: TestClient,
  parent_id: Str,
  text: Str,
  picked: List<Code> = [],
  plots: [Plot] = [],
) -> Text {
  send_post(author, parent_id, NewPost { text, picked }, plots: plots)
}

pub fn send_post(author: TestClient, parent_id: Text?, post: NewPost, plots: [Plot] = []) -> Text {
  words = plots.map(plot => "{plot.name} {plot.caption}").join(" ")
  tags = codes.mentioned_in("{post.title else ""} {post.text} {words}") + post.picked
  told = author.send(Server.posts.forecast(parent_id, tags))
  (due, inherited) = (told.opening, told.inherited.map(tag => copy tag.code))
  if plots.is_empty() {
    return author.send(Server.posts.add(parent_id, due, inherited, post))
  }

  (labels, files) = (labels_of(plots), files_of(plots))
  author.send(Server.posts.add_with_figures(parent_id, due, inherited, post, labels, files))
}

pub fn seen(post: ShownPost) -> Seen<Version> {
  Seen.of(Version { id: post.id, digest: post.digest })
}

pub fn revise_reply(author: TestClient, id: Str, was: Body, text: Body, expected: Opening) {
  _ = author.send(
    Server.posts.revise(id, expected, Edit.of(Wording { text: was }, Wording { text }))
  )
}

// The call that adds these figures to a reply, and changes nothing else.
pub fn adding(post: ShownPost, plots: [Plot], due: Opening) -> ExportCall<Wording> {
  was = Wording { text: Body(post.text), figures: post.figures }
  Server.posts.revise_with_figures(
    post.id,
    due,
    Edit.of(was, was),
    labels_of(plots),
    files_of(plots),
  )
}

// Gives a topic's first post these tags.
pub fn retag(member: TestClient, topic: Str, tags: List<Code>) {
  due = member.send(Server.posts.forecast(none, tags)).opening
  member.send(Server.posts.retag(seen(shown(member, topic, "top")), due, tags))
}
