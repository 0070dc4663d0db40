// One topic, with as many of its posts as the viewer may read.
part privacy/threads

import calls
import codec
import sha256
import server/backend { Now, User }
import ../share/codes
import ../share/opening { Opening }
import ./privacy/outcomes
import ./quakes { Tag }
import ./state { Readable, Signed, State, Viewer }

// `inherited` has the quakes that a post waits for only because of a post above it. `digest` stands
// for the words and tags of this post, and of every post below it that the viewer may read.
pub data ShownPost {
  key id: Text,
  parent_id: Text?,
  depth: Size,
  author: Text,
  posted_at: Moment,
  text: Text,
  tags: List<Tag>,
  inherited: List<Tag>,
  opening: Opening,
  digest: Text,
  is_edited: Bool,
  has_replies: Bool,
  may_edit: Bool,
  may_retag: Bool,
  may_delete: Bool,
}

// The first post starts the topic, and each reply follows the post that it answers.
pub data Thread { title: Text, posts: List<ShownPost> }

// A topic that's held back gets the same answer as one that never existed.
export query get(user: User?, db: State, now: Now, id: Text) -> Thread by anyone {
  viewer = Viewer(user, now)
  title = db.writing(viewer, id)?.title else fail calls.not_found("There's no topic to show here.")
  Thread { title, posts: shown_posts(db, viewer, id) }
}

pub fn shown_posts(db: State, viewer: Viewer, topic_id: Str) -> List<ShownPost> {
  posts = in_reading_order(db.posts_in(viewer, topic_id))
  with_replies_in_digests(posts.map(found => shown(db, viewer, found)))
}

pub fn writing_of(db: State, viewer: Viewer, found: Readable) -> Signed {
  db.signed(viewer, found.id) else panic("a post and its words come and go together")
}

fn shown(db: State, viewer: Viewer, found: Readable) -> ShownPost {
  Readable { id, post, waits_for, opening: opens } = found
  (writing, has_replies) = (writing_of(db, viewer, found), db.is_answered(viewer, id))
  ShownPost {
    id,
    parent_id: post.parent_id,
    depth: post.depth,
    author: writing.author,
    posted_at: post.posted_at,
    text: writing.text,
    tags: quakes.tags(db, viewer, post.tags),
    inherited: quakes.tags(db, viewer, codes.without(waits_for, post.tags)),
    opening: opens,
    digest: digest_of([id, writing.title else "", writing.text, post.tags.join(" ")]),
    is_edited: post.is_edited,
    has_replies,
    may_edit: viewer.may(:revise, post),
    may_retag: viewer.may(:retag, post),
    may_delete: viewer.may(:delete, post) and not has_replies,
  }
}

// The posts are in reading order, so going backwards comes to each one after its replies.
fn with_replies_in_digests(take posts: List<ShownPost>) -> List<ShownPost> {
  var of_replies = Map<Text, Text>()
  for at in reverse 0..posts.size {
    edit post = posts[at]
    post.digest = digest_of([post.digest, of_replies.swap_remove(post.id) else ""])
    if post.parent_id is some(parent_id) {
      of_replies.get_or_insert(parent_id, "").add(post.digest)
    }
  }

  posts
}

fn digest_of(parts: [Str]) -> Text {
  codec.hex(sha256.sha256(parts.map(part => "{part.size}:{part}").join("")))
}

// Puts each post's replies straight after it, oldest first.
fn in_reading_order(posts: [Readable]) -> List<Readable> {
  // Posts are taken from the end of `waiting`, so these lists have the newest first.
  var waiting = List<Readable>(), replies = Map<Text, List<Readable>>()
  for found in posts.sorted_by(it => it.post.posted_at).reversed() {
    if found.post.parent_id is some(parent_id) {
      replies.get_or_insert(parent_id, []).push(found)
    } else {
      waiting.push(found)
    }
  }

  var ordered = List<Readable>()
  while waiting.pop() is some(next) {
    waiting.append(replies.swap_remove(next.id) else [])
    ordered.push(next)
  }

  ordered
}
