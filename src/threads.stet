// One topic, with as many of its posts as the viewer may read.
part privacy/threads

import calls
import codec
import sha256
import server/backend { Now, User }
import ../share/addresses { Address }
import ../share/codes
import ../share/figure_limits { Caption }
import ../share/opening { Opening }
import ../share/references { Reference }
import ./privacy/outcomes
import ./quakes { Tag }
import ./state { Figure, Readable, Signed, State, Viewer, WholePost }

// Its picture is at /figures/POST/ID.
pub data ShownFigure { key id: Text, name: Text, caption: Caption }

pub fn shown_figure(figure: Figure) -> ShownFigure {
  ShownFigure { id: figure.id, name: figure.name, caption: figure.caption }
}

// `inherited` has the quakes that a post waits for only because of a post above it. `digest` stands
// for the words, figures and tags of this post, and of every post below it that the viewer may
// read.
pub data ShownPost {
  key id: Text,
  parent_id: Text?,
  depth: Size,
  author: Text,
  posted_at: Moment,
  text: Text,
  figures: List<ShownFigure>,
  tags: List<Tag>,
  inherited: List<Tag>,
  opening: Opening,
  digest: Text,
  is_edited: Bool,
  has_replies: Bool,
  may_edit: Bool,
  may_retag: Bool,
  may_delete: Bool,
}

// The first post starts the topic, and each reply follows the post that it answers. `references`
// says where the addresses in those posts lead. The page picks each post's lines from all of them,
// since a preview's first five may not be the team's.
pub data Thread { title: Text, posts: List<ShownPost>, references: List<Reference> }

// A topic that's held back gets the same answer as one that never existed.
export query get(user: User?, db: State, now: Now, id: Text) -> Thread by anyone {
  viewer = Viewer(user, now)
  title = db.writing(viewer, id)?.title else fail calls.not_found("There's no topic to show here.")
  posts = shown_posts(db, viewer, id)
  Thread { title, posts, references: db.references(viewer, cited_in(posts)) }
}

pub fn cited_in(posts: [ShownPost]) -> List<Address> {
  Set.of(posts.flat_map(post => {
    addresses.found_in_post(post.text, post.figures.map(figure => "{figure.caption}"))
  })).into_list()
}

pub fn shown_posts(db: State, viewer: Viewer, topic_id: Str) -> List<ShownPost> {
  posts = in_reading_order(db.whole_posts_in(viewer, topic_id))
  with_replies_in_digests(posts.map(whole => shown(db, viewer, whole)))
}

fn shown(db: State, viewer: Viewer, whole: WholePost) -> ShownPost {
  Readable { id, post, waits_for, opening: opens } = whole.found
  Signed { writing, author } = whole.signed
  has_replies = db.is_answered(viewer, id)

  // A figure's id stands for its file and its name, which never change.
  captions = writing.figures.map(figure => digest_of([figure.id, figure.caption])).join("")
  ShownPost {
    id,
    parent_id: post.parent_id,
    depth: post.depth,
    author,
    posted_at: post.posted_at,
    text: writing.text,
    figures: writing.figures.map(shown_figure),
    tags: quakes.tags(db, viewer, post.tags),
    inherited: quakes.tags(db, viewer, codes.without(waits_for, post.tags)),
    opening: opens,
    digest: digest_of([id, writing.title else "", writing.text, post.tags.join(" "), captions]),
    is_edited: post.is_edited,
    has_replies,
    may_edit: viewer.may(:revise, post),
    may_retag: viewer.may(:retag, post),
    may_delete: viewer.may(:delete, post) and not has_replies,
  }
}

// The posts are in reading order, so going backwards comes to each one after its replies.
fn with_replies_in_digests(take posts: List<ShownPost>) -> List<ShownPost> {
  var of_replies = Map<Text, Text>()
  for at in reverse 0..posts.size {
    edit post = posts[at]
    post.digest = digest_of([post.digest, of_replies.swap_remove(post.id) else ""])
    if post.parent_id is some(parent_id) {
      of_replies.get_or_insert(parent_id, "").add(post.digest)
    }
  }

  posts
}

fn digest_of(parts: [Str]) -> Text {
  codec.hex(sha256.sha256(parts.map(part => "{part.size}:{part}").join("")))
}

// Puts each post's replies straight after it, oldest first.
fn in_reading_order(posts: [WholePost]) -> List<WholePost> {
  // Posts are taken from the end of `waiting`, so these lists have the newest first.
  var waiting = List<WholePost>(), replies = Map<Text, List<WholePost>>()
  for whole in posts.sorted_by(it => it.found.post.posted_at).reversed() {
    if whole.found.post.parent_id is some(parent_id) {
      replies.get_or_insert(parent_id, []).push(whole)
    } else {
      waiting.push(whole)
    }
  }

  var ordered = List<WholePost>()
  while waiting.pop() is some(next) {
    waiting.append(replies.swap_remove(next.found.id) else [])
    ordered.push(next)
  }

  ordered
}
