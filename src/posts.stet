// Writing posts, and telling their authors beforehand when they would open.
import calls { Edit, Seen }
import server/backend { Now, Tx, User }
import ../share/codes { Code }
import ../share/opening { Opening }
import ./quakes { Tag }
import ./state { Body, State, Title, Viewer, Writing }
import ./threads

// `own` has a post's tags, and `inherited` the other quakes that it waits for because of a post
// above.
pub data Forecast { opening: Opening, own: List<Tag>, inherited: List<Tag> }

// When a post with these tags would open, as an answer to `parent_id` or else as a new topic.
export query forecast(
  user: User,
  db: State,
  now: Now,
  parent_id: Text?,
  tags: List<Code>,
) -> Forecast {
  forecast_for(db, Viewer(user, now), parent_id, tags)
}

pub fn forecast_for(db: State, viewer: Viewer, parent_id: Text?, tags: [Code]) -> Forecast {
  var above = List<Code>()
  if parent_id is some(id) {
    above = db.post(viewer, id)?.waits_for else fail state.post_is_gone()
  }

  own = quakes.tags(db, viewer, codes.distinct(tags))
  inherited = quakes.tags(db, viewer, codes.without(above, tags))
  Forecast { opening: opening.after_all((own + inherited).map(tag => tag.release)), own, inherited }
}

// `picked` has the quakes that the post is about without naming them.
pub data NewPost { title: Title? = none, text: Body, picked: List<Code> = [] }

// `expected` and `inherited` are from the forecast that the author was shown. Returns the new
// post's id.
export mutation add(
  _: User,
  edit db: State,
  edit tx: Tx,
  parent_id: Text?,
  expected: Opening,
  inherited: List<Code>,
  post: NewPost,
) -> Text {
  writing = Writing { title: post.title, text: post.text }
  db.add_post(edit tx, parent_id, writing, post.picked, expected, inherited)
}

pub data Wording { title: Title? = none, text: Body }

export mutation revise(
  user: User,
  edit db: State,
  edit tx: Tx,
  id: Text,
  expected: Opening,
  change: Edit<Wording>,
) -> Wording {
  db.check_may(tx, id, :revise)
  saved = db.writing(Viewer(user, tx.now), id) else fail state.post_is_gone()
  typed = change.over(Wording { title: saved.title, text: saved.text })
  writing = Writing { title: typed.title, text: typed.text }
  if writing != saved { db.revise_post(tx, id, writing, expected) }
  typed
}

// A post as someone saw it when they chose to retag or delete it. Taking a tag off can publish
// every post below, so the digest covers those too.
pub data Version { id: Text, digest: Text }

fn check_unchanged(db: State, viewer: Viewer, seen: Seen<Version>) {
  found = db.post(viewer, seen.value.id) else fail state.post_is_gone()
  thread = threads.shown_posts(db, viewer, found.post.topic_id)
  current = thread.first_where(post => post.id == found.id) else panic("a post is in its topic")
  seen.check_unchanged(Version { id: current.id, digest: current.digest })
}

// The post's tags become `picked` and the quakes that it names.
export mutation retag(
  user: User,
  edit db: State,
  edit tx: Tx,
  seen: Seen<Version>,
  expected: Opening,
  picked: List<Code>,
) {
  (viewer, id) = (Viewer(user, tx.now), seen.value.id)
  check_unchanged(db, viewer, seen)
  writing = db.writing(viewer, id) else fail state.post_is_gone()
  db.retag_post(tx, id, writing.mentions() + picked, expected)
}

export mutation delete(user: User, edit db: State, edit tx: Tx, seen: Seen<Version>) {
  check_unchanged(db, Viewer(user, tx.now), seen)
  db.delete_post(tx, seen.value.id)
}
