// Writing posts, and telling their authors beforehand when they would open.
import server/backend { Now, Tx, User }
import ../share/codes { Code }
import ../share/opening { Opening }
import ./quakes { Tag }
import ./state { Body, State, Title, Viewer, Writing }

// `own` has a post's tags, and `inherited` the other quakes that it waits for because of a post
// above.
pub data Forecast { opening: Opening, own: List<Tag>, inherited: List<Tag> }

// When a post with these tags would open, as an answer to `parent_id` or else as a new topic.
export query forecast(
  user: User,
  db: State,
  now: Now,
  parent_id: Text?,
  tags: List<Code>,
) -> Forecast {
  viewer = Viewer(user, now)
  var above = List<Code>()
  if parent_id is some(id) {
    above = db.post(viewer, id)?.waits_for else fail state.post_is_gone()
  }

  own = quakes.tags(db, viewer, codes.distinct(tags))
  inherited = quakes.tags(db, viewer, above.filter(code => not tags.has(code)))
  Forecast { opening: opening.after_all((own + inherited).map(tag => tag.release)), own, inherited }
}

// `picked` has the quakes that the post is about without naming them.
pub data NewPost { title: Title? = none, text: Body, picked: List<Code> = [] }

// `expected` is the opening that the author was shown. Returns the new post's id.
export mutation add(
  _: User,
  edit db: State,
  edit tx: Tx,
  parent_id: Text?,
  expected: Opening,
  post: NewPost,
) -> Text {
  writing = Writing { title: post.title, text: post.text }
  db.add_post(edit tx, parent_id, writing, post.picked, expected)
}
