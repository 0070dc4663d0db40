// Writing posts, and telling their authors beforehand when they would open.
import calls { Edit, Seen }
import server/backend { After, Now, Tx, User }
import server/backend_uploads { SavedFile }
import ../share/codes { Code }
import ../share/figure_limits { Caption, FileName, max_bytes, max_figures }
import ../share/opening { Opening }
import ./quakes { Tag }
import ./state { Body, Figure, State, Title, Viewer, Writing }
import ./threads { ShownFigure }

// `own` has a post's tags, and `inherited` the other quakes that it waits for because of a post
// above.
pub data Forecast { opening: Opening, own: List<Tag>, inherited: List<Tag> }

// When a post with these tags would open, as an answer to `parent_id` or else as a new topic.
export query forecast(
  user: User,
  db: State,
  now: Now,
  parent_id: Text?,
  tags: List<Code>,
) -> Forecast {
  forecast_for(db, Viewer(user, now), parent_id, tags)
}

pub fn forecast_for(db: State, viewer: Viewer, parent_id: Text?, tags: [Code]) -> Forecast {
  var above = List<Code>()
  if parent_id is some(id) {
    above = db.post(viewer, id)?.waits_for else fail state.post_is_gone()
  }

  own = quakes.tags(db, viewer, codes.distinct(tags))
  inherited = quakes.tags(db, viewer, codes.without(above, tags))
  Forecast { opening: opening.after_all((own + inherited).map(tag => tag.release)), own, inherited }
}

// `picked` has the quakes that the post is about without naming them.
pub data NewPost { title: Title? = none, text: Body, picked: List<Code> = [] }

// `expected` and `inherited` are from the forecast that the author was shown. Returns the new
// post's id.
export mutation add(
  _: User,
  edit db: State,
  edit tx: Tx,
  parent_id: Text?,
  expected: Opening,
  inherited: List<Code>,
  post: NewPost,
) -> Text {
  writing = Writing { title: post.title, text: post.text }
  db.add_post(edit tx, parent_id, writing, post.picked, expected, inherited)
}

// What goes with each file that's sent. A form may escape the name that a file comes under, as it
// does a quote, so the one that its author saw is sent here.
pub data Label { name: FileName, caption: Caption }

pub type Pictures = calls.Uploads<max_figures, max_bytes>

// Like `add`, with a label for each file. A post with no files still goes by `add`, since a page
// can only take back a call that's lost in an outage if it's a plain transaction.
export mutation add_with_figures(
  _: User,
  parent_id: Text?,
  expected: Opening,
  inherited: List<Code>,
  post: NewPost,
  labels: List<Label>,
  files: Pictures,
) -> After<PostWithFigures, Text> {
  After(PostWithFigures { parent_id, expected, inherited, post, labels, files })
}

data PostWithFigures {
  parent_id: Text?,
  expected: Opening,
  inherited: List<Code>,
  post: NewPost,
  labels: List<Label>,
  files: Pictures,
}

PostWithFigures is backend_uploads.Change {
  fn save(self, _: User, edit db: State, edit tx: Tx, files: [SavedFile]) -> Text {
    figures = new_figures(edit tx, @labels, files)
    writing = Writing { title: @post.title, text: @post.text, figures }
    db.add_post(edit tx, @parent_id, writing, @post.picked, @expected, @inherited)
  }
}

fn new_figures(edit tx: Tx, labels: [Label], files: [SavedFile]) -> List<Figure> {
  if labels.size != files.size {
    fail calls.invalid("Each figure needs one file and one caption.")
  }

  var figures = List<Figure>()
  for at, saved in files {
    Label { name, caption } = labels[at]
    id = state.unordered_id(edit tx)
    figures.push(Figure { id, name, caption, file: saved.file, media_type: saved.media_type })
  }

  figures
}

// `figures` are those that the post already has. An edit may recaption one, or leave it out.
pub data Wording { title: Title? = none, text: Body, figures: List<ShownFigure> = [] }

fn wording_of(writing: Writing) -> Wording {
  figures = writing.figures.map(threads.shown_figure)
  Wording { title: writing.title, text: writing.text, figures }
}

export mutation revise(
  user: User,
  edit db: State,
  edit tx: Tx,
  id: Text,
  expected: Opening,
  change: Edit<Wording>,
) -> Wording {
  save_edit(user, edit db, tx, id, expected, change, [])
}

// Like `revise`, with new figures, as `add_with_figures` has them.
export mutation revise_with_figures(
  _: User,
  id: Text,
  expected: Opening,
  change: Edit<Wording>,
  labels: List<Label>,
  files: Pictures,
) -> After<EditWithFigures, Wording> {
  After(EditWithFigures { id, expected, change, labels, files })
}

data EditWithFigures {
  id: Text,
  expected: Opening,
  change: Edit<Wording>,
  labels: List<Label>,
  files: Pictures,
}

EditWithFigures is backend_uploads.Change {
  fn save(self, user: User, edit db: State, edit tx: Tx, files: [SavedFile]) -> Wording {
    added = new_figures(edit tx, @labels, files)
    save_edit(user, edit db, tx, @id, @expected, @change, added)
  }
}

fn save_edit(
  user: User,
  edit db: State,
  tx: Tx,
  id: Str,
  expected: Opening,
  change: Edit<Wording>,
  added: [Figure],
) -> Wording {
  db.check_may(tx, id, :revise)
  saved = db.writing(Viewer(user, tx.now), id) else fail state.post_is_gone()
  typed = change.over(wording_of(saved))
  figures = kept_figures(saved.figures, typed.figures) + added
  writing = Writing { title: typed.title, text: typed.text, figures }
  if writing != saved { db.revise_post(tx, id, writing, expected) }
  wording_of(writing)
}

// Only captions are taken from the page, so a figure keeps its file, its name and its place.
fn kept_figures(saved: [Figure], typed: [ShownFigure]) -> List<Figure> {
  if typed.first_where(it => not saved.any(figure => figure.id == it.id)) is some(unknown) {
    fail calls.invalid("“{unknown.name}” is no longer in this post, so remove it here too.")
  }

  saved.filter_map(figure => {
    Figure { ..figure, caption: (try typed.first_where(it => it.id == figure.id)).caption }
  })
}

// A post as someone saw it when they chose to retag or delete it. Taking a tag off can publish
// every post below, so the digest covers those too.
pub data Version { id: Text, digest: Text }

fn check_unchanged(db: State, viewer: Viewer, seen: Seen<Version>) {
  found = db.post(viewer, seen.value.id) else fail state.post_is_gone()
  thread = threads.shown_posts(db, viewer, found.post.topic_id)
  current = thread.first_where(post => post.id == found.id) else panic("a post is in its topic")
  seen.check_unchanged(Version { id: current.id, digest: current.digest })
}

// The post's tags become `picked` and the quakes that it names.
export mutation retag(
  user: User,
  edit db: State,
  edit tx: Tx,
  seen: Seen<Version>,
  expected: Opening,
  picked: List<Code>,
) {
  viewer = Viewer(user, tx.now)
  check_unchanged(db, viewer, seen)
  db.retag_post(tx, viewer, seen.value.id, picked, expected)
}

export mutation delete(user: User, edit db: State, edit tx: Tx, seen: Seen<Version>) {
  check_unchanged(db, Viewer(user, tx.now), seen)
  db.delete_post(tx, seen.value.id)
}
