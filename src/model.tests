// Runs random histories of a forum through the real State and through a slow model, which is
// written straight from the spec and shares no code with it.
import time
import server/attachments
import server/saved_state
import ../share/addresses { Address }
import ../share/codes { Code }
import ../share/figure_limits { Caption, FileName }
import ../share/opening { Opening }
import ../share/references { Reference }
import ../share/roles { Role }
import ./gallery
import ./holds { Hold, Wave }
import ./posts
import ./quakes { Tag }
import ./releases { Plan }
import ./state { Details, Figure, State, Viewer, Writing, empty_state, manager_on }
import ./threads

// The last quake is never in the catalog.
type Quake = Int where 0 <= it <= 4
type KnownQuake = Int where 0 <= it <= 3
type Day = Int where 1 <= it <= 4
type Pick = Int where 0 <= it <= 255

const every_quake: [Quake] = [0, 1, 2, 3, 4]

// As in S0001b, s001B and S0001a/b. The last names the sol's first quake too.
type Spelling = full | short | further

// Where a figure mentions its quake.
type Place = caption | file_name | nowhere

// An address that's made from a post's id: as a topic's, as its own, or as if it were in another's
// topic.
type Citation = as_topic(Pick) | as_post(Pick) | misplaced(post: Pick, beside: Pick)

type Step =
  | start(tags: List<Quake>)
  | answer(post: Pick, tags: List<Quake>)
  | retag(post: Pick, tags: List<Quake>)
  | revise(post: Pick, named: Quake, spelling: Spelling)
  | add_figure(post: Pick, named: Quake, spelling: Spelling, place: Place)
  | remove_figure(post: Pick)
  | cite(post: Pick, cited: List<Citation>, in_caption: Bool)
  | delete(post: Pick)
  | set_date(quake: KnownQuake, day: Day?)

data ModelFigure {
  id: Text,
  name: Text = "plot.png",
  caption: Text = "Plot",
  named: List<Quake> = [],
  cited: List<Address> = [],
}

data ModelPost {
  id: Text,
  parent_id: Text?,
  tags: List<Quake>,
  named: List<Quake> = [],
  title: Text = "Title",
  text: Text = "Text",
  cited: List<Address> = [],
  figures: List<ModelFigure> = [],
}

data Model { posts: List<ModelPost> = [], dates: List<Day?> = [1, 2, 3, none, none] }

fn Model.parent(self, post: ModelPost) -> ModelPost? {
  copy @posts.first_where(other => other.id == post.parent_id)
}

fn Model.is_released(self, quake: Quake, today: Day) -> Bool {
  @dates[quake] is some(day) and day <= today
}

fn Model.is_public(self, post: ModelPost, today: Day) -> Bool {
  post.tags.all(quake => @is_released(quake, today))
    and (@parent(post).map(parent => @is_public(parent, today)) else true)
}

fn Model.chain(self, post: ModelPost) -> List<Quake> {
  post.tags + (@parent(post).map(parent => @chain(parent)) else [])
}

fn Model.topic_of(self, post: ModelPost) -> Text {
  @parent(post).map(parent => @topic_of(parent)) else copy post.id
}

fn Model.opening(self, post: ModelPost) -> Opening {
  if @chain(post).is_empty() { return :at_once }
  for day in 1..=4 {
    if @is_public(post, day) { return :on(date_of(day)) }
  }

  :undated
}

fn Model.public_ids(self, today: Day) -> List<Text> {
  @posts.filter(post => @is_public(post, today)).map(post => copy post.id).sorted()
}

fn Model.figures_in(self, ids: [Text]) -> Int {
  @posts.filter(post => ids.has(post.id)).sum(post => post.figures.size)
}

fn Model.with_date(self, chosen: [Quake], day: Day?) -> Model {
  var changed = copy self
  for quake in chosen { changed.dates[quake] = day }
  changed
}

// These quakes, each once and in order, with their dates.
fn Model.tags(self, wanted: [Quake]) -> List<Tag> {
  every_quake
    .filter(quake => wanted.has(quake))
    .map(quake => Tag { code: code_of(quake), release: @dates[quake].map(date_of) })
}

// The post that a step means. There has to be one.
fn Model.post(self, pick: Pick) -> edit ModelPost { @posts[pick % @posts.size] }

fn Model.address(self, citation: Citation) -> Address {
  match citation {
    :as_topic(pick) => Address { topic_id: @post(pick).id }
    :as_post(pick) => @address(:misplaced(pick, pick))
    :misplaced(pick, beside) => Address {
      topic_id: @topic_of(@post(beside)),
      post_id: @post(pick).id,
    }
  }
}

fn pasted(cited: [Address]) -> Text {
  cited.map(it => " /topics/{it.topic_id}{it.post_id.map(id => "#post-{id}") else ""}").join("")
}

// These straddle a new year, which a comparison of only days or months would get wrong.
fn date_of(day: Day) -> time.Date {
  time.Date { year: 2027, month: 12, day: 29 }.plus_days(day) else never
}

// Each sol has two quakes.
fn code_of(quake: Quake) -> Code { Code("S000{quake / 2}{letter_of(quake)}") }

fn letter_of(quake: Quake) -> Str {
  if quake % 2 == 0 { "a" } else { "b" }
}

// Some words, and the quakes that they name.
fn spelled(quake: Quake, spelling: Spelling) -> (Text, List<Quake>) {
  match spelling {
    :full => ("S000{quake / 2}{letter_of(quake)}", [quake])
    :short => ("s00{quake / 2}{letter_of(quake).upper_ascii()}", [quake])
    :further => ("S000{quake / 2}a/{letter_of(quake)}", [quake - quake % 2, quake])
  }
}

// ## What each change does to a post

fn ModelPost.retag(edit self, picked: [Quake]) {
  @tags = picked + @named + @figures.flat_map(figure => copy figure.named)
}

fn ModelPost.reword(edit self, quake: Quake, spelling: Spelling) {
  (words, named) = spelled(quake, spelling)
  @tags.extend(named)
  @named = named
  @text = "Text {words}"
}

fn ModelPost.add_figure(edit self, id: Text, quake: Quake, spelling: Spelling, place: Place) {
  (words, named) = spelled(quake, spelling)
  figure = match place {
    :caption => ModelFigure { id, caption: "Plot of {words}", named }
    :file_name => ModelFigure { id, name: "run_{words}.png", named }
    :nowhere => ModelFigure { id }
  }

  @tags.extend(figure.named)
  @figures.push(figure)
}

// The new title shows whether other posts' lines follow it.
fn ModelPost.cite(edit self, cited: List<Address>, in_caption: Bool, new_title: Text) {
  if in_caption and not @figures.is_empty() {
    @figures[@figures.size - 1].cited = cited
  } else {
    @cited = cited
  }

  @title = new_title
}

// ## Playing a history

// The State refuses a post unless it would open when the model says so.
fn take_step(edit db: State, edit model: Model, edit tx: saved_state.Tx, step: Step) {
  if model.posts.is_empty() and step is not :start(_) | :set_date(_, _) { return }

  match step {
    :start(tags) => add_post(edit db, edit model, edit tx, none, tags)
    :answer(pick, tags) => add_post(edit db, edit model, edit tx, copy model.post(pick).id, tags)
    :retag(pick, tags) => {
      model.post(pick).retag(few(tags))
      (post, mia) = (model.post(pick), manager_on(time.date(tx.now)))
      db.retag_post(tx, mia, post.id, few(tags).map(code_of), model.opening(post))
    }
    :revise(pick, quake, spelling) =>
      edit_post(edit db, edit model, tx, pick, post => post.reword(quake, spelling))
    :add_figure(pick, quake, spelling, place) => if model.post(pick).figures.size < 4 {
      id = tx.new_id()
      edit_post(edit db, edit model, tx, pick, post => post.add_figure(id, quake, spelling, place))
    }
    :remove_figure(pick) =>
      edit_post(edit db, edit model, tx, pick, post => { _ = post.figures.pop() })
    :cite(pick, citations, in_caption) => {
      // A caption has room for nine.
      cited = citations[..min(9, citations.size)].map(citation => model.address(citation))
      title = "Title {tx.now.ms()}"
      edit_post(edit db, edit model, tx, pick, post => post.cite(cited, in_caption, title))
    }
    :delete(pick) => {
      id = copy model.post(pick).id
      is_answered = model.posts.any(post => post.parent_id == id)
      expect (db.delete_post(tx, id) fails _) == is_answered
      if not is_answered { model.posts.retain(post => post.id != id) }
    }
    :set_date(quake, day) => {
      model.dates[quake] = day
      db.set_releases(tx, [code_of(quake)], day.map(date_of))
    }
  }
}

// Changes a post in the model, and gives the State its new words as an edit.
fn edit_post(
  edit db: State,
  edit model: Model,
  tx: saved_state.Tx,
  pick: Pick,
  change: fn(edit ModelPost),
) {
  change(edit model.post(pick))
  post = model.post(pick)
  db.revise_post(tx, post.id, writing_for(post), model.opening(post))
}

// With more tags than this, nearly every post would wait for every quake.
fn few(tags: [Quake]) -> List<Quake> { tags[..tags.size % 3] }

fn writing_for(post: ModelPost) -> Writing {
  Writing {
    title: if post.parent_id is none { state.Title(post.title) } else { none },
    text: state.Body(post.text + pasted(post.cited)),
    figures: post.figures.map(figure => Figure {
      id: figure.id,
      name: FileName(figure.name),
      caption: Caption(figure.caption + pasted(figure.cited)),
      file: attachments.fake_file(),
      media_type: "image/png",
    }),
  }
}

fn add_post(
  edit db: State,
  edit model: Model,
  edit tx: saved_state.Tx,
  parent_id: Text?,
  tags: [Quake],
) {
  var post = ModelPost { id: "", parent_id, tags: few(tags) }
  post.id = db.add_post(
    edit tx,
    parent_id,
    writing_for(post),
    post.tags.map(code_of),
    model.opening(post),
    model.chain(post).map(code_of),
  )
  model.posts.push(post)
}

fn replay(steps: [Step]) -> (State, Model) {
  var db = empty_state(), model = Model {}
  var tx = saved_state.fake_tx("mia", Moment.epoch(), Role.manager.rank())
  db.set_name("mia", "Mia")
  for quake in 0..=3 {
    db.add_quake(tx, code_of(quake), Details {
      recorded_on: date_of(1),
      magnitude: none,
      summary: "About {quake}",
    })

    db.set_releases(tx, [code_of(quake)], model.dates[quake].map(date_of))
  }

  for step in steps {
    tx = saved_state.fake_tx("mia", tx.now + 1s, Role.manager.rank())
    take_step(edit db, edit model, edit tx, step)
  }

  (db, model)
}

// ## What each person is told

test "a visitor reads just the posts that the model calls public" (steps: List<Step>, today: Day) {
  (db, model) = replay(steps)
  visitor = Viewer(none, date_of(today).start_of_day())
  expect db.all_posts(visitor).map(found => copy found.id).sorted() == model.public_ids(today)
  for post in model.posts {
    expect (db.writing(visitor, post.id) is not none) == model.is_public(post, today)
    expect db.post(manager_on(date_of(today)), post.id)?.opening == model.opening(post)
    for figure in post.figures {
      expect (db.figure(visitor, post.id, figure.id) is not none) == model.is_public(post, today)
    }
  }
}

test "a quake's figures agree with the model" (steps: List<Step>, today: Day, is_team: Bool) {
  (db, model) = replay(steps)
  viewer = if is_team {
    manager_on(date_of(today))
  } else {
    Viewer(none, date_of(today).start_of_day())
  }

  for quake in every_quake {
    expected = model.posts.reversed()
      .filter(post => post.tags.has(quake) and (is_team or model.is_public(post, today)))
      .flat_map(post => post.figures.map(figure => copy figure.id))

    found = gallery.gallery_of(db.whole_posts_about(viewer, code_of(quake)), 1)
    expect found.total == expected.size
    expect found.exhibits.map(it => copy it.figure.id) == expected[..min(12, expected.size)]
  }
}

fn Model.lines(self, post: ModelPost, today: Day, is_team: Bool) -> List<Reference> {
  var lines = List<Reference>()
  for address in post.cited + post.figures.flat_map(figure => copy figure.cited) {
    top = @posts.first_where(it => it.parent_id is none and it.id == address.topic_id) else continue
    target = @posts.first_where(it => it.id == (address.post_id else top.id)) else continue
    if @topic_of(target) != top.id or not (is_team or @is_public(target, today)) { continue }
    if lines.size == 5 or lines.any(line => line.address == address) { continue }
    author = if address.post_id is none { none } else { some(Text("Mia")) }
    lines.push(Reference { address, title: top.title, author, opening: @opening(target) })
  }

  lines
}

test "each post's lines agree with the model" (steps: List<Step>, today: Day, is_team: Bool) {
  (db, model) = replay(steps)
  viewer = if is_team {
    manager_on(date_of(today))
  } else {
    Viewer(none, date_of(today).start_of_day())
  }

  for post in model.posts.filter(it => is_team or model.is_public(it, today)) {
    thread = threads.shown_posts(db, viewer, model.topic_of(post))
    known =
      Map.of(db.references(viewer, threads.cited_in(thread)), it => (copy it.address, copy it))
    shown = thread.first_where(it => it.id == post.id) else panic("a post is in its topic")
    captions = shown.figures.map(figure => "{figure.caption}")
    expect references.lines(shown.text, captions, known) == model.lines(post, today, is_team)
  }
}

// Returns none for a quake that the manager's table leaves out.
fn Model.hold(self, quake: Quake, today: Day) -> Hold? {
  waiting = @posts.filter(post => @chain(post).has(quake))
  is_known = quake < 4
  if @is_released(quake, today) or (not is_known and waiting.is_empty()) { return none }

  Hold {
    code: code_of(quake),
    summary: if is_known { "About {quake}" } else { none },
    release: @dates[quake].map(date_of),
    posts: waiting.size,
    figures: waiting.sum(post => post.figures.size),
    tagged: @posts.count(post => post.tags.has(quake)),
    alone: @with_date([quake], today).public_ids(today).size - @public_ids(today).size,
    topics: @posts.count(top => waiting.any(post => @topic_of(post) == top.id)),
  }
}

// A day's wave is how many more posts are public than on the day before.
fn Model.waves(self, today: Day) -> List<Wave> {
  var waves = List<Wave>()
  for day in today + 1..=4 {
    more = @public_ids(day).size - @public_ids(day - 1).size
    waves.push(Wave { opening: :on(date_of(day)), posts: more })
  }

  waves.push(Wave { opening: :undated, posts: @posts.size - @public_ids(4).size })
  waves.filter(wave => wave.posts > 0)
}

test "a manager's counts agree with the model" (steps: List<Step>, today: Day) {
  (db, model) = replay(steps)
  overview = holds.overview_for(db, manager_on(date_of(today)))
  public = model.public_ids(today).size
  expect overview.public == public and overview.held == model.posts.size - public
  expect overview.waves.sum(wave => wave.posts) == overview.held
  expect overview.waves == model.waves(today)
  expect overview.holds == every_quake.filter_map(quake => model.hold(quake, today))
}

test "a new date's effect agrees with the model" (
  steps: List<Step>,
  today: Day,
  batch: (KnownQuake, KnownQuake),
  to: Day?,
) {
  (db, before) = replay(steps)
  chosen: List<Quake> = [batch.0, batch.1]
  after = before.with_date(chosen, to)
  (was_public, is_public) = (before.public_ids(today), after.public_ids(today))
  planned = releases.plan_for(db, manager_on(date_of(today)), chosen.map(code_of), to.map(date_of))
  expect planned == Plan {
    quakes: before.tags(chosen),
    to: to.map(date_of),
    releases_now: after.is_released(batch.0, today),
    opened: is_public.count(id => not was_public.has(id)),
    hidden: was_public.count(id => not is_public.has(id)),
    opened_figures: before.figures_in(is_public.filter(id => not was_public.has(id))),
    hidden_figures: before.figures_in(was_public.filter(id => not is_public.has(id))),
    moved: before.posts.count(post => {
      was_public.has(post.id) == is_public.has(post.id)
        and before.opening(post) != after.opening(post)
    }),
  }
}

test "an author's forecast agrees with the model" (
  steps: List<Step>,
  today: Day,
  tags: List<Quake>,
) {
  (db, model) = replay(steps)
  for parent_id in model.posts.map(post => some(copy post.id)) + [none] {
    draft = ModelPost { id: "", parent_id, tags: few(tags) }
    told = posts.forecast_for(db, manager_on(date_of(today)), parent_id, draft.tags.map(code_of))
    expect told.opening == model.opening(draft) and told.own == model.tags(draft.tags)
    expect told.inherited == model.tags(model.chain(draft).filter(it => not draft.tags.has(it)))
  }
}

// A step that changed neither side would pass every comparison above.
test "each kind of edit reaches both the model and the State" {
  (db, model) = replay([
    :start([]),
    :revise(0, 1, :full),
    :add_figure(0, 2, :short, :caption),
    :add_figure(0, 3, :full, :nowhere),
    :remove_figure(0),
    :cite(0, [:as_topic(0)], true),
  ])

  post = model.post(0)
  expect post.tags == [1, 2] and post.figures.map(figure => figure.cited.size) == [1]
  expect db.writing(manager_on(date_of(1)), post.id)?.figures.map(figure => "{figure.caption}")
    == ["Plot of s001A /topics/{post.id}"]
}
