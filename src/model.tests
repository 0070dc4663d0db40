// Runs random histories of a forum through the real State and through a slow model, which is
// written straight from the spec and shares no code with it.
import time
import server/saved_state
import ../share/codes { Code }
import ../share/opening { Opening }
import ../share/roles { Role }
import ./holds
import ./state { Details, State, Viewer, Writing, empty_state, manager_on }

type Quake = Int where 0 <= it <= 3
type Day = Int where 1 <= it <= 4
type Pick = Int where 0 <= it <= 255

type Step =
  | start(tags: List<Quake>)
  | answer(post: Pick, tags: List<Quake>)
  | retag(post: Pick, tags: List<Quake>)
  | set_date(quake: Quake, day: Day?)

data ModelPost { id: Text, parent: Size?, tags: List<Quake> }
data Model { posts: List<ModelPost> = [], dates: List<Day?> = [1, 2, 3, none] }

fn Model.is_public(self, at: Size, today: Day) -> Bool {
  post = @posts[at]
  post.tags.all(quake => @dates[quake] is some(day) and day <= today)
    and (post.parent.map(parent => @is_public(parent, today)) else true)
}

fn Model.chain(self, at: Size) -> List<Quake> {
  @posts[at].tags + (@posts[at].parent.map(parent => @chain(parent)) else [])
}

fn Model.opening(self, at: Size) -> Opening {
  if @chain(at).is_empty() { return :at_once }
  for day in 1..=4 {
    if @is_public(at, day) { return :on(date_of(day)) }
  }

  :undated
}

fn Model.positions(self) -> List<Size> { List.filled_by(@posts.size, at => at) }

fn Model.public_ids(self, today: Day) -> List<Text> {
  @positions().filter(at => @is_public(at, today)).map(at => copy @posts[at].id).sorted()
}

// These straddle a new year, which a comparison of only days or months would get wrong.
fn date_of(day: Day) -> time.Date {
  time.Date { year: 2027, month: 12, day: 29 }.plus_days(day) else never
}

fn code_of(quake: Quake) -> Code { Code("S000{quake}a") }

// The State refuses a post unless it would open when the model says so.
fn take_step(edit db: State, edit model: Model, edit tx: saved_state.Tx, step: Step) {
  match step {
    :start(tags) => add_post(edit db, edit model, edit tx, none, tags)
    :answer(pick, tags) if not model.posts.is_empty() =>
      add_post(edit db, edit model, edit tx, pick % model.posts.size, tags)
    :retag(pick, tags) if not model.posts.is_empty() => {
      at = pick % model.posts.size
      model.posts[at].tags = few(tags)
      db.retag_post(tx, model.posts[at].id, few(tags).map(code_of), model.opening(at))
    }
    :set_date(quake, day) => {
      model.dates[quake] = day
      db.set_release(tx, code_of(quake), day.map(date_of))
    }
    else => {}
  }
}

// With more tags than this, nearly every post would wait for every quake.
fn few(tags: [Quake]) -> List<Quake> { tags[..tags.size % 3] }

fn add_post(
  edit db: State,
  edit model: Model,
  edit tx: saved_state.Tx,
  parent: Size?,
  tags: [Quake],
) {
  at = model.posts.size
  model.posts.push(ModelPost { id: "", parent, tags: few(tags) })
  parent_id = parent.map(above => copy model.posts[above].id)
  writing = Writing { title: if parent is none { "Title" } else { none }, text: "Text" }
  id = db.add_post(edit tx, parent_id, writing, few(tags).map(code_of), model.opening(at))
  model.posts[at].id = id
}

fn replay(steps: [Step]) -> (State, Model) {
  var db = empty_state(), model = Model {}
  var tx = saved_state.fake_tx("mia", Moment.epoch(), Role.manager.rank())
  for quake in 0..=3 {
    db.add_quake(tx, code_of(quake), Details {
      recorded_on: date_of(1),
      magnitude: none,
      summary: "",
    })

    db.set_release(tx, code_of(quake), model.dates[quake].map(date_of))
  }

  for step in steps { take_step(edit db, edit model, edit tx, step) }
  (db, model)
}

test "a visitor reads just the posts that the model calls public" (steps: List<Step>, today: Day) {
  (db, model) = replay(steps)
  visitor = Viewer(none, date_of(today).start_of_day())
  expect db.all_posts(visitor).map(found => copy found.id).sorted() == model.public_ids(today)
  for at, post in model.posts {
    expect (db.writing(visitor, post.id) is not none) == model.is_public(at, today)
    expect db.post(manager_on(date_of(today)), post.id)?.opening == model.opening(at)
  }
}

test "a manager's counts agree with the model" (steps: List<Step>, today: Day) {
  (db, model) = replay(steps)
  overview = holds.overview_for(db, manager_on(date_of(today)))
  public = model.public_ids(today).size
  expect overview.public == public and overview.held == model.posts.size - public
  expect overview.waves.sum(wave => wave.posts) == overview.held

  for quake in 0..=3 {
    listed = overview.holds.first_where(hold => hold.code == code_of(quake))
    expect (listed is none) == (model.dates[quake] is some(day) and day <= today)
    hold = listed else continue
    expect hold.posts == model.positions().count(at => model.chain(at).has(quake))
    expect hold.tagged == model.posts.count(post => post.tags.has(quake))

    var released = copy model
    released.dates[quake] = today
    expect hold.alone == released.public_ids(today).size - public
  }
}
