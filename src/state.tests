// These tests break each rule in rules.stet on purpose. The mutations never do, so nothing else
// would notice if a rule were weakened or removed.
import unicode

const some_details = Details {
  recorded_on: time.Date { year: 2026, month: 12, day: 1 },
  magnitude: none,
  summary: "",
}

// Ann has started a topic, and Bo has replied.
fn sample_state() -> State {
  var sample = State {}
  sample.names.insert("bo", "Bo")
  sample.quakes.insert("S0001a", Quake { details: some_details })
  sample.date_changes.insert(("S0002a", 0), old_record)
  force_post(edit sample, "topic", first_post, "About S0001a")
  force_post(edit sample, "reply", reply_by("bo"), "I agree")
  sample
}

const old_record = DateChange { from: none, to: none, manager_id: "mia", made_at: Moment.epoch() }

const first_post = Post {
  topic_id: "topic",
  parent_id: none,
  depth: 0,
  author_id: "ann",
  tags: ["S0001a", "S0002a"],
  posted_at: Moment.epoch(),
}

fn reply_by(author_id: Str) -> Post {
  Post { ..first_post, parent_id: "topic", depth: 1, author_id, tags: ["S0003a"] }
}

// Saves a post without any of the checks in changes.stet.
fn force_post(edit db: State, id: Str, post: Post, text: Body) {
  db.posts.put(id, post)
  db.writings.put(id, Private(post.author_id, Writing { text }))
}

fn force_delete(edit db: State, id: Str) {
  db.posts.remove(id)
  db.writings.remove(id)
}

// Returns the name of the rule that refuses this edit, if any does. Mia is the data manager.
fn refusal(user_id: Str, make_edit: fn(edit State)) -> Text? {
  role = if user_id == "mia" { Role.manager } else { Role.scientist }
  before = sample_state()
  var after = copy before, tx = saved_state.fake_tx(user_id, Moment.epoch(), role.rank())
  make_edit(edit after)
  saved_state.run_rules(before, after, edit tx)
  tx.broken_rule.map(rule => "{rule.text()}")
}

test "only a data manager can set someone else's name" {
  expect refusal(each("ann", "mia"), db => db.names.put("ann", "Ann")) is none
  expect refusal("bo", db => db.names.put("ann", "Ann"))
    == "only a data manager can set someone else's name"
}

test "nobody takes a name like another's" {
  rule = "nobody takes a name like another's"
  expect refusal("bo", db => db.names.put("bo", "BO")) is none
  expect refusal(each("ann", "mia"), db => db.names.put("ann", each("Bo", "bo "))) == rule
  expect refusal("mia", db => {
    db.names.put("ann", "Cy")
    db.names.put("bo", "Cy")
  }) == rule
}

test "no letter from any other alphabet can stand in for one of a name's" {
  set_time_limit(2m)
  db = sample_state()
  for number in u32(0)..0x20000 {
    char = Char.of(number) else continue
    if unicode.is_letter(char) and unicode.script(char) is not :latin | :common | :inherited {
      expect db.name_refusal("ann", "B{char}") is not none
      expect db.name_refusal("ann", "{char}o") is not none
    }
  }
}

test "a name can be in any alphabet, or in a different one for each word" {
  name: Str =
    each("Анна", "Anna (Анна)", "李 Li", "原田ゆき", "Kaʻiulani", "Nguyễn", "Əli", "O'Neil-Ng 2")
  expect sample_state().name_refusal("ann", name) is none
}

test "a name has no quake's code in it" {
  expect refusal(each("bo", "mia"), db => db.names.put("bo", each("Bo (s0002a)", "Bo (S002a)")))
    == "a name has no quake's code in it"
}

test "only a data manager changes the catalog" {
  rule = "only a data manager changes the catalog"
  expect refusal("mia", db => db.quakes.put("S0009a", Quake { details: some_details })) is none
  expect refusal("ann", db => db.quakes.put("S0009a", Quake { details: some_details })) == rule
  expect refusal("ann", db => db.quakes.remove("S0001a")) == rule
}

fn release_with_record(edit db: State, record: DateChange?) {
  db.quakes.put("S0001a", Quake { details: some_details, release: some_details.recorded_on })
  if record is some(change) { db.date_changes.put(("S0001a", 0), change) }
}

test "every change of a date is recorded" {
  true_record = DateChange { ..old_record, to: some_details.recorded_on }
  expect refusal("mia", db => release_with_record(edit db, true_record)) is none

  false_record: DateChange? =
    each(none, old_record, DateChange { ..true_record, manager_id: "ann" })
  expect refusal("mia", db => release_with_record(edit db, false_record))
    == "every change of a date is recorded"
}

test "the record of dates is never altered" {
  rule = "the record of dates is never altered"
  altered = DateChange { ..old_record, manager_id: "ann" }
  expect refusal("mia", db => db.date_changes.put(("S0002a", 0), altered)) == rule
  expect refusal("mia", db => db.date_changes.remove(("S0002a", 0))) == rule
}

test "a post is in the name of whoever wrote it" {
  rule = "a post is in the name of whoever wrote it"
  expect refusal("bo", db => force_post(edit db, "new", reply_by("bo"), "Hi")) is none
  expect refusal(each("bo", "mia"), db => force_post(edit db, "new", reply_by("ann"), "Hi")) == rule
  expect refusal("", db => force_post(edit db, "new", reply_by(""), "Hi")) == rule
}

test "not even a data manager can take over someone's post" {
  expect refusal("mia", db => db.posts.put("reply", reply_by("mia")))
    == "a post is in the name of whoever wrote it"
  expect refusal("mia", db => force_post(edit db, "reply", reply_by("mia"), "No"))
    == "a post is in the name of whoever wrote it"
}

test "nobody changes someone else's words" {
  expect refusal("bo", db => force_post(edit db, "reply", reply_by("bo"), "No")) is none

  forger = each("ann", "mia")
  forged = Private(each("bo", forger), Writing { text: "No" })
  expect refusal(forger, db => db.writings.put("reply", forged))
    == "nobody changes someone else's words"
}

test "only its author or a data manager changes a post" {
  retagged = Post { ..reply_by("bo"), tags: [] }
  expect refusal(each("bo", "mia"), db => db.posts.put("reply", retagged)) is none
  expect refusal(each("bo", "mia"), db => force_delete(edit db, "reply")) is none

  rule = "only its author or a data manager changes a post"
  expect refusal("ann", db => db.posts.put("reply", retagged)) == rule
  expect refusal("ann", db => force_delete(edit db, "reply")) == rule
}

test "only a data manager takes a tag off a post that has replies" {
  (fewer, more) = (
    Post { ..first_post, tags: ["S0001a"] },
    Post { ..first_post, tags: ["S0001a", "S0002a", "S0003a"] },
  )
  expect refusal("mia", db => db.posts.put("topic", fewer)) is none
  expect refusal("ann", db => db.posts.put("topic", more)) is none
  expect refusal("ann", db => db.posts.put("topic", fewer))
    == "only a data manager takes a tag off a post that has replies"
}

test "a post that has replies isn't deleted" {
  expect refusal(each("ann", "mia"), db => force_delete(edit db, "topic"))
    == "a post that has replies isn't deleted"
}

test "a post never moves" {
  moved = Post { ..reply_by("bo"), topic_id: "reply", parent_id: none, depth: 0 }
  expect refusal("bo", db => db.posts.put("reply", moved)) == "a post never moves"
}

test "a post is tagged with every quake that it names" {
  rule = "a post is tagged with every quake that it names"
  expect refusal("bo", db => force_post(edit db, "reply", reply_by("bo"), "See s0003a")) is none
  expect refusal(
    "bo",
    db => force_post(edit db, each("reply", "new"), reply_by("bo"), "See s0004a"),
  ) == rule
  expect refusal(
    "bo",
    db => force_post(edit db, "reply", reply_by("bo"), each("See S004a", "See S0003a/b")),
  ) == rule
  expect refusal("mia", db => db.posts.put("topic", Post { ..first_post, tags: [] })) == rule

  retitled = Private("ann", Writing { title: "S0001a-S0004a", text: "Twins" })
  expect refusal("ann", db => db.writings.put("topic", retitled)) == rule
}

fn force_figure(edit db: State, owner: Str, name: FileName, caption: Caption) {
  figure = Figure { id: "1", name, caption, file: attachments.fake_file(), media_type: "image/png" }
  db.writings.put("reply", Private(owner, Writing { text: "I agree", figures: [figure] }))
}

test "a post is tagged with every quake that a caption or a file name mentions" {
  expect refusal("bo", db => force_figure(edit db, "bo", "S0003a.png", "S003a")) is none

  (name, caption) = each(("S004a.png", "A plot"), ("plot.png", "S0003a/b"))
  expect refusal("bo", db => force_figure(edit db, "bo", FileName(name), Caption(caption)))
    == "a post is tagged with every quake that it names"
}

test "nobody changes someone else's figures" {
  forger = each("ann", "mia")
  expect refusal(forger, db => force_figure(edit db, each("bo", forger), "plot.png", "A plot"))
    == "nobody changes someone else's words"
}

test "a post that was saved before shorthand counted gets its tags at its next edit or retag" {
  var db = sample_state()
  force_post(edit db, "reply", reply_by("bo"), "Like S004a/b")
  tx = saved_state.fake_tx("bo", Moment.epoch(), Role.scientist.rank())
  if each(true, false) {
    db.revise_post(tx, "reply", Writing { text: "Just like S004a/b" }, :undated)
  } else {
    db.retag_post(tx, viewer_for("bo", tx.role, tx.now), "reply", ["S0003a"], :undated)
  }

  expect db.posts.get("reply")?.tags == ["S0003a", "S0004a", "S0004b"]
}

test "a reply is just below the post that it answers" {
  reply = reply_by("bo")
  misplaced = each(
    Post { ..reply, parent_id: "gone" },
    Post { ..reply, parent_id: "new" },
    Post { ..reply, parent_id: none },
    Post { ..reply, topic_id: "other" },
    Post { ..reply, depth: 2 },
  )

  expect refusal("bo", db => force_post(edit db, "new", misplaced, "Hi"))
    == "a reply is just below the post that it answers"
}

test "a post and its words come and go together" {
  rule = "a post and its words come and go together"
  expect refusal("bo", db => db.writings.remove("reply")) == rule
  expect refusal("bo", db => db.posts.put("new", reply_by("bo"))) == rule
}

// For tests that call a State's functions with no server, and so have no User.
pub fn manager_on(today: time.Date) -> Viewer {
  Viewer { user_id: "mia", is_team: true, is_manager: true, today }
}

pub fn empty_state() -> State { State {} }
