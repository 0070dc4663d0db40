// Who may see what. Queries get their rows from these functions, and don't test the user
// themselves.
part of state

// Who is asking, and on what day in UTC. Only this module can make one.
pub check Viewer {
  pub readonly user_id: Text?,
  pub readonly is_team: Bool,
  pub readonly is_manager: Bool,
  pub readonly today: time.Date,
}

// Accounts are by invitation, so everyone who has one is on the team.
pub fn Viewer.new(user: User?, now: Moment) -> Viewer {
  claim result.is_team == (user is not none) and result.today == time.date(now)
  claim result.is_manager == (user is some(member) and member.role >= Role.manager.rank())

  viewer_for(user?.id, user?.role, now)
}

// The same, for a plain route, which isn't given a User.
pub fn Viewer.of_caller(caller: http.PublicCaller<Text>?, now: Moment) -> Viewer {
  claim result.is_team == (caller is not none) and result.today == time.date(now)

  viewer_for(caller?.id, caller?.role, now)
}

// A visitor has neither an id nor a role.
fn viewer_for(user_id: Text?, role: Int?, now: Moment) -> Viewer {
  Viewer {
    user_id,
    is_team: user_id is not none,
    is_manager: role is some(rank) and rank >= Role.manager.rank(),
    today: time.date(now),
  }
}

// This is for the team's own screens. A query for visitors gets its names from `signed`.
pub fn State.name_of(self, user_id: Str) -> UserName? { @names.get(user_id) }

// ## Quakes

// To a visitor, a quake that isn't released is the same as one that doesn't exist. A summary waits
// for the quakes that it names, as a post does, and until then it looks as if there were none.
pub fn State.quake(self, viewer: Viewer, code: Code) -> Quake? {
  claim result == @visible_quake(viewer, code)

  // Whatever the rule says, no visitor reads the code of a quake that's still private.
  claim if result is some(shown) and not viewer.is_team {
    every named: Code {
      if named == code or codes.is_named_in(shown.details.summary, named) {
        @is_released(named, viewer.today)
      }
    }
  }

  var quake = try @quakes.get(code)
  if viewer.is_team { return quake }
  if not opening.is_released(quake.release, viewer.today) { return none }
  if not @opening_after(codes.mentioned_in(quake.details.summary)).has_come(viewer.today) {
    quake.details.summary = ""
  }

  quake
}

spec fn State.visible_quake(self, viewer: Viewer, code: Code) -> Quake? {
  if viewer.is_team { @quakes.row(code) } else { @public_quake(code, viewer.today) }
}

spec fn State.public_quake(self, code: Code, today: time.Date) -> Quake? {
  if not @is_released(code, today) { return none }
  quake = try @quakes.row(code)
  is_whole = every named: Code {
    if codes.is_named_in(quake.details.summary, named) { @is_released(named, today) }
  }

  if is_whole {
    quake
  } else {
    Quake { ..quake, details: Details { ..quake.details, summary: "" } }
  }
}

// A quake's date, which a visitor isn't told before it has come.
pub fn State.release(self, viewer: Viewer, code: Code) -> time.Date? {
  claim result
    == if viewer.is_team or @is_released(code, viewer.today) {
      @quakes.row(code)?.release
    } else {
      none
    }

  day = try @release_of(code)
  if viewer.is_team or day <= viewer.today { day } else { none }
}

// The quakes that the viewer may see, in the order of their codes.
pub fn State.catalog(self, viewer: Viewer) -> List<(Code, Quake)> {
  claim result.strictly_sorted((a, b) => a.0 < b.0)
  claim every entry in result { @visible_quake(viewer, entry.0) == entry.1 }
  claim every code: Code {
    if @visible_quake(viewer, code) is some(quake) { result.has((code, quake)) }
  }

  var listed = List<(Code, Quake)>()
  known = @quakes.all().keys()
  for at, code in known {
    invariant listed.strictly_sorted((a, b) => a.0 < b.0)
    invariant every entry in listed {
      every later in at..known.size { entry.0 < known[later] }
    }

    invariant every entry in listed { @visible_quake(viewer, entry.0) == entry.1 }
    invariant every done in 0..at {
      if @visible_quake(viewer, known[done]) is some(quake) { listed.has((known[done], quake)) }
    }

    if @quake(viewer, code) is some(quake) { listed.push((code, quake)) }
  }

  listed
}

// Only the team sees how a date has moved. The newest change comes first.
pub fn State.date_history(self, viewer: Viewer, code: Code) -> List<DateChange> {
  if viewer.is_team { @date_changes.all().under(code).reversed().values() } else { [] }
}

// ## Posts

// A post that the viewer may read. `waits_for` has its own quakes and those of every post above it.
pub data Readable { id: Text, post: Post, waits_for: List<Code>, opening: Opening }

// To a visitor, a post that's held back is the same as one that doesn't exist.
pub fn State.post(self, viewer: Viewer, id: Str) -> Readable? {
  claim (result is not none) == @may_read(viewer, id)
  claim if result is some(found) { found.id == id and @is_true_copy(found) }

  // Whatever the rule says, no visitor reads a post in a discussion of data that's still private.
  claim if result is not none and not viewer.is_team {
    every code: Code {
      if @is_in_chain(id, code) { @is_released(code, viewer.today) }
    }
  }

  post = try @posts.get(id)
  @if_open(viewer, id, post, @chain_tags(id))
}

fn State.if_open(
  self,
  viewer: Viewer,
  id: Str,
  take post: Post,
  take waits_for: List<Code>,
) -> Readable? {
  opens = @opening_after(waits_for)
  if not viewer.is_team and not opens.has_come(viewer.today) { return none }
  Readable { id, post, waits_for, opening: opens }
}

spec fn State.is_true_copy(self, found: Readable) -> Bool {
  @posts.row(found.id) == found.post
    and @is_public_date(found.id, found.opening)
    and found.waits_for.strictly_sorted((a, b) => a < b)
    and every code: Code { found.waits_for.has(code) == @is_in_chain(found.id, code) }
}

spec fn State.may_read(self, viewer: Viewer, id: Str) -> Bool {
  if viewer.is_team { @posts.row(id) is not none } else { @is_public(id, viewer.today) }
}

pub fn State.writing(self, viewer: Viewer, id: Str) -> Writing? {
  claim (result is not none) == (@may_read(viewer, id) and @writings.row(id) is not none)
  claim if result is some(writing) { @saved_writing(id) == writing }

  _ = try @post(viewer, id)
  @unlock(viewer, id)
}

// What the claims take a post's author to have written. The code reads that by `unlock`.
spec fn State.saved_writing(self, id: Str) -> Writing? {
  saved = try @writings.row(id)
  saved.read(private_rows.read_as(saved.owner))
}

// To a visitor, a figure that's held back is the same as one that doesn't exist.
pub fn State.figure(self, viewer: Viewer, post_id: Str, id: Str) -> Figure? {
  claim (result is not none)
    == (@may_read(viewer, post_id) and any figure in @figures_of(post_id) { figure.id == id })
  claim if result is some(found) { found.id == id and @figures_of(post_id).has(found) }

  // Whatever the rule says, no visitor gets a figure from a discussion of data that's still
  // private.
  claim if result is not none and not viewer.is_team {
    every code: Code {
      if @is_in_chain(post_id, code) { @is_released(code, viewer.today) }
    }
  }

  writing = try @writing(viewer, post_id)
  copy writing.figures.first_where(figure => figure.id == id)
}

spec fn State.figures_of(self, id: Str) -> [Figure] { @saved_writing(id)?.figures else [] }

// No query can look inside a post's words but through this.
fn State.unlock(self, viewer: Viewer, id: Str) -> Writing? {
  proved require @may_read(viewer, id)

  stored = try @writings.get(id)
  stored.read(private_rows.read_as(stored.owner))
}

// `author` is the present name of whoever wrote it.
pub data Signed { writing: Writing, author: Text }

pub fn State.signed(self, viewer: Viewer, id: Str) -> Signed? {
  claim (result is not none) == (@may_read(viewer, id) and @writings.row(id) is not none)
  claim if result is some(signed) { @is_signed_as(id, signed) }

  _ = try @post(viewer, id)
  @unlock_signed(viewer, id)
}

fn State.unlock_signed(self, viewer: Viewer, id: Str) -> Signed? {
  proved require @may_read(viewer, id)

  writing = try @unlock(viewer, id)
  author_id = try @posts.read(id, post => copy post.author_id)
  Signed { writing, author: @names.get(author_id) else "" }
}

spec fn State.is_signed_as(self, id: Str, signed: Signed) -> Bool {
  post = @posts.row(id) else return false
  @saved_writing(id) == signed.writing and signed.author == (@names.row(post.author_id) else "")
}

// A visitor is never told, since the replies may be hidden.
pub fn State.is_answered(self, viewer: Viewer, id: Str) -> Bool {
  viewer.is_team and @has_replies(id)
}

// This is for the manager's counts, and doesn't walk the post's chain. A visitor is never told.
pub fn State.figure_count(self, viewer: Viewer, id: Str) -> Size {
  claim result == if viewer.is_team and @may_read(viewer, id) { @figures_of(id).size } else { 0 }

  if not viewer.is_team or not @posts.has(id) { return 0 }
  @unlock(viewer, id)?.figures.size else panic("a post and its words come and go together")
}

pub fn Viewer.may(self, action: PostAction, post: Post) -> Bool {
  @is_team and action_refusal(action, post.author_id == @user_id, @is_manager) is none
}

// Every list and count of posts starts from `posts_in` or `all_posts`.

fn State.posts_in(self, viewer: Viewer, topic_id: Str) -> List<Readable> {
  claim @lists(viewer, result)
  claim every found in result { found.post.topic_id == topic_id }
  claim every id: Text {
    if @may_read(viewer, id) and @posts.row(id)?.topic_id == topic_id {
      any found in result { found.id == id }
    }
  }

  @readable(viewer, @posts.all_with_key(it => it.topic, topic_id).keys())
}

pub data WholePost { found: Readable, signed: Signed }

// A topic's posts with their words. Asking `signed` for each would walk each one's chain again.
pub fn State.whole_posts_in(self, viewer: Viewer, topic_id: Str) -> List<WholePost> {
  claim result.map(whole => whole.found) == @posts_in(viewer, topic_id)
  claim every whole in result {
    @may_read(viewer, whole.found.id) and @is_signed_as(whole.found.id, whole.signed)
  }

  @with_words(viewer, @posts_in(viewer, topic_id))
}

// The posts that have this quake as a tag of their own, with their words.
pub fn State.whole_posts_about(self, viewer: Viewer, code: Code) -> List<WholePost> {
  claim result.map(whole => whole.found)
    == @all_posts(viewer).filter(found => found.post.tags.has(code))
  claim every whole in result {
    @may_read(viewer, whole.found.id) and @is_signed_as(whole.found.id, whole.signed)
  }

  @with_words(viewer, @all_posts(viewer).filter(found => found.post.tags.has(code)))
}

fn State.with_words(self, viewer: Viewer, listed: [Readable]) -> List<WholePost> {
  proved require every found in listed { @may_read(viewer, found.id) }

  listed.map(found => WholePost {
    found,
    signed: @unlock_signed(viewer, found.id)
      else panic("a post and its words come and go together"),
  })
}

pub fn State.all_posts(self, viewer: Viewer) -> List<Readable> {
  claim @lists(viewer, result)
  claim every id: Text {
    if @may_read(viewer, id) {
      any found in result { found.id == id }
    }
  }

  @readable(viewer, @posts.all().keys())
}

fn State.readable(self, viewer: Viewer, ids: [Text]) -> List<Readable> {
  proved require ids.strictly_sorted((a, b) => a < b)
  claim @lists(viewer, result)
  claim every found in result { ids.has(found.id) }
  claim every id in ids {
    if @may_read(viewer, id) {
      any found in result { found.id == id }
    }
  }

  // Going from the top down works each chain out once.
  var answers = Map<Text, Readable?>()
  for id in ids.sorted_by(id => @depth_of(id)) {
    invariant every done, answer in answers { @is_answer(viewer, done, answer) }

    answers[id] = @post_below(viewer, id, answers)
  }

  ids.filter_map(id => copy (answers.get(id) else panic("each id has been answered")))
}

// Gives what `post` does, but starts from the answer for the post above.
fn State.post_below(self, viewer: Viewer, id: Str, answers: Map<Text, Readable?>) -> Readable? {
  proved require every done, answer in answers { @is_answer(viewer, done, answer) }
  claim @is_answer(viewer, id, result)

  post = @posts.get(id) else panic("the ids are those of saved posts")
  parent_id = post.parent_id else return @post(viewer, id)
  if @depth_of(parent_id) >= post.depth { panic("a reply is below the post that it answers") }
  above = try (answers.get(parent_id) else panic("the ids include those of the posts above"))
  @if_open(viewer, id, post, codes.distinct(post.tags + above.waits_for))
}

spec fn State.is_answer(self, viewer: Viewer, id: Str, answer: Readable?) -> Bool {
  if @posts.row(id) is none { return false }
  found = answer else return not @may_read(viewer, id)
  @may_read(viewer, id)
    and found.id == id
    and @is_true_copy(found)
    and (viewer.is_team or @are_released(found.waits_for, viewer.today))
}

// These are posts that the viewer may read, each once and in the order of their ids.
spec fn State.lists(self, viewer: Viewer, listed: [Readable]) -> Bool {
  listed.strictly_sorted((a, b) => a.id < b.id)
    and every found in listed { @may_read(viewer, found.id) and @is_true_copy(found) }
}
