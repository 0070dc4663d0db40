// Who may change what. Each function refuses in words that the person will understand, before a
// rule in rules.stet would have to.
part of state

fn is_manager(tx: Tx) -> Bool { tx.role >= Role.manager.rank() }

// ## Names

pub fn State.set_name(edit self, user_id: Str, name: UserName) {
  claim if succeeds { @names.row(user_id) == name }

  if @name_refusal(user_id, name) is some(reason) { fail calls.invalid(reason, field: "name") }
  @names.put(user_id, name)
}

// For an account that's made with nobody there to choose another name if this one is taken.
pub fn State.set_numbered_name(edit self, user_id: Str, stem: UserName) {
  var name = copy stem, number = 1
  while @is_name_taken(user_id, name) {
    number += 1
    name = UserName("{stem} {number}")
  }

  @set_name(user_id, name) catch _ { panic("the stem has to be fit for a name") }
}

pub fn State.remove_name(edit self, user_id: Str) { @names.remove(user_id) }

fn State.name_refusal(self, user_id: Str, name: Str) -> Str? {
  if not codes.mentioned_in(name).is_empty() {
    return "Visitors see names, so leave the quake's code out."
  }

  if lookalikes.reorders_letters(name) {
    return "That has an invisible character which reorders its letters. Type it afresh."
  }

  if lookalikes.outline(name).is_empty() { return "A name needs a letter or a digit." }
  if lookalikes.mixes_alphabets(name) {
    return "A word there mixes Latin letters with another alphabet's. Keep each word to one."
  }

  if @is_name_taken(user_id, name) {
    return "Someone on the team has that name, or one that looks like it. Add a surname or an initial."
  }

  none
}

fn State.is_name_taken(self, user_id: Str, name: Str) -> Bool {
  // The rules and the code both call this, so only these claims would notice a mistake in it.
  claim result == any other_id: Text {
    other_id != user_id
      and @names.row(other_id) is some(other)
      and lookalikes.outline(other) == lookalikes.outline(name)
  }

  // Whatever `outline` does, the very same name is taken.
  claim every other_id: Text {
    if other_id != user_id and @names.row(other_id) == name { result }
  }

  wanted = lookalikes.outline(name)
  for id in @names.all().keys() {
    other = @names.get(id) else continue
    if id != user_id and lookalikes.outline(other) == wanted { return true }
  }

  false
}

// ## Quakes

fn check_keeps_catalog(tx: Tx) {
  if not is_manager(tx) {
    fail calls.forbidden("Only a data manager can change the catalog.")
  }
}

// A new quake has no date, so adding one never makes anything public.
pub fn State.add_quake(edit self, tx: Tx, code: Code, details: Details) {
  check_keeps_catalog(tx)
  if @quakes.has(code) {
    fail calls.invalid("{code} is already in the catalog.", field: "code")
  }

  @quakes.insert(code, Quake { details })
}

pub fn State.amend_quake(edit self, tx: Tx, code: Code, change: Edit<Details>) -> Details {
  check_keeps_catalog(tx)
  quake = @quakes.get(code) else fail not_in_catalog(code)
  details = change.over(quake.details)
  @quakes.put(code, Quake { ..quake, details })
  details
}

// Only a quake with no date can go, so removing one never changes when a post opens.
pub fn State.remove_quake(edit self, tx: Tx, code: Code) {
  check_keeps_catalog(tx)
  if @release_of(code) is not none {
    fail calls.invalid("{code} has a release date. To remove the quake, first take that away.")
  }

  @quakes.remove(code)
}

// `to` is none to take the date away, which holds the quakes' posts back until they have another.
pub fn State.set_releases(edit self, tx: Tx, chosen: [Code], to: time.Date?) {
  check_keeps_catalog(tx)

  // A quake that's chosen twice only moves once, so its record comes straight after these.
  earlier = copy @date_changes
  spec before = @quakes
  for code in chosen {
    invariant every moved: Code {
      from = before.row(moved)?.release
      @quakes.row(moved)?.release == from
        or (@quakes.row(moved)?.release == to
          and @date_changes.row((moved, earlier.count_under(moved)))
            == DateChange { from, to, manager_id: tx.user_id, made_at: tx.now })
    }

    quake = @quakes.get(code) else fail not_in_catalog(code)
    if quake.release == to { continue }

    change = DateChange { from: quake.release, to, manager_id: tx.user_id, made_at: tx.now }
    @date_changes.insert((code, earlier.count_under(code)), change)
    @quakes.put(code, Quake { ..quake, release: to })
  }
}

fn not_in_catalog(code: Code) -> calls.CallError { calls.invalid("{code} isn't in the catalog.") }

// ## Posts

// Every quake that a post names is a tag, whether or not its author picked it.
fn tags_for(writing: Writing, picked: [Code]) -> List<Code> {
  claim every code: Code {
    result.has(code) == (writing.names(code) or picked.has(code))
  }

  codes.distinct(writing.mentions() + picked)
}

// Starts a topic, or answers `parent_id`. `expected` and `inherited` are from the forecast that its
// author was shown. Returns the new post's id.
pub fn State.add_post(
  edit self,
  edit tx: Tx,
  parent_id: Text?,
  writing: Writing,
  picked: [Code],
  expected: Opening,
  inherited: [Code],
) -> Text {
  claim if succeeds { @is_public_date(result, expected) }

  // Many quakes share a date, so that alone doesn't show that it waits for the right ones.
  claim if succeeds {
    every code in inherited { @is_in_chain(result, code) }
  }

  if tx.user_id == "" { fail calls.forbidden("Sign in to post.") }
  check_title(writing, starts_topic: parent_id is none)
  check_figures(writing)

  id = unordered_id(edit tx)
  tags = tags_for(writing, picked)
  var post = Post {
    topic_id: id,
    parent_id,
    depth: 0,
    author_id: tx.user_id,
    tags,
    posted_at: tx.now,
  }

  if parent_id is some(answered_id) {
    answered = @posts.get(answered_id) else fail post_is_gone()
    post.topic_id = answered.topic_id
    post.depth = answered.depth + 1
  }

  @posts.insert(id, post)
  @writings.insert(id, Private(tx.user_id, writing))
  @check_opens(id, expected)
  if not codes.without(inherited, @chain_tags(id)).is_empty() {
    fail calls.invalid(
      "A tag above has just changed, so nothing was saved. Check what this would wait for, and try again."
    )
  }

  id
}

// An edit may add tags but never removes one, so it can't make anything public sooner.
pub fn State.revise_post(edit self, tx: Tx, id: Str, writing: Writing, expected: Opening) {
  claim if succeeds { @is_public_date(id, expected) }
  claim if succeeds and old @posts.row(id) is some(was) {
    @posts.row(id) is some(saved) and every code in was.tags { saved.tags.has(code) }
  }

  post = @post_to_change(tx, id, :revise)
  check_title(writing, starts_topic: post.parent_id is none)
  check_figures(writing)
  revised = Post { ..post, tags: tags_for(writing, post.tags), is_edited: true }

  // The proof of the rule on mentions, in rules.stet, needs this said.
  prove every code: Code {
    if writing.names(code) { revised.tags.has(code) }
  }

  @posts.put(id, revised)
  @writings.put(id, Private(tx.user_id, writing))
  @check_opens(id, expected)
}

// The post's tags become `picked` and the quakes that it names, as `viewer` reads it.
pub fn State.retag_post(
  edit self,
  tx: Tx,
  viewer: Viewer,
  id: Str,
  picked: [Code],
  expected: Opening,
) {
  claim if succeeds { @is_public_date(id, expected) }

  post = @post_to_change(tx, id, :retag)
  writing = @writing(viewer, id) else fail post_is_gone()
  tags = tags_for(writing, picked)
  if not is_manager(tx) and @has_replies(id) and not codes.without(post.tags, tags).is_empty() {
    fail calls.forbidden(
      "People have replied to this, so only a data manager can take a tag off it."
    )
  }

  @posts.put(id, Post { ..post, tags })
  @check_opens(id, expected)
}

pub fn State.delete_post(edit self, tx: Tx, id: Str) {
  _ = @post_to_change(tx, id, :delete)
  if @has_replies(id) {
    fail calls.invalid("Someone has replied to this, so it can't be deleted.")
  }

  @posts.remove(id)
  @writings.remove(id)
}

pub type PostAction = revise | retag | delete

// The page is told this too, so it offers only what would be allowed.
table action_refusal(action: PostAction, is_author: Bool, by_manager: Bool) -> Str? {
  _                 | true | _     => none
  :revise           | _    | _     => "Only its author can edit a post."
  :retag or :delete | _    | true  => none
  :retag or :delete | _    | false => "Only its author or a data manager can do that to a post."
}

pub fn State.check_may(self, tx: Tx, id: Str, action: PostAction) {
  _ = @post_to_change(tx, id, action)
}

fn State.post_to_change(self, tx: Tx, id: Str, action: PostAction) -> Post {
  post = @posts.get(id) else fail post_is_gone()
  if action_refusal(action, post.author_id == tx.user_id, is_manager(tx)) is some(reason) {
    fail calls.forbidden(reason)
  }

  post
}

// A date or a tag above may have changed since the person was told when their post would open. This
// looks at the post as it has just been saved, and a refusal undoes the whole change.
fn State.check_opens(self, id: Str, expected: Opening) {
  claim if succeeds { @is_public_date(id, expected) }

  if @opening_after(@chain_tags(id)) != expected {
    fail calls.invalid(
      "The date on which this would open has just changed, so nothing was saved. Check the new date, and try again."
    )
  }
}

// The first 14 digits of the store's ids only ever go up, so they depend on the ids before them,
// which may be hidden. The rest are random.
pub fn unordered_id(edit tx: Tx) -> Text { tx.new_id()[14..] }

fn check_title(writing: Writing, starts_topic: Bool) {
  if starts_topic and writing.title is none {
    fail calls.invalid("Give the topic a title.", field: "title")
  }

  if not starts_topic and writing.title is not none { fail calls.invalid("A reply has no title.") }
}

fn check_figures(writing: Writing) {
  if writing.figures.size > figure_limits.max_figures { fail calls.invalid(figure_limits.too_many) }
  for figure in writing.figures {
    if figure.media_type is not "image/png" | "image/jpeg" {
      fail calls.invalid("“{figure.name}” isn't a PNG or a JPEG.")
    }
  }
}

pub fn post_is_gone() -> calls.CallError { calls.invalid("That post has been deleted.") }
