// The rules that every change has to follow, whichever mutation, job or sign-up made it. If one is
// broken, nothing is saved. Those with a `proved require` are also proved for every mutation.
part of state

pub State is saved_state.Stored {
  keeps_members = true
  keeps_jobs = true
  keeps_files = true
  staff_role = Role.manager.rank()  // The lowest rank for an export that takes `Staff`.

  fn rules(before: State, after: State, edit tx: Tx) {
    State { names, quakes, date_changes, posts, writings } = after

    // This doesn't call `is_manager`, or a slip there would change the rules along with the code.
    by_manager = tx.role >= Role.manager.rank()

    only_own_name = names.all_changes(before.names, (member_id, _, _) => member_id == tx.user_id)
    tx.guard_rule("only a data manager can set someone else's name", only_own_name or by_manager)

    // This isn't an invariant, or a server that had saved two such names wouldn't start.
    kept_names = tx.keeps_rule("nobody takes a name like another's", names_differ(before, after))
    proved require kept_names

    no_codes =
      names.all_new_values(before.names, name => name, name => codes.mentioned_in(name).is_empty())
    kept_no_codes = tx.keeps_rule("a name has no quake's code in it", no_codes)
    proved require kept_no_codes

    only_managers = quakes.all_changes(before.quakes, (_, _, _) => by_manager)
    kept_catalog = tx.keeps_rule("only a data manager changes the catalog", only_managers)
    proved require kept_catalog

    is_recorded = dates_are_recorded(before, after, tx)
    kept_recording = tx.keeps_rule("every change of a date is recorded", is_recorded)
    proved require kept_recording

    is_fixed = date_changes.all_old_rows(before.date_changes, _ => false)
    kept_record = tx.keeps_rule("the record of dates is never altered", is_fixed)
    proved require kept_record

    is_signed = posts_are_signed(before, after, tx.user_id)
    kept_authors = tx.keeps_rule("a post is in the name of whoever wrote it", is_signed)
    proved require kept_authors

    only_own_words = words_are_own(before, after, tx.user_id)
    kept_words = tx.keeps_rule("nobody changes someone else's words", only_own_words)
    proved require kept_words

    only_own_posts =
      by_manager or posts.all_old_rows(before.posts, post => post.author_id == tx.user_id)
    kept_posts = tx.keeps_rule("only its author or a data manager changes a post", only_own_posts)
    proved require kept_posts

    tags_stay = by_manager or answered_posts_keep_tags(before, after)
    kept_tags =
      tx.keeps_rule("only a data manager takes a tag off a post that has replies", tags_stay)
    proved require kept_tags

    kept_places = tx.keeps_rule("a post never moves", posts_stay_put(before, after))
    proved require kept_places

    mentions_are_tags = all_touched_posts(before, after, id => {
      stored = writings.get(id) else return true
      tags_cover(posts.get(id), stored.read(private_rows.read_as(stored.owner)))
    })

    kept_mentions =
      tx.keeps_rule("a post is tagged with every quake that it names", mentions_are_tags)
    proved require kept_mentions
  }

  // These are also tested on the saved rows whenever a new release starts.
  fn invariants(before: State, after: State, edit checks: saved_state.Checks) {
    State { posts, writings, .. } = after

    is_nested = posts_are_nested(before, after)
    kept_nesting = checks.keeps_rule("a reply is just below the post that it answers", is_nested)
    proved require kept_nesting

    no_orphans =
      posts.all_changes(before.posts, (id, _, _) => posts.has(id) or not after.has_replies(id))
    kept_no_orphans = checks.keeps_rule("a post that has replies isn't deleted", no_orphans)
    proved require kept_no_orphans

    has_words = all_touched_posts(before, after, id => posts.has(id) == writings.has(id))
    kept_has_words = checks.keeps_rule("a post and its words come and go together", has_words)
    proved require kept_has_words
  }
}

fn names_differ(before: State, after: State) -> Bool {
  after.names.all_changes(before.names, (user_id, _, new_name) => {
    name = new_name else return true
    not after.is_name_taken(user_id, name)
  })
}

fn dates_are_recorded(before: State, after: State, tx: Tx) -> Bool {
  after.quakes.all_changes(before.quakes, (code, old_quake, new_quake) => {
    (from, to) = (old_quake?.release, new_quake?.release)
    next_record = after.date_changes.get((code, before.date_changes.count_under(code)))
    from == to or next_record == DateChange { from, to, manager_id: tx.user_id, made_at: tx.now }
  })
}

// A change that nobody is signed in to has the user id "".
fn posts_are_signed(before: State, after: State, user_id: Str) -> Bool {
  after.posts.all_changes(before.posts, (_, old_post, new_post) => {
    post = new_post else return true
    if old_post is some(was) { return post.author_id == was.author_id }
    post.author_id == user_id and user_id != ""
  })
}

fn words_are_own(before: State, after: State, user_id: Str) -> Bool {
  after.writings.all_changes(before.writings, (id, _, writing) => {
    writing is none or (writing?.owner == user_id and after.posts.get(id)?.author_id == user_id)
  })
}

fn answered_posts_keep_tags(before: State, after: State) -> Bool {
  after.posts.all_changes(before.posts, (id, old_post, new_post) => {
    (some(was), some(post)) = (old_post, new_post) else return true
    not before.has_replies(id) or codes.without(was.tags, post.tags).is_empty()
  })
}

fn posts_stay_put(before: State, after: State) -> Bool {
  after.posts.all_changes(before.posts, (_, old_post, new_post) => {
    (some(was), some(post)) = (old_post, new_post) else return true
    was.topic_id == post.topic_id and was.parent_id == post.parent_id and was.depth == post.depth
  })
}

// Since a post never moves, only new ones need testing.
fn posts_are_nested(before: State, after: State) -> Bool {
  after.posts.all_changes(before.posts, (id, old_post, new_post) => {
    (none, some(post)) = (old_post, new_post) else return true
    parent_id = post.parent_id else return post.topic_id == id and post.depth == 0
    after.posts.get(parent_id) is some(parent)
      and post.topic_id == parent.topic_id
      and post.depth - 1 == parent.depth
  })
}

// Tests the id of each post whose row or words have changed.
fn all_touched_posts(before: State, after: State, holds: fn(Text) -> Bool) -> Bool {
  after.posts.all_changes(before.posts, (id, _, _) => holds(id))
    and after.writings.all_changes(before.writings, (id, _, _) => holds(id))
}

fn tags_cover(post: Post?, writing: Writing?) -> Bool {
  claim result
    == (post is some(tagged) and writing is some(written) and every code: Code {
      if written.names(code) { tagged.tags.has(code) }
    })

  (some(tagged), some(written)) = (post, writing) else return false
  written.mentions().all(code => tagged.tags.has(code))
}
