// The rules that every change has to follow, whichever mutation, job or sign-up made it. If one is
// broken, nothing is saved. Those with a `proved require` are also proved for every mutation.
part of state

pub State is saved_state.Stored {
  keeps_members = true
  keeps_jobs = true
  staff_role = Role.manager.rank()  // The lowest rank for an export that takes `Staff`.

  fn rules(before: State, after: State, edit tx: Tx) {
    State { names, quakes, date_changes, posts, writings } = after
    by_manager = tx.role >= Role.manager.rank()

    only_own_name = names.all_changes(before.names, (member_id, _, _) => member_id == tx.user_id)
    tx.guard_rule("only a data manager can set someone else's name", only_own_name or by_manager)

    only_managers = quakes.all_changes(before.quakes, (_, _, _) => by_manager)
    kept_catalog = tx.keeps_rule("only a data manager changes the catalog", only_managers)
    proved require kept_catalog

    is_recorded = quakes.all_changes(before.quakes, (code, old_quake, new_quake) => {
      (from, to) = (old_quake?.release, new_quake?.release)
      from == to
        or date_changes.get((code, before.date_changes.count_under(code)))
          == DateChange { from, to, manager_id: tx.user_id, made_at: tx.now }
    })

    tx.guard_rule("every change of a date is recorded", is_recorded)

    is_fixed = date_changes.all_old_rows(before.date_changes, _ => false)
    kept_record = tx.keeps_rule("the record of dates is never altered", is_fixed)
    proved require kept_record

    is_author = posts.all_new_values(
      before.posts,
      post => post.author_id,
      author_id => author_id == tx.user_id and author_id != "",
    )
    kept_authors = tx.keeps_rule("a post is in the name of whoever wrote it", is_author)
    proved require kept_authors

    only_own_words = writings.all_changes(before.writings, (id, _, writing) => {
      writing is none or (writing?.owner == tx.user_id and posts.get(id)?.author_id == tx.user_id)
    })

    kept_words = tx.keeps_rule("nobody changes someone else's words", only_own_words)
    proved require kept_words

    only_own_posts =
      posts.all_old_rows(before.posts, post => post.author_id == tx.user_id or by_manager)
    kept_posts = tx.keeps_rule("only its author or a data manager changes a post", only_own_posts)
    proved require kept_posts

    tags_stay = posts.all_changes(before.posts, (id, old_post, new_post) => {
      (some(was), some(post)) = (old_post, new_post) else return true
      by_manager or not before.has_replies(id) or was.tags.all(code => post.tags.has(code))
    })

    kept_tags =
      tx.keeps_rule("only a data manager takes a tag off a post that has replies", tags_stay)
    proved require kept_tags

    stays_put = posts.all_changes(before.posts, (_, old_post, new_post) => {
      (some(was), some(post)) = (old_post, new_post) else return true
      was.topic_id == post.topic_id and was.parent_id == post.parent_id and was.depth == post.depth
    })

    kept_places = tx.keeps_rule("a post never moves", stays_put)
    proved require kept_places

    tx.guard_rule(
      "a post is tagged with every quake that it names",
      writings.all_changes(before.writings, (id, _, _) => {
        stored = writings.get(id) else return true
        tags_cover(posts.get(id), stored.read(private_rows.read_as(stored.owner)))
      })
        and posts.all_changes(before.posts, (id, _, post) => {
          stored = writings.get(id) else return true
          tags_cover(post, stored.read(private_rows.read_as(stored.owner)))
        }),
    )
  }

  // These are also tested on the saved rows whenever a new release starts.
  fn invariants(before: State, after: State, edit checks: saved_state.Checks) {
    State { posts, writings, .. } = after

    is_below_parent = posts.all_changes(before.posts, (id, _, new_post) => {
      post = new_post else return true
      parent_id = post.parent_id else return post.topic_id == id and post.depth == 0
      posts.get(parent_id) is some(parent)
        and post.topic_id == parent.topic_id
        and post.depth - 1 == parent.depth
    })

    checks.guard_rule("a reply is just below the post that it answers", is_below_parent)

    no_orphans =
      posts.all_changes(before.posts, (id, _, _) => posts.has(id) or not after.has_replies(id))
    kept_no_orphans = checks.keeps_rule("a post that has replies isn't deleted", no_orphans)
    proved require kept_no_orphans

    has_words = posts.all_changes(before.posts, (id, _, _) => posts.has(id) == writings.has(id))
      and writings.all_changes(before.writings, (id, _, _) => posts.has(id) == writings.has(id))
    kept_has_words = checks.keeps_rule("a post and its words come and go together", has_words)
    proved require kept_has_words
  }
}

fn tags_cover(post: Post?, writing: Writing?) -> Bool {
  (some(tagged), some(written)) = (post, writing) else return false
  written.mentions().all(code => tagged.tags.has(code))
}
