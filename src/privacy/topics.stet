// Proves that the list of topics tells a visitor no secret, by its counts, order, pages or search.
part of topics

import time

proof fn same_listed(a: State, b: State, visitor: Viewer, posts: [Readable]) {
  require visitor.cannot_tell(a, b)
  claim if listed(a, visitor, posts) returns first and listed(b, visitor, posts) returns second {
    first == second
  }

  prove every id: Text {
    if a.signed(visitor, id) returns first and b.signed(visitor, id) returns second {
      first == second
    }
  } by {
    state.same_words(a, b, visitor, id)
  }

  prove every tagged: List<Code> {
    if quakes.tags(a, visitor, tagged) returns first
        and quakes.tags(b, visitor, tagged) returns second {
      first == second
    }
  } by {
    quakes.same_tags(a, b, visitor, tagged)
  }
}

proof fn same_matching(a: State, b: State, visitor: Viewer, search: Search) {
  require visitor.cannot_tell(a, b)
  claim if matching(a, visitor, search) returns first
      and matching(b, visitor, search) returns second {
    first == second
  }

  state.same_posts(a, b, visitor)
  prove every posts: List<Readable> {
    if is_match(a, visitor, posts, search) returns first
        and is_match(b, visitor, posts, search) returns second {
      first == second
    }
  } by {
    if posts.size > 0 { state.same_thread(a, b, visitor, posts[0].post.topic_id) }
  }
}

pub proof fn list_keeps_secrets(a: State, b: State, now: Now, search: Search) {
  require state.differ_only_in_secrets(a, b, time.date(now))
  claim if list(none, a, now, search) returns first and list(none, b, now, search) returns second {
    first == second
  }

  visitor = Viewer(none, now)
  same_matching(a, b, visitor, search)
  prove every posts: List<Readable> {
    if listed(a, visitor, posts) returns first and listed(b, visitor, posts) returns second {
      first == second
    }
  } by {
    same_listed(a, b, visitor, posts)
  }
}
