// Proves that a quake's figures tell a visitor no secret, by their total, order or pages.
part of gallery

import time

pub proof fn get_keeps_secrets(a: State, b: State, now: Now, code: Code, page: Int) {
  require state.differ_only_in_secrets(a, b, time.date(now))
  claim if get(none, a, now, code, page) returns first
      and get(none, b, now, code, page) returns second {
    first == second
  }

  state.same_posts_about(a, b, Viewer(none, now), code)
}
