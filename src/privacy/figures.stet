// Proves that which figure a visitor finds at an address, if any, tells them no secret.
part of figures

import time

pub proof fn find_keeps_secrets(a: State, b: State, now: Moment, post_id: Str, id: Str) {
  require state.differ_only_in_secrets(a, b, time.date(now))
  claim if find(none, a, now, post_id, id) returns first
      and find(none, b, now, post_id, id) returns second {
    first == second
  }

  state.same_words(a, b, Viewer.of_caller(none, now), post_id)
}
