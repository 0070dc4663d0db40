// Proves that a topic's screen tells a visitor no secret, even by a refusal.
part of threads

import time

proof fn same_shown(a: State, b: State, visitor: Viewer, whole: WholePost) {
  require visitor.cannot_tell(a, b)
  claim if shown(a, visitor, whole) returns first and shown(b, visitor, whole) returns second {
    first == second
  }

  found = whole.found
  quakes.same_tags(a, b, visitor, found.post.tags)
  quakes.same_tags(a, b, visitor, codes.without(found.waits_for, found.post.tags))
}

pub fn get_keeps_secrets(a: State, b: State, now: Now, id: Text) -> ProofOnly<Bool> fails nothing {
  proved require state.differ_only_in_secrets(a, b, time.date(now))
  claim result

  visitor = Viewer(none, now)
  proof state.same_words(a, b, visitor, id)
  proof state.same_thread(a, b, visitor, id)
  prove every whole: WholePost {
    if shown(a, visitor, whole) returns first and shown(b, visitor, whole) returns second {
      first == second
    }
  } by {
    same_shown(a, b, visitor, whole)
  }

  prove every cited: List<Address> {
    if a.references(visitor, cited) returns first and b.references(visitor, cited) returns second {
      first == second
    }
  } by {
    state.same_references(a, b, visitor, cited)
  }

  first = outcomes.of(() => get(none, a, now, id))
  second = outcomes.of(() => get(none, b, now, id))
  proof_only(identical(first, second))
}
